// Keeps the longest run at or above every possible threshold at once, so that nobody has to pick
// the threshold beforehand.

pub module

import ./internal/board { Board }
import ./internal/current { Current }
import ./internal/news
import ./internal/order { has_order, higher }
import ./internal/run

// A stretch of readings in a row, with its `level` (its lowest reading), its `length`, and the
// positions of its `first` and `last` readings.
pub type Run<T> = run.Run<T>

// What a reading did to the record for each threshold that's `above` one value and `up_to` another.
// It has the `outcome`, and the current `run` at those thresholds.
pub type News<T: Ordered> = news.News<T>

// One of `first`, `tied(record)`, `broke(record)` and `extended`.
pub type Outcome<T> = news.Outcome<T>

// What a missing reading does: it ends every run, or the runs carry on after it without counting
// it.
pub type Gaps = break_runs | pause_runs

// The record runs of a series of readings, which may be of any ordered type.
pub type Streaks<T: Ordered + Copy + Owned> {
  pub readonly gaps: Gaps,
  // How many readings have arrived, with the missing ones. It's also the next one's position.
  pub readonly arrivals: Int,
  current: Current<T>,
  ended: Board<T>,
}

pub fn Streaks.new(gaps: Gaps) -> Streaks<T> {
  Streaks { gaps, arrivals: 0, current: Current.new(), ended: Board.new() }
}

// Adds the next reading, or none if it's missing. A NaN counts as missing.
//
// Returns the records that it broke or tied, from the highest thresholds to the lowest.
pub fn Streaks.add(edit self, reading: T?) -> List<News<T>> {
  report = if reading is some(value) and has_order(value) {
    news.report(value, @arrivals, @current, @ended)
  } else {
    List<News<T>>()
  }

  @add_quietly(reading)
  report
}

// Adds a reading as `add` does, but doesn't work out the news. Use it to load a history.
pub fn Streaks.add_quietly(edit self, reading: T?) {
  if reading is some(value) and has_order(value) {
    @current.add(value, @arrivals, edit @ended)
  } else if @gaps == :break_runs {
    @current.offer_all(edit @ended)
    @current.clear()
  }

  @arrivals += 1
}

// Returns the record for a threshold: the longest run of readings at or above it, which may still
// be going. Of two that are equally long, it's the earlier. It's none if no reading was that high.
pub fn Streaks.longest_at(self, threshold: T) -> Run<T>? {
  ended = @ended.longest_at(threshold)
  current = @current.run_at(threshold) else return ended
  if ended is some(holder) and holder.length >= current.length { holder } else { current }
}

// Returns the record at the best level that was ever held for this many readings in a row. The run
// may have gone on for longer. It's none if no run was that long.
pub fn Streaks.highest_for(self, length: Int) -> Run<T>? {
  @longest_at(try higher(@ended.highest_level(length), @current.highest_level(length)))
}

// Returns each run that holds the record for some threshold, from the lowest level to the highest.
// Each holds it for the thresholds up to its own level that are above the level of the one before.
pub fn Streaks.records(self) -> List<Run<T>> {
  var board = copy @ended
  @current.offer_all(edit board)
  board.list()
}

// Returns the run of readings at or above a threshold that's still going, if there is one.
pub fn Streaks.current_at(self, threshold: T) -> Run<T>? { @current.run_at(threshold) }
