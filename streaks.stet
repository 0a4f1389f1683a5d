// Keeps the longest run at or above every possible threshold at once, so that nobody has to pick
// the threshold beforehand.

pub module

import ./internal/band { descends }
import ./internal/board { Board, first_at, is_staircase }
import ./internal/current { Current, hides_within }
import ./internal/news
import ./internal/order { at_least, has_order, higher, in_operators }
import ./internal/past { Past }
import ./internal/rare
import ./internal/run
import ./internal/scan { Arrival, has_waited, last_ended, length_of, reaches, scan, stretch }
import ./internal/since
import ./internal/tree_list { max_size }

// A stretch of readings in a row, with its `level` (its lowest reading), its `length`, and the
// positions of its `first` and `last` readings.
pub type Run<T> = run.Run<T>

// What a reading did to the record for each threshold that's `above` one value and `up_to` another.
// It has the `outcome`, and the current `run` at those thresholds.
pub type News<T: Ordered> = news.News<T>

// One of `first`, `tied(record)`, `broke(record)` and `extended`.
pub type Outcome<T> = news.Outcome<T>

// A `run` that's going, its `precedent` (the most recent earlier run that was at least as long),
// and its `wait`: how many positions are between the two, or before the run if it has no precedent.
pub type Since<T> = since.Since<T>

// The same answer, `since`, for each threshold that's `above` one value and `up_to` another.
pub type Rarity<T: Ordered> = rare.Rarity<T>

// These two are only for claims. internal/scan.stet defines the full scan that they come from.
pub type Scan<T> = scan.Scan<T>
pub type Stretch<T> = scan.Stretch<T>

// Whether a missing reading ends every run, or the runs carry on after it without counting it.
pub type Gaps = break_runs | pause_runs

// The record runs of a series of readings, which may be of any ordered type.
//
// It keeps runs in three parts. A run stays in `current` while it's going. When it ends it's given
// to both `record_board` and `precedents`, and each drops those that it can never need again.
pub type Streaks<T: Ordered + Copy + Owned> {
  pub readonly gaps: Gaps,
  // How many readings have arrived, with the missing ones. It's also the next one's position.
  pub readonly arrivals: Int,
  // Whether the news tells of a run that only extends its own record. It does in a new tracker.
  pub readonly repeats: Bool,
  current: Current<T>,
  // The longest ended run at each threshold, for the records and the news.
  record_board: Board<T>,
  // The latest ended run at each threshold and length, for the questions about the past.
  precedents: Past<T>,
  history: ProofOnly<List<Arrival<T>>>,  // Only the claims have this, and it isn't stored.
}
  claim @arrivals == @history.size
  claim @current.size() + @record_board.size() <= @current.readings <= @arrivals
  // For every threshold, `current` and the board have the two runs that a full scan would find.
  claim every threshold: T {
    found = scan(@history, @gaps, threshold)
    identical(@current.at(threshold), found.going)
      and hides_within(@record_board.at(threshold), found.finished, length_of(found.going))
  }
  claim @current.size() + @precedents.runs.size <= @current.readings
  // The precedents have the latest ended run that it would find. They also have parts of the run
  // that's going, but those are all shorter than it.
  claim every threshold: T {
    every length: Int {
      if not (@current.at(threshold) is some(going) and going.length > length) {
        identical(@precedents.at(threshold, length), last_ended(@history, @gaps, threshold, length))
      }
    }
  }

// What a full scan of every reading so far would find for a threshold.
pub spec fn Streaks.scan(self, threshold: T) -> Scan<T> { scan(@history, @gaps, threshold) }

// The most recent run with at least this many readings that a full scan would see end.
pub spec fn Streaks.last_ended(self, threshold: T, length: Int) -> Stretch<T>? {
  last_ended(@history, @gaps, threshold, length)
}

// The precedent that a full scan would find for the run that's going.
pub spec fn Streaks.precedent(self, threshold: T) -> Stretch<T>? {
  @last_ended(threshold, length_of(@scan(threshold).going))
}

pub fn Streaks.new(gaps: Gaps) -> Streaks<T> {
  claim result.gaps == gaps and result.repeats and result.history.is_empty()

  Streaks {
    gaps,
    arrivals: 0,
    repeats: true,
    current: Current.new(),
    record_board: Board.new(),
    precedents: Past.new(),
    history: proof_only([]),
  }
}

// Turns repeats on or off, from the next reading. With them off, the news has no `extended` items.
pub fn Streaks.set_repeats(edit self, is_on: Bool) {
  claim identical(self, Streaks { ..old self, repeats: is_on })

  @repeats = is_on
}

// Adds the next reading, or none if it's missing. A NaN counts as missing.
//
// Returns the records that it broke, tied or, with repeats on, extended, from the highest
// thresholds to the lowest.
pub fn Streaks.add(edit self, reading: T?) -> List<News<T>> {
  claim @gaps == old @gaps and identical(@history, old @history + [Arrival { reading }])
  claim @repeats == old @repeats
  claim descends(result, news.band_of)

  // There's news for exactly the thresholds whose records were broken or tied, and it's true.
  // Only with repeats on does that include a run passing its own record.
  claim every threshold: T {
    (reading is some(value)
        and value == value
        and news.makes_news((old self).scan(threshold), value, threshold)
        and (@repeats or not (old self).scan(threshold).is_going_record()))
      == any item in result { item.covers(threshold) }
  } by {
    in_operators<T>()  // This keeps the proof short for a user's list or wide record.
  }

  claim every threshold: T {
    every item in result {
      if item.covers(threshold) {
        reading is some(value) and item.is_true_of((old self).scan(threshold), value, old @arrivals)
      }
    }
  }

  report = if reading is some(value) and has_order(value) {
    news.report(value, @arrivals, @current, @record_board, @repeats)
  } else {
    List<News<T>>()
  }

  @add_quietly(reading)
  report
}

// Adds a reading as `add` does, but doesn't work out the news. Use it to load a history.
pub fn Streaks.add_quietly(edit self, reading: T?) {
  claim @gaps == old @gaps and identical(@history, old @history + [Arrival { reading }])
  claim @repeats == old @repeats

  @advance(reading)
}

// With its limit stated, this is proved once not to panic, so a user's claim that a function never
// panics only has to count its adds. It's private, or a user under `must only panic explicitly`
// would have to prove that limit too.
fn Streaks.advance(edit self, reading: T?) {
  require @arrivals < max_size
  claim @gaps == old @gaps and identical(@history, old @history + [Arrival { reading }])
  claim @repeats == old @repeats

  if reading is some(value) and has_order(value) {
    @current.add(value, @arrivals, edit @record_board, edit @precedents)
  } else if @gaps == :break_runs {
    @current.end_all(edit @record_board, edit @precedents)
  }

  @arrivals += 1
  @history = proof_only(@history + [Arrival { reading }])
}

// Returns the record for a threshold: the longest run of readings at or above it, which may still
// be going. Of two that are equally long, it's the earlier. It's none if no reading was that high.
pub fn Streaks.longest_at(self, threshold: T) -> Run<T>? {
  claim identical(stretch(result), @scan(threshold).record())

  ended = @record_board.longest_at(threshold)
  current = @current.run_at(threshold) else return ended
  if ended is some(holder) and holder.length >= current.length { holder } else { current }
}

// Returns the record at the best level that was ever held for this many readings in a row. The run
// may have gone on for longer. It's none if no run was that long.
pub fn Streaks.highest_for(self, length: Int) -> Run<T>? {
  claim if result is some(best) {
    best.length >= length and identical(stretch(result), @scan(best.level).record())
  }

  // No higher level was held for that long.
  claim every threshold: T {
    if @scan(threshold).record() is some(record) and record.length >= length {
      result is some(best) and best.level >= threshold
    }
  } by {
    in_operators<T>()  // This keeps the proof short for a user's list or wide record.
  }

  level = higher(@record_board.highest_level(length), @current.highest_level(length))

  // That's the highest threshold whose record is long enough. Saying so keeps the proof short.
  prove every threshold: T {
    reaches(level, threshold) == (length_of(@scan(threshold).record()) >= max(length, 1))
  }

  // So does saying that the record there is at least as high.
  prove if level is some(top) {
    @scan(top).record() is some(record) and record.length >= length and at_least(record.level, top)
  }

  @longest_at(try level)
}

// Returns each run that holds the record for some threshold, from the lowest level to the highest.
// Each holds it for the thresholds up to its own level that are above the level of the one before.
pub fn Streaks.records(self) -> List<Run<T>> {
  claim is_staircase(result)
  claim every j in 0..result.size {
    every i in 0..j { result[i].level < result[j].level }
  } by {
    in_operators<T>()  // This keeps the proof short for a user's list or wide record.
  }

  claim every threshold: T {
    identical(first_at(result, threshold), @scan(threshold).record())
  }

  claim every kept in result { identical(stretch(some(kept)), @scan(kept.level).record()) }

  // No record is beaten on both length and level by another.
  claim every kept in result {
    not any other in result { other.length > kept.length and other.level >= kept.level }
  } by {
    in_operators<T>()  // This keeps the proof short for a user's list or wide record.
  }

  var board = copy @record_board
  @current.offer_all(edit board)
  board.list()
}

// Returns the run of readings at or above a threshold that's still going, if there is one.
pub fn Streaks.current_at(self, threshold: T) -> Run<T>? {
  claim identical(stretch(result), @scan(threshold).going)

  @current.run_at(threshold)
}

// When did it last happen? Returns the most recent run at or above a threshold that has at least
// this many readings. It may still be going.
pub fn Streaks.latest_at(self, threshold: T, length: Int) -> Run<T>? {
  claim identical(
    stretch(result),
    if length_of(@scan(threshold).going) >= max(length, 1) {
      @scan(threshold).going
    } else {
      @last_ended(threshold, length)
    },
  )

  if @current.run_at(threshold) is some(going) and going.length >= length { return going }
  @look_back(threshold, length)
}

// The longest since when? Returns the run that's going at a threshold, if there is one, with its
// precedent and its wait.
pub fn Streaks.since_at(self, threshold: T) -> Since<T>? {
  claim (result is none) == (@scan(threshold).going is none)
  claim if result is some(answer) { answer.is_of(@scan(threshold).going, @precedent(threshold)) }

  going = try @current.run_at(threshold)
  since.compare(going, @look_back(threshold, going.length))
}

// What's rare right now? Returns what `since_at` would, for every threshold whose wait is at least
// this long. Thresholds with the same run and precedent share a band, and the highest comes first.
pub fn Streaks.rarities(self, least_wait: Int) -> List<Rarity<T>> {
  claim every threshold: T {
    has_waited(@scan(threshold).going, @precedent(threshold), least_wait)
      == any band in result { band.covers(threshold) }
  }

  // A band has all the thresholds with its run and its precedent, and no others.
  claim every threshold: T {
    every band in result {
      band.covers(threshold) == band.since.is_of(@scan(threshold).going, @precedent(threshold))
    }
  }

  claim descends(result, rare.band_of) and every band in result { band.covers(band.up_to) }

  rare.rarities(@current, @precedents, least_wait)
}

// Finds the most recent ended run that's high and long enough. If even the record is too short
// there's none, which saves searching a past that may have a run for every reading.
fn Streaks.look_back(self, threshold: T, length: Int) -> Run<T>? {
  record = try @record_board.longest_at(threshold)
  if record.length < length { none } else { @precedents.latest_at(threshold, length) }
}
