// Works out which records a reading breaks or ties.
//
// A reading only continues the runs at or below it, so `report` starts at the reading's own level
// and works down. Each `step` compares the run at one threshold with the board's record there. The
// outcome holds for a whole band, down to where either changes, and the next step starts there.
//
// A step skips further in two cases. If the run is too short to make news, it skips to one that's
// long enough. If the run is a repeat that isn't wanted, it skips to one that may not be a repeat.
part news_proof

import ./band { Band, descends, is_between }
import ./board { Board }
import ./current { Current }
import ./order { at_least, has_order, higher, is_among, is_at_least, is_below, is_nan }
import ./run { Run }
import ./scan { Scan, grown, length_of, reaches, stretch }

pub type Outcome<T> =
  | first          // No reading was this high before, so there was no record to break.
  | tied(Run<T>)   // The run is now as long as this earlier one, which keeps the record.
  | broke(Run<T>)  // The run has just passed this earlier one, and takes its record.
  | extended       // The run had the record already, and has made it longer.

// What a reading did to the record for each threshold in a band.
pub data News<T: Ordered> {
  outcome: Outcome<T>,
  run: Run<T>,  // The current run at those thresholds, which ends with this reading.
  above: T?,    // The band starts just above this. It's none if the band has no lower end.
  up_to: T,     // The band's highest threshold, which makes the best headline.
}

// Whether this news is about the record for a threshold.
pub fn News.covers(self, threshold: T) -> Bool { is_between(threshold, @above, @up_to) }

// The item for the band that ends at a threshold, if there's one to tell, and the threshold to try
// next.
fn step<T: Ordered + Copy + Owned>(
  up_to: T,
  value: T,
  position: Int,
  current: Current<T>,
  board: Board<T>,
  repeats: Bool,
) -> (News<T>?, T?) {
  run = continued(current.run_at(up_to), value, position)
  holder = board.longest_at(up_to)
  if holder is some(record) and record.length > run.length {
    // Lower thresholds have records that are at least as long, so skip to a run that could tie one.
    return (none, current.highest_level(record.length - 1))
  }

  // The band ends where the current run changes, or the record that it has to be compared with.
  outcome = outcome_of(run, holder)
  next_rival = match outcome {
    :tied(_) | :broke(_) => board.level_below(up_to)
    :first | :extended => board.highest_level(run.length - 1)
  }

  above = higher(current.level_below(up_to), next_rival)
  if repeats or outcome is not :extended { return (News { outcome, run, above, up_to }, above) }

  // A climb has a repeat for every reading so far, so skip to a run that may not hold its record.
  // If that's no lower, it's this same run, which meets a rival just below this band.
  contender = next_contender(up_to, current, board)
  (none, if contender is some(level) and is_at_least(level, up_to) { above } else { contender })
}

// The run with one more reading, or a new one if none was going.
inline fn continued<T: Ordered + Copy + Owned>(going: Run<T>?, value: T, position: Int) -> Run<T> {
  run = going else return Run { level: value, length: 1, first: position, last: position }
  level = if is_at_least(run.level, value) { value } else { run.level }
  Run { level, length: run.length + 1, first: run.first, last: position }
}

// How a run that has just grown compares with the best that has ended, which is no longer than it.
inline fn outcome_of<T: Copy + Owned>(run: Run<T>, holder: Run<T>?) -> Outcome<T> {
  match holder {
    some(record) if record.length == run.length => :tied(record)
    some(record) if record.length == run.length - 1 => :broke(record)
    else => if run.length == 1 { :first } else { :extended }
  }
}

// The level of the highest run that's up against a record as long as the run at a threshold. Lower
// runs are longer, so each one between those two holds its record.
fn next_contender<T: Ordered + Copy + Owned>(top: T, current: Current<T>, board: Board<T>) -> T? {
  claim if result is some(level) { is_among(level, current.levels()) }
  claim every threshold: T {
    if as_scan(current, board, top).is_going_record()
        and at_least(top, threshold)
        and not reaches(result, threshold) {
      as_scan(current, board, threshold).is_going_record()
    }
  }

  run = try current.run_at(top)
  current.level_at(try board.highest_level(run.length))
}

// The news that a value would make if it arrived now, from the highest band to the lowest.
pub fn report<T: Ordered + Copy + Owned>(
  value: T,
  position: Int,
  current: Current<T>,
  board: Board<T>,
  repeats: Bool,
) -> List<News<T>> {
  require has_order(value)
  claim descends(result, band_of)
  claim tells_all_above(result, none, value, current, board, repeats)
  claim tells_the_truth(result, value, position, current, board, repeats)

  // Skipping repeats changes no other item.
  claim identical(result, wanted(all_news(some(value), value, position, current, board), repeats))

  // Each step lowers the ceiling to a kept run's level, so the loop breaks before the passes run
  // out. They're counted because `stet add` doesn't use the claims, and would warn each user that a
  // `while` may not end.
  var news = List<News<T>>(), ceiling: T? = value
  passes = current.size() + board.size() + 1
  for pass in 0..passes {
    invariant steps_left(current.levels() + board.levels(), ceiling) <= passes - pass
    invariant if ceiling is some(top) { not is_nan(top) and at_least(value, top) }
    invariant descends(news, band_of) and is_all_above(news, ceiling)
    invariant tells_all_above(news, ceiling, value, current, board, repeats)
    invariant tells_the_truth(news, value, position, current, board, repeats)
    invariant identical(
      news + wanted(all_news(ceiling, value, position, current, board), repeats),
      wanted(all_news(some(value), value, position, current, board), repeats),
    )

    up_to = ceiling else break
    proof a_step_tells_the_truth(up_to, value, position, current, board, repeats)
    proof a_step_falls(up_to, value, position, current, board, repeats)
    proof a_step_skips_only_repeats(up_to, value, position, current, board, repeats)
    (found, next) = step(up_to, value, position, current, board, repeats)
    if found is some(item) { news.push(item) }
    ceiling = next
  }

  news
}

// ---- The words that the claims in streaks.stet use. news_proof.stet has the rest. ----

// Whether a value breaks or ties the record, given a threshold's scan from before it arrived.
pub spec fn makes_news<T: Ordered + Copy>(before: Scan<T>, value: T, threshold: T) -> Bool {
  at_least(value, threshold) and length_of(before.going) + 1 >= length_of(before.record())
}

// Whether the news has the right run and outcome, given a threshold's scan from before it arrived.
pub spec fn News.is_true_of<T: Ordered + Copy>(
  self,
  before: Scan<T>,
  value: T,
  position: Int,
) -> Bool {
  had_record = before.is_going_record()
  identical(stretch(some(@run)), some(grown(before.going, value, position))) and match @outcome {
    :first => before.record() is none
    :tied(record) =>
      identical(stretch(some(record)), before.record()) and @run.length == record.length
    :broke(record) => identical(stretch(some(record)), before.record())
      and @run.length > record.length
      and not had_record
    :extended => had_record
  }
}

pub spec fn band_of<T: Ordered + Copy>(item: News<T>) -> Band<T> {
  Band { above: item.above, up_to: item.up_to }
}
