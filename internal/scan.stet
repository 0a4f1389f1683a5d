// What a full scan of the readings finds for one threshold. The package's claims are written in
// these terms. None of this is ever compiled, and it calls none of the code that it describes.
import ../streaks { Gaps }
import ./order { at_least, is_nan }
import ./run { Run }

// A Run, but with numbers that have no limit.
pub spec data Stretch<T> { level: T, length: Int, first: Int, last: Int }

// One entry in a history. It's a record because a proof's own lists could hold a text of any size,
// and a record's fields stay within what the code can hold.
pub data Arrival<T> { reading: T? }

pub spec data Scan<T> {
  finished: Stretch<T>?,  // The first of the longest runs that have ended.
  going: Stretch<T>?,     // The run that hasn't ended.
}

pub spec fn scan<T: Ordered + Copy>(history: [Arrival<T>], gaps: Gaps, threshold: T) -> Scan<T> {
  claim if result.finished is some(run) { run.length > 0 and run.first <= run.last < history.size }
  claim if result.going is some(run) {
    run.length > 0
      and 0 <= run.first <= run.last < history.size
      and if result.finished is some(earlier) { earlier.last < run.first }
  }

  if history.is_empty() { return Scan { finished: none, going: none } }
  position = history.size - 1
  before = scan(history[..position], gaps, threshold)
  stopped = Scan { finished: before.record(), going: none }
  if history[position].reading is some(value) and not is_nan(value) {
    if at_least(value, threshold) {
      Scan { ..before, going: grown(before.going, value, position) }
    } else {
      stopped
    }
  } else {
    if gaps == :pause_runs { before } else { stopped }
  }
}

// The most recent run that the scan has seen end, of those with at least this many readings.
pub spec fn last_ended<T: Ordered + Copy>(
  history: [Arrival<T>],
  gaps: Gaps,
  threshold: T,
  length: Int,
) -> Stretch<T>? {
  claim (result is not none)
    == (length_of(scan(history, gaps, threshold).finished) >= max(length, 1))
  claim if result is some(run) {
    run.length >= length
      and 0 <= run.last < history.size
      and if scan(history, gaps, threshold).going is some(going) { run.last < going.first }
  }

  if history.is_empty() { return none }
  earlier = history[..history.size - 1]
  if scan(earlier, gaps, threshold).going is some(run)
      and run.length >= length
      and scan(history, gaps, threshold).going is none {
    run
  } else {
    last_ended(earlier, gaps, threshold, length)
  }
}

pub spec fn Scan.record<T: Copy>(self) -> Stretch<T>? { longer(@finished, @going) }

// Whether the run that's going holds the record.
pub spec fn Scan.is_going_record<T>(self) -> Bool { length_of(@going) > length_of(@finished) }

// A tie goes to the earlier run.
pub spec fn longer<T: Copy>(earlier: Stretch<T>?, later: Stretch<T>?) -> Stretch<T>? {
  if length_of(later) > length_of(earlier) { later } else { earlier }
}

pub spec fn grown<T: Ordered + Copy>(going: Stretch<T>?, value: T, position: Int) -> Stretch<T> {
  run = going else return Stretch { level: value, length: 1, first: position, last: position }
  lowest = if at_least(run.level, value) { value } else { run.level }
  Stretch { level: lowest, length: run.length + 1, first: run.first, last: position }
}

// Whether a run is going, and its wait is at least this long.
pub spec fn has_waited<T>(going: Stretch<T>?, precedent: Stretch<T>?, least_wait: Int) -> Bool {
  going is some(run) and run.first - (precedent?.last else -1) - 1 >= least_wait
}

pub spec fn length_of<T>(run: Stretch<T>?) -> Int { run?.length else 0 }

pub spec fn stretch<T: Copy>(run: Run<T>?) -> Stretch<T>? {
  Run { level, length, first, last } = try run
  Stretch { level, length, first, last }
}

// Whether there's a level, and it's at or above a threshold.
pub spec fn reaches<T: Ordered>(level: T?, threshold: T) -> Bool {
  level is some(value) and at_least(value, threshold)
}
