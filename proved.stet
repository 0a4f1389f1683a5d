// This file is only here for its proofs, and the package's users can't import it.

must terminate

import ./internal/scan { Arrival, length_of, scan }
import ./streaks { Gaps, News, Run, Streaks, Stretch }

// A missing reading makes no news, changes no record, and ends or keeps each run as the user chose.
pub fn miss_a_reading(edit tracker: Streaks<Int>, threshold: Int) -> List<News<Int>> {
  claim result.is_empty()
  claim tracker.longest_at(threshold) == (old tracker).longest_at(threshold)
  claim match tracker.gaps {
    :break_runs => tracker.current_at(threshold) is none
    :pause_runs => tracker.current_at(threshold) == (old tracker).current_at(threshold)
  }

  tracker.add(none)
}

// The package's claims compare it with a scan, and would share a mistake in that scan. So the two
// lemmas below judge the scan by the readings alone.

// Whether nothing in these readings would end a run.
spec fn is_unbroken(history: [Arrival<Int>], gaps: Gaps, threshold: Int) -> Bool {
  every arrival in history {
    if arrival.reading is some(value) { value >= threshold } else { gaps == :pause_runs }
  }
}

spec fn count_present(history: [Arrival<Int>]) -> Int {
  history.count(arrival => arrival.reading is not none)
}

spec fn happened(run: Stretch<Int>, history: [Arrival<Int>], gaps: Gaps) -> Bool {
  0 <= run.first <= run.last < history.size
    and history[run.first].reading is not none
    and history[run.last].reading is not none
    and is_unbroken(history[run.first..run.last + 1], gaps, run.level)
    and count_present(history[run.first..run.last + 1]) == run.length
    and history[run.first..run.last + 1].any(arrival => arrival.reading == run.level)
}

// No run is made up. Its level is its lowest reading, and its length counts no missing one.
pub proof fn runs_really_happened(history: [Arrival<Int>], gaps: Gaps, threshold: Int) {
  spec found = scan(history, gaps, threshold)
  claim if found.record() is some(run) { run.level >= threshold and happened(run, history, gaps) }
  claim if found.finished is some(run) { run.level >= threshold and happened(run, history, gaps) }
  claim if found.going is some(run) {
    run.level >= threshold
      and happened(run, history, gaps)
      and every at in run.last + 1..history.size {
        history[at].reading is none and gaps == :pause_runs
      }
  }

  if not history.is_empty() {
    runs_really_happened(history[..history.size - 1], gaps, threshold)
  }
}

// No run is overlooked: no unbroken stretch has more readings than the record.
pub proof fn nothing_is_longer(
  history: [Arrival<Int>],
  gaps: Gaps,
  threshold: Int,
  start: Int,
  end: Int,
) {
  require 0 <= start <= end <= history.size, is_unbroken(history[start..end], gaps, threshold)

  spec found = scan(history, gaps, threshold)
  claim count_present(history[start..end]) <= length_of(found.record())
  claim if end == history.size { count_present(history[start..end]) <= length_of(found.going) }

  if start < end {
    nothing_is_longer(
      history[..history.size - 1],
      gaps,
      threshold,
      start,
      min(end, history.size - 1),
    )
  }
}

// A generic function is only proved for the types that it's called with.
fn use_everything<T: Ordered + Copy + Owned>(
  gaps: Gaps,
  readings: [T?],
  threshold: T,
  length: Int,
) {
  var tracker = Streaks<T>.new(gaps)
  for reading in readings { _ = tracker.add(reading) }
  _ = tracker.longest_at(threshold)
  _ = tracker.current_at(threshold)
  _ = tracker.highest_for(length)
  _ = tracker.records()
}

pub fn use_with_text(gaps: Gaps, readings: [Text?], threshold: Text, length: Int) {
  use_everything<Text>(gaps, readings, threshold, length)
}

pub fn use_with_floats(gaps: Gaps, readings: [F64?], threshold: F64, length: Int) {
  use_everything(gaps, readings, threshold, length)
}
