// This file is only here for its proofs, and the package's users can't import it.

must terminate

import ./internal/scan { Arrival, length_of, scan }
import ./streaks { Gaps, News, Run, Streaks, Stretch }

// A missing reading makes no news, changes no record, and ends or keeps each run as the user chose.
pub fn miss_a_reading(edit tracker: Streaks<Int>, threshold: Int) -> List<News<Int>> {
  claim result.is_empty()
  claim tracker.longest_at(threshold) == (old tracker).longest_at(threshold)
  claim match tracker.gaps {
    :break_runs => tracker.current_at(threshold) is none
    :pause_runs => tracker.current_at(threshold) == (old tracker).current_at(threshold)
  }

  tracker.add(none)
}

// The package's claims compare it with a scan, and would share a mistake in that scan. So the two
// lemmas below judge the scan by the readings alone.

// Whether nothing in these readings would end a run.
spec fn is_unbroken(history: [Arrival<Int>], gaps: Gaps, threshold: Int) -> Bool {
  every arrival in history {
    if arrival.reading is some(value) { value >= threshold } else { gaps == :pause_runs }
  }
}

spec fn count_present(history: [Arrival<Int>]) -> Int {
  history.count(arrival => arrival.reading is not none)
}

spec fn happened(run: Stretch<Int>, history: [Arrival<Int>], gaps: Gaps) -> Bool {
  0 <= run.first <= run.last < history.size
    and history[run.first].reading is not none
    and history[run.last].reading is not none
    and is_unbroken(history[run.first..run.last + 1], gaps, run.level)
    and count_present(history[run.first..run.last + 1]) == run.length
    and history[run.first..run.last + 1].any(arrival => arrival.reading == run.level)
}

// No run is made up. Its level is its lowest reading, and its length counts no missing one.
pub proof fn runs_really_happened(history: [Arrival<Int>], gaps: Gaps, threshold: Int) {
  spec found = scan(history, gaps, threshold)
  claim if found.record() is some(run) { run.level >= threshold and happened(run, history, gaps) }
  claim if found.finished is some(run) { run.level >= threshold and happened(run, history, gaps) }
  claim if found.going is some(run) {
    run.level >= threshold
      and happened(run, history, gaps)
      and every at in run.last + 1..history.size {
        history[at].reading is none and gaps == :pause_runs
      }
  }

  if not history.is_empty() {
    runs_really_happened(history[..history.size - 1], gaps, threshold)
  }
}

// No run is overlooked: no unbroken stretch has more readings than the record.
pub proof fn nothing_is_longer(
  history: [Arrival<Int>],
  gaps: Gaps,
  threshold: Int,
  start: Int,
  end: Int,
) {
  require 0 <= start <= end <= history.size, is_unbroken(history[start..end], gaps, threshold)

  spec found = scan(history, gaps, threshold)
  claim count_present(history[start..end]) <= length_of(found.record())
  claim if end == history.size { count_present(history[start..end]) <= length_of(found.going) }

  if start < end {
    nothing_is_longer(
      history[..history.size - 1],
      gaps,
      threshold,
      start,
      min(end, history.size - 1),
    )
  }
}

// Past this, a count could overflow.
const max_arrivals = 1 << 56

// No call panics, whatever the tracker has been given so far. The only recursions are the tree's,
// and internal/proved.stet shows that they fit on the stack.
fn use_everything<T: Ordered + Copy + Owned>(
  edit tracker: Streaks<T>,
  reading: T?,
  threshold: T,
  length: Int,
) {
  proved require tracker.arrivals < max_arrivals
  claim never panics except ["deep recursion"]

  _ = Streaks<T>.new(tracker.gaps)
  _ = tracker.longest_at(threshold)
  _ = tracker.current_at(threshold)
  _ = tracker.highest_for(length)
  _ = tracker.records()

  var quiet = copy tracker
  quiet.add_quietly(reading)
  for news in tracker.add(reading) { _ = news.covers(threshold) }
}

// A generic function is only proved for the types that it's called with.
pub fn use_with_ints(edit tracker: Streaks<Int>, reading: Int?, threshold: Int, length: Int) {
  if tracker.arrivals < max_arrivals {
    use_everything<Int>(edit tracker, reading, threshold, length)
  }
}

pub fn use_with_floats(edit tracker: Streaks<F64>, reading: F64?, threshold: F64, length: Int) {
  if tracker.arrivals < max_arrivals {
    use_everything<F64>(edit tracker, reading, threshold, length)
  }
}

pub fn use_with_text(edit tracker: Streaks<Text>, reading: Text?, threshold: Text, length: Int) {
  if tracker.arrivals < max_arrivals {
    use_everything<Text>(edit tracker, reading, threshold, length)
  }
}
