// This file is only here for its proofs, and the package's users can't import it.

must terminate

import ./internal/scan_rules { use_every_lemma }
import ./streaks { Gaps, News, Streaks }

// A missing reading makes no news, changes no record, and ends or keeps each run as the user chose.
pub fn miss_a_reading(edit tracker: Streaks<Int>, threshold: Int) -> List<News<Int>> {
  claim result.is_empty()
  claim tracker.longest_at(threshold) == (old tracker).longest_at(threshold)
  claim match tracker.gaps {
    :break_runs => tracker.current_at(threshold) is none
    :pause_runs => tracker.current_at(threshold) == (old tracker).current_at(threshold)
  }

  tracker.add(none)
}

// Past this, a count could overflow.
const max_arrivals = 1 << 56

// No call panics, whatever the tracker has been given so far. The only recursions are the tree's,
// and internal/proved.stet shows that they fit on the stack.
fn use_everything<T: Ordered + Copy + Owned>(
  edit tracker: Streaks<T>,
  reading: T?,
  threshold: T,
  length: Int,
) {
  proved require tracker.arrivals < max_arrivals
  claim never panics except ["deep recursion"]

  // This has the lemmas about the scan proved for T.
  proof use_every_lemma<T>([], tracker.gaps, threshold)

  _ = Streaks<T>.new(tracker.gaps)
  _ = tracker.longest_at(threshold)
  _ = tracker.current_at(threshold)
  _ = tracker.highest_for(length)
  _ = tracker.records()

  var quiet = copy tracker
  quiet.add_quietly(reading)
  for news in tracker.add(reading) { _ = news.covers(threshold) }
}

// A generic function is only proved for the types that it's called with.
pub fn use_with_ints(edit tracker: Streaks<Int>, reading: Int?, threshold: Int, length: Int) {
  if tracker.arrivals < max_arrivals {
    use_everything<Int>(edit tracker, reading, threshold, length)
  }
}

pub fn use_with_floats(edit tracker: Streaks<F64>, reading: F64?, threshold: F64, length: Int) {
  if tracker.arrivals < max_arrivals {
    use_everything<F64>(edit tracker, reading, threshold, length)
  }
}

pub fn use_with_text(edit tracker: Streaks<Text>, reading: Text?, threshold: Text, length: Int) {
  if tracker.arrivals < max_arrivals {
    use_everything<Text>(edit tracker, reading, threshold, length)
  }
}
