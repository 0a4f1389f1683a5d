// The package's claims compare it with a scan, and would share a mistake in that scan. So these
// lemmas judge the scan by the readings alone.
import ../streaks { Gaps }
import ./scan { Arrival, Stretch, last_ended, length_of, scan }

spec fn is_missing<T: Ordered>(arrival: Arrival<T>) -> Bool {
  not (arrival.reading is some(value) and value == value)
}

spec fn is_hit<T: Ordered>(arrival: Arrival<T>, threshold: T) -> Bool {
  not is_missing(arrival) and arrival.reading is some(value) and value >= threshold
}

// Whether nothing in these readings would end a run.
spec fn is_unbroken<T: Ordered>(history: [Arrival<T>], gaps: Gaps, threshold: T) -> Bool {
  every arrival in history {
    if is_missing(arrival) { gaps == :pause_runs } else { is_hit(arrival, threshold) }
  }
}

spec fn count_present<T: Ordered>(history: [Arrival<T>]) -> Int {
  history.count(arrival => not is_missing(arrival))
}

spec fn happened<T: Ordered>(run: Stretch<T>, history: [Arrival<T>], gaps: Gaps) -> Bool {
  0 <= run.first <= run.last < history.size
    and not is_missing(history[run.first])
    and not is_missing(history[run.last])
    and is_unbroken(history[run.first..run.last + 1], gaps, run.level)
    and count_present(history[run.first..run.last + 1]) == run.length
    and history[run.first..run.last + 1].any(
      arrival => arrival.reading is some(value) and value == run.level
    )
}

// Whether there's a reading at both positions, and nothing from one to the other would end a run.
spec fn is_a_spell<T: Ordered>(
  history: [Arrival<T>],
  gaps: Gaps,
  threshold: T,
  first: Int,
  last: Int,
) -> Bool {
  0 <= first <= last < history.size
    and not is_missing(history[first])
    and not is_missing(history[last])
    and is_unbroken(history[first..last + 1], gaps, threshold)
}

// ---- The record ----

// No run is made up. Its level is its lowest reading, and its length counts no missing one.
proof fn runs_really_happened<T: Ordered + Copy>(history: [Arrival<T>], gaps: Gaps, threshold: T) {
  spec found = scan(history, gaps, threshold)
  claim if found.record() is some(run) { run.level >= threshold and happened(run, history, gaps) }
  claim if found.finished is some(run) { run.level >= threshold and happened(run, history, gaps) }
  claim if found.going is some(run) {
    run.level >= threshold
      and happened(run, history, gaps)
      and every at in run.last + 1..history.size { is_missing(history[at]) and gaps == :pause_runs }
  }

  if not history.is_empty() {
    runs_really_happened(history[..history.size - 1], gaps, threshold)
  }
}

// No run is overlooked: no unbroken stretch has more readings than the record.
proof fn nothing_is_longer<T: Ordered + Copy>(
  history: [Arrival<T>],
  gaps: Gaps,
  threshold: T,
  start: Int,
  end: Int,
) {
  require 0 <= start <= end <= history.size, is_unbroken(history[start..end], gaps, threshold)

  spec found = scan(history, gaps, threshold)
  claim count_present(history[start..end]) <= length_of(found.record())
  claim if end == history.size { count_present(history[start..end]) <= length_of(found.going) }

  if start < end {
    nothing_is_longer(
      history[..history.size - 1],
      gaps,
      threshold,
      start,
      min(end, history.size - 1),
    )
  }
}

// A tie goes to the earliest: no stretch that's as long as the record was complete before it was.
proof fn the_earliest_holds_the_record<T: Ordered + Copy>(
  history: [Arrival<T>],
  gaps: Gaps,
  threshold: T,
  start: Int,
  end: Int,
) {
  require 0 <= start <= end <= history.size, is_unbroken(history[start..end], gaps, threshold)
  claim if scan(history, gaps, threshold).record() is some(run)
      and count_present(history[start..end]) >= run.length {
    run.last < end
  }

  if end < history.size {
    nothing_is_longer(history[..history.size - 1], gaps, threshold, start, end)
    the_earliest_holds_the_record(history[..history.size - 1], gaps, threshold, start, end)
  }
}

// ---- The run that's going ----

// A reading is in the run that's going just when nothing from there on would end a run.
proof fn the_going_run_is_whole<T: Ordered + Copy>(
  history: [Arrival<T>],
  gaps: Gaps,
  threshold: T,
  position: Int,
) {
  require 0 <= position < history.size, not is_missing(history[position])
  claim (scan(history, gaps, threshold).going is some(run) and run.first <= position)
    == is_unbroken(history[position..], gaps, threshold)
  claim if scan(history, gaps, threshold).going is some(run) { position <= run.last }

  if position < history.size - 1 {
    the_going_run_is_whole(history[..history.size - 1], gaps, threshold, position)
  }
}

// With :break_runs, the run that's going is all the readings since the last that was low or
// missing.
proof fn a_gap_breaks_the_run<T: Ordered + Copy>(history: [Arrival<T>], threshold: T) {
  claim match scan(history, :break_runs, threshold).going {
    some(run) => 0 <= run.first <= run.last
      and run.last == history.size - 1
      and run.length == history.size - run.first
      and (run.first == 0 or not is_hit(history[run.first - 1], threshold))
      and every at in run.first..history.size { is_hit(history[at], threshold) }
    none => history.is_empty() or not is_hit(history[history.size - 1], threshold)
  }

  if not history.is_empty() { a_gap_breaks_the_run(history[..history.size - 1], threshold) }
}

// ---- The most recent run that has ended ----

// A run that has ended isn't made up either.
proof fn ended_runs_really_happened<T: Ordered + Copy>(
  history: [Arrival<T>],
  gaps: Gaps,
  threshold: T,
  length: Int,
) {
  claim if last_ended(history, gaps, threshold, length) is some(run) {
    run.level >= threshold and happened(run, history, gaps)
  }

  if not history.is_empty() {
    runs_really_happened(history[..history.size - 1], gaps, threshold)
    ended_runs_really_happened(history[..history.size - 1], gaps, threshold, length)
  }
}

// If nothing from one reading to another would end a run, an ended run has both or neither.
proof fn ended_runs_are_whole<T: Ordered + Copy>(
  history: [Arrival<T>],
  gaps: Gaps,
  threshold: T,
  length: Int,
  first: Int,
  last: Int,
) {
  require is_a_spell(history, gaps, threshold, first, last)
  claim if last_ended(history, gaps, threshold, length) is some(run) {
    (run.first <= first <= run.last) == (run.first <= last <= run.last)
  }

  spec earlier = history[..history.size - 1]
  if last < earlier.size {
    the_going_run_is_whole(earlier, gaps, threshold, first)
    the_going_run_is_whole(earlier, gaps, threshold, last)
    ended_runs_are_whole(earlier, gaps, threshold, length, first, last)
  } else {
    the_going_run_is_whole(history, gaps, threshold, first)
  }
}

// No recent run is skipped: a spell that's long enough is either in the run that's going, or ends
// no later than the run that was found.
proof fn nothing_is_more_recent<T: Ordered + Copy>(
  history: [Arrival<T>],
  gaps: Gaps,
  threshold: T,
  length: Int,
  first: Int,
  last: Int,
) {
  require is_a_spell(history, gaps, threshold, first, last)
  require count_present(history[first..last + 1]) >= length
  claim (scan(history, gaps, threshold).going is some(going)
      and going.first <= first
      and going.length >= length)
    or (last_ended(history, gaps, threshold, length) is some(run) and run.last >= last)

  spec earlier = history[..history.size - 1]
  if last < earlier.size {
    the_going_run_is_whole(earlier, gaps, threshold, last)
    nothing_is_more_recent(earlier, gaps, threshold, length, first, last)
  } else {
    the_going_run_is_whole(history, gaps, threshold, first)
    nothing_is_longer(history, gaps, threshold, first, last + 1)
  }
}

// Uses every lemma, so that proved.stet can have them all proved for a type.
pub proof fn use_every_lemma<T: Ordered + Copy>(history: [Arrival<T>], gaps: Gaps, threshold: T) {
  runs_really_happened(history, gaps, threshold)
  nothing_is_longer(history, gaps, threshold, 0, 0)
  the_earliest_holds_the_record(history, gaps, threshold, 0, 0)
  a_gap_breaks_the_run(history, threshold)
  ended_runs_really_happened(history, gaps, threshold, 0)
  if is_a_spell(history, gaps, threshold, 0, 0) {
    the_going_run_is_whole(history, gaps, threshold, 0)
    ended_runs_are_whole(history, gaps, threshold, 0, 0, 0)
    nothing_is_more_recent(history, gaps, threshold, 0, 0, 0)
  }
}
