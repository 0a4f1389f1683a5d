// Claims about what a user sees across several calls, and that every call returns. It also has all
// the package's claims proved for Int, F64 and Text. The package's users can't import it.

must terminate

import ./internal/board { first_at, is_staircase }
import ./internal/order { in_operators }
import ./internal/scan { stretch }
import ./internal/scan_rules { use_every_lemma }
import ./internal/tree_never_panics
import ./streaks { News, Rarity, Run, Since, Streaks }

// A missing reading makes no news, changes no record, and ends or keeps each run as the user chose.
// That's so for none and for a NaN, whichever call adds it.
fn miss_a_reading<T: Ordered + Copy + Owned>(
  edit tracker: Streaks<T>,
  reading: T?,
  is_quiet: Bool,
  threshold: T,
  length: Int,
) -> List<News<T>> {
  proved require if reading is some(value) { value != value }
  claim result.is_empty() and tracker.arrivals == old tracker.arrivals + 1
  claim identical(tracker.longest_at(threshold), (old tracker).longest_at(threshold))
  claim identical(tracker.highest_for(length), (old tracker).highest_for(length))
  claim identical(tracker.records(), (old tracker).records())
  claim match old tracker.gaps {
    :break_runs => tracker.current_at(threshold) is none
    :pause_runs => identical(tracker.current_at(threshold), (old tracker).current_at(threshold))
  }

  before = tracker.records()
  var news = List<News<T>>()
  if is_quiet { tracker.add_quietly(reading) } else { news = tracker.add(reading) }
  after = tracker.records()
  prove every level: T {
    identical(tracker.scan(level).record(), (old tracker).scan(level).record())
  }

  proof same_answers_same_records(before, after)

  // Neither best level is above the other, so they pick out the same record.
  spec best = tracker.highest_for(length)
  spec was_best = (old tracker).highest_for(length)
  prove if best is some(now) { was_best is some(then) and then.level >= now.level }
  prove if was_best is some(then) { best is some(now) and now.level >= then.level }
  prove if best is some(now) and was_best is some(then) {
    identical(first_at(after, now.level), first_at(after, then.level))
  }

  news
}

proof fn same_answers_same_records<T: Ordered + Copy>(a: [Run<T>], b: [Run<T>]) {
  require is_staircase(a), is_staircase(b)
  require every threshold: T { identical(first_at(a, threshold), first_at(b, threshold)) }
  claim identical(a, b)

  same_up_to(a, b, min(a.size, b.size))
  prove if a.size > b.size { first_at(a, a[b.size].level) is not none }
  prove if b.size > a.size { first_at(b, b[a.size].level) is not none }
}

proof fn same_up_to<T: Ordered + Copy>(a: [Run<T>], b: [Run<T>], count: Int) {
  require is_staircase(a), is_staircase(b), 0 <= count <= min(a.size, b.size)
  require every threshold: T { identical(first_at(a, threshold), first_at(b, threshold)) }
  claim every at in 0..count { identical(a[at], b[at]) }

  if count > 0 {
    same_up_to(a, b, count - 1)
    spec lower = if a[count - 1].level <= b[count - 1].level {
      a[count - 1].level
    } else {
      b[count - 1].level
    }

    // At the lower of their two levels, each is its list's answer.
    prove identical(first_at(a, lower), stretch(some(a[count - 1])))

    // The answers agree, so the two are the same run.
    prove identical(first_at(b, lower), stretch(some(b[count - 1])))
  }
}

// What a band means, in the README's words, and without `covers`.
spec fn is_in_band<T: Ordered>(threshold: T, news: News<T>) -> Bool {
  threshold <= news.up_to and if news.above is some(floor) { threshold > floor }
}

// The news says what a user would see by asking for the record before and after the reading.
fn hear_the_news<T: Ordered + Copy + Owned>(
  edit tracker: Streaks<T>,
  reading: T?,
  threshold: T,
) -> List<News<T>> {
  spec position = old tracker.arrivals
  spec before = (old tracker).longest_at(threshold)
  claim every news in result { news.covers(threshold) == is_in_band(threshold, news) }

  // There's one item if this reading leaves a run at least as long as the record, and else none.
  // With repeats off, there's also none if that same run held this record just before.
  claim (any news in result { is_in_band(threshold, news) })
    == (tracker.current_at(threshold) is some(run)
      and run.last == position
      and run.length >= (before?.length else 0)
      and (old tracker.repeats or before?.first != run.first))
  claim every j in 0..result.size {
    every i in 0..j {
      not (is_in_band(threshold, result[i]) and is_in_band(threshold, result[j]))
    }
  }

  claim every news in result {
    if is_in_band(threshold, news) {
      identical(tracker.current_at(threshold), some(news.run))
        and identical(
          tracker.longest_at(threshold),
          if news.outcome is :tied(_) { before } else { some(news.run) },
        )
        and match news.outcome {
          :first => before is none
          :tied(record) => identical(before, some(record))
            and record.last < news.run.first
            and record.length == news.run.length
          :broke(record) => identical(before, some(record))
            and record.last < news.run.first
            and record.length == news.run.length - 1
          :extended => before is some(record)
            and record.first == news.run.first
            and record.length == news.run.length - 1
        }
    }
  }

  report = tracker.add(reading)

  // Naming the runs that end with this reading keeps the proof short.
  prove (tracker.scan(threshold).going is some(run) and run.last == position)
    == (reading is some(value) and value == value and value >= threshold)
  report
}

// With repeats off, the news is just what it would have been with them on, less the extended
// records. So no item is changed or moved, and no tie or break is lost.
fn hear_it_both_ways<T: Ordered + Copy + Owned>(
  tracker: Streaks<T>,
  reading: T?,
) -> (List<News<T>>, List<News<T>>) {
  claim identical(result.1, result.0.filter(news => news.outcome is not :extended))

  var on = copy tracker, off = copy tracker
  on.set_repeats(true)
  off.set_repeats(false)
  (on.add(reading), off.add(reading))
}

// The choice changes no position and no answer.
fn change_the_choice<T: Ordered + Copy + Owned>(
  edit tracker: Streaks<T>,
  is_on: Bool,
  threshold: T,
  number: Int,
) {
  spec before = old tracker
  claim tracker.repeats == is_on and tracker.arrivals == before.arrivals
  claim identical(tracker.longest_at(threshold), before.longest_at(threshold))
  claim identical(tracker.current_at(threshold), before.current_at(threshold))
  claim identical(tracker.highest_for(number), before.highest_for(number))
  claim identical(tracker.records(), before.records())
  claim identical(tracker.latest_at(threshold, number), before.latest_at(threshold, number))
  claim identical(tracker.since_at(threshold), before.since_at(threshold))
  claim identical(tracker.rarities(number), before.rarities(number))

  tracker.set_repeats(is_on)
}

// Nor does it change a later one. Choosing and then adding leaves the very same tracker as adding
// and then choosing, whichever call adds the reading.
fn choose_before_or_after<T: Ordered + Copy + Owned>(
  tracker: Streaks<T>,
  is_on: Bool,
  reading: T?,
  is_quiet: Bool,
) -> (Streaks<T>, Streaks<T>) {
  claim identical(result.0, result.1)

  var early = copy tracker, late = copy tracker
  early.set_repeats(is_on)
  if is_quiet { early.add_quietly(reading) } else { _ = early.add(reading) }
  late.add_quietly(reading)
  late.set_repeats(is_on)
  (early, late)
}

// A run has no precedent just when it holds the record, and no part of it is its own precedent.
fn ask_since_when<T: Ordered + Copy + Owned>(tracker: Streaks<T>, threshold: T) -> Since<T>? {
  claim identical(result?.run, tracker.current_at(threshold))
  claim if result is some(answer) {
    (answer.precedent is none) == identical(tracker.longest_at(threshold), some(answer.run))
  }

  claim if result is some(answer) and answer.precedent is some(earlier) {
    earlier.last < answer.run.first and earlier.length >= answer.run.length
  }

  // So a least wait of 0 leaves nothing out.
  claim if result is some(answer) { answer.wait >= 0 }

  tracker.since_at(threshold)
}

// The bands say what a user would see by asking "since when?" at each threshold.
fn ask_what_is_rare<T: Ordered + Copy + Owned>(
  tracker: Streaks<T>,
  least_wait: Int,
  threshold: T,
) -> List<Rarity<T>> {
  claim every band in result {
    band.covers(threshold)
      == (threshold <= band.up_to and if band.above is some(floor) { threshold > floor })
  } by {
    in_operators<T>()
  }

  // A threshold is in one band if its run has waited long enough, and else in none.
  claim (any band in result { band.covers(threshold) })
    == (tracker.since_at(threshold) is some(answer) and answer.wait >= least_wait)
  claim every j in 0..result.size {
    every i in 0..j {
      result[i].up_to > result[j].up_to
        and not (result[i].covers(threshold) and result[j].covers(threshold))
    }
  }

  claim every band in result {
    band.covers(threshold) == identical(tracker.since_at(threshold), some(band.since))
  }

  tracker.rarities(least_wait)
}

// Past this, a count could overflow.
const max_arrivals = 1 << 56

// No call panics, whatever the tracker has been given so far, except for adding past the limit. The
// recursion in `rarities` counts down from 56. The only others are the tree's, and
// internal/tree_never_panics.stet shows that they fit on the stack.
fn use_everything<T: Ordered + Copy + Owned>(
  edit tracker: Streaks<T>,
  reading: T?,
  threshold: T,
  number: Int,
) {
  claim never panics except ["deep recursion"]

  _ = Streaks<T>.new(tracker.gaps)
  _ = tracker.longest_at(threshold)
  _ = tracker.current_at(threshold)
  _ = tracker.highest_for(number)
  _ = tracker.records()
  _ = tracker.latest_at(threshold, number)
  _ = tracker.since_at(threshold)
  for band in tracker.rarities(number) { _ = band.covers(threshold) }

  var quiet = copy tracker
  quiet.set_repeats(not tracker.repeats)
  if tracker.arrivals < max_arrivals {
    quiet.add_quietly(reading)
    for news in tracker.add(reading) { _ = news.covers(threshold) }
  }
}

// A generic function is only proved for the types that it's called with.
fn prove_for<T: Ordered + Copy + Owned>(
  tracker: Streaks<T>,
  reading: T?,
  is_quiet: Bool,
  threshold: T,
  length: Int,
) {
  // This has the lemmas about the scan proved for T.
  proof use_every_lemma<T>([], tracker.gaps, threshold)

  var used = copy tracker, missed = copy tracker, told = copy tracker
  _ = hear_the_news(edit told, reading, threshold)
  _ = hear_it_both_ways(tracker, reading)
  for is_on in [true, false] {
    change_the_choice(edit told, is_on, threshold, length)
    _ = choose_before_or_after(tracker, is_on, reading, is_quiet)
  }

  _ = ask_since_when(tracker, threshold)
  _ = ask_what_is_rare(tracker, length, threshold)
  use_everything(edit used, reading, threshold, length)
  if not (reading is some(value) and value == value) {
    _ = miss_a_reading(edit missed, reading, is_quiet, threshold, length)
  }
}

pub fn prove_for_ints(
  tracker: Streaks<Int>,
  reading: Int?,
  is_quiet: Bool,
  threshold: Int,
  length: Int,
) {
  prove_for<Int>(tracker, reading, is_quiet, threshold, length)
}

pub fn prove_for_floats(
  tracker: Streaks<F64>,
  reading: F64?,
  is_quiet: Bool,
  threshold: F64,
  length: Int,
) {
  prove_for<F64>(tracker, reading, is_quiet, threshold, length)
}

pub fn prove_for_text(
  tracker: Streaks<Text>,
  reading: Text?,
  is_quiet: Bool,
  threshold: Text,
  length: Int,
) {
  prove_for<Text>(tracker, reading, is_quiet, threshold, length)
}
