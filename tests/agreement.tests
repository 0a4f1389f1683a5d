// Compares the package with the model, after every reading of a series.
import random
import streaks { Gaps, News, Since, Streaks }

import ./model

// With so few levels, generated readings often tie.
type Level = Int where 0 <= it <= 4

// The thresholds should have each reading, and one below and one above them all.
fn expect_agreement<T: Ordered + Copy + Owned>(readings: [T?], gaps: Gaps, thresholds: [T]) {
  expect_treated_as(readings, readings, gaps, thresholds)
}

// The package is given one series, and has to answer as the model does for another.
fn expect_treated_as<T: Ordered + Copy + Owned>(
  given: [T?],
  readings: [T?],
  gaps: Gaps,
  thresholds: [T],
) {
  var tracker = Streaks<T>.new(gaps), quiet = Streaks<T>.new(gaps), terse = Streaks<T>.new(gaps)
  terse.set_repeats(false)
  for position, reading in given {
    so_far = readings[..position + 1]
    expect_news(tracker.add(reading), so_far, gaps, thresholds)
    expect terse.add(reading) == model.news_without_repeats(so_far, gaps)
    quiet.add_quietly(reading)

    expect tracker.arrivals == so_far.size
    expect_records(tracker, quiet, so_far, gaps, thresholds)
    expect_since(tracker, quiet, so_far, gaps, thresholds)
    expect tracker.rarities(0) == model.rarities(so_far, gaps, 0)
    expect_rarities(quiet, 1 + position % 3, so_far, gaps, thresholds)
  }

  expect_every_length(tracker, quiet, readings, gaps, thresholds)
}

fn expect_news<T: Ordered + Copy + Owned>(
  news: [News<T>],
  readings: [T?],
  gaps: Gaps,
  thresholds: [T],
) {
  // This compares the ends of each band, so it doesn't rely on `covers` as the loop below does.
  expect news == model.news(readings, gaps)
  for threshold in thresholds {
    about = news.filter(item => item.covers(threshold))
    expect about.size <= 1
    expect about.first()?.outcome == model.outcome_at(readings, gaps, threshold)
    expect about.all(item => item.run == model.current_at(readings, gaps, threshold))
  }

  // No band is empty, they come from the top down, and none is cut in two for no reason.
  expect news.all(item => item.covers(item.up_to))
  for at in 1..news.size {
    expect news[at - 1].above is some(floor) and floor >= news[at].up_to
    expect news[at - 1].run != news[at].run or news[at - 1].outcome != news[at].outcome
  }
}

// Here and below, `quiet` has been given the same readings as `tracker`, but by `add_quietly`.
fn expect_records<T: Ordered + Copy + Owned>(
  tracker: Streaks<T>,
  quiet: Streaks<T>,
  readings: [T?],
  gaps: Gaps,
  thresholds: [T],
) {
  for threshold in thresholds {
    expect tracker.longest_at(threshold) == model.longest_at(readings, gaps, threshold)
    expect tracker.current_at(threshold) == model.current_at(readings, gaps, threshold)
  }

  records = tracker.records()
  expect records == model.records(readings, gaps) and records == quiet.records()
  expect records.all(a => records.all(b => not (b.length > a.length and b.level > a.level)))
}

fn expect_since<T: Ordered + Copy + Owned>(
  tracker: Streaks<T>,
  quiet: Streaks<T>,
  readings: [T?],
  gaps: Gaps,
  thresholds: [T],
) {
  for threshold in thresholds {
    since = tracker.since_at(threshold)
    expect since == model.since_at(readings, gaps, threshold) and since == quiet.since_at(threshold)
    if since is some(Since { run, precedent, .. }) {
      expect (precedent is none) == (tracker.longest_at(threshold) == run)
      if precedent is some(earlier) { expect earlier.last < run.first }
    }
  }
}

// The bands are the model's, and say just what `since_at` does where the wait is long enough.
fn expect_rarities<T: Ordered + Copy + Owned>(
  tracker: Streaks<T>,
  least_wait: Int,
  readings: [T?],
  gaps: Gaps,
  thresholds: [T],
) {
  rare = tracker.rarities(least_wait)
  expect rare == model.rarities(readings, gaps, least_wait)
  for threshold in thresholds {
    answers = rare.filter(band => band.covers(threshold)).map(band => band.since)
    if tracker.since_at(threshold) is some(answer) and answer.wait >= least_wait {
      expect answers == [answer]
    } else {
      expect answers.is_empty()
    }
  }
}

// The two calls that take a length. Trying each is slow, so it's only done after the last reading.
fn expect_every_length<T: Ordered + Copy + Owned>(
  tracker: Streaks<T>,
  quiet: Streaks<T>,
  readings: [T?],
  gaps: Gaps,
  thresholds: [T],
) {
  for length in 0..=readings.size + 1 {
    expect tracker.highest_for(length) == model.highest_for(readings, gaps, length)
    for threshold in thresholds {
      latest = model.latest_at(readings, gaps, threshold, length)
      expect tracker.latest_at(threshold, length) == latest
      expect quiet.latest_at(threshold, length) == latest
    }
  }
}

fn numbers_from(low: Int, high: Int) -> List<Int> { List.filled_by(high - low + 1, i => low + i) }

test "generated series" (levels: List<Level?>, gaps: Gaps) {
  expect_agreement(levels.map(level => level.map(value => Int(value))), gaps, numbers_from(-1, 5))
}

type Step = add(Level?) | add_quietly(Level?) | set_repeats(Bool)

test "turning repeats off and on changes nothing but the news" (steps: List<Step>, gaps: Gaps) {
  var tracker = Streaks<Int>.new(gaps), untouched = Streaks<Int>.new(gaps)
  var readings = List<Int?>(), repeats = true
  for step in steps {
    match step {
      :set_repeats(is_on) => {
        tracker.set_repeats(is_on)
        repeats = is_on
      }
      :add(level) | :add_quietly(level) => {
        reading = level.map(value => Int(value))
        readings.push(reading)
        all_news = untouched.add(reading)
        if step is :add_quietly(_) {
          tracker.add_quietly(reading)
        } else {
          news = tracker.add(reading)
          expect news == if repeats { all_news } else { model.news_without_repeats(readings, gaps) }
        }
      }
    }

    expect tracker.repeats == repeats and tracker.arrivals == readings.size
    expect tracker.records() == untouched.records()
    for number in -1..=5 {
      expect tracker.longest_at(number) == untouched.longest_at(number)
      expect tracker.highest_for(number) == untouched.highest_for(number)
      expect tracker.current_at(number) == untouched.current_at(number)
      expect tracker.latest_at(number, 2) == untouched.latest_at(number, 2)
      expect tracker.since_at(number) == untouched.since_at(number)
      expect tracker.rarities(number) == untouched.rarities(number)
    }
  }
}

test "every series of six readings that are 1, 2, 3 or missing" {
  set_time_limit(120s)
  gaps = each(Gaps.all)
  for code in 0..4.pow(6) {
    digits = List.filled_by(6, place => code / 4.pow(place) % 4)
    readings = digits.map(digit => if digit == 0 { none } else { some(digit) })
    expect_agreement(readings, gaps, numbers_from(0, 4))
  }
}

// Unlike the series above, these have long runs, and many records at a time.
test "random walks with a few gaps" {
  set_time_limit(120s)
  gaps = each(Gaps.all)
  var rng = random.new(each(1, 2, 3)), level = 15, readings = List<Int?>()
  for _ in 0..200 {
    level = (level + rng.below(7) - 3).clamp(0, 30)
    readings.push(if rng.below(20) == 0 { none } else { some(level) })
  }

  expect_agreement(readings, gaps, numbers_from(-1, 31))
}

// These are long enough for the ended runs to be pruned several times. Cooling keeps old runs
// relevant, and warming makes them useless.
test "noisy series that warm, cool or do neither" {
  set_time_limit(120s)
  trend = each(-1, 0, 1)
  var rng = random.new(7), readings = List<Int?>()
  for at in 0..500 {
    level = 10 + trend * at / 50 + rng.below(6)
    readings.push(if rng.below(30) == 0 { none } else { some(level) })
  }

  expect_agreement(readings, each(Gaps.all), numbers_from(0, 25))
}

// A type's awkward values.
data Palette<T> {
  levels: List<T>,
  nans: List<T> = [],  // These count as missing, and are also tried as thresholds.
  other_thresholds: List<T>,
}

// The model takes cubic time or more, so a series is short.
type Picks = List<Size> where it.size <= 64

// Each pick chooses a level, a NaN or a missing reading.
fn Palette.expect_agreement<T: Ordered + Copy + Owned>(self, picks: [Size], gaps: Gaps) {
  values = @levels + @nans
  places = picks.map(pick => pick % (values.size + 1))
  given = places.map(place => copy values.get(place))
  readings = places.map(place => copy @levels.get(place))
  expect_treated_as(given, readings, gaps, values + @other_thresholds)
}

const nan = 0.0 / 0.0

test "generated series of floats, with NaNs, both zeros and the infinities" (
  picks: Picks,
  gaps: Gaps,
) {
  infinity = F64.infinity()
  floats = Palette<F64> {
    levels: [0.0, -0.0, F64.from_bits(1), -1.5, F64.max_value(), infinity, -infinity],
    nans: [nan, -nan],
    other_thresholds: [-F64.max_value(), -F64.from_bits(1), 1.0],
  }

  floats.expect_agreement(picks, gaps)
}

test "every series of five floats that are a zero, an infinity or a NaN" {
  set_time_limit(120s)
  floats = Palette<F64> {
    levels: [0.0, -0.0, F64.infinity(), -F64.infinity()],
    nans: [nan],
    other_thresholds: [-1.0, 1.0],
  }

  gaps = each(Gaps.all)
  for code in 0..5.pow(5) {
    floats.expect_agreement(List.filled_by(5, place => Size(code / 5.pow(place) % 5)), gaps)
  }
}

test "generated series of text, with prefixes, capitals and accents" (picks: Picks, gaps: Gaps) {
  words = Palette<Text> {
    levels: ["", "a", "ab", "Z", "é", "a".repeat(40)],
    other_thresholds: ["A", "aa", "z", "😀"],
  }

  words.expect_agreement(picks, gaps)
}

// It owns memory, and a NaN inside it leaves it with no order against some values but not others.
data Result { league: Text, margin: F64 }
Result is Ordered

fn result(league: Str, margin: F64) -> Result { Result { league, margin } }

test "generated series of a user's own type" (picks: Picks, gaps: Gaps) {
  results = Palette<Result> {
    levels: [
      result("a", 9.0),
      result("b", -0.0),
      result("b", 0.0),
      result("b", 1.0),
      result("c", -9.0),
    ],
    nans: [result("b", nan)],
    other_thresholds: [result("", 0.0), result("a", nan), result("b", 0.5), result("d", 0.0)],
  }

  results.expect_agreement(picks, gaps)
}
