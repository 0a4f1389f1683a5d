// Compares the package with the model, after every reading of a series.
import random
import streaks { Gaps, Streaks }

import ./model { Level }

// The thresholds should have each reading, and one below and one above them all.
fn expect_agreement(readings: [Int?], gaps: Gaps, thresholds: [Int]) {
  var tracker = Streaks<Int>.new(gaps), quiet = Streaks<Int>.new(gaps)
  for position, reading in readings {
    news = tracker.add(reading)
    quiet.add_quietly(reading)
    so_far = readings[..position + 1]
    expect tracker.arrivals == so_far.size

    // This compares the ends of each band, so it doesn't rely on `covers` as the loop below does.
    expect news == model.news(so_far, gaps)
    for threshold in thresholds {
      expect tracker.longest_at(threshold) == model.longest_at(so_far, gaps, threshold)
      expect tracker.current_at(threshold) == model.current_at(so_far, gaps, threshold)

      about = news.filter(item => item.covers(threshold))
      expect about.size <= 1
      expect about.first()?.outcome == model.outcome_at(so_far, gaps, threshold)
      expect about.all(item => item.run == model.current_at(so_far, gaps, threshold))
    }

    // No band is empty, they come from the top down, and none is cut in two for no reason.
    expect news.all(item => item.covers(item.up_to))
    for at in 1..news.size {
      expect news[at - 1].above is some(floor) and floor >= news[at].up_to
      expect news[at - 1].run != news[at].run or news[at - 1].outcome != news[at].outcome
    }

    records = tracker.records()
    expect records == model.records(so_far, gaps) and records == quiet.records()
    expect records.all(a => records.all(b => not (b.length > a.length and b.level > a.level)))
  }

  for length in 0..=readings.size + 1 {
    expect tracker.highest_for(length) == model.highest_for(readings, gaps, length)
  }
}

fn numbers_from(low: Int, high: Int) -> List<Int> { List.filled_by(high - low + 1, i => low + i) }

test "generated series" (levels: List<Level?>, gaps: Gaps) {
  expect_agreement(levels.map(level => level.map(value => Int(value))), gaps, numbers_from(-1, 5))
}

test "every series of six readings that are 1, 2, 3 or missing" {
  set_time_limit(120s)
  gaps = each(Gaps.all)
  for code in 0..4.pow(6) {
    digits = List.filled_by(6, place => code / 4.pow(place) % 4)
    readings = digits.map(digit => if digit == 0 { none } else { some(digit) })
    expect_agreement(readings, gaps, numbers_from(0, 4))
  }
}

// Unlike the series above, these have long runs, and many records at a time.
test "random walks with a few gaps" {
  set_time_limit(120s)
  gaps = each(Gaps.all)
  var rng = random.new(each(1, 2, 3)), level = 15, readings = List<Int?>()
  for _ in 0..200 {
    level = (level + rng.below(7) - 3).clamp(0, 30)
    readings.push(if rng.below(20) == 0 { none } else { some(level) })
  }

  expect_agreement(readings, gaps, numbers_from(-1, 31))
}
