// Follows a million readings that trend. Each test takes seconds, and would run out of time if a
// reading cost time in proportion to those before it.
import random
import streaks { News, Run, Since, Streaks }

const million = 1_000_000

fn random_walk(lowest_step: Int, highest_step: Int) -> List<Int> {
  var rng = random.new(1), height = 0
  List.filled_by(million, _ => {
    height += lowest_step + rng.below(highest_step - lowest_step + 1)
    height
  })
}

test "with repeats off, each reading of a steady climb has one item" {
  set_time_limit(120s)
  var count = Streaks<Int>.new(:pause_runs)
  count.set_repeats(false)
  for n in 0..million {
    run = Run { level: n, length: 1, first: n, last: n }
    above = if n == 0 { none } else { some(n - 1) }
    expect count.add(n) == [News { outcome: :first, run, above, up_to: n }]
  }
}

test "with repeats off, a rising walk has the same news less the repeats" {
  set_time_limit(120s)
  var terse = Streaks<Int>.new(:pause_runs), full = Streaks<Int>.new(:pause_runs)
  terse.set_repeats(false)
  for position, reading in random_walk(-900, 1100) {
    news = terse.add(reading)
    if position < 5000 {
      expect news == full.add(reading).filter(item => item.outcome is not :extended)
    }
  }

  expect terse.arrivals == million
}

test "each reading of a steady fall is in a run with no precedent" {
  set_time_limit(120s)
  var price = Streaks<Int>.new(:pause_runs)
  for position in 0..million {
    reading = million - position
    price.add_quietly(reading)
    run = Run { level: reading, length: position + 1, first: 0, last: position }
    expect price.since_at(reading) == Since { run, precedent: none, wait: 0 }
  }
}

test "after a steady fall, the last time that it happened can be the oldest run of all" {
  set_time_limit(120s)
  var price = Streaks<Int>.new(:pause_runs)
  for reading in reverse 1..=million { price.add_quietly(reading) }
  expect price.latest_at(million, 1) == Run { level: million, length: 1, first: 0, last: 0 }
  expect price.latest_at(million - 1, 2) == Run { level: million - 1, length: 2, first: 0, last: 1 }
  expect price.latest_at(million, 2) is none
}

test "in a falling walk, a run has no precedent just when it holds the record" {
  set_time_limit(120s)
  var price = Streaks<Int>.new(:pause_runs)
  for reading in random_walk(-1100, 900) {
    price.add_quietly(reading)
    since = price.since_at(reading) else panic("a run is going at the latest reading")
    expect (since.precedent is none) == (price.longest_at(reading) == since.run)
  }
}
