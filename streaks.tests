// Worked examples of each call. tests/ has the comparisons with a plain model, and the long series.

// ---- Trackers and their readings ----

fn tracking<T: Ordered + Copy + Owned>(gaps: Gaps, readings: [T?]) -> Streaks<T> {
  var tracker = Streaks<T>.new(gaps)
  for reading in readings { tracker.add_quietly(reading) }
  tracker
}

fn without_repeats(gaps: Gaps) -> Streaks<Int> {
  var tracker = Streaks<Int>.new(gaps)
  tracker.set_repeats(false)
  tracker
}

// Adds the readings, and returns all their news. An item's run ends at the reading that made it.
fn hear(edit tracker: Streaks<Int>, readings: [Int?]) -> List<News<Int>> {
  readings.flat_map(reading => tracker.add(reading))
}

// At 30 these have 4, 3, 1 and 2 readings, and the last is still going.
fn four_spells() -> Streaks<Int> {
  tracking<Int>(:break_runs, [31, 32, 33, 31, 20, 30, 34, 30, 20, 35, 20, 32, 33])
}

const with_gaps: List<Int?> = [30, none, 31, 10, none, 32, 33]

data Result { wins: Int, margin: Int }
Result is Ordered

// ---- Short ways to write an answer, or pick one out ----

fn span<T: Copy + Owned>(level: T, length: Int, first: Int, last: Int) -> Run<T> {
  Run { level, length, first, last }
}

fn told(above: Int?, up_to: Int, going: Run<Int>, outcome: Outcome<Int>) -> News<Int> {
  News { outcome, run: going, above, up_to }
}

fn waited(wait: Int, going: Run<Int>, precedent: Run<Int>?) -> Since<Int> {
  Since { run: going, precedent, wait }
}

fn rarity(above: Int?, up_to: Int, answer: Since<Int>) -> Rarity<Int> {
  Rarity { since: answer, above, up_to }
}

fn outcome_at(news: [News<Int>], threshold: Int) -> Outcome<Int>? {
  news.first_where(item => item.covers(threshold))?.outcome
}

// ---- Records ----

test "each threshold has its own record" {
  heat = tracking<Int>(:break_runs, [31, 33, 30, 25, 35, 36, 28])
  expect heat.longest_at(20) == span(25, 7, 0, 6)
  expect heat.longest_at(29) == span(30, 3, 0, 2)
  expect heat.longest_at(31) == span(31, 2, 0, 1)
  expect heat.longest_at(32) == span(35, 2, 4, 5)
  expect heat.longest_at(37) is none
  expect heat.current_at(26) == span(28, 3, 4, 6) and heat.current_at(29) is none
}

test "each length has its own best level" {
  heat = tracking<Int>(:break_runs, [31, 33, 30, 25, 35, 36, 28])
  expect heat.highest_for(1) == span(36, 1, 5, 5)
  expect heat.highest_for(3) == span(30, 3, 0, 2)
  expect heat.highest_for(4) == span(25, 7, 0, 6)
  expect heat.highest_for(8) is none and heat.highest_for(Int.max_value()) is none
  expect heat.highest_for(each(0, -1, Int.min_value())) == heat.highest_for(1)
}

test "the records include runs that are still going, and leave out those that were beaten" {
  heat = tracking<Int>(:break_runs, [31, 33, 25, 35, 35, 35])
  expect heat.records() == [span(25, 6, 0, 5), span(35, 3, 3, 5)]
}

test "there's no record before the first reading" {
  expect tracking<Int>(each(Gaps.all), []).longest_at(0) is none
  empty = tracking<Int>(each(Gaps.all), [none, none])
  expect empty.longest_at(0) is none and empty.highest_for(1) is none and empty.records() == []
}

test "a missing reading breaks runs" {
  heat = tracking<Int>(:break_runs, [30, 30, none, 30, none])
  expect heat.longest_at(30) == span(30, 2, 0, 1) and heat.current_at(30) is none
}

test "a missing reading pauses runs, and isn't counted in them" {
  heat = tracking<Int>(:pause_runs, [none, 30, 30, none, 30, none])
  expect heat.longest_at(30) == span(30, 3, 1, 4) and heat.current_at(30) == span(30, 3, 1, 4)
}

test "a NaN is a missing reading, and no run is at or above one" {
  nan = 0.0 / 0.0
  readings: List<F64?> = [30.5, 31.5, nan, 30.5]
  expect tracking(:break_runs, readings).longest_at(30.0) == span(30.5, 2, 0, 1)
  paused = tracking(:pause_runs, readings)
  expect paused.longest_at(30.0) == span(30.5, 3, 0, 3)
  expect paused.longest_at(nan) is none and paused.current_at(nan) is none
}

test "the highest and lowest values of a type are ordinary readings" {
  high = Int.max_value()
  low = Int.min_value()
  ints = tracking<Int>(:break_runs, [high, low, high])
  expect ints.longest_at(low) == span(low, 3, 0, 2) and ints.longest_at(high) == span(high, 1, 0, 0)

  floats = tracking<F64>(:break_runs, [F64.infinity(), 0.0, -0.0, -F64.infinity()])
  expect floats.longest_at(0.0)?.length == 3 and floats.longest_at(-F64.infinity())?.length == 4
}

test "readings can be text, or a record of the user's" {
  words = tracking<Text>(:break_runs, ["pear", "plum", "fig", "quince"])
  expect words.longest_at("p") == span<Text>("pear", 2, 0, 1)

  close = Result { wins: 1, margin: 1 }
  season = tracking<Result>(:break_runs, [Result { wins: 0, margin: 9 }, close, close])
  expect season.longest_at(Result { wins: 1, margin: 0 }) == span(close, 2, 1, 2)
}

test "a reading with a NaN inside it is missing, but such a threshold is compared like any other" {
  nan = 0.0 / 0.0
  pairs = tracking<(Int, F64)>(:break_runs, [(2, 1.0), (3, nan), (2, 5.0)])
  expect pairs.longest_at((1, nan)) == span((2, 1.0), 1, 0, 0)
  expect pairs.current_at((1, nan)) == span((2, 5.0), 1, 2, 2)
  expect pairs.longest_at((2, nan)) is none and pairs.longest_at((3, 0.0)) is none
}

// ---- News ----

test "the first reading sets the record for every threshold up to it" {
  var heat = Streaks<Int>.new(:break_runs)
  expect heat.add(30) == [News { outcome: :first, run: span(30, 1, 0, 0), above: none, up_to: 30 }]
}

test "a run ties a record, then breaks it, then extends it" {
  var heat = tracking<Int>(:break_runs, [30, 30, 20])
  record = span(30, 2, 0, 1)
  expect outcome_at(heat.add(30), 30) is none
  expect outcome_at(heat.add(30), 30) == :tied(record) and heat.longest_at(30) == record
  expect outcome_at(heat.add(30), 30) == :broke(record) and heat.longest_at(30) == span(30, 3, 3, 5)
  expect outcome_at(heat.add(30), 30) == :extended
}

test "one reading can make different news at different thresholds" {
  var heat = tracking<Int>(:break_runs, [25, 25, 25, none, 30, 30, none, 35, 35])
  run = span(35, 3, 7, 9)
  expect heat.add(35) == [
    News { outcome: :extended, run, above: 30, up_to: 35 },
    News { outcome: :broke(span(30, 2, 4, 5)), run, above: 25, up_to: 30 },
    News { outcome: :tied(span(25, 3, 0, 2)), run, above: none, up_to: 25 },
  ]
}

test "a band has its upper end and not its lower, and never has a NaN" {
  band = News<F64> { outcome: :first, run: span(35.0, 1, 0, 0), above: 0.0, up_to: 35.0 }
  expect band.covers(each(0.001, 30.0, 35.0))
  expect not band.covers(each(-1.0, -0.0, 0.0, 35.001, F64.infinity(), 0.0 / 0.0))

  endless = News<F64> { ..band, above: none }
  expect endless.covers(each(-F64.infinity(), 0.0, 35.0))
  expect not endless.covers(each(35.001, 0.0 / 0.0))
}

test "a run that cools down doesn't break its own record as if it were another's" {
  var heat = tracking<Int>(:break_runs, [35, 35])
  expect heat.add(30).map(item => item.outcome) == [Outcome<Int>.extended]
}

test "a missing reading makes no news, even during a record run" {
  var heat = tracking<F64>(each(Gaps.all), [30.0, 30.0])
  expect heat.add(each(none, some(0.0 / 0.0))).is_empty()
}

test "a missing reading or a NaN changes no record, whichever call adds it" {
  gaps = each(Gaps.all)
  before = tracking<F64>(gaps, [31.0, 33.0, 25.0, 35.0, 35.0, 36.0])
  missing = each(none, some(0.0 / 0.0))
  var after = copy before
  if each(true, false) { after.add_quietly(missing) } else { expect after.add(missing) == [] }

  expect after.arrivals == 7 and after.records() == before.records()
  expect after.current_at(30.0) == if gaps == :pause_runs { span(35.0, 3, 3, 5) } else { none }
}

// ---- News without repeats ----

test "with repeats off, a record is news once, and still grows" {
  var heat = without_repeats(:pause_runs)
  expect hear(edit heat, [30, 30, 30]) == [told(none, 30, span(30, 1, 0, 0), :first)]
  expect heat.longest_at(30) == span(30, 3, 0, 2)
}

test "with repeats off, a run is news when it ties a record and when it breaks it" {
  var heat = without_repeats(:pause_runs)
  record = span(30, 2, 0, 1)
  expect hear(edit heat, [30, 30, 10, 30, 30, 30, 30]) == [
    told(none, 30, span(30, 1, 0, 0), :first),
    told(10, 30, span(30, 2, 3, 4), :tied(record)),
    told(10, 30, span(30, 3, 3, 5), :broke(record)),
  ]

  expect heat.records() == [span(10, 7, 0, 6), span(30, 4, 3, 6)]
}

test "leaving out a repeat widens no band, and a new tracker leaves out none" {
  var heat = without_repeats(:pause_runs)
  expect hear(edit heat, [10, 20, 30]) == [
    told(none, 10, span(10, 1, 0, 0), :first),
    told(10, 20, span(20, 1, 1, 1), :first),
    told(20, 30, span(30, 1, 2, 2), :first),
  ]

  var untouched = tracking<Int>(:pause_runs, [10, 20])
  expect untouched.repeats and untouched.add(30).size == 3
}

test "two items about one run from one reading aren't repeats" {
  var heat = without_repeats(:pause_runs)
  _ = hear(edit heat, [30, 10])
  day = span(35, 1, 2, 2)
  expect heat.add(35) == [told(30, 35, day, :first), told(10, 30, day, :tied(span(30, 1, 0, 0)))]
}

test "repeats can be turned on and off at any time, and a record taken quietly counts" {
  var heat = without_repeats(:pause_runs)
  for high in [30, 10, 30, 30] { heat.add_quietly(high) }
  expect heat.add(30) == [] and not heat.repeats

  heat.set_repeats(true)
  expect heat.repeats
  expect heat.add(30)
    == [told(10, 30, span(30, 4, 2, 5), :extended), told(none, 10, span(10, 6, 0, 5), :extended)]

  heat.set_repeats(false)
  expect heat.add(30) == []
}

test "after a missing reading, a paused run is a repeat and a new one isn't" {
  readings: List<Int?> = [30, none, 30, 30, 30]
  record = span(30, 1, 0, 0)
  var paused = without_repeats(:pause_runs), broken = without_repeats(:break_runs)
  expect hear(edit paused, readings) == [told(none, 30, record, :first)]
  expect hear(edit broken, readings) == [
    told(none, 30, record, :first),
    told(none, 30, span(30, 1, 2, 2), :tied(record)),
    told(none, 30, span(30, 2, 2, 3), :broke(record)),
  ]
}

// Only extending a record is a repeat. Every tie and break is told (rule 5 in NOTES.md).
test "with repeats off, a run that holds one record is still news when it ties or breaks another" {
  var heat = without_repeats(:pause_runs)
  _ = hear(edit heat, [30, 30, 10, 35])
  expect heat.longest_at(35) == span(35, 1, 3, 3)

  record = span(30, 2, 0, 1)
  expect hear(edit heat, [35, 35, 35]) == [
    told(10, 30, span(35, 2, 3, 4), :tied(record)),
    told(10, 30, span(35, 3, 3, 5), :broke(record)),
  ]
}

test "with repeats off, a climb still tells of the records that it passes on its way" {
  var count = without_repeats(:pause_runs)
  _ = hear(edit count, [10, 20])
  record = span(20, 1, 1, 1)
  day = span(25, 1, 3, 3)
  expect count.add(15) == []
  expect count.add(25) == [told(20, 25, day, :first), told(15, 20, day, :tied(record))]
  expect count.add(30)
    == [told(25, 30, span(30, 1, 4, 4), :first), told(15, 20, span(25, 2, 3, 4), :broke(record))]
  expect count.add(35) == [told(30, 35, span(35, 1, 5, 5), :first)]
}

test "with repeats off, a climb that's made again ties all its records at the top" {
  var count = without_repeats(:break_runs)
  _ = hear(edit count, [10, 20, 30])
  expect hear(edit count, [none, 10, 20]) == []
  expect count.add(30) == [
    told(20, 30, span(30, 1, 6, 6), :tied(span(30, 1, 2, 2))),
    told(10, 20, span(20, 2, 5, 6), :tied(span(20, 2, 1, 2))),
    told(none, 10, span(10, 3, 4, 6), :tied(span(10, 3, 0, 2))),
  ]
}

test "with repeats off, one run can make news every day" {
  var count = without_repeats(:pause_runs)
  for reading in reverse 0..=1000 { count.add_quietly(reading) }
  days = List.filled_by(1000, _ => count.add(2000))
  expect days.all(day => not day.is_empty()) and days.sum(day => day.size) == 2000

  going = span(2000, 1000, 1001, 2000)
  expect days[999] == [
    told(1, 2, going, :broke(span(2, 999, 0, 998))),
    told(0, 1, going, :tied(span(1, 1000, 0, 999))),
  ]
}

// ---- Questions about the past ----

test "the last time that it happened may be still going, or never have been a record" {
  heat = four_spells()
  expect heat.latest_at(30, 4) == span(31, 4, 0, 3)
  expect heat.latest_at(30, 3) == span(30, 3, 5, 7)
  expect heat.latest_at(30, 2) == span(32, 2, 11, 12)
  expect heat.latest_at(34, each(1, 0, Int.min_value())) == span(35, 1, 9, 9)
  expect heat.latest_at(30, each(5, Int.max_value())) is none and heat.latest_at(36, 1) is none
}

test "the last run reaches as far as its threshold allows" {
  heat = tracking<Int>(:break_runs, [35, 35, 30, 35])
  expect heat.latest_at(31, 2) == span(35, 2, 0, 1) and heat.latest_at(30, 2) == span(30, 4, 0, 3)
}

test "an old run that was never a record is remembered, however many lesser ones follow" {
  var heat = four_spells()
  for at in 0..5000 {
    heat.add_quietly(if at % 3 == 0 { 20 } else { 33 })
  }

  expect heat.latest_at(30, 3) == span(30, 3, 5, 7) and heat.latest_at(34, 1) == span(35, 1, 9, 9)
}

test "one run can have a different precedent at each threshold" {
  heat = four_spells()
  pair = span(32, 2, 11, 12)
  expect heat.since_at(34) is none
  expect heat.since_at(33) == waited(2, span(33, 1, 12, 12), span(35, 1, 9, 9))
  expect heat.since_at(32) == waited(8, pair, span(32, 2, 1, 2))
  expect heat.since_at(31) == waited(7, pair, span(31, 4, 0, 3))
  expect heat.since_at(30) == waited(3, pair, span(30, 3, 5, 7))
  expect heat.since_at(20) == waited(0, span(20, 13, 0, 12), none)
}

test "asked after each reading of a fall, only a rebound has a precedent" {
  var price = Streaks<Int>.new(:pause_runs)
  answers = [50, 40, 30, 45, 35].map(reading => {
    price.add_quietly(reading)
    price.since_at(reading) else panic("a run is going at the latest reading")
  })

  expect answers == [
    waited(0, span(50, 1, 0, 0), none),
    waited(0, span(40, 2, 0, 1), none),
    waited(0, span(30, 3, 0, 2), none),
    waited(2, span(45, 1, 3, 3), span(50, 1, 0, 0)),
    waited(1, span(35, 2, 3, 4), span(40, 2, 0, 1)),
  ]
}

test "a growing run's precedent moves back, until it takes the record" {
  var heat = four_spells()
  record = span(31, 4, 0, 3)
  expect outcome_at(heat.add(30), 30) is none
  expect heat.since_at(30) == waited(3, span(30, 3, 11, 13), span(30, 3, 5, 7))
  expect outcome_at(heat.add(30), 30) == :tied(record)
  expect heat.since_at(30) == waited(7, span(30, 4, 11, 14), record)
  expect outcome_at(heat.add(30), 30) == :broke(record)
  expect heat.since_at(30) == waited(11, span(30, 5, 11, 15), none)
}

test "of equal runs, the latest is the precedent and the earliest is the record" {
  heat = tracking<Int>(:break_runs, [30, 30, 10, 30, 30, 10, 30, 30, 10, 30, 30])
  expect heat.since_at(30) == waited(1, span(30, 2, 9, 10), span(30, 2, 6, 7))
  expect heat.records() == [span(10, 11, 0, 10), span(30, 2, 0, 1)]
}

test "a wait counts missing readings, and a precedent can be paused by one" {
  heat = tracking(:pause_runs, with_gaps)
  expect heat.since_at(30) == waited(2, span(32, 2, 5, 6), span(30, 2, 0, 2))
}

test "missing readings before the first give no answer, and count toward its wait" {
  var heat = tracking<Int>(each(Gaps.all), [none, none])
  expect heat.latest_at(30, 1) is none and heat.since_at(30) is none and heat.rarities(0) == []

  _ = heat.add(30)
  answer = waited(2, span(30, 1, 2, 2), none)
  expect heat.since_at(30) == answer
  expect heat.rarities(2) == [rarity(none, 30, answer)] and heat.rarities(3) == []
}

test "a missing reading that breaks runs leaves none going, and they're remembered" {
  var heat = tracking(:break_runs, with_gaps)
  pair = span(32, 2, 5, 6)
  expect heat.since_at(30) == waited(5, pair, none)
  expect heat.since_at(10) == waited(1, pair, span(10, 2, 2, 3))

  heat.add_quietly(none)
  expect heat.since_at(each(9..=34)) is none and heat.latest_at(30, 2) == pair
  expect heat.rarities(0) == []
}

test "what's rare comes in bands, and leaving one out widens no other" {
  heat = four_spells()
  pair = span(32, 2, 11, 12)
  bands: List<Rarity<Int>> = [
    rarity(32, 33, waited(2, span(33, 1, 12, 12), span(35, 1, 9, 9))),
    rarity(31, 32, waited(8, pair, span(32, 2, 1, 2))),
    rarity(30, 31, waited(7, pair, span(31, 4, 0, 3))),
    rarity(20, 30, waited(3, pair, span(30, 3, 5, 7))),
    rarity(none, 20, waited(0, span(20, 13, 0, 12), none)),
  ]

  expect heat.rarities(each(0, -1, Int.min_value())) == bands
  expect heat.rarities(7) == bands[1..3] and heat.rarities(8) == bands[1..2]
  expect heat.rarities(each(9, Int.max_value())) == []
}

test "a part of a run is a precedent only at the thresholds where it has ended" {
  expect tracking<Int>(:break_runs, [35, 35, 30, 35]).rarities(0) == [
    rarity(30, 35, waited(1, span(35, 1, 3, 3), span(35, 2, 0, 1))),
    rarity(none, 30, waited(0, span(30, 4, 0, 3), none)),
  ]
}

test "a missing reading that pauses runs changes no answer to the three questions" {
  before = tracking(:pause_runs, with_gaps)
  var after = copy before
  after.add_quietly(none)
  for number in 0..=7 {
    expect after.rarities(number) == before.rarities(number)
    for threshold in 9..=34 {
      expect after.since_at(threshold) == before.since_at(threshold)
      expect after.latest_at(threshold, number) == before.latest_at(threshold, number)
    }
  }
}

test "a NaN threshold has no answer to the three questions" {
  nan = 0.0 / 0.0
  heat = tracking<F64>(:break_runs, [35.0, 35.0, 30.0, 35.0])
  expect heat.latest_at(nan, 1) is none and heat.since_at(nan) is none
  expect heat.rarities(0).map(band => band.covers(nan)) == [false, false]
}

// ---- The tracker as a whole ----

test "a tracker that's loaded quietly after a restart gives the same news" {
  readings: List<Int?> = [31, none, 33, 20, 32]
  var original = Streaks<Int>.new(:pause_runs), restarted = tracking(:pause_runs, readings)
  _ = hear(edit original, readings)

  day = span(34, 1, 5, 5)
  pair = span(32, 2, 4, 5)
  expected: List<News<Int>> = [
    told(33, 34, day, :first),
    told(32, 33, day, :tied(span(33, 1, 2, 2))),
    told(31, 32, pair, :broke(span(33, 1, 2, 2))),
    told(20, 31, pair, :tied(span(31, 2, 0, 2))),
    told(none, 20, span(20, 5, 0, 5), :extended),
  ]

  expect original.add(34) == expected and restarted.add(34) == expected
}

test "a copy of a tracker goes its own way" {
  var original = tracking<Int>(each(Gaps.all), [30, 30, 10])
  var copied = copy original
  _ = hear(edit copied, [35, 35, 35])
  _ = original.add(20)
  expect copied.arrivals == 6 and copied.longest_at(30) == span(35, 3, 3, 5)
  expect original.arrivals == 4 and original.longest_at(30) == span(30, 2, 0, 1)
  expect original.latest_at(35, 1) is none
}

test "a short pattern that's repeated needs no more memory as it goes on" {
  patterns: List<List<Int?>> = [[7], [7, none], [30, 30, 10], [1, 2, 3, 4, none, 4, 2, 5, 3]]
  pattern = patterns[each(0..patterns.size)]
  var heat = Streaks<Int>.new(each(Gaps.all))
  for at in 0..20_000 {
    heat.add_quietly(pattern[at % pattern.size])
    expect heat.precedents.runs.size + heat.record_board.size() + heat.current.size() < 100
  }
}
