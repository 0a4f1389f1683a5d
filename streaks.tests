fn tracking<T: Ordered + Copy + Owned>(gaps: Gaps, readings: [T?]) -> Streaks<T> {
  var tracker = Streaks<T>.new(gaps)
  for reading in readings { tracker.add_quietly(reading) }
  tracker
}

fn span<T: Copy + Owned>(level: T, length: Int, first: Int, last: Int) -> Run<T> {
  Run { level, length, first, last }
}

test "each threshold has its own record" {
  heat = tracking<Int>(:break_runs, [31, 33, 30, 25, 35, 36, 28])
  expect heat.longest_at(20) == span(25, 7, 0, 6)
  expect heat.longest_at(29) == span(30, 3, 0, 2)
  expect heat.longest_at(31) == span(31, 2, 0, 1)
  expect heat.longest_at(32) == span(35, 2, 4, 5)
  expect heat.longest_at(37) is none
  expect heat.current_at(26) == span(28, 3, 4, 6) and heat.current_at(29) is none
}

test "there's no record before the first reading" {
  expect tracking<Int>(each(Gaps.all), []).longest_at(0) is none
  expect tracking<Int>(each(Gaps.all), [none, none]).longest_at(0) is none
}

test "a missing reading breaks runs" {
  heat = tracking<Int>(:break_runs, [30, 30, none, 30, none])
  expect heat.longest_at(30) == span(30, 2, 0, 1) and heat.current_at(30) is none
}

test "a missing reading pauses runs, and isn't counted in them" {
  heat = tracking<Int>(:pause_runs, [none, 30, 30, none, 30, none])
  expect heat.longest_at(30) == span(30, 3, 1, 4) and heat.current_at(30) == span(30, 3, 1, 4)
}

test "a NaN is a missing reading, and no run is at or above one" {
  nan = 0.0 / 0.0
  readings: List<F64?> = [30.5, 31.5, nan, 30.5]
  expect tracking(:break_runs, readings).longest_at(30.0) == span(30.5, 2, 0, 1)
  paused = tracking(:pause_runs, readings)
  expect paused.longest_at(30.0) == span(30.5, 3, 0, 3)
  expect paused.longest_at(nan) is none and paused.current_at(nan) is none
}

test "the highest and lowest values of a type are ordinary readings" {
  high = Int.max_value()
  low = Int.min_value()
  ints = tracking<Int>(:break_runs, [high, low, high])
  expect ints.longest_at(low) == span(low, 3, 0, 2) and ints.longest_at(high) == span(high, 1, 0, 0)

  floats = tracking<F64>(:break_runs, [F64.infinity(), 0.0, -0.0, -F64.infinity()])
  expect floats.longest_at(0.0)?.length == 3 and floats.longest_at(-F64.infinity())?.length == 4
}

data Result { wins: Int, margin: Int }
Result is Ordered

test "readings can be text, or a record of the user's" {
  words = tracking<Text>(:break_runs, ["pear", "plum", "fig", "quince"])
  expect words.longest_at("p") == span<Text>("pear", 2, 0, 1)

  close = Result { wins: 1, margin: 1 }
  season = tracking<Result>(:break_runs, [Result { wins: 0, margin: 9 }, close, close])
  expect season.longest_at(Result { wins: 1, margin: 0 }) == span(close, 2, 1, 2)
}
