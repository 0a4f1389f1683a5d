// Times the package on long series of several shapes. Its argument is the number of readings.
import math { tau }
import random
import streaks { Run, Streaks }

import ./series { Shape }
import ./timing { time, time_alerts }

// The others are for `slow` in trends.stet.
const shapes: List<Shape> = [
  :noise,
  :walk,
  :constant,
  :falling,
  :rising,
  :spikes,
  :widening,
  :two_climbs,
  :echo,
  :spikes_then_climb,
]

fn time_loading(readings: [Int?]) -> Text {
  var tracker = Streaks<Int>.new(:break_runs), records = 0
  taken = time(() => {
    for reading in readings { tracker.add_quietly(reading) }
    records = tracker.records().size
  })

  "{records} records in {taken.ms()} ms; {time_looking_back(tracker)}; {time_asking(tracker)}"
}

// `latest_at` searches from the newest run back, so it's slowest when its answer is the oldest. So
// this asks for a run like the record that ended first. In a fall, that's behind all the others.
fn time_looking_back(tracker: Streaks<Int>) -> Text {
  records = tracker.records()
  oldest = records.min_by(run => run.last) else return "nothing to look back at"
  var latest: Run<Int>? = none
  taken = time(() => { latest = tracker.latest_at(oldest.level, oldest.length) })
  found = latest else panic("the record itself is high and long enough")
  "looked back to position {found.last} in {taken.ms()} ms"
}

fn time_asking(tracker: Streaks<Int>) -> Text {
  var wait = 0, bands = 0
  taken = time(() => {
    wait = tracker.since_at(Int.min_value())?.wait else 0
    bands = tracker.rarities(0).size
  })

  "wait {wait} and {bands} bands in {taken.ms()} ms"
}

// While a series climbs, one reading can extend or tie every record, and the news is quadratic. So
// this stops early once there are five items for each reading in the series.
fn time_reporting(readings: [Int?]) -> Text {
  var tracker = Streaks<Int>.new(:break_runs), news = 0
  taken = time(() => {
    for reading in readings {
      news += tracker.add(reading).size
      if news >= 5 * readings.size { break }
    }
  })

  with_repeats = "{news} news from {tracker.arrivals} readings in {taken.ms()} ms"
  (alerts, alerts_taken) = time_alerts(readings[..tracker.arrivals], :break_runs, none)
  "{with_repeats}; {alerts} without repeats in {alerts_taken.ms()} ms"
}

// Asks what's rare after each day of a century. The highs follow the seasons, with weather that
// lasts a few days, and they aren't rounded, so that far more runs have to be kept.
fn time_century(degrees_warmer: F64) -> Text {
  days = 36_525
  var highs = Streaks<F64>.new(:pause_runs), rng = random.new(1), weather = 0.0, bands = 0
  taken = time(() => {
    for day in 0..days {
      weather = 0.7 * weather + 10.0 * (rng.float() - 0.5)
      climate = 15.0 + degrees_warmer * F64(day) / F64(days)
      highs.add_quietly(climate + 10.0 * (tau * F64(day) / 365.25).sin() + weather)
      bands += highs.rarities(0).size
    }
  })

  "{bands} bands in {taken.ms()} ms"
}

fn main() -> u8 {
  [argument] = Env.args() else return usage()
  size = Size.of(argument.to_int() else return usage()) else return usage()
  for shape in shapes {
    readings = shape.readings(size)
    Console.print("{shape.name}: {time_loading(readings)}; {time_reporting(readings)}")
  }

  for change in [0.0, 3.0, -3.0] {
    Console.print("a century that warms by {change}: {time_century(change)}")
  }

  0
}

fn usage() -> u8 {
  Log.line("usage: bench READINGS")
  2
}
