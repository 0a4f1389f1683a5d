// Times the package on long series of several shapes. Its argument is the number of readings.
import random
import streaks { Streaks }

type Shape = noise | walk | constant | falling | rising | spikes | widening | two_climbs

fn series(shape: Shape, size: Size) -> List<Int> {
  var rng = random.new(1), height = 0
  half = size / 2
  List.filled_by(size, at => match shape {
    :noise => rng.below(1_000_000)
    :walk => {
      height += rng.below(2001) - 1000
      height
    }
    :constant => 7
    :falling => -at
    :rising => at
    :spikes => if at % 2 == 0 { at } else { 0 }
    :widening => if at % 2 == 0 { at } else { -at }
    // The second climb starts low, and then replaces the first one's records two at a time.
    :two_climbs => if at < half {
      at
    } else if at == half or at == size - 1 {
      -1
    } else {
      at / 2 * 2
    }
  })
}

fn time_loading(readings: [Int]) -> Text {
  var tracker = Streaks<Int>.new(:break_runs)
  start = Clock.monotonic()
  for reading in readings { tracker.add_quietly(reading) }
  records = tracker.records().size
  "{records} records in {(Clock.monotonic() - start).ms()} ms"
}

// While a series climbs, one reading can extend or tie every record, and the news is quadratic. So
// this stops early once there are five items for each reading in the series.
fn time_reporting(readings: [Int]) -> Text {
  var tracker = Streaks<Int>.new(:break_runs), news = 0
  start = Clock.monotonic()
  for reading in readings {
    news += tracker.add(reading).size
    if news >= 5 * readings.size { break }
  }

  "{news} news from {tracker.arrivals} readings in {(Clock.monotonic() - start).ms()} ms"
}

fn main() -> u8 {
  [argument] = Env.args() else return usage()
  size = Size.of(argument.to_int() else return usage()) else return usage()
  for shape in Shape.all {
    readings = series(shape, size)
    Console.print("{shape.name}: {time_loading(readings)}; {time_reporting(readings)}")
  }

  0
}

fn usage() -> u8 {
  Log.line("usage: bench READINGS")
  2
}
