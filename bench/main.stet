// Times the package on long series of several shapes. Its argument is the number of readings.
import random
import streaks { Streaks }

type Shape = noise | walk | constant | falling | rising | spikes | widening | two_climbs

fn series(shape: Shape, size: Size) -> List<Int> {
  var rng = random.new(1), height = 0
  half = size / 2
  List.filled_by(size, at => match shape {
    :noise => rng.below(1_000_000)
    :walk => {
      height += rng.below(2001) - 1000
      height
    }
    :constant => 7
    :falling => -at
    :rising => at
    :spikes => if at % 2 == 0 { at } else { 0 }
    :widening => if at % 2 == 0 { at } else { -at }
    // The second climb starts low, and then replaces the first one's records two at a time.
    :two_climbs => if at < half {
      at
    } else if at == half or at == size - 1 {
      -1
    } else {
      at / 2 * 2
    }
  })
}

fn main() -> u8 {
  [argument] = Env.args() else return usage()
  size = Size.of(argument.to_int() else return usage()) else return usage()
  for shape in Shape.all {
    readings = series(shape, size)
    var tracker = Streaks<Int>.new(:break_runs), news = 0

    // In these, each new high ties or extends every record, so the news alone would be quadratic.
    is_quiet = shape is :rising | :spikes | :widening | :two_climbs
    start = Clock.monotonic()
    for reading in readings {
      if is_quiet { tracker.add_quietly(reading) } else { news += tracker.add(reading).size }
    }

    records = tracker.records().size
    elapsed = Clock.monotonic() - start
    Console.print("{shape.name}: {records} records, {news} news, {elapsed.ms()} ms")
  }

  0
}

fn usage() -> u8 {
  Log.line("usage: bench READINGS")
  2
}
