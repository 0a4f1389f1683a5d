// Follows series that trend, reading by reading, and fails if one stalls. Its argument is the
// number of readings in each, or `slow` for the shapes that README.md says are slow.
import random
import streaks { Gaps, Streaks }

// A million readings take a second or two, so this leaves room for a slow and busy machine.
const time_limit = 20s

// A random walk. If its lowest and highest steps are the same, it's a straight line.
data Walk {
  lowest_step: Int,
  highest_step: Int,
  gaps: Gaps = :pause_runs,
  missing_percent: Int = 0,
}

fn Walk.readings(self, size: Size) -> List<Int?> {
  var rng = random.new(1), height = 0
  List.filled_by(size, _ => {
    height += @lowest_step + rng.below(@highest_step - @lowest_step + 1)
    if rng.below(100) < @missing_percent { none } else { some(height) }
  })
}

fn Walk.upside_down(self) -> Walk {
  Walk { ..self, lowest_step: -@highest_step, highest_step: -@lowest_step }
}

// A steady climb, and then walks that range from barely rising to never falling. Some have steps so
// small that they often tie, and some have missing readings.
fn rising_walks() -> List<Walk> {
  var rng = random.new(2)
  var walks: List<Walk> = [
    Walk { lowest_step: 1, highest_step: 1 },
    Walk { lowest_step: -900, highest_step: 1100 },
  ]

  for turn in 0..8 {
    spread = 1 + rng.below(4.pow(turn))
    drift = 1 + rng.below(1 + 2 * spread / 3.pow(rng.below(6)))
    walks.push(Walk {
      lowest_step: drift - spread,
      highest_step: drift + spread,
      gaps: Gaps.all[turn % 2],
      missing_percent: 3 * rng.below(2),
    })
  }

  walks
}

type SlowShape = rising_peaks | two_climbs | fall_then_climb | two_falls | fall_after_plateau

fn SlowShape.readings(self, size: Size) -> List<Int?> {
  half = size / 2
  List.filled_by(size, at => some(match self {
    :rising_peaks => if at % 2 == 0 { at } else { 0 }
    :two_climbs => if at < half { at } else { at - half }
    :fall_then_climb => (at - half).abs()
    :two_falls => if at < half { -at } else { half - at }
    :fall_after_plateau => if at < half { 0 } else if at == half { -size } else { -at }
  }))
}

data Stalled { after_readings: Int }

// Calls `follow` for each reading, and says how long that took.
fn time_each(readings: [Int?], follow: fn(Int?)) -> Duration {
  start = Clock.monotonic()
  for position, reading in readings {
    follow(reading)
    if position % 1000 == 0 and Clock.monotonic() - start > time_limit {
      fail Stalled { after_readings: position }
    }
  }

  Clock.monotonic() - start
}

fn time_alerts(readings: [Int?], gaps: Gaps) -> Text {
  var tracker = Streaks<Int>.new(gaps), items = 0
  tracker.set_repeats(false)
  time = time_each(readings, reading => { items += tracker.add(reading).size })
  "{items} alerts in {time.ms()} ms"
}

// After each reading, asks for the longest since at its value, and when that run was last beaten.
fn time_questions(readings: [Int?], gaps: Gaps) -> Text {
  var tracker = Streaks<Int>.new(gaps), precedents = 0, longer = 0
  time = time_each(readings, reading => {
    tracker.add_quietly(reading)
    if reading is some(value) and tracker.since_at(value) is some(since) {
      if since.precedent is not none { precedents += 1 }
      if tracker.latest_at(value, since.run.length + 1) is not none { longer += 1 }
    }
  })

  "{precedents} precedents and {longer} longer runs in {time.ms()} ms"
}

fn time_since(readings: [Int?]) -> Text {
  var tracker = Streaks<Int>.new(:pause_runs), precedents = 0
  time = time_each(readings, reading => {
    tracker.add_quietly(reading)
    if reading is some(value) and tracker.since_at(value)?.precedent is not none { precedents += 1 }
  })

  "{precedents} precedents in {time.ms()} ms"
}

fn time_slow_shapes() {
  for (shape, size) in [
    (SlowShape.rising_peaks, 10_000),
    (:rising_peaks, 20_000),
    (:two_climbs, 1_000_000),
    (:fall_then_climb, 1_000_000),
  ] {
    Console.print("{size} of {shape}: {time_alerts(shape.readings(Size(size)), :pause_runs)}")
  }

  for shape in [SlowShape.two_falls, :fall_after_plateau, :fall_then_climb, :two_climbs] {
    for size in [100_000, 200_000] {
      Console.print("{size} of {shape}: {time_since(shape.readings(Size(size)))}")
    }
  }
}

fn main() -> u8 {
  [argument] = Env.args() else return usage()
  if argument == "slow" {
    time_slow_shapes()
    return 0
  }

  size = Size.of(argument.to_int() else return usage()) else return usage()
  for walk in rising_walks().flat_map(rising => [rising, rising.upside_down()]) {
    readings = walk.readings(size)
    alerts = time_alerts(readings, walk.gaps)
    Console.print("{walk}: {alerts}; {time_questions(readings, walk.gaps)}")
  }

  0
}

fn usage() -> u8 {
  Log.line("usage: trends READINGS | slow")
  2
}
