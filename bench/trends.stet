// Follows series that trend, reading by reading, and fails if one stalls. Its argument is the
// number of readings in each, or `slow` for the shapes that README.md says are slow.
import random
import streaks { Gaps, Streaks }

import ./series { Shape, Walk }
import ./timing { time_alerts, time_each }

// A million readings take a second or two, so this leaves room for a slow and busy machine.
const time_limit = 20s

// A steady climb, and then walks that range from barely rising to never falling. Some have steps so
// small that they often tie, and some have missing readings.
fn rising_walks() -> List<Walk> {
  var rng = random.new(2)
  var walks: List<Walk> = [
    Walk { lowest_step: 1, highest_step: 1 },
    Walk { lowest_step: -900, highest_step: 1100 },
  ]

  for turn in 0..8 {
    spread = 1 + rng.below(4.pow(turn))
    drift = 1 + rng.below(1 + 2 * spread / 3.pow(rng.below(6)))
    walks.push(Walk {
      lowest_step: drift - spread,
      highest_step: drift + spread,
      gaps: Gaps.all[turn % 2],
      missing_percent: 3 * rng.below(2),
    })
  }

  walks
}

fn follow_alerts(readings: [Int?], gaps: Gaps) -> Text {
  (items, taken) = time_alerts(readings, gaps, time_limit)
  "{items} alerts in {taken.ms()} ms"
}

type Questions = since | since_and_latest

// After each reading, asks for the longest since at its value, and perhaps for when that run was
// last beaten.
fn follow_questions(readings: [Int?], gaps: Gaps, questions: Questions) -> Text {
  var tracker = Streaks<Int>.new(gaps), precedents = 0, longer = 0
  taken = time_each(readings, time_limit, reading => {
    tracker.add_quietly(reading)
    value = reading else return
    since = tracker.since_at(value) else return
    if since.precedent is not none { precedents += 1 }
    if questions == :since { return }
    if tracker.latest_at(value, since.run.length + 1) is not none { longer += 1 }
  })

  match questions {
    :since => "{precedents} precedents in {taken.ms()} ms"
    :since_and_latest => "{precedents} precedents and {longer} longer runs in {taken.ms()} ms"
  }
}

fn time_slow_shapes() {
  for (shape, size) in [
    (Shape.spikes, 10_000),
    (:spikes, 20_000),
    (:same_climb_twice, 1_000_000),
    (:fall_then_climb, 1_000_000),
  ] {
    Console.print("{size} of {shape}: {follow_alerts(shape.readings(Size(size)), :pause_runs)}")
  }

  for shape in [Shape.same_fall_twice, :fall_after_plateau, :fall_then_climb, :same_climb_twice] {
    for size in [100_000, 200_000] {
      readings = shape.readings(Size(size))
      Console.print("{size} of {shape}: {follow_questions(readings, :pause_runs, :since)}")
    }
  }
}

fn main() -> u8 {
  [argument] = Env.args() else return usage()
  if argument == "slow" {
    time_slow_shapes()
    return 0
  }

  size = Size.of(argument.to_int() else return usage()) else return usage()
  for walk in rising_walks().flat_map(rising => [rising, rising.upside_down()]) {
    readings = walk.readings(size)
    alerts = follow_alerts(readings, walk.gaps)
    Console.print("{walk}: {alerts}; {follow_questions(readings, walk.gaps, :since_and_latest)}")
  }

  0
}

fn usage() -> u8 {
  Log.line("usage: trends READINGS | slow")
  2
}
