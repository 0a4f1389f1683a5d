// The timing that both benchmarks do.
import streaks { Gaps, Streaks }

pub data Stalled { after_readings: Int }

pub fn time(work: fn()) -> Duration {
  start = Clock.monotonic()
  work()
  Clock.monotonic() - start
}

// Calls `follow` for each reading, and says how long that took. It fails once it's over the limit.
pub fn time_each(readings: [Int?], limit: Duration?, follow: fn(Int?)) -> Duration {
  start = Clock.monotonic()
  for position, reading in readings {
    follow(reading)
    if position % 1000 == 0 and limit is some(longest) and Clock.monotonic() - start > longest {
      fail Stalled { after_readings: position }
    }
  }

  Clock.monotonic() - start
}

// Adds each reading with repeats off. Returns how many items of news there were, and the time.
pub fn time_alerts(readings: [Int?], gaps: Gaps, limit: Duration?) -> (Int, Duration) {
  var tracker = Streaks<Int>.new(gaps), items = 0
  tracker.set_repeats(false)
  taken = time_each(readings, limit, reading => { items += tracker.add(reading).size })
  (items, taken)
}
