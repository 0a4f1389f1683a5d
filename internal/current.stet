// The runs that are still going, for every threshold at once.
import ./board { Board }
import ./run { Run }

// Where a run began. Its length and its end aren't stored, so a reading lengthens every run that it
// continues without visiting any of them.
type Start<T> { level: T, first: Int, earlier_readings: Int }

// The runs all end at the latest reading, so they nest. Each is at a higher level than the one
// before it, and is shorter. The run for a threshold is the first one that's at or above it.
pub type Current<T: Ordered + Copy + Owned> {
  starts: List<Start<T>>,
  readings: Int,  // How many have ever been added.
  last: Int,      // The position of the latest one.
}

pub fn Current.new() -> Current<T> { Current { starts: [], readings: 0, last: -1 } }

pub fn Current.run_at(self, threshold: T) -> Run<T>? {
  @run_from(try @starts.get(@count_below(threshold)))
}

// The level of the highest run that has at least this many readings.
pub fn Current.highest_level(self, length: Int) -> T? {
  count = @starts.partition_point(start => @readings - start.earlier_readings >= length)
  @starts.get(count - 1)?.level
}

// The level of the highest run that's below a threshold.
pub fn Current.level_below(self, threshold: T) -> T? {
  @starts.get(@count_below(threshold) - 1)?.level
}

// Continues the runs at or below the value, and ends the others, which are offered to the board.
pub fn Current.add(edit self, value: T, position: Int, edit board: Board<T>) {
  var next = Start { level: value, first: position, earlier_readings: @readings }
  while @starts.last() is some(top) and top.level >= value {
    if top.level > value { board.offer(@run_from(top)) }

    // The run at the new value's level reaches back over this one.
    next.first = top.first
    next.earlier_readings = top.earlier_readings
    _ = @starts.pop()
  }

  @starts.push(next)
  @readings += 1
  @last = position
}

// Offers every run to the board, as it stands now.
pub fn Current.offer_all(self, edit board: Board<T>) {
  for start in reverse @starts { board.offer(@run_from(start)) }
}

pub fn Current.clear(edit self) { @starts.clear() }

fn Current.count_below(self, threshold: T) -> Int {
  @starts.partition_point(start => not (start.level >= threshold))
}

fn Current.run_from(self, start: Start<T>) -> Run<T> {
  length = @readings - start.earlier_readings
  Run { level: start.level, length, first: start.first, last: @last }
}
