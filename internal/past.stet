// The runs that have ended, for finding the most recent one that was high and long enough.
import ./order { is_at_least }
import ./run { Run }

// The runs are in the order that they ended, and a run comes after each of its higher parts. So the
// last one that's high and long enough is whole, unless it's a part of a run that's still going.
pub type Past<T: Ordered + Copy + Owned> { pub readonly runs: List<Run<T>> }

pub fn Past.new() -> Past<T> { Past { runs: [] } }

pub fn Past.latest_at(self, threshold: T, length: Int) -> Run<T>? {
  @runs.last_where(run => run.length >= length and is_at_least(run.level, threshold))
}

internal fn Past.add(edit self, take run: Run<T>) { @runs.push(run) }
