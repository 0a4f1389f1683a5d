// The runs that have ended, for finding the most recent one that was high and long enough.
import ./board { Board }
import ./order { is_at_least }
import ./run { Run }

// The runs are in the order that they ended, and a run comes after each of its higher parts. So the
// last one that's high and long enough is whole, unless it's a part of a run that's still going.
pub type Past<T: Ordered + Copy + Owned> {
  pub readonly runs: List<Run<T>>,
  survivors: Size,  // How many runs were left after the last pruning.
}

// The list is only pruned once it's this many times as long, so a run's share of that work is
// logarithmic. With 2, noisy readings take twice as long to load.
const growth = 4

// A short list is given this many more runs before it's pruned again.
const slack = 32

// Whether a run is high enough and long enough.
pub fn qualifies<T: Ordered>(run: Run<T>, threshold: T, length: Int) -> Bool {
  run.length >= length and is_at_least(run.level, threshold)
}

pub fn Past.new() -> Past<T> { Past { runs: [], survivors: 0 } }

pub fn Past.latest_at(self, threshold: T, length: Int) -> Run<T>? {
  @runs.last_where(run => qualifies(run, threshold, length))
}

internal fn Past.add(edit self, take run: Run<T>) {
  @runs.push(run)
  if @runs.size >= growth * @survivors + slack { @prune() }
}

// Drops each run that can never be an answer again, since a later one is as high and as long.
fn Past.prune(edit self) {
  var later = Board<T>.new(), kept = List<Run<T>>()
  for run in reverse @runs {
    if later.longest_at(run.level) is some(rival) and rival.length >= run.length { continue }
    later.offer(run)
    kept.push(run)
  }

  kept.reverse()
  @survivors = kept.size
  @runs = kept
}
