// The runs that have ended, for finding the most recent one that was high and long enough.
import ./board { Board }
import ./order { at_least, is_at_least, is_nan }
import ./run { Run }
import ./scan { Stretch, length_of, stretch }
import ./tree_list { max_size }

// The runs are in the order that they ended, and a run comes after each of its higher parts. So the
// last one that's high and long enough is whole, unless it's a part of a run that's still going.
pub type Past<T: Ordered + Copy + Owned> {
  pub readonly runs: List<Run<T>>,
  survivors: Size,  // How many runs were left after the last pruning.
}
  claim every run in @runs { is_sound(run) }

// Whether a run can go on a board, and a wait can be counted from it without overflow.
pub spec fn is_sound<T: Ordered>(run: Run<T>) -> Bool {
  run.length > 0 and not is_nan(run.level) and run.first >= 0 and run.last >= 0
}

// The last of these runs that's high enough and long enough.
pub spec fn last_at<T: Ordered + Copy>(runs: [Run<T>], threshold: T, length: Int) -> Stretch<T>? {
  claim if result is some(found) { found.length >= length and at_least(found.level, threshold) }

  run = try runs.last()
  if run.length >= length and at_least(run.level, threshold) {
    stretch(run)
  } else {
    last_at(runs[..runs.size - 1], threshold, length)
  }
}

pub spec fn Past.at(self, threshold: T, length: Int) -> Stretch<T>? {
  last_at(@runs, threshold, length)
}

// The older runs only matter if none of the newer ones will do.
pub proof fn newer_runs_come_first<T: Ordered + Copy>(
  runs: [Run<T>],
  cut: Int,
  threshold: T,
  length: Int,
) {
  require 0 <= cut <= runs.size
  claim identical(
    last_at(runs, threshold, length),
    last_at(runs[cut..], threshold, length) else last_at(runs[..cut], threshold, length),
  )

  if cut < runs.size {
    newer_runs_come_first(runs[..runs.size - 1], cut, threshold, length)
  }
}

// The list is only pruned once it's this many times as long, so a run's share of that work is
// logarithmic. With 2, noisy readings take twice as long to load.
const growth = 4

// A short list is given this many more runs before it's pruned again.
const slack = 32

// Whether a run is high enough and long enough.
pub fn qualifies<T: Ordered>(run: Run<T>, threshold: T, length: Int) -> Bool {
  run.length >= length and is_at_least(run.level, threshold)
}

pub fn Past.new() -> Past<T> {
  claim result.runs.is_empty()

  Past { runs: [], survivors: 0 }
}

pub fn Past.latest_at(self, threshold: T, length: Int) -> Run<T>? {
  claim identical(stretch(result), @at(threshold, length))

  for run in reverse @runs {
    if qualifies(run, threshold, length) { return run }
  }

  none
}

internal fn Past.add(edit self, run: Run<T>) {
  proved require is_sound(run)
  proved require @runs.size < max_size
  claim @runs.size <= old @runs.size + 1
  claim every threshold: T {
    every length: Int {
      identical(
        @at(threshold, length),
        if run.length >= length and at_least(run.level, threshold) {
          stretch(run)
        } else {
          (old self).at(threshold, length)
        },
      )
    }
  }

  @runs.push(run)
  if @runs.size >= growth * @survivors + slack {
    @runs = pruned(@runs)
    @survivors = @runs.size
  }
}

// Drops each run that can never be an answer again, since a later one is as high and as long.
fn pruned<T: Ordered + Copy + Owned>(runs: [Run<T>]) -> List<Run<T>> {
  proved require every run in runs { is_sound(run) }
  claim every run in result { is_sound(run) }
  claim result.size <= runs.size
  claim every threshold: T {
    every length: Int {
      identical(last_at(result, threshold, length), last_at(runs, threshold, length))
    }
  }

  var later = Board<T>.new(), kept = List<Run<T>>()
  for at, run in reverse runs {
    invariant later.size() <= kept.size <= runs.size - at
    invariant every other in kept { is_sound(other) }
    invariant every threshold: T {
      every length: Int {
        found = last_at(kept.reversed(), threshold, length)
        (found is not none) == (length_of(later.at(threshold)) >= max(length, 1))
          and identical(
            last_at(runs, threshold, length),
            found else last_at(runs[..at], threshold, length),
          )
      }
    }

    if later.longest_at(run.level) is some(rival) and rival.length >= run.length { continue }
    later.offer(run)
    spec newer = kept.reversed()
    kept.push(run)
    prove identical(kept.reversed()[1..], newer) and identical(kept.reversed()[..1], [run])
    prove every threshold: T {
      every length: Int {
        identical(
          last_at(kept.reversed(), threshold, length),
          last_at(newer, threshold, length) else last_at([run], threshold, length),
        )
      }
    } by {
      newer_runs_come_first(kept.reversed(), 1, threshold, length)
    }
  }

  kept.reverse()
  kept
}
