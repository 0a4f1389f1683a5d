// The record board: of the runs that have been offered, the longest for each threshold.
import ./order { at_least, is_among, is_at_least, is_below, is_nan }
import ./run { Run }
import ./scan { Stretch, length_of, longer, reaches, stretch }
import ./tree_list { TreeList, max_size }

// The records form a staircase. Each is at a higher level than the one before it, and is no longer.
// So the record for a threshold is the first one that's at or above it.
pub type Board<T: Ordered + Copy + Owned> { records: TreeList<Run<T>> }
  claim is_staircase(@records.items())

pub spec fn is_staircase<T: Ordered>(runs: [Run<T>]) -> Bool {
  every j in 0..runs.size {
    runs[j].length > 0 and not is_nan(runs[j].level) and every i in 0..j {
      is_below(runs[i].level, runs[j].level) and runs[i].length >= runs[j].length
    }
  }
}

pub spec fn first_at<T: Ordered + Copy>(runs: [Run<T>], threshold: T) -> Stretch<T>? {
  stretch(runs[try runs.find_where(run => at_least(run.level, threshold))])
}

pub spec fn Board.at(self, threshold: T) -> Stretch<T>? { first_at(@records.items(), threshold) }

pub spec fn Board.levels(self) -> [T] { @records.items().map(record => record.level) }

pub fn Board.new() -> Board<T> {
  claim result.size() == 0
  claim every threshold: T { result.at(threshold) is none }

  Board { records: :empty }
}

pub fn Board.size(self) -> Size { @records.size() }

pub fn Board.longest_at(self, threshold: T) -> read Run<T>? {
  claim identical(stretch(result), @at(threshold))

  @records.either_side(record => not is_at_least(record.level, threshold)).1
}

// The level of the highest record that has at least this many readings.
pub fn Board.highest_level(self, length: Int) -> T? {
  claim every threshold: T {
    reaches(result, threshold) == (length_of(@at(threshold)) >= max(length, 1))
  }

  claim if result is some(level) { is_among(level, @levels()) }

  @records.either_side(record => record.length >= length).0?.level
}

// The level of the highest record that's below a threshold.
pub fn Board.level_below(self, threshold: T) -> T? {
  claim not reaches(result, threshold)
  claim if result is some(level) { is_among(level, @levels()) }
  claim every lower: T {
    if at_least(threshold, lower) and not reaches(result, lower) {
      identical(@at(lower), @at(threshold))
    }
  }

  @records.either_side(record => not is_at_least(record.level, threshold)).0?.level
}

// Gives the run each record that it breaks, and drops the runs that are left with none. Runs have
// to be offered in the order that they ended, since a tie goes to the one that's already here.
//
// If this were `pub`, each user's release would have to prove its `proved require` for their type.
internal fn Board.offer(edit self, run: Run<T>) {
  proved require run.length > 0 and not is_nan(run.level)
  proved require @size() < max_size
  claim @size() <= (old self).size() + 1
  claim every threshold: T {
    before = (old self).at(threshold)
    identical(
      @at(threshold),
      if at_least(run.level, threshold) { longer(before, stretch(run)) } else { before },
    )
  }

  if @longest_at(run.level) is some(holder) and holder.length >= run.length { return }

  start = @count_lasting(run.length)
  end = @records.partition_point(record => is_at_least(run.level, record.level))
  @records.replace_range(start, end, run)
}

// The records, from the lowest level to the highest.
pub fn Board.list(self) -> List<Run<T>> {
  claim is_staircase(result)
  claim every threshold: T { identical(first_at(result, threshold), @at(threshold)) }

  @records.list()
}

fn Board.count_lasting(self, length: Int) -> Int {
  claim 0 <= result <= @records.items().size
  claim every i, record in @records.items() { (record.length >= length) == (i < result) }

  @records.partition_point(record => record.length >= length)
}
