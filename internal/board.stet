// The record board: of the runs that have been offered, the longest for each threshold.
import ./run { Run }
import ./tree_list { TreeList }

// The records form a staircase. Each is at a higher level than the one before it, and is no longer.
// So the record for a threshold is the first one that's at or above it.
pub type Board<T: Ordered + Copy + Owned> { records: TreeList<Run<T>> }

pub fn Board.new() -> Board<T> { Board { records: :empty } }

pub fn Board.longest_at(self, threshold: T) -> Run<T>? { @records.get(@count_below(threshold)) }

// The level of the highest record that has at least this many readings.
pub fn Board.highest_level(self, length: Int) -> T? {
  @records.get(@count_lasting(length) - 1)?.level
}

// The level of the highest record that's below a threshold.
pub fn Board.level_below(self, threshold: T) -> T? {
  @records.get(@count_below(threshold) - 1)?.level
}

// Gives the run each record that it breaks, and drops the runs that are left with none. Runs have
// to be offered in the order that they ended, since a tie goes to the one that's already here.
pub fn Board.offer(edit self, run: Run<T>) {
  at = @count_below(run.level)
  if @records.get(at) is some(holder) and holder.length >= run.length { return }

  start = @count_lasting(run.length)
  end = @records.partition_point(record => record.level <= run.level)
  @records.replace_range(start, end, run)
}

// The records, from the lowest level to the highest.
pub fn Board.list(self) -> List<Run<T>> { @records.list() }

fn Board.count_below(self, threshold: T) -> Int {
  @records.partition_point(record => not (record.level >= threshold))
}

fn Board.count_lasting(self, length: Int) -> Int {
  @records.partition_point(record => record.length >= length)
}
