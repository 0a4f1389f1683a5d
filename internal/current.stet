// The runs that are still going, for every threshold at once.
import ./board { Board, first_at, is_staircase }
import ./order { at_least, has_order, is_among, is_at_least, is_below, is_nan }
import ./past { Past, is_sound }
import ./run { Run }
import ./scan { Stretch, grown, length_of, longer, reaches, stretch }
import ./tree_list { max_size }

// Where a run began. Its length and its end aren't stored, so a reading lengthens every run that it
// continues without visiting any of them.
type Start<T> { level: T, first: Int, earlier_readings: Size }

// The runs all end at the latest reading, so they nest. Each is at a higher level than the one
// before it, and is shorter. The run for a threshold is the first one that's at or above it.
pub type Current<T: Ordered + Copy + Owned> {
  starts: List<Start<T>>,
  pub readonly readings: Size,  // How many have ever been added.
  last: Int,                    // The position of the latest one.
}
  claim are_nested(@starts, @readings)
  claim every start in @starts { start.first >= 0 and @last >= 0 }

spec fn are_nested<T: Ordered>(starts: [Start<T>], readings: Int) -> Bool {
  readings >= 0 and every j in 0..starts.size {
    0 <= starts[j].earlier_readings < readings and not is_nan(starts[j].level) and every i in 0..j {
      is_below(starts[i].level, starts[j].level)
        and starts[i].earlier_readings < starts[j].earlier_readings
    }
  }
}

spec fn stretch_from<T: Copy>(start: Start<T>, readings: Int, last: Int) -> Stretch<T> {
  Stretch {
    level: start.level,
    length: readings - start.earlier_readings,
    first: start.first,
    last,
  }
}

pub spec fn Current.at(self, threshold: T) -> Stretch<T>? {
  index = try @starts.find_where(start => at_least(start.level, threshold))
  stretch_from(@starts[index], @readings, @last)
}

pub spec fn Current.levels(self) -> [T] { @starts.map(start => start.level) }

// Whether a board differs at most by a part of the run that's going. That part ended for a higher
// threshold, and for this one it's beaten already.
pub spec fn hides_within<T: Copy>(now: Stretch<T>?, before: Stretch<T>?, limit: Int) -> Bool {
  identical(now, before) or length_of(before) < length_of(now) < limit
}

// How the past changes for one threshold. It gains the run that was going there if that has ended,
// and only parts of it if it carries on.
pub spec fn is_retired<T: Ordered + Copy + Owned>(
  now: Past<T>,
  before: Past<T>,
  threshold: T,
  going: Stretch<T>?,
  carries_on: Bool,
) -> Bool {
  every length: Int {
    if going is some(run) and run.length >= length {
      carries_on or identical(now.at(threshold, length), going)
    } else {
      identical(now.at(threshold, length), before.at(threshold, length))
    }
  }
}

pub fn Current.new() -> Current<T> {
  claim result.size() == 0 and result.readings == 0
  claim every threshold: T { result.at(threshold) is none }

  Current { starts: [], readings: 0, last: -1 }
}

pub fn Current.size(self) -> Size { @starts.size }

pub fn Current.run_at(self, threshold: T) -> Run<T>? {
  claim identical(stretch(result), @at(threshold))

  // A caller can count one reading more or fewer without overflow.
  claim if result is some(run) { Int.min_value() < run.length < Int.max_value() }

  @run_from(try @starts.get(@count_below(threshold)))
}

// The runs, from the lowest level to the highest.
pub fn Current.list(self) -> List<Run<T>> {
  claim is_staircase(result) and every run in result { is_sound(run) }
  claim every threshold: T { identical(first_at(result, threshold), @at(threshold)) }

  @starts.map(start => @run_from(start))
}

// The level of the highest run that has at least this many readings.
pub fn Current.highest_level(self, length: Int) -> T? {
  claim every threshold: T {
    reaches(result, threshold) == (length_of(@at(threshold)) >= max(length, 1))
  }

  claim if result is some(level) { is_among(level, @levels()) }

  count = @starts.partition_point(start => @readings - start.earlier_readings >= length)
  @starts.get(count - 1)?.level
}

// The level of the run for a threshold.
pub fn Current.level_at(self, threshold: T) -> T? {
  claim identical(result, @at(threshold)?.level)
  claim if result is some(level) { is_among(level, @levels()) }

  @starts.get(@count_below(threshold))?.level
}

// The level of the highest run that's below a threshold.
pub fn Current.level_below(self, threshold: T) -> T? {
  claim not reaches(result, threshold)
  claim if result is some(level) { is_among(level, @levels()) }
  claim every lower: T {
    if at_least(threshold, lower) and not reaches(result, lower) {
      identical(@at(lower), @at(threshold))
    }
  }

  @starts.get(@count_below(threshold) - 1)?.level
}

// Continues the runs at or below the value, and ends the others. Each that ends goes to the board
// and to the past. The highest goes first, since the past needs a run to follow its higher parts.
pub fn Current.add(edit self, value: T, position: Int, edit board: Board<T>, edit past: Past<T>) {
  require has_order(value), position >= 0, @size() + board.size() <= max_size
  require @size() + past.runs.size <= max_size
  claim @readings == old @readings + 1
  claim @size() + board.size() <= (old self).size() + (old board).size() + 1
  claim @size() + past.runs.size <= (old self).size() + old past.runs.size + 1
  claim every threshold: T {
    if at_least(value, threshold) {
      identical(@at(threshold), some(grown((old self).at(threshold), value, position)))
    } else {
      @at(threshold) is none
    }
  }

  claim every threshold: T {
    if at_least(value, threshold) {
      hides_within(board.at(threshold), (old board).at(threshold), length_of(@at(threshold)))
    } else {
      identical(board.at(threshold), longer((old board).at(threshold), (old self).at(threshold)))
    }
  }

  claim every threshold: T {
    is_retired(past, old past, threshold, (old self).at(threshold), at_least(value, threshold))
  }

  var next = Start { level: value, first: position, earlier_readings: @readings }
  while @starts.last() is some(top) and is_at_least(top.level, value) {
    spec all = old @starts

    // Each run that ends has left the stack, so the board always has room.
    invariant @starts.size + board.size() <= all.size + (old board).size()

    // And so does the past.
    invariant @starts.size + past.runs.size <= all.size + old past.runs.size
    invariant @starts.size <= all.size and identical(@starts, all[..@starts.size])
    invariant every i in @starts.size..all.size { at_least(all[i].level, value) }
    invariant if @starts.size == all.size {
      next.first == position and next.earlier_readings == @readings
    } else {
      next.first == all[@starts.size].first
        and next.earlier_readings == all[@starts.size].earlier_readings
    }

    invariant every threshold: T {
      if at_least(value, threshold) or reaches(@starts.last()?.level, threshold) {
        hides_within(
          board.at(threshold),
          (old board).at(threshold),
          @readings - next.earlier_readings + 1,
        )
      } else {
        identical(board.at(threshold), longer((old board).at(threshold), (old self).at(threshold)))
      }
    }

    invariant every threshold: T {
      is_retired(
        past,
        old past,
        threshold,
        (old self).at(threshold),
        at_least(value, threshold) or reaches(@starts.last()?.level, threshold),
      )
    }

    if not is_at_least(value, top.level) {
      ended = @run_from(top)
      board.offer(ended)
      past.add(ended)
    }

    // The run at the new value's level reaches back over this one.
    next.first = top.first
    next.earlier_readings = top.earlier_readings
    _ = @starts.pop()
  }

  @starts.push(next)
  @readings += 1
  @last = position
}

// Ends every run. Each goes to the board and to the past, highest first, as it does in `add`.
pub fn Current.end_all(edit self, edit board: Board<T>, edit past: Past<T>) {
  require @size() + board.size() <= max_size, @size() + past.runs.size <= max_size
  claim @size() == 0 and @readings == old @readings
  claim board.size() <= (old board).size() + (old self).size()
  claim past.runs.size <= old past.runs.size + (old self).size()
  claim every threshold: T {
    going = (old self).at(threshold)
    @at(threshold) is none
      and identical(board.at(threshold), longer((old board).at(threshold), going))
      and is_retired(past, old past, threshold, going, false)
  }

  @offer_all(edit board)
  for at, start in reverse @starts {
    invariant past.runs.size + at <= old past.runs.size + @size()
    invariant every threshold: T {
      is_retired(
        past,
        old past,
        threshold,
        @at(threshold),
        at > 0 and at_least(@starts[at - 1].level, threshold),
      )
    }

    past.add(@run_from(start))
  }

  @starts.clear()
}

// Offers every run to the board, as it stands now.
pub fn Current.offer_all(self, edit board: Board<T>) {
  require @size() + board.size() <= max_size
  claim board.size() <= (old board).size() + @size()
  claim every threshold: T {
    identical(board.at(threshold), longer((old board).at(threshold), @at(threshold)))
  }

  for at, start in reverse @starts {
    invariant board.size() + at <= (old board).size() + @size()
    invariant every threshold: T {
      if at > 0 and at_least(@starts[at - 1].level, threshold) {
        hides_within(
          board.at(threshold),
          (old board).at(threshold),
          @readings - @starts[at - 1].earlier_readings,
        )
      } else {
        identical(board.at(threshold), longer((old board).at(threshold), @at(threshold)))
      }
    }

    board.offer(@run_from(start))
  }
}

fn Current.count_below(self, threshold: T) -> Int {
  claim 0 <= result <= @starts.size
  claim every i, start in @starts { at_least(start.level, threshold) == (i >= result) }

  @starts.partition_point(start => not is_at_least(start.level, threshold))
}

fn Current.run_from(self, start: Start<T>) -> Run<T> {
  length = @readings - start.earlier_readings
  Run { level: start.level, length, first: start.first, last: @last }
}
