// Finds the precedent for every threshold at once.
//
// Looking through all the past for each run that's going would take quadratic time. So those runs
// are halved again and again, and each half is given only the earlier runs that could matter to it.
import ./band { Band, descends, is_above, is_between }
import ./board { first_at, is_staircase }
import ./current { Current }
import ./order { at_least, is_at_least, is_nan }
import ./past { Past, is_sound, last_at, newer_runs_come_first, qualifies }
import ./run { Run }
import ./scan { Stretch, has_waited, length_of, reaches, stretch }
import ./since { Since, compare }

// The answer to "the longest since when?" for each threshold in a band.
pub data Rarity<T: Ordered> {
  since: Since<T>,
  above: T?,  // The band starts just above this. It's none if the band has no lower end.
  up_to: T,   // The band's highest threshold, which makes the best headline.
}

// Whether this is the answer for a threshold.
pub fn Rarity.covers(self, threshold: T) -> Bool { is_between(threshold, @above, @up_to) }

spec fn precedent_at<T: Ordered + Copy>(
  going: [Run<T>],
  earlier: [Run<T>],
  threshold: T,
) -> Stretch<T>? {
  last_at(earlier, threshold, length_of(first_at(going, threshold)))
}

pub spec fn band_of<T: Ordered + Copy>(rarity: Rarity<T>) -> Band<T> {
  Band { above: rarity.above, up_to: rarity.up_to }
}

// Whether the band has all the thresholds that have its answer, and no others.
spec fn Rarity.is_exact<T: Ordered + Copy>(self, going: [Run<T>], earlier: [Run<T>]) -> Bool {
  every threshold: T {
    @covers(threshold)
      == @since.is_of(first_at(going, threshold), precedent_at(going, earlier, threshold))
  }
}

// Whether a threshold's run is one of those from `start` up to but not including `end`.
spec fn is_in_group<T: Ordered>(threshold: T, going: [Run<T>], start: Int, end: Int) -> Bool {
  0 <= start < end <= going.size
    and at_least(going[end - 1].level, threshold)
    and (start == 0 or not at_least(going[start - 1].level, threshold))
}

// Whether a group can be given these rivals in place of all the earlier runs.
spec fn stand_in_for<T: Ordered + Copy>(
  rivals: [Run<T>],
  earlier: [Run<T>],
  going: [Run<T>],
  start: Int,
  end: Int,
) -> Bool {
  opaque

  0 <= start < end <= going.size and every threshold: T {
    every length: Int {
      if is_in_group(threshold, going, start, end)
          and going[end - 1].length <= length <= going[start].length {
        identical(last_at(rivals, threshold, length), last_at(earlier, threshold, length))
      }
    }
  }
}

// A part of a group can choose its rivals from the group's.
proof fn parts_need_no_more<T: Ordered + Copy>(
  fewer: [Run<T>],
  rivals: [Run<T>],
  earlier: [Run<T>],
  going: [Run<T>],
  start: Int,
  end: Int,
  part_start: Int,
  part_end: Int,
) {
  require is_staircase(going), 0 <= start <= part_start < part_end <= end <= going.size
  require stand_in_for(rivals, earlier, going, start, end)
  require stand_in_for(fewer, rivals, going, part_start, part_end)
  claim stand_in_for(fewer, earlier, going, part_start, part_end)

  // This keeps the proof short for a user's list or wide record.
  prove going[end - 1].length <= going[part_end - 1].length
    and going[part_start].length <= going[start].length

  // So does this.
  prove every threshold: T {
    if is_in_group(threshold, going, part_start, part_end) {
      is_in_group(threshold, going, start, end)
    }
  }
}

// The bands that have waited long enough, from the highest to the lowest.
pub fn rarities<T: Ordered + Copy + Owned>(
  current: Current<T>,
  past: Past<T>,
  least_wait: Int,
) -> List<Rarity<T>> {
  claim descends(result, band_of)
  claim every band in result { band.since.wait >= least_wait }
  claim every threshold: T {
    run = current.at(threshold)
    precedent = past.at(threshold, length_of(run))
    (every band in result { band.covers(threshold) == band.since.is_of(run, precedent) })
      and if has_waited(run, precedent, least_wait) {
        any band in result { band.covers(threshold) }
      }
  }

  going = current.list()
  if going.is_empty() { return [] }
  var search = Search<T> { going, earlier: past.runs, least_wait, floor: none, bands: [] }
  search.visit(0, going.size, rivals_of(going, 0, going.size, past.runs), max_halvings)

  var bands = take search.bands
  bands.reverse()
  bands
}

// The search works upward. It has found the bands for the thresholds up to its floor.
type Search<T: Ordered + Copy + Owned> {
  going: [Run<T>],
  earlier: [Run<T>],
  least_wait: Int,
  floor: T?,
  bands: List<Rarity<T>>,
}
  claim if @floor is some(level) { not is_nan(level) }
  claim every band in @bands { band_of(band).is_proper() and reaches(@floor, band.up_to) }
  claim every band in @bands {
    band.since.wait >= @least_wait and band.is_exact(@going, @earlier)
  }
  claim every j in 0..@bands.size {
    every i in 0..j { reaches(@bands[j].above, @bands[i].up_to) }
  }
  claim every threshold: T {
    if reaches(@floor, threshold)
        and has_waited(
          first_at(@going, threshold),
          precedent_at(@going, @earlier, threshold),
          @least_wait,
        ) {
      any band in @bands { band.covers(threshold) }
    }
  }

// The recursion counts down from this, which is enough for any list. That shows it fits the stack.
const max_halvings = 56

type Halvings = Int where 0 <= it <= max_halvings

// Adds the bands of the runs that are going, from `start` up to but not including `end`.
fn Search.visit(edit self, start: Int, end: Int, take rivals: List<Run<T>>, halvings: Halvings) {
  proved require is_staircase(@going), every run in @going { is_sound(run) }
  proved require 0 <= start < end <= @going.size, end - start <= 1 << halvings
  proved require identical(@floor, @going.get(start - 1)?.level)
  proved require every rival in rivals {
    rival.length >= @going[end - 1].length and is_sound(rival)
  }

  proved require stand_in_for(rivals, @earlier, @going, start, end)
  decreases halvings
  claim identical(@going, old @going)
    and identical(@earlier, old @earlier)
    and @least_wait == old @least_wait
  claim identical(@floor, @going.get(end - 1)?.level)

  if end - start == 1 { return @divide(start, rivals) }

  // The whole group's list is freed first, or there would be one for each level of the recursion.
  middle = start + (end - start) / 2
  spec all = rivals
  lower_rivals = rivals_of(@going, start, middle, rivals)
  rivals = rivals_of(@going, middle, end, rivals)

  // The lower half's rivals will do in place of the whole past, since the group's would.
  proof parts_need_no_more(lower_rivals, all, @earlier, @going, start, end, start, middle)

  // So will the upper half's. Without these steps, the proof is too long for a user's wide record.
  proof parts_need_no_more(rivals, all, @earlier, @going, start, end, middle, end)
  @visit(start, middle, lower_rivals, halvings - 1)
  @visit(middle, end, rivals, halvings - 1)
}

// The earlier runs that could be a precedent for a group of those that are going. At most one is as
// high and as long as the whole group. Each of the others has its level or its length among the
// group's, so it goes to no more than two groups at each level of the recursion.
fn rivals_of<T: Ordered + Copy + Owned>(
  going: [Run<T>],
  start: Int,
  end: Int,
  earlier: [Run<T>],
) -> List<Run<T>> {
  proved require is_staircase(going), 0 <= start < end <= going.size
  proved require every run in earlier { is_sound(run) }
  claim every rival in result { rival.length >= going[end - 1].length and is_sound(rival) }

  claim stand_in_for(result, earlier, going, start, end)

  highest = going[end - 1]
  oldest = count_hidden(earlier, highest.level, going[start].length)
  runs_above(earlier[oldest..], going.get(start - 1)?.level, highest.length)
}

// How many runs come before the last one that's this high and this long. It hides them from any
// question that asks for no more than that.
fn count_hidden<T: Ordered + Copy>(runs: [Run<T>], level: T, longest: Int) -> Int {
  claim 0 <= result <= runs.size
  claim every threshold: T {
    every length: Int {
      if at_least(level, threshold) and length <= longest {
        identical(last_at(runs[result..], threshold, length), last_at(runs, threshold, length))
      }
    }
  } by {
    newer_runs_come_first(runs[result..], min(1, runs.size), threshold, length)
  }

  runs.find_last_where(run => qualifies(run, level, longest)) else 0
}

// The runs that are above a floor, and have at least this many readings.
fn runs_above<T: Ordered + Copy + Owned>(runs: [Run<T>], floor: T?, shortest: Int) -> List<Run<T>> {
  proved require every run in runs { is_sound(run) }
  claim every run in result { run.length >= shortest and is_sound(run) }
  claim every threshold: T {
    every length: Int {
      if not reaches(floor, threshold) and length >= shortest {
        identical(last_at(result, threshold, length), last_at(runs, threshold, length))
      }
    }
  }

  var kept = List<Run<T>>()
  for at, run in runs {
    invariant every threshold: T {
      every length: Int {
        if not reaches(floor, threshold) and length >= shortest {
          identical(last_at(kept, threshold, length), last_at(runs[..at], threshold, length))
        }
      }
    }

    if run.length >= shortest and is_above(run.level, floor) { kept.push(run) }
  }

  kept
}

// Adds one run's bands. Going back in time, each rival takes the thresholds that no later one did.
fn Search.divide(edit self, index: Int, rivals: [Run<T>]) {
  proved require is_staircase(@going), every run in @going { is_sound(run) }
  proved require 0 <= index < @going.size
  proved require identical(@floor, @going.get(index - 1)?.level)
  proved require every rival in rivals { rival.length >= @going[index].length and is_sound(rival) }

  proved require stand_in_for(rivals, @earlier, @going, index, index + 1)
  claim identical(@going, old @going)
    and identical(@earlier, old @earlier)
    and @least_wait == old @least_wait
  claim identical(@floor, @going.get(index)?.level)

  run = @going[index]
  spec going = @going
  spec earlier = @earlier
  prove every threshold: T {
    is_in_group(threshold, going, index, index + 1)
      == identical(first_at(going, threshold), stretch(some(run)))
  }

  for at, rival in reverse rivals {
    invariant index == 0 or reaches(@floor, going[index - 1].level)
    invariant every threshold: T {
      if is_in_group(threshold, going, index, index + 1) {
        if reaches(@floor, threshold) {
          precedent_at(going, earlier, threshold) is some(found) and reaches(@floor, found.level)
        } else {
          identical(
            precedent_at(going, earlier, threshold),
            last_at(rivals[..at], threshold, run.length),
          )
        }
      }
    }

    if is_at_least(rival.level, run.level) { return @add_band(run.level, compare(run, rival)) }
    if is_above(rival.level, @floor) { @add_band(rival.level, compare(run, rival)) }
  }

  @add_band(run.level, compare(run, none))
}

// The floor rises even if the band is left out, so that the next one is no wider for it.
fn Search.add_band(edit self, up_to: T, take since: Since<T>) {
  proved require not is_nan(up_to) and not reaches(@floor, up_to)
  proved require every threshold: T {
    (at_least(up_to, threshold) and not reaches(@floor, threshold))
      == since.is_of(first_at(@going, threshold), precedent_at(@going, @earlier, threshold))
  }

  claim identical(@going, old @going)
    and identical(@earlier, old @earlier)
    and @least_wait == old @least_wait
  claim identical(@floor, some(up_to))

  if since.wait >= @least_wait { @bands.push(Rarity { since, above: @floor, up_to }) }
  @floor = up_to
}
