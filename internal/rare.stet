// Finds the precedent for every threshold at once.
//
// Looking through all the past for each run that's going would take quadratic time. So those runs
// are halved again and again, and each half is given only the earlier runs that could matter to it.
import ./order { is_at_least }
import ./past { qualifies }
import ./run { Run }
import ./since { Since, compare }

// The answer to "the longest since when?" for each threshold in a band.
pub data Rarity<T: Ordered> {
  since: Since<T>,
  above: T?,  // The band starts just above this. It's none if the band has no lower end.
  up_to: T,   // The band's highest threshold, which makes the best headline.
}

// Whether this is the answer for a threshold.
pub fn Rarity.covers(self, threshold: T) -> Bool {
  is_at_least(@up_to, threshold) and is_above(threshold, @above)
}

fn is_above<T: Ordered>(level: T, floor: T?) -> Bool {
  not (floor is some(value) and is_at_least(value, level))
}

// The bands that have waited long enough, from the highest to the lowest. The runs that are going
// have to be in order of level, and the earlier ones in the order that they ended.
pub fn rarities<T: Ordered + Copy + Owned>(
  going: [Run<T>],
  earlier: [Run<T>],
  least_wait: Int,
) -> List<Rarity<T>> {
  if going.is_empty() { return [] }
  var search = Search<T> { least_wait, floor: none, bands: [] }
  search.visit(going, 0, going.size, rivals_of(going, 0, going.size, earlier))

  var bands = take search.bands
  bands.reverse()
  bands
}

// The search works upward. It has found the bands for the thresholds up to its floor.
type Search<T: Ordered + Copy + Owned> { least_wait: Int, floor: T?, bands: List<Rarity<T>> }

// Adds the bands of the runs that are going, from `start` up to but not including `end`.
fn Search.visit(edit self, going: [Run<T>], start: Int, end: Int, take rivals: List<Run<T>>) {
  if end - start == 1 { return @divide(going[start], rivals) }

  // The whole group's list is freed first, or there would be one for each level of the recursion.
  middle = start + (end - start) / 2
  lower_rivals = rivals_of(going, start, middle, rivals)
  rivals = rivals_of(going, middle, end, rivals)
  @visit(going, start, middle, lower_rivals)
  @visit(going, middle, end, rivals)
}

// The earlier runs that could be a precedent for a group of those that are going. At most one is as
// high and as long as the whole group. Each of the others has its level or its length among the
// group's, so it goes to no more than two groups at each level of the recursion.
fn rivals_of<T: Ordered + Copy + Owned>(
  going: [Run<T>],
  start: Int,
  end: Int,
  earlier: [Run<T>],
) -> List<Run<T>> {
  longest = going[start]
  highest = going[end - 1]
  floor = going.get(start - 1)?.level
  oldest = earlier.find_last_where(run => qualifies(run, highest.level, longest.length)) else 0
  earlier[oldest..].filter(run => run.length >= highest.length and is_above(run.level, floor))
}

// Adds one run's bands. Going back in time, each rival takes the thresholds that no later one did.
fn Search.divide(edit self, run: Run<T>, rivals: [Run<T>]) {
  for rival in reverse rivals {
    if is_at_least(rival.level, run.level) { return @add_band(run.level, compare(run, rival)) }
    if is_above(rival.level, @floor) { @add_band(rival.level, compare(run, rival)) }
  }

  @add_band(run.level, compare(run, none))
}

// The floor rises even if the band is left out, so that the next one is no wider for it.
fn Search.add_band(edit self, up_to: T, take since: Since<T>) {
  if since.wait >= @least_wait { @bands.push(Rarity { since, above: @floor, up_to }) }
  @floor = up_to
}
