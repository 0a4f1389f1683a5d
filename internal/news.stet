// Works out which records a reading breaks or ties.
import ./board { Board }
import ./current { Current }
import ./order { at_least, has_order, higher, is_among, is_at_least, is_below, is_nan }
import ./run { Run }
import ./scan { Scan, grown, length_of, reaches, stretch }

pub type Outcome<T> =
  | first          // No reading was this high before, so there was no record to break.
  | tied(Run<T>)   // The run is now as long as this earlier one, which keeps the record.
  | broke(Run<T>)  // The run has just passed this earlier one, and takes its record.
  | extended       // The run had the record already, and has made it longer.

// What a reading did to the record for each threshold in a band.
pub data News<T: Ordered> {
  outcome: Outcome<T>,
  run: Run<T>,  // The current run at those thresholds, which ends with this reading.
  above: T?,    // The band starts just above this. It's none if the band has no lower end.
  up_to: T,     // The band's highest threshold, which makes the best headline.
}

// Whether this news is about the record for a threshold.
pub fn News.covers(self, threshold: T) -> Bool {
  is_at_least(@up_to, threshold) and not (@above is some(floor) and is_at_least(floor, threshold))
}

// Whether a value breaks or ties the record, given a threshold's scan from before it arrived.
pub spec fn makes_news<T: Ordered + Copy>(before: Scan<T>, value: T, threshold: T) -> Bool {
  at_least(value, threshold) and length_of(before.going) + 1 >= length_of(before.record())
}

// Whether the news has the right run and outcome, given a threshold's scan from before it arrived.
pub spec fn News.is_true_of<T: Ordered + Copy>(
  self,
  before: Scan<T>,
  value: T,
  position: Int,
) -> Bool {
  had_record = before.is_going_record()
  identical(stretch(some(@run)), some(grown(before.going, value, position))) and match @outcome {
    :first => before.record() is none
    :tied(record) =>
      identical(stretch(some(record)), before.record()) and @run.length == record.length
    :broke(record) => identical(stretch(some(record)), before.record())
      and @run.length > record.length
      and not had_record
    :extended => had_record
  }
}

// Whether no band is empty, and each is wholly below those before it.
pub spec fn descends<T: Ordered + Copy>(news: [News<T>]) -> Bool {
  every j in 0..news.size {
    news[j].covers(news[j].up_to)
      and (if news[j].above is some(floor) { is_below(floor, news[j].up_to) })
      and every i in 0..j { reaches(news[i].above, news[j].up_to) }
  }
}

spec fn view<T: Ordered + Copy + Owned>(
  current: Current<T>,
  ended: Board<T>,
  threshold: T,
) -> Scan<T> {
  Scan { finished: ended.at(threshold), going: current.at(threshold) }
}

// The ceiling in `report` only ever falls to a level that's kept, so it has this many steps left.
spec fn steps_left<T: Ordered>(levels: [T], ceiling: T?) -> Int {
  top = ceiling else return 0
  1 + levels.count(level => is_below(level, top))
}

proof fn falling_takes_a_step<T: Ordered>(levels: [T], top: T) {
  claim every next: T {
    if is_below(next, top) and is_among(next, levels) {
      steps_left(levels, some(next)) < steps_left(levels, some(top))
    }
  }
}

// Whether there's an item for a threshold. With repeats off, a run that extends its own record has
// none. A tie or a break always has one, even if its run holds a record at another threshold.
spec fn is_told<T: Ordered + Copy>(before: Scan<T>, value: T, threshold: T, repeats: Bool) -> Bool {
  makes_news(before, value, threshold) and (repeats or not before.is_going_record())
}

// The news that a value would make if it arrived now, from the highest band to the lowest.
pub fn report<T: Ordered + Copy + Owned>(
  value: T,
  position: Int,
  current: Current<T>,
  ended: Board<T>,
  repeats: Bool,
) -> List<News<T>> {
  require has_order(value)
  claim descends(result)
  claim every threshold: T {
    is_told(view(current, ended, threshold), value, threshold, repeats)
      == any item in result { item.covers(threshold) }
  }

  claim every threshold: T {
    every item in result {
      if item.covers(threshold) {
        item.is_true_of(view(current, ended, threshold), value, position)
      }
    }
  }

  // Skipping repeats changes no other item.
  claim identical(result, as_chosen(walk(some(value), value, position, current, ended), repeats))

  var news = List<News<T>>(), ceiling: T? = value
  passes = current.size() + ended.size() + 1
  for pass in 0..passes {
    spec levels = current.levels() + ended.levels()

    invariant steps_left(levels, ceiling) <= passes - pass
    invariant if ceiling is some(top) { not is_nan(top) and at_least(value, top) }

    // The bands so far are in order, and the next one will be below them all.
    invariant descends(news)
    invariant if ceiling is some(top) {
      every item in news { reaches(item.above, top) }
    }

    invariant every threshold: T {
      if not reaches(ceiling, threshold)
          and is_told(view(current, ended, threshold), value, threshold, repeats) {
        any item in news { item.covers(threshold) }
      }
    }

    invariant every threshold: T {
      every item in news {
        if item.covers(threshold) {
          is_told(view(current, ended, threshold), value, threshold, repeats)
            and item.is_true_of(view(current, ended, threshold), value, position)
        }
      }
    }

    invariant identical(
      news + as_chosen(walk(ceiling, value, position, current, ended), repeats),
      as_chosen(walk(some(value), value, position, current, ended), repeats),
    )

    up_to = ceiling else break
    proof falling_takes_a_step(levels, up_to)
    (found, next) = step(up_to, value, position, current, ended)
    ceiling = next
    item = found else continue
    if repeats or item.outcome is not :extended {
      news.push(item)
    } else {
      // A climb has a repeat for every reading so far, so those below this one aren't visited.
      contender = next_contender(up_to, current, ended)
      if contender is some(level) and is_at_least(level, up_to) { continue }
      proof only_repeats_between(up_to, contender, value, position, current, ended)
      ceiling = contender
    }
  }

  news
}

// The item for the band that ends at a threshold, if it has news, and the threshold to try next.
fn step<T: Ordered + Copy + Owned>(
  up_to: T,
  value: T,
  position: Int,
  current: Current<T>,
  ended: Board<T>,
) -> (News<T>?, T?) {
  run = continued(current.run_at(up_to), value, position)
  holder = ended.longest_at(up_to)
  if holder is some(record) and record.length > run.length {
    // Lower thresholds have records that are at least as long, so skip to a run that could tie one.
    return (none, current.highest_level(record.length - 1))
  }

  // The band ends where the current run changes, or the record that it has to be compared with.
  outcome = outcome_of(run, holder)
  next_rival = match outcome {
    :tied(_) | :broke(_) => ended.level_below(up_to)
    :first | :extended => ended.highest_level(run.length - 1)
  }

  above = higher(current.level_below(up_to), next_rival)
  (News { outcome, run, above, up_to }, above)
}

// The level of the highest run that's up against a record as long as the run at a threshold. Lower
// runs are longer, so each one between those two holds its record.
fn next_contender<T: Ordered + Copy + Owned>(top: T, current: Current<T>, ended: Board<T>) -> T? {
  claim if result is some(level) { is_among(level, current.levels()) }
  claim every threshold: T {
    if view(current, ended, top).is_going_record()
        and at_least(top, threshold)
        and not reaches(result, threshold) {
      view(current, ended, threshold).is_going_record()
    }
  }

  run = try current.run_at(top)
  current.level_at(try ended.highest_level(run.length))
}

// All the items from a ceiling down, with no repeat skipped.
spec fn walk<T: Ordered + Copy + Owned>(
  ceiling: T?,
  value: T,
  position: Int,
  current: Current<T>,
  ended: Board<T>,
) -> [News<T>] {
  decreases steps_left(current.levels() + ended.levels(), ceiling)

  up_to = ceiling else return []
  if is_nan(up_to) { return [] }
  proof falling_takes_a_step(current.levels() + ended.levels(), up_to)
  (found, next) = step(up_to, value, position, current, ended)
  rest = walk(next, value, position, current, ended)
  if found is some(item) { [item] + rest } else { rest }
}

spec fn as_chosen<T: Ordered + Copy>(news: [News<T>], repeats: Bool) -> [News<T>] {
  if repeats { news } else { news.filter(item => item.outcome is not :extended) }
}

proof fn only_repeats_between<T: Ordered + Copy + Owned>(
  top: T,
  landing: T?,
  value: T,
  position: Int,
  current: Current<T>,
  ended: Board<T>,
) {
  require not is_nan(top)
  require if landing is some(level) { is_below(level, top) and is_among(level, current.levels()) }
  require every threshold: T {
    if at_least(top, threshold) and not reaches(landing, threshold) {
      view(current, ended, threshold).is_going_record()
    }
  }

  decreases steps_left(current.levels() + ended.levels(), some(top))
  claim identical(
    as_chosen(walk(some(top), value, position, current, ended), false),
    as_chosen(walk(landing, value, position, current, ended), false),
  )

  falling_takes_a_step(current.levels() + ended.levels(), top)
  spec taken = step(top, value, position, current, ended)
  prove view(current, ended, top).is_going_record()
  prove taken.0 is some(item) and item.outcome is :extended
  prove identical(
    as_chosen(walk(some(top), value, position, current, ended), false),
    as_chosen(walk(taken.1, value, position, current, ended), false),
  )
  if taken.1 is some(next) and not reaches(landing, next) {
    only_repeats_between(next, landing, value, position, current, ended)
  } else {
    prove if landing is some(level) { reaches(current.level_below(top), level) }
    prove identical(taken.1, landing)
  }
}

// The run with one more reading, or a new one if none was going.
inline fn continued<T: Ordered + Copy + Owned>(going: Run<T>?, value: T, position: Int) -> Run<T> {
  run = going else return Run { level: value, length: 1, first: position, last: position }
  level = if is_at_least(run.level, value) { value } else { run.level }
  Run { level, length: run.length + 1, first: run.first, last: position }
}

// How a run that has just grown compares with the best that has ended, which is no longer than it.
inline fn outcome_of<T: Copy + Owned>(run: Run<T>, holder: Run<T>?) -> Outcome<T> {
  match holder {
    some(record) if record.length == run.length => :tied(record)
    some(record) if record.length == run.length - 1 => :broke(record)
    else => if run.length == 1 { :first } else { :extended }
  }
}
