// Works out which records a reading breaks or ties.
import ./board { Board }
import ./current { Current }
import ./order { at_least, has_order, higher, is_among, is_at_least, is_below, is_nan }
import ./run { Run }
import ./scan { Scan, grown, length_of, reaches, stretch }

pub type Outcome<T> =
  | first          // No reading was this high before, so there was no record to break.
  | tied(Run<T>)   // The run is now as long as this earlier one, which keeps the record.
  | broke(Run<T>)  // The run has just passed this earlier one, and takes its record.
  | extended       // The run had the record already, and has made it longer.

// What a reading did to the record for each threshold in a band.
pub data News<T: Ordered> {
  outcome: Outcome<T>,
  run: Run<T>,  // The current run at those thresholds, which ends with this reading.
  above: T?,    // The band starts just above this. It's none if the band has no lower end.
  up_to: T,     // The band's highest threshold, which makes the best headline.
}

// Whether this news is about the record for a threshold.
pub fn News.covers(self, threshold: T) -> Bool {
  is_at_least(@up_to, threshold) and not (@above is some(floor) and is_at_least(floor, threshold))
}

// Whether a value breaks or ties the record, given a threshold's scan from before it arrived.
pub spec fn makes_news<T: Ordered + Copy>(before: Scan<T>, value: T, threshold: T) -> Bool {
  at_least(value, threshold) and length_of(before.going) + 1 >= length_of(before.record())
}

// Whether the news has the right run and outcome, given a threshold's scan from before it arrived.
pub spec fn News.is_true_of<T: Ordered + Copy>(
  self,
  before: Scan<T>,
  value: T,
  position: Int,
) -> Bool {
  had_record = before.is_going_record()
  identical(stretch(some(@run)), some(grown(before.going, value, position))) and match @outcome {
    :first => before.record() is none
    :tied(record) =>
      identical(stretch(some(record)), before.record()) and @run.length == record.length
    :broke(record) => identical(stretch(some(record)), before.record())
      and @run.length > record.length
      and not had_record
    :extended => had_record
  }
}

// Whether no band is empty, and each is wholly below those before it.
pub spec fn descends<T: Ordered + Copy>(news: [News<T>]) -> Bool {
  every j in 0..news.size {
    news[j].covers(news[j].up_to)
      and (if news[j].above is some(floor) { is_below(floor, news[j].up_to) })
      and every i in 0..j { reaches(news[i].above, news[j].up_to) }
  }
}

spec fn view<T: Ordered + Copy + Owned>(
  current: Current<T>,
  ended: Board<T>,
  threshold: T,
) -> Scan<T> {
  Scan { finished: ended.at(threshold), going: current.at(threshold) }
}

// The ceiling in `report` only ever falls to a level that's kept, so it has this many steps left.
spec fn steps_left<T: Ordered>(levels: [T], ceiling: T?) -> Int {
  top = ceiling else return 0
  1 + levels.count(level => is_below(level, top))
}

proof fn falling_takes_a_step<T: Ordered>(levels: [T], top: T) {
  claim every next: T {
    if is_below(next, top) and is_among(next, levels) {
      steps_left(levels, some(next)) < steps_left(levels, some(top))
    }
  }
}

// The news that a value would make if it arrived now, from the highest band to the lowest.
pub fn report<T: Ordered + Copy + Owned>(
  value: T,
  position: Int,
  current: Current<T>,
  ended: Board<T>,
) -> List<News<T>> {
  require has_order(value)
  claim descends(result)
  claim every threshold: T {
    makes_news(view(current, ended, threshold), value, threshold)
      == any item in result { item.covers(threshold) }
  }

  claim every threshold: T {
    every item in result {
      if item.covers(threshold) {
        item.is_true_of(view(current, ended, threshold), value, position)
      }
    }
  }

  var news = List<News<T>>(), ceiling: T? = value
  passes = current.size() + ended.size() + 1
  for pass in 0..passes {
    spec levels = current.levels() + ended.levels()

    invariant steps_left(levels, ceiling) <= passes - pass
    invariant if ceiling is some(top) { not is_nan(top) and at_least(value, top) }

    // The bands so far are in order, and the next one will be below them all.
    invariant descends(news)
    invariant if ceiling is some(top) {
      every item in news { reaches(item.above, top) }
    }

    invariant every threshold: T {
      if not reaches(ceiling, threshold)
          and makes_news(view(current, ended, threshold), value, threshold) {
        any item in news { item.covers(threshold) }
      }
    }

    invariant every threshold: T {
      every item in news {
        if item.covers(threshold) {
          makes_news(view(current, ended, threshold), value, threshold)
            and item.is_true_of(view(current, ended, threshold), value, position)
        }
      }
    }

    up_to = ceiling else break
    proof falling_takes_a_step(levels, up_to)
    run = continued(current.run_at(up_to), value, position)
    holder = ended.longest_at(up_to)
    if holder is some(record) and record.length > run.length {
      // Lower thresholds have records that are at least as long, so skip to a run that could tie
      // one.
      ceiling = current.highest_level(record.length - 1)
      continue
    }

    // The band ends where the current run changes, or the record that it has to be compared with.
    outcome = outcome_of(run, holder)
    next_rival = match outcome {
      :tied(_) | :broke(_) => ended.level_below(up_to)
      :first | :extended => ended.highest_level(run.length - 1)
    }

    above = higher(current.level_below(up_to), next_rival)
    news.push(News { outcome, run, above, up_to })
    ceiling = above
  }

  news
}

// The same news, but with repeats off it leaves out each run that extends its own record. A tie or
// a break always has to be told, so it stays even if its run holds a record at another threshold.
pub fn report_as_chosen<T: Ordered + Copy + Owned>(
  value: T,
  position: Int,
  current: Current<T>,
  ended: Board<T>,
  repeats: Bool,
) -> List<News<T>> {
  require has_order(value)
  claim descends(result)
  claim every threshold: T {
    before = view(current, ended, threshold)
    (makes_news(before, value, threshold) and (repeats or not before.is_going_record()))
      == any item in result { item.covers(threshold) }
  }

  claim every threshold: T {
    every item in result {
      if item.covers(threshold) {
        item.is_true_of(view(current, ended, threshold), value, position)
      }
    }
  }

  var news = report(value, position, current, ended)
  if repeats { return news }

  spec all = news
  news.retain(item => item.outcome is not :extended)
  prove every item in news { item.outcome is not :extended }
  prove every item in news {
    any other in all { identical(item, other) }
  }

  news
}

// The run with one more reading, or a new one if none was going.
inline fn continued<T: Ordered + Copy + Owned>(going: Run<T>?, value: T, position: Int) -> Run<T> {
  run = going else return Run { level: value, length: 1, first: position, last: position }
  level = if is_at_least(run.level, value) { value } else { run.level }
  Run { level, length: run.length + 1, first: run.first, last: position }
}

// How a run that has just grown compares with the best that has ended, which is no longer than it.
inline fn outcome_of<T: Copy + Owned>(run: Run<T>, holder: Run<T>?) -> Outcome<T> {
  match holder {
    some(record) if record.length == run.length => :tied(record)
    some(record) if record.length == run.length - 1 => :broke(record)
    else => if run.length == 1 { :first } else { :extended }
  }
}
