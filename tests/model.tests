// A slow, plain version of the package, which looks through all the readings for each question.
// It knows nothing of NaNs, so give it none in their place.
import streaks { Gaps, News, Outcome, Rarity, Run, Since }

// Every run at or above the threshold, oldest first, and whether the last one is still going.
fn runs_at<T: Ordered + Copy + Owned>(
  readings: [T?],
  gaps: Gaps,
  threshold: T,
) -> (List<Run<T>>, Bool) {
  var stretches = List<List<(Int, T)>>(), is_going = false
  for position, reading in readings {
    if reading is some(value) and value >= threshold {
      if not is_going { stretches.push([]) }
      stretches[stretches.size - 1].push((position, value))
      is_going = true
    } else if reading is not none or gaps == :break_runs {
      is_going = false
    }
  }

  runs = stretches.map(stretch => Run {
    level: stretch.map(pair => pair.1).sorted()[0],
    length: stretch.size,
    first: stretch[0].0,
    last: stretch[stretch.size - 1].0,
  })

  (runs, is_going)
}

pub fn longest_at<T: Ordered + Copy + Owned>(readings: [T?], gaps: Gaps, threshold: T) -> Run<T>? {
  (runs, _) = runs_at(readings, gaps, threshold)
  runs.first_where(run => runs.all(other => other.length <= run.length))
}

pub fn current_at<T: Ordered + Copy + Owned>(readings: [T?], gaps: Gaps, threshold: T) -> Run<T>? {
  (runs, is_going) = runs_at(readings, gaps, threshold)
  if is_going { runs.last() } else { none }
}

pub fn latest_at<T: Ordered + Copy + Owned>(
  readings: [T?],
  gaps: Gaps,
  threshold: T,
  length: Int,
) -> Run<T>? {
  (runs, _) = runs_at(readings, gaps, threshold)
  runs.last_where(run => run.length >= max(length, 1))
}

pub fn since_at<T: Ordered + Copy + Owned>(readings: [T?], gaps: Gaps, threshold: T) -> Since<T>? {
  (runs, is_going) = runs_at(readings, gaps, threshold)
  if not is_going { return none }
  run = runs[runs.size - 1]
  precedent = runs[..runs.size - 1].last_where(earlier => earlier.length >= run.length)
  between = readings[(precedent?.last else -1) + 1..run.first]
  Since { run, precedent, wait: between.size }
}

pub fn highest_for<T: Ordered + Copy + Owned>(readings: [T?], gaps: Gaps, length: Int) -> Run<T>? {
  records(readings, gaps).last_where(run => run.length >= length)
}

pub fn records<T: Ordered + Copy + Owned>(readings: [T?], gaps: Gaps) -> List<Run<T>> {
  var found = distinct_levels(readings).filter_map(level => longest_at(readings, gaps, level))
  found.dedup()
  found
}

// What the last reading did to the record for a threshold, going by the record before it arrived.
pub fn outcome_at<T: Ordered + Copy + Owned>(
  readings: [T?],
  gaps: Gaps,
  threshold: T,
) -> Outcome<T>? {
  if readings[readings.size - 1] is none { return none }
  run = try current_at(readings, gaps, threshold)
  record = longest_at(readings[..readings.size - 1], gaps, threshold) else return :first
  if run.length < record.length { return none }
  if run.length == record.length { return :tied(record) }
  if run.first == record.first { :extended } else { :broke(record) }
}

// The last reading's news. A threshold between two readings acts as the higher of them does, so
// each distinct reading tops one band, which joins the band above it if they say the same.
pub fn news<T: Ordered + Copy + Owned>(readings: [T?], gaps: Gaps) -> List<News<T>> {
  levels = distinct_levels(readings)
  var bands = List<News<T>>()
  for at, up_to in reverse levels {
    outcome = outcome_at(readings, gaps, up_to) else continue
    run = current_at(readings, gaps, up_to) else panic("only a run that's going makes news")
    above = copy levels.get(at - 1)
    if edit bands.last() is some(band)
        and band.above == up_to
        and band.outcome == outcome
        and band.run == run {
      band.above = above
    } else {
      bands.push(News { outcome, run, above, up_to })
    }
  }

  bands
}

// The last reading's news with repeats off. It leaves out each item about a run that held a record
// just before, except that every tie and break has to be told (rule 5 in NOTES.md).
pub fn news_without_repeats<T: Ordered + Copy + Owned>(
  readings: [T?],
  gaps: Gaps,
) -> List<News<T>> {
  held = records(readings[..readings.size - 1], gaps)
  news(readings, gaps).filter(item => {
    item.outcome is :tied(_) | :broke(_) or not held.any(record => record.first == item.run.first)
  })
}

// As with the news, each distinct reading tops one band, which joins the band above it if they say
// the same. Only then are the short waits left out.
pub fn rarities<T: Ordered + Copy + Owned>(
  readings: [T?],
  gaps: Gaps,
  least_wait: Int,
) -> List<Rarity<T>> {
  levels = distinct_levels(readings)
  var bands = List<Rarity<T>>()
  for at, up_to in reverse levels {
    since = since_at(readings, gaps, up_to) else continue
    above = copy levels.get(at - 1)
    if edit bands.last() is some(band) and band.since == since {
      band.above = above
    } else {
      bands.push(Rarity { since, above, up_to })
    }
  }

  bands.filter(band => band.since.wait >= least_wait)
}

fn distinct_levels<T: Ordered + Copy + Owned>(readings: [T?]) -> List<T> {
  var levels = readings.filter_map(reading => reading).sorted()
  levels.dedup()
  levels
}
