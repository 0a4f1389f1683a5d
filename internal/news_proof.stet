// What the proof of `report` in news.stet needs. None of this is ever compiled.
part of news

// ---- That the news is true and complete ----

// The board's record and the run that's going at a threshold, in the shape of a full scan's answer.
spec fn as_scan<T: Ordered + Copy + Owned>(
  current: Current<T>,
  board: Board<T>,
  threshold: T,
) -> Scan<T> {
  Scan { finished: board.at(threshold), going: current.at(threshold) }
}

// Whether there's an item for a threshold. With repeats off, a run that extends its own record has
// none. A tie or a break always has one, even if its run holds a record at another threshold.
spec fn is_told<T: Ordered + Copy>(before: Scan<T>, value: T, threshold: T, repeats: Bool) -> Bool {
  makes_news(before, value, threshold) and (repeats or not before.is_going_record())
}

// Whether each threshold above the ceiling that should have an item has one. With no ceiling,
// that's every threshold.
spec fn tells_all_above<T: Ordered + Copy + Owned>(
  news: [News<T>],
  ceiling: T?,
  value: T,
  current: Current<T>,
  board: Board<T>,
  repeats: Bool,
) -> Bool {
  every threshold: T {
    if not reaches(ceiling, threshold)
        and is_told(as_scan(current, board, threshold), value, threshold, repeats) {
      any item in news { item.covers(threshold) }
    }
  }
}

// Whether each item only covers thresholds that should have one, and is true of them all.
spec fn tells_the_truth<T: Ordered + Copy + Owned>(
  news: [News<T>],
  value: T,
  position: Int,
  current: Current<T>,
  board: Board<T>,
  repeats: Bool,
) -> Bool {
  every threshold: T {
    every item in news {
      if item.covers(threshold) {
        is_told(as_scan(current, board, threshold), value, threshold, repeats)
          and item.is_true_of(as_scan(current, board, threshold), value, position)
      }
    }
  }
}

// Whether a band that ends at the ceiling would be below all of these.
spec fn is_all_above<T: Ordered + Copy>(news: [News<T>], ceiling: T?) -> Bool {
  if ceiling is some(top) {
    every item in news { reaches(item.above, top) }
  }
}

// A step passes the thresholds from its top down to where it lands. If it finds an item, those are
// its band, and it's true of them all. If it doesn't, none of them should have one.
proof fn a_step_tells_the_truth<T: Ordered + Copy + Owned>(
  top: T,
  value: T,
  position: Int,
  current: Current<T>,
  board: Board<T>,
  repeats: Bool,
) {
  require not is_nan(top), at_least(value, top)

  spec taken = step(top, value, position, current, board, repeats)
  claim if taken.1 is some(next) { is_below(next, top) }
  claim if taken.0 is some(item) {
    identical(item.up_to, top) and identical(item.above, taken.1)
  }

  claim every threshold: T {
    before = as_scan(current, board, threshold)
    if at_least(top, threshold) and not reaches(taken.1, threshold) {
      is_told(before, value, threshold, repeats) == (taken.0 is not none)
        and if taken.0 is some(item) { item.is_true_of(before, value, position) }
    }
  }
}

// ---- That the search ends ----

// The ceiling in `report` only ever falls to a level that's kept, so it has this many steps left.
spec fn steps_left<T: Ordered>(levels: [T], ceiling: T?) -> Int {
  top = ceiling else return 0
  1 + levels.count(level => is_below(level, top))
}

proof fn falling_takes_a_step<T: Ordered>(levels: [T], top: T) {
  claim every next: T {
    if is_below(next, top) and is_among(next, levels) {
      steps_left(levels, some(next)) < steps_left(levels, some(top))
    }
  }
}

// Whichever way a step goes, it lands on a lower level that's kept, or on none.
proof fn a_step_falls<T: Ordered + Copy + Owned>(
  top: T,
  value: T,
  position: Int,
  current: Current<T>,
  board: Board<T>,
  repeats: Bool,
) {
  require not is_nan(top)

  spec levels = current.levels() + board.levels()
  spec landing = step(top, value, position, current, board, repeats).1
  claim steps_left(levels, landing) < steps_left(levels, some(top))

  prove if landing is some(next) { is_below(next, top) }
  prove if landing is some(next) { is_among(next, levels) }
  falling_takes_a_step(levels, top)
}

// ---- That turning repeats off changes no other item ----

// The items from a ceiling down with repeats on, so that none is skipped.
spec fn all_news<T: Ordered + Copy + Owned>(
  ceiling: T?,
  value: T,
  position: Int,
  current: Current<T>,
  board: Board<T>,
) -> [News<T>] {
  decreases steps_left(current.levels() + board.levels(), ceiling)

  up_to = ceiling else return []
  if is_nan(up_to) { return [] }
  proof falling_takes_a_step(current.levels() + board.levels(), up_to)
  (found, next) = step(up_to, value, position, current, board, true)
  rest = all_news(next, value, position, current, board)
  if found is some(item) { [item] + rest } else { rest }
}

// The items that the user wants: all of them with repeats on, and otherwise all but the repeats.
spec fn wanted<T: Ordered + Copy>(news: [News<T>], repeats: Bool) -> [News<T>] {
  if repeats { news } else { news.filter(item => item.outcome is not :extended) }
}

// The wanted items from a threshold down are the one that a step finds there, if any, and then
// those from where it lands.
proof fn a_step_skips_only_repeats<T: Ordered + Copy + Owned>(
  top: T,
  value: T,
  position: Int,
  current: Current<T>,
  board: Board<T>,
  repeats: Bool,
) {
  require not is_nan(top)

  spec taken = step(top, value, position, current, board, repeats)
  spec rest = wanted(all_news(taken.1, value, position, current, board), repeats)
  claim identical(
    wanted(all_news(some(top), value, position, current, board), repeats),
    if taken.0 is some(item) { [item] + rest } else { rest },
  )

  if not identical(taken.1, step(top, value, position, current, board, true).1) {
    only_repeats_between(top, taken.1, value, position, current, board)
  }
}

// If every run from `top` down to just above `landing` holds its record, the steps between the two
// find only repeats, and the last ends right on `landing`. So skipping to it loses nothing else.
proof fn only_repeats_between<T: Ordered + Copy + Owned>(
  top: T,
  landing: T?,
  value: T,
  position: Int,
  current: Current<T>,
  board: Board<T>,
) {
  require not is_nan(top)
  require if landing is some(level) { is_below(level, top) and is_among(level, current.levels()) }
  require every threshold: T {
    if at_least(top, threshold) and not reaches(landing, threshold) {
      as_scan(current, board, threshold).is_going_record()
    }
  }

  decreases steps_left(current.levels() + board.levels(), some(top))
  claim identical(
    wanted(all_news(some(top), value, position, current, board), false),
    wanted(all_news(landing, value, position, current, board), false),
  )

  falling_takes_a_step(current.levels() + board.levels(), top)
  spec taken = step(top, value, position, current, board, true)
  prove as_scan(current, board, top).is_going_record()
  prove taken.0 is some(item) and item.outcome is :extended
  prove identical(
    wanted(all_news(some(top), value, position, current, board), false),
    wanted(all_news(taken.1, value, position, current, board), false),
  )
  if taken.1 is some(next) and not reaches(landing, next) {
    only_repeats_between(next, landing, value, position, current, board)
  } else {
    prove if landing is some(level) { reaches(current.level_below(top), level) }
    prove identical(taken.1, landing)
  }
}
