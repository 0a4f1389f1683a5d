// Offers runs of these levels and lengths, one after another, and returns those that were kept.
fn kept(offers: [(Int, Int)]) -> List<(Int, Int)> {
  var board = Board<Int>.new(), first = 0
  for (level, length) in offers {
    board.offer(Run { level, length, first, last: first + length - 1 })
    first += length + 1
  }

  board.list().map(run => (run.level, run.length))
}

test "runs that trade length for level are all kept, in order of level" {
  expect kept([(30, 5), (35, 2), (20, 9)]) == [(20, 9), (30, 5), (35, 2)]
}

test "a longer run drops each record at or below its level" {
  expect kept([(20, 9), (30, 5), (33, 3), (35, 2), (33, 6)]) == [(20, 9), (33, 6), (35, 2)]
}

test "a run that breaks no record isn't kept" {
  expect kept([(30, 5), (29, 4), (30, 4), (29, 5), (30, 5)]) == [(30, 5)]
}

test "an equally long run only takes the thresholds that the earlier one didn't reach" {
  var board = Board<Int>.new()
  earlier = Run { level: 30, length: 3, first: 0, last: 2 }
  later = Run { level: 35, length: 3, first: 4, last: 6 }
  board.offer(earlier)
  board.offer(later)
  expect board.longest_at(30) == earlier and board.longest_at(31) == later
  expect board.longest_at(36) is none
}
