#!/bin/sh
# Adds the package to a new program, and releases that with readings of many types. A release has to
# prove any claim that it depends on again for the user's type, and for a type that contains itself
# the prover can't. So this fails if a change makes users with no claims depend on the package's.
set -e
. test/support/new_user.sh

# The user is told of no call of `panic`, no loop that may not end, and no new guard.
grep -q '^`sport/streaks` has 16 unproved guards that could panic\. ' added

cat > src/main.stet <<'END'
must only panic explicitly

import sport/streaks { Streaks }

data Season { scores: List<F64>, league: Text, wins: Int }
Season is Ordered

data Bracket { wins: Int, rounds: List<Bracket> }
Bracket is Ordered

fn track<T: Ordered + Copy + Owned>(low: T, high: T) {
  var tracker = Streaks<T>.new(:break_runs)
  for reading in [copy high, copy low] { tracker.add_quietly(reading) }
  tracker.add_quietly(none)
  news = tracker.add(high)
  longest = tracker.longest_at(low)?.length else 0
  going = tracker.current_at(high)?.first else 0
  is_best_low = tracker.highest_for(2)?.level == low
  Console.print("{news.size} {longest} {going} {is_best_low} {tracker.records().size}")

  last_pair = tracker.latest_at(low, 2)?.last else 0
  wait = tracker.since_at(high)?.wait else 0
  covering = tracker.rarities(0).map(band => band.covers(low))
  Console.print("{last_pair} {wait} {covering}")

  // The run breaks the high record and ties the low one. Then it extends one and breaks the other.
  tracker.set_repeats(false)
  Console.print("{tracker.repeats} {tracker.add(high).size} {tracker.add(high).size}")
}

fn main() {
  track<Int>(1, 2)
  track<F32>(-0.0, 0.5)
  track<Text>("a", "b")
  track<Duration>(1s, 1m)
  track<(F64, Text)>((1.0, "b"), (2.0, "a"))
  track<List<Int>>([1, 9], [2])
  track<List<F64>>([], [0.0])

  season = Season { scores: [1.5], league: "north", wins: 3 }
  track<Season>(season, Season { ..season, wins: 4 })
  track<List<Season>>([season], [season, season])

  final = Bracket { wins: 1, rounds: [] }
  track<Bracket>(final, Bracket { wins: 1, rounds: [final] })
}
END

stet release
out/main > answers
cat answers
test "$(grep -cx '1 2 3 true 2' answers)" = 10
test "$(grep -cxF '1 2 [false, true]' answers)" = 10
test "$(grep -cx 'false 2 1' answers)" = 10
