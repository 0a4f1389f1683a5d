#!/bin/sh
# Releases users' programs that rule out panics, in the ways that README.md gives.
set -e
. test/support/new_user.sh

# Prints a function with the claim, given its type of reading and its calls.
count=0
with_claim() {
  count=$((count + 1))
  printf '\npub fn feed_%s(edit t: Streaks<%s>, x: %s) {\n' "$count" "$1" "$1"
  printf '  require t.arrivals < 1_000_000\n  claim never panics except ["deep recursion"]\n\n'
  shift
  printf '  %s\n' "$@"
  echo '}'
}

quiet='t.add_quietly(x)' loud='_ = t.add(x)'
rare='_ = t.rarities(0)' records='_ = t.records()' since='_ = t.since_at(x)'
{
  echo 'import sport/streaks { Streaks }'
  for type in Int F64; do
    for question in "$rare" "$records" "$since"; do
      for first in "$quiet" "$loud"; do
        for second in "$quiet" "$loud"; do
          with_claim $type "$first" "$second" "$question"
        done

        with_claim $type "$question" "$first" "$rare" "$loud" "$since" "$quiet" "$first" "$records"
      done
    done

    with_claim $type 't.set_repeats(false)' "$loud" '_ = t.latest_at(x, 2)' '_ = t.add(none)' \
      '_ = t.longest_at(x)' "$quiet" '_ = t.highest_for(2)' 't.add_quietly(none)' "$loud" \
      '_ = t.current_at(x)' "$loud" "$rare" "$records" "$since"
  done
} > src/claimed.stet

# This way needs no limit on the arrivals.
cat > src/explicit.stet <<'END'
must only panic explicitly

import sport/streaks { Streaks }

pub fn feed(edit t: Streaks<Int>, readings: [Int]) {
  for x in readings {
    t.add_quietly(x)
    _ = t.add(x)
    _ = (t.rarities(0), t.records(), t.since_at(x))
  }
}
END

# These are the calls that README.md doesn't rule out here.
cat > src/strict.stet <<'END'
must not panic

import sport/streaks { Streaks }

pub fn look_up(edit t: Streaks<Int>, x: Int) {
  t.set_repeats(false)
  _ = (t.longest_at(x), t.highest_for(x), t.current_at(x), t.latest_at(x, 2))
}
END

cat > src/main.stet <<'END'
import sport/streaks { Streaks }

import ./claimed
import ./explicit
import ./strict

fn feed(edit t: Streaks<Int>, x: Int) {
  require t.arrivals < 1_000_000
  claim never panics except ["deep recursion"]

  t.add_quietly(x)
  _ = t.add(x)
  _ = t.rarities(0)
}

fn main() {
  var t = Streaks<Int>.new(:pause_runs)
  feed(edit t, 1)
  Console.print("{t.arrivals}")

  claimed.feed_1(edit t, 2)
  explicit.feed(edit t, [3])
  strict.look_up(edit t, 3)
}
END

stet release
test "$(out/main)" = 2
