#!/bin/sh
# Releases users' programs that rule out panics, in the ways that README.md gives.
set -e
package=$PWD
project=$(mktemp -d)
trap 'rm -rf "$project"' EXIT
cd "$project"
stet new . tool empty > /dev/null
rm -f src/*.tests
stet add "$package" sport/streaks

cat > src/main.stet <<'END'
import sport/streaks { Streaks }

fn feed(edit t: Streaks<Int>, x: Int) {
  require t.arrivals < 1_000_000
  claim never panics except ["deep recursion"]

  t.add_quietly(x)
  _ = t.add(x)
  _ = t.rarities(0)
}

fn main() {
  var t = Streaks<Int>.new(:pause_runs)
  feed(edit t, 1)
  Console.print("{t.arrivals}")
}
END

stet release
test "$(out/main)" = 2
