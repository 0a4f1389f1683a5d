#!/bin/sh
# Releases a user's program that has claims of its own. A claim on code that calls the package has
# the package's claims proved again for the user's type of reading, whatever it's about.
set -e
package=$PWD
project=$(mktemp -d)
trap 'rm -rf "$project"' EXIT
cd "$project"
stet new . tool empty > /dev/null
rm -f src/*.tests
stet add "$package" sport/streaks

cat > src/main.stet <<'END'
import sport/streaks { Streaks }

type Diary { tracker: Streaks<List<Text>>, days: Int }

fn Diary.note(edit self, words: List<Text>) {
  // This says nothing about the tracker.
  claim @days == old @days + 1

  _ = @tracker.add(words)
  @days += 1
}

fn main() {
  var diary = Diary { tracker: Streaks.new(:break_runs), days: 0 }
  diary.note(["hot", "dry"])
  Console.print("{diary.days} {diary.tracker.records().size}")
}
END

stet release
out/main > answers
cat answers
grep -qx '1 1' answers
