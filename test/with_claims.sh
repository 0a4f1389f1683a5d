#!/bin/sh
# Releases a user's program that has claims of its own. A claim on code that calls the package has
# the package's claims proved again for the user's type of reading, whatever it's about.
set -e
. test/support/new_user.sh

cat > src/main.stet <<'END'
import sport/streaks { News, Rarity, Run, Since, Streaks }

type Diary { tracker: Streaks<List<Text>>, days: Int }

fn Diary.note(edit self, words: List<Text>) {
  // This says nothing about the tracker.
  claim @days == old @days + 1

  _ = @tracker.add(words)
  @days += 1
}

data Season { scores: List<F64>, league: Text, wins: Int }
Season is Ordered

data Weather { high: F64, low: F64, sky: Text, wind: F32, gusts: [F64; 3], rain: Bool, at: Moment }
Weather is Ordered

// Between them, these claims have those of every call proved for T.
fn note<T: Ordered + Copy + Owned>(edit tracker: Streaks<T>, reading: T) -> List<News<T>> {
  claim tracker.arrivals == old tracker.arrivals + 2
  claim every news in result { news.covers(news.up_to) }

  tracker.add_quietly(none)
  tracker.add(reading)
}

fn alerts<T: Ordered + Copy + Owned>(edit tracker: Streaks<T>, reading: T) -> List<News<T>> {
  claim not tracker.repeats

  tracker.set_repeats(false)
  tracker.add(reading)
}

fn shortfall<T: Ordered + Copy + Owned>(tracker: Streaks<T>, threshold: T) -> Int {
  claim result >= 0

  (tracker.longest_at(threshold)?.length else 0) - (tracker.current_at(threshold)?.length else 0)
}

fn best_week<T: Ordered + Copy + Owned>(tracker: Streaks<T>) -> Run<T>? {
  claim if result is some(run) { run.length >= 7 }

  tracker.highest_for(7)
}

fn ladder<T: Ordered + Copy + Owned>(tracker: Streaks<T>) -> List<Run<T>> {
  claim result.size < 2 or result[0].level < result[1].level

  tracker.records()
}

fn last_week<T: Ordered + Copy + Owned>(tracker: Streaks<T>, threshold: T) -> Run<T>? {
  claim if result is some(run) { run.length >= 7 }

  tracker.latest_at(threshold, 7)
}

fn story<T: Ordered + Copy + Owned>(tracker: Streaks<T>, threshold: T) -> Since<T>? {
  claim if result is some(answer) { answer.wait >= 0 }

  tracker.since_at(threshold)
}

fn stories<T: Ordered + Copy + Owned>(tracker: Streaks<T>) -> List<Rarity<T>> {
  claim every band in result { band.covers(band.up_to) }

  tracker.rarities(0)
}

fn track<T: Ordered + Copy + Owned>(reading: T) {
  var tracker = Streaks<T>.new(:pause_runs)
  news = note(edit tracker, reading)
  has_week = best_week(tracker) is not none
  Console.print("{news.size} {shortfall(tracker, reading)} {has_week} {ladder(tracker).size}")

  had_week = last_week(tracker, reading) is not none
  Console.print("{had_week} {story(tracker, reading)?.wait else 0} {stories(tracker).size}")
  Console.print("{alerts(edit tracker, reading).size} alerts")
}

fn main() {
  season = Season { scores: [1.5], league: "north", wins: 3 }
  weather = Weather {
    high: 31.0,
    low: 19.5,
    sky: "clear",
    wind: 2.0,
    gusts: [3.0, 4.5, 4.0],
    rain: false,
    at: Moment.from_ms(0),
  }

  track<List<Text>>(["hot"])
  track<List<F64>>([0.5])
  track<List<Season>>([season])
  track<Weather>(weather)
  track<[F64; 365]>([0.5; 365])
  track<[F64; 8760]>([0.5; 8760])
  track<[F32; 200]>([0.5; 200])
  track<(Text, [F64; 1440])>(("north", [0.5; 1440]))

  var diary = Diary { tracker: Streaks.new(:break_runs), days: 0 }
  diary.note(["hot", "dry"])
  Console.print("{diary.days} {diary.tracker.records().size}")
}
END

stet release
out/main > answers
cat answers
grep -qx '1 1' answers
test "$(grep -cx '1 0 false 1' answers)" = 8
test "$(grep -cx 'false 1 1' answers)" = 8
test "$(grep -cx '0 alerts' answers)" = 8

# A long array of floats, whose order is the hardest for the prover to follow.
cat > src/main.stet <<'END'
import sport/streaks { Run, Streaks }

type Year = [F64; 365]

fn ladder(t: Streaks<Year>) -> List<Run<Year>> {
  claim result.size < 2 or result[0].level < result[1].level

  t.records()
}

fn main() { Console.print("{ladder(Streaks<Year>.new(:pause_runs)).size}") }
END

stet release
test "$(out/main)" = 0
