# streaks

Keeps the longest run at or above every possible threshold at once, so you can say "twelve days in a
row above thirty degrees" without having picked thirty beforehand. Readings can be of any ordered
type, and each one reports the records that it broke or tied. When no record falls, you can still
say "the longest such spell in two years".

Add the package with `stet add DIR sport/streaks`, where DIR is this folder.

```stet
import sport/streaks { Streaks }

fn main() {
  var heat = Streaks<Int>.new(:pause_runs)
  for high in [31, 33, 25, 32] { heat.add_quietly(high) }
  heat.add_quietly(none)  // The thermometer was down.

  for news in heat.add(34) {
    if news.outcome is :tied(record) {
      Console.print("{news.run.length} in a row at {news.up_to} ties the run from day {record.first}")
    }
  }

  if heat.longest_at(30) is some(run) { Console.print("the record at 30 is {run.length} days") }
  if heat.highest_for(2) is some(run) { Console.print("the best level for 2 days is {run.level}") }

  for band in heat.rarities(3) {
    if band.since.precedent is some(earlier) {
      Console.print("{band.since.run.length} at {band.up_to} is the longest since day {earlier.last}")
    }
  }
}
```
```
1 in a row at 33 ties the run from day 1
2 in a row at 31 ties the run from day 0
the record at 30 is 2 days
the best level for 2 days is 32
1 at 33 is the longest since day 1
```
demo/main.stet is a longer example, which writes a weather desk's headlines.

## Calls
| Call | What it does |
|-|-|
| `Streaks<T>.new(gaps)` | With `:break_runs` a missing reading ends every run. With `:pause_runs` they carry on after it, and it isn't counted. |
| `add(reading)` | Adds a reading, and returns its news. `none` is a missing reading, and so is a NaN. |
| `add_quietly(reading)` | The same, without working out the news. Use it to load a history. |
| `set_repeats(is_on)` | Turns repeats in the news off or on, from the next reading. `repeats` says which is chosen, and is true in a new tracker. |
| `longest_at(threshold)` | The record run at or above a threshold. Of equally long runs, the earliest has it. |
| `highest_for(length)` | The record run at the best level that was ever held for at least that many readings. |
| `current_at(threshold)` | The run at or above a threshold that's still going. |
| `records()` | Every run that holds the record for some threshold, from the lowest level up. |
| `latest_at(threshold, length)` | *When did it last happen?* The most recent run at or above a threshold with at least that many readings. It may still be going. |
| `since_at(threshold)` | *The longest since when?* The run that's going at a threshold, with its precedent and its wait. |
| `rarities(least_wait)` | *What's rare right now?* That same answer, in bands, for every threshold whose wait is at least that. With 0 or less, none is left out. |

A `Run` has its `level` (its lowest reading), its `length`, and the positions of its `first` and
`last` readings. Positions start at 0 and count missing readings, so they map to your dates, and
`arrivals` is the next one.

One reading can tie the record at 25 while it breaks the record at 30, so each item of `News` is
about a band of thresholds: those `above` one value and `up_to` another. `news.covers(30)` picks out
the item for one threshold. It has the current `run` in that band, and one of these outcomes:

| Outcome | The current run |
|-|-|
| `:tied(record)` | is now as long as that earlier run, which keeps the record |
| `:broke(record)` | has just passed that earlier run, and takes the record |
| `:extended` | had the record already, and has made it longer |
| `:first` | is the first that was ever this high |

Once a run has a record, it's `:extended` with every reading that it lasts. If you send alerts, call
`set_repeats(false)` to leave those repeats out, even for a record that was taken quietly. The other
items keep their bands, runs, outcomes and order, and turning repeats on again doesn't bring back what
was left out. **You still hear of every tie and every break,** even by a run that already holds a
record at another threshold. After 30, 30, 10, 35, a second 35 extends the record above 30, which is
left out, and ties the two days at 30, which is reported.

`since_at` returns a `Since`, or none if no run is going at that threshold:

| Field | What it is |
|-|-|
| `run` | The run that's going. |
| `precedent` | The most recent earlier run at that threshold that's at least as long, whether or not it ever held a record. It's none just when `run` holds the record. |
| `wait` | The number of positions, missing ones included, strictly between the two. With no precedent, it's the number before `run`. |

`rarities` returns a `Rarity` for each band, highest first. It has that answer as `since`, and it has
`above`, `up_to` and `covers`, as news does. Thresholds share a band exactly when they have the same
run and the same precedent, so leaving a band out never widens another.

## Restarting
**A tracker can't be saved.** It can't be written to a file, and no call rebuilds one from its answers.
If your program restarts, it has to keep every reading itself, missing ones included, and add them
all again to a new tracker, in order. Use `add_quietly` for that, and make the same choices of gaps
and repeats.

## Cost
**Memory.** A tracker doesn't store the readings, so keep them yourself if you may restart. It keeps
the records and the runs that are going, and there's at most one of each for every distinct value. It
also keeps each ended run until a later one is as high and as long. Those are cleared out in batches,
so it holds at most four times as many as were left last time, plus 32. A short pattern that's
repeated for ever needs bounded memory, but a steadily falling series keeps a run for every reading.

| Call | Time |
|-|-|
| `add_quietly` | Logarithmic, amortized. The one call that clears out a batch goes through all the runs that are kept. |
| `add` | That, and logarithmic again for each item of news, and at worst for each run that's going. With repeats off, runs that are well past their records are skipped together. |
| `longest_at`, `highest_for`, `current_at` | Logarithmic. |
| `latest_at`, `since_at` | Logarithmic if no ended run is high and long enough. Otherwise, linear in the kept runs that are newer than the one that's found. |
| `rarities` | At worst n log n in the runs that are kept or going, whatever the least wait. |

In bench/main.stet, a million noisy readings load in under 0.2 s, or in 0.4 s with their news. A
series where every reading leaves a record loads in about a second. After that, the slowest question
is `rarities` with a million bands, at 0.2 s. Asking what's rare after every day of a century of
unrounded highs takes 0.3 s in all. A century with no noise at all, in which each year is colder than
the last, keeps nearly every run, and takes about 5 s.

In bench/trends.stet, a million readings that climb, steadily or as a random walk, give their news in
under 2 s with repeats off. A million that fall take about a second, with a `since_at` after each.

### What's still slow
**With repeats on, `add` takes quadratic time in all on a series that trends upward.** One reading can
extend thousands of records, and `add` lists them all. A steady climb of 40,000 readings makes 800
million items of news, which takes about 40 s. `add_quietly` stays fast on every shape.

**With repeats off, `add` is slow** if a reading ties many records, or a climb goes back over old ones.

| Shape | Readings | Time |
|-|-|-|
| Ever higher peaks with a dip after each, so that each peak ties all those before it | 20,000 | 4 s, for 50 million items. It's quadratic. |
| The same climb twice | 1,000,000 | 7 to 9 s |
| A fall, and then a climb back | 1,000,000 | 8 s |

**Asking `since_at` after every reading takes quadratic time in all** if the precedents are far back,
behind many runs that are kept. That happens when a long trend follows as long a spell at the same
levels or higher, or when a missing reading breaks a long fall in two. The same goes for `latest_at`.

| Shape | 100,000 readings | 200,000 readings |
|-|-|-|
| The same fall twice | 1 s | 4 s |
| A long plateau, one deep dip, and then a fall | 0.5 s | 2 s |
| A fall, and then a climb back | 0.5 s | 2 s |
| The same climb twice | 0.5 s | 2 s |

Give bench/trends.stet the argument `slow` to time these.

## What's proved
All of this is for readings of Int, F64 and Text, and for every series and threshold. A *full scan*
is the slow way to get an answer: go through every reading so far, for one threshold.

**The answers** (streaks.stet)
- `longest_at` and `current_at` return exactly the run that a full scan finds.
- `records` has the record for every threshold and nothing else, in order, and none of them is beaten
  on both length and level by another.
- `highest_for` returns a record that's long enough, and no higher level was held for that long.
- If a reading sets, breaks or ties the record at a threshold, exactly one item of its news covers
  that threshold, with the right run and outcome. With repeats on, the same goes for extending a
  record. No item covers any other threshold.
- `latest_at` and `since_at` return exactly the runs that the scan finds, and the wait between them.
- `rarities` has a band for each threshold whose run has waited long enough, and for no other. A band
  has all the thresholds with its run and its precedent and no others, and the highest comes first.

**That the full scan is itself right** (internal/scan.stet and internal/scan_rules.stet)
- Each run that it finds really happened, with that lowest value and that many readings.
- No unbroken stretch is longer than the record, and of equally long ones the earliest holds it.
- The run that's going has every reading since the last one that was too low, and no others. With
  `:break_runs`, a missing reading counts as too low. No run starts or ends on a missing reading.
- When it looks back for an ended run that's long enough, it finds the most recent one, and finds
  the whole of it.

**What a user sees from one call to the next** (proved.stet)
- A missing reading or a NaN makes no news and changes no record, whether it's given to `add` or
  `add_quietly`. It ends each run or leaves it exactly as it was, as you chose.
- An item of news `covers` just the thresholds that are higher than its `above` and no higher than
  its `up_to`. Its run and outcome match what `longest_at` and `current_at` say before and after the
  reading.
- With repeats off, a reading's news is exactly what it would have been with them on, in the same
  order, less the `:extended` items. So no band is widened, and no tie or break is lost.
- Turning repeats off or on changes no record, no position and no answer to any lookup or question,
  then or after later readings. They're on in a new tracker, and adding never changes the choice.
- A run that's going has no precedent just when it's the one that `longest_at` returns. A precedent
  ends before the run starts, so no part of a run is its own precedent, and no wait is negative.
- A threshold is in exactly one band of `rarities` if `since_at` gives it a long enough wait, and else
  in none. That band has the same answer, and `covers` agrees with its `above` and `up_to`.

**That calls return** (proved.stet and internal/tree_never_panics.stet)
- Every call ends, and none panics in a tracker's first 2^56 readings.
- The tree of records stays balanced, so its recursions go no more than 135 levels down. The one in
  `rarities` goes no more than 56.

### Where the proofs stop
- Running out of memory isn't covered, and nor is a caller who has left too little stack.
- Other types of reading are only tested. A record with text and a float in it is compared with the
  plain model, and test/as_a_user.sh releases and runs a program with ten types.
- That neighboring thresholds with the same run and outcome share one item of news is only tested.
- The times under Cost are only measured. test/large.sh runs a million readings of ten shapes, and
  three centuries, and test/trends.sh a million of each of twenty trends. That a repeated pattern
  needs bounded memory is only tested.

The tests also compare each call with a separate plain model (tests/model.tests), on Ints, on text,
and on floats with NaNs, both zeros and the infinities.

If you run `stet prove --list-claims`, it names only Int for many claims. They're proved for F64 and
Text too, through proved.stet.

## Releasing your program
- **If you have a claim on code that calls a tracker,** whatever it's about, your release proves the
  package's claims again for your type of reading. That takes up to about fifteen seconds for each
  type, and test/with_claims.sh tries it on lists, a wide record and arrays of up to 8,760 floats. It
  fails for a type that contains itself, such as a tree, so keep those trackers away from your claims.
- **`stet add` reports 16 unproved guards,** because it doesn't use the claims. Those checks stay at
  run time. For Int, F64 and Text it's proved that none fails in the first 2^56 readings.
- **Code under `must not panic` can't call `add`, `add_quietly`, `records`, `since_at` or
  `rarities`,** because of those guards. Use `must only panic explicitly`. Or, on a function that
  requires a limit on `arrivals`, write `claim never panics except ["deep recursion"]`. That
  function can add and ask several times, in any order. test/without_panics.sh tries all three ways.
