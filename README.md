# streaks

Keeps the longest run at or above every possible threshold at once, so you can say "twelve days in a
row above thirty degrees" without having picked thirty beforehand. Readings can be of any ordered
type, and each one reports the records that it broke or tied.

Add the package with `stet add DIR sport/streaks`, where DIR is this folder.

```stet
import sport/streaks { Streaks }

fn main() {
  var heat = Streaks<Int>.new(:pause_runs)
  for high in [31, 33, 25, 32] { heat.add_quietly(high) }
  heat.add_quietly(none)  // The thermometer was down.

  for news in heat.add(34) {
    if news.outcome is :tied(record) {
      Console.print("{news.run.length} in a row at {news.up_to} ties the run from day {record.first}")
    }
  }

  if heat.longest_at(30) is some(run) { Console.print("the record at 30 is {run.length} days") }
  if heat.highest_for(2) is some(run) { Console.print("the best level for 2 days is {run.level}") }
}
```
```
1 in a row at 33 ties the run from day 1
2 in a row at 31 ties the run from day 0
the record at 30 is 2 days
the best level for 2 days is 32
```
demo/main.stet is a longer example, which writes a weather desk's headlines.

## Calls
| Call | What it does |
|-|-|
| `Streaks<T>.new(gaps)` | With `:break_runs` a missing reading ends every run. With `:pause_runs` they carry on after it, and it isn't counted. |
| `add(reading)` | Adds a reading, and returns its news. `none` is a missing reading, and so is a NaN. |
| `add_quietly(reading)` | The same, without working out the news. Use it to load a history. |
| `longest_at(threshold)` | The record run at or above a threshold. Of equally long runs, the earliest has it. |
| `highest_for(length)` | The record run at the best level that was ever held for at least that many readings. |
| `current_at(threshold)` | The run at or above a threshold that's still going. |
| `records()` | Every run that holds the record for some threshold, from the lowest level up. |

A `Run` has its `level` (its lowest reading), its `length`, and the positions of its `first` and
`last` readings. Positions start at 0 and count missing readings, so they map to your dates, and
`arrivals` is the next one.

One reading can tie the record at 25 while it breaks the record at 30, so each item of `News` is
about a band of thresholds: those `above` one value and `up_to` another. `news.covers(30)` picks out
the item for one threshold. It has the current `run` in that band, and one of these outcomes:

| Outcome | The current run |
|-|-|
| `:tied(record)` | is now as long as that earlier run, which keeps the record |
| `:broke(record)` | has just passed that earlier run, and takes the record |
| `:extended` | had the record already, and has made it longer |
| `:first` | is the first that was ever this high |

## Cost
The readings aren't stored, only the records and the runs that are going, and there's at most one of
each for every distinct value. `add_quietly` (amortized) and the three lookups take logarithmic time.
`add` takes that again for each item of news, and at worst for each run that's going.

In bench/main.stet, a million noisy readings load in under 0.1 s, or in 0.6 s with their news. A
series where every reading leaves a record loads in about a second.

**On a series that trends upward, `add` can take quadratic time in all.** One reading can extend or
tie thousands of records, and `add` lists them all. A steady climb of 40,000 readings makes 800
million items of news, which takes about 40 s. `add_quietly` and the lookups stay fast.

## What's proved
All of this is for readings of Int, F64 and Text, and for every series and threshold.
(`stet prove --list-claims` names only Int for most claims, but proved.stet has all three proved.)

**The answers** (streaks.stet)
- `longest_at` and `current_at` return exactly the run that a full scan finds (internal/scan.stet).
- `records` has the record for every threshold and nothing else, in order, and none of them is beaten
  on both length and level by another.
- `highest_for` returns a record that's long enough, and no higher level was held for that long.
- `add` has one item of news for each threshold whose record was broken or tied, with the right run
  and outcome, and none for any other.

**The scan itself,** judged by the readings alone (internal/scan_rules.stet)
- Each run that it finds really happened, with that lowest value and that many readings.
- No unbroken stretch is longer than the record, and of equally long ones the earliest holds it.
- The run that's going reaches back to just after the last reading that was too low, or with
  `:break_runs` the last that was too low or missing, and no further. It never starts or ends on a
  missing reading.

**What a user sees from one call to the next** (proved.stet)
- A missing reading or a NaN makes no news and changes no record, whether it's given to `add` or
  `add_quietly`. It ends each run or leaves it exactly as it was, as you chose.
- A band has just the thresholds above `above` and up to `up_to`, and `covers` agrees for every item
  that `add` returns. Its run and outcome match what `longest_at` and `current_at` say before and
  after the reading.

**That calls return** (proved.stet and internal/proved.stet)
- Every call ends, and none panics in a tracker's first 2^56 readings.
- The tree of records stays balanced, so no recursion goes more than 135 levels down.

### Where the proofs stop
- Running out of memory isn't covered, and nor is a caller who has left too little stack.
- Other types of reading are only tested. A record with text and a float in it is compared with the
  plain model, and test/as_a_user.sh releases and runs a program with ten types.
- That a band is never cut in two for no reason is only tested.
- The times under Cost are only measured. test/large.sh runs a million readings of eight shapes.

The tests also compare each call with a separate plain model (tests/model.tests), on Ints, on text,
and on floats with NaNs, both zeros and the infinities.

## Releasing your program
- **If you have a claim on code that calls a tracker,** whatever it's about, your release proves the
  package's claims again for your type of reading. That takes a few seconds, and
  test/with_claims.sh tries it on lists and a wide record. It fails for a type that contains
  itself, such as a tree, so keep those trackers away from your claims.
- **`stet add` reports 11 unproved guards,** because it doesn't use the claims. Those checks stay at
  run time. For Int, F64 and Text it's proved that none fails in the first 2^56 readings.
- **Code under `must not panic` can't call `add`, `add_quietly` or `records`,** because of those
  guards. Use `must only panic explicitly`. Or, on a function that requires a limit on `arrivals`,
  write `claim never panics except ["deep recursion"]`.
