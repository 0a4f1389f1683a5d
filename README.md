# streaks

This Stet package finds facts like "twelve days in a row above thirty degrees" without your having
picked thirty beforehand. You give a *tracker* your readings one at a time, and it keeps the longest
run at or above every possible threshold at once. It tells you when a reading breaks or ties a
record, and when none falls, it can still say "the longest such spell in two years". Readings can be
of any ordered type, such as numbers, text or your own records.

## Getting started
Add the package to your program with `stet add DIR sport/streaks`, where DIR is this folder. This
program loads four days of high temperatures, adds today's, and asks for a record.

```stet
import sport/streaks { Streaks }

fn main() {
  // A missing reading will pause a run, and not end it.
  var heat = Streaks<Int>.new(:pause_runs)

  // Load days 0 to 3, whose news is old.
  for high in [31, 33, 25, 32] { heat.add_quietly(high) }

  // Add today's high, and hear which records it tied.
  for news in heat.add(34) {
    if news.outcome is :tied(record) {
      Console.print("{news.run.length} in a row at {news.up_to} ties the run from day {record.first}")
    }
  }

  // Ask about any threshold that you like.
  if heat.longest_at(30) is some(run) { Console.print("the record at 30 is {run.length} days") }
}
```
It prints:
```
1 in a row at 33 ties the run from day 1
2 in a row at 31 ties the run from day 0
the record at 30 is 2 days
```
Today's 34 tied two records, because each threshold has its own. It's one day at 33 or more, as day 1
was, and it makes two days in a row at 31 or more, as days 0 and 1 did. demo/main.stet is a longer
example, which writes a weather desk's headlines.

**A tracker can't be saved.** It can't be written to a file, and no call rebuilds one from its answers.
If your program restarts, it has to keep every reading itself, missing ones included, and add them
all again to a new tracker, in order. Use `add_quietly` for that, and make the same choices of gaps
and repeats.

## Adding readings
`Streaks<T>.new(gaps)` makes a tracker. With `:break_runs`, a missing reading ends every run. With
`:pause_runs`, the runs carry on after it, and it isn't counted in them. `add(reading)` adds a reading
and returns its news, and `add_quietly(reading)` adds one without working out the news. Give `none`
for a missing reading. A NaN counts as missing too.

Each reading has a position. Positions start at 0 and count missing readings, so they map to your
dates, and `arrivals` is the next one. A `Run` has its `level` (its lowest reading), its `length`, and
the positions of its `first` and `last` readings.

## Hearing the news
One reading can tie the record at 25 while it breaks the record at 30, so each item of `News` is
about a band of thresholds: those `above` one value and `up_to` another. `news.covers(30)` picks out
the item for one threshold. It has the current `run` in that band, and one of these outcomes:

| Outcome | The current run |
|-|-|
| `:tied(record)` | is now as long as that earlier run, which keeps the record |
| `:broke(record)` | has just passed that earlier run, and takes the record |
| `:extended` | had the record already, and has made it longer |
| `:first` | is the first that was ever this high |

Once a run has a record, it's `:extended` with every reading that it lasts. If you send alerts, call
`set_repeats(false)` to leave those repeats out, which changes no other item. They're on in a new
tracker, and `repeats` says which is chosen. **You still hear of every tie and every break,** even by
a run that already holds a record at another threshold. After 30, 30, 10, 35, a second 35 extends the
record above 30, which is left out, and ties the two days at 30, which is reported.

## Asking about records
| Call | What it returns, if there is one |
|-|-|
| `longest_at(threshold)` | The record run at or above a threshold. Of equally long runs, the earliest has it. |
| `highest_for(length)` | The record run at the best level that was ever held for at least that many readings. |
| `current_at(threshold)` | The run at or above a threshold that's still going. |
| `records()` | Every run that holds the record for some threshold, from the lowest level up. |

## Asking about the past
Most days set no record, but there may still be something to say. Here three hot days are followed by
a cool spell, and then by two hot ones.

```stet
import sport/streaks { Streaks }

fn main() {
  var heat = Streaks<Int>.new(:pause_runs)
  for high in [31, 33, 32, 25, 24, 26, 30, 31] { heat.add_quietly(high) }

  if heat.since_at(30) is some(since) and since.precedent is some(earlier) {
    Console.print("{since.run.length} days at 30 is the longest such spell since day {earlier.last}")
  }
}
```
It prints:
```
2 days at 30 is the longest such spell since day 2
```

**The longest since when?** `since_at(threshold)` returns a `Since`, or none if no run is going there.

| Field | What it is |
|-|-|
| `run` | The run that's going. |
| `precedent` | The most recent earlier run at that threshold that's at least as long, whether or not it ever held a record. It's none just when `run` holds the record. |
| `wait` | The number of positions, missing ones included, strictly between the two. With no precedent, it's the number before `run`. |

**When did it last happen?** `latest_at(threshold, length)` returns the most recent run at or above a
threshold that has at least that many readings. It may still be going.

**What's rare right now?** `rarities(least_wait)` asks `since_at` at every threshold at once, and keeps
the answers whose wait is at least that long. With 0 or less, none is left out. It returns a `Rarity`
for each band, highest first, which has the answer as `since`, and has `above`, `up_to` and `covers`
as news does. Thresholds share a band exactly when they have the same run and the same precedent, so
leaving a band out never widens another.

## Speed and memory
`add_quietly` takes logarithmic time on average, and so does asking for one record. In the benchmarks,
a million readings of any shape load quietly in about a second or less, and any one question after
that takes 0.2 s or less.

A tracker doesn't store the readings. It keeps the runs that could still be an answer, and clears out
the others in batches. So a short pattern that's repeated for ever needs bounded memory, but a steady
fall keeps a run for every reading.

These shapes are slow. Give bench/trends.stet the argument `slow` to time all but the first and last.

| What you do after each reading | Shape | Time |
|-|-|-|
| Get its news, with repeats on | A steady climb, where each reading extends every record | 40 s for 40,000 (quadratic) |
| Get its news, with repeats off | Ever higher peaks, with a dip after each | 4 s for 20,000 (quadratic) |
| | The same climb twice | 7 to 9 s for a million |
| | A fall, and then a climb back | 8 s for a million |
| Ask `since_at` | The same fall twice | 1 s for 100,000, and 4 s for 200,000 |
| | A long plateau, one deep dip and then a fall; a fall and a climb back; or the same climb twice | 0.5 s for 100,000, and 2 s for 200,000 |
| Ask `rarities` | A century of days with no noise, each year colder than the last | 5 s in all, or 0.3 s with noise |

`since_at` and `latest_at` search back from the newest run that's kept. So asking after every reading
is quadratic whenever the answers are far back, as when a missing reading breaks a long fall in two.

## What's proved, and what's only tested
These are proved for every series of Int, F64 or Text readings, and for every threshold.
- Every answer is the one that a *full scan* would find by going through all the readings. The scan is
  itself proved to find runs that really happened, and to miss none that's longer or more recent.
- No record is beaten on both length and level by another.
- The news tells truly of each record that's set, broken, tied or extended, once, and of no other.
  Turning repeats off only leaves out the `:extended` items, and changes no answer.
- A missing reading makes no news and changes no record. It ends or pauses each run as you chose.
- Every call ends, and none panics in a tracker's first 2^56 readings, unless memory or the stack
  runs out.

Other types of reading are only tested. So is the bounded memory for a repeated pattern, and that
neighboring thresholds with the same run and outcome share one item of news. The times are only
measured. The tests also compare every call with a separate, plain model.

## Releasing your program
- **If you have a claim on code that calls a tracker,** whatever it's about, your release proves the
  package's claims again for your type of reading. That takes up to about fifteen seconds for each
  type. It fails for a type that contains itself, such as a tree, so keep those trackers away from
  your claims.
- **`stet add` reports 16 unproved guards,** because it doesn't use the claims. Those checks stay at
  run time. For Int, F64 and Text it's proved that none fails in the first 2^56 readings.
- **Code under `must not panic` can't call `add`, `add_quietly`, `records`, `since_at` or
  `rarities`,** because of those guards. Use `must only panic explicitly`. Or, on a function that
  requires a limit on `arrivals`, write `claim never panics except ["deep recursion"]`. That
  function can add and ask several times, in any order.

## Where things are
| Place | What's there |
|-|-|
| streaks.stet | The calls that users see, each with its claims. |
| internal/ | The code behind them. The runs that are going are in current.stet, and ended ones are in board.stet and past.stet. news.stet finds the news, and rare.stet what's rare. |
| proved.stet | Claims that span several calls. internal/scan.stet defines the full scan, and internal/scan_rules.stet proves it right. proofs/ has the long searches that `stet prove` saved. |
| streaks.tests, tests/ | Tests in Stet, which `stet test` runs. tests/ has the plain model and the long series. |
| test/ | Shell scripts, which `stet test --scripts` also runs. They release users' programs, and run the benchmarks and this page's examples. |
| bench/ | Two benchmarks. main.stet times loading and asking, and trends.stet follows series that trend. |
| NOTES.md | The rules that must always hold. |
