# Reviews

## 2027-01-09, of 4764ca5
This looked where the review below didn't. No wrong answer, panic or lost reading was found. There's
one more small bug in releasing a program, and the one below still happens.

### Tried
- **Other types.** 21 types of reading, among them `()`, Bool, u64, i128, decimals, dates, distinct
  types, types with a `where`, and a NaN behind a `Box` or a `Frozen`. On 12,000 readings of each,
  the news and the answers matched those of an Int tracker, in development, built and released
  programs. Readings of 1,440 floats each didn't overflow the stack, even inside a task.
- **JavaScript and Wasm.** streaks.tests and tests/agreement.tests pass on both. So did 600,000
  readings with 599,999 bands, Ints beyond 2^53, and text with an emoji.
- **Users' programs.** Four cores fed one tracker behind a lock and copied it meanwhile, and each copy
  matched a replay. A package built on this one releases, and so does news written as JSON. So do
  `must terminate`, `must not panic` on the lookups that README.md doesn't rule out, and claims on a
  loop that adds. A user's test loads a million readings in under 2 s.
- **Claims on other types.** Of 40 or so, only the long arrays of floats in the bug were refused.
- **Time.** After a climb of 500,000, a second one that just misses every record took 7 s with its
  news. Asking what's rare on every day of four smooth centuries took 5 s at most. Two that were made
  of straight lines, as no weather is, took 16 s and 20 s, for 168 and 480 million bands.

### Bugs
1. **A claim that compares two levels stops the release if a reading is a long array of floats.**

   Add the package to a new program, and run `stet release` on this:
   ```stet
   import sport/streaks { Run, Streaks }

   type Year = [F64; 365]

   fn ladder(t: Streaks<Year>) -> List<Run<Year>> {
     claim result.size < 2 or result[0].level < result[1].level

     t.records()
   }

   fn main() { Console.print("{ladder(Streaks<Year>.new(:pause_runs)).size}") }
   ```
   **It should release.** Rule 7 in NOTES.md allows a user's own claims for any type that doesn't
   contain itself, and README.md names no other exception. The claim is the one that
   test/with_claims.sh makes, and `records` already claims as much.

   **It fails,** with "the claim at deps/sport.streaks/internal/order.stet:36 isn't proved", which is
   in the package and not in the user's code. So do `[F64; 200]`, `[F64; 256]` and `[F32; 365]`. It
   releases for `[F64; 168]`, `[Int; 1440]` and `List<F64>`, or if the claim compares the two lengths.
   Few users will have such readings.

### For the owner to decide
Neither breaks a rule, so neither is counted as a bug.
1. **Asking `since_at` after every reading is quadratic on a series that drifts down.** Take a random
   walk with steps from -1,100 to 900, add each reading quietly, and ask `since_at` for that reading.
   That took 0.4 s for 100,000 readings, 6 s for 400,000 and 59 s for a million. With no drift, a
   million took 0.7 s. README.md says that one call is linear, but warns of quadratic time only for
   `add`, and rule 12 only covers one question.
2. **A tracker can't be saved.** A record that holds one can't be `Bytes`, and no call rebuilds one
   from its answers. So a program that restarts has to keep every reading itself, missing ones
   included, and add them all again. README.md says that the readings aren't stored, but not this.

## 2027-01-09, of c899b30
No wrong answer, panic or lost reading was found. There's one small bug, in releasing a program.

### Tried
- **Answers.** 120 series of up to 1,500 readings, through a built program, against a separate full
  scan. They had many ties, gaps of both kinds, NaNs, quiet readings, repeats turned off and on,
  copied trackers, and the lowest and highest Ints as lengths and waits. Every call agreed, for each
  of ten types of reading, among them tuples, arrays, lists and records with a NaN inside.
- **Size.** A million readings of 14 more shapes, as Int and as Text, each loaded in under 1.4 s, and
  `rarities` and `records` then took under 0.7 s. Asking what's rare on every day of a century took
  under 5 s for ten climates, and 9 s for a straight rising line. A short pattern repeated for 50
  million readings needed under 14 MB.
- **Releases.** A program with claims of its own released for each of 27 types, in 15 s at most. The
  README's example prints what it shows.
- **Proofs.** Seven slips were planted in a copy, and `stet prove` refused each: a wrong answer for a
  NaN in three lookups, a false lemma about the scan, two panics and an endless loop.

### Bugs
1. **The README's way to rule out panics is refused for a function that adds twice and then asks.**

   Add the package to a new program, and run `stet release` on this:
   ```stet
   import sport/streaks { Streaks }

   fn feed(edit t: Streaks<Int>, x: Int) {
     require t.arrivals < 1_000_000
     claim never panics except ["deep recursion"]

     t.add_quietly(x)
     _ = t.add(x)
     _ = t.rarities(0)
   }

   fn main() {
     var t = Streaks<Int>.new(:pause_runs)
     feed(edit t, 1)
     Console.print("{t.arrivals}")
   }
   ```
   **It should release.** "Releasing your program" in README.md says to write just that claim on a
   function that requires a limit on `arrivals`, and rule 7 in NOTES.md allows a user's own claims.

   **It fails,** with "the claim at src/main.stet:5 isn't proved". It says that it couldn't prove that
   `@arrivals += 1` doesn't overflow, or rule out a panic in `Current.add`. The same happens with
   either call for adding, with `records` or `since_at` as the question, and with F64. One add and
   all three questions release, and so do three adds and no question. So does the README's other
   way, `must only panic explicitly`.

### For the owner to decide
README.md describes both of these, so neither is counted as a bug.
1. **With repeats off, one run can still make news every day.** The ticket leaves out every item about
   a run that already held a record, but the package keeps its ties and breaks (the open question in
   NOTES.md). Turn repeats off, quietly add 1000, 999, … 1, 0, and then add 2000 a thousand times.
   The ticket's words give news on the first day only. The package has news on all 1,000 days, with
   2,000 items, all about that one run.
2. **With repeats off, a rising series takes minutes to give very little news.** Adding 0, 1, 2, …
   gives one item for each reading, but took 13 s for 20,000 readings, 58 s for 40,000 and, on a busy
   machine, 6 minutes for 100,000. The climb needn't be steady: a random walk of 100,000 steps from
   -900 to 1,100 took about 90 s, for 160,796 items. The ticket only asks that it cost no more than
   with repeats on, but a user who tracks a price or a count of followers would notice.
