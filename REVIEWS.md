# Reviews

## 2027-01-09, of c899b30
No wrong answer, panic or lost reading was found. There's one small bug, in releasing a program.

### Tried
- **Answers.** 120 series of up to 1,500 readings, through a built program, against a separate full
  scan. They had many ties, gaps of both kinds, NaNs, quiet readings, repeats turned off and on,
  copied trackers, and the lowest and highest Ints as lengths and waits. Every call agreed, for each
  of ten types of reading, among them tuples, arrays, lists and records with a NaN inside.
- **Size.** A million readings of 14 more shapes, as Int and as Text, each loaded in under 1.4 s, and
  `rarities` and `records` then took under 0.7 s. Asking what's rare on every day of a century took
  under 5 s for ten climates, and 9 s for a straight rising line. A short pattern repeated for 50
  million readings needed under 14 MB.
- **Releases.** A program with claims of its own released for each of 27 types, in 15 s at most. The
  README's example prints what it shows.
- **Proofs.** Seven slips were planted in a copy, and `stet prove` refused each: a wrong answer for a
  NaN in three lookups, a false lemma about the scan, two panics and an endless loop.

### Bugs
1. **The README's way to rule out panics is refused for a function that adds twice and then asks.**

   Add the package to a new program, and run `stet release` on this:
   ```stet
   import sport/streaks { Streaks }

   fn feed(edit t: Streaks<Int>, x: Int) {
     require t.arrivals < 1_000_000
     claim never panics except ["deep recursion"]

     t.add_quietly(x)
     _ = t.add(x)
     _ = t.rarities(0)
   }

   fn main() {
     var t = Streaks<Int>.new(:pause_runs)
     feed(edit t, 1)
     Console.print("{t.arrivals}")
   }
   ```
   **It should release.** "Releasing your program" in README.md says to write just that claim on a
   function that requires a limit on `arrivals`, and rule 7 in NOTES.md allows a user's own claims.

   **It fails,** with "the claim at src/main.stet:5 isn't proved". It says that it couldn't prove that
   `@arrivals += 1` doesn't overflow, or rule out a panic in `Current.add`. The same happens with
   either call for adding, with `records` or `since_at` as the question, and with F64. One add and
   all three questions release, and so do three adds and no question. So does the README's other
   way, `must only panic explicitly`.

### For the owner to decide
README.md describes both of these, so neither is counted as a bug.
1. **With repeats off, one run can still make news every day.** The ticket leaves out every item about
   a run that already held a record, but the package keeps its ties and breaks (the open question in
   NOTES.md). Turn repeats off, quietly add 1000, 999, … 1, 0, and then add 2000 a thousand times.
   The ticket's words give news on the first day only. The package has news on all 1,000 days, with
   2,000 items, all about that one run.
2. **With repeats off, a rising series takes minutes to give very little news.** Adding 0, 1, 2, …
   gives one item for each reading, but took 13 s for 20,000 readings, 58 s for 40,000 and, on a busy
   machine, 6 minutes for 100,000. The climb needn't be steady: a random walk of 100,000 steps from
   -900 to 1,100 took about 90 s, for 160,796 items. The ticket only asks that it cost no more than
   with repeats on, but a user who tracks a price or a count of followers would notice.
