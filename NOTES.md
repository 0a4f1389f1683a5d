# Notes

## Rules that must always hold
1. The record run for any threshold, and every answer to "when did it last happen?", "the longest
   since when?" and "what's rare right now?", is exactly what a full scan of my readings would find.
   So "the longest since" never skips a more recent run that was as long.
2. No kept record is beaten on both length and level by another.
3. A missing reading breaks or pauses runs as I chose, and never lengthens one.
4. The best level for a length was really held for that long, and no higher level ever was.
5. I'm told of every record that a reading breaks or ties, at every threshold, and of no other. That
   includes a run that holds another record already, even if it's every day.

   Turning repeats off only leaves out the repeats, and makes adding cost no more. A repeat is an
   item about a run that extends a record which it held just before that reading, however and
   whenever it took it. The other items are unchanged and in the same order, and so is every record,
   position and answer. Repeats are on in a new tracker. I can turn them off or on at any time, from
   the next reading, and what was left out never comes back.
6. Every call ends, and none panics in a tracker's first 2^56 readings.
7. I can release my program whatever ordered type my readings have. I can have claims of my own on
   code that calls a tracker too, unless that type contains itself. Each way that README.md gives to
   release my program works as it says.
8. A run that's going has no precedent at a threshold exactly when it holds the record there. No
   part of a run is ever its own precedent.
9. Each threshold whose run has waited long enough is in exactly one band, and no other threshold
   is in any. Thresholds share a band exactly when they have the same run and the same precedent.
10. Memory may grow with the runs that could still be an answer, but a short pattern repeated for
    ever needs only bounded memory.
11. Each of these takes a few seconds at most:
    - loading a million readings of any shape quietly, and any one question after that
    - asking what's rare after every day of a century of highs
    - with repeats off, the news of a million readings that climb, steadily or as a random walk
    - asking for the longest since after each of a million readings that fall

## Other rules that a user would notice
- Two records can be equally long. Three days at 30 and, later, three days at 35 are both records:
  the first for 30, and the second for 35.
- A run that's still going counts as soon as it's long enough. It needn't end to hold a record.
- A length of 0 or less means 1, whether I ask for the best level or for when it last happened.
- A run of one reading is a run like any other, so a single hot day can tie or break a record.
- A reading with a NaN anywhere inside it, such as a record's field, counts as missing.
- No run is at or above a threshold that's a NaN, so it has no answer, and no band covers it.
- A threshold with a NaN inside it is compared like any other, and has whatever answer a full scan
  finds. `(2, 1.0) >= (1, NaN)` is true, so there's a run there.
- 0.0 and -0.0 are the same level.
