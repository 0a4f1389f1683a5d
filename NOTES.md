# Notes

## Open questions about the spec
- **Which of two equally long runs is the record?** The earlier one, as in sport: a tie doesn't take
  a record. So three days at 30 and, later, three days at 35 are both kept. The first holds the
  record for 30 and the second for 35, and neither beats the other on *both* length and level.
- **Is every run that isn't beaten on both counts kept?** Only those that hold the record for some
  threshold. A later run that just equals a record, or a shorter run at a record's level, answers no
  question, and keeping them would take memory without end. The tie is reported when it happens.
- **Does a run that already holds a record break it again each time it grows?** It's reported, but as
  `extended`, so that a caller can tell the day that a record fell from the days after. That makes
  the news quadratic on a rising series (see Cost in README.md). A call that left `extended` out
  would be fast on a steady climb, though not on a series that keeps tying its records.
- **Should programs under `must not panic` be able to use this?** They can't today. The package
  would need a stated limit on its readings, and its own `must not panic`. Every user's release would
  then prove its claims again, and one whose type of reading contains itself would be refused.

## Rules that must always hold
1. The record run for any threshold is exactly the one that a full scan of my readings would find.
2. No kept record is beaten on both length and level by another.
3. A missing reading breaks or pauses runs as I chose, and never lengthens one.
4. The best level for a length was really held for that long, and no higher level ever was.
5. I'm told of every record that a reading breaks or ties, at every threshold, and of no other.
6. Every call ends, and none panics in a tracker's first 2^56 readings.
7. I can release my program whatever ordered type my readings have. I can have claims of my own on
   code that calls a tracker too, unless that type contains itself.

## Other rules that a user would notice
- A run that's still going counts as soon as it's long enough. It needn't end to hold a record.
- Asking for the best level over a length of 0 or less is the same as asking for a length of 1.
- A run of one reading is a run like any other, so a single hot day can tie or break a record.
- A reading with a NaN anywhere inside it, such as a record's field, counts as missing.
- No run is at or above a threshold that's a NaN, and no news covers one.
- 0.0 and -0.0 are the same level.
