// A stretch of readings in a row.
pub data Run<T> {
  level: T,     // Its lowest reading.
  length: Int,  // How many readings it has. Missing ones don't count.
  first: Int,   // The position of its first reading. Positions start at 0, and count missing ones.
  last: Int,    // The position of its last reading, or its latest if it's still going.
}
