// Compares a run that's going with the last one that was as long.
import ./run { Run }
import ./scan { Stretch, stretch }

pub data Since<T> {
  run: Run<T>,         // The run that's going.
  precedent: Run<T>?,  // The most recent earlier run at the threshold that's at least as long.
  wait: Int,           // The positions between the two, or before the run if it has no precedent.
}

// Whether this has just that run and that precedent, and the wait that goes with them.
pub spec fn Since.is_of<T: Copy>(self, going: Stretch<T>?, precedent: Stretch<T>?) -> Bool {
  identical(stretch(some(@run)), going)
    and identical(stretch(@precedent), precedent)
    and @wait == @run.first - (precedent?.last else -1) - 1
}

pub fn compare<T: Copy + Owned>(take run: Run<T>, take precedent: Run<T>?) -> Since<T> {
  wait = if precedent is some(earlier) { run.first - earlier.last - 1 } else { run.first }
  Since { run, precedent, wait }
}
