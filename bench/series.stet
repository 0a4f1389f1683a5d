// The series that both benchmarks run on.
import random
import streaks { Gaps }

// A random walk. If its lowest and highest steps are the same, it's a straight line.
pub data Walk {
  lowest_step: Int,
  highest_step: Int,
  gaps: Gaps = :pause_runs,
  missing_percent: Int = 0,
}

pub fn Walk.readings(self, size: Size) -> List<Int?> {
  var rng = random.new(1), height = 0
  List.filled_by(size, _ => {
    height += @lowest_step + rng.below(@highest_step - @lowest_step + 1)
    if rng.below(100) < @missing_percent { none } else { some(height) }
  })
}

pub fn Walk.upside_down(self) -> Walk {
  Walk { ..self, lowest_step: -@highest_step, highest_step: -@lowest_step }
}

pub type Shape =
  | noise
  | walk
  | constant
  | falling
  | rising
  | spikes
  | widening
  | two_climbs
  | echo
  | spikes_then_climb
  | same_climb_twice
  | same_fall_twice
  | fall_then_climb
  | fall_after_plateau

pub fn Shape.readings(self, size: Size) -> List<Int?> {
  var rng = random.new(1)
  half = size / 2
  match self {
    :noise => levels(size, _ => rng.below(1_000_000))
    :walk => Walk { lowest_step: -1000, highest_step: 1000 }.readings(size)
    :constant => levels(size, _ => 7)
    :falling => levels(size, at => -at)
    :rising => levels(size, at => at)
    // Ever higher peaks with a dip after each, so that each peak ties all those before it.
    :spikes => levels(size, at => if at % 2 == 0 { at } else { 0 })
    :widening => levels(size, at => if at % 2 == 0 { at } else { -at })
    // The second climb starts low, and then replaces the first one's records two at a time.
    :two_climbs => levels(size, at => {
      if at < half { at } else if at == half or at == size - 1 { -1 } else { at / 2 * 2 }
    })
    // Every run of the second climb has its own precedent in the first, which was a little higher.
    :echo => levels(size, at => if at < half { 2 * at + 1 } else { 2 * (at - half) })
    // Every spike could still be an answer, and is high enough for each run of the climb.
    :spikes_then_climb => levels(size, at => {
      if at >= half { at } else if at % 2 == 0 { 2 * size - at } else { -at }
    })
    :same_climb_twice => levels(size, at => if at < half { at } else { at - half })
    :same_fall_twice => levels(size, at => if at < half { -at } else { half - at })
    :fall_then_climb => levels(size, at => (at - half).abs())
    :fall_after_plateau => levels(size, at => {
      if at < half { 0 } else if at == half { -size } else { -at }
    })
  }
}

// A series with no missing reading.
fn levels(size: Size, level_at: fn(Int) -> Int) -> List<Int?> {
  List.filled_by(size, at => some(level_at(at)))
}
