// Small facts about values of any ordered type.

// A NaN isn't above, below or equal to anything, even itself.
pub fn has_order<T: Ordered>(value: T) -> Bool { value == value }

// The higher of two levels, where none is lower than any.
pub fn higher<T: Ordered + Copy + Owned>(a: T?, b: T?) -> T? {
  left = a else return b
  right = b else return a
  if left >= right { left } else { right }
}
