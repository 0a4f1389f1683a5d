// The order of readings, which may be of any type.
//
// A user's release may prove this package's claims again for their own type, and `>=` on a list or
// a wide record is too much for the prover to follow through a long proof. So the code compares
// readings only by this module's functions, and its proofs know the order only by two laws.

pub spec fn at_least<T: Ordered>(a: T, b: T) -> Bool {
  opaque

  a >= b
}

// This is `a < b`.
pub spec fn is_below<T: Ordered>(a: T, b: T) -> Bool { at_least(b, a) and not at_least(a, b) }

// A NaN isn't above, below or equal to anything, even itself.
pub spec fn is_nan<T: Ordered>(value: T) -> Bool { not at_least(value, value) }

// Whether a list has this very level.
pub spec fn is_among<T: Ordered>(level: T, levels: [T]) -> Bool {
  not is_nan(level) and levels.any(other => identical(other, level))
}

proof fn order_is_transitive<T: Ordered>(a: T, b: T, c: T) {
  about at_least(a, b), at_least(b, c)
  claim if at_least(a, b) and at_least(b, c) { at_least(a, c) }
}

proof fn order_is_total<T: Ordered>(a: T, b: T) {
  about at_least(a, b)
  claim is_nan(a) or is_nan(b) or at_least(a, b) or at_least(b, a)
}

// The claims that users see are written with the operators, and this leads back to those. It
// doesn't say that `a < b` implies `is_below`, which can't be proved for a long array of floats.
pub proof fn in_operators<T: Ordered>() {
  claim every a: T {
    every b: T {
      at_least(a, b) == (a >= b) and if is_below(a, b) { a < b }
    }
  } by {
    // An array of more than 4,096 floats needs this step.
    prove if b >= a { a < b or a == b }

    // And this one.
    prove if a == b { a >= b }
  }

  claim every value: T { is_nan(value) == (value != value) }
}

pub fn is_at_least<T: Ordered>(a: T, b: T) -> Bool {
  claim result == at_least(a, b)

  a >= b
}

pub fn has_order<T: Ordered>(value: T) -> Bool { is_at_least(value, value) }

// The higher of two levels, where none is lower than any.
pub fn higher<T: Ordered + Copy + Owned>(a: T?, b: T?) -> T? {
  left = a else return b
  right = b else return a
  if is_at_least(left, right) { left } else { right }
}
