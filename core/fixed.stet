// Fixed-point arithmetic. All of it rounds toward zero, so that left and right behave alike, and
// whatever decays ends at exactly zero.

pub const one = 1 << 30

// The difference between two numbers of this size still fits an Int.
const max_filtered = 1 << 61

// A fraction from 0 to 1, where `one` is the whole.
pub type Share = Int where 0 <= it <= one

pub fn scale(value: Int, share: Share) -> Int {
  claim result == value * share / one
  claim min(value, 0) <= result <= max(value, 0)

  Int(i128(value) * share / one)
}

// The largest share of `size` that's no more than `limit`.
pub fn share_within(size: Int, limit: Size) -> Share {
  claim size * result <= limit * one
  claim result == one or size * (result + 1) > limit * one

  if size <= limit { one } else { Int(i128(limit) * one / size) }
}

// The point that has `kept` of the way from `from` to `goal` still to go. Calling it on its own
// result, once a frame, makes a first-order low-pass filter.
pub fn approach(from: Int, goal: Int, kept: Share) -> Int {
  require -max_filtered <= from <= max_filtered and -max_filtered <= goal <= max_filtered

  claim min(from, goal) <= result <= max(from, goal)

  // Rounding never leaves a filter stuck short of its goal.
  claim if kept < one and from != goal { result != from }

  goal + scale(from - goal, kept)
}

// An S-curve from 0 to 1 that's flat at both ends: 3x² - 2x³.
pub fn smoothstep(x: Share) -> Share {
  claim if x == 0 or x == one { result == x }
  claim result * one * one <= cubic(x, one) < (result + 1) * one * one

  Int((i128(x * x) * (3 * one - 2 * x)) >> 60)
}

// The exact S-curve at `x / whole`, times `whole` cubed.
pub spec fn cubic(x: Int, whole: Int) -> Int { x * x * (3 * whole - 2 * x) }
