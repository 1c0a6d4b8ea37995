// How gently the S-curve falls when it's sampled once a frame, with its rounding.

import ../fixed { cubic, one }

// How much of the way is still to go after `elapsed` of a glide's frames.
pub spec fn to_go(frames: Size, elapsed: Int) -> Int {
  opaque

  claim 0 <= result <= one

  if elapsed <= 0 { return one }
  if elapsed >= frames { return 0 }
  fixed.smoothstep(fixed.share_within(frames, frames - elapsed))
}

// The exact curve never falls, and is never steeper than 1.5.
pub proof fn cubic_is_gradual(a: Int, b: Int, whole: Int) {
  require 0 <= a <= b <= whole

  claim 0 <= 2 * (cubic(b, whole) - cubic(a, whole)) <= 3 * (b - a) * whole * whole

  // The slope between the two points is a sum of terms that aren't negative, and it's also
  // 1.5 × whole² less two squares.
  mul_nonnegative(b, whole - b)
  prove (whole - a - b) * (whole - a - b) >= 0 and (b - a) * (b - a) >= 0
}

proof fn cubic_scales(x: Int, whole: Int, factor: Int) {
  claim cubic(x * factor, whole * factor) == cubic(x, whole) * factor * factor * factor
}

// Rounding leaves it less than 2.5 under the exact curve.
pub proof fn rounding_is_small(frames: Size, elapsed: Int) {
  require 0 <= elapsed <= frames and frames > 0

  spec cube = frames * frames * frames
  spec exact = one * cubic(frames - elapsed, frames)
  claim to_go(frames, elapsed) * cube <= exact
  claim 2 * exact < (2 * to_go(frames, elapsed) + 5) * cube

  if 0 < elapsed < frames {
    left = frames - elapsed
    x = fixed.share_within(frames, left)
    rounded_twice(left, frames, x, fixed.smoothstep(x), one)
  }
}

// The curve is taken at a share that was rounded down, and is then rounded down itself.
proof fn rounded_twice(left: Int, frames: Int, x: Int, s: Int, unit: Int) {
  require 0 <= left <= frames and frames > 0 and unit > 0 and 0 <= x
  require x * frames <= left * unit <= (x + 1) * frames
  require s * unit * unit <= cubic(x, unit) < (s + 1) * unit * unit

  spec cube = frames * frames * frames
  claim s * cube <= unit * cubic(left, frames)
    and 2 * unit * cubic(left, frames) < (2 * s + 5) * cube

  whole = frames * unit
  cubic_is_gradual(x * frames, left * unit, whole)
  cubic_scales(x, unit, frames)
  cubic_scales(left, frames, unit)
  mul_monotonic(s * unit * unit, cubic(x, unit), cube)
}

// In one frame it falls by at most 1.5 / frames, and by much less near its start.
pub proof fn falls_slowly(frames: Size, elapsed: Int) {
  require 0 <= elapsed < frames

  spec fall = to_go(frames, elapsed) - to_go(frames, elapsed + 1)
  claim fall >= -2
  claim (2 * fall - 5) * frames <= 3 * one
  claim (2 * fall - 5) * frames * frames <= 6 * (2 * elapsed + 1) * one

  rounding_is_small(frames, elapsed)
  rounding_is_small(frames, elapsed + 1)
  left = frames - elapsed
  cubic_is_gradual(left - 1, left, frames)
  mul_nonnegative(elapsed, elapsed + 1)
}

// Its fall changes by at most 6 / frames² from one frame to the next. Over two frames near its
// start, it falls by about 12 × elapsed / frames².
pub proof fn bends_slowly(frames: Size, elapsed: Int) {
  require 0 <= elapsed < frames

  spec (before, now, after) =
    (to_go(frames, elapsed - 1), to_go(frames, elapsed), to_go(frames, elapsed + 1))
  spec bend = before - 2 * now + after
  claim (bend - 5) * frames * frames <= 6 * one and (-bend - 5) * frames * frames <= 6 * one
  claim before - after >= -4
    and (before - after - 5) * frames * frames <= max(12 * elapsed, 3) * one

  falls_slowly(frames, elapsed)
  if elapsed > 0 {
    rounding_is_small(frames, elapsed - 1)
    rounding_is_small(frames, elapsed)
    rounding_is_small(frames, elapsed + 1)
    falls_slowly(frames, elapsed - 1)
    cancel((bend - 5) * frames * frames, 6 * one, frames)
  }
}

// Its last fall is no more than 3 / frames².
pub proof fn ends_flat(frames: Size) {
  require frames > 0

  claim to_go(frames, frames - 1) * frames * frames <= 3 * one

  rounding_is_small(frames, frames - 1)
}

pub proof fn cancel(a: Int, b: Int, factor: Int) {
  require factor > 0 and a * factor <= b * factor

  claim a <= b
}
