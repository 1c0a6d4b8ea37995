// How gently a shortcut's curve falls when it's sampled once a frame, with its rounding.

part of shortcut

// How much of the way is still to go after `elapsed` of the glide's frames.
pub spec fn Shortcut.to_go(self, elapsed: Int, drive: Drive) -> Int {
  opaque

  claim 0 <= result <= curve.to_go(drive.glide_frames, elapsed)
  claim if elapsed <= drive.glide_frames - @start {
    result == curve.to_go(drive.glide_frames, elapsed)
  }

  claim if elapsed >= drive.glide_frames - @end { result == 0 }

  usual = curve.to_go(drive.glide_frames, elapsed)
  left = drive.glide_frames - elapsed
  if left >= @start { return usual }
  min(max(rounded(@height(drive), @first_slope(drive), @frames(), left - @end), 0), usual)
}

pub spec fn Shortcut.is_for(self, drive: Drive) -> Bool {
  @start <= drive.glide_frames
    and drive.evacuation_frames <= @frames() <= drive.longest_evacuation()
}

// The farthest from level that an imaginary piston may be, if the real one is to take this shortcut
// under its top speed.
pub spec fn Shortcut.max_reach(self, drive: Drive) -> Int {
  opaque

  claim 0 <= result <= drive.limits.travel
  claim 3 * result * @height(drive) <= 2 * @frames() * (drive.limits.step - 2) * one

  if @height(drive) == 0 { return drive.limits.travel }
  min(2 * @frames() * (drive.limits.step - 2) * one / (3 * @height(drive)), drive.limits.travel)
}

proof fn is_long_enough(shortcut: Shortcut, reach: Int, drive: Drive) {
  require 0 <= reach <= drive.limits.travel
  require 3 * (reach * shortcut.height(drive) / one)
    <= 2 * shortcut.frames() * (drive.limits.step - 4)

  claim reach <= shortcut.max_reach(drive)
}

pub spec fn Shortcut.frames(self) -> Int { @start - @end }

pub spec fn Shortcut.height(self, drive: Drive) -> Int {
  curve.to_go(drive.glide_frames, drive.glide_frames - @start)
}

pub spec fn Shortcut.first_slope(self, drive: Drive) -> Int {
  opaque

  whole = drive.glide_frames
  if @start > whole { return 0 }
  @height(drive) * 6 * (whole - @start) * @frames() / (@start * (3 * whole - 2 * @start))
}

// The cubic that `to_rest` rounds, times `frames` cubed.
spec fn exact(height: Int, slope: Int, frames: Int, left: Int) -> Int {
  left * left * (height * (3 * frames - 2 * left) - slope * (frames - left))
}

spec fn rounded(height: Int, slope: Int, frames: Int, left: Int) -> Int {
  opaque

  if left <= 0 or frames <= 0 { return 0 }
  exact(height, slope, frames, left) / (frames * frames * frames)
}

proof fn rounds_down(height: Int, slope: Int, frames: Int, left: Int) {
  require 0 <= slope <= 2 * height and 0 <= left <= frames and frames > 0

  spec (value, cube) = (rounded(height, slope, frames, left), frames * frames * frames)
  claim value * cube <= exact(height, slope, frames, left) < (value + 1) * cube
  claim 0 <= value <= height and if left == frames { value == height }

  mul_monotonic(cubic(left, frames), cube, height)
}

// The slope is the S-curve's own, less rounding.
proof fn slope_is_the_curves(shortcut: Shortcut, drive: Drive) {
  spec (whole, start, frames) = (drive.glide_frames, shortcut.start, shortcut.frames())

  require start <= whole

  spec (height, slope) = (shortcut.height(drive), shortcut.first_slope(drive))
  spec (fall, cube) = (6 * start * (whole - start) * frames, whole * whole * whole)
  claim 0 <= slope <= 2 * height
  claim fall * height < (slope + 1) * cubic(start, whole)
  claim slope * cube <= one * fall <= (slope + 6) * cube

  (part, divisor) = (6 * (whole - start) * frames, start * (3 * whole - 2 * start))
  prove slope * divisor <= height * part < (slope + 1) * divisor
  curve.rounding_is_small(whole, whole - start)
  keeps_ratio(height, slope, cubic(start, whole), fall, cube)
}

// The S-curve is never steeper than 1.5, and is much less so near its start.
pub proof fn slope_is_gentle(shortcut: Shortcut, drive: Drive) {
  spec (whole, start, frames) = (drive.glide_frames, shortcut.start, shortcut.frames())

  require start <= whole

  spec slope = shortcut.first_slope(drive)
  claim slope >= 0 and 2 * slope * whole <= 3 * one * frames
  claim slope * whole * whole <= 6 * one * (whole - start) * frames

  slope_is_the_curves(shortcut, drive)
  mul_nonnegative((whole - 2 * start) * (whole - 2 * start), frames)
}

proof fn keeps_ratio(height: Int, slope: Int, full: Int, fall: Int, cube: Int) {
  require height >= 0 and full > 0 and cube > 0 and 0 <= fall <= 2 * full
  require slope * full <= height * fall < (slope + 1) * full
  require height * cube <= one * full and 2 * one * full < (2 * height + 5) * cube

  claim 0 <= slope <= 2 * height and slope * cube <= one * fall <= (slope + 6) * cube

  mul_monotonic(height * cube, one * full, fall)
}

// The exact cubic is never above the S-curve, so keeping under that only takes off some rounding.
proof fn follows_cubic(shortcut: Shortcut, left: Int, drive: Drive) {
  spec (whole, start, frames) = (drive.glide_frames, shortcut.start, shortcut.frames())

  require start <= whole and 0 <= left <= frames

  spec (height, slope) = (shortcut.height(drive), shortcut.first_slope(drive))
  spec (elapsed, value) = (whole - shortcut.end - left, rounded(height, slope, frames, left))
  spec (share, cube) = (shortcut.to_go(elapsed, drive), frames * frames * frames)
  claim share == min(value, curve.to_go(whole, elapsed))
  claim share * cube <= exact(height, slope, frames, left) <= (share + 4) * cube

  slope_is_the_curves(shortcut, drive)
  rounds_down(height, slope, frames, left)
  curve.rounding_is_small(whole, whole - start)
  curve.rounding_is_small(whole, elapsed)
  (full, later) = (cubic(start, whole), cubic(shortcut.end + left, whole))
  usual = curve.to_go(whole, elapsed)
  curve.cubic_is_gradual(0, shortcut.end + left, whole)
  in_proportion(height, usual, full, later, whole * whole * whole)
  is_under_curve(whole, shortcut.end, frames, left)
  rounds_near(height, slope, frames, left, full, 6 * start * (whole - start) * frames, later, usual)
  mul_monotonic(share, value, cube)
}

// What the S-curve has over the cubic comes from the height and the slope that it has left at
// `end`.
proof fn is_under_curve(whole: Int, end: Int, frames: Int, left: Int) {
  spec start = end + frames

  require 0 <= end and start <= whole and 0 <= left <= frames

  claim exact(cubic(start, whole), 6 * start * (whole - start) * frames, frames, left)
    <= cubic(end + left, whole) * frames * frames * frames

  done = frames - left
  mul_nonnegative(cubic(end, whole), cubic(done, frames))
  mul_nonnegative(end * (whole - end), frames * done * done * left)
}

proof fn in_proportion(height: Int, usual: Int, full: Int, later: Int, cube: Int) {
  require full > 0 and later >= 0 and cube > 0
  require height * cube <= one * full and one * later <= (usual + 3) * cube

  claim height * later <= (usual + 3) * full
}

proof fn rounds_near(
  height: Int,
  slope: Int,
  frames: Int,
  left: Int,
  full: Int,
  fall: Int,
  later: Int,
  usual: Int,
) {
  spec cube = frames * frames * frames

  require height >= 0 and full > 0 and 0 <= left <= frames and fall * height < (slope + 1) * full
  require exact(full, fall, frames, left) <= later * cube and height * later <= (usual + 3) * full

  claim exact(height, slope, frames, left) <= (usual + 4) * cube

  weight = left * left * (frames - left)
  prove 0 <= weight <= cube
  mul_monotonic(exact(full, fall, frames, left), later * cube, height)
  cancel(exact(height, slope, frames, left), (usual + 4) * cube, full)
}

// The cubic never rises. It's no steeper than its first slope or an S-curve, and gets there slowly.
proof fn cubic_falls_slowly(height: Int, slope: Int, frames: Int, left: Int) {
  require 0 <= slope <= 2 * height and 0 < left <= frames

  spec fall = rounded(height, slope, frames, left) - rounded(height, slope, frames, left - 1)
  claim fall >= 0 and 2 * (fall - 1) * frames <= max(3 * height, 2 * slope)
  claim (fall - 1) * frames * frames <= slope * frames + 3 * height * (2 * (frames - left) + 1)

  rounds_down(height, slope, frames, left - 1)
  (done, squared) = (frames - left, frames * frames)
  of_height = cubic(left, frames) - cubic(left - 1, frames)
  of_slope = (left - 1) * (left - 1) * (done + 1) - left * left * done
  curve.cubic_is_gradual(left - 1, left, frames)

  // A slope of twice the height makes a parabola, and one of 1.5 times is steepest at its start.
  prove of_height + 2 * of_slope == frames * (2 * left - 1)
  prove 2 * of_height + 3 * of_slope == 3 * squared - 3 * done * (done + 1) - 1
  mixes(height, slope, of_height, of_slope, squared)
  drop = height * of_height + slope * of_slope
  prove (fall - 1) * frames * squared < drop < (fall + 1) * frames * squared
  mul_monotonic(of_height, 3 * frames * (2 * done + 1), height)
  mul_monotonic(of_slope, squared, slope)
  cancel(2 * (fall - 1) * frames, max(3 * height, 2 * slope), squared)
}

proof fn mixes(height: Int, slope: Int, of_height: Int, of_slope: Int, squared: Int) {
  require 0 <= slope <= 2 * height and 0 <= 2 * of_height <= 3 * squared
  require of_height + 2 * of_slope >= 0 and 2 * of_height + 3 * of_slope <= 3 * squared

  claim 0 <= 2 * (height * of_height + slope * of_slope) <= max(3 * height, 2 * slope) * squared
}

// In one frame a shortcut falls no farther than the S-curve does, or else as its cubic does.
pub proof fn falls_as_either(shortcut: Shortcut, elapsed: Int, drive: Drive) {
  spec (whole, frames) = (drive.glide_frames, shortcut.frames())
  spec done = elapsed - (whole - shortcut.start)

  require shortcut.start <= whole and 0 <= elapsed < whole

  spec (height, slope) = (shortcut.height(drive), shortcut.first_slope(drive))
  spec fall = shortcut.to_go(elapsed, drive) - shortcut.to_go(elapsed + 1, drive)
  claim fall >= -2
  claim fall <= max(curve.to_go(whole, elapsed) - curve.to_go(whole, elapsed + 1), 0)
    or done >= 0
      and 2 * (fall - 1) * frames <= max(3 * height, 2 * slope)
      and (fall - 1) * frames * frames <= slope * frames + 3 * height * (2 * done + 1)

  curve.falls_slowly(whole, elapsed)
  if 0 <= done < frames {
    left = frames - done
    slope_is_the_curves(shortcut, drive)
    follows_cubic(shortcut, left, drive)
    follows_cubic(shortcut, left - 1, drive)
    cubic_falls_slowly(height, slope, frames, left)
    own = rounded(height, slope, frames, left) - rounded(height, slope, frames, left - 1)
    if fall <= own { mul_monotonic(fall, own, frames) }
  }
}

// Its fall changes no faster than an S-curve's of its own height and length, or the glide's. Where
// it starts, it has half of each.
pub proof fn bends_as_either(shortcut: Shortcut, elapsed: Int, drive: Drive) {
  spec (whole, frames) = (drive.glide_frames, shortcut.frames())
  spec done = elapsed - (whole - shortcut.start)

  require shortcut.start <= whole and done >= 0

  spec (height, slope) = (shortcut.height(drive), shortcut.first_slope(drive))
  spec (before, now, after) = (
    shortcut.to_go(elapsed - 1, drive),
    shortcut.to_go(elapsed, drive),
    shortcut.to_go(elapsed + 1, drive),
  )
  spec (own, usual) = (3 * height / (frames * frames), 3 * one / (whole * whole))
  claim (before - 2 * now + after).abs() <= 2 * max(own, usual) + 12

  left = frames - done
  slope_is_the_curves(shortcut, drive)
  if done == 0 {
    follows_cubic(shortcut, frames - 1, drive)
    arrives_at_slope(whole, shortcut.start, frames, slope)
    leaves_at_slope(height, slope, frames, after)
  } else if left > 0 {
    follows_cubic(shortcut, left + 1, drive)
    follows_cubic(shortcut, left, drive)
    follows_cubic(shortcut, left - 1, drive)
    cubic_bends_slowly(height, slope, frames, left, before, now, after)
  } else if left == 0 {
    follows_cubic(shortcut, 1, drive)
    mul_nonnegative(slope, frames - 1)
    cancel(before * frames * frames, 3 * height, frames)
  }
}

proof fn arrives_at_slope(whole: Size, start: Int, frames: Int, slope: Int) {
  spec (rate, cube) = (6 * start * (whole - start), whole * whole * whole)

  require 0 < start <= whole and frames > 0 and slope >= 0
  require slope * cube <= one * rate * frames <= (slope + 6) * cube

  spec fall = curve.to_go(whole, whole - start - 1) - curve.to_go(whole, whole - start)
  spec usual = 3 * one / (whole * whole)
  claim -usual - 4 <= fall - slope / frames <= usual + 10

  each_frame = slope / frames
  mul_monotonic(each_frame * frames, slope, cube)
  cancel(each_frame * cube, one * rate, frames)
  cancel(one * rate, (each_frame + 6) * cube, frames)
  if start < whole {
    curve.rounding_is_small(whole, whole - start - 1)
    curve.rounding_is_small(whole, whole - start)
    mul_monotonic(3 * one, (usual + 1) * whole * whole, whole)
  }
}

proof fn leaves_at_slope(height: Int, slope: Int, frames: Int, after: Int) {
  spec cube = frames * frames * frames

  require 0 <= slope <= 2 * height and frames > 0
  require after * cube <= exact(height, slope, frames, frames - 1) <= (after + 4) * cube

  spec own = 3 * height / (frames * frames)
  claim -own - 1 <= height - after - slope / frames <= own + 6

  each_frame = slope / frames
  mul_monotonic(3 * height, (own + 1) * frames * frames, frames)
  mul_monotonic(slope, (each_frame + 1) * frames, frames * frames)
}

proof fn cubic_bends_slowly(
  height: Int,
  slope: Int,
  frames: Int,
  left: Int,
  before: Int,
  now: Int,
  after: Int,
) {
  spec cube = frames * frames * frames

  require 0 <= slope <= 2 * height and 0 < left < frames
  require before * cube <= exact(height, slope, frames, left + 1) <= (before + 4) * cube
  require now * cube <= exact(height, slope, frames, left) <= (now + 4) * cube
  require after * cube <= exact(height, slope, frames, left - 1) <= (after + 4) * cube

  spec (bend, own) = (before - 2 * now + after, 3 * height / (frames * frames))
  claim -2 * own - 10 <= bend <= 2 * own + 10

  // The exact bend is (6 × height - 2 × slope) × frames - (12 × height - 6 × slope) × left.
  mul_nonnegative(2 * height - slope, left)
  mul_monotonic(3 * height, (own + 1) * frames * frames, frames)
}
