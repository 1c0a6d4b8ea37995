// A piston that's on an evacuation's shortcut is under the top speed, and its speed never jumps.

part of glide

// Whether a shortcut is long enough for a piston whose imaginary one is at `braking`.
spec fn has_time_for(drive: Drive, shortcut: Shortcut, braking: Int) -> Bool {
  shortcut.is_for(drive) and is_within(braking, shortcut.max_reach(drive))
}

proof fn shortcut_stays_under_top_speed(
  drive: Drive,
  shortcut: Shortcut,
  braking: Int,
  first_step: Int,
  elapsed: Size,
) {
  require elapsed < drive.glide_frames and has_time_for(drive, shortcut, braking)
  require is_within(first_step, min(drive.limits.step, 2_000_000_000))

  spec step = braking_step(drive, first_step, elapsed + 1)
  claim is_within(
    eased(drive, shortcut, braking + step, elapsed + 1) - eased(drive, shortcut, braking, elapsed),
    drive.limits.step,
  )

  after = shortcut.to_go(elapsed + 1, drive)
  spare = drive.limits.step - size(step)
  brakes_evenly(drive, first_step, elapsed + 1)
  shortcut_fits_spare_speed(drive, shortcut, braking, elapsed, spare)
  product_is_within(step, size(step), after, one)
}

proof fn shortcut_fits_spare_speed(
  drive: Drive,
  shortcut: Shortcut,
  braking: Int,
  elapsed: Size,
  spare: Int,
) {
  require elapsed < drive.glide_frames and has_time_for(drive, shortcut, braking)
  require spare * drive.brake_frames >= drive.limits.step * min(elapsed + 1, drive.brake_frames)

  spec fall = shortcut.to_go(elapsed, drive) - shortcut.to_go(elapsed + 1, drive)
  claim is_within(braking * fall, (spare - 1) * one)

  whole = drive.glide_frames
  usual = max(2 * (to_go(whole, elapsed) - to_go(whole, elapsed + 1)) - 5, 0)
  falls_as_either(shortcut, elapsed, drive)
  if 2 * fall <= usual + 5 {
    curve.falls_slowly(whole, elapsed)
    curve_fits_spare_speed(drive, usual, elapsed + 1, spare)
    product_is_within(braking, drive.limits.travel, 2 * fall, usual + 5)
  } else {
    (height, slope, frames) =
      (shortcut.height(drive), shortcut.first_slope(drive), shortcut.frames())
    earlier = whole - shortcut.start
    slope_is_gentle(shortcut, drive)
    if elapsed + 1 >= drive.brake_frames {
      cancel(drive.limits.step, spare, drive.brake_frames)
      fits_top_speed(drive, size(braking), fall - 1, height, slope, frames)
    } else {
      slope_fits_braking(drive, size(braking), slope, frames, earlier)
      fits_braking(
        drive,
        size(braking),
        fall - 1,
        height,
        slope,
        frames,
        earlier,
        elapsed + 1 - earlier,
      )
      cancel(size(braking) * (fall - 1), (spare - 2) * one, drive.brake_frames)
    }
  }
}

proof fn fits_top_speed(drive: Drive, reach: Int, fall: Int, height: Int, slope: Int, frames: Int) {
  spec (top, whole) = (drive.limits.step, drive.glide_frames)

  require 0 <= reach <= drive.limits.travel and frames > 0 and fall >= 0
  require 3 * reach * height <= 2 * frames * (top - 2) * one
    and 2 * slope * whole <= 3 * one * frames
  require 2 * fall * frames <= max(3 * height, 2 * slope)

  claim reach * fall <= (top - 2) * one

  if 2 * fall * frames <= 3 * height {
    mul_monotonic(2 * fall * frames, 3 * height, reach)
  } else {
    cancel(2 * fall * whole, 3 * one, frames)
    mul_monotonic(20 * reach, 11 * whole * top, fall)
  }
}

// The speed that the `earlier` frames of braking have freed is enough for the slope that they gave
// the S-curve.
proof fn slope_fits_braking(drive: Drive, reach: Int, slope: Int, frames: Int, earlier: Int) {
  spec (top, whole) = (drive.limits.step, drive.glide_frames)

  require 0 <= reach <= drive.limits.travel and drive.brake_frames > 1 and slope >= 0
  require slope * whole * whole <= 6 * one * earlier * frames

  claim reach * slope * drive.brake_frames <= top * one * earlier * frames

  mul_monotonic(20 * reach, 11 * whole * top, slope * whole)
}

// Each of the `later` frames frees more than the shortcut takes up, with 2 nm left for rounding.
proof fn fits_braking(
  drive: Drive,
  reach: Int,
  fall: Int,
  height: Int,
  slope: Int,
  frames: Int,
  earlier: Int,
  later: Int,
) {
  spec (top, brake) = (drive.limits.step, drive.brake_frames)

  require reach >= 0 and 0 < later < brake and frames > 5 * (brake - 1)
  require 3 * reach * height <= 2 * frames * top * one
  require reach * slope * brake <= top * one * earlier * frames
  require fall * frames * frames <= slope * frames + 3 * height * (2 * later - 1)

  claim reach * fall * brake <= (top * (earlier + later) - 2 * brake) * one

  mul_monotonic(
    fall * frames * frames,
    slope * frames + 3 * height * (2 * later - 1),
    reach * brake,
  )
  mul_monotonic(reach * slope * brake, top * one * earlier * frames, frames)
  mul_monotonic(1000 * brake * (2 * later - 1), (500 * later - brake) * frames, top * frames)
}

proof fn shortcut_changes_speed_gently(
  drive: Drive,
  shortcut: Shortcut,
  braking: Int,
  first_step: Int,
  elapsed: Size,
) {
  require drive.glide_frames - shortcut.start <= elapsed < drive.glide_frames
  require has_time_for(drive, shortcut, braking)
  require is_within(first_step, min(drive.limits.step, 2_000_000_000))

  spec step = braking_step(drive, first_step, elapsed)
  spec next_step = braking_step(drive, first_step, elapsed + 1)
  claim is_within(
    eased(drive, shortcut, braking + next_step, elapsed + 1)
      - 2 * eased(drive, shortcut, braking, elapsed)
      + eased(drive, shortcut, braking - step, elapsed - 1),
    drive.max_evacuation_speedup(),
  )

  (before, now, after) = (
    shortcut.to_go(elapsed - 1, drive),
    shortcut.to_go(elapsed, drive),
    shortcut.to_go(elapsed + 1, drive),
  )

  // These are the same three terms as for a switch-off.
  prove (braking + next_step) * after - 2 * braking * now + (braking - step) * before
    == (next_step - step) * after + braking * (before - 2 * now + after) - step * (before - after)

  // The braking.
  brakes_gently(drive, first_step, elapsed)
  product_is_within(next_step - step, drive.limits.step / drive.brake_frames + 4, after, one)

  // The shortcut.
  shortcut_is_gentle(drive, shortcut, braking, elapsed)

  // The two together, over the frames on either side.
  brakes_evenly(drive, first_step, elapsed)
  shortcut_falls_slowly(drive, shortcut, elapsed)

  if elapsed > 0 { shortcut_falls_slowly(drive, shortcut, elapsed - 1) }
  both_are_gentle(drive, drive.evacuation_frames, step, before - after, elapsed)
}

proof fn shortcut_is_gentle(drive: Drive, shortcut: Shortcut, braking: Int, elapsed: Size) {
  require drive.glide_frames - shortcut.start <= elapsed and has_time_for(drive, shortcut, braking)

  spec bend = shortcut.to_go(elapsed - 1, drive)
    - 2 * shortcut.to_go(elapsed, drive)
    + shortcut.to_go(elapsed + 1, drive)
  claim is_within(braking * bend, (drive.max_shortcut_speedup() + 13) * one)

  (height, frames, whole) = (shortcut.height(drive), shortcut.frames(), drive.glide_frames)
  (own, usual) = (3 * height / (frames * frames), 3 * one / (whole * whole))
  bends_as_either(shortcut, elapsed, drive)
  bends_gently(drive, size(braking), height, frames, own)
  bends_gently(drive, size(braking), one, whole, usual)
  product_is_within(braking, size(braking), bend, 2 * max(own, usual) + 12)
}

// An S-curve that's no shorter than an evacuation, and under the top speed, bends gently.
proof fn bends_gently(drive: Drive, reach: Int, height: Int, frames: Int, half_bend: Int) {
  spec (top, travel, least) = (drive.limits.step, drive.limits.travel, drive.evacuation_frames)

  require 0 <= reach <= travel and 0 <= height <= one and least <= frames
  require 0 <= half_bend and half_bend * frames * frames <= 3 * height
  require 3 * reach * height <= 2 * frames * top * one

  claim 2 * reach * half_bend <= (drive.max_shortcut_speedup() + 1) * one

  mul_monotonic(half_bend * frames * frames, 3 * height, reach)
  divided(2 * reach * half_bend, 6 * travel, least * least)
  divided(2 * reach * half_bend, 4 * top, least)
}

// Near the glide's start, a shortcut falls no faster than the quickest S-curve may.
proof fn shortcut_falls_slowly(drive: Drive, shortcut: Shortcut, elapsed: Int) {
  spec (least, whole, frames) = (drive.evacuation_frames, drive.glide_frames, shortcut.frames())

  require shortcut.is_for(drive) and 0 <= elapsed < whole

  spec fall = shortcut.to_go(elapsed, drive) - shortcut.to_go(elapsed + 1, drive)
  claim fall >= -2 and (2 * fall - 5) * least * least <= 6 * (2 * elapsed + 1) * one

  usual = to_go(whole, elapsed) - to_go(whole, elapsed + 1)
  falls_as_either(shortcut, elapsed, drive)
  if 2 < fall <= usual {
    curve.falls_slowly(whole, elapsed)
    mul_monotonic(least * least, whole * whole, 2 * fall - 5)
  } else if fall > 2 {
    (slope, earlier) = (shortcut.first_slope(drive), whole - shortcut.start)
    slope_is_gentle(shortcut, drive)
    mul_monotonic(frames * frames, whole * whole, slope)
    mul_monotonic(shortcut.height(drive), one, 2 * (elapsed - earlier) + 1)
    mul_monotonic(least * least, frames * frames, fall - 1)
  }
}
