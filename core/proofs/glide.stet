// One piston's way back to level: it's under the top speed, and its speed never jumps.

part of glide

// The imaginary seat's step, once it has been braking from `first_step` for `elapsed` frames.
spec fn braking_step(drive: Drive, first_step: Int, elapsed: Size) -> Int {
  opaque

  claim if first_step == 0 { result == 0 }

  if elapsed >= drive.brake_frames { return 0 }
  first_step * fixed.share_within(drive.brake_frames, drive.brake_frames - elapsed) / one
}

// The real seat's height when the imaginary one is at `braking`.
spec fn eased(drive: Drive, shortcut: Shortcut?, braking: Int, elapsed: Int) -> Int {
  opaque

  claim if braking == 0 { result == 0 }
  claim if shortcut is some(taken) and elapsed >= drive.glide_frames - taken.end { result == 0 }

  if shortcut is some(taken) { return braking * taken.to_go(elapsed, drive) / one }
  braking * to_go(drive.glide_frames, elapsed) / one
}

// Whether a piston took `step` to reach `height` by following its glide exactly.
spec fn is_on_course(
  drive: Drive,
  shortcut: Shortcut?,
  height: Int,
  step: Int,
  braking: Int,
  first_step: Int,
  elapsed: Size,
) -> Bool {
  height == eased(drive, shortcut, braking, elapsed)
    and height - step
      == eased(drive, shortcut, braking - braking_step(drive, first_step, elapsed), elapsed - 1)
}

// A frame of braking keeps a piston within its limit, and on course to stop there.
proof fn brakes_in_time(
  drive: Drive,
  limit: Int,
  height: Int,
  first_step: Int,
  elapsed: Int,
  speed: Int,
) {
  spec frames = drive.brake_frames

  require 1 <= elapsed < frames and -limit <= height <= limit
  require 0 <= speed and frames * speed <= (frames - elapsed) * one
  require will_stop(drive, limit, height, first_step, elapsed - 1)

  spec step = first_step * speed / one
  claim -limit <= height + step <= limit
    and will_stop(drive, limit, height + step, first_step, elapsed)

  left = frames - elapsed
  prove min(first_step * left, 0) <= frames * step <= max(first_step * left, 0)
}

// A shortcut changes nothing up to the frame where it starts.
proof fn joins_shortcut(drive: Drive, shortcut: Shortcut, braking: Int, first_step: Int) {
  require shortcut.start <= drive.glide_frames

  spec elapsed = drive.glide_frames - shortcut.start
  spec earlier = braking - braking_step(drive, first_step, elapsed)
  claim eased(drive, shortcut, braking, elapsed) == eased(drive, none, braking, elapsed)
  claim eased(drive, shortcut, earlier, elapsed - 1) == eased(drive, none, earlier, elapsed - 1)
}

// Nor does it ever leave a piston farther from level, or on the other side of it.
pub proof fn shortcut_is_never_behind(glide: Glide, shortcut: Shortcut?, drive: Drive) {
  spec elapsed = drive.glide_frames - glide.frames_left
  claim is_never_behind(drive, shortcut, glide.braking.front, elapsed)
  claim is_never_behind(drive, shortcut, glide.braking.left, elapsed)
  claim is_never_behind(drive, shortcut, glide.braking.right, elapsed)
}

spec fn is_never_behind(drive: Drive, shortcut: Shortcut?, braking: Int, elapsed: Int) -> Bool {
  usual = eased(drive, none, braking, elapsed)
  min(usual, 0) <= eased(drive, shortcut, braking, elapsed) <= max(usual, 0)
    and if elapsed == 0 { usual == braking }
}

// A piston that's on course can take its next step: it's under the top speed, and close to the
// last.
proof fn glides_on(
  drive: Drive,
  shortcut: Shortcut?,
  height: Int,
  step: Int,
  braking: Int,
  first_step: Int,
  elapsed: Size,
) {
  require elapsed < drive.glide_frames and is_within(braking, drive.limits.travel)
  require is_within(first_step, min(drive.limits.step, 2_000_000_000))
  require is_on_course(drive, shortcut, height, step, braking, first_step, elapsed)
  require if shortcut is some(taken) {
    drive.glide_frames - taken.start <= elapsed and has_time_for(drive, taken, braking)
  }

  spec next =
    eased(drive, shortcut, braking + braking_step(drive, first_step, elapsed + 1), elapsed + 1)
  claim is_within(next - height, drive.limits.step)
  claim is_within(
    next - height - step,
    if shortcut is none { drive.max_speedup() } else { drive.max_evacuation_speedup() },
  )
  claim if elapsed + 1 == drive.glide_frames {
    next == 0 and is_within(height, drive.max_speedup())
  }

  if shortcut is some(taken) {
    shortcut_stays_under_top_speed(drive, taken, braking, first_step, elapsed)
    shortcut_changes_speed_gently(drive, taken, braking, first_step, elapsed)
  } else {
    stays_under_top_speed(drive, braking, first_step, elapsed)
    changes_speed_gently(drive, braking, first_step, elapsed)
    if elapsed + 1 == drive.glide_frames { arrives_gently(drive, braking) }
  }
}

spec fn is_within(value: Int, limit: Int) -> Bool { -limit <= value <= limit }

spec fn size(value: Int) -> Int { max(value, -value) }

proof fn product_is_within(a: Int, a_limit: Int, b: Int, b_limit: Int) {
  require is_within(a, a_limit) and is_within(b, b_limit)

  claim is_within(a * b, a_limit * b_limit)
}

// The braking step falls in a straight line, from the first step to nothing.
proof fn brakes_evenly(drive: Drive, first_step: Int, elapsed: Size) {
  require is_within(first_step, min(drive.limits.step, 2_000_000_000))
    and elapsed <= drive.glide_frames

  spec (frames, step) = (drive.brake_frames, braking_step(drive, first_step, elapsed))
  spec ideal = first_step * max(frames - elapsed, 0)
  claim size(step) <= size(first_step)
  claim size(step) * frames <= drive.limits.step * max(frames - elapsed, 0)
  claim if first_step >= 0 {
    ideal - 3 * frames < step * frames <= ideal
  } else {
    ideal <= step * frames < ideal + 3 * frames
  }

  if elapsed < frames {
    share = fixed.share_within(frames, frames - elapsed)
    prove size(step) == size(first_step) * share / one
    scaled_closely(size(first_step), share, frames - elapsed, frames)
    mul_monotonic(size(first_step), drive.limits.step, frames - elapsed)
  }
}

proof fn scaled_closely(value: Int, share: Int, part: Int, whole: Int) {
  require 0 <= value <= 2 * one and share >= 0 and whole > 0
  require whole * share <= part * one < whole * (share + 1)

  claim value * part - 3 * whole < value * share / one * whole <= value * part

  mul_monotonic(whole * share, part * one, value)
}

proof fn stays_under_top_speed(drive: Drive, braking: Int, first_step: Int, elapsed: Size) {
  require elapsed < drive.glide_frames and is_within(braking, drive.limits.travel)
  require is_within(first_step, min(drive.limits.step, 2_000_000_000))

  spec step = braking_step(drive, first_step, elapsed + 1)
  claim is_within(
    eased(drive, none, braking + step, elapsed + 1) - eased(drive, none, braking, elapsed),
    drive.limits.step,
  )

  after = to_go(drive.glide_frames, elapsed + 1)
  fall = to_go(drive.glide_frames, elapsed) - after
  curve.falls_slowly(drive.glide_frames, elapsed)
  brakes_evenly(drive, first_step, elapsed + 1)
  curve_fits_spare_speed(drive, max(2 * fall - 5, 0), elapsed + 1, drive.limits.step - size(step))
  product_is_within(step, size(step), after, one)
  product_is_within(braking, drive.limits.travel, 2 * fall, max(2 * fall - 5, 0) + 5)
}

// The braking frees speed faster than the S-curve takes it up, with some left over for rounding.
proof fn curve_fits_spare_speed(drive: Drive, twice_fall: Int, elapsed: Int, spare: Int) {
  spec (frames, travel, top) = (drive.glide_frames, drive.limits.travel, drive.limits.step)

  require elapsed > 0 and 0 <= twice_fall and twice_fall * frames <= 3 * one
  require twice_fall * frames * frames <= 12 * elapsed * one
  require spare * drive.brake_frames >= top * min(elapsed, drive.brake_frames)

  claim travel * twice_fall <= (2 * spare - 7) * one

  mul_monotonic(20 * travel, 11 * frames * top, twice_fall)
  if elapsed >= drive.brake_frames {
    cancel(top, spare, drive.brake_frames)
  } else {
    ratio = if drive.brake_frames > 100 { 14 } else { 7 }
    cancel(ratio * twice_fall * frames * top, 12 * one * spare, frames)
  }
}

proof fn changes_speed_gently(drive: Drive, braking: Int, first_step: Int, elapsed: Size) {
  require elapsed < drive.glide_frames and is_within(braking, drive.limits.travel)
  require is_within(first_step, min(drive.limits.step, 2_000_000_000))

  spec step = braking_step(drive, first_step, elapsed)
  spec next_step = braking_step(drive, first_step, elapsed + 1)
  claim is_within(
    eased(drive, none, braking + next_step, elapsed + 1)
      - 2 * eased(drive, none, braking, elapsed)
      + eased(drive, none, braking - step, elapsed - 1),
    drive.max_speedup(),
  )

  (frames, travel, top) = (drive.glide_frames, drive.limits.travel, drive.limits.step)
  (before, now, after) =
    (to_go(frames, elapsed - 1), to_go(frames, elapsed), to_go(frames, elapsed + 1))
  curve.bends_slowly(frames, elapsed)

  // Apart from rounding, the change in speed is the sum of three terms.
  prove (braking + next_step) * after - 2 * braking * now + (braking - step) * before
    == (next_step - step) * after + braking * (before - 2 * now + after) - step * (before - after)

  // The braking.
  brakes_gently(drive, first_step, elapsed)
  product_is_within(next_step - step, top / drive.brake_frames + 4, after, one)

  // The S-curve.
  bend = before - 2 * now + after
  curve_is_gentle(travel, frames * frames, braking, bend)

  // The two together.
  brakes_evenly(drive, first_step, elapsed)
  both_are_gentle(drive, frames, step, before - after, elapsed)
}

proof fn brakes_gently(drive: Drive, first_step: Int, elapsed: Size) {
  require is_within(first_step, min(drive.limits.step, 2_000_000_000))
    and elapsed < drive.glide_frames

  spec change =
    braking_step(drive, first_step, elapsed + 1) - braking_step(drive, first_step, elapsed)
  claim is_within(change, drive.limits.step / drive.brake_frames + 4)

  brakes_evenly(drive, first_step, elapsed)
  brakes_evenly(drive, first_step, elapsed + 1)
  prove (size(change) - 3) * drive.brake_frames <= drive.limits.step
}

// A bound that holds when multiplied by `divisor` also holds of the quotient, rounded up.
proof fn divided(value: Int, limit: Int, divisor: Int) {
  require divisor > 0 and limit >= 0 and value * divisor <= limit * one

  claim value <= (limit / divisor + 1) * one
}

proof fn curve_is_gentle(travel: Int, squared: Int, braking: Int, bend: Int) {
  require is_within(braking, travel) and travel <= one and squared > 0
  require (bend - 5) * squared <= 6 * one and (-bend - 5) * squared <= 6 * one

  claim is_within(braking * bend, (6 * travel / squared + 6) * one)

  mul_monotonic((size(bend) - 5) * squared, 6 * one, travel)
}

proof fn both_are_gentle(drive: Drive, curve_frames: Int, step: Int, fall: Int, elapsed: Size) {
  spec (frames, top) = (drive.brake_frames, drive.limits.step)
  spec squared = curve_frames * curve_frames

  require curve_frames > 0
  require size(step) <= 2_000_000_000 and size(step) * frames <= top * max(frames - elapsed, 0)
  require fall >= -4 and (fall - 5) * squared <= max(12 * elapsed, 3) * one

  claim is_within(step * fall, (3 * top * frames / squared + 11) * one)

  (left, rise, excess) = (max(frames - elapsed, 0), max(12 * elapsed, 3), max(fall - 5, 0))
  prove (frames - 2 * elapsed) * (frames - 2 * elapsed) >= 0
  mul_monotonic(size(step) * frames, top * left, rise)
  mul_monotonic(left * rise, 3 * frames * frames, top)
  divided(size(step) * excess, 3 * top * frames, squared)
}

proof fn arrives_gently(drive: Drive, braking: Int) {
  require is_within(braking, drive.limits.travel)

  claim is_within(eased(drive, none, braking, drive.glide_frames - 1), drive.max_speedup())

  frames = drive.glide_frames
  curve.ends_flat(frames)
  curve_is_gentle(drive.limits.travel, frames * frames, braking, to_go(frames, frames - 1))
}
