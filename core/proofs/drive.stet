// The lemmas behind drive.stet's claims.

part of drive

// A glide is long enough for the pistons' speed, and not a frame longer than it has to be.
proof fn glide_fits_its_time(rig: Rig, rate: FrameRate, limits: Limits, micros: Int, frames: Int) {
  spec (speed, period) = (rig.speed_mm_per_s, rate.seconds * 1_000_000)

  require micros == max(3_000_000, 2_000_000 * rig.travel_mm / speed)
  require (frames - 1) * period < micros * rate.frames <= frames * period
  require limits.travel == rig.travel_mm * 1_000_000
    and speed * period < (limits.step + 1) * rate.frames

  claim 20 * limits.travel <= 11 * frames * limits.step
  claim not is_time_to_level(rig, rate, frames - 1)

  prove frames >= 3
  cancel(micros * speed, frames * (limits.step + 1), rate.frames)
  if micros > 3_000_000 {
    mul_monotonic((frames - 1) * period + 1, micros * rate.frames, speed)
  }
}

pub proof fn glide_is_over_in(rig: Rig, rate: FrameRate, frames: Int) {
  claim if is_time_to_level(rig, rate, frames) { Drive(rig, rate).glide_frames <= frames }
}

pub proof fn evacuation_is_over_in(rig: Rig, rate: FrameRate, frames: Int) {
  claim if is_time_to_evacuate(rig, rate, frames) {
    Drive(rig, rate).longest_evacuation() <= frames
  }

  if is_time_to_evacuate(rig, rate, frames) {
    drive = Drive(rig, rate)
    (top, travel) = (drive.limits.step, drive.limits.travel)
    prove drive.evacuation_frames <= frames
    cancel(151 * travel, 100 * frames * (top + 1), rate.frames)
  }
}

// The drive's own limit on a change of step is gentle for the rig and the frame rate.
pub proof fn max_speedup_is_gentle(rig: Rig, rate: FrameRate, change: Int) {
  require change <= Drive(rig, rate).max_speedup()

  claim is_gentle(rig, rate, change)

  drive = Drive(rig, rate)
  (top, travel) = (drive.limits.step, drive.limits.travel)
  (brake, glide) = (drive.brake_frames, drive.glide_frames)
  (frames, seconds, speed) = (rate.frames, rate.seconds, rig.speed_mm_per_s * 1_000_000)
  braking_in_seconds(
    top / brake,
    3 * top * brake / (glide * glide),
    top,
    brake,
    glide,
    frames,
    seconds,
    speed,
  )
  curve_in_seconds(6 * travel / (glide * glide), travel, top, glide, frames, seconds, speed)
  mul_monotonic(change, drive.max_speedup(), frames * frames)
  mul_monotonic(2 * travel, 3 * (2 * travel / 3 + 1), seconds * seconds)
}

// This and the next turn the parts of `max_speedup` from frames into seconds.
proof fn braking_in_seconds(
  alone: Int,
  with_curve: Int,
  top: Int,
  brake: Int,
  glide: Int,
  frames: Int,
  seconds: Int,
  speed: Int,
) {
  require alone >= 0
    and with_curve >= 0
    and top > 0
    and brake > 0
    and glide > 0
    and frames > 0
    and seconds > 0
  require alone * brake <= top and with_curve * glide * glide <= 3 * top * brake
  require top * frames <= speed * seconds and brake * seconds <= frames <= 5 * brake * seconds
  require 3 * frames <= glide * seconds

  claim 10 * (alone + with_curve) * frames * frames <= 51 * speed * seconds * seconds

  // With the braking's length in these units, the two parts are top / length and top × length / 3.
  length = brake * seconds
  mul_monotonic(alone * brake, top, seconds * frames * frames)
  slower_than_three_seconds(with_curve, 3 * top * brake, glide, frames, seconds)
  mul_monotonic(3 * with_curve * frames * frames, top * brake * seconds * seconds, length)
  mul_nonnegative(5 * length - frames, frames - length)
  cancel(10 * (alone + with_curve) * frames * frames, 51 * top * frames * seconds, length)
}

proof fn curve_in_seconds(
  part: Int,
  travel: Int,
  top: Int,
  glide: Int,
  frames: Int,
  seconds: Int,
  speed: Int,
) {
  require part >= 0 and top > 0 and glide > 0 and frames > 0 and seconds > 0
  require part * glide * glide <= 6 * travel and 20 * travel <= 11 * glide * top
  require top * frames <= speed * seconds and 3 * frames <= glide * seconds

  claim 3 * part * frames * frames <= 2 * travel * seconds * seconds
  claim 10 * part * frames * frames <= 11 * speed * seconds * seconds

  slower_than_three_seconds(part, 6 * travel, glide, frames, seconds)
  cancel(10 * part * glide, 33 * top, glide)
  mul_monotonic(3 * frames, glide * seconds, part * frames)
}

proof fn slower_than_three_seconds(part: Int, whole: Int, glide: Int, frames: Int, seconds: Int) {
  require part >= 0 and frames > 0 and seconds > 0 and part * glide * glide <= whole
  require 3 * frames <= glide * seconds

  claim 9 * part * frames * frames <= whole * seconds * seconds

  mul_monotonic(9 * frames * frames, glide * seconds * glide * seconds, part)
}

// So is its limit for an evacuation, by that measure.
pub proof fn max_evacuation_speedup_is_gentle(rig: Rig, rate: FrameRate, change: Int) {
  require change <= max(Drive(rig, rate).max_speedup(), Drive(rig, rate).max_evacuation_speedup())

  claim is_gentle_for_evacuation(rig, rate, change)

  drive = Drive(rig, rate)
  (top, travel) = (drive.limits.step, drive.limits.travel)
  (brake, least) = (drive.brake_frames, drive.evacuation_frames)
  (frames, seconds, speed) = (rate.frames, rate.seconds, rig.speed_mm_per_s * 1_000_000)
  if change <= drive.max_speedup() {
    max_speedup_is_gentle(rig, rate, change)
    mul_monotonic(
      51 * speed / 10 + min(2 * travel / 3 + 1, 11 * speed / 10),
      56 * speed / 10 + min(6 * travel, 4 * speed),
      seconds * seconds,
    )
  } else {
    with_curve = 3 * top * brake / (least * least)
    evacuation_braking_in_seconds(
      top / brake,
      with_curve,
      top,
      brake,
      least,
      frames,
      seconds,
      speed,
    )
    shortcut_in_seconds(drive.max_shortcut_speedup(), travel, top, least, frames, seconds, speed)
    mul_monotonic(change, drive.max_evacuation_speedup(), frames * frames)
  }
}

proof fn evacuation_braking_in_seconds(
  alone: Int,
  with_curve: Int,
  top: Int,
  brake: Int,
  least: Int,
  frames: Int,
  seconds: Int,
  speed: Int,
) {
  require alone >= 0 and with_curve >= 0 and top > 0 and brake > 0 and frames > 0 and seconds > 0
  require alone * brake <= top and with_curve * least * least <= 3 * top * brake
  require top * frames <= speed * seconds and brake * seconds <= frames <= 5 * brake * seconds
  require frames <= least * seconds

  claim 10 * (alone + with_curve) * frames * frames <= 56 * speed * seconds * seconds

  // With the braking's length in these units, the two parts are top / length and 3 × top × length.
  length = brake * seconds
  mul_monotonic(alone * brake, top, seconds * frames * frames)
  slower_than_a_second(with_curve, 3 * top * brake, least, frames, seconds)
  mul_monotonic(with_curve * frames * frames, 3 * top * brake * seconds * seconds, length)
  mul_nonnegative(5 * length - frames, 5 * frames - 3 * length)
  cancel(10 * (alone + with_curve) * frames * frames, 56 * top * frames * seconds, length)
}

proof fn shortcut_in_seconds(
  part: Int,
  travel: Int,
  top: Int,
  least: Int,
  frames: Int,
  seconds: Int,
  speed: Int,
) {
  require part >= 0 and frames > 0 and seconds > 0
  require part * least * least <= 6 * travel and part * least <= 4 * top
  require top * frames <= speed * seconds and frames <= least * seconds

  claim part * frames * frames <= min(6 * travel, 4 * speed) * seconds * seconds

  slower_than_a_second(part, 6 * travel, least, frames, seconds)
  mul_monotonic(part * least, 4 * top, frames * seconds)
}

proof fn slower_than_a_second(part: Int, whole: Int, least: Int, frames: Int, seconds: Int) {
  require part >= 0 and frames > 0 and seconds > 0 and part * least * least <= whole
  require frames <= least * seconds

  claim part * frames * frames <= whole * seconds * seconds

  mul_monotonic(frames * frames, least * seconds * least * seconds, part)
}

// A share of a safe move is safe. Rounding may add a nanometer to a step, but a seat that's weaker
// by even 1% has far more room than that needs.
pub proof fn shares_safely(drive: Drive, from: Pistons, to: Pistons, percent: Int) {
  require 0 <= percent <= 100 and drive.is_safe_move(from, to)

  claim drive.is_safe_move(from.at_percent(percent), to.at_percent(percent))

  one_shares_safely(drive, from.front, to.front, percent)
  one_shares_safely(drive, from.left, to.left, percent)
  one_shares_safely(drive, from.right, to.right, percent)
}

proof fn one_shares_safely(drive: Drive, from: Int, to: Int, percent: Int) {
  spec (top, height) = (drive.limits.step, part_of(to, percent, 100))
  spec step = height - part_of(from, percent, 100)

  require 0 <= percent <= 100 and -top <= to - from <= top and drive.can_stop(to, to - from)

  claim -top <= step <= top and drive.can_stop(height, step)

  if 0 < percent < 100 {
    // Rounding moves the step by under 2 nm, and 1% of the travel is at least 10,000.
    error = 100 * step - percent * (to - from)
    prove -200 <= error <= 200
    stop = 2 * to + (drive.brake_frames - 1) * (to - from)
    prove -198 * drive.limits.travel <= percent * stop <= 198 * drive.limits.travel
  }
}

// Rounding only takes a piston back toward `first`, and all the moves between two safe ones are
// safe.
proof fn rounds_safely(drive: Drive, from: Int, first: Int, goal: Int, share: Share) {
  spec (top, half_steps) = (drive.limits.step, drive.brake_frames - 1)
  spec to = first + (goal - first) * share / fixed.one

  claim if -top <= first - from <= top
      and drive.can_stop(first, first - from)
      and is_within_at(first - from, goal - from, share, top)
      and is_within_at(
        2 * first + half_steps * (first - from),
        2 * goal + half_steps * (goal - from),
        share,
        2 * drive.limits.travel,
      ) {
    -top <= to - from <= top and drive.can_stop(to, to - from)
  }
}
