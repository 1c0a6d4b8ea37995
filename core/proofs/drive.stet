// The lemmas behind drive.stet's claims.

part of drive

// A step can only run out of room at the end that it's heading for.
proof fn step_with_room(drive: Drive, height: Int, step: Int, room: Int) {
  require -drive.limits.travel <= height <= drive.limits.travel and room >= 0
  require if step > 0 { room == drive.limits.travel - height }
  require if step < 0 { room == drive.limits.travel + height }

  spec longest = 2 * room / (drive.brake_frames + 1)
  claim drive.can_stop(height + step, step) == (-longest <= step <= longest)
}

// The greatest part of `whole` at which the same fraction of `way` is still within `limit`.
proof fn longest_part(way: Int, size: Int, part: Int, whole: Int, limit: Int) {
  require size == max(way, -way) and 0 <= limit < size <= whole and 0 <= part <= whole

  claim (-limit <= part_of(way, part, whole) <= limit) == (part <= ((limit + 1) * whole - 1) / size)
  claim 0 <= ((limit + 1) * whole - 1) / size < whole

  quotient_bound(size * part, whole, limit + 1)
  quotient_bound((limit + 1) * whole - 1, size, part)
}

proof fn glide_fits_its_time(rig: Rig, rate: FrameRate, limits: Limits, micros: Int, frames: Int) {
  spec (speed, period) = (rig.speed_mm_per_s, rate.seconds * 1_000_000)

  require micros == max(3_000_000, 2_000_000 * rig.travel_mm / speed)
  require (frames - 1) * period < micros * rate.frames <= frames * period
  require limits.travel == rig.travel_mm * 1_000_000
    and speed * period < (limits.step + 1) * rate.frames

  claim 20 * limits.travel <= 11 * frames * limits.step
  claim not is_time_to_level(rig, rate, frames - 1)

  prove frames >= 3
  mul_monotonic(micros * rate.frames, frames * period, speed)
  mul_monotonic(speed * period, (limits.step + 1) * rate.frames, frames)
  cancel(micros * speed, frames * (limits.step + 1), rate.frames)
  mul_monotonic(1000, limits.step, frames)
  mul_monotonic(3_000_000, micros, speed)
  if micros > 3_000_000 {
    mul_monotonic((frames - 1) * period + 1, micros * rate.frames, speed)
    mul_monotonic(micros * speed, 2_000_000 * rig.travel_mm, rate.frames)
  }
}

// The drive's own limit on a change of step is gentle for the rig and the frame rate.
pub proof fn max_speedup_is_gentle(rig: Rig, rate: FrameRate, change: Int) {
  require change <= Drive(rig, rate).max_speedup()

  claim is_gentle(rig, rate, change)

  drive = Drive(rig, rate)
  (top, travel) = (drive.limits.step, drive.limits.travel)
  (brake, glide) = (drive.brake_frames, drive.glide_frames)
  (frames, seconds, speed) = (rate.frames, rate.seconds, rig.speed_mm_per_s * 1_000_000)
  prove glide * glide > 0 and top * frames <= speed * seconds and brake * seconds <= frames
  braking_in_seconds(
    top / brake,
    3 * top * brake / (glide * glide),
    top,
    brake,
    glide,
    frames,
    seconds,
    speed,
  )
  curve_in_seconds(6 * travel / (glide * glide), travel, top, glide, frames, seconds, speed)
  mul_monotonic(change, drive.max_speedup(), frames * frames)
  mul_monotonic(2 * travel, 3 * (2 * travel / 3 + 1), seconds * seconds)
}

proof fn braking_in_seconds(
  alone: Int,
  with_curve: Int,
  top: Int,
  brake: Int,
  glide: Int,
  frames: Int,
  seconds: Int,
  speed: Int,
) {
  require alone >= 0
    and with_curve >= 0
    and top > 0
    and brake > 0
    and glide > 0
    and frames > 0
    and seconds > 0
  require alone * brake <= top and with_curve * glide * glide <= 3 * top * brake
  require top * frames <= speed * seconds and brake * seconds <= frames <= 5 * brake * seconds
  require 3 * frames <= glide * seconds

  claim 10 * (alone + with_curve) * frames * frames <= 51 * speed * seconds * seconds

  // With the braking's length in these units, the two parts are top / length and top × length / 3.
  length = brake * seconds
  mul_monotonic(alone * brake, top, seconds * frames * frames)
  slower_than_three_seconds(with_curve, 3 * top * brake, glide, frames, seconds)
  mul_monotonic(3 * with_curve * frames * frames, top * brake * seconds * seconds, length)
  mul_nonnegative(5 * length - frames, frames - length)
  mul_monotonic(frames, 5 * length, frames)
  prove 30 * frames * frames + 10 * length * length <= 153 * length * frames
  mul_monotonic(30 * frames * frames + 10 * length * length, 153 * length * frames, top * seconds)
  cancel(10 * (alone + with_curve) * frames * frames, 51 * top * frames * seconds, length)
  mul_monotonic(top * frames, speed * seconds, seconds)
}

proof fn curve_in_seconds(
  part: Int,
  travel: Int,
  top: Int,
  glide: Int,
  frames: Int,
  seconds: Int,
  speed: Int,
) {
  require part >= 0 and top > 0 and glide > 0 and frames > 0 and seconds > 0
  require part * glide * glide <= 6 * travel and 20 * travel <= 11 * glide * top
  require top * frames <= speed * seconds and 3 * frames <= glide * seconds

  claim 3 * part * frames * frames <= 2 * travel * seconds * seconds
  claim 10 * part * frames * frames <= 11 * speed * seconds * seconds

  slower_than_three_seconds(part, 6 * travel, glide, frames, seconds)
  cancel(10 * part * glide, 33 * top, glide)
  mul_monotonic(3 * frames, glide * seconds, part * frames)
  mul_monotonic(10 * part * glide, 33 * top, frames * seconds)
  mul_monotonic(top * frames, speed * seconds, seconds)
}

proof fn slower_than_three_seconds(part: Int, whole: Int, glide: Int, frames: Int, seconds: Int) {
  require part >= 0 and frames > 0 and seconds > 0 and part * glide * glide <= whole
  require 3 * frames <= glide * seconds

  claim 9 * part * frames * frames <= whole * seconds * seconds

  mul_nonnegative(glide * seconds - 3 * frames, glide * seconds + 3 * frames)
  mul_monotonic(9 * frames * frames, glide * seconds * glide * seconds, part)
  mul_monotonic(part * glide * glide, whole, seconds * seconds)
}
