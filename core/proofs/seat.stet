// The lemmas behind seat.stet's claims.

part of seat

// A step can only run out of room at the end that it's heading for.
proof fn step_with_room(drive: Drive, height: Int, step: Int, room: Int) {
  require -drive.limits.travel <= height <= drive.limits.travel and room >= 0
  require if step > 0 { room == drive.limits.travel - height }
  require if step < 0 { room == drive.limits.travel + height }

  spec longest = 2 * room / (drive.brake_frames + 1)
  claim drive.can_stop(height + step, step) == (-longest <= step <= longest)
}

// The greatest part of `whole` at which the same fraction of `way` is still within `limit`.
proof fn longest_part(way: Int, size: Int, part: Int, whole: Int, limit: Int) {
  require size == max(way, -way) and 0 <= limit < size <= whole and 0 <= part <= whole

  claim (-limit <= part_of(way, part, whole) <= limit) == (part <= ((limit + 1) * whole - 1) / size)
  claim 0 <= ((limit + 1) * whole - 1) / size < whole

  quotient_bound(size * part, whole, limit + 1)
  quotient_bound((limit + 1) * whole - 1, size, part)
}

// A frame of braking keeps a piston within its travel, and on course to stop there.
proof fn brakes_in_time(drive: Drive, height: Int, first_step: Int, elapsed: Int, speed: Int) {
  spec (frames, travel) = (drive.brake_frames, drive.limits.travel)

  require 1 <= elapsed < frames and -travel <= height <= travel
  require 0 <= speed and frames * speed <= (frames - elapsed) * fixed.one
  require drive.will_stop(height, first_step, elapsed - 1)

  spec step = first_step * speed / fixed.one
  claim -travel <= height + step <= travel and drive.will_stop(height + step, first_step, elapsed)

  left = frames - elapsed
  prove min(first_step * left, 0) <= frames * step <= max(first_step * left, 0)
  prove if first_step >= 0 {
    first_step * left * (left - 1) >= 0
  } else {
    first_step * left * (left - 1) <= 0
  }
}
