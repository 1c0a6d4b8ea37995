// The lemmas behind drive.stet's claims.

part of drive

// A step can only run out of room at the end that it's heading for.
proof fn step_with_room(drive: Drive, height: Int, step: Int, room: Int) {
  require -drive.limits.travel <= height <= drive.limits.travel and room >= 0
  require if step > 0 { room == drive.limits.travel - height }
  require if step < 0 { room == drive.limits.travel + height }

  spec longest = 2 * room / (drive.brake_frames + 1)
  claim drive.can_stop(height + step, step) == (-longest <= step <= longest)
}

// The greatest part of `whole` at which the same fraction of `way` is still within `limit`.
proof fn longest_part(way: Int, size: Int, part: Int, whole: Int, limit: Int) {
  require size == max(way, -way) and 0 <= limit < size <= whole and 0 <= part <= whole

  claim (-limit <= part_of(way, part, whole) <= limit) == (part <= ((limit + 1) * whole - 1) / size)
  claim 0 <= ((limit + 1) * whole - 1) / size < whole

  quotient_bound(size * part, whole, limit + 1)
  quotient_bound((limit + 1) * whole - 1, size, part)
}
