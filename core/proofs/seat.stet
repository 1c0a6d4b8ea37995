// The lemmas behind seat.stet's claims.

part of seat

// A frame of braking keeps a piston within its limit, and on course to stop there.
proof fn brakes_in_time(
  drive: Drive,
  limit: Int,
  height: Int,
  first_step: Int,
  elapsed: Int,
  speed: Int,
) {
  spec frames = drive.brake_frames

  require 1 <= elapsed < frames and -limit <= height <= limit
  require 0 <= speed and frames * speed <= (frames - elapsed) * fixed.one
  require will_stop(drive, limit, height, first_step, elapsed - 1)

  spec step = first_step * speed / fixed.one
  claim -limit <= height + step <= limit
    and will_stop(drive, limit, height + step, first_step, elapsed)

  left = frames - elapsed
  prove min(first_step * left, 0) <= frames * step <= max(first_step * left, 0)
}
