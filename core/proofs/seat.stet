// The lemmas behind seat.stet's claims.

part of seat

// A frame of braking keeps a piston within its travel, and on course to stop there.
proof fn brakes_in_time(drive: Drive, height: Int, first_step: Int, elapsed: Int, speed: Int) {
  spec (frames, travel) = (drive.brake_frames, drive.limits.travel)

  require 1 <= elapsed < frames and -travel <= height <= travel
  require 0 <= speed and frames * speed <= (frames - elapsed) * fixed.one
  require will_stop(drive, height, first_step, elapsed - 1)

  spec step = first_step * speed / fixed.one
  claim -travel <= height + step <= travel and will_stop(drive, height + step, first_step, elapsed)

  left = frames - elapsed
  prove min(first_step * left, 0) <= frames * step <= max(first_step * left, 0)
}
