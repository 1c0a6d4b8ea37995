// The lemmas behind seat.stet's claims.

part of seat

// A frame of braking keeps a piston within its limit, and on course to stop there.
proof fn brakes_in_time(
  drive: Drive,
  limit: Int,
  height: Int,
  first_step: Int,
  elapsed: Int,
  speed: Int,
) {
  spec frames = drive.brake_frames

  require 1 <= elapsed < frames and -limit <= height <= limit
  require 0 <= speed and frames * speed <= (frames - elapsed) * fixed.one
  require will_stop(drive, limit, height, first_step, elapsed - 1)

  spec step = first_step * speed / fixed.one
  claim -limit <= height + step <= limit
    and will_stop(drive, limit, height + step, first_step, elapsed)

  left = frames - elapsed
  prove min(first_step * left, 0) <= frames * step <= max(first_step * left, 0)
}

// Of two seats on the same way back, one that may be in an evacuation is no farther out than one
// that isn't.
pub proof fn is_no_farther_out(seat: Seat, calm: Seat, drive: Drive) {
  require seat.is_sound(drive) and calm.is_sound(drive)
  require seat.has_way_back_of(calm, drive) and not calm.is_in_evacuation()

  claim seat.pose.is_between(level, calm.pose)

  glide = seat.way_back(drive)
  (shortcut, elapsed) = (seat.glide.shortcut, drive.glide_frames - glide.frames_left)
  is_never_behind(drive, shortcut, glide.braking.front, elapsed)
  is_never_behind(drive, shortcut, glide.braking.left, elapsed)
  is_never_behind(drive, shortcut, glide.braking.right, elapsed)
}
