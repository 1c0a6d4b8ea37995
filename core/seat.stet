// One seat. Every piston movement is made here, so this is where the limits are kept.

import ./film { FrameRate, Motion }
import ./fixed
import ./pistons { Pistons, level }
import ./rig { Limits, Rig }

// How long a seat takes to lose the speed that it had when it was switched.
const brake_time = 200ms

// How long a seat takes to return to level, or to join the film. From the default tuning's
// greatest tilt, that's a turn of about 3 degrees a second.
const glide_time = 3s

// What all the seats in a row share.
pub data Drive { limits: Limits, brake_frames: Size, glide_frames: Size }
  where 1 <= brake_frames <= glide_frames

pub fn Drive.new(rig: Rig, rate: FrameRate) -> Drive {
  claim result.limits == rig.limits(rate)

  // Slow pistons get longer, so that a glide stays under their top speed.
  slowest = 2s * rig.travel_mm / rig.speed_mm_per_s
  Drive {
    limits: rig.limits(rate),
    brake_frames: rate.frames_in(brake_time),
    glide_frames: rate.frames_in(max(glide_time, slowest)),
  }
}

// Where a seat would come to rest if it began to brake after taking `step` to reach `pose`.
internal fn Drive.stopping_point(self, pose: Pistons, step: Pistons) -> Pistons {
  frames = @brake_frames - 1
  Pistons {
    front: pose.front + step.front * frames / 2,
    left: pose.left + step.left * frames / 2,
    right: pose.right + step.right * frames / 2,
  }
}

// Whether a seat that took `step` to reach `pose` could still stop within its travel.
inline fn Drive.has_room_to_brake(self, pose: Pistons, step: Pistons) -> Bool {
  @stopping_point(pose, step).fits(@limits.travel)
}

// Moves in a straight line toward `goal`, as far as the top speed allows while leaving room to
// brake. A seat may be switched off on any frame, even one on which it's catching up.
internal fn Drive.chase(self, from: Pistons, goal: Pistons) -> Pistons {
  way = goal.minus(from)
  reach = way.reach()
  front = @longest_step(from.front, way.front, reach)
  left = @longest_step(from.left, way.left, reach)
  right = @longest_step(from.right, way.right, reach)
  from.toward(goal, min(min(@limits.step, front), min(left, right)))
}

// One piston has `way` to go from `height`, and the one with the farthest to go has `reach`. This
// is the longest step of that one which leaves this one room to brake.
fn Drive.longest_step(self, height: Int, way: Int, reach: Int) -> Size {
  room = @limits.travel - if way > 0 { height } else { -height }
  own_step = (2 * room + 1) / (@brake_frames + 1)
  if way.abs() <= own_step { reach } else { ((own_step + 1) * reach - 1) / way.abs() }
}

// A change between following the film and resting. An imaginary seat brakes from where this one
// was, and this one crosses from that to its goal along an S-curve. So its speed never jumps,
// however often it's switched.
type Glide { braking: Pistons, first_step: Pistons, frames_left: Size }

pub type Seat {
  pub is_on: Bool = true,
  pub readonly pose: Pistons = level,
  pub readonly step: Pistons = level,
  previous_step: Pistons = level,
  is_following: Bool = true,
  glide: Glide = Glide { braking: level, first_step: level, frames_left: 0 },
}

pub fn Seat.new() -> Seat { Seat {} }

// This frame's step less the last one's.
fn Seat.speedup(self) -> Pistons { @step.minus(@previous_step) }

pub fn Seat.felt(self, rig: Rig, rate: FrameRate) -> Motion { rig.felt(rate, @pose, @speedup()) }

// Moves for one frame: with the film if it's playing and the seat is on, or else back to level.
pub fn Seat.advance(edit self, film_pose: Pistons?, drive: Drive) {
  claim if (old @pose).is_within(drive.limits.travel) { @pose.is_within(drive.limits.travel) }
  claim @pose.is_near(old @pose, drive.limits.step)
  claim @is_on == old @is_on

  // A seat that's playing the film departs from it only by reducing all three pistons together.
  claim if (old self).is_playing() and film_pose is some(wanted) {
    @is_playing() and @pose == drive.chase(old @pose, wanted.shrunk_to(drive.limits.travel))
  }

  // One that's off or resting comes a frame nearer to being level, and stays there once it is.
  claim every frames: Size {
    if (not @is_on or film_pose is none) and (old self).can_level_in(frames, drive) {
      @can_level_in(max(frames - 1, 0), drive)
    }
  }

  should_follow = @is_on and film_pose is not none and (@is_following or @can_rejoin(drive))
  if should_follow != @is_following {
    @is_following = should_follow
    @glide = Glide { braking: @pose, first_step: @step, frames_left: drive.glide_frames }
  }

  var goal = level
  if @is_following and film_pose is some(pose) { goal = pose }
  if @glide.frames_left > 0 { goal = @glide.next(goal, drive) }
  @previous_step = @step
  @step = allowed_step(@pose, goal, @is_following, drive)
  @pose = @pose.plus(@step)
}

// Rejoining the film starts the braking over, which makes it longer. So a seat that's braking close
// to the end of its travel carries on until it has twice the room that it would need.
fn Seat.can_rejoin(self, drive: Drive) -> Bool { drive.has_room_to_brake(@pose, @step.plus(@step)) }

inline fn allowed_step(from: Pistons, goal: Pistons, is_following: Bool, drive: Drive) -> Pistons {
  // The lookahead has nearly always made the goal fit already.
  step = goal.minus(from)
  if step.fits(drive.limits.step) and drive.has_room_to_brake(goal, step) { return step }

  // A seat that isn't following the film is braking already.
  within = goal.shrunk_to(drive.limits.travel)
  next = if is_following {
    drive.chase(from, within)
  } else {
    from.toward(within, drive.limits.step)
  }

  next.minus(from)
}

fn Glide.next(edit self, goal: Pistons, drive: Drive) -> Pistons {
  require @frames_left > 0

  @frames_left -= 1
  elapsed = drive.glide_frames - @frames_left
  if elapsed < drive.brake_frames {
    speed_left = fixed.share_within(drive.brake_frames, drive.brake_frames - elapsed)
    @braking = @braking.plus(@first_step.scaled(speed_left))
  }

  still_to_go = fixed.smoothstep(fixed.share_within(drive.glide_frames, @frames_left))
  goal.plus(@braking.minus(goal).scaled(still_to_go))
}

// Whether the seat is on, and has finished joining the film.
pub spec fn Seat.is_playing(self) -> Bool { @is_on and @is_following and @glide.frames_left == 0 }

// Whether this many frames are enough for the glide, and then for whatever the speed limit has left
// undone. With no frames, it means that the seat is level.
pub spec fn Seat.can_level_in(self, frames: Int, drive: Drive) -> Bool {
  if @is_idle() { return true }
  gliding = if @is_following { drive.glide_frames } else { @glide.frames_left }
  distance = (frames - gliding) * drive.limits.step
  frames >= gliding
    and @pose.is_within(drive.limits.travel)
    and if gliding > 0 { drive.limits.travel <= distance } else { @pose.is_within(distance) }
}

pub spec fn Seat.glide_frames_left(self) -> Int { @glide.frames_left }

// Whether the seat is level, with no speed left to lose.
pub spec fn Seat.is_idle(self) -> Bool {
  @pose == level
    and if @is_following {
      @step == level
    } else {
      @glide.braking == level and @glide.first_step == level
    }
}

pub spec fn Seat.is_leveling_from(self, before: Seat, drive: Drive) -> Bool {
  @is_on == before.is_on and every frames: Size {
    if not @is_on and before.can_level_in(frames, drive) {
      @can_level_in(max(frames - 1, 0), drive)
    }
  }
}
