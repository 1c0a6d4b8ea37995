// One seat. Every piston movement is made here, so this is where the limits are kept.

part proofs/seat

import ./film { FrameRate, Motion }
import ./fixed
import ./pistons { Pistons, level, part_of }
import ./rig { Limits, Pose, Rig, Step, WantedPose }

// How long a seat takes to lose the speed that it had when it was switched.
const brake_time = 200ms

// How long a seat takes to return to level, or to join the film. From the default tuning's
// greatest tilt, that's a turn of about 3 degrees a second.
const glide_time = 3s

// What all the seats in a row share.
pub data Drive { limits: Limits, brake_frames: Size, glide_frames: Size }
  where 1 <= brake_frames <= 200 and brake_frames <= glide_frames

pub fn Drive.new(rig: Rig, rate: FrameRate) -> Drive {
  claim never panics
  claim result.limits == rig.limits(rate)

  // Slow pistons get longer, so that a glide stays under their top speed.
  slowest = 2s * rig.travel_mm / rig.speed_mm_per_s
  Drive {
    limits: rig.limits(rate),
    brake_frames: rate.frames_in(brake_time),
    glide_frames: rate.frames_in(max(glide_time, slowest)),
  }
}

// Whether a seat that took `step` to reach `pose` could still stop within its travel. Braking
// evenly covers `brake_frames - 1` half steps.
inline fn Drive.has_room_to_brake(self, pose: Pistons, step: Pistons) -> Bool {
  (half_steps, limit) = (@brake_frames - 1, 2 * @limits.travel)
  -limit <= 2 * pose.front + half_steps * step.front <= limit
    and -limit <= 2 * pose.left + half_steps * step.left <= limit
    and -limit <= 2 * pose.right + half_steps * step.right <= limit
}

// Moves in a straight line toward `goal`, as far as the top speed allows while leaving room to
// brake. A seat may be switched off on any frame, even one on which it's catching up.
fn Drive.chase(self, from: Pose, goal: Pose) -> Pose {
  proved require from.is_within(@limits.travel) and goal.is_within(@limits.travel)

  claim @is_chase(from, goal, result)
  claim result.is_between(from, goal) and @is_safe_move(from, result)

  way = goal.minus(from)
  reach = way.reach()
  front = @longest_step(from.front, way.front, reach)
  left = @longest_step(from.left, way.left, reach)
  right = @longest_step(from.right, way.right, reach)
  distance = min(min(@limits.step, front), min(left, right))
  prove reach == goal.distance_from(from)
  prove every d in 0..=reach { @is_safe_move(from, from.along(goal, d)) == (d <= distance) } by {
    spec to = from.along(goal, d)
    prove to.distance_from(from) == d
    prove @can_stop(to.front, to.front - from.front) == (d <= front)
    prove @can_stop(to.left, to.left - from.left) == (d <= left)
    prove @can_stop(to.right, to.right - from.right) == (d <= right)
  }

  prove @is_safe_move(from, from.along(goal, distance))
  prove @is_safe_move(from, from.along(goal, reach)) == (reach <= distance)
  prove if distance < reach { not @is_safe_move(from, from.along(goal, distance + 1)) }
  from.toward(goal, distance)
}

// One piston has `way` to go from `height`, and the one with the farthest to go has `reach`. This
// is the longest step of that one which leaves this one room to brake.
fn Drive.longest_step(self, height: Int, way: Int, reach: Int) -> Size {
  proved require -@limits.travel <= height <= @limits.travel
  proved require -reach <= way <= reach <= 2 * @limits.travel

  claim result <= reach
  claim every distance in 0..=reach {
    step = part_of(way, distance, reach)
    (distance <= result) == @can_stop(height + step, step)
  }

  room = @limits.travel - if way > 0 { height } else { -height }
  own_step = 2 * room / (@brake_frames + 1)
  prove every distance in 0..=reach {
    step = part_of(way, distance, reach)
    @can_stop(height + step, step) == (-own_step <= step <= own_step)
      and (-own_step <= step <= own_step)
        == (way.abs() <= own_step or distance <= ((own_step + 1) * reach - 1) / way.abs())
  } by {
    step_with_room(self, height, part_of(way, distance, reach), room)
    if way.abs() > own_step { longest_part(way, way.abs(), distance, reach, own_step) }
  }

  if way.abs() <= own_step { reach } else { ((own_step + 1) * reach - 1) / way.abs() }
}

// A change between following the film and resting. An imaginary seat brakes from where this one
// was, and this one crosses from that to its goal along an S-curve. So its speed never jumps,
// however often it's switched.
type Glide { braking: Pose, first_step: Step, frames_left: Size }

pub type Seat {
  pub is_on: Bool = true,
  pub readonly pose: Pose = level,
  pub readonly step: Step = level,
  previous_step: Step = level,
  is_following: Bool = true,
  glide: Glide = Glide { braking: level, first_step: level, frames_left: 0 },
}

pub fn Seat.new() -> Seat { Seat {} }

// This frame's step less the last one's.
inline fn Seat.speedup(self) -> Pistons { @step.minus(@previous_step) }

pub fn Seat.felt(self, rig: Rig, rate: FrameRate) -> Motion {
  proved require @is_within(rig.limits(rate))

  rig.felt(rate, @pose, @speedup())
}

// Moves for one frame: with the film if it's playing and the seat is on, or else back to level.
pub fn Seat.advance(edit self, film_pose: WantedPose?, drive: Drive) {
  proved require @is_sound(drive)

  claim @is_sound(drive)
  claim @pose.is_near(old @pose, drive.limits.step)
  claim @is_on == old @is_on

  // A seat that's playing the film departs from it only by reducing all three pistons together.
  claim if (old self).is_playing() and film_pose is some(wanted) {
    @is_playing() and drive.is_chase(old @pose, wanted.shrunk_to(drive.limits.travel), @pose)
  }

  // One that's off or resting comes a frame nearer to being level, and stays there once it is.
  claim every frames: Size {
    if (not @is_on or film_pose is none) and (old self).can_level_in(frames, drive) {
      @can_level_in(max(frames - 1, 0), drive)
    }
  }

  should_follow = @is_on and film_pose is not none and (@is_following or @can_rejoin(drive))
  if should_follow != @is_following {
    @is_following = should_follow
    @glide = Glide { braking: @pose, first_step: @step, frames_left: drive.glide_frames }
  }

  var goal: WantedPose = level
  if @is_following and film_pose is some(pose) { goal = pose }
  if @glide.frames_left > 0 { goal = @glide.next(goal, drive) }
  next = next_pose(@pose, goal, @is_following, drive)
  @previous_step = @step
  @step = next.minus(@pose)
  @pose = next
}

// Rejoining the film starts the braking over, which makes it longer. So a seat that's braking close
// to the end of its travel carries on until it has twice the room that it would need.
inline fn Seat.can_rejoin(self, drive: Drive) -> Bool {
  drive.has_room_to_brake(@pose, @step.plus(@step))
}

inline fn next_pose(from: Pose, goal: WantedPose, is_following: Bool, drive: Drive) -> Pose {
  // The lookahead has nearly always made the goal fit already.
  step = goal.minus(from)
  if step.fits(drive.limits.step) {
    // Most poses are so far from the ends that they leave room to brake even at top speed.
    clear = drive.limits.travel - drive.limits.step * drive.brake_frames / 2
    if clear >= 0 and goal.fits(clear) { return goal }
    if goal.fits(drive.limits.travel) and drive.has_room_to_brake(goal, step) { return goal }
  }

  // A seat that isn't following the film is braking already.
  within: Pose = goal.shrunk_to(drive.limits.travel)
  if is_following { drive.chase(from, within) } else { from.toward(within, drive.limits.step) }
}

fn Glide.next(edit self, goal: WantedPose, drive: Drive) -> WantedPose {
  require @frames_left > 0
  proved require @is_sound(drive)

  claim @is_sound(drive) and result.is_between(@braking, goal)

  @frames_left -= 1
  elapsed = drive.glide_frames - @frames_left
  if elapsed < drive.brake_frames {
    speed_left = fixed.share_within(drive.brake_frames, drive.brake_frames - elapsed)
    proof brakes_in_time(drive, @braking.front, @first_step.front, elapsed, speed_left)
    proof brakes_in_time(drive, @braking.left, @first_step.left, elapsed, speed_left)
    proof brakes_in_time(drive, @braking.right, @first_step.right, elapsed, speed_left)
    @braking = @braking.plus(@first_step.scaled(speed_left))
  }

  still_to_go = fixed.smoothstep(fixed.share_within(drive.glide_frames, @frames_left))
  goal.plus(@braking.minus(goal).scaled(still_to_go))
}

// Whether a piston that took `step` to reach `height` would stop within its travel, if it lost that
// speed evenly over the braking time.
spec fn Drive.can_stop(self, height: Int, step: Int) -> Bool {
  -2 * @limits.travel <= 2 * height + step * (@brake_frames - 1) <= 2 * @limits.travel
}

// Whether one frame's move is within the top speed, and leaves every piston room to brake.
pub spec fn Drive.is_safe_move(self, from: Pistons, to: Pistons) -> Bool {
  to.is_near(from, @limits.step)
    and @can_stop(to.front, to.front - from.front)
    and @can_stop(to.left, to.left - from.left)
    and @can_stop(to.right, to.right - from.right)
}

// Whether a pose can be played as it is, in the frame after `previous`.
pub spec fn Drive.can_play(self, previous: Pistons, pose: Pistons) -> Bool {
  pose.is_within(@limits.travel) and @is_safe_move(previous, pose)
}

// Whether a move takes all three pistons the same fraction of the way to `goal`, and stops short
// only because another nanometer wouldn't be safe.
pub spec fn Drive.is_chase(self, from: Pistons, goal: Pistons, to: Pistons) -> Bool {
  if @is_safe_move(from, goal) { return to == goal }
  moved = to.distance_from(from)
  moved < goal.distance_from(from)
    and to == from.along(goal, moved)
    and not @is_safe_move(from, from.along(goal, moved + 1))
}

// Whether a piston that's been braking from `first_step` for so many frames will stop within its
// travel. Its steps to come are 1 / `brake_frames` of the first, and each multiple up to `left`.
spec fn Drive.will_stop(self, height: Int, first_step: Int, elapsed: Int) -> Bool {
  opaque

  left = max(@brake_frames - 1 - elapsed, 0)
  limit = 2 * @brake_frames * @limits.travel
  -limit <= 2 * @brake_frames * height + first_step * left * (left + 1) <= limit
}

spec fn Glide.is_sound(self, drive: Drive) -> Bool {
  elapsed = drive.glide_frames - @frames_left
  elapsed >= 0
    and @first_step.is_within(drive.limits.step)
    and @braking.is_within(drive.limits.travel)
    and drive.will_stop(@braking.front, @first_step.front, elapsed)
    and drive.will_stop(@braking.left, @first_step.left, elapsed)
    and drive.will_stop(@braking.right, @first_step.right, elapsed)
}

pub spec fn Seat.is_within(self, limits: Limits) -> Bool {
  @pose.is_within(limits.travel)
    and @step.is_within(limits.step)
    and @previous_step.is_within(limits.step)
}

// What's true of a seat after every frame.
pub spec fn Seat.is_sound(self, drive: Drive) -> Bool {
  @is_within(drive.limits)
    and @glide.is_sound(drive)
    and if @is_following {
      drive.can_stop(@pose.front, @step.front)
        and drive.can_stop(@pose.left, @step.left)
        and drive.can_stop(@pose.right, @step.right)
    }
}

// Whether the seat is on, and has finished joining the film.
pub spec fn Seat.is_playing(self) -> Bool { @is_on and @is_following and @glide.frames_left == 0 }

// Whether this many frames are enough for the glide, and then for whatever the speed limit has left
// undone. With no frames, it means that the seat is level.
pub spec fn Seat.can_level_in(self, frames: Int, drive: Drive) -> Bool {
  if @is_idle() { return true }
  gliding = if @is_following { drive.glide_frames } else { @glide.frames_left }
  distance = (frames - gliding) * drive.limits.step
  frames >= gliding
    and @pose.is_within(drive.limits.travel)
    and if gliding > 0 { drive.limits.travel <= distance } else { @pose.is_within(distance) }
}

// Whether the seat is level, with no speed left to lose.
pub spec fn Seat.is_idle(self) -> Bool {
  @pose == level
    and if @is_following {
      @step == level
    } else {
      @glide.braking == level and @glide.first_step == level
    }
}

pub spec fn Seat.is_leveling_from(self, before: Seat, drive: Drive) -> Bool {
  @is_on == before.is_on and every frames: Size {
    if not @is_on and before.can_level_in(frames, drive) {
      @can_level_in(max(frames - 1, 0), drive)
    }
  }
}
