// A glide takes a seat smoothly from where it is to a goal: to level when it leaves the film, or to
// the film's own pose when it fades in.
//
// An imaginary seat brakes from where the real one was, and the real one crosses from that to its
// goal along an S-curve. So its speed never jumps, however often a new glide starts. An evacuation
// gives a glide to level a shortcut, which ends the curve sooner and leaves the braking as it is.

part proofs/glide, proofs/evacuation

import ./drive { Drive, GlideFrames }
import ./fixed { Share, one }
import ./pistons { Pistons, level }
import ./proofs/curve { cancel, to_go }
import ./rig { Pose, Step }
import ./shortcut { Shortcut, bends_as_either, falls_as_either, slope_is_gentle }

pub type Glide {
  // Where the imaginary seat is, and the step that it's braking from.
  braking: Pose,
  first_step: Step,
  pub readonly frames_left: GlideFrames,
  pub readonly shortcut: Shortcut? = none,
}

// A new glide starts from exactly where the seat is, at the speed that it has.
pub inline fn Glide.new(pose: Pose, step: Step, drive: Drive) -> Glide {
  claim result.has_led_to(pose, step, drive)
  claim if pose.is_within(drive.limits.travel)
      and step.is_within(drive.limits.step)
      and drive.can_brake(pose, step) {
    result.is_sound(drive)
  }

  Glide { braking: pose, first_step: step, frames_left: drive.glide_frames }
}

// The last so many frames of a glide that started level and still.
pub inline fn Glide.from_level(frames_left: GlideFrames) -> Glide {
  claim every drive: Drive {
    if frames_left <= drive.glide_frames { result.is_sound(drive) }
  }

  Glide { braking: level, first_step: level, frames_left }
}

// Stops the imaginary seat where it is, when something else is to brake the real one.
pub inline fn Glide.stop_braking(edit self) { @first_step = level }

// Lets a frame pass, and returns where it takes the seat. Once the glide is over, that's `goal`.
pub inline fn Glide.next(edit self, goal: Pose, drive: Drive) -> Pose {
  proved require @is_sound(drive) and (@shortcut is none or goal == level)

  if @frames_left > 0 { @advance(goal, drive) } else { goal }
}

fn Glide.advance(edit self, goal: Pose, drive: Drive) -> Pose {
  require @frames_left > 0
  proved require @is_sound(drive) and (@shortcut is none or goal == level)

  claim @is_sound(drive) and result.is_between(@braking, goal)
  claim @frames_left == old @frames_left - 1 and @first_step == old @first_step
  claim @shortcut == old @shortcut
  claim @has_braked_since(old self, drive)
  claim if goal == level { @is_at(result, drive) }

  @frames_left -= 1
  elapsed = drive.glide_frames - @frames_left
  if elapsed < drive.brake_frames {
    speed_left = fixed.share_within(drive.brake_frames, drive.brake_frames - elapsed)
    spec limit = @max_reach(drive)
    proof brakes_in_time(drive, limit, @braking.front, @first_step.front, elapsed, speed_left)
    proof brakes_in_time(drive, limit, @braking.left, @first_step.left, elapsed, speed_left)
    proof brakes_in_time(drive, limit, @braking.right, @first_step.right, elapsed, speed_left)
    @braking = @braking.plus(@first_step.scaled(speed_left))
  }

  if @shortcut is some(shortcut) {
    return @braking.scaled(shortcut.still_to_go(@frames_left, drive))
  }

  @blend(goal, drive)
}

// The point that the S-curve has reached, between the imaginary seat and `goal`.
pub inline fn Glide.blend(self, goal: Pose, drive: Drive, frames_ago: u8 = 0) -> Pose {
  if @frames_left == 0 { return goal }
  goal.plus(@braking.minus(goal).scaled(drive.still_to_go(@frames_left + frames_ago)))
}

// How much of the S-curve is behind it.
pub inline fn Glide.done(self, drive: Drive) -> Share { one - drive.still_to_go(@frames_left) }

// The next frame of a glide to level, for a seat that it has brought to `pose` by `step`. That's
// always within the limits, so nothing has to cut it short, and the seat's speed doesn't jump.
pub inline fn Glide.next_to_level(edit self, pose: Pose, step: Step, drive: Drive) -> Pose {
  proved require @is_sound(drive) and @has_led_to(pose, step, drive)
  proved require pose.is_within(drive.limits.travel)

  spec next_step = result.minus(pose)
  claim @is_sound(drive) and @is_after(old self, drive) and @shortcut == old @shortcut
  claim result.is_within(drive.limits.travel) and next_step.is_within(drive.limits.step)
  claim @has_led_to(result, next_step, drive)
  claim next_step.is_near(
    step,
    if @shortcut is none {
      drive.max_speedup()
    } else {
      max(drive.max_speedup(), drive.max_evacuation_speedup())
    },
  )

  proof if @frames_left > 0 {
    elapsed = drive.glide_frames - @frames_left
    glides_on(drive, @shortcut, pose.front, step.front, @braking.front, @first_step.front, elapsed)
    glides_on(drive, @shortcut, pose.left, step.left, @braking.left, @first_step.left, elapsed)
    glides_on(drive, @shortcut, pose.right, step.right, @braking.right, @first_step.right, elapsed)
  }

  @next(level, drive)
}

// Has a glide to level take an evacuation's shortcut, unless it has one, or none is any quicker.
pub inline fn Glide.take_shortcut(edit self, drive: Drive) {
  proved require @is_sound(drive)

  if @shortcut is not none { return }
  @find_shortcut(drive)
  proof if @shortcut is some(shortcut) {
    joins_shortcut(drive, shortcut, @braking.front, @first_step.front)
    joins_shortcut(drive, shortcut, @braking.left, @first_step.left)
    joins_shortcut(drive, shortcut, @braking.right, @first_step.right)
  }
}

fn Glide.find_shortcut(edit self, drive: Drive) {
  proved require @is_sound(drive) and @shortcut is none

  claim @is_sound(drive) and self == Glide { ..old self, shortcut: @shortcut }
  claim @frames_to_level() <= drive.longest_evacuation()
  claim if @shortcut is some(shortcut) { shortcut.start == @frames_left }

  elapsed = drive.glide_frames - @frames_left
  front = farthest(drive, @braking.front, @first_step.front, elapsed)
  left = farthest(drive, @braking.left, @first_step.left, elapsed)
  right = farthest(drive, @braking.right, @first_step.right, elapsed)
  @shortcut = Shortcut.at(@frames_left, max(front, max(left, right)), drive)
}

// The farthest from level that a braking piston will be, from now until it has stopped.
fn farthest(drive: Drive, height: Int, first_step: Int, elapsed: Size) -> Size {
  proved require -(1 << 30) <= height <= 1 << 30 and -(1 << 31) <= first_step <= 1 << 31

  claim every limit: Int {
    (result <= limit)
      == (-limit <= height <= limit and will_stop(drive, limit, height, first_step, elapsed))
  }

  (left, parts) = (max(drive.brake_frames - 1 - elapsed, 0), 2 * drive.brake_frames)
  max(height.abs(), (parts * height + first_step * left * (left + 1)).abs().ceil_div(parts))
}

// The claims about a glide are written in these terms, which are never compiled.

pub spec fn Glide.is_sound(self, drive: Drive) -> Bool {
  (elapsed, limit) = (drive.glide_frames - @frames_left, @max_reach(drive))
  elapsed >= 0
    and (if @shortcut is some(shortcut) {
      shortcut.is_for(drive) and @frames_left <= shortcut.start
    })
    and @first_step.is_within(drive.limits.step)
    and @braking.is_within(limit)
    and will_stop(drive, limit, @braking.front, @first_step.front, elapsed)
    and will_stop(drive, limit, @braking.left, @first_step.left, elapsed)
    and will_stop(drive, limit, @braking.right, @first_step.right, elapsed)
}

// A glide into the film never has a shortcut.
pub spec fn Glide.is_sound_fade(self, drive: Drive) -> Bool {
  @is_sound(drive) and @shortcut is none
}

pub spec fn Glide.frames_to_level(self) -> Int {
  if @shortcut is some(shortcut) { max(@frames_left - shortcut.end, 0) } else { @frames_left }
}

// Whether a glide to level has brought a seat to this pose, by this step.
pub spec fn Glide.has_led_to(self, pose: Pistons, step: Pistons, drive: Drive) -> Bool {
  (@frames_to_level() > 0 or pose == level)
    and if @frames_left > 0 {
      @is_followed_by(pose, step, drive)
    } else {
      step.is_within(drive.max_speedup())
    }
}

// Whether this is the glide that `before` becomes a frame later.
pub spec fn Glide.is_after(self, before: Glide, drive: Drive) -> Bool {
  if before.frames_left == 0 { return self == before }
  @frames_left == before.frames_left - 1
    and @first_step == before.first_step
    and @has_braked_since(before, drive)
}

// Whether the imaginary seat is level and still, so that a glide to level has nothing to do.
pub spec fn Glide.is_idle(self) -> Bool { @braking == level and @first_step == level }

pub spec fn Glide.without_braking(self) -> Glide { Glide { ..self, first_step: level } }

// The same glide to level as a switch-off would make it. If it's idle, that takes no time.
pub spec fn Glide.without_shortcut(self) -> Glide {
  Glide { ..self, frames_left: if @is_idle() { 0 } else { @frames_left }, shortcut: none }
}

// Whether the imaginary seat has braked for one frame more than in `before`.
spec fn Glide.has_braked_since(self, before: Glide, drive: Drive) -> Bool {
  elapsed = max(drive.glide_frames - @frames_left, 0)
  @braking.front == before.braking.front + braking_step(drive, @first_step.front, elapsed)
    and @braking.left == before.braking.left + braking_step(drive, @first_step.left, elapsed)
    and @braking.right == before.braking.right + braking_step(drive, @first_step.right, elapsed)
}

// Whether a glide to level has come to this pose.
spec fn Glide.is_at(self, pose: Pistons, drive: Drive) -> Bool {
  elapsed = drive.glide_frames - @frames_left
  pose.front == eased(drive, @shortcut, @braking.front, elapsed)
    and pose.left == eased(drive, @shortcut, @braking.left, elapsed)
    and pose.right == eased(drive, @shortcut, @braking.right, elapsed)
}

// Whether a seat is exactly where a glide to level has put it, with nothing cut off by a limit.
spec fn Glide.is_followed_by(self, pose: Pistons, step: Pistons, drive: Drive) -> Bool {
  elapsed = max(drive.glide_frames - @frames_left, 0)
  is_on_course(drive, @shortcut, pose.front, step.front, @braking.front, @first_step.front, elapsed)
    and is_on_course(
      drive, @shortcut, pose.left, step.left, @braking.left, @first_step.left, elapsed,
    )
    and is_on_course(
      drive, @shortcut, pose.right, step.right, @braking.right, @first_step.right, elapsed,
    )
}

// How far from level the imaginary seat may go.
spec fn Glide.max_reach(self, drive: Drive) -> Int {
  if @shortcut is some(shortcut) { shortcut.max_reach(drive) } else { drive.limits.travel }
}

// Whether a piston that's been braking from `first_step` for so many frames will stop within
// `limit`. Its steps to come are 1 / `brake_frames` of the first, and each multiple up to `left`.
spec fn will_stop(drive: Drive, limit: Int, height: Int, first_step: Int, elapsed: Int) -> Bool {
  opaque

  left = max(drive.brake_frames - 1 - elapsed, 0)
  parts = 2 * drive.brake_frames
  -parts * limit <= parts * height + first_step * left * (left + 1) <= parts * limit
}
