// The gap between a seat and the film, after the film has jumped. It's closed in one of three ways.
//
// `Gap.next` is the usual one. The seat makes each of the film's moves, and adds a small step of
// its own, in two parts. The slip is the difference in speed that the jump or a limit caused, and
// is braked away evenly. The curve is a cubic that ends in step with the film on the gap's last
// frame. It's worked out afresh on each frame, so it takes in whatever a limit has held back.
//
// A seat that misses part of every swing of a vibration drifts faster than the curve brings it
// back. So the gap has a plan, which is the way that it would close after just its first jump. A
// seat that strays from the plan is nudged back, about as hard as the film has been shaking it.
//
// `Gap.give_way` is for a frame in which that move would break a limit. The seat does less, and the
// gap may last longer.
//
// `Gap.catch_up` is the last resort, since a hard rumble can meet a limit again and again. A gap
// that has lasted twice its time is overdue, and is closed by a way that no limit can undo.

import ./drive { Drive, GlideFrames }
import ./fixed
import ./lead { Lead, Roughness }
import ./pistons { Pistons, level }
import ./rig { NearPose, Pose, Step, nm_per_mm }

// The curve's step is kept in this many parts of a nanometer. Over a long gap at a high frame rate,
// it changes by much less than a nanometer a frame.
const fine = 1 << 16

type FineStep = Pistons where it.fits(1 << 51)
type SlipStep = Pistons where it.fits(1 << 36)
type EndSize = Pistons where it.fits(1 << 43)
pub type WantedSize = Pistons where it.fits(1 << 44)
type Plan = Pistons where it.fits(1 << 45)
type BrakeFrames = Int where 0 <= it <= 200

// The slip's latest step, and the frames until it has been braked to nothing.
type Slip { step: SlipStep = level, frames_left: BrakeFrames = 0 }

pub type Gap {
  pub readonly frames_left: GlideFrames = 0,
  // The frames since the latest jump.
  age: Size = 0,
  slip: Slip = Slip {},
  curve_step: FineStep = level,
  // What the gap should come to once the slip is braked.
  plan: Plan = level,
  // The film's tilt in the latest frame that was shown.
  tilt: Pose = level,
  // The roughest of the frames shown lately.
  roughness: Roughness = 0,
} where slip.frames_left <= frames_left

// A new gap is closed and empty, like one that has run its course.
pub fn Gap.new() -> Gap { Gap {} }

pub fn Gap.is_open(self) -> Bool { @frames_left > 0 }

pub fn Gap.is_overdue(self, drive: Drive) -> Bool { @age >= 2 * drive.glide_frames }

// Whether there's nothing to close. An open gap can be empty too, if a change of strength opened
// it.
fn Gap.is_empty(self) -> Bool { @plan == level and @slip.step == level }

// Starts the time again, for a seat that's `size` above the film, and whose last step was
// `extra_step` more than the film's. A gap that was already closing keeps its speed, so that it
// still closes if frames keep being dropped.
pub fn Gap.open(edit self, size: Step, extra_step: Pistons, lead: Lead, drive: Drive) {
  require extra_step.fits(1 << 33)

  claim @frames_left == drive.glide_frames and @age == 0

  slip = Slip {
    step: extra_step.minus(in_nanometers(@curve_step)),
    frames_left: drive.brake_frames,
  }

  // The first jump makes the plan. Of a later one, only the tilt's part joins it.
  if @is_empty() {
    (@plan, @roughness) = (slip.braked().end_from(size), 0)
  } else {
    skipped_tilt = lead.tilt.minus(lead.tilt_step).minus(@tilt)
    @plan = narrower(@plan.minus(skipped_tilt), size)
  }

  self = Gap { ..self, frames_left: drive.glide_frames, age: 0, slip }
}

// Takes the seat's heights above the film's, and returns what they should be a frame later.
// `speedup` is how the seat's step would change if it made only the film's move.
pub fn Gap.next(edit self, size: Step, speedup: Pistons, lead: Lead, drive: Drive) -> WantedSize {
  require not @is_overdue(drive) and speedup.fits(1 << 33)
  proved require @is_open()

  claim @frames_left == old @frames_left - 1 and @age == old @age + 1
  claim if not @is_open() { result == level }

  @age += 1
  @slip = @slip.braked()
  start = @keep_to_plan(size, speedup, lead, drive)
  curve_step = @follow_curve(start, drive)
  @remember(lead, drive)
  size.plus(@slip.step).plus(curve_step)
}

// The slip a frame later.
inline fn Slip.braked(self) -> Slip {
  frames_left = max(@frames_left - 1, 0)
  Slip { step: @step.scaled(fixed.share_within(frames_left + 1, frames_left)), frames_left }
}

// Where this step and the rest of the slip's will take a gap of this size.
inline fn Slip.end_from(self, size: Step) -> EndSize {
  Pistons {
    front: size.front + @step.front * (@frames_left + 1) / 2,
    left: size.left + @step.left * (@frames_left + 1) / 2,
    right: size.right + @step.right * (@frames_left + 1) / 2,
  }
}

// Nudges a seat that's straying from the plan, and returns the size that the curve has to close.
inline fn Gap.keep_to_plan(
  edit self,
  size: Step,
  speedup: Pistons,
  lead: Lead,
  drive: Drive,
) -> EndSize {
  require speedup.fits(1 << 33)

  // Whatever has brought the seat nearer to the film than its plan is welcome.
  end = @slip.end_from(size)
  @plan = narrower(@plan, end)
  if not @needs_nudge(end.minus(@plan), drive) { return end }
  @nudge(size.minus(@plan), speedup, lead, drive)

  // This slip is being steered, so it won't run its course.
  size
}

fn narrower(a: Pistons, b: EndSize) -> EndSize {
  require a.fits(1 << 46)

  if a.reach() < b.reach() { a } else { b }
}

// Whether a seat that's heading for `stray` from its plan is to be nudged. That's left to the
// slip's own braking if it's the stronger, and to the curve if there's no time left to brake a
// nudge.
fn Gap.needs_nudge(self, stray: Pistons, drive: Drive) -> Bool {
  require stray.fits(1 << 46)

  leeway = min(nm_per_mm, drive.limits.travel / 60)
  not stray.fits(leeway)
    and @slip.step.reach() < 2 * @roughness * (@slip.frames_left + 1)
    and @frames_left > drive.brake_frames
}

// Turns the slip toward the plan, for a seat that's `stray` above that. It takes up to twice the
// roughness, since it has to undo all that the film adds, and then gain on it.
fn Gap.nudge(edit self, stray: Pistons, speedup: Pistons, lead: Lead, drive: Drive) {
  require stray.fits(1 << 46) and speedup.fits(1 << 33) and @frames_left > drive.brake_frames

  claim @slip.frames_left == drive.brake_frames

  // Braking from this step ends on the plan, unless that would be harder than a correction may be.
  closing =
    min(2 * stray.reach() / (drive.brake_frames + 1), drive.max_correction * drive.brake_frames)

  // The frames that are shown may all lead away from the plan, so it holds back against those too.
  holding = max(stray.plus(lead.sudden_step()).reach() - stray.reach(), 0)
  wanted = level.minus(stray).shrunk_to(min(closing + holding, drive.limits.step))
  turned = @slip.step.toward(wanted, 2 * @roughness)

  // It may cancel any of the film's acceleration, but only adds a little to it.
  unslipped = speedup.plus(in_nanometers(@curve_step))
  hardest = max(unslipped.plus(@slip.step).reach(), lead.speedup().reach() + drive.max_correction)
  step = unslipped.plus(turned).shrunk_to(hardest).minus(unslipped)
  @slip = Slip { step, frames_left: drive.brake_frames }
}

// Takes one frame of the curve that closes `size` in the time that's left, and returns its step.
// The plan moves with it.
inline fn Gap.follow_curve(edit self, size: EndSize, drive: Drive) -> Pistons {
  proved require @slip.frames_left < @frames_left and @plan.fits(1 << 43)

  step = Pistons {
    front: along_curve(size.front, @curve_step.front, @frames_left),
    left: along_curve(size.left, @curve_step.left, @frames_left),
    right: along_curve(size.right, @curve_step.right, @frames_left),
  }

  @frames_left -= 1
  if @is_open() {
    // No gap can close faster than when the seat and the film are both at top speed.
    @curve_step = step.shrunk_to(2 * drive.limits.step * fine)
    @plan = @plan.plus(in_nanometers(step))
  } else {
    (@curve_step, @plan) = (level, level)
  }

  in_nanometers(step)
}

// The step that follows `step`, on the cubic that goes from `height` to rest at zero in `frames`.
fn along_curve(height: Int, step: Int, frames: GlideFrames) -> Int {
  require frames > 0 and -(1 << 43) <= height <= 1 << 43 and -(1 << 51) <= step <= 1 << 51

  claim if frames == 1 { result == -height * fine }
  claim -(3 << 58) <= result <= 3 << 58

  Int(
    (i128(step) * (frames * (frames - 1)) - i128(height) * 6 * fine) / ((frames + 1) * (frames + 2))
  )
}

inline fn in_nanometers(step: Pistons) -> Pistons {
  Pistons { front: step.front / fine, left: step.left / fine, right: step.right / fine }
}

// Keeps what a later jump or nudge will need to know of this frame. A rough one is forgotten in
// about twice the braking's time.
inline fn Gap.remember(edit self, lead: Lead, drive: Drive) {
  @tilt = lead.tilt
  @roughness = max(lead.roughness, @roughness - @roughness.ceil_div(2 * drive.brake_frames))
}

// Where a frame takes a seat that a limit keeps from `wanted`. It would be at `course` with no gap,
// and `sudden_step` is the part of that move that isn't the tilt's. The sudden motion brakes as
// much as it has to, and what it loses becomes part of the gap.
pub inline fn Gap.give_way(
  edit self,
  pose: Pose,
  step: Step,
  wanted: NearPose,
  course: Pose,
  sudden_step: Pistons,
  drive: Drive,
) -> Pose {
  require wanted.fits(3 << 43) and sudden_step.fits(1 << 32)
  proved require pose.is_within(drive.limits.travel)

  slow_step = wanted.minus(pose).minus(sudden_step).minus(@slip.step)
  next = drive.next_pose_via(pose, drive.braked(pose, step, slow_step), wanted)
  @take_in(next.minus(wanted), next.minus(course), drive)
  next
}

// A limit has changed the seat's step by `lost`, and left it `size` from the film. The seat will
// carry on at the speed that it has, and the gap lasts longer if it has to.
fn Gap.take_in(edit self, lost: Pistons, size: Step, drive: Drive) {
  require lost.fits(1 << 48)

  claim @is_open() and @frames_left >= old @frames_left

  // It regains its speed as quickly as it would brake, so the smallest losses leave no slip.
  step = @slip.step.plus(lost).shrunk_to(4 * drive.limits.step)
  of_top_speed = fixed.share_within(drive.limits.step, step.reach())
  slip_frames = max(@slip.frames_left, fixed.scale(drive.brake_frames - 1, of_top_speed) + 1)

  // In this time, the curve accelerates no harder than a glide over the whole travel does.
  farthest = size.reach() + step.reach() * (slip_frames - 1) / 2
  of_travel = fixed.share_within(drive.limits.travel, farthest)
  needed = fixed.scale(drive.glide_frames * drive.glide_frames, of_travel).isqrt()
  @frames_left = max(@frames_left, max(needed, slip_frames))
  @slip = Slip { step, frames_left: slip_frames }
}

// Where a frame takes a seat whose gap is overdue, and whose last step was `step`. Each piston
// makes the film's move and closes its own gap, so a limit on one can't widen another's. A piston
// always has the speed for the film's move, and one that lacks the room is only sent nearer to the
// film.
pub fn Gap.catch_up(edit self, pose: Pose, step: Step, lead: Lead, drive: Drive) -> Pose {
  proved require pose.is_within(drive.limits.travel)

  claim result.is_within(drive.limits.travel) and drive.is_safe_move(pose, result)
  claim @frames_left == if result == lead.pose { 0 } else { old @frames_left }

  (size, film_step) = (pose.minus(lead.previous), lead.pose.minus(lead.previous))
  hardest = lead.speedup().reach() + drive.max_correction
  front = catching_step(size.front, film_step.front, step.front, hardest, drive)
  left = catching_step(size.left, film_step.left, step.left, hardest, drive)
  right = catching_step(size.right, film_step.right, step.right, hardest, drive)
  nearer = Pistons {
    front: pose.front + drive.safe_step(pose.front, front),
    left: pose.left + drive.safe_step(pose.left, left),
    right: pose.right + drive.safe_step(pose.right, right),
  }

  if nearer == lead.pose { self = Gap() }
  nearer
}

// The next step for a piston that's `size` above the film, within `hardest` of its last.
fn catching_step(size: Int, film_step: Int, last: Int, hardest: Size, drive: Drive) -> Int {
  require [size, film_step, last].all(distance => -(1 << 31) <= distance <= 1 << 31)

  // From this step, a correction on each frame can still stop it at the film.
  closing = size.abs().isqrt() * drive.max_correction.isqrt()
  (film_step - size.clamp(-closing, closing)).clamp(last - hardest, last + hardest)
}

// Whether a fade-in with so many frames left will be over before the gap has closed or is overdue.
pub spec fn Gap.outlasts(self, fade_left: Int, drive: Drive) -> Bool {
  fade_left <= @frames_left and fade_left <= max(drive.glide_frames - @age, 0)
}
