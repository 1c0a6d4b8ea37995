// The gap between a seat and the film, after the film has jumped. The seat makes each of the film's
// moves, and adds a small step of its own that closes the gap.
//
// That step has two parts. The slip is the difference in speed that the jump or a limit caused, and
// is braked away evenly. The curve is a cubic that ends in step with the film on the gap's last
// frame. It's worked out afresh on each frame, so it takes in whatever a limit has held back.
//
// A seat that misses part of every swing of a vibration drifts faster than the curve brings it
// back. So the gap has a plan, which is the way that it would close after just its first jump. A
// seat that strays from the plan is nudged back, about as hard as the film has been shaking it.
//
// A limit makes the gap last longer, and a hard rumble can meet one again and again. So a gap that
// lasts twice its time is overdue, and the seat catches up by a way that no limit can undo.

import ./drive { Drive, GlideFrames }
import ./fixed
import ./lead { Lead, Roughness }
import ./pistons { Pistons, level }
import ./rig { Pose, Step, nm_per_mm }

// The curve's step is kept in this many parts of a nanometer. Over a long gap at a high frame rate,
// it changes by much less than a nanometer a frame.
const fine = 1 << 16

type FineStep = Pistons where it.fits(1 << 51)
type Slip = Pistons where it.fits(1 << 36)
pub type WantedSize = Pistons where it.fits(1 << 44)
type Plan = Pistons where it.fits(1 << 45)
type BrakeFrames = Int where 0 <= it <= 200

pub type Gap {
  pub readonly frames_left: GlideFrames = 0,
  curve_step: FineStep = level,
  pub readonly slip: Slip = level,
  slip_frames: BrakeFrames = 0,
  frames_until_overdue: Size = 0,
  // What the gap should come to once the slip is braked. Its first frame decides that.
  plan: Plan? = none,
  // The film's tilt in the latest frame that was shown.
  tilt: Pose = level,
  // The roughest of the frames shown lately. Each is forgotten in about twice the braking's time.
  roughness: Roughness = 0,
} where slip_frames <= frames_left

pub fn Gap.new() -> Gap { Gap {} }

pub fn Gap.is_open(self) -> Bool { @frames_left > 0 }

pub fn Gap.is_overdue(self) -> Bool { @frames_until_overdue == 0 }

// Starts the time again, for a seat that's `size` above the film, and whose last step was
// `extra_step` more than the film's. A gap that was already closing keeps its speed, so that it
// still closes if frames keep being dropped. Of this jump, only the tilt's part joins its plan.
pub fn Gap.open(edit self, size: Step, extra_step: Pistons, lead: Lead, drive: Drive) {
  require extra_step.fits(1 << 33)

  claim @frames_left == drive.glide_frames

  // The gap that a change of strength opens is empty, so it has had no jump yet.
  if @plan is some(plan) and (plan != level or @slip != level) {
    skipped_tilt = lead.tilt.minus(lead.tilt_step).minus(@tilt)
    @plan = narrower(plan.minus(skipped_tilt), size)
  } else {
    (@plan, @roughness) = (none, 0)
  }

  @frames_until_overdue = 2 * drive.glide_frames
  slip = extra_step.minus(in_nanometers(@curve_step))
  self = Gap { ..self, frames_left: drive.glide_frames, slip, slip_frames: drive.brake_frames }
}

// Takes the seat's heights above the film's, and returns what they should be a frame later.
// `speedup` is how the seat's step would change if it made only the film's move.
pub fn Gap.next(edit self, size: Step, speedup: Pistons, lead: Lead, drive: Drive) -> WantedSize {
  require @is_open() and not @is_overdue() and speedup.fits(1 << 33)

  claim @frames_left == old @frames_left - 1
  claim if not @is_open() { result == level }

  @frames_until_overdue -= 1
  @slip_frames = max(@slip_frames - 1, 0)
  @slip = @slip.scaled(fixed.share_within(@slip_frames + 1, @slip_frames))

  // The curve starts from where the slip's remaining steps will end.
  var start = Pistons {
    front: size.front + @slip.front * (@slip_frames + 1) / 2,
    left: size.left + @slip.left * (@slip_frames + 1) / 2,
    right: size.right + @slip.right * (@slip_frames + 1) / 2,
  }

  // Whatever has brought the seat nearer to the film than its plan is welcome.
  plan = narrower(@plan else start, start)
  if @needs_nudge(start.minus(plan), drive) {
    @nudge(size.minus(plan), speedup, lead, drive)

    // This slip is being steered, so it won't run its course.
    start = size
  }

  frames = @frames_left
  curve_step = Pistons {
    front: along_curve(start.front, @curve_step.front, frames),
    left: along_curve(start.left, @curve_step.left, frames),
    right: along_curve(start.right, @curve_step.right, frames),
  }

  // No gap can close faster than when the seat and the film are both at top speed.
  kept = if frames == 1 { level } else { curve_step.shrunk_to(2 * drive.limits.step * fine) }
  self = Gap {
    ..self,
    frames_left: frames - 1,
    curve_step: kept,
    plan: if frames == 1 { level } else { plan.plus(in_nanometers(curve_step)) },
    tilt: lead.tilt,
    roughness: max(lead.roughness, @roughness - @roughness.ceil_div(2 * drive.brake_frames)),
  }

  size.plus(@slip).plus(in_nanometers(curve_step))
}

fn narrower(a: Pistons, b: WantedSize) -> WantedSize {
  require a.fits(1 << 46)

  if a.reach() < b.reach() { a } else { b }
}

// Whether a seat that's heading for `stray` from its plan is to be nudged. That's left to the
// slip's own braking if it's the stronger, and to the curve if there's no time left to brake a
// nudge.
fn Gap.needs_nudge(self, stray: Pistons, drive: Drive) -> Bool {
  require stray.fits(1 << 46)

  leeway = min(nm_per_mm, drive.limits.travel / 60)
  not stray.fits(leeway)
    and @slip.reach() < 2 * @roughness * (@slip_frames + 1)
    and @frames_left > drive.brake_frames
}

// Turns the slip toward the plan, for a seat that's `stray` above that. It takes up to twice the
// roughness, since it has to undo all that the film adds, and then gain on it.
fn Gap.nudge(edit self, stray: Pistons, speedup: Pistons, lead: Lead, drive: Drive) {
  require stray.fits(1 << 46) and speedup.fits(1 << 33) and @frames_left > drive.brake_frames

  // Braking from this step ends on the plan, unless that braking would be harder than a nudge.
  closing = min(2 * stray.reach() / (drive.brake_frames + 1), drive.max_nudge * drive.brake_frames)

  // The frames that are shown may all lead away from the plan, so it holds back against those too.
  holding = max(stray.plus(lead.sudden_step()).reach() - stray.reach(), 0)
  wanted = level.minus(stray).shrunk_to(min(closing + holding, drive.limits.step))
  slip = @slip.toward(wanted, 2 * @roughness)

  // It may cancel any of the film's acceleration, but only adds a little to it.
  unslipped = speedup.plus(in_nanometers(@curve_step))
  hardest = max(unslipped.plus(@slip).reach(), lead.speedup().reach() + drive.max_nudge)
  @slip = unslipped.plus(slip).shrunk_to(hardest).minus(unslipped)
  @slip_frames = drive.brake_frames
}

// The step that follows `step`, on the cubic that goes from `height` to rest at zero in `frames`.
fn along_curve(height: Int, step: Int, frames: GlideFrames) -> Int {
  require frames > 0 and -(1 << 43) <= height <= 1 << 43 and -(1 << 51) <= step <= 1 << 51

  claim if frames == 1 { result == -height * fine }
  claim -(1 << 60) <= result <= 1 << 60

  Int(
    (i128(step) * (frames * (frames - 1)) - i128(height) * 6 * fine) / ((frames + 1) * (frames + 2))
  )
}

inline fn in_nanometers(step: Pistons) -> Pistons {
  Pistons { front: step.front / fine, left: step.left / fine, right: step.right / fine }
}

// A limit has changed the seat's step by `lost`, and left it `size` from the film. The seat will
// carry on at the speed that it has, and the gap lasts longer if it has to.
pub fn Gap.take_in(edit self, lost: Pistons, size: Step, drive: Drive) {
  require lost.fits(1 << 48)

  claim @is_open() and @frames_left >= old @frames_left

  // It regains its speed as quickly as it would brake, so the smallest losses leave no slip.
  slip = @slip.plus(lost).shrunk_to(4 * drive.limits.step)
  of_top_speed = fixed.share_within(drive.limits.step, slip.reach())
  slip_frames = max(@slip_frames, fixed.scale(drive.brake_frames - 1, of_top_speed) + 1)

  // In this time, the curve accelerates no harder than a glide over the whole travel does.
  farthest = size.reach() + slip.reach() * (slip_frames - 1) / 2
  of_travel = fixed.share_within(drive.limits.travel, farthest)
  needed = fixed.scale(drive.glide_frames * drive.glide_frames, of_travel).isqrt()
  frames_left = max(@frames_left, max(needed, slip_frames))
  self = Gap { ..self, frames_left, slip, slip_frames }
}

// Where a frame takes a seat whose gap is overdue, and whose last step was `step`. Each piston
// makes the film's move and closes its own gap, so a limit on one can't widen another's. A piston
// always has the speed for the film's move, and one that lacks the room is only sent nearer to the
// film.
pub fn catch_up(pose: Pose, step: Step, lead: Lead, drive: Drive) -> Pose {
  proved require pose.is_within(drive.limits.travel)

  claim result.is_within(drive.limits.travel) and drive.is_safe_move(pose, result)

  (size, film_step) = (pose.minus(lead.previous), lead.pose.minus(lead.previous))
  hardest = lead.speedup().reach() + drive.max_nudge
  front = catching_step(size.front, film_step.front, step.front, hardest, drive)
  left = catching_step(size.left, film_step.left, step.left, hardest, drive)
  right = catching_step(size.right, film_step.right, step.right, hardest, drive)
  Pistons {
    front: pose.front + drive.safe_step(pose.front, front),
    left: pose.left + drive.safe_step(pose.left, left),
    right: pose.right + drive.safe_step(pose.right, right),
  }
}

// The next step for a piston that's `size` above the film, within `hardest` of its last.
fn catching_step(size: Int, film_step: Int, last: Int, hardest: Size, drive: Drive) -> Int {
  require [size, film_step, last].all(distance => -(1 << 31) <= distance <= 1 << 31)

  // From this step, a nudge on each frame can still stop it at the film.
  closing = size.abs().isqrt() * drive.max_nudge.isqrt()
  (film_step - size.clamp(-closing, closing)).clamp(last - hardest, last + hardest)
}
