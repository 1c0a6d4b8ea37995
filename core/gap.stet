// The gap between a seat and the film, after the film has jumped. The seat makes each of the film's
// moves, and adds a small step of its own that closes the gap.
//
// That step has two parts. The slip is the difference in speed that the jump or a limit caused, and
// is braked away evenly. The curve is a cubic that ends in step with the film on the gap's last
// frame. It's worked out afresh on each frame, so it takes in whatever a limit has held back.

import ./drive { Drive, GlideFrames }
import ./fixed
import ./pistons { Pistons, level }
import ./rig { Step }

// The curve's step is kept in this many parts of a nanometer. Over a long gap at a high frame rate,
// it changes by much less than a nanometer a frame.
const fine = 1 << 16

type FineStep = Pistons where it.fits(1 << 51)
type Slip = Pistons where it.fits(1 << 36)
pub type WantedSize = Pistons where it.fits(1 << 44)
type BrakeFrames = Int where 0 <= it <= 200

pub type Gap {
  pub readonly frames_left: GlideFrames = 0,
  curve_step: FineStep = level,
  pub readonly slip: Slip = level,
  slip_frames: BrakeFrames = 0,
} where slip_frames <= frames_left

pub fn Gap.new() -> Gap { Gap {} }

pub fn Gap.is_open(self) -> Bool { @frames_left > 0 }

// Starts the time again, for a seat whose last step was `extra_step` more than the film's. A gap
// that was already closing keeps its speed, so that it still closes if frames keep being dropped.
pub fn Gap.open(edit self, extra_step: Pistons, drive: Drive) {
  require extra_step.fits(1 << 33)

  claim @frames_left == drive.glide_frames

  slip = extra_step.minus(in_nanometers(@curve_step))
  self = Gap { ..self, frames_left: drive.glide_frames, slip, slip_frames: drive.brake_frames }
}

// Takes the seat's heights above the film's, and returns what they should be a frame later.
pub fn Gap.next(edit self, size: Step, drive: Drive) -> WantedSize {
  require @is_open()

  claim @frames_left == old @frames_left - 1
  claim if not @is_open() { result == level }

  slip_frames = max(@slip_frames - 1, 0)
  slip = @slip.scaled(fixed.share_within(slip_frames + 1, slip_frames))

  // The curve starts from where the slip's remaining steps will end.
  frames = @frames_left
  curve_step = Pistons {
    front: along_curve(size.front + slip.front * (slip_frames + 1) / 2, @curve_step.front, frames),
    left: along_curve(size.left + slip.left * (slip_frames + 1) / 2, @curve_step.left, frames),
    right: along_curve(size.right + slip.right * (slip_frames + 1) / 2, @curve_step.right, frames),
  }

  // No gap can close faster than when the seat and the film are both at top speed.
  kept = if frames == 1 { level } else { curve_step.shrunk_to(2 * drive.limits.step * fine) }
  self = Gap { frames_left: frames - 1, curve_step: kept, slip, slip_frames }
  size.plus(slip).plus(in_nanometers(curve_step))
}

// The step that follows `step`, on the cubic that goes from `height` to rest at zero in `frames`.
fn along_curve(height: Int, step: Int, frames: GlideFrames) -> Int {
  require frames > 0 and -(1 << 43) <= height <= 1 << 43 and -(1 << 51) <= step <= 1 << 51

  claim if frames == 1 { result == -height * fine }

  Int(
    (i128(step) * (frames * (frames - 1)) - i128(height) * 6 * fine) / ((frames + 1) * (frames + 2))
  )
}

inline fn in_nanometers(step: Pistons) -> Pistons {
  Pistons { front: step.front / fine, left: step.left / fine, right: step.right / fine }
}

// A limit has changed the seat's step by `lost`, and left it `size` from the film. The seat will
// carry on at the speed that it has, and the gap lasts longer if it has to.
pub fn Gap.take_in(edit self, lost: Pistons, size: Step, drive: Drive) {
  require lost.fits(1 << 48)

  claim @is_open() and @frames_left >= old @frames_left

  // It regains its speed as quickly as it would brake, so the smallest losses leave no slip.
  slip = @slip.plus(lost).shrunk_to(4 * drive.limits.step)
  of_top_speed = fixed.share_within(drive.limits.step, slip.reach())
  slip_frames = max(@slip_frames, fixed.scale(drive.brake_frames - 1, of_top_speed) + 1)

  // In this time, the curve accelerates no harder than a glide over the whole travel does.
  farthest = size.reach() + slip.reach() * (slip_frames - 1) / 2
  of_travel = fixed.share_within(drive.limits.travel, farthest)
  needed = fixed.scale(drive.glide_frames * drive.glide_frames, of_travel).isqrt()
  frames_left = max(@frames_left, max(needed, slip_frames))
  self = Gap { ..self, frames_left, slip, slip_frames }
}
