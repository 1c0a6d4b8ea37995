// A seat's mechanics: how far and fast its pistons go, how they tip it, and what its rider feels.
//
//            front
//              o        ┬
//              x        │ length      The rider sits over the x.
//          o       o    ┴
//        left     right
//          ├─width─┤

import ./film { FrameRate, Motion, max_force }
import ./fixed { Share }
import ./pistons { Pistons }

pub const nm_per_mm = 1_000_000

// In mm/s².
internal const gravity = 9807

// These ranges are wide enough for any seat, and keep the arithmetic within 64 bits.
pub type Travel = Int where 1 <= it <= 1000
pub type Speed = Int where 1 <= it <= 10_000
pub type Span = Int where 200 <= it <= 2000

pub data Rig {
  travel_mm: Travel = 60,  // each way from center
  speed_mm_per_s: Speed = 300,
  length_mm: Span = 600,
  width_mm: Span = 500,
  head_height_mm: Span = 700,  // from the tops of the pistons to the rider's ears
}

// The ends of those ranges, in nanometers and nanometers a second.
const max_travel = 1000 * nm_per_mm
const max_speed = 10_000 * nm_per_mm

// A piston's limits in nanometers: from center, and in one frame.
pub data Limits { travel: Size, step: Size }
  where nm_per_mm <= travel <= max_travel and 1000 <= step <= max_speed

// The film keeps this many nanometers clear of the ends of travel. That's the room to brake from
// the speed that the gain's return adds. Without it, a piston at the end would have to slow down,
// and would hold back a shove on the other two.
internal const clearance = 500_000

// The farthest, in nanometers, that a shove or a lift can ask to move a rider. That's a swing from
// the greatest force one way to the greatest the other, with the longest push, of one second.
const max_shove = 2 * max_force * nm_per_mm
internal type Distance = Int where -max_shove <= it <= max_shove

// The sine of a small angle, in billionths. Until the gain has reduced it, it may be far above 1.
internal type Angle = Int where -(1 << 40) <= it <= 1 << 40

// How far the seat is tipped.
internal data Lean { forward: Angle = 0, right: Angle = 0 }

// Heights that some lift and lean ask for, whatever the pistons' limits.
pub type WantedPose = Pistons where it.fits(1 << 42)

// Heights that some rig can reach, and the step between two of those.
internal type Pose = Pistons where it.fits(max_travel)
internal type Step = Pistons where it.fits(2 * max_travel)

// Heights that a seat makes for, which may be far beyond its travel.
internal type NearPose = Pistons where it.fits(3 << 45)

internal fn Lean.fits(self, limit: Size) -> Bool {
  -limit <= @forward <= limit and -limit <= @right <= limit
}

internal fn Rig.limits(self, rate: FrameRate) -> Limits {
  claim never panics
  claim result.travel == @travel_mm * 1_000_000
  claim 0 < result.step and result.step * rate.frames <= @speed_mm_per_s * 1_000_000 * rate.seconds

  Limits { travel: @travel_mm * nm_per_mm, step: rate.per_frame(@speed_mm_per_s * nm_per_mm) }
}

// The heights that raise the rider by `lift` nanometers and tip them by `lean`.
internal fn Rig.pose(self, lift: Distance, lean: Lean) -> WantedPose {
  pitch = fixed.scale(lean.forward, half_in_meters(@length_mm))
  roll = fixed.scale(lean.right, half_in_meters(@width_mm))
  Pistons { front: lift - pitch, left: lift + pitch + roll, right: lift + pitch - roll }
}

fn half_in_meters(span_mm: Span) -> Share { span_mm * fixed.one / 2000 }

// The lean that carries the rider's head this many nanometers.
internal fn Rig.lean_to_move_head(self, distance: Distance) -> Int {
  claim -5 * max_shove <= result <= 5 * max_shove

  distance * 1000 / @head_height_mm
}

// The force that a rider's inner ear takes for acceleration: that of the head itself, plus the
// part of gravity that a tilt turns sideways. `speedup` is this frame's step less the last one's.
internal fn Rig.felt(self, rate: FrameRate, pose: Pistons, speedup: Pistons) -> Motion {
  proved require pose.is_within(@travel_mm * nm_per_mm)
  proved require speedup.is_within(2 * @limits(rate).step)

  lift = per_second_squared(2 * speedup.front + speedup.left + speedup.right, rate) / 4
  Motion {
    surge: @felt_along(
      2 * @length_mm,
      rear_rise(pose),
      per_second_squared(rear_rise(speedup), rate),
    ),
    sway: @felt_along(@width_mm, left_rise(pose), per_second_squared(left_rise(speedup), rate)),
    heave: i32(lift / nm_per_mm),
  }
}

// Raising one end of a span swings the head toward the other end, and then tilts it so that
// gravity feels like a push the opposite way.
fn Rig.felt_along(self, span_mm: Int, rise: Int, rise_acceleration: Int) -> i32 {
  proved require span_mm >= 200 and -4 * max_travel <= rise <= 4 * max_travel
  proved require -8000 * max_speed <= rise_acceleration <= 8000 * max_speed

  i32((rise_acceleration / 1000 * @head_height_mm / 1000 - rise * gravity / nm_per_mm) / span_mm)
}

// How far the two rear pistons are above the front one, added together.
inline fn rear_rise(pose: Pistons) -> Int { pose.left + pose.right - 2 * pose.front }

inline fn left_rise(pose: Pistons) -> Int { pose.left - pose.right }

fn per_second_squared(per_frame_squared: Int, rate: FrameRate) -> Int {
  // A sum over four pistons, each of which may go from top speed one way to top speed the other.
  spec limit = 8 * max_speed
  proved require -limit * rate.seconds <= per_frame_squared * rate.frames <= limit * rate.seconds

  claim -1000 * limit <= result <= 1000 * limit

  per_frame_squared * rate.frames / rate.seconds * rate.frames / rate.seconds
}
