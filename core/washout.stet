// The washout filter, which turns a camera's accelerations into the pose that a seat would take if
// its pistons had no limits.
//
//     camera ─ limit ─ smooth ─ smooth ─┬─ less its own slow average ────────────────── shove
//                                       └─ smooth ─ limit angle ─ limit rate ─ smooth ─ tilt
//
// Every stage only moves toward its input, so none can ring, drift or overflow.

import ./film { FrameRate, Motion, max_force }
import ./fixed { Share, approach }
import ./pistons { Pistons, level }
import ./rig { Angle, Distance, Lean, Pose, Rig, WantedPose, clearance, gravity, nm_per_mm }

pub type ShoveMs = Int where 1 <= it <= 1000
pub type SlowMs = Int where 1 <= it <= 60_000
pub type Tilt = Int where 0 <= it <= 500
pub type TiltRate = Int where 1 <= it <= 1000

// How the seats feel. A milliradian (mrad) is about 1/17 of a degree.
pub data Tuning {
  // How long a forward or sideways shove pushes. Its size grows with the square of this.
  shove_ms: ShoveMs = 80,
  // The same for up and down, which can be longer since it doesn't tip the rider.
  lift_ms: ShoveMs = 130,
  // The time in which a shove creeps about two thirds of the way back to center.
  creep_ms: SlowMs = 2000,
  // The time constant of each of the two filters that keep bumps out of the tilt.
  tilt_ms: SlowMs = 500,
  // This and the next are lowered on a rig that's too small or slow for them.
  max_tilt_mrad: Tilt = 120,
  // People don't notice a turn of less than about 3 degrees a second.
  tilt_mrad_per_s: TiltRate = 50,
}

// A pose in its two parts. Only the sudden motion, which is the shoves and the lift, is ever
// reduced.
pub data Parts { tilt: Pose, sudden: WantedPose }

pub const still = Parts { tilt: level, sudden: level }

pub inline fn Parts.whole(self) -> Pistons { @tilt.plus(@sudden) }

pub spec fn Parts.at_gain(self, gain: Int) -> Pistons {
  reduced = @sudden.at_gain(gain)
  Pistons {
    front: @tilt.front + reduced.front,
    left: @tilt.left + reduced.left,
    right: @tilt.right + reduced.right,
  }
}

type Force = Int where -max_force <= it <= max_force

// All that a filter ever holds, in nm/s².
type Acceleration = Int where -max_force * nm_per_mm <= it <= max_force * nm_per_mm

// One axis's high-pass filter.
type Shove {
  half_smoothed: Acceleration = 0,
  smoothed: Acceleration = 0,
  average: Acceleration = 0,
}

// The coefficients of a Shove. `reach` is the square of its time in seconds.
type ShoveShape { kept: Share, average_kept: Share, reach: Share }

pub type Washout {
  pub readonly rig: Rig,
  flat: ShoveShape,
  upright: ShoveShape,
  tilt_kept: Share,
  max_tilt: Size,
  max_tilt_step: Size,
  surge: Shove = Shove {},
  sway: Shove = Shove {},
  heave: Shove = Shove {},
  ideal_tilt: Lean = Lean {},
  slow_tilt: Lean = Lean {},
  tilt: Lean = Lean {},
} where max_tilt <= 500_000_000 and slow_tilt.fits(max_tilt) and tilt.fits(max_tilt)

pub fn Washout.new(rig: Rig, tuning: Tuning, rate: FrameRate) -> Washout {
  max_turn = min(tuning.tilt_mrad_per_s * 1_000_000, angle_within(rig, tilt_speed(rig)))
  Washout {
    rig,
    flat: ShoveShape(tuning.shove_ms, tuning.creep_ms, rate),
    upright: ShoveShape(tuning.lift_ms, tuning.creep_ms, rate),
    tilt_kept: kept_each_frame(tuning.tilt_ms, rate),
    max_tilt: min(tuning.max_tilt_mrad * 1_000_000, angle_within(rig, tilt_travel(rig))),
    max_tilt_step: rate.per_frame(max_turn),
  }
}

// How far the tilt may take a piston, in nanometers. The rest is left for sudden motion.
fn tilt_travel(rig: Rig) -> Size { (rig.travel_mm * nm_per_mm - clearance) * 4 / 5 }

// How far it may move one in a second. At that speed, braking takes under a tenth of the travel.
fn tilt_speed(rig: Rig) -> Size {
  min(rig.speed_mm_per_s * nm_per_mm / 2, rig.travel_mm * nm_per_mm - clearance)
}

// The greatest lean that moves no piston by more than `distance`, whatever its direction. A rear
// piston is the farthest from the rider, at half of the diagonal.
fn angle_within(rig: Rig, distance: Size) -> Size {
  require distance <= 1000 * nm_per_mm

  diagonal = length_or_more(rig.length_mm * nm_per_mm, rig.width_mm * nm_per_mm)
  distance * 2_000_000_000 / diagonal
}

// Takes the next frame's motion, and returns its pose.
pub fn Washout.next(edit self, camera: Motion) -> Parts {
  claim @rig == old @rig and result.tilt.is_within(@rig.travel_mm * 800_000 - 400_000)

  (surge, sway, heave) = limited(camera)

  // Starting to tilt swings the head against the shove. So the tilt is worked out first, from the
  // frames before this one, and the shove has its first frame to itself.
  @advance_tilt()

  lean = Lean {
    forward: @tilt.forward + @rig.lean_to_move_head(@surge.next(surge, @flat)),
    right: @tilt.right + @rig.lean_to_move_head(@sway.next(sway, @flat)),
  }

  // Rounding can carry the filters a hair past the tilt's share of the travel.
  tilt = @rig.pose(0, @tilt)
  sudden = @rig.pose(@heave.next(heave, @upright), lean).minus(tilt)
  Parts { tilt: tilt.shrunk_to(tilt_travel(@rig)), sudden }
}

// A frame's three forces, scaled down together just enough that none is over the greatest.
fn limited(camera: Motion) -> (Force, Force, Force) {
  (surge, sway, heave) = (Int(camera.surge), Int(camera.sway), Int(camera.heave))
  largest = max(surge.abs(), max(sway.abs(), heave.abs()))
  if largest <= max_force { return (surge, sway, heave) }
  (surge * max_force / largest, sway * max_force / largest, heave * max_force / largest)
}

fn Washout.advance_tilt(edit self) {
  force = Lean { forward: tilt_for(@surge.smoothed), right: tilt_for(@sway.smoothed) }
  @ideal_tilt = smoothed(@ideal_tilt, force, @tilt_kept)
  allowed = turned(Lean {}, @ideal_tilt, @max_tilt)
  @slow_tilt = turned(@slow_tilt, allowed, @max_tilt_step)
  @tilt = smoothed(@tilt, @slow_tilt, @tilt_kept)
}

// Leaning back feels like speeding up.
fn tilt_for(acceleration: Acceleration) -> Angle { -acceleration * 1000 / gravity }

fn smoothed(from: Lean, goal: Lean, kept: Share) -> Lean {
  claim is_between(result, from, goal)

  Lean {
    forward: approach(from.forward, goal.forward, kept),
    right: approach(from.right, goal.right, kept),
  }
}

// Turns straight toward `goal`, by no more than `limit` whatever the direction.
fn turned(from: Lean, goal: Lean, limit: Size) -> Lean {
  claim is_between(result, from, goal)
  claim -limit <= result.forward - from.forward <= limit
  claim -limit <= result.right - from.right <= limit

  forward = goal.forward - from.forward
  right = goal.right - from.right
  if forward.abs() + right.abs() <= limit { return goal }
  share = fixed.share_within(length_or_more(forward, right), limit)
  Lean {
    forward: from.forward + fixed.scale(forward, share),
    right: from.right + fixed.scale(right, share),
  }
}

// The length of a vector, rounded up. It uses only the top 30 bits, so that the squares fit.
fn length_or_more(x: Int, y: Int) -> Int {
  require -(1 << 56) <= x <= 1 << 56 and -(1 << 56) <= y <= 1 << 56

  claim -result <= x <= result and -result <= y <= result

  dropped = excess_bits(x.abs(), y.abs())
  (a, b) = ((x.abs() >> dropped) + 1, (y.abs() >> dropped) + 1)
  ((a * a + b * b).isqrt() + 1) << dropped
}

// How many bits two numbers have to lose for both to fit in 30.
fn excess_bits(a: Size, b: Size) -> Int {
  claim 0 <= result <= 27 and a >> result < 1 << 30 and b >> result < 1 << 30

  max(Int(u64(a | b).bit_width()) - 30, 0)
}

// Returns how far to move the rider's head, in nanometers. Smoothing an acceleration twice, and
// multiplying by the time squared, starts out the same as integrating it twice, but levels off.
fn Shove.next(edit self, force: Force, shape: ShoveShape) -> Distance {
  @average = approach(@average, @smoothed, shape.average_kept)
  @half_smoothed = approach(@half_smoothed, force * nm_per_mm, shape.kept)
  @smoothed = approach(@smoothed, @half_smoothed, shape.kept)
  fixed.scale(@smoothed - @average, shape.reach)
}

fn ShoveShape.new(push_ms: ShoveMs, creep_ms: SlowMs, rate: FrameRate) -> ShoveShape {
  // No shove is shorter than a frame.
  seconds = max(push_ms * fixed.one / 1000, rate.per_frame(fixed.one))
  ShoveShape {
    kept: kept_each_frame(push_ms, rate),
    average_kept: kept_each_frame(creep_ms, rate),
    reach: fixed.scale(seconds, seconds),
  }
}

// The coefficient of a low-pass filter. One that's quicker than a frame passes everything.
fn kept_each_frame(time_ms: SlowMs, rate: FrameRate) -> Share {
  claim result < fixed.one

  fixed.one - fixed.share_within(time_ms * rate.frames, 1000 * rate.seconds)
}

// `next` as a function, which a claim can call.
pub fn Washout.stepped(self, camera: Motion) -> (Washout, Parts) {
  claim never panics

  var washout = copy self
  pose = washout.next(camera)
  (washout, pose)
}

// The filter once it has taken these frames.
pub spec fn Washout.after(self, track: [Motion]) -> Washout {
  camera = track.last() else return self
  @after(track[..track.size - 1]).stepped(camera).0
}

// The pose that the filter gives for one frame of a track, from that frame and those before it.
// Outside the track, it's level.
pub spec fn Washout.pose_for(self, track: [Motion], frame: Int) -> Parts {
  if 0 <= frame < track.size { @after(track[..frame]).stepped(track[frame]).1 } else { still }
}

spec fn is_between(lean: Lean, a: Lean, b: Lean) -> Bool {
  min(a.forward, b.forward) <= lean.forward <= max(a.forward, b.forward)
    and min(a.right, b.right) <= lean.right <= max(a.right, b.right)
}
