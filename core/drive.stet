// How far a seat's pistons may move in one frame, and how long they take to brake and to glide.

part proofs/drive

import ./film { FrameRate }
import ./fixed { Share }
import ./pistons { Pistons, is_within_at, part_of }
import ./proofs/curve { cancel }
import ./rig { Limits, NearPose, Pose, Rig, Step }

// How long a seat takes to lose the speed that it had when it was switched.
const brake_time = 200ms

// How long a seat takes to return to level, or to join the film. From the default tuning's
// greatest tilt, that's a turn of about 3 degrees a second.
const glide_time = 3s

// How long a seat takes to return to level when the row is evacuated.
const evacuation_time = 1s

// The most that's added to the film's own acceleration to bring a seat back to it. That goes for a
// nudge, and for catching up when a gap is overdue.
const correction_nm_per_s2 = 1_000_000_000

// The longest glide covers a meter at half a millimeter a second, at 1000 frames a second.
pub type GlideFrames = Int where 0 <= it <= 2_000_000

// What all the seats in a row share.
pub data Drive {
  limits: Limits,
  brake_frames: Size,
  glide_frames: GlideFrames,
  evacuation_frames: GlideFrames,
  // The limit on a nudge and on catching up, as a change of step. It's no more than the braking's.
  max_correction: Size,
}
  where 1 <= brake_frames <= 200
    and 3 <= glide_frames
    // A glide to level is long enough that it never needs the top speed, even while it's braking.
    and 15 * (brake_frames - 1) < glide_frames
    and 20 * limits.travel <= 11 * glide_frames * limits.step
    and 5 * (brake_frames - 1) < evacuation_frames <= glide_frames
    and max_correction <= correction_nm_per_s2

pub fn Drive.new(rig: Rig, rate: FrameRate) -> Drive {
  claim never panics
  claim result.limits == rig.limits(rate)

  // The braking lasts a fifth of a second, and the glide at least three, rounded up to a frame.
  claim (result.brake_frames - 1) * 5 * rate.seconds
    < rate.frames
    <= result.brake_frames * 5 * rate.seconds
  claim result.glide_frames * rate.seconds >= 3 * rate.frames
  claim not is_time_to_level(rig, rate, result.glide_frames - 1)

  // An evacuation lasts a second, rounded up in the same way.
  claim (result.evacuation_frames - 1) * rate.seconds
    < rate.frames
    <= result.evacuation_frames * rate.seconds

  // Slow pistons get longer, so that a glide stays under their top speed.
  slowest = 2s * rig.travel_mm / rig.speed_mm_per_s
  time = max(glide_time, slowest)
  (limits, glide_frames) = (rig.limits(rate), rate.frames_in(time))
  proof glide_fits_its_time(rig, rate, limits, time.micros(), glide_frames)
  brake_frames = rate.frames_in(brake_time)
  Drive {
    limits,
    brake_frames,
    glide_frames,
    evacuation_frames: rate.frames_in(evacuation_time),
    max_correction: min(
      rate.per_frame(rate.per_frame(correction_nm_per_s2)),
      limits.step / brake_frames,
    ),
  }
}

// How much of a glide's S-curve is still to go.
internal inline fn Drive.still_to_go(self, frames_left: Size) -> Share {
  fixed.smoothstep(fixed.share_within(@glide_frames, frames_left))
}

// Whether a seat that took `step` to reach `pose` could still stop within its travel.
internal inline fn Drive.has_room_to_brake(self, pose: Pose, step: Pistons) -> Bool {
  require step.fits(1 << 40)

  @twice_stop(pose, step).fits(2 * @limits.travel)
}

// Twice the heights at which such a seat would stop. Braking evenly covers `brake_frames - 1` half
// steps.
inline fn Drive.twice_stop(self, pose: NearPose, step: Pistons) -> Pistons {
  require step.fits(1 << 47)

  half_steps = @brake_frames - 1
  Pistons {
    front: 2 * pose.front + half_steps * step.front,
    left: 2 * pose.left + half_steps * step.left,
    right: 2 * pose.right + half_steps * step.right,
  }
}

// Where one frame takes a seat that's making for `goal`.
internal inline fn Drive.next_pose(self, from: Pose, goal: NearPose) -> Pose {
  proved require from.is_within(@limits.travel)

  claim result.is_within(@limits.travel) and result.is_near(from, @limits.step)
  claim @is_safe_move(from, result) and @is_chase(from, goal.shrunk_to(@limits.travel), result)

  // The lookahead has nearly always made the goal fit already.
  step = goal.minus(from)
  if step.fits(@limits.step) {
    // Most poses are so far from the ends that they leave room to brake even at top speed.
    clear = @limits.travel - @limits.step * @brake_frames / 2
    if clear >= 0 and goal.fits(clear) { return goal }
    if goal.fits(@limits.travel) and @has_room_to_brake(goal, step) { return goal }
  }

  @chase(from, goal.shrunk_to(@limits.travel))
}

internal inline fn Drive.allows(self, from: Pose, to: NearPose) -> Bool {
  claim result == @is_safe_move(from, to)

  step = to.minus(from)
  step.fits(@limits.step) and @twice_stop(to, step).fits(2 * @limits.travel)
}

// Where one frame takes a seat that keeps up `slow_step`, and brakes the rest of its last `step`.
// The slow motion brakes too if there's no room for it.
internal fn Drive.braked(self, from: Pose, step: Step, slow_step: Pistons) -> Pose {
  require slow_step.fits(1 << 45)
  proved require from.is_within(@limits.travel)

  // A seat that has room to brake still has after keeping this much of its speed. The rest of the
  // motion brakes twice as hard as that, to make room for the slow part.
  kept = fixed.share_within(@brake_frames + 1, @brake_frames - 1)
  rest = step.minus(slow_step).scaled(kept).scaled(kept)
  @next_pose_via(from, from.plus(step.scaled(kept)), from.plus(slow_step).plus(rest))
}

// Where one frame takes a seat that's making for `goal`, and should at least get to `first`. The
// rest of the way gets only the speed and the room that are left, on all three pistons together.
internal fn Drive.next_pose_via(self, from: Pose, first: NearPose, goal: NearPose) -> Pose {
  proved require from.is_within(@limits.travel)

  claim result.is_within(@limits.travel) and @is_safe_move(from, result)
  claim @is_move_via(from, first, goal, result)

  if @allows(from, goal) { return goal }
  share = @share_left(from, first, goal)
  reduced = first.plus(goal.minus(first).scaled(share))
  prove if @is_safe_move(from, first) { @is_safe_move(from, reduced) } by {
    rounds_safely(self, from.front, first.front, goal.front, share)
    rounds_safely(self, from.left, first.left, goal.left, share)
    rounds_safely(self, from.right, first.right, goal.right, share)
  }

  prove if @is_safe_move(from, reduced) { reduced.is_within(@limits.travel) }
  @next_pose(from, reduced)
}

// How much of the way from `first` to `goal` there's speed and room for, in a move from `from`.
fn Drive.share_left(self, from: Pose, first: NearPose, goal: NearPose) -> Share {
  claim if @is_safe_move(from, first) {
    @is_safe_share(from, first, goal, result)
      and (result == fixed.one or not @is_safe_share(from, first, goal, result + 1))
  }

  (first_step, step) = (first.minus(from), goal.minus(from))
  for_speed = first_step.share_toward(step, @limits.step)
  for_travel =
    @twice_stop(first, first_step).share_toward(@twice_stop(goal, step), 2 * @limits.travel)
  min(for_speed, for_travel)
}

// Moves in a straight line toward `goal`, as far as the top speed allows while leaving room to
// brake. A seat may be switched off on any frame.
fn Drive.chase(self, from: Pose, goal: Pose) -> Pose {
  proved require from.is_within(@limits.travel) and goal.is_within(@limits.travel)

  claim @is_chase(from, goal, result)
  claim result.is_between(from, goal) and @is_safe_move(from, result)

  way = goal.minus(from)
  reach = way.reach()
  front = @longest_step(from.front, way.front, reach)
  left = @longest_step(from.left, way.left, reach)
  right = @longest_step(from.right, way.right, reach)
  distance = min(min(@limits.step, front), min(left, right))

  // The safe moves along the line are just those up to `distance`.
  prove every d in 0..=reach { @is_safe_move(from, from.along(goal, d)) == (d <= distance) } by {
    prove from.along(goal, d).distance_from(from) == d
  }

  prove @is_safe_move(from, from.along(goal, reach)) == (reach <= distance)
  from.toward(goal, distance)
}

// One piston has `way` to go from `height`, and the one with the farthest to go has `reach`. This
// is the longest step of that one which leaves this one room to brake.
fn Drive.longest_step(self, height: Int, way: Int, reach: Int) -> Size {
  proved require -@limits.travel <= height <= @limits.travel
  proved require -reach <= way <= reach <= 2 * @limits.travel

  claim result <= reach
  claim every distance in 0..=reach {
    step = part_of(way, distance, reach)
    (distance <= result) == @can_stop(height + step, step)
  }

  room = @limits.travel - if way > 0 { height } else { -height }
  own_step = 2 * room / (@brake_frames + 1)
  prove every distance in 0..=reach {
    step = part_of(way, distance, reach)
    @can_stop(height + step, step) == (-own_step <= step <= own_step)
      and (-own_step <= step <= own_step)
        == (way.abs() <= own_step or distance <= ((own_step + 1) * reach - 1) / way.abs())
  }

  if way.abs() <= own_step { reach } else { ((own_step + 1) * reach - 1) / way.abs() }
}

// The safe step for one piston that's nearest to the one it wants.
internal fn Drive.safe_step(self, height: Int, wanted: Int) -> Int {
  proved require -@limits.travel <= height <= @limits.travel

  claim -@limits.step <= result <= @limits.step and @can_stop(height + result, result)
  claim if -@limits.step <= wanted <= @limits.step and @can_stop(height + wanted, wanted) {
    result == wanted
  }

  up = min(@limits.step, 2 * (@limits.travel - height) / (@brake_frames + 1))
  down = min(@limits.step, 2 * (@limits.travel + height) / (@brake_frames + 1))
  wanted.clamp(-down, up)
}

// Whether a piston that took `step` to reach `height` would stop within `limit` of center, if it
// lost that speed evenly over the braking time.
spec fn Drive.stops_within(self, limit: Int, height: Int, step: Int) -> Bool {
  -2 * limit <= 2 * height + step * (@brake_frames - 1) <= 2 * limit
}

pub spec fn Drive.can_stop(self, height: Int, step: Int) -> Bool {
  @stops_within(@limits.travel, height, step)
}

pub spec fn Drive.can_brake(self, pose: Pistons, step: Pistons) -> Bool {
  @can_stop(pose.front, step.front)
    and @can_stop(pose.left, step.left)
    and @can_stop(pose.right, step.right)
}

// Whether one frame's move is within the top speed, and leaves every piston room to brake.
pub spec fn Drive.is_safe_move(self, from: Pistons, to: Pistons) -> Bool {
  to.is_near(from, @limits.step)
    and @can_stop(to.front, to.front - from.front)
    and @can_stop(to.left, to.left - from.left)
    and @can_stop(to.right, to.right - from.right)
}

// Whether a pose can be played as it is, in the frame after `previous`. It's within the top speed,
// and each piston is half a millimeter short of the end of travel, and could stop that short too.
pub spec fn Drive.can_play(self, previous: Pistons, pose: Pistons) -> Bool {
  limit = @limits.travel - 500_000
  pose.is_near(previous, @limits.step)
    and pose.is_within(limit)
    and @stops_within(limit, pose.front, pose.front - previous.front)
    and @stops_within(limit, pose.left, pose.left - previous.left)
    and @stops_within(limit, pose.right, pose.right - previous.right)
}

// Whether a move takes all three pistons the same fraction of the way to `goal`, and stops short
// only because another nanometer wouldn't be safe.
pub spec fn Drive.is_chase(self, from: Pistons, goal: Pistons, to: Pistons) -> Bool {
  if @is_safe_move(from, goal) { return to == goal }
  moved = to.distance_from(from)
  moved < goal.distance_from(from)
    and to == from.along(goal, moved)
    and not @is_safe_move(from, from.along(goal, moved + 1))
}

// Whether the point at this share of the way from `first` to `goal` is a safe move, with no
// rounding.
spec fn Drive.is_safe_share(self, from: Pose, first: NearPose, goal: NearPose, share: Int) -> Bool {
  (first_step, step) = (first.minus(from), goal.minus(from))
  first_step.is_within_at(step, share, @limits.step)
    and @twice_stop(first, first_step)
      .is_within_at(@twice_stop(goal, step), share, 2 * @limits.travel)
}

// Whether a move reaches `goal` if that's safe. If not, it takes all three pistons to `first`, and
// then the same share of the rest of the way. Only if `first` isn't safe either does it stop short
// of that.
pub spec fn Drive.is_move_via(
  self,
  from: Pose,
  first: NearPose,
  goal: NearPose,
  to: Pistons,
) -> Bool {
  if @is_safe_move(from, goal) { return to == goal }
  reduced = first.plus(goal.minus(first).scaled(@share_left(from, first, goal)))
  if @is_safe_move(from, first) {
    to == reduced
  } else {
    @is_chase(from, reduced.shrunk_to(@limits.travel), to)
  }
}

// The most that a piston's step changes from one frame to the next on its way back to level. The
// parts are the braking, the S-curve, the two together, and rounding.
pub spec fn Drive.max_speedup(self) -> Int {
  squared = @glide_frames * @glide_frames
  @limits.step / @brake_frames
    + 6 * @limits.travel / squared
    + 3 * @limits.step * @brake_frames / squared
    + 24
}

// The same for a seat that's on an evacuation's shortcut.
pub spec fn Drive.max_evacuation_speedup(self) -> Int {
  @limits.step / @brake_frames
    + @max_shortcut_speedup()
    + 3 * @limits.step * @brake_frames / (@evacuation_frames * @evacuation_frames)
    + 32
}

// The shortcut's own part of that, for which the travel and the top speed each set a limit.
pub spec fn Drive.max_shortcut_speedup(self) -> Int {
  min(
    6 * @limits.travel / (@evacuation_frames * @evacuation_frames),
    4 * @limits.step / @evacuation_frames,
  )
}

// How many frames an evacuation takes from the very end of the travel.
pub spec fn Drive.longest_evacuation(self) -> Int {
  opaque

  claim result >= @evacuation_frames and 2 * result * (@limits.step - 4) >= 3 * @limits.travel

  max(@evacuation_frames, (3 * @limits.travel).ceil_div(2 * (@limits.step - 4)))
}

// Whether this many frames last 3 seconds, and long enough to cover the travel at half the top
// speed.
pub spec fn is_time_to_level(rig: Rig, rate: FrameRate, frames: Int) -> Bool {
  frames * rate.seconds >= 3 * rate.frames
    and frames * rate.seconds * rig.speed_mm_per_s >= 2 * rig.travel_mm * rate.frames
}

// Whether this many frames last a second, and long enough to cover the travel 1.51 times at the top
// speed.
pub spec fn is_time_to_evacuate(rig: Rig, rate: FrameRate, frames: Int) -> Bool {
  frames * rate.seconds >= rate.frames
    and 100 * frames * rate.seconds * rig.speed_mm_per_s >= 151 * rig.travel_mm * rate.frames
}

// Whether a change of this many nanometers in a piston's step is gentle. Apart from 24 nm of
// rounding, it's an acceleration that's no more than losing the top speed in a fifth of a second,
// plus a little for the glide. For the default rig, that's 1570 mm/s².
pub spec fn is_gentle(rig: Rig, rate: FrameRate, change: Int) -> Bool {
  (speed, travel) = (rig.speed_mm_per_s * 1_000_000, rig.travel_mm * 1_000_000)
  nm_per_s2 = 51 * speed / 10 + min(2 * travel / 3 + 1, 11 * speed / 10)
  (change - 24) * rate.frames * rate.frames <= nm_per_s2 * rate.seconds * rate.seconds
}

// The same for an evacuation, with 32 nm of rounding. For the default rig, that's 2040 mm/s².
pub spec fn is_gentle_for_evacuation(rig: Rig, rate: FrameRate, change: Int) -> Bool {
  (speed, travel) = (rig.speed_mm_per_s * 1_000_000, rig.travel_mm * 1_000_000)
  nm_per_s2 = 56 * speed / 10 + min(6 * travel, 4 * speed)
  (change - 32) * rate.frames * rate.frames <= nm_per_s2 * rate.seconds * rate.seconds
}
