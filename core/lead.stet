// The film as an imaginary seat plays it, one that's always on and misses no frame. Each of its
// moves is safe, so a real seat that's where it is can stay exactly in step with it.

import ./drive { Drive }
import ./pistons { Pistons, level }
import ./rig { Pose, Step }
import ./washout { Parts }

// A part of the full ride, in billionths. Unlike a `Share`, it holds each percentage exactly.
pub type Portion = Int where 0 <= it <= 100 * per_percent
pub const per_percent = 10_000_000

// How hard a frame moves a piston, as a change of step.
pub type Roughness = Int where 0 <= it <= 6_000_000_000

pub data Lead {
  // Its poses in the latest frame and the two before, even if those were dropped.
  pose: Pose = level,
  previous: Pose = level,
  earlier: Pose = level,
  tilt: Pose = level,
  tilt_step: Step = level,
  // The latest frame's acceleration, or if it's more, the one that would brake its sudden motion.
  roughness: Roughness = 0,
}

// Makes for the next frame's pose. The gain nearly always makes that reachable, but a falling gain
// is a movement too. If the two are too much, the sudden motion falls behind, and the tilt doesn't.
pub fn Lead.advance(edit self, goal: Parts, drive: Drive) {
  proved require @pose.is_within(drive.limits.travel)
  proved require goal.whole().is_within(drive.limits.travel)

  claim @pose.is_within(drive.limits.travel) and @previous == old @pose
  claim @has_played(goal.whole(), old @tilt, goal.tilt, drive)
  claim if drive.is_safe_move(old @pose, goal.whole()) { @pose == goal.whole() }

  @tilt_step = goal.tilt.minus(@tilt)
  @tilt = goal.tilt
  (@earlier, @previous) = (@previous, @pose)
  @pose = drive.next_pose_via(@pose, @pose.plus(@tilt_step), goal.whole())
  @roughness = max(@speedup().reach(), @sudden_step().reach() / drive.brake_frames)
}

// The same moves at a part of their size, which is given for the latest frame and the two before.
pub fn Lead.at_strength(self, now: Portion, previous: Portion, earlier: Portion) -> Lead {
  claim result.pose.is_between(level, @pose)
  claim every percent in 0..=100 {
    if now == percent * per_percent { result.pose == @pose.at_percent(percent) }
  }

  Lead {
    pose: portion_of(@pose, now),
    previous: portion_of(@previous, previous),
    earlier: portion_of(@earlier, earlier),
    tilt: portion_of(@tilt, now),
    tilt_step: portion_of(@tilt_step, now),
    roughness: @roughness * now / (100 * per_percent),
  }
}

inline fn portion_of(full: Step, portion: Portion) -> Pistons {
  claim result.is_between(level, full) and result.is_fraction_of(full, portion, 100 * per_percent)

  whole = 100 * per_percent
  Pistons {
    front: full.front * portion / whole,
    left: full.left * portion / whole,
    right: full.right * portion / whole,
  }
}

// The part of the latest step that wasn't the tilt's.
pub fn Lead.sudden_step(self) -> Pistons { @pose.minus(@previous).minus(@tilt_step) }

// The latest step less the one before.
pub fn Lead.speedup(self) -> Pistons { @pose.minus(@previous).minus(@previous.minus(@earlier)) }

// Whether the latest move was safe, and made for `goal` with the tilt's whole step taken first.
pub spec fn Lead.has_played(
  self,
  goal: Pistons,
  tilt_before: Pistons,
  tilt: Pistons,
  drive: Drive,
) -> Bool {
  @tilt == tilt
    and tilt_before.is_within(1_000_000_000)
    and goal.is_within(drive.limits.travel)
    and drive.is_safe_move(@previous, @pose)
    and drive.is_move_via(@previous, @previous.plus(tilt.minus(tilt_before)), goal, @pose)
}
