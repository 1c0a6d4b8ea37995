// The film as an imaginary seat plays it, one that's always on and misses no frame. Each of its
// moves is safe, so a real seat that's where it is can stay exactly in step with it.

import ./drive { Drive }
import ./pistons { level }
import ./rig { Pose }
import ./washout { Parts }

pub type Lead { pub readonly pose: Pose = level, tilt: Pose = level }

pub fn Lead.new() -> Lead { Lead {} }

// Makes for the next frame's pose. The gain nearly always makes that reachable, but a falling gain
// is a movement too. If the two are too much, the sudden motion falls behind, and the tilt doesn't.
pub fn Lead.advance(edit self, goal: Parts, drive: Drive) {
  proved require @pose.is_within(drive.limits.travel)
  proved require goal.whole().is_within(drive.limits.travel)

  claim @pose.is_within(drive.limits.travel) and drive.is_safe_move(old @pose, @pose)

  tilted = @pose.plus(goal.tilt.minus(@tilt))
  @pose = drive.next_pose_via(@pose, tilted, goal.whole())
  @tilt = goal.tilt
}
