// A ring of the next half second's poses. When one of them is too big or too fast, the gain is
// eased down before it arrives, so that the movement is played smaller, and isn't cut off. The gain
// applies only to sudden motion, which gets the travel and the speed that the tilt leaves.

import ./drive { Drive }
import ./film { FrameRate, Motion }
import ./fixed { Share, share_within }
import ./pistons { Pistons, is_within_at, level, part_of }
import ./rig { clearance }
import ./washout { Parts, still }

const horizon = 500ms

// Enough for the horizon at the highest frame rate.
const capacity = 512

// The gain comes back over at least this time, and adds at most this speed to any piston, so that
// its return isn't felt as a movement of its own.
const recovery_time = 1s
const recovery_nm_per_s = 5_000_000

// A frame's motion, and the pose that plays it.
pub data Cue { camera: Motion, pose: Parts }

pub type Depth = Int where 1 <= it <= capacity

// Frame n is kept at n % capacity, from when it's added until it's taken.
pub type Lookahead {
  cues: [Cue; capacity] = [Cue { camera: Motion {}, pose: still }; capacity],
  // The greatest gain at which each cue fits.
  ceilings: [Share; capacity] = [fixed.one; capacity],
  // How far each cue's sudden motion takes a piston.
  reaches: [Int; capacity] = [0; capacity],
  // For each of the frames taken last, a gain that suited every cue then in view.
  safe_gains: [Share; capacity] = [fixed.one; capacity],
  pub readonly added: Size = 0,
  pub readonly taken: Size = 0,
  // The gain for the frame that was taken last.
  pub readonly gain: Share = fixed.one,
  pub readonly depth: Depth,
  max_gain_rise: Share,
  recovery_step: Size,
} where taken <= added <= taken + depth
  // Each safe gain that will be averaged for a frame is under that frame's ceiling.
  claim if @taken > 0 {
    every frame in @taken..@added {
      every earlier in frame - @depth + 1..@taken {
        @safe_gains[(earlier + capacity) % capacity] <= @ceilings[frame % capacity]
      }
    }
  }

pub fn Lookahead.new(rate: FrameRate) -> Lookahead {
  Lookahead {
    depth: rate.frames_in(horizon),
    max_gain_rise: share_within(rate.frames_in(recovery_time), 1),
    recovery_step: rate.per_frame(recovery_nm_per_s),
  }
}

pub fn Lookahead.has_room(self) -> Bool { @added - @taken < @depth }

pub fn Lookahead.push(edit self, cue: Cue, drive: Drive) {
  require @has_room() and @added < 1 << 56
  proved require @is_topped_up() and cue.pose.tilt.is_within(drive.limits.travel - clearance)

  claim @added == old @added + 1
  claim @cue(old @added) == cue
  claim every frame in @taken..old @added { @cue(frame) == (old self).cue(frame) }
  claim if (old self).is_for(drive) { @is_for(drive) }
  claim @last_pose() == cue.pose
  claim if (old self).is_at_full_size()
      and drive.can_play((old self).last_pose().whole(), cue.pose.whole()) {
    @is_at_full_size()
  }

  // Before frame 0, this slot still holds the level pose.
  previous = @cues[(@added + capacity - 1) % capacity].pose
  @ceilings[@added % capacity] = ceiling(cue.pose, previous, drive)
  @reaches[@added % capacity] = cue.pose.sudden.reach()
  @cues[@added % capacity] = cue
  @added += 1
}

// The stopping point has to fit too, since a seat may be switched off on any frame.
fn ceiling(pose: Parts, previous: Parts, drive: Drive) -> Share {
  proved require pose.tilt.is_within(drive.limits.travel - clearance)

  claim if drive.can_play(previous.whole(), pose.whole()) { result == fixed.one }
  claim pose.at_gain(result).is_within(drive.limits.travel)

  (tilt, whole) = (pose.tilt, pose.whole())
  (tilt_step, step) = (tilt.minus(previous.tilt), whole.minus(previous.whole()))
  (tilt_stop, stop) = (stopping_point(tilt, tilt_step, drive), stopping_point(whole, step, drive))
  travel = drive.limits.travel - clearance
  for_travel = min(tilt.share_toward(whole, travel), tilt_stop.share_toward(stop, travel))
  gain = min(for_travel, tilt_step.share_toward(step, drive.limits.step))
  proof {
    rounds_inward(tilt.front, pose.sudden.front, gain, travel)
    rounds_inward(tilt.left, pose.sudden.left, gain, travel)
    rounds_inward(tilt.right, pose.sudden.right, gain, travel)
  }

  gain
}

// Where a seat would come to rest if it began to brake after taking `step` to reach `pose`.
//
// This is half of `Drive.twice_stop`, but with the braking distance rounded toward zero. That one
// has to be exact, since it keeps a piston within its travel. Here the clearance covers the half
// nanometer. Using the exact one would change the gain slightly, and the pistons with it.
inline fn stopping_point(pose: Pistons, step: Pistons, drive: Drive) -> Pistons {
  half_steps = drive.brake_frames - 1
  Pistons {
    front: pose.front + step.front * half_steps / 2,
    left: pose.left + step.left * half_steps / 2,
    right: pose.right + step.right * half_steps / 2,
  }
}

// Takes the oldest frame, with its sudden motion reduced by the gain.
pub fn Lookahead.pop(edit self) -> Cue {
  require @taken < @added

  claim @taken == old @taken + 1
  claim result.camera == @cue(old @taken).camera
  claim result.pose.tilt == @cue(old @taken).pose.tilt
  claim result.pose.whole() == @cue(old @taken).pose.at_gain(@gain)
  claim if (old self).is_at_full_size() { @is_at_full_size() }
  claim @gain <= @ceilings[old @taken % capacity]

  // The gain makes the pose fit, so the travel limit has nothing left to cut off.
  claim every drive: Drive {
    if (old self).is_for(drive) {
      @is_for(drive) and result.pose.whole().is_within(drive.limits.travel)
    }
  }

  cue = @cues[@taken % capacity]
  safe_gain = @safe_gain()

  // A film may open with an oversized movement, and there's no earlier frame to ease down in.
  if @taken == 0 { @safe_gains = [safe_gain; capacity] }
  @safe_gains[@taken % capacity] = safe_gain
  @gain = @eased_gain()
  @taken += 1

  // This is spelled out because the prover only sometimes finds it.
  prove every drive: Drive {
    if (old self).is_for(drive) { cue.pose.at_gain(@gain).is_within(drive.limits.travel) }
  } by {
    fits_under_ceiling(cue.pose, @gain, @ceilings[old @taken % capacity], drive.limits.travel)
  }

  Cue { ..cue, pose: Parts { ..cue.pose, sudden: cue.pose.sudden.scaled(@gain) } }
}

// The greatest gain that's under every ceiling in view, and hasn't recovered too quickly.
fn Lookahead.safe_gain(self) -> Share {
  claim every frame in @taken..@added { result <= @ceilings[frame % capacity] }
  claim if @is_at_full_size() { result == fixed.one }

  var lowest: Share = fixed.one, farthest = 0
  for frame in @taken..@added {
    lowest = min(lowest, @ceilings[frame % capacity])
    farthest = max(farthest, @reaches[frame % capacity])
  }

  previous = @safe_gains[(@taken + capacity - 1) % capacity]
  if lowest <= previous { return lowest }
  min(lowest, previous + min(@max_gain_rise, share_within(farthest, @recovery_step)))
}

// An average of the last `depth` safe gains. Each of them had this frame in view, so the average is
// safe for it too. The weights taper at both ends, since a corner in the gain is felt as a kick.
fn Lookahead.eased_gain(self) -> Share {
  spec limit = @ceilings[@taken % capacity]
  proved require every age in 0..@depth {
    @safe_gains[(@taken + capacity - age) % capacity] <= limit
  }

  claim result <= limit
  claim if @is_at_full_size() { result == fixed.one }

  var sum = 0, total_weight = 0
  for age in 0..@depth {
    invariant sum <= total_weight * limit
    invariant if @is_at_full_size() { sum == total_weight * fixed.one }

    weight = (age + 1) * (@depth - age)
    sum += weight * @safe_gains[(@taken + capacity - age) % capacity]
    total_weight += weight
  }

  sum / total_weight
}

pub spec fn Lookahead.cue(self, frame: Size) -> Cue { @cues[frame % capacity] }

pub spec fn Lookahead.last_pose(self) -> Parts { @cues[(@added + capacity - 1) % capacity].pose }

// Whether nothing has had to be reduced.
pub spec fn Lookahead.is_at_full_size(self) -> Bool {
  @gain == fixed.one and every slot in 0..capacity {
    @ceilings[slot] == fixed.one and @safe_gains[slot] == fixed.one
  }
}

// Whether the ring was full when the last frame was taken. A frame that's added later than that
// comes too late for the gain to ease down.
pub spec fn Lookahead.is_topped_up(self) -> Bool { @taken == 0 or @added >= @taken + @depth - 1 }

// Whether each pose in the ring would be within the travel, at no gain and at its ceiling.
pub spec fn Lookahead.is_for(self, drive: Drive) -> Bool {
  every frame in @taken..@added {
    pose = @cues[frame % capacity].pose
    pose.tilt.is_within(drive.limits.travel)
      and pose.at_gain(@ceilings[frame % capacity]).is_within(drive.limits.travel)
  }
}

proof fn fits_under_ceiling(pose: Parts, gain: Share, limit: Share, travel: Size) {
  require gain <= limit

  claim if pose.tilt.is_within(travel) and pose.at_gain(limit).is_within(travel) {
    pose.at_gain(gain).is_within(travel)
  }
}

// Rounding only takes a piston back toward the tilt.
proof fn rounds_inward(tilt: Int, sudden: Int, gain: Share, limit: Int) {
  require -limit <= tilt <= limit and is_within_at(tilt, tilt + sudden, gain, limit)

  claim -limit <= tilt + part_of(sudden, gain, fixed.one) <= limit
}
