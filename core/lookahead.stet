// A ring of the next half second's poses. When one of them is too big or too fast, the gain is
// eased down before it arrives, so that the movement is played smaller, and isn't cut off.

import ./film { FrameRate, Motion }
import ./fixed { Share, share_within }
import ./pistons { Pistons, level }
import ./seat { Drive }

const capacity = 32
const horizon = 500ms

// The gain comes back over at least this time, and adds at most this speed to any piston, so that
// its return isn't felt as a movement of its own.
const recovery_time = 1s
const recovery_nm_per_s = 5_000_000

// A frame's motion, and the pose that plays it.
pub data Cue { camera: Motion, pose: Pistons }

pub type Depth = Int where 1 <= it <= capacity

// Frame n is kept at n % capacity, from when it's added until it's taken.
pub type Lookahead {
  cues: [Cue; capacity] = [Cue { camera: Motion {}, pose: level }; capacity],
  // The greatest gain at which each cue fits.
  ceilings: [Share; capacity] = [fixed.one; capacity],
  pub readonly added: Size = 0,
  pub readonly taken: Size = 0,
  // The gain for the frame that was taken last.
  pub readonly gain: Share = fixed.one,
  pub readonly depth: Depth,
  max_gain_rise: Share,
  recovery_step: Size,
} where taken <= added <= taken + depth

pub fn Lookahead.new(rate: FrameRate) -> Lookahead {
  Lookahead {
    depth: min(rate.frames_in(horizon), capacity),
    max_gain_rise: share_within(rate.frames_in(recovery_time), 1),
    recovery_step: rate.per_frame(recovery_nm_per_s),
  }
}

pub fn Lookahead.has_room(self) -> Bool { @added - @taken < @depth }

pub fn Lookahead.push(edit self, cue: Cue, drive: Drive) {
  require @has_room()

  // Before frame 0, this slot still holds the level pose.
  previous = @cues[(@added + capacity - 1) % capacity].pose
  @ceilings[@added % capacity] = ceiling(cue.pose, cue.pose.minus(previous), drive)
  @cues[@added % capacity] = cue
  @added += 1
}

// The stopping point has to fit too, since a seat may be switched off on any frame.
fn ceiling(pose: Pistons, step: Pistons, drive: Drive) -> Share {
  farthest = max(pose.reach(), drive.stopping_point(pose, step).reach())
  min(share_within(farthest, drive.limits.travel), share_within(step.reach(), drive.limits.step))
}

// Takes the oldest frame, with its pose reduced by the gain.
pub fn Lookahead.pop(edit self) -> Cue {
  require @taken < @added

  cue = @cues[@taken % capacity]
  @gain = @next_gain(cue.pose)
  @taken += 1
  Cue { ..cue, pose: cue.pose.scaled(@gain) }
}

// The gain rises if it can, and otherwise falls on the gentlest straight line that stays under
// every ceiling in view.
fn Lookahead.next_gain(self, pose: Pistons) -> Share {
  rise = min(@max_gain_rise, share_within(pose.reach(), @recovery_step))
  var gain = min(@gain + rise, fixed.one)
  for ahead in 0..@added - @taken {
    limit = @ceilings[(@taken + ahead) % capacity]
    if limit < gain {
      gain = min(gain, limit + max(@gain - limit, 0) * ahead / (ahead + 1))
    }
  }

  gain
}
