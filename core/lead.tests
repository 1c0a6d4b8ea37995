import ../tests/helpers/rigs { mm }
import ./film { FrameRate, Motion }
import ./lookahead { Cue, Lookahead }
import ./pistons { Pistons }
import ./rig { Rig }
import ./washout { Tuning, Washout }

test "a lift that's too fast gets the speed that the tilt leaves" {
  var lead = Lead {}
  tilt = Pistons { front: mm, left: -mm, right: -mm }
  lift = Pistons { front: 40 * mm, left: 40 * mm, right: 40 * mm }
  lead.advance(Parts { tilt, sudden: lift }, Drive(Rig {}, FrameRate { frames: 50 }))
  expect lead.pose == Pistons { front: 6 * mm, left: 4 * mm, right: 4 * mm }
}

// The shoves are left out, so that lasting lifts meet a changing tilt and nothing else leans.
test "a lift that falls behind never takes the tilt with it" (
  rig: Rig,
  tuning: Tuning,
  rate: FrameRate,
  shots: [(i16, i16, i16, u8); 4],
) {
  var tilting = Washout(rig, tuning, rate), lifting = copy tilting, poses = List<Parts>()
  for (surge, sway, heave, frames) in shots {
    for _ in 0..frames {
      tilt = tilting.next(Motion { surge, sway }).tilt
      poses.push(Parts { tilt, sudden: lifting.next(Motion { heave }).sudden })
    }
  }

  drive = Drive(rig, rate)
  var ring = Lookahead(rate), lead = Lead {}
  for pose in poses {
    while ring.has_room() and ring.added < poses.size {
      ring.push(Cue { camera: Motion {}, pose: poses[ring.added] }, drive)
    }

    lead.advance(ring.pop().pose, drive)
    lift = lead.pose.minus(pose.tilt)
    expect lift.left == lift.front and lift.right == lift.front
  }
}
