import ./film { FrameRate }
import ./rig { Rig }

const mm = 1_000_000

// A rocking motion, of one swing a second and up to 125 mm/s, at 50 frames a second.
fn rocking(frame: Int) -> Pose {
  height = (20e6 * (F64(frame) / 8.0).sin()).to_int() else panic("a sine is finite")
  Pistons { front: height, left: -height / 2, right: height / 4 }
}

test "a seat that's overdue catches up gently" (tenths: (i8, i8, i8), first: u8) {
  drive = Drive(Rig {}, FrameRate { frames: 50 })
  (front, left, right) = (Int(tenths.0), Int(tenths.1), Int(tenths.2))
  var size = Pistons { front: front * mm / 10, left: left * mm / 10, right: right * mm / 10 }
  var pose = rocking(first).plus(size), step = rocking(first).minus(rocking(Int(first) - 1))
  for frame in Int(first) + 1..Int(first) + 25 {
    lead = Lead { pose: rocking(frame), previous: rocking(frame - 1), earlier: rocking(frame - 2) }
    (before, previous_step) = (pose, step)
    pose = catch_up(pose, step, lead, drive)
    (step, size) = (pose.minus(before), pose.minus(lead.pose))
    expect (step.minus(previous_step).reach() - lead.speedup().reach()) * 50 * 50 <= 1000 * mm
  }

  expect size == level
}
