import ../tests/helpers/rigs { mm, rocking }
import ./film { FrameRate }
import ./rig { Rig }

fn film_at(frame: Int) -> Pose { rocking(frame, 20 * mm) }

test "a new gap is closed, and isn't overdue" {
  drive = Drive(Rig {}, FrameRate { frames: 50 })
  expect not Gap().is_open() and not Gap().is_overdue(drive)
}

test "a seat whose gap is overdue catches up gently" (tenths: (i8, i8, i8), first: u8) {
  drive = Drive(Rig {}, FrameRate { frames: 50 })
  (front, left, right) = (Int(tenths.0), Int(tenths.1), Int(tenths.2))
  var size = Pistons { front: front * mm / 10, left: left * mm / 10, right: right * mm / 10 }
  var pose = film_at(first).plus(size), step = film_at(first).minus(film_at(Int(first) - 1))
  var gap = Gap()
  for frame in Int(first) + 1..Int(first) + 25 {
    lead = Lead { pose: film_at(frame), previous: film_at(frame - 1), earlier: film_at(frame - 2) }
    (before, previous_step) = (pose, step)
    pose = gap.catch_up(pose, step, lead, drive)
    (step, size) = (pose.minus(before), pose.minus(lead.pose))
    expect (step.minus(previous_step).reach() - lead.speedup().reach()) * 50 * 50 <= 1000 * mm
  }

  expect size == level
}
