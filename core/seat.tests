import ../tests/helpers/rigs { mm, quick_enough, rocking }
import ./washout { Parts }

const standard = Drive(Rig {}, FrameRate { frames: 50 })

// A frame whose pose is this one, whether or not a seat could get there.
fn frame_at(pose: Pose) -> Tick { :frame(Lead { pose }) }

fn rocked_for(frames: Int) -> Seat {
  var seat = Seat()
  for frame in 0..frames { seat.advance(frame_at(rocking(frame)), standard) }
  seat
}

// The hardest that any piston is speeding up or slowing down, in mm/s².
fn Seat.jolt(self) -> Int { @speedup().reach() * 50 * 50 / mm }

fn Seat.state_name(self) -> Str {
  match @state {
    :playing => "playing"
    :fading_in(_) => "fading_in"
    :closing_gap(_, _) => "closing_gap"
    :stalled(_, _, _) => "stalled"
    :leveling(_) => "leveling"
  }
}

test "each tick leads from one state to another as the table in seat.stet says" {
  (frame, drop) = (frame_at(level), Tick.frame_after_drop(Lead {}))
  ways_in: List<List<Tick>> = [[], [:pause, frame], [drop], [:stall], [:pause]]
  rows = [
    ["playing", "playing", "closing_gap", "stalled"],
    ["fading_in", "fading_in", "closing_gap", "stalled"],
    ["closing_gap", "closing_gap", "closing_gap", "stalled"],
    ["stalled", "closing_gap", "closing_gap", "stalled"],
    ["leveling", "fading_in", "fading_in", "leveling"],
  ]

  row = each(0..5)
  var seat = Seat()
  for tick in ways_in[row] { seat.advance(tick, standard) }
  expect seat.state_name() == rows[row][0]
  for column, tick in [frame, drop, :stall, :pause] {
    var on = copy seat, off = copy seat
    off.switch_off()
    on.advance(tick, standard)
    off.advance(tick, standard)
    expect on.state_name() == if tick is :pause { "leveling" } else { rows[row][column + 1] }
    expect off.state_name() == "leveling"
  }

  for _ in 0..standard.glide_frames { seat.advance(frame, standard) }
  expect seat.state_name() == "playing"
}

test "a seat plays a pose that's within its limits exactly" {
  frame = each(0..50)
  expect rocked_for(frame + 1).pose == rocking(frame)
}

test "a pose that's out of reach is reduced on all three pistons" {
  var seat = Seat()
  pose = Pistons { front: 600 * mm, left: -300 * mm, right: 100 * mm }
  seat.advance(frame_at(pose), standard)
  expect seat.pose == Pistons { front: 6 * mm, left: -3 * mm, right: mm }
  for _ in 0..200 { seat.advance(frame_at(pose), standard) }

  // It slows as it nears the end, and stops where even a 1 nm step would leave no room to brake.
  expect seat.pose == Pistons { front: 60 * mm - 5, left: -30 * mm + 5, right: 10 * mm - 5 }
}

test "a piston that's at the end of its travel doesn't hold the others back" {
  var seat = Seat { pose: Pistons { front: 60 * mm - 1, left: 0, right: 0 } }
  seat.advance(frame_at(Pistons { front: 60 * mm, left: 20 * mm, right: -10 * mm }), standard)
  expect seat.pose == Pistons { front: 60 * mm - 1, left: 6 * mm, right: -3 * mm }
}

test "a seat that's let go in mid-swing brakes, then only nears level, and is there in 3 s" {
  var seat = rocked_for(each(10..60))

  // Losing 250 mm/s in a fifth of a second takes 1250 mm/s², and the S-curve adds under 50.
  for _ in 0..10 {
    seat.advance(:pause, standard)
    expect seat.jolt() < 1300
  }

  for _ in 10..150 {
    before = seat.pose.reach()
    seat.advance(:pause, standard)
    expect seat.pose.reach() <= before and seat.jolt() < 50
  }

  expect seat.pose == level
  seat.advance(:pause, standard)
  expect seat.pose == level and seat.jolt() < 50
}

test "a seat rejoins the film gently, and is exactly in step after 3 s" {
  var seat = Seat()
  seat.advance(:pause, standard)
  seat.advance(frame_at(rocking(12)), standard)
  expect seat.jolt() < 50
  for frame in 13..162 { seat.advance(frame_at(rocking(frame)), standard) }
  expect seat.pose == rocking(161)
}

test "playing with the switch doesn't jolt the seat" (holds: List<u8>) {
  var seat = rocked_for(10), frame = 10
  for turn, hold in holds {
    for _ in 0..=hold {
      seat.advance(if turn % 2 == 0 { :pause } else { frame_at(rocking(frame)) }, standard)
      frame += 1

      // The rocking itself reaches 1563 mm/s². A dead stop would be 12,500.
      expect seat.jolt() < 1700
    }
  }
}

test "slow pistons get a longer glide, and never need their top speed" {
  drive = Drive(Rig { speed_mm_per_s: 10 }, FrameRate { frames: 50 })
  var seat = Seat { pose: Pistons { front: 60 * mm, left: 0, right: -60 * mm } }
  for _ in 0..12 * 50 {
    seat.advance(:pause, drive)
    expect 0 < seat.step.reach() < drive.limits.step
  }

  expect seat.pose == level
}

test "a seat starts to rejoin the film by the time that it has braked, on any rig" (
  rig: Rig,
  rate: FrameRate,
  swings: [(i32, i32, i32, u8); 3],
  paused: u8,
) {
  drive = Drive(rig, rate)
  var seat = Seat(), pose = level
  for (front, left, right, frames) in swings {
    pose = Pistons { front, left, right }.shrunk_to(drive.limits.travel)
    for _ in 0..frames { seat.advance(frame_at(pose), drive) }
  }

  for _ in 0..paused { seat.advance(:pause, drive) }
  for _ in 0..=max(drive.brake_frames - paused, 0) { seat.advance(frame_at(pose), drive) }
  expect seat.state is :playing | :fading_in(_)
}

// This lead makes for each goal in turn as fast as it may, which is harder to follow than any film.
test "a gap closes in ten thirds of a glide's time, whatever the lead does" (
  rig: Rig,
  rate: FrameRate,
  goals: [(i8, i8, i8); 4],
  count: u8,
  hold: u8,
  dropped: u8,
) {
  drive = Drive(quick_enough(rig, rate, most_frames: 5000), rate)
  var seat = Seat(), lead = Lead {}
  resumed = 101 + Int(dropped)
  in_step = resumed + 10 * drive.glide_frames / 3
  for frame in 0..in_step + 20 {
    (front, left, right) = goals[frame / (1 + hold % 8) % (2 + count % 3)]
    goal = Pistons { front: front * 1000 * mm, left: left * 1000 * mm, right: right * 1000 * mm }
    lead.advance(Parts { tilt: level, sudden: goal.shrunk_to(drive.limits.travel) }, drive)
    if frame == resumed {
      seat.advance(:frame_after_drop(lead), drive)
    } else if not 100 <= frame < resumed {
      seat.advance(:frame(lead), drive)
    }

    if frame >= in_step { expect seat.pose == lead.pose }
  }
}
