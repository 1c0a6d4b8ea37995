import ./tests/helpers/showing { row_on_the_road }
import ./tests/helpers/tracks { road }

const cinema = FrameRate { frames: 24 }

test "a bump is played on its own frame, and not before" {
  rate = each(cinema, FrameRate { frames: 24_000, seconds: 1001 }, FrameRate { frames: 120 })
  bump = each(0, 1, 31, 32, 99, 511, 512)
  var row = Row(Film { frame_count: max(100, bump + 1), rate }, seat_count: 1)
  for frame in 0..=bump {
    expect row.is_parked()
    row.show(frame, n => Motion { heave: if n == bump { 1000 } else { 0 } })
  }

  expect row.compare(0).intended.heave == 1000 and 999 <= row.compare(0).felt.heave <= 1000
}

test "each of the film's frames is read once, in order, and shown once" {
  frame_count = each(0, 1, 11, 12, 13, 100)
  var row = Row(Film { frame_count, rate: cinema }, seat_count: each(0, 2)), asked = List<Int>()
  for frame in 0..frame_count {
    row.show(frame, n => {
      asked.push(n)
      road(n)
    })

    expect asked.size == min(frame + 12, frame_count)
  }

  expect asked == List.filled_by(frame_count, n => Int(n))
  expect row.next_frame() == frame_count
  expect row.show(frame_count, road) fails :not_in_film(_)
}

test "a wrong frame is refused, and changes nothing" {
  var row = row_on_the_road(10)
  expect row.show(9, road) fails :already_passed(9)
  expect row.show(-1, road) fails :not_in_film(-1)
  expect row.show(1000, road) fails :not_in_film(1000)
  before = row_on_the_road(10)
  expect (row.washout, row.lookahead, row.lead, row.intended)
    == (before.washout, before.lookahead, before.lead, before.intended)
  expect row.seats == before.seats
}

expect "{WrongFrame.not_in_film(7)}" == "the film has no frame 7"
expect "{WrongFrame.already_passed(7)}" == "the seats have already passed frame 7"

test "waiting for the film to start doesn't mute its opening" {
  var row = row_on_the_road(0)
  for _ in 0..10 { row.rest() }
  row.show(0, road)
  expect row.pistons(0) == row_on_the_road(1).pistons(0)
}

// A piston that has to slow down holds the other two back with it, and so delays what they play.
test "only the top speed or a falling gain puts a seat behind a film with no dropped frames" (
  rig: Rig,
  tuning: Tuning,
  rate: FrameRate,
  shots: [(Motion, u8); 4],
) {
  var track = List<Motion>()
  for (motion, frames) in shots { track.grow_by(frames, motion) }
  var row = Row(Film { frame_count: track.size, rate }, 1, rig, tuning)
  var washout = Washout(rig, tuning, rate), previous = level
  for frame, motion in track {
    (was_in_step, previous_gain) = (row.pistons(0) == previous, row.lookahead.gain)
    row.show(frame, n => track[n])
    (full, gain) = (washout.next(motion), row.lookahead.gain)
    wanted = Pistons {
      front: full.tilt.front + fixed.scale(full.sudden.front, gain),
      left: full.tilt.left + fixed.scale(full.sudden.left, gain),
      right: full.tilt.right + fixed.scale(full.sudden.right, gain),
    }

    is_within_speed = wanted.minus(previous).reach() <= row.drive.limits.step
    if was_in_step and is_within_speed and gain >= previous_gain { expect row.pistons(0) == wanted }

    previous = wanted
  }
}
