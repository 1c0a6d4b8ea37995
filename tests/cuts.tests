// A force over 100,000 mm/s², as in a cut between two shots, plays as if it were scaled down to
// that.

import seats { Film, FrameRate, Motion, Pistons, Rig, Row, Tuning }
import ./helpers/ride { Ride }
import ./helpers/showing { plain, row_for, watch }
import ./helpers/tracks { pull, with_heave }

// Thirty seconds of a steady surge, with `jump` added on frame 240 and taken away on 241.
fn cut(jump: Motion, steady: i32 = 0) -> List<Motion> {
  var track = List.filled(720, Motion { surge: steady })
  track[240] = Motion { ..jump, surge: steady + jump.surge }
  track[241] = Motion { surge: steady - jump.surge, sway: -jump.sway, heave: -jump.heave }
  track
}

const hundred_meters = Motion { surge: 57_600_000 }

test "a cut is over in three seconds" {
  seen = plain(with_heave(cut(hundred_meters), 1000, 312, 312))
  expect seen[312].gain_percent == 100
  expect seen[312].felt.surge == -7 and seen[312].felt.heave == 999
  expect seen == plain(with_heave(cut(Motion { surge: 100_000 }), 1000, 312, 312))
}

// A ride checks the limits and the intended motion on every frame.
test "a cut breaks no limit, doesn't silence the film, and is reported as the film's own motion" {
  jump = each(Motion { surge: 5_760_000 }, hundred_meters)
  var ride = Ride.through(cut(jump))
  ride.play(241)
  expect ride.row.compare(0).intended == jump
  ride.play(5 * 24)
  expect ride.row.gain_percent() == 100
  ride.play(720 - ride.row.next_frame())
}

test "a cut doesn't take the film's tilt away" {
  for now in plain(cut(hundred_meters, steady: 1000))[264..] {
    expect 800 <= now.felt.surge <= 1010
  }
}

test "a cut on all three axes keeps its direction" {
  seen = plain(cut(Motion { surge: 40_000_000, sway: -20_000_000, heave: 10_000_000 }))
  expect seen[264..].all(now => now.pistons.reach() <= 4_000_000)
  expect seen == plain(cut(Motion { surge: 100_000, sway: -50_000, heave: 25_000 }))
}

// The pistons in each frame of a still film that has this motion on frame 240 alone.
fn pistons_around(motion: Motion) -> List<Pistons> {
  var track = List.filled(480, Motion {})
  track[240] = motion
  plain(track).map(now => now.pistons)
}

test "a force that's just over 100,000 scales the other two down, rounding toward zero" {
  over = pistons_around(Motion { surge: 100_001, sway: 50_000, heave: -3 })
  expect over == pistons_around(Motion { surge: 100_000, sway: 49_999, heave: -2 })
  expect over != pistons_around(Motion { surge: 100_000, sway: 50_000, heave: -3 })
}

test "a cut is scaled down even if its frames are dropped, and the seat is in step 3 seconds later" {
  var track = pull(), scaled_track = pull()
  (track[240].surge, track[241].surge) = (57_601_000, -57_599_000)
  (scaled_track[240].surge, scaled_track[241].surge) = (100_000, -100_000)
  var row = row_for(track), scaled = copy row
  expect watch(edit row, track, 0, 240) == watch(edit scaled, scaled_track, 0, 240)
  seen = watch(edit row, track, 242, 480)
  expect seen == watch(edit scaled, scaled_track, 242, 480)
  expected = plain(track)
  for now in seen {
    if now.frame >= 313 { expect now.pistons == expected[now.frame].pistons }
  }
}

fn scaled_down(motion: Motion) -> Motion {
  forces = [Int(motion.surge), Int(motion.sway), Int(motion.heave)]
  largest = max(100_000, forces.map(force => force.abs()).max() else 0)
  scaled = forces.map(force => i32(force * 100_000 / largest))
  Motion { surge: scaled[0], sway: scaled[1], heave: scaled[2] }
}

test "on any rig, a force over 100,000 moves the seats as it does when it's scaled down to that" (
  rig: Rig,
  tuning: Tuning,
  rate: FrameRate,
  shots: [(Motion, u8); 4],
  dropped: u8,
) {
  var track = List<Motion>()
  for (motion, frames) in shots { track.grow_by(1 + frames % 40, motion) }
  for extreme in [100_000, -100_001, i32.min_value(), i32.max_value()] {
    track.push(Motion { ..shots[0].0, sway: extreme })
  }

  var row = Row(Film { frame_count: track.size, rate }, 1, rig, tuning), scaled = copy row
  for frame, motion in track {
    if frame == dropped { continue }
    row.show(frame, n => track[n])
    scaled.show(frame, n => scaled_down(track[n]))
    expect row.pistons(0) == scaled.pistons(0) and row.gain_percent() == scaled.gain_percent()
    expect row.compare(0).intended == motion
  }
}
