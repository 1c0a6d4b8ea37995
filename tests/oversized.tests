// A movement that's too big for the pistons is played smaller, and never takes the tilt away.

import seats { Film, FrameRate, Motion, RateTerm, Rig, Row }
import ./helpers/rigs { heights, hundredths }
import ./helpers/showing { plain, row_on_the_road }
import ./helpers/tracks { pull, with_heave }

test "the gain shows when a movement is being reduced" {
  var row = row_on_the_road(100)
  expect row.gain_percent() == 100
  for frame in 100..120 { row.show(frame, _ => Motion { heave: 30_000 }) }
  expect 5 < row.gain_percent() < 20
}

test "a crash doesn't take the tilt away" {
  fps = each(24, 120)
  crash_at = 10 * fps
  seen = plain(with_heave(pull(fps), 20_000, crash_at, crash_at + fps / 6 - 1), fps)
  for now in seen[crash_at - fps..] { expect 950 <= now.felt.surge <= 1050 }
  expect seen[crash_at].felt.heave >= 2000 and seen[crash_at].gain_percent < 100
}

test "the tilt comes on time after a free fall" {
  var track = List.filled(24, Motion {})
  track.grow_by(48, Motion { heave: -9807 })
  track.grow_by(48, Motion { heave: 9807 })
  track.grow_by(240, Motion { surge: -1000 })
  seen = plain(track)
  expect (seen[168].felt.surge + 724).abs() <= 60
  expect (seen[192].felt.surge + 955).abs() <= 60
}

test "a falling seat starts toward center in the half second before it lands, and no sooner" {
  fall = with_heave(List.filled(100, Motion {}), -9807, 24, 47)
  landing = plain(with_heave(fall, 20_000, 48, 51))
  falling = plain(with_heave(fall, -9807, 48, 99))
  for frame in 0..=37 {
    expect (landing[frame].pistons == falling[frame].pistons) == (frame <= 36)
  }

  for (pose, height) in [(landing[47].pistons, -2087), (falling[47].pistons, -4900)] {
    expect heights(pose).all(nm => hundredths(nm) == height)
  }
}

test "a small rig's tilt leaves room for a drop, and isn't changed by it" {
  track = with_heave(List.filled(1100, Motion { surge: 2000, sway: 2000 }), -500, 960, 1099)
  seen = plain(track, rig: Rig { travel_mm: 30 })
  expect -500 <= seen[960].felt.heave <= -100
  before = seen[940].felt
  for now in seen[940..] {
    expect now.felt.surge >= 250 and (now.felt.surge - before.surge).abs() <= 20
    expect now.felt.sway >= 250 and (now.felt.sway - before.sway).abs() <= 20
  }
}

test "a shove is felt on its own frame while a lasting force takes all the travel that it may" {
  frames = each(60, 120)
  shove_at = 40 * frames
  var row = Row(Film { frame_count: 1 << 30, rate: FrameRate { frames } }, 1, Rig { travel_mm: 30 })

  // The force holds the left piston down, and the shove needs only the other two.
  (force, shoved) = (Motion { surge: 2000, sway: 2000 }, Motion { surge: 1500, sway: 2600 })
  for frame in 0..shove_at {
    row.show(frame, n => if n < shove_at { force } else { shoved })
  }

  before = row.compare(0).felt
  row.show(shove_at, _ => shoved)
  after = row.compare(0).felt

  expect row.gain_percent() == 100
  expect (after.surge - before.surge + 500).abs() <= 3
  expect (after.sway - before.sway - 600).abs() <= 3
}

// The worst error in the felt surge before a crash, while a car pulls at a steady 1 m/s².
fn false_surge_before_crash(frames_per_second: RateTerm) -> Int {
  crash_at = 10 * frames_per_second
  film = Film { frame_count: 11 * frames_per_second, rate: FrameRate { frames: frames_per_second } }
  var row = Row(film, 1), worst = 0
  for frame in 0..crash_at {
    row.show(frame, n => Motion { surge: 1000, heave: if n < crash_at { 0 } else { 30_000 } })
    if frame >= crash_at - frames_per_second {
      worst = max(worst, (Int(row.compare(0).felt.surge) - 1000).abs())
    }
  }

  worst
}

test "making room for a crash isn't felt, at any high frame rate" {
  expect false_surge_before_crash(each(60, 120, 240, 1000)) <= 10
}
