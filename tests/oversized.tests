// What a rider feels around a movement that's too big for the pistons.

import seats { Film, FrameRate, Motion, Rig, Row }

test "a shove is felt on its own frame while a lasting force takes all of a piston's travel" {
  frames = each(60, 120)
  shove_at = 40 * frames
  var row = Row(Film { frame_count: 1 << 30, rate: FrameRate { frames } }, 1, Rig { travel_mm: 30 })

  // The force holds the left piston down, and the shove needs only the other two.
  (force, shoved) = (Motion { surge: 2000, sway: 2000 }, Motion { surge: 1500, sway: 2600 })
  for frame in 0..shove_at {
    row.show(frame, n => if n < shove_at { force } else { shoved })
  }

  before = row.compare(0).felt
  row.show(shove_at, _ => shoved)
  after = row.compare(0).felt

  // The gain is read to a whole percent, which is up to 6 mm/s² of this shove.
  expect 60 < row.gain_percent() < 70
  expect (after.surge - before.surge + 5 * row.gain_percent()).abs() <= 8
  expect (after.sway - before.sway - 6 * row.gain_percent()).abs() <= 8
}
