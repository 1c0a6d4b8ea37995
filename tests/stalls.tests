// What a rider feels when the film resumes after a few rests.

import seats { Row }
import ./showing { plain, pull, row_for, watch, with_heave }

fn rest_for(edit row: Row, rests: Int) {
  for _ in 0..rests { row.rest() }
}

test "a stall doesn't mute the ride" {
  track = with_heave(pull(), 1000, 252, 252)
  var row = row_for(track)
  _ = watch(edit row, track, 0, 240)
  rest_for(edit row, each(1, 12))
  expected = plain(track)
  for now in watch(edit row, track, 240, track.size) {
    if now.frame == 252 { expect 950 <= now.felt.heave <= 1050 }
    expect (now.felt.surge - expected[now.frame].felt.surge).abs() <= 300
    if now.frame >= 312 { expect now.pistons == expected[now.frame].pistons }
  }
}

test "after a pause of more than half a second, a seat fades in" {
  track = with_heave(pull(), 1000, 252, 252)
  var row = row_for(track)
  _ = watch(edit row, track, 0, 240)
  rest_for(edit row, 13)
  expect watch(edit row, track, 240, 253)[12].felt.heave < 150
}
