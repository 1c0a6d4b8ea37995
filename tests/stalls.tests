// What a rider feels when the film resumes after a few rests.

import seats { Film, FrameRate, Motion, Row }
import ./helpers/films { pull, with_heave }
import ./helpers/showing { plain, row_for, watch }

fn rest_for(edit row: Row, rests: Int) {
  for _ in 0..rests { row.rest() }
}

test "a stall doesn't mute the ride" {
  track = with_heave(pull(), 1000, 252, 252)
  var row = row_for(track)
  _ = watch(edit row, track, 0, 240)
  rest_for(edit row, each(1, 12))
  expected = plain(track)
  for now in watch(edit row, track, 240, track.size) {
    if now.frame == 252 { expect 950 <= now.felt.heave <= 1050 }
    expect (now.felt.surge - expected[now.frame].felt.surge).abs() <= 300
    if now.frame >= 312 { expect now.pistons == expected[now.frame].pistons }
  }
}

test "after a pause of more than half a second, a seat fades in" {
  track = with_heave(pull(), 1000, 252, 252)
  var row = row_for(track)
  _ = watch(edit row, track, 0, 240)
  rest_for(edit row, 13)
  expect watch(edit row, track, 240, 253)[12].felt.heave < 150
}

// A still film, whose last frame has a bump of 1000.
const bump_at = 1000

fn camera(frame: Size) -> Motion {
  Motion { heave: if frame == bump_at { 1000 } else { 0 } }
}

fn row_before(end: Int, rate: FrameRate = FrameRate { frames: 24 }) -> Row {
  var row = Row(Film { frame_count: bump_at + 1, rate }, 1)
  for frame in 0..end { row.show(frame, camera) }
  row
}

fn bump_felt(take row: Row) -> Int {
  row.show(bump_at, camera)
  row.compare(0).felt.heave
}

test "a stall is half a second or less at any rate, with or without dropped frames" {
  (frames, seconds, longest) = each((24, 1, 12), (24_000, 1001, 11), (25, 1, 12), (1000, 1, 500))
  var row = row_before(bump_at - each(0, 7), FrameRate { frames, seconds })
  rest_for(edit row, longest)
  expect bump_felt(row) >= 990
  row.rest()
  expect bump_felt(row) < 10
}

test "one rest is a stall at 2 frames a second, and a pause at 1" {
  (fps, felt) = each((2, 10), (1, 2))
  track = with_heave(List.filled(20, Motion {}), 10, 10, 10)
  var row = row_for(track, fps)
  _ = watch(edit row, track, 0, 10)
  row.rest()
  expect watch(edit row, track, 10, 11)[0].felt.heave == felt
}

test "stalls with a frame between them don't add up to a pause" {
  var row = row_before(bump_at - 1)
  rest_for(edit row, 12)
  row.show(bump_at - 1, camera)
  rest_for(edit row, 12)
  expect bump_felt(row) >= 990
}

test "a seat that was off for any of a stall fades in" {
  var row = row_before(bump_at)
  off_at = each(0..3)
  for rest in 0..3 {
    if rest == off_at { row.switch_off(0) }
    row.rest()
    row.switch_on(0)
  }

  expect bump_felt(row) < 10
}

test "a seat that's fading in goes on from the strength that it had before a stall" {
  var row = row_before(bump_at - 36)
  row.switch_off(0)
  row.show(bump_at - 36, camera)
  row.switch_on(0)
  for frame in bump_at - 35..bump_at { row.show(frame, camera) }
  rest_for(edit row, each(0, 1, 12))
  expect 490 <= bump_felt(row) <= 510
}

test "a stall on the way to the end of travel doesn't stop a seat dead" {
  fps = each(24, 120)
  track = with_heave(List.filled(6 * fps, Motion {}), 6000, fps, 3 * fps)
  stalled_at = fps + each(1..10) * fps / 24
  var row = row_for(track, fps)
  _ = watch(edit row, track, 0, stalled_at)
  rest_for(edit row, each(1..6) * fps / 24)
  expected = plain(track, fps)
  for now in watch(edit row, track, stalled_at, track.size) {
    // Keeping room to brake can slow a piston twice as hard as braking does.
    expect now.felt.heave.abs() <= max(3000, expected[now.frame].felt.heave.abs() + 1570)
  }

  expect row.pistons(0) == expected[track.size - 1].pistons
}
