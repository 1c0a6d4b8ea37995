// Seats that play at less than full strength.

import seats { Film, FrameRate, Motion, Percent, Pistons, Rig, Row, Tuning }
import ./showing { plain, pull, row_for, share_of, watch, with_heave }

const level = Pistons { front: 0, left: 0, right: 0 }

fn row_at(track: [Motion], strengths: [Percent]) -> Row {
  var row = Row(Film { frame_count: track.size, rate: FrameRate { frames: 24 } }, strengths.size)
  for seat, percent in strengths { row.set_strength(seat, percent) }
  row
}

expect row_for(pull()).strength(0) == 100
expect Percent.of(-1) is none and Percent.of(101) is none

test "a strength that's set before the film scales the tilt and a reduced crash alike" {
  track = with_heave(pull(), 20_000, 240, 243)
  var row = row_at(track, [100, 50, 0])
  for full in plain(track) {
    row.show(full.frame, n => track[n])
    for seat, (percent, surge, heave) in [(100, 1000, 2503), (50, 500, 1251), (0, 0, 0)] {
      expect row.pistons(seat) == share_of(full.pistons, percent) and row.is_on(seat)
      if full.frame == 240 {
        (intended, felt) = (row.compare(seat).intended, row.compare(seat).felt)
        expect row.gain_percent() == 12 and intended.heave == 20_000
        expect (felt.surge - surge).abs() <= 2 and (felt.heave - heave).abs() <= 2
      }
    }
  }
}

test "on any rig, a seat plays exactly its share of any film" (
  rig: Rig,
  tuning: Tuning,
  rate: FrameRate,
  shots: [Motion; 5],
  percent: Percent,
) {
  var row = Row(Film { frame_count: 200, rate }, 2, rig, tuning)
  row.rest()
  row.set_strength(1, percent)
  for frame in 0..200 {
    row.show(frame, n => shots[n / 20 % 5])
    expect row.pistons(1) == share_of(row.pistons(0), percent)
  }
}

test "a seat that's set while it's off levels as before, and fades straight in to its strength" {
  track = pull()
  var row = row_for(track)
  for full in plain(track) {
    frame = full.frame
    for seat in 0..2 {
      if frame == 120 { row.switch_off(seat) }
      if frame == 240 { row.switch_on(seat) }
    }

    if frame == 130 { row.set_strength(1, 30) }
    row.show(frame, n => track[n])
    if frame <= 239 { expect row.pistons(1) == row.pistons(0) }
    if 191 <= frame <= 239 { expect row.pistons(1) == level }
    if frame >= 240 { expect row.compare(1).felt.surge <= 350 }
    if frame >= 312 { expect row.pistons(1) == share_of(full.pistons, 30) }
  }
}

test "a bump after a drop is felt at the seat's own strength" {
  track = with_heave(pull(), 1000, 53, 53)
  var row = row_at(track, [50])
  _ = watch(edit row, track, 0, 48)
  full = plain(track)
  for now in watch(edit row, track, 53, track.size) {
    if now.frame == 53 { expect 475 <= now.felt.heave <= 525 }
    if now.frame >= 125 { expect now.pistons == share_of(full[now.frame].pistons, 50) }
  }
}

test "a late start is at the seat's own strength from its first frame" {
  track = with_heave(pull(), 1000, 150, 150)
  var row = row_at(track, [50])
  full = plain(track)
  for now in watch(edit row, track, 150, track.size) {
    if now.frame == 150 { expect 475 <= now.felt.heave <= 525 }
    if now.frame >= 222 { expect now.pistons == share_of(full[now.frame].pistons, 50) }
  }
}

test "a seat at 0 stays level through drops, stalls and pauses" {
  track = with_heave(pull(), 20_000, 100, 110)
  var row = row_at(track, [0])
  _ = watch(edit row, track, 0, 103)
  for _ in 0..each(0, 5, 20) { row.rest() }
  expect watch(edit row, track, each(103, 108), 200).all(now => now.pistons == level)
}
