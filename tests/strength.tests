// Seats that play at less than full strength.

import seats { Film, FrameRate, Motion, Percent, Rig, Row, Tuning }
import ./helpers/films { pull, shaky, with_heave }
import ./helpers/ride { Ride }
import ./helpers/rigs { hundredths, level, share_of }
import ./helpers/showing { plain, row_for, watch, watch_shaky }

fn row_at(track: [Motion], strengths: [Percent]) -> Row {
  var row = Row(Film { frame_count: track.size, rate: FrameRate { frames: 24 } }, strengths.size)
  for seat, percent in strengths { row.set_strength(seat, percent) }
  row
}

expect row_for(pull()).strength(0) == 100 and row_for(pull()).house_limit() == 100
expect Percent.of(-1) is none and Percent.of(101) is none

test "a strength that's set before the film scales the tilt and a reduced crash alike" {
  track = with_heave(pull(), 20_000, 240, 243)
  var row = row_at(track, [100, 50, 0])
  for full in plain(track) {
    row.show(full.frame, n => track[n])
    for seat, (percent, surge, heave) in [(100, 1000, 2503), (50, 500, 1251), (0, 0, 0)] {
      expect row.pistons(seat) == share_of(full.pistons, percent) and row.is_on(seat)
      if full.frame == 240 {
        (intended, felt) = (row.compare(seat).intended, row.compare(seat).felt)
        expect row.gain_percent() == 12 and intended.heave == 20_000
        expect (felt.surge - surge).abs() <= 2 and (felt.heave - heave).abs() <= 2
      }
    }
  }
}

test "on any rig, a seat plays exactly its share of any film" (
  rig: Rig,
  tuning: Tuning,
  rate: FrameRate,
  shots: [Motion; 5],
  percent: Percent,
) {
  var row = Row(Film { frame_count: 200, rate }, 2, rig, tuning)
  row.rest()
  row.set_strength(1, percent)
  for frame in 0..200 {
    row.show(frame, n => shots[n / 20 % 5])
    expect row.pistons(1) == share_of(row.pistons(0), percent)
  }
}

test "a seat that's set while it's off levels as before, and fades straight in to its strength" {
  track = pull()
  var row = row_for(track)
  for full in plain(track) {
    frame = full.frame
    for seat in 0..2 {
      if frame == 120 { row.switch_off(seat) }
      if frame == 240 { row.switch_on(seat) }
    }

    if frame == 130 { row.set_strength(1, 30) }
    row.show(frame, n => track[n])
    if frame <= 239 { expect row.pistons(1) == row.pistons(0) }
    if 191 <= frame <= 239 { expect row.pistons(1) == level }
    if frame >= 240 { expect row.compare(1).felt.surge <= 350 }
    if frame >= 312 { expect row.pistons(1) == share_of(full.pistons, 30) }
  }
}

test "a bump after a drop is felt at the seat's own strength" {
  track = with_heave(pull(), 1000, 53, 53)
  var row = row_at(track, [50])
  _ = watch(edit row, track, 0, 48)
  full = plain(track)
  for now in watch(edit row, track, 53, track.size) {
    if now.frame == 53 { expect 475 <= now.felt.heave <= 525 }
    if now.frame >= 125 { expect now.pistons == share_of(full[now.frame].pistons, 50) }
  }
}

test "a late start is at the seat's own strength from its first frame" {
  track = with_heave(pull(), 1000, 150, 150)
  var row = row_at(track, [50])
  full = plain(track)
  for now in watch(edit row, track, 150, track.size) {
    if now.frame == 150 { expect 475 <= now.felt.heave <= 525 }
    if now.frame >= 222 { expect now.pistons == share_of(full[now.frame].pistons, 50) }
  }
}

test "a seat at 0 stays level through drops, stalls and pauses" {
  track = with_heave(pull(), 20_000, 100, 110)
  var row = row_at(track, [0])
  _ = watch(edit row, track, 0, 103)
  for _ in 0..each(0, 5, 20) { row.rest() }
  expect watch(edit row, track, each(103, 108), 200).all(now => now.pistons == level)
}

test "a seat eases to a new strength, and feels a bump on the way" {
  track = with_heave(pull(), 1000, 276, 276)
  var row = row_for(track)
  var surge = watch(edit row, track, 0, 240)[239].felt.surge
  before = row.pistons(0)
  for seat in 0..2 { row.set_strength(seat, 40) }
  expect row.strength(0) == 40 and row.pistons(0) == before
  for full in plain(track)[240..] {
    row.set_strength(1, 40)
    row.show(full.frame, n => track[n])
    felt = row.compare(0).felt
    expect 300 <= felt.surge <= 1100 and (felt.surge - surge).abs() <= 80
    surge = felt.surge
    if full.frame == 276 { expect 450 <= felt.heave <= 950 }

    // Frame 311 is the change's 72nd.
    expect (row.pistons(0) == share_of(full.pistons, 40)) == (full.frame >= 311)
    expect row.pistons(1) == row.pistons(0)
  }
}

test "a setting that's undone before the next frame does nothing" {
  track = pull()
  var row = row_for(track)
  _ = watch(edit row, track, 0, 100)
  for seat in 0..2 { row.set_strength(seat, 40) }
  for frame in 100..200 {
    row.set_strength(1, 90)
    row.set_strength(1, 40)
    row.show(frame, n => track[n])
    expect row.pistons(1) == row.pistons(0)
  }
}

test "a change that's under way doesn't alter the way back to level, or outlast a pause" {
  track = with_heave(pull(), 1000, 185, 185)
  var row = row_for(track), always_weak = row_at(track, [20])
  _ = watch(edit row, track, 0, 140)
  for seat in 0..2 { row.set_strength(seat, 60) }
  _ = watch(edit row, track, 140, 150)
  _ = watch(edit always_weak, track, 0, 150)
  for rest in 0..13 {
    if rest == 1 { row.set_strength(0, 20) }
    row.rest()
    always_weak.rest()
    expect row.pistons(0) == row.pistons(1)
  }

  // Halfway through the fade, the bump is at half of 20%.
  expect 95 <= watch(edit row, track, 150, 186)[35].felt.heave <= 105
  _ = watch(edit always_weak, track, 150, 222)
  _ = watch(edit row, track, 186, 222)
  expect row.pistons(0) == always_weak.pistons(0)
}

test "seats that are turned up in a violent film keep their limits, and settle or level" {
  track = List.filled_by(480, n => {
    force: i32 = if n / 6 % 2 == 0 { 20_000 } else { -20_000 }
    Motion { surge: force, sway: force, heave: force }
  })

  var ride = Ride.through(track)
  for seat in 0..2 { ride.row.set_strength(seat, 10) }
  for full in plain(track) {
    frame = full.frame
    if frame == 48 {
      for seat in 0..2 { ride.row.set_strength(seat, 100) }
    }

    if frame == 84 { ride.row.switch_off(0) }
    ride.tick(frame)
    if frame >= 84 { expect ride.jolt() <= 1570.0 }
    if frame >= 155 { expect ride.pose() == level }
    if frame >= 264 { expect ride.row.pistons(1) == full.pistons }
  }
}

test "a strength that's changed back and forth doesn't jolt the seat" {
  (fps, times) = each((24, 1), (120, 5))
  var ride = Ride.through(pull(fps), fps)
  for full in plain(pull(fps), fps) {
    frame = full.frame
    if 240 * times <= frame <= 330 * times and frame % (10 * times) == 0 {
      ride.row.set_strength(0, if frame % (20 * times) == 0 { 0 } else { 100 })
    }

    ride.tick(frame)
    if frame >= 240 * times { expect ride.jolt() <= 100.0 }
    if frame >= 402 * times { expect ride.pose() == full.pistons }
  }
}

test "a further change is as smooth as the first, and stays within what was asked for" {
  track = pull()
  var row = row_for(track)
  var surge = watch(edit row, track, 0, 240)[239].felt.surge
  (again_at, percent) = (each(241..313), each(40, 41, 70, 100))
  row.set_strength(0, 40)
  for frame in 240..again_at + 72 {
    if frame == again_at { row.set_strength(0, percent) }
    row.show(frame, n => track[n])
    expect (row.compare(0).felt.surge - surge).abs() <= 80
    surge = row.compare(0).felt.surge
    expect share_of(row.pistons(1), 40).front <= row.pistons(0).front <= row.pistons(1).front
  }

  expect row.pistons(0) == share_of(row.pistons(1), percent)
}

test "a rider who can't leave the setting alone still gets a weaker ride" {
  fps = each(24, 120)
  track = pull(fps)
  var row = row_for(track, fps)
  _ = watch(edit row, track, 0, 10 * fps)
  for frame in 10 * fps..15 * fps {
    row.set_strength(0, 10 + frame % 2)
    row.show(frame, n => track[n])
  }

  expect row.pistons(0).front <= share_of(row.pistons(1), 15).front
}

test "a change carries on through a stall and a drop" {
  track = pull()
  var row = row_for(track)
  _ = watch(edit row, track, 0, 240)
  row.set_strength(0, 40)
  var seen = watch(edit row, track, 240, 260)
  for _ in 0..12 { row.rest() }
  seen.append(watch(edit row, track, 260, 280))
  seen.append(watch(edit row, track, 285, track.size))
  full = plain(track)
  for now in seen {
    expect 200 <= now.felt.surge <= 1200
    if now.frame >= 357 { expect now.pistons == share_of(full[now.frame].pistons, 40) }
  }
}

test "a change that's made during a fade-in or a late start takes the usual time" {
  track = pull()
  var row = row_for(track)
  if each(false, true) {
    row.switch_off(0)
    _ = watch(edit row, track, 0, 150)
    row.switch_on(0)
  }

  changed_at = 150 + each(1, 3, 36, 71, 72)
  _ = watch(edit row, track, 150, changed_at)
  row.set_strength(0, 40)
  full = plain(track)
  for now in watch(edit row, track, changed_at, track.size) {
    expect -150 <= now.felt.surge <= 1150
    if now.frame >= changed_at + 71 { expect now.pistons == share_of(full[now.frame].pistons, 40) }
  }
}

test "dropped frames and rests count toward a change's time" {
  (rests, dropped) = each((0, 0), (12, 0), (0, 34), (12, 22))
  bump = 275 - rests
  track = with_heave(pull(), 1000, bump, bump)
  var row = row_for(track)
  _ = watch(edit row, track, 0, 240)
  row.set_strength(0, 40)
  _ = watch(edit row, track, 240, 241)
  for _ in 0..rests { row.rest() }

  // The bump comes halfway through the change. The gap's closing adds a little.
  seen = watch(edit row, track, 241 + dropped, bump + 1)
  expect 690 <= seen[seen.size - 1].felt.heave <= 710
}

test "a change that's made just before a drop still starts from the old strength" {
  track = with_heave(pull(), 1000, 400, 400)
  var row = row_at(track, [20])
  _ = watch(edit row, track, 0, 240)
  row.set_strength(0, 100)
  expect 190 <= watch(edit row, track, 400, 401)[0].felt.heave <= 210
}

test "each seat plays at the lower of its own strength and the house limit" {
  track = pull()
  var row = row_at(track, [100, 80, 30])
  for full in plain(track) {
    frame = full.frame
    if frame == 120 { row.set_house_limit(60) }
    if frame == 240 { row.set_strength(1, 90) }
    if frame == 300 { row.set_house_limit(100) }
    row.show(frame, n => track[n])
    for seat, (limited, own) in [(60, 100), (60, 90), (30, 30)] {
      if 192 <= frame <= 299 { expect row.pistons(seat) == share_of(full.pistons, limited) }
      if frame >= 372 or seat == 2 { expect row.pistons(seat) == share_of(full.pistons, own) }
      if frame == 250 { expect row.strength(seat) == own and row.house_limit() == 60 }
    }
  }
}

test "a house limit that's set before the film applies in full from the first frame" {
  track = pull()
  var row = row_at(track, [100, 30])
  row.set_house_limit(60)
  for full in plain(track) {
    row.show(full.frame, n => track[n])
    expect row.pistons(0) == share_of(full.pistons, 60)
    expect row.pistons(1) == share_of(full.pistons, 30)
  }
}

test "a setting that leaves the lower of the two alone does nothing, even during a change" {
  track = pull()
  var row = row_for(track)
  _ = watch(edit row, track, 0, 100)
  var other = copy row
  row.set_strength(0, 40)
  for frame in 100..200 {
    (own, limit) = [(40, 100), (40, 70), (90, 40), (40, 40)][frame % 4]
    other.set_strength(0, own)
    other.set_house_limit(limit)
    row.show(frame, n => track[n])
    other.show(frame, n => track[n])
    expect other.pistons(0) == row.pistons(0)
  }
}

test "a seat at 50 stays near its share while a rumble loses frames, and then settles at it" {
  var row = row_at(shaky(), [50])
  full = plain(shaky())
  for now in watch_shaky(edit row) {
    share = share_of(full[now.frame].pistons, 50)
    expect now.pistons.minus(share).reach() <= 2_000_000
    if now.frame >= 551 { expect now.pistons == share }
  }
}

test "a house limit that's lowered while a rumble loses frames settles once the drops stop" {
  var row = row_for(shaky())
  _ = watch_shaky(edit row, 300)
  row.set_house_limit(40)
  full = plain(shaky())
  for now in watch_shaky(edit row) {
    if now.frame == 478 { expect hundredths(now.pistons.front) == 1565 }
    if now.frame >= 551 { expect now.pistons == share_of(full[now.frame].pistons, 40) }
  }
}
