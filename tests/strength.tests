// A seat settles at exactly its share of the full ride: the lower of its own strength and the house
// limit.

import seats { Film, FrameRate, Motion, Percent, Rig, Row, Tuning }
import ./helpers/ride { Action, Ride }
import ./helpers/rigs { hundredths, level, quick_enough, share_of, switch_frames }
import ./helpers/showing { plain, row_at, row_for, watch, watch_shaky }
import ./helpers/tracks { pull, shaky, with_heave }

expect row_for(pull()).strength(0) == 100 and row_for(pull()).house_limit() == 100
expect Percent.of(-1) is none and Percent.of(101) is none

test "a strength that's set before the film scales the tilt and a reduced crash alike" {
  track = with_heave(pull(), 20_000, 240, 243)
  var row = row_at(track, [100, 50, 0])
  for full in plain(track) {
    row.show(full.frame, n => track[n])
    for seat, (percent, surge, heave) in [(100, 1000, 2503), (50, 500, 1251), (0, 0, 0)] {
      expect row.pistons(seat) == share_of(full.pistons, percent) and row.is_on(seat)
      if full.frame == 240 {
        (intended, felt) = (row.compare(seat).intended, row.compare(seat).felt)
        expect row.gain_percent() == 12 and intended.heave == 20_000
        expect (felt.surge - surge).abs() <= 2 and (felt.heave - heave).abs() <= 2
      }
    }
  }
}

test "on any rig, a seat plays exactly its share of any film" (
  rig: Rig,
  tuning: Tuning,
  rate: FrameRate,
  shots: [Motion; 5],
  percent: Percent,
) {
  var row = Row(Film { frame_count: 200, rate }, 2, rig, tuning)
  row.rest()
  row.set_strength(1, percent)
  for frame in 0..200 {
    row.show(frame, n => shots[n / 20 % 5])
    expect row.pistons(1) == share_of(row.pistons(0), percent)
  }
}

test "a seat whose strength is set while it's off levels as usual, and fades straight in to it" {
  track = pull()
  var row = row_for(track)
  for full in plain(track) {
    frame = full.frame
    for seat in 0..2 {
      if frame == 120 { row.switch_off(seat) }
      if frame == 240 { row.switch_on(seat) }
    }

    if frame == 130 { row.set_strength(1, 30) }
    row.show(frame, n => track[n])
    if frame <= 239 { expect row.pistons(1) == row.pistons(0) }
    if 191 <= frame <= 239 { expect row.pistons(1) == level }
    if frame >= 240 { expect row.compare(1).felt.surge <= 350 }
    if frame >= 312 { expect row.pistons(1) == share_of(full.pistons, 30) }
  }
}

test "a bump after a drop is felt at the seat's own strength" {
  track = with_heave(pull(), 1000, 53, 53)
  var row = row_at(track, [50])
  _ = watch(edit row, track, 0, 48)
  full = plain(track)
  for now in watch(edit row, track, 53, track.size) {
    if now.frame == 53 { expect 475 <= now.felt.heave <= 525 }
    if now.frame >= 125 { expect now.pistons == share_of(full[now.frame].pistons, 50) }
  }
}

test "a late start is at the seat's own strength from its first frame" {
  track = with_heave(pull(), 1000, 150, 150)
  var row = row_at(track, [50])
  full = plain(track)
  for now in watch(edit row, track, 150, track.size) {
    if now.frame == 150 { expect 475 <= now.felt.heave <= 525 }
    if now.frame >= 222 { expect now.pistons == share_of(full[now.frame].pistons, 50) }
  }
}

test "a seat at a strength of 0 stays level through drops, stalls and pauses" {
  track = with_heave(pull(), 20_000, 100, 110)
  var row = row_at(track, [0])
  _ = watch(edit row, track, 0, 103)
  for _ in 0..each(0, 5, 20) { row.rest() }
  expect watch(edit row, track, each(103, 108), 200).all(now => now.pistons == level)
}

test "each seat plays at the lower of its own strength and the house limit" {
  track = pull()
  var row = row_at(track, [100, 80, 30])
  for full in plain(track) {
    frame = full.frame
    if frame == 120 { row.set_house_limit(60) }
    if frame == 240 { row.set_strength(1, 90) }
    if frame == 300 { row.set_house_limit(100) }
    row.show(frame, n => track[n])
    for seat, (limited, own) in [(60, 100), (60, 90), (30, 30)] {
      if 192 <= frame <= 299 { expect row.pistons(seat) == share_of(full.pistons, limited) }
      if frame >= 372 or seat == 2 { expect row.pistons(seat) == share_of(full.pistons, own) }
      if frame == 250 { expect row.strength(seat) == own and row.house_limit() == 60 }
    }
  }
}

test "a house limit that's set before the film applies in full from the first frame" {
  track = pull()
  var row = row_at(track, [100, 30])
  row.set_house_limit(60)
  for full in plain(track) {
    row.show(full.frame, n => track[n])
    expect row.pistons(0) == share_of(full.pistons, 60)
    expect row.pistons(1) == share_of(full.pistons, 30)
  }
}

test "a seat at 50 stays near its share while a rumble loses frames, and then settles at it" {
  var row = row_at(shaky(), [50])
  full = plain(shaky())
  for now in watch_shaky(edit row) {
    share = share_of(full[now.frame].pistons, 50)
    expect now.pistons.minus(share).reach() <= 2_000_000
    if now.frame >= 551 { expect now.pistons == share }
  }
}

test "a house limit that's lowered while a rumble loses frames settles once the drops stop" {
  var row = row_for(shaky())
  _ = watch_shaky(edit row, 300)
  row.set_house_limit(40)
  full = plain(shaky())
  for now in watch_shaky(edit row) {
    if now.frame == 478 { expect hundredths(now.pistons.front) == 1565 }
    if now.frame >= 551 { expect now.pistons == share_of(full[now.frame].pistons, 40) }
  }
}

test "on any rig, a seat that's left on settles at exactly its share, whatever came before" (
  rig: Rig,
  tuning: Tuning,
  rate: FrameRate,
  shots: [Motion; 5],
  actions: [Action; 16],
) {
  set_time_limit(120s)
  var ride = Ride(shots, rate, quick_enough(rig, rate), tuning), full = copy ride
  for action in actions { ride.act(action) }
  ride.row.switch_on(0)
  ride.play(3 * switch_frames(ride.row.rig, rate) + 100)
  full.play(ride.row.next_frame())
  percent = min(ride.row.strength(0), ride.row.house_limit())
  for _ in 0..100 {
    expect ride.pose() == share_of(full.pose(), percent)
    expect ride.row.gain_percent() == full.row.gain_percent()
    ride.play()
    full.play()
  }
}

test "a seat isn't moved by its neighbor's strength, or by its own while it's off or resting" (
  rig: Rig,
  rate: FrameRate,
  shots: [Motion; 5],
  actions: [Action; 16],
  settings: [(Percent, Percent); 4],
  is_pause: Bool,
) {
  var ride = Ride(shots, rate, rig), left_alone = copy ride
  for action in actions {
    ride.act(action)
    if action is not :strength(1, _) { left_alone.act(action) }
    expect ride.pose() == left_alone.pose()
  }

  if not is_pause {
    ride.row.switch_off(0)
    left_alone.row.switch_off(0)
  }

  for (strength, limit) in settings {
    ride.act(:strength(0, strength))
    ride.act(:house_limit(limit))
    action: Action = if is_pause { :rest(20) } else { :play(20) }
    ride.act(action)
    left_alone.act(action)
    expect ride.pose() == left_alone.pose()
  }
}
