// What a rider feels after dropped frames, or a start partway through the film.

import seats { Motion, Rig }
import ./helpers/films { pull, with_heave }
import ./helpers/ride { Ride }
import ./helpers/rigs { level }
import ./helpers/showing { Seen, plain, row_for, watch }

test "dropped frames aren't felt as a blow" {
  (fps, first, in_step) = each((24, 48, 125), (120, 240, 605))
  track = pull(fps)
  var row = row_for(track, fps)
  _ = watch(edit row, track, 0, first)
  expected = plain(track, fps)
  for now in watch(edit row, track, first + 5, track.size) {
    expect (now.felt.surge - expected[now.frame].felt.surge).abs() <= 150
    if now.frame >= in_step { expect now.pistons == expected[now.frame].pistons }
  }
}

test "a start partway through eases into the tilt" {
  track = pull()
  var row = row_for(track)
  expected = plain(track)
  for now in watch(edit row, track, 150, track.size) {
    expect -150 <= now.felt.surge <= 1150
    if now.frame >= 222 { expect now.pistons == expected[now.frame].pistons }
  }
}

test "a seat that's switched off while its gap is closing returns smoothly" {
  var ride = Ride.through(pull())
  for frame in 150..480 {
    if frame == 170 { ride.row.switch_off(0) }
    ride.tick(frame)
    if frame >= 170 { expect ride.jolt() <= 1570.0 }
    if frame >= 241 { expect ride.pose() == level }
  }
}

test "a bump on the first frame after a drop is felt in full" {
  track = with_heave(pull(), 1000, 53, 53)
  var row = row_for(track)
  _ = watch(edit row, track, 0, 48)
  expect 950 <= watch(edit row, track, 53, 54)[0].felt.heave <= 1050
}

test "dropping every tenth frame doesn't mute a bump" {
  track = with_heave(pull(), 1000, 240, 240)
  var row = row_for(track)
  _ = watch(edit row, track, 0, 49)
  for first in 50..240 by 10 { _ = watch(edit row, track, first, first + 9) }
  expect 950 <= watch(edit row, track, 240, 241)[0].felt.heave <= 1050
}

test "a drop doesn't jolt a seat that's fading in" {
  track = pull()
  var row = row_for(track)
  row.switch_off(0)
  _ = watch(edit row, track, 0, 24)
  row.switch_on(0)
  _ = watch(edit row, track, 24, 46)
  var seen = watch(edit row, track, 46, 48)
  seen.append(watch(edit row, track, 53, track.size))
  expect greatest_change_in_surge(seen) <= 200
}

test "a drop doesn't speed up a fade-in, or start it again" {
  track = with_heave(pull(), 1000, 60, 60)
  var row = row_for(track)
  row.switch_off(0)
  _ = watch(edit row, track, 0, 19)
  row.switch_on(0)
  _ = watch(edit row, track, 19, 48)

  // Frame 60 is the 36th of the fade's 72.
  expect 490 <= watch(edit row, track, 54, 61)[6].felt.heave <= 510
}

test "a further drop isn't felt while a gap is closing" {
  track = pull()
  var row = row_for(track)
  dropped = each(152..225)
  var seen = watch(edit row, track, 150, dropped)
  seen.append(watch(edit row, track, dropped + 1, 300))
  expect greatest_change_in_surge(seen) <= 60
}

test "a gap still closes when every other frame is dropped" {
  track = pull()
  var row = row_for(track)
  for frame in 150..400 by 2 { row.show(frame, n => track[n]) }
  expect 950 <= row.compare(0).felt.surge <= 1050
}

test "slow pistons close a gap that needs their top speed, with no jolt as they arrive" {
  var track = List.filled(2400, Motion { surge: 2000 })
  track.grow_by(4800, Motion { surge: -2000 })
  rig = Rig { speed_mm_per_s: 40, length_mm: 780, width_mm: 200 }
  var row = row_for(track, 120, rig)
  _ = watch(edit row, track, 0, 2000)
  seen = watch(edit row, track, 6000, track.size)
  steps = List.filled_by(500, i => seen[i + 1].pistons.minus(seen[i].pistons).reach())
  expect steps.any(step => step > 333_000)

  // Stopping dead from the top speed would be felt as over 8000.
  expect greatest_change_in_surge(seen) <= 200
  expect seen[500].pistons == plain(track, 120, rig)[6500].pistons
}

// The drop comes during a lift, so the seat is 20 mm above the film when the crash starts.
test "a crash that a gap leaves no room for is reduced, and doesn't shake the tilt" {
  track = with_heave(with_heave(pull(), 1500, 200, 215), 20_000, 362, 365)
  var row = row_for(track)
  _ = watch(edit row, track, 0, 216)
  seen = watch(edit row, track, 360, track.size)
  expected = plain(track)
  expect seen.any(now => now.pistons.front > 57_000_000)
  expect seen[2].felt.heave > 500
  for now in seen {
    expect 950 <= now.felt.surge <= 1050
    if now.frame >= 432 { expect now.pistons == expected[now.frame].pistons }
  }
}

fn greatest_change_in_surge(seen: [Seen]) -> Int {
  var greatest = 0
  for i in 1..seen.size {
    greatest = max(greatest, Int(seen[i].felt.surge - seen[i - 1].felt.surge).abs())
  }

  greatest
}
