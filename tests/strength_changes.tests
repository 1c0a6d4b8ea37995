// A change of strength or of the house limit is gradual, and never jolts a rider.

import random
import seats { FrameRate, Motion, Rig }
import ./helpers/ride { Action, Ride, Routine }
import ./helpers/rigs { level, share_of }
import ./helpers/showing { plain, row_at, row_for, watch }
import ./helpers/tracks { pull, rough_shots, with_heave }

test "a seat eases to a new strength, and feels a bump on the way" {
  track = with_heave(pull(), 1000, 276, 276)
  var row = row_for(track)
  var surge = watch(edit row, track, 0, 240)[239].felt.surge
  before = row.pistons(0)
  for seat in 0..2 { row.set_strength(seat, 40) }
  expect row.strength(0) == 40 and row.pistons(0) == before
  for full in plain(track)[240..] {
    row.set_strength(1, 40)
    row.show(full.frame, n => track[n])
    felt = row.compare(0).felt
    expect 300 <= felt.surge <= 1100 and (felt.surge - surge).abs() <= 80
    surge = felt.surge
    if full.frame == 276 { expect 450 <= felt.heave <= 950 }

    // Frame 311 is the change's 72nd.
    expect (row.pistons(0) == share_of(full.pistons, 40)) == (full.frame >= 311)
    expect row.pistons(1) == row.pistons(0)
  }
}

test "a change of strength that's undone before the next frame does nothing" {
  track = pull()
  var row = row_for(track)
  _ = watch(edit row, track, 0, 100)
  for seat in 0..2 { row.set_strength(seat, 40) }
  for frame in 100..200 {
    row.set_strength(1, 90)
    row.set_strength(1, 40)
    row.show(frame, n => track[n])
    expect row.pistons(1) == row.pistons(0)
  }
}

test "a change of strength doesn't alter the way back to level, or outlast a pause" {
  track = with_heave(pull(), 1000, 185, 185)
  var row = row_for(track), always_weak = row_at(track, [20])
  _ = watch(edit row, track, 0, 140)
  for seat in 0..2 { row.set_strength(seat, 60) }
  _ = watch(edit row, track, 140, 150)
  _ = watch(edit always_weak, track, 0, 150)
  for rest in 0..13 {
    if rest == 1 { row.set_strength(0, 20) }
    row.rest()
    always_weak.rest()
    expect row.pistons(0) == row.pistons(1)
  }

  // Halfway through the fade, the bump is at half of 20%.
  expect 95 <= watch(edit row, track, 150, 186)[35].felt.heave <= 105
  _ = watch(edit always_weak, track, 150, 222)
  _ = watch(edit row, track, 186, 222)
  expect row.pistons(0) == always_weak.pistons(0)
}

test "seats that are turned up in a violent film keep their limits, and settle or level" {
  track = List.filled_by(480, n => {
    force: i32 = if n / 6 % 2 == 0 { 20_000 } else { -20_000 }
    Motion { surge: force, sway: force, heave: force }
  })

  var ride = Ride.through(track)
  for seat in 0..2 { ride.row.set_strength(seat, 10) }
  for full in plain(track) {
    frame = full.frame
    if frame == 48 {
      for seat in 0..2 { ride.row.set_strength(seat, 100) }
    }

    if frame == 84 { ride.row.switch_off(0) }
    ride.tick(frame)
    if frame >= 84 { expect ride.jolt() <= 1570.0 }
    if frame >= 155 { expect ride.pose() == level }
    if frame >= 264 { expect ride.row.pistons(1) == full.pistons }
  }
}

test "a strength that's changed back and forth doesn't jolt the seat" {
  (fps, times) = each((24, 1), (120, 5))
  var ride = Ride.through(pull(fps), fps)
  for full in plain(pull(fps), fps) {
    frame = full.frame
    if 240 * times <= frame <= 330 * times and frame % (10 * times) == 0 {
      ride.row.set_strength(0, if frame % (20 * times) == 0 { 0 } else { 100 })
    }

    ride.tick(frame)
    if frame >= 240 * times { expect ride.jolt() <= 100.0 }
    if frame >= 402 * times { expect ride.pose() == full.pistons }
  }
}

test "a second change of strength is as smooth as the first, and stays within what was asked for" {
  track = pull()
  var row = row_for(track)
  var surge = watch(edit row, track, 0, 240)[239].felt.surge
  (again_at, percent) = (each(241..313), each(40, 41, 70, 100))
  row.set_strength(0, 40)
  for frame in 240..again_at + 72 {
    if frame == again_at { row.set_strength(0, percent) }
    row.show(frame, n => track[n])
    expect (row.compare(0).felt.surge - surge).abs() <= 80
    surge = row.compare(0).felt.surge
    expect share_of(row.pistons(1), 40).front <= row.pistons(0).front <= row.pistons(1).front
  }

  expect row.pistons(0) == share_of(row.pistons(1), percent)
}

test "a rider who can't leave the setting alone still gets a weaker ride" {
  fps = each(24, 120)
  track = pull(fps)
  var row = row_for(track, fps)
  _ = watch(edit row, track, 0, 10 * fps)
  for frame in 10 * fps..15 * fps {
    row.set_strength(0, 10 + frame % 2)
    row.show(frame, n => track[n])
  }

  expect row.pistons(0).front <= share_of(row.pistons(1), 15).front
}

test "a change of strength carries on through a stall and a drop" {
  track = pull()
  var row = row_for(track)
  _ = watch(edit row, track, 0, 240)
  row.set_strength(0, 40)
  var seen = watch(edit row, track, 240, 260)
  for _ in 0..12 { row.rest() }
  seen.append(watch(edit row, track, 260, 280))
  seen.append(watch(edit row, track, 285, track.size))
  full = plain(track)
  for now in seen {
    expect 200 <= now.felt.surge <= 1200
    if now.frame >= 357 { expect now.pistons == share_of(full[now.frame].pistons, 40) }
  }
}

test "a change of strength during a fade-in or a late start takes the usual time" {
  track = pull()
  var row = row_for(track)
  if each(false, true) {
    row.switch_off(0)
    _ = watch(edit row, track, 0, 150)
    row.switch_on(0)
  }

  changed_at = 150 + each(1, 3, 36, 71, 72)
  _ = watch(edit row, track, 150, changed_at)
  row.set_strength(0, 40)
  full = plain(track)
  for now in watch(edit row, track, changed_at, track.size) {
    expect -150 <= now.felt.surge <= 1150
    if now.frame >= changed_at + 71 { expect now.pistons == share_of(full[now.frame].pistons, 40) }
  }
}

test "dropped frames and rests count toward the time of a change of strength" {
  (rests, dropped) = each((0, 0), (12, 0), (0, 34), (12, 22))
  bump = 275 - rests
  track = with_heave(pull(), 1000, bump, bump)
  var row = row_for(track)
  _ = watch(edit row, track, 0, 240)
  row.set_strength(0, 40)
  _ = watch(edit row, track, 240, 241)
  for _ in 0..rests { row.rest() }

  // The bump comes halfway through the change. The gap's closing adds a little.
  seen = watch(edit row, track, 241 + dropped, bump + 1)
  expect 690 <= seen[seen.size - 1].felt.heave <= 710
}

test "a change of strength just before a drop still starts from the old strength" {
  track = with_heave(pull(), 1000, 400, 400)
  var row = row_at(track, [20])
  _ = watch(edit row, track, 0, 240)
  row.set_strength(0, 100)
  expect 190 <= watch(edit row, track, 400, 401)[0].felt.heave <= 210
}

test "a setting that leaves a seat's share alone does nothing, even during a change of strength" {
  track = pull()
  var row = row_for(track)
  _ = watch(edit row, track, 0, 100)
  var other = copy row
  row.set_strength(0, 40)
  for frame in 100..200 {
    (own, limit) = [(40, 100), (40, 70), (90, 40), (40, 40)][frame % 4]
    other.set_strength(0, own)
    other.set_house_limit(limit)
    row.show(frame, n => track[n])
    other.show(frame, n => track[n])
    expect other.pistons(0) == row.pistons(0)
  }
}

test "changes of strength in a rough film don't jolt the seat, even when a limit holds it back" {
  set_time_limit(120s)

  // The first figure is mostly that of scaling a piston that's at its top speed. The second is that
  // of keeping room to brake, which is twice as hard as braking. Catching up in one frame could
  // take 120 times the top speed.
  (rig, allowed_mm_per_s2) = each((Rig {}, 400), (Rig { travel_mm: 15, speed_mm_per_s: 10 }, 110))
  var rng = random.new(1)
  for _ in 0..100 {
    shots = rough_shots(edit rng)
    var ride = Ride(shots, FrameRate { frames: 120 }, rig), full = copy ride
    for change in 0..6 {
      percent = [0, 50, 99, 100, 100][rng.below(5)]
      ride.act(if rng.below(4) == 0 { :house_limit(percent) } else { :strength(0, percent) })
      for _ in 0..if change == 5 { 600 } else { 1 + rng.below(360) } {
        ride.play()
        full.play()
        excess = ride.speedup.reach() - full.speedup.reach()
        expect excess * 120 * 120 <= allowed_mm_per_s2 * 1_000_000
      }
    }

    percent = min(ride.row.strength(0), ride.row.house_limit())
    expect ride.pose() == share_of(full.pose(), percent)
  }
}

test "changes of strength among drops, rests and switches add only a gentle acceleration" (
  actions: [Routine; 24],
) {
  var ride = Ride.tilted()
  for action in actions {
    (single, times): (Action, Int) = match action {
      :play(frames) => (:play(1), frames)
      :rest(frames) => (:rest(1), frames)
      :stall(percent) => (:rest(1), percent / 4)
      else => (action, 1)
    }

    for _ in 0..times {
      ride.act(single)
      expect ride.speedup.reach() * 50 * 50 <= 150_000_000
    }
  }
}

test "a change of strength isn't taken for a vibration when frames keep being dropped" {
  var ride = Ride.tilted()
  actions: List<Action> = [:rest(1), :strength(0, 0), :rest(1), :drop(20), :drop(35)]
  for action in actions {
    ride.act(action)
    expect ride.speedup.reach() * 50 * 50 <= 150_000_000
  }
}
