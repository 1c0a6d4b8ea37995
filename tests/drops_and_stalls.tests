// A drop, a late start or a stall adds no jolt of its own, and doesn't mute or delay sudden motion.

import random
import seats { Film, FrameRate, Motion, Rig, Row }
import ./helpers/pair { Pair, Projection }
import ./helpers/ride { Ride }
import ./helpers/rigs { level }
import ./helpers/showing { Seen, plain, row_for, watch }
import ./helpers/tracks { pull, rough_shots, with_heave }

test "dropped frames aren't felt as a blow" {
  (fps, first, in_step) = each((24, 48, 125), (120, 240, 605))
  track = pull(fps)
  var row = row_for(track, fps)
  _ = watch(edit row, track, 0, first)
  expected = plain(track, fps)
  for now in watch(edit row, track, first + 5, track.size) {
    expect (now.felt.surge - expected[now.frame].felt.surge).abs() <= 150
    if now.frame >= in_step { expect now.pistons == expected[now.frame].pistons }
  }
}

test "a start partway through eases into the tilt" {
  track = pull()
  var row = row_for(track)
  expected = plain(track)
  for now in watch(edit row, track, 150, track.size) {
    expect -150 <= now.felt.surge <= 1150
    if now.frame >= 222 { expect now.pistons == expected[now.frame].pistons }
  }
}

test "a bump on the first frame after a drop is felt in full" {
  track = with_heave(pull(), 1000, 53, 53)
  var row = row_for(track)
  _ = watch(edit row, track, 0, 48)
  expect 950 <= watch(edit row, track, 53, 54)[0].felt.heave <= 1050
}

test "dropping every tenth frame doesn't mute a bump" {
  track = with_heave(pull(), 1000, 240, 240)
  var row = row_for(track)
  _ = watch(edit row, track, 0, 49)
  for first in 50..240 by 10 { _ = watch(edit row, track, first, first + 9) }
  expect 950 <= watch(edit row, track, 240, 241)[0].felt.heave <= 1050
}

test "a drop doesn't jolt a seat that's fading in" {
  track = pull()
  var row = row_for(track)
  row.switch_off(0)
  _ = watch(edit row, track, 0, 24)
  row.switch_on(0)
  _ = watch(edit row, track, 24, 46)
  var seen = watch(edit row, track, 46, 48)
  seen.append(watch(edit row, track, 53, track.size))
  expect greatest_change_in_surge(seen) <= 200
}

test "a drop doesn't speed up a fade-in, or start it again" {
  track = with_heave(pull(), 1000, 60, 60)
  var row = row_for(track)
  row.switch_off(0)
  _ = watch(edit row, track, 0, 19)
  row.switch_on(0)
  _ = watch(edit row, track, 19, 48)

  // Frame 60 is the 36th of the fade's 72.
  expect 490 <= watch(edit row, track, 54, 61)[6].felt.heave <= 510
}

test "a further drop isn't felt while a gap is closing" {
  track = pull()
  var row = row_for(track)
  dropped = each(152..225)
  var seen = watch(edit row, track, 150, dropped)
  seen.append(watch(edit row, track, dropped + 1, 300))
  expect greatest_change_in_surge(seen) <= 60
}

test "a gap still closes when every other frame is dropped" {
  track = pull()
  var row = row_for(track)
  for frame in 150..400 by 2 { row.show(frame, n => track[n]) }
  expect 950 <= row.compare(0).felt.surge <= 1050
}

test "slow pistons close a gap that needs their top speed, with no jolt as they arrive" {
  var track = List.filled(2400, Motion { surge: 2000 })
  track.grow_by(4800, Motion { surge: -2000 })
  rig = Rig { speed_mm_per_s: 40, length_mm: 780, width_mm: 200 }
  var row = row_for(track, 120, rig)
  _ = watch(edit row, track, 0, 2000)
  seen = watch(edit row, track, 6000, track.size)
  steps = List.filled_by(500, i => seen[i + 1].pistons.minus(seen[i].pistons).reach())
  expect steps.any(step => step > 333_000)

  // Stopping dead from the top speed would be felt as over 8000.
  expect greatest_change_in_surge(seen) <= 200
  expect seen[500].pistons == plain(track, 120, rig)[6500].pistons
}

// The drop comes during a lift, so the seat is 20 mm above the film when the crash starts.
test "a crash that a gap leaves no room for is reduced, and doesn't shake the tilt" {
  track = with_heave(with_heave(pull(), 1500, 200, 215), 20_000, 362, 365)
  var row = row_for(track)
  _ = watch(edit row, track, 0, 216)
  seen = watch(edit row, track, 360, track.size)
  expected = plain(track)
  expect seen.any(now => now.pistons.front > 57_000_000)
  expect seen[2].felt.heave > 500
  for now in seen {
    expect 950 <= now.felt.surge <= 1050
    if now.frame >= 432 { expect now.pistons == expected[now.frame].pistons }
  }
}

fn greatest_change_in_surge(seen: [Seen]) -> Int {
  var greatest = 0
  for i in 1..seen.size {
    greatest = max(greatest, Int(seen[i].felt.surge - seen[i - 1].felt.surge).abs())
  }

  greatest
}

fn rest_for(edit row: Row, rests: Int) {
  for _ in 0..rests { row.rest() }
}

test "a stall doesn't mute the ride" {
  track = with_heave(pull(), 1000, 252, 252)
  var row = row_for(track)
  _ = watch(edit row, track, 0, 240)
  rest_for(edit row, each(1, 12))
  expected = plain(track)
  for now in watch(edit row, track, 240, track.size) {
    if now.frame == 252 { expect 950 <= now.felt.heave <= 1050 }
    expect (now.felt.surge - expected[now.frame].felt.surge).abs() <= 300
    if now.frame >= 312 { expect now.pistons == expected[now.frame].pistons }
  }
}

test "after a pause of more than half a second, a seat fades in" {
  track = with_heave(pull(), 1000, 252, 252)
  var row = row_for(track)
  _ = watch(edit row, track, 0, 240)
  rest_for(edit row, 13)
  expect watch(edit row, track, 240, 253)[12].felt.heave < 150
}

// A still film, whose last frame has a bump of 1000.
const bump_at = 1000

fn camera(frame: Size) -> Motion {
  Motion { heave: if frame == bump_at { 1000 } else { 0 } }
}

fn row_before(end: Int, rate: FrameRate = FrameRate { frames: 24 }) -> Row {
  var row = Row(Film { frame_count: bump_at + 1, rate }, 1)
  for frame in 0..end { row.show(frame, camera) }
  row
}

fn bump_felt(take row: Row) -> Int {
  row.show(bump_at, camera)
  row.compare(0).felt.heave
}

test "a stall is half a second or less at any rate, with or without dropped frames" {
  (frames, seconds, longest) = each((24, 1, 12), (24_000, 1001, 11), (25, 1, 12), (1000, 1, 500))
  var row = row_before(bump_at - each(0, 7), FrameRate { frames, seconds })
  rest_for(edit row, longest)
  expect bump_felt(row) >= 990
  row.rest()
  expect bump_felt(row) < 10
}

test "one rest is a stall at 2 frames a second, and a pause at 1" {
  (fps, felt) = each((2, 10), (1, 2))
  track = with_heave(List.filled(20, Motion {}), 10, 10, 10)
  var row = row_for(track, fps)
  _ = watch(edit row, track, 0, 10)
  row.rest()
  expect watch(edit row, track, 10, 11)[0].felt.heave == felt
}

test "stalls with a frame between them don't add up to a pause" {
  var row = row_before(bump_at - 1)
  rest_for(edit row, 12)
  row.show(bump_at - 1, camera)
  rest_for(edit row, 12)
  expect bump_felt(row) >= 990
}

test "a seat that was off for any of a stall fades in" {
  var row = row_before(bump_at)
  off_at = each(0..3)
  for rest in 0..3 {
    if rest == off_at { row.switch_off(0) }
    row.rest()
    row.switch_on(0)
  }

  expect bump_felt(row) < 10
}

test "a fade-in goes on from where it was before a stall" {
  var row = row_before(bump_at - 36)
  row.switch_off(0)
  row.show(bump_at - 36, camera)
  row.switch_on(0)
  for frame in bump_at - 35..bump_at { row.show(frame, camera) }
  rest_for(edit row, each(0, 1, 12))
  expect 490 <= bump_felt(row) <= 510
}

test "a stall on the way to the end of travel doesn't stop a seat dead" {
  fps = each(24, 120)
  track = with_heave(List.filled(6 * fps, Motion {}), 6000, fps, 3 * fps)
  stalled_at = fps + each(1..10) * fps / 24
  var row = row_for(track, fps)
  _ = watch(edit row, track, 0, stalled_at)
  rest_for(edit row, each(1..6) * fps / 24)
  expected = plain(track, fps)
  for now in watch(edit row, track, stalled_at, track.size) {
    // Keeping room to brake can slow a piston twice as hard as braking does.
    expect now.felt.heave.abs() <= max(3000, expected[now.frame].felt.heave.abs() + 1570)
  }

  expect row.pistons(0) == expected[track.size - 1].pistons
}

type UsualRate = Int where 10 <= it <= 240

// The rig is so big and quick that these films never meet a limit.
fn roomy_pair(frames: UsualRate, forces: [(i16, i16, i16)]) -> Pair {
  shots = forces.map(((x, y, z)) => Motion { surge: x % 4000, sway: y % 4000, heave: z % 4000 })
  Pair(Ride(shots, FrameRate { frames }, Rig { travel_mm: 1000, speed_mm_per_s: 10_000 }))
}

// Losing the difference in speed in a fifth of a second, plus the curve that closes the gap, plus
// rounding, in nm/s². Catching up in one frame would take at least 25 times as much.
fn Pair.gentle(self) -> Int {
  frames = @seat.row.film.rate.frames
  7 * @fastest * frames + 4 * @widest + 8 * frames * frames
}

// Matching the plain seat's acceleration on every frame also means that no sudden motion is late or
// muted.
test "a drop or a stall adds only a gentle acceleration, and is made up in 3 seconds" (
  frames: UsualRate,
  forces: [(i16, i16, i16); 5],
  actions: [Projection; 8],
) {
  var pair = roomy_pair(frames, forces)
  for action in actions {
    // The gap is left to close before the next interruption.
    if action is :play(_) {
      pair.play(3 * frames)
      expect pair.gap() == level
    }

    pair.act(action)
  }

  pair.play(3 * frames)
  expect pair.gap() == level
  expect pair.worst_jolt * frames * frames <= pair.gentle()
}

test "repeated drops and stalls add no more than a nudge, and the last is made up in 3 seconds" (
  frames: UsualRate,
  forces: [(i16, i16, i16); 5],
  actions: [Projection; 8],
) {
  var pair = roomy_pair(frames, forces)
  for action in actions { pair.act(action) }
  pair.play(3 * frames)
  expect pair.gap() == level

  // A nudge is at most twice as hard as the film, and so is the braking of earlier ones. It adds
  // 1 m/s² to the film's acceleration, and a seat that it holds back has the film's speed to
  // regain.
  expect (pair.worst_jolt - 4 * pair.roughest) * frames * frames <= pair.gentle()
  expect (pair.worst_excess - pair.roughest) * frames * frames <= pair.gentle() + 1_000_000_000
}

test "a gap that meets the end of the travel doesn't jolt the seat" {
  set_time_limit(120s)
  var rng = random.new(1)
  for _ in 0..300 {
    shots = rough_shots(edit rng)
    var pair = Pair(Ride(shots, FrameRate { frames: 120 }, Rig { travel_mm: 30 }))
    pair.play(300)
    pair.act(:drop(1 + rng.below(256)))
    pair.play(360)

    // The two may differ by twice the top speed, and losing that in a fifth of a second is 3 m/s².
    expect pair.worst_excess * 120 * 120 <= 3_000_000_000
  }
}
