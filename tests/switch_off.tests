// A seat that's switched off or paused returns smoothly to level, whatever it was doing at the
// time.

import seats { Comparison, FrameRate, Motion, Rig, Tuning }
import ./helpers/ride { Ride, Routine }
import ./helpers/rigs { level }
import ./helpers/showing { row_on_the_road }
import ./helpers/tracks { pull, road }

test "a seat that's switched off ignores the film, and leaves its neighbors playing" {
  var row = row_on_the_road(50), crashing = copy row
  row.switch_off(1)
  crashing.switch_off(1)
  for frame in 50..200 {
    expect (row.pistons(1) == level) == (frame >= 50 + 72)
    row.show(frame, road)
    crashing.show(frame, _ => Motion { surge: -90_000, heave: 50_000 })
    expect crashing.pistons(1) == row.pistons(1)
  }

  expect row.is_on(0) and not row.is_on(1)
  expect row.pistons(0) == row_on_the_road(200).pistons(0) and row.pistons(2) == row.pistons(0)
  expect row.compare(1) == Comparison { intended: road(199), felt: Motion {} }

  row.switch_on(1)
  for frame in 200..272 { row.show(frame, road) }
  expect row.pistons(1) == row.pistons(0)
}

test "switching one seat on leaves another off" {
  var row = row_on_the_road(50)
  row.switch_off(0)
  row.switch_off(1)
  row.switch_on(1)
  for frame in 50..122 { row.show(frame, road) }
  expect row.pistons(0) == level and row.pistons(1) == row.pistons(2)
}

test "a pause parks the seats without using up the film" {
  var row = row_on_the_road(50)
  for _ in 0..73 {
    expect not row.is_parked()
    row.rest()
  }

  expect row.is_parked() and row.next_frame() == 50 and row.compare(0).intended == Motion {}
  for frame in 50..122 { row.show(frame, road) }
  expect row.pistons(0) == row_on_the_road(122).pistons(0)
}

// Switches a copy of the seat off or pauses its film, and follows the seat until it's level. For a
// glide of more than 3 seconds, it follows just the first 3.
fn expect_smooth_return(ride: Ride, is_pause: Bool) {
  // Losing the top speed in a fifth of a second, plus the S-curve, plus 4 nm of rounding. For the
  // default rig that's 1570 mm/s².
  (speed, travel) = (F64(ride.row.rig.speed_mm_per_s), F64(ride.row.rig.travel_mm))
  allowed = 5.1 * speed + min(travel / 1.5, speed) + 4e-6 * ride.frames_per_second().powi(2)

  var stopped = copy ride
  if not is_pause { stopped.row.switch_off(0) }
  for _ in 0..ride.row.film.rate.frames_in(3s) {
    stopped.tick(if is_pause { none } else { stopped.row.next_frame() })
    expect stopped.jolt() <= allowed
  }

  if 2.0 * travel / speed <= 3.0 { expect stopped.pose() == level }
}

const lift = Motion { heave: 4000 }

test "a seat that's switched off just after a long drop doesn't run into the end of its travel" {
  var ride = Ride([lift], FrameRate { frames: 50 })
  ride.tick(0)
  for frame in 35..=42 { ride.tick(frame) }
  ride.row.switch_off(0)
  for frame in 43..43 + 150 {
    ride.tick(frame)
    expect ride.row.compare(0).felt.heave.abs() < 1600
  }

  expect ride.pose() == level
}

test "a seat returns smoothly to level from each of the first frames after a long drop" {
  camera = each(lift, Motion { heave: -30_000 }, Motion { surge: 20_000, heave: 3000 })
  var ride = Ride([camera], FrameRate { frames: each(24, 50, 120) })
  ride.tick(0)
  for frame in 35..70 {
    ride.tick(frame)
    for is_pause in [false, true] { expect_smooth_return(ride, is_pause) }
  }
}

test "a pause that ends while the seat is still braking doesn't jolt it" {
  var ride = Ride([lift], FrameRate { frames: 50 })
  ride.tick(0)
  for frame in 35..=each(35..50) { ride.tick(frame) }
  paused = each(1..12)
  for tick in 0..160 + paused {
    ride.tick(if tick < paused { none } else { ride.row.next_frame() })
    expect ride.jolt() < 1600.0
  }

  var unpaused = Ride([lift], FrameRate { frames: 50 })
  unpaused.play(ride.row.next_frame())
  expect ride.pose() == unpaused.pose()
}

test "a seat that's switched off while its gap is closing returns smoothly" {
  var ride = Ride.through(pull())
  for frame in 150..480 {
    if frame == 170 { ride.row.switch_off(0) }
    ride.tick(frame)
    if frame >= 170 { expect ride.jolt() <= 1570.0 }
    if frame >= 241 { expect ride.pose() == level }
  }
}

test "a seat that's switched off in the middle of a crash still brakes gently" (
  forces: [(i16, i16, i16); 6],
  off_at: u8,
) {
  shots = forces.map(((surge, sway, heave)) => Motion { surge, sway, heave })
  var ride = Ride(shots, FrameRate { frames: 50 })
  ride.play(off_at)
  expect_smooth_return(ride, is_pause: false)
}

test "any seat returns smoothly to level, after any drops, rests, switching and settings" (
  rig: Rig,
  tuning: Tuning,
  rate: FrameRate,
  shots: [Motion; 5],
  actions: [Routine; 14],
  is_pause: Bool,
) {
  var ride = Ride(shots, rate, rig, tuning)
  for action in actions {
    ride.act(action)
    expect_smooth_return(ride, is_pause)
  }
}
