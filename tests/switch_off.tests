// A seat that's switched off or paused returns smoothly, whatever it was doing at the time.

import seats { FrameRate, Motion, Rig, Tuning }
import ./helpers/ride { Ride, Routine }
import ./helpers/rigs { level }

// Switches a copy of the seat off or pauses its film, and follows the seat until it's level. For a
// glide of more than 3 seconds, it follows just the first 3.
fn expect_smooth_return(ride: Ride, is_pause: Bool) {
  // Losing the top speed in a fifth of a second, plus the S-curve, plus 4 nm of rounding. For the
  // default rig that's 1570 mm/s².
  (speed, travel) = (F64(ride.row.rig.speed_mm_per_s), F64(ride.row.rig.travel_mm))
  allowed = 5.1 * speed + min(travel / 1.5, speed) + 4e-6 * ride.frames_per_second().powi(2)

  var stopped = copy ride
  if not is_pause { stopped.row.switch_off(0) }
  for _ in 0..ride.row.film.rate.frames_in(3s) {
    stopped.tick(if is_pause { none } else { stopped.row.next_frame() })
    expect stopped.jolt() <= allowed
  }

  if 2.0 * travel / speed <= 3.0 { expect stopped.pose() == level }
}

const lift = Motion { heave: 4000 }

test "a seat that's catching up after dropped frames doesn't run into the end of its travel" {
  var ride = Ride([lift], FrameRate { frames: 50 })
  ride.tick(0)
  for frame in 35..=42 { ride.tick(frame) }
  ride.row.switch_off(0)
  for frame in 43..43 + 150 {
    ride.tick(frame)
    expect ride.row.compare(0).felt.heave.abs() < 1600
  }

  expect ride.pose() == level
}

test "a seat returns smoothly from every moment of a catch-up" {
  camera = each(lift, Motion { heave: -30_000 }, Motion { surge: 20_000, heave: 3000 })
  var ride = Ride([camera], FrameRate { frames: each(24, 50, 120) })
  ride.tick(0)
  for frame in 35..70 {
    ride.tick(frame)
    for is_pause in [false, true] { expect_smooth_return(ride, is_pause) }
  }
}

test "a pause that ends while the seat is still braking doesn't jolt it" {
  var ride = Ride([lift], FrameRate { frames: 50 })
  ride.tick(0)
  for frame in 35..=each(35..50) { ride.tick(frame) }
  paused = each(1..12)
  for tick in 0..160 + paused {
    ride.tick(if tick < paused { none } else { ride.row.next_frame() })
    expect ride.jolt() < 1600.0
  }

  var unpaused = Ride([lift], FrameRate { frames: 50 })
  unpaused.play(ride.row.next_frame())
  expect ride.pose() == unpaused.pose()
}

test "any seat returns smoothly, after any drops, pauses and switching" (
  rig: Rig,
  tuning: Tuning,
  rate: FrameRate,
  shots: [Motion; 5],
  actions: [Routine; 14],
  is_pause: Bool,
) {
  var ride = Ride(shots, rate, rig, tuning)
  for action in actions {
    ride.act(action)
    expect_smooth_return(ride, is_pause)
  }
}
