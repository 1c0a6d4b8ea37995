// No piston goes past its travel or its top speed, even in the worst of films. A `Ride` checks
// that on every frame.

import seats { FrameRate, Motion, Rig, Tuning }
import ./helpers/ride { Action, Frames, Ride }
import ./helpers/rigs { switch_frames }

test "no showing breaks a limit, and the seats always park afterward" (
  rig: Rig,
  tuning: Tuning,
  rate: FrameRate,
  shots: [Motion; 5],
  shot_frames: Frames,
  actions: [Action; 13],
) {
  var ride = Ride(shots, rate, rig, tuning, shot_frames)
  for action in actions { ride.act(action) }
  for _ in 0..=switch_frames(rig, rate) {
    if ride.row.is_parked() { break }
    ride.row.rest()
  }

  expect ride.row.is_parked()
}

test "the largest accelerations fit the arithmetic at the ends of every setting" {
  span = each(200, 2000)
  rig = Rig {
    travel_mm: each(1, 1000),
    speed_mm_per_s: each(1, 10_000),
    length_mm: span,
    width_mm: span,
    head_height_mm: 2200 - span,
  }

  (quick, slow) = (each(1, 1000), each(1, 60_000))
  tuning = Tuning {
    shove_ms: quick,
    lift_ms: quick,
    creep_ms: slow,
    tilt_ms: slow,
    max_tilt_mrad: 500,
    tilt_mrad_per_s: 1000,
  }

  rate = FrameRate { frames: 1_000_000, seconds: each(1000, 100_000, 1_000_000) }
  shots = [i32.min_value(), i32.max_value()].map(a => Motion { surge: a, sway: a, heave: a })
  var ride = Ride(shots, rate, rig, tuning, shot_frames: each(1, 300), frame_count: 700)
  ride.play(310)
  ride.row.switch_off(1)
  ride.play(390)
}
