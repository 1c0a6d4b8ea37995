// What must never happen to a rider, checked from outside the package on the worst of films.

import seats { Film, FrameRate, Motion, Rig, Row, Tuning }
import ./helpers/rigs { heights, level, switch_frames }

type Action = play(u8) | drop(u8) | pause(u8) | flip(Bool) | evacuate

// Lets one frame's time pass, by showing the frame if there is one, and checks the limits.
fn tick(edit row: Row, frame: Int?, camera: fn(Size) -> Motion) {
  before = [heights(row.pistons(0)), heights(row.pistons(1))]
  if frame is some(shown) { row.show(shown, camera) } else { row.rest() }

  rate = row.film.rate
  for seat in 0..2 {
    expect row.compare(seat).intended
      == if frame is some(shown) { camera(shown) } else { Motion {} }
    for piston, height in heights(row.pistons(seat)) {
      expect height.abs() <= row.rig.travel_mm * 1_000_000
      moved = (height - before[seat][piston]).abs()
      expect moved * rate.frames <= row.rig.speed_mm_per_s * 1_000_000 * rate.seconds
    }
  }
}

test "no showing breaks a limit, and the seats always park afterward" (
  rig: Rig,
  tuning: Tuning,
  rate: FrameRate,
  shots: [Motion; 5],
  shot_frames: u8,
  actions: [Action; 8],
) {
  var row = Row(Film { frame_count: 10_000, rate }, 2, rig, tuning)
  for action in actions {
    match action {
      :play(frames) => for _ in 0..frames {
        tick(edit row, row.next_frame(), n => shots[n / (Int(shot_frames) + 1) % 5])
      }
      :drop(frames) =>
        tick(edit row, row.next_frame() + frames, n => shots[n / (Int(shot_frames) + 1) % 5])
      :pause(frames) => for _ in 0..frames { tick(edit row, none, _ => Motion {}) }
      :flip(is_second) => {
        seat = Int(is_second)
        if row.is_on(seat) { row.switch_off(seat) } else { row.switch_on(seat) }
      }
      :evacuate => row.evacuate()
    }
  }

  for _ in 0..=switch_frames(rig, rate) {
    if row.is_parked() { break }
    row.rest()
  }

  expect row.is_parked()
}

test "the largest accelerations fit the arithmetic at the ends of every setting" {
  span = each(200, 2000)
  rig = Rig {
    travel_mm: each(1, 1000),
    speed_mm_per_s: each(1, 10_000),
    length_mm: span,
    width_mm: span,
    head_height_mm: 2200 - span,
  }

  (quick, slow) = (each(1, 1000), each(1, 60_000))
  tuning = Tuning {
    shove_ms: quick,
    lift_ms: quick,
    creep_ms: slow,
    tilt_ms: slow,
    max_tilt_mrad: 500,
    tilt_mrad_per_s: 1000,
  }

  rate = FrameRate { frames: 1_000_000, seconds: each(1000, 100_000, 1_000_000) }
  hold = each(1, 300)
  var row = Row(Film { frame_count: 700, rate }, 2, rig, tuning)
  for frame in 0..700 {
    if frame == 310 { row.switch_off(1) }
    tick(edit row, frame, n => {
      extreme = if n / hold % 2 == 0 { i32.min_value() } else { i32.max_value() }
      Motion { surge: extreme, sway: extreme, heave: extreme }
    })
  }
}

test "a seat that's switched off in the middle of a crash still brakes gently" (
  shots: [(i16, i16, i16); 6],
  off_at: u8,
) {
  track = shots.map(((surge, sway, heave)) => Motion { surge, sway, heave })
  var row = Row(Film { frame_count: 500, rate: FrameRate { frames: 50 } }, 1)
  var step = row.pistons(0)
  for frame in 0..Int(off_at) + 150 {
    if frame == off_at { row.switch_off(0) }
    (before, previous_step) = (row.pistons(0), step)
    row.show(frame, n => track[n / 20 % 6])
    step = row.pistons(0).minus(before)

    // Losing the top speed in a fifth of a second takes 1.5 m/s². A dead stop would take 15.
    if frame >= off_at {
      expect step.minus(previous_step).reach() * 50 * 50 < 1_600_000_000
    }
  }

  expect row.pistons(0) == level
}

test "a cut between two shots doesn't silence the rest of the film" {
  // The camera jumps 10 meters in one frame.
  var row = Row(Film { frame_count: 240, rate: FrameRate { frames: 24 } }, 2)
  for frame in 0..240 {
    tick(edit row, frame, n => Motion {
      surge: if n == 24 { 5_760_000 } else if n == 25 { -5_760_000 } else { 0 },
    })

    if frame == 24 + 5 * 24 { expect row.gain_percent() == 100 }
  }
}
