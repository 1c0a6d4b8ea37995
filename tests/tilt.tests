// The tilt and the sudden motion share the pistons, and neither may take the other away.

import seats { Film, FrameRate, Motion, Pistons, Rig, Row, Tuning }

// With this tuning a steady force shoves only on its first frame. After that, any lean is tilt.
fn with_brief_shoves(tuning: Tuning) -> Tuning { Tuning { ..tuning, shove_ms: 1, creep_ms: 1 } }

// The heights with any lift taken out.
fn lean(pose: Pistons) -> Pistons {
  Pistons { front: 0, left: pose.left - pose.front, right: pose.right - pose.front }
}

test "no lift changes the tilt, however big it is, on any rig" (
  rig: Rig,
  tuning: Tuning,
  rate: FrameRate,
  force: (i16, i16),
  lifts: [(i16, u8); 4],
) {
  steady = Motion { surge: force.0, sway: force.1 }
  var track = List.filled(rate.frames_in(1s) + 2, steady)
  for (heave, frames) in lifts { track.grow_by(frames, Motion { ..steady, heave }) }
  var row = Row(Film { frame_count: track.size, rate }, 1, rig, with_brief_shoves(tuning))
  var unlifted = copy row
  for frame in 0..track.size {
    row.show(frame, n => track[n])
    unlifted.show(frame, _ => steady)

    // Each piston is rounded to a nanometer on its own.
    expect lean(row.pistons(0)).minus(lean(unlifted.pistons(0))).reach() <= 4
  }
}

test "a tilt never needs the gain, so there's always room for sudden motion" (
  rig: Rig,
  tuning: Tuning,
  rate: FrameRate,
  force: (i16, i16),
) {
  film = Film { frame_count: rate.frames_in(4s), rate }
  var row = Row(film, 1, rig, with_brief_shoves(tuning))
  for frame in 0..film.frame_count {
    row.show(frame, _ => Motion { surge: force.0, sway: force.1 })

    // The gain takes a while to come back from the first frame's shove.
    if frame > rate.frames_in(3s) { expect row.gain_percent() == 100 }
  }
}
