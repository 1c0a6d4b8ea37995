// A seat agrees with a plain version of one: floats, meters and seconds, and the whole film at
// once. That model calls none of the package's code.

import seats { Film, FrameRate, Motion, Percent, Pistons, Rig, Row, Tuning }

type Vector = List<F64>

const gravity = 9.807

fn thousandths(n: Int) -> F64 { F64(n) / 1000.0 }

fn peak(values: [F64]) -> F64 {
  values.map(x => x.abs()).max() else panic("there are no values")
}

fn mix(a: Vector, b: Vector, part: F64) -> Vector {
  List.filled_by(a.size, i => a[i] + (b[i] - a[i]) * part)
}

fn fitting(size: F64, limit: F64) -> F64 {
  if size <= limit { 1.0 } else { limit / size }
}

// Runs a filter over a signal, starting from zero.
fn filtered(signal: [Vector], next: fn(Vector, Vector) -> Vector) -> List<Vector> {
  var state = List.filled(signal[0].size, 0.0), output = List<Vector>()
  for input in signal {
    state = next(state, input)
    output.push(state)
  }

  output
}

fn low_pass(signal: [Vector], ms: Int, dt: F64) -> List<Vector> {
  filtered(signal, (state, input) => mix(state, input, fitting(thousandths(ms), dt)))
}

fn delayed(signal: [Vector]) -> List<Vector> {
  List.filled_by(signal.size, t => if t == 0 {
    signal[0].map(_ => 0.0)
  } else {
    copy signal[t - 1]
  })
}

fn within(from: Vector, goal: Vector, limit: F64) -> Vector {
  mix(from, goal, fitting((goal[0] - from[0]).hypot(goal[1] - from[1]), limit))
}

fn shoves(signal: [Vector], ms: Int, creep_ms: Int, dt: F64) -> List<Vector> {
  smooth = low_pass(low_pass(signal, ms, dt), ms, dt)
  average = low_pass(delayed(smooth), creep_ms, dt)
  time = max(thousandths(ms), dt)
  List.filled_by(signal.size, t => {
    List.filled_by(signal[t].size, i => (smooth[t][i] - average[t][i]) * time * time)
  })
}

fn tilts(flat: [Vector], rig: Rig, tuning: Tuning, dt: F64) -> List<Vector> {
  (travel, speed) = (thousandths(rig.travel_mm) - 0.0005, thousandths(rig.speed_mm_per_s))
  lever = thousandths(rig.length_mm).hypot(thousandths(rig.width_mm)) / 2.0
  max_tilt = min(thousandths(tuning.max_tilt_mrad), 0.8 * travel / lever)
  max_turn = min(thousandths(tuning.tilt_mrad_per_s), min(speed / 2.0, travel) / lever) * dt
  smooth = delayed(low_pass(low_pass(flat, tuning.shove_ms, dt), tuning.shove_ms, dt))
  ideal = low_pass(smooth.map(force => force.map(a => -a / gravity)), tuning.tilt_ms, dt)
  allowed = ideal.map(tilt => within([0.0, 0.0], tilt, max_tilt))
  low_pass(filtered(allowed, (tilt, goal) => within(tilt, goal, max_turn)), tuning.tilt_ms, dt)
}

fn pose_of(lift: F64, lean: Vector, rig: Rig) -> Vector {
  pitch = lean[0] * thousandths(rig.length_mm) / 2.0
  roll = lean[1] * thousandths(rig.width_mm) / 2.0
  [lift - pitch, lift + pitch + roll, lift + pitch - roll]
}

// A frame's three forces, scaled down together if one is over 100 m/s², to whole mm/s².
fn forces(camera: Motion) -> Vector {
  given = [camera.surge, camera.sway, camera.heave].map(a => F64(a))
  given.map(a => (a * 100_000.0 / max(peak(given), 100_000.0)).trunc() / 1000.0)
}

// The pistons' heights in each frame for the tilt alone, and with all of the sudden motion.
fn full_poses(track: [Motion], rig: Rig, tuning: Tuning, dt: F64) -> (List<Vector>, List<Vector>) {
  flat = track.map(camera => copy forces(camera)[..2])
  upright = track.map(camera => copy forces(camera)[2..])
  shove = shoves(flat, tuning.shove_ms, tuning.creep_ms, dt)
  lift = shoves(upright, tuning.lift_ms, tuning.creep_ms, dt)
  tilt = tilts(flat, rig, tuning, dt)
  head = thousandths(rig.head_height_mm)
  poses = List.filled_by(track.size, t => {
    pose_of(lift[t][0], List.filled_by(2, i => tilt[t][i] + shove[t][i] / head), rig)
  })

  (tilt.map(lean => pose_of(0.0, lean, rig)), poses)
}

fn minus(a: Vector, b: Vector) -> Vector { List.filled_by(3, i => a[i] - b[i]) }

// How much of the way from `from` to `to` keeps every piston from going out past `limit`.
fn room(from: Vector, to: Vector, limit: F64) -> F64 {
  var part = 1.0
  for i, height in to {
    sign = if height > from[i] { 1.0 } else { -1.0 }
    part = min(part, fitting(sign * (height - from[i]), max(limit - sign * from[i], 0.0)))
  }

  part
}

fn distance(a: Vector, b: Vector) -> F64 { peak([a[0] - b[0], a[1] - b[1], a[2] - b[2]]) }

// A step, and then a fifth of a second of braking, cover this many times the step.
fn steps_to_stop(fps: F64) -> F64 { ((fps / 5.0).ceil() + 1.0) / 2.0 }

// The tilt takes its step first, and the sudden motion has what's left.
fn moved(pose: Vector, tilt_step: Vector, goal: Vector, rig: Rig, fps: F64) -> Vector {
  tilted = List.filled_by(3, i => pose[i] + tilt_step[i])
  (tilted_stop, stop) = (mix(pose, tilted, steps_to_stop(fps)), mix(pose, goal, steps_to_stop(fps)))
  for_speed = room(tilt_step, minus(goal, pose), thousandths(rig.speed_mm_per_s) / fps)
  for_travel = room(tilted_stop, stop, thousandths(rig.travel_mm))
  reduced = mix(tilted, goal, min(for_speed, for_travel))

  // A seat that has fallen behind may be so near the end that even the tilt's step is too much.
  fit = fitting(peak(reduced), thousandths(rig.travel_mm))
  chased(pose, reduced.map(height => height * fit), rig, fps)
}

fn chased(pose: Vector, goal: Vector, rig: Rig, fps: F64) -> Vector {
  var part = fitting(distance(pose, goal) * fps, thousandths(rig.speed_mm_per_s))
  for i, height in pose {
    left = thousandths(rig.travel_mm) - if goal[i] > height { height } else { -height }
    part = min(part, fitting((goal[i] - height).abs() * steps_to_stop(fps), left))
  }

  mix(pose, goal, part)
}

fn gains(tilt: [Vector], poses: [Vector], rig: Rig, fps: F64) -> List<F64> {
  depth = (fps / 2.0).ceil().to_int() else panic("a rate is finite")
  (tilt_before, before) = (delayed(tilt), delayed(poses))
  (travel, top_step) = (thousandths(rig.travel_mm) - 0.0005, thousandths(rig.speed_mm_per_s) / fps)
  var safe = List<F64>()
  for t in 0..poses.size {
    previous = safe.last() else 1.0
    var gain = min(1.0, previous + 1.0 / fps.ceil())
    for n in t..min(t + depth, poses.size) {
      tilt_stop = mix(tilt_before[n], tilt[n], steps_to_stop(fps))
      stop = mix(before[n], poses[n], steps_to_stop(fps))
      gain = min(gain, min(room(tilt[n], poses[n], travel), room(tilt_stop, stop, travel)))
      gain = min(gain, room(minus(tilt[n], tilt_before[n]), minus(poses[n], before[n]), top_step))
      gain = min(gain, previous + fitting(distance(tilt[n], poses[n]), 0.005 / fps))
    }

    safe.push(gain)
  }

  List.filled_by(poses.size, t => {
    var sum = 0.0
    for age in 0..depth {
      sum += F64((age + 1) * (depth - age)) * safe[max(t - age, 0)]
    }

    sum / F64(depth * (depth + 1) * (depth + 2) / 6)
  })
}

fn expect_agreement(
  rig: Rig,
  tuning: Tuning,
  rate: FrameRate,
  shots: [(i16, i16, i16)],
  strength: Percent = 100,
  house_limit: Percent = 100,
  times: i32 = 1,
) {
  var track = List<Motion>()
  for (surge, sway, heave) in shots {
    track.grow_by(25, Motion { surge: times * surge, sway: times * sway, heave: times * heave })
  }

  fps = F64(rate.frames) / F64(rate.seconds)
  (tilt, poses) = full_poses(track, rig, tuning, 1.0 / fps)
  tilt_before = delayed(tilt)
  var row = Row(Film { frame_count: track.size, rate }, 1, rig, tuning), pose = List.filled(3, 0.0)
  row.set_strength(0, strength)
  row.set_house_limit(house_limit)
  for frame, gain in gains(tilt, poses, rig, fps) {
    goal = mix(tilt[frame], poses[frame], gain)
    pose = moved(pose, minus(tilt[frame], tilt_before[frame]), goal, rig, fps)
    row.show(frame, n => track[n])
    real = [row.pistons(0).front, row.pistons(0).left, row.pistons(0).right]
    share = pose.map(height => height * F64(min(strength, house_limit)) / 100.0)
    expect distance(share, real.map(nm => F64(nm) / 1e9)) < thousandths(rig.travel_mm) / 1000.0
  }
}

test "the standard seat matches the model" (shots: [(i16, i16, i16); 4]) {
  expect_agreement(Rig {}, Tuning {}, FrameRate { frames: 24_000, seconds: 1001 }, shots)
}

test "the standard seat matches the model through cuts" (shots: [(i16, i16, i16); 4]) {
  expect_agreement(Rig {}, Tuning {}, FrameRate { frames: 24 }, shots, times: each(10, 60_000))
}

test "any seat matches the model" (
  rig: Rig,
  tuning: Tuning,
  rate: FrameRate,
  shots: [(i16, i16, i16); 4],
) {
  expect_agreement(rig, tuning, rate, shots)
}

test "a seat at any strength and house limit matches the model" (
  rig: Rig,
  rate: FrameRate,
  shots: [(i16, i16, i16); 4],
  strength: Percent,
  house_limit: Percent,
) {
  expect_agreement(rig, Tuning {}, rate, shots, strength, house_limit)
}

test "a seat that's tilted as far as its travel allows matches the model" {
  rig = Rig {
    travel_mm: 2,
    speed_mm_per_s: 12,
    length_mm: 1962,
    width_mm: 1962,
    head_height_mm: 1962,
  }

  tuning = Tuning {
    shove_ms: 1,
    lift_ms: 1,
    creep_ms: 1,
    tilt_ms: 1,
    max_tilt_mrad: 2,
    tilt_mrad_per_s: 9,
  }

  shots: [(i16, i16, i16); 4] = [(11, 9, 0), (8, 0, 6), (0, 0, 0), (0, 0, 0)]
  expect_agreement(rig, tuning, FrameRate { frames: 12 }, shots)
}

test "a seat that has fallen behind at the end of its travel matches the model" {
  rig = Rig { travel_mm: 7, speed_mm_per_s: 1, length_mm: 200, width_mm: 200, head_height_mm: 200 }
  tuning = Tuning {
    shove_ms: 1,
    lift_ms: 1,
    creep_ms: 9447,
    tilt_ms: 1,
    max_tilt_mrad: 15,
    tilt_mrad_per_s: 3,
  }

  shots: [(i16, i16, i16); 4] = [(0, 3321, 0), (0, 0, 0), (0, 0, 0), (0, 147, 14_373)]
  expect_agreement(rig, tuning, FrameRate { frames: 1 }, shots)
}

// A seat brakes evenly for a fifth of a second, and crosses to level on an S-curve of one second.
test "an evacuated seat matches the model" (rate: FrameRate, shots: [Motion; 4], shown: u8) {
  fps = F64(rate.frames) / F64(rate.seconds)
  var row = Row(Film { frame_count: 1 << 30, rate }, 1)
  var braking = List.filled(3, 0.0), step = List.filled(3, 0.0)
  for frame in 0..shown {
    row.show(frame, n => shots[n / 9 % 4])
    pose = in_meters(row.pistons(0))
    (braking, step) = (pose, minus(pose, braking))
  }

  row.evacuate()
  for done in 1..2000 {
    row.show(row.next_frame(), n => shots[n / 9 % 4])
    speed_left = max(1.0 - F64(done) / (fps / 5.0).ceil(), 0.0)
    braking = List.filled_by(3, i => braking[i] + step[i] * speed_left)
    part = min(F64(done) / fps.ceil(), 1.0)
    expected = mix(braking, List.filled(3, 0.0), part * part * (3.0 - 2.0 * part))
    expect distance(expected, in_meters(row.pistons(0))) < 1e-6
  }
}

fn in_meters(pose: Pistons) -> Vector {
  [pose.front, pose.left, pose.right].map(nm => F64(nm) / 1e9)
}

// The force at a rider's head in mm/s², from the pistons' heights in three frames in a row.
fn felt_from(heights: [Vector], rig: Rig, fps: F64) -> Vector {
  (length, width) = (thousandths(rig.length_mm), thousandths(rig.width_mm))
  poses = heights.map(pose => {
    rear = (pose[1] + pose[2]) / 2.0
    [(rear - pose[0]) / length, (pose[1] - pose[2]) / width, (pose[0] + rear) / 2.0]
  })

  List.filled_by(3, axis => {
    speedup = (poses[2][axis] - 2.0 * poses[1][axis] + poses[0][axis]) * fps * fps
    swing = speedup * thousandths(rig.head_height_mm) - poses[2][axis] * gravity
    1000.0 * if axis == 2 { speedup } else { swing }
  })
}

test "what a rider feels follows from the pistons, through drops, pauses and switching" (
  rig: Rig,
  rate: FrameRate,
  shots: [Motion; 4],
  ticks: List<(u8?, Bool)>,
) {
  fps = F64(rate.frames) / F64(rate.seconds)
  var row = Row(Film { frame_count: 1 << 30, rate }, 2, rig)
  var heights = List.filled(2, List.filled(3, 0.0))
  for (dropped, is_on) in ticks {
    if is_on { row.switch_on(1) } else { row.switch_off(1) }
    if dropped is some(count) {
      row.show(row.next_frame() + count, n => shots[n / 9 % 4])
    } else {
      row.rest()
    }

    (pose, felt) = (row.pistons(1), row.compare(1).felt)
    heights.push(in_meters(pose))
    expected = felt_from(heights.last_items(3), rig, fps)

    // It's rounded toward zero to a whole mm/s², after some much smaller roundings.
    expect distance(expected, [felt.surge, felt.sway, felt.heave].map(a => F64(a))) < 1.05
  }
}
