const standard = Rig {}

// What a rider would feel in each frame, if the camera held this motion from rest.
fn felt_holding(camera: Motion, rate: FrameRate, time: Duration) -> List<Motion> {
  var washout = Washout(standard, Tuning {}, rate), pose = pistons.level, step = pistons.level
  var felt = List<Motion>()
  for _ in 0..rate.frames_in(time) {
    next = washout.next(camera).whole()
    felt.push(standard.felt(rate, next, next.minus(pose).minus(step)))
    (pose, step) = (next, next.minus(pose))
  }

  felt
}

fn is_close(a: Motion, b: Motion) -> Bool {
  [a.surge - b.surge, a.sway - b.sway, a.heave - b.heave].all(error => error.abs() <= 1)
}

test "sudden motion is felt on its own frame" {
  camera = Motion { surge: each(0, 1500), sway: each(0, -700), heave: each(0, 2000) }
  frames = each(24, 60, 120)
  felt = felt_holding(camera, FrameRate { frames }, 1s)[0]

  // A shove's own lean turns a little gravity against it: 2.4% at 24 frames a second.
  kept = 1.0 - 9807.0 / F64(standard.head_height_mm * frames * frames)
  expect (F64(felt.surge) - F64(camera.surge) * kept).abs() <= 1.0
  expect (F64(felt.sway) - F64(camera.sway) * kept).abs() <= 1.0
  expect (felt.heave - camera.heave).abs() <= 1
}

test "a lasting force is felt through the tilt, and a lasting lift fades away" {
  rate = FrameRate { frames: each(24, 120) }
  felt = felt_holding(Motion { surge: 800, sway: -500, heave: 900 }, rate, 20s)
  expect is_close(felt[felt.size - 1], Motion { surge: 800, sway: -500 })
}

test "a force that's too strong to imitate keeps its direction" {
  felt = felt_holding(Motion { surge: 4000, sway: 3000 }, FrameRate { frames: 24 }, 30s)

  // The greatest tilt gives 0.12 g, which is 1177 mm/s².
  expect is_close(felt[felt.size - 1], Motion { surge: 941, sway: 706 })
}

test "the creep back from a lift is under the 50 mm/s² that people notice" {
  rate = FrameRate { frames: each(24, 120) }
  felt = felt_holding(Motion { heave: 3000 }, rate, 20s)
  expect felt[rate.frames_in(1s)..].all(motion => motion.heave.abs() < 50)
}

test "after any motion, the seat comes back to exactly center" (track: List<Motion>) {
  var washout = Washout(standard, Tuning {}, FrameRate { frames: 24 })
  for camera in track { _ = washout.next(camera) }
  for _ in 0..24 * 80 { _ = washout.next(Motion {}) }
  expect washout.next(Motion {}) == still
}

test "the tilt is never too far or too fast" (
  tuning: Tuning,
  rate: FrameRate,
  shots: List<(Motion, u8)>,
) {
  var washout = Washout(standard, tuning, rate)
  max_turn = F64(tuning.tilt_mrad_per_s * 1_000_000 * rate.seconds) / F64(rate.frames)

  // Each axis may round by a billionth of a radian a frame, which the filter takes time to forget.
  rounding = 2.0 * F64(rate.frames_in(tuning.tilt_ms * 1ms))
  for (camera, frames) in shots {
    for _ in 0..frames {
      before = washout.tilt
      _ = washout.next(camera)
      expect angle_between(Lean {}, washout.tilt) <= F64(tuning.max_tilt_mrad) * 1e6 + rounding
      expect angle_between(before, washout.tilt) <= max_turn + 2.0
    }
  }
}

test "the standard rig has room for the whole of the standard tilt" {
  washout = Washout(standard, Tuning {}, FrameRate { frames: 25 })
  expect washout.max_tilt == 120_000_000 and washout.max_tilt_step == 2_000_000
}

test "the tilt leaves a fifth of any rig's travel, and half of its speed" (
  rig: Rig,
  tuning: Tuning,
  rate: FrameRate,
  shots: List<(Motion, u8)>,
) {
  var washout = Washout(rig, tuning, rate)
  travel = rig.travel_mm * 1_000_000 - 500_000
  max_step = rate.per_frame(min(rig.speed_mm_per_s * 500_000, travel))
  for (camera, frames) in shots {
    for _ in 0..frames {
      before = rig.pose(0, washout.tilt)
      _ = washout.next(camera)
      pose = rig.pose(0, washout.tilt)

      // Rounding may add a few nanometers to a step, and those can add up in the filter.
      expect pose.reach() <= travel * 4 / 5 + 3 * rate.frames_in(tuning.tilt_ms * 1ms)
      expect pose.minus(before).reach() <= max_step + 6
    }
  }
}

fn angle_between(a: Lean, b: Lean) -> F64 {
  F64(a.forward - b.forward).hypot(F64(a.right - b.right))
}

test "a mirrored film gives mirrored poses" (tuning: Tuning, track: List<(i32, i16, i32)>) {
  var washout = Washout(standard, tuning, FrameRate { frames: 24 }), mirror = copy washout
  for (surge, sway, heave) in track {
    pose = washout.next(Motion { surge, sway, heave }).whole()
    expect mirror.next(Motion { surge, sway: -i32(sway), heave }).whole()
      == Pistons { front: pose.front, left: pose.right, right: pose.left }
  }
}
