const standard = Rig {}
const rate = FrameRate { frames: 25 }

expect standard.limits(rate) == Limits { travel: 60_000_000, step: 12_000_000 }

test "leaning forward lowers the front, and leaning right lowers the right" {
  rig = Rig { length_mm: 1000, width_mm: 500 }
  expect rig.pose(7, Lean {}) == Pistons { front: 7, left: 7, right: 7 }
  expect rig.pose(0, Lean { forward: 100 }) == Pistons { front: -50, left: 50, right: 50 }
  expect rig.pose(0, Lean { right: 100 }) == Pistons { front: 0, left: 25, right: -25 }
}

test "a seat held back and to the left feels like speeding up in a right turn" {
  pose = standard.pose(5_000_000, Lean { forward: -100_000_000, right: -50_000_000 })
  expect standard.felt(rate, pose, pistons.level) == Motion { surge: 980, sway: 490 }
}

test "gaining a millimeter a frame, at 25 frames a second, feels like 625 mm/s²" {
  speedup = standard.pose(nm_per_mm, Lean {})
  expect standard.felt(rate, pistons.level, speedup) == Motion { heave: 625 }
}

test "a quick lean shoves the head the way that the seat tips" {
  rig = Rig { length_mm: 1000, head_height_mm: 1000 }
  speedup = rig.pose(0, Lean { forward: 1_000_000, right: -2_000_000 })
  expect rig.felt(rate, pistons.level, speedup) == Motion { surge: 625, sway: -1250 }
}
