// A rig's pistons, as the tests measure them.

import seats { FrameRate, Pistons, Rig }

pub const mm = 1_000_000
pub const level = Pistons { front: 0, left: 0, right: 0 }

pub fn heights(pose: Pistons) -> [Int; 3] { [pose.front, pose.left, pose.right] }

// A height in hundredths of a millimeter, to the nearest.
pub fn hundredths(nm: Int) -> Int { (nm + 5000).floor_div(10_000) }

// Each piston at a percentage of its height, rounded toward zero.
pub fn share_of(full: Pistons, percent: Int) -> Pistons {
  Pistons {
    front: full.front * percent / 100,
    left: full.left * percent / 100,
    right: full.right * percent / 100,
  }
}

// How many frames a switch-on or a switch-off should take.
pub fn switch_frames(rig: Rig, rate: FrameRate) -> Int {
  rate.frames_in(max(3s, 2s * rig.travel_mm / rig.speed_mm_per_s))
}

// A switch-on may take over half an hour. Past `most_frames`, this raises the rig's speed.
pub fn quick_enough(rig: Rig, rate: FrameRate, most_frames: Int = 20_000) -> Rig {
  slowest = (2 * rig.travel_mm * rate.frames).ceil_div(most_frames * rate.seconds)
  Rig { ..rig, speed_mm_per_s: max(rig.speed_mm_per_s, slowest) }
}

// A rocking motion, of one swing a second at 50 frames a second. At this size it reaches 250 mm/s.
pub fn rocking(frame: Int, size: Int = 40 * mm) -> Pistons {
  height = (F64(size) * (F64(frame) / 8.0).sin()).to_int() else panic("a sine is finite")
  Pistons { front: height, left: -height / 2, right: height / 4 }
}
