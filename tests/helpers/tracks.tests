// The films that the tests share. Most are tracks, which have a motion for each frame.

import random
import seats { Motion, RateTerm }

// Twenty seconds of a steady surge of 1 m/s².
pub fn pull(fps: RateTerm = 24) -> List<Motion> { List.filled(20 * fps, Motion { surge: 1000 }) }

// The same track, with a heave from one frame to another, inclusive.
pub fn with_heave(take track: List<Motion>, heave: i32, first: Int, last: Int) -> List<Motion> {
  for frame in first..=last { track[frame].heave = heave }
  track
}

// A track that goes through these surges, sways and heaves again and again, a frame for each.
pub fn repeating(forces: [(Int, Int, Int)], frame_count: Size) -> List<Motion> {
  List.filled_by(frame_count, frame => {
    (surge, sway, heave) = forces[frame % forces.size]
    Motion { surge: i32(surge), sway: i32(sway), heave: i32(heave) }
  })
}

// Thirty seconds of the pull, with a sideways rumble that turns around on every frame.
pub fn shaky() -> List<Motion> { repeating([(1000, 1000, 0), (1000, -1000, 0)], 720) }

// A winding, bumpy road that the standard rig can play at full size.
pub fn road(frame: Size) -> Motion {
  Motion { surge: wave(frame, 700, 31), sway: wave(frame, 600, 17), heave: wave(frame, 900, 3) }
}

fn wave(frame: Int, size: Int, frames_per_radian: Int) -> i32 {
  value = F64(size) * (F64(frame) / F64(frames_per_radian)).cos()
  i32(value.to_int() else panic("a cosine is finite"))
}

// A force of up to `greatest` either way, on each axis.
pub fn random_motion(edit rng: random.Rng, greatest: Int) -> Motion {
  force = List.filled_by(3, _ => i32(rng.below(2 * greatest + 1) - greatest))
  Motion { surge: force[0], sway: force[1], heave: force[2] }
}

// Twelve forces of up to 20 m/s², each held for up to `longest` shots. These bring a seat up
// against its limits, which generated values seldom do.
pub fn rough_shots(edit rng: random.Rng, longest: Int = 6) -> List<Motion> {
  var shots = List<Motion>()
  for _ in 0..12 {
    motion = random_motion(edit rng, 20_000)
    shots.grow_by(1 + rng.below(longest), motion)
  }

  shots
}
