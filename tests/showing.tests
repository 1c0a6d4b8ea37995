// The films that the tests share, and a way to watch a seat through one.

import seats { Film, FrameRate, Motion, Pistons, RateTerm, Rig, Row }

// A frame that was shown, and what it did to seat 0.
pub data Seen { frame: Int, pistons: Pistons, felt: Motion, gain_percent: Int }

// Twenty seconds of a steady surge of 1 m/s².
pub fn pull(fps: RateTerm = 24) -> List<Motion> { List.filled(20 * fps, Motion { surge: 1000 }) }

// The same track, with a heave from one frame to another, inclusive.
pub fn with_heave(take track: List<Motion>, heave: i32, first: Int, last: Int) -> List<Motion> {
  for frame in first..=last { track[frame].heave = heave }
  track
}

// A track that goes through these surges, sways and heaves again and again, a frame for each.
pub fn repeating(forces: [(Int, Int, Int)], frame_count: Size) -> List<Motion> {
  List.filled_by(frame_count, frame => {
    (surge, sway, heave) = forces[frame % forces.size]
    Motion { surge: i32(surge), sway: i32(sway), heave: i32(heave) }
  })
}

pub fn row_for(track: [Motion], fps: RateTerm = 24, rig: Rig = Rig {}) -> Row {
  Row(Film { frame_count: track.size, rate: FrameRate { frames: fps } }, 2, rig)
}

// Each piston at a percentage of its height, rounded toward zero.
pub fn share_of(full: Pistons, percent: Int) -> Pistons {
  Pistons {
    front: full.front * percent / 100,
    left: full.left * percent / 100,
    right: full.right * percent / 100,
  }
}

// Shows the frames from `first` up to `end`.
pub fn watch(edit row: Row, track: [Motion], first: Int, end: Int) -> List<Seen> {
  var seen = List<Seen>()
  for frame in first..end {
    row.show(frame, n => track[n])
    (pistons, felt) = (row.pistons(0), row.compare(0).felt)
    seen.push(Seen { frame, pistons, felt, gain_percent: row.gain_percent() })
  }

  seen
}

// The whole film, with no drop or rest.
pub fn plain(track: [Motion], fps: RateTerm = 24, rig: Rig = Rig {}) -> List<Seen> {
  var row = row_for(track, fps, rig)
  watch(edit row, track, 0, track.size)
}
