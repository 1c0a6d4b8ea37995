// The films that the tests share, and a way to watch a seat through one.

import seats { Film, FrameRate, Motion, Pistons, RateTerm, Rig, Row }

// A frame that was shown, and what it did to seat 0.
pub data Seen { frame: Int, pistons: Pistons, felt: Motion, gain_percent: Int }

// Twenty seconds of a steady surge of 1 m/s².
pub fn pull(fps: RateTerm = 24) -> List<Motion> { List.filled(20 * fps, Motion { surge: 1000 }) }

// The same track, with a heave from one frame to another, inclusive.
pub fn with_heave(take track: List<Motion>, heave: i32, first: Int, last: Int) -> List<Motion> {
  for frame in first..=last { track[frame].heave = heave }
  track
}

// A track that goes through these surges, sways and heaves again and again, a frame for each.
pub fn repeating(forces: [(Int, Int, Int)], frame_count: Size) -> List<Motion> {
  List.filled_by(frame_count, frame => {
    (surge, sway, heave) = forces[frame % forces.size]
    Motion { surge: i32(surge), sway: i32(sway), heave: i32(heave) }
  })
}

pub fn row_for(track: [Motion], fps: RateTerm = 24, rig: Rig = Rig {}) -> Row {
  Row(Film { frame_count: track.size, rate: FrameRate { frames: fps } }, 2, rig)
}

// Each piston at a percentage of its height, rounded toward zero.
pub fn share_of(full: Pistons, percent: Int) -> Pistons {
  Pistons {
    front: full.front * percent / 100,
    left: full.left * percent / 100,
    right: full.right * percent / 100,
  }
}

// Shows the frames from `first` up to `end`.
pub fn watch(edit row: Row, track: [Motion], first: Int, end: Int) -> List<Seen> {
  var seen = List<Seen>()
  for frame in first..end {
    row.show(frame, n => track[n])
    (pistons, felt) = (row.pistons(0), row.compare(0).felt)
    seen.push(Seen { frame, pistons, felt, gain_percent: row.gain_percent() })
  }

  seen
}

// The whole film, with no drop or rest.
pub fn plain(track: [Motion], fps: RateTerm = 24, rig: Rig = Rig {}) -> List<Seen> {
  var row = row_for(track, fps, rig)
  watch(edit row, track, 0, track.size)
}

// Thirty seconds of the pull, with a sideways rumble that turns around on every frame.
pub fn shaky() -> List<Motion> { repeating([(1000, 1000, 0), (1000, -1000, 0)], 720) }

// Shows the shaky film up to `end`, without its odd frames from 241 to 479.
pub fn watch_shaky(edit row: Row, end: Int = 720) -> List<Seen> {
  track = shaky()
  var seen = List<Seen>()
  for frame in row.next_frame()..end {
    if not 241 <= frame <= 479 or frame % 2 == 0 {
      seen.append(watch(edit row, track, frame, frame + 1))
    }
  }

  seen
}

// A height in hundredths of a millimeter, to the nearest.
pub fn hundredths(nm: Int) -> Int { (nm + 5000).floor_div(10_000) }
