// A way to show a track, and to list what each frame did to a seat.

import seats { Film, FrameRate, Motion, Percent, Pistons, RateTerm, Rig, Row }
import ./tracks { road, shaky }

// A frame that was shown, and what it did to seat 0.
pub data Seen { frame: Int, pistons: Pistons, felt: Motion, gain_percent: Int }

// The latest frame that this row has shown.
pub fn Seen.on(row: Row) -> Seen {
  (pistons, felt) = (row.pistons(0), row.compare(0).felt)
  Seen { frame: row.next_frame() - 1, pistons, felt, gain_percent: row.gain_percent() }
}

pub fn row_for(track: [Motion], fps: RateTerm = 24, rig: Rig = Rig {}) -> Row {
  Row(Film { frame_count: track.size, rate: FrameRate { frames: fps } }, 2, rig)
}

// A seat for each of these strengths.
pub fn row_at(track: [Motion], strengths: [Percent]) -> Row {
  var row = Row(Film { frame_count: track.size, rate: FrameRate { frames: 24 } }, strengths.size)
  for seat, percent in strengths { row.set_strength(seat, percent) }
  row
}

// Three seats, once so many frames of the road have been shown.
pub fn row_on_the_road(frames_shown: Int) -> Row {
  var row = Row(Film { frame_count: 1000, rate: FrameRate { frames: 24 } }, seat_count: 3)
  for frame in 0..frames_shown { row.show(frame, road) }
  row
}

// Shows the frames from `first` up to `end`.
pub fn watch(edit row: Row, track: [Motion], first: Int, end: Int) -> List<Seen> {
  var seen = List<Seen>()
  for frame in first..end {
    row.show(frame, n => track[n])
    seen.push(Seen.on(row))
  }

  seen
}

// The whole film, with no drop or rest.
pub fn plain(track: [Motion], fps: RateTerm = 24, rig: Rig = Rig {}) -> List<Seen> {
  var row = row_for(track, fps, rig)
  watch(edit row, track, 0, track.size)
}

// Shows the shaky film up to `end`, without its odd frames from 241 to 479.
pub fn watch_shaky(edit row: Row, end: Int = 720) -> List<Seen> {
  track = shaky()
  var seen = List<Seen>()
  for frame in row.next_frame()..end {
    if not 241 <= frame <= 479 or frame % 2 == 0 {
      seen.append(watch(edit row, track, frame, frame + 1))
    }
  }

  seen
}
