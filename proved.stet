// Laws about whole showings. This file is only here for its proofs, and users can't import it.

import ./core/pistons { level }
import ./seats { Film, FrameRate, Motion, Rig, Row, Tuning }

// A seat that's switched off ends up exactly level, whatever it was doing and whatever is shown
// next. Each tick is a frame to show, or none for a pause.
pub fn switch_off_and_wait(edit row: Row, seat: Size, track: [Motion], ticks: [Int?]) {
  require seat < row.seat_count()

  claim if succeeds and (old row).is_time_to_level(ticks.size) { row.pistons(seat) == level }

  row.switch_off(seat)
  for done, tick in ticks {
    invariant if (old row).is_time_to_level(ticks.size) { row.is_leveling(seat, ticks.size - done) }

    if tick is some(frame) { row.show(frame, n => track[n]) } else { row.rest() }
  }
}

// The lookahead never shifts the film: the frame that's played is the one that was asked for,
// however many were dropped or refused before it.
pub fn stays_on_frame(
  track: [Motion],
  rate: FrameRate,
  rig: Rig,
  tuning: Tuning,
  frames: [Int],
) -> Bool {
  claim result

  var row = Row(Film { frame_count: track.size, rate }, 1, rig, tuning)
  for frame in frames {
    invariant row.film.frame_count == track.size and row.is_reading(n => track[n])

    row.show(frame, n => track[n]) catch _ { continue }
    if row.compare(0).intended != track[frame] { return false }
  }

  true
}

// Showing a frame is fit for a real-time loop, if the camera is. It never asks for a frame that
// isn't in the film, since that would be a panic here.
pub fn show_from_track(edit row: Row, frame: Int, track: [Motion]) {
  require track.size == row.film.frame_count

  claim never panics
  claim never allocates
  claim terminates

  row.show(frame, n => track[n])
}
