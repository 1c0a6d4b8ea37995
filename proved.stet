// Laws about whole showings. This file is only here for its proofs, and users can't import it.

import ./core/pistons { level }
import ./core/seat { Drive }
import ./core/washout { Washout }
import ./seats { Film, FrameRate, Motion, Rig, Row, Tuning }

// A seat that's switched off ends up exactly level, whatever it was doing and whatever is shown
// next. Each tick is a frame to show, or none for a pause.
pub fn switch_off_and_wait(edit row: Row, seat: Size, track: [Motion], ticks: [Int?]) {
  require seat < row.seat_count()

  claim if succeeds and (old row).is_time_to_level(ticks.size) { row.pistons(seat) == level }

  row.switch_off(seat)
  for done, tick in ticks {
    invariant if (old row).is_time_to_level(ticks.size) { row.is_leveling(seat, ticks.size - done) }

    if tick is some(frame) { row.show(frame, n => track[n]) } else { row.rest() }
  }
}

// The lookahead never shifts the film, however many frames were dropped or refused. What's reported
// is the motion of the frame that was asked for. The pistons make for the washout's pose for that
// frame, at one gain that brings it within the travel, and go as far toward it as is safe.
pub fn stays_on_frame(
  track: [Motion],
  rate: FrameRate,
  rig: Rig,
  tuning: Tuning,
  seat_count: Size,
  seat: Size,
  earlier: [Int],
  frame: Int,
) -> ProofOnly<Bool> {
  require seat < seat_count

  claim if succeeds { result }

  film = Film { frame_count: track.size, rate }
  var row = Row(film, seat_count, rig, tuning)
  for other in earlier {
    invariant row.film == film and row.rig == rig and row.tuning == tuning
    invariant row.is_reading(n => track[n]) and row.is_playing(seat)

    row.show(other, n => track[n]) catch _ {}
  }

  before = row.pistons(seat)
  row.show(frame, n => track[n])
  (after, reported) = (row.pistons(seat), row.compare(seat).intended)

  spec goal = Washout(rig, tuning, rate).pose_for(track, frame).at_gain(row.gain())
  proof_only(
    reported == track[frame]
      and goal.is_within(rig.travel_mm * 1_000_000)
      and Drive(rig, rate).is_chase(before, goal, after)
  )
}

// Showing a frame is fit for a real-time loop, if the camera is. It never asks for a frame that
// isn't in the film, since that would be a panic here.
pub fn show_from_track(edit row: Row, frame: Int, track: [Motion]) {
  require track.size == row.film.frame_count

  claim never panics
  claim never allocates
  claim terminates

  row.show(frame, n => track[n])
}
