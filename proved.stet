// Laws about whole showings. This file is only here for its proofs, and users can't import it.

import ./core/drive {
  Drive, is_gentle, is_gentle_for_evacuation, is_time_to_evacuate, is_time_to_level,
  evacuation_is_over_in, glide_is_over_in, max_evacuation_speedup_is_gentle, max_speedup_is_gentle,
}
import ./core/pistons { Pistons, level }
import ./core/washout { Washout }
import ./seats { Film, FrameRate, Motion, Percent, Rig, Row, Tuning, is_no_farther_out_than }

// What happens in one frame's time: a frame is shown, or none in a pause, and switches, settings
// and the alarm may be used.
pub data Events {
  frame: Int?,
  switched_on: Size?,
  switched_off: Size?,
  strength: (Size, Percent)?,
  house_limit: Percent?,
  is_evacuation: Bool,
}

// A seat that's switched off ends up exactly level, whatever it was doing, whatever is shown next,
// and whatever its neighbors do.
pub fn switch_off_and_wait(edit row: Row, seat: Size, track: [Motion], timeline: [Events]) {
  require seat < row.seat_count()

  spec is_enough = is_time_to_level((old row).rig, (old row).film.rate, timeline.size)
  claim if succeeds and is_enough { row.pistons(seat) == level }

  // Without this step, the prover needs its longer search to start the loop.
  proof glide_is_over_in(row.rig, row.film.rate, timeline.size)
  row.switch_off(seat)
  for done, events in timeline {
    invariant seat < row.seat_count() and not row.is_on(seat)
    invariant if is_enough { row.can_level_in(seat, timeline.size - done) }

    pass(edit row, events, seat, track)
  }
}

// An evacuation levels every seat sooner, and it stays level until it's switched on.
pub fn evacuate_and_wait(edit row: Row, seat: Size, track: [Motion], timeline: [Events]) {
  require seat < row.seat_count()

  spec is_enough = is_time_to_evacuate((old row).rig, (old row).film.rate, timeline.size)
  claim if succeeds and is_enough { row.pistons(seat) == level }

  proof evacuation_is_over_in(row.rig, row.film.rate, timeline.size)
  row.evacuate()

  // This step only makes the proof quicker.
  prove row.can_level_in(seat, Drive(row.rig, row.film.rate).longest_evacuation())
  for done, events in timeline {
    invariant seat < row.seat_count() and not row.is_on(seat)
    invariant if is_enough { row.can_level_in(seat, timeline.size - done) }

    pass(edit row, events, seat, track)
  }
}

// An evacuation never makes things worse. On every frame, each piston is between level and where a
// switch-off would have had it, so the seat is exactly level no later.
pub fn evacuate_or_switch_off(
  row: Row,
  seat: Size,
  track: [Motion],
  timeline: [Events],
) -> (Pistons, Pistons) {
  require seat < row.seat_count()

  claim if succeeds and not row.is_in_evacuation(seat) { result.0.is_between(level, result.1) }

  var evacuated = copy row, calm = copy row
  evacuated.evacuate()
  calm.switch_off(seat)
  for events in timeline {
    invariant evacuated.has_way_back_of(calm, seat)
    invariant not evacuated.is_on(seat) and not calm.is_on(seat)
    invariant row.is_in_evacuation(seat) or not calm.is_in_evacuation(seat)

    pass(edit evacuated, events, seat, track)
    pass(edit calm, Events { ..events, is_evacuation: false }, seat, track)
  }

  proof if not row.is_in_evacuation(seat) { is_no_farther_out_than(evacuated, calm, seat) }
  (evacuated.pistons(seat), calm.pistons(seat))
}

// Lets a frame's time pass, in which this one seat isn't switched on.
fn pass(edit row: Row, events: Events, seat: Size, track: [Motion]) {
  proved require seat < row.seat_count() and not row.is_on(seat)

  claim if succeeds {
    row.is_on_way_back_from(old row, seat) and not row.is_on(seat)
  }

  claim events.is_evacuation or (old row).is_in_evacuation(seat) or not row.is_in_evacuation(seat)

  spec before = row
  if events.switched_on is some(other) and other != seat { row.switch_on(other) }
  if events.switched_off is some(other) { row.switch_off(other) }
  if events.strength is some((other, percent)) { row.set_strength(other, percent) }
  if events.house_limit is some(percent) { row.set_house_limit(percent) }
  if events.is_evacuation { row.evacuate() }
  prove row.has_way_back_of(before, seat) and not row.is_on(seat)
  if events.frame is some(frame) { row.show(frame, n => track[n]) } else { row.rest() }
}

// A pause levels every seat in that same time, and a frame later the row is parked.
pub fn pause_and_wait(edit row: Row, frames: Size) {
  spec is_enough = is_time_to_level((old row).rig, (old row).film.rate, frames)
  claim if is_enough { row.is_parked() }

  proof glide_is_over_in(row.rig, row.film.rate, frames)
  for done in 0..frames {
    invariant if is_enough {
      every seat in 0..row.seat_count() { row.can_level_in(seat, frames - done) }
    }

    row.rest()
  }

  row.rest()
}

// No rider is jolted by a switch-off, a pause or an evacuation. The row may be in any state, and
// the seat may be off already, so this covers every frame of the way back, from the first to the
// last.
pub fn returns_smoothly(
  edit row: Row,
  seat: Size,
  track: [Motion],
  before: Int?,
  after: Int?,
  strength: Percent,
  house_limit: Percent,
  is_evacuation: Bool,
) -> Int {
  require seat < row.seat_count()

  spec is_in_evacuation = is_evacuation or (old row).is_in_evacuation(seat)
  claim if succeeds and not is_in_evacuation { is_gentle(old row.rig, old row.film.rate, result) }
  claim if succeeds {
    is_gentle_for_evacuation(old row.rig, old row.film.rate, result)
  }

  start = row.pistons(seat)
  if before is some(frame) { row.show(frame, n => track[n]) } else { row.rest() }
  middle = row.pistons(seat)
  row.set_strength(seat, strength)
  row.set_house_limit(house_limit)
  if is_evacuation { row.evacuate() }
  if after is some(frame) {
    row.switch_off(seat)
    row.show(frame, n => track[n])
  } else {
    row.rest()
  }

  change = row.pistons(seat).minus(middle).minus(middle.minus(start)).reach()
  proof if not is_in_evacuation { max_speedup_is_gentle(row.rig, row.film.rate, change) }
  proof max_evacuation_speedup_is_gentle(row.rig, row.film.rate, change)
  change
}

// The lookahead never shifts the film, however many frames were dropped or refused. What's reported
// is the motion of the frame that was asked for. The lead makes for the washout's tilt for that
// frame, plus its sudden motion at one gain that brings the two within the travel. A seat that has
// missed no frame is exactly where the lead is.
pub fn stays_on_frame(
  track: [Motion],
  rate: FrameRate,
  rig: Rig,
  tuning: Tuning,
  seat_count: Size,
  seat: Size,
  earlier: [Int],
  frame: Int,
) -> ProofOnly<Bool> {
  require seat < seat_count

  claim if succeeds { result }

  film = Film { frame_count: track.size, rate }
  var row = Row(film, seat_count, rig, tuning)
  spec var has_dropped = false
  for other in earlier {
    invariant row.film == film and row.rig == rig and row.tuning == tuning
    invariant row.is_reading(n => track[n]) and seat < row.seat_count()
    invariant has_dropped or row.is_playing(seat) and row.pistons(seat) == row.lead_pose()

    spec has_dropped = has_dropped or row.next_frame() < other < track.size
    row.show(other, n => track[n]) catch _ {}
  }

  spec has_dropped = has_dropped or row.next_frame() < frame
  row.show(frame, n => track[n])
  (after, reported) = (row.pistons(seat), row.compare(seat).intended)

  spec washout = Washout(rig, tuning, rate)
  spec (before, now) = (washout.pose_for(track, frame - 1), washout.pose_for(track, frame))
  proof later_frames_change_nothing(washout, row.motions_read(), track)
  proof_only(
    reported == track[frame]
      and row.has_played(now.at_gain(row.gain()), before.tilt, now.tilt)
      and (has_dropped or after == row.lead_pose())
  )
}

// Neither dropped frames nor a stall of up to half a second mutes a seat. Any showing is a series
// of these, until a longer pause or a switch-off.
pub fn is_never_muted(
  edit row: Row,
  seat: Size,
  track: [Motion],
  frame: Int,
  rests: Size,
  next_frame: Int,
) {
  spec is_stall = (old row).is_faded_in(seat)
    and 2 * rests * (old row).film.rate.seconds <= (old row).film.rate.frames
  claim if succeeds and is_stall { row.is_faded_in(seat) }

  row.show(frame, n => track[n])
  for done in 0..rests {
    invariant if is_stall { row.is_faded_in(seat) and row.can_stall_for(rests - done) }

    row.rest()
  }

  row.show(next_frame, n => track[n])
}

// A film that the pistons can play is played exactly, each pose on its own frame.
pub fn plays_in_full(
  track: [Motion],
  rate: FrameRate,
  rig: Rig,
  tuning: Tuning,
  last: Size,
) -> Pistons {
  require last < track.size

  spec washout = Washout(rig, tuning, rate)
  spec is_playable = every frame in 0..track.size {
    Drive(rig, rate)
      .can_play(washout.pose_for(track, frame - 1).whole(), washout.pose_for(track, frame).whole())
  }

  claim succeeds and if is_playable { result == washout.pose_for(track, last).whole() }

  film = Film { frame_count: track.size, rate }
  var row = Row(film, 1, rig, tuning)
  for frame in 0..last + 1 {
    invariant row.is_reading(n => track[n]) and row.is_playing(0) and row.next_frame() == frame
    invariant row.film == film and row.rig == rig and row.tuning == tuning
    invariant row.pistons(0) == row.lead_pose()
    invariant if is_playable { row.pistons(0) == washout.pose_for(track, frame - 1).whole() }

    row.show(frame, n => track[n])
    proof later_frames_change_nothing(washout, row.motions_read(), track)
    prove row.pistons(0) == row.lead_pose()
    spec motions = row.motions_read()
    prove if is_playable {
      every n in 0..motions.size {
        Drive(rig, rate)
          .can_play(washout.pose_for(motions, n - 1).whole(), washout.pose_for(motions, n).whole())
      }
    }

    prove if is_playable { row.lead_pose() == washout.pose_for(motions, frame).whole() }
    prove if is_playable { row.lead_pose() == washout.pose_for(track, frame).whole() }
  }

  row.pistons(0)
}

// A seat that's set before the film is at exactly its share of the lead's pose on
// every frame. That holds whatever its neighbors are set to, and when.
pub fn plays_its_share(
  track: [Motion],
  rate: FrameRate,
  rig: Rig,
  tuning: Tuning,
  seat_count: Size,
  seat: Size,
  strength: Percent,
  house_limit: Percent,
  neighbors: [(Size, Percent)],
) -> ProofOnly<Bool> {
  require seat < seat_count

  claim if succeeds { result }

  spec percent = min(strength, house_limit)
  var row = Row(Film { frame_count: track.size, rate }, seat_count, rig, tuning)
  row.set_strength(seat, strength)
  row.set_house_limit(house_limit)
  for frame, (other, setting) in neighbors {
    invariant row.next_frame() == frame and row.is_settled_at(seat, percent)

    if other != seat { row.set_strength(other, setting) }
    row.show(frame, n => track[n])
  }

  pistons = row.pistons(seat)
  spec full = row.lead_pose()
  proof_only(
    pistons.front == full.front * percent / 100
      and pistons.left == full.left * percent / 100
      and pistons.right == full.right * percent / 100
  )
}

proof fn later_frames_change_nothing(washout: Washout, start: [Motion], track: [Motion]) {
  require start.size <= track.size and every frame, motion in start { motion == track[frame] }

  claim every frame in -1..start.size {
    washout.pose_for(start, frame) == washout.pose_for(track, frame)
  }
}

// Showing a frame is fit for a real-time loop, if the camera is. It never asks for a frame that
// isn't in the film, since that would be a panic here.
pub fn show_from_track(edit row: Row, frame: Int, track: [Motion]) {
  require track.size == row.film.frame_count

  claim never panics
  claim never allocates
  claim terminates

  row.show(frame, n => {
    prove n < track.size
    track[n]
  })
}
