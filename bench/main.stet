// Times a ten-minute film at 120 frames a second, on rows of several sizes.

import random
import seats { Film, FrameRate, Motion, Row }

const film = Film { frame_count: 10 * 60 * 120, rate: FrameRate { frames: 120 } }

fn main() {
  for (name, strength) in [("gentle", 500), ("violent", 50_000)] {
    track = random_track(strength)
    for seat_count in [1, 20, 1000] {
      (time, checksum) = play(track, seat_count)
      each_frame = time.micros() * 1000 / film.frame_count
      Console.print("{name}, {seat_count} seats: {each_frame} ns a frame (checksum {checksum})")
    }
  }
}

// The force changes every quarter of a second.
fn random_track(strength: Int) -> List<Motion> {
  var rng = random.new(1), track = List<Motion>()
  while track.size < film.frame_count {
    force = List.filled_by(3, _ => i32(rng.below(2 * strength + 1) - strength))
    track.grow_by(30, Motion { surge: force[0], sway: force[1], heave: force[2] })
  }

  track
}

// Someone flips a switch every second.
fn play(track: [Motion], seat_count: Size) -> (Duration, Int) {
  var row = Row(film, seat_count), checksum = 0
  start = Clock.monotonic()
  for frame in 0..film.frame_count {
    if frame % 120 == 0 {
      seat = frame / 120 % seat_count
      if row.is_on(seat) { row.switch_off(seat) } else { row.switch_on(seat) }
    }

    row.show(frame, n => track[n])
    checksum += row.pistons(seat_count - 1).front
  }

  (Clock.monotonic() - start, checksum)
}
