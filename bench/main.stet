// Times a ten-minute film at 120 frames a second, on rows of several sizes.

import random
import seats { Film, FrameRate, Motion, Percent, Row }

const film = Film { frame_count: 10 * 60 * 120, rate: FrameRate { frames: 120 } }

// Each showing's name, its greatest force, and two house limits that take turns.
const showings: List<(Text, Int, [Percent; 2])> = [
  ("gentle", 500, [100, 100]),
  ("violent", 50_000, [100, 100]),
  ("violent at 60%", 50_000, [60, 60]),
  ("violent and changing", 50_000, [60, 100]),
]

fn main() {
  for (name, force, limits) in showings {
    track = random_track(force)
    for seat_count in [1, 20, 1000] {
      (time, checksum) = play(track, seat_count, limits)
      each_frame = time.micros() * 1000 / film.frame_count
      Console.print("{name}, {seat_count} seats: {each_frame} ns a frame (checksum {checksum})")
    }
  }
}

// The force changes every quarter of a second.
fn random_track(greatest: Int) -> List<Motion> {
  var rng = random.new(1), track = List<Motion>()
  while track.size < film.frame_count {
    force = List.filled_by(3, _ => i32(rng.below(2 * greatest + 1) - greatest))
    track.grow_by(30, Motion { surge: force[0], sway: force[1], heave: force[2] })
  }

  track
}

// Someone flips a switch and sets the house limit every second.
fn play(track: [Motion], seat_count: Size, limits: [Percent; 2]) -> (Duration, Int) {
  var row = Row(film, seat_count), checksum = 0
  start = Clock.monotonic()
  for frame in 0..film.frame_count {
    if frame % 120 == 0 {
      seat = frame / 120 % seat_count
      if row.is_on(seat) { row.switch_off(seat) } else { row.switch_on(seat) }
      row.set_house_limit(limits[frame / 120 % 2])
    }

    row.show(frame, n => track[n])
    checksum += row.pistons(seat_count - 1).front
  }

  (Clock.monotonic() - start, checksum)
}
