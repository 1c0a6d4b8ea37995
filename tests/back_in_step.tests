// Once drops and stalls stop, a seat comes exactly back in step, whatever the film does.

import random
import seats { Film, FrameRate, Motion, RateTerm, Rig, Row, Tuning }
import ./helpers/pair { Pair, Projection }
import ./helpers/ride { Ride }
import ./helpers/rigs { level, quick_enough, switch_frames }
import ./helpers/showing { plain, row_for, row_on_the_road, watch }
import ./helpers/tracks { random_motion, repeating, road }

test "after dropped frames, the seats are where they would have been in 3 seconds" {
  var row = row_on_the_road(50)
  resumed = each(51, 60, 500)
  for frame in resumed..resumed + 72 {
    row.show(frame, road)
    expect row.compare(0).intended == road(frame)
  }

  expect row.pistons(0) == row_on_the_road(resumed + 72).pistons(0)
}

// Interrupts a film before frame `at`, and expects the seat to be in step from `in_step` to the
// end.
fn expect_in_step(
  track: [Motion],
  fps: RateTerm,
  at: Int,
  in_step: Int,
  dropped: Int = 0,
  rests: Int = 0,
) {
  var row = row_for(track, fps)
  _ = watch(edit row, track, 0, at)
  for _ in 0..rests { row.rest() }
  expected = plain(track, fps)
  for now in watch(edit row, track, at + dropped, track.size) {
    if now.frame >= in_step { expect now.pistons == expected[now.frame].pistons }
  }
}

test "one dropped frame doesn't leave a seat out of step with a rumble that fits" {
  track = repeating([(4000, 0, -4000), (1000, -5000, 6000), (-2000, 5000, -2000)], 14_400)
  (at, in_step) = each((240, 481), (243, 484), (246, 487), (241, 313))
  expect_in_step(track, 24, at, in_step, dropped: 1)
}

test "one dropped frame doesn't leave a seat out of step with a rumble that has to be reduced" {
  forces = [
    (-5000, 10_000, -3000),
    (-3000, -3000, 9000),
    (-4000, -2000, -1000),
    (-4000, -5000, -5000),
  ]
  expect_in_step(repeating(forces, 2400), 24, at: 240, in_step: 481, dropped: 1)
}

test "one dropped frame doesn't leave a seat out of step with a rumble at 48 frames a second" {
  forces = [(-9000, 1000, -7000), (9000, 3000, -6000), (3000, 7000, 4000), (3000, -11_000, 9000)]
  expect_in_step(repeating(forces, 4800), 48, at: 481, in_step: 962, dropped: 1)
}

test "one stall doesn't leave a seat out of step with a hard rumble" {
  forces = [(-1511, 21_550, 0), (-1511, 0, -32_682), (-1511, 0, 0)]
  expect_in_step(repeating(forces, 4800), 48, at: 481, in_step: 961, rests: 11)
}

// Few rumbles can trap a seat, and generated values seldom make one, so this draws many itself.
test "a seat is in step within 10 seconds of a drop or a stall, however hard the film rumbles" {
  set_time_limit(120s)
  fps = each(24, 60, 120)
  var rng = random.new(1)
  for _ in 0..7200 / fps {
    greatest = [6000, 20_000, 60_000][rng.below(3)]
    track = List.filled_by(2 + rng.below(4), _ => random_motion(edit rng, greatest))
    var full = Row(Film { frame_count: 1 << 30, rate: FrameRate { frames: fps } }, 1)
    for frame in 0..3 * fps { full.show(frame, n => track[n % track.size]) }
    var row = copy full
    for _ in 0..3 {
      if rng.below(2) == 0 {
        for _ in 0..=rng.below(fps / 2) { row.rest() }
      } else {
        full.show(full.next_frame(), n => track[n % track.size])
      }

      first = full.next_frame()
      for frame in first..=first + 10 * fps {
        full.show(frame, n => track[n % track.size])
        row.show(frame, n => track[n % track.size])
        if frame >= first + 3 * fps and row.pistons(0) == full.pistons(0) { break }
      }

      expect row.pistons(0) == full.pistons(0)
    }
  }
}

test "on any rig, a seat comes exactly back in step, even if the film stays at the rig's limits" (
  rig: Rig,
  tuning: Tuning,
  rate: FrameRate,
  shots: [Motion; 5],
  actions: [Projection; 6],
  pause_before: u8,
  pause_ms: u16,
) {
  var pair = Pair(Ride(shots, rate, quick_enough(rig, rate), tuning))
  for i, action in actions {
    // A pause of over half a second starts a fade-in, which the later actions may interrupt.
    if i == pause_before {
      for _ in 0..rate.frames_in(1s + pause_ms % 501 * 1ms) { pair.seat.tick(none) }
    }

    pair.act(action)
  }

  pair.play(3 * switch_frames(pair.seat.row.rig, rate) + 100)
  for _ in 0..100 {
    expect pair.gap() == level
    pair.play(1)
  }
}
