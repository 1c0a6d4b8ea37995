// An evacuation levels the whole row in a second, and no seat later than a switch-off would.

import random
import seats { Film, FrameRate, Motion, RateTerm, Rig, Row, Tuning }
import ./helpers/ride { Ride, Routine }
import ./helpers/rigs { heights, hundredths, level }
import ./helpers/showing { row_for, watch, watch_shaky }
import ./helpers/tracks { pull, rough_shots, shaky }

// The pull, shown up to the frame before `end`.
fn pulled_until(end: Int) -> Row {
  var row = row_for(pull())
  _ = watch(edit row, pull(), 0, end)
  row
}

fn show(edit row: Row, frame: Int) { row.show(frame, _ => Motion { surge: 1000 }) }

fn is_level(row: Row) -> Bool { row.pistons(0) == level and row.pistons(1) == level }

test "an evacuated seat is off at once, is level after a second, and keeps its strength" {
  fps: RateTerm = each(24, 120)
  var row = Row(Film { frame_count: 20 * fps, rate: FrameRate { frames: fps } }, 3)
  row.set_strength(1, 50)
  row.set_strength(2, 0)
  for frame in 0..10 * fps { show(edit row, frame) }
  before = List.filled_by(3, seat => row.pistons(seat))
  if fps == 24 { expect hundredths(before[0].front) == 3057 }

  row.evacuate()
  for seat in 0..3 {
    expect not row.is_on(seat) and row.pistons(seat) == before[seat]
  }

  for frame in 10 * fps..20 * fps {
    show(edit row, frame)
    if frame == 10 * fps + fps / 2 - 1 { expect 5_000_000 < row.pistons(0).front < 25_000_000 }
    for seat in 0..2 {
      expect (row.pistons(seat) == level) == (frame >= 11 * fps - 1)
    }

    expect row.pistons(2) == level
  }

  expect (row.strength(0), row.strength(1), row.strength(2)) == (100, 50, 0)
}

test "an evacuation's second is rounded up to a whole frame" {
  (frames, seconds, needed) = each((24_000, 1001, 24), (25, 2, 13), (3, 2, 2), (1, 1, 1))
  var row = Row(Film { frame_count: 1000, rate: FrameRate { frames, seconds } }, 2)
  for frame in 0..240 { show(edit row, frame) }
  row.evacuate()
  for shown in 1..100 {
    show(edit row, row.next_frame())
    expect is_level(row) == (shown >= needed)
  }
}

test "rests count toward an evacuation's second, even if the seats were on their way to level" {
  var row = pulled_until(240)
  row.set_house_limit(80)
  earlier = each(0, 12, 13, 47)
  for _ in 0..earlier { row.rest() }
  row.evacuate()
  for rests in 1..100 {
    row.rest()
    expect is_level(row) == (rests >= 24) and row.is_parked() == (rests >= 25)
  }

  expect row.next_frame() == 240 and row.house_limit() == 80
}

test "an evacuation shortens the glide of a seat that's already off, unless it's nearly over" {
  var row = pulled_until(180)
  row.switch_off(0)
  for frame in 180..228 { show(edit row, frame) }
  row.switch_off(1)
  for frame in 228..240 { show(edit row, frame) }
  var calm = copy row
  row.evacuate()
  for frame in 240..480 {
    show(edit row, frame)
    show(edit calm, frame)
    expect row.pistons(0) == calm.pistons(0) and (row.pistons(0) == level) == (frame >= 251)
    expect (row.pistons(1) == level) == (frame >= 263)
    expect (calm.pistons(1) == level) == (frame >= 299)
  }
}

test "evacuating again, or switching off, does nothing to an evacuated seat" {
  var once = pulled_until(240), often = copy once
  once.evacuate()
  for frame in 240..480 {
    if frame <= 300 { often.evacuate() }
    often.switch_off(1)
    show(edit once, frame)
    show(edit often, frame)
    for seat in 0..2 { expect often.pistons(seat) == once.pistons(seat) }
  }
}

test "after an evacuation, a seat fades in and is switched off in the usual time" {
  var row = pulled_until(240), calm = pulled_until(120)
  calm.switch_off(0)
  for frame in 120..240 { show(edit calm, frame) }
  row.evacuate()
  for frame in 240..480 {
    if frame == 300 {
      row.switch_on(0)
      calm.switch_on(0)
    } else if frame == 384 {
      row.switch_off(0)
      calm.switch_off(0)
    }

    show(edit row, frame)
    show(edit calm, frame)
    if frame >= 300 {
      expect row.pistons(0) == calm.pistons(0) and (row.pistons(0) == level) == (frame >= 455)
    }

    if frame == 420 { expect hundredths(row.pistons(0).front) == 1466 }
    expect (row.pistons(1) == level) == (frame >= 263)
  }
}

test "dropped frames don't count toward an evacuation's second" {
  var row = pulled_until(240)
  row.evacuate()
  for frame in 240..480 {
    if 245 <= frame <= 249 { continue }
    show(edit row, frame)
    expect is_level(row) == (frame >= 268)
  }
}

test "a row that's evacuated before the film never moves" {
  var row = pulled_until(0)
  row.evacuate()
  for frame in 0..480 {
    show(edit row, frame)
    expect is_level(row)
    for seat in 0..2 {
      expect not row.is_on(seat) and row.compare(seat).intended.surge == 1000
    }
  }
}

test "on slow pistons, only a seat that's too far from level takes over a second to evacuate" {
  // A switch-off takes 4 s here. A second's glide from 30.57 mm would reach 46 mm/s, so the first
  // seat needs 1.53 s, and the second, which is half as far, only needs 0.76.
  var ride = Ride([Motion { surge: 1000 }], FrameRate { frames: 24 }, Rig { speed_mm_per_s: 30 })
  ride.row.set_strength(1, 50)
  ride.play(240)
  is_repeated = each(false, true)
  for shown in 1..100 {
    if shown == 1 or is_repeated { ride.row.evacuate() }
    ride.play()
    expect ride.jolt() < 90.0
    expect (ride.pose() == level) == (shown >= 37)
    expect (ride.row.pistons(1) == level) == (shown >= 24)
  }
}

test "pistons that are only just quick enough are evacuated in a second" {
  (speed_mm_per_s, needed) = each((46, 24), (45, 25))
  var row = row_for(pull(), rig: Rig { speed_mm_per_s })
  for frame in 0..240 { show(edit row, frame) }
  row.evacuate()
  for rests in 1..100 {
    row.rest()
    expect is_level(row) == (rests >= needed)
  }
}

test "while a rumble loses frames, an evacuation takes 24 that are shown, and a switch-off 72" {
  var row = row_for(shaky()), calm = copy row
  _ = watch_shaky(edit row, 300)
  _ = watch_shaky(edit calm, 300)
  row.evacuate()
  calm.switch_off(0)
  for now in watch_shaky(edit row) { expect (now.pistons == level) == (now.frame >= 346) }
  for now in watch_shaky(edit calm) { expect (now.pistons == level) == (now.frame >= 442) }
}

test "a seat that's switched on partway through an evacuation keeps its quick glide in a pause" {
  var row = pulled_until(240)
  row.evacuate()
  var switched_off = copy row, evacuated_again = copy row
  for rests in 1..100 {
    row.rest()
    switched_off.rest()
    evacuated_again.rest()
    expect (row.pistons(0) == level) == (rests >= 24) and row.is_parked() == (rests >= 25)
    expect switched_off.pistons(0) == row.pistons(0)
    expect evacuated_again.pistons(0) == row.pistons(0)
    if rests == 5 {
      row.switch_on(0)
      switched_off.switch_on(0)
      evacuated_again.switch_on(0)
    } else if rests == 10 {
      switched_off.switch_off(0)
      evacuated_again.evacuate()
    }
  }
}

// Evacuates a copy of the row, and follows it through 3 seconds of frames, drops and rests.
fn expect_good_evacuation(ride: Ride) {
  (rig, rate) = (ride.row.rig, ride.row.film.rate)
  (speed, travel) = (F64(rig.speed_mm_per_s), F64(rig.travel_mm))
  allowed = 5.6 * speed + min(6.0 * travel, 4.0 * speed) + 8e-6 * ride.frames_per_second().powi(2)

  // It can't get farther than a fifth of a second's braking takes it.
  farthest = F64(ride.pose().reach()) + F64(ride.step.reach()) * ride.frames_per_second() / 10.0
  seconds = max(1.0, 1.51 * min(farthest / 1e6, travel) / speed)

  var evacuated = copy ride, calm = copy ride
  evacuated.row.evacuate()
  calm.row.switch_off(0)
  for done in 1..=rate.frames_in(3s) {
    frame: Int? = if done % 7 == 0 { none } else { calm.row.next_frame() + Int(done % 11 == 0) }
    evacuated.tick(frame)
    calm.tick(frame)
    expect evacuated.jolt() <= allowed
    for piston, height in heights(calm.pose()) {
      expect min(height, 0) <= heights(evacuated.pose())[piston] <= max(height, 0)
    }

    if F64(done) >= seconds * ride.frames_per_second() { expect evacuated.pose() == level }
  }
}

test "any seat is evacuated smoothly, on time, and never behind a switch-off" (
  rig: Rig,
  tuning: Tuning,
  rate: FrameRate,
  shots: [Motion; 5],
  actions: [Routine; 10],
) {
  set_time_limit(120s)
  var ride = Ride(shots, rate, rig, tuning)
  for action in actions {
    ride.act(action)
    expect_good_evacuation(ride)
  }
}

test "a seat in a rough film is evacuated smoothly and on time, at every moment of a switch-off" {
  set_time_limit(120s)
  rig = each(Rig {}, Rig { speed_mm_per_s: 40 }, Rig { travel_mm: 5 })
  rate = FrameRate { frames: each(2, 6, 24, 50) }
  var rng = random.new(1)
  var ride = Ride(rough_shots(edit rng, longest: 1), rate, rig)
  for _ in 0..30 {
    ride.act(if rng.below(3) == 0 { :drop(1 + rng.below(40)) } else { :play(1 + rng.below(9)) })
    var off = copy ride
    off.row.switch_off(0)
    for _ in 0..rate.frames_in(3s) {
      expect_good_evacuation(off)
      off.play()
    }
  }
}

test "a seat that's evacuated within nanometers of level is never behind a switch-off" {
  var ride = Ride([Motion { surge: each(1, 30) }], FrameRate { frames: 120 })
  ride.row.set_strength(0, 1)
  ride.play(1200)
  ride.row.switch_off(0)
  for _ in 0..360 {
    expect_good_evacuation(ride)
    ride.play()
  }
}

test "a seat that's switched on during an evacuation fades in gently, and takes 3 s to switch off" {
  var ride = Ride.tilted(), full = Ride.tilted()
  ride.row.evacuate()
  (evacuated_for, rests) = (each(0..60), each(0, 5))
  ride.play(evacuated_for)
  ride.row.switch_on(0)
  for tick in 0..rests + 150 {
    ride.tick(if tick < rests { none } else { ride.row.next_frame() })

    // That's braking from the glide's 46 mm/s, plus the fade.
    expect ride.jolt() < 260.0
  }

  full.play(ride.row.next_frame() - full.row.next_frame())
  expect ride.pose() == full.pose()
  ride.row.switch_off(0)
  for done in 1..=150 {
    ride.play()
    expect (ride.pose() == level) == (done == 150)
  }
}

test "a seat that was switched on during an evacuation can be evacuated again" {
  var ride = Ride.tilted()
  ride.row.evacuate()
  ride.play(20)
  ride.row.switch_on(0)
  ride.play(each(1, 10, 40))
  ride.row.evacuate()
  for done in 1..=60 {
    ride.play()
    expect (ride.pose() == level) == (done >= 50)
  }
}

test "an evacuation that's undone before the next frame does nothing" (
  rig: Rig,
  rate: FrameRate,
  shots: [Motion; 5],
  actions: [Routine; 18],
) {
  var ride = Ride(shots, rate, rig), left_alone = copy ride
  for action in actions {
    ride.row.evacuate()
    ride.row.switch_on(0)
    if not left_alone.row.is_on(0) { ride.row.switch_off(0) }
    ride.act(action)
    left_alone.act(action)
    expect ride.pose() == left_alone.pose()
  }
}
