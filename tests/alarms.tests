// A seat that's evacuated at any moment, beside one that's only switched off.

import random
import seats { FrameRate, Motion, Rig, Tuning }
import ./helpers/films { rough_shots }
import ./helpers/ride { Ride, Routine }
import ./helpers/rigs { heights, level }

// Evacuates a copy of the row, and follows it through 3 seconds of frames, drops and rests.
fn expect_good_evacuation(ride: Ride) {
  (rig, rate) = (ride.row.rig, ride.row.film.rate)
  (speed, travel) = (F64(rig.speed_mm_per_s), F64(rig.travel_mm))
  allowed = 5.6 * speed + min(6.0 * travel, 4.0 * speed) + 8e-6 * ride.frames_per_second().powi(2)

  // It can't get farther than a fifth of a second's braking takes it.
  farthest = F64(ride.pose().reach()) + F64(ride.step.reach()) * ride.frames_per_second() / 10.0
  seconds = max(1.0, 1.51 * min(farthest / 1e6, travel) / speed)

  var hurried = copy ride, calm = copy ride
  hurried.row.evacuate()
  calm.row.switch_off(0)
  for done in 1..=rate.frames_in(3s) {
    frame: Int? = if done % 7 == 0 { none } else { calm.row.next_frame() + Int(done % 11 == 0) }
    hurried.tick(frame)
    calm.tick(frame)
    expect hurried.jolt() <= allowed
    for piston, height in heights(calm.pose()) {
      expect min(height, 0) <= heights(hurried.pose())[piston] <= max(height, 0)
    }

    if F64(done) >= seconds * ride.frames_per_second() { expect hurried.pose() == level }
  }
}

test "any seat is evacuated smoothly, on time, and never behind a switch-off" (
  rig: Rig,
  tuning: Tuning,
  rate: FrameRate,
  shots: [Motion; 5],
  actions: [Routine; 10],
) {
  set_time_limit(120s)
  var ride = Ride(shots, rate, rig, tuning)
  for action in actions {
    ride.act(action)
    expect_good_evacuation(ride)
  }
}

test "so is a seat in a rough film, at every moment of its way back from a switch-off" {
  set_time_limit(120s)
  rig = each(Rig {}, Rig { speed_mm_per_s: 40 }, Rig { travel_mm: 5 })
  rate = FrameRate { frames: each(2, 6, 24, 50) }
  var rng = random.new(1)
  var ride = Ride(rough_shots(edit rng, longest: 1), rate, rig)
  for _ in 0..30 {
    ride.act(if rng.below(3) == 0 { :drop(1 + rng.below(40)) } else { :play(1 + rng.below(9)) })
    var off = copy ride
    off.row.switch_off(0)
    for _ in 0..rate.frames_in(3s) {
      expect_good_evacuation(off)
      off.play()
    }
  }
}

test "a seat that's within nanometers of level is never behind a switch-off either" {
  var ride = Ride([Motion { surge: each(1, 30) }], FrameRate { frames: 120 })
  ride.row.set_strength(0, 1)
  ride.play(1200)
  ride.row.switch_off(0)
  for _ in 0..360 {
    expect_good_evacuation(ride)
    ride.play()
  }
}

test "a seat that's switched on partway fades in gently, and then takes 3 s to switch off" {
  var ride = Ride.tilted(), full = Ride.tilted()
  ride.row.evacuate()
  (evacuated_for, rests) = (each(0..60), each(0, 5))
  ride.play(evacuated_for)
  ride.row.switch_on(0)
  for tick in 0..rests + 150 {
    ride.tick(if tick < rests { none } else { ride.row.next_frame() })

    // That's braking from the glide's 46 mm/s, plus the fade.
    expect ride.jolt() < 260.0
  }

  full.play(ride.row.next_frame() - full.row.next_frame())
  expect ride.pose() == full.pose()
  ride.row.switch_off(0)
  for done in 1..=150 {
    ride.play()
    expect (ride.pose() == level) == (done == 150)
  }
}

test "a seat that was switched on again can be evacuated again" {
  var ride = Ride.tilted()
  ride.row.evacuate()
  ride.play(20)
  ride.row.switch_on(0)
  ride.play(each(1, 10, 40))
  ride.row.evacuate()
  for done in 1..=60 {
    ride.play()
    expect (ride.pose() == level) == (done >= 50)
  }
}

test "an evacuation that's undone before the next frame does nothing" (
  rig: Rig,
  rate: FrameRate,
  shots: [Motion; 5],
  actions: [Routine; 18],
) {
  var ride = Ride(shots, rate, rig), left_alone = copy ride
  for action in actions {
    ride.row.evacuate()
    ride.row.switch_on(0)
    if not left_alone.row.is_on(0) { ride.row.switch_off(0) }
    ride.act(action)
    left_alone.act(action)
    expect ride.pose() == left_alone.pose()
  }
}
