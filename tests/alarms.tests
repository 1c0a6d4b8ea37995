// A seat that's evacuated at any moment, beside one that's only switched off.

import random
import seats { Film, FrameRate, Motion, Percent, Pistons, Rig, Row, Tuning }
import ./helpers/films { rough_shots }
import ./helpers/rigs { heights, level }

type Frames = Int where 1 <= it <= 40
type Action = play(Frames) | drop(Frames) | rest(Frames) | flip | strength(Percent)

// One seat, and how its pistons moved in the latest frame.
type Ride { row: Row, shots: List<Motion>, step: Pistons = level, speedup: Pistons = level }

fn Ride.new(rig: Rig, rate: FrameRate, shots: [Motion], tuning: Tuning = Tuning {}) -> Ride {
  Ride { row: Row(Film { frame_count: 1 << 30, rate }, 1, rig, tuning), shots: copy shots }
}

fn Ride.pose(self) -> Pistons { @row.pistons(0) }

fn Ride.frames_per_second(self) -> F64 { F64(@row.film.rate.frames) / F64(@row.film.rate.seconds) }

// The hardest that any piston is speeding up or slowing down, in mm/s².
fn Ride.jolt(self) -> F64 { F64(@speedup.reach()) / 1e6 * @frames_per_second().powi(2) }

// Shows a frame after dropping so many, or else rests.
fn Ride.tick(edit self, dropped: Int? = 0) {
  (before, shots) = (@pose(), @shots[..])
  if dropped is some(count) {
    @row.show(@row.next_frame() + count, n => shots[n / 20 % shots.size])
  } else {
    @row.rest()
  }

  step = @pose().minus(before)
  (@step, @speedup) = (step, step.minus(@step))
}

fn Ride.act(edit self, action: Action) {
  match action {
    :play(frames) => for _ in 0..frames { @tick() }
    :drop(frames) => @tick(frames)
    :rest(frames) => for _ in 0..frames { @tick(none) }
    :flip => if @row.is_on(0) { @row.switch_off(0) } else { @row.switch_on(0) }
    :strength(percent) => @row.set_strength(0, percent)
  }
}

// Evacuates a copy of the row, and follows it through 3 seconds of frames, drops and rests.
fn Ride.expect_good_evacuation(self) {
  (rig, rate) = (@row.rig, @row.film.rate)
  (speed, travel) = (F64(rig.speed_mm_per_s), F64(rig.travel_mm))
  allowed = 5.6 * speed + min(6.0 * travel, 4.0 * speed) + 8e-6 * @frames_per_second().powi(2)

  // It can't get farther than a fifth of a second's braking takes it.
  farthest = F64(@pose().reach()) + F64(@step.reach()) * @frames_per_second() / 10.0
  seconds = max(1.0, 1.51 * min(farthest / 1e6, travel) / speed)

  var hurried = copy self, calm = copy self
  hurried.row.evacuate()
  calm.row.switch_off(0)
  for done in 1..=rate.frames_in(3s) {
    dropped: Int? = if done % 7 == 0 { none } else { Int(done % 11 == 0) }
    hurried.tick(dropped)
    calm.tick(dropped)
    expect hurried.jolt() <= allowed
    for piston, height in heights(calm.pose()) {
      expect min(height, 0) <= heights(hurried.pose())[piston] <= max(height, 0)
    }

    if F64(done) >= seconds * @frames_per_second() { expect hurried.pose() == level }
  }
}

test "any seat is evacuated smoothly, on time, and never behind a switch-off" (
  rig: Rig,
  tuning: Tuning,
  rate: FrameRate,
  shots: [Motion; 5],
  actions: [Action; 6],
) {
  set_time_limit(120s)
  var ride = Ride(rig, rate, shots, tuning)
  for action in actions {
    ride.act(action)
    ride.expect_good_evacuation()
  }
}

test "so is a seat in a rough film, at every moment of its way back from a switch-off" {
  set_time_limit(120s)
  rig = each(Rig {}, Rig { speed_mm_per_s: 40 }, Rig { travel_mm: 5 })
  rate = FrameRate { frames: each(2, 6, 24, 50) }
  var rng = random.new(1)
  var ride = Ride(rig, rate, rough_shots(edit rng, longest: 1))
  for _ in 0..30 {
    ride.act(if rng.below(3) == 0 { :drop(1 + rng.below(40)) } else { :play(1 + rng.below(9)) })
    var off = copy ride
    off.act(:flip)
    for _ in 0..rate.frames_in(3s) {
      off.expect_good_evacuation()
      off.tick()
    }
  }
}

test "a seat that's within nanometers of level is never behind a switch-off either" {
  var ride = Ride(Rig {}, FrameRate { frames: 120 }, [Motion { surge: each(1, 30) }])
  ride.act(:strength(1))
  for _ in 0..1200 { ride.tick() }
  ride.act(:flip)
  for _ in 0..360 {
    ride.expect_good_evacuation()
    ride.tick()
  }
}

// The tilt is steady by then, and moves a piston 31 mm.
fn tilted() -> Ride {
  var ride = Ride(Rig {}, FrameRate { frames: 50 }, [Motion { surge: 1000 }])
  for _ in 0..750 { ride.tick() }
  ride
}

test "a seat that's switched on partway fades in gently, and then takes 3 s to switch off" {
  var ride = tilted(), full = tilted()
  ride.row.evacuate()
  (evacuated_for, rests) = (each(0..60), each(0, 5))
  for _ in 0..evacuated_for { ride.tick() }
  ride.row.switch_on(0)
  for tick in 0..rests + 150 {
    ride.tick(if tick < rests { none } else { 0 })

    // That's braking from the glide's 46 mm/s, plus the fade.
    expect ride.jolt() < 260.0
  }

  while full.row.next_frame() < ride.row.next_frame() { full.tick() }
  expect ride.pose() == full.pose()
  ride.row.switch_off(0)
  for done in 1..=150 {
    ride.tick()
    expect (ride.pose() == level) == (done == 150)
  }
}

test "a seat that was switched on again can be evacuated again" {
  var ride = tilted()
  ride.row.evacuate()
  ride.act(:play(20))
  ride.act(:flip)
  ride.act(:play(each(1, 10, 40)))
  ride.row.evacuate()
  for done in 1..=60 {
    ride.tick()
    expect (ride.pose() == level) == (done >= 50)
  }
}

test "an evacuation that's undone before the next frame does nothing" (
  rig: Rig,
  rate: FrameRate,
  shots: [Motion; 5],
  actions: [Action; 12],
) {
  var ride = Ride(rig, rate, shots), left_alone = copy ride
  for action in actions {
    ride.row.evacuate()
    ride.row.switch_on(0)
    if not left_alone.row.is_on(0) { ride.row.switch_off(0) }
    ride.act(action)
    left_alone.act(action)
    expect ride.pose() == left_alone.pose()
  }
}
