// A seat that's switched off or paused returns smoothly, whatever it was doing at the time.

import seats { Film, FrameRate, Motion, Pistons, Rig, Row, Tuning }
import ./helpers/rigs { level }

// One seat, and how its pistons moved in the latest frame.
type Ride { row: Row, step: Pistons = level, speedup: Pistons = level }

fn Ride.new(rate: FrameRate, rig: Rig = Rig {}, tuning: Tuning = Tuning {}) -> Ride {
  Ride { row: Row(Film { frame_count: 1 << 30, rate }, 1, rig, tuning) }
}

// Shows the frame if there is one, and otherwise rests.
fn Ride.tick(edit self, frame: Int?, camera: fn(Size) -> Motion) {
  before = @row.pistons(0)
  if frame is some(shown) { @row.show(shown, camera) } else { @row.rest() }
  step = @row.pistons(0).minus(before)
  (@step, @speedup) = (step, step.minus(@step))
}

// The hardest that any piston is speeding up or slowing down, in mm/s².
fn Ride.jolt(self) -> F64 { F64(@speedup.reach()) / 1e6 * @frames_per_second().powi(2) }

fn Ride.frames_per_second(self) -> F64 { F64(@row.film.rate.frames) / F64(@row.film.rate.seconds) }

// Switches the seat off or pauses the film, and follows the seat until it's level. For a glide of
// more than 3 seconds, it follows just the first 3.
fn Ride.expect_smooth_return(edit self, is_pause: Bool, camera: fn(Size) -> Motion) {
  // Losing the top speed in a fifth of a second, plus the S-curve, plus 4 nm of rounding. For the
  // default rig that's 1570 mm/s².
  (speed, travel) = (F64(@row.rig.speed_mm_per_s), F64(@row.rig.travel_mm))
  allowed = 5.1 * speed + min(travel / 1.5, speed) + 4e-6 * @frames_per_second().powi(2)

  if not is_pause { @row.switch_off(0) }
  for _ in 0..@row.film.rate.frames_in(3s) {
    @tick(if is_pause { none } else { @row.next_frame() }, camera)
    expect @jolt() <= allowed
  }

  if 2.0 * travel / speed <= 3.0 { expect @row.pistons(0) == level }
}

fn lift(_frame: Size) -> Motion { Motion { heave: 4000 } }

test "a seat that's catching up after dropped frames doesn't run into the end of its travel" {
  var ride = Ride(FrameRate { frames: 50 })
  ride.tick(0, lift)
  for frame in 35..=42 { ride.tick(frame, lift) }
  ride.row.switch_off(0)
  for frame in 43..43 + 150 {
    ride.tick(frame, lift)
    expect ride.row.compare(0).felt.heave.abs() < 1600
  }

  expect ride.row.pistons(0) == level
}

test "a seat returns smoothly from every moment of a catch-up" {
  var ride = Ride(FrameRate { frames: each(24, 50, 120) })
  (surge, heave) = each((0, 4000), (0, -30_000), (20_000, 3000))
  camera = Motion { surge: i32(surge), heave: i32(heave) }
  ride.tick(0, _ => camera)
  for frame in 35..70 {
    ride.tick(frame, _ => camera)
    for is_pause in [false, true] {
      var stopped = copy ride
      stopped.expect_smooth_return(is_pause, _ => camera)
    }
  }
}

test "a pause that ends while the seat is still braking doesn't jolt it" {
  var ride = Ride(FrameRate { frames: 50 })
  ride.tick(0, lift)
  for frame in 35..=each(35..50) { ride.tick(frame, lift) }
  paused = each(1..12)
  for tick in 0..160 + paused {
    ride.tick(if tick < paused { none } else { ride.row.next_frame() }, lift)
    expect ride.jolt() < 1600.0
  }

  var unpaused = Ride(FrameRate { frames: 50 })
  for frame in 0..ride.row.next_frame() { unpaused.tick(frame, lift) }
  expect ride.row.pistons(0) == unpaused.row.pistons(0)
}

type Action = play(Frames) | drop(u8) | pause(Frames) | flip
type Frames = Int where 1 <= it <= 40

fn Ride.act(edit self, action: Action, camera: fn(Size) -> Motion) {
  match action {
    :play(frames) => for _ in 0..frames { @tick(@row.next_frame(), camera) }
    :drop(frames) => @tick(@row.next_frame() + frames, camera)
    :pause(frames) => for _ in 0..frames { @tick(none, camera) }
    :flip => if @row.is_on(0) { @row.switch_off(0) } else { @row.switch_on(0) }
  }
}

test "any seat returns smoothly, after any drops, pauses and switching" (
  rig: Rig,
  tuning: Tuning,
  rate: FrameRate,
  shots: [Motion; 5],
  actions: [Action; 6],
  is_pause: Bool,
) {
  var ride = Ride(rate, rig, tuning)
  for action in actions {
    ride.act(action, n => shots[n / 20 % 5])
    var stopped = copy ride
    stopped.expect_smooth_return(is_pause, n => shots[n / 20 % 5])
  }
}
