// A row that a test takes through a film, which records how seat 0 moves and checks every frame.

import seats { Film, FrameRate, Motion, Percent, Pistons, RateTerm, Rig, Row, Tuning }
import ./rigs { heights, level, mm }

pub type Frames = Int where 1 <= it <= 256
pub type SeatNumber = Int where 0 <= it <= 1

// What the projector, a rider or the staff may do.
pub type Action =
  | play(Frames)
  | drop(Frames)
  | rest(Frames)
  | stall(Percent)
  | flip(SeatNumber)
  | strength(SeatNumber, Percent)
  | house_limit(Percent)
  | evacuate

// For a rule that's about a seat that hasn't been evacuated yet.
pub type Routine = Action where it is not :evacuate

pub type Ride {
  pub row: Row,
  // The film goes through these again and again, and holds each for so many frames.
  shots: List<Motion>,
  shot_frames: Int,
  // Seat 0's latest step, and that less the one before.
  pub readonly step: Pistons = level,
  pub readonly speedup: Pistons = level,
  // The rests since a frame was last shown.
  rests: Int = 0,
}

// Two seats, and a film that no test reaches the end of.
pub fn Ride.new(
  shots: [Motion],
  rate: FrameRate,
  rig: Rig = Rig {},
  tuning: Tuning = Tuning {},
  shot_frames: Int = 20,
  frame_count: Size = 1 << 30,
) -> Ride {
  Ride { row: Row(Film { frame_count, rate }, 2, rig, tuning), shots: copy shots, shot_frames }
}

// A film that has a motion for each of its frames.
pub fn Ride.through(track: [Motion], fps: RateTerm = 24) -> Ride {
  Ride(track, FrameRate { frames: fps }, shot_frames: 1, frame_count: track.size)
}

// A steady pull at 50 frames a second, once its tilt is steady and has moved a piston 31 mm. From
// here on, the film itself accelerates no piston.
pub fn Ride.tilted() -> Ride {
  var ride = Ride([Motion { surge: 1000 }], FrameRate { frames: 50 })
  ride.play(750)
  ride
}

pub fn Ride.pose(self) -> Pistons { @row.pistons(0) }

pub fn Ride.frames_per_second(self) -> F64 {
  F64(@row.film.rate.frames) / F64(@row.film.rate.seconds)
}

// The hardest that any of seat 0's pistons is speeding up or slowing down, in mm/s².
pub fn Ride.jolt(self) -> F64 { F64(@speedup.reach()) / 1e6 * @frames_per_second().powi(2) }

// Shows the frame if there is one, and otherwise rests. Either way, both seats have to keep to
// their limits, and report what the film intended.
pub fn Ride.tick(edit self, frame: Int?) {
  before = [@row.pistons(0), @row.pistons(1)]
  var intended = Motion {}
  if frame is some(shown) {
    @row.show(shown, n => shot_at(@shots, @shot_frames, n))
    (intended, @rests) = (shot_at(@shots, @shot_frames, shown), 0)
  } else {
    @row.rest()
    @rests += 1
  }

  for seat in 0..2 {
    expect @row.compare(seat).intended == intended
    expect_within_limits(@row.rig, @row.film.rate, before[seat], @row.pistons(seat))
  }

  step = @pose().minus(before[0])
  (@step, @speedup) = (step, step.minus(@step))
}

fn shot_at(shots: [Motion], shot_frames: Int, frame: Int) -> Motion {
  shots[frame / shot_frames % shots.size]
}

fn expect_within_limits(rig: Rig, rate: FrameRate, from: Pistons, to: Pistons) {
  for piston, height in heights(to) {
    expect height.abs() <= rig.travel_mm * mm
    moved = (height - heights(from)[piston]).abs()
    expect moved * rate.frames <= rig.speed_mm_per_s * mm * rate.seconds
  }
}

pub fn Ride.play(edit self, frames: Int = 1) {
  for _ in 0..frames { @tick(@row.next_frame()) }
}

// Rests until the film has been held up for this much of half a second.
pub fn Ride.stall(edit self, percent: Percent) {
  rate = @row.film.rate
  while @rests < rate.frames * percent / (200 * rate.seconds) { @tick(none) }
}

// A drop skips so many frames, and shows the one after them.
pub fn Ride.act(edit self, action: Action) {
  match action {
    :play(frames) => @play(frames)
    :drop(frames) => @tick(@row.next_frame() + frames)
    :rest(frames) => for _ in 0..frames { @tick(none) }
    :stall(percent) => @stall(percent)
    :flip(seat) => if @row.is_on(seat) { @row.switch_off(seat) } else { @row.switch_on(seat) }
    :strength(seat, percent) => @row.set_strength(seat, percent)
    :house_limit(percent) => @row.set_house_limit(percent)
    :evacuate => @row.evacuate()
  }
}
