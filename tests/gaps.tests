// A seat whose showing is interrupted at random, beside one that's shown every frame.

import random
import seats { FrameRate, Motion, Pistons, Rig, Tuning }
import ./helpers/films { rough_shots }
import ./helpers/ride { Action, Ride }
import ./helpers/rigs { level, quick_enough, switch_frames }

// What a projector may do without pausing the film.
type Projection = Action where it is :play(_) | :drop(_) | :stall(_)

// `widest` and `fastest` are the most that the two have differed in height and in step, at the
// moment of an interruption. `worst_jolt` is the most that their speedups have differed, and
// `worst_excess` the most that the interrupted seat's was the greater by. `roughest` is the plain
// seat's greatest speedup, or the one that would brake it in a fifth of a second.
type Pair {
  seat: Ride,
  plain: Ride,
  widest: Int = 0,
  fastest: Int = 0,
  worst_jolt: Int = 0,
  worst_excess: Int = 0,
  roughest: Int = 0,
}

fn Pair.new(ride: Ride) -> Pair { Pair { seat: ride, plain: ride } }

fn Pair.gap(self) -> Pistons { @seat.pose().minus(@plain.pose()) }

fn Pair.play(edit self, frames: Int) {
  for _ in 0..frames {
    frame = @plain.row.next_frame()
    @plain.tick(frame)
    @seat.tick(frame)
    @worst_jolt = max(@worst_jolt, @seat.speedup.minus(@plain.speedup).reach())
    @worst_excess = max(@worst_excess, @seat.speedup.reach() - @plain.speedup.reach())
    braking = @plain.step.reach() / @plain.row.film.rate.frames_in(200ms)
    @roughest = max(@roughest, max(@plain.speedup.reach(), braking))
  }
}

// The frame after a drop waits for the next `play`, so drops and stalls in a row are one
// interruption.
fn Pair.act(edit self, action: Projection) {
  match action {
    :play(frames) => return @play(frames)
    :drop(frames) => @plain.play(frames)
    else => @seat.act(action)
  }

  @widest = max(@widest, @gap().reach())
  @fastest = max(@fastest, @seat.step.minus(@plain.step).reach())
}

type UsualRate = Int where 10 <= it <= 240

// The rig is so big and quick that these films never meet a limit.
fn roomy_pair(frames: UsualRate, forces: [(i16, i16, i16)]) -> Pair {
  shots = forces.map(((x, y, z)) => Motion { surge: x % 4000, sway: y % 4000, heave: z % 4000 })
  Pair(Ride(shots, FrameRate { frames }, Rig { travel_mm: 1000, speed_mm_per_s: 10_000 }))
}

// Losing the difference in speed in a fifth of a second, plus the curve that closes the gap, plus
// rounding, in nm/s². Catching up in one frame would take at least 25 times as much.
fn Pair.gentle(self) -> Int {
  frames = @seat.row.film.rate.frames
  7 * @fastest * frames + 4 * @widest + 8 * frames * frames
}

// Matching the plain seat's acceleration on every frame also means that no sudden motion is late or
// muted.
test "an interruption adds only a gentle acceleration, and is made up in 3 seconds" (
  frames: UsualRate,
  forces: [(i16, i16, i16); 5],
  actions: [Projection; 8],
) {
  var pair = roomy_pair(frames, forces)
  for action in actions {
    // The gap is left to close before the next interruption.
    if action is :play(_) {
      pair.play(3 * frames)
      expect pair.gap() == level
    }

    pair.act(action)
  }

  pair.play(3 * frames)
  expect pair.gap() == level
  expect pair.worst_jolt * frames * frames <= pair.gentle()
}

test "interruptions that keep coming add only a nudge to that, and the last is made up as soon" (
  frames: UsualRate,
  forces: [(i16, i16, i16); 5],
  actions: [Projection; 8],
) {
  var pair = roomy_pair(frames, forces)
  for action in actions { pair.act(action) }
  pair.play(3 * frames)
  expect pair.gap() == level

  // A nudge is at most twice as hard as the film, and so is the braking of earlier ones. It adds
  // 1 m/s² to the film's acceleration, and a seat that it holds back has the film's speed to
  // regain.
  expect (pair.worst_jolt - 4 * pair.roughest) * frames * frames <= pair.gentle()
  expect (pair.worst_excess - pair.roughest) * frames * frames <= pair.gentle() + 1_000_000_000
}

test "on any rig, a seat comes exactly back in step, even if the film stays at the rig's limits" (
  rig: Rig,
  tuning: Tuning,
  rate: FrameRate,
  shots: [Motion; 5],
  actions: [Projection; 6],
  pause_before: u8,
  pause_ms: u16,
) {
  var pair = Pair(Ride(shots, rate, quick_enough(rig, rate), tuning))
  for i, action in actions {
    // A pause of over half a second starts a fade-in, which the later actions may interrupt.
    if i == pause_before {
      for _ in 0..rate.frames_in(1s + pause_ms % 501 * 1ms) { pair.seat.tick(none) }
    }

    pair.act(action)
  }

  pair.play(3 * switch_frames(pair.seat.row.rig, rate) + 100)
  for _ in 0..100 {
    expect pair.gap() == level
    pair.play(1)
  }
}

test "a gap that meets the end of the travel doesn't jolt the seat" {
  set_time_limit(120s)
  var rng = random.new(1)
  for _ in 0..300 {
    shots = rough_shots(edit rng)
    var pair = Pair(Ride(shots, FrameRate { frames: 120 }, Rig { travel_mm: 30 }))
    pair.play(300)
    pair.act(:drop(1 + rng.below(256)))
    pair.play(360)

    // The two may differ by twice the top speed, and losing that in a fifth of a second is 3 m/s².
    expect pair.worst_excess * 120 * 120 <= 3_000_000_000
  }
}
