// A seat whose showing is interrupted at random, beside one that's shown every frame.

import random
import seats { Film, FrameRate, Motion, Percent, Pistons, Rig, Row, Tuning }
import ./helpers/films { rough_shots }
import ./helpers/rigs { level, quick_enough, switch_frames }

// A stall lasts that much of half a second.
type Action = play(Frames) | drop(u8) | stall(Percent)
type Frames = Int where 1 <= it <= 40

// One seat, and how its pistons moved in the latest frame.
type Ride { row: Row, step: Pistons = level, speedup: Pistons = level }

// Shows the frame if there is one, and otherwise rests.
fn Ride.tick(edit self, frame: Int?, shots: [Motion]) {
  before = @row.pistons(0)
  if frame is some(shown) { @row.show(shown, n => shots[n / 20 % shots.size]) } else { @row.rest() }
  step = @row.pistons(0).minus(before)
  (@step, @speedup) = (step, step.minus(@step))
}

// `widest` and `fastest` are the most that the two have differed in height and in step, at the
// moment of an interruption. `worst_jolt` is the most that their speedups have differed, and
// `worst_excess` the most that the interrupted seat's was the greater by. `roughest` is the plain
// seat's greatest speedup, or the one that would brake it in a fifth of a second.
type Pair {
  shots: List<Motion>,
  seat: Ride,
  plain: Ride,
  widest: Int = 0,
  fastest: Int = 0,
  worst_jolt: Int = 0,
  worst_excess: Int = 0,
  roughest: Int = 0,
  rests: Int = 0,
}

fn Pair.new(rig: Rig, tuning: Tuning, rate: FrameRate, shots: [Motion]) -> Pair {
  ride = Ride { row: Row(Film { frame_count: 1 << 30, rate }, 1, rig, tuning) }
  Pair { shots: copy shots, seat: ride, plain: ride }
}

fn Pair.gap(self) -> Pistons { @seat.row.pistons(0).minus(@plain.row.pistons(0)) }

fn Pair.play(edit self, frames: Int) {
  for _ in 0..frames {
    frame = @plain.row.next_frame()
    @plain.tick(frame, @shots)
    @seat.tick(frame, @shots)
    @rests = 0
    @worst_jolt = max(@worst_jolt, @seat.speedup.minus(@plain.speedup).reach())
    @worst_excess = max(@worst_excess, @seat.speedup.reach() - @plain.speedup.reach())
    braking = @plain.step.reach() / @plain.row.film.rate.frames_in(200ms)
    @roughest = max(@roughest, max(@plain.speedup.reach(), braking))
  }
}

fn Pair.act(edit self, action: Action) {
  match action {
    :play(frames) => return @play(frames)
    :drop(frames) => for _ in 0..=frames { @plain.tick(@plain.row.next_frame(), @shots) }
    :stall(percent) => {
      rate = @seat.row.film.rate
      while @rests < rate.frames * percent / (200 * rate.seconds) {
        @seat.tick(none, @shots)
        @rests += 1
      }
    }
  }

  @widest = max(@widest, @gap().reach())
  @fastest = max(@fastest, @seat.step.minus(@plain.step).reach())
}

type UsualRate = Int where 10 <= it <= 240

// The rig is so big and quick that these films never meet a limit.
fn roomy_pair(frames: UsualRate, forces: [(i16, i16, i16)]) -> Pair {
  shots = forces.map(((x, y, z)) => Motion { surge: x % 4000, sway: y % 4000, heave: z % 4000 })
  Pair(Rig { travel_mm: 1000, speed_mm_per_s: 10_000 }, Tuning {}, FrameRate { frames }, shots)
}

// Losing the difference in speed in a fifth of a second, plus the curve that closes the gap, plus
// rounding, in nm/s². Catching up in one frame would take at least 25 times as much.
fn Pair.gentle(self) -> Int {
  frames = @seat.row.film.rate.frames
  7 * @fastest * frames + 4 * @widest + 8 * frames * frames
}

// Matching the plain seat's acceleration on every frame also means that no sudden motion is late or
// muted.
test "an interruption adds only a gentle acceleration, and is made up in 3 seconds" (
  frames: UsualRate,
  forces: [(i16, i16, i16); 5],
  actions: [Action; 8],
) {
  var pair = roomy_pair(frames, forces)
  for action in actions {
    // The gap is left to close before the next interruption.
    if action is :play(_) {
      pair.play(3 * frames)
      expect pair.gap() == level
    }

    pair.act(action)
  }

  pair.play(3 * frames)
  expect pair.gap() == level
  expect pair.worst_jolt * frames * frames <= pair.gentle()
}

test "interruptions that keep coming add only a nudge to that, and the last is made up as soon" (
  frames: UsualRate,
  forces: [(i16, i16, i16); 5],
  actions: [Action; 8],
) {
  var pair = roomy_pair(frames, forces)
  for action in actions { pair.act(action) }
  pair.play(3 * frames)
  expect pair.gap() == level

  // A nudge is at most twice as hard as the film, and so is the braking of earlier ones. It adds
  // 1 m/s² to the film's acceleration, and a seat that it holds back has the film's speed to
  // regain.
  expect (pair.worst_jolt - 4 * pair.roughest) * frames * frames <= pair.gentle()
  expect (pair.worst_excess - pair.roughest) * frames * frames <= pair.gentle() + 1_000_000_000
}

test "on any rig, a seat comes exactly back in step, even if the film stays at the rig's limits" (
  rig: Rig,
  tuning: Tuning,
  rate: FrameRate,
  shots: [Motion; 5],
  actions: [Action; 6],
  pause_before: u8,
) {
  var pair = Pair(quick_enough(rig, rate), tuning, rate, shots)
  for i, action in actions {
    // A pause of over half a second starts a fade-in, which the later actions may interrupt.
    if i == pause_before {
      for _ in 0..rate.frames_in(1s) { pair.seat.tick(none, shots) }
    }

    pair.act(action)
  }

  pair.play(3 * switch_frames(pair.seat.row.rig, rate) + 100)
  for _ in 0..100 {
    expect pair.gap() == level
    pair.play(1)
  }
}

test "a gap that meets the end of the travel doesn't jolt the seat" {
  set_time_limit(120s)
  var rng = random.new(1)
  for _ in 0..300 {
    shots = rough_shots(edit rng)
    var pair = Pair(Rig { travel_mm: 30 }, Tuning {}, FrameRate { frames: 120 }, shots)
    pair.play(300)
    pair.act(:drop(u8(rng.below(256))))
    pair.play(360)

    // The two may differ by twice the top speed, and losing that in a fifth of a second is 3 m/s².
    expect pair.worst_excess * 120 * 120 <= 3_000_000_000
  }
}
