// A seat whose strength is changed at random, beside one that plays every frame in full.

import random
import seats { Film, FrameRate, Motion, Percent, Pistons, Rig, Row, Tuning }
import ./helpers/films { rough_shots }
import ./helpers/rigs { level, quick_enough, share_of, switch_frames }

type Frames = Int where 1 <= it <= 40

type Action =
  | play(Frames)
  | drop(Frames)
  | rest(Frames)
  | flip
  | strength(Percent)
  | neighbor(Percent)
  | limit(Percent)

// Seat 0 of a row, and how its pistons moved in the latest frame.
type Ride { row: Row, shots: List<Motion>, step: Pistons = level, speedup: Pistons = level }

fn Ride.new(rig: Rig, tuning: Tuning, rate: FrameRate, shots: [Motion]) -> Ride {
  Ride { row: Row(Film { frame_count: 1 << 30, rate }, 2, rig, tuning), shots: copy shots }
}

// Shows the frame if there is one, and otherwise rests. Either way, the limits have to hold.
fn Ride.tick(edit self, frame: Int?) {
  (before, shots) = (@row.pistons(0), @shots[..])
  if frame is some(shown) { @row.show(shown, n => shots[n / 20 % shots.size]) } else { @row.rest() }
  step = @row.pistons(0).minus(before)
  (@step, @speedup) = (step, step.minus(@step))
  (rig, rate) = (@row.rig, @row.film.rate)
  expect @row.pistons(0).reach() <= rig.travel_mm * 1_000_000
  expect step.reach() * rate.frames <= rig.speed_mm_per_s * 1_000_000 * rate.seconds
}

fn Ride.play(edit self, frames: Int) {
  for _ in 0..frames { @tick(@row.next_frame()) }
}

fn Ride.act(edit self, action: Action) {
  match action {
    :play(frames) => @play(frames)
    :drop(frames) => @tick(@row.next_frame() + frames)
    :rest(frames) => for _ in 0..frames { @tick(none) }
    :flip => if @row.is_on(0) { @row.switch_off(0) } else { @row.switch_on(0) }
    :strength(percent) => @row.set_strength(0, percent)
    :neighbor(percent) => @row.set_strength(1, percent)
    :limit(percent) => @row.set_house_limit(percent)
  }
}

test "on any rig, a seat that's left on settles at exactly its share, whatever came before" (
  rig: Rig,
  tuning: Tuning,
  rate: FrameRate,
  shots: [Motion; 5],
  actions: [Action; 12],
  evacuated_after: u8?,
) {
  set_time_limit(120s)
  var ride = Ride(quick_enough(rig, rate), tuning, rate, shots), full = copy ride
  for done, action in actions {
    ride.act(action)
    if evacuated_after is some(count) and done == count % 12 { ride.row.evacuate() }
  }

  ride.row.switch_on(0)
  ride.play(3 * switch_frames(ride.row.rig, rate) + 100)
  full.play(ride.row.next_frame())
  percent = min(ride.row.strength(0), ride.row.house_limit())
  for _ in 0..100 {
    expect ride.row.pistons(0) == share_of(full.row.pistons(0), percent)
    expect ride.row.gain_percent() == full.row.gain_percent()
    ride.play(1)
    full.play(1)
  }
}

test "a seat isn't moved by its neighbor's strength, or by its own while it's off or resting" (
  rig: Rig,
  rate: FrameRate,
  shots: [Motion; 5],
  actions: [Action; 12],
  settings: [(Percent, Percent); 4],
  is_pause: Bool,
) {
  var ride = Ride(rig, Tuning {}, rate, shots), left_alone = copy ride
  for action in actions {
    ride.act(action)
    if action is not :neighbor(_) { left_alone.act(action) }
    expect ride.row.pistons(0) == left_alone.row.pistons(0)
  }

  if not is_pause {
    ride.row.switch_off(0)
    left_alone.row.switch_off(0)
  }

  for (strength, limit) in settings {
    ride.act(:strength(strength))
    ride.act(:limit(limit))
    action: Action = if is_pause { :rest(20) } else { :play(20) }
    ride.act(action)
    left_alone.act(action)
    expect ride.row.pistons(0) == left_alone.row.pistons(0)
  }
}

test "changes in a rough film don't jolt the seat, even when a limit holds it back" {
  set_time_limit(120s)

  // The first figure is mostly that of scaling a piston that's at its top speed. The second is that
  // of keeping room to brake, which is twice as hard as braking. Catching up in one frame could
  // take 120 times the top speed.
  (rig, allowed_mm_per_s2) = each((Rig {}, 400), (Rig { travel_mm: 15, speed_mm_per_s: 10 }, 110))
  var rng = random.new(1)
  for _ in 0..100 {
    shots = rough_shots(edit rng)
    var ride = Ride(rig, Tuning {}, FrameRate { frames: 120 }, shots), full = copy ride
    for change in 0..6 {
      percent = [0, 50, 99, 100, 100][rng.below(5)]
      ride.act(if rng.below(4) == 0 { :limit(percent) } else { :strength(percent) })
      for _ in 0..if change == 5 { 600 } else { 1 + rng.below(360) } {
        ride.play(1)
        full.play(1)
        excess = ride.speedup.reach() - full.speedup.reach()
        expect excess * 120 * 120 <= allowed_mm_per_s2 * 1_000_000
      }
    }

    percent = min(ride.row.strength(0), ride.row.house_limit())
    expect ride.row.pistons(0) == share_of(full.row.pistons(0), percent)
  }
}

// The tilt is steady by then, and moves a piston 31 mm, so all of the acceleration is added.
test "changes among drops, stalls, pauses and switches add only a gentle acceleration" (
  actions: [Action; 20],
) {
  var ride = Ride(Rig {}, Tuning {}, FrameRate { frames: 50 }, [Motion { surge: 1000 }])
  ride.play(750)
  for action in actions {
    (single, times): (Action, Int) = match action {
      :play(frames) => (:play(1), frames)
      :rest(frames) => (:rest(1), frames)
      else => (action, 1)
    }

    for _ in 0..times {
      ride.act(single)
      expect ride.speedup.reach() * 50 * 50 <= 150_000_000
    }
  }
}

test "a change of strength isn't taken for a vibration when frames keep being dropped" {
  var ride = Ride(Rig {}, Tuning {}, FrameRate { frames: 50 }, [Motion { surge: 1000 }])
  ride.play(750)
  actions: List<Action> = [:rest(1), :strength(0), :rest(1), :drop(20), :drop(35)]
  for action in actions {
    ride.act(action)
    expect ride.speedup.reach() * 50 * 50 <= 150_000_000
  }
}
