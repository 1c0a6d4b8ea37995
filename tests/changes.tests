// A seat whose strength is changed at random, beside one that plays every frame in full.

import random
import seats { FrameRate, Motion, Percent, Rig, Tuning }
import ./helpers/films { rough_shots }
import ./helpers/ride { Action, Ride, Routine }
import ./helpers/rigs { quick_enough, share_of, switch_frames }

test "on any rig, a seat that's left on settles at exactly its share, whatever came before" (
  rig: Rig,
  tuning: Tuning,
  rate: FrameRate,
  shots: [Motion; 5],
  actions: [Action; 16],
) {
  set_time_limit(120s)
  var ride = Ride(shots, rate, quick_enough(rig, rate), tuning), full = copy ride
  for action in actions { ride.act(action) }
  ride.row.switch_on(0)
  ride.play(3 * switch_frames(ride.row.rig, rate) + 100)
  full.play(ride.row.next_frame())
  percent = min(ride.row.strength(0), ride.row.house_limit())
  for _ in 0..100 {
    expect ride.pose() == share_of(full.pose(), percent)
    expect ride.row.gain_percent() == full.row.gain_percent()
    ride.play()
    full.play()
  }
}

test "a seat isn't moved by its neighbor's strength, or by its own while it's off or resting" (
  rig: Rig,
  rate: FrameRate,
  shots: [Motion; 5],
  actions: [Action; 16],
  settings: [(Percent, Percent); 4],
  is_pause: Bool,
) {
  var ride = Ride(shots, rate, rig), left_alone = copy ride
  for action in actions {
    ride.act(action)
    if action is not :strength(1, _) { left_alone.act(action) }
    expect ride.pose() == left_alone.pose()
  }

  if not is_pause {
    ride.row.switch_off(0)
    left_alone.row.switch_off(0)
  }

  for (strength, limit) in settings {
    ride.act(:strength(0, strength))
    ride.act(:house_limit(limit))
    action: Action = if is_pause { :rest(20) } else { :play(20) }
    ride.act(action)
    left_alone.act(action)
    expect ride.pose() == left_alone.pose()
  }
}

test "changes in a rough film don't jolt the seat, even when a limit holds it back" {
  set_time_limit(120s)

  // The first figure is mostly that of scaling a piston that's at its top speed. The second is that
  // of keeping room to brake, which is twice as hard as braking. Catching up in one frame could
  // take 120 times the top speed.
  (rig, allowed_mm_per_s2) = each((Rig {}, 400), (Rig { travel_mm: 15, speed_mm_per_s: 10 }, 110))
  var rng = random.new(1)
  for _ in 0..100 {
    shots = rough_shots(edit rng)
    var ride = Ride(shots, FrameRate { frames: 120 }, rig), full = copy ride
    for change in 0..6 {
      percent = [0, 50, 99, 100, 100][rng.below(5)]
      ride.act(if rng.below(4) == 0 { :house_limit(percent) } else { :strength(0, percent) })
      for _ in 0..if change == 5 { 600 } else { 1 + rng.below(360) } {
        ride.play()
        full.play()
        excess = ride.speedup.reach() - full.speedup.reach()
        expect excess * 120 * 120 <= allowed_mm_per_s2 * 1_000_000
      }
    }

    percent = min(ride.row.strength(0), ride.row.house_limit())
    expect ride.pose() == share_of(full.pose(), percent)
  }
}

test "changes among drops, stalls, pauses and switches add only a gentle acceleration" (
  actions: [Routine; 24],
) {
  var ride = Ride.tilted()
  for action in actions {
    (single, times): (Action, Int) = match action {
      :play(frames) => (:play(1), frames)
      :rest(frames) => (:rest(1), frames)
      :stall(percent) => (:rest(1), percent / 4)
      else => (action, 1)
    }

    for _ in 0..times {
      ride.act(single)
      expect ride.speedup.reach() * 50 * 50 <= 150_000_000
    }
  }
}

test "a change of strength isn't taken for a vibration when frames keep being dropped" {
  var ride = Ride.tilted()
  actions: List<Action> = [:rest(1), :strength(0, 0), :rest(1), :drop(20), :drop(35)]
  for action in actions {
    ride.act(action)
    expect ride.speedup.reach() * 50 * 50 <= 150_000_000
  }
}
