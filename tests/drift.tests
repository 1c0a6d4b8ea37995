// No pattern of drops and stalls turns a vibration into a lasting tilt or lift, since a seat that
// drifts from the film is nudged back.

import math { tau }
import random
import seats { Motion, Pistons, RateTerm }
import ./helpers/ride { Ride }
import ./helpers/rigs { level, mm }
import ./helpers/showing { Seen, plain }
import ./helpers/tracks { random_motion, repeating, shaky, with_heave }

// What the projector does about a frame. A stall is so many rests before it's shown.
type Fate = shown | dropped | rested | stalled(Rests)
type Rests = Int where 1 <= it <= 12

// The frames that were shown, and the hardest that a piston accelerated from call to call, in
// mm/s².
type Showing { seen: List<Seen> = [], hardest: F64 = 0.0 }

fn Showing.new(track: [Motion], fps: RateTerm, fate: fn(Int) -> Fate) -> Showing {
  var showing = Showing {}, ride = Ride.through(track, fps)
  for frame in 0..track.size {
    (rests, is_shown) = match fate(frame) {
      :shown => (0, true)
      :dropped => (0, false)
      :rested => (1, false)
      :stalled(count) => (count, true)
    }

    for _ in 0..rests {
      ride.tick(none)
      showing.hardest = max(showing.hardest, ride.jolt())
    }

    if is_shown {
      ride.tick(frame)
      showing.hardest = max(showing.hardest, ride.jolt())
      showing.seen.push(Seen.on(ride.row))
    }
  }

  showing
}

// Expects a showing to be gentle, and returns its gap from plain on each frame that was shown.
fn gentle_gaps(track: [Motion], fps: RateTerm, fate: fn(Int) -> Fate) -> List<Pistons> {
  (showing, full) = (Showing(track, fps, fate), Showing(track, fps, _ => :shown))
  expect showing.hardest <= full.hardest + 1500.0
  showing.seen.map(now => now.pistons.minus(full.seen[now.frame].pistons))
}

fn farthest(gaps: [Pistons]) -> Int { gaps.map(gap => gap.reach()).max() else 0 }

fn last_of_every(count: Int, frame: Int, fate: Fate = :dropped) -> Fate {
  if frame % count == count - 1 { fate } else { :shown }
}

fn sine(size: Int, hertz: Int, frame: Int, fps: Int) -> i32 {
  value = F64(size) * (tau * F64(hertz * frame) / F64(fps)).sin()
  i32(value.round().to_int() else panic("a sine is finite"))
}

test "regular drops or rests don't turn a sideways rumble into a tilt" {
  track = repeating([(0, 1000, 0), (0, -1000, 0)], 720)
  (count, fate) = each((2, Fate.dropped), (2, Fate.rested), (6, Fate.dropped), (10, Fate.dropped))
  expect farthest(gentle_gaps(track, 24, frame => last_of_every(count, frame, fate))) <= 10 * mm
}

test "regular drops don't turn an up-and-down rumble into a lift" {
  track = repeating([(0, 0, 1000), (0, 0, -1000)], 720)
  expect farthest(gentle_gaps(track, 24, frame => last_of_every(2, frame))) <= 10 * mm
}

test "a seat stays near the film when a sine wave loses the same part of each swing" {
  sway = List.filled_by(720, frame => Motion { sway: sine(1000, 8, frame, 24) })
  expect farthest(gentle_gaps(sway, 24, frame => last_of_every(3, frame))) <= 10 * mm
  heave = List.filled_by(3600, frame => Motion { heave: sine(2000, 10, frame, 60) })
  expect farthest(gentle_gaps(heave, 60, frame => last_of_every(6, frame))) <= 10 * mm
}

fn odd_ones_from_241_to_479(frame: Int) -> Fate {
  if 241 <= frame <= 479 { last_of_every(2, frame) } else { :shown }
}

test "the film's own tilt plays under a rumble, and the seat is in step 3 seconds after the drops" {
  track = shaky()
  expect farthest(gentle_gaps(track, 24, odd_ones_from_241_to_479)) <= 10 * mm
  expected = plain(track)
  for now in Showing(track, 24, odd_ones_from_241_to_479).seen {
    if now.frame == 478 {
      expect (now.pistons.front - 30_590_000).abs() <= 10 * mm
      expect (now.pistons.left + 30_300_000).abs() <= 10 * mm
    }

    if now.frame >= 552 { expect now.pistons == expected[now.frame].pistons }
  }
}

test "noise that loses every other frame doesn't wander off" (seed: u64) {
  var rng = random.new(seed)
  track = List.filled_by(1440, _ => random_motion(edit rng, 1000))
  expect farthest(gentle_gaps(track, 24, frame => last_of_every(2, frame))) <= 25 * mm
}

test "a slow heave that loses every tenth frame is gentle" {
  track = List.filled_by(720, frame => Motion { heave: sine(2000, 2, frame, 24) })
  _ = gentle_gaps(track, 24, frame => last_of_every(10, frame))
}

test "the film's own tilt plays under a rumble, even with a stall before every frame" {
  track = shaky()
  fate = Fate.stalled(each(1, 5, 12))
  expect farthest(gentle_gaps(track, 24, frame => if frame > 240 { fate } else { :shown }))
    <= 10 * mm
}

test "a bump is felt in full while a seat is being nudged" {
  track = with_heave(repeating([(0, 1000, 0), (0, -1000, 0)], 242), 1000, 240, 240)
  seen = Showing(track, 24, frame => last_of_every(2, frame)).seen
  expect seen[120].frame == 240 and 950 <= seen[120].felt.heave <= 1050
}

test "a nudge doesn't hurry a jump in the film's own tilt" {
  track = repeating([(1000, 0, 1000), (1000, 0, -1000)], 480)
  jump_at = each(0, 8)
  seen = Showing(track, 24, frame => {
    if jump_at <= frame < 150 { :dropped } else { last_of_every(2, frame) }
  }).seen

  // The tilt that was skipped is 31 mm, and a glide covers a quarter of its way in 24 frames.
  tilts = seen[jump_at / 2..].map(now => (now.pistons.front - now.pistons.left) / 2)
  expect tilts[..24].all(tilt => tilt <= 9 * mm)
  expect (tilts[tilts.size - 1] - 30_590_000).abs() <= 2 * mm
}

type CinemaRate = Int where 24 <= it <= 60
type Period = Int where 2 <= it <= 4
type Pattern = List<Fate> where it.size <= 7

test "no pattern of drops and stalls turns a vibration into a lasting tilt or lift" (
  fps: CinemaRate,
  forces: [(i16, i16, i16); 4],
  period: Period,
  pattern: Pattern,
  steady: i8,
) {
  set_time_limit(120s)

  // A rest takes a seat toward level, so only a showing that has none is given a tilt to keep.
  surge = if pattern.all(fate => fate is :shown | :dropped) { 8 * Int(steady) } else { 0 }

  // Each force is taken away again on the next frame, so the vibration has none that lasts.
  swings = List.filled_by(period, i => {
    (now, before) = (forces[i], forces[(i + period - 1) % period])
    (surge + now.0 - before.0, Int(now.1) - before.1, Int(now.2) - before.2)
  })

  fates = pattern + [Fate.shown]
  track = repeating(swings, 60 * fps)
  gaps = gentle_gaps(track, fps, frame => fates[frame % fates.size])
  (late, full) = (gaps[gaps.size * 3 / 4..], plain(track, fps).last_items(period + 1))
  var total = level
  for gap in late { total = total.plus(gap) }

  // On average it's no farther off than the vibration could carry it while it brakes.
  fastest = farthest(List.filled_by(period, i => full[i + 1].pistons.minus(full[i].pistons)))
  expect total.reach() / late.size <= 2 * mm + fastest * fps / 10
}
