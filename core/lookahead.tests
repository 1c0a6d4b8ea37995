import ../tests/helpers/rigs { mm }
import ./rig { Rig }

const rate = FrameRate { frames: 20 }
const standard = Drive(Rig {}, rate)

fn raised(height: Int) -> Pistons {
  Pistons { front: height, left: height / 2, right: -height / 4 }
}

// Each frame's pose once its sudden motion has been reduced, and its gain.
fn play(poses: [Pistons], tilt: Pistons = level) -> List<(Pistons, Int)> {
  var ring = Lookahead(rate), played = List<(Pistons, Int)>()
  for _ in poses {
    while ring.has_room() and ring.added < poses.size {
      pose = Parts { tilt, sudden: poses[ring.added] }
      ring.push(Cue { camera: Motion {}, pose }, standard)
    }

    cue = ring.pop()
    played.push((cue.pose.whole(), ring.gain))
  }

  played
}

fn percent(gain: Share) -> Int { (gain * 100 + fixed.one / 2) / fixed.one }

test "poses that fit come out unchanged and in order, around the ring and back" {
  count = each(0, 1, 9, 10, 11, 100, 3 * capacity)
  poses = List.filled_by(count, frame => raised(frame * 50 * mm / max(count, 100)))
  expect play(poses) == poses.map(pose => (pose, fixed.one))
}

test "the gain eases down over the half second before a jump" {
  poses = List.filled_by(20, frame => if frame < 12 { level } else { raised(75 * mm) })
  played = play(poses)
  expect played[..13].map(((_, gain)) => percent(gain))
    == [100, 100, 100, 96, 90, 81, 71, 60, 49, 39, 30, 24, 20]
  expect played[12].0.minus(raised(15 * mm)).reach() <= 1
}

test "a slow swell that's too high peaks once, with no flat top" {
  poses = List.filled_by(81, frame => raised(frame * (80 - frame) * mm / 24))
  heights = play(poses).map(((pose, _)) => pose.front)
  expect poses[40].front > 66 * mm and 58_500_000 < heights[40] <= 59_500_000
  expect heights.count(height => height > 59_400_000) <= 8
}

test "sudden motion gets the travel that the tilt leaves, in its own direction" {
  (height, expected) = each((100 * mm, 49_500_000), (-100 * mm, -69_500_000))
  poses = List.filled_by(200, frame => raised(height * min(frame, 100) / 100))
  (pose, _) = play(poses, tilt: raised(10 * mm))[199]
  expect pose.minus(raised(10 * mm + expected)).reach() <= 1
}

test "the gain creeps back after a crash, all the way" {
  poses = List.filled_by(200, frame => raised(if frame == 20 { 900 * mm } else { 10 * mm }))
  played = play(poses)
  for frame in 22..200 {
    expect 0 <= played[frame].0.front - played[frame - 1].0.front <= mm / 4
  }

  expect played[199] == (raised(10 * mm), fixed.one)
}

test "every pose that comes out is clear of the ends of travel" (heights: List<(i32, i32, i32)>) {
  poses = heights.map(((front, left, right)) => Pistons { front, left, right })
  expect play(poses).all(((pose, _)) => pose.reach() <= 59_500_000)
}

test "a seat that's held high feels no kick when the gain comes back" {
  poses = List.filled_by(300, frame => raised(if frame == 20 { 900 * mm } else { 40 * mm }))
  heights = play(poses).map(((pose, _)) => pose.front)
  expect heights[299] == 40 * mm
  for frame in 23..300 {
    speedup = heights[frame] - 2 * heights[frame - 1] + heights[frame - 2]
    expect speedup.abs() * 20 * 20 < 15 * mm
  }
}
