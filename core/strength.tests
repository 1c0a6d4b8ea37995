import random
import ./film { FrameRate }
import ./rig { Rig }

fn Strength.now(self, drive: Drive) -> Portion {
  if @change is some(change) { return change.at(change.elapsed, drive) }
  @aim * per_percent
}

type UsualRate = Int where 4 <= it <= 240

test "a strength stays in range and bends gently, however often it's changed" (
  frames: UsualRate,
  choices: [Percent; 3],
  longest_hold: u8,
  seed: u64,
) {
  drive = Drive(Rig {}, FrameRate { frames })
  var rng = random.new(seed), strength = Strength { setting: choices[0] }, step = 0
  _ = strength.advance(100, drive)
  (lowest, highest) = (choices.min() else panic("empty"), choices.max() else panic("empty"))
  for _ in 0..100 {
    strength.setting = choices[rng.below(3)]
    for _ in 0..=rng.below(Int(longest_hold) + 1) {
      (before, previous_step) = (strength.now(drive), step)
      _ = strength.advance(100, drive)
      step = strength.now(drive) - before
      expect lowest * per_percent <= strength.now(drive) <= highest * per_percent

      // One S-curve over the whole range bends by 6 / frames². A second that hurries it toward the
      // end of the range can take that to 13.3. The 8 is for rounding.
      bend = (step - previous_step).abs() - 8
      expect bend * drive.glide_frames.pow(2) <= 14 * (highest - lowest) * per_percent
    }
  }
}
