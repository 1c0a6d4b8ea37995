// Intended motion beside felt motion, for one frame or for many.

import ./film { Motion }

// What the film asked for in one frame, and what a seat's rider felt.
pub data Comparison { intended: Motion, felt: Motion }

// Adds up a ride's comparisons, so that two rigs or tunings can be set side by side.
pub type Score {
  pub readonly surge: AxisScore,
  pub readonly sway: AxisScore,
  pub readonly heave: AxisScore,
}

// Sums over the frames so far. No film is long enough to fill an i128.
pub type AxisScore { frames: Size = 0, intended: i128 = 0, felt: i128 = 0, error: i128 = 0 }
  where is_sum(intended, frames) and is_sum(felt, frames) and is_sum(error, frames)

// Whether so many frames could add up to this. No two i32s differ by over 2³².
fn is_sum(sum: i128, frames: Size) -> Bool { 0 <= sum <= i128(frames) << 32 }

pub fn Score.new() -> Score {
  Score { surge: AxisScore {}, sway: AxisScore {}, heave: AxisScore {} }
}

pub fn Score.add(edit self, frame: Comparison) {
  @surge.add(frame.intended.surge, frame.felt.surge)
  @sway.add(frame.intended.sway, frame.felt.sway)
  @heave.add(frame.intended.heave, frame.felt.heave)
}

fn AxisScore.add(edit self, intended: i32, felt: i32) {
  @frames += 1
  @intended += Int(intended).abs()
  @felt += Int(felt).abs()
  @error += (Int(felt) - intended).abs()
}

// The average size of the intended motion, in mm/s². Like the next two, it's none with no frames.
pub fn AxisScore.mean_intended(self) -> Int? { @mean(@intended) }

// The average size of the felt motion, whether or not it was in the right direction.
pub fn AxisScore.mean_felt(self) -> Int? { @mean(@felt) }

// The average difference between the two. For a seat that never moves, it's the same as
// `mean_intended`.
pub fn AxisScore.mean_error(self) -> Int? { @mean(@error) }

fn AxisScore.mean(self, sum: i128) -> Int? {
  require is_sum(sum, @frames)

  if @frames == 0 { none } else { Int(sum / @frames) }
}
