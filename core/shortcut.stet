// An evacuation's quicker end to a glide. It leaves the glide's S-curve at the height and the slope
// that it has reached, on a cubic that comes to rest at level sooner. From the glide's first frame,
// that's just a shorter S-curve.

part proofs/shortcut

import ./drive { Drive, GlideFrames }
import ./fixed { Share, cubic, one }
import ./proofs/curve { cancel }

// The frames that the glide has left where the shortcut starts, and where it's level.
pub data Shortcut { start: GlideFrames, end: GlideFrames } where 0 < end < start

// The shortcut for a glide that has so many frames left, unless it'll be level as soon without one.
// `reach` is the farthest from level that its imaginary seat will be.
pub fn Shortcut.at(frames_left: GlideFrames, reach: Size, drive: Drive) -> Shortcut? {
  proved require reach <= drive.limits.travel and frames_left <= drive.glide_frames

  claim if result is some(shortcut) {
    shortcut.start == frames_left and shortcut.is_for(drive) and reach <= shortcut.max_reach(drive)
  } else {
    frames_left <= drive.longest_evacuation()
  }

  // Slow pistons get as much longer as they need. The curve is at most 1.5 times as steep as its
  // average, and 4 nm of each step are left for rounding.
  distance = fixed.scale(reach, drive.still_to_go(frames_left))
  frames = max(drive.evacuation_frames, (3 * distance).ceil_div(2 * (drive.limits.step - 4)))
  if frames >= frames_left { return none }
  shortcut = Shortcut { start: frames_left, end: frames_left - frames }
  proof is_long_enough(shortcut, reach, drive)
  shortcut
}

// How much of the glide is still to go. Not even rounding makes it more than with no shortcut.
pub fn Shortcut.still_to_go(self, frames_left: Size, drive: Drive) -> Share {
  proved require frames_left <= @start <= drive.glide_frames

  claim result == @to_go(drive.glide_frames - frames_left, drive)

  if frames_left <= @end { return 0 }
  height = drive.still_to_go(@start)
  curve = to_rest(height, @slope(height, drive), @start - @end, frames_left - @end)
  min(curve, drive.still_to_go(frames_left))
}

// How far the S-curve would fall during the shortcut, if it kept the slope that it has at `height`.
fn Shortcut.slope(self, height: Share, drive: Drive) -> Int {
  proved require @start <= drive.glide_frames and height == @height(drive)

  claim result == @first_slope(drive) and 0 <= result <= 2 * height

  whole = drive.glide_frames
  Int(i128(height) * 6 * (whole - @start) * (@start - @end) / (@start * (3 * whole - 2 * @start)))
}

// The cubic that goes from `height` and `slope` to rest at zero in `frames`, with `left` to go.
fn to_rest(height: Share, slope: Int, frames: GlideFrames, left: GlideFrames) -> Share {
  proved require 0 <= slope <= 2 * height and 0 < left <= frames

  claim result == rounded(height, slope, frames, left)
  claim if left == frames { result == height }

  proof rounds_down(height, slope, frames, left)
  factor = height * (3 * frames - 2 * left) - slope * (frames - left)
  Int(i128(left * left) * factor / (frames * frames * frames))
}
