// What the seats know of a film: its timing, and its camera's motion.

// Accelerations in mm/s², along the viewer's own axes. Gravity is left out, so an upright camera
// at rest or at a steady speed has all three at zero.
pub data Motion {
  surge: i32 = 0,  // forward
  sway: i32 = 0,   // to the right
  heave: i32 = 0,  // up
}

// The greatest force that's played on any axis, in mm/s². A cut between shots can have hundreds of
// times as much, which the filters would take many seconds to forget.
internal const max_force = 100_000

pub type RateTerm = Int where 1 <= it <= 1_000_000

// So many frames in so many seconds, from 1 to 1000 a second. It's a ratio so that a rate such as
// 24000/1001 is exact.
pub data FrameRate { frames: RateTerm, seconds: RateTerm = 1 }
  where seconds <= frames <= 1000 * seconds

pub data Film { frame_count: Size, rate: FrameRate }

// When a frame appears, counting from frame 0, rounded down to a microsecond.
pub fn FrameRate.time_of(self, frame: Size) -> Duration {
  elapsed = i128(frame) * @seconds
  Int(elapsed / @frames) * 1s + Int(elapsed % @frames) * 1s / @frames
}

// The fewest frames that last at least this long.
pub fn FrameRate.frames_in(self, time: Duration) -> Int {
  require time >= 0s

  claim (result - 1) * @seconds * 1_000_000
    < time.micros() * @frames
    <= result * @seconds * 1_000_000

  period = @seconds * 1_000_000
  Int((i128(time.micros()) * @frames + period - 1) / period)
}

// One frame's part of an amount per second. It rounds down, so that a limit is never passed.
internal fn FrameRate.per_frame(self, per_second: Size) -> Size {
  claim result * @frames <= per_second * @seconds < (result + 1) * @frames
  claim result <= per_second

  Int(i128(per_second) * @seconds / @frames)
}
