const cinema = FrameRate { frames: 24 }
const video = FrameRate { frames: 24_000, seconds: 1001 }

expect cinema.time_of(0) == 0s and cinema.time_of(1) == 41_666us and cinema.time_of(36) == 1.5s
expect cinema.frames_in(500ms) == 12 and cinema.frames_in(501ms) == 13
expect cinema.per_frame(100) == 4 and video.per_frame(24_000) == 1001

test "a fractional rate doesn't drift, even after days" {
  expect video.time_of(24_000_000) == 1_001_000s
  expect video.frames_in(1_001_000s) == 24_000_000
}

test "a frame's time leads back to that frame" (rate: FrameRate, frame: u32) {
  expect rate.frames_in(rate.time_of(frame)) == frame
}
