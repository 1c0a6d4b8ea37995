// A made-up ride film: a mine cart through the Copper Canyon.

import seats { Film, FrameRate, Motion }

// A steady force, with the rumble of the rails on top.
pub data Scene { name: Text, seconds: Int, force: Motion = Motion {}, rumble: Int = 0 }

pub const frames_per_second = 24

const scenes: List<Scene> = [
  Scene { name: "station", seconds: 1 },
  Scene { name: "launch", seconds: 6, force: Motion { surge: 1000 } },
  Scene { name: "trestle", seconds: 3, rumble: 1500 },
  Scene { name: "right bend", seconds: 6, force: Motion { sway: 900 }, rumble: 200 },
  Scene { name: "tunnel", seconds: 3 },
  Scene { name: "free fall", seconds: 2, force: Motion { heave: -9807 } },
  Scene { name: "pull out", seconds: 2, force: Motion { heave: 9807 } },
  Scene { name: "brakes", seconds: 6, force: Motion { surge: -1000 } },
]

pub const film = Film {
  frame_count: scenes.sum(scene => scene.seconds) * frames_per_second,
  rate: FrameRate { frames: frames_per_second },
}

pub fn scene_at(frame: Size) -> read Scene {
  var end = 0
  for scene in scenes {
    end += scene.seconds * frames_per_second
    if frame < end { return scene }
  }

  panic("the frame is past the end of the film")
}

pub fn camera(frame: Size) -> Motion {
  scene = scene_at(frame)
  bump = scene.rumble * [2, 1, -1, -2, -1, 1][frame % 6] / 2
  Motion { ..scene.force, heave: i32(scene.force.heave + bump) }
}
