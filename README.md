# seats
A simulated row of cinema motion seats, as a Stet package. Give it a camera's accelerations, one frame at a time, and it returns the heights of each seat's three pistons, and what the rider feels beside what the film intended.

Its washout filter plays sudden motion as a short shove, imitates a lasting force with a slow tilt, and creeps back to center. It looks half a second ahead, so a movement that's too big is played smaller and isn't cut off. All of its arithmetic is in integers.

The tilt always leaves room for sudden motion. On a rig that's too small or slow for the tuning, its greatest angle and rate are lowered until, in any direction, it takes at most four fifths of a piston's travel, and moves one at no more than half its top speed, or its travel in a second. The travel here leaves out the last half millimeter. The default rig keeps all of the default tilt.

## Using it
Add it to your program with `stet add DIR cinema/seats`, where DIR is this folder.

```stet
import cinema/seats { Film, FrameRate, Motion, Row }

fn main() {
  // A car pulls away at 1 m/s² for five seconds.
  track = List.filled(120, Motion { surge: 1000 })
  var row = Row(Film { frame_count: track.size, rate: FrameRate { frames: 24 } }, seat_count: 8)

  for frame in 0..track.size {
    if frame == 48 { row.switch_off(7) }
    row.show(frame, n => track[n])
    Console.print("{frame}: front {row.pistons(0).front} nm, felt {row.compare(0).felt.surge} mm/s²")
  }

  while not row.is_parked() { row.rest() }
}
```

| Call | What it does |
|-|-|
| `Row(film, seat_count, rig, tuning)` | Starts a showing. `Rig` has a seat's size and limits (by default ±60 mm and 300 mm/s), and `Tuning` has how it feels. Both may be left out. |
| `show(frame, camera)` | Moves the seats for the frame on the screen. Frames may be skipped. It fails for one that has passed, or isn't in the film. |
| `rest()` | Lets a frame's time pass while the film is paused or over. The seats glide to level. |
| `switch_off(seat)`, `switch_on(seat)` | Glides one seat to level, or back into the film, in 3 seconds, or longer if its pistons are slow. |
| `pistons(seat)` | The front, left and right pistons' heights, in nanometers above center. |
| `compare(seat)` | The intended and felt motion in mm/s²: surge (forward), sway (right) and heave (up), without gravity. A `Score` averages these over a ride. |
| `gain_percent()` | How much of its full size the motion is being played at. |
| `film.rate.time_of(frame)` | When a frame is due, with no drift at rates such as 24000/1001. |

The package has no clock, so make one call of `show` or `rest` for each frame's time.

demo/ previews a mine cart ride as a table, and bench/ times a ten-minute film. At 120 frames a second, a frame takes about 0.2 µs for the row, and 4 ns for each seat. The row's part grows with the frame rate, to about 1 µs at 1000.

    stet build demo/main.stet -o tmp/demo && tmp/demo
    stet build bench/main.stet -o tmp/bench && tmp/bench

## What's proved
These hold for every rig, tuning and frame rate, and every film whose camera reads from a list. Most are stated in proved.stet, or on `Row` in seats.stet.

**Limits**
- No piston is ever past its travel, and no call moves one farther than its top speed allows in a frame.
- A seat that's following the film always has room to brake before the end of its travel.

**Playing the film**
- `show` accepts exactly the film's frames that haven't passed, and a refusal changes nothing. The intended motion that it reports is that frame's own, however many were dropped.
- At every frame rate, the row has read the half second that starts with the frame on the screen, or all that's left of the film.
- A seat that's playing makes for the washout's pose for that same frame, with one gain on all three pistons. That gain always brings the pose within the travel, so nothing is left to cut off.
- The seat reaches that pose if its top speed and its room to brake allow. Otherwise all three pistons go the same fraction of the way, to the nanometer, and as far as they may.
- A film that fits is played exactly, at the washout's pose on every frame. It fits if no piston ever needs more than its top speed, and each could always brake to a stop half a millimeter short of the end of travel. That's for one seat, with no frame dropped, no pause and no switch.

Those stop at the washout, whose poses they take as given. They don't say how far an oversized movement is reduced, only that it's enough. Nor do they say where a seat is while it glides back into the film, beyond the limits above, or that it ever gets there.

**Switching off, and pausing**
- The way back to level is smooth on every frame, whatever the seat was doing. No piston's acceleration is over 5.1 × `speed_mm_per_s`, plus the smaller of ⅔ × `travel_mm` and 1.1 × `speed_mm_per_s`. For the default rig that's 1570 mm/s². Rounding may add 24 nm to a change of step, which is 0.06 mm/s² at 50 frames a second.
- The seat is exactly level after 3 seconds, or after 2 × travel / speed if that's longer, rounded up to a whole frame. In a pause, the row is parked a frame later.
- A seat that's off stays level, whatever is shown and whichever other seats are switched.
- A pause keeps the row's place in the film. A switch changes that seat's switch, and nothing else until the next frame.

**Running**
- The package's arithmetic never overflows, and its indexes are in range. The one exception is a `Score`'s count of frames, which has room for 2⁵⁶. That's the one guard that `stet add` reports.
- Showing a frame always ends, never panics, allocates nothing, and asks for no frame outside the film, given a list with a motion for each frame.
- The filter runs once for each of the film's frames, in order.

## What's only tested
- A shove is felt on its own frame, and a lasting force through the tilt. The filter keeps the slow tilt within its angle and rate, though a shove's lean and a falling gain add to those. The creep back from a lift is under 50 mm/s², and it ends at exactly center.
- The gain eases down ahead of an oversized movement, reduces it no more than it has to, and creeps back afterward. With no frames dropped, only the top speed or a falling gain can put a seat behind the reduced pose.
- A seat that's switched on again, or whose film resumes, rejoins it gently and is then in step. Both are tested only on the default rig, and slow pistons can arrive late, with a bump.
- The pistons agree with a floating-point model to a thousandth of their travel. The felt motion agrees with a model to about 1 mm/s², and with cases worked by hand. Neither has been compared with a real seat.
- A `Score`'s averages, `gain_percent` and `time_of` give the right numbers.

The constant work per seat is by design, and is only measured.

## What's checked at run time
A caller's mistake panics: a setting outside its range, a seat's number that isn't in the row, a negative time for `frames_in`, or `Pistons` so large that `plus`, `minus` or `reach` could overflow. A panic in the camera is the caller's own.
