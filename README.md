# seats
A simulated row of cinema motion seats, as a Stet package. Give it a camera's accelerations, one frame at a time, and it returns the heights of each seat's three pistons, and what the rider feels beside what the film intended.

Its washout filter plays sudden motion as a short shove, imitates a lasting force with a slow tilt, and creeps back to center. It looks half a second ahead, so a movement that's too big is played smaller and isn't cut off. All of its arithmetic is in integers.

## Using it
Add it to your program with `stet add DIR cinema/seats`, where DIR is this folder.

```stet
import cinema/seats { Film, FrameRate, Motion, Row }

fn main() {
  // A car pulls away at 1 m/s² for five seconds.
  track = List.filled(120, Motion { surge: 1000 })
  var row = Row(Film { frame_count: track.size, rate: FrameRate { frames: 24 } }, seat_count: 8)

  for frame in 0..track.size {
    if frame == 48 { row.switch_off(7) }
    row.show(frame, n => track[n])
    Console.print("{frame}: front {row.pistons(0).front} nm, felt {row.compare(0).felt.surge} mm/s²")
  }

  while not row.is_parked() { row.rest() }
}
```

| Call | What it does |
|-|-|
| `Row(film, seat_count, rig, tuning)` | Starts a showing. `Rig` has a seat's size and limits (by default ±60 mm and 300 mm/s), and `Tuning` has how it feels. Both may be left out. |
| `show(frame, camera)` | Moves the seats for the frame on the screen. Frames may be skipped. It fails for one that has passed, or isn't in the film. |
| `rest()` | Lets a frame's time pass while the film is paused or over. The seats glide to level. |
| `switch_off(seat)`, `switch_on(seat)` | Glides one seat to level, or back into the film, in 3 seconds. |
| `pistons(seat)` | The front, left and right pistons' heights, in nanometers above center. |
| `compare(seat)` | The intended and felt motion in mm/s²: surge (forward), sway (right) and heave (up), without gravity. A `Score` averages these over a ride. |
| `gain_percent()` | How much of its full size the motion is being played at. |
| `film.rate.time_of(frame)` | When a frame is due, with no drift at rates such as 24000/1001. |

The package has no clock, so make one call of `show` or `rest` for each frame's time.

demo/ previews a mine cart ride as a table, and bench/ times a ten-minute film. A frame takes about 0.3 µs for the row, and 10 ns for each seat.

    stet build demo/main.stet -o tmp/demo && tmp/demo
    stet build bench/main.stet -o tmp/bench && tmp/bench

## What's proved
These hold for every rig and tuning, and every film whose camera reads from a list, in calls that return.
- No piston is ever past its travel, and no call moves one farther than its top speed allows in a frame.
- The lookahead's gain, the travel limit and the speed limit each reduce all three pistons by the same fraction, to the nanometer.
- `show` accepts exactly the film's frames that haven't passed, and a refusal changes nothing. The intended motion that it reports is that frame's own, however many were dropped. That the pistons move on that same frame is only tested.
- A seat that's switched off becomes exactly level and stays so, whatever is shown. It takes no longer than a glide and then one run from the end of travel at top speed. That the glide alone is enough, lasts 3 seconds and is smooth is only tested.
- Showing a frame from a list always ends, and allocates nothing.

## What's only tested
- A shove is felt on its own frame, and a lasting force through the tilt. The filter keeps the tilt within its angle and rate, the creep back from a lift is under 50 mm/s², and it ends at exactly center.
- The pistons agree with a floating-point model to a thousandth of their travel, and the felt motion agrees with cases worked by hand. Neither has been compared with a real seat.
- The arithmetic doesn't overflow, even for the largest accelerations at the ends of the settings' ranges.

Overflow, a setting's range and a seat's number are checked at run time, and panic if they're wrong. The constant work per seat is by design, and is only measured.
