# seats
A simulated row of cinema motion seats, as a Stet package. Give it a camera's accelerations, one frame at a time, and it returns the heights of each seat's three pistons, and what the rider feels beside what the film intended.

Its washout filter plays sudden motion as a short shove, imitates a lasting force with a slow tilt, and creeps back to center. It looks half a second ahead, so a shove or a lift that's too big is played smaller and isn't cut off, while the tilt plays on unchanged. All of its arithmetic is in integers.

The tilt always leaves room for sudden motion. On a rig that's too small or slow for the tuning, its greatest angle and rate are lowered until, in any direction, it takes at most four fifths of a piston's travel, and moves one at no more than half its top speed, or its travel in a second. The travel here leaves out the last half millimeter. The default rig keeps all of the default tilt.

## Using it
Add it to your program with `stet add DIR cinema/seats`, where DIR is this folder.

```stet
import cinema/seats { Film, FrameRate, Motion, Row }

fn main() {
  // A car pulls away at 1 m/s² for five seconds.
  track = List.filled(120, Motion { surge: 1000 })
  var row = Row(Film { frame_count: track.size, rate: FrameRate { frames: 24 } }, seat_count: 8)

  for frame in 0..track.size {
    if frame == 24 { row.set_strength(3, 50) }
    if frame == 48 { row.switch_off(7) }
    row.show(frame, n => track[n])
    Console.print("{frame}: front {row.pistons(0).front} nm, felt {row.compare(0).felt.surge} mm/s²")
  }

  while not row.is_parked() { row.rest() }
}
```

| Call | What it does |
|-|-|
| `Row(film, seat_count, rig, tuning)` | Starts a showing. `Rig` has a seat's size and limits (by default ±60 mm and 300 mm/s), and `Tuning` has how it feels. Both may be left out. |
| `show(frame, camera)` | Moves the seats for the frame on the screen. Frames may be skipped: a seat carries on from where it is, plays the film's sudden motion, and closes its gap in the time of a switch-on. It fails for one that has passed, or isn't in the film. |
| `rest()` | Lets a frame's time pass while the film is paused or over. The seats glide to level. After a stall of half a second or less they carry on as after skipped frames, and after a longer pause they fade back in. |
| `switch_off(seat)`, `switch_on(seat)` | Glides one seat to level, or back into the film, in 3 seconds, or longer if its pistons are slow. |
| `evacuate()` | Switches every seat off, and glides it to level in 1 second, or longer if its pistons are too slow for that. |
| `set_strength(seat, percent)`, `strength(seat)` | Sets or reads how much of the full ride one seat plays, from 0 to 100. It starts at 100. |
| `set_house_limit(percent)`, `house_limit()` | Sets or reads the most that any seat plays at, from 0 to 100. It starts at 100. |
| `pistons(seat)` | The front, left and right pistons' heights, in nanometers above center. |
| `compare(seat)` | The intended and felt motion in mm/s²: surge (forward), sway (right) and heave (up), without gravity. A `Score` averages these over a ride. |
| `gain_percent()` | How much of their full size the shoves and lifts are being played at. |
| `film.rate.time_of(frame)` | When a frame is due, with no drift at rates such as 24000/1001. |

The package has no clock, so make one call of `show` or `rest` for each frame's time.

### Drops and stalls
A seat plays the acceleration of each frame that's shown, so a vibration that keeps losing frames would carry it away. While drops or stalls keep widening its gap, it's nudged back toward the film, and the vibration may be felt more weakly. The film's own tilt still plays.

Once they stop, the seat is usually exactly in step in the time of a switch-on. The travel and the top speed can make that longer, but however hard the film rumbles it takes at most 10 seconds, or 3⅓ times a switch-on's time on a slower rig.

### Strength
A seat plays at the lower of its own strength and the house limit. The limit doesn't alter a seat's setting, which applies again when it's raised. To test a number from outside, write `Percent.of(n)`.

Once a seat has settled, each piston is at that percentage of a full-strength seat's height, rounded toward zero. That's after any reduction of an oversized movement, so at 50 a crash is half as hard. At 0 the seat is level, but still on. The intended motion stays the film's, and the gain the row's.

Either can be set at any time, and moves nothing until the next frame:
- Before the first frame, it applies in full from the start.
- During the film, the seat eases to it in the time of a switch-on, and still plays sudden motion on its own frame. A further change starts that time again, unless it leaves the lower of the two settings as it was. Dropped frames and stalls count toward the time, though they leave their usual gap to close. The travel, the top speed or the room to brake can make a change take longer.
- A seat that's off or paused goes to level as usual, and later fades straight in to its latest strength.

### Evacuation
`evacuate()` can be called at any time. Every seat reads as off at once, and nothing moves until the next frame. Each then glides as after a switch-off, but is exactly level after a second, rounded up to a whole frame. Frames that are shown and rests count toward that, and dropped frames don't.
- That includes a seat that's already on its way to level. One that would have been level sooner carries on as it was, and so does one that's still off from the last evacuation.
- The top speed comes first. A seat takes about 1.5 × its distance from level / `speed_mm_per_s` if that's over a second, counting any farther that it goes while it brakes. So if `speed_mm_per_s` is at least 1.51 × `travel_mm`, as by default, a second is always enough.
- A seat stays off until it's switched on, which may be partway to level. It then fades in as usual, and a later switch-off takes the usual time.
- The strengths, the house limit and the row's place in the film are kept, and the film can go on being shown.

### Limits
- A track can't say whether a huge force is a cut between shots or a crash. So on every rig, a frame with a force over 100,000 mm/s² either way on any axis is played as if its three forces were scaled down together, so that the largest is 100,000, rounding toward zero. The intended motion stays the film's own.
- A forward or sideways rocking between about 0.2 and 2 Hz is mostly felt the wrong way round.
- A seat that's away from center may start toward it up to half a second before an oversized movement.

### The demo and the benchmark
demo/ previews a mine cart ride as a table, in which one rider turns the strength down and another switches off. bench/ times a ten-minute film. At 120 frames a second, a frame takes about 0.2 µs for the row, and 4 ns for each seat, or 30 while it's closing a gap or being evacuated, and 50 while it's being nudged. A seat below full strength takes about three times as long as one at 100, and nine times while its strength changes. The row's part grows with the frame rate, to about 1 µs at 1000.

    stet build demo/main.stet -o tmp/demo && tmp/demo
    stet build bench/main.stet -o tmp/bench && tmp/bench

## What's proved
These hold for every rig, tuning, frame rate, strength and house limit, and every film whose camera reads from a list. Most are stated in proved.stet, or on `Row` in seats.stet.

A seat's times are counted in calls of `show` and `rest`, and rounded up to a whole frame. So if frames are dropped, it takes longer by the clock to be level. The limits on acceleration are for the pistons. On the default rig, a rider's head can feel about three times as much.

**Limits**
- No piston is ever past its travel, and no call moves one farther than its top speed allows in a frame.
- A seat that's following the film could always brake to a stop in a fifth of a second, within its travel.

No other limit is proved on how far a seat tilts, or on how hard it accelerates while it follows the film.

**Playing the film**
- `show` accepts exactly the film's frames that haven't passed, and a refusal changes nothing. The intended motion that it reports is that frame's own, however many were dropped.
- At every frame rate, the row has read the half second that starts with the frame on the screen, or all that's left of the film.
- The row moves an imaginary seat, the lead, through every frame, shown or dropped. Its goal is the washout's whole tilt for that frame, plus the shoves and lift, which one gain reduces on all three pistons together. That goal is always within the travel.
- The lead reaches its goal if its top speed and its room to brake allow. If they don't, the tilt comes first, and all three pistons go the same fraction of the rest of the way, as far as they may. The tilt is only held back if it would break one of those limits by itself.
- A seat that has had no dropped frame, rest, switch, evacuation or setting is exactly where the lead is.
- A film that fits is played exactly by the lead, at the washout's pose on every frame, whatever is dropped. It fits if no piston ever needs more than its top speed, and each could always brake to a stop half a millimeter short of the end of travel.
- Neither dropped frames nor a stall starts a fade-in, or sets one back. Unless its strength is changing, a seat's gap only ends with it exactly at its share of the lead's pose.

Those take the washout's poses as given. They say that an oversized movement is reduced enough, but would allow it to be reduced too much.

On its way back into the film after a drop, a rest or a switch-on, a seat is only proved to keep to the limits above. That it stays near the film, rejoins it and closes its gap is only tested.

**Strength**
- A seat that has settled stays at exactly its share of the lead's pose, whatever the other seats' strengths are, until a drop, a rest, a switch-off, an evacuation or a change of its share.
- A seat that's set before the film starts out settled, if the showing starts at frame 0.
- During a change, the strength stays between the lowest and the highest that have been asked for since it last settled. It reaches the new one in the time of a switch-on, and only a different share starts that time again.
- Setting a strength or the house limit changes that setting, and nothing else until the next frame.

What's proved of a change is about the strength, and not the pistons. That it changes gradually, that they follow it smoothly, and that they settle afterward, is only tested.

**Switching off, and pausing**
- The way back to level is smooth on every frame, whatever the seat was doing. Unless it has been evacuated, no piston's acceleration is over 5.1 × `speed_mm_per_s`, plus the smaller of ⅔ × `travel_mm` and 1.1 × `speed_mm_per_s`. For the default rig that's 1570 mm/s². Rounding may add 24 nm to a change of step, which is 0.06 mm/s² at 50 frames a second.
- The seat is exactly level within 3 seconds, or 2 × travel / speed if that's longer. In a pause, the row is parked a frame later.
- A seat that's off stays level, whatever is shown and whichever other seats are switched or settings are made.
- A pause keeps the row's place in the film. Switching a seat on or off moves nothing until the next frame, and changes no other seat.

**Evacuating**
- An evacuation switches every seat off, and changes no piston, strength, house limit or place in the film.
- Whatever it was doing, a seat is exactly level within 1 second, or 1.51 × travel / speed if that's longer. It stays level until it's switched on.
- On every frame, each piston is between level and where a switch-off would have had it, so it's exactly level no later. That leaves out a seat that has yet to rejoin the film after an earlier evacuation.
- The way is smooth on every frame. No piston's acceleration is over 5.6 × `speed_mm_per_s`, plus the smaller of 6 × `travel_mm` and 4 × `speed_mm_per_s`. For the default rig that's 2040 mm/s². Rounding may add 32 nm to a change of step.

**Running**
- The package's arithmetic never overflows, and its indexes are in range. The one exception is a `Score`'s count of frames, which has room for 2⁵⁶. That's the one guard that `stet add` reports.
- Showing a frame always ends, never panics, allocates nothing, and asks for no frame outside the film, given a list with a motion for each frame.
- The filter runs once for each of the film's frames, in order, and no stage of it ever holds a force over 100,000 mm/s².

## What's only tested
- A shove is felt on its own frame, and a lasting force through the tilt. The filter keeps the slow tilt within its angle and rate, and within its share of the rig, though a shove's lean adds to those. The creep back from a lift is under 50 mm/s², and it ends at exactly center.
- The gain eases down ahead of an oversized movement, reduces it no more than it has to, and creeps back afterward. With no frames dropped, only the top speed or a falling gain can put a seat behind the reduced pose. No lift changes the tilt, on any rig.
- A force over 100,000 mm/s² moves the seats exactly as it does when it's scaled down to that.
- After dropped frames or a stall, a seat accelerates as an uninterrupted one does, apart from the gentle closing of its gap and any nudge that a further one brings, and is in step in 3 seconds. That's tested where no limit is met. In rough films that meet the limits, at 120 frames a second, a piston's acceleration is at most 3 m/s² more than it would have been.
- No pattern of drops and stalls turns a vibration into a lasting tilt or lift. On the default rig, with a vibration that repeats every 2 to 4 frames at 24 to 60 a second, a seat's average distance from the film settles under 2 mm, plus what the vibration's top speed covers in a tenth of a second. Its hardest acceleration is at most 1.5 m/s² more than an uninterrupted seat's. A rumble of 1 m/s² stays within 10 mm throughout, in the patterns that are tried.
- On any rig, a seat that's left on comes exactly back in step within 3⅓ times as long as a switch-on takes, even if the film meets a limit on every frame.
- A change of strength has no jump in position or speed, however often it's made, and sudden motion is felt during it. With no drop or stall, in rough films at 120 frames a second, a default seat's hardest piston accelerates at most 0.4 m/s² more than a full-strength seat's does on that frame. One slow rig is tested too, where the top speed holds the change back.
- On any rig, a seat that's left on settles at exactly its share after any changes, drops, pauses and switching, within about three times as long as a switch-on takes. A setting doesn't alter the way back to level.
- A seat that's switched on again, or whose film resumes after a pause, fades in gently. That's tested only on the default rig, and slow pistons can arrive late, with a bump.
- An evacuated seat takes its whole second, and on slow pistons no longer than its own distance calls for. One that would have been level sooner carries on as it was, and evacuating again changes nothing. Once it's switched on, it fades in and switches off as usual.
- The pistons agree with a floating-point model to a thousandth of their travel. The felt motion agrees with a model to about 1 mm/s², and with cases worked by hand. Neither has been compared with a real seat.
- A `Score`'s averages, `gain_percent` and `time_of` give the right numbers.

The constant work per seat is by design, and is only measured.

## What's checked at run time
A caller's mistake panics: a setting outside its range, a seat's number that isn't in the row, a negative time for `frames_in`, or `Pistons` so large that `plus`, `minus` or `reach` could overflow. A panic in the camera is the caller's own.
