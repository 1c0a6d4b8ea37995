# seats
This Stet package previews a ride film on a simulated row of cinema motion seats. You give it the camera's accelerations, one frame at a time. It returns the heights of each seat's three pistons, one in front and two behind, and what the rider feels beside what the film intended.

## Previewing a film
Add the package with `stet add DIR cinema/seats`, where DIR is this folder. A frame's `Motion` has a surge (forward), a sway (right) and a heave (up), in mm/s² and without gravity.

```stet
import cinema/seats { Film, FrameRate, Motion, Row }

fn main() {
  // A car pulls away at 1 m/s² for five seconds.
  track = List.filled(120, Motion { surge: 1000 })
  var row = Row(Film { frame_count: track.size, rate: FrameRate { frames: 24 } }, seat_count: 8)

  for frame in 0..track.size {
    if frame == 24 { row.set_strength(3, 50) }
    if frame == 48 { row.switch_off(7) }
    row.show(frame, n => track[n])
    if frame % 24 == 0 {
      (front, felt) = (row.pistons(0).front, row.compare(0).felt.surge)
      Console.print("frame {frame}: front piston {front} nm, felt {felt} mm/s²")
    }
  }

  // The film is over, so let the seats return to level.
  while not row.is_parked() { row.rest() }
}
```

The rider feels a shove at once, and then a slow tilt takes over:

```text
frame 0: front piston -744047 nm, felt 975 mm/s²
frame 24: front piston 7255212 nm, felt 228 mm/s²
frame 48: front piston 22191824 nm, felt 724 mm/s²
frame 72: front piston 28913236 nm, felt 955 mm/s²
frame 96: front piston 30064970 nm, felt 984 mm/s²
```

The package has no clock, so call `show` or `rest` once for each frame's time. `show` fails for a frame that has passed or isn't in the film, and `rest` lets the seats return toward level. `pistons` returns heights in nanometers above center.

`Row` also takes a `Rig`, which has a seat's size, travel (±60 mm by default) and top speed (300 mm/s), and a `Tuning`, which has how it feels. A `Score` averages what `compare` returns over a ride. `stet doc seats.stet` lists every call, and `stet run demo/main.stet` previews a mine cart ride as a table.

## How the seats move
- The **washout** is the filter that plays sudden motion as a short shove or lift, imitates a lasting force with a slow tilt, and creeps back to center.
- The **gain** is the fraction of that sudden motion that's played. The row looks half a second ahead, and lowers it for a movement that's too big.
- The **lead** is an imaginary seat that plays the result on every frame. The real seats follow it.
- A **glide** is a smooth move to level after `switch_off`, or back into the film after `switch_on`, which is a **fade-in**. The **glide time** is 3 seconds, or 2 × travel / top speed if that's longer. `evacuate` switches every seat off, with a quicker glide.
- A **drop** is when `show` skips frames. Rests of up to half a second are a **stall**, and longer ones are a **pause**, after which the seats fade in.
- A **gap** is a seat's distance from where it should be, after a drop or a stall. It usually closes in the glide time. If further ones keep widening it, the seat gets a **nudge** back, and a vibration may be felt more weakly.
- A seat's **share** is the lower of its own strength and the row's house limit. `set_strength` and `set_house_limit` set those from 0 to 100, and both start at 100. A seat has **settled** when each piston is at that percentage of the lead's height, rounded toward zero.

NOTES.md has the finer rules.

## Limits
- A glide's time is counted in calls of `show` and `rest`, and rounded up to a whole frame. So if frames are dropped, a seat takes longer by the clock to be level, even in an evacuation.
- The travel, the top speed or the need for room to brake can make a gap or a change of share last longer.
- A film can't say whether a huge force is a cut or a crash. So a frame with a force over 100,000 mm/s² either way has its three forces scaled down together until the largest is 100,000, rounding toward zero. The intended motion stays the film's own.
- A forward or sideways rocking between about 0.2 and 2 Hz is mostly felt the wrong way round.
- A seat that's away from center may start toward it up to half a second before an oversized movement.
- The tilt is lowered on a small or slow rig, though not on the default one. In any direction, it takes at most four fifths of a piston's travel, and moves one at no more than half its top speed, or its travel in a second. The travel here leaves out the last half millimeter.
- A caller's mistake panics: a setting outside its range (test one with `Percent.of(n)` or the like), a seat that isn't in the row, a negative time for `frames_in`, or `Pistons` so large that `plus`, `minus` or `reach` could overflow. A panic in the camera is the caller's own.

## What's proved
These hold for every rig, tuning, frame rate, strength and house limit, and every film whose camera reads from a list. Most are stated in proved.stet, or on `Row` in seats.stet.

**Travel and speed**
- No piston is ever past its travel, or moves faster than its top speed.
- A seat that's following the film could always brake to a stop in a fifth of a second, within its travel.

No other limit is proved on a seat's tilt, or on its acceleration while it follows or rejoins the film.

**Playing the film**
- `show` accepts exactly the film's frames that haven't passed, and a refusal changes nothing. It reports that frame's own intended motion, and has read the half second that starts there, or all that's left.
- On every frame, shown or dropped, the lead makes for the washout's whole tilt, plus its sudden motion at one gain for all three pistons. That goal is within the travel.
- The lead reaches its goal if its top speed and its room to brake allow. Otherwise the tilt comes first, and all three pistons go the same fraction of the rest of the way, as far as they may. The tilt is only held back if it would break a limit by itself.
- The lead plays the washout's poses exactly if no piston ever needs more than its top speed, and each could always stop half a millimeter short of the end of travel.
- A seat that has had no drop, rest, switch, evacuation or setting is exactly where the lead is.
- No drop or stall starts a fade-in, or sets one back. Unless its share is changing, a seat's gap only ends with it settled.

These take the washout's poses as given, and would allow an oversized movement to be reduced too much.

**Strength**
- A settled seat stays so, whatever other seats are set to, until a drop, a rest, a switch-off, an evacuation or a change of its share. One that's set before the film starts out settled, if the showing starts at frame 0.
- A setting changes nothing else until the next frame. The percentage that's played then reaches the new share in the glide time, which only a different share starts again. It stays between the lowest and the highest that have been asked for since the last change ended. That the pistons follow it is only tested.

**Switching off, pausing and evacuating**
- A seat that's switched off or paused is exactly level within the glide time, and a paused row is parked a frame later. A seat that's off stays level until it's switched on.
- An evacuated seat is exactly level within 1 second, or 1.51 × travel / top speed if that's longer. Each piston is always between level and where a switch-off would have had it, unless the seat has yet to rejoin the film after an earlier evacuation.
- A switch or an evacuation moves nothing until the next frame, and a switch changes no other seat. Neither alters a strength or the house limit, and neither they nor a pause loses the place in the film.
- On the way to level, no piston accelerates by more than 5.1 × `speed_mm_per_s`, plus the smaller of ⅔ × `travel_mm` and 1.1 × `speed_mm_per_s`. That's 1570 mm/s² by default. Rounding may add 24 nm to a frame's change of step, which is 0.06 mm/s² at 50 frames a second.
- In an evacuation the limit is 5.6 × `speed_mm_per_s`, plus the smaller of 6 × `travel_mm` and 4 × `speed_mm_per_s`. That's 2040 mm/s² by default, and rounding may add 32 nm.

Those two limits are for the pistons. On the default rig, a rider's head can feel about three times as much.

**Running**
- The arithmetic is in integers and never overflows, and indexes are in range. The exception is a `Score`'s count of frames, which has room for 2⁵⁶, and is the one guard that `stet add` reports.
- Given a list with a motion for each frame, `show` always ends, never panics, allocates nothing, and asks for no frame outside the film.
- The washout runs once for each frame, in order, and never holds a force over 100,000 mm/s².

## What's only tested
Each file in tests/ starts with the rule that it checks.
- A shove is felt on its own frame, and a lasting force through the tilt. No lift changes the tilt. It keeps within its angle, its rate and its part of the rig, though a shove's lean adds to those. The creep back from a lift is under 50 mm/s², and ends at exactly center.
- The gain eases down no more than it has to, and creeps back. With no drops, only the top speed or a falling gain can put a seat behind the reduced pose. A force over 100,000 mm/s² plays exactly as its scaled-down copy does.
- After a drop or a stall, a seat stays near the film, and is exactly back in step within 3⅓ glide times on any rig. Where no limit is met, that takes 3 seconds, and adds only a gentle acceleration and any nudge. In rough films that meet the limits, at 120 frames a second, it adds at most 3 m/s² to a piston's acceleration.
- No pattern of drops and stalls turns a vibration into a lasting tilt or lift. That's tested on the default rig, with vibrations that repeat every 2 to 4 frames at 24 to 60 a second. The average gap ends up under 2 mm, plus what the vibration's top speed covers in a tenth of a second, and the hardest acceleration grows by at most 1.5 m/s². A rumble of 1 m/s² stays within 10 mm in the patterns that are tried.
- The pistons follow a change of share smoothly, however often it's made, and still play sudden motion. In rough films at 120 frames a second with no drop or stall, a default seat's hardest piston accelerates at most 0.4 m/s² more than a full-strength seat's on that frame. One slow rig is tested too.
- On any rig, a seat that's left on settles within about three glide times, whatever came before. A setting doesn't alter the way to level.
- A fade-in is gentle, and rejoins the film. That's tested only on the default rig, and slow pistons can arrive late, with a bump.
- An evacuated seat takes its whole second, unless it would have been level sooner. On slow pistons it takes about 1.5 × its distance from level / top speed, counting any farther that it goes while it brakes. Evacuating again changes nothing, and afterward it fades in and switches off as usual.
- The pistons agree with a floating-point model to a thousandth of their travel. The felt motion agrees with a model to about 1 mm/s², and with cases worked by hand. Neither has been compared with a real seat.
- A `Score`'s averages, `gain_percent` and `FrameRate.time_of` give the right numbers.

## Speed
The constant work for each seat is only measured, by `stet build bench/main.stet -o tmp/bench && tmp/bench`. At 120 frames a second, a frame takes about 0.2 µs for the row, and at 1000 about 1 µs. Each seat adds 4 ns, or 30 while it's closing a gap or being evacuated, and 50 while it's being nudged. A seat below full strength takes about three times as long as one at 100, and nine times while its share changes.
