# Reviews

## 2027-01-09, at f91a6ed
One more bug was found. The bug in the review below is still open, and wasn't tried again. Units and defaults are as there.

### Bug: one dropped frame can leave a seat tilted wrongly for as long as a rumble lasts
**Input.** A ten-minute film has a steady surge of 1000, with a hard rumble on top that repeats every three frames. Only frame 240 is dropped.

```stet
track = [
  Motion { surge: 4000, sway: 0, heave: -4000 },
  Motion { surge: 1000, sway: -5000, heave: 6000 },
  Motion { surge: -2000, sway: 5000, heave: -2000 },
]
film = Film { frame_count: 14_400, rate: FrameRate { frames: 24 } }
var row = Row(film, 1), plain = Row(film, 1)
for frame in 0..film.frame_count {
  plain.show(frame, n => track[n % 3])
  if frame != 240 { row.show(frame, n => track[n % 3]) }
}
```

**The right answer.** `row`'s pistons equal `plain`'s again, about 3 seconds after the drop. NOTES.md's rule 8 says that a seat "comes exactly back in step with a film that it can play", and README.md gives that about three times a switch-on's time at most. This film fits: `plain`'s gain is always 100, its pistons need at most 280 mm/s, and they could always stop within 48 mm of center. A limit may make a gap last longer, but not for good.

**What it did.** The gap grows to 26 mm in a second, and is still there on the film's last frame, with no further drop. On that frame the pistons are at 53.5, -23.1 and -53.1 mm, and `plain`'s at 34.1, -28.6 and -30.2. The rider feels an average surge of 1481 and sway of -576, in place of 987 and 3, and about half of the rumble. `gain_percent` stays at 100.

Harder rumbles, which the gain has to reduce, go farther wrong. Each list starts at frame 0 and repeats.

| Frames a second | Surge; sway; heave | Interruption | What lasts |
|-|-|-|-|
| 24 | -5000, -3000, -4000, -4000; 10000, -3000, -2000, -5000; -3000, 9000, -1000, -5000 | Frame 240 dropped | A gap of 61 mm, and an average sway of 1365 where the film has none |
| 48 | -9000, 9000, 3000, 3000; 1000, 3000, 7000, -11000; -7000, -6000, 4000, 9000 | Frame 481 dropped | A gap of 61 mm, an average sway of -1595 where the film has none, and a quarter of the rumble |
| 48 | -1511; 21550, 0, 0; 0, -32682, 0 | A stall of 11 rests before frame 481 | A gap of 36 mm, and a sideways tilt of 13 degrees, nearly twice the tuning's greatest |

It's rare, and it was only seen in hard, repeating rumbles on more than one axis:
- In the first film, dropping frame 243 or 246 does it too, but 241 or 242 doesn't. It still happened in 10 of 10 tries with noise of ±50 added to every force.
- 810,000 random repeating rumbles of 2 to 12 frames, at 24 to 120 frames a second, were each shown four times with one drop or stall. In 1321 showings the gap was still open after 40 seconds.
- When the first film's rumble stops, the seat is back in step in 2 seconds. Switching it off for a frame also cures it, and an evacuation still levels it on time.

It differs from the bug below, which needs drop after drop, and clears once they stop. So try both inputs on any cure.

### For the owner to decide
README.md or NOTES.md allows each of these, but a rider could be startled or made queasy by it.
1. **Should a slow rocking be felt the wrong way round?** NOTES.md has the false cue lasting 0.4 s, but in a boat or a slalom it hardly ends. A sway of 1000 × sin(2π × 0.5 Hz × t) is felt in the opposite direction on 93% of its frames, at up to 353. It's 90% at 0.3 Hz, and 77% at 1 Hz.
2. **Should a cut tilt the seats for seconds afterward?** NOTES.md says that it's played as a crash. A jump of 100 m is a surge of 57,600,000 on frame 240, and its opposite on 241. In a film that's otherwise still, the rider feels -1350 three seconds later. On top of a steady surge of 1000, the rider feels the surge backward from frame 301 to 344, and it isn't back over 900 until frame 398.
3. **May a rider feel a crash coming?** Rule 4 says "never early", but the falling gain moves a seat that's away from center. After 24 still frames and 24 of free fall (a heave of -9807), land with a heave of 20000 for 4 frames. The seat has risen 28 mm before the landing is on the screen, and frame 38 is felt as 635, where it's 85 with no landing.

### What was tried
All of it was through a caller outside the project, and nothing else went wrong.
- Repeating films that hold a seat at its limits, beside their plain showings, on the default rig and others. Only drops and stalls left a seat out of step. It always settled after a change of strength (810,000 films), and after a pause or a switch-on (410,000).
- One dropped frame in 1200 films of random noise, where the gap closed within 3.4 seconds, and in 1728 films of pure sine waves, where it always closed.
- A steady force at 12 to 1000 frames a second, sine waves from 0.05 to 6 Hz, and cuts of 1 to 1000 m.
- A house limit that is raised from 0, and then flickers between two values on every frame. The seat never went over the higher.
- The demo, and the benchmark, whose times agree with README.md. A camera that can fail is refused by the compiler, so a failure can't leave a frame half shown.

## 2027-01-09, at 2278290
One bug was found. Forces are in mm/s², and figures are for the default rig and tuning at 24 frames a second unless they say otherwise.

### Bug: regular dropped frames turn a small vibration into a full, lasting tilt
**Input.** A film of 720 frames has a sway of 1000 on its even frames and -1000 on its odd ones, which is a rumble with no lasting force. The projector can't keep up, and shows only the even frames.

```stet
var row = Row(Film { frame_count: 720, rate: FrameRate { frames: 24 } }, 1)
for frame in 0..720 by 2 {
  row.show(frame, n => Motion { sway: if n % 2 == 0 { 1000 } else { -1000 } })
}
```

**The right answer.** The seat stays near level. With every frame shown, no piston gets over 0.72 mm from it. SPEC.md has a seat tilt for a sustained force and return to center, and README.md has it close its gap after skipped frames. NOTES.md lets each further drop start the gap's time again, but nothing lets the gap grow to the whole travel.

**What it did.** The left and right pistons are at +45 and -45 mm on frame 24, and at +60 and -60 mm, the ends of their travel, from frame 72 to the film's end. That's a sideways tilt of 14 degrees, twice the tuning's greatest, and in the first second it turns at over three times the tuning's rate. The rider feels a steady sway of -2353, and none of the rumble. `gain_percent` stays at 100. Once the drops stop, the seat is back in 3 seconds.

It needs neither so many drops nor so exact a film:

| Film | Frames not shown | Farthest piston | With every frame shown |
|-|-|-|-|
| The same rumble at 300 | Every other | 60 mm | 0.2 mm |
| The same rumble | Every other, with a `rest()` in its place | 60 mm | 0.7 mm |
| The same rumble | 5, 11, 17 and so on | 27 mm | 0.7 mm |
| The same rumble | 9, 19, 29 and so on | 15 mm | 0.7 mm |
| A sway of 1000 × sin(2π × 8 Hz × t) | 2, 5, 8 and so on | 60 mm | 0.4 mm, once settled |
| A minute of random forces up to ±1000 on each axis, new on each frame | Every other | 59 mm | 16 mm |

A rumble in the heave does the same, and holds the whole seat at the end of its travel.

### For the owner to decide
README.md or NOTES.md allows each of these, but a rider could be hurt or startled by it.
1. **Should an evacuation's second count dropped frames?** The ticket says not. But with every other frame dropped, it takes 2 seconds of the film: a steady surge of 1000 that's evacuated before frame 240 is level from frame 286. And if the caller stops calling `show` and `rest` at the alarm, the seats stay tilted.
2. **May an evacuation take this long on slow pistons?** This is NOTES.md's open question. From the tilt of a steady surge of 2000, it took 24 frames at 60 mm/s, 44 at 30 mm/s, and 130 at 10 mm/s.
3. **Should a switch-on be able to undo an evacuation unnoticed?** With the film paused, `evacuate()` and then `switch_on(0)` before the next rest leaves that seat 72 frames from level, and not 24. Switching it off again at once doesn't restore the 24.
4. **Should turning the strength down be quicker?** Set the house limit to 0, and a crash (a heave of 20000 for 4 frames) half a second later is still felt as 4500, and a second later as 3555. In full it's 4923.
5. **Is the way back to level gentle enough at the rider's head?** Its limit is on the pistons, and a tilt magnifies it. In rough films, a switch-off was felt as a sway of up to 3967, and an evacuation as a surge of up to 3670.
6. **Should anything limit how hard a crash or a cut is felt?** Only the top speed does. One frame with a surge of 100000, which is a cut that changes the camera's speed by 4 m/s, is felt as 16391, or 1.7 g.
7. **Are the bumps on slow pistons acceptable at high frame rates?** At 40 mm/s and 120 frames a second, the end of a fade-in added 2456 to a piston's acceleration. NOTES.md names that bump, but a reduced movement that has fallen behind ends with one too. At 30 mm/s and 240 frames a second, show a heave of 10000 for 180 frames and 20000 for 300. Frames 476 to 479 are felt as 0, 3758, 641 and 203, though the film is steady there.

### What was tried
All of it was through a caller outside the project, and nothing else went wrong.
- 2000 random showings on tunings and rigs of every size whose glide takes up to 12 seconds, at 1 to 120 frames a second, with drops, rests, switches, settings and evacuations. Every seat settled at exactly its share, in at most 2.4 times a switch-on's time. Every evacuation was on time and no later than a switch-off, and repeating it changed nothing.
- 720 rough films beside their plain showings, each with a drop, a stall, a pause, a late start, a fade-in, a switch-on during an evacuation and a change of strength. None added over 2400 to a piston's acceleration.
- Rumbles and noise with regular and random drops and stalls, and a strength that's changed on every frame.
- The other gaps that NOTES.md names. A seat that stalls near the end of its travel did miss a shove, but only at 120 frames a second, for 3 frames. The false cue, and the shoves below 4 frames a second, are as described. No lift held the tilt back, even at 10 mm/s.
