# Reviews

## 2027-01-09, at 2278290
One bug was found. Forces are in mm/s², and figures are for the default rig and tuning at 24 frames a second unless they say otherwise.

### Bug: regular dropped frames turn a small vibration into a full, lasting tilt
**Input.** A film of 720 frames has a sway of 1000 on its even frames and -1000 on its odd ones, which is a rumble with no lasting force. The projector can't keep up, and shows only the even frames.

```stet
var row = Row(Film { frame_count: 720, rate: FrameRate { frames: 24 } }, 1)
for frame in 0..720 by 2 {
  row.show(frame, n => Motion { sway: if n % 2 == 0 { 1000 } else { -1000 } })
}
```

**The right answer.** The seat stays near level. With every frame shown, no piston gets over 0.72 mm from it. SPEC.md has a seat tilt for a sustained force and return to center, and README.md has it close its gap after skipped frames. NOTES.md lets each further drop start the gap's time again, but nothing lets the gap grow to the whole travel.

**What it did.** The left and right pistons are at +45 and -45 mm on frame 24, and at +60 and -60 mm, the ends of their travel, from frame 72 to the film's end. That's a sideways tilt of 14 degrees, twice the tuning's greatest, and in the first second it turns at over three times the tuning's rate. The rider feels a steady sway of -2353, and none of the rumble. `gain_percent` stays at 100. Once the drops stop, the seat is back in 3 seconds.

It needs neither so many drops nor so exact a film:

| Film | Frames not shown | Farthest piston | With every frame shown |
|-|-|-|-|
| The same rumble at 300 | Every other | 60 mm | 0.2 mm |
| The same rumble | Every other, with a `rest()` in its place | 60 mm | 0.7 mm |
| The same rumble | 5, 11, 17 and so on | 27 mm | 0.7 mm |
| The same rumble | 9, 19, 29 and so on | 15 mm | 0.7 mm |
| A sway of 1000 × sin(2π × 8 Hz × t) | 2, 5, 8 and so on | 60 mm | 0.4 mm, once settled |
| A minute of random forces up to ±1000 on each axis, new on each frame | Every other | 59 mm | 16 mm |

A rumble in the heave does the same, and holds the whole seat at the end of its travel.

### For the owner to decide
README.md or NOTES.md allows each of these, but a rider could be hurt or startled by it.
1. **Should an evacuation's second count dropped frames?** The ticket says not. But with every other frame dropped, it takes 2 seconds of the film: a steady surge of 1000 that's evacuated before frame 240 is level from frame 286. And if the caller stops calling `show` and `rest` at the alarm, the seats stay tilted.
2. **May an evacuation take this long on slow pistons?** This is NOTES.md's open question. From the tilt of a steady surge of 2000, it took 24 frames at 60 mm/s, 44 at 30 mm/s, and 130 at 10 mm/s.
3. **Should a switch-on be able to undo an evacuation unnoticed?** With the film paused, `evacuate()` and then `switch_on(0)` before the next rest leaves that seat 72 frames from level, and not 24. Switching it off again at once doesn't restore the 24.
4. **Should turning the strength down be quicker?** Set the house limit to 0, and a crash (a heave of 20000 for 4 frames) half a second later is still felt as 4500, and a second later as 3555. In full it's 4923.
5. **Is the way back to level gentle enough at the rider's head?** Its limit is on the pistons, and a tilt magnifies it. In rough films, a switch-off was felt as a sway of up to 3967, and an evacuation as a surge of up to 3670.
6. **Should anything limit how hard a crash or a cut is felt?** Only the top speed does. One frame with a surge of 100000, which is a cut that changes the camera's speed by 4 m/s, is felt as 16391, or 1.7 g.
7. **Are the bumps on slow pistons acceptable at high frame rates?** At 40 mm/s and 120 frames a second, the end of a fade-in added 2456 to a piston's acceleration. NOTES.md names that bump, but a reduced movement that has fallen behind ends with one too. At 30 mm/s and 240 frames a second, show a heave of 10000 for 180 frames and 20000 for 300. Frames 476 to 479 are felt as 0, 3758, 641 and 203, though the film is steady there.

### What was tried
All of it was through a caller outside the project, and nothing else went wrong.
- 2000 random showings on tunings and rigs of every size whose glide takes up to 12 seconds, at 1 to 120 frames a second, with drops, rests, switches, settings and evacuations. Every seat settled at exactly its share, in at most 2.4 times a switch-on's time. Every evacuation was on time and no later than a switch-off, and repeating it changed nothing.
- 720 rough films beside their plain showings, each with a drop, a stall, a pause, a late start, a fade-in, a switch-on during an evacuation and a change of strength. None added over 2400 to a piston's acceleration.
- Rumbles and noise with regular and random drops and stalls, and a strength that's changed on every frame.
- The other gaps that NOTES.md names. A seat that stalls near the end of its travel did miss a shove, but only at 120 frames a second, for 3 frames. The false cue, and the shoves below 4 frames a second, are as described. No lift held the tilt back, even at 10 mm/s.
