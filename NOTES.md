# Notes

## Open questions
The figures are for the default rig and tuning at 24 frames a second, unless they say otherwise.
- **Should catching up after dropped frames be gentle?** The spec ties the seats to the frame count, so they catch up as soon as they can. A piston may go from rest to top speed in one frame, and stop as suddenly. In a slow tilt, 5 dropped frames feel like a bump of 4.8 m/s² that isn't in the film, or 21 m/s² at 120 frames a second. The alternative is a limit on acceleration, which leaves the seats behind for longer.
- **Should an oversized movement reduce the tilt too?** The whole pose is reduced, starting up to half a second early. So a rider in a steady 1 m/s² pull feels a false surge of 1 to 2 m/s², and a turn of 10 to 16 degrees a second, before the crash is on the screen. The alternative is to keep the tilt, and give the crash only the travel that's left.
- **Should a stall of a frame or two count as a pause?** Even one call of `rest` makes the seats glide back in over 3 seconds. A bump is played at 9% half a second later, and at 28% after a second. The alternative is to hold the seats briefly, and then carry on at full size.
- **What are the real seat's measurements?** The spec gives none. The defaults in `Rig` are a guess at a typical seat, with one piston in front and two behind.
- **How should three upright pistons shove a rider forward or sideways?** They can't slide the seat, so a shove is a small, quick lean that carries the rider's head that way. The slow tilt then goes the other way. Between the two, the rider feels up to half of the force the wrong way: for 0.4 s at 1 m/s², and 1.3 s at 1 g. The shove's lean also adds to the tilt, so after 1 g the seat leans 185 mrad and creeps back at 4 degrees a second, which may be noticed. A smaller `shove_ms` makes that lean smaller, and the shove with it.
- **Should the seats be level on the film's last frame?** That would fade out the finale, so they play it in full, and return to level afterward.

## Rules that must always hold
1. No piston goes past the end of its travel.
2. No piston moves faster than its top speed.
3. A movement that's too big is reduced on all three pistons together, so it keeps its shape.
4. The seats play the frame that's on the screen: never early, never late, and never past the film's last.
5. A seat that's switched off returns smoothly to level and stays there, whatever the film does and whatever the seat was doing, even catching up after dropped frames.
6. Sudden motion is felt at once, a lasting force becomes a slow tilt, and then the seat creeps back to center unnoticed.
7. A frame takes the same small amount of work for each seat, however long the film is.

## Other rules
- A lasting force is imitated only up to the greatest tilt, which by default feels like 0.12 g. A lasting lift or drop can't be imitated, and fades away.
- An oversized movement reduces the whole pose, tilt included, from up to half a second before it. A seat that's already tilted may then turn faster than the tuning's tilt rate.
- Afterward the motion returns to full size slowly, which can take several seconds.
- A seat that's following the film always stays far enough from the end of travel that it could still brake. So a quick movement may be reduced even though it's within the travel and the top speed.
- The film doesn't use the last half millimeter of the travel.
- A seat that's switched off while it's moving brakes for a fifth of a second, so it may go a little farther from level first.
- If the film resumes or the seat is switched on while it's braking close to the end of travel, it waits up to that fifth of a second before it glides back in.
- Pistons that are too slow for a 3-second glide get a longer one. On the way back into the film they may still need their top speed, and then arrive a little late, with a bump like that after dropped frames.
- After dropped frames, the seats catch up as fast as their pistons allow, but slow down near the end of travel. A film can't be rewound: park the seats, and start a new `Row`.
- A cut between shots isn't detected. If the track has its jump as an acceleration, it's played as a crash.
- Below 4 frames a second, the default rig's forward and sideways shoves are felt the wrong way, since their lean outweighs them.
- Felt motion is the force at the rider's head, for small angles. It leaves out the sense of turning.
- Frame rates run from 1 to 1000 a second. That range and those of the other settings are there to keep the fixed-point arithmetic within 64 bits.
