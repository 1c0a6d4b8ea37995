# Notes

## Open questions
None.

## Rules that must always hold
Rules 1, 2, 5 and 7 hold at every strength, during every change of it, and in an evacuation.

1. No piston goes past the end of its travel.
2. No piston moves faster than its top speed.
3. A movement that's too big is reduced on all three pistons together, so it keeps its shape. That never changes the tilt.
4. The seats play the frame that's on the screen: never early, never late, and never past the film's last.
5. A seat that's switched off returns smoothly to level and stays there until it's switched on, whatever the film does and whatever the seat was doing. An evacuated seat is exactly level no later than if it had only been switched off.
6. Sudden motion is felt at once, a lasting force becomes a slow tilt, and then the seat creeps back to center unnoticed.
7. A frame takes the same small amount of work for each seat, however long the film is.
8. Drops and stalls add no jolt of their own, delay no sudden motion, and never turn a vibration into a lasting tilt or lift. While they keep coming, though, the seat may be nudged back toward the film, and a vibration may be felt more weakly. Once they stop, a seat that's left on comes exactly back in step, whatever the film does. That takes at most 10 seconds, or 3⅓ glide times on a slower rig.
9. On every rig, a seat that's left on settles at exactly its share of the full ride, on the same frame, whatever other seats are set to.
10. No change of strength or of the house limit jolts a rider, however often it's made.
11. A force over 100,000 mm/s² moves the seats exactly as it does when it's scaled down to that.

## Other rules
README.md explains the terms. The figures are for the default rig and tuning at 24 frames a second.

**Playing the film**
- A forward or sideways shove is a small, quick lean, and the slow tilt then goes the other way. Between the two, the rider feels up to half of the force the wrong way: for 0.4 s at 1 m/s², and 1.3 s at 1 g.
- Below 4 frames a second, the default rig's forward and sideways shoves are felt the wrong way, since their lean outweighs them.
- A lasting force is imitated only up to the greatest tilt, which by default feels like 0.12 g. A lasting lift or drop can't be imitated, and fades away.
- The finale plays in full, and the seats return to level afterward. A film can't be rewound: park the seats, and start a new `Row`.
- A frame's time never drifts, even at a rate such as 24000/1001.
- Felt motion is the force at the rider's head, for small angles. It leaves out the sense of turning.
- Frame rates run from 1 to 1000 a second. That range and those of the other settings are there to keep the fixed-point arithmetic within 64 bits.

**Oversized movements**
- The shoves and lifts get only what the tilt leaves, so a crash in a tilted seat is weaker. Their return to full size afterward can take several seconds.
- The film doesn't use the last half millimeter of the travel, and a seat keeps room to brake. So a quick movement may be reduced even though it's within the travel and the top speed.
- On slow pistons, a reduced movement can fall behind. If it leaves a piston so near the end that the tilt's own step isn't safe, the travel comes first, and the tilt is held back too.

**Switching and evacuating**
- A seat that's switched off or evacuated while it's moving brakes for a fifth of a second, so it may go a little farther from level first.
- If the film resumes or the seat is switched on while it's braking close to the end of travel, it waits up to that fifth of a second before it rejoins the film. That goes for a stall too, since it would otherwise have to stop almost dead.
- An evacuation can come at any time, and every seat reads as off at once. It also shortens a glide to level that's under way, and the film can go on being shown.
- An evacuation that's undone by a switch-on before the next frame does nothing to that seat. Switching an evacuated seat off changes nothing.
- A seat that's switched on partway through an evacuation keeps its quick glide until it rejoins the film, as in a pause. Until then, a switch-off or another evacuation doesn't alter that glide.

**Drops and stalls**
- After a drop or a stall, a seat carries on from where it is, and loses its difference in speed from the film in a fifth of a second. A fade-in goes on from where it was.
- Each further drop or stall starts the gap's time again, and so does a change of strength.
- A seat is nudged when a further drop or stall, or a limit, widens its gap by over a millimeter, or a sixtieth of a shorter travel. The film's own tilt still plays. A jump in it doesn't count, and always closes slowly.
- A nudge is in proportion to how hard the film has been in about the last half second, so a calm film gets next to none. It may cancel the film's acceleration, or add up to 1 m/s² to it. The speed that it gives a seat is braked away in a fifth of a second.
- The gain makes room for the film, but not for a gap on top of it. A seat that meets a limit while it's closing one brakes its sudden motion, and the gap may last longer. `gain_percent` doesn't show that.
- If a gap is still open after twice the glide time, each piston closes what's left of its own as soon as its limits allow, accelerating by up to 1 m/s² more than the film does. So the three may not finish together.
- A rest moves a seat toward level. So if stalls keep coming in a calm film, part of its tilt is lost until they stop.
- A seat that's off for any frame of a stall fades in afterward. Below 2 frames a second, one rest is already a pause.

**Strength**
- A share applies after the gain, so at 50 a crash is half as hard. At 0 a seat is level, but still on. The intended motion stays the film's, and the gain the row's.
- The house limit doesn't alter a seat's own strength, which applies again when the limit is raised.
- A setting that's made before the first frame applies in full from the start. A seat that's off or paused fades straight in to its latest share.
- Dropped frames and stalls count toward a change's time, though they leave their usual gap to close.
- Only the settings that stand when a frame's time passes count, so one that's undone before then does nothing.
- A change that's reversed midway slows down before it turns back, so the strength first goes a little farther the old way.
- If a limit holds the seat back during a change, what it loses becomes a gap.
