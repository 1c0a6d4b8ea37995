# Notes

## Open questions
None.

## Rules that must always hold
1. No piston goes past the end of its travel.
2. No piston moves faster than its top speed.
3. A movement that's too big is reduced on all three pistons together, so it keeps its shape. That never changes the tilt.
4. The seats play the frame that's on the screen: never early, never late, and never past the film's last.
5. A seat that's switched off returns smoothly to level and stays there, whatever the film does and whatever the seat was doing, even closing a gap.
6. Sudden motion is felt at once, a lasting force becomes a slow tilt, and then the seat creeps back to center unnoticed.
7. A frame takes the same small amount of work for each seat, however long the film is.
8. A drop or a stall adds no jolt of its own, and delays no sudden motion, apart from the nudges that rule 13 needs. Once the drops and stalls stop, a seat that's left on comes exactly back in step, whatever the film does. That takes at most 10 seconds, or 3⅓ times a switch-on's time on a slower rig.
9. On every rig, a seat that's left on settles at exactly its share of the full ride, on the same frame, whatever other seats are set to. Its share is the lower of its own strength and the house limit.
10. No change of strength or of the house limit jolts a rider, however often it's made. Rules 1, 2, 5 and 7 hold at every strength, and during every change.
11. An evacuated seat is exactly level no later than if it had only been switched off, and stays level until it's switched on. Rules 1, 2, 5 and 7 hold during an evacuation.
12. A force over 100,000 mm/s² moves the seats exactly as it does when it's scaled down to that.
13. No pattern of drops or stalls turns a vibration into a lasting tilt or lift. While they keep coming, it may be felt more weakly, and the seat may be nudged back toward the film.

## Other rules
The figures are for the default rig and tuning at 24 frames a second.
- The default rig's measurements stay as they are, with one piston in front and two behind.
- A forward or sideways shove is a small, quick lean, and the slow tilt then goes the other way. Between the two, the rider feels up to half of the force the wrong way: for 0.4 s at 1 m/s², and 1.3 s at 1 g.
- The finale plays in full, and the seats return to level afterward.
- A lasting force is imitated only up to the greatest tilt, which by default feels like 0.12 g. A lasting lift or drop can't be imitated, and fades away.
- An oversized movement reduces the shoves and lifts, from up to half a second before it. They get only what the tilt leaves, so a crash in a tilted seat is weaker.
- Afterward they return to full size slowly, which can take several seconds.
- On slow pistons, a reduced movement can fall behind. If it leaves a piston so near the end that the tilt's own step isn't safe, the travel comes first, and the tilt is held back too.
- A seat that's following the film always stays far enough from the end of travel that it could still brake. So a quick movement may be reduced even though it's within the travel and the top speed.
- The film doesn't use the last half millimeter of the travel.
- A seat that's switched off while it's moving brakes for a fifth of a second, so it may go a little farther from level first.
- If the film resumes or the seat is switched on while it's braking close to the end of travel, it waits up to that fifth of a second before it rejoins the film. That goes for a stall too, since it would otherwise have to stop almost dead.
- Pistons that are too slow for a 3-second glide get a longer one. After a fade-in they may arrive a little late, with a bump.
- An evacuated seat brakes just as one that's switched off does, and only its glide is shorter. So it may accelerate harder: up to about 2 m/s², where a switch-off stays under 1.6.
- An evacuation that's undone by a switch-on before the next frame does nothing to that seat. Switching an evacuated seat off changes nothing.
- A seat that's switched on partway through an evacuation keeps its quick glide until it rejoins the film, as in a pause. Until then, a switch-off or another evacuation doesn't alter that glide.
- After a drop or a stall, a seat loses its difference in speed from the film in a fifth of a second, as when it's switched off. Each further drop or stall starts the gap's time again.
- A seat is nudged when a further drop or stall, or a limit, widens its gap by over a millimeter, or a sixtieth of a shorter travel. A jump in the film's own tilt doesn't count, and always closes slowly.
- A nudge is in proportion to how hard the film has been in about the last half second, so a calm film gets next to none. It may cancel the film's acceleration, or add up to 1 m/s² to it. The speed that it gives a seat is braked away in a fifth of a second.
- A rest moves a seat toward level. So if stalls keep coming in a calm film, part of its tilt is lost until they stop.
- The gain makes room for the film, but not for a gap on top of it. A seat that meets a limit while it's closing one brakes its sudden motion, and the gap may last longer. `gain_percent` doesn't show that.
- If a gap is still open after twice a switch-on's time, each piston closes what's left of its own as soon as its limits allow, accelerating by up to 1 m/s² more than the film does. So the three may not finish together.
- After a drop or a stall, a fade-in goes on from where it was.
- Only the settings that stand when a frame's time passes count, so one that's undone before then does nothing.
- A change that's reversed midway slows down before it turns back, so the strength first goes a little farther the old way.
- A change of strength starts a gap's time again, as a drop does. If a limit holds the seat back during a change, what it loses becomes a gap.
- A seat that's off for any frame of a stall fades in afterward. Below 2 frames a second, one rest is already a pause.
- A film can't be rewound: park the seats, and start a new `Row`.
- Below 4 frames a second, the default rig's forward and sideways shoves are felt the wrong way, since their lean outweighs them.
- Felt motion is the force at the rider's head, for small angles. It leaves out the sense of turning.
- Frame rates run from 1 to 1000 a second. That range and those of the other settings are there to keep the fixed-point arithmetic within 64 bits.
