# Notes

## Open questions
- **What are the real seat's measurements?** The spec gives none. The defaults in `Rig` are a guess at a typical seat, with one piston in front and two behind.
- **How should three upright pistons shove a rider forward or sideways?** They can't slide the seat, so a shove is a small, quick lean that carries the rider's head that way. The slow tilt then goes the other way. The felt motion includes the brief false cue between the two.
- **Should the seats be level on the film's last frame?** That would fade out the finale, so they play it in full, and return to level afterward.

## Rules that must always hold
1. No piston goes past the end of its travel.
2. No piston moves faster than its top speed.
3. A movement that's too big is reduced on all three pistons together, so it keeps its shape.
4. The seats play the frame that's on the screen: never early, never late, and never past the film's last.
5. A seat that's switched off returns smoothly to level and stays there, whatever the film does.
6. Sudden motion is felt at once, a lasting force becomes a slow tilt, and then the seat creeps back to center unnoticed.
7. A frame takes the same small amount of work for each seat, however long the film is.
