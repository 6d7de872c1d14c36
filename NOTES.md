# Notes

## Open questions about the spec
- **Should starting mention an unsaved-N.json?** A closed window can't show the parting message, so she learns of that file only from README.md or by looking in the folder. The next start could name it, but would go on doing so until she moved it.

## Rules that must always hold
1. A point that I marked as measured is never moved, and the outline goes exactly through it.
2. The outline closes after exactly one turn, with no step where it meets itself.
3. The chart shows the motion that this outline really gives with this roller.
4. Any stretch that the roller is too large to follow is highlighted.
5. A timing conflict at any whole degree is reported, and none is made up.
6. What I print is the cam on the screen, at its true size.
7. My saved work is never lost or overwritten.
8. I'm never told that the timing is clear while a lever's base radius is in doubt.
9. Leaving never loses work that the folder has room and permission for, and never overwrites a file to keep it.
10. A corner is highlighted just where the roller misses the edge, or the drawn motion, by more than 0.02 mm.

## Other rules
- A radius is from 1 to 500 mm, and a roller is from 0.1 to 500 mm across. The outline runs straight between whole degrees, and on a larger cam that would stray by more than 0.02 mm.
- Points sit on whole degrees, and lengths are in thousandths of a millimeter. Anything finer is refused, since rounding it would move a measured point.
- The roller moves along a straight line through the shaft's center, and lift is measured at the roller.
- A degree holds one point. Drawing there replaces a point that isn't measured. A measurement may be entered again with the same radius, as at 0° and 360°.
- Between two points on the edge, the edge is a smooth curve that doesn't overshoot them. Next to a lift point, it's the motion that's the smooth curve, and the edge is cut to give it. Two equal points make a dwell, even if one is on the edge and the other is a lift.
- Next to drawn motion, the surviving edge keeps the slope of its last two points.
- Drawn motion carries on from the surviving edge at the same speed, if it has far enough to go. If it stops or turns back there, or the edge is steeper than 60°, the join is a corner.
- Where motion turns back up from a falling edge, the valley is rounded to suit the roller. That dips below the edge's last point, by at most a third of the rise to the next point.
- The chart shows the lift that the outline gives. Where that isn't what was drawn, it shows both.
- The roller can't follow a stretch if it misses the edge, or the drawn motion, by more than 0.02 mm, measured square to the edge. A very violent motion is highlighted even with a small roller, where the outline's straight sides miss it by that much. Within 0.002 mm of that limit, either answer will do.
- Lift is measured from the base radius, and is negative inside it. Changing the base radius or the roller recuts the drawn motion, and moves no point on the edge.
- A cam's angles run clockwise from its 0° mark, so it turns counterclockwise. Measurements and printed files use those angles, and the rest of the screen uses the shaft's.
- A lever is up when its lift is more than its own limit, which starts at 0.1 mm. Two levers must never be up together, unless she says that one is up only while the other is, or that they're independent.
- The base radius starts at 20 mm, or at that of the cam on the screen, and only she changes it. A lever is in doubt when its lowest lift at any whole degree is further from zero, either way, than its limit.
- The screen names the selected lever if it's in doubt, or else the first that is, and counts the others. Conflicts that are found still show. The list of rules won't clear a pair that has such a lever, but still says so of two sound levers that keep their rule.
- Measurements that are entered together are all taken or all refused. A pasted table needs one angle and one radius on each row. To correct one, take its mark off with `M`, or undo it.
- A cam's name is also that of its printed files. So it has no slashes, has at most 200 bytes, and differs from the others by more than case.
- Printing replaces the files that were printed under that name before. They're known by their headings, so edits further down are lost. If some other file has either name, nothing is printed.
- A cam with trouble can still be printed, and its page says so. The page fits A4 or US Letter if no radius is over 42 mm, and grows for a larger one.
- Changes are saved within a quarter of a second, and on leaving. Undo goes back to the start of the session.
- A shaft.json that lists two points at one angle, or two rules for one pair, is refused and left alone.
- If something else changes shaft.json, it's left alone and the screen says "Not saved".
- A shaft that still can't be saved on leaving is printed to the terminal only if no unsaved-N.json can be written. Either way the exit code is 1, unless a signal ended the program. A signal doesn't cut the last save short.
