# Notes

## Open questions about the spec
There are none.

## Rules that must always hold
1. A point that I marked as measured is never moved, and the outline goes exactly through it.
2. The outline closes after exactly one turn, with no step where it meets itself.
3. The chart shows the motion that this outline really gives with this lever and its roller.
4. Any stretch that the roller is too large to follow is highlighted.
5. A timing conflict at any whole degree is reported, and none is made up.
6. What I print is the cam on the screen, at its true size.
7. My saved work is never lost or overwritten.
8. I'm never told that the timing is clear while a lever's base radius is in doubt.
9. Leaving never loses work that I did in that window, if the folder has room and permission for it, and never overwrites a file to keep it.
10. A corner is highlighted just where the roller misses the edge, or the drawn motion, by more than 0.02 mm.
11. My lever always reaches its cam: at every degree the roller rests on the edge, and the edge clears the pivot.
12. Changing a lever never moves a measured point.
13. A copy changes no point outside the stretch that it goes to, and no other cam.
14. A copy is made whole or not at all, and one undo takes it back.
15. No name can hide a timing rule or a conflict from me, at 80 by 24 or larger.
16. No mark of a measurement can be taken for the line to cut to: each is at least 0.5 mm clear of the whole outline.

## Other rules
- A radius is from 1 to 500 mm, and a roller is from 0.1 to 500 mm across. The outline runs straight between whole degrees, and on a larger cam that would stray by more than 0.02 mm.
- Points sit on whole degrees, and lengths are in thousandths of a millimeter. Anything finer is refused, since rounding it would move a measured point.
- A lever slides along a straight line through the shaft's center, unless it has both a pivot's distance and an arm, each from 1 to 2,000 mm. Giving only one is refused. The pivot's side is right if it's left blank, and is kept while the lever slides. A new cam starts with the lever on the screen.
- At zero lift the roller's center is straight above the shaft's, which places the pivot. The roller rests where it first meets the edge, as it comes in from outside. Lift is how much further its center then is from the shaft's, and swing is how far the arm has turned, negative inward.
- A swinging roller may rest on one of the outline's straight sides, and not on a corner. So a dwell can read low, by 0.001 mm on a 26 mm radius and 0.019 mm on the largest.
- A swinging lever can ride a radius if its roller could get 1 mm nearer to the shaft's center and 1 mm further from it, and its pivot is at least 1 mm further out than that radius. It must be able to ride the base radius and every point, where a lift point counts as the base radius plus its lift. A change that breaks this is refused whole, with the range that the lever would then have had. A shaft.json that breaks it is refused and left alone.
- Only the roller and the pivot have to clear the cam, since a real arm may be bent, or lie beside it.
- A lift point asks for its lift when the shaft is at its angle, and the edge is cut wherever the roller then is. The edge between two points on the edge always stays, even where the swing carries drawn motion over it.
- If the swing carries a lift point to within a degree of the surviving edge, or over its end, the motion starts or ends at that lift point. If it carries one past a whole stretch of edge or a lone point, both on the chart and on the cam, the motion runs from lift point to lift point. Either way the edge stays, and any miss is highlighted.
- A degree holds one point. Drawing there replaces a point that isn't measured. A measurement may be entered again with the same radius, as at 0° and 360°.
- Between two points on the edge, the edge is a smooth curve that doesn't overshoot them. Next to a lift point, it's the motion that's the smooth curve, and the edge is cut to give it. Two equal points make a dwell, even if one is on the edge and the other is a lift.
- Next to drawn motion, the surviving edge keeps the slope of its last two points.
- Drawn motion carries on from the surviving edge at the same speed, if it has far enough to go. If it stops or turns back there, or the edge is steeper than 60° or overhangs the roller's arc, the join is a corner.
- Where motion turns back up from a falling edge, the valley is rounded to suit the roller. That dips below the edge's last point, by at most a third of the rise to the next point, and no further than the lever can ride.
- The chart shows the lift that the outline gives. Where that isn't what was drawn, it shows both.
- The roller can't follow a stretch if it misses the edge, or the drawn motion, by more than 0.02 mm, measured square to the edge. A very violent motion is highlighted even with a small roller, where the outline's straight sides miss it by that much. Within 0.002 mm of that limit, either answer will do.
- A swinging roller also misses the corners that it jumps over, and a drawn lift that the edge keeps it from swinging in to. Only the places where it rests count.
- A degree is highlighted in both views if the roller misses the cam's corner there, or the lift that's drawn there. Highlights don't move with the swing.
- Lift is measured from the base radius, and is negative inside it. Changing the base radius, the roller or the lever recuts the drawn motion. Points on the edge keep their place on the cam, and lift points keep theirs on the chart.
- A cam's angles run clockwise from its 0° mark, so it turns counterclockwise. Measurements and printed files use those angles, and the rest of the screen uses the shaft's. A printed row's lift is that with the shaft at the row's angle plus the mounting angle.
- A lever is up when its lift is more than its own limit, which starts at 0.1 mm. Two levers must never be up together, unless she says that one is up only while the other is, or that they're independent.
- The base radius starts at 20 mm, or at that of the cam on the screen, and only she changes it. A lever is in doubt when its lowest lift at any whole degree is further from zero, either way, than its limit.
- The screen names the selected lever if it's in doubt, or else the first that is, and counts the others. Conflicts that are found still show. The list of rules won't clear a pair that has such a lever, but still says so of two sound levers that keep their rule.
- A page says that its timing can't be checked yet if another lever is in doubt, unless the two are independent. If its own lever is in doubt, it says only that. Conflicts that are found still show.
- In the list of rules and the warning of a conflict, names are cut short at their ends, as far as is needed to show the rule, or the count of pairs and the first stretch. If the selected row's names are cut, its rule is given whole below the list, which shrinks to make room.
- Measurements that are entered together are all taken or all refused. A pasted table needs one angle and one radius on each row. To correct one, take its mark off with `M`, or undo it.
- A stretch that's copied runs up from its first angle to its last, through 0° if need be, and includes both. 360° is 0°, so `0 360` is one degree, and `0 359` is the whole cam. Points are copied from the cam as it was, so the two stretches may overlap. The word `back` may be in any case.
- A copy never changes a measured point, and is refused whole if one disagrees with it. The refusal names the first that the copy comes to, by the shaft's angle. A lift point agrees if the base radius plus its lift is exactly the measured radius, with either kind of lever.
- A copy of a stretch with no points is refused. One that changes no point still turns the shaft, and leaves nothing to undo. Undoing a copy turns the shaft back too.
- A cam's name is also that of its printed files. So it has no slashes, has at most 200 bytes, and differs from the others by more than case.
- Printing replaces the files that were printed under that name before. They're known by their headings, so edits further down are lost. If some other file has either name, nothing is printed.
- The page marks a measured point with a blue tick on its angle, from 1 to 3 mm outside the cam's largest radius.
- A cam with trouble can still be printed, and its page says so. The page fits A4 or US Letter if no radius is over 42 mm, and grows for a larger one.
- Changes are saved within a quarter of a second, and on leaving. Undo goes back to the start of the session.
- A shaft.json that lists two points at one angle, or two rules for one pair, is refused and left alone.
- If something else changes shaft.json, another window included, it's left alone. A window that has changed the shaft says "Not saved" within two seconds, even if its changes were all saved before. That ends if its own file is put back byte for byte.
- Once a window has saved a change, it saves again if shaft.json goes missing, within two seconds or on leaving. A window that only looked says nothing, and writes nothing.
- A shaft that still can't be saved on leaving is printed to the terminal only if no unsaved-N.json can be written. Either way the exit code is 1, unless a signal ended the program. A signal doesn't cut the last save short.
- If the folder has any unsaved-N.json, starting names the highest-numbered one, until the first key. If the folder can't be listed, it says that instead.
