# Notes

## Open questions about the spec
There are none.

## Rules that must always hold
1. A point that I marked as measured is never moved, not even by changing its lever, and the outline goes exactly through it.
2. The outline closes after exactly one turn, with no step where it meets itself.
3. The chart shows the motion that this outline really gives with this lever and its roller.
4. A stretch is highlighted just where the roller can't follow it: where it misses the edge, or the drawn motion, by more than 0.02 mm.
5. My lever always reaches its cam: at every degree the roller rests on the edge, and the edge clears the pivot.
6. A timing conflict at any whole degree is reported, and none is made up. No name can hide a conflict or a timing rule from me, at 80 by 24 or larger.
7. I'm never told that the timing is clear while a lever's base radius is in doubt.
8. A copy is made whole or not at all, and one undo takes it back. It changes no point outside the stretch that it goes to, and no other cam.
9. What I print is the cam on the screen, at its true size. Each mark of a measurement is at least 0.5 mm clear of the whole outline, so that it can't be taken for the line to cut to.
10. My saved work is never lost or overwritten. Leaving keeps the work that I did in that window too, if the folder has room and permission for it, and overwrites no file to do so.

## Other rules

### Points
- A degree holds one point. Drawing there replaces a point that isn't measured. A measurement may be entered again with the same radius, as at 0° and 360°.
- A pasted table of measurements needs one angle and one radius on each row. To correct a measurement, take its mark off with `M`, or undo it. Undo goes back to the start of the session.
- A cam's angles run clockwise from its 0° mark. Measurements and printed files use those angles, and the rest of the screen uses the shaft's. A printed row's lift is that with the shaft at the row's angle plus the mounting angle.
- A copied stretch runs up from its first angle to its last and includes both. The word `back` may be in any case. A refusal names the first measured point that disagrees, in the copy's order and by the shaft's angle. A copy that's made turns the shaft to where its start goes, even if it changes no point. Undoing a copy turns the shaft back.

### The curve between points
- The outline runs straight between whole degrees. That's why a radius stops at 500 mm: on a larger cam it would stray by more than 0.02 mm.
- Between two points on the edge, the edge is a smooth curve that doesn't overshoot them. Next to a lift point, it's the motion that's the smooth curve, and the edge is cut to give it. Two equal points make a dwell, even if one is on the edge and the other is a lift.
- Next to drawn motion, the surviving edge keeps the slope of its last two points. The motion carries on from it at the same speed, if it has far enough to go. If it stops or turns back there, or the edge is steeper than 60° or overhangs the roller's arc, the join is a corner.
- Where motion turns back up from a falling edge, the valley is rounded to suit the roller. It dips by at most a third of the rise to the next point, and no further than the lever can ride.
- Lift is measured from the base radius, and is negative inside it. Changing the base radius, the roller or the lever recuts the drawn motion. Points on the edge keep their place on the cam, and lift points keep theirs on the chart.

### Highlights
- A degree is highlighted if the roller misses the cam's corner there, or the lift that's drawn there, and then the chart shows the drawn lift too. A miss is measured square to the edge, and within 0.002 mm of the limit either answer will do.
- A very violent motion is highlighted even with a small roller, where the outline's straight sides miss it.
- A swinging roller also misses the corners that it jumps over, and a drawn lift that the edge keeps it from swinging in to. Only the places where it rests count.

### Levers
- A lever that slides does so along a straight line through the shaft's center. A pivot's distance without an arm is refused, and so is the reverse. The pivot's side is right if it's left blank, and is kept while the lever slides.
- A new cam starts with the base radius, the roller and the lever of the cam on the screen. Only she changes a base radius.
- The roller rests where it first meets the edge, as it comes in from outside. Swing is how far the arm has then turned from zero lift, negative inward.
- A swinging roller may rest on one of the outline's straight sides, and not on a corner. So a dwell can read low, by 0.001 mm on a 26 mm radius and 0.019 mm on the largest.
- A swinging lever can ride a radius if its roller could get 1 mm nearer to the shaft's center and 1 mm further from it, and its pivot is at least 1 mm further out than that radius. For a lift point, that radius is the base radius plus its lift. A refusal gives the range that the lever would have had after the change.
- The edge between two points on the edge always stays, even where the swing carries drawn motion over it, and any miss is highlighted. If the swing carries a lift point to within a degree of that edge, or over its end, the motion starts or ends at that lift point. If it carries one past a whole stretch of edge or a lone point, both on the chart and on the cam, the motion runs from lift point to lift point.

### Timing
- A lever's limit, above which it's up, starts at 0.1 mm. Two levers must never be up together, unless she says that one is up only while the other is, or that they're independent.
- Of the levers in doubt, the screen names the selected one, or else the first, and counts the others. The list of rules clears a pair only if neither lever is in doubt. A page gives its own lever's doubt, or else says that its timing can't be checked yet if a lever that isn't independent of it is in doubt.
- In the list of rules and the warning of a conflict, names are cut short at their ends, as far as is needed to show the rule, or the count of pairs and the first stretch. If the selected row's names are cut, its rule is given whole below the list, which shrinks to make room.

### Printing
- Printed files are known by their headings. If some other file has the name of the page or of the table, neither is printed.
- A measured point's tick is on its angle, from 1 to 3 mm outside the cam's largest radius.
- A cam with trouble can still be printed, and its page says so.

### Saving
- A shaft.json is refused and left alone if it lists two points at one angle or two rules for one pair, or has a lever that can't ride its cam.
- A change is saved within a quarter of a second, and on leaving. From then on, the window notices within two seconds, or on leaving, what becomes of shaft.json. It saves a missing file again. If something else has changed the file, another window included, it says "Not saved" until its own file is put back byte for byte. A window that only looked says nothing, and writes nothing.
- If the shaft can't be saved on leaving, the exit code is 1, unless a signal ended the program. A signal doesn't cut the last save short. If the next start can't list the folder to look for an unsaved-N.json, it says so.
