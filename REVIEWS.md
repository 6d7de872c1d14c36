# Reviews

Both bugs below are now fixed, and so are the second review's items 1, 3 and 4 for the owner. The other items for the owner still stand.

## 2027-01-09, of 79328a7

### Bug: quitting loses the session's work, with no warning, if shaft.json was changed since the last save
- **Input.** Start on a new folder, press `m`, type `0 20 90 24` and Enter twice. Once that's saved, replace the file from outside, as with `cp example/shaft.json FOLDER/`. Change nothing more on the cam, wait, and press `q`.
- **Right answer.** The screen says "Not saved", and on leaving the shaft goes to unsaved-1.json, with exit code 1. NOTES.md says "If something else changes shaft.json, it's left alone and the screen says 'Not saved'", and rule 9 is "Leaving never loses work that the folder has room and permission for". The window holds the only copy of those measurements.
- **What it did.** It showed no warning, even three seconds and two arrow keys later. It exited with 0 and wrote no file, so both measurements were gone. Quitting was just as silent when shaft.json was deleted, which left the folder empty, and when it was cut to 50 bytes, which left a folder that won't open.

A test in main.tests has a window that only looked exit with 0, which is fair. In this case the work was done in the window that's closed.

### For the owner to decide
README.md or NOTES.md names each of these, but they could hurt.
1. **Undo after a copy that changed nothing takes back the change before it.** Measure `0 20 60 20 90 22.5 120 26 150 26`, copy `60 120 60`, and press `u`. All five measurements go. Nothing had said that the copy changed nothing. `r` brings them back, but only until the next change or quitting.
2. **`0 360` copies one degree, and doesn't say so.** With lifts of 0, 4 and 0 at 0°, 30° and 60°, copying `0 360 90` adds only the 0 at 90°. It reads like "the whole cam", which is `0 359`, and README.md doesn't mention that.
3. **A lift point in the gap can reshape the surviving edge by over a millimeter.** Measure `0 20 60 20 120 26 300 20`, and draw a lift of 6 at 180°. The radius at 100°, between two measurements, goes from 24.800 to 23.429, and nothing on the screen points that out.
4. **A rounded valley can get a correct base radius blamed.** Measure `0 26 60 26 120 20`, and draw a lift of 6 at 180°. The edge is cut to 19.871, below every point, and the screen says "Cam 1's lowest lift is -0.129. Check its base radius with e."
5. **With a swinging lever, a fall that's copied `back` can be well off the rise's motion.** README.md says that it "isn't quite" the mirror. On its own example, with a pivot 50 mm out on the right and a 35 mm arm, the lifts differ by up to 1.08 mm out of 6, at 219° against 101°.
6. **Printing again drops what was added to the table.** A line added at the end of the printed .csv was gone after the next `p`, with no warning.

### Tried, with nothing found
- **Geometry,** through the built program's printed table. On 3,200 generated cams, with both kinds of lever, the lifts and the missed corners were compared with a separate slow model. It disagreed on eight extreme cams: six were settled in the program's favor by an exact check, and two by running the model for longer. On 40,000 more, half of them at the limits, there was no panic, no slow run, and no edge above the highest point or at the pivot. The 20,000 ordinary ones also gave the mirrored outline when they were mirrored.
- **Keys.** 200 random sessions of 80 actions on the example shaft, mixing copies, settings, rules, removals, undo and redo. None failed, and undoing everything always gave the first cams back. Also README.md's mended fall, a copy onto a measured point, and windows down to 1 by 1.
- **Text.** A pasted table of 360 rows, and pastes on the main screen and into the other prompts. Names such as `..`, `shaft.json`, `a<b>&"'` and one of 200 bytes all print.
- **Files.** A shaft.json that's cut short, has an unknown field or has a fourth decimal is refused. A linked folder works, and so does a link within the folder. A shaft.json that links out of the folder is refused, with the reason.

## 2027-01-09, a second review, of 23f0726
The bug above is still open, and is worse than this one.

### Bug: with long names, a pair's timing rule can't be read, so its check can be turned off unseen
- **Input.** Name the first cam `Tens carry lever, left carriage`, and draw lifts of 0, 3 and 0 at 20°, 80° and 140°. Add `Tens carry lever, right carriage`, with the same lifts at 160°, 220° and 280°. Press `t`, and then Space three times.
- **Right answer.** The list shows that the rule has gone from "are never up together" to "are independent". It's the only place that shows a rule, and NOTES.md allows names of up to 200 bytes. These have 31 and 32.
- **What it did.** The screen was the same before and after, at 80 columns and at 200. The row read `Tens carry lever, left carriage and Tens carry lever, right carriage…`, above "These two keep their rule at every degree." But shaft.json now had `independent`. Mounting the second cam at 220° then has both levers up at 30–130°, and the screen said "There are no timing conflicts." The two rules look the same once the names have 58 characters between them.
- **The main screen's warning is cut too,** at 80 by 24. Take six cams, where only the last two conflict and the first is selected. Name those two `Counter register carry (Brunsviga 13)` and `Result register carry (Brunsviga 13)`. The warning is just the two names and `…`, and their strips are out of sight, so nothing on the screen says that there's a conflict.

### For the owner to decide
1. **Close measurements bury the printed line to cut to.** Measure a radius of 20 at every degree from 0° to 90°, and print. Each point gets a ring 1.2 mm across, in the outline's own black line, and they're 0.35 mm apart. They merge into a band, and its solid outer border is 0.6 mm outside the cam. README.md advises measuring closely near a break.
2. **Pinning or raising a point can lower the edge beside it by much more than the step.** Measure `0 20 60 20 120 26 180 26 240 20`, and go to 80°. Pressing `.`, which only pins the radius that's there, takes the radius at 95° from 23.973 to 23.250. Pressing ↑ instead raises 80° by 0.1 mm, and lowers 96° by 0.622. On generated cams, a pin moved the edge by up to 1.6 mm.
3. **A page has no warning when it's the other lever that's in doubt.** Measure `0 20 60 20 90 24 120 20`. Add a cam with `0 12 60 12 90 15 120 12`, and leave its base radius at 20. The first cam's page has no warning, though the two levers jam. It gets one once that base radius is 12. The screen does show the doubt.
4. **A lift point can't be copied onto a measured point that agrees with it.** Measure `200 20 280 20`, draw lifts of 0, 4, 4 and 0 at 20°, 50°, 70° and 100°, and copy `20 100 200`. It's refused, since "the copy would change" 200°, though both 20° and 200° have a radius of 20.000. README.md says that a copy with the same radius goes ahead. The way through is to take the marks off, and the copy then erases both measurements.

### Tried, with nothing found
All of this was on the built program, in a terminal.
- **The folder.** It was deleted, moved, restored from a copy, and swapped for a link or another shaft, each followed by a new change. Also a nested new folder, a dangling link, a limit on file size, and a folder or a pipe with a printed file's name. The work was always saved, set aside or printed. File permissions weren't tried, since this ran as root.
- **Ctrl-Z** straight after a change, and then `fg`, `kill`, leaving the shell or closing the window. The save waits while the program is stopped, but the work was kept each time.
- **Input.** Pastes with CR or CRLF, blank cells, a repeated angle, odd spaces and digits, and 36,000 rows, and ones that arrive as plain keys. Clicks and the wheel, names with markup or wide characters, and a shaft.json that's empty or doubled.
- **Panics on the screen,** which don't end the program or change its exit code. None was printed in 500 random sessions of 120 actions, with extreme cams and levers, and with resizing under the dialogs. Each shaft opened again. 10,000 nudges in one session took 20 s and 163 MB.
- **Geometry.** On 3,000 generated cams, turning all the points round the cam turned the printed table exactly. Changing a point by 0.001 mm moved no radius by more than 0.07 mm, and every lift point was met to 0.02 mm or highlighted.
