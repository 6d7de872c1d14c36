# Reviews

## 2027-01-09, of 79328a7

### Bug: quitting loses the session's work, with no warning, if shaft.json was changed since the last save
- **Input.** Start on a new folder, press `m`, type `0 20 90 24` and Enter twice. Once that's saved, replace the file from outside, as with `cp example/shaft.json FOLDER/`. Change nothing more on the cam, wait, and press `q`.
- **Right answer.** The screen says "Not saved", and on leaving the shaft goes to unsaved-1.json, with exit code 1. NOTES.md says "If something else changes shaft.json, it's left alone and the screen says 'Not saved'", and rule 9 is "Leaving never loses work that the folder has room and permission for". The window holds the only copy of those measurements.
- **What it did.** It showed no warning, even three seconds and two arrow keys later. It exited with 0 and wrote no file, so both measurements were gone. Quitting was just as silent when shaft.json was deleted, which left the folder empty, and when it was cut to 50 bytes, which left a folder that won't open.

A test in main.tests has a window that only looked exit with 0, which is fair. In this case the work was done in the window that's closed.

### For the owner to decide
README.md or NOTES.md names each of these, but they could hurt.
1. **Undo after a copy that changed nothing takes back the change before it.** Measure `0 20 60 20 90 22.5 120 26 150 26`, copy `60 120 60`, and press `u`. All five measurements go. Nothing had said that the copy changed nothing. `r` brings them back, but only until the next change or quitting.
2. **`0 360` copies one degree, and doesn't say so.** With lifts of 0, 4 and 0 at 0°, 30° and 60°, copying `0 360 90` adds only the 0 at 90°. It reads like "the whole cam", which is `0 359`, and README.md doesn't mention that.
3. **A lift point in the gap can reshape the surviving edge by over a millimeter.** Measure `0 20 60 20 120 26 300 20`, and draw a lift of 6 at 180°. The radius at 100°, between two measurements, goes from 24.800 to 23.429, and nothing on the screen points that out.
4. **A rounded valley can get a correct base radius blamed.** Measure `0 26 60 26 120 20`, and draw a lift of 6 at 180°. The edge is cut to 19.871, below every point, and the screen says "Cam 1's lowest lift is -0.129. Check its base radius with e."
5. **With a swinging lever, a fall that's copied `back` can be well off the rise's motion.** README.md says that it "isn't quite" the mirror. On its own example, with a pivot 50 mm out on the right and a 35 mm arm, the lifts differ by up to 1.08 mm out of 6, at 219° against 101°.
6. **Printing again drops what was added to the table.** A line added at the end of the printed .csv was gone after the next `p`, with no warning.

### Tried, with nothing found
- **Geometry,** through the built program's printed table. On 3,200 generated cams, with both kinds of lever, the lifts and the missed corners were compared with a separate slow model. It disagreed on eight extreme cams: six were settled in the program's favor by an exact check, and two by running the model for longer. On 40,000 more, half of them at the limits, there was no panic, no slow run, and no edge above the highest point or at the pivot. The 20,000 ordinary ones also gave the mirrored outline when they were mirrored.
- **Keys.** 200 random sessions of 80 actions on the example shaft, mixing copies, settings, rules, removals, undo and redo. None failed, and undoing everything always gave the first cams back. Also README.md's mended fall, a copy onto a measured point, and windows down to 1 by 1.
- **Text.** A pasted table of 360 rows, and pastes on the main screen and into the other prompts. Names such as `..`, `shaft.json`, `a<b>&"'` and one of 200 bytes all print.
- **Files.** A shaft.json that's cut short, has an unknown field or has a fourth decimal is refused. A linked folder works, and so does a link within the folder. A shaft.json that links out of the folder is refused, with the reason.
