# Reviews

## 2027-01-09, at 355fd3f
Two small bugs. Both were seen with the small caller, built as README.md says.

### Bugs
**1. A long line along the window's left or right edge can be dropped.**
- Input: a LINE from (0, 0) to (-0.0001, 1000), with `--window 0,0,100,100`.
- Right answer: one trimmed line, from (0, 0) to about (0, 100). Beside the window it's never more
  than 0.00001 from the edge. NOTES.md says that what's within half a millionth of the longer side,
  here 0.00005, is on the edge, and that a line along the edge is kept.
- The program writes no shape, and says `0 whole, 0 trimmed, 1 outside`. It does keep the same line
  if that stops at (-0.00001, 100), and its mirror image along the bottom edge, from (0, 0) to
  (1000, -0.0001). A polyline loses such an edge too, and is only counted as trimmed.
- A student can meet this by lining a site up with a street. A LINE from (0, 0) to (294, 21) is
  dropped by `--window 0,0,100,100,-85.9144`, and its first third, to (98, 7), is kept. Of 250
  random streets that were on the edge by that rule, with the angle given to four decimals, 105 were
  dropped along the left edge and none along the bottom.
- The ticket for the window only said that such a line *may* be taken as on the edge. It's NOTES.md
  that promises it.

**2. A layer with a blank name changes the color of layer 0.**
- Input: a layer table with `0` in color 3, and then a LAYER whose name (group 2) is an empty line,
  in color 1. The model has one LINE on layer `0`, with no color of its own.
- Right answer: the line in color 3, by rule 2 in NOTES.md, or a refusal for a damaged layer.
  Nothing in README.md or NOTES.md makes a blank name mean layer 0.
- The program writes the line in color 1, with no warning.

### For the owner to decide
README.md or NOTES.md allows each of these. I tried them, and they could spoil a model.
1. **The caller's unit can be ignored without a word.** Take a plan that's drawn in meters, from a
   template that states millimeters. With `--unit m --scale 500`, a line of 100 comes out 0.2 mm
   long, and not 200. The same happens to a drawing that states no unit, if another in the call
   states millimeters. The small caller prints no unit. Should it say when it overrules `--unit`?
2. **Hidden shapes are cut.** A block that's placed on a frozen layer, which isn't chosen, still has
   its shapes on chosen layers written, and the report doesn't say so. A clipped block is written
   whole, though the report does count the clip.
3. **Of two files joined end to end, the second is lost.** Its shapes are neither written nor
   counted, and nothing is refused.
4. **Some lines are cut twice.** With a tolerance, an upright circle runs out and back along one
   line. So does a stretched ring of two half circles, if it's smaller than the tolerance. A grid
   with no spacing stacks its copies, and so does giving one drawing twice.
5. **Curves that aren't wanted can refuse the call.** With 90,000 stretched trees of radius 4 on a
   layer that isn't chosen, `--tolerance 0.01` is refused as too many pieces. The message doesn't
   mention the tolerance.
6. **A line that has lost its group 0 can vanish.** After a TEXT, it's read as part of that, and the
   report only says `left out: 1 TEXT`.
7. **No file from a CAD program has been read, and no plan opened in one or cut.** This review had
   none either. Layer names with `|` or `:` are written as they are, which a CAD program may refuse.

### What else I tried, and found nothing wrong with
- 25,000 random shapes against a separate model in Python, with four windows each. They had up to
  three nested blocks that were turned, mirrored, stretched or tilted, and tolerances, scales and
  survey coordinates. Whole-number coordinates made many of them touch an edge or a corner.
- Slivers and full turns of arcs, bulges from 1e-310 to 1e16, and tolerances from 5e-324 to 1e300.
- Odd names and ways to write numbers, line endings, the example cut short at every byte, and a plan
  fed back in.
- Blocks 200,000 deep or in a circle that long, 200,000 layers or kinds, 2,000 drawings, a polyline
  that crosses the window a million times, and blocks that double 60 times. None took 2 seconds.
- Eight C++ threads calling at once, with good calls among refused ones.
