# Reviews

## 2027-01-09, at 355fd3f
Two small bugs. Both were seen with the small caller, built as README.md says.

### Bugs
**1. A long line along the window's left or right edge can be dropped.**
- Input: a LINE from (0, 0) to (-0.0001, 1000), with `--window 0,0,100,100`.
- Right answer: one trimmed line, from (0, 0) to about (0, 100). Beside the window it's never more
  than 0.00001 from the edge. NOTES.md says that what's within half a millionth of the longer side,
  here 0.00005, is on the edge, and that a line along the edge is kept.
- The program writes no shape, and says `0 whole, 0 trimmed, 1 outside`. It does keep the same line
  if that stops at (-0.00001, 100), and its mirror image along the bottom edge, from (0, 0) to
  (1000, -0.0001). A polyline loses such an edge too, and is only counted as trimmed.
- A student can meet this by lining a site up with a street. A LINE from (0, 0) to (294, 21) is
  dropped by `--window 0,0,100,100,-85.9144`, and its first third, to (98, 7), is kept. Of 250
  random streets that were on the edge by that rule, with the angle given to four decimals, 105 were
  dropped along the left edge and none along the bottom.
- The ticket for the window only said that such a line *may* be taken as on the edge. It's NOTES.md
  that promises it.

**2. A layer with a blank name changes the color of layer 0.**
- Input: a layer table with `0` in color 3, and then a LAYER whose name (group 2) is an empty line,
  in color 1. The model has one LINE on layer `0`, with no color of its own.
- Right answer: the line in color 3, by rule 2 in NOTES.md, or a refusal for a damaged layer.
  Nothing in README.md or NOTES.md makes a blank name mean layer 0.
- The program writes the line in color 1, with no warning.

### For the owner to decide
README.md or NOTES.md allows each of these. I tried them, and they could spoil a model.
1. **The caller's unit can be ignored without a word.** Take a plan that's drawn in meters, from a
   template that states millimeters. With `--unit m --scale 500`, a line of 100 comes out 0.2 mm
   long, and not 200. The same happens to a drawing that states no unit, if another in the call
   states millimeters. The small caller prints no unit. Should it say when it overrules `--unit`?
2. **Hidden shapes are cut.** A block that's placed on a frozen layer, which isn't chosen, still has
   its shapes on chosen layers written, and the report doesn't say so. A clipped block is written
   whole, though the report does count the clip.
3. **Of two files joined end to end, the second is lost.** Its shapes are neither written nor
   counted, and nothing is refused.
4. **Some lines are cut twice.** With a tolerance, an upright circle runs out and back along one
   line. So does a stretched ring of two half circles, if it's smaller than the tolerance. A grid
   with no spacing stacks its copies, and so does giving one drawing twice.
5. **Curves that aren't wanted can refuse the call.** With 90,000 stretched trees of radius 4 on a
   layer that isn't chosen, `--tolerance 0.01` is refused as too many pieces. The message doesn't
   mention the tolerance.
6. **A line that has lost its group 0 can vanish.** After a TEXT, it's read as part of that, and the
   report only says `left out: 1 TEXT`.
7. **No file from a CAD program has been read, and no plan opened in one or cut.** This review had
   none either. Layer names with `|` or `:` are written as they are, which a CAD program may refuse.

### What else I tried, and found nothing wrong with
- 25,000 random shapes against a separate model in Python, with four windows each. They had up to
  three nested blocks that were turned, mirrored, stretched or tilted, and tolerances, scales and
  survey coordinates. Whole-number coordinates made many of them touch an edge or a corner.
- Slivers and full turns of arcs, bulges from 1e-310 to 1e16, and tolerances from 5e-324 to 1e300.
- Odd names and ways to write numbers, line endings, the example cut short at every byte, and a plan
  fed back in.
- Blocks 200,000 deep or in a circle that long, 200,000 layers or kinds, 2,000 drawings, a polyline
  that crosses the window a million times, and blocks that double 60 times. None took 2 seconds.
- Eight C++ threads calling at once, with good calls among refused ones.

## 2027-01-09, second review, at b918313
Four small bugs, all seen with the small caller. The two above are still open, as no code has
changed. None of the four is in what's proved.

### Bugs
**3. An arc that ends a hair before it starts is taken as a point, and not as a whole turn.**
- Input: an ARC of radius 5, from 0 to -1.4e-14 degrees. A script gets that end if it works out the
  angle of a full circle's last point, as `degrees(atan2(sin(2 * pi), cos(2 * pi)))`.
- Right answer: a circle. The angles aren't equal, so the arc runs counterclockwise all the way
  round, and NOTES.md says that's written as a circle. The program does write one if the end is
  -1e-13, which is further from a whole turn.
- The program writes an arc from 0 to 0, which has no length, and says `written: 1`.
- An ARC of radius 4 from 30 to 29.99999999999999 goes wrong in three more ways. With one 9 fewer,
  each comes out right.
  - About (0, 5), with `--window 0,0,10,10`, its right half should be left. It's counted as whole,
    and written with the same two angles, so half of it lies outside the window (rule 7).
  - About (10, 5), its left half should be left. It's counted as outside.
  - In a block with an x scale of 2, and with `--tolerance 0.01`, it should be a closed ellipse. It
    becomes a polyline of one point, given twice.

**4. Along any side of the window, an edge can be dropped whole if its far end drifts out.** This
is like bug 1, but happens along the bottom too, which that review found to be right.
- Input A: an LWPOLYLINE from (0, 0.00004) to (100, -0.0001), with a bulge of 1e-16, which is only
  rounding noise. The window is `0,0,100,100`.
- Right answer: at least the part up to (28.57, 0), which is strictly inside (rule 7). With a bulge
  of 0 the program writes just that.
- Input B: a LINE from (0, 0) to (100, -0.00006), with the same window.
- Right answer: a trimmed line about 83 long, since that much of it is within the 0.00005 that
  NOTES.md calls on the edge. Its first 80 are kept whole when they're a line of their own.
- For both, the program writes no shape, and says `0 whole, 0 trimmed, 1 outside`.
- A student can meet B by lining a site's bottom edge up with a street that's as long as the window
  is wide. With the angle given to four decimals, 93 of 400 random streets were dropped.

**5. A polyline with only straight edges can be left out as having stretched curves.**
- Input: a block with the closed polyline (0, 0), (4, 0), (4, 0), (4, 3), (0, 3), with a bulge of
  0.4142 on the edge of no length. That's a corner rounded with a radius of 0. It's placed with an x
  scale of 2, and there's no tolerance.
- Right answer: the rectangle of 8 by 3. NOTES.md says that straight shapes can be stretched freely.
- The program writes no shape, and says `left out: 1 LWPOLYLINE (its curves are stretched or
  tilted)`. So the user is told, and a tolerance brings it back.

**6. A layer is said not to exist if its only shapes are invisible or on a print sheet.**
- Input: one LINE on layer `A`, which the layer table doesn't define, with group 60 set to 1. Choose
  it with `--layer A`.
- Right answer: an empty plan, with the line counted as invisible. NOTES.md says that a drawing has
  a layer if it puts a supported shape on it.
- The program refuses the call with `no drawing has a layer named A`. Likewise, with group 67 in
  place of 60, it accepts `--frame A`, which it should refuse. No shape is lost, so it may be the
  sentence in NOTES.md that should change.

### For the owner to decide
README.md or NOTES.md allows each of these, or could be read to. They follow on from the seven above.

8. **Some Chinese layer names are misread instead of refused.** In a drawing whose header says
   `AC1015` and `ANSI_936`, the layers 墙 (wall), 路 (road), 水 (water) and 楼 (building) come out as
   `ǽ`, `·`, `ˮ` and `¥`, since their bytes happen to be valid UTF-8. If it's combined with a newer
   drawing that has 墙, `--layer 墙` cuts only the newer one's walls, and says `not chosen: 1 on layer
   ǽ`. The older escape `\M+5C7BD` isn't decoded or refused either.
9. **Widths are dropped without a word.** A wide polyline is cut along its middle. So a filled dot
   of radius 2, drawn as a ring of width 2, comes out with radius 1. The report counts RGB colors and
   clips that weren't kept. Should it count widths too?
10. **A second header rescales the whole file.** Join a drawing in meters to one in millimeters, and
    take out the first EOF record, as someone might to get round gap 3. All of it is read as
    millimeters. At 1:500, the first one's line of 100 m comes out 0.2 mm long, with no warning.
11. **An arc that goes slightly more than all the way round becomes a speck.** That happens from 0
    to 360.00001, which is 2π in single precision, and from 57.2958 to 417.296, which is a whole turn
    printed to six digits. The report says `written: 1`. A CAD program may well show a speck too, but
    NOTES.md says that an arc that goes all the way round is a circle.
12. **A nearly round arc can be further out of place than the tolerance.** An arc of radius 20,000
    about (0, -20000), in a block with a y scale of 1.0000009, counts as round. Its top should be at
    (0, 0), and is written 0.018 below that, even with `--tolerance 0.001`.
13. **A site's boundary is cut twice** if it runs along the window's edge and there's a frame.
14. **Escapes can make a layer's name very long.** A Russian name of 49 characters is written as a
    line of 313, and the format's limit for a name is 255. A cutting program may refuse the plan.
15. **A chosen name that isn't UTF-8 gets a message that nobody can act on.** With `--layer Bäume`
    in Windows-1252, it's `Where at the boundary: the host's value isn't of its type`.

### What else I tried, and found nothing wrong with
- 100,000 random circles, arcs and curved polylines whose points were on a window's edges and
  corners, or off them by 1e-16 to 1e-3, often by just about the distance that counts as on the edge.
  I compared the length that was cut with a separate model's, to within about 1%, and checked that
  nothing lay outside.
- The C++ side as a long-running host would use it: 30,000 rounds of good and refused calls with no
  growth in memory, 6,000 short-lived threads with 64 KB stacks, other rounding modes, floating-point
  traps, and the address and undefined-behavior sanitizers. Also no drawings, an empty one, names
  with a zero byte, a limit of exactly the plan's size, and a tolerance that exhausts memory.
- A stretched polyline of 100,000 curves cut by a window, 400,000 blocks side by side, names of over
  a megabyte, a number of four million digits, 400,000 nested lists, 30,000 chosen layers, and 5,000
  small drawings after a large one. Those that I timed took under 2 seconds.
- Bulges that aren't finite numbers, extended data, attributes with no SEQEND, bytes that look like
  spaces at the end of a name, and the site in README.md.
