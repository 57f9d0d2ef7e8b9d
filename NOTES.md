# Notes

## Open questions
None.

## Rules that must always hold
1. A shape on the default layer inside a block takes its placement's layer. Any other keeps its own.
2. Every shape comes out in the palette color that the drawing gives it.
3. Every shape lands where the drawing shows it, however its blocks were moved, turned or mirrored.
   A window and a scale move the whole plan as one.
4. Nothing goes missing silently. Each shape is written, is on a layer that wasn't chosen, is
   counted as trimmed by the window or outside it, or is counted by kind in the report.
5. Only the chosen layers get cut. The frame is the one exception.
6. Circular blocks and excessive expansion are refused. No drawing hangs or crashes the cutting
   program.
7. Everything on a chosen layer that lies inside the window or along its edge is cut, once and in
   its right place, and nothing outside it is.
8. Each layer's whole, trimmed and outside shapes add up to its count without a window.
9. At 1:N, every length on the model is the real length divided by N, whatever units the drawings
   use.
10. Short lines and the true curve that they stand for are nowhere further apart than the tolerance.
11. Only a tolerance turns a curve into short lines, and only one that would be left out without it.
12. Neither a drawing nor the caller's unit is passed over silently.

## Other rules
### Shapes
- The supported shapes are lines, arcs, circles and polylines. Any other is counted once for each
  time that its block is placed, whether or not its layer was chosen, and wherever it lies. A block
  that is never placed adds nothing to the count.
- The plan is release 12, which has no ellipses or RGB colors. It goes beyond that release in two
  ways: it has `$INSUNITS`, and it keeps layer names that are long or have spaces.
- The plan is seen from above, so heights are dropped. So are line types and widths.
- Blocks may also be scaled, and placed in a grid. A block's own shapes come before those it places.
- An arc, a circle or a curved polyline that ends up out of round by more than a millionth is
  distorted. Without a tolerance it's left out whole, and counted as that. A polyline is curved if
  any of its edges has a bulge, even an edge of no length. Other polylines and lines can be
  stretched freely.
- An arc runs counterclockwise from its start to its end, and whole turns between its angles don't
  count. So 0 to 450 is a quarter circle, and 0 to 360.00001 is a sliver. An arc goes all the way
  round, and is written as a circle, in just two cases. Either it ends less than a billionth of a
  degree before it starts, or its angles are at least 360 apart and it ends less than that after.
- Meshes, polylines with fewer than two vertices, invisible entities, entities on any print sheet
  and placements of other files are left out and counted. A placement that's left out counts as one.
- A placement's attribute counts once, even in a grid. Its definition counts for each copy.
- A clipped block is written whole. The report counts a drawing's clipping boundaries.

### Short lines
- With a tolerance, each distorted shape becomes one polyline of straight edges, with the shape's
  layer, color and place in the order. It's trimmed and counted like any other polyline.
- Its vertices lie on the true curve, seen from above. They include an arc's two ends and all of a
  polyline's own vertices, and a straight edge stays one edge.
- It runs the way the shape ran, so a mirrored arc runs clockwise. A circle or a closed polyline
  gives a closed one, and anything else an open one.
- A circle starts on its own x axis. An arc that goes all the way round is closed like a circle, but
  starts where the arc does.
- Each curve gets at most twice the edges that it would need if it were round, at its longest
  radius. A circle gets at least three, however large the tolerance is.
- A curve that's seen edge on, or scaled by 0, is distorted too. So an upright circle becomes a
  closed polyline that runs out and back along one line.
- Numbers have about 16 digits, so a tolerance that's under a trillionth of a curve's size or
  coordinates may be lost in their rounding.

### Layers and colors
- Names of layers and blocks match in any case, and spaces at their ends don't count. ß doesn't
  match ss. A layer keeps its first spelling.
- Only the caller's choice decides what's written, by the layer that a shape ends up on. It doesn't
  matter whether a layer is off or frozen, or whether the placement's own layer was chosen.
- A layer that's defined twice in one drawing has the last color that it's given.
- Color 7 goes to a layer with no color or definition, and to "by block" outside every block.
- Every shape is written with its own color number. An RGB color gives way to the palette color
  that's saved with it, or to its layer's if there's none.
- Characters outside printable ASCII are written as escapes, such as `\U+00E4`. So are backslashes,
  and a space at either end of a name.

### Several drawings
- Each keeps its own coordinates and its own blocks. Layers with the same name become one, which has
  the first drawing's color, though each shape keeps the color that its own drawing gave it.
- Lengths are converted to the unit of the first drawing that states one. A drawing that states none
  is taken to be in that unit. The caller's unit only counts if none of them states one, and the
  plan then states it.

### The window
- Its edge is inside, so a line along it is kept. Touching it from outside at a point leaves no
  part. What's within half a millionth of its longer side is taken as on the edge, and a part that's
  no longer than that is taken as a point. README.md says when a line counts as along the edge.
- A curve that leaves the edge beside the window, and is never further inside than what counts as on
  the edge, only touches it. One that's flat enough to stay on the edge for the whole of that side
  is trimmed like a line.
- Lines stay lines, and trimmed arcs and circles become arcs. Trimmed polylines become open ones
  that keep their direction and their true curves.
- Each unbroken stretch is one part, even where it passes a closed shape's starting point. An open
  polyline isn't closed, even if its ends meet.
- Parts keep their shape's layer, color and place in the order. Among themselves, they're in the
  order that they begin along the shape, which for a circle is counterclockwise from the window's x
  axis.
- A shape with no length, such as an arc with equal angles, is whole if its point is inside.
- Numbers have about 16 digits, so a shape that's over a billion times the window's size may be
  trimmed less exactly than a millionth. A part of an arc whose two angles round to one is dropped.
- A shape counts once, however many parts it leaves. A window with nothing in it isn't an error.

### The scale and the frame
- The window is given at full size. Without one, scaling is about 0,0.
- The small caller takes a fractional scale as a decimal, such as 2.5, and refuses 1/500 and 1:500.
- The factor that the report gives for a drawing is the one to the drawings' combined unit. It
  doesn't include the scale.
- The frame is written last, as one closed polyline, counterclockwise from 0,0, in color 7. The plan
  defines its layer, but the report doesn't list it, and it can't be chosen.

### Limits
- The caller says how much expansion is excessive, and there's a default. Pieces are counted before
  trimming, and the frame isn't one. The limit on bytes applies to what's written, frame included.
- A shape that becomes short lines is one piece for each vertex that it gets, even if its layer
  isn't chosen or it's outside the window. So too fine a tolerance is refused as too many pieces.
- Limiting a file's size is left to the caller. A file is read whole before its pieces are counted.

### Refusals
- One refused drawing refuses the whole call, and nothing is written.
- A binary file, one with no EOF record, and a damaged layer, block, placement or supported shape
  are refused. That includes one with an application's list (group 102) that's never closed.
- A section that the format doesn't have is refused. So is a layer, block, placement or supported
  shape in a section that would otherwise be passed over.
- A layer that's defined with a blank name is refused, like one with no name. A shape or a placement
  whose layer is blank is on layer 0.
- Color 257 is refused, and so is a whole number that's written as `1.0`.
- A polyline is refused if it states a number of vertices and has another. So is a block, placement
  or other supported shape with a point (group 10) too many, even one that would be left out.
- Other damage that leaves a well-formed file isn't noticed, such as a changed number, a lost group
  that has a default, or a shape that has run on from a record whose points can't be counted.
- A file with a section after its EOF record, or with a second header, is refused as two drawings.
  Anything else after the EOF record is ignored. Two drawings with no EOF record between them, and
  at most one header, are read as one.
- A name that isn't UTF-8 is read as Windows-1252, or refused if the header gives another code page.
- Circular blocks are refused even if the model never places them, or they place each other
  invisibly.
- A placement of a block that has no definition or several is refused, unless it's invisible or on a
  print sheet.
- Choosing a layer that no drawing has is refused, since it's probably misspelled.
- A setting's refusal says which setting is wrong. These are refused: a number that isn't finite; a
  width, height, scale or tolerance that isn't above zero; a scale when no unit is stated or given;
  a frame without a window; and a frame whose layer is blank, is 0, or is one that a drawing has.
- For choosing and for the frame, a drawing has layer 0, each layer that it defines, and each that
  it puts a supported shape or a placement on. That doesn't count one that's invisible or on a print
  sheet, or a polyline with fewer than two vertices.
- A call is refused if the window or the scale takes a shape past the largest number.
