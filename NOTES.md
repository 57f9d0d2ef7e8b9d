# Notes

## Open questions
None.

## Rules that must always hold
1. A shape on the default layer inside a block takes its placement's layer. Any other keeps its own.
2. Every shape comes out in the palette color that the drawing gives it.
3. Every shape lands where the drawing shows it, however its blocks were moved, turned or mirrored.
   A window and a scale move the whole plan as one. At 1:N, every length on the model is the real
   length divided by N, whatever units the drawings use.
4. Nothing is passed over silently, whether it's a drawing, the caller's unit or a shape. The report
   counts each shape by its kind, or else on its layer as whole, trimmed or outside. Those three add
   up to the layer's count without a window.
5. Everything on a chosen layer that lies inside the window or along its edge is cut, once. Nothing
   outside it or on another layer is, except for the frame.
6. Only a tolerance turns a curve into short lines, and only one that would be left out without it.
   Those lines and the true curve are nowhere further apart than the tolerance.
7. Circular blocks and excessive expansion are refused. No drawing hangs or crashes the cutting
   program.

## Other rules
These are the ones that neither SPEC.md nor README.md gives.

### Shapes
- The plan is seen from above, so heights are dropped. So are line types and widths.
- The plan goes beyond release 12 in two ways: it has `$INSUNITS`, and it keeps layer names that are
  long or have spaces.
- A block's own shapes come before those that it places. Short lines, and the parts of a trimmed
  shape, keep that shape's layer, color and place in the order.
- A curve is distorted if it ends up out of round by more than a millionth, which includes one
  that's seen edge on or scaled by 0. A polyline is curved if any of its edges has a bulge, even an
  edge of no length, and is then distorted as a whole. Other polylines and lines can be stretched
  freely.
- An arc runs counterclockwise from its start to its end, and whole turns between its angles don't
  count. So 0 to 450 is a quarter circle, and 0 to 360.00001 is a sliver. An arc goes all the way
  round, and is written as a circle, in just two cases. Either it ends less than a billionth of a
  degree before it starts, or its angles are at least 360 apart and it ends less than that after.
- Meshes, polylines with fewer than two vertices, invisible entities, entities on any print sheet
  and placements of other files are left out.
- What's left out is counted whether or not its layer was chosen, and wherever it lies. A block that
  is never placed adds nothing. A placement that's left out counts once, even as a grid, and so does
  a placement's attribute. An attribute's definition counts for each copy.

### Short lines
- Their vertices include an arc's two ends and all of a polyline's own, and a straight edge stays
  one edge.
- They run the way the shape ran, so a mirrored arc runs clockwise, and an upright circle runs out
  and back along one line.
- A circle starts on its own x axis. An arc that goes all the way round is closed like a circle, but
  starts where the arc does.
- Each curve gets at most twice the edges that it would need if it were round, at its longest
  radius. A circle gets at least three, however large the tolerance is.

### Layers and colors
- Names of layers and blocks match in any case, and spaces at their ends don't count. ß doesn't
  match ss. A layer keeps its first spelling.
- A shape or a placement whose layer is blank is on layer 0.
- A shape on a chosen layer is written even if its placement's layer wasn't chosen.
- A layer that's defined twice in one drawing has the last color that it's given.
- Each drawing keeps its own blocks. Layers with the same name become one, which has the first
  drawing's color, though each shape keeps the color that its own drawing gave it.
- Color 7 goes to a layer with no color or definition, and to "by block" outside every block.
- Every shape is written with its own color number. An RGB color gives way to the palette color
  that's saved with it, or to its layer's if there's none.
- Characters outside printable ASCII are written as escapes, such as `\U+00E4`. So are backslashes,
  and a space at either end of a name.

### The window, the scale and the frame
- Touching the window from outside at a point leaves no part, and a part that's no longer than half
  a millionth of the window's longer side is taken as a point.
- A curve that leaves the edge beside the window, and is never further inside than what counts as on
  the edge, only touches it. One that's flat enough to stay on the edge for the whole of that side
  is trimmed like a line.
- A shape with no length, such as an arc with equal angles, is whole if its point is inside.
- Lines stay lines, and trimmed arcs and circles become arcs. Trimmed polylines become open ones
  that keep their direction and their true curves.
- Each unbroken stretch is one part, even where it passes a closed shape's starting point. An open
  polyline isn't closed, even if its ends meet.
- Parts are in the order that they begin along the shape. For a circle, or an arc that goes all the
  way round, that's counterclockwise from the window's x axis.
- A window with nothing in it isn't an error. Without a window, scaling is about 0,0.
- The small caller takes a fractional scale as a decimal, such as 2.5, and refuses 1/500 and 1:500.
- The frame is one closed polyline, which runs counterclockwise from 0,0.

### Rounding
- Numbers have about 16 digits. So a tolerance that's under a trillionth of a curve's size or
  coordinates may be lost in their rounding, and a shape that's over a billion times the window's
  size may be trimmed less exactly than a millionth. A part of an arc whose two angles round to one
  is dropped.

### Refusals
- One refused drawing refuses the whole call, and nothing is written.
- A binary file, one with no EOF record, and a damaged layer, block, placement or supported shape
  are refused. Damage includes an application's list (group 102) that's never closed, a layer that's
  defined with a blank name or none, color 257, and a whole number that's written as `1.0`.
- A polyline is refused if it states a number of vertices and has another. So is a block, placement
  or other supported shape with a point (group 10) too many, even one that would be left out.
- A section that the format doesn't have is refused. So is a layer, block, placement or supported
  shape in a section that would otherwise be passed over.
- Other damage that leaves a well-formed file isn't noticed, such as a changed number, a lost group
  that has a default, or a shape that has run on from a record whose points can't be counted.
- A file counts as two joined drawings if it has a section after its EOF record, or a second header.
  Anything else after the EOF record is ignored. Two drawings with no EOF record between them, and
  at most one header, are read as one.
- A name that isn't UTF-8 is read as Windows-1252, or refused if the header gives another code page.
- Circular blocks are refused even if the model never places them.
- A placement of a block that has no definition or several is refused, unless it's invisible or on a
  print sheet.
- Choosing a layer that no drawing has is refused, since it's probably misspelled. That goes for the
  frame's layer too, which has to be one that no drawing has.
- A drawing has layer 0, each layer that it defines, and each that it puts a supported shape or a
  placement on. That doesn't count one that's invisible or on a print sheet, or a polyline with
  fewer than two vertices.
- A setting's numbers have to be finite, and a width, a height or a scale has to be above zero. The
  refusal says which setting is wrong.
- A call is refused if the window or the scale takes a shape past the largest number.
