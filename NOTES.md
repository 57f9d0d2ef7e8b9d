# Notes

## Open questions
- **Which shapes are "a basic set"?** Taken as lines, arcs, circles and polylines, since buildings
  are nearly always drawn as polylines.
- **How much expansion is "excessive"?** The caller sets the limit, and there's a default.
- **What does "every unsupported shape" cover?** Taken as every one that the plan would have had:
  once for each time that its block is placed, and whether or not its layer was chosen. A block that
  is never placed adds nothing to the count.
- **Does the cutting program read release 12?** It's taken to, as the simplest version. That has no
  ellipses or RGB colors, which is why stretched curves and RGB colors are reported and not written.
  The output goes beyond that release in two ways: it has `$INSUNITS`, and it keeps layer names that
  are long or have spaces.
- **Should a file's size be limited?** That's left to the caller. A file is read whole before its
  pieces are counted, and a contrived one can take about 120 times its size in memory.
- **Should what a drawing hides be cut?** Layers that are off or frozen are written if they're
  chosen, as all are by default, and clipped blocks are written whole. Both could be left out and
  counted instead.
- **Should a stretched curve be cut?** It's left out and counted. It could be written as short lines
  instead, given a tolerance.
- **How strict should reading be?** An unknown section, a wrong count of vertices, color 257 and a
  whole number written as `1.0` are all refused. If the studio's programs write any of those, it
  could be accepted, though the first two can hide lost shapes.

## Rules that must always hold
1. A shape on the default layer inside a block takes its placement's layer. Any other keeps its own.
2. Every shape comes out in the palette color that the drawing gives it.
3. Every shape lands where the drawing shows it, however its blocks were moved, turned or mirrored.
4. Nothing goes missing silently. Each shape is written, is on a layer that wasn't chosen, or is
   counted by kind in the report.
5. Only the chosen layers get cut.
6. Circular blocks and excessive expansion are refused. No drawing hangs or crashes the cutting
   program.

## Other rules
### Shapes
- The plan is seen from above, so heights are dropped. So are line types and widths.
- Blocks may also be scaled, and placed in a grid. A block's own shapes come before those it places.
- An arc, a circle or a curved polyline that ends up out of round by more than a millionth is left
  out whole, and counted as distorted. Straight shapes can be stretched freely.
- An arc that goes all the way round is written as a circle. One with equal angles stays as it is.
- Meshes, polylines with fewer than two vertices, invisible entities, entities on any print sheet
  and placements of other files are left out and counted. A placement that's left out counts as one.
- A placement's attribute counts once, even in a grid. Its definition counts for each copy.
- A clipped block is written whole. The report counts a drawing's clipping boundaries.

### Layers and colors
- Names of layers and blocks match in any case, and spaces at their ends don't count. ß doesn't
  match ss. A layer keeps its first spelling.
- Only the caller's choice decides what's written, by the layer that a shape ends up on. It doesn't
  matter whether a layer is off or frozen, or whether the placement's own layer was chosen.
- A layer that's defined twice in one drawing has the last color that it's given.
- Color 7 goes to a layer with no color or definition, and to "by block" outside every block.
- Every shape is written with its own color number. An RGB color gives way to the palette color
  that's saved with it, or to its layer's if there's none.
- Characters outside printable ASCII are written as escapes, such as `\U+00E4`. So are backslashes,
  and a space at either end of a name.

### Several drawings
- Each keeps its own coordinates and its own blocks. Layers with the same name become one, which has
  the first drawing's color, though each shape keeps the color that its own drawing gave it.
- Lengths are converted to the unit of the first drawing that states one. A drawing that states none
  isn't scaled.

### Refusals
- One refused drawing refuses the whole call, and nothing is written.
- A binary file, one with no EOF record, and a damaged layer, block, placement or supported shape
  are refused. That includes one with an application's list (group 102) that's never closed.
- A section that the format doesn't have is refused. So is a layer, block, placement or supported
  shape in a section that would otherwise be passed over.
- A polyline is refused if it states a number of vertices and has another. So is a block, placement
  or other supported shape with a point (group 10) too many, even one that would be left out.
- Other damage that leaves a well-formed file isn't noticed, such as a changed number, a lost group
  that has a default, or a shape that has run on from a record whose points can't be counted.
- Whatever follows the EOF record is ignored, so of two files that are joined end to end, only the
  first is read.
- A name that isn't UTF-8 is read as Windows-1252, or refused if the header gives another code page.
- Circular blocks are refused even if the model never places them, or they place each other
  invisibly.
- A placement of a block that has no definition or several is refused, unless it's invisible or on a
  print sheet.
- Choosing a layer that no drawing has is refused, since it's probably misspelled.
