# Notes

## Open questions
- **Which shapes are "a basic set"?** Taken as lines, arcs, circles and polylines, since buildings
  are nearly always drawn as polylines.
- **How much expansion is "excessive"?** The caller sets the limit, and there's a default.
- **What does "every unsupported shape" cover?** Taken as every one that the plan would have had:
  once for each time that its block is placed, and whether or not its layer was chosen. A block that
  is never placed adds nothing to the count.

## Rules that must always hold
1. A shape on the default layer inside a block takes its placement's layer. Any other keeps its own.
2. Every shape comes out in the color that the drawing shows it in.
3. Every shape lands where the drawing shows it, however its blocks were moved, turned or mirrored.
4. Nothing goes missing silently. Each shape is written, is on a layer that wasn't chosen, or is
   counted by kind in the report.
5. Only the chosen layers get cut.
6. Circular blocks and excessive expansion are refused. No drawing hangs or crashes the cutting
   program.
