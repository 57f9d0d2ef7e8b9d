# planflat

planflat is for urban design students who combine site plans to cut a model. The plans are DXF
drawings, in which trees and buildings are often blocks that are placed inside other blocks, and
moved, turned, mirrored, scaled or repeated in a grid. A cutter needs plain shapes instead.

So planflat reads the lines, arcs, circles and polylines of text DXF drawings, expands their blocks,
and works out the layer and color that each shape inherits. It writes the layers that you choose as
one flat DXF drawing (release 12), which is called the *plan*. It can also cut one site out of the
plan, at a model's scale. A *report* counts every other shape by its kind, so that nothing goes
missing without a word.

It's a library for the studio's C++17 cutting program, which keeps the files. The library takes
their bytes and returns text. A small caller, `flatten`, lets you run it from a shell.

## Build it and try it

Run these commands in this folder. They build the library and the small caller.

    stet release planflat.stet --lib c -o out
    cc -O2 -c out/planflat_try.c -o out/planflat_try.o
    c++ -std=c++17 -O2 -Iout hosts/cpp/flatten.cpp out/planflat_try.o out/libplanflat.a \
      -pthread -o out/flatten

This writes the buildings and trees of a street as one plan. Without `--layer`, it would write every
layer.

    out/flatten --layer Buildings --layer Trees examples/street.dxf > out/plan.dxf

The small caller prints the report on standard error:

    not chosen: 0 on layer 0
    written: 4 on layer Buildings
    written: 6 on layer Trees
    not chosen: 1 on layer Roads
    left out: 6 HATCH (unsupported)
    left out: 1 TEXT (unsupported)

## Combine drawings

You can give any number of drawings, and each keeps its own coordinates. Give each in its own file,
since a file that has two joined together is refused.

Drawings may be in different units, so they're all converted to one, which is called the *combined
unit*. It's the unit of the first drawing that states one, and a drawing that states none is taken
to be in it already. Here the street is in meters, so the park is converted from millimeters:

    out/flatten examples/street.dxf examples/park.dxf > out/plan.dxf

The report says so. It also says that the park's trees were left out, which
[a tolerance](#cut-stretched-curves) puts right.

    examples/park.dxf: scaled by 0.001 to the plan's unit
    written: 0 on layer 0
    written: 4 on layer Buildings
    written: 6 on layer Trees
    written: 1 on layer Roads
    written: 1 on layer Paths
    left out: 80 CIRCLE (its curves are stretched or tilted)
    left out: 6 HATCH (unsupported)
    left out: 1 TEXT (unsupported)

If no drawing states a unit, you can give the combined unit with `--unit`. If a drawing does state
one, and yours is different, the report begins with a line such as
`unit not used: meters, since the drawings are in millimeters`.

## Cut a site

This cuts 12 by 16 meters out of the street, from the corner 18,-4, for a model at 1:200:

    out/flatten --window 18,-4,12,16 --scale 200 --frame Edge \
      --layer Buildings --layer Trees examples/street.dxf > out/site.dxf

The plan runs from 0,0 to 60,80 in millimeters. One house and one tree are trimmed at its edge, and
the frame, which is cut last, frees them and the base. The report says:

    not chosen: 0 on layer 0 (0 whole, 0 trimmed, 0 outside)
    written: 2 on layer Buildings (1 whole, 1 trimmed, 2 outside)
    written: 2 on layer Trees (1 whole, 1 trimmed, 4 outside)
    not chosen: 1 on layer Roads (0 whole, 1 trimmed, 0 outside)
    left out: 6 HATCH (unsupported)
    left out: 1 TEXT (unsupported)

What's within half a millionth of the window's longer side counts as on its edge. That's 0.00005 for
a window of 100 by 100. A line, or a polyline's straight edge, is cut along any side if it stays
that near all the way that it runs beside the window, wherever it goes after that. If it drifts
further out while it's still beside the window, only what's strictly inside is cut. So in that
window, a line from 0,0 to 100,-0.00004 is whole, and one to 100,-0.00006 is outside. If you line a
window up with a street, give its angle to six decimals.

## Cut stretched curves

The plan has no ellipses. When a block is stretched or tilted, its arcs, circles and curved
polylines are no longer round when they're seen from above. Such a shape is *distorted*, and it's
left out, as the park's trees were. If you give a tolerance, each distorted shape is cut as one
polyline of short lines instead. These stay within 0.05 mm of the true curve on the model:

    out/flatten --scale 200 --tolerance 0.05 examples/park.dxf > out/plan.dxf

The report counts each of those polylines as one shape on its layer:

    written: 0 on layer 0
    written: 80 on layer Trees
    written: 1 on layer Paths

Curves that are still round stay true curves, and ellipses and splines stay unsupported. A quarter
of the tolerance takes twice as many vertices.

## The settings

Each setting is optional, though a frame needs a window, and a scale needs a unit that's stated or
given.

| Setting | In C++ | What it does |
|-|-|-|
| `--layer NAME` | `options.layers = {"Buildings", "Trees"};` | It chooses a layer to write, and can be given several times. |
| `--unit mm\|cm\|m\|in\|ft` | `options.unit = planflat_Unit_meters;` | It gives the combined unit, if no drawing states one. |
| `--window X,Y,WIDTH,HEIGHT[,ANGLE]` | `options.window = planflat::Window{18, -4, 12, 16};` | It keeps only what's inside, moved and turned to run from 0,0 to WIDTH,HEIGHT. The window is given at full size, in the combined unit. It's turned ANGLE degrees counterclockwise about X,Y, its lower left corner. |
| `--scale N` | `options.scale = 200;` | It writes the plan in millimeters at 1:N. |
| `--frame LAYER` | `options.frame = "Edge";` | It writes the window's outline on this new layer, whichever layers are chosen. |
| `--tolerance LENGTH` | `options.tolerance = 0.05;` | It cuts distorted shapes as short lines that stay this near to the true curve. With a scale, the length is in millimeters on the model, and otherwise it's in the combined unit. |
| `--max-pieces N` | `options.max_pieces = 2000000;` | It refuses drawings that expand to more pieces than this. The default is 2,000,000. |
| (C++ only) | `options.max_bytes = 1000000000;` | It refuses a plan that's larger than this, frame included. The default is 1,000,000,000. |

Each shape is a *piece*, and so is each copy of a block. A polyline is one piece for each vertex,
and so is a shape that becomes short lines, so too fine a tolerance is refused. Pieces are counted
in all drawings and on all layers, before trimming, and the frame isn't one.

Two million lines, in a file of 330 MB, took the small caller about 6 seconds and 1.1 GB.
Trimming two million curves, each in several places, took up to 7 seconds and 2.5 GB.
Two million vertices of short lines took under a second and 230 MB. With both a scale and a
tolerance, the drawings up to the first that states a unit are read twice, which takes longer.

Neither limit covers reading, since a file is read whole before its pieces are counted. A contrived
file of 40 MB took 4.8 GB. So if drawings come from strangers, limit their size. Lower `max_bytes`
too, since a tiny file can expand to reach it.

## Call it from C++

Include [hosts/cpp/planflat.hpp](hosts/cpp/planflat.hpp), and link your program in the same way as
the small caller.

```cpp
#include <iostream>
#include "planflat.hpp"

// `site` and `survey` are the contents of two DXF files.
std::optional<std::string> plan_to_cut(std::string_view site, std::string_view survey) {
  planflat::Options options;
  options.layers = {"Buildings", "Trees"};  // Leave this out to write every layer.
  try {
    planflat::Flat flat = planflat::flatten({site, survey}, options);
    for (const planflat::Omission &omission : flat.omissions) {
      std::string kind = planflat::printable(omission.kind);
      std::cerr << "left out " << omission.count << " " << kind << "\n";
    }
    return flat.dxf;
  } catch (const planflat::Refusal &refusal) {
    std::cerr << refusal.what() << "\n";
    return std::nullopt;
  }
}
```

The report's `layers` lists every layer, chosen or not, with a `shape_count` that's split into
`whole`, `trimmed` and `outside`. Its `sources` gives the factor that took each drawing to the
combined unit, which doesn't include the model's scale. It also counts each drawing's RGB colors and
the boundaries that clip its blocks, neither of which the plan keeps. If `options.unit` was
overruled, `unit_used_instead` has the combined unit, which `unit_name` puts in words. Names and
kinds are as the drawings give them, and `printable` replaces their control characters.

[NOTES.md](NOTES.md) has the detailed rules, including all that's refused.

## What's proved

`stet prove` checks these rules for every call of `flatten` that returns a plan. They're about which
shapes are written and counted, on which layer and in which color. They all rest on reading the
files and on the geometry, which [are only tested](#whats-only-tested).

A drawing *shows* a shape once for each copy that its model has, even if the layer is off or frozen,
or the block is clipped.

- **Layers.** Through any depth of blocks, a shape on layer 0 takes the layer of the nearest
  placement around it that has another, and any other shape keeps its own. So nothing in a block
  that's placed on a named layer is left on layer 0.
- **Colors.** A shape has its own palette color, its placement's or that of the layer it ends up on,
  as it asks. A placement gets its color in the same way. Reading a layer's definition changes no
  layer but the one that it names.
- **Only the chosen layers.** Each shape that's shown on a chosen layer is written once, with that
  layer and its color, unless the report counts it as left out. With a window, what trimming leaves
  of it is written instead. The plan has no other shape but the frame. Names are written in
  printable ASCII, so none can pass for a shape.
- **The frame.** It's written last, in color 7, on a layer that the plan defines. That layer isn't
  blank, 0 or one of the report's. No count includes the frame, and there's none without a window.
- **Nothing goes missing.** No file is passed over. The report counts each shape exactly once
  for each time that it's shown: on the layer that it ends up on, chosen or not, or else under its
  kind and the reason that it was left out.
- **Whole, trimmed and outside.** Each layer counts every shape as one of these, as trimming judges
  it, and the three add up to its count without a window. A trimmed shape has at least one part.
- **Units.** The combined unit is that of the first drawing that states one. The caller's unit only
  counts if none does, and the report gives the unit that was used instead just when the caller gave
  a different one. Each drawing is scaled by one factor in every direction, and without a scale the
  plan states the combined unit.
- **Scale.** At 1:N there's a unit to scale from, and the plan and the report say millimeters. Every
  shape, and the frame, is scaled by that unit's length in millimeters over N.
- **Short lines.** Without a tolerance, a distorted shape is counted as left out. With one, it's
  traced as one polyline of straight edges, closed if the shape was and otherwise open. The rules
  above then apply to that polyline, and no other shape changes. At 1:N the tolerance is taken as
  millimeters on the model, whichever drawing states the unit. A tolerance that isn't a finite
  number above zero is refused.
- **Limits.** The report's layers count at most `max_pieces` shapes, and the plan has at most
  `max_bytes` bytes.
- **Circular blocks.** In a drawing that's accepted, no block contains itself through visible
  placements.

These are proved for any call, even one that's refused:

- The call ends, and no index in the library's own code is out of range.
- Writing fails only if the plan really is over the limit on bytes that the writer is given.
- Reading, linking a block, expanding, tracing, combining, trimming, scaling and writing never
  panic.

The claims compare the code with flat/shown.stet, flat/inventory.stet, flat/marks.stet and
dxf/format.stet, which say what a drawing shows, what's cut and counted, and what text that makes.

One more rule is checked on every call instead: each coordinate has to be finite before it's
written.

## What's only tested

- **Reading.** The proofs start once a file's blocks have been read, sorted and linked to their
  placements. Sorting is proved to keep every block, and linking to keep every entity of a block as
  it was read. It's only tested that the file is read rightly, and that `Drawing.parse` passes each
  of those steps the right things.
- **Geometry.** The claims call the library's own geometry, so they don't show that it's right. It's
  only tested that a shape lands in its right place, and that the right curves count as distorted.
- **Trimming.** It's only tested that all that's inside the window is cut, in its right place, that
  nothing outside it is, and that the frame has the right corners. A shape that was wrongly judged
  to be outside would still meet every proved rule.
- **Short lines.** It's only tested that they follow the whole curve within the tolerance, have
  their vertices on it and in order, and have no more edges than are allowed.
- **Units, names and numbers.** The claims also call the library's own code for the factors between
  units, matching names in any case, escaping names and printing numbers. So it's only tested that
  those are right, and that a drawing that states no unit is left as it is.
- **Refusals.** The claims don't show that a good drawing is accepted, or which refusal a bad one
  gets. It's only tested that damaged or joined drawings are refused, as are a window or a scale
  with bad numbers, and a block that contains itself through an invisible placement.
- **Pieces.** What counts as a piece is only tested, including that a polyline's vertices do.
- **The rest of the output.** The claims show that the text is as dxf/format.stet says, and not that
  this is good DXF. The colors and spellings in the layer table are only tested, and so is the
  report's `sources`.
- **Panics, time and memory.** Sorting the blocks isn't proved not to panic. It would on more than
  2^30 blocks or placements, or if Stet's graph library named a block that it wasn't given. C++ gets
  a panic as `std::logic_error`. No claim says how much time or memory a call takes.
- **The C++ code.** All of it is only tested.

`stet test --scripts` runs the tests. Most modules have their own beside them, and these try the
whole library:

- tests/model.tests compares it with a plain model, on up to three random drawings at once. They
  have units, nested blocks and grids, uneven scales, tilted planes, every kind of polyline and
  every reason for leaving a shape out. With random tolerances and scales, it measures each short
  line against the true curve. tests/stretched.tests has worked examples of those.
- tests/trimming.tests compares cut sites with a plain model, on those drawings with random windows
  and scales, with and without a tolerance. It also tries shapes that touch the edge or run along
  it, turned and at survey coordinates. tests/site.tests has worked examples of a site's settings.
- tests/streets.tests runs random lines and flat curves along each side of a window, a hair off it.
- tests/damage.tests damages drawings at random. Each has to be refused without a panic, or make a
  plan that reads back unchanged, with or without a window or a tolerance.
- tests/losses.tests damages sections, records, vertices and applications' lists in ways that leave
  a well-formed file. Each has to be refused, or make the same plan as the whole drawing. It also
  joins two drawings in one file.
- test/hosts.sh runs the C++ tests, which include very deep, wide and long drawings. It also runs
  each `out/flatten` command on this page, and expects the report that's shown for it.

All of the test drawings were written for this project. None came from a CAD program, and the output
hasn't been opened in one.
