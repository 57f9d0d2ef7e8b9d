# planflat

Reads the lines, arcs, circles, polylines and nested blocks of text DXF drawings, and writes the
chosen layers as one flat DXF (release 12), with inherited layers and colors resolved. Every other
shape is counted by kind in a report. It can also cut one site out of the plan, at a model's scale.
It's a library for a C++17 program, which keeps the files: it takes their bytes and returns text.

## Build it and try it

    stet release planflat.stet --lib c -o out
    cc -O2 -c out/planflat_try.c -o out/planflat_try.o
    c++ -std=c++17 -O2 -Iout hosts/cpp/flatten.cpp out/planflat_try.o out/libplanflat.a \
      -pthread -o out/flatten
    out/flatten --layer Buildings --layer Trees examples/street.dxf > out/plan.dxf

That small caller takes any number of drawings, each in its own file. A file that has two joined
together is refused. The caller prints the report on standard error:

    not chosen: 0 on layer 0
    written: 4 on layer Buildings
    written: 6 on layer Trees
    not chosen: 1 on layer Roads
    left out: 6 HATCH (unsupported)
    left out: 1 TEXT (unsupported)

## Cut a site

This cuts 12 by 16 meters out of the street, from the corner 18,-4, for a model at 1:200:

    out/flatten --window 18,-4,12,16 --scale 200 --frame Edge \
      --layer Buildings --layer Trees examples/street.dxf > out/site.dxf

The plan runs from 0,0 to 60,80 in millimeters. One house and one tree are trimmed at its edge, and
the frame, which is written last, frees them and the base. The report says:

    not chosen: 0 on layer 0 (0 whole, 0 trimmed, 0 outside)
    written: 2 on layer Buildings (1 whole, 1 trimmed, 2 outside)
    written: 2 on layer Trees (1 whole, 1 trimmed, 4 outside)
    not chosen: 1 on layer Roads (0 whole, 1 trimmed, 0 outside)
    left out: 6 HATCH (unsupported)
    left out: 1 TEXT (unsupported)

| Setting | In C++ | What it does |
|-|-|-|
| `--window X,Y,WIDTH,HEIGHT[,ANGLE]` | `options.window = planflat::Window{18, -4, 12, 16};` | Writes only what's inside, moved and turned to run from 0,0 to WIDTH,HEIGHT. It's given at full size, in the drawings' combined unit, and is turned ANGLE degrees counterclockwise about X,Y, its lower left corner |
| `--scale N` | `options.scale = 200;` | Writes the plan in millimeters at 1:N |
| `--unit mm\|cm\|m\|in\|ft` | `options.unit = planflat_Unit_meters;` | Gives the drawings' unit, if none of them states one. Otherwise theirs is used |
| `--frame LAYER` | `options.frame = "Edge";` | Writes the window's outline on this new layer, whichever layers are chosen |

Each is optional, though a frame needs a window, and a scale needs a unit that's stated or given.
If you give a unit that isn't the drawings' combined unit, the report says so:

    unit not used: meters, since the drawings are in millimeters

What's within half a millionth of the window's longer side counts as on its edge. That's 0.00005 for
a window of 100 by 100. A line, or a polyline's straight edge, is cut along any side if it stays
that near all the way that it runs beside the window, wherever it goes after that. If it drifts
further out while it's still beside the window, only what's strictly inside is cut. So in that
window, a line from 0,0 to 100,-0.00004 is whole, and one to 100,-0.00006 is outside. If you line a
window up with a street, give its angle to six decimals.

## Cut stretched curves

The plan has no ellipses. So when a block is stretched or tilted, its arcs, circles and curved
polylines are left out, and the report says so:

    left out: 80 CIRCLE (its curves are stretched or tilted)

Give a tolerance, and each of them is cut as one polyline of short lines instead:

    out/flatten --scale 200 --tolerance 0.05 park.dxf > out/plan.dxf

| Setting | In C++ | What it does |
|-|-|-|
| `--tolerance LENGTH` | `options.tolerance = 0.05;` | Keeps the short lines within this length of the true curve. It's a length in the plan as it's written: millimeters on the model with a scale, and otherwise the drawings' combined unit |

It has to be a finite number above zero. The report counts each of those polylines as one shape on
its layer. Curves that are still round stay true curves, and ellipses and splines stay unsupported.
Each new vertex counts toward `max_pieces`, and a quarter of the tolerance takes twice as many.

## Call it

Include [hosts/cpp/planflat.hpp](hosts/cpp/planflat.hpp), and link as above.

```cpp
#include <iostream>
#include "planflat.hpp"

// `site` and `survey` are the contents of two DXF files.
std::optional<std::string> plan_to_cut(std::string_view site, std::string_view survey) {
  planflat::Options options;
  options.layers = {"Buildings", "Trees"};  // Leave this out to write every layer.
  try {
    planflat::Flat flat = planflat::flatten({site, survey}, options);
    for (const planflat::Omission &omission : flat.omissions) {
      std::string kind = planflat::printable(omission.kind);
      std::cerr << "left out " << omission.count << " " << kind << "\n";
    }
    return flat.dxf;
  } catch (const planflat::Refusal &refusal) {
    std::cerr << refusal.what() << "\n";
    return std::nullopt;
  }
}
```

The report's `layers` lists every layer, chosen or not, with a `shape_count` that's split into
`whole`, `trimmed` and `outside`. Its `sources` says which drawings were scaled to another's unit,
and which had RGB colors or clipped blocks, neither of which the plan keeps. If `options.unit` was
overruled, `unit_used_instead` has the drawings' combined unit, which `unit_name` puts in words.
Names and kinds are as the drawings give them, and `printable` replaces their control characters.
NOTES.md has the detailed rules.

| Option | Default | What it limits |
|-|-|-|
| `max_pieces` | 2,000,000 | Shapes, polyline vertices (those of short lines too) and copies of blocks, in all drawings and on all layers, before trimming |
| `max_bytes` | 1,000,000,000 | The flat drawing's size, frame included |

Two million lines, in a file of 330 MB, took the small caller about 6 seconds and 1.1 GB.
Trimming two million curves, each in several places, took up to 7 seconds and 2.5 GB.
Two million vertices of short lines took under a second and 230 MB. With both a scale and a
tolerance, the drawings up to the first that states a unit are read twice, which takes longer.
Neither limit covers reading: a contrived file of 40 MB took 4.8 GB. So if drawings come from
strangers, limit their size. Lower `max_bytes` too, since a tiny file can expand to reach it.

## What's proved

These hold for every call of `flatten` that returns a plan. They're about which shapes are written
and counted, on which layer and in which color. Two jobs that they all rest on are only tested:
reading the files, and the geometry that decides where a shape lands and what's left of it.

A drawing *shows* a shape once for each copy that its model has, even if the layer is off or frozen,
or the block is clipped. A curve is *distorted* if it's no longer round when it's seen from above.

- **Layers.** Through any depth of blocks, a shape on layer 0 takes the layer of the nearest
  placement around it that has another, and any other shape keeps its own. So nothing in a block
  that's placed on a named layer is left on layer 0.
- **Colors.** A shape has its own palette color, its placement's or that of the layer it ends up on,
  as it asks. A placement gets its color in the same way. Reading a layer's definition changes no
  layer but the one that it names.
- **Only the chosen layers.** Each shape that's shown on a chosen layer is written once, with that
  layer and its color, unless the report counts it as left out. With a window, what trimming leaves
  of it is written instead. The plan has no other shape but the frame. Names are written in
  printable ASCII, so none can pass for a shape.
- **The frame.** It's written last, in color 7, on a layer that the plan defines. That layer isn't
  blank, 0 or one of the report's. No count includes the frame, and there's none without a window.
- **Nothing goes missing.** No file is passed over. The report counts each shape exactly once
  for each time that it's shown: on the layer that it ends up on, chosen or not, or else under its
  kind and the reason that it was left out.
- **Whole, trimmed and outside.** Each layer counts every shape as one of these, as trimming judges
  it, and the three add up to its count without a window. A trimmed shape has at least one part.
- **Units.** The drawings' combined unit is that of the first one that states one. The caller's unit
  only counts if none does, and the report gives the unit that was used instead just when the caller
  gave a different one. Each drawing is scaled by one factor in every direction, and without a
  scale the plan states the combined unit. That the factor is right is only tested: it converts a
  drawing's own unit, and leaves a drawing that states none as it is.
- **Scale.** At 1:N there's a unit to scale from, and the plan and the report say millimeters. Every
  shape, and the frame, is scaled by that unit's length in millimeters over N.
- **Short lines.** Without a tolerance, a distorted shape is counted as left out. With one, it's
  traced as one polyline of straight edges, closed if the shape was and otherwise open. The rules
  above then apply to that polyline, and no other shape changes. At 1:N the tolerance is taken as
  millimeters on the model, whichever drawing states the unit. A tolerance that isn't a finite
  number above zero is refused. That the lines stay within it is only tested.
- **Limits.** The report's layers count at most `max_pieces` shapes, and the plan has at most
  `max_bytes` bytes. That a drawing's polyline vertices count as pieces is only tested.
- **Circular blocks.** In a drawing that's accepted, no block contains itself through visible
  placements. Refusing one that does so through an invisible placement is only tested.

And for any call:

- It ends, and no index in the library's own code is out of range.
- Writing fails only if the plan really is over the limit on bytes that the writer is given.
- Reading, linking a block, expanding, tracing, combining, trimming, scaling and writing never
  panic.

The claims compare the code with flat/shown.stet, flat/inventory.stet, flat/marks.stet and
dxf/format.stet, which say what a drawing shows, what's cut and counted, and what text that makes.

### Where the proofs stop

- The claims call the library's own code for the geometry, the factors between units, matching names
  in any case, escaping names and printing numbers. So they don't show that those are right. That
  includes where a shape lands, and whether a curve counts as distorted.
- Trimming and the frame's corners are geometry too. So it's only tested that all that's inside the
  window is cut, in its right place, and that nothing outside it is. A shape that was wrongly judged
  to be outside would still meet every rule above.
- So is tracing. It's only tested that short lines follow the whole curve, have their vertices on it
  and in order, and have no more edges than are allowed.
- The rules start once a file's blocks have been read, sorted and linked to their placements.
  Sorting is proved to keep every block, and linking to keep every entity of a block as it was read.
  That `Drawing.parse` passes each of them the right things is only tested.
- The claims show that the text is as dxf/format.stet says, and not that this is good DXF.
- They don't show that a good drawing is accepted, or which refusal a bad one gets. Refusing a
  window or a scale for its numbers is only tested.
- Sorting the blocks isn't proved not to panic. It would on more than 2^30 blocks or placements, or
  if Stet's graph library named a block that it wasn't given. C++ gets a panic as
  `std::logic_error`.
- They say nothing about how much time or memory a call takes.

## What's checked on every call

Every coordinate is checked to be finite before it's written.

## What's only tested

All that the proofs stop short of, and also the report's `sources`, the colors and spellings in the
layer table, what counts as a piece, and the C++ code.

- tests/model.tests compares the whole library with a plain model, on up to three random drawings at
  once. They have units, nested blocks and grids, uneven scales, tilted planes, every kind of
  polyline and every reason for leaving a shape out. With random tolerances and scales, it measures
  each short line against the true curve. tests/stretched.tests has worked examples of those.
- tests/trimming.tests compares cut sites with a plain model, on those drawings with random windows
  and scales, with and without a tolerance. It also tries shapes that touch the edge or run along
  it, turned and at survey coordinates. tests/site.tests has worked examples of a site's settings.
- tests/streets.tests runs random lines and flat curves along each side of a window, a hair off it.
- tests/damage.tests damages drawings at random. Each has to be refused without a panic, or make a
  plan that reads back unchanged, with or without a window or a tolerance.
- tests/losses.tests damages sections, records, vertices and applications' lists in ways that leave
  a well-formed file. Each has to be refused, or make the same plan as the whole drawing. It also
  joins two drawings in one file, since noticing that is only tested.
- test/hosts.sh runs the C++ tests, which include very deep, wide and long drawings.

All of the test drawings were written for this project. None came from a CAD program, and the output
hasn't been opened in one.
