# planflat

Reads the lines, arcs, circles, polylines and nested blocks of text DXF drawings, and writes the
chosen layers as one flat DXF (release 12), with inherited layers and colors resolved. Every other
shape is counted by kind in a report. It's a library for a C++17 program, which keeps the files: it
takes their bytes and returns text.

## Build it and try it

    stet release planflat.stet --lib c -o out
    cc -O2 -c out/planflat_try.c -o out/planflat_try.o
    c++ -std=c++17 -O2 -Iout hosts/cpp/flatten.cpp out/planflat_try.o out/libplanflat.a \
      -pthread -o out/flatten
    out/flatten --layer Buildings --layer Trees examples/street.dxf > out/plan.dxf

That small caller takes any number of drawings, and prints the report on standard error:

    not chosen: 0 on layer 0
    written: 4 on layer Buildings
    written: 6 on layer Trees
    not chosen: 1 on layer Roads
    left out: 6 HATCH (unsupported)
    left out: 1 TEXT (unsupported)

## Call it

Include [hosts/cpp/planflat.hpp](hosts/cpp/planflat.hpp), and link as above.

```cpp
#include <iostream>
#include "planflat.hpp"

// `site` and `survey` are the contents of two DXF files.
std::optional<std::string> plan_to_cut(std::string_view site, std::string_view survey) {
  planflat::Options options;
  options.layers = {"Buildings", "Trees"};  // Leave this out to write every layer.
  try {
    planflat::Flat flat = planflat::flatten({site, survey}, options);
    for (const planflat::Omission &omission : flat.omissions) {
      std::cerr << "left out " << omission.count << " " << omission.kind << "\n";
    }
    return flat.dxf;
  } catch (const planflat::Refusal &refusal) {
    std::cerr << refusal.what() << "\n";
    return std::nullopt;
  }
}
```

The report's `layers` lists every layer, chosen or not. Its `sources` says which drawings were
scaled to another unit, and which had RGB colors or clipped blocks, neither of which the plan keeps.
NOTES.md has the detailed rules.

| Option | Default | What it limits |
|-|-|-|
| `max_pieces` | 2,000,000 | Shapes, polyline vertices and copies of blocks, in all drawings and on all layers |
| `max_bytes` | 1,000,000,000 | The flat drawing's size |

Two million lines, in a file of 330 MB, took the small caller about 6 seconds and 1.1 GB.

## What's proved

- Given its placement's layer and color, a shape on layer 0 takes that layer, and any other keeps
  its own. Its color is its own, its placement's or that of the layer it ends up on, as it asks.
- When a drawing is expanded, as many shapes are placed or counted as left out as its model shows,
  through every copy of every nested block. Combining drawings keeps both totals.
- The plan that's handed to the writer has shapes only on layers that it has marked as chosen, and
  exactly as many as those layers' counts add up to.
- A result never has more than `max_pieces` shapes or `max_bytes` bytes.
- Every call ends, and no index in the library's own code is out of range.

## What's checked on every call

A drawing is expanded only after a check that each block places only earlier ones, so none can
contain itself. Every coordinate is checked to be finite before it's written.

## What's only tested

Reading and writing DXF, all of the geometry, handing layers and colors down through nested blocks,
matching layers by name, which kind and layer a shape is counted under, copying those counts into
the report, converting units, refusing only what should be refused, and the C++ code.
tests/model.tests compares the whole library with a plain model on random nested drawings, and
test/hosts.sh runs the C++ tests.

All of the test drawings were written for this project. None came from a CAD program, and the output
hasn't been opened in one.
