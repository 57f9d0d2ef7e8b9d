// Cuts sites out of small drawings, and reads back what was written.

import /dxf/samples { block, in_unit, insert, line, meters, millimeters, no_unit }
import /geometry/window { Window }
import /planflat { Flat, Options, Refusal }
import ./flattening { counts_in, flatten_all, flatten_one, omissions_in }
import ./written { Written, written_shapes }

const square = Window { x: 0.0, y: 0.0, width: 10.0, height: 10.0 }

// Takes the model of one drawing, in meters.
fn cut(model: [Text], options: Options) -> Flat { flatten_one(in_unit(meters, model), options) }

// Lists each shape's geometry, to three places. A polyline's vertices each have their own item.
fn geometry_in(flat: Flat) -> List<Text> {
  written_shapes(flat.dxf).flat_map(shape => {
    if shape.kind != "POLYLINE" { return [geometry_of(shape)] }
    form: Text = if shape.is_closed_polyline() { "closed" } else { "open" }
    [form] + shape.vertices.map(vertex => geometry_of(vertex))
  })
}

fn geometry_of(record: Written) -> Text {
  codes = "10 20 11 21 40 50 51 42".words().filter(code => record.values.has(code))
  "{record.kind} {codes.map(code => "{record.number(code).round_to(3) + 0.0}").join(" ")}"
}

fn is_in_millimeters(flat: Flat) -> Bool {
  flat.report.unit == :millimeters and flat.dxf.contains("$INSUNITS\n70\n4\n")
}

test "without a window, every kind of shape is scaled about 0,0" {
  model: List<Text> = [
    "LINE 10=1 20=2 11=-3 21=4",
    "CIRCLE 10=5 20=6 40=7",
    "ARC 10=1 20=1 40=2 50=350 51=20",
    "LWPOLYLINE 70=1 10=1 20=0 42=-0.5 10=4 20=3",
  ]

  flat = cut(model, Options { scale: 500.0 })
  expect is_in_millimeters(flat)
  expect geometry_in(flat) == [
    "LINE 2 4 -6 8", "CIRCLE 10 12 14", "ARC 2 2 4 350 20", "closed", "VERTEX 2 0 -0.5",
    "VERTEX 8 6",
  ]
}

test "a scale needn't be whole, and may enlarge" {
  expect geometry_in(cut([line()], Options { scale: 62.5 })) == ["LINE 0 0 16 0"]
  expect geometry_in(cut([line()], Options { scale: 0.5 })) == ["LINE 0 0 2000 0"]
}

test "a scale needs a unit, which the caller can give" {
  bare = in_unit(no_unit, ["LINE 10=0 20=0 11=10 21=0"])
  expect flatten_one(bare, Options { scale: 200.0 }) fails Refusal {
    drawing: none,
    problem: :scale_without_unit,
  }

  flat = flatten_one(bare, Options { scale: 200.0, unit: :feet })
  expect is_in_millimeters(flat) and geometry_in(flat) == ["LINE 0 0 15.24 0"]
}

test "a wrong layer is refused before a missing unit, unless the tolerance needs that unit" {
  bare = in_unit(no_unit, [line()])
  options = Options { scale: 500.0, layers: :only(["Nope"]) }
  expect flatten_one(bare, options) fails Refusal { problem: :unknown_layer("Nope"), .. }
  expect flatten_one(bare, Options { ..options, tolerance: 0.1 }) fails Refusal {
    problem: :scale_without_unit,
    ..,
  }
}

test "a drawing with no unit is scaled in the unit that a later one states" {
  files = [in_unit(no_unit, [line()]), in_unit(meters, [line()]), in_unit(millimeters, [line()])]
  flat = flatten_all(files, Options { scale: 100.0, unit: :feet })
  expect geometry_in(flat) == ["LINE 0 0 10 0", "LINE 0 0 10 0", "LINE 0 0 0.01 0"]
  expect flat.report.sources.map(source => source.scale) == [1.0, 1.0, 0.001]
}

test "a scale that isn't a finite number above zero is refused" {
  expect cut([line()], Options {
    scale: each(-500.0, 0.0, F64.infinity(), F64.nan()),
  }) fails Refusal { drawing: none, problem: :bad_scale }
}

test "a scale that takes a shape past the largest number is refused, if the shape is written" {
  far: List<Text> = [each("LINE 10=0 20=0 11=1e306 21=0", "CIRCLE 10=0 20=0 40=1e306")]
  expect cut(far, Options { scale: each(1.0, 1e-320) }) fails Refusal { problem: :out_of_range, .. }
  expect cut(far, Options { scale: 1.0, layers: :only([]) }) succeeds
}

// ---- The window

test "a site at survey coordinates is trimmed, moved and scaled" {
  model: List<Text> = [
    "LINE 10=511950 20=5403050 11=512100 21=5403050",
    "CIRCLE 10=512010 20=5403020 40=3",
    "LINE 10=513000 20=5403050 11=513010 21=5403050",
  ]

  window = Window { x: 512_000.0, y: 5_403_000.0, width: 200.0, height: 100.0 }
  flat = cut(model, Options { window, scale: 500.0 })
  expect geometry_in(flat) == ["LINE 0 100 200 100", "CIRCLE 20 40 6"]
  expect is_in_millimeters(flat) and counts_in(flat) == ["0 1 1 1"]
}

test "a circle stays whole, is outside or leaves arcs, and counts once" {
  model: List<Text> = [
    "CIRCLE 10=4 20=4 40=4",
    "CIRCLE 10=4 20=4 40=6",
    "CIRCLE 10=4 20=4 40=5",
    "CIRCLE 10=0 20=4 40=2",
  ]

  flat = cut(model, Options { window: Window { ..square, width: 8.0, height: 8.0 } })
  expect counts_in(flat) == ["0 1 2 1"] and flat.report.unit == :meters
  expect geometry_in(flat) == [
    "CIRCLE 4 4 4",
    "ARC 4 4 5 36.87 53.13",
    "ARC 4 4 5 126.87 143.13",
    "ARC 4 4 5 216.87 233.13",
    "ARC 4 4 5 306.87 323.13",
    "ARC 0 4 2 270 90",
  ]
}

test "an arc that ends a hair before it starts is a circle, and one with equal angles isn't" {
  model: List<Text> = ["ARC 10=0 20=0 40=5 50=0 51=-1.4e-14", "ARC 10=0 20=0 40=5 50=30 51=30"]
  expect geometry_in(cut(model, Options {})) == ["CIRCLE 0 0 5", "ARC 0 0 5 30 30"]
}

test "an arc that ends a hair before it starts is trimmed like a circle" {
  model = [0, 10].map(x => "ARC 10={x} 20=5 40=4 50=30 51=29.99999999999999")
  flat = cut(model, Options { window: square })
  expect geometry_in(flat) == ["ARC 0 5 4 270 90", "ARC 10 5 4 90 270"]
  expect counts_in(flat) == ["0 0 2 0"]
}

test "an arc that goes further than all the way round loses the whole turn" {
  model: List<Text> = [
    "ARC 10=0 20=0 40=5 50=0 51=360.0000000001",
    "ARC 10=0 20=0 40=5 50=0 51=360.00001",
    "ARC 10=0 20=0 40=5 50=0 51=450",
  ]

  flat = cut(model, Options {})
  expect geometry_in(flat) == ["CIRCLE 0 0 5", "ARC 0 0 5 0 0", "ARC 0 0 5 0 90"]
  expect written_shapes(flat.dxf)[1].number("51").is_near(0.00001, 1e-12)
}

test "an arc that goes all the way round leaves its circle's parts, wherever it starts" {
  flat = cut(["ARC 10=5 20=5 40=6 50=90 51=450"], Options { window: square })
  expect flat == cut(["CIRCLE 10=5 20=5 40=6"], Options { window: square })
  expect geometry_in(flat) is ["ARC 5 5 6 33.557 56.443", _, _, _]
}

test "a mirrored block's curve is trimmed, and keeps the look that it inherited" {
  bow = block("Bow", ["LWPOLYLINE 62=0 10=-6 20=5 42=-1 10=-14 20=5"])
  file = in_unit(meters, [insert("Bow", "8=Trees 62=3 41=-1")], [bow])
  flat = flatten_one(file, Options { window: square })
  expect geometry_in(flat) == ["open", "VERTEX 6 5 0.414", "VERTEX 10 1"]
  expect flat.dxf.contains("POLYLINE\n8\nTrees\n62\n3\n") and flat.dxf.contains("42\n0.41421")
}

test "a turned window is turned back" {
  model: List<Text> = [
    "LINE 10=95 20=90 11=95 21=110",
    "LINE 10=100 20=100 11=100 21=120",
    "LINE 10=100 20=100 11=110 21=90",
  ]

  degrees = each(90.0, -270.0, 450.0)
  window = Window { x: 100.0, y: 100.0, width: 20.0, height: 10.0, degrees }
  flat = cut(model, Options { window })
  expect geometry_in(flat) == ["LINE 0 5 10 5", "LINE 0 0 20 0"] and counts_in(flat) == ["0 1 1 1"]
}

test "the window is in the drawings' combined unit" {
  files = [in_unit(meters, []), in_unit(millimeters, ["LINE 10=0 20=5000 11=30000 21=5000"])]
  options = Options { window: square, scale: 200.0, unit: each(:unstated, :feet) }
  expect geometry_in(flatten_all(files, options)) == ["LINE 0 25 50 25"]
}

fn grove() -> List<Text> {
  trees = [5, 10, 11].map(x => "CIRCLE 8=Trees 10={x} 20=5 40=1")
  trees + ["LINE 8=Buildings 10=20 20=0 11=30 21=0", "TEXT 10=50 20=50"]
}

test "a window may be empty, and every layer is counted" {
  flat = cut(grove(), Options { window: square, layers: :only(["Buildings"]) })
  expect geometry_in(flat).is_empty()
  expect counts_in(flat) == ["0 0 0 0", "Trees 1 1 1", "Buildings 0 0 1"]
  expect flat.report.layers.map(layer => layer.shape_count) == [0, 3, 1]
  expect omissions_in(flat) == ["1 TEXT unsupported"]
}

test "pieces are counted before trimming, and bytes after" {
  expect cut(grove(), Options { window: square, max_pieces: 5 }) succeeds
  expect cut(grove(), Options { window: square, max_pieces: 4 }) fails Refusal {
    problem: :too_many_pieces(4),
    ..,
  }

  // This leaves four parts.
  expect cut(["CIRCLE 10=5 20=5 40=6"], Options { window: square, max_pieces: 1 }) succeeds

  max_bytes = cut(grove(), Options { window: square }).dxf.size
  expect cut(grove(), Options { window: square, max_bytes }) succeeds
  expect cut(grove(), Options { max_bytes }) fails Refusal { problem: :too_many_bytes(_), .. }
}

test "a window needs finite numbers and an area" {
  not_finite = each(F64.infinity(), -F64.infinity(), F64.nan())
  window = each(
    Window { ..square, x: not_finite },
    Window { ..square, y: not_finite },
    Window { ..square, degrees: not_finite },
    Window { ..square, width: each(0.0, -1.0, not_finite) },
    Window { ..square, height: each(0.0, -1.0, not_finite) },
  )

  expect cut(grove(), Options { window }) fails Refusal { drawing: none, problem: :bad_window }
}

test "a window that moves a shape past the largest number is refused" {
  expect cut(["CIRCLE 10=1e308 20=0 40=1"], Options {
    window: Window { ..square, x: -1e308 },
  }) fails Refusal { drawing: 0, problem: :out_of_range }
}

// ---- The frame

test "the frame is written last, on a layer that the plan defines" {
  flat = cut(["LWPOLYLINE 70=1 10=8 20=2 10=14 20=2 10=14 20=6 10=8 20=6"], Options {
    window: square,
    frame: "Edge",
  })

  expect geometry_in(flat).join(", ").replace("VERTEX ", "")
    == "open, 10 6, 8 6, 8 2, 10 2, closed, 0 0, 10 0, 10 10, 0 10"
  expect flat.dxf.contains("POLYLINE\n8\nEdge\n62\n7\n66\n1\n10\n0\n20\n0\n70\n1\n")
  expect flat.dxf.contains("TABLE\n2\nLAYER\n70\n2\n")
    and flat.dxf.contains("LAYER\n2\nEdge\n70\n0\n62\n7\n")
}

test "the frame is at the model's scale, whichever layers are chosen" {
  window = Window { x: 7.0, y: 9.0, width: 20.0, height: 10.0, degrees: 30.0 }
  flat = cut(grove(), Options { window, frame: "Edge", scale: 200.0, layers: :only([]) })
  expect geometry_in(flat)
    == ["closed", "VERTEX 0 0", "VERTEX 100 0", "VERTEX 100 50", "VERTEX 0 50"]
}

test "no count includes the frame, but the limit on bytes does" {
  plain = cut(grove(), Options { window: square })
  options = Options { window: square, frame: "Edge", max_pieces: 5 }
  framed = cut(grove(), options)
  expect framed.report == plain.report
  expect cut(grove(), Options { ..options, max_bytes: framed.dxf.size }) succeeds
  expect cut(grove(), Options { ..options, max_bytes: framed.dxf.size - 1 }) fails Refusal {
    problem: :too_many_bytes(_),
    ..,
  }
}

test "a frame needs a window" {
  expect cut(grove(), Options { frame: "Edge" }) fails Refusal {
    drawing: none,
    problem: :frame_without_window,
  }
}

test "a frame needs a new layer, even if the old one is empty or isn't chosen" {
  files = [in_unit(meters, grove()), samples.drawing(["LAYER 2=Unused"], [], [])]
  frame: Text = each("", " \t", "0", " 0 ", "TREES", " trees", "Unused")
  options = Options { window: square, frame, layers: each(:all, :only(["Buildings"])) }
  expect flatten_all(files, options) fails Refusal { drawing: none, problem: :bad_frame_layer(_) }
}

test "a layer with only hidden shapes can't be chosen, and can be the frame's" {
  model: List<Text> = [line("8=A {each("60=1", "67=1")}")]
  expect cut(model, Options { layers: :only(["A"]) }) fails Refusal {
    problem: :unknown_layer("A"),
    ..,
  }

  expect cut(model, Options { window: square, frame: "A" }).dxf.contains("POLYLINE\n8\nA\n")
}

test "the frame's layer can't be chosen" {
  options = Options { window: square, frame: "Edge", layers: :only(["Edge"]) }
  expect cut([line("8=A 60=1")], options) fails Refusal { problem: :unknown_layer("Edge"), .. }
}

test "layer 0 can't be the frame's, even with no drawings" {
  expect flatten_all([], Options { window: square, frame: "0" }) fails Refusal {
    problem: :bad_frame_layer("0"),
    ..,
  }
}

test "the frame's layer is escaped like any other" {
  flat = cut([], Options { window: square, frame: "Ä\n0" })
  expect flat.dxf.contains("POLYLINE\n8\n\\U+00C4\\U+000A0\n62\n")
}

test "a frame that's scaled past the largest number is refused" {
  expect cut([], Options {
    window: Window { ..square, width: 1e307 },
    frame: "Edge",
    scale: 1.0,
  }) fails Refusal { problem: :out_of_range, .. }
}
