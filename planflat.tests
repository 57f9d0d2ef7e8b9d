import ./dxf/samples {
  block, feet, file, in_unit, inches, insert, line, meters, millimeters, no_unit,
}
import ./tests/flattening { flatten_all, flatten_one, omissions_in }

fn park() -> Text {
  oak = block("Oak", [
    line("62=0"),
    "ARC 10=0 20=0 40=2 50=0 51=90",
    "CIRCLE 8=Stämme 10=0 20=0 40=0.25",
    "LWPOLYLINE 70=1 10=0 20=0 42=1 10=4 20=0",
    "HATCH",
  ])

  model: List<Text> = ["INSERT 2=Oak 8=Trees 62=1 10=10 20=20 41=-1", line("8=Roads")]
  samples.drawing(["LAYER 2=Trees 62=3"], [oak], model)
}

test "the chosen layers are written as one flat drawing" {
  flat = flatten_one(park(), Options { layers: :only(["TREES", "stämme"]) })
  expect flat.dxf == file([
    "SECTION 2=HEADER 9=$ACADVER 1=AC1009 ENDSEC",
    "SECTION 2=TABLES",
    "TABLE 2=LTYPE 70=1 LTYPE 2=CONTINUOUS 70=0 3=Solid~line 72=65 73=0 40=0 ENDTAB",
    "TABLE 2=LAYER 70=2",
    "LAYER 2=Trees 70=0 62=3 6=CONTINUOUS",
    `LAYER 2=St\U+00E4mme 70=0 62=7 6=CONTINUOUS`,
    "ENDTAB ENDSEC",
    "SECTION 2=ENTITIES",
    "LINE 8=Trees 62=1 10=10 20=20 11=9 21=20",
    "ARC 8=Trees 62=3 10=10 20=20 40=2 50=90 51=180",
    `CIRCLE 8=St\U+00E4mme 62=7 10=10 20=20 40=0.25`,
    "POLYLINE 8=Trees 62=3 66=1 10=0 20=0 70=1",
    "VERTEX 8=Trees 62=3 10=10 20=20 42=-1 VERTEX 8=Trees 62=3 10=6 20=20 SEQEND 8=Trees 62=3",
    "ENDSEC",
  ])

  expect flat.report.omissions == [Omission { kind: "HATCH", reason: :unsupported, count: 1 }]
  expect flat.report.layers.map(layer => layer.is_chosen) == [false, true, true, false]
}

test "layers whose names are different words stay apart" {
  plan = samples.drawing([], [], [line("8=Maße"), line("8=Masse")])
  layers = flatten_one(plan, Options { layers: :only(["MASSE"]) }).report.layers
  expect layers.map(layer => "{layer.name} {layer.shape_count} {layer.is_chosen}")
    == ["0 0 false", "Maße 1 false", "Masse 1 true"]
}

test "a layer that's defined with a blank name is refused, and doesn't recolor layer 0" {
  blank = each("", "~~~", "\u{a0}", `\U+0020`)
  layers: List<Text> = ["LAYER 2=0 62=3", "LAYER 2={blank} 62=1"]
  expect flatten_one(samples.drawing(layers, [], [line("8=0")])) fails Refusal {
    drawing: 0,
    problem: :malformed(_),
  }
}

test "a shape whose layer is blank is on layer 0, and has its color" {
  plan = samples.drawing(["LAYER 2=0 62=3"], [], [line("8={each("", "~~~")}")])
  expect flatten_one(plan).dxf.contains("LINE\n8\n0\n62\n3\n")
}

test "a layer that's defined twice has its first spelling, and the last color that it's given" {
  (second, color) = each(("LAYER 2=TREES 62=1", 1), ("LAYER 2=TREES", 3))
  plan = samples.drawing(["LAYER 2=Trees 62=3", second], [], [line("8=trees")])
  expect flatten_one(plan).dxf.contains("LINE\n8\nTrees\n62\n{color}\n")
}

test "a chosen layer is written even if it's frozen and off, and so is its placement's" {
  layers: List<Text> = ["LAYER 2=Walls 70=1 62=-5", "LAYER 2=Old 70=1"]
  plan = samples.drawing(layers, [block("Hut", [line("8=Walls")])], [insert("Hut", "8=Old")])
  expect flatten_one(plan, Options { layers: :only(["Walls"]) }).dxf
    .contains("LINE\n8\nWalls\n62\n5\n")
}

test "flattening a flat drawing changes nothing" {
  once = flatten_one(park()).dxf
  expect flatten_one(once).dxf == once
}

test "a polyline is closed only if it was drawn closed" {
  // 128 only says how a line type is drawn.
  (given, written) = each((0, 0), (1, 1), (128, 0), (129, 1))
  wall = samples.drawing([], [], ["LWPOLYLINE 70={given} 10=0 20=0 10=4 20=0 10=4 20=3"])
  expect flatten_one(wall).dxf.contains("66\n1\n10\n0\n20\n0\n70\n{written}\n0\nVERTEX\n")
}

test "survey coordinates keep every digit" {
  survey = samples.drawing([], [], ["LINE 10=5432109.876543211 20=1e-9 11=0.1 21=-0"])
  expect flatten_one(survey).dxf.contains("10\n5432109.876543211\n20\n1e-9\n11\n0.1\n21\n0\n")
}

test "each drawing has its own blocks" {
  other = samples.drawing([], [block("Oak", ["SPLINE"])], [insert("Oak")])
  expect omissions_in(flatten_all([park(), other]))
    == ["1 HATCH unsupported", "1 SPLINE unsupported"]
}

test "what's on each print sheet is counted" {
  second = block(each("*Paper_Space0", "*Paper_Space", "$PAPER_SPACE"), ["TEXT 67=1", "TEXT"])
  expect flatten_one(samples.drawing([], [second], ["TEXT 67=1"])).report.omissions
    == [Omission { kind: "TEXT", reason: :paper_space, count: 3 }]
}

test "what's left out is counted under its reason, and a grid of another file counts as one" {
  model: List<Text> = [
    "LWPOLYLINE 10=0 20=0",
    line("60=1"),
    line("67=1"),
    insert("Map", "70=2 71=3"),
  ]

  expect omissions_in(flatten_one(samples.drawing([], ["BLOCK 2=Map 70=4 ENDBLK"], model)))
    == ["1 INSERT external", "1 LINE invisible", "1 LINE paper_space", "1 LWPOLYLINE empty"]
}

test "a grid's attribute counts once, and its definition counts for each copy" {
  model: List<Text> = [insert("Bay", "66=1 70=3 71=2"), "ATTRIB SEQEND"]
  flat = flatten_one(samples.drawing([], [block("Bay", [line(), "ATTDEF"])], model))
  expect flat.dxf.count("\nLINE\n") == 6
  expect omissions_in(flat) == ["6 ATTDEF unsupported", "1 ATTRIB unsupported"]
}

// Flattens a drawing of one line in each of these units.
fn lines_in(units: [Int], options: Options = Options {}) -> Flat {
  flatten_all(units.map(unit => in_unit(unit, [line()])), options)
}

test "drawings are converted to the first unit that's given" {
  flat = lines_in([no_unit, millimeters, meters, no_unit])
  expect flat.report.unit == :millimeters and flat.dxf.contains("$INSUNITS\n70\n4\n")
  expect flat.report.sources.map(source => source.scale) == [1.0, 1.0, 1000.0, 1.0]
  expect flat.dxf.count("\n11\n1\n") == 3 and flat.dxf.count("\n11\n1000\n") == 1
}

test "a converted drawing keeps its proportions, so its circles stay round" {
  model: List<Text> = ["LINE 10=1 20=2 11=3 21=4", "CIRCLE 10=5 20=6 40=7"]
  expect flatten_all([in_unit(inches, [line()]), in_unit(feet, model)]).dxf.ends_with(file([
    "LINE 8=0 62=7 10=12 20=24 11=36 21=48",
    "CIRCLE 8=0 62=7 10=60 20=72 40=84 ENDSEC",
  ]))
}

test "the caller's unit only counts if no drawing states one" {
  unstated = lines_in([no_unit, no_unit], Options { unit: :feet })
  expect unstated.report.unit == :feet and unstated.report.sources[0].unit == :unstated
  expect unstated.dxf == lines_in([feet, feet]).dxf

  stated = each([no_unit, meters], [meters, no_unit])
  plain = lines_in(stated)
  expect lines_in(stated, Options { unit: :feet })
    == Flat { ..plain, report: Report { ..plain.report, unit_used_instead: Unit.meters } }
}

// Takes the caller's unit, and the numbers of those that the drawings state.
fn used_instead(unit: Unit, stated: [Int]) -> Unit? {
  lines_in(stated, Options { unit, scale: each<F64?>(none, 500.0) }).report.unit_used_instead
}

test "the report gives the drawings' combined unit, if that isn't the caller's" {
  stated = each<List<Int>>([millimeters], [no_unit, millimeters], [millimeters, meters])
  expect used_instead(:meters, stated) == Unit.millimeters
  expect used_instead(:millimeters, stated) is none
  expect used_instead(:unstated, stated) is none
  expect used_instead(:meters, [no_unit]) is none
}

fn road() -> Text { in_unit(meters, ["LINE 10=0 20=0 11=100 21=0"]) }
fn path() -> Text { in_unit(millimeters, ["LINE 10=0 20=0 11=0 21=50000"]) }

test "two drawings that are joined in one file are refused" {
  ending = each("0\nEOF\n", "0\nEOF\n999\nnext\n", "", "0\nEOF", "0\nEOF999\nnext\n")
  expect flatten_one(road().replace("0\nEOF\n", ending) + path()) fails Refusal {
    drawing: 0,
    problem: :joined_drawings,
  }
}

test "a second drawing is noticed even if it's in a form that can't be read" {
  binary = "AutoCAD Binary DXF\r\n\u{1a}\u{0}\u{0}\u{0}SECTION\u{0}\u{2}\u{0}HEADER\u{0}"
  second = each<Text>(binary, path().replace("\n", "\r"))
  expect flatten_one(road() + second) fails Refusal { drawing: 0, problem: :joined_drawings }
}

test "given as two files, each is scaled from its own unit" {
  expect flatten_all([road(), path()], Options { scale: 500.0 }).dxf.ends_with(file([
    "LINE 8=0 62=7 10=0 20=0 11=200 21=0",
    "LINE 8=0 62=7 10=0 20=0 11=0 21=100 ENDSEC",
  ]))
}

test "a second section of shapes is part of the drawing, if there's no EOF record before it" {
  second = file(["SECTION 2=ENTITIES LINE 10=0 20=0 11=0 21=3 ENDSEC"])
  both = in_unit(meters, [line()]).replace("0\nEOF\n", second)
  expect flatten_one(both, Options { scale: 500.0 }).dxf.ends_with(file([
    "LINE 8=0 62=7 10=0 20=0 11=2 21=0",
    "LINE 8=0 62=7 10=0 20=0 11=0 21=6 ENDSEC",
  ]))
}

test "anything but a section may follow the EOF record" {
  rest =
    each("\n\r\n\n", "\u{1a}", "saved on Tuesday\n", "999\nSECTION\n", "10\nSECTION\n", "0\nEOF")
  expect flatten_one(road() + rest) == flatten_one(road())
}

test "a unit that the format doesn't have is refused" {
  expect lines_in([24]).report.unit == :survey_miles
  expect lines_in([each(-1, 25)]) fails Refusal { drawing: 0, problem: :malformed(_) }
}

test "RGB colors and clipping boundaries are reported, since the plan doesn't have them" {
  dxf = file([
    "SECTION 2=TABLES LAYER 2=Trees 62=3 420=65281 ENDSEC",
    "SECTION 2=ENTITIES {line("62=1 420=16711681")} HATCH 420=1 ENDSEC",
    "SECTION 2=OBJECTS SPATIAL_FILTER DICTIONARY ENDSEC",
  ])

  flat = flatten_one(dxf)
  expect flat.report.sources[0].ignored == Ignored { true_colors: 2, clips: 1 }
  expect flat.dxf.contains("LINE\n8\n0\n62\n1\n")
}

test "each drawing has its own factor and its own losses, and the scale changes neither" {
  second = file([
    "SECTION 2=HEADER 9=$INSUNITS 70=4 ENDSEC",
    "SECTION 2=ENTITIES LINE 62=1 420=255 10=0 20=0 11=2000 21=0 ENDSEC",
    "SECTION 2=OBJECTS SPATIAL_FILTER SPATIAL_FILTER ENDSEC",
  ])

  (scale, end) = each<(F64?, Int)>((none, 2), (500.0, 4))
  flat = flatten_all([in_unit(meters, [line()]), second], Options { scale })
  expect flat.dxf.ends_with(file(["LINE 8=0 62=1 10=0 20=0 11={end} 21=0 ENDSEC"]))
  expect flat.report.sources == [
    Source { unit: :meters, scale: 1.0, ignored: Ignored {} },
    Source { unit: :millimeters, scale: 0.001, ignored: Ignored { true_colors: 1, clips: 2 } },
  ]
}

test "only what's kept counts as an RGB color, and only a boundary as a clip" {
  dxf = file([
    "SECTION 2=ENTITIES HATCH 420=1 {line("60=1 420=1")} {line()} ENDSEC",
    "SECTION 2=OBJECTS DICTIONARY ENDSEC",
  ])

  expect flatten_one(dxf).report.sources[0].ignored == Ignored { true_colors: 0, clips: 0 }
}

test "a refusal says which drawing it's about" {
  expect flatten_all([park(), "0\nSECTION\n"]) fails Refusal { drawing: 1, problem: :truncated }

  expect flatten_one(park(), Options { layers: :only(["Tres"]) }) fails Refusal {
    drawing: none,
    problem: :unknown_layer("Tres"),
  }
}

test "the drawings share one limit on pieces" {
  expect flatten_all([park(), park()], Options { max_pieces: 16 }) succeeds
  expect flatten_all([park(), park()], Options { max_pieces: 15 }) fails Refusal {
    drawing: 1,
    problem: :too_many_pieces(15),
  }
}

test "the output has a limit too" {
  size = flatten_one(park()).dxf.size
  expect flatten_one(park(), Options { max_bytes: size }) succeeds
  expect flatten_one(park(), Options { max_bytes: size - 1 }) fails Refusal {
    drawing: none,
    problem: :too_many_bytes(_),
  }
}

test "no drawings make an empty plan" {
  expect flatten([], Options {}).dxf.ends_with("ENTITIES\n0\nENDSEC\n0\nEOF\n")
}

test describe {
  :not_text                    => "this is a binary drawing, so save it as a text (ASCII) DXF"
  :truncated                   => "the file ends before its EOF record"
  :unknown_layer("A")          => "no drawing has a layer named A"
  :missing_block("A")          => "block A is placed, but never defined"
  :ambiguous_block("A")        => "block A is defined more than once"
  :too_many_bytes(9)           => "the flat drawing would be more than 9 bytes (max_bytes)"
  :out_of_range                => "a shape is moved or scaled past the largest number"
  Problem.at(7, "a number")    => "line 7: expected a number"
  :circular_blocks(["A", "B"]) => "these blocks contain themselves: A, B"
  :too_many_pieces(9)          => "the plan expands to more than 9 pieces (max_pieces)"
  :bad_scale                   => "the scale has to be a finite number above zero"
  :scale_without_unit          => "the scale needs a unit, and no drawing states one"
  :bad_window                  => "the window needs finite numbers, and a width and height above zero"
  :bad_tolerance               => "the tolerance has to be a finite number above zero"
  :joined_drawings             => "this has more than one drawing, so give each drawing as its own file"
  :frame_without_window        => "the frame needs a window"
  :bad_frame_layer("A")        => `the frame needs a new layer, and "A" is blank, 0 or in a drawing`
}
