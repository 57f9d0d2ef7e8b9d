// Cuts sites out of small drawings, and reads back what was written.

import /dxf/samples { line }
import /planflat { Flat, Options, Refusal, flatten }
import ./written { written_records }

const meters = 6
const millimeters = 4

fn in_unit(unit: Int, model: [Text], blocks: [Text] = []) -> Text {
  samples.drawing([], blocks, model, "9=$INSUNITS 70={unit}")
}

fn cut(model: [Text], options: Options) -> Flat { flatten([in_unit(meters, model).bytes], options) }

// Lists each record's geometry, to five places.
fn shapes_in(flat: Flat) -> List<Text> {
  written_records(flat.dxf).filter_map(record => {
    codes = match record.kind {
      "LINE" | "ARC" | "CIRCLE" | "VERTEX" => "10 20 11 21 40 50 51 42"
      "POLYLINE" => return if record.text("70") == "1" { "closed" } else { "open" }
      else => return none
    }

    numbers = codes.words().filter(code => record.values.has(code))
    "{record.kind} {numbers.map(code => "{record.number(code).round_to(5) + 0.0}").join(" ")}"
  })
}

fn is_in_millimeters(flat: Flat) -> Bool {
  flat.report.unit == :millimeters and flat.dxf.contains("$INSUNITS\n70\n4\n")
}

test "without a window, every kind of shape is scaled about 0,0" {
  model: List<Text> = [
    "LINE 10=1 20=2 11=-3 21=4",
    "CIRCLE 10=5 20=6 40=7",
    "ARC 10=1 20=1 40=2 50=350 51=20",
    "LWPOLYLINE 70=1 10=1 20=0 42=-0.5 10=4 20=3",
  ]

  flat = cut(model, Options { scale: 500.0 })
  expect is_in_millimeters(flat)
  expect shapes_in(flat) == [
    "LINE 2 4 -6 8", "CIRCLE 10 12 14", "ARC 2 2 4 350 20", "closed", "VERTEX 2 0 -0.5",
    "VERTEX 8 6",
  ]
}

test "a scale needn't be whole, and may enlarge" {
  expect shapes_in(cut([line()], Options { scale: 62.5 })) == ["LINE 0 0 16 0"]
  expect shapes_in(cut([line()], Options { scale: 0.5 })) == ["LINE 0 0 2000 0"]
}

test "a scale needs a unit, which the caller can give" {
  bare = in_unit(0, ["LINE 10=0 20=0 11=10 21=0"])
  expect flatten([bare.bytes], Options { scale: 200.0 }) fails Refusal {
    drawing: none,
    problem: :scale_without_unit,
  }

  flat = flatten([bare.bytes], Options { scale: 200.0, unit: :feet })
  expect is_in_millimeters(flat) and shapes_in(flat) == ["LINE 0 0 15.24 0"]
}

test "a drawing with no unit is scaled in the unit that a later one states" {
  files = [in_unit(0, [line()]), in_unit(meters, [line()]), in_unit(millimeters, [line()])]
  flat = flatten(files.map(file => file.bytes), Options { scale: 100.0, unit: :feet })
  expect shapes_in(flat) == ["LINE 0 0 10 0", "LINE 0 0 10 0", "LINE 0 0 0.01 0"]
  expect flat.report.sources.map(source => source.scale) == [1.0, 1.0, 0.001]
}

test "a scale that isn't a finite number above zero is refused" {
  expect cut([line()], Options {
    scale: each(-500.0, 0.0, F64.infinity(), F64.nan()),
  }) fails Refusal { drawing: none, problem: :bad_scale }
}

test "a scale that takes a shape past the largest number is refused, if the shape is written" {
  far: List<Text> = [each("LINE 10=0 20=0 11=1e306 21=0", "CIRCLE 10=0 20=0 40=1e306")]
  expect cut(far, Options { scale: each(1.0, 1e-320) }) fails Refusal { problem: :out_of_range, .. }
  expect cut(far, Options { scale: 1.0, layers: :only([]) }) succeeds
}
