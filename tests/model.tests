// Compares the library with a plain model on random drawings. The model recurses, carries a few
// points of each shape through one placement at a time, and reads the output with its own parser.
// It shares no code with the library.

import random
import /planflat { Options, flatten }
import ./sketches {
  Group, Place, Spot, Sweep, by_block, by_layer, dxf_for, layer_colors, random_groups, spacing,
}

// An open shape's spots are its two ends and its middle. A circle's are its center and one on it.
data Mark { kind: Text, layer: Text, color: Int, spots: List<Spot> }

fn plus(a: Spot, b: Spot) -> Spot { (a.0 + b.0, a.1 + b.1) }
fn distance(a: Spot, b: Spot) -> F64 { (a.0 - b.0).hypot(a.1 - b.1) }

fn turned(spot: Spot, degrees: F64) -> Spot {
  (sin, cos) = (degrees.to_radians().sin(), degrees.to_radians().cos())
  (spot.0 * cos - spot.1 * sin, spot.0 * sin + spot.1 * cos)
}

fn arc_spots(center: Spot, arc: Sweep) -> List<Spot> {
  [0.0, 0.5, 1.0].map(
    part => plus(center, turned((arc.radius, 0.0), arc.start + part * arc.degrees))
  )
}

// A positive bulge puts an edge's middle to the right of its chord.
fn bow_spots(start: Spot, end: Spot, bulge: F64) -> List<Spot> {
  half = ((end.0 - start.0) / 2.0, (end.1 - start.1) / 2.0)
  [start, plus(plus(start, half), (half.1 * bulge, -half.0 * bulge)), end]
}

fn marks_in(groups: [Group], at: Size, outer_layer: Str, outer_color: Int) -> List<Mark> {
  var own = List<Mark>(), placed = List<Mark>()
  for item in groups[at].items {
    layer: Text = if item.layer == "0" { outer_layer } else { item.layer }
    var color = item.color
    if item.color == by_block { color = outer_color }
    if item.color == by_layer { color = Map.of_pairs(layer_colors).get(layer) else 7 }

    var marks: List<Mark> = match item.what {
      :line(end) => [Mark { kind: "LINE", layer, color, spots: bow_spots(item.at, end, 0.0) }]
      :circle(radius) => [
        Mark { kind: "CIRCLE", layer, color, spots: [item.at, plus(item.at, (radius, 0.0))] },
      ]
      :arc(arc) => [Mark { kind: "ARC", layer, color, spots: arc_spots(item.at, arc) }]
      :bow(bow) => [
        Mark { kind: "POLYLINE", layer, color, spots: bow_spots(item.at, bow.end, bow.bulge) },
      ]
      :hatch => [Mark { kind: "HATCH", layer, color, spots: [] }]
      :place(place) => copies(
        marks_in(groups, place.block, layer, color),
        groups[place.block].base,
        place,
        item.at,
      )
    }

    if item.is_flipped {
      for edit mark in marks { mark.spots = mark.spots.map(((x, y)) => (-x, y)) }
    }

    if item.what is :place(_) { placed.append(marks) } else { own.append(marks) }
  }

  own + placed
}

fn copies(marks: [Mark], base: Spot, place: Place, at: Spot) -> List<Mark> {
  var all = List<Mark>()
  for row in 0..place.rows {
    for column in 0..place.columns {
      for mark in marks {
        spots = mark.spots.map(((x, y)) => {
          scaled = ((x - base.0) * place.scale.0, (y - base.1) * place.scale.1)
          cell = (F64(column) * spacing.0, F64(row) * spacing.1)
          plus(at, turned(plus(scaled, cell), place.degrees))
        })

        all.push(Mark { ..mark, spots })
      }
    }
  }

  all
}

// ---- Reading the output

data Written { kind: Text, values: Map<Text, Text> = Map() }

fn Written.text(self, code: Str) -> Text { @values.get(code) else panic("no group {code}") }
fn Written.number(self, code: Str) -> F64 { @text(code).to_float() else panic("not a number") }
fn Written.spot(self) -> Spot { (@number("10"), @number("20")) }

fn written_marks(dxf: Str) -> List<Mark> {
  var records = List<Written>(), marks = List<Mark>()
  for pair in dxf.lines().chunks(2) {
    if pair[0] == "0" { records.push(Written { kind: pair[1] }) }
    records[records.size - 1].values[pair[0]] = pair[1]
  }

  for at, record in records {
    spots: List<Spot> = match record.kind {
      "LINE" => bow_spots(record.spot(), (record.number("11"), record.number("21")), 0.0)
      "CIRCLE" => [record.spot(), plus(record.spot(), (record.number("40"), 0.0))]
      "ARC" => {
        start = record.number("50")
        degrees = (record.number("51") - start).floor_mod(360.0)
        arc_spots(record.spot(), Sweep { radius: record.number("40"), start, degrees })
      }
      "POLYLINE" => {
        first = records[at + 1]
        bulge = if first.values.has("42") { first.number("42") } else { 0.0 }
        bow_spots(first.spot(), records[at + 2].spot(), bulge)
      }
      else => continue
    }

    color = record.text("62").to_int() else panic("not a color")
    marks.push(Mark { kind: record.kind, layer: record.text("8"), color, spots })
  }

  marks
}

const tolerance = 1e-9

fn is_same_curve(kind: Str, a: [Spot], b: [Spot]) -> Bool {
  if kind == "CIRCLE" {
    return distance(a[0], b[0]) < tolerance
      and distance(a[0], a[1]).is_near(distance(b[0], b[1]), tolerance)
  }

  // An arc is always written counterclockwise, so it may run the other way.
  [0, 1, 2].all(at => distance(a[at], b[at]) < tolerance)
    or (kind == "ARC" and [0, 1, 2].all(at => distance(a[at], b[2 - at]) < tolerance))
}

test "the plan agrees with a plain model" (seed: u32) {
  var rng = random.new(seed)
  for _ in 0..5 {
    groups = random_groups(edit rng)
    shown = marks_in(groups, groups.size - 1, "0", 7)
    chosen = layer_colors.map(((name, _)) => name).filter(_ => rng.below(3) > 0)
    is_all = rng.below(2) == 0
    dxf = dxf_for(groups)
    flat = flatten([dxf.bytes], Options { layers: if is_all { :all } else { :only(chosen) } })

    shapes = shown.filter(mark => mark.kind != "HATCH")
    wanted = shapes.filter(mark => is_all or chosen.has(mark.layer))
    written = written_marks(flat.dxf)
    expect written.size == wanted.size
    for at, mark in wanted {
      expect Mark { ..written[at], spots: mark.spots } == mark
      expect is_same_curve(mark.kind, written[at].spots, mark.spots)
    }

    expect flat.report.omissions.all(omission => omission.kind == "HATCH")
    expect flat.report.omissions.sum(omission => omission.count) == shown.size - shapes.size
    for layer in flat.report.layers {
      expect layer.shape_count == shapes.count(mark => mark.layer == layer.name)
    }
  }
}
