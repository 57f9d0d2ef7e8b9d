// Compares the library with a plain model on random drawings. The model recurses, carries a few
// points of each shape through one placement at a time, and reads the output with its own parser.
// It shares no code with the library.

import random
import /planflat { Options, flatten }
import ./sketches {
  Corner, Group, Item, Place, Spot, Sweep, by_block, by_layer, dxf_for, layer_colors, random_groups,
  spacing,
}

// A circle's spots are its center and one on it. Any other shape's are the ends and the middle of
// each edge. A shape with curves also has a `gauge`, which begins as the corner of a unit square in
// its plane and the two corners next to that, and so shows how the plane has been stretched.
data Mark { kind: Text, layer: Text, color: Int, spots: List<Spot>, gauge: List<Spot> = [] }

fn Mark.moved(self, move: fn(Spot) -> Spot) -> Mark {
  Mark { ..self, spots: @spots.map(spot => move(spot)), gauge: @gauge.map(spot => move(spot)) }
}

// By what part of their size the mark's curves are out of round, when they're seen from above.
fn Mark.distortion(self) -> F64 {
  [corner, across, along] = @gauge else return 0.0
  (u, v) = (minus(across, corner), minus(along, corner))
  (uu, vv, uv) = (u.0 * u.0 + u.1 * u.1, v.0 * v.0 + v.1 * v.1, u.0 * v.0 + u.1 * v.1)
  (uu - vv).hypot(2.0 * uv) / (uu + vv)
}

// Says why the report should count the mark as left out, if it should.
fn Mark.omission(self) -> Text? {
  if @kind == "HATCH" { return "HATCH unsupported" }
  if @distortion() > 1e-6 { "{@kind} distorted" } else { none }
}

fn plus(a: Spot, b: Spot) -> Spot { (a.0 + b.0, a.1 + b.1, a.2 + b.2) }
fn minus(a: Spot, b: Spot) -> Spot { plus(a, times(b, -1.0)) }
fn times(a: Spot, factor: F64) -> Spot { (a.0 * factor, a.1 * factor, a.2 * factor) }
fn one_long(a: Spot) -> Spot { times(a, 1.0 / a.0.hypot(a.1).hypot(a.2)) }

// As it's seen from above.
fn distance(a: Spot, b: Spot) -> F64 { (a.0 - b.0).hypot(a.1 - b.1) }

fn turned(spot: Spot, degrees: F64) -> Spot {
  (sin, cos) = (degrees.to_radians().sin(), degrees.to_radians().cos())
  (spot.0 * cos - spot.1 * sin, spot.0 * sin + spot.1 * cos, spot.2)
}

// Takes a spot from a plane's own coordinates to its block's, by the format's rule.
fn out_of_plane(spot: Spot, normal: Spot) -> Spot {
  z = one_long(normal)
  is_near_pole = max(z.0.abs(), z.1.abs()) < 0.015625
  x = one_long(if is_near_pole { (z.2, 0.0, -z.0) } else { (-z.1, z.0, 0.0) })
  y = (z.1 * x.2 - z.2 * x.1, z.2 * x.0 - z.0 * x.2, z.0 * x.1 - z.1 * x.0)
  plus(plus(times(x, spot.0), times(y, spot.1)), times(z, spot.2))
}

fn circle_spots(center: Spot, radius: F64) -> List<Spot> {
  [center, plus(center, (radius, 0.0, 0.0))]
}

fn arc_spots(center: Spot, arc: Sweep) -> List<Spot> {
  [0.0, 0.5, 1.0].map(
    part => plus(center, turned((arc.radius, 0.0, 0.0), arc.start + part * arc.degrees))
  )
}

// A positive bulge puts an edge's middle to the right of its chord.
fn edge_spots(start: Spot, end: Spot, bulge: F64) -> List<Spot> {
  half = times(minus(end, start), 0.5)
  [start, plus(plus(start, half), (half.1 * bulge, -half.0 * bulge, 0.0)), end]
}

fn edges(corners: [Corner], is_closed: Bool) -> List<(Corner, Spot)> {
  count = if is_closed { corners.size } else { corners.size - 1 }
  List.filled_by(count, at => (corners[at], corners[(at + 1) % corners.size].at))
}

fn trail_spots(corners: [Corner], is_closed: Bool) -> List<Spot> {
  edges(corners, is_closed).flat_map(((start, end)) => edge_spots(start.at, end, start.bulge))
}

// Returns what an item shows, in the coordinates of the group that it's in.
fn marks_of(groups: [Group], item: Item, layer: Str, color: Int) -> List<Mark> {
  gauge: List<Spot> = [(0.0, 0.0, 0.0), (1.0, 0.0, 0.0), (0.0, 1.0, 0.0)]
  in_plane: List<Mark> = match item.what {
    :line(end) => return [Mark { kind: "LINE", layer, color, spots: edge_spots(item.at, end, 0.0) }]
    :trail(trail) if trail.form is :spatial => return [
      Mark { kind: "POLYLINE", layer, color, spots: trail_spots(trail.corners, trail.is_closed) },
    ]
    :trail(trail) => {
      is_curved = edges(trail.corners, trail.is_closed).any(((start, _)) => start.bulge != 0.0)
      spots = trail_spots(trail.corners, trail.is_closed).map(((x, y, _)) => (x, y, item.at.2))
      kind = if trail.form is :light { "LWPOLYLINE" } else { "POLYLINE" }
      [Mark { kind, layer, color, spots, gauge: if is_curved { gauge } else { [] } }]
    }
    :circle(radius) => [
      Mark { kind: "CIRCLE", layer, color, spots: circle_spots(item.at, radius), gauge },
    ]
    :arc(arc) => [Mark { kind: "ARC", layer, color, spots: arc_spots(item.at, arc), gauge }]
    :hatch => [Mark { kind: "HATCH", layer, color, spots: [] }]
    :place(place) => {
      inside = marks_in(groups, place.block, layer, color)
      copies(inside, groups[place.block].base, place, item.at)
    }
  }

  in_plane.map(mark => mark.moved(spot => out_of_plane(spot, item.normal)))
}

fn marks_in(groups: [Group], at: Size, outer_layer: Str, outer_color: Int) -> List<Mark> {
  var own = List<Mark>(), placed = List<Mark>()
  for item in groups[at].items {
    layer: Text = if item.layer == "0" { outer_layer } else { item.layer }
    var color = item.color
    if item.color == by_block { color = outer_color }
    if item.color == by_layer { color = Map.of_pairs(layer_colors).get(layer) else 7 }

    marks = marks_of(groups, item, layer, color)
    if item.what is :place(_) { placed.append(marks) } else { own.append(marks) }
  }

  own + placed
}

fn copies(marks: [Mark], base: Spot, place: Place, at: Spot) -> List<Mark> {
  var all = List<Mark>()
  for row in 0..place.rows {
    for column in 0..place.columns {
      cell = (F64(column) * spacing.0, F64(row) * spacing.1, 0.0)
      for mark in marks {
        all.push(mark.moved(spot => {
          (x, y, z) = minus(spot, base)
          scaled = (x * place.scale.0, y * place.scale.1, z * place.scale.2)
          plus(at, turned(plus(scaled, cell), place.degrees))
        }))
      }
    }
  }

  all
}

// ---- Reading the output

data Written { kind: Text, values: Map<Text, Text> = Map() }

fn Written.text(self, code: Str) -> Text { @values.get(code) else panic("no group {code}") }
fn Written.number(self, code: Str) -> F64 { @text(code).to_float() else panic("not a number") }
fn Written.spot(self) -> Spot { (@number("10"), @number("20"), 0.0) }

fn written_corners(records: [Written]) -> List<Corner> {
  count = records.find_where(record => record.kind != "VERTEX") else panic("no SEQEND")
  records[..count].map(vertex => Corner {
    at: vertex.spot(),
    bulge: if vertex.values.has("42") { vertex.number("42") } else { 0.0 },
  })
}

fn written_marks(dxf: Str) -> List<Mark> {
  var records = List<Written>(), marks = List<Mark>()
  for pair in dxf.lines().chunks(2) {
    if pair[0] == "0" { records.push(Written { kind: pair[1] }) }
    records[records.size - 1].values[pair[0]] = pair[1]
  }

  for at, record in records {
    spots: List<Spot> = match record.kind {
      "LINE" => edge_spots(record.spot(), (record.number("11"), record.number("21"), 0.0), 0.0)
      "CIRCLE" => circle_spots(record.spot(), record.number("40"))
      "ARC" => {
        start = record.number("50")
        degrees = (record.number("51") - start).floor_mod(360.0)
        arc_spots(record.spot(), Sweep { radius: record.number("40"), start, degrees })
      }
      "POLYLINE" => trail_spots(written_corners(records[at + 1..]), record.text("70") == "1")
      else => continue
    }

    color = record.text("62").to_int() else panic("not a color")
    marks.push(Mark { kind: record.kind, layer: record.text("8"), color, spots })
  }

  marks
}

// ---- The comparison

fn is_same_curve(written: [Spot], mark: Mark) -> Bool {
  // Tilts can nearly cancel, and leave a curve that's just round enough to be written as round.
  // The largest is about 1,000 units across.
  tolerance = 1e-9 + mark.distortion() * 1000.0
  wanted = mark.spots
  if written.size != wanted.size { return false }
  if mark.kind == "CIRCLE" {
    return distance(written[0], wanted[0]) < tolerance
      and distance(written[0], written[1]).is_near(distance(wanted[0], wanted[1]), tolerance)
  }

  // An arc is always written counterclockwise, so it may run the other way.
  is_along(written, wanted, tolerance)
    or (mark.kind == "ARC" and is_along(written, wanted.reversed(), tolerance))
}

fn is_along(a: [Spot], b: [Spot], tolerance: F64) -> Bool {
  every at in 0..a.size { distance(a[at], b[at]) < tolerance }
}

test "the plan agrees with a plain model" (seed: u32) {
  var rng = random.new(seed)
  for _ in 0..5 {
    groups = random_groups(edit rng)
    shown = marks_in(groups, groups.size - 1, "0", 7)
    chosen = layer_colors.map(((name, _)) => name).filter(_ => rng.below(3) > 0)
    is_all = rng.below(2) == 0
    dxf = dxf_for(groups)
    flat = flatten([dxf.bytes], Options { layers: if is_all { :all } else { :only(chosen) } })

    shapes = shown.filter(mark => mark.omission() is none)
    wanted = shapes.filter(mark => is_all or chosen.has(mark.layer))
    written = written_marks(flat.dxf)
    expect written.size == wanted.size
    for at, mark in wanted {
      expect written[at].kind == mark.kind.trim_prefix("LW")
      expect written[at].layer == mark.layer and written[at].color == mark.color
      expect is_same_curve(written[at].spots, mark)
    }

    counted = flat.report.omissions.flat_map(
      omission => List.filled(omission.count, "{omission.kind} {omission.reason.name}")
    )
    expect counted.sorted() == shown.filter_map(mark => mark.omission()).sorted()
    for layer in flat.report.layers {
      expect layer.shape_count == shapes.count(mark => mark.layer == layer.name)
    }
  }
}
