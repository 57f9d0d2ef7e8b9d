// Compares the library with a plain model on random drawings. The model recurses, carries a few
// points of each shape through one placement at a time, and reads the output with its own parser.
// It shares no code with the library.

import math { tau }
import random { Rng }
import /dxf/entities { Reason }
import /dxf/samples { feet, millimeters_in, no_unit }
import /flat/plan { Choice }
import /planflat { Flat, Options, Refusal, default_max_pieces }
import ./flattening { flatten_all }
import ./paths { Spot, distance_to_edge }
import ./sketches {
  Corner, Item, Place, Sketch, Point3, Sweep, What, by_block, by_layer, defined_layers, dxf_for,
  in_any_case, pick, random_sketch, spacing,
}
import ./written { Written, written_records, written_shapes }

// A circle's spots are its center and one on it. Any other shape's are the ends and the middle of
// each edge. A shape with curves also has a `gauge`, which begins as the corner of a unit square in
// its plane and the two corners next to that, and so shows how the plane has been stretched.
// Its `bends` say where each of its edges truly runs.
data Mark {
  kind: Text,
  layer: Text,
  color: Int,
  spots: List<Point3> = [],
  gauge: List<Point3> = [],
  bends: List<Bend> = [],
  is_closed: Bool = false,
  left_out_as: Text? = none,
}

fn Mark.moved(self, move: fn(Point3) -> Point3) -> Mark {
  Mark {
    ..self,
    spots: @spots.map(spot => move(spot)),
    gauge: @gauge.map(spot => move(spot)),
    bends: @bends.map(bend => Bend {
      ..bend,
      center: move(bend.center),
      start: move(bend.start),
      quarter: move(bend.quarter),
      end: move(bend.end),
    }),
  }
}

// One edge. `quarter` is a quarter turn on from its start. A straight edge has no sweep, and only
// its ends count.
data Bend { center: Point3, start: Point3, quarter: Point3, end: Point3, radians: F64 }

fn Bend.about(center: Point3, start: Point3, degrees: F64) -> Bend {
  arm = minus(start, center)
  (quarter, end) = (plus(center, turned(arm, 90.0)), plus(center, turned(arm, degrees)))
  Bend { center, start, quarter, end, radians: degrees.to_radians() }
}

fn Bend.between(start: Point3, end: Point3, bulge: F64) -> Bend {
  if bulge == 0.0 {
    return Bend { center: start, start, quarter: start, end, radians: 0.0 }
  }

  half = times(minus(end, start), 0.5)
  to_center = times(turned(half, 90.0), (1.0 - bulge * bulge) / (2.0 * bulge))
  Bend.about(plus(plus(start, half), to_center), start, (4.0 * bulge.atan()).to_degrees())
}

// `part` runs from 0 at the start to 1 at the end.
fn Bend.at(self, part: F64) -> Point3 {
  if @radians == 0.0 { return plus(@start, times(minus(@end, @start), part)) }
  (cos, sin) = ((@radians * part).cos(), (@radians * part).sin())
  plus(@center, plus(times(minus(@start, @center), cos), times(minus(@quarter, @center), sin)))
}

// How many edges it would need if it were round, at its longest radius. A whole turn needs two.
fn Bend.edges_needed(self, tolerance: F64) -> Int {
  (u, v) = (minus(@start, @center), minus(@quarter, @center))
  (uu, vv, uv) = (u.0 * u.0 + u.1 * u.1, v.0 * v.0 + v.1 * v.1, u.0 * v.0 + u.1 * v.1)
  radius = ((uu + vv + (uu - vv).hypot(2.0 * uv)) / 2.0).sqrt()
  widest = 2.0 * max(1.0 - tolerance / radius, -1.0).acos()
  needed = (@radians.abs() / widest).ceil().to_int() else panic("too fine a tolerance")
  max(needed, if @radians == tau { 2 } else { 1 })
}

// By what part of their size the mark's curves are out of round, when they're seen from above.
fn Mark.distortion(self) -> F64 {
  [corner, across, along] = @gauge else return 0.0
  (u, v) = (minus(across, corner), minus(along, corner))
  (uu, vv, uv) = (u.0 * u.0 + u.1 * u.1, v.0 * v.0 + v.1 * v.1, u.0 * v.0 + u.1 * v.1)
  (uu - vv).hypot(2.0 * uv) / (uu + vv)
}

// Says why the report should count the mark as left out, if it should.
fn Mark.omission(self) -> Text? {
  if @left_out_as is some(reason) { return "{@kind} {reason}" }
  if @distortion() > 1e-6 { "{@kind} distorted" } else { none }
}

fn plus(a: Point3, b: Point3) -> Point3 { (a.0 + b.0, a.1 + b.1, a.2 + b.2) }
fn minus(a: Point3, b: Point3) -> Point3 { plus(a, times(b, -1.0)) }
fn times(a: Point3, factor: F64) -> Point3 { (a.0 * factor, a.1 * factor, a.2 * factor) }
fn one_long(a: Point3) -> Point3 { times(a, 1.0 / a.0.hypot(a.1).hypot(a.2)) }

// As it's seen from above.
fn distance(a: Point3, b: Point3) -> F64 { (a.0 - b.0).hypot(a.1 - b.1) }

fn turned(spot: Point3, degrees: F64) -> Point3 {
  (sin, cos) = (degrees.to_radians().sin(), degrees.to_radians().cos())
  (spot.0 * cos - spot.1 * sin, spot.0 * sin + spot.1 * cos, spot.2)
}

// Takes a spot from a plane's own coordinates to its block's, by the format's rule.
fn out_of_plane(spot: Point3, normal: Point3) -> Point3 {
  z = one_long(normal)
  is_near_pole = max(z.0.abs(), z.1.abs()) < 0.015625
  x = one_long(if is_near_pole { (z.2, 0.0, -z.0) } else { (-z.1, z.0, 0.0) })
  y = (z.1 * x.2 - z.2 * x.1, z.2 * x.0 - z.0 * x.2, z.0 * x.1 - z.1 * x.0)
  plus(plus(times(x, spot.0), times(y, spot.1)), times(z, spot.2))
}

fn circle_spots(center: Point3, radius: F64) -> List<Point3> {
  [center, plus(center, (radius, 0.0, 0.0))]
}

fn arc_spots(center: Point3, arc: Sweep) -> List<Point3> {
  [0.0, 0.5, 1.0].map(
    part => plus(center, turned((arc.radius, 0.0, 0.0), arc.start + part * arc.degrees))
  )
}

// A positive bulge puts an edge's middle to the right of its chord.
fn edge_spots(start: Point3, end: Point3, bulge: F64) -> List<Point3> {
  half = times(minus(end, start), 0.5)
  [start, plus(plus(start, half), (half.1 * bulge, -half.0 * bulge, 0.0)), end]
}

fn edges(corners: [Corner], is_closed: Bool) -> List<(Corner, Point3)> {
  count = if is_closed { corners.size } else { corners.size - 1 }
  List.filled_by(count, at => (corners[at], corners[(at + 1) % corners.size].at))
}

fn trail_spots(corners: [Corner], is_closed: Bool) -> List<Point3> {
  edges(corners, is_closed).flat_map(((start, end)) => edge_spots(start.at, end, start.bulge))
}

fn kind_of(what: What) -> Text {
  match what {
    :line(_) => "LINE"
    :circle(_) => "CIRCLE"
    :arc(_) => "ARC"
    :trail(trail) => if trail.form is :light { "LWPOLYLINE" } else { "POLYLINE" }
    :place(_) | :reference => "INSERT"
    :other(kind) => kind
  }
}

fn hidden_as(item: Item, is_in_model: Bool) -> Text? {
  if item.is_on_sheet and is_in_model { return "paper_space" }
  if item.is_invisible { "invisible" } else { none }
}

// Returns what an item shows, in the coordinates of the group that it's in. `mark` has its look.
fn marks_of(sketch: Sketch, item: Item, mark: Mark) -> List<Mark> {
  gauge: List<Point3> = [(0.0, 0.0, 0.0), (1.0, 0.0, 0.0), (0.0, 1.0, 0.0)]
  in_plane: List<Mark> = match item.what {
    :other(_) => return [Mark { ..mark, left_out_as: "unsupported" }]
    :reference => return [Mark { ..mark, left_out_as: "external" }]
    :trail(trail) if trail.corners.size < 2 => return [Mark { ..mark, left_out_as: "empty" }]
    :line(end) => return [Mark { ..mark, spots: edge_spots(item.at, end, 0.0) }]
    :trail(trail) if trail.form is :spatial =>
      return [Mark { ..mark, spots: trail_spots(trail.corners, trail.is_closed) }]
    :trail(trail) => {
      is_curved = edges(trail.corners, trail.is_closed).any(((start, _)) => start.bulge != 0.0)
      spots = trail_spots(trail.corners, trail.is_closed).map(((x, y, _)) => (x, y, item.at.2))
      bends = edges(trail.corners, trail.is_closed).map(
        ((start, end)) => Bend.between(
          (start.at.0, start.at.1, item.at.2),
          (end.0, end.1, item.at.2),
          start.bulge,
        )
      )

      [
        Mark {
          ..mark,
          spots,
          gauge: if is_curved { gauge } else { [] },
          bends,
          is_closed: trail.is_closed,
        },
      ]
    }
    :circle(radius) => {
      spots = circle_spots(item.at, radius)
      [
        Mark {
          ..mark,
          spots,
          gauge,
          bends: [Bend.about(item.at, spots[1], 360.0)],
          is_closed: true,
        },
      ]
    }
    :arc(arc) => {
      spots = arc_spots(item.at, arc)
      [Mark { ..mark, spots, gauge, bends: [Bend.about(item.at, spots[0], arc.degrees)] }]
    }
    :place(place) => {
      inside = marks_in(sketch, place.block, mark.layer, mark.color)
      copies(inside, sketch.groups[place.block].base, place, item.at)
    }
  }

  in_plane.map(each => each.moved(spot => out_of_plane(spot, item.normal)))
}

// Returns the first of these layers that has this name, as it's spelled there, and its color.
fn look_up(layers: [(Text, Int)], name: Str) -> (Text, Int) {
  layers.first_where(layer => layer.0.equals_no_case_ascii(name)) else (name, 7)
}

fn marks_in(sketch: Sketch, at: Size, outer_layer: Str, outer_color: Int) -> List<Mark> {
  var own = List<Mark>(), placed = List<Mark>()
  for item in sketch.groups[at].items {
    layer: Text = if item.layer == "0" { outer_layer } else { item.layer }
    var color = item.color
    if item.color == by_block { color = outer_color }
    if item.color == by_layer { color = look_up(sketch.layers, layer).1 }

    mark = Mark { kind: kind_of(item.what), layer, color }
    left_out_as = hidden_as(item, at == sketch.groups.size - 1)
    marks: List<Mark> = if left_out_as is none {
      marks_of(sketch, item, mark)
    } else {
      [Mark { ..mark, left_out_as }]
    }

    if item.what is :place(_) { placed.append(marks) } else { own.append(marks) }
  }

  own + placed
}

fn copies(marks: [Mark], base: Point3, place: Place, at: Point3) -> List<Mark> {
  var all = List<Mark>()
  for row in 0..place.rows {
    for column in 0..place.columns {
      cell = (F64(column) * spacing.0, F64(row) * spacing.1, 0.0)
      for mark in marks {
        all.push(mark.moved(spot => {
          (x, y, z) = minus(spot, base)
          scaled = (x * place.scale.0, y * place.scale.1, z * place.scale.2)
          plus(at, turned(plus(scaled, cell), place.degrees))
        }))
      }
    }
  }

  all
}

fn pieces_in(sketch: Sketch, at: Size) -> Int {
  sketch.groups[at].items.sum(item => match item.what {
    _ if hidden_as(item, at == sketch.groups.size - 1) is not none => 1
    :trail(trail) => max(trail.corners.size, 1)
    :place(place) => place.rows * place.columns * (1 + pieces_in(sketch, place.block))
    else => 1
  })
}

fn scale_of(sketch: Sketch, plan_unit: Int) -> F64 {
  if sketch.unit == no_unit { 1.0 } else { millimeters_in(sketch.unit) / millimeters_in(plan_unit) }
}

// ---- Reading the output

fn on_ground(spot: Spot) -> Point3 { (spot.0, spot.1, 0.0) }

fn written_spots(shape: Written) -> List<Point3> {
  at = on_ground(shape.spot())
  match shape.kind {
    "LINE" => edge_spots(at, on_ground(shape.spot(11)), 0.0)
    "CIRCLE" => circle_spots(at, shape.number("40"))
    "ARC" => {
      start = shape.number("50")
      degrees = (shape.number("51") - start).floor_mod(360.0)
      arc_spots(at, Sweep { radius: shape.number("40"), start, degrees })
    }
    else => trail_spots(
      shape.vertices.map(vertex => Corner { at: on_ground(vertex.spot()), bulge: vertex.bulge() }),
      shape.is_closed_polyline(),
    )
  }
}

fn written_marks(flat: Flat) -> List<Mark> {
  written_shapes(flat.dxf).map(shape => Mark {
    kind: shape.kind,
    layer: shape.text("8"),
    color: shape.text("62").to_int() else panic("not a color"),
    spots: written_spots(shape),
    is_closed: shape.is_closed_polyline(),
  })
}

// ---- The comparison

fn is_same_curve(written: [Point3], mark: Mark) -> Bool {
  // Tilts can nearly cancel, and leave a curve that's just round enough to be written as round.
  // The largest is about 1,000 units across.
  tolerance = 1e-9 + mark.distortion() * 1000.0
  wanted = mark.spots
  if written.size != wanted.size { return false }
  if mark.kind == "CIRCLE" {
    return distance(written[0], wanted[0]) < tolerance
      and distance(written[0], written[1]).is_near(distance(wanted[0], wanted[1]), tolerance)
  }

  // An arc is always written counterclockwise, so it may run the other way.
  is_along(written, wanted, tolerance)
    or (mark.kind == "ARC" and is_along(written, wanted.reversed(), tolerance))
}

fn is_along(a: [Point3], b: [Point3], tolerance: F64) -> Bool {
  every at in 0..a.size { distance(a[at], b[at]) < tolerance }
}

// Says whether some written edges follow these bends in turn. Each edge has three spots. This only
// recognizes edges that split a bend evenly.
fn follows(written: [Point3], bends: [Bend], tolerance: F64) -> Bool {
  bend = bends.first() else return written.is_empty()
  most = if bend.radians == 0.0 { 1 } else { 2 * bend.edges_needed(tolerance) }
  any count in 1..=min(most, written.size / 3) {
    (every at in 0..count {
      is_chord_of(bend, at, count, written[3 * at..][..3], tolerance)
    }) and follows(written[3 * count..], bends[1..], tolerance)
  }
}

// A curve runs from one end of its chord to the other. So if all of it is near the chord, then all
// of the chord is near it.
fn is_chord_of(bend: Bend, at: Int, count: Int, edge: [Point3], tolerance: F64) -> Bool {
  (start, end) = (bend.at(F64(at) / F64(count)), bend.at(F64(at + 1) / F64(count)))
  is_along(edge, edge_spots(start, end, 0.0), 1e-9) and every step in 1..8 {
    (x, y, _) = bend.at((F64(at) + F64(step) / 8.0) / F64(count))
    distance_to_edge((x, y), (edge[0].0, edge[0].1), (edge[2].0, edge[2].1)) <= tolerance
  }
}

data Order { sketches: List<Sketch>, chosen: List<Text>? }

fn random_order(edit rng: Rng) -> Order {
  var sketches = List<Sketch>(), chosen = List<Text>()
  for _ in 0..=rng.below(3) { sketches.push(random_sketch(edit rng)) }
  for name in defined_layers {
    if rng.below(3) > 0 { chosen.push(in_any_case(edit rng, name)) }
  }

  Order { sketches, chosen: if rng.below(2) == 0 { chosen } else { none } }
}

fn Order.wants(self, layer: Str) -> Bool {
  if @chosen is some(names) { names.any(name => name.equals_no_case_ascii(layer)) } else { true }
}

fn Order.unit(self) -> Int {
  @sketches.first_where(sketch => sketch.unit != no_unit)?.unit else no_unit
}

fn Order.pieces(self) -> Int {
  @sketches.sum(sketch => pieces_in(sketch, sketch.groups.size - 1) + on_sheets(sketch).size)
}

fn Order.flattened(self, max_pieces: Size, options: Options = Options {}) -> Flat {
  files = @sketches.map(sketch => dxf_for(sketch))
  layers: Choice = if @chosen is some(names) { :only(names) } else { :all }
  flatten_all(files, Options { ..options, layers, max_pieces })
}

fn on_sheets(sketch: Sketch) -> List<Mark> {
  sketch.sheets.flat_map(items => items.map(item => Mark {
    kind: kind_of(item.what),
    layer: "0",
    color: 7,
    left_out_as: "paper_space",
  }))
}

fn shown_by(sketch: Sketch) -> List<Mark> {
  marks_in(sketch, sketch.groups.size - 1, "0", 7) + on_sheets(sketch)
}

test "the plan has the shapes that a plain model gives" (seed: u32) {
  var rng = random.new(seed)
  for _ in 0..5 {
    order = random_order(edit rng)
    written = written_marks(order.flattened(order.pieces()))
    var count = 0
    for sketch in order.sketches {
      scale = scale_of(sketch, order.unit())
      for mark in shown_by(sketch) {
        if mark.omission() is not none or not order.wants(mark.layer) { continue }
        found = try written.get(count)
        expect found.kind == mark.kind.trim_prefix("LW") and found.color == mark.color
        expect found.layer == look_up(order.sketches[0].layers, mark.layer).0
        expect is_same_curve(found.spots.map(spot => times(spot, 1.0 / scale)), mark)
        count += 1
      }
    }

    expect written.size == count
  }
}

test "with a tolerance, short lines follow each curve that a plain model finds distorted" (
  seed: u32,
) {
  var rng = random.new(seed)
  order = random_order(edit rng)
  scale: F64? = if rng.below(2) == 0 { none } else { pick(edit rng, [0.5, 500.0]) }
  unit = if order.unit() == no_unit { feet } else { order.unit() }
  factors = order.sketches.map(
    sketch => scale_of(sketch, unit) * (scale.map(n => millimeters_in(unit) / n) else 1.0)
  )

  // This is from 0.01 to 100 in the drawing whose unit is the longest.
  tolerance = (try factors.max_by(factor => factor)) * (10.0).pow(4.0 * rng.float() - 2.0)
  flat = order.flattened(default_max_pieces, Options { tolerance, scale, unit: :feet })
  written = written_marks(flat)
  var count = 0
  for at, sketch in order.sketches {
    for mark in shown_by(sketch) {
      if mark.left_out_as is not none or not order.wants(mark.layer) { continue }
      found = try written.get(count)
      spots = found.spots.map(spot => times(spot, 1.0 / factors[at]))
      expect found.color == mark.color
      expect found.layer == look_up(order.sketches[0].layers, mark.layer).0
      if mark.omission() is none {
        expect found.kind == mark.kind.trim_prefix("LW") and is_same_curve(spots, mark)
      } else {
        expect found.kind == "POLYLINE" and found.is_closed == mark.is_closed
        expect follows(spots, mark.bends, tolerance / factors[at])
      }

      count += 1
    }
  }

  expect written.size == count

  shown = order.sketches.flat_map(sketch => shown_by(sketch))
  shapes = shown.filter(mark => mark.left_out_as is none)
  for layer in flat.report.layers {
    expect layer.shape_count == shapes.count(mark => mark.layer.equals_no_case_ascii(layer.name))
  }

  expect flat.report.omissions == order.flattened(order.pieces()).report.omissions
    .filter(each => each.reason is not :distorted)
}

test "the report has the counts that a plain model gives" (seed: u32) {
  var rng = random.new(seed)
  for _ in 0..5 {
    order = random_order(edit rng)
    report = order.flattened(order.pieces()).report
    shown = order.sketches.flat_map(sketch => shown_by(sketch))
    counted = report.omissions.flat_map(
      omission => List.filled(omission.count, "{omission.kind} {omission.reason.name}")
    )
    expect counted.sorted() == shown.filter_map(mark => mark.omission()).sorted()

    shapes = shown.filter(mark => mark.omission() is none)
    expect report.layers.sum(layer => layer.shape_count) == shapes.size
    for layer in report.layers {
      expect layer.shape_count == shapes.count(mark => mark.layer.equals_no_case_ascii(layer.name))
      expect layer.is_chosen == order.wants(layer.name)
      expect look_up(order.sketches[0].layers, layer.name) == (layer.name, layer.color)
    }
  }
}

test "the plan's header and layer table agree with the report" (seed: u32) {
  var rng = random.new(seed)
  order = random_order(edit rng)
  flat = order.flattened(order.pieces())
  records = written_records(flat.dxf)
  expect Int(flat.report.unit) == order.unit()
  expect (records[0].values.get("70") else "0") == "{order.unit()}"
  expect flat.report.sources.size == order.sketches.size
  for at, source in flat.report.sources {
    expect Int(source.unit) == order.sketches[at].unit
    expect (source.scale / scale_of(order.sketches[at], order.unit())).is_near(1.0, 1e-15)
  }

  table = records.filter(record => record.kind == "LAYER")
  expect table.map(record => "{record.text("2")} {record.text("62")}")
    == flat.report.layers
      .filter(layer => layer.is_chosen)
      .map(layer => "{layer.name} {layer.color}")
}

// The tests above show that exactly enough pieces are accepted.
test "a limit that's one piece short is refused" (seed: u32) {
  var rng = random.new(seed)
  order = random_order(edit rng)
  expect order.flattened(order.pieces() - 1) fails Refusal { problem: :too_many_pieces(_), .. }
}

test "the random drawings have every outcome, so the comparisons leave none out" {
  var rng = random.new(1), outcomes = Set<Text>()
  for _ in 0..200 {
    for mark in shown_by(random_sketch(edit rng)) { outcomes.add(mark.omission() else mark.kind) }
  }

  for kind in ["ARC", "CIRCLE", "LWPOLYLINE", "POLYLINE"] {
    expect outcomes.has(kind) and outcomes.has("{kind} distorted")
  }

  for reason in Reason.all {
    expect outcomes.any(outcome => outcome.ends_with(reason.name))
  }

  expect outcomes.has("LINE")
}
