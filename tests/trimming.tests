// Compares cutting a site with a plain model, which starts from the whole plan. It splits each edge
// wherever that meets the line of one of the window's sides, and keeps the bits whose middles are
// inside. It finds curves by their centers, and shares no code with the library.

import random { Rng }
import /dxf/samples { millimeters_in }
import /flat/plan { Choice }
import /geometry/window { Window }
import /planflat { Flat, Options }
import ./flattening { flatten_all, flatten_one }
import ./paths { Spot }
import ./sketches { dxf_for, pick, random_sketch }
import ./written { Written, written_shapes }

fn distance(a: Spot, b: Spot) -> F64 { (a.0 - b.0).hypot(a.1 - b.1) }

fn toward(from: Spot, degrees: F64, length: F64) -> Spot {
  (from.0 + length * degrees.to_radians().cos(), from.1 + length * degrees.to_radians().sin())
}

fn angle_of(from: Spot, to: Spot) -> F64 { (to.1 - from.1).atan2(to.0 - from.0).to_degrees() }

// One edge. A curve's sweep is negative if it runs clockwise.
type Way = straight(Straight) | curved(Curved)
data Straight { start: Spot, end: Spot }
data Curved { center: Spot, radius: F64, start: F64, sweep: F64 }

// `part` runs from 0 at the start to 1 at the end.
fn Way.at(self, part: F64) -> Spot {
  match self {
    :straight(Straight { start, end }) =>
      (start.0 + (end.0 - start.0) * part, start.1 + (end.1 - start.1) * part)
    :curved(curve) => toward(curve.center, curve.start + curve.sweep * part, curve.radius)
  }
}

fn Way.length(self) -> F64 {
  match self {
    :straight(line) => distance(line.start, line.end)
    :curved(curve) => curve.radius * curve.sweep.abs().to_radians()
  }
}

fn Way.section(self, from: F64, to: F64) -> Way {
  match self {
    :straight(_) => :straight(Straight { start: @at(from), end: @at(to) })
    :curved(curve) => :curved(Curved {
      ..curve,
      start: curve.start + curve.sweep * from,
      sweep: curve.sweep * (to - from),
    })
  }
}

data Figure { kind: Text, layer: Text, color: Text, is_closed: Bool, ways: List<Way> }

// ---- Reading a plan, in a window's coordinates

fn spot_in(window: Window, spot: Spot) -> Spot {
  corner = (window.x, window.y)
  toward((0.0, 0.0), angle_of(corner, spot) - window.degrees, distance(corner, spot))
}

fn bulging(start: Spot, end: Spot, bulge: F64) -> Way {
  if bulge == 0.0 or start == end { return :straight(Straight { start, end }) }
  sweep = (4.0 * bulge.atan()).to_degrees()
  radius = distance(start, end) / 2.0 / (sweep / 2.0).to_radians().sin().abs()
  center = toward(start, angle_of(start, end) - sweep / 2.0 + 90.0 * bulge.sign(), radius)
  :curved(Curved { center, radius, start: angle_of(center, start), sweep })
}

fn ways_of(shape: Written, window: Window) -> List<Way> {
  spot = spot_in(window, shape.spot())
  match shape.kind {
    "LINE" => [bulging(spot, spot_in(window, shape.spot(11)), 0.0)]
    "CIRCLE" => [
      :curved(Curved { center: spot, radius: shape.number("40"), start: 0.0, sweep: 360.0 }),
    ]
    "ARC" => {
      start = shape.number("50") - window.degrees
      sweep = (shape.number("51") - shape.number("50")).floor_mod(360.0)
      [:curved(Curved { center: spot, radius: shape.number("40"), start, sweep })]
    }
    else => {
      count = shape.vertices.size
      List.filled_by(if shape.is_closed_polyline() { count } else { count - 1 }, edge => {
        (start, end) = (shape.vertices[edge], shape.vertices[(edge + 1) % count])
        bulging(spot_in(window, start.spot()), spot_in(window, end.spot()), start.bulge())
      })
    }
  }
}

fn figures_in(flat: Flat, window: Window) -> List<Figure> {
  written_shapes(flat.dxf).map(shape => Figure {
    kind: shape.kind,
    layer: shape.text("8"),
    color: shape.text("62"),
    is_closed: shape.kind == "CIRCLE" or shape.is_closed_polyline(),
    ways: ways_of(shape, window),
  })
}

// ---- The model

// Something is within a millionth of the edge without being on it, so either answer is allowed.
type CloseCall {}

fn Window.longer_side(self) -> F64 { max(@width, @height) }

fn Window.is_nothing(self, gap: F64) -> Bool {
  if gap.abs() < 1e-11 * @longer_side() { return true }
  if gap.abs() < 1e-6 * @longer_side() { fail CloseCall {} }
  false
}

// Returns the parts of the way along an edge at which it may cross the line x = `level`, or y.
fn Window.meetings(self, way: Way, is_x: Bool, level: F64) -> List<F64> {
  [start, end] = [0.0, 1.0].map(part => if is_x { way.at(part).0 } else { way.at(part).1 })
    else panic("there are two ends")

  is_start_on = @is_nothing(start - level)
  is_end_on = @is_nothing(end - level)
  :curved(curve) = way
    else return if is_start_on or is_end_on { [] } else { [(level - start) / (end - start)] }

  offset = level - if is_x { curve.center.0 } else { curve.center.1 }

  // A curve's farthest point along this line may be taken as on it, just as its ends may.
  _ = @is_nothing(offset)
  is_tangent = @is_nothing(offset.abs() - curve.radius)
  if not is_tangent and offset.abs() > curve.radius { return [] }

  spread = (if is_tangent { offset.sign() } else { offset / curve.radius }).acos().to_degrees()
  [spread, -spread].map(angle => {
    turn = angle + (if is_x { 0.0 } else { 90.0 }) - curve.start
    (turn * curve.sweep.sign()).floor_mod(360.0) / curve.sweep.abs()
  })
}

// Returns where to split an edge, beginning with 0 and ending with 1.
fn Window.splits(self, way: Way) -> List<F64> {
  meetings = [(true, 0.0), (true, @width), (false, 0.0), (false, @height)].flat_map(
    ((is_x, level)) => @meetings(way, is_x, level)
  )

  var splits: List<F64> = [0.0]
  for part in meetings.filter(each => 0.0 < each < 1.0).sorted_by(each => each) {
    gap = min(part - splits[splits.size - 1], 1.0 - part)
    if not @is_nothing(gap * way.length()) { splits.push(part) }
  }

  splits + [1.0]
}

fn Window.has(self, spot: Spot) -> Bool {
  min(min(spot.0, @width - spot.0), min(spot.1, @height - spot.1)) > -1e-11 * @longer_side()
}

data Bit { edge: Size, from: F64, to: F64 }

// Returns none for a figure that's whole.
fn Window.parts_of(self, figure: Figure) -> List<Figure>? {
  // Each bit that's outside begins a new run, so some runs are empty.
  var runs: List<List<Bit>> = [[]]
  for edge, way in figure.ways {
    splits = @splits(way)
    for next in 1..splits.size {
      (from, to) = (splits[next - 1], splits[next])
      if not @has(way.at((from + to) / 2.0)) {
        runs.push([])
      } else if edit runs[runs.size - 1].last() is some(bit) and bit.edge == edge {
        bit.to = to
      } else {
        runs[runs.size - 1].push(Bit { edge, from, to })
      }
    }
  }

  if runs.size == 1 { return none }
  if figure.is_closed and not runs[runs.size - 1].is_empty() {
    opening = runs.remove(0)
    edit closing = runs[runs.size - 1]
    if figure.kind != "CIRCLE" {
      closing.append(opening)
    } else if opening.first() is some(bit) {
      closing[0].to += bit.to
    }
  }

  kind: Text = if figure.kind == "CIRCLE" { "ARC" } else { figure.kind }
  runs
    .map(run => run.map(bit => figure.ways[bit.edge].section(bit.from, bit.to)))
    .filter(ways => not @is_nothing(ways.sum(way => way.length())))
    .map(ways => Figure { ..figure, kind, is_closed: false, ways })
}

// `fates` has each shape's layer and what became of it.
data Site { figures: List<Figure> = [], fates: List<Text> = [] }

fn site_in(whole: Flat, window: Window) -> Site {
  var site = Site {}
  for figure in figures_in(whole, window) {
    parts = window.parts_of(figure)
    fate = if parts is some(found) {
      if found.is_empty() { "outside" } else { "trimmed" }
    } else {
      "whole"
    }

    site.fates.push("{figure.layer} {fate}")
    site.figures.append(parts else [figure])
  }

  site
}

// ---- The comparison

const unmoved = Window { x: 0.0, y: 0.0, width: 1.0, height: 1.0 }

// `factor` is what the model's lengths should have been multiplied by.
fn expect_site(flat: Flat, site: Site, window: Window, factor: F64) {
  chosen = flat.report.layers.filter(layer => layer.is_chosen).map(layer => layer.name)
  wanted = site.figures.filter(figure => chosen.has(figure.layer))
  written = figures_in(flat, unmoved)
  expect written.map(figure => summary(figure)) == wanted.map(figure => summary(figure))
  for at, figure in written {
    for edge, way in figure.ways {
      for part in [0.0, 0.5, 1.0] {
        (x, y) = way.at(part)
        expect distance((x / factor, y / factor), wanted[at].ways[edge].at(part))
          < 1e-7 * window.longer_side()
      }
    }
  }

  for layer in flat.report.layers {
    counts = ["whole", "trimmed", "outside"].map(
      fate => site.fates.count(each => each == "{layer.name} {fate}")
    )
    expect [layer.whole, layer.trimmed, layer.outside] == counts
  }
}

fn summary(figure: Figure) -> Text {
  "{figure.kind} {figure.layer} {figure.color} {figure.is_closed} {figure.ways.size}"
}

// Returns what became of the shapes, or nothing if that was too close to call. The tolerance is
// at full size.
fn try_random_site(edit rng: Rng, tolerance: F64? = none) -> List<Text> {
  files = [dxf_for(random_sketch(edit rng)), dxf_for(random_sketch(edit rng))]
  whole = flatten_all(files, Options { unit: :feet, tolerance })
  window = Window {
    x: -20.0 * rng.float(),
    y: -20.0 * rng.float(),
    width: 1.0 + 40.0 * rng.float(),
    height: 1.0 + 40.0 * rng.float(),
    degrees: pick(edit rng, [0.0, 90.0 * rng.float() - 45.0, 720.0 * rng.float()]),
  }

  site = site_in(whole, window) catch _ { return [] }

  scale: F64? = if rng.below(3) == 0 { none } else { pick(edit rng, [0.5, 62.5, 500.0]) }
  factor = scale.map(n => millimeters_in(Int(whole.report.unit)) / n)
  layers: Choice = if rng.below(2) == 0 { :all } else { :only(["Trees", "0"]) }
  on_model = tolerance.map(length => length * (factor else 1.0))
  flat = flatten_all(files, Options { window, scale, layers, unit: :feet, tolerance: on_model })
  expect_site(flat, site, window, factor else 1.0)
  expect flat.report.omissions == whole.report.omissions
  expect flat.report.layers.map(layer => layer.whole + layer.trimmed + layer.outside)
    == whole.report.layers.map(layer => layer.shape_count)

  site.fates
}

test "a site in random drawings is what a plain model gives" (seed: u32) {
  var rng = random.new(seed)
  for _ in 0..3 { _ = try_random_site(edit rng) }
}

test "short lines are trimmed like any other polyline" (seed: u32) {
  var rng = random.new(seed)
  _ = try_random_site(edit rng, 0.05)
}

test "the random sites have every outcome, and few are too close to call" {
  tolerance = each<F64?>(none, 0.05)
  var rng = random.new(1), fates = List<Text>(), compared = 0
  for _ in 0..200 {
    found = try_random_site(edit rng, tolerance)
    if not found.is_empty() { compared += 1 }
    fates.append(found)
  }

  expect compared > 180
  for fate in ["whole", "trimmed", "outside"] {
    expect fates.count(each => each.ends_with(fate)) > 200
  }
}

fn grid_point(edit rng: Rng, code: Int = 10) -> Text {
  "{code}={rng.below(11) - 2} {code + 10}={rng.below(9) - 2}"
}

// On a small grid, shapes often touch the window's edge, run along it or pass through its corners.
fn grid_shape(edit rng: Rng) -> Text {
  circle = "{grid_point(edit rng)} 40={1 + rng.below(5)}"
  match rng.below(6) {
    0 => "LINE {grid_point(edit rng)} {grid_point(edit rng, 11)}"
    1 => "CIRCLE {circle}"
    2 => "ARC {circle} 50={30 * rng.below(12)} 51={30 * rng.below(12)}"
    else => {
      var record = "LWPOLYLINE 70={rng.below(2)}"
      for _ in 0..2 + rng.below(4) {
        record.add(
          " {grid_point(edit rng)} 42={pick(edit rng, [0.0, 0.0, 0.0, 1.0, -1.0, 0.5, -2.0])}"
        )
      }

      record
    }
  }
}

// The model sees the grid where its ties are exact, and the library where rounding has blurred
// them.
test "shapes that touch the edge are cut alike wherever the site is" (seed: u32) {
  var rng = random.new(seed), shapes = List<Text>()
  for _ in 0..40 { shapes.push(grid_shape(edit rng)) }
  at_origin = Window { x: 0.0, y: 0.0, width: 6.0, height: 4.0 }
  site = site_in(flatten_one(samples.drawing([], [], shapes)), at_origin)

  for (x, y, degrees) in [
    (0.0, 0.0, 0.0),
    (512_000.1, 5_403_000.7, 0.0),
    (512_000.1, 5_403_000.7, 360.0 * rng.float()),
  ] {
    placed = samples.drawing(
      [],
      [samples.block("Site", shapes)],
      ["INSERT 2=Site 10={x} 20={y} 50={degrees}"],
    )
    window = Window { ..at_origin, x, y, degrees }
    expect_site(flatten_one(placed, Options { window }), site, window, 1.0)
  }
}
