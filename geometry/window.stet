// Trims shapes to a rectangle, and moves what's left so that the rectangle's corner is at 0,0.

import vectors { Vec3, vec2, vec3 }
import ./edge as edges { Edge, Side, Station, distance }
import ./shape { Arc, Circle, Line, Polyline, Shape, Vertex }
import ./transform { Transform, Vector }

// A rectangle that's turned counterclockwise by `degrees` about its lower left corner, x and y.
pub data Window { x: F64, y: F64, width: F64, height: F64, degrees: F64 = 0.0 }

// What a window leaves of a shape. A trimmed one has a part for each unbroken stretch.
pub type Remains = whole(Shape) | trimmed(List<Shape>) | outside

// Takes a flat shape. Returns none if that would need a number past the largest.
pub fn Window.trim(self, shape: Shape) -> Remains? {
  claim never panics
  claim if result is some(:trimmed(parts)) { parts.size > 0 }

  // Moving first keeps the digits that turning at survey coordinates would lose.
  shifted = try shape.flattened(Transform.move(vec3(-@x, -@y, 0.0)))
  moved = try shifted.flattened(Transform.turn(-@degrees))
  if not moved.is_finite() { return none }

  count = moved.edge_count()
  var stretches = List<Stretch>()
  for at in 0..count {
    edge = Edge.of(moved, at)
    if not edge.is_finite() { return none }
    stretches.append(@stretches_of(edge, at))
  }

  if stretches.count(stretch => stretch.is_whole()) == count { return :whole(moved) }

  var runs = joined(stretches, count, moved.is_closed())
  runs.retain(run => not @is_point(run.sum(stretch => stretch.length)))
  parts = runs.filter_map(run => part_of(moved, run))
  if not parts.all(part => part.is_finite()) { return none }
  if parts.is_empty() { :outside } else { :trimmed(parts) }
}

// The window's own edge, once it has been moved to 0,0.
pub fn Window.outline(self) -> Shape {
  vertices: List<Vertex> = [
    Vertex { point: vec3(0.0, 0.0, 0.0) },
    Vertex { point: vec3(@width, 0.0, 0.0) },
    Vertex { point: vec3(@width, @height, 0.0) },
    Vertex { point: vec3(0.0, @height, 0.0) },
  ]

  :polyline(Polyline { vertices, is_closed: true })
}

// ---- What's inside of one edge

// Some or all of the edge at position `edge` in a shape. `length` is measured along chords.
data Stretch {
  edge: Size,
  start: Station,
  end: Station,
  length: F64,
  is_from_start: Bool,
  is_to_end: Bool,
}

fn Stretch.is_whole(self) -> Bool { @is_from_start and @is_to_end }

// What's this near the window's edge is on it, and a stretch that's this short is a point. The two
// together come to a millionth of the longer side.
fn Window.tolerance(self) -> F64 { max(@width, @height) * 0.5e-6 }

fn Window.is_point(self, length: F64) -> Bool { length <= @tolerance() }

// Two sides that face each other, and how long each of them is.
data Band { sides: [Side; 2], length: F64 }

fn Window.left_and_right(self) -> Band {
  left = Side { inward: vec2(1.0, 0.0), level: 0.0 }
  Band { sides: [left, Side { inward: vec2(-1.0, 0.0), level: -@width }], length: @height }
}

fn Window.bottom_and_top(self) -> Band {
  bottom = Side { inward: vec2(0.0, 1.0), level: 0.0 }
  Band { sides: [bottom, Side { inward: vec2(0.0, -1.0), level: -@height }], length: @width }
}

fn Window.is_beyond(self, side: Side, station: Station) -> Bool {
  side.depth(station.point) < -@tolerance()
}

// The two ends of some of an edge, between which neither x nor y turns back.
type Span = (Station, Station)

fn span_to(edge: Edge, next: Int) -> Span {
  require 0 < next < edge.stations.size

  (edge.stations[next - 1], edge.stations[next])
}

fn Window.goes_beyond(self, side: Side, span: Span) -> Bool {
  @is_beyond(side, span.0) or @is_beyond(side, span.1)
}

// Rounding can push a curve that only touches a side just past it. What's inside is then far longer
// than it's deep, so its length doesn't give it away.
fn Window.is_only_grazed_by(self, edge: Edge) -> Bool {
  @is_grazing(edge, @left_and_right(), @bottom_and_top())
    or @is_grazing(edge, @bottom_and_top(), @left_and_right())
}

// Says that a curve only touches a side of `band`. It's beside the window while it's in `across`.
fn Window.is_grazing(self, edge: Edge, band: Band, across: Band) -> Bool {
  // A curve that could stay on the edge for a whole side is as good as straight.
  bow = edge.curvature.abs() * band.length * band.length / 8.0
  bow > 2.0 * @tolerance()
    and band.sides.any(
      side => edge.stations.all(station => side.depth(station.point) <= @tolerance())
        and any next in 1..edge.stations.size {
          @clip_to(across, span_to(edge, next), edge.curvature) is some(beside)
            and @goes_beyond(side, beside)
        }
    )
}

fn Window.stretches_of(self, edge: Edge, at: Size) -> List<Stretch> {
  claim every stretch in result { stretch.edge == at }

  var stretches = List<Stretch>()
  for next in 1..edge.stations.size {
    (start, end) = @clip(span_to(edge, next), edge.curvature) else continue
    length = distance(start.point, end.point)
    is_to_end = end == edge.end()
    if edit stretches.last() is some(last) and last.end == start {
      last = Stretch { ..last, end, length: last.length + length, is_to_end }
    } else {
      is_from_start = start == edge.start()
      stretches.push(Stretch { edge: at, start, end, length, is_from_start, is_to_end })
    }
  }

  if stretches.is_empty() or @is_only_grazed_by(edge) { return [] }

  // A whole edge is kept however short it is, since a polyline may have nothing but short ones.
  stretches.retain(stretch => stretch.is_whole() or not @is_point(stretch.length))
  stretches
}

// Returns what's inside.
fn Window.clip(self, span: Span, curvature: F64) -> Span? {
  (upright, level) = (@left_and_right(), @bottom_and_top())
  if not @leaves(upright, span) { return @clip_to(level, span, curvature) }
  if not @leaves(level, span) { return @clip_to(upright, span, curvature) }

  // A span along a side has to be cut down to what's beside the window before it's judged against
  // that side, or it would be lost for drifting away further on. The wrong order only leaves less.
  one = @clip_to_both(upright, level, span, curvature)
  other = @clip_to_both(level, upright, span, curvature)
  if length_of(other) - length_of(one) > @tolerance() { other } else { one }
}

fn Window.leaves(self, band: Band, span: Span) -> Bool {
  band.sides.any(side => @goes_beyond(side, span))
}

fn length_of(span: Span?) -> F64 {
  if span is some((start, end)) { distance(start.point, end.point) } else { 0.0 }
}

fn Window.clip_to_both(self, first: Band, second: Band, span: Span, curvature: F64) -> Span? {
  @clip_to(second, try @clip_to(first, span, curvature), curvature)
}

// As a call, this slows a whole site down by about a tenth.
inline fn Window.clip_to(self, band: Band, span: Span, curvature: F64) -> Span? {
  var start = span.0, end = span.1
  for side in band.sides {
    if @is_beyond(side, start) {
      if side.depth(end.point) <= 0.0 { return none }
      start = side.crossing(start, end, curvature)
    } else if @is_beyond(side, end) {
      if side.depth(start.point) <= 0.0 { return none }
      end = side.crossing(start, end, curvature)
    }
  }

  (start, end)
}

// ---- Joining stretches into parts

// The shape has `count` edges, and this takes the first to follow the last.
fn Stretch.leads_to(self, next: Stretch, count: Size) -> Bool {
  following = if @edge + 1 == count { 0 } else { @edge + 1 }
  @is_to_end and next.is_from_start and next.edge == following
}

// Gathers the stretches into runs that have no break.
fn joined(stretches: [Stretch], count: Size, is_closed: Bool) -> List<List<Stretch>> {
  proved require every stretch in stretches { stretch.edge < count }
  claim every run in result {
    every stretch in run { stretch.edge < count }
  }

  var runs = List<List<Stretch>>()
  for stretch in stretches {
    if edit runs.last() is some(run)
        and run.last() is some(last)
        and last.leads_to(stretch, count) {
      run.push(stretch)
    } else {
      runs.push([stretch])
    }
  }

  if is_closed
      and runs.size > 1
      and stretches.first() is some(first)
      and stretches.last() is some(last)
      and last.leads_to(first, count) {
    opening = runs.remove(0)
    runs[runs.size - 1].append(opening)
  }

  runs
}

fn part_of(shape: Shape, run: [Stretch]) -> Shape? {
  proved require every stretch in run { stretch.edge < shape.edge_count() }

  start = (try run.first()).start
  end = (try run.last()).end
  match shape {
    :line(_) => :line(Line { start: position(start), end: position(end) })
    :arc(arc) => arc_between(arc.circle, arc.start + start.turned, arc.start + end.turned)
    :circle(circle) => arc_between(circle, start.turned, end.turned)
    :polyline(polyline) => {
      var vertices = run.map(stretch => Vertex {
        point: position(stretch.start),
        bulge: if stretch.is_whole() {
          polyline.vertices[stretch.edge].bulge
        } else {
          ((stretch.end.turned - stretch.start.turned) / 4.0).to_radians().tan()
        },
      })

      vertices.push(Vertex { point: position(end) })
      :polyline(Polyline { vertices, is_closed: false })
    }
  }
}

fn position(station: Station) -> Vector { Vec3.of(station.point, 0.0) }

// On a vast circle the two angles can round to one, which a cutter might take for all of it.
fn arc_between(circle: Circle, start: F64, end: F64) -> Shape? {
  arc = Arc { circle, start: start.floor_mod(360.0), end: end.floor_mod(360.0) }
  if arc.start == arc.end { none } else { :arc(arc) }
}
