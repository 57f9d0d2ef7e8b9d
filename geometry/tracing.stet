// Follows a shape's curves with short lines, for when a transform doesn't leave them round. Each
// curve is split evenly in its own plane, where it's still round, and the points are transformed.

import vectors { Vec3 }
import ./edge as edges { Edge }
import ./shape { Polyline, Shape, Vertex, land }
import ./transform { Point, Transform }

// Says how many vertices a shape needs before any is made, since a fine tolerance can ask for more
// than memory holds. `line_counts` has the number of lines that each of its edges becomes.
pub type Tracing {
  pub readonly shape: Shape,
  seam: F64,
  transform: Transform,
  line_counts: List<Size>,
  pub readonly vertex_count: Size,
}
  claim @line_counts.size == @shape.edge_count() and every count in @line_counts { count > 0 }
  claim @vertex_count == @line_counts.sum() + if @shape.is_closed() { 0 } else { 1 }

// The lines use this much of the tolerance, which leaves the rest for rounding.
const usable_part = 0.9

// Fewer lines would enclose nothing, and be cut twice.
const fewest_for_circle = 3

// Takes a level shape, and a tolerance that's a length after the transform. A circle starts at the
// angle `seam`. Returns none if the vertices are too many to count.
pub fn Tracing.of(shape: Shape, transform: Transform, tolerance: F64, seam: F64 = 0.0) -> Tracing? {
  claim never panics
  claim if result is some(tracing) { identical(tracing.shape, shape) }

  gap = tolerance * usable_part / transform.longest_radius()
  fewest = if shape is :circle(_) { fewest_for_circle } else { 1 }
  var line_counts = List<Size>(), vertex_count: Size = if shape.is_closed() { 0 } else { 1 }
  for at in 0..shape.edge_count() {
    count = max(try lines_needed(Edge.of(shape, at, seam), gap), fewest)
    vertex_count = try Size.of(vertex_count + count)
    line_counts.push(count)
  }

  Tracing { shape, seam, transform, line_counts, vertex_count }
}

// Returns the fewest equal chords that stay within `gap` of an edge, if that's few enough to count.
fn lines_needed(edge: Edge, gap: F64) -> Size? {
  // A chord across the angle a is at most 2 sin²(a / 4) times the radius from its arc.
  quarter_sweep = edge.end().turned.abs().to_radians() / 4.0
  allowed = gap * edge.curvature.abs() / 2.0
  if not quarter_sweep.sin().powi(2) > allowed { return 1 }
  (quarter_sweep / allowed.sqrt().asin()).ceil().to_int(1, Size.largest())
}

// Returns the short lines as they're seen from above, running the way that the shape does.
pub fn Tracing.polyline(self) -> Polyline {
  claim never panics
  claim result.is_closed == @shape.is_closed()
  claim every vertex in result.vertices { vertex.bulge == 0.0 }
  claim result.vertices.size <= @vertex_count

  var vertices = List<Vertex>()
  vertices.reserve(@vertex_count)
  for at, count in @line_counts {
    invariant vertices.size
      == @line_counts[..at].sum()
        + if at == @line_counts.size > 0 and not @shape.is_closed() { 1 } else { 0 }

    edge = Edge.of(@shape, at, @seam)
    vertices.push(@vertex(edge.start().point))
    for line in 1..count {
      invariant vertices.size == @line_counts[..at].sum() + line

      vertices.push(@vertex(edge.point_after(edge.end().turned * F64(line) / F64(count))))
    }

    if at == @line_counts.size - 1 and not @shape.is_closed() {
      vertices.push(@vertex(edge.end().point))
    }
  }

  Polyline { vertices, is_closed: @shape.is_closed() }
}

fn Tracing.vertex(self, point: Point) -> Vertex {
  Vertex { point: land(@transform, Vec3.of(point, height_of(@shape))) }
}

// A tilt turns a level shape's height into a step sideways.
fn height_of(shape: Shape) -> F64 {
  match shape {
    :line(line) => line.start.z
    :arc(arc) => arc.circle.center.z
    :circle(circle) => circle.center.z
    :polyline(polyline) => polyline.vertices.first()?.point.z else 0.0
  }
}
