// The shapes that a plan is made of, and what a transform does to each.

import vectors { Vec3, vec3 }
import ./transform { Transform, Vector }

pub type Shape = line(Line) | arc(Arc) | circle(Circle) | polyline(Polyline)

pub data Line { start: Vector, end: Vector }
pub data Circle { center: Vector, radius: F64 }

// An arc runs counterclockwise from its start to its end, which are in degrees.
pub data Arc { circle: Circle, start: F64, end: F64 }

pub data Polyline { vertices: List<Vertex>, is_closed: Bool }

// The bulge curves the edge that leaves this vertex. It's the tangent of a quarter of that arc's
// angle, so 0 is straight, 1 is a half circle counterclockwise, and -1 is one clockwise.
pub data Vertex { point: Vector, bulge: F64 = 0.0 }

// In degrees. This is far more than the error of adding angles, and far less than can be cut.
const full_turn_tolerance = 1e-9

// An arc that goes all the way round becomes a circle. Once it was turned its two angles would be
// equal, and a reader could take it for an empty one.
pub fn Shape.arc_or_circle(circle: Circle, start: F64, end: F64) -> Shape {
  turn = end - start
  sweep = turn.floor_mod(360.0)

  // Angles that are just under a turn apart, as from 359.9 to 0, only make a sliver.
  has_gone_round = sweep < full_turn_tolerance and turn.abs() >= 360.0

  // If the gap is thin enough, the sweep rounds to 360 and so comes out as 0.
  ends_just_short = sweep > 360.0 - full_turn_tolerance or -full_turn_tolerance < turn < 0.0
  if has_gone_round or ends_just_short { return :circle(circle) }
  :arc(Arc { circle, start: start.floor_mod(360.0), end: end.floor_mod(360.0) })
}

// Returns the shape as it's seen from above after a transform, with every height 0. Returns none if
// its arcs would no longer be round.
pub fn Shape.flattened(self, transform: Transform) -> Shape? {
  match self {
    :line(line) =>
      :line(Line { start: land(transform, line.start), end: land(transform, line.end) })
    :arc(arc) => :arc(try arc.flattened(transform))
    :circle(circle) => :circle(try circle.flattened(transform))
    :polyline(polyline) => :polyline(try polyline.flattened(transform))
  }
}

// Scales a flat shape about the origin. Returns none if that takes it past the largest number.
pub fn Shape.scaled(self, factor: F64) -> Shape? {
  shape = try @flattened(Transform.scale(vec3(factor, factor, factor)))
  if shape.is_finite() { shape } else { none }
}

// Returns the point as it's seen from above after a transform.
pub fn land(transform: Transform, point: Vector) -> Vector {
  Vec3.of(transform.position(point).xy(), 0.0)
}

fn Circle.flattened(self, transform: Transform) -> Circle? {
  Circle { center: land(transform, @center), radius: @radius * (try transform.similarity()).scale }
}

fn Arc.flattened(self, transform: Transform) -> Arc? {
  similarity = try transform.similarity()

  // A mirror makes the arc run clockwise, so its ends change places.
  (start, end) = if similarity.is_mirrored { (-@end, -@start) } else { (@start, @end) }
  Arc {
    circle: try @circle.flattened(transform),
    start: (start + similarity.degrees).floor_mod(360.0),
    end: (end + similarity.degrees).floor_mod(360.0),
  }
}

fn Polyline.flattened(self, transform: Transform) -> Polyline? {
  is_reversed = @is_curved() and (try transform.similarity()).is_mirrored
  vertices = @vertices.map(vertex => Vertex {
    point: land(transform, vertex.point),
    bulge: if is_reversed { -vertex.bulge } else { vertex.bulge },
  })

  Polyline { vertices, is_closed: @is_closed }
}

pub fn Shape.is_closed(self) -> Bool {
  self is :circle(_) or (self is :polyline(polyline) and polyline.is_closed)
}

pub fn Shape.edge_count(self) -> Size {
  if self is :polyline(polyline) { polyline.edge_count() } else { 1 }
}

// No edge leaves the last vertex of an open polyline, so its bulge means nothing.
fn Polyline.edge_count(self) -> Size {
  if @is_closed { @vertices.size } else { max(@vertices.size - 1, 0) }
}

fn Polyline.is_curved(self) -> Bool {
  @vertices[..@edge_count()].any(vertex => vertex.bulge != 0.0)
}

pub fn Shape.is_finite(self) -> Bool {
  match self {
    :line(line) => line.start.is_finite() and line.end.is_finite()
    :arc(arc) => arc.circle.is_finite() and arc.start.is_finite() and arc.end.is_finite()
    :circle(circle) => circle.is_finite()
    :polyline(polyline) =>
      polyline.vertices.all(vertex => vertex.point.is_finite() and vertex.bulge.is_finite())
  }
}

fn Circle.is_finite(self) -> Bool { @center.is_finite() and @radius.is_finite() }
