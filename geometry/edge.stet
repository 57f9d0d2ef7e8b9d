// Straight and curved edges, and where they cross the side of a window. A curve is followed from a
// point on it, since a nearly straight one has its center too far away to measure from.

import ./shape { Circle, Shape }
import ./transform { Point, Transform }

// A place on an edge. `heading` is the unit vector along the edge there, and `turned` is how many
// degrees that has turned counterclockwise since the edge began.
pub data Station { point: Point, heading: Point, turned: F64 = 0.0 }

// The stations are the edge's ends, and each place between them where it runs along an axis. So
// from one to the next, neither x nor y turns back. The curvature is 1 over the radius, and is
// negative for a clockwise curve.
pub data Edge { stations: List<Station>, curvature: F64 } where stations.size >= 2

// Returns one of a shape's edges, without its height. A circle starts at the angle `seam`.
pub fn Edge.of(shape: Shape, at: Size, seam: F64 = 0.0) -> Edge {
  require at < shape.edge_count()

  match shape {
    :line(line) => Edge.between(line.start.xy(), line.end.xy(), 0.0)
    :arc(arc) => Edge.around(arc.circle, arc.start, (arc.end - arc.start).floor_mod(360.0))
    :circle(circle) => Edge.around(circle, seam, 360.0)
    :polyline(polyline) => {
      start = polyline.vertices[at]
      end = polyline.vertices[(at + 1) % polyline.vertices.size]
      Edge.between(start.point.xy(), end.point.xy(), start.bulge)
    }
  }
}

// The bulge is as in a polyline.
pub fn Edge.between(start: Point, end: Point, bulge: F64) -> Edge {
  chord = end - start
  length = distance(start, end)
  if bulge == 0.0 or length == 0.0 {
    heading = if length == 0.0 { chord } else { chord.map(part => part / length) }
    return Edge {
      stations: [Station { point: start, heading }, Station { point: end, heading }],
      curvature: 0.0,
    }
  }

  sweep = (4.0 * bulge.atan()).to_degrees()
  bearing = chord.y.atan2(chord.x).to_degrees() - sweep / 2.0
  curve(start, end, bearing, sweep, 4.0 / ((bulge + 1.0 / bulge) * length))
}

// Runs counterclockwise from the angle `start`, for `sweep` degrees.
pub fn Edge.around(circle: Circle, start: F64, sweep: F64) -> Edge {
  first = circle.center.xy() + direction(start).scale(circle.radius)
  last = circle.center.xy() + direction(start + sweep).scale(circle.radius)
  curve(first, last, start + 90.0, sweep, 1.0 / circle.radius)
}

// `bearing` is the angle of the heading at the start.
fn curve(start: Point, end: Point, bearing: F64, sweep: F64, curvature: F64) -> Edge {
  var stations: List<Station> = [Station { point: start, heading: direction(bearing) }]
  sense = sweep.sign()
  to_first_axis = 90.0 - (bearing * sense).floor_mod(90.0)
  for quarter in 0..4 {
    turned = (to_first_axis + 90.0 * F64(quarter)) * sense
    if turned.abs() >= sweep.abs() { break }

    point = start + chord_to(turned, bearing, curvature)
    stations.push(Station { point, heading: direction(bearing + turned), turned })
  }

  stations.push(Station { point: end, heading: direction(bearing + sweep), turned: sweep })
  Edge { stations, curvature }
}

// The step from a curve's start to where it has turned this many degrees.
fn chord_to(turned: F64, bearing: F64, curvature: F64) -> Point {
  direction(bearing + turned / 2.0).scale(2.0 * (turned / 2.0).to_radians().sin() / curvature)
}

pub fn Edge.start(self) -> Station { @stations[0] }
pub fn Edge.end(self) -> Station { @stations[@stations.size - 1] }

// Returns where a curved edge has turned this many degrees.
pub fn Edge.point_after(self, turned: F64) -> Point {
  Station { point, heading, .. } = @start()
  point + chord_to(turned, heading.y.atan2(heading.x).to_degrees(), @curvature)
}

fn direction(degrees: F64) -> Point { Transform.turn(degrees).x_axis.xy() }

pub fn distance(a: Point, b: Point) -> F64 { (b.x - a.x).hypot(b.y - a.y) }

pub fn Edge.is_finite(self) -> Bool {
  @stations.all(station => station.point.is_finite() and station.heading.is_finite())
}

// The line on which a point's part along `inward` is `position`. `inward` is a unit vector along an
// axis.
pub data Side { inward: Point, position: F64 }

// This is negative for a point that's outside.
pub fn Side.depth(self, point: Point) -> F64 { point.dot(@inward) - @position }

// Returns where an edge crosses this side, between two stations on either side of it. The edge
// mustn't turn back between them.
pub fn Side.crossing(self, start: Station, end: Station, curvature: F64) -> Station {
  along = @inward.perpendicular()
  is_start_nearer = @depth(start.point).abs() <= @depth(end.point).abs()
  near = if is_start_nearer { start } else { end }
  step = -@depth(near.point)

  // With headings measured from `inward`, the sine grows by the curvature for each unit inward.
  (cos, sin) = (near.heading.dot(@inward), near.heading.dot(along))
  growth = curvature * step
  new_sin = sin + growth
  new_cos = max(cos * cos - growth * (sin + new_sin), 0.0).sqrt().copysign(@depth(end.point))

  // A chord's heading is halfway between those at its ends.
  offset = near.point.dot(along) + step * ((sin + new_sin) / (cos + new_cos))
  turned = near.turned + (2.0 * (growth / (cos + new_cos)).atan()).to_degrees()
  Station {
    point: @inward.scale(@position)
      + along.scale(between(offset, start.point.dot(along), end.point.dot(along))),
    heading: @inward.scale(new_cos) + along.scale(new_sin),
    turned: between(turned, start.turned, end.turned),
  }
}

// Rounding mustn't carry a crossing past either station, or a sliver could become a whole turn.
fn between(value: F64, a: F64, b: F64) -> F64 { value.clamp(min(a, b), max(a, b)) }
