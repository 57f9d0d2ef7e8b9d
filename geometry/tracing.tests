import vectors { vec2, vec3 }
import ./shape { Arc, Circle }

const wide = Transform.scale(vec3(2.0, 1.0, 1.0))

fn round(radius: F64) -> Circle { Circle { center: vec3(0.0, 0.0, 0.0), radius } }

fn bow(length: F64, bulge: F64) -> Shape {
  start = Vertex { point: vec3(0.0, 0.0, 0.0), bulge }
  :polyline(Polyline {
    vertices: [start, Vertex { point: vec3(length, 0.0, 0.0), bulge: 1.0 }],
    is_closed: false,
  })
}

fn traced(shape: Shape, transform: Transform, tolerance: F64) -> List<Point> {
  tracing = Tracing.of(shape, transform, tolerance) else panic("too many vertices")
  polyline = tracing.polyline()
  expect polyline.vertices.size == tracing.vertex_count and polyline.is_closed == shape.is_closed()
  expect polyline.vertices.all(vertex => vertex.bulge == 0.0 and vertex.point.z == 0.0)
  polyline.vertices.map(vertex => vertex.point.xy())
}

test "a circle's vertices are on its ellipse, counterclockwise from its x axis" {
  points = traced(:circle(round(2.0)), wide, 0.01)
  expect points[0] == vec2(4.0, 0.0) and points[1].y > 0.0 and 45 <= points.size <= 90
  expect points.all(point => (point.x / 4.0).hypot(point.y / 2.0).is_near(1.0, 1e-12))
}

test "a mirrored arc keeps its start and its end, even across 0 degrees" {
  arc = Shape.arc(Arc { circle: round(1.0), start: 270.0, end: 90.0 })
  points = traced(arc, Transform.scale(vec3(-3.0, 1.0, 1.0)), 0.01)
  expect points.first() == vec2(0.0, -1.0) and points.last() == vec2(0.0, 1.0)
  expect points[1..points.size - 1].all(point => point.x < 0.0)
}

test "a bulge goes to the side that its sign says" {
  bulge = each(0.25, -0.25, 1.0, -3.0)
  farthest = try traced(bow(8.0, bulge), wide, 0.01).max_by(point => point.y.abs())
  expect farthest.y.is_near(-4.0 * bulge, 0.01)
}

test "an edge that's straight, or straight enough, stays one edge" {
  bulge = each(0.0, 1e-4, -1e-12, 1e-200, 1e-320)
  expect traced(bow(8.0, bulge), wide, 0.01) == [vec2(0.0, 0.0), vec2(16.0, 0.0)]
  expect traced(bow(8.0, 0.0), wide, each(1e-320, 1e308)).size == 2
}

test "a curve whose center is very far away keeps its digits" {
  // This is a parabola, to 18 digits.
  points = traced(bow(1000.0, -1e-9), wide, 1e-8)
  expect 8 < points.size <= 23
  for point in points {
    expect point.y.is_near(5e-7 * (1.0 - (point.x / 1000.0 - 1.0).powi(2)), 1e-11)
  }
}

test "a curve with no length is traced as its point" {
  empty_arc = Shape.arc(Arc { circle: round(2.0), start: 90.0, end: 90.0 })
  expect traced(empty_arc, wide, 0.01) == List.filled(2, vec2(0.0, 2.0))
  expect traced(bow(0.0, 1.0), wide, 0.01) == List.filled(2, vec2(0.0, 0.0))
  expect traced(:circle(round(0.0)), wide, 0.01) == List.filled(3, vec2(0.0, 0.0))
  expect traced(:circle(round(2.0)), Transform.scale(vec3(0.0, 0.0, 0.0)), 0.01)
    == List.filled(3, vec2(0.0, 0.0))
}

test "a circle is at least a triangle" {
  expect traced(:circle(round(1.0)), wide, each(2.0, 4.0, 1e308, F64.infinity())).size == 3
}

test "a tilt moves a shape by its height" {
  circle = Shape.circle(Circle { center: vec3(0.0, 0.0, 7.0), radius: 2.0 })
  points = traced(circle, Transform.plane(vec3(1.0, 0.0, 0.0)), 0.01)
  expect points.all(point => point.x == 7.0 and point.y.abs() <= 2.0)
  expect points.any(point => point.y < -1.99)
}

test "vertices are counted without being made, unless they're too many even for that" {
  expect (try Tracing.of(:circle(round(2.0)), wide, 1e-25)).vertex_count > 1_000_000_000_000
  expect Tracing.of(:circle(round(2.0)), wide, each(1e-40, 1e-320, 0.0)) is none
  expect Tracing.of(bow(1e10, 1e300), wide, 0.01) is none
}
