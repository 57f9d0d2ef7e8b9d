import vectors { vec2, vec3 }

fn is_at(station: Station, x: F64, y: F64) -> Bool { distance(station.point, vec2(x, y)) < 1e-9 }

// Where the edge crosses the line x = `x`, between its first two stations.
fn crossing_at(edge: Edge, x: F64) -> Station {
  Side { inward: vec2(1.0, 0.0), position: x }.crossing(
    edge.stations[0],
    edge.stations[1],
    edge.curvature,
  )
}

test "a curve has a station wherever it turns back" {
  circle = Edge.around(Circle { center: vec3(1.0, 2.0, 0.0), radius: 3.0 }, 30.0, 360.0)
  expect circle.stations.map(station => station.turned) == [0.0, 60.0, 150.0, 240.0, 330.0, 360.0]
  expect is_at(circle.stations[1], 1.0, 5.0) and is_at(circle.stations[4], 4.0, 2.0)
}

test "a positive bulge goes to the right of its chord" {
  bulge = each(1.0, -1.0, 0.25, -0.25)
  stations = Edge.between(vec2(0.0, 0.0), vec2(8.0, 0.0), bulge).stations
  expect stations.size == 3 and is_at(stations[1], 4.0, -4.0 * bulge)
}

test "an edge with no length has no curve" {
  edge = Edge.between(vec2(1.0, 1.0), vec2(1.0, 1.0), each(0.0, 1.0))
  expect edge.is_finite() and edge.stations.all(station => is_at(station, 1.0, 1.0))
}

test "a curve is crossed in either direction" {
  out = crossing_at(Edge.between(vec2(5.0, 0.0), vec2(-5.0, 0.0), 1.0), 3.0)
  expect is_at(out, 3.0, 4.0) and out.turned.round_to(3) == 53.13

  back = crossing_at(Edge.between(vec2(-5.0, 0.0), vec2(5.0, 0.0), -1.0), -1.4)
  expect is_at(back, -1.4, 4.8) and back.turned.round_to(3) == -73.74
}

test "a curve that's nearly straight is crossed where a line would be" {
  edge = Edge.between(vec2(0.0, 0.0), vec2(30.0, 10.0), each(0.0, 1e-12, -1e-16, 1e-200, 1e-320))
  expect edge.is_finite() and is_at(crossing_at(edge, 6.0), 6.0, 2.0)
}

test "a crossing is measured from the nearer end, however far away the other is" {
  (near, far) = (vec2(5.0, 5.0), vec2(-1e200, -1e200))
  edge = each(Edge.between(near, far, 0.0), Edge.between(far, near, 0.0))
  expect is_at(crossing_at(edge, 1.0), 1.0, 1.0)
}
