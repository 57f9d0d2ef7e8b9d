// Measures paths of straight edges, with none of the library's code.

pub type Spot = (F64, F64)

// Returns how near the path comes to a spot.
pub fn nearest_on(path: [Spot], spot: Spot) -> F64 {
  var nearest = F64.infinity()
  for next in 1..path.size {
    nearest = min(nearest, distance_to_edge(spot, path[next - 1], path[next]))
  }

  nearest
}

pub fn distance_to_edge(spot: Spot, start: Spot, end: Spot) -> F64 {
  (x, y) = (spot.0 - start.0, spot.1 - start.1)
  (dx, dy) = (end.0 - start.0, end.1 - start.1)
  part = if start == end { 0.0 } else { ((x * dx + y * dy) / (dx * dx + dy * dy)).clamp(0.0, 1.0) }
  (x - part * dx).hypot(y - part * dy)
}

// Returns the furthest that either path strays from the other, at its vertices and between them.
pub fn gap_between(a: [Spot], b: [Spot]) -> F64 { max(straying(a, b), straying(b, a)) }

fn straying(path: [Spot], other: [Spot]) -> F64 {
  var furthest = nearest_on(other, path[0])
  for next in 1..path.size {
    (start, end) = (path[next - 1], path[next])
    middle = ((start.0 + end.0) / 2.0, (start.1 + end.1) / 2.0)
    furthest = max(furthest, max(nearest_on(other, middle), nearest_on(other, end)))
  }

  furthest
}
