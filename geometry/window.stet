// Trims shapes to a rectangle, and moves what's left so that the rectangle's corner is at 0,0.
// bounds.stet says what's inside of each edge, and parts.stet makes shapes of that again.

import vectors { vec3 }
import ./bounds { Bounds, Stretch }
import ./edge as edges { Edge }
import ./parts { joined, part_of }
import ./shape { Polyline, Shape, Vertex }
import ./transform { Transform }

// A rectangle that's turned counterclockwise by `degrees` about its lower left corner, x and y.
pub data Window { x: F64, y: F64, width: F64, height: F64, degrees: F64 = 0.0 }

// What a window leaves of a shape. A trimmed one has a part for each unbroken stretch.
pub type Remains = whole(Shape) | trimmed(List<Shape>) | outside

// Takes a flat shape. Returns none if that would need a number past the largest.
pub fn Window.trim(self, shape: Shape) -> Remains? {
  claim never panics
  claim if result is some(:trimmed(parts)) { parts.size > 0 }

  // Moving first keeps the digits that turning at survey coordinates would lose.
  shifted = try shape.flattened(Transform.move(vec3(-@x, -@y, 0.0)))
  moved = try shifted.flattened(Transform.turn(-@degrees))
  if not moved.is_finite() { return none }

  bounds = Bounds.new(@width, @height)
  count = moved.edge_count()
  var stretches = List<Stretch>()
  for at in 0..count {
    edge = Edge.of(moved, at)
    if not edge.is_finite() { return none }
    stretches.append(bounds.stretches_of(edge, at))
  }

  if stretches.count(stretch => stretch.is_whole()) == count { return :whole(moved) }

  var runs = joined(stretches, count, moved.is_closed())
  runs.retain(run => not bounds.is_point(run.sum(stretch => stretch.length)))
  parts = runs.filter_map(run => part_of(moved, run))
  if not parts.all(part => part.is_finite()) { return none }
  if parts.is_empty() { :outside } else { :trimmed(parts) }
}

// The window's own edge, once it has been moved to 0,0.
pub fn Window.outline(self) -> Shape {
  vertices: List<Vertex> = [
    Vertex { point: vec3(0.0, 0.0, 0.0) },
    Vertex { point: vec3(@width, 0.0, 0.0) },
    Vertex { point: vec3(@width, @height, 0.0) },
    Vertex { point: vec3(0.0, @height, 0.0) },
  ]

  :polyline(Polyline { vertices, is_closed: true })
}
