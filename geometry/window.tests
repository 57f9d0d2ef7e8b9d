import ./shape { Arc, Circle, Line }

const square = Window { x: 0.0, y: 0.0, width: 10.0, height: 10.0 }

fn line(x1: F64, y1: F64, x2: F64, y2: F64) -> Shape {
  :line(Line { start: vec3(x1, y1, 0.0), end: vec3(x2, y2, 0.0) })
}

fn circle(x: F64, y: F64, radius: F64) -> Shape {
  :circle(Circle { center: vec3(x, y, 0.0), radius })
}

fn arc(x: F64, y: F64, radius: F64, start: F64, end: F64) -> Shape {
  :arc(Arc { circle: Circle { center: vec3(x, y, 0.0), radius }, start, end })
}

// Reads vertices such as "1,2 3,4,0.5", where a third number is a bulge.
fn path(vertices: Str, is_closed: Bool = false) -> Shape {
  :polyline(Polyline {
    vertices: vertices.words().map(word => {
      numbers = word.split(',').map(number => number.to_float() else panic("not a number"))
      Vertex { point: vec3(numbers[0], numbers[1], 0.0), bulge: numbers.get(2) else 0.0 }
    }),
    is_closed,
  })
}

fn rounded(numbers: [F64], places: u8 = 3) -> Text {
  numbers.map(number => "{number.round_to(places) + 0.0}").join(",")
}

fn vertex_text(vertex: Vertex, places: u8) -> Text {
  point = rounded([vertex.point.x, vertex.point.y], places)
  if vertex.bulge.abs() < 1e-9 { point } else { "{point},{rounded([vertex.bulge], places)}" }
}

fn outline_of(shape: Shape, places: u8) -> Text {
  match shape {
    :line(found) => rounded([found.start.x, found.start.y, found.end.x, found.end.y], places)
    :arc(found) => "arc {rounded([found.start, found.end], places)}"
    :circle(_) => "circle"
    :polyline(found) => found.vertices.map(vertex => vertex_text(vertex, places)).join(" ")
      + if found.is_closed { " closed" } else { "" }
  }
}

// Says what the window leaves of a shape, with numbers rounded to this many decimal places.
fn left_of(shape: Shape, window: Window = square, places: u8 = 3) -> Text {
  match window.trim(shape) else return "out of range" {
    :whole(_) => "whole"
    :trimmed(parts) => parts.map(part => outline_of(part, places)).join(" | ")
    :outside => "outside"
  }
}

test "a line is trimmed exactly at the edge, and keeps its direction" {
  expect square.trim(line(14.0, 3.0, -4.0, 3.0)) == :trimmed([line(10.0, 3.0, 0.0, 3.0)])
  expect square.trim(line(-1.0, -2.0, 5.0, 4.0)) == :trimmed([line(1.0, 0.0, 5.0, 4.0)])
  expect square.trim(line(-1e300, 5.0, 1e300, 5.0)) == :trimmed([line(0.0, 5.0, 10.0, 5.0)])
}

test "a line along the edge is kept, even if rounding puts it just outside" {
  y = each(0.0, 10.0) + each(0.0, 1e-9, -1e-9)
  expect left_of(line(0.0, y, 10.0, y)) == "whole"
  expect left_of(line(y, -5.0, y, 15.0)) == rounded([y, 0.0, y, 10.0])
}

test "more than a millionth outside is outside" {
  expect left_of(line(0.0, -1.01e-5, 10.0, -1.01e-5)) == "outside"
  expect left_of(line(5.0, 5.0, 5.0, 10.0000101)) == "5,5,5,10"
}

test "a line that's barely inside is kept until it leaves" {
  expect left_of(line(1e-6, 2.0, -1e-3, 10_012.0)) == "0,2,0,10"
}

// This one's margin is 0.00005, so it takes five places to see what's on its edge.
const site = Window { x: 0.0, y: 0.0, width: 100.0, height: 100.0 }

test "a street that the window is lined up with is kept" {
  turned = Window { ..site, degrees: -85.9144 }
  expect left_of(line(0.0, 0.0, 294.0, 21.0), turned, 5) == "0,0,-0.00003,100"
}

test "a line along any side is kept, even if it drifts out once it's past the window" {
  expect left_of(line(0.0, 0.0, -0.0001, 1000.0), site, 5) == "0,0,-0.00001,100"
  expect left_of(line(100.0, 0.0, 100.0001, 1000.0), site, 5) == "100,0,100.00001,100"
  expect left_of(line(0.0, 0.0, 1000.0, -0.0001), site, 5) == "0,0,100,-0.00001"
  expect left_of(line(0.0, 100.0, 1000.0, 100.0001), site, 5) == "0,100,100,100.00001"
}

test "a polyline's edge along a side is kept too" {
  street = path("50,50 0,0,{each(0.0, 1e-16)} -0.0001,1000")
  expect left_of(street, site, 5) == "50,50 0,0 -0.00001,100"
}

test "an edge that drifts out beside the window keeps what's inside, even with a trace of a bulge" {
  street = path("0,0.00004,{each(0.0, 1e-16)} 100,-0.0001")
  expect left_of(street, site, 5) == "0,0.00004 28.57143,0"

  // Its start isn't moved at all, which rounding could hide.
  expect site.trim(street) is some(:trimmed([:polyline(part)]))
    and part.vertices[0].point == vec3(0.0, 0.00004, 0.0)
}

test "what's never inside, and is off the edge while it's beside the window, is outside" {
  shape = each(
    line(50.0, 0.0, 150.0, -10.0),
    line(0.0, -0.001, 100.0, -0.001),
    line(0.0, 0.0, 100.0, -0.00006),
    circle(50.0, -10.0, 10.0),
  )

  expect left_of(shape, site) == "outside"
}

test "touching at a point leaves no part, even if rounding puts the point just inside" {
  x = 10.0 + each(0.0, 1e-9, -1e-9)
  expect left_of(
    each(
      line(x, 5.0, 20.0, 6.0),
      line(x - 5.0, 15.0, x + 5.0, 5.0),
      circle(x + 1000.0, each(5.0, 0.001, 0.0), 1000.0),
      circle(x + 3.0, 14.0, 5.0),
      arc(x + 4.0, 5.0, 4.0, each(180.0, 179.99), 270.0),
      path("15,0 {x},5 {x},5 15,10", true),
      path("{x},2,1 {x},8"),
    )
  ) == "outside"
}

test "touching from inside doesn't break a shape" {
  x = 10.0 + each(0.0, 1e-9, -1e-9)
  expect left_of(circle(x - 5.0, 5.0, 5.0)) == "whole"
  expect left_of(circle(x - 4.0, 0.0, 4.0)) == "arc 0,180"
  expect left_of(circle(x - 4.0, 2.0, 4.0)) == "arc 330,210"
  expect left_of(path("5,-5 5,1 {x},5 5,9")) == "5,0 5,1 10,5 5,9"
}

test "a circle around the window is outside, even if it meets the corners" {
  expect left_of(circle(5.0, 5.0, each(50.0.sqrt(), 8.0))) == "outside"
}

test "an arc's parts are in its own order, and aren't joined across its gap" {
  expect left_of(arc(0.0, 5.0, 2.0, 10.0, 350.0)) == "arc 10,90 | arc 270,350"
  expect left_of(arc(0.0, 5.0, 2.0, 300.0, 280.0)) == "arc 300,90 | arc 270,280"
}

test "only a closed polyline is joined at its start" {
  expect left_of(path("8,2 14,2 14,6 8,6", true)) == "10,6 8,6 8,2 10,2"
  expect left_of(path("8,2 14,2 14,6 8,6 8,2")) == "8,2 10,2 | 10,6 8,6 8,2"
  expect left_of(path("10,2 8,2 8,6 10,6 14,4", true)) == "10,2 8,2 8,6 10,6"
}

test "a polyline that leaves and comes back to the same point has two parts" {
  expect left_of(path("5,4 10,5 15,4 15,6 10,5 5,6")) == "5,4 10,5 | 10,5 5,6"
}

test "a polyline's curves keep their direction, and one edge can leave several parts" {
  expect left_of(path("8,2,1 8,8 2,8")) == "8,2,0.184 10,2.764 | 10,7.236,0.184 8,8 2,8"
  expect left_of(path("8,8,-1 8,2,0.3 2,2")) == "8,8,-0.184 10,7.236 | 10,2.764,-0.184 8,2,0.3 2,2"
}

test "a curve along the edge that's as good as straight is kept" {
  expect left_of(path("-5,0,{each(1e-12, -1e-12, 1e-17)} 15,0")) == "0,0 10,0"
}

test "a polyline of tiny edges isn't taken for a point" {
  steps = List.filled_by(100, at => "{F64(at) * 1e-6},5").join(" ")
  expect square.trim(path("-1,5 {steps}")) == :trimmed([path(steps)])
}

test "a shape with no length is whole or outside" {
  (x, wanted) = each((5.0, "whole"), (10.0, "whole"), (11.0, "outside"))
  expect left_of(
    each(
      line(x, 5.0, x, 5.0),
      circle(x, 5.0, 0.0),
      arc(x - 20.0, 5.0, 20.0, 0.0, 0.0),
      path("{x},5,1 {x},5", true),
    )
  ) == wanted
}

test "a sliver of a vast circle isn't written as an arc with equal angles" {
  expect left_of(circle(5.0, -1e9, 1e9 + 5.0)) == "arc 90,90"
  expect left_of(circle(5.0, -1e20, 1e20)) == "outside"
}

test "a shape that can't be measured isn't taken for one that's outside" {
  expect left_of(line(-1e308, 5.0, 1e308, 6.0)) == "out of range"
  expect left_of(path("1,1,1e308 9,9")) == "out of range"
  expect left_of(line(1e308, 0.0, 0.0, 0.0), Window { ..square, x: -1e308 }) == "out of range"
}
