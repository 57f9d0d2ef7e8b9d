import random
import vectors { vec3 }

fn at(x: F64, y: F64) -> Vector { vec3(x, y, 0.0) }
fn scaled(x: F64, y: F64) -> Transform { Transform.scale(vec3(x, y, 1.0)) }

fn arc(x: F64, radius: F64, start: F64, end: F64) -> Shape {
  Shape.arc_or_circle(Circle { center: at(x, 0.0), radius }, start, end)
}

fn path(x: F64, first_bulge: F64, last_bulge: F64, is_closed: Bool) -> Shape {
  first = Vertex { point: at(0.0, 0.0), bulge: first_bulge }
  :polyline(Polyline {
    vertices: [first, Vertex { point: at(x, 0.0), bulge: last_bulge }],
    is_closed,
  })
}

test "a line is seen from above, and may be stretched" {
  line = Shape.line(Line { start: vec3(1.0, 1.0, 7.0), end: vec3(2.0, 3.0, 8.0) })
  expect line.flattened(scaled(2.0, -3.0))
    == :line(Line { start: at(2.0, -3.0), end: at(4.0, -9.0) })
}

test "an arc is turned and scaled" {
  transform = Transform.turn(180.0).after(scaled(2.0, 2.0))
  expect arc(5.0, 1.0, 90.0, 200.0).flattened(transform) == arc(-10.0, 2.0, 270.0, 20.0)
}

test "a mirrored arc covers the mirrored part of its circle" {
  expect arc(5.0, 1.0, 10.0, 80.0).flattened(scaled(-1.0, 1.0)) == arc(-5.0, 1.0, 100.0, 170.0)
  expect arc(5.0, 1.0, 10.0, 80.0).flattened(scaled(1.0, -1.0)) == arc(5.0, 1.0, 280.0, 350.0)
}

test "an arc that goes all the way round is a circle" {
  expect arc(0.0, 1.0, 0.0, each(360.0, 359.9999999999999, 360.0000000000001, -360.0)) is :circle(_)
  expect arc(0.0, 1.0, 30.0, each(30.0, 30.001, 29.999)) is :arc(_)
}

test "whether an arc goes round doesn't depend on where it starts" {
  start = each(-180.0, 30.0, 200.0)
  expect arc(0.0, 1.0, start, start + 360.0) is :circle(_)
  expect arc(0.0, 1.0, start, start + each(0.0, 1e-8, 180.0, 360.0 - 1e-8)) is :arc(_)
}

test "a sliver that ends at 0 degrees isn't a circle" {
  expect arc(0.0, 50.0, 359.9999999999, 0.0) is :arc(_)
}

fn sweep_of(shape: Shape) -> F64 {
  if shape is :arc(found) { (found.end - found.start).floor_mod(360.0) } else { 360.0 }
}

test "an arc keeps its length, however nearly its ends meet and however it's turned" (turn: u16) {
  set_time_limit(120s)
  gap = each(1e-13, 1e-10, 1e-8, 1.0)
  meeting = each(0.0, 30.0, 180.0)
  (before, after) = (meeting - gap * each(0.5, 1.0), meeting + gap * each(0.0, 0.5))

  // Programs write angles from 0 to 360, or from -180 to 180.
  lowest = each(0.0, -180.0)
  [start, end] = [before, after].map(angle => (angle - lowest).floor_mod(360.0) + lowest)
    else panic("there are two angles")

  transform = Transform.turn(F64(turn) / 7.0).after(scaled(each(1.0, -1.0), 1.0))
  expect sweep_of(try arc(0.0, 1.0, start, end).flattened(transform)) < 2.0 * gap + 1e-12
  expect sweep_of(try arc(0.0, 1.0, end, start).flattened(transform)) > 360.0 - 2.0 * gap - 1e-9
}

test "however thin the hair between an arc's ends, their order says if it goes round" (seed: u32) {
  var rng = random.new(seed)
  for _ in 0..100 {
    // Angles near 0 have the finest steps between them, down to the smallest number that there is.
    size = if rng.below(2) == 0 { 720.0 } else { (10.0).pow(-330.0 * rng.float()) }
    low = if rng.below(4) == 0 { 90.0 * F64(rng.below(9) - 4) } else { size * (rng.float() - 0.5) }
    high = max(low + (10.0).pow(-10.0 - 10.0 * rng.float()) * min(size, 1.0), low.nextafter(720.0))
    mirror = if rng.below(2) == 0 { 1.0 } else { -1.0 }
    transform = Transform.turn(360.0 * rng.float()).after(scaled(mirror, 1.0))
    expect arc(0.0, 1.0, high, low) is :circle(_)
    expect sweep_of(try arc(0.0, 1.0, low, high).flattened(transform)) < 2e-10
    expect sweep_of(try arc(0.0, 1.0, low, low).flattened(transform)) == 0.0
  }
}

test "a mirrored polyline bulges the other way" {
  expect path(4.0, 0.5, -1.0, true).flattened(scaled(-1.0, 1.0)) == path(-4.0, -0.5, 1.0, true)
  expect path(4.0, 0.5, -1.0, true).flattened(scaled(-1.0, -1.0)) == path(-4.0, 0.5, -1.0, true)
}

test "only a shape with no curves can be stretched" {
  stretch = scaled(2.0, 1.0)
  expect arc(0.0, 1.0, 0.0, each(90.0, 360.0)).flattened(stretch) is none
  expect path(4.0, 0.0, 1.0, true).flattened(stretch) is none
  expect path(4.0, 0.0, 1.0, false).flattened(stretch) == path(8.0, 0.0, 1.0, false)
}

test "a shape can be scaled past the largest number" {
  shape = each(arc(1e300, 1.0, 0.0, 90.0), arc(0.0, 1e300, 0.0, 360.0), path(1e300, 0.0, 0.0, true))
  expect shape.is_finite()
  expect not (try shape.flattened(scaled(1e10, 1e10))).is_finite()
}

test "a line isn't finite if either end is too far away" {
  (near, far) = (at(0.0, 0.0), each(at(F64.infinity(), 0.0), at(0.0, F64.infinity())))
  expect not Shape.line(each(Line { start: near, end: far }, Line { start: far, end: near }))
    .is_finite()
}
