test "right angles are exact" {
  point = vec3(2.0, 1.0, 5.0)
  expect Transform.turn(each(90.0, 450.0, -270.0)).position(point) == vec3(-1.0, 2.0, 5.0)
  expect Transform.turn(180.0).position(point) == vec3(-2.0, -1.0, 5.0)
}

test "the inner transform is applied first" {
  moved = Transform.move(vec3(10.0, 0.0, 0.0))
  turned = Transform.turn(90.0)
  expect moved.after(turned).position(vec3(1.0, 0.0, 0.0)) == vec3(10.0, 1.0, 0.0)
  expect turned.after(moved).position(vec3(1.0, 0.0, 0.0)) == vec3(0.0, 11.0, 0.0)
}

test "a plane gets the axes that the format gives it" {
  point = vec3(1.0, 2.0, 3.0)
  expect Transform.plane(up).position(point) == point
  expect Transform.plane(vec3(0.0, 0.0, -1.0)).position(point) == vec3(-1.0, 2.0, -3.0)
  expect Transform.plane(vec3(1.0, 0.0, 0.0)).position(point) == vec3(3.0, 1.0, 2.0)
  expect Transform.plane(vec3(0.0, -1.0, 0.0)).position(point) == vec3(1.0, -3.0, 2.0)
}

// Returns where a plane's x axis points, to the nearest whole numbers, if its normal leans this
// far.
fn x_axis_of(x: F64, y: F64) -> (Int, Int) {
  axis = Transform.plane(vec3(x, y, (1.0 - x * x - y * y).sqrt())).x_axis
  (axis.x.round().to_int_clamped(-9, 9), axis.y.round().to_int_clamped(-9, 9))
}

// The format changes its rule at 1/64, which is 0.015625, and that turns the plane's shapes.
test x_axis_of {
  0.015624, 0.0        => (1, 0)
  -0.015624, 0.015624  => (1, 0)
  0.0, -0.015624       => (1, 0)
  0.015625, 0.0        => (0, 1)
  -0.015625, 0.0       => (0, -1)
  0.0, 0.015625        => (-1, 0)
  0.015624, -0.015625  => (1, 1)
  -0.015624, -0.015625 => (1, -1)
}

test "turning, mirroring and even scaling keep a circle round" {
  is_mirrored = each(false, true)
  factors = vec3(2.0, if is_mirrored { -2.0 } else { 2.0 }, 9.0)
  found = try Transform.turn(30.0).after(Transform.scale(factors)).similarity()
  expect found.scale.is_near(2.0, 1e-12) and found.degrees.is_near(30.0, 1e-12)
  expect found.is_mirrored == is_mirrored
}

test "stretching, tilting and collapsing don't" {
  expect Transform.scale(vec3(1.0, each(1.001, -2.0, 0.0), 1.0)).similarity() is none
  expect Transform.scale(vec3(0.0, 0.0, 1.0)).similarity() is none
  expect Transform.plane(vec3(0.6, 0.0, 0.8)).similarity() is none
}

test "the longest radius is found whichever way it points" {
  stretch = Transform.scale(vec3(each(3.0, -3.0), each(0.0, 2.0, -3.0), 9.0))
  transform = Transform.turn(each(0.0, 25.0)).after(stretch).after(Transform.turn(each(0.0, 45.0)))
  expect transform.longest_radius().is_near(3.0, 1e-12)
}

test "a rounded scale factor doesn't count as a stretch" {
  expect Transform.scale(vec3(0.3333333, 1.0 / 3.0, 1.0)).similarity() is not none
}
