// Moves, turns, scales and mirrors points. Transforms are in three dimensions, because CAD programs
// often mirror a shape by turning its plane over.

import vectors { Vec2, Vec3, vec2, vec3 }

pub type Point = Vec2<F64>
pub type Vector = Vec3<F64>

pub const up: Vector = vec3(0.0, 0.0, 1.0)

// Says where the three unit vectors and the origin end up.
pub data Transform {
  x_axis: Vector = vec3(1.0, 0.0, 0.0),
  y_axis: Vector = vec3(0.0, 1.0, 0.0),
  z_axis: Vector = up,
  origin: Vector = vec3(0.0, 0.0, 0.0),
}

pub fn Transform.move(offset: Vector) -> Transform { Transform { origin: offset } }

// A negative factor mirrors.
pub fn Transform.scale(factors: Vector) -> Transform {
  Transform {
    x_axis: vec3(factors.x, 0.0, 0.0),
    y_axis: vec3(0.0, factors.y, 0.0),
    z_axis: vec3(0.0, 0.0, factors.z),
  }
}

// Turns counterclockwise. Right angles are exact, so that square buildings stay square.
pub fn Transform.turn(degrees: F64) -> Transform {
  angle = degrees.floor_mod(360.0)
  radians = angle.to_radians()
  rough = vec2(radians.cos(), radians.sin())
  direction = if angle.floor_mod(90.0) == 0.0 { rough.map(part => part.round()) } else { rough }
  Transform {
    x_axis: vec3(direction.x, direction.y, 0.0),
    y_axis: vec3(-direction.y, direction.x, 0.0),
  }
}

// Returns the coordinate system that DXF gives to a plane with this unit normal, by the format's
// "arbitrary axis algorithm".
pub fn Transform.plane(normal: Vector) -> Transform {
  is_nearly_level = normal.x.abs() < 1.0 / 64.0 and normal.y.abs() < 1.0 / 64.0
  across = (if is_nearly_level { vec3(0.0, 1.0, 0.0) } else { up }).cross(normal)
  x_axis = across.scale(1.0 / across.length())
  Transform { x_axis, y_axis: normal.cross(x_axis), z_axis: normal }
}

// Returns the transform that applies `inner` first, and then this one.
pub fn Transform.after(self, inner: Transform) -> Transform {
  Transform {
    x_axis: @direction(inner.x_axis),
    y_axis: @direction(inner.y_axis),
    z_axis: @direction(inner.z_axis),
    origin: @position(inner.origin),
  }
}

pub fn Transform.direction(self, vector: Vector) -> Vector {
  @x_axis.scale(vector.x) + @y_axis.scale(vector.y) + @z_axis.scale(vector.z)
}

pub fn Transform.position(self, point: Vector) -> Vector { @direction(point) + @origin }

// What a transform does to a level circle, seen from above, if it's still a circle. A mirrored one
// is flipped across its x axis before it's turned.
pub data Similarity { scale: F64, degrees: F64, is_mirrored: Bool }

// Files round their scale factors, so a circle may be out of round by this part of its radius.
const roundness_tolerance = 1e-6

// Returns none if a circle would be stretched, tilted or collapsed.
pub fn Transform.similarity(self) -> Similarity? {
  x_axis = @x_axis.xy()
  y_axis = @y_axis.xy()
  scale = x_axis.x.hypot(x_axis.y)
  left = vec2(-x_axis.y, x_axis.x)
  is_mirrored = y_axis.dot(left) < 0.0
  error = if is_mirrored { y_axis + left } else { y_axis - left }
  if not error.x.hypot(error.y) < scale * roundness_tolerance { return none }
  Similarity { scale, degrees: x_axis.y.atan2(x_axis.x).to_degrees(), is_mirrored }
}

// Returns the longest radius of a level unit circle, seen from above. No length in that plane grows
// by more than this.
pub fn Transform.longest_radius(self) -> F64 {
  turning = (@x_axis.x + @y_axis.y).hypot(@x_axis.y - @y_axis.x)
  mirroring = (@x_axis.x - @y_axis.y).hypot(@x_axis.y + @y_axis.x)
  (turning + mirroring) / 2.0
}
