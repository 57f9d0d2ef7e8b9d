// Lines windows up with random streets that are a hair off one of their sides. The plain model in
// trimming.tests finds those too close to call, so here each is built around its right answer.

import random { Rng }
import /dxf/samples { block }
import /geometry/window { Window }
import /planflat { Options }
import ./flattening { flatten_one }
import ./paths { Spot }
import ./sketches { pick }
import ./written { written_shapes }

// One of a window's sides. A spot beside it is given as how far along it is, and how far inside.
data Border { window: Window, is_upright: Bool, is_far: Bool, is_backward: Bool }

fn random_border(edit rng: Rng) -> Border {
  window = Window {
    x: pick(edit rng, [0.0, 512_000.1]),
    y: pick(edit rng, [0.0, 5_403_000.7]),
    width: 20.0 + 200.0 * rng.float(),
    height: 20.0 + 200.0 * rng.float(),
    degrees: pick(edit rng, [0.0, 360.0 * rng.float()]),
  }

  Border {
    window,
    is_upright: rng.below(2) == 0,
    is_far: rng.below(2) == 0,
    is_backward: rng.below(2) == 0,
  }
}

fn Border.length(self) -> F64 {
  if @is_upright { @window.height } else { @window.width }
}

// What's this near to the side counts as on it.
fn Border.hair(self) -> F64 { 0.5e-6 * max(@window.width, @window.height) }

fn Border.in_window(self, spot: Spot) -> Spot {
  across = if @is_upright { @window.width } else { @window.height }
  along = if @is_backward { @length() - spot.0 } else { spot.0 }
  depth = if @is_far { across - spot.1 } else { spot.1 }
  if @is_upright { (depth, along) } else { (along, depth) }
}

// A positive bulge bows away from the window.
data Street { start: Spot, end: Spot, bulge: F64 }

// Returns the ends of each part that's cut, in the window's coordinates.
fn Border.ends_left_of(self, street: Street, is_line: Bool) -> List<Spot> {
  (start, end) = (@in_window(street.start), @in_window(street.end))
  is_mirrored = (@is_upright != @is_far) != @is_backward
  bulge = if is_mirrored { -street.bulge } else { street.bulge }
  record = if is_line {
    "LINE 10={start.0} 20={start.1} 11={end.0} 21={end.1}"
  } else {
    "LWPOLYLINE 10={start.0} 20={start.1} 42={bulge} 10={end.0} 20={end.1}"
  }

  placement = "INSERT 2=Street 10={@window.x} 20={@window.y} 50={@window.degrees}"
  file = samples.drawing([], [block("Street", [record])], [placement])
  written_shapes(flatten_one(file, Options { window: @window }).dxf).flat_map(part => part.path())
}

// Expects the street to leave one part with these ends, or none, whichever way it's drawn.
fn Border.expect_cut(self, street: Street, ends: [Spot], slack: F64) {
  wanted = ends.map(spot => @in_window(spot))
  back = Street { start: street.end, end: street.start, bulge: -street.bulge }
  for is_line in [false, street.bulge == 0.0] {
    for found in [@ends_left_of(street, is_line), @ends_left_of(back, is_line).reversed()] {
      expect found.size == wanted.size
      for at, (x, y) in found { expect (x - wanted[at].0).hypot(y - wanted[at].1) <= slack }
    }
  }
}

fn between(edit rng: Rng, low: F64, high: F64) -> F64 { low + (high - low) * rng.float() }

// How far a street goes on past a corner of the window.
fn random_overrun(edit rng: Rng) -> F64 { (10.0).pow(between(edit rng, -1.0, 5.0)) }

// Returns the spot that's this far along a curve from one where it has this bearing, in radians.
fn onward(from: Spot, bearing: F64, curvature: F64, length: F64) -> Spot {
  half_turn = curvature * length / 2.0
  chord = if half_turn == 0.0 { length } else { length * half_turn.sin() / half_turn }
  (from.0 + chord * (bearing + half_turn).cos(), from.1 + chord * (bearing + half_turn).sin())
}

// The street through two spots that has this curvature, carried on before and after them.
fn street_through(a: Spot, b: Spot, curvature: F64, before: F64, after: F64) -> Street {
  bearing = (b.1 - a.1).atan2(b.0 - a.0)
  half_turn = (curvature * (b.0 - a.0).hypot(b.1 - a.1) / 2.0).asin()
  Street {
    start: onward(a, bearing - half_turn, curvature, -before),
    end: onward(b, bearing + half_turn, curvature, after),
    bulge: (half_turn / 2.0 + curvature * (before + after) / 4.0).tan(),
  }
}

test "a street that's on the edge all the way beside the window is cut all that way" (seed: u32) {
  var rng = random.new(seed)
  for _ in 0..20 {
    border = random_border(edit rng)
    (length, hair) = (border.length(), border.hair())
    from = pick(edit rng, [0.0, 0.0, between(edit rng, 0.0, 0.9 * length)])
    to = pick(edit rng, [length, length, between(edit rng, from + 0.05 * length, length)])

    // Its ends and its bow share the hair between them.
    bow = pick(edit rng, [0.0, 0.0, 1e-9, 0.5]) * between(edit rng, -hair, hair)
    room = 0.95 * hair - bow.abs()
    a = (from, between(edit rng, -room, room))
    b = (to, between(edit rng, -room, room))
    curvature = 8.0 * bow / (to - from).powi(2)

    // It doesn't curve so far that it comes back.
    longest = 1.0 / curvature.abs()
    before = if from == 0.0 and rng.below(2) == 0 { random_overrun(edit rng) } else { 0.0 }
    after = if to == length { random_overrun(edit rng) } else { 0.0 }
    street = street_through(a, b, curvature, min(before, longest), min(after, longest))
    border.expect_cut(street, [a, b], hair)
  }
}

test "a street that drifts off the edge beside the window is cut where it's inside" (seed: u32) {
  var rng = random.new(seed)
  for _ in 0..20 {
    border = random_border(edit rng)
    (length, hair) = (border.length(), border.hair())
    is_inside = rng.below(4) > 0
    a = (0.0, hair * between(edit rng, 0.1, 3.0) * if is_inside { 1.0 } else { -1.0 })
    b = (length, hair * between(edit rng, -5.0, -1.05))
    before = if is_inside and rng.below(2) == 0 { random_overrun(edit rng) } else { 0.0 }
    after = pick(edit rng, [0.0, random_overrun(edit rng)])
    street = Street {
      ..street_through(a, b, 0.0, before, after),
      bulge: pick(edit rng, [0.0, 0.0, 1e-16, -1e-16]),
    }

    // At so fine an angle, rounding at survey coordinates moves a crossing a long way.
    crossing = (length * a.1 / (a.1 - b.1), 0.0)
    border.expect_cut(street, if is_inside { [a, crossing] } else { [] }, 1e-3 * length)
  }
}
