// Cuts stretched and tilted curves as short lines, and reads back what was written.

import /dxf/samples { block, in_unit, insert, meters, millimeters, no_unit }
import /dxf/units { Unit }
import /flat/plan { Omission }
import /geometry/window { Window }
import /planflat { Flat, Options, Refusal }
import ./flattening { counts_in, flatten_all, flatten_one }
import ./paths { Spot, gap_between, nearest_on }
import ./written { written_shapes }

const fine = Options { tolerance: 0.01 }

// Places one record in a block at the origin, in meters.
fn placed(record: Text, groups: Str) -> Text {
  in_unit(meters, [insert("Shape", groups)], [block("Shape", [record])])
}

fn tree(unit: Int = meters) -> Text {
  crown = block("Tree", ["CIRCLE 8=0 62=0 10=0 20=0 40=2"])
  in_unit(unit, ["INSERT 2=Tree 8=Trees 62=3 10=10 20=20 41=2"], [crown])
}

// Lists each shape's kind, or whether it's closed or open if it's a polyline.
fn kinds_in(flat: Flat) -> List<Text> {
  written_shapes(flat.dxf).map(shape => {
    if shape.kind != "POLYLINE" { return shape.kind }
    if shape.is_closed_polyline() { "closed" } else { "open" }
  })
}

// Takes a plan with one polyline, which mustn't have bulges.
fn vertices_in(flat: Flat) -> List<Spot> {
  [polyline] = written_shapes(flat.dxf).filter(shape => shape.kind == "POLYLINE")
    else panic("the plan has one polyline")
  expect polyline.vertices.all(vertex => not vertex.values.has("42"))
  polyline.path()
}

// `reach` is how far the ellipse goes from its center, in x and in y.
fn is_on_ellipse(spot: Spot, center: Spot, reach: Spot) -> Bool {
  ((spot.0 - center.0) / reach.0).hypot((spot.1 - center.1) / reach.1).is_near(1.0, 1e-12)
}

fn expect_ellipse(flat: Flat, center: Spot, reach: Spot, tolerance: F64) {
  vertices = vertices_in(flat)
  expect vertices.all(vertex => is_on_ellipse(vertex, center, reach))
  ellipse = List.filled_by(1441, step => {
    angle = (F64(step) / 4.0).to_radians()
    (center.0 + reach.0 * angle.cos(), center.1 + reach.1 * angle.sin())
  })

  expect gap_between(vertices + [vertices[0]], ellipse) <= tolerance
}

test "a stretched circle becomes a closed polyline, with its layer and color" {
  flat = flatten_one(tree(), fine)
  expect kinds_in(flat) == ["closed"] and flat.dxf.contains("POLYLINE\n8\nTrees\n62\n3\n")
  expect vertices_in(flat).size <= 90
  expect_ellipse(flat, (10.0, 20.0), (4.0, 2.0), 0.01)
  expect counts_in(flat) == ["0 0 0 0", "Trees 1 0 0"] and flat.report.omissions.is_empty()
}

test "without a tolerance, it's left out" {
  flat = flatten_one(tree())
  expect kinds_in(flat).is_empty()
  expect flat.report.omissions == [Omission { kind: "CIRCLE", reason: :distorted, count: 1 }]
}

test "a mirrored arc runs from its start to its end" {
  flat = flatten_one(placed("ARC 10=0 20=0 40=1 50=0 51=90", "41=-3"), fine)
  vertices = vertices_in(flat)
  expect kinds_in(flat) == ["open"] and nearest_on(vertices, (-1.8, 0.8)) <= 0.01
  expect vertices.first() == (-3.0, 0.0) and vertices.last() == (0.0, 1.0)
}

test "an arc that goes all the way round is closed like a circle, and starts at its own ends" {
  (start, end) = each((90, 450), (-270, 90), (90, -270))
  flat = flatten_one(placed("ARC 10=0 20=0 40=2 50={start} 51={end}", "41=2"), fine)
  vertices = vertices_in(flat)
  expect kinds_in(flat) == ["closed"] and vertices[0] == (0.0, 2.0) and vertices[1].0 < 0.0
  expect_ellipse(flat, (0.0, 0.0), (4.0, 2.0), 0.01)
}

test "an arc that ends a hair before it starts becomes a whole ellipse" {
  flat = flatten_one(placed("ARC 10=0 20=0 40=4 50=30 51=29.99999999999999", "41=2"), fine)
  (x, y) = vertices_in(flat)[0]
  expect kinds_in(flat) == ["closed"] and x.is_near(6.928, 0.001) and y.is_near(2.0, 1e-12)
  expect_ellipse(flat, (0.0, 0.0), (8.0, 4.0), 0.01)
}

test "a polyline keeps its own vertices and its straight edges" {
  house = "LWPOLYLINE 70=1 10=0 20=0 10=10 20=0 10=10 20=8 10=7 20=8 42=1 10=3 20=8 10=0 20=8"
  flat = flatten_one(placed(house, "41=1.2"), fine)
  vertices = vertices_in(flat)
  expect kinds_in(flat) == ["closed"]
  expect vertices[..4] == [(0.0, 0.0), (12.0, 0.0), (12.0, 8.0), (7.0 * 1.2, 8.0)]
  expect vertices.last_items(2) == [(3.0 * 1.2, 8.0), (0.0, 8.0)]

  bay = vertices[4..vertices.size - 2]
  expect bay.all(vertex => vertex.1 > 8.0 and is_on_ellipse(vertex, (6.0, 8.0), (2.4, 2.0)))
  expect nearest_on(bay, (6.0, 10.0)) <= 0.01
}

test "a bulge on an edge of no length still makes a polyline curved" {
  corners = "10=0 20=0 10=4 20=0 42=0.4142 10=4 20=0 10=4 20=3 10=0 20=3"
  house = placed("LWPOLYLINE 70=1 {corners}", "41=2")
  plain = flatten_one(house)
  expect kinds_in(plain).is_empty()
  expect plain.report.omissions == [Omission { kind: "LWPOLYLINE", reason: :distorted, count: 1 }]

  traced = flatten_one(house, fine)
  expect kinds_in(traced) == ["closed"]
  expect vertices_in(traced) == [(0.0, 0.0), (8.0, 0.0), (8.0, 0.0), (8.0, 3.0), (0.0, 3.0)]
}

test "a tilted circle is traced, a level one stays round, and an ellipse stays unsupported" {
  model: List<Text> = [
    "CIRCLE 10=0 20=0 30=0 40=5 210=0 220=0.6 230=0.8",
    "CIRCLE 10=20 20=0 40=5",
    "ELLIPSE",
  ]

  flat = flatten_one(in_unit(meters, model), fine)
  expect kinds_in(flat) == ["closed", "CIRCLE"] and counts_in(flat) == ["0 2 0 0"]
  expect_ellipse(flat, (0.0, 0.0), (5.0, 4.0), 0.01)
  expect flat.report.omissions == [Omission { kind: "ELLIPSE", reason: :unsupported, count: 1 }]
}

test "with a scale, the tolerance is in millimeters on the model, wherever the unit comes from" {
  (files, unit) = each<(List<Text>, Unit)>(
    ([tree()], :unstated),
    ([tree(no_unit), in_unit(meters, [])], :unstated),
    (
      [
        in_unit(no_unit, []),
        tree(no_unit),
        in_unit(no_unit, []),
        in_unit(meters, []),
        in_unit(millimeters, []),
      ],
      :feet,
    ),
    ([tree(no_unit)], :meters),
  )

  flat = flatten_all(files, Options { scale: 500.0, tolerance: 0.02, unit })
  expect kinds_in(flat) == ["closed"] and vertices_in(flat).size <= 90
  expect_ellipse(flat, (20.0, 40.0), (8.0, 4.0), 0.02)
}

test "without a scale, the tolerance is in the drawings' combined unit" {
  flat = flatten_all([in_unit(millimeters, []), tree()], Options { tolerance: 10.0 })
  expect vertices_in(flat).size <= 90
  expect_ellipse(flat, (10_000.0, 20_000.0), (4000.0, 2000.0), 10.0)
}

test "looking for the unit doesn't hide what's wrong behind too many pieces" {
  options = Options { scale: 500.0, tolerance: 1e-30 }
  expect flatten_one(tree(no_unit), options) fails Refusal {
    drawing: none,
    problem: :scale_without_unit,
  }

  expect flatten_all([tree(no_unit), "0\nSECTION\n"], options) fails Refusal {
    drawing: 1,
    problem: :truncated,
  }
}

test "a window trims the short lines like any other polyline" {
  window = Window { x: 10.0, y: 15.0, width: 10.0, height: 10.0 }
  flat = flatten_one(tree(), Options { ..fine, window })
  vertices = vertices_in(flat)
  expect kinds_in(flat) == ["open"] and counts_in(flat) == ["0 0 0 0", "Trees 0 1 0"]
  expect nearest_on(vertices, (4.0, 5.0)) <= 0.01

  (start, end) = (try vertices.first(), try vertices.last())
  expect start.0 == 0.0 and start.1.is_near(3.0, 0.01) and end.0 == 0.0 and end.1.is_near(7.0, 0.01)
}

test "a traced shape is counted on its layer, even if that isn't chosen" {
  flat = flatten_one(tree(), Options { ..fine, layers: :only(["0"]) })
  expect kinds_in(flat).is_empty() and flat.report.omissions.is_empty()
  expect flat.report.layers.map(layer => "{layer.name} {layer.shape_count} {layer.is_chosen}")
    == ["0 0 true", "Trees 1 false"]
}

test "a tolerance that isn't a finite number above zero is refused" {
  tolerance = each(0.0, -0.0, -1.0, F64.infinity(), F64.nan())
  expect flatten_one(tree(), Options { tolerance }) fails Refusal {
    drawing: none,
    problem: :bad_tolerance,
  }

  expect flatten_all([], Options { tolerance }) fails Refusal {
    drawing: none,
    problem: :bad_tolerance,
  }
}

test "too fine a tolerance is refused as too many pieces, on any layer" {
  options = Options { tolerance: each(1e-15, 5e-324), layers: each(:all, :only([])) }
  expect flatten_one(tree(), options) fails Refusal {
    drawing: 0,
    problem: :too_many_pieces(2_000_000),
  }
}
