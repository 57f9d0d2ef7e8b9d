// Says exactly what text a flat drawing is, for the claims to compare with. None of this runs. It
// shares only names.encode with the writer.

import /flat/marks { Mark }
import /flat/plan { PlanLayer }
import /geometry/shape { Circle, Polyline, Shape, Vertex }
import /geometry/transform { Vector }
import ./names
import ./units { Unit }

// A drawing that defines the chosen layers, and has one entity for each mark.
pub spec fn dxf_text(unit: Unit, layers: [PlanLayer], marks: [Mark]) -> [u8] {
  header_text(unit)
    + begin("SECTION", "TABLES")
    + line_types_text()
    + layers_text(layers)
    + group(0, "ENDSEC")
    + begin("SECTION", "ENTITIES")
    + marks.flat_map(mark => mark_text(mark))
    + group(0, "ENDSEC")
    + group(0, "EOF")
}

pub spec fn group(code: Int, value: [u8]) -> [u8] { signed_decimal(code) + "\n" + value + "\n" }
pub spec fn integer(code: Int, value: Int) -> [u8] { group(code, signed_decimal(value)) }
pub spec fn number(code: Int, value: F64) -> [u8] { group(code, "{value + 0.0}") }
pub spec fn point(code: Int, at: Vector) -> [u8] { number(code, at.x) + number(code + 10, at.y) }
pub spec fn begin(kind: [u8], name: [u8]) -> [u8] { group(0, kind) + group(2, name) }

pub spec fn header_text(unit: Unit) -> [u8] {
  units: [u8] = if unit is :unstated { [] } else { group(9, "$INSUNITS") + integer(70, Int(unit)) }
  begin("SECTION", "HEADER")
    + group(9, "$ACADVER")
    + group(1, "AC1009")
    + units
    + group(0, "ENDSEC")
}

pub spec fn line_types_text() -> [u8] {
  solid = group(3, "Solid line") + integer(72, 65) + integer(73, 0) + number(40, 0.0)
  begin("TABLE", "LTYPE")
    + integer(70, 1)
    + begin("LTYPE", "CONTINUOUS")
    + integer(70, 0)
    + solid
    + group(0, "ENDTAB")
}

pub spec fn layers_text(layers: [PlanLayer]) -> [u8] {
  begin("TABLE", "LAYER")
    + integer(70, layers.count(layer => layer.is_chosen))
    + layers.flat_map(layer => layer_text(layer))
    + group(0, "ENDTAB")
}

pub spec fn layer_text(layer: PlanLayer) -> [u8] {
  if not layer.is_chosen { return [] }
  begin("LAYER", names.encode(layer.name))
    + integer(70, 0)
    + integer(62, layer.color)
    + group(6, "CONTINUOUS")
}

pub spec fn mark_text(mark: Mark) -> [u8] {
  shape_text(mark.shape, names.encode(mark.layer), mark.color)
}

pub spec fn shape_text(shape: Shape, layer: [u8], color: Int) -> [u8] {
  match shape {
    :line(line) => entity("LINE", layer, color) + point(10, line.start) + point(11, line.end)
    :circle(circle) => entity("CIRCLE", layer, color) + circle_text(circle)
    :arc(arc) => entity("ARC", layer, color)
      + circle_text(arc.circle)
      + number(50, arc.start)
      + number(51, arc.end)
    :polyline(polyline) => polyline_text(polyline, layer, color)
  }
}

pub spec fn entity(kind: [u8], layer: [u8], color: Int) -> [u8] {
  group(0, kind) + group(8, layer) + integer(62, color)
}

pub spec fn circle_text(circle: Circle) -> [u8] {
  point(10, circle.center) + number(40, circle.radius)
}

pub spec fn polyline_text(polyline: Polyline, layer: [u8], color: Int) -> [u8] {
  entity("POLYLINE", layer, color)
    + integer(66, 1)
    + number(10, 0.0)
    + number(20, 0.0)
    + integer(70, if polyline.is_closed { 1 } else { 0 })
    + polyline.vertices.flat_map(vertex => vertex_text(vertex, layer, color))
    + entity("SEQEND", layer, color)
}

pub spec fn vertex_text(vertex: Vertex, layer: [u8], color: Int) -> [u8] {
  bulge: [u8] = if vertex.bulge == 0.0 { [] } else { number(42, vertex.bulge) }
  entity("VERTEX", layer, color) + point(10, vertex.point) + bulge
}
