// Writes a plan as a DXF of release 12, which is the version that most cutting programs read.

import /flat/pattern { Pattern }
import /flat/style { ColorIndex }
import /geometry/shape { Circle, Polyline, Shape }
import /geometry/transform { Vector }
import /problem { Problem }
import ./format
import ./names
import ./units { Unit }

pub fn write_pattern(pattern: Pattern, max_bytes: Size) -> Text {
  spec whole = format.dxf_text(pattern.unit, pattern.layers, pattern.cuts())
  claim if succeeds { result == whole and result.size <= max_bytes }
  claim fails == (whole.size > max_bytes)

  var writer = Writer { max_bytes }
  layer_names = pattern.layers.map(layer => names.encode(layer.name))

  writer.header(pattern.unit)

  writer.begin("SECTION", "TABLES")
  writer.line_type_table()
  writer.layer_table(pattern, layer_names)
  writer.text(0, "ENDSEC")

  writer.begin("SECTION", "ENTITIES")
  writer.shapes(pattern, layer_names)
  writer.text(0, "ENDSEC")
  writer.text(0, "EOF")
  writer.output
}

type Writer { output: Text = "", max_bytes: Size }

// Says that a call added this text, or else that it failed because the text wouldn't fit.
spec fn Writer.has_added(self, before: Writer, text: [u8], has_succeeded: Bool) -> Bool {
  if not has_succeeded { return before.output.size + text.size > before.max_bytes }
  @output == before.output + text and @max_bytes == before.max_bytes
}

// Every vertex repeats its layer's name, so a limit on pieces isn't enough to limit the output.
fn Writer.text(edit self, code: Int, value: Str) {
  claim @has_added(old self, format.group(code, value), succeeds)
  claim if succeeds { @output.size <= @max_bytes }

  @output.add_int(code)
  @output.push('\n')
  @output.add(value)
  @output.push('\n')
  if @output.size > @max_bytes { fail Problem.too_many_bytes(@max_bytes) }
}

fn Writer.integer(edit self, code: Int, value: Int) { @text(code, "{value}") }

// This writes the fewest digits that read back as the same number. Adding 0 turns -0 into 0.
fn Writer.number(edit self, code: Int, value: F64) { @text(code, "{value + 0.0}") }

fn Writer.point(edit self, x_code: u8, point: Vector) {
  claim @has_added(old self, format.point(x_code, point), succeeds)

  @number(x_code, point.x)
  @number(Int(x_code) + 10, point.y)
}

fn Writer.begin(edit self, kind: Str, name: Str) {
  @text(0, kind)
  @text(2, name)
}

// $INSUNITS is newer than release 12, but without it a plan could be cut at the wrong size.
fn Writer.header(edit self, unit: Unit) {
  claim @has_added(old self, format.header_text(unit), succeeds)

  @begin("SECTION", "HEADER")
  @text(9, "$ACADVER")
  @text(1, "AC1009")
  if unit is not :unstated {
    @text(9, "$INSUNITS")
    @integer(70, Int(unit))
  }

  @text(0, "ENDSEC")
}

const line_type = "CONTINUOUS"

fn Writer.line_type_table(edit self) {
  claim @has_added(old self, format.line_types_text(), succeeds)

  @begin("TABLE", "LTYPE")
  @integer(70, 1)
  @begin("LTYPE", line_type)
  @integer(70, 0)
  @text(3, "Solid line")
  @integer(72, 65)
  @integer(73, 0)
  @number(40, 0.0)
  @text(0, "ENDTAB")
}

fn Writer.layer_table(edit self, pattern: Pattern, layer_names: [Text]) {
  require layer_names.size == pattern.layers.size
  proved require every id, layer in pattern.layers { layer_names[id] == names.encode(layer.name) }
  claim @has_added(old self, format.layers_text(pattern.layers), succeeds)

  @begin("TABLE", "LAYER")
  @integer(70, pattern.layers.count(layer => layer.is_chosen))
  spec start = self
  for id, layer in pattern.layers {
    invariant @has_added(
      start,
      pattern.layers[..id].flat_map(each => format.layer_text(each)),
      true,
    )

    if not layer.is_chosen { continue }
    @begin("LAYER", layer_names[id])
    @integer(70, 0)
    @integer(62, layer.color)
    @text(6, line_type)
  }

  @text(0, "ENDTAB")
}

fn Writer.shapes(edit self, pattern: Pattern, layer_names: [Text]) {
  require layer_names.size == pattern.layers.size
  proved require every id, layer in pattern.layers { layer_names[id] == names.encode(layer.name) }
  claim @has_added(old self, pattern.cuts().flat_map(mark => format.mark_text(mark)), succeeds)

  for at, placed in pattern.shapes {
    invariant @has_added(
      old self,
      pattern.cuts()[..at].flat_map(mark => format.mark_text(mark)),
      true,
    )

    @shape(placed.shape, layer_names[placed.look.layer], placed.look.color)
  }
}

fn Writer.shape(edit self, shape: Shape, layer: Str, color: ColorIndex) {
  claim @has_added(old self, format.shape_text(shape, layer, color), succeeds)

  match shape {
    :line(line) => {
      @entity("LINE", layer, color)
      @point(10, line.start)
      @point(11, line.end)
    }
    :arc(arc) => {
      @entity("ARC", layer, color)
      @circle(arc.circle)
      @number(50, arc.start)
      @number(51, arc.end)
    }
    :circle(circle) => {
      @entity("CIRCLE", layer, color)
      @circle(circle)
    }
    :polyline(polyline) => @polyline(polyline, layer, color)
  }
}

fn Writer.entity(edit self, kind: Str, layer: Str, color: ColorIndex) {
  claim @has_added(old self, format.entity(kind, layer, color), succeeds)

  @text(0, kind)
  @text(8, layer)
  @integer(62, color)
}

fn Writer.circle(edit self, circle: Circle) {
  @point(10, circle.center)
  @number(40, circle.radius)
}

fn Writer.polyline(edit self, polyline: Polyline, layer: Str, color: ColorIndex) {
  claim @has_added(old self, format.polyline_text(polyline, layer, color), succeeds)

  @entity("POLYLINE", layer, color)
  @integer(66, 1)  // Vertices follow.
  @number(10, 0.0)
  @number(20, 0.0)
  @integer(70, Int(polyline.is_closed))
  spec start = self
  for at, vertex in polyline.vertices {
    invariant @has_added(
      start,
      polyline.vertices[..at].flat_map(each => format.vertex_text(each, layer, color)),
      true,
    )

    @entity("VERTEX", layer, color)
    @point(10, vertex.point)
    if vertex.bulge != 0.0 { @number(42, vertex.bulge) }
  }

  @entity("SEQEND", layer, color)
}
