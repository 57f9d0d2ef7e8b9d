// Reads one entity, which is a shape, the placement of a block, or something that we leave out.

import vectors { vec3 }
import /flat/style { Style }
import /geometry/shape { Circle, Line, Polyline, Shape, Vertex }
import /geometry/transform { Transform, Vector, up }
import /problem { Problem }
import ./layers { LayerTable }
import ./names { CodePage }
import ./records { Group, Reader, Record }

pub type Entity =
  | figure(Figure)
  | insert(Insert)
  // The name of a block that's placed invisibly. That shows nothing, but can still be circular.
  | invisible_insert(Text)
  | omitted(Omitted)

pub spec fn Entity.is_on(self, layer_count: Int) -> Bool {
  match self {
    :figure(figure) => figure.style.layer < layer_count
    :insert(insert) => insert.style.layer < layer_count
    :invisible_insert(_) | :omitted(_) => true
  }
}

// A shape, in the coordinates of the plane that has this unit normal. `kind` is the format's name
// for it. `seam` is the angle at which a circle starts, which is 0 unless it was drawn as an arc.
pub data Figure { kind: Text, shape: Shape, normal: Vector, style: Style, seam: F64 = 0.0 }

// The format counts a grid's rows and columns in 16 bits.
pub type GridSize = Int where 1 <= it <= 32767

// Places copies of a block in a grid, which nearly always has just one cell. `transform` scales a
// copy, and then turns it and moves it to the first cell.
pub data Grid {
  transform: Transform,
  columns: GridSize,
  rows: GridSize,
  column_step: Vector,
  row_step: Vector,
}

pub data Insert { block_name: Text, grid: Grid, style: Style }

// Why a shape is left out of the plan.
pub type Reason =
  // It's a kind that isn't read, such as TEXT, HATCH or SPLINE.
  | unsupported
  // It's stretched, tilted or collapsed, so that its arcs aren't round when seen from above.
  | distorted
  // It's a polyline with fewer than two vertices.
  | empty
  // It's marked invisible, as the unused states of a dynamic block are.
  | invisible
  // It's on a print sheet, and not in the model.
  | paper_space
  // It places another file, which wasn't given.
  | external

// `kind` is the format's name for the entity.
pub data Omitted { kind: Text, reason: Reason }

// Where a file keeps an entity. The ENTITIES section has the model and one print sheet, and each
// other sheet has a block of its own.
pub type Home = entities_section | block | sheet

// Reads the entity that begins with `record`. If that's a POLYLINE, its vertices come from
// `reader`.
pub fn read_entity(
  record: Record,
  edit reader: Reader,
  edit table: LayerTable,
  code_page: CodePage,
  home: Home,
) -> Entity {
  claim reader.rest.size <= old reader.rest.size
  claim if succeeds { result.is_on(table.layers.size) }
  claim table.layers.size >= old table.layers.size

  vertices = if record.supported is some(:heavy_polyline) {
    vertex_records(edit reader)
  } else {
    []
  }

  if as_hidden(record, code_page, home) is some(hidden) { return hidden }

  supported = record.supported else return omit(record.kind, :unsupported)
  outline = match supported {
    :line => line(record)
    :circle => Outline { shape: :circle(circle(record)) }
    :arc => arc(record)
    :light_polyline => light_polyline(record)
    :heavy_polyline if record.has_flag(70, mesh_flags) => return omit("POLYLINE mesh", :unsupported)
    :heavy_polyline => heavy_polyline(record, vertices)
    :insert => {
      block_name = block_placed_by(record, code_page)
      style = table.read_style(record, code_page)
      return :insert(Insert { block_name, grid: grid(record), style })
    }
  }

  Outline { shape, is_spatial, seam } = take outline
  if shape is :polyline(polyline) and polyline.vertices.size < 2 {
    return omit(record.kind, :empty)
  }

  :figure(Figure {
    kind: record.kind,
    shape,
    normal: if is_spatial { up } else { normal(record) },
    style: table.read_style(record, code_page),
    seam,
  })
}

// Returns what stands for an entity that the model doesn't show, or none if it does show it.
fn as_hidden(record: Record, code_page: CodePage, home: Home) -> Entity? {
  // What's in a block goes wherever that is placed, even if it was first drawn on a print sheet.
  is_on_sheet = home is :sheet or (home is :entities_section and record.has_flag(67, 1))
  if is_on_sheet { return omit(record.kind, :paper_space) }
  if not record.has_flag(60, 1) { return none }
  if record.supported is not some(:insert) { return omit(record.kind, :invisible) }
  :invisible_insert(block_placed_by(record, code_page))
}

fn block_placed_by(record: Record, code_page: CodePage) -> Text {
  names.decode(record.required(2), code_page)
}

fn omit(kind: Str, reason: Reason) -> Entity { :omitted(Omitted { kind, reason }) }

// What a figure gets from the groups that are special to its kind. A spatial one gives its points
// in the coordinates of the block, whatever its normal is.
data Outline { shape: Shape, is_spatial: Bool = false, seam: F64 = 0.0 }

// A point's y has a code 10 more than its x, and its z has one 20 more.
fn point(record: Record, x_code: u8) -> Vector {
  x = record.required(x_code).number()
  vec3(x, record.required(Int(x_code) + 10).number(), record.number(Int(x_code) + 20, 0.0))
}

fn normal(record: Record) -> Vector {
  given = vec3(record.number(210, 0.0), record.number(220, 0.0), record.number(230, 1.0))
  given.normalize() else fail Problem.at(record.line, "a normal that has a direction")
}

fn line(record: Record) -> Outline {
  Outline {
    shape: :line(Line { start: point(record, 10), end: point(record, 11) }),
    is_spatial: true,
  }
}

fn circle(record: Record) -> Circle {
  group = record.required(40)
  radius = group.number()
  if radius < 0.0 { fail Problem.at(group.line, "a radius that isn't negative") }
  Circle { center: point(record, 10), radius }
}

fn arc(record: Record) -> Outline {
  whole = circle(record)
  (start, end) = (record.required(50).number(), record.required(51).number())
  shape = Shape.arc_or_circle(whole, start, end)
  Outline { shape, seam: if shape is :circle(_) { start.floor_mod(360.0) } else { 0.0 } }
}

// These are flags in a polyline's group 70.
const closed_flag = 1
const spatial_flag = 8
const mesh_flags = 16 | 64

// Each group 10 begins a vertex.
fn light_polyline(record: Record) -> Outline {
  elevation = record.number(38, 0.0)
  var vertices = List<Vertex>()
  for at, group in record.groups {
    if group.code == 10 {
      y = y_after(group, record.groups.get(at + 1))
      vertices.push(Vertex { point: vec3(group.number(), y, elevation) })
    } else if group.code == 42 {
      edit vertex = vertices.last() else fail Problem.at(group.line, "a vertex before this bulge")
      vertex.bulge = group.number()
    }
  }

  Outline { shape: :polyline(Polyline { vertices, is_closed: record.has_flag(70, closed_flag) }) }
}

fn y_after(x: Group, next: Group?) -> F64 {
  if next is some(y) and y.code == 20 { return y.number() }
  fail Problem.at(x.line, "a group 20 after this group 10")
}

fn vertex_records(edit reader: Reader) -> List<Record> {
  claim reader.rest.size <= old reader.rest.size

  var vertices = List<Record>()
  loop {
    record = reader.next() else fail Problem.truncated
    if record.kind == "SEQEND" { return vertices }
    if record.kind != "VERTEX" { fail Problem.at(record.line, "VERTEX or SEQEND") }
    vertices.push(record)
  }
}

// A smoothed polyline also lists the control points that it was fitted to, which aren't on it.
const control_point_flag = 16

fn heavy_polyline(record: Record, vertex_records: [Record]) -> Outline {
  is_spatial = record.has_flag(70, spatial_flag)
  elevation = record.number(30, 0.0)
  var vertices = List<Vertex>()
  for vertex in vertex_records {
    if vertex.has_flag(70, control_point_flag) { continue }
    given = point(vertex, 10)
    vertices.push(
      if is_spatial {
        Vertex { point: given }
      } else {
        Vertex { point: vec3(given.x, given.y, elevation), bulge: vertex.number(42, 0.0) }
      }
    )
  }

  is_closed = record.has_flag(70, closed_flag)
  Outline { shape: :polyline(Polyline { vertices, is_closed }), is_spatial }
}

// A grid is turned with its block, but its spacing is never scaled or mirrored.
fn grid(record: Record) -> Grid {
  unscaled = Transform.plane(normal(record))
    .after(Transform.move(point(record, 10)))
    .after(Transform.turn(record.number(50, 0.0)))
  factors = vec3(record.number(41, 1.0), record.number(42, 1.0), record.number(43, 1.0))
  Grid {
    transform: unscaled.after(Transform.scale(factors)),
    columns: grid_size(record, 70),
    rows: grid_size(record, 71),
    column_step: unscaled.x_axis.scale(record.number(44, 0.0)),
    row_step: unscaled.y_axis.scale(record.number(45, 0.0)),
  }
}

// Some programs write 0 for a placement that isn't a grid.
fn grid_size(record: Record, code: Int) -> GridSize {
  group = record.find(code) else return 1
  max(group.integer(0, 32767), 1)
}

pub fn Grid.cell(self, column: Int, row: Int) -> Transform {
  offset = @column_step.scale(F64(column)) + @row_step.scale(F64(row))
  Transform { ..@transform, origin: @transform.origin + offset }
}
