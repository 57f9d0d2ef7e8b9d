import /problem { Damage }
import ./samples { file }

fn entity(records: [Text]) -> Entity {
  text = file(records)
  var reader = Reader.new(text), table = LayerTable.new()
  record = reader.next() else panic("the sample has a record")
  found = read_entity(record, edit reader, edit table, :windows_1252, :entities_section)
  if reader.next() is not none { panic("the sample has just one entity") }
  found
}

fn figure(records: [Text]) -> Figure {
  :figure(found) = entity(records) else panic("the sample is a shape")
  found
}

fn vertex(x: F64, y: F64, z: F64, bulge: F64 = 0.0) -> Vertex {
  Vertex { point: vec3(x, y, z), bulge }
}

test "a line ignores its normal" {
  line = figure(["LINE 8=Roads 62=1 10=1 20=2 11=4 21=5 31=6 230=-1"])
  expect line.shape == :line(Line { start: vec3(1.0, 2.0, 0.0), end: vec3(4.0, 5.0, 6.0) })
  expect line.normal == up and line.style == Style { layer: 1, color: :own(1) }
}

test "an arc and a circle keep theirs" {
  round = Circle { center: vec3(1.0, 2.0, 0.0), radius: 3.0 }
  arc = figure(["ARC 10=1 20=2 40=3 50=-90 51=45 230=-2"])
  expect arc.shape == Shape.arc_or_circle(round, 270.0, 45.0) and arc.normal == vec3(0.0, 0.0, -1.0)
  expect figure(["CIRCLE 10=1 20=2 40=3"]).shape == :circle(round)
}

test "both kinds of polyline are read" {
  light = figure(["LWPOLYLINE 90=2 70=1 38=9 10=1 20=2 42=0.5 10=3 20=4"])
  heavy = figure([
    "POLYLINE 66=1 70=5 30=9",
    "VERTEX 10=1 20=2 42=0.5",
    "VERTEX 10=7 20=7 70=16",
    "VERTEX 10=3 20=4 70=8",
    "SEQEND",
  ])
  vertices: List<Vertex> = [vertex(1.0, 2.0, 9.0, 0.5), vertex(3.0, 4.0, 9.0)]
  expect light.shape == :polyline(Polyline { vertices, is_closed: true })
    and heavy.shape == light.shape
}

test "a curve-fitted polyline keeps the vertices that fitting added" {
  fitted = figure(["POLYLINE 70=2 VERTEX 10=1 20=2 70=1 VERTEX 10=3 20=4 70=2 SEQEND"])
  expect fitted.shape is :polyline(Polyline { vertices: [_, _], .. })
}

test "a group that's left out has the format's default" {
  (short, full) = each(
    ("LINE 10=1 20=2 11=3 21=4", "30=0 31=0"),
    ("CIRCLE 10=1 20=2 40=0 210=1", "30=0 220=0 230=1"),
    ("INSERT 2=Oak 10=1 20=2", "30=0 41=1 42=1 43=1 44=0 45=0 50=0 70=1 71=1 210=0 220=0 230=1"),
    ("LWPOLYLINE 10=1 20=2 10=3 20=4", "38=0 42=0 70=0"),
  )
  expect entity([short]) == entity([short, full])

  vertices = "VERTEX 10=1 20=2 VERTEX 10=3 20=4 SEQEND"
  expect entity(["POLYLINE", vertices]) == entity(["POLYLINE 30=0 70=0", vertices])
}

test "a 3D polyline keeps its heights, and has straight edges" {
  contour = figure([
    "POLYLINE 70=8 230=-1",
    "VERTEX 10=1 20=2 30=3 42=1",
    "VERTEX 10=4 20=5 30=6",
    "SEQEND",
  ])
  vertices: List<Vertex> = [vertex(1.0, 2.0, 3.0), vertex(4.0, 5.0, 6.0)]
  expect contour.shape == :polyline(Polyline { vertices, is_closed: false })
    and contour.normal == up
}

test "a grid is turned, but its spacing isn't scaled" {
  :insert(insert) = entity(["INSERT 2=Oak 10=100 20=0 41=-2 42=2 50=90 70=3 71=0 44=10 45=20"])
    else panic("the sample is a placement")
  expect insert.block_name == "Oak" and insert.grid.columns == 3 and insert.grid.rows == 1
  expect insert.grid.cell(0, 0).position(vec3(1.0, 0.0, 0.0)) == vec3(100.0, -2.0, 0.0)
  expect insert.grid.cell(2, 1).origin == vec3(80.0, 20.0, 0.0)
}

test entity {
  ["SPLINE 10=x"]                                 => omit("SPLINE", :unsupported)
  ["POLYLINE 70=64", "VERTEX 71=1", "SEQEND"]     => omit("POLYLINE mesh", :unsupported)
  ["LWPOLYLINE 10=1 20=2"]                        => omit("LWPOLYLINE", :empty)
  ["INSERT 60=1 2=Oak 10=0 20=0"]                 => :invisible_insert("Oak")
  ["POLYLINE 67=1", "VERTEX 10=1 20=2", "SEQEND"] => omit("POLYLINE", :paper_space)
}

test "a damaged shape is refused, and not completed by a guess" {
  damaged = each(
    "LINE 10=1 20=2 11=3",
    "ARC 10=0 20=0 40=1 50=0",
    "CIRCLE 10=0 20=0 40=-1",
    "CIRCLE 10=0 20=0 40=1 230=0",
    "LWPOLYLINE 10=1 10=2 20=3",
    "LWPOLYLINE 42=1 10=2 20=3",
    "INSERT 10=0 20=0",
    "INSERT 2=Oak 10=0 20=0 70=-1",
  )
  expect entity([damaged]) fails :malformed(_)
  expect entity(["POLYLINE", "LINE"]) fails :malformed(Damage {
    line: 4,
    expected: "VERTEX or SEQEND",
  })

  expect entity(["POLYLINE"]) fails :truncated
}
