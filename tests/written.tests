// Reads the library's output, with none of the library's code.

import ./paths { Spot }

// One record. Only a polyline that comes from written_shapes has `vertices`.
pub data Written { kind: Text, values: Map<Text, Text> = Map(), vertices: List<Written> = [] }

pub fn Written.text(self, code: Str) -> Text { @values.get(code) else panic("no group {code}") }
pub fn Written.number(self, code: Str) -> F64 { @text(code).to_float() else panic("not a number") }

pub fn Written.spot(self, x_code: Int = 10) -> Spot {
  (@number("{x_code}"), @number("{x_code + 10}"))
}

pub fn Written.bulge(self) -> F64 {
  if @values.has("42") { @number("42") } else { 0.0 }
}

pub fn Written.is_closed_polyline(self) -> Bool { @kind == "POLYLINE" and @text("70") == "1" }

// Returns a line's two ends, or a polyline's vertices.
pub fn Written.path(self) -> List<Spot> {
  if @kind == "LINE" { [@spot(), @spot(11)] } else { @vertices.map(vertex => vertex.spot()) }
}

pub fn written_records(dxf: Str) -> List<Written> {
  var records = List<Written>()
  for pair in dxf.lines().chunks(2) {
    if pair[0] == "0" { records.push(Written { kind: pair[1] }) }
    records[records.size - 1].values[pair[0]] = pair[1]
  }

  records
}

// Returns the lines, arcs, circles and polylines, each with its own vertices.
pub fn written_shapes(dxf: Str) -> List<Written> {
  var shapes = List<Written>(), is_in_polyline = false
  for record in written_records(dxf) {
    // A polyline's vertices and its SEQEND come straight after it, and nowhere else.
    expect is_in_polyline == (record.kind is "VERTEX" | "SEQEND")
    is_in_polyline = record.kind is "POLYLINE" | "VERTEX"
    match record.kind {
      "LINE" | "ARC" | "CIRCLE" | "POLYLINE" => shapes.push(record)
      "VERTEX" => shapes[shapes.size - 1].vertices.push(record)
      else => {}
    }
  }

  shapes
}
