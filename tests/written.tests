// Reads the library's output, with none of the library's code.

pub data Written { kind: Text, values: Map<Text, Text> = Map() }

pub fn Written.text(self, code: Str) -> Text { @values.get(code) else panic("no group {code}") }
pub fn Written.number(self, code: Str) -> F64 { @text(code).to_float() else panic("not a number") }

pub fn written_records(dxf: Str) -> List<Written> {
  var records = List<Written>()
  for pair in dxf.lines().chunks(2) {
    if pair[0] == "0" { records.push(Written { kind: pair[1] }) }
    records[records.size - 1].values[pair[0]] = pair[1]
  }

  records
}
