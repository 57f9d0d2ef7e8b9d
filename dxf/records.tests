import /problem { Damage }
import ./samples { first_record }

// Lists each record as its kind and its groups.
fn outline(file: [u8]) -> List<Text> {
  var reader = Reader.new(file), lines = List<Text>()
  while reader.next() is some(record) {
    groups = record.groups.map(group => " {group.code}={group.value.utf8_lossy()}")
    lines.push(record.kind + groups.join(""))
  }

  lines
}

test "groups are gathered into records" {
  expect outline("0\nLINE\n8\nRoads\n10\n1.5\n0\nARC\n0\nEOF\n") == ["LINE 8=Roads 10=1.5", "ARC"]
}

test "padding, CR LF, a byte order mark and empty values are accepted" {
  expect outline("\u{feff}  0\r\nLINE\r\n 62\r\n     1\r\n  1\r\n\r\n  0\r\nEOF")
    == ["LINE 62=1 1="]
}

test "a value of 0 or EOF isn't taken for a code or a kind" {
  expect outline("0\nTEXT\n8\n0\n1\nEOF\n0\nEOF\n") == ["TEXT 8=0 1=EOF"]
}

test "comments, an application's groups and a Ctrl-Z after EOF are skipped" {
  file = "999\nhi\n0\nLINE\n102\n\{MINE\n8\nWrong\n102\n}\n999\nho\n8\nRight\n0\nEOF\n\u{1a}"
  expect outline(file) == ["LINE 8=Right"]
}

test "an application's list goes on after one that's inside it" {
  nested = `LINE 102={MINE 102={INNER 102=} 8=Wrong 102=MINE} 8=Right`
  expect outline(samples.file([nested])) == ["LINE 8=Right"]
}

test "a file that's cut short is refused" {
  expect outline(
    each("", "0", "0\n", "0\nLINE\n", "0\nLINE\n8\n", "0\nLINE\n0\nEO")
  ) fails :truncated
}

test "a kind that only begins with EOF doesn't end the file" {
  expect outline("0\nEOFX\n0\nSECTION\n0\nEOF") == ["EOFX", "SECTION"]
  expect outline("0\nEOF0\nSECTION\n") fails :joined_drawings
  expect outline("0\nEOF0\nLINE\n") fails :malformed(Damage { line: 3, expected: "a group code" })
}

test "binary drawings are refused" {
  expect outline(each("AutoCAD Binary DXF\r\n\u{1a}", "AC1032")) fails :not_text
}

test "damage is reported with its line" {
  expect outline("0\nLINE\nten\n1\n") fails :malformed(Damage { line: 3, expected: "a group code" })
  expect outline("8\nRoads\n") fails :malformed(Damage { line: 2, .. })
  expect outline("0\n{each("", "X".repeat(256))}\n0\nEOF") fails :malformed(Damage { line: 2, .. })
}

test "numbers have to be finite" {
  record =
    first_record("0\nLINE\n10\n-1.5E+02\n20\n{each("nan", "inf", "1e999", "1,5", "")}\n0\nEOF")
  expect record.number(10, 0.0) == -150.0 and record.number(30, 7.0) == 7.0
  expect record.number(20, 0.0) fails :malformed(Damage { line: 6, expected: "a number" })
  expect record.required(11) fails :malformed(Damage {
    line: 2,
    expected: "a group 11 in this LINE",
  })
}

test "flags are tested one at a time" {
  record = first_record("0\nPOLYLINE\n70\n129\n71\n70000\n0\nEOF")
  expect record.has_flag(70, 1) and not record.has_flag(70, 8) and not record.has_flag(60, 1)
  expect record.has_flag(71, 1) fails :malformed(Damage { line: 6, .. })
}
