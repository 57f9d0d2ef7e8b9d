// Builds DXF text for tests, from a shorthand with one record in each string.

import ./records { Reader, Record }

// Expands records such as "LINE 8=Roads 10=1.5". In a value, ~ stands for a space.
pub fn file(records: [Text]) -> Text {
  var text = ""
  for record in records + ["EOF"] {
    for word in record.words() {
      (code, value) = word.cut('=')
      text.add(
        if value is some(given) { "{code}\n{given.replace("~", " ")}\n" } else { "0\n{word}\n" }
      )
    }
  }

  text
}

pub fn first_record(text: Str) -> Record {
  var reader = Reader.new(text)
  reader.next() else panic("the sample has a record")
}
