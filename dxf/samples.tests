// Builds DXF text for tests, from a shorthand with one record in each string.

import ./records { Reader, Record }

// Expands records such as "LINE 8=Roads 10=1.5". In a value, ~ stands for a space.
pub fn file(records: [Text]) -> Text {
  var text = ""
  for record in records + ["EOF"] {
    for word in record.words() {
      (code, value) = word.cut('=')
      text.add(
        if value is some(given) { "{code}\n{given.replace("~", " ")}\n" } else { "0\n{word}\n" }
      )
    }
  }

  text
}

pub fn first_record(text: Str) -> Record {
  var reader = Reader.new(text)
  reader.next() else panic("the sample has a record")
}

// Builds a whole drawing from the records of its layer table, its blocks and its model.
pub fn drawing(layers: [Text], blocks: [Text], model: [Text], header: Str = "") -> Text {
  file([
    "SECTION 2=HEADER {header} ENDSEC",
    "SECTION 2=TABLES TABLE 2=LAYER {layers.join(" ")} ENDTAB ENDSEC",
    "SECTION 2=BLOCKS {blocks.join(" ")} ENDSEC",
    "SECTION 2=ENTITIES {model.join(" ")} ENDSEC",
  ])
}

// These are the format's numbers for units, which tests don't take from the code that they check.
pub const no_unit = 0
pub const inches = 1
pub const feet = 2
pub const millimeters = 4
pub const meters = 6

pub fn millimeters_in(unit: Int) -> F64 {
  lengths = Map.of_pairs([(inches, 25.4), (feet, 304.8), (millimeters, 1.0), (meters, 1000.0)])
  lengths.get(unit) else panic("no such unit")
}

// Builds a drawing whose header gives the unit with this number.
pub fn in_unit(unit: Int, model: [Text], blocks: [Text] = [], layers: [Text] = []) -> Text {
  drawing(layers, blocks, model, "9=$INSUNITS 70={unit}")
}

pub fn block(name: Str, records: [Text]) -> Text { "BLOCK 2={name} {records.join(" ")} ENDBLK" }

// Places a block at the origin.
pub fn insert(name: Str, groups: Str = "") -> Text { "INSERT 2={name} {groups} 10=0 20=0" }

// A line from the origin to (1, 0).
pub fn line(groups: Str = "") -> Text { "LINE {groups} 10=0 20=0 11=1 21=0" }
