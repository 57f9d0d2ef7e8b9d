import ./entities { Omitted }
import ./samples { block, drawing, file, insert, line }

test "layers, blocks and the model are read" {
  blocks: List<Text> = [
    "BLOCK 2=Oak 10=1 20=2",
    line(),
    line(),
    "ENDBLK",
    "BLOCK 2=Map 70=4 ENDBLK",
  ]
  contents = read_contents(drawing(["LAYER 2=Trees 62=3"], blocks, [insert("Oak", "8=Trees")]))
  expect contents.layers == [Layer { name: "0" }, Layer { name: "Trees", color: 3 }]
  expect contents.model is [:insert(_)]

  [oak, map] = contents.definitions else panic("there are two blocks")
  expect oak.name == "Oak" and oak.base == vec3(1.0, 2.0, 0.0) and oak.entities.size == 2
  expect map.is_external and not oak.is_external
}

test "a file needs only its entities, and the format's other sections are passed over" {
  other =
    each("OBJECTS LAYOUT DICTIONARY", "CLASSES CLASS", "THUMBNAILIMAGE", "ACDSDATA ACDSSCHEMA")
  text = file(["SECTION 2=ENTITIES", line(), "ENDSEC SECTION 2={other} ENDSEC"])
  expect read_contents(text).model is [:figure(_)]
}

test "shapes in the model's own block are part of the model" {
  contents = read_contents(drawing([], [block("*Model_Space", [line()])], [line()]))
  expect contents.model.size == 2 and contents.definitions.is_empty()
}

test "an entity in an ordinary block is never in paper space" {
  contents = read_contents(drawing([], [block("Oak", [line("67=1")])], [line("67=1")]))
  expect contents.definitions[0].entities is [:figure(_)]
  expect contents.model is [:omitted(Omitted { kind: "LINE", reason: :paper_space })]
}

test "a placement's attributes are left out, and the end of their list isn't a shape" {
  model = read_contents(drawing([], [], [insert("Oak", "66=1"), "ATTRIB 1=Tall SEQEND"])).model
  expect model is [:insert(_), :omitted(Omitted { kind: "ATTRIB", reason: :unsupported })]
}

fn with_layer_byte(code_page: Str) -> List<u8> {
  drawing([], [], [line("8=B?ume")], "9=$DWGCODEPAGE 3={code_page}").bytes.replace("?", [0xe4])
}

test "the header says how names are encoded" {
  expect read_contents(with_layer_byte("ANSI_1252")).layers[1].name == "Bäume"
  expect read_contents(with_layer_byte("ANSI_1251")) fails :malformed(_)
}

fn expected_in(records: Str) -> Text {
  _ = read_contents(file([records])) catch :malformed(damage) { return damage.expected }
  "nothing else"
}

test expected_in {
  "LINE"                                        => "SECTION or EOF"
  "SECTION 2=TABLES SECTION 2=ENTITIES ENDSEC"  => "ENDSEC"
  "SECTION 2=ENTITIES ENDBLK ENDSEC"            => "ENDSEC"
  "SECTION 2=NOTES ENDSEC"                      => "the name of a DXF section"
  "SECTION 2=OBJECTS LAYER ENDSEC"              => "ENDSEC, since OBJECTS can't hold this LAYER"
  "SECTION 2=BLOCKS LINE ENDSEC"                => "BLOCK or ENDSEC"
  "SECTION 2=BLOCKS BLOCK 2=A ENDSEC"           => "ENDBLK"
  "SECTION 2=BLOCKS BLOCK 2=A BLOCK 2=B ENDBLK" => "ENDBLK"
}

test "shapes are refused, and not passed over, if their section is misnamed" {
  text = file(["SECTION 2={each("ENTITES", "entities", "TABLES")}", line(), "ENDSEC"])
  expect read_contents(text) fails :malformed(_)
}

test "a polyline that has lost or gained a vertex is refused" {
  wall = "LWPOLYLINE 90={each(2, 4)} 70=1 10=0 20=0 10=4 20=0 10=4 20=3"
  expect expected_in("SECTION 2=ENTITIES {wall} ENDSEC")
    == "3, the number of vertices in this LWPOLYLINE"
}

test "a shape that has lost its kind, and so runs on from the one before, is refused" {
  expect read_contents(drawing([], [], [line(), "10=5 20=5 11=6 21=6"])) fails :malformed(_)
}

test "a header and an unsupported shape may have any number of points" {
  header = "9=$EXTMIN 10=0 20=0 9=$EXTMAX 10=9 20=9 9=$DIMSTYLE 2=Standard"
  expect read_contents(drawing([], [], ["SPLINE 10=0 20=0 10=1 20=1"], header)) succeeds
}

test "an application's list that's never closed is refused, if it hides groups that are read" {
  damaged = each(
    `ENTITIES LWPOLYLINE 10=0 20=0 10=4 20=0 102={MINE 10=4 20=3`,
    `ENTITIES POLYLINE VERTEX 10=0 20=0 102={MINE 42=1 VERTEX 10=4 20=0 SEQEND`,
    `ENTITIES INSERT 2=Oak 10=0 20=0 102={MINE 8=Trees 50=90`,
    `TABLES LAYER 2=Trees 102={MINE 62=3`,
    `BLOCKS BLOCK 2=Oak 102={MINE 10=1 20=1 ENDBLK`,
    `ENTITIES LINE 102={MINE 8=Roads 102={YOURS 102=} 10=0 20=0 11=1 21=0`,
    `ENTITIES LWPOLYLINE 10=0 20=0 102={MINE 10=4 20=0`,
    `HEADER 102={MINE 9=$INSUNITS 70=4`,
  )
  expect expected_in("SECTION 2={damaged} ENDSEC") == "a group 102 to close this one"

  harmless = each(`ENTITIES HATCH 102={MINE`, `OBJECTS XRECORD 102={MINE`)
  expect expected_in("SECTION 2={harmless} ENDSEC") == "nothing else"
}

test "a file that's cut off anywhere is refused" {
  text = drawing(["LAYER 2=Trees"], [block("Oak", [line()])], [insert("Oak")]).trim_end()
  for size in 0..text.size { expect read_contents(text[..size]) fails :truncated }
}
