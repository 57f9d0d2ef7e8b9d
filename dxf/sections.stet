// Reads a file's sections: its header, its layers, its blocks and its model.

import vectors { vec3 }
import /flat/style { Layer }
import /geometry/transform { Vector }
import /problem { Problem }
import ./entities { Entity, Home, read_entity }
import ./layers { LayerTable }
import ./names { CodePage }
import ./records { Group, Reader, Record }
import ./units { Unit }

// What a file says, before the names of its blocks have been looked up.
pub data Contents {
  unit: Unit,
  layers: List<Layer>,
  definitions: List<Definition>,
  model: List<Entity>,
  ignored: Ignored,
}

// Counts what a drawing has that changes how it looks, but isn't carried into the plan.
pub data Ignored {
  // Layers, shapes and placements with an RGB color. They get the palette color that's saved with
  // it.
  true_colors: Size = 0,
  // Boundaries that hide part of a placed block. The whole block is written.
  clips: Size = 0,
}

// `base` is the point that a placement puts in position. An external block's shapes are in another
// file.
pub data Definition { name: Text, base: Vector, is_external: Bool, entities: List<Entity> }

type Parser {
  reader: Reader,
  table: LayerTable = LayerTable.new(),
  has_header: Bool = false,
  code_page: CodePage = :windows_1252,
  unit: Unit = :unstated,
  definitions: List<Definition> = [],
  model: List<Entity> = [],
  ignored: Ignored = Ignored {},
}
  claim are_on(@definitions, @model, @table.layers.size)
  // Each thing that's counted has used up some of the file, so no count can overflow.
  claim max(@ignored.true_colors, @ignored.clips) <= Size.max_items() - @reader.rest.size

// Says that every entity's layer is one of this many.
pub spec fn are_on(definitions: [Definition], model: [Entity], layer_count: Int) -> Bool {
  (every entity in model { entity.is_on(layer_count) }) and every definition in definitions {
    every entity in definition.entities { entity.is_on(layer_count) }
  }
}

pub fn read_contents(file: [u8]) -> Contents {
  claim terminates
  claim never panics
  claim if succeeds {
    result.layers.size > 0 and are_on(result.definitions, result.model, result.layers.size)
  }

  var parser = Parser { reader: Reader.new(file) }
  while parser.reader.next() is some(record) {
    if record.kind != "SECTION" { fail Problem.at(record.line, "SECTION or EOF") }
    parser.read_section(record)
  }

  Contents {
    unit: parser.unit,
    layers: parser.table.layers,
    definitions: parser.definitions,
    model: parser.model,
    ignored: parser.ignored,
  }
}

// Any other name could be one of these misspelled, and passing over that section would lose the
// drawing's unit, its colors or its shapes.
const section_names: List<Text> = [
  "HEADER", "CLASSES", "TABLES", "BLOCKS", "ENTITIES", "OBJECTS", "THUMBNAILIMAGE", "ACDSDATA",
]

fn Parser.read_section(edit self, section: Record) {
  claim if succeeds { @reader.rest.size <= old @reader.rest.size }

  title = section.required(2)
  name = title.value.utf8() else ""
  if not section_names.has(name) { fail Problem.at(title.line, "the name of a DXF section") }
  if name == "HEADER" { @read_header(section) }
  if name == "ENTITIES" { return @model.append(@read_entities(:entities_section)) }

  while @next_before("ENDSEC") is some(record) {
    if name == "TABLES" and record.kind == "LAYER" {
      @table.define(record, @code_page)
      @count_true_color(record)
    } else if name == "BLOCKS" {
      @read_block(record)
    } else if name == "OBJECTS" and record.kind == "SPATIAL_FILTER" {
      @ignored.clips += 1
    } else if record.is_read() {
      fail Problem.at(record.line, "ENDSEC, since {name} can't hold this {record.kind}")
    }
  }
}

// Returns the next record, or none if it's of the kind that ends this part of the file.
fn Parser.next_before(edit self, end: Str) -> Record? {
  claim if succeeds { @reader.rest.size < old @reader.rest.size }

  record = @reader.next() else fail Problem.truncated
  if record.kind == end { return none }

  // Reading on past a missing end would put shapes in the wrong block, or skip them.
  if record.kind is "SECTION" | "ENDSEC" | "ENDBLK" { fail Problem.at(record.line, end) }

  record
}

fn Parser.read_header(edit self, header: Record) {
  // A second header is another drawing's, and its unit would rescale this one.
  if @has_header { fail Problem.joined_drawings }
  @has_header = true

  if variable(header, "$DWGCODEPAGE") is some(group) { @code_page = CodePage.named(group.value) }
  if variable(header, "$INSUNITS") is some(group) {
    @unit = Unit.all[group.integer(0, Unit.all.size - 1)]
  }
}

// The header has no records of its own. A group 9 names a variable, and the next has its value.
fn variable(header: Record, name: Str) -> Group? {
  at = try header.groups.find_where(group => group.code == 9 and group.value == name)
  header.groups.get(at + 1)
}

// These are flags in a block's group 70, for a file that's attached and one that's overlaid.
const external_flags = 4 | 8

fn Parser.read_block(edit self, record: Record) {
  claim if succeeds { @reader.rest.size <= old @reader.rest.size }

  if record.kind != "BLOCK" { fail Problem.at(record.line, "BLOCK or ENDSEC") }
  name = names.decode(record.required(2), @code_page)
  base = vec3(record.number(10, 0.0), record.number(20, 0.0), record.number(30, 0.0))
  is_external = record.has_flag(70, external_flags)
  key = names.key(name)
  is_sheet = key.starts_with("*paper_space") or key == "$paper_space"
  entities = @read_entities(if is_sheet { :sheet } else { :block })

  // The model has a block of its own too, which most programs leave empty. Nothing places that or a
  // sheet, so their entities go where they'll be counted.
  if is_sheet or key is "*model_space" | "$model_space" { return @model.append(entities) }
  @definitions.push(Definition { name, base, is_external, entities })
}

fn Parser.read_entities(edit self, home: Home) -> List<Entity> {
  claim if succeeds { @reader.rest.size <= old @reader.rest.size }
  claim if succeeds {
    every entity in result { entity.is_on(@table.layers.size) }
  }

  end = if home is :entities_section { "ENDSEC" } else { "ENDBLK" }
  var entities = List<Entity>()
  while @next_before(end) is some(record) {
    if record.kind == "BLOCK" { fail Problem.at(record.line, end) }

    // A SEQEND only closes the list of a placement's attributes.
    if record.kind == "SEQEND" { continue }
    entity = read_entity(record, edit @reader, edit @table, @code_page, home)
    if entity is :figure(_) | :insert(_) { @count_true_color(record) }
    entities.push(entity)
  }

  entities
}

fn Parser.count_true_color(edit self, record: Record) {
  proved require @ignored.true_colors < Size.max_items() - @reader.rest.size

  if record.find(420) is not none { @ignored.true_colors += 1 }
}
