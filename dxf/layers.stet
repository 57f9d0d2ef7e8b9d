// Gives each of a drawing's layers a number, as its records mention them.

import /flat/style { Color, Layer, LayerId, Style, default_layer, default_layer_name }
import /problem { Problem }
import ./names { CodePage }
import ./records { Group, Record }

pub type LayerTable { pub readonly layers: List<Layer>, ids_by_key: Map<Text, LayerId> }
  claim @layers.size > 0
  claim every key, id in @ids_by_key { id < @layers.size and names.key(@layers[id].name) == key }

const name_code = 2
const layer_code = 8
const color_code = 62

pub fn LayerTable.new() -> LayerTable {
  LayerTable {
    layers: [Layer { name: default_layer_name }],
    ids_by_key: Map.of_pairs([(names.key(default_layer_name), default_layer)]),
  }
}

// Reads a LAYER record. A layer has nothing to inherit a color from, so if it claims to, it keeps
// the default.
pub fn LayerTable.define(edit self, record: Record, code_page: CodePage) {
  claim @layers.size >= old @layers.size

  // **Colors.** A definition changes no layer but the one that it names.
  claim every id, layer in old @layers {
    @layers[id] == layer or is_named(record, code_page, layer.name)
  }

  group = record.required(name_code)
  id = @id_of(group, code_page) else fail Problem.at(group.line, "a name for this LAYER")
  if read_color(record) is :own(color) { @layers[id].color = color }
}

spec fn is_named(record: Record, code_page: CodePage, name: Str) -> Bool {
  given = names.decode(record.required(name_code), code_page) catch _ { return false }
  names.key(given) == names.key(name)
}

// Reads an entity's layer and color. Its layer needn't have been defined.
pub fn LayerTable.read_style(edit self, record: Record, code_page: CodePage) -> Style {
  claim @layers.size >= old @layers.size and if succeeds { result.layer < @layers.size }

  layer = if record.find(layer_code) is some(name) {
    @id_of(name, code_page) else default_layer
  } else {
    default_layer
  }

  Style { layer, color: read_color(record) }
}

// Returns none for a blank name.
fn LayerTable.id_of(edit self, group: Group, code_page: CodePage) -> LayerId? {
  claim if succeeds and result is some(id) { id < @layers.size }

  name = names.decode(group, code_page)
  key = names.key(name)
  if key.is_empty() { return none }
  if @ids_by_key.get(key) is some(id) { return id }

  id = @layers.size
  @layers.push(Layer { name })
  @ids_by_key[key] = id
  id
}

fn read_color(record: Record) -> Color {
  group = record.find(color_code) else return :by_layer

  // A minus sign means that the layer is switched off.
  number = group.integer(-256, 256).abs()
  if number == 0 { :by_block } else if number == 256 { :by_layer } else { :own(number) }
}
