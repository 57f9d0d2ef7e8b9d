import ./samples { file, first_record }

fn LayerTable.style_of(edit self, record: Str) -> Style {
  @read_style(first_record(file([record])), :windows_1252)
}

test "a layer keeps its first spelling, and may be defined after it's used or never" {
  var table = LayerTable.new()
  expect table.style_of("LINE 8=Trees").layer == 1 and table.style_of("LINE 8=Roads").layer == 2
  table.define(first_record(file(["LAYER 2=TREES 62={each(3, -3)}"])), :windows_1252)
  expect table.style_of("LINE 8=trees").layer == 1
  expect table.layers.map(layer => "{layer.name} {layer.color}") == ["0 7", "Trees 3", "Roads 7"]
}

test "an entity with no layer is on the default one" {
  var table = LayerTable.new()
  expect table.style_of(each("LINE", "LINE 8=", "LINE 8=0")).layer == default_layer
}

fn color_of(record: Str) -> Color { read_color(first_record(file([record]))) }

test color_of {
  "LINE"        => :by_layer
  "LINE 62=256" => :by_layer
  "LINE 62=0"   => :by_block
  "LINE 62=1"   => :own(1)
  "LINE 62=255" => :own(255)
}

test "a color that isn't in the palette is refused" {
  expect color_of("LINE 62={each("300", "-300", "red")}") fails :malformed(_)
}
