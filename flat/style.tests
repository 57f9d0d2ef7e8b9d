const trees = 1
const roads = 2
const green = 3
const gray = 8
const red = 1

const layers: List<Layer> = [
  Layer { name: "0", color: 5 },
  Layer { name: "Trees", color: green },
  Layer { name: "Roads", color: gray },
]

fn in_red_tree(layer: LayerId, color: Color) -> (LayerId, ColorIndex) {
  look = Style { layer, color }.resolve(Look { layer: trees, color: red }, layers)
  (look.layer, look.color)
}

test in_red_tree {
  default_layer, :by_layer => (trees, green)
  default_layer, :by_block => (trees, red)
  default_layer, :own(40)  => (trees, 40)
  roads, :by_layer         => (roads, gray)
  roads, :by_block         => (roads, red)
  roads, :own(40)          => (roads, 40)
}

test "outside every block, there's nothing to inherit" {
  by_layer = Style { layer: default_layer, color: :by_layer }
  by_block = Style { layer: roads, color: :by_block }
  expect by_layer.resolve(top_level, layers) == Look { layer: default_layer, color: 5 }
  expect by_block.resolve(top_level, layers) == Look { layer: roads, color: 7 }
}
