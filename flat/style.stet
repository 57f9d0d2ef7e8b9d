// Works out the layer and color that a shape inherits from the placements around it.

// A color's number in AutoCAD's palette.
pub type ColorIndex = Int where 1 <= it <= 255

// This is drawn black on white, or white on black.
pub const default_color: ColorIndex = 7

pub type Color = by_layer | by_block | own(ColorIndex)

pub data Layer { name: Text, color: ColorIndex = default_color }

// A position in a drawing's list of layers, which begins with the default layer.
pub type LayerId = Size

pub const default_layer: LayerId = 0
pub const default_layer_name = "0"

// What a drawing says about a shape or a placement.
pub data Style { layer: LayerId, color: Color }

// A style with nothing left to inherit.
pub data Look { layer: LayerId, color: ColorIndex }

// What's outside every block acts as if it had been placed with this look.
pub const top_level = Look { layer: default_layer, color: default_color }

// Returns the look of something in a block, given the look of that block's placement. A nested
// placement gets its own look in the same way, and so passes on what it inherited.
pub fn Style.resolve(self, placement: Look, layers: [Layer]) -> Look {
  require @layer < layers.size and placement.layer < layers.size

  // **Layers.**
  claim if @layer == default_layer { result.layer == placement.layer }
  claim if @layer != default_layer { result.layer == @layer }

  // **Colors.** A shape that follows its layer follows the one that it ends up on.
  claim if @color is :own(color) { result.color == color }
  claim if @color is :by_block { result.color == placement.color }
  claim if @color is :by_layer { result.color == layers[result.layer].color }

  layer = if @layer == default_layer { placement.layer } else { @layer }
  color = match @color {
    :by_layer => layers[layer].color
    :by_block => placement.color
    :own(color) => color
  }

  Look { layer, color }
}

// Putting a shape in a block, and placing that on the default layer with its color by block,
// changes nothing about the shape. So grouping shapes can't send them to another layer or pen.
pub proof fn grouping_changes_nothing(style: Style, placement: Look, layers: [Layer]) {
  require style.layer < layers.size and placement.layer < layers.size

  spec group = Style { layer: default_layer, color: :by_block }.resolve(placement, layers)
  claim style.resolve(group, layers) == style.resolve(placement, layers)
}
