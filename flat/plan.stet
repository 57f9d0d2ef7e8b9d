// Gathers the chosen layers of any number of drawings into one plan.

import /dxf/entities { Omitted, Reason }
import /dxf/names
import /problem { Problem }
import ./expand { Expansion, Placed }
import ./style { ColorIndex, Layer, LayerId, Look }

// Which layers to write. Names are matched in any case, against the layer that a shape ends up on.
pub type Choice = all | only(List<Text>)

// `shape_count` is how many supported shapes ended up on the layer, whether or not it was chosen.
pub data PlanLayer { name: Text, color: ColorIndex, is_chosen: Bool, shape_count: Size = 0 }

// How many shapes of one kind were left out for one reason, on all layers.
pub data Omission { kind: Text, reason: Reason, count: Size }

// Each shape's layer is a position in `layers`.
pub type Plan {
  pub readonly layers: List<PlanLayer> = [],
  pub readonly shapes: List<Placed> = [],
  omitted: Map<Omitted, Size> = Map(),
  ids_by_key: Map<Text, LayerId> = Map(),
  // The name that was chosen for each key, or none if every layer was.
  chosen: Map<Text, Text>?,
}
  claim every _, id in @ids_by_key { id < @layers.size }
  // **Only the chosen layers.**
  claim every layer in @layers { layer.is_chosen == is_among(@chosen, names.key(layer.name)) }
  claim every placed in @shapes {
    placed.look.layer < @layers.size and @layers[placed.look.layer].is_chosen
  }
  // **Nothing goes missing.** The plan holds as many shapes as its chosen layers say that they
  // have.
  claim @shapes.size == @layers.sum(layer => if layer.is_chosen { layer.shape_count } else { 0 })

spec fn is_among(chosen: Map<Text, Text>?, key: Str) -> Bool {
  if chosen is some(keys) { keys.has(key) } else { true }
}

pub spec fn shape_total(layers: [PlanLayer]) -> Int { layers.sum(layer => layer.shape_count) }

pub fn Plan.new(choice: Choice) -> Plan {
  match choice {
    :all => Plan { chosen: none }
    :only(chosen) => Plan { chosen: Map.of(chosen, name => (names.key(name), name)) }
  }
}

// Adds a drawing, given its layers and its expansion. Its shapes' colors are resolved already, so
// they stay as they are even if an earlier drawing has the same layer in another color.
pub fn Plan.add(edit self, layers: [Layer], take expansion: Expansion) {
  proved require expansion.is_on(layers)

  // **Nothing goes missing.** Each shape is counted on a layer, or as left out.
  claim shape_total(@layers) == shape_total(old @layers) + old expansion.shapes.size
  claim @omitted.values().sum()
    == (old @omitted).values().sum() + (old expansion.omitted).values().sum()

  var ids = List<LayerId>()
  for layer in layers { ids.push(@id_of(layer)) }

  add_counts(edit @omitted, expansion.omitted)
  for at, placed in expansion.into_shapes() {
    invariant shape_total(@layers) == shape_total(old @layers) + at

    layer = ids[placed.look.layer]
    @layers[layer].shape_count += 1
    if @layers[layer].is_chosen {
      @shapes.push(Placed { look: Look { layer, color: placed.look.color }, shape: placed.shape })
    }
  }
}

fn add_counts(edit totals: Map<Omitted, Size>, counts: Map<Omitted, Size>) {
  claim totals.values().sum() == (old totals).values().sum() + counts.values().sum()

  for omitted, count in counts {
    edit total = totals.get_or_insert(omitted, 0)
    total = Size.of(total + count) else panic("the drawings share a budget, which is a Size")
  }
}

fn Plan.id_of(edit self, layer: Layer) -> LayerId {
  claim result < @layers.size and @layers.size >= old @layers.size
  claim shape_total(@layers) == shape_total(old @layers)

  key = names.key(layer.name)
  if @ids_by_key.get(key) is some(id) { return id }

  id = @layers.size
  is_chosen = if @chosen is some(chosen) { chosen.has(key) } else { true }
  @layers.push(PlanLayer { name: layer.name, color: layer.color, is_chosen })
  @ids_by_key[key] = id
  id
}

// Call this after the last drawing. A misspelled name would leave a layer out with no warning.
pub fn Plan.check_choice(self) {
  chosen = @chosen else return
  for key, name in chosen {
    if not @ids_by_key.has(key) { fail Problem.unknown_layer(name) }
  }
}

pub fn Plan.omissions(self) -> List<Omission> {
  @omitted
    .map((omitted, count) => Omission { kind: omitted.kind, reason: omitted.reason, count })
    .sorted_by(omission => (omission.kind[..], Int(omission.reason)))
}
