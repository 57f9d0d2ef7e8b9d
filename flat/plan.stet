// Gathers the chosen layers of any number of drawings into one plan, and trims them to a window.

import /dxf/entities { Omitted, Reason }
import /dxf/names
import /geometry/window { Remains, Window }
import /problem { Problem }
import ./expand { Expansion, Placed }
import ./marks {
  Mark, accounts_for, cuts_on, is_count_of, is_wanted, left_by, marks_on, remains_in, respelled,
  shape_total, times_reported, wanted,
}
import ./shown { omitted_among }
import ./style { ColorIndex, Layer, LayerId, Look }

// Which layers to write. Names are matched in any case, against the layer that a shape ends up on.
pub type Choice = all | only(List<Text>)

// `shape_count` is how many supported shapes ended up on the layer, whether or not it was chosen.
// Each of those is whole, trimmed or outside. Without a window, they're all whole.
pub data PlanLayer {
  name: Text,
  color: ColorIndex,
  is_chosen: Bool,
  shape_count: Size = 0,
  whole: Size = 0,
  trimmed: Size = 0,
  outside: Size = 0,
}

// How many shapes of one kind were left out for one reason, on all layers.
pub data Omission { kind: Text, reason: Reason, count: Size }

// `shapes` has what the window leaves, and each one's layer is a position in `layers`.
pub type Plan {
  pub readonly layers: List<PlanLayer> = [],
  pub readonly shapes: List<Placed> = [],
  pub readonly window: Window?,
  omitted: Map<Omitted, Size> = Map(),
  ids_by_key: Map<Text, LayerId> = Map(),
  // The name that was chosen for each key, or none if every layer was.
  chosen: Map<Text, Text>?,
  // All that the plan was given, for the claims.
  pub readonly choice: ProofOnly<Choice>,
  pub readonly marks: ProofOnly<List<Mark>> = proof_only([]),
  pub readonly left_out: ProofOnly<List<Omitted>> = proof_only([]),
}
  claim every key, id in @ids_by_key { id < @layers.size and names.key(@layers[id].name) == key }
  claim every id, layer in @layers { @ids_by_key.get(names.key(layer.name)) == id }
  claim every mark in @marks { @ids_by_key.has(names.key(mark.layer)) }
  claim every key: Text { is_among(@chosen, key) == is_wanted(@choice, key) }
  // **Nothing goes missing.**
  claim every layer in @layers { is_count_of(layer, @marks, @window) }
  claim every omitted: Omitted {
    (@omitted.get(omitted) else 0) == @left_out.count_of(omitted)
  }
  // **Only the chosen layers.**
  claim every layer in @layers { layer.is_chosen == is_among(@chosen, names.key(layer.name)) }
  claim are_marks(@shapes, @ids_by_key, left_by(@window, wanted(@marks, @choice)))
  claim every placed in @shapes {
    placed.look.layer < @layers.size and @layers[placed.look.layer].is_chosen
  }

pub fn Plan.new(choice: Choice, window: Window? = none) -> Plan {
  claim never panics
  claim result.choice == choice and result.marks.is_empty() and result.left_out.is_empty()
  claim identical(result.window, window)

  match choice {
    :all => Plan { window, chosen: none, choice: proof_only(choice) }
    :only(chosen) => Plan {
      window,
      chosen: Map.of(chosen, name => (names.key(name), name)),
      choice: proof_only(choice),
    }
  }
}

// Adds a drawing, given its layers and its expansion. Its shapes' colors are resolved already, so
// they stay as they are even if an earlier drawing has the same layer in another color.
pub fn Plan.add(edit self, layers: [Layer], take expansion: Expansion) {
  proved require expansion.is_on(layers)
  proved require @marks.size + @left_out.size + expansion.outcomes.size <= Size.largest()
  claim never panics

  // **Nothing goes missing.** Each shape is counted on a layer, or as left out.
  spec added = marks_on(layers, old expansion.shapes)
  claim if succeeds { identical(@marks, old @marks + added) }
  claim @marks.size <= old @marks.size + added.size
  claim @choice == old @choice and identical(@window, old @window)
  claim @left_out == old @left_out + omitted_among(old expansion.outcomes)
  claim shape_total(@layers) == shape_total(old @layers) + @marks.size - old @marks.size

  var ids = List<LayerId>()
  for done, layer in layers {
    invariant ids.size == done
      and every at, id in ids { @ids_by_key.get(names.key(layers[at].name)) == id }

    ids.push(@id_of(layer))
  }

  add_counts(edit @omitted, expansion.omitted)
  @left_out = proof_only(@left_out + omitted_among(expansion.outcomes))
  for at, placed in expansion.into_shapes() {
    invariant identical(@marks, old @marks + added[..at])

    look = Look { layer: ids[placed.look.layer], color: placed.look.color }
    remains: Remains = if @window is some(window) {
      window.trim(placed.shape) else fail Problem.out_of_range
    } else {
      :whole(placed.shape)
    }

    @add_shape(remains, look, proof_only(added[at]))
  }
}

// `mark` is the shape before it was trimmed, with the name that its own drawing gives the layer.
fn Plan.add_shape(edit self, take remains: Remains, look: Look, mark: ProofOnly<Mark>) {
  require look.layer < @layers.size
  proved require identical(remains_in(@window, mark.shape), some(remains))
    and mark.color == look.color
  proved require @ids_by_key.get(names.key(mark.layer)) == look.layer
  proved require @marks.size < Size.largest()
  claim never panics
  claim identical(self, Plan { ..old self, layers: @layers, shapes: @shapes, marks: @marks })
  claim identical(@marks, old @marks + [mark])
  claim shape_total(@layers) == shape_total(old @layers) + 1

  @marks = proof_only(@marks + [mark])
  edit layer = @layers[look.layer]
  layer.shape_count += 1
  match take remains {
    :whole(shape) => {
      layer.whole += 1
      if layer.is_chosen { @shapes.push(Placed { shape, look }) }
    }
    :trimmed(parts) => {
      layer.trimmed += 1
      if layer.is_chosen { @shapes.append(parts.map(shape => Placed { shape, look })) }
    }
    :outside => layer.outside += 1
  }
}

fn add_counts(edit totals: Map<Omitted, Size>, counts: Map<Omitted, Size>) {
  proved require every key, count in counts { (totals.get(key) else 0) + count <= Size.largest() }
  claim never panics
  claim every key: Omitted {
    (totals.get(key) else 0) == ((old totals).get(key) else 0) + (counts.get(key) else 0)
  }

  for omitted, count in counts { totals.get_or_insert(omitted, 0) += count }
}

fn Plan.id_of(edit self, layer: Layer) -> LayerId {
  claim result < @layers.size and @layers.size >= old @layers.size
  claim shape_total(@layers) == shape_total(old @layers)
  claim @ids_by_key.get(names.key(layer.name)) == result
  claim every key, id in old @ids_by_key { @ids_by_key.get(key) == id }
  claim identical(self, Plan { ..old self, layers: @layers, ids_by_key: @ids_by_key })

  key = names.key(layer.name)
  if @ids_by_key.get(key) is some(id) { return id }

  id = @layers.size
  is_chosen = if @chosen is some(chosen) { chosen.has(key) } else { true }
  @layers.push(PlanLayer { name: layer.name, color: layer.color, is_chosen })
  @ids_by_key[key] = id
  id
}

pub fn Plan.into_shapes(take self) -> List<Placed> { @shapes }

// Call this after the last drawing. A misspelled name would leave a layer out with no warning.
pub fn Plan.check_choice(self) {
  chosen = @chosen else return
  for key, name in chosen {
    if not @ids_by_key.has(key) { fail Problem.unknown_layer(name) }
  }
}

pub fn Plan.omissions(self) -> List<Omission> {
  claim every omitted: Omitted {
    times_reported(result, omitted) == @left_out.count_of(omitted)
  }

  @omitted
    .map((omitted, count) => Omission { kind: omitted.kind, reason: omitted.reason, count })
    .sorted_by(omission => (omission.kind[..], Int(omission.reason)))
}

// ---- For the claims on a plan's private fields. The other spec functions are in marks.stet.

spec fn are_marks(shapes: [Placed], ids_by_key: Map<Text, LayerId>, marks: [Mark]) -> Bool {
  shapes.size == marks.size and every at, placed in shapes {
    identical(placed.shape, marks[at].shape)
      and placed.look.color == marks[at].color
      and ids_by_key.get(names.key(marks[at].layer)) == placed.look.layer
  }
}

spec fn is_among(chosen: Map<Text, Text>?, key: Str) -> Bool {
  if chosen is some(keys) { keys.has(key) } else { true }
}

// What a plan's claims come to, in terms that don't need its private fields.
pub proof fn plan_is_faithful(plan: Plan) {
  claim identical(
    cuts_on(plan.layers, plan.shapes),
    respelled(left_by(plan.window, wanted(plan.marks, plan.choice)), plan.layers),
  )
  claim accounts_for(plan.layers, plan.marks, plan.choice, plan.window)
}
