// Expands a drawing's placements into the shapes that they show.

import /dxf/drawing { Drawing, Placement }
import /dxf/entities { Figure, Omitted }
import /geometry/shape { Shape }
import /geometry/tracing { Tracing }
import /geometry/transform { Transform, up }
import /problem { Problem }
import ./shown {
  Outcome, outcome_of, own_outcomes, placed_among, shown_by, shown_from, shown_in, shown_inside,
  omitted_among,
}
import ./style { Layer, Look, top_level }

// Counts the work of expanding, in pieces. A polyline is one piece for each vertex, and so is a
// shape that becomes one. Any other shape is one, even if it's left out, and so is each copy of a
// block, even an empty one.
pub type Budget { pub readonly limit: Size, pub readonly spent: Size = 0 }
  claim @spent <= @limit

pub fn Budget.new(limit: Size) -> Budget { Budget { limit } }

fn Budget.spend(edit self, pieces: Size) {
  claim @limit == old @limit and @spent == old @spent + if succeeds { pieces } else { 0 }

  if pieces > @limit - @spent { fail Problem.too_many_pieces(@limit) }
  @spent += pieces
}

pub data Placed { shape: Shape, look: Look }

// `outcomes` lists what became of each shape so far.
pub type Expansion {
  pub readonly shapes: List<Placed> = [],
  pub readonly omitted: Map<Omitted, Size> = Map(),
  pub readonly outcomes: ProofOnly<List<Outcome>> = proof_only([]),
}
  claim identical(@shapes, placed_among(@outcomes))
  claim every omitted: Omitted {
    (@omitted.get(omitted) else 0) == omitted_among(@outcomes).count_of(omitted)
  }
  claim @shapes.size + omitted_among(@outcomes).size == @outcomes.size

pub fn Expansion.into_shapes(take self) -> List<Placed> { @shapes }

pub spec fn Expansion.is_on(self, layers: [Layer]) -> Bool {
  every placed in @shapes { placed.look.layer < layers.size }
}

// One copy of a block. `transform` takes the block's own coordinates to the plan's.
pub data Instance { block: Size, transform: Transform, look: Look }

spec fn Instance.is_in(self, drawing: Drawing) -> Bool {
  @block < drawing.blocks.size and @look.layer < drawing.layers.size
}

// What the copies on a stack show, from the top down.
spec fn shown_by_all(drawing: Drawing, tolerance: F64?, pending: [Instance]) -> [Outcome] {
  top = pending.last() else return []
  shown_by(drawing, tolerance, top) + shown_by_all(drawing, tolerance, pending[..pending.size - 1])
}

// Returns every shape that the model shows, on any layer, after `transform`. With a tolerance,
// which is a length after that too, a shape whose curves don't stay round becomes short lines.
pub fn expand(
  drawing: Drawing,
  tolerance: F64?,
  transform: Transform,
  edit budget: Budget,
) -> Expansion {
  claim never panics
  claim if succeeds { result.is_on(drawing.layers) }

  // **Layers and colors.** Each shape has the look that the placements around it hand down.
  // **Nothing goes missing.** Each shape that the model shows is placed, or counted by its kind.
  claim if succeeds {
    identical(result.outcomes, shown_in(drawing, tolerance, transform))
  }

  // **The limit.** Each of those shapes is paid for.
  claim if succeeds { result.outcomes.size <= budget.spent - old budget.spent }
  claim budget.limit == old budget.limit and budget.spent >= old budget.spent

  var expansion = Expansion {}

  // The file decides how deep blocks nest, and the host's stack may be small, so this is a loop.
  var pending: List<Instance> = [
    Instance { block: drawing.blocks.size - 1, transform, look: top_level },
  ]
  while pending.pop() is some(instance) {
    invariant expansion.is_on(drawing.layers) and every each in pending { each.is_in(drawing) }
    invariant identical(
      expansion.outcomes + shown_by_all(drawing, tolerance, pending),
      shown_in(drawing, tolerance, transform),
    )
    invariant expansion.outcomes.size <= budget.spent - old budget.spent
    decreases budget.limit - budget.spent + pending.size

    expansion.add_own_shapes(drawing, tolerance, instance, edit budget)
    push_placements(edit pending, drawing, proof_only(tolerance), instance, edit budget)
  }

  expansion
}

fn Expansion.add_own_shapes(
  edit self,
  drawing: Drawing,
  tolerance: F64?,
  instance: Instance,
  edit budget: Budget,
) {
  proved require instance.is_in(drawing) and @is_on(drawing.layers)
  proved require @outcomes.size <= budget.spent
  spec own = own_outcomes(drawing, tolerance, instance)
  claim if succeeds {
    @is_on(drawing.layers) and identical(@outcomes, old @outcomes + own)
  }

  claim budget.spent >= old budget.spent + if succeeds { own.size } else { 0 }
  claim budget.limit == old budget.limit

  block = drawing.blocks[instance.block]
  for at, figure in block.figures {
    invariant @is_on(drawing.layers) and identical(@outcomes, old @outcomes + own[..at])
    invariant budget.spent >= old budget.spent + at

    budget.spend(pieces_in(figure.shape))
    look = figure.style.resolve(instance.look, drawing.layers)
    @add(figure, instance.transform, look, tolerance, edit budget)
  }

  budget.spend(block.omitted.size)
  for at, omitted in block.omitted {
    invariant identical(@outcomes, old @outcomes + own[..block.figures.size + at])

    @count(omitted)
  }
}

fn pieces_in(shape: Shape) -> Size {
  if shape is :polyline(polyline) { max(polyline.vertices.size, 1) } else { 1 }
}

// The copies go on in reverse, so that they come off in the file's order.
fn push_placements(
  edit pending: List<Instance>,
  drawing: Drawing,
  tolerance: ProofOnly<F64?>,
  outer: Instance,
  edit budget: Budget,
) {
  proved require outer.is_in(drawing) and every each in pending { each.is_in(drawing) }

  spec nested = shown_inside(drawing, tolerance, outer, drawing.blocks[outer.block].placements)
  claim every each in pending { each.is_in(drawing) }
  claim if succeeds {
    identical(
      shown_by_all(drawing, tolerance, pending),
      nested + shown_by_all(drawing, tolerance, old pending),
    )
  }

  claim budget.spent - old budget.spent == pending.size - old pending.size >= 0
  claim budget.limit == old budget.limit

  placements = drawing.blocks[outer.block].placements
  for at, placement in reverse placements {
    // The placements that are done come off the stack first.
    invariant identical(
      shown_by_all(drawing, tolerance, pending),
      shown_inside(drawing, tolerance, outer, placements[at..])
        + shown_by_all(drawing, tolerance, old pending),
    )

    budget.spend(placement.grid.rows * placement.grid.columns)
    push_copies(edit pending, drawing, tolerance, placement, outer)
  }
}

fn push_copies(
  edit pending: List<Instance>,
  drawing: Drawing,
  tolerance: ProofOnly<F64?>,
  placement: Placement,
  outer: Instance,
) {
  proved require outer.is_in(drawing) and every each in pending { each.is_in(drawing) }
  proved require placement.block < outer.block and placement.style.layer < drawing.layers.size
  spec copies = placement.grid.rows * placement.grid.columns
  claim pending.size == old pending.size + copies and every each in pending { each.is_in(drawing) }
  claim identical(
    shown_by_all(drawing, tolerance, pending),
    shown_from(drawing, tolerance, outer, placement, 0)
      + shown_by_all(drawing, tolerance, old pending),
  )

  look = placement.style.resolve(outer.look, drawing.layers)
  from_base = Transform.move(-drawing.blocks[placement.block].base)
  columns = placement.grid.columns
  for index in reverse 0..placement.grid.rows * columns {
    invariant identical(
      shown_by_all(drawing, tolerance, pending),
      shown_from(drawing, tolerance, outer, placement, index)
        + shown_by_all(drawing, tolerance, old pending),
    )

    cell = placement.grid.cell(index % columns, index / columns)
    transform = outer.transform.after(cell).after(from_base)
    pending.push(Instance { block: placement.block, transform, look })
  }
}

// The figure's own pieces have been paid for.
fn Expansion.add(
  edit self,
  figure: Figure,
  transform: Transform,
  look: Look,
  tolerance: F64?,
  edit budget: Budget,
) {
  proved require @outcomes.size < Size.largest()
  claim if succeeds {
    identical(@outcomes, old @outcomes + [outcome_of(figure, transform, look, tolerance)])
  }

  claim budget.limit == old budget.limit and budget.spent >= old budget.spent

  // With a tolerance, no shape is left out for its curves.
  claim if succeeds and tolerance is not none { @shapes.size == old @shapes.size + 1 }

  from_plane = if figure.normal == up {
    transform
  } else {
    transform.after(Transform.plane(figure.normal))
  }

  shape = if figure.shape.flattened(from_plane) is some(exact) {
    exact
  } else {
    given = tolerance else return @count(Omitted { kind: figure.kind, reason: :distorted })
    short_lines(figure, from_plane, given, edit budget)
  }

  if not shape.is_finite() { fail Problem.out_of_range }
  @outcomes = proof_only(@outcomes + [Outcome.placed(Placed { shape, look })])
  @shapes.push(Placed { shape, look })
}

// Pays for the vertices that the figure gains before it makes them.
fn short_lines(figure: Figure, transform: Transform, tolerance: F64, edit budget: Budget) -> Shape {
  // **The limit.** Each vertex is paid for.
  claim if succeeds {
    result is :polyline(polyline)
      and polyline.vertices.size <= pieces_in(figure.shape) + budget.spent - old budget.spent
  }

  tracing = Tracing.of(figure.shape, transform, tolerance, figure.seam)
    else fail Problem.too_many_pieces(budget.limit)
  budget.spend(tracing.vertex_count - pieces_in(figure.shape))
  :polyline(tracing.polyline())
}

fn Expansion.count(edit self, omitted: Omitted) {
  proved require @outcomes.size < Size.largest()
  claim never panics
  claim identical(@outcomes, old @outcomes + [Outcome.omitted(omitted)])

  @outcomes = proof_only(@outcomes + [Outcome.omitted(omitted)])
  @omitted.get_or_insert(omitted, 0) += 1
}
