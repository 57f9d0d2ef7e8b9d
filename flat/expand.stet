// Expands a drawing's placements into the shapes that they show.

import /dxf/drawing { Block, Drawing, Placement }
import /dxf/entities { Figure, Omitted }
import /geometry/shape { Shape }
import /geometry/transform { Transform, up }
import /problem { Problem }
import ./style { Layer, Look, top_level }

// Counts the work of expanding, in pieces. A polyline is one piece for each vertex. Any other shape
// is one, even if it's left out, and so is each copy of a block, even an empty one.
pub type Budget { pub readonly limit: Size, pub readonly spent: Size = 0 }
  claim @spent <= @limit

pub fn Budget.new(limit: Size) -> Budget { Budget { limit } }

fn Budget.spend(edit self, pieces: Size) {
  claim @limit == old @limit and @spent == old @spent + if succeeds { pieces } else { 0 }

  if pieces > @limit - @spent { fail Problem.too_many_pieces(@limit) }
  @spent += pieces
}

pub data Placed { shape: Shape, look: Look }
pub data Expansion { shapes: List<Placed> = [], omitted: Map<Omitted, Size> = Map() }

pub spec fn Expansion.is_on(self, layers: [Layer]) -> Bool {
  every placed in @shapes { placed.look.layer < layers.size }
}

pub spec fn Expansion.total(self) -> Int { @shapes.size + @omitted.values().sum() }

// How many shapes of any kind a block shows, including those in every copy of the blocks inside it.
pub spec fn shown_by(blocks: [Block], at: Int) -> Int {
  decreases (at, 1, 0)

  block = blocks.get(at) else return 0
  block.figures.size + block.omitted.size + shown_inside(blocks, at, block.placements)
}

// The same, for some of the placements in the block at `at`. A Drawing's blocks only place earlier
// ones, and testing that here shows that the recursion ends.
spec fn shown_inside(blocks: [Block], at: Int, placements: [Placement]) -> Int {
  decreases (at, 0, placements.size)

  first = placements.first() else return 0
  if first.block >= at { return 0 }
  first.grid.rows * first.grid.columns * shown_by(blocks, first.block)
    + shown_inside(blocks, at, placements[1..])
}

// One copy of a block. `transform` takes the block's own coordinates to the plan's.
data Instance { block: Size, transform: Transform, look: Look }

spec fn Instance.is_in(self, drawing: Drawing) -> Bool {
  @block < drawing.blocks.size and @look.layer < drawing.layers.size
}

spec fn shown_by_all(blocks: [Block], instances: [Instance]) -> Int {
  instances.sum(instance => shown_by(blocks, instance.block))
}

// Returns every shape that the model shows, on any layer, after `transform`.
pub fn expand(drawing: Drawing, transform: Transform, edit budget: Budget) -> Expansion {
  claim if succeeds { result.is_on(drawing.layers) }

  // **Nothing goes missing.** Each shape that the model shows is either placed or counted.
  claim if succeeds {
    result.total() == shown_by(drawing.blocks, drawing.blocks.size - 1)
  }

  // **The limit.** Each of those shapes is paid for.
  claim if succeeds { result.total() <= budget.spent - old budget.spent }
  claim budget.limit == old budget.limit and budget.spent >= old budget.spent

  var expansion = Expansion {}

  // The file decides how deep blocks nest, and the host's stack may be small, so this is a loop.
  var pending: List<Instance> = [
    Instance { block: drawing.blocks.size - 1, transform, look: top_level },
  ]
  while pending.pop() is some(instance) {
    invariant expansion.is_on(drawing.layers) and every each in pending { each.is_in(drawing) }
    invariant expansion.total() + shown_by_all(drawing.blocks, pending)
      == shown_by(drawing.blocks, drawing.blocks.size - 1)
    invariant expansion.total() <= budget.spent - old budget.spent
    decreases budget.limit - budget.spent + pending.size

    expansion.add_own_shapes(drawing, instance, edit budget)
    push_placements(edit pending, drawing, instance, edit budget)
  }

  expansion
}

fn Expansion.add_own_shapes(edit self, drawing: Drawing, instance: Instance, edit budget: Budget) {
  proved require instance.is_in(drawing) and @is_on(drawing.layers)
  spec own =
    drawing.blocks[instance.block].figures.size + drawing.blocks[instance.block].omitted.size
  claim if succeeds {
    @is_on(drawing.layers) and @total() == (old self).total() + own
  }

  claim if succeeds { budget.spent >= old budget.spent + own }
  claim budget.limit == old budget.limit

  block = drawing.blocks[instance.block]
  for figure in block.figures {
    budget.spend(pieces_in(figure.shape))
    @add(figure, instance.transform, figure.style.resolve(instance.look, drawing.layers))
  }

  budget.spend(block.omitted.size)
  for omitted in block.omitted { @count(omitted) }
}

fn pieces_in(shape: Shape) -> Size {
  if shape is :polyline(polyline) { max(polyline.vertices.size, 1) } else { 1 }
}

// The copies go on in reverse, so that they come off in the file's order.
fn push_placements(
  edit pending: List<Instance>,
  drawing: Drawing,
  outer: Instance,
  edit budget: Budget,
) {
  proved require outer.is_in(drawing) and every each in pending { each.is_in(drawing) }

  spec nested = shown_inside(drawing.blocks, outer.block, drawing.blocks[outer.block].placements)
  claim every each in pending { each.is_in(drawing) }
  claim if succeeds {
    shown_by_all(drawing.blocks, pending) == shown_by_all(drawing.blocks, old pending) + nested
  }

  claim budget.spent - old budget.spent == pending.size - old pending.size >= 0
  claim budget.limit == old budget.limit

  placements = drawing.blocks[outer.block].placements
  for at, placement in reverse placements {
    invariant shown_by_all(drawing.blocks, pending)
      == shown_by_all(drawing.blocks, old pending)
        + shown_inside(drawing.blocks, outer.block, placements[at..])

    budget.spend(placement.grid.rows * placement.grid.columns)
    push_copies(edit pending, drawing, placement, outer)
  }
}

fn push_copies(
  edit pending: List<Instance>,
  drawing: Drawing,
  placement: Placement,
  outer: Instance,
) {
  proved require outer.is_in(drawing) and every each in pending { each.is_in(drawing) }
  proved require placement.block < drawing.blocks.size
    and placement.style.layer < drawing.layers.size
  spec copies = placement.grid.rows * placement.grid.columns
  spec shown = shown_by(drawing.blocks, placement.block)
  claim pending.size == old pending.size + copies and every each in pending { each.is_in(drawing) }
  claim shown_by_all(drawing.blocks, pending)
    == shown_by_all(drawing.blocks, old pending) + copies * shown

  look = placement.style.resolve(outer.look, drawing.layers)
  from_base = Transform.move(-drawing.blocks[placement.block].base)
  columns = placement.grid.columns
  for index in reverse 0..placement.grid.rows * columns {
    invariant shown_by_all(drawing.blocks, pending)
      == shown_by_all(drawing.blocks, old pending) + (copies - index) * shown

    cell = placement.grid.cell(index % columns, index / columns)
    transform = outer.transform.after(cell).after(from_base)
    pending.push(Instance { block: placement.block, transform, look })
  }
}

fn Expansion.add(edit self, figure: Figure, transform: Transform, look: Look) {
  from_plane = if figure.normal == up {
    transform
  } else {
    transform.after(Transform.plane(figure.normal))
  }

  shape = figure.shape.flattened(from_plane)
    else return @count(Omitted { kind: figure.kind, reason: :distorted })

  if not shape.is_finite() { fail Problem.out_of_range }
  @shapes.push(Placed { shape, look })
}

fn Expansion.count(edit self, omitted: Omitted) { @omitted.get_or_insert(omitted, 0) += 1 }
