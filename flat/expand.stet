// Expands a drawing's placements into the shapes that they show.

import /dxf/drawing { Drawing, Placement }
import /dxf/entities { Figure, Omitted }
import /geometry/shape { Shape }
import /geometry/transform { Transform, up }
import /problem { Problem }
import ./style { Layer, Look, top_level }

// Counts the work of expanding, in pieces. A polyline is one piece for each vertex. Any other shape
// is one, even if it's left out, and so is each copy of a block, even an empty one.
pub type Budget { pub readonly limit: Size, pub readonly spent: Size = 0 }
  claim @spent <= @limit

pub fn Budget.new(limit: Size) -> Budget { Budget { limit } }

fn Budget.spend(edit self, pieces: Size) {
  claim @limit == old @limit and @spent == old @spent + if succeeds { pieces } else { 0 }

  if pieces > @limit - @spent { fail Problem.too_many_pieces(@limit) }
  @spent += pieces
}

pub data Placed { shape: Shape, look: Look }
pub data Expansion { shapes: List<Placed> = [], omitted: Map<Omitted, Size> = Map() }

pub spec fn Expansion.is_on(self, layers: [Layer]) -> Bool {
  every placed in @shapes { placed.look.layer < layers.size }
}

// One copy of a block. `transform` takes the block's own coordinates to the plan's.
data Instance { block: Size, transform: Transform, look: Look }

spec fn Instance.is_in(self, drawing: Drawing) -> Bool {
  @block < drawing.blocks.size and @look.layer < drawing.layers.size
}

// Returns every shape that the model shows, on any layer, after `transform`.
pub fn expand(drawing: Drawing, transform: Transform, edit budget: Budget) -> Expansion {
  claim if succeeds { result.is_on(drawing.layers) }

  var expansion = Expansion {}

  // The file decides how deep blocks nest, and the host's stack may be small, so this is a loop.
  var pending: List<Instance> = [
    Instance { block: drawing.blocks.size - 1, transform, look: top_level },
  ]
  while pending.pop() is some(instance) {
    invariant expansion.is_on(drawing.layers) and every each in pending { each.is_in(drawing) }
    decreases budget.limit - budget.spent + pending.size

    block = drawing.blocks[instance.block]
    for figure in block.figures {
      budget.spend(pieces_in(figure.shape))
      expansion.add(figure, instance.transform, figure.style.resolve(instance.look, drawing.layers))
    }

    budget.spend(block.omitted.size)
    for omitted in block.omitted { expansion.count(omitted) }

    // These go on in reverse, so that they come off in the file's order.
    for placement in reverse block.placements {
      budget.spend(placement.grid.rows * placement.grid.columns)
      push_copies(edit pending, drawing, placement, instance)
    }
  }

  expansion
}

fn pieces_in(shape: Shape) -> Size {
  if shape is :polyline(polyline) { max(polyline.vertices.size, 1) } else { 1 }
}

fn push_copies(
  edit pending: List<Instance>,
  drawing: Drawing,
  placement: Placement,
  outer: Instance,
) {
  proved require outer.is_in(drawing)
  proved require placement.block < drawing.blocks.size
    and placement.style.layer < drawing.layers.size
  claim pending.size == old pending.size + placement.grid.rows * placement.grid.columns

  look = placement.style.resolve(outer.look, drawing.layers)
  from_base = Transform.move(-drawing.blocks[placement.block].base)
  columns = placement.grid.columns
  for index in reverse 0..placement.grid.rows * columns {
    cell = placement.grid.cell(index % columns, index / columns)
    transform = outer.transform.after(cell).after(from_base)
    pending.push(Instance { block: placement.block, transform, look })
  }
}

fn Expansion.add(edit self, figure: Figure, transform: Transform, look: Look) {
  from_plane = if figure.normal == up {
    transform
  } else {
    transform.after(Transform.plane(figure.normal))
  }

  shape = figure.shape.flattened(from_plane)
    else return @count(Omitted { kind: figure.kind, reason: :distorted })

  if not shape.is_finite() { fail Problem.out_of_range }
  @shapes.push(Placed { shape, look })
}

fn Expansion.count(edit self, omitted: Omitted) { @omitted.get_or_insert(omitted, 0) += 1 }
