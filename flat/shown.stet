// Says what a drawing shows, for the claims to compare with. None of this runs. It has the rules
// for layers and colors in its own words, and shares only the geometry with the code.

import /dxf/drawing { Drawing, Placement }
import /dxf/entities { Figure, Omitted }
import /geometry/tracing { Tracing }
import /geometry/transform { Transform, up }
import ./expand { Instance, Placed }
import ./style { Layer, Look, Style }

// What becomes of a shape, at one of the places where the drawing shows it.
pub type Outcome = placed(Placed) | omitted(Omitted)

// Every shape that the model shows, in order, after `transform`. The tolerance is a length after
// that too.
pub spec fn shown_in(drawing: Drawing, tolerance: F64?, transform: Transform) -> [Outcome] {
  look = Look { layer: 0, color: 7 }
  shown_by(drawing, tolerance, Instance { block: drawing.blocks.size - 1, transform, look })
}

// One copy of a block shows its own shapes, and then those of each copy that it places.
pub spec fn shown_by(drawing: Drawing, tolerance: F64?, instance: Instance) -> [Outcome] {
  decreases (instance.block, 2, 0)

  block = drawing.blocks.get(instance.block) else return []
  own_outcomes(drawing, tolerance, instance)
    + shown_inside(drawing, tolerance, instance, block.placements)
}

pub spec fn own_outcomes(drawing: Drawing, tolerance: F64?, instance: Instance) -> [Outcome] {
  block = drawing.blocks.get(instance.block) else return []
  block.figures.map(
    figure => outcome_of(
      figure,
      instance.transform,
      handed_down(figure.style, instance.look, drawing.layers),
      tolerance,
    )
  ) + block.omitted.map(omitted => Outcome.omitted(omitted))
}

// What some of the placements in `outer` show.
pub spec fn shown_inside(
  drawing: Drawing,
  tolerance: F64?,
  outer: Instance,
  placements: [Placement],
) -> [Outcome] {
  decreases (outer.block, 1, placements.size)

  first = placements.first() else return []
  shown_from(drawing, tolerance, outer, first, 0)
    + shown_inside(drawing, tolerance, outer, placements[1..])
}

// What a placement's grid shows from one cell on, row by row. A Drawing's blocks only place earlier
// ones, and testing that here shows that the recursion ends.
pub spec fn shown_from(
  drawing: Drawing,
  tolerance: F64?,
  outer: Instance,
  placement: Placement,
  cell: Int,
) -> [Outcome] {
  decreases (outer.block, 0, placement.grid.rows * placement.grid.columns - cell)

  grid = placement.grid
  if not 0 <= cell < grid.rows * grid.columns { return [] }
  if not placement.block < outer.block < drawing.blocks.size { return [] }

  shown_by(drawing, tolerance, copy_in(drawing, outer, placement, cell))
    + shown_from(drawing, tolerance, outer, placement, cell + 1)
}

// The copy that a placement puts in one cell of its grid.
spec fn copy_in(drawing: Drawing, outer: Instance, placement: Placement, cell: Int) -> Instance {
  require 0 <= cell < placement.grid.rows * placement.grid.columns
  require placement.block < drawing.blocks.size

  grid = placement.grid
  transform = outer.transform
    .after(grid.cell(cell % grid.columns, cell / grid.columns))
    .after(Transform.move(-drawing.blocks[placement.block].base))
  look = handed_down(placement.style, outer.look, drawing.layers)
  Instance { block: placement.block, transform, look }
}

pub spec fn outcome_of(figure: Figure, outer: Transform, look: Look, tolerance: F64?) -> Outcome {
  transform = if figure.normal == up { outer } else { outer.after(Transform.plane(figure.normal)) }
  if figure.shape.flattened(transform) is some(shape) { return :placed(Placed { shape, look }) }

  // The code refuses a shape that can't be traced, as Expansion.add claims.
  if tolerance is some(given)
      and Tracing.of(figure.shape, transform, given, figure.seam) is some(tracing) {
    :placed(Placed { shape: :polyline(tracing.polyline()), look })
  } else {
    :omitted(Omitted { kind: figure.kind, reason: :distorted })
  }
}

// The look of a shape or a placement, given that of the placement around it.
pub spec fn handed_down(style: Style, outer: Look, layers: [Layer]) -> Look {
  layer = if style.layer == 0 { outer.layer } else { style.layer }
  match style.color {
    :own(color) => Look { layer, color }
    :by_block => Look { layer, color: outer.color }
    :by_layer => Look { layer, color: layers.get(layer)?.color else 7 }
  }
}

pub spec fn placed_among(outcomes: [Outcome]) -> [Placed] {
  outcomes.flat_map(outcome => if outcome is :placed(placed) { [placed] } else { [] })
}

pub spec fn omitted_among(outcomes: [Outcome]) -> [Omitted] {
  outcomes.flat_map(outcome => if outcome is :omitted(omitted) { [omitted] } else { [] })
}

// ---- What follows for the person who cuts the plan

spec fn is_off_default(outcomes: [Outcome]) -> Bool {
  every outcome in outcomes {
    if outcome is :placed(placed) { placed.look.layer != 0 }
  }
}

// However deep a shape is in a block that's placed on a named layer, it never ends up on layer 0,
// which is seldom chosen. So a tree that's placed on Trees doesn't lose a part that way.
pub proof fn nothing_stays_on_default(drawing: Drawing, tolerance: F64?, instance: Instance) {
  require instance.look.layer != 0
  decreases (instance.block, 2, 0)

  claim is_off_default(shown_by(drawing, tolerance, instance))

  if drawing.blocks.get(instance.block) is some(block) {
    nor_inside(drawing, tolerance, instance, block.placements)
  }
}

proof fn nor_inside(drawing: Drawing, tolerance: F64?, outer: Instance, placements: [Placement]) {
  require outer.look.layer != 0
  decreases (outer.block, 1, placements.size)

  claim is_off_default(shown_inside(drawing, tolerance, outer, placements))

  if placements.first() is some(first) {
    nor_from(drawing, tolerance, outer, first, 0)
    nor_inside(drawing, tolerance, outer, placements[1..])
  }
}

proof fn nor_from(
  drawing: Drawing,
  tolerance: F64?,
  outer: Instance,
  placement: Placement,
  cell: Int,
) {
  require outer.look.layer != 0
  decreases (outer.block, 0, placement.grid.rows * placement.grid.columns - cell)

  claim is_off_default(shown_from(drawing, tolerance, outer, placement, cell))

  if 0 <= cell < placement.grid.rows * placement.grid.columns
      and placement.block < outer.block < drawing.blocks.size {
    nothing_stays_on_default(drawing, tolerance, copy_in(drawing, outer, placement, cell))
    nor_from(drawing, tolerance, outer, placement, cell + 1)
  }
}
