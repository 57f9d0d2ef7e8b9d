// What gets written, which is a plan's chosen shapes at the scale of the model.

import /dxf/units { Unit }
import /problem { Problem }
import ./expand { Placed }
import ./plan { Mark, Plan, PlanLayer, cuts_on }

// Each shape's layer is a position in `layers`.
pub type Pattern {
  pub readonly unit: Unit,
  pub readonly layers: List<PlanLayer>,
  pub readonly shapes: List<Placed>,
}
  claim every placed in @shapes { placed.look.layer < @layers.size }

pub spec fn Pattern.cuts(self) -> [Mark] { cuts_on(@layers, @shapes) }

pub fn Pattern.new(take plan: Plan, unit: Unit) -> Pattern {
  claim result.unit == unit and result.layers == old plan.layers
  claim identical(result.shapes, old plan.shapes)

  Pattern { unit, layers: plan.layers, shapes: plan.into_shapes() }
}

pub spec fn scaled(marks: [Mark], factor: F64) -> [Mark] {
  marks.map(mark => Mark { ..mark, shape: mark.shape.scaled(factor) else mark.shape })
}

// Puts the pattern in millimeters, at 1:`scale`.
pub fn Pattern.scale_down(edit self, scale: F64) {
  spec wanted = scaled((old self).cuts(), (old @unit).scale_to(:millimeters) / scale)
  claim if succeeds { old @unit is not :unstated and @unit is :millimeters }
  claim if succeeds { identical(@cuts(), wanted) }
  claim @layers == old @layers

  if @unit is :unstated { fail Problem.scale_without_unit }
  factor = @unit.scale_to(:millimeters) / scale
  for edit placed in @shapes {
    placed.shape = placed.shape.scaled(factor) else fail Problem.out_of_range
  }

  @unit = :millimeters
}
