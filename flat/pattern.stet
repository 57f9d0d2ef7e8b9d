// What gets written, which is a plan's chosen shapes and any frame, at the scale of the model.

import /dxf/names
import /dxf/units { Unit }
import /geometry/shape { Shape }
import /problem { Problem }
import ./expand { Placed }
import ./marks { Mark, cuts_on }
import ./plan { Plan, PlanLayer }
import ./style { Look, default_color, default_layer_name }

// Each shape's layer is a position in `layers`.
pub type Pattern {
  pub readonly unit: Unit,
  pub readonly layers: List<PlanLayer>,
  pub readonly shapes: List<Placed>,
}
  claim every placed in @shapes { placed.look.layer < @layers.size }

pub spec fn Pattern.cuts(self) -> [Mark] { cuts_on(@layers, @shapes) }

pub fn Pattern.new(take plan: Plan, unit: Unit) -> Pattern {
  claim result.unit == unit and result.layers == old plan.layers
  claim identical(result.shapes, old plan.shapes)

  Pattern { unit, layers: plan.layers, shapes: plan.into_shapes() }
}

// Says that a name isn't blank, and that no shape of the drawings can be on its layer.
pub spec fn is_new_layer(name: Str, layers: [PlanLayer]) -> Bool {
  not names.key(name).is_empty()
    and names.key(name) != "0"
    and every layer in layers { names.key(layer.name) != names.key(name) }
}

// Adds the outline last, on a layer of its own.
pub fn Pattern.add_frame(edit self, name: Str, outline: Shape) {
  claim succeeds == is_new_layer(name, old @layers)
  claim @unit == old @unit
  claim if succeeds {
    @layers == old @layers + [PlanLayer { name, color: 7, is_chosen: true }]
  }

  claim if succeeds {
    identical(@cuts(), (old self).cuts() + [Mark { shape: outline, layer: name, color: 7 }])
  }

  key = names.key(name)
  is_taken = key == default_layer_name or @layers.any(layer => names.key(layer.name) == key)
  if key.is_empty() or is_taken { fail Problem.bad_frame_layer(name) }

  look = Look { layer: @layers.size, color: default_color }
  @layers.push(PlanLayer { name, color: default_color, is_chosen: true })
  @shapes.push(Placed { shape: outline, look })
}

pub spec fn can_scale(marks: [Mark], factor: F64) -> Bool {
  every mark in marks { mark.shape.scaled(factor) is not none }
}

// This passes over a shape that can't be scaled, so a claim also has to say that there's none.
pub spec fn scaled(marks: [Mark], factor: F64) -> [Mark] {
  marks.map(mark => Mark { ..mark, shape: mark.shape.scaled(factor) else mark.shape })
}

// Puts the pattern in millimeters on the model, given the factor that takes its lengths there.
pub fn Pattern.scale_to_model(edit self, factor: F64) {
  spec before = (old self).cuts()
  claim if succeeds { @unit is :millimeters }
  claim if succeeds {
    can_scale(before, factor) and identical(@cuts(), scaled(before, factor))
  }

  claim @layers == old @layers

  for at in 0..@shapes.size {
    invariant every done in 0..at {
      @shapes[done].look == (old @shapes)[done].look
        and identical(some(@shapes[done].shape), (old @shapes)[done].shape.scaled(factor))
    }

    @shapes[at].shape = @shapes[at].shape.scaled(factor) else fail Problem.out_of_range
  }

  @unit = :millimeters
}
