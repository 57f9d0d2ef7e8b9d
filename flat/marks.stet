// Says what a plan has to cut and count, given the shapes that its drawings show, for the claims to
// compare with. None of this runs.

import /dxf/entities { Omitted }
import /dxf/names
import /geometry/shape { Shape }
import /geometry/window { Remains, Window }
import ./expand { Placed }
import ./plan { Choice, Omission, PlanLayer }
import ./style { ColorIndex, Layer }

// A shape, with its layer's name as its own drawing spells it.
pub data Mark { shape: Shape, layer: Text, color: ColorIndex }

pub spec fn marks_on(layers: [Layer], shapes: [Placed]) -> [Mark] {
  shapes.map(placed => Mark {
    shape: placed.shape,
    layer: layers.get(placed.look.layer)?.name else "",
    color: placed.look.color,
  })
}

// ---- What's cut

pub spec fn is_wanted(choice: Choice, key: Text) -> Bool {
  if choice is :only(chosen) {
    any name in chosen { names.key(name) == key }
  } else {
    true
  }
}

pub spec fn wanted(marks: [Mark], choice: Choice) -> [Mark] {
  marks.filter(mark => is_wanted(choice, names.key(mark.layer)))
}

pub spec fn remains_in(window: Window?, shape: Shape) -> Remains? {
  if window is some(given) { given.trim(shape) } else { :whole(shape) }
}

// Each mark's parts take its place, and have its layer and color.
pub spec fn left_by(window: Window?, marks: [Mark]) -> [Mark] {
  marks.flat_map(mark => parts_left_by(window, mark))
}

spec fn parts_left_by(window: Window?, mark: Mark) -> [Mark] {
  match remains_in(window, mark.shape) {
    some(:whole(shape)) => [Mark { ..mark, shape }]
    some(:trimmed(parts)) => parts.map(shape => Mark { ..mark, shape })
    some(:outside) | none => []
  }
}

// The shapes to write, each with its layer's name as the plan spells it.
pub spec fn cuts_on(layers: [PlanLayer], shapes: [Placed]) -> [Mark] {
  shapes.map(placed => Mark {
    shape: placed.shape,
    layer: layers.get(placed.look.layer)?.name else "",
    color: placed.look.color,
  })
}

// Gives each mark's layer the spelling that it has among these layers.
pub spec fn respelled(marks: [Mark], layers: [PlanLayer]) -> [Mark] {
  marks.map(mark => Mark {
    ..mark,
    layer: layers.first_where(layer => names.key(layer.name) == names.key(mark.layer))?.name
      else mark.layer,
  })
}

// ---- What's counted

spec fn count_on(marks: [Mark], key: Text) -> Int {
  marks.count(mark => names.key(mark.layer) == key)
}

// Says that a layer counts each of its marks once, and once more by what the window leaves of it.
pub spec fn is_count_of(layer: PlanLayer, marks: [Mark], window: Window?) -> Bool {
  key = names.key(layer.name)
  layer.shape_count == count_on(marks, key)
    and layer.whole == marks.count(
      mark => names.key(mark.layer) == key and remains_in(window, mark.shape) is some(:whole(_))
    )
    and layer.trimmed == marks.count(
      mark => names.key(mark.layer) == key and remains_in(window, mark.shape) is some(:trimmed(_))
    )
    and layer.whole + layer.trimmed + layer.outside == layer.shape_count
    and layer.outside == marks.count(
      mark => names.key(mark.layer) == key and remains_in(window, mark.shape) is some(:outside)
    )
}

// Says that these layers count each mark once, under its layer's name, and say which were chosen.
pub spec fn accounts_for(
  layers: [PlanLayer],
  marks: [Mark],
  choice: Choice,
  window: Window?,
) -> Bool {
  (every mark in marks {
    any layer in layers { names.key(layer.name) == names.key(mark.layer) }
  })
    and every at, layer in layers {
      is_count_of(layer, marks, window)
        and layer.is_chosen == is_wanted(choice, names.key(layer.name))
        and every earlier in 0..at { names.key(layers[earlier].name) != names.key(layer.name) }
    }
}

pub spec fn shape_total(layers: [PlanLayer]) -> Int { layers.sum(layer => layer.shape_count) }

pub spec fn times_reported(omissions: [Omission], omitted: Omitted) -> Int {
  omissions.sum(each => if each.kind == omitted.kind and each.reason == omitted.reason {
    each.count
  } else {
    0
  })
}
