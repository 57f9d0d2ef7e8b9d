// Works out the drawings' combined unit, and the factors that lead to it and from it to the model.

import /dxf/units { Unit }
import /problem { Problem }

// The combined unit is that of the first drawing that states one. If none does, it's the caller's,
// which is `given`. That may be unstated too.
pub type CombinedUnit { pub readonly given: Unit, pub readonly stated: Unit = :unstated }

pub fn CombinedUnit.new(given: Unit) -> CombinedUnit { CombinedUnit { given } }

// Takes the unit of the next drawing, in the caller's order.
pub fn CombinedUnit.add(edit self, drawing_unit: Unit) {
  if not @is_settled() { @stated = drawing_unit }
}

// Says that no later drawing can change the unit.
pub fn CombinedUnit.is_settled(self) -> Bool { @stated is not :unstated }

pub fn CombinedUnit.unit(self) -> Unit {
  if @is_settled() { @stated } else { @given }
}

// Returns the unit, if the caller gave a different one.
pub fn CombinedUnit.used_instead(self) -> Unit? {
  if @given is :unstated or @given == @unit() { none } else { @unit() }
}

// Returns what to multiply a drawing's lengths by, once it has been added. One that states no unit
// is taken to be in the combined unit, whatever that turns out to be.
pub fn CombinedUnit.factor_from(self, drawing_unit: Unit) -> F64 { drawing_unit.scale_to(@unit()) }

// Returns what to multiply a length by, to get millimeters on a model at 1:`scale`.
pub fn CombinedUnit.factor_to_model(self, scale: F64) -> F64 {
  claim fails == (@unit() is :unstated)

  if @unit() is :unstated { fail Problem.scale_without_unit }
  @unit().scale_to(:millimeters) / scale
}
