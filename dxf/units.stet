// The units that a drawing's header can give, in the order of their numbers in $INSUNITS.

// Sizes are in micrometers so that the common ones are whole, and their ratios are exact.
pub table Unit       | micrometers: F64? {
  unstated           | none
  inches             | 25_400.0
  feet               | 304_800.0
  miles              | 1_609_344_000.0
  millimeters        | 1e3
  centimeters        | 1e4
  meters             | 1e6
  kilometers         | 1e9
  microinches        | 0.0254
  mils               | 25.4
  yards              | 914_400.0
  angstroms          | 1e-4
  nanometers         | 1e-3
  microns            | 1.0
  decimeters         | 1e5
  decameters         | 1e7
  hectometers        | 1e8
  gigameters         | 1e15
  astronomical_units | 1.495978707e17
  light_years        | 9.4607304725808e21
  parsecs            | 3.085677581491367e22
  survey_feet        | 1.2e9 / 3937.0
  survey_inches      | 1e8 / 3937.0
  survey_yards       | 3.6e9 / 3937.0
  survey_miles       | 6.336e12 / 3937.0
}

// Returns what to multiply a length by. If either unit is unstated, they're taken to be the same.
pub fn Unit.scale_to(self, target: Unit) -> F64 {
  if @micrometers is some(given) and target.micrometers is some(wanted) {
    given / wanted
  } else {
    1.0
  }
}
