import math { pi }

fn scale(given: Unit, wanted: Unit) -> F64 { given.scale_to(wanted) }

test "common ratios are exact" {
  expect scale(:meters, :millimeters) == 1000.0 and scale(:centimeters, :meters) == 0.01
  expect scale(:feet, :inches) == 12.0 and scale(:miles, :yards) == 1760.0
}

test "nothing is converted to or from an unstated unit" {
  expect scale(:unstated, :meters) == 1.0 and scale(:meters, :unstated) == 1.0
}

test "a survey foot is two parts in a million longer than a foot" {
  expect scale(:survey_feet, :feet).is_near(1.000002, 1e-10)
  expect scale(:survey_feet, :survey_inches).is_near(12.0, 1e-10)
  expect scale(:survey_miles, :survey_yards).is_near(1760.0, 1e-10)
}

// Each unit's number in the format, its length by definition, and what that length is measured in.
const definitions: List<(Int, Unit, F64, Unit)> = [
  (1, :inches, 0.0254, :meters),
  (2, :feet, 12.0, :inches),
  (3, :miles, 5280.0, :feet),
  (4, :millimeters, 1e-3, :meters),
  (5, :centimeters, 1e-2, :meters),
  (6, :meters, 1e6, :microns),
  (7, :kilometers, 1e3, :meters),
  (8, :microinches, 1e-6, :inches),
  (9, :mils, 1e-3, :inches),
  (10, :yards, 3.0, :feet),
  (11, :angstroms, 1e-10, :meters),
  (12, :nanometers, 1e-9, :meters),
  (13, :microns, 1e-6, :meters),
  (14, :decimeters, 0.1, :meters),
  (15, :decameters, 10.0, :meters),
  (16, :hectometers, 100.0, :meters),
  (17, :gigameters, 1e9, :meters),
  (18, :astronomical_units, 149_597_870_700.0, :meters),
  (19, :light_years, 299_792_458.0 * 365.25 * 86_400.0, :meters),
  (20, :parsecs, 648_000.0 / pi, :astronomical_units),
  (21, :survey_feet, 1200.0 / 3937.0, :meters),
  (22, :survey_inches, 1.0 / 12.0, :survey_feet),
  (23, :survey_yards, 3.0, :survey_feet),
  (24, :survey_miles, 5280.0, :survey_feet),
]

test "every unit has the format's number, and the length that defines it" {
  expect definitions.size == Unit.all.size - 1
  for (number, unit, length, measure) in definitions {
    expect Int(unit) == number and (scale(unit, measure) / length).is_near(1.0, 1e-14)
  }
}
