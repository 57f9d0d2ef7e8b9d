fn scale(given: Unit, wanted: Unit) -> F64 { given.scale_to(wanted) }

test "common ratios are exact" {
  expect scale(:meters, :millimeters) == 1000.0 and scale(:centimeters, :meters) == 0.01
  expect scale(:feet, :inches) == 12.0 and scale(:miles, :yards) == 1760.0
}

test "nothing is converted to or from an unstated unit" {
  expect scale(:unstated, :meters) == 1.0 and scale(:meters, :unstated) == 1.0
}

test "a survey foot is two parts in a million longer than a foot" {
  expect scale(:survey_feet, :feet).is_near(1.000002, 1e-10)
  expect scale(:survey_feet, :survey_inches).is_near(12.0, 1e-10)
  expect scale(:survey_miles, :survey_yards).is_near(1760.0, 1e-10)
}

test "units have the format's numbers" {
  expect [Unit.inches, :meters, :decimeters, :survey_feet].map(unit => Int(unit)) == [1, 6, 14, 21]
}
