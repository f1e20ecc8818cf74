// The second example, with more drivers than cars.
import premium {
  Driver, Household, Manual, Worksheet, household_file, manual_file, records_household_file,
  records_manual_file,
}
import ./helpers { assignment_lines }

const sam = `{"id": "Sam", "born": "1981-01-20", "facts": {"good_student": false}, `
  + `"incidents": [{"date": "2026-10-03", "facts": {"kind": "accident"}}]}`

fn with_sam() -> List<u8> { records_household_file.replace("[]}", "[]}, " + sam) }

fn keeping(car_ids: [Str], members: [u8]) -> Household {
  family = Household.from_json(members)
  Household { ..family, cars: family.cars.filter(car => car_ids.has(car.id)) }
}

fn quoted(household: Household, rules: [u8] = records_manual_file) -> Worksheet {
  premium.quote(Manual.from_json(rules), household)
}

test "a car has its driver's points, and a spare car has 0 whatever its own facts say" {
  rules = records_manual_file.replace(`"points": 0`, each(`"points": 0`, `"points": 2`))
  sheet = quoted(Household.from_json(records_household_file), rules)
  expect sheet.premium == 1954.64
  expect assignment_lines(sheet) == [
    "wagon Theo by rank car_points = 0 (Theo 0)",
    "hatchback Maria by rank car_points = 1 (Maria 1)",
    "pickup (spare car) car_points = 0",
  ]
}

test "a car carries the points of the drivers who aren't rated, but its driver doesn't" {
  sheet = quoted(keeping(["wagon"], with_sam()))
  expect sheet.premium == 2806.88 and not sheet.fees.any(fee => fee.name.starts_with("State"))
  expect assignment_lines(sheet) == [
    "wagon Theo by rank car_points = 3 (Theo 0 + Sam 2 + Maria 1)",
    "(no car) Sam not rated",
    "(no car) Maria not rated",
  ]
}

test "clean drivers who aren't rated add nothing" {
  family = keeping(["wagon"], with_sam())
  drivers = family.drivers.map(driver => Driver { ..driver, incidents: [] })
  expect quoted(Household { ..family, drivers }).premium == 1567.88
}

test "points that add up past the table stop the quote" {
  family = keeping(["wagon"], with_sam().replace("speeding", "dui").replace("accident", "dui"))
  expect quoted(family) fails refusal
    and "{refusal}"
      == `car "wagon" (driver "Theo"), BI, step "Points": table "surcharges" has no entry for car_points = 8`
}

test "the highest-ranked car carries them, whatever the direction or their principal cars" {
  rules = records_manual_file.replace(
    `"highest_to_highest"`,
    `"highest_to_lowest", "principals_first": {}`,
  )
  members = with_sam().replace(`"Maria"`, `"Maria", "principal_car": "hatchback"`)
  sheet = quoted(keeping(["wagon", "hatchback"], members), rules)
  expect sheet.premium == 1874.76
  expect assignment_lines(sheet) == [
    "wagon Sam by rank car_points = 3 (Sam 2 + Maria 1)",
    "hatchback Theo by rank car_points = 0 (Theo 0)",
    "(no car) Maria not rated",
  ]
}

test "the new facts are missing in a score or a fee" {
  fact = each("car_points", "months_ago", "prior_incidents", "incident.kind")
  figure = each(`{"table": "points"}`, `{"table": "car values"}`, "0.88")
  rules = records_manual_file.replace(figure, "\{\"fact\": \"{fact}\"\}")
  expect quoted(Household.from_json(records_household_file), rules) fails refusal
    and "{refusal}".ends_with(": {fact} isn't given")
    and not "{refusal}".starts_with("car ")
}

test "a coverage can't ask about an incident" {
  fact = each("months_ago", "prior_incidents", "incident.kind")
  rules = records_manual_file.replace("car_points", fact)
  expect quoted(Household.from_json(records_household_file), rules) fails refusal
    and "{refusal}".ends_with(": {fact} isn't given")
}

test "car_points is missing under a manual with no record" {
  rules = manual_file.replace(`"minimum": 35`, `"add": {"fact": "car_points"}`)
  expect quoted(Household.from_json(household_file), rules) fails refusal
    and "{refusal}" == `car "pickup" (spare), BI, step "Minimum": car_points isn't given`
}
