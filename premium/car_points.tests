// The second example, with more drivers than cars.
import premium { Driver }
import ./helpers { first_example, second_example, section }

test "a car has its driver's points, and a spare car has 0 whatever its own facts say" {
  sheet = second_example.edit_manual(`"points": 0`, each(`"points": 0`, `"points": 2`)).quoted()
  expect sheet.premium == 1954.64
  expect section(sheet, "Assignment") == [
    "wagon Theo by rank car_points = 0 (Theo 0)",
    "hatchback Maria by rank car_points = 1 (Maria 1)",
    "pickup (spare car) car_points = 0",
  ]
}

test "a car carries the points of the drivers who aren't rated, but its driver doesn't" {
  sheet = second_example.with_sam().keeping(["wagon"]).quoted()
  expect sheet.premium == 2806.88 and not sheet.fees.any(fee => fee.name.starts_with("State"))
  expect section(sheet, "Assignment") == [
    "wagon Theo by rank car_points = 3 (Theo 0 + Sam 2 + Maria 1)",
    "(no car) Sam not rated",
    "(no car) Maria not rated",
  ]
}

test "clean drivers who aren't rated add nothing" {
  example = second_example.with_sam().keeping(["wagon"])
  drivers = example.family().drivers.map(driver => Driver { ..driver, incidents: [] })
  expect example.with_drivers(drivers).quoted().premium == 1567.88
}

test "points that add up past the table stop the quote" {
  example =
    second_example.with_sam().edit_household("speeding", "dui").edit_household("accident", "dui")
  expect example.keeping(["wagon"]).outcome()
    == `car "wagon" (driver "Theo"), BI, step "Points": table "surcharges" has no entry for car_points = 8`
}

test "the highest-ranked car carries them, whatever the direction or their principal cars" {
  sheet = second_example.edit_manual(
    `"highest_to_highest"`,
    `"highest_to_lowest", "principals_first": {}`,
  )
    .with_sam()
    .edit_household(`"Maria"`, `"Maria", "principal_car": "hatchback"`)
    .keeping(["wagon", "hatchback"])
    .quoted()
  expect sheet.premium == 1874.76
  expect section(sheet, "Assignment") == [
    "wagon Sam by rank car_points = 3 (Sam 2 + Maria 1)",
    "hatchback Theo by rank car_points = 0 (Theo 0)",
    "(no car) Maria not rated",
  ]
}

test "the new facts are missing in a score or a fee" {
  fact = each("car_points", "months_ago", "prior_incidents", "incident.kind")
  figure = each(`{"table": "points"}`, `{"table": "car values"}`, "0.88")
  expect second_example.edit_manual(figure, "\{\"fact\": \"{fact}\"\}").quoted() fails refusal
    and "{refusal}".ends_with(": {fact} isn't given")
    and not "{refusal}".starts_with("car ")
}

test "a coverage can't ask about an incident" {
  fact = each("months_ago", "prior_incidents", "incident.kind")
  expect second_example.edit_manual("car_points", fact).quoted() fails refusal
    and "{refusal}".ends_with(": {fact} isn't given")
}

test "car_points is missing under a manual with no record" {
  expect first_example.edit_manual(`"minimum": 35`, `"add": {"fact": "car_points"}`).outcome()
    == `car "pickup" (spare), BI, step "Minimum": car_points isn't given`
}
