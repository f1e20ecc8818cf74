import ./helpers { first_example, second_example }

fn listed(charges: [Charge]) -> Text {
  charges.map(charge => "{charge.name} {charge.amount}").join(", ")
}

// These were worked by hand. The wagon's COLL, for one, is 265 x 1.080 x 1.00 = 286.20, and then
// x 2.45 x 1.00 x 0.90 x 0.85 = 536.41. The pickup's COMP comes to 24, which is under the minimum.
test "the example's cars are rated with their drivers" {
  sheet = first_example.quoted()
  expect sheet.cars.map(car => "{car.id}, {car.driver else "spare"}: {listed(car.coverages)}") == [
    "pickup, spare: BI 176.00, COMP 35.00",
    "wagon, Theo: BI 485.00, PD 294.00, COLL 536.00",
    "hatchback, Maria: BI 253.00, PD 153.00",
  ]
  expect sheet.premium == 1954.64
}

test "a fee is charged for the policy, or for each car or driver that it applies to" {
  expect listed(first_example.edit_household(`"points": 1`, `"points": 3`).quoted().fees)
    == "Policy fee 20.00, Theft prevention fund (pickup) 0.88, Theft prevention fund (wagon) 0.88, "
      + "Theft prevention fund (hatchback) 0.88, State filing (Maria) 25.00"
  expect first_example.edit_manual("0.88", "0.875")
    .outcome()
    .starts_with(`fee "Theft prevention fund (pickup)": the amount 0.875`)
}

test "a shortfall from the policy minimum is a fee, and other fees come on top" {
  minimum = `"minimum_premium": `
  short = first_example.edit_manual("{minimum}250", "{minimum}1932.01").quoted()
  expect listed(short.fees[..2]) == "Minimum premium adjustment 0.01, Policy fee 20.00"
  expect short.premium == 1954.65

  exact = first_example.edit_manual("{minimum}250", "{minimum}1932").quoted()
  expect exact.fees[0].name == "Policy fee"
}

test "a missing entry stops the quote, and is named" {
  expect first_example.edit_household(`"deductible": 500`, `"deductible": 750`).outcome()
    == `car "wagon" (driver "Theo"), COLL, step "Deductible": table "deductibles" has no entry for choice.deductible = 750`
  expect first_example.edit_manual(`["spare", 0.80]`, `["extra", 0.80]`).outcome()
    == `car "pickup" (spare), BI, step "Age": table "ages" has no entry for driver.age = "spare"`
}

test "a coverage that the manual doesn't offer is refused, and not dropped" {
  expect first_example.edit_household(`"COMP": {`, `"TOW": {`).outcome()
    == `car "pickup": the manual has no coverage "TOW"`
}

test "a coverage that starts below zero stops the quote" {
  expect second_example.edit_manual("265", "-265").outcome()
    == `car "wagon" (spare), COLL, step "Base rate": the coverage starts at -265, which is below zero`
  expect second_example.edit_manual("265", "0").outcome() == "1453.64"
}

test "a start below zero stops the quote even if it's a household's fact" {
  start = `"steps": [` + "\n    " + `{"name": "Base rate", "start": `
  example = second_example.edit_manual(
    start + `{"table": "base rates"}`,
    start + `{"fact": "household.base"}`,
  ).edit_household(`"01"`, `"01", "base": -1`)
  expect example.outcome()
    == `car "pickup" (spare), BI, step "Base rate": the coverage starts at -1, which is below zero`
}

test "a start below zero is what stops the quote, even if a later step would too" {
  steps = `"steps": [` + "\n    " + `{"name": "Base rate", "start": {"table": "base rates"}}`
  slips = `"steps": [{"name": "Base", "start": -0.001}, {"name": "x", "add": {"fact": "car.lost"}}`
  expect first_example.edit_manual(steps, slips).quoted() fails Refusal {
    problem: :negative_start(figure),
    ..,
  } and "{figure}" == "-0.001"
}

test "an unused rate, a tie-break and a later amount may be below zero" {
  limit = `{"name": "Limit"`
  (text, changed) = each(
    ("219", Text("-219")),
    (`"direction"`, Text(`"driver_tie_break": [{"name": "Level", "start": -1}], "direction"`)),
    (limit, `{"name": "Out", "subtract": 500}, {"name": "Back", "add": 500}, ` + limit),
  )
  expect second_example.edit_manual(text, changed).outcome() == "1954.64"
}

test "a score and a record's points may start below zero" {
  (first, start) = each(
    (`{"name": "Age", "start"`, `{"name": "Age", "add"`),
    (`{"name": "Kind", "start"`, `{"name": "Kind", "add"`),
  )
  dip = `{"name": "Out", "start": -5}, {"name": "Back", "add": 5}, `
  expect second_example.edit_manual(first, dip + start).outcome() == "1954.64"
}

const dipping_car_score = `[{"name": "Out", "start": -5}, {"name": "Back", "add": 5}, `
  + `{"name": "Base rate", "add": {"table": "base rates"}}`

test "a car's score or tie-break may start below zero, though it's worked for each coverage" {
  base_rate =
    `"car_score": [` + "\n      " + `{"name": "Base rate", "start": {"table": "base rates"}}`
  expect second_example.edit_manual(base_rate, `"car_score": ` + dipping_car_score).outcome()
    == "1954.64"

  car_value =
    `{"name": "Car value", "coverages": ["COLL", "COMP"], "times": {"table": "car values"}}`
  expect second_example.with_rules("\"car_tie_break\": {dipping_car_score}, {car_value}]").outcome()
    == "1954.64"
}

test "a coverage has to come to an amount that can be charged" {
  expect first_example.edit_manual(`{"to": 1}`, `{"to": 0.001}`)
    .outcome()
    .ends_with("175.875 isn't a whole number of cents, so the manual has to round it")
  expect first_example.edit_manual(`"minimum": 35`, `"subtract": 30`)
    .outcome()
    .ends_with("COMP: the amount -6 is negative")
  expect first_example.edit_manual(`"minimum": 35`, `"minimum": 1e17`)
    .outcome()
    .ends_with("is too large")
  expect first_example.edit_manual(`"minimum": 35`, `"minimum": 9e16`).outcome()
    == "policy: the total is too large"
}

fn with_last_step_when(condition: Str) -> Text {
  young = `{"name": "Young", "when": {` + condition + `}, "add": 10}`
  second_example.edit_manual(`"minimum": 35}`, `"minimum": 35}, ` + young).outcome()
}

test "a spare car's word for an age stops a numeric condition, unless an earlier part is unmet" {
  (is_young, has_driver) = (`"driver.age": {"below": 25}`, `"spare_car": false`)
  stop = `car "pickup" (spare), BI, step "Young": `
    + `driver.age = "spare" isn't the kind of value that the manual expects`
  expect with_last_step_when(is_young) == stop
  expect with_last_step_when("{has_driver}, {is_young}") == "1984.64"
  expect with_last_step_when("{is_young}, {has_driver}") == stop
}

// Each reason that's added is named in place of all those that are already there.
test "a quote stops at the earliest stage that has a problem" {
  var example = second_example.with_allowed(`{"car.value": {"from": 3000}}`)
  example = example.edit_manual(`"amount": 20`, `"amount": -5`)
  expect example.outcome() == `fee "Policy fee": the amount -5 is negative`

  example = example.edit_household(`"deductible": 1000`, `"deductible": 750`)
  expect example.outcome()
    == `car "pickup" (spare), COMP, step "Deductible": `
      + `table "deductibles" has no entry for choice.deductible = 750`

  example = example.with_rules(`"stored": {"car.use": "stored"}`)
  expect example.outcome() == `deciding whether car "pickup" is stored: car.use isn't given`

  example = example.edit_household("21000", "90000")
  expect example.outcome()
    == `ranking car "wagon", COLL, step "Car value": `
      + `table "car values" has no entry for car.value = 90000`

  example = example.edit_household("[]", `[{"date": "2026-01-01", "facts": {"kind": "racing"}}]`)
  expect example.outcome()
    == `driver "Theo", incident on 2026-01-01, months: `
      + `table "periods" has no entry for incident.kind = "racing"`

  example = example.edit_household("8000", "2500")
  expect example.outcome() == `car "hatchback": the manual doesn't allow car.value = 2500`

  example = example.edit_household("50000\}\}", `50000}, "TOW": {}}`)
  expect example.outcome() == `car "hatchback": the manual has no coverage "TOW"`
}
