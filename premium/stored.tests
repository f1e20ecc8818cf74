// The second example, with a use for each car and a manual that has `stored`.
import premium { Household, Manual, Worksheet, records_household_file, records_manual_file }
import ./helpers { assignment_lines }

const stored = `"stored": {"car.use": "stored"}`
const down = `"direction": "highest_to_highest"`
const up = `"direction": "highest_to_lowest"`
const principals = `"principals_first": {}`

const roadster = `{"id": "roadster", "facts": {"value": 80000, "use": "stored"}, `
  + `"coverages": {"COMP": {"deductible": 500}}}`

const usual_cars: [Str; 3] = ["pickup", "wagon", "hatchback"]
const all_cars: [Str; 4] = ["pickup", "wagon", "hatchback", "roadster"]

fn owning(car_ids: [Str], members: [u8] = records_household_file) -> Household {
  with_uses = members.replace(`"value"`, `"use": "pleasure", "value"`)
  family = Household.from_json(concat([with_uses.cut_last(']').0, ", {roadster}]\}"]))
  Household { ..family, cars: family.cars.filter(car => car_ids.has(car.id)) }
}

// `rules` are members of the assignment, and take the place of its direction.
fn quoted(household: Household, rules: Str) -> Worksheet {
  premium.quote(Manual.from_json(records_manual_file.replace(down, rules)), household)
}

test "if no car is stored, the worksheet is as it was" {
  sheet = quoted(owning(usual_cars), "{down}, {each(stored, `"stored": null`)}")
  expect sheet.assignment.is_stored == [false, false, false] and sheet.premium == 1954.64
  expect premium.worksheet_text(sheet).bytes == premium.records_worksheet_file
}

test "a stored car is marked, and is still ranked, counted and charged" {
  sheet = quoted(owning(["hatchback", "roadster"]), "{down}, {stored}")
  expect sheet.assignment.is_stored == [false, true] and sheet.assignment.cars.order == [0, 1]
  expect assignment_lines(sheet).map(line => line.contains("stored")) == [false, true]

  // That's 74 x 2.30, less 15% for having two cars.
  expect sheet.cars[1].coverages[0].amount == 145.00
  expect sheet.fees.any(fee => fee.name == "Theft prevention fund (roadster)")
}

test "the condition sees the facts that a fee per car sees" {
  seen = `{"household.territory": "01", "car_count": 4, "driver_count": 2, "car.value": 3500}`
  expect quoted(owning(all_cars), down + `, "stored": ` + seen).assignment.is_stored
    == [true, false, false, false]

  fact = each("driver.age", "spare_car", "car_points", "choice.deductible")
  pattern = if fact == "spare_car" { "true" } else { "1" }
  expect quoted(owning(all_cars), "{down}, \"stored\": \{\"{fact}\": {pattern}\}") fails refusal
    and "{refusal}" == `deciding whether car "pickup" is stored: ` + "{fact} isn't given"
}

test "a stored car doesn't take the only driver, though it's first in the manual's direction" {
  family = owning(["hatchback", "roadster"])
  theo = Household { ..family, drivers: [family.drivers[1]] }
  sheet = quoted(theo, "{up}, {stored}")
  expect sheet.cars[1].coverages[0].amount == 145.00 and sheet.premium == 945.76
  expect assignment_lines(sheet) == [
    "hatchback Theo by rank car_points = 0 (Theo 0)",
    "roadster (spare car) stored car_points = 0",
  ]

  without = quoted(theo, up)
  expect without.cars[1].driver == "Theo" and without.premium == 449.76
}

test "a stored car in the middle of the ranking is passed over" {
  family =
    owning(["pickup", "hatchback", "roadster"], records_household_file.replace(`"01"`, `"02"`))
  sheet = quoted(family, "{down}, {stored}")
  expect sheet.premium == 888.64 and quoted(family, down).premium == 841.64
  expect assignment_lines(sheet) == [
    "hatchback Theo by rank car_points = 0 (Theo 0)",
    "roadster (spare car) stored car_points = 0",
    "pickup Maria by rank car_points = 1 (Maria 1)",
  ]
}

fn with_principal_cars() -> List<u8> {
  records_household_file
    .replace(`"Theo"`, `"Theo", "principal_car": "roadster"`)
    .replace(`"Maria"`, `"Maria", "principal_car": "wagon"`)
}

test "a driver whose principal car is stored is paired by rank" {
  family = owning(all_cars, with_principal_cars())
  sheet = quoted(family, "{down}, {principals}, {stored}")
  expect sheet.premium == 1844.52 and quoted(family, "{down}, {principals}").premium == 1348.52
  expect assignment_lines(sheet) == [
    "wagon Maria principal driver car_points = 1 (Maria 1)",
    "hatchback Theo by rank car_points = 0 (Theo 0)",
    "pickup (spare car) car_points = 0",
    "roadster (spare car) stored car_points = 0",
  ]
}

test "principals_first is still read for a driver whose principal car is stored" {
  members = records_household_file.replace(`"Theo"`, `"Theo", "principal_car": "roadster"`)
  rules = `"principals_first": {"driver.new": true}, ` + "{down}, {stored}"
  expect quoted(owning(all_cars, members), rules) fails refusal
    and "{refusal}" == `assigning driver "Theo": driver.new isn't given`
}

fn with_sam(members: [u8] = records_household_file) -> List<u8> {
  sam = `{"id": "Sam", "born": "1981-01-20", "facts": {"good_student": false}, `
    + `"incidents": [{"date": "2026-10-03", "facts": {"kind": "accident"}}]}`
  members.replace("[]}", "[]}, " + sam)
}

test "a stored car gets a driver who remains, and a car in use gets their points" {
  family = owning(["wagon", "roadster"], with_principal_cars())
  expect assignment_lines(quoted(family, "{each(down, up)}, {principals}, {stored}")) == [
    "wagon Theo by rank car_points = 1 (Theo 0 + Maria 1)",
    "roadster Maria by rank, stored car_points = 0",
  ]
}

test "a stored car that ranks highest doesn't carry the points of a driver who isn't rated" {
  family = owning(["pickup", "roadster"], with_sam().replace(`"01"`, `"02"`))
  sheet = quoted(family, "{each(down, up)}, {stored}")
  expect assignment_lines(sheet) == [
    "roadster Sam by rank, stored car_points = 0",
    "pickup Theo by rank car_points = 3 (Theo 0 + Sam 2 + Maria 1)",
    "(no car) Maria not rated",
  ]

  // The pickup's BI is 131 x 1.22 x 2.45 x 1.80 x 0.90 x 0.85.
  expect sheet.cars[0].coverages[0].amount == 539.00
}

test "if every car is stored, no point is dropped" {
  family = owning(["wagon", "roadster"], with_sam())
  sheet = quoted(family, up + `, "stored": {}`)
  expect sheet.premium == quoted(family, up).premium
  expect assignment_lines(sheet) == [
    "wagon Sam by rank, stored car_points = 3 (Sam 2 + Maria 1)",
    "roadster Theo by rank, stored car_points = 0 (Theo 0)",
    "(no car) Maria not rated",
  ]
}
