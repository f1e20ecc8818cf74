// The second example, with a use for each car and a manual that has `stored`.
import premium { records_worksheet_file }
import ./helpers { Example, second_example, section }

const stored = `"stored": {"car.use": "stored"}`
const principals = `"principals_first": {}`
const down = "highest_to_highest"
const up = "highest_to_lowest"

const roadster = `{"id": "roadster", "facts": {"value": 80000, "use": "stored"}, `
  + `"coverages": {"COMP": {"deductible": 500}}}`

// The three cars are for pleasure, and the roadster comes after them.
const garage = second_example
  .edit_household(`"value"`, `"use": "pleasure", "value"`)
  .edit_household("\n  ]\n\}", ", {roadster}]\}")

const with_principal_cars = garage
  .edit_household(`"Theo"`, `"Theo", "principal_car": "roadster"`)
  .edit_household(`"Maria"`, `"Maria", "principal_car": "wagon"`)

fn Example.with_direction(self, direction: Str) -> Example { @edit_manual(down, direction) }

test "if no car is stored, the worksheet is as it was" {
  family = garage.keeping(["pickup", "wagon", "hatchback"])
  sheet = family.with_rules(each(stored, `"stored": null`)).quoted()
  expect sheet.assignment.is_stored == [false, false, false] and sheet.premium == 1954.64
  expect premium.worksheet_text(sheet).bytes == records_worksheet_file
}

test "a stored car is marked, and is still ranked, counted and charged" {
  sheet = garage.keeping(["hatchback", "roadster"]).with_rules(stored).quoted()
  expect sheet.assignment.is_stored == [false, true] and sheet.assignment.cars.order == [0, 1]
  expect section(sheet, "Assignment").map(line => line.contains("stored")) == [false, true]

  // That's 74 x 2.30, less 15% for having two cars.
  expect sheet.cars[1].coverages[0].amount == 145.00
  expect sheet.fees.any(fee => fee.name == "Theft prevention fund (roadster)")
}

test "the condition sees the facts that a fee per car sees" {
  seen = `{"household.territory": "01", "car_count": 4, "driver_count": 2, "car.value": 3500}`
  expect garage.with_rules(`"stored": ` + seen).quoted().assignment.is_stored
    == [true, false, false, false]

  fact = each("driver.age", "spare_car", "car_points", "choice.deductible")
  pattern = if fact == "spare_car" { "true" } else { "1" }
  expect garage.with_rules("\"stored\": \{\"{fact}\": {pattern}\}").outcome()
    == `deciding whether car "pickup" is stored: ` + "{fact} isn't given"
}

test "a fact that stored lacks stops the quote, and is named with its car" {
  in_use = `, "use": "pleasure"`
  family =
    second_example.edit_household("3500", "3500{in_use}").edit_household("8000", "8000{in_use}")
  expect family.with_rules(stored).outcome()
    == `deciding whether car "wagon" is stored: car.use isn't given`
}

test "a slip in stored refuses the manual" {
  expect second_example.with_rules(`"stored": {"car.use": []}`).outcome()
    == "in the manual: stored: the list of values for car.use is empty"

  limited = second_example.with_allowed(`{"car.use": ["pleasure", "stored"]}`)
  expect limited.with_rules(`"stored": {"car.use": "Stored"}`).outcome()
    == `in the manual: stored: the manual doesn't allow car.use = "Stored"`
}

test "a stored car doesn't take the only driver, though it's first in the manual's direction" {
  theo = garage.family().drivers[1]
  alone = garage.keeping(["hatchback", "roadster"]).with_drivers([theo]).with_direction(up)
  sheet = alone.with_rules(stored).quoted()
  expect sheet.cars[1].coverages[0].amount == 145.00 and sheet.premium == 945.76
  expect section(sheet, "Assignment") == [
    "hatchback Theo by rank car_points = 0 (Theo 0)",
    "roadster (spare car) stored car_points = 0",
  ]

  without = alone.quoted()
  expect without.cars[1].driver == "Theo" and without.premium == 449.76
}

test "a stored car in the middle of the ranking is passed over" {
  family = garage.edit_household(`"01"`, `"02"`).keeping(["pickup", "hatchback", "roadster"])
  sheet = family.with_rules(stored).quoted()
  expect sheet.premium == 888.64 and family.quoted().premium == 841.64
  expect section(sheet, "Assignment") == [
    "hatchback Theo by rank car_points = 0 (Theo 0)",
    "roadster (spare car) stored car_points = 0",
    "pickup Maria by rank car_points = 1 (Maria 1)",
  ]
}

test "a driver whose principal car is stored is paired by rank" {
  family = with_principal_cars.with_rules(principals)
  sheet = family.with_rules(stored).quoted()
  expect sheet.premium == 1844.52 and family.quoted().premium == 1348.52
  expect section(sheet, "Assignment") == [
    "wagon Maria principal driver car_points = 1 (Maria 1)",
    "hatchback Theo by rank car_points = 0 (Theo 0)",
    "pickup (spare car) car_points = 0",
    "roadster (spare car) stored car_points = 0",
  ]
}

test "a caller finds the cars in use riskiest first, even if they're paired the other way" {
  sheet = with_principal_cars.with_direction(up).with_rules("{principals}, {stored}").quoted()
  expect sheet.cars.map(car => car.driver else "spare") == ["Theo", "Maria", "spare", "spare"]
  expect sheet.premium == 1657.52
  expect sheet.assignment.in_use == [1, 2, 0]
  expect sheet.assignment.is_stored == [false, false, false, true]
  expect sheet.assignment.principal_cars == [1, none]
}

test "principals_first is still read for a driver whose principal car is stored" {
  family = garage.edit_household(`"Theo"`, `"Theo", "principal_car": "roadster"`)
  expect family.with_rules(`"principals_first": {"driver.new": true}, ` + stored).outcome()
    == `assigning driver "Theo": driver.new isn't given`
}

test "a stored car gets a driver who remains, and a car in use gets their points" {
  family = with_principal_cars.keeping(["wagon", "roadster"]).with_direction(each(down, up))
  expect section(family.with_rules("{principals}, {stored}").quoted(), "Assignment") == [
    "wagon Theo by rank car_points = 1 (Theo 0 + Maria 1)",
    "roadster Maria by rank, stored car_points = 0",
  ]
}

test "a stored car that ranks highest doesn't carry the points of a driver who isn't rated" {
  family = garage.with_sam().edit_household(`"01"`, `"02"`).keeping(["pickup", "roadster"])
  sheet = family.with_direction(each(down, up)).with_rules(stored).quoted()
  expect section(sheet, "Assignment") == [
    "roadster Sam by rank, stored car_points = 0",
    "pickup Theo by rank car_points = 3 (Theo 0 + Sam 2 + Maria 1)",
    "(no car) Maria not rated",
  ]

  // The pickup's BI is 131 x 1.22 x 2.45 x 1.80 x 0.90 x 0.85.
  expect sheet.cars[0].coverages[0].amount == 539.00
}

test "if every car is stored, no point is dropped" {
  family = garage.with_sam().keeping(["wagon", "roadster"]).with_direction(up)
  sheet = family.with_rules(`"stored": {}`).quoted()
  expect sheet.premium == family.quoted().premium
  expect section(sheet, "Assignment") == [
    "wagon Sam by rank, stored car_points = 3 (Sam 2 + Maria 1)",
    "roadster Theo by rank, stored car_points = 0 (Theo 0)",
    "(no car) Maria not rated",
  ]
}
