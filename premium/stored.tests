// The second example, with a use for each car and a manual that has `stored`.
import premium { Household, Manual, Worksheet, records_household_file, records_manual_file }
import ./helpers { assignment_lines }

const stored = `"stored": {"car.use": "stored"}`
const down = `"direction": "highest_to_highest"`

const roadster = `{"id": "roadster", "facts": {"value": 80000, "use": "stored"}, `
  + `"coverages": {"COMP": {"deductible": 500}}}`

const usual_cars: [Str; 3] = ["pickup", "wagon", "hatchback"]
const all_cars: [Str; 4] = ["pickup", "wagon", "hatchback", "roadster"]

fn owning(car_ids: [Str], members: [u8] = records_household_file) -> Household {
  family = Household.from_json(members.replace(`"value"`, `"use": "pleasure", "value"`))
  garage = Household.from_json(`{"drivers": [{"id": "Al"}], "cars": [` + roadster + "]}")
  cars = family.cars + garage.cars
  Household { ..family, cars: cars.filter(car => car_ids.has(car.id)) }
}

// `rules` are members of the assignment, and take the place of its direction.
fn quoted(household: Household, rules: Str) -> Worksheet {
  premium.quote(Manual.from_json(records_manual_file.replace(down, rules)), household)
}

test "if no car is stored, the worksheet is as it was" {
  sheet = quoted(owning(usual_cars), "{down}, {each(stored, `"stored": null`)}")
  expect sheet.assignment.is_stored == [false, false, false] and sheet.premium == 1954.64
  expect premium.worksheet_text(sheet).bytes == premium.records_worksheet_file
}

test "a stored car is marked, and is still ranked, counted and charged" {
  sheet = quoted(owning(["hatchback", "roadster"]), "{down}, {stored}")
  expect sheet.assignment.is_stored == [false, true] and sheet.assignment.cars.order == [0, 1]
  expect assignment_lines(sheet).map(line => line.contains("stored")) == [false, true]

  // That's 74 x 2.30, less 15% for having two cars.
  expect sheet.cars[1].coverages[0].amount == 145.00
  expect sheet.fees.any(fee => fee.name == "Theft prevention fund (roadster)")
}

test "the condition sees the facts that a fee per car sees" {
  seen = `{"household.territory": "01", "car_count": 4, "driver_count": 2, "car.value": 3500}`
  expect quoted(owning(all_cars), down + `, "stored": ` + seen).assignment.is_stored
    == [true, false, false, false]

  fact = each("driver.age", "spare_car", "car_points", "choice.deductible")
  expect quoted(owning(all_cars), "{down}, \"stored\": \{\"{fact}\": 1\}") fails refusal
    and "{refusal}" == `deciding whether car "pickup" is stored: ` + "{fact} isn't given"
}
