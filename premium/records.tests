// The example, with dates in place of the drivers' ages.
import premium { Manual, Worksheet, household_file, manual_file }
import ./helpers { num }

fn with_theo_born(born: Str, effective_date: Str) -> Household {
  Household.from_json(
    household_file
      .replace(`"facts": {"age": 17, `, "\"born\": \"{born}\", \"facts\": \{")
      .replace(`"drivers"`, "\"effective_date\": \"{effective_date}\", \"drivers\"")
  )
}

test "a driver who was born on February 29 has a birthday on March 1" {
  (effective_date, age, price) =
    each(("2029-02-28", "20", "1567.88"), ("2029-03-01", "21", "1030.88"))
  family = with_theo_born("2008-02-29", effective_date)
  alone = Household { ..family, drivers: [family.drivers[1]], cars: [family.cars[1]] }
  sheet = premium.quote(Manual.from_json(manual_file), alone)
  expect sheet.records[0].age == num(age) and "{sheet.premium}" == price
}

test "the worksheet gains each birth date with its age, and is otherwise as if that were given" {
  sheet = premium.quote(Manual.from_json(manual_file), with_theo_born("2009-11-02", "2027-03-01"))
  section = "Driving records\n  Effective date  2027-03-01\n  Theo\n    born          2009-11-02    age 17\n\n"
  expect premium.worksheet_text(sheet)
    == premium.worksheet_file.utf8_lossy().replace("Drivers, ", section + "Drivers, ")
}

test "an age from a birth date has to be allowed" {
  rules = manual_file.replace(`"tables"`, `"allowed": {"driver.age": {"from": 16}}, "tables"`)
  expect premium.quote(Manual.from_json(rules), with_theo_born("2011-03-01", "2027-03-01")).premium
    == 1954.64
  expect premium.quote(
    Manual.from_json(rules),
    with_theo_born("2011-03-02", "2027-03-01"),
  ) fails refusal and "{refusal}" == `driver "Theo": the manual doesn't allow driver.age = 15`
}

test "an effective date alone doesn't change the worksheet" {
  members = household_file.replace(`"drivers"`, `"effective_date": "2027-03-01", "drivers"`)
  sheet = premium.quote(Manual.from_json(manual_file), Household.from_json(members))
  expect premium.worksheet_text(sheet).bytes == premium.worksheet_file
}

test "an incident on the day that its driver was born is rated, as too old" {
  members = premium.records_household_file.replace("2025-08-10", "1979-06-15")
  sheet = premium.quote(Manual.from_json(premium.records_manual_file), Household.from_json(members))
  expect sheet.records[0].incidents[0].outcome is :too_old and sheet.premium == 1901.64
}
