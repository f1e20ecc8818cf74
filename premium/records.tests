// The example, with dates in place of the drivers' ages.
import premium { edited, worksheet_file }
import ./helpers { Example, first_example, num, second_example }

fn with_theo_born(born: Str, effective_date: Str) -> Example {
  first_example
    .edit_household(`"facts": {"age": 17, `, "\"born\": \"{born}\", \"facts\": \{")
    .edit_household(`"drivers"`, "\"effective_date\": \"{effective_date}\", \"drivers\"")
}

test "a driver who was born on February 29 has a birthday on March 1" {
  (effective_date, age, price) =
    each(("2029-02-28", "20", "1567.88"), ("2029-03-01", "21", "1030.88"))
  example = with_theo_born("2008-02-29", effective_date)
  sheet = example.with_drivers([example.family().drivers[1]]).keeping(["wagon"]).quoted()
  expect sheet.records[0].age == num(age) and "{sheet.premium}" == price
}

test "the worksheet gains each birth date with its age, and is otherwise as if that were given" {
  sheet = with_theo_born("2009-11-02", "2027-03-01").quoted()
  section = "Driving records\n  Effective date  2027-03-01\n  Theo\n    born          2009-11-02    age 17\n\n"
  expect premium.worksheet_text(sheet) == edited(worksheet_file, "Drivers, ", section + "Drivers, ")
}

test "an age from a birth date has to be allowed" {
  allowed = `{"driver.age": {"from": 16}}`
  expect with_theo_born("2011-03-01", "2027-03-01").with_allowed(allowed).outcome() == "1954.64"
  expect with_theo_born("2011-03-02", "2027-03-01").with_allowed(allowed).outcome()
    == `driver "Theo": the manual doesn't allow driver.age = 15`
}

test "an effective date alone doesn't change the worksheet" {
  dated = first_example.edit_household(`"drivers"`, `"effective_date": "2027-03-01", "drivers"`)
  expect premium.worksheet_text(dated.quoted()).bytes == worksheet_file
}

test "an incident on the day that its driver was born is rated, as too old" {
  sheet = second_example.edit_household("2025-08-10", "1979-06-15").quoted()
  expect sheet.records[0].incidents[0].outcome is :too_old and sheet.premium == 1901.64
}
