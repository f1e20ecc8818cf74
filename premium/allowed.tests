// The example, under a manual that says which values its facts may have.
import ./helpers { first_example }

fn with_wagon_use(use: Str) -> Text {
  surcharge = `{"name": "Business use", "when": {"car.use": "business"}, "times": 1.2}, `
  first_example.with_allowed(`{"car.use": ["pleasure", "business"]}`)
    .edit_manual(`{"name": "Dollars"`, surcharge + `{"name": "Dollars"`)
    .edit_household("3500", `3500, "use": "pleasure"`)
    .edit_household("8000", `8000, "use": "pleasure"`)
    .edit_household("21000", "21000, \"use\": \"{use}\"")
    .outcome()
}

test "a mistyped value stops the quote, and doesn't escape a surcharge" {
  expect with_wagon_use("business") == "2218.64"
  expect with_wagon_use("Business") == `car "wagon": the manual doesn't allow car.use = "Business"`
}

const limited = first_example.with_allowed(
  `{"driver.age": {"from": 16}, "car.value": {"from": 3000, "to": 50000}, `
    + `"driver.license": ["full", "permit"]}`
)

test "a fact may be left out, and the spare car's needn't fit" {
  expect limited.outcome() == "1954.64"
  expect limited.edit_household(`"age": 17, `, "").outcome()
    == `ranking driver "Theo", step "Age": driver.age isn't given`
}

test "a driver can't pass for a spare car" {
  expect limited.edit_household("17", `"spare"`).outcome()
    == `driver "Theo": the manual doesn't allow driver.age = "spare"`
}

test "a value has to fit even if no step reads it" {
  expect limited.edit_household("47", `47, "license": "ful"`).outcome()
    == `driver "Maria": the manual doesn't allow driver.license = "ful"`
}

test "a value has to fit even if its driver isn't rated" {
  teenager = `"facts": {"age": 18, "points": 0, "good_student": false}}, `
  others = `{"id": "Al", ` + teenager + `{"id": "Bo", ` + teenager
  crowded = limited.edit_household(`{"id": "Theo"`, others + `{"id": "Theo"`)
  expect crowded.edit_household("47", `47, "license": "ful"`).outcome()
    == `driver "Maria": the manual doesn't allow driver.license = "ful"`
}

test "the household's own facts and its choices have to fit too" {
  zoned = first_example.with_allowed(`{"household.zone": [1, 2]}`)
  expect zoned.edit_household(`"01"`, `"01", "zone": "1"`).outcome()
    == `household: the manual doesn't allow household.zone = "1"`

  expect first_example.with_allowed(`{"choice.deductible": [250, 500.00, 1e3]}`).outcome()
    == "1954.64"

  glazed = first_example.with_allowed(`{"choice.glass": true}`)
  expect glazed.edit_household(`500}}`, `500, "glass": false}}`).outcome()
    == `car "wagon", COLL: the manual doesn't allow choice.glass = false`
}

test "a pattern is for its own fact, and not for another owner's of the same name" {
  allowed = `{"car.age": 1, "household.value": 1, "driver.limit": 1, "choice.territory": 1}`
  expect first_example.with_allowed(allowed).outcome() == "1954.64"
}

test "values are checked before anyone is ranked" {
  example = limited.edit_household(`"points": 1`, `"points": 99`).edit_household("8000", "2500")
  expect example.outcome() == `car "hatchback": the manual doesn't allow car.value = 2500`
}

test "a mistyped point refuses the manual, and no line is drawn past it" {
  expect limited.edit_manual("[10000,", `["10,000",`).outcome()
    == `in the manual: table "car values": the manual doesn't allow car.value = "10,000"`
}

test "an incident's facts have to fit, however old it is" {
  incidents = `"incidents": [{"date": "1999-04-04", "facts": {"kind": "racing"}}], `
  example = first_example.with_allowed(`{"incident.kind": ["speeding", "dui"]}`)
    .edit_household(`"facts": {"age": 47, "points": 1,`, incidents + `"facts": {"age": 47,`)
    .edit_household(`"drivers"`, `"effective_date": "2027-03-01", "drivers"`)
  expect example.outcome()
    == `driver "Maria", incident on 1999-04-04: the manual doesn't allow incident.kind = "racing"`
}
