// The example, under a manual that says which values its facts may have.
import premium { Household, Manual, household_file, manual_file }

// Returns the premium, or else why the manual was refused or the quote stopped.
fn outcome(allowed: Str, rules: [u8] = manual_file, members: [u8] = household_file) -> Text {
  source = rules.replace(`"tables"`, `"allowed": ` + allowed + `, "tables"`)
  sheet = premium.quote(Manual.from_json(source), Household.from_json(members)) catch e {
    return "{e}"
  }

  "{sheet.premium}"
}

fn with_wagon_use(use: Str) -> Text {
  surcharge = `{"name": "Business use", "when": {"car.use": "business"}, "times": 1.2}, `
  rules = manual_file.replace(`{"name": "Dollars"`, surcharge + `{"name": "Dollars"`)
  members = household_file
    .replace("3500", `3500, "use": "pleasure"`)
    .replace("8000", `8000, "use": "pleasure"`)
    .replace("21000", "21000, \"use\": \"{use}\"")
  outcome(`{"car.use": ["pleasure", "business"]}`, rules, members)
}

test "a mistyped value stops the quote, and doesn't escape a surcharge" {
  expect with_wagon_use("business") == "2218.64"
  expect with_wagon_use("Business") == `car "wagon": the manual doesn't allow car.use = "Business"`
}

const limits = `{"driver.age": {"from": 16}, "car.value": {"from": 3000, "to": 50000}, `
  + `"driver.license": ["full", "permit"]}`

test "a fact may be left out, and the spare car's needn't fit" {
  expect outcome(limits) == "1954.64"
  expect outcome(limits, members: household_file.replace(`"age": 17, `, ""))
    == `ranking driver "Theo", step "Age": driver.age isn't given`
}

test "a driver can't pass for a spare car" {
  expect outcome(limits, members: household_file.replace("17", `"spare"`))
    == `driver "Theo": the manual doesn't allow driver.age = "spare"`
}

test "a value has to fit even if no step reads it" {
  expect outcome(limits, members: household_file.replace("47", `47, "license": "ful"`))
    == `driver "Maria": the manual doesn't allow driver.license = "ful"`
}

test "a value has to fit even if its driver isn't rated" {
  teenager = `"facts": {"age": 18, "points": 0, "good_student": false}}, `
  others = `{"id": "Al", ` + teenager + `{"id": "Bo", ` + teenager
  members = household_file.replace(`{"id": "Theo"`, others + `{"id": "Theo"`)
  expect outcome(limits, members: members.replace("47", `47, "license": "ful"`))
    == `driver "Maria": the manual doesn't allow driver.license = "ful"`
}

test "the household's own facts and its choices have to fit too" {
  expect outcome(
    `{"household.zone": [1, 2]}`,
    members: household_file.replace(`"01"`, `"01", "zone": "1"`),
  ) == `household: the manual doesn't allow household.zone = "1"`
  expect outcome(`{"choice.deductible": [250, 500.00, 1e3]}`) == "1954.64"
  expect outcome(
    `{"choice.glass": true}`,
    members: household_file.replace(`500}}`, `500, "glass": false}}`),
  ) == `car "wagon", COLL: the manual doesn't allow choice.glass = false`
}

test "a pattern is for its own fact, and not for another owner's of the same name" {
  expect outcome(`{"car.age": 1, "household.value": 1, "driver.limit": 1, "choice.territory": 1}`)
    == "1954.64"
}

test "values are checked before anyone is ranked" {
  members = household_file.replace(`"points": 1`, `"points": 99`).replace("8000", "2500")
  expect outcome(limits, members: members)
    == `car "hatchback": the manual doesn't allow car.value = 2500`
}

test "a mistyped point refuses the manual, and no line is drawn past it" {
  expect outcome(limits, manual_file.replace("[10000,", `["10,000",`))
    == `table "car values": the manual doesn't allow car.value = "10,000"`
}

test "an incident's facts have to fit, however old it is" {
  incidents = `"incidents": [{"date": "1999-04-04", "facts": {"kind": "racing"}}], `
  members = household_file
    .replace(`"facts": {"age": 47, "points": 1,`, incidents + `"facts": {"age": 47,`)
    .replace(`"drivers"`, `"effective_date": "2027-03-01", "drivers"`)
  expect outcome(`{"incident.kind": ["speeding", "dui"]}`, members: members)
    == `driver "Maria", incident on 1999-04-04: the manual doesn't allow incident.kind = "racing"`
}
