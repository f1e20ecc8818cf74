// Helpers that the library's tests share.
import json { Json }
import premium {
  Car, Driver, Facts, Household, Manual, Mistake, Number, Refusal, Worksheet, edited,
  household_file, manual_file, records_household_file, records_manual_file,
}

pub fn num(text: Str) -> Number { Number.read(text) else panic("a test's number is mistyped") }

pub fn parsed<T: Json + Owned>(text: Str) -> T {
  json.decode_strict<T>(text) catch e { panic("a test's JSON is mistyped: {e}") }
}

// A household of one driver and one car, with these facts of its own.
pub fn household_with(facts: Str) -> Household {
  plain = parsed<Household>(
    `{"drivers": [{"id": "ann"}], "cars": [{"id": "van", "coverages": {"BI": {}}}]}`
  )
  Household { ..plain, facts: parsed<Facts>(facts) }
}

// The two files of a quote. A test starts from one of the two in examples/, which both cost
// 1954.64, and each change returns a new pair.
pub data Example { manual: Text, household: Text }

pub const first_example = Example {
  manual: manual_file.utf8_lossy(),
  household: household_file.utf8_lossy(),
}

// This one has driving records.
pub const second_example = Example {
  manual: records_manual_file.utf8_lossy(),
  household: records_household_file.utf8_lossy(),
}

pub fn Example.edit_manual(self, text: Str, changed: Str) -> Example {
  Example { ..self, manual: edited(@manual, text, changed) }
}

pub fn Example.edit_household(self, text: Str, changed: Str) -> Example {
  Example { ..self, household: edited(@household, text, changed) }
}

pub fn Example.with_allowed(self, allowed: Str) -> Example {
  @edit_manual(`"tables"`, `"allowed": ` + allowed + `, "tables"`)
}

// Adds members to the manual's assignment.
pub fn Example.with_rules(self, members: Str) -> Example {
  @edit_manual(`"direction"`, members + `, "direction"`)
}

// Adds a third driver to the second example. He has 2 points, and ranks between the others.
pub fn Example.with_sam(self) -> Example {
  sam = `{"id": "Sam", "born": "1981-01-20", "facts": {"good_student": false}, `
    + `"incidents": [{"date": "2026-10-03", "facts": {"kind": "accident"}}]}`
  @edit_household("[]}", "[]}, " + sam)
}

pub fn Example.family(self) -> Household { parsed<Household>(@household) }

pub fn maria() -> Driver { first_example.family().drivers[0] }
pub fn theo() -> Driver { first_example.family().drivers[1] }

// These three write the household out again with other spacing, so edit its text before them.
pub fn Example.with_drivers(self, take drivers: List<Driver>) -> Example {
  Example { ..self, household: json.encode(Household { ..@family(), drivers }) }
}

pub fn Example.with_cars(self, take cars: List<Car>) -> Example {
  Example { ..self, household: json.encode(Household { ..@family(), cars }) }
}

pub fn Example.keeping(self, car_ids: [Str]) -> Example {
  cars = @family().cars.filter(car => car_ids.has(car.id))
  if cars.size != car_ids.size { panic("a test's car is mistyped") }
  @with_cars(cars)
}

pub fn Example.quoted(self) -> Worksheet fails Refusal {
  rules = Manual.from_json(@manual) catch e { panic("a test's manual is refused: {e}") }
  members = Household.from_json(@household) catch e { panic("a test's household is refused: {e}") }
  premium.quote(rules, members)
}

// Returns the premium, or else what the command would say. It exits with 2 for what's "in the
// manual" or "in the household", and with 1 for a quote that stops.
pub fn Example.outcome(self) -> Text {
  rules = Manual.from_json(@manual) catch e {
    return match e {
      json.Error(error) => "in the manual: {error.public_message()}"
      Mistake(found) => "in the manual: {found.message}"
    }
  }

  members = Household.from_json(@household) catch e {
    return "in the household: {e.public_message()}"
  }

  sheet = premium.quote(rules, members) catch refusal { return "{refusal}" }
  "{sheet.premium}"
}

// Returns the printed lines under a heading, without the padding between their columns.
pub fn section(sheet: Worksheet, title: Str) -> List<Text> {
  text = premium.worksheet_text(sheet)
  (_, some(rest)) = text.cut_text("\n{title}\n") else panic("the worksheet has that section")
  rest.cut_text("\n\n").0.lines().map(line => line.words().list().join(" "))
}
