import ./helpers { household_with, num, second_example }

const ann = `{"id": "ann"}`
const van = `{"id": "van", "coverages": {"BI": {}}}`

fn refusal(drivers: Str, cars: Str) -> Text {
  _ = Household.from_json(`{"drivers": [` + drivers + `], "cars": [` + cars + "]}") catch e {
    return e.public_message()
  }

  "accepted"
}

test "a fact keeps its kind and its digits" {
  household = Household.from_json(
    `{"facts": {"zip": "01002", "years": 2.50, "owner": true}, "drivers": [`
      + ann
      + `], "cars": [`
      + van
      + "]}"
  )
  expect household.facts.values() == [Value.text("01002"), :number(num("2.50")), :flag(true)]
}

test refusal {
  ann, van                                     => "accepted"
  `{"id": "ann", "principal_car": "van"}`, van => "accepted"
  "", van                                      => "needs at least one driver"
  ann, ""                                      => "needs at least one car"
  "{ann}, {ann}", van                          => "has two drivers with the same id"
  ann, "{van}, {van}"                          => "has two cars with the same id"
  `{"id": "ann", "principal_car": "vam"}`, van => "has a principal_car that isn't one of its cars"
  `{"id": "ann", "age": 17}`, van              => `"drivers[0].age": line 1: the name at column 28 isn't allowed here`
  ann, `{"id": "van", "coverages": {}}`        => `"cars[0]": needs at least one coverage`
  ann, `{"id": "van", "coverages": {"BI": {}, "BI": {}}}` => `"cars[0].coverages.BI": appears twice`
}

test "every driver's principal car is checked" {
  expect refusal(ann + `, {"id": "bo", "principal_car": "vam"}`, van)
    == "has a principal_car that isn't one of its cars"
}

test "a fact is one plain value, and is written as it was read" {
  written = each(`"a\"b"`, `"12"`, "12.0", "false")
  expect json.try_decode<Value>(written).map(value => json.encode(value)) == written
  expect json.try_decode<Value>(each("null", "[1]", `{"to": 1}`)) is none
}

// Returns why a household is refused, if its second driver has these members.
fn dated_refusal(members: Str, effective_date: Str = `"2027-03-01"`) -> Text {
  drivers = "[{ann}, \{\"id\": \"bo\", {members}\}]"
  source = "\{\"effective_date\": {effective_date}, \"drivers\": {drivers}, \"cars\": [{van}]\}"
  _ = Household.from_json(source) catch e { return e.public_message() }
  "accepted"
}

fn second_incident_on(date: Str) -> Text {
  `"incidents": [{"date": "2020-01-01"}, {"date": ` + date + "}]"
}

test "a date is a real day, written YYYY-MM-DD" {
  date = each(
    `"2026-02-29"`,
    `"2026-2-9"`,
    `"20260209"`,
    `"+026-02-09"`,
    `"2026-02-09T00:00:00Z"`,
    `""`,
    "20000",
  )
  expect dated_refusal(`"born": ` + date).starts_with(`"drivers[1].born": `)
  expect dated_refusal(second_incident_on(date)).starts_with(`"drivers[1].incidents[1].date": `)
  expect dated_refusal(`"incidents": []`, date).starts_with(`"effective_date": `)
}

test "a date may be the effective date, but no later" {
  expect dated_refusal(`"born": "2027-03-01", "incidents": [{"date": "2027-03-01"}]`) == "accepted"
  expect dated_refusal(second_incident_on(`"2027-03-01"`)) == "accepted"
  expect dated_refusal(`"born": "2027-03-02"`) == `"drivers[1].born": is after the effective_date`
  expect dated_refusal(second_incident_on(`"2027-03-02"`))
    == `"drivers[1].incidents[1].date": is after the effective_date`
}

test "an incident may be on the day that its driver was born, but no earlier" {
  born = `"born": "2000-01-01", `
  expect dated_refusal(born + second_incident_on(`"2000-01-01"`)) == "accepted"
  expect dated_refusal(born + second_incident_on(each(`"1999-12-31"`, `"1025-08-10"`)))
    == `"drivers[1].incidents[1].date": is before its driver was born`
  expect dated_refusal(second_incident_on(`"1025-08-10"`)) == "accepted"
}

test "a birth date that's too late is blamed, and not the incidents before it" {
  expect dated_refusal(`"born": "2079-06-15", ` + second_incident_on(`"2025-08-10"`))
    == `"drivers[1].born": is after the effective_date`
}

test "a late birth date is named first, even if an earlier driver has an incident before birth" {
  early = second_example.edit_household("2025-08-10", "1970-01-01")
  expect early.edit_household("2009-11-02", "2028-11-02").outcome()
    == `in the household: "drivers[1].born": is after the effective_date`
  expect early.outcome()
    == `in the household: "drivers[0].incidents[0].date": is before its driver was born`
}

test "a date needs an effective date, and a clean record doesn't" {
  slip = "is given without an effective_date"
  expect dated_refusal(`"born": "2000-01-01"`, "null") == `"drivers[1].born": ` + slip
  expect dated_refusal(second_incident_on(`"2021-01-01"`), "null")
    == `"drivers[1].incidents[0].date": ` + slip
  expect dated_refusal(`"incidents": []`, "null") == "accepted"
}

test "a misspelled effective_date is named, and isn't taken for a missing one" {
  expect dated_refusal(`"born": "2000-01-01"`, `null, "efective_date": "2027-03-01"`)
    .starts_with(`"efective_date": `)
}

test "a driver can't give both a fact and what it's worked out from" {
  expect dated_refusal(`"born": "2000-01-01", "facts": {"age": 27}`)
    == `"drivers[1]": gives both born and the fact age`
  expect dated_refusal(`"incidents": [], "facts": {"points": 0}`)
    == `"drivers[1]": gives both incidents and the fact points`
  expect dated_refusal(`"born": "2000-01-01", "facts": {"points": 0}`) == "accepted"
  expect dated_refusal(`"incidents": [], "facts": {"age": 27}`) == "accepted"
}

type DayOffset = Int where 0 <= it <= 1500

// A month is complete on the original day, or on the first of the next if the month lacks that day.
test "months are counted as they are by walking through a calendar" (offset: DayOffset) {
  start = Date { year: 2023, month: 12, day: 28 }.plus_days(offset + each(0..5))
    else panic("that's a date")
  plain = household_with("\{\}")
  var months = 0, yesterday = start
  for _ in 0..500 {
    today = yesterday.plus_days(1) else panic("that's a date")
    if today.day == start.day or (today.day == 1 and yesterday.day < start.day) { months += 1 }
    expect Household { ..plain, effective_date: today }.months_since(start) == months
    yesterday = today
  }
}
