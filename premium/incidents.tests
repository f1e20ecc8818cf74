// The second example, with other incidents for Maria.
import premium
import ./helpers { Example, first_example, num, second_example }

// Each incident is a kind and a date, as in "dui 2024-03-01".
fn with_incidents(incidents: [Str]) -> Example {
  written = incidents.map(incident => {
    (kind, some(date)) = incident.cut(' ') else panic("a test's incident is mistyped")
    "\{\"date\": \"{date}\", \"facts\": \{\"kind\": \"{kind}\"\}\}"
  })

  second_example.edit_household(
    `{"date": "2025-08-10", "facts": {"kind": "speeding"}}`,
    written.join(", "),
  )
}

fn alone(incident: Str) -> Text {
  sheet = with_incidents([incident]).quoted()
  [only] = sheet.records[0].incidents else panic("Maria has one incident")
  points = sheet.records[0].points else panic("the manual has a record")
  "{only.months_ago} months, {only.outcome.name}, {points}, {sheet.premium}"
}

test alone {
  "speeding 2025-08-10" => "18 months, counted, 1, 1954.64"
  "speeding 2024-03-02" => "35 months, counted, 1, 1954.64"
  "speeding 2024-03-01" => "36 months, too_old, 0, 1901.64"
  "dui 2024-03-01"      => "36 months, counted, 2.00, 2025.64"
  "dui 2022-03-01"      => "60 months, too_old, 0, 1901.64"
  "speeding 2027-03-01" => "0 months, counted, 1, 1954.64"
}

// Maria's speeding was 18 months ago.
fn with_months(months: Str) -> Text {
  sheet = second_example.edit_manual(`{"table": "periods"}`, months).quoted()
  "{sheet.records[0].incidents[0].outcome.name}, {sheet.premium}"
}

test with_months {
  "18.5" => "counted, 1954.64"
  "18"   => "too_old, 1901.64"
  "0"    => "too_old, 1901.64"
  "-1"   => "too_old, 1901.64"
}

test "incidents come oldest first, and only the worst of a day counts" {
  sheet = with_incidents([
    "speeding 2026-05-20",
    "speeding 2025-08-10",
    "accident 2023-01-05",
    "accident 2025-08-10",
  ]).quoted()
  incidents = sheet.records[0].incidents
  expect incidents.map(rated => rated.position) == [2, 1, 3, 0]
  expect incidents.map(rated => rated.outcome) == [Outcome.too_old, :same_day, :counted, :counted]
  expect incidents.map(rated => rated.prior_incidents) == [0, 0, 0, 1]
  expect incidents.filter_map(rated => rated.points()) == [num("1"), num("2"), num("2")]
  expect sheet.records[0].points == num("4")
  expect sheet.fees.last()?.name == "State filing (Maria)" and sheet.premium == 2209.64
}

test "the first listed of equals counts, and their date is one prior incident" {
  sheet =
    with_incidents(["speeding 2025-08-10", "speeding 2026-01-01", "speeding 2025-08-10"]).quoted()
  expect sheet.records[0].incidents.map(
    rated => "{rated.position} {rated.outcome.name} {rated.prior_incidents}"
  ) == ["0 counted 0", "2 same_day 0", "1 counted 1"]
}

test "an incident that's too old isn't worked, and doesn't displace another on its day" {
  record = with_incidents(["accident 2023-01-05", "dui 2023-01-05"])
    .edit_manual(`["accident", 2], `, each("", `["accident", 9], `))
    .quoted().records[0]
  expect record.incidents.map(rated => rated.outcome) == [Outcome.too_old, :counted]
}

test "a stop within an incident names its driver and date" {
  expect with_incidents(["racing 2019-04-04"]).outcome()
    == `driver "Maria", incident on 2019-04-04, months: table "periods" has no entry for incident.kind = "racing"`
  expect second_example.edit_manual(`["speeding", 1], `, "").outcome()
    == `driver "Maria", incident on 2025-08-10, step "Kind": table "incidents" has no entry for incident.kind = "speeding"`
}

test "points below zero stop the quote, even if another incident that day has more" {
  example = with_incidents(["dui 2025-08-10", "speeding 2025-08-10"])
  expect example.edit_manual(`["speeding", 1]`, `["speeding", -0.5]`).outcome()
    == `driver "Maria", incident on 2025-08-10: its points come to -0.5, which is below zero`
}

test "an incident's facts are checked before its months, and the points have to be allowed too" {
  allowed = `{"incident.kind": ["speeding", "accident", "dui"], `
    + `"driver.age": {"from": 16}, "driver.points": {"to": 3}}`
  expect with_incidents(["racing 2019-04-04"]).with_allowed(allowed).outcome()
    == `driver "Maria", incident on 2019-04-04: the manual doesn't allow incident.kind = "racing"`
  expect with_incidents(["dui 2026-04-04"]).with_allowed(allowed).outcome()
    == `driver "Maria": the manual doesn't allow driver.points = 4`
  expect second_example.edit_household("2009-11-02", "2011-03-02").with_allowed(allowed).outcome()
    == `driver "Theo": the manual doesn't allow driver.age = 15`
}

test "every driver gives incidents under a manual with a record, and none under any other" {
  expect second_example.edit_household(`}, "incidents": []`, each("}", `, "points": 0}`)).outcome()
    == `driver "Theo": the manual has a record, so incidents has to be given, even if empty`

  example = each(with_incidents(["speeding 2025-08-10"]), with_incidents([])).edit_household(
    `"born": "2009-11-02", "facts": {"good_student": true}, "incidents": []`,
    `"facts": {"age": 17, "points": 0, "good_student": true}`,
  )
  expect Example { ..example, manual: first_example.manual }.outcome()
    == `driver "Maria": incidents is given, but the manual has no record to count it by`
}

// Returns the figure that Maria's incident gets, if a fact replaces one of the record's tables.
fn seen(table_name: Str, fact: Str) -> Text {
  example = second_example
    .edit_manual("\"table\": \"{table_name}\"", "\"fact\": \"{fact}\"")
    .edit_manual(`, "to": 6`, "")
    .edit_household(`"01"`, `"01", "zone": 7`)
    .edit_household(`"speeding"`, `"speeding", "mph": 82`)
  sheet = example.quoted() catch stop { return "{stop.problem}" }
  rated = sheet.records[0].incidents[0]
  if table_name == "periods" { "{rated.months.value}" } else { "{counted_points([rated])}" }
}

test seen {
  "periods", "driver.age"        => "47"
  "periods", "months_ago"        => "18"
  "periods", "prior_incidents"   => "prior_incidents isn't given"
  "periods", "driver.points"     => "driver.points isn't given"
  "incidents", "household.zone"  => "7"
  "incidents", "car_count"       => "3"
  "incidents", "driver_count"    => "2"
  "incidents", "driver.age"      => "47"
  "incidents", "incident.mph"    => "82"
  "incidents", "months_ago"      => "18"
  "incidents", "prior_incidents" => "0"
  "incidents", "driver.points"   => "driver.points isn't given"
  "incidents", "spare_car"       => "spare_car isn't given"
}

test "the worksheet shows each incident with its working" {
  sheet = with_incidents([
    "speeding 2026-05-20",
    "speeding 2025-08-10",
    "accident 2023-01-05",
    "accident 2025-08-10",
  ]).quoted()
  text = premium.worksheet_text(sheet)
  expect text.split_text("\n\n").get(1) == """
    Driving records
      Effective date  2027-03-01
      Maria
        born          1979-06-15        age 47
        2023-01-05    too old           49 months ago
          months      36                periods, row 1: incident.kind = "accident"
        2025-08-10    same day          18 months ago, prior_incidents = 0
          months      36                periods, row 1: incident.kind = "speeding"
          Kind        start 1     1.00  incidents, row 1: incident.kind = "speeding"
          Repeat      skip        1.00  doesn't apply: prior_incidents = 0
          Aged        skip        1.00  doesn't apply: months_ago = 18
        2025-08-10    counted           18 months ago, prior_incidents = 0
          months      36                periods, row 1: incident.kind = "accident"
          Kind        start 2     2.00  incidents, row 2: incident.kind = "accident"
          Repeat      skip        2.00  doesn't apply: prior_incidents = 0
          Aged        skip        2.00  doesn't apply: months_ago = 18
        2026-05-20    counted           9 months ago, prior_incidents = 1
          months      36                periods, row 1: incident.kind = "speeding"
          Kind        start 1     1.00  incidents, row 1: incident.kind = "speeding"
          Repeat      + 1         2.00
          Aged        skip        2.00  doesn't apply: months_ago = 9
        total points              4.00
      Theo
        born          2009-11-02        age 17
        total points              0.00
    """
}

test "clean records are shown without an effective date" {
  clean = Example { ..second_example, household: first_example.household }
    .edit_household(`"facts": {"age": 47, "points": 1`, `"incidents": [], "facts": {"age": 47`)
    .edit_household(`"facts": {"age": 17, "points": 0`, `"incidents": [], "facts": {"age": 17`)
  expect premium.worksheet_text(clean.quoted()).contains(
    "Driving records\n  Maria\n    total points    0.00\n  Theo\n    total points    0.00\n\n"
  )
}
