// These tests run the real main on a simulated machine.
import premium {
  edited, household_file, manual_file, records_household_file, records_manual_file,
  records_worksheet_file, worksheet_file,
}
import server/scenarios { CommandResult, run_command, start_command, write_file }

with scenarios

fn with_example(scene: fn()) {
  scenarios.run(main, autostart: false, () => {
    write_file("manual", manual_file)
    write_file("household", household_file)
    scene()
  })
}

fn stopped(exit_code: u8, message: Str) -> CommandResult {
  CommandResult { exit_code, stderr: "quote: {message}\n" }
}

test "it prints the worksheet" {
  with_example(() => {
    expect run_command("manual household") == CommandResult { stdout: worksheet_file.utf8_lossy() }
  })
}

test "another package can compare two manuals" {
  expect Manual.from_json(manual_file) == Manual.from_json(manual_file)
  expect Manual.from_json(manual_file) != Manual.from_json(records_manual_file)
}

test "a missing entry is named, and no part of a worksheet is printed" {
  with_example(() => {
    write_file("household", edited(household_file, "21000", "90000"))
    expect run_command("manual household") == stopped(
      1,
      `ranking car "wagon", COLL, step "Car value": table "car values" has no entry for car.value = 90000`,
    )
  })
}

test "a value that isn't allowed stops the quote, and no part of a worksheet is printed" {
  with_example(() => {
    allowed = `"allowed": {"driver.age": {"from": 16}}, "tables"`
    write_file("manual", edited(manual_file, `"tables"`, allowed))
    write_file("household", edited(household_file, "17", `"spare"`))
    expect run_command("manual household")
      == stopped(1, `driver "Theo": the manual doesn't allow driver.age = "spare"`)
  })
}

test "a bad file is told apart from a refused quote" {
  with_example(() => {
    write_file("typo", edited(manual_file, `"table": "limits"`, `"table": "limit"`))
    write_file("twins", edited(household_file, "Theo", "Maria"))
    expect run_command("typo household")
      == stopped(2, `in the manual: steps, step "Limit": there's no table "limit"`)
    expect run_command("manual twins")
      == stopped(2, "in the household: has two drivers with the same id")
    expect run_command("manual lost") == stopped(2, `"lost": no such file or folder`)
    expect run_command("household manual").stderr.starts_with("quote: in the manual: ")
    expect run_command("manual").exit_code == 2
  })
}

test "a step that's for no coverage refuses the manual, and isn't dropped" {
  with_example(() => {
    age = `"Age", "coverages": `
    write_file("manual", edited(manual_file, age + `["BI", "PD", "COLL"]`, age + "[]"))
    expect run_command("manual household")
      == stopped(2, `in the manual: steps, step "Age": its list of coverages is empty`)
  })
}

test "an empty list in a table refuses the manual, and no line is drawn past it" {
  with_example(() => {
    write_file("manual", edited(manual_file, "[10000,", "[[],"))
    expect run_command("manual household") == stopped(
      2,
      `in the manual: table "car values", row 2: the list of values for car.value is empty`,
    )
  })
}

test "lost output is reported" {
  with_example(() => {
    process = start_command("manual household")
    process.close_output()
    expect process.wait_for_exit(1m) == 3
  })
}

test "it prints the worksheet of the example that has driving records" {
  with_example(() => {
    write_file("manual", records_manual_file)
    write_file("household", records_household_file)
    expect run_command("manual household")
      == CommandResult { stdout: records_worksheet_file.utf8_lossy() }
  })
}

test "a record that can't be read is told apart from one that can't be rated" {
  date = `in the household: "drivers[0].incidents[0].date": `
  (text, slip, exit_code, message) = each(
    ("2025-08-10", "2027-03-02", 2, date + "is after the effective_date"),
    ("2025-08-10", "1979-06-14", 2, date + "is before its driver was born"),
    ("2025-08-10", "2026-02-29", 2, date + "must be a date, such as 2026-01-02"),
    ("2025-08-10", "2026-2-9", 2, date + "must be a date, such as 2026-01-02"),
    (
      `"effective_date": "2027-03-01",`,
      "",
      2,
      Text(`in the household: "drivers[0].born": is given without an effective_date`),
    ),
    (
      "true",
      `true, "age": 17`,
      2,
      Text(`in the household: "drivers[1]": gives both born and the fact age`),
    ),
    (
      `, "incidents": []`,
      "",
      1,
      Text(`driver "Theo": the manual has a record, so incidents has to be given, even if empty`),
    ),
  )
  with_example(() => {
    write_file("manual", records_manual_file)
    write_file("household", edited(records_household_file, text, slip))
    expect run_command("manual household") == stopped(u8(exit_code), message)
  })
}

fn manual_storing(pattern: Str) -> Text {
  edited(records_manual_file, `"direction"`, `"stored": {"car.use": ` + pattern + `}, "direction"`)
}

test "a fact that stored lacks stops the quote, and is named with its car" {
  with_example(() => {
    write_file("manual", manual_storing(`"stored"`))
    in_use = `, "use": "pleasure"`
    write_file(
      "household",
      edited(edited(records_household_file, "3500", "3500{in_use}"), "8000", "8000{in_use}"),
    )
    expect run_command("manual household")
      == stopped(1, `deciding whether car "wagon" is stored: car.use isn't given`)
  })
}

test "a slip in stored refuses the manual" {
  with_example(() => {
    allowed = `"allowed": {"car.use": ["pleasure", "stored"]}, "tables"`
    write_file("empty", manual_storing("[]"))
    write_file("typo", edited(manual_storing(`"Stored"`), `"tables"`, allowed))
    expect run_command("empty household")
      == stopped(2, "in the manual: stored: the list of values for car.use is empty")
    expect run_command("typo household")
      == stopped(2, `in the manual: stored: the manual doesn't allow car.use = "Stored"`)
  })
}

// Returns the premium, or else the exit code and the message. The files are the second example's,
// unless they're given.
fn outcome(manual: [u8], household: [u8] = records_household_file) -> Text {
  write_file("manual", manual)
  write_file("household", household)
  ended = run_command("manual household")
  if ended.exit_code == 0 { return ended.stdout.words().last() else "no worksheet" }
  if not ended.stdout.is_empty() { return "a worksheet, and exit {ended.exit_code}" }
  "exit {ended.exit_code}: {ended.stderr.trim().trim_prefix("quote: ")}"
}

fn manual_with(text: Str, changed: Str) -> Text { edited(records_manual_file, text, changed) }

test "a coverage that starts below zero stops the quote" {
  with_example(() => {
    expect outcome(manual_with("265", "-265"))
      == `exit 1: car "wagon" (spare), COLL, step "Base rate": `
        + "the coverage starts at -265, which is below zero"
    expect outcome(manual_with("265", "0")) == "1453.64"
  })
}

test "an unused rate, a tie-break and a later amount may be below zero" {
  limit = `{"name": "Limit"`
  (text, changed) = each(
    ("219", Text("-219")),
    (`"direction"`, Text(`"driver_tie_break": [{"name": "Level", "start": -1}], "direction"`)),
    (limit, `{"name": "Out", "subtract": 500}, {"name": "Back", "add": 500}, ` + limit),
  )
  with_example(() => { expect outcome(manual_with(text, changed)) == "1954.64" })
}

test "a score and a record's points may start below zero" {
  (first, start) = each(
    (`{"name": "Age", "start"`, `{"name": "Age", "add"`),
    (`{"name": "Kind", "start"`, `{"name": "Kind", "add"`),
  )
  dip = `{"name": "Out", "start": -5}, {"name": "Back", "add": 5}, `
  with_example(() => { expect outcome(manual_with(first, dip + start)) == "1954.64" })
}

const maria_alone = """
  \{"effective_date": "2027-03-01", "facts": \{"territory": "01"\},
   "drivers": [\{"id": "Maria", "born": "1979-06-15", "facts": \{"good_student": false\},
     "incidents": [\{"date": "2025-08-10", "facts": \{"kind": "speeding"\}\}]\}],
   "cars": [\{"id": "hatchback", "facts": \{"value": 8000\}, "coverages": \{"PD": \{"limit": 50000\}\}\}]\}
  """

test "a minimum premium below zero refuses the manual" {
  minimum = `"minimum_premium": `
  with_example(() => {
    expect outcome(records_manual_file, maria_alone) == "270.88"
    expect outcome(manual_with("{minimum}250", "{minimum}0"), maria_alone) == "200.88"
    expect outcome(manual_with("{minimum}250", "{minimum}-250"), maria_alone)
      == "exit 2: in the manual: minimum_premium: -250.00 is below zero"
  })
}

test "a word for the count of cars refuses the manual, and doesn't cost a discount" {
  count = `{"from": 2}`
  with_example(() => {
    expect outcome(manual_with(count, `[2, "3+"]`))
      == `exit 2: in the manual: steps, step "Multi-car": car_count is a number, so it can't be "3+"`
    expect outcome(manual_with(count, "[2, 3]")) == "1954.64"
  })
}

fn manual_with_surcharges(members: Str) -> Text {
  opening = `"surcharges": {`
  manual_with(opening, opening + `"keys": ["car_points"], ` + members + `}, "unused": {`)
}

test "a word for a car's points refuses the manual only in a table that interpolates" {
  line = `"interpolate": {"to": 0.01}, "rows": [[0, 1.00], ["1 point", 1.15], [6, 1.30]]`
  rows = `"rows": [[0, 1.00], [1, 1.15], [2, 1.35], ["3+", 1.80]]`
  with_example(() => {
    expect outcome(manual_with_surcharges(line))
      == `exit 2: in the manual: table "surcharges": car_points is a number, so it can't be "1 point"`
    expect outcome(manual_with_surcharges(rows)) == "1954.64"
  })
}

fn manual_with_good_student_for(coverages: Str) -> Text {
  condition = `"driver.good_student": true`
  manual_with(condition, condition + `, "coverage": ` + coverages)
}

test "a step's condition can't name a coverage that the step isn't for" {
  with_example(() => {
    expect outcome(manual_with_good_student_for(each(`"COMP"`, `["BI", "COMP"]`)))
      == `exit 2: in the manual: steps, step "Good student": `
        + `its condition names the coverage "COMP", which its list of coverages leaves out`
    expect outcome(manual_with_good_student_for(`["BI", "PD"]`)) == "2014.64"
  })
}

test "a blank threshold refuses the manual, and doesn't charge everybody" {
  (threshold, blank) = (`{"from": 3}`, each(`{"from": null}`, `{}`))
  with_example(() => {
    expect outcome(manual_with(threshold, blank))
      == `exit 2: in the manual: fee "State filing": the range for driver.points has no ends`
    expect outcome(manual_with(`"tables"`, `"allowed": {"driver.age": ` + blank + `}, "tables"`))
      == "exit 2: in the manual: allowed: the range for driver.age has no ends"
  })
}

test "a null end beside a number is open, and a table's row with no ends fits every number" {
  (text, changed) = each(
    (`{"from": 3}`, `{"from": 3, "to": null}`),
    ("[[250, 1.15], [500, 1.00], [1000, 0.82]]", `[[{}, 1.00]]`),
  )
  with_example(() => { expect outcome(manual_with(text, changed)) == "1954.64" })
}

test "a repeated point stops the quotes that need it, and its rows are only said to fit if they do" {
  repeated = manual_with("[80000, 2.30]", "[80000, 2.30], [10000, 0.75]")
  rows = `exit 1: ranking car "pickup", COMP, step "Car value": rows 2 and 5 of table "car values" `
  family = Household.from_json(edited(records_household_file, "21000", "30000"))
  without_pickup = json.encode(Household { ..family, cars: family.cars[1..] })
  with_example(() => {
    expect outcome(repeated)
      == rows + "repeat the point 10000, which is needed for car.value = 3500"
    expect outcome(repeated, edited(records_household_file, "3500", "10000"))
      == rows + "both fit car.value = 10000"
    expect outcome(repeated, without_pickup) == "1852.76"
  })
}
