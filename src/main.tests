// These tests run the real main on a simulated machine. They're about its output and exit codes,
// and each rule of rating is tested beside its code in premium/.
import premium {
  edited, household_file, manual_file, records_household_file, records_manual_file,
  records_worksheet_file, worksheet_file,
}
import server/scenarios { CommandResult, run_command, start_command, write_file }

with scenarios

fn with_example(scene: fn()) {
  scenarios.run(main, autostart: false, () => {
    write_file("manual", manual_file)
    write_file("household", household_file)
    scene()
  })
}

fn stopped(exit_code: u8, message: Str) -> CommandResult {
  CommandResult { exit_code, stderr: "quote: {message}\n" }
}

test "it prints the worksheet" {
  with_example(() => {
    expect run_command("manual household") == CommandResult { stdout: worksheet_file.utf8_lossy() }
  })
}

test "another package can compare two manuals" {
  expect Manual.from_json(manual_file) == Manual.from_json(manual_file)
  expect Manual.from_json(manual_file) != Manual.from_json(records_manual_file)
}

test "a missing entry is named, and no part of a worksheet is printed" {
  with_example(() => {
    write_file("household", edited(household_file, "21000", "90000"))
    expect run_command("manual household") == stopped(
      1,
      `ranking car "wagon", COLL, step "Car value": table "car values" has no entry for car.value = 90000`,
    )
  })
}

test "a value that isn't allowed stops the quote, and no part of a worksheet is printed" {
  with_example(() => {
    allowed = `"allowed": {"driver.age": {"from": 16}}, "tables"`
    write_file("manual", edited(manual_file, `"tables"`, allowed))
    write_file("household", edited(household_file, "17", `"spare"`))
    expect run_command("manual household")
      == stopped(1, `driver "Theo": the manual doesn't allow driver.age = "spare"`)
  })
}

test "a bad file is told apart from a refused quote" {
  with_example(() => {
    write_file("typo", edited(manual_file, `"table": "limits"`, `"table": "limit"`))
    write_file("twins", edited(household_file, "Theo", "Maria"))
    expect run_command("typo household")
      == stopped(2, `in the manual: steps, step "Limit": there's no table "limit"`)
    expect run_command("manual twins")
      == stopped(2, "in the household: has two drivers with the same id")
    expect run_command("manual lost") == stopped(2, `"lost": no such file or folder`)
    expect run_command("household manual").stderr.starts_with("quote: in the manual: ")
    expect run_command("manual").exit_code == 2
  })
}

test "lost output is reported" {
  with_example(() => {
    process = start_command("manual household")
    process.close_output()
    expect process.wait_for_exit(1m) == 3
  })
}

test "it prints the worksheet of the example that has driving records" {
  with_example(() => {
    write_file("manual", records_manual_file)
    write_file("household", records_household_file)
    expect run_command("manual household")
      == CommandResult { stdout: records_worksheet_file.utf8_lossy() }
  })
}

test "a record that can't be read is told apart from one that can't be rated" {
  date = `in the household: "drivers[0].incidents[0].date": `
  (text, slip, exit_code, message) = each(
    ("2025-08-10", "2027-03-02", 2, date + "is after the effective_date"),
    ("2025-08-10", "1979-06-14", 2, date + "is before its driver was born"),
    ("2025-08-10", "2026-02-29", 2, date + "must be a date, such as 2026-01-02"),
    ("2025-08-10", "2026-2-9", 2, date + "must be a date, such as 2026-01-02"),
    (
      `"effective_date": "2027-03-01",`,
      "",
      2,
      Text(`in the household: "drivers[0].born": is given without an effective_date`),
    ),
    (
      "true",
      `true, "age": 17`,
      2,
      Text(`in the household: "drivers[1]": gives both born and the fact age`),
    ),
    (
      `, "incidents": []`,
      "",
      1,
      Text(`driver "Theo": the manual has a record, so incidents has to be given, even if empty`),
    ),
  )
  with_example(() => {
    write_file("manual", records_manual_file)
    write_file("household", edited(records_household_file, text, slip))
    expect run_command("manual household") == stopped(u8(exit_code), message)
  })
}
