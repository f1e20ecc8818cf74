import ./helpers { num }
import ./household { Household }
import ./manual { Manual }
import ./rating { quote }

const manual_file: [u8] = embed "examples/manual.json"
const household_file: [u8] = embed "examples/household.json"
const worksheet_file: [u8] = embed "examples/worksheet.txt"

fn printed(rules: [u8], members: [u8]) -> Text {
  worksheet_text(quote(Manual.from_json(rules), Household.from_json(members)))
}

test "the example's worksheet" {
  expect printed(manual_file, household_file).bytes == worksheet_file
}

const odd_manual: [u8] = embed "golden/manual.json"
const odd_household: [u8] = embed "golden/household.json"
const odd_worksheet: [u8] = embed "golden/worksheet.txt"

// This was checked by hand. The coupe's factor is 1.125, or 22.5 steps of 0.05, and so goes to
// 1.10. Bo loses the van to Cy, and is paired by rank.
test "a worksheet with all that the example leaves out" {
  expect printed(odd_manual, odd_household).bytes == odd_worksheet
}

test "there's no section for fees if there are none" {
  text = printed(odd_manual.replace("300", "125"), odd_household)
  expect not text.contains("Fees") and text.ends_with("125.00\n")
}

test "a principal driver and a driver with no car are pointed out" {
  rules = manual_file.replace(`"direction"`, `"principals_first": {}, "direction"`)
  members = """
    \{"facts": \{"territory": "02"\},
     "drivers": [
       \{"id": "Al", "facts": \{"age": 30, "points": 2, "good_student": false\}, "principal_car": "van"\},
       \{"id": "Bo", "facts": \{"age": 30, "points": 1\}\}],
     "cars": [\{"id": "van", "coverages": \{"PD": \{"limit": 25000\}\}\}]\}
    """
  expect printed(rules, members)
    .contains("  van       Al  principal driver\n  (no car)  Bo  not rated\n")
}

test "a figure that's a fact says which one" {
  rules = manual_file.replace(`"amount": 0.88`, `"amount": {"fact": "car.value"}`)
  expect printed(rules, household_file)
    .contains("  Theft prevention fund (wagon)      start 21000  21000.00  car.value\n")
}

test "a name can't add a line to the worksheet" {
  forged = printed(manual_file, household_file.replace("Theo", `Theo\nPremium 1.00`))
  expect forged.lines().count(line => line.starts_with("Premium")) == 1
}

test "an amount loses only zeros" {
  amounts = ["100", "0", "1.5", "1.50000", "-0.001000", "20.0000001"]
  expect amounts.map(amount => amount_text(num(amount)))
    == ["100.00", "0.00", "1.50", "1.50", "-0.001", "20.0000001"]
}
