import premium { worksheet_file }
import ./helpers { Example, first_example, num }

fn Example.printed(self) -> Text { worksheet_text(@quoted()) }

test "the example's worksheet" { expect first_example.printed().bytes == worksheet_file }

const odd_manual: [u8] = embed "golden/manual.json"
const odd_household: [u8] = embed "golden/household.json"
const odd_worksheet: [u8] = embed "golden/worksheet.txt"

const odd_example = Example {
  manual: odd_manual.utf8_lossy(),
  household: odd_household.utf8_lossy(),
}

// This was checked by hand. The coupe's factor is 1.125, or 22.5 steps of 0.05, and so goes to
// 1.10. Bo loses the van to Cy, and is paired by rank.
test "a worksheet with a contested car, unusual rounding and a shortfall" {
  expect odd_example.printed().bytes == odd_worksheet
}

test "there's no section for fees if there are none" {
  text = odd_example.edit_manual("300", "125").printed()
  expect not text.contains("Fees") and text.ends_with("125.00\n")
}

test "a principal driver and a driver with no car are pointed out" {
  household = """
    \{"facts": \{"territory": "02"\},
     "drivers": [
       \{"id": "Al", "facts": \{"age": 30, "points": 2, "good_student": false\}, "principal_car": "van"\},
       \{"id": "Bo", "facts": \{"age": 30, "points": 1\}\}],
     "cars": [\{"id": "van", "coverages": \{"PD": \{"limit": 25000\}\}\}]\}
    """
  expect Example { ..first_example, household }.with_rules(`"principals_first": {}`)
    .printed()
    .contains("  van       Al  principal driver\n  (no car)  Bo  not rated\n")
}

test "a figure that's a fact says which one" {
  example = first_example.edit_manual(`"amount": 0.88`, `"amount": {"fact": "car.value"}`)
  expect example.printed()
    .contains("  Theft prevention fund (wagon)      start 21000  21000.00  car.value\n")
}

test "a name can't add a line to the worksheet" {
  forged = first_example.edit_household("Theo", `Theo\nPremium 1.00`).printed()
  expect forged.lines().count(line => line.starts_with("Premium")) == 1
}

test "an amount loses only zeros" {
  amounts = ["100", "0", "1.5", "1.50000", "-0.001000", "20.0000001"]
  expect amounts.map(amount => amount_text(num(amount)))
    == ["100.00", "0.00", "1.50", "1.50", "-0.001", "20.0000001"]
}
