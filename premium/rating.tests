const manual_file: [u8] = embed "examples/manual.json"
const household_file: [u8] = embed "examples/household.json"

// Quotes the example, after changing `text` to `changed` in both of its files.
fn quoted(text: Str = "id", changed: Str = "id") -> Worksheet {
  rules = Manual.from_json(manual_file.replace(text, changed)) catch _ {
    panic("the manual is mistyped")
  }

  members = Household.from_json(household_file.replace(text, changed)) catch _ {
    panic("the household is mistyped")
  }

  quote(rules, members)
}

fn refusal(text: Str, changed: Str) -> Text {
  _ = quoted(text, changed) catch refused { return "{refused}" }
  "quoted"
}

fn listed(charges: [Charge]) -> Text {
  charges.map(charge => "{charge.name} {charge.amount}").join(", ")
}

// These were worked by hand. The wagon's COLL, for one, is 265 x 1.080 x 1.00 = 286.20, and then
// x 2.45 x 1.00 x 0.90 x 0.85 = 536.41. The pickup's COMP comes to 24, which is under the minimum.
test "the example's cars are rated with their drivers" {
  sheet = quoted()
  expect sheet.cars.map(car => "{car.id}, {car.driver else "spare"}: {listed(car.coverages)}") == [
    "pickup, spare: BI 176.00, COMP 35.00",
    "wagon, Theo: BI 485.00, PD 294.00, COLL 536.00",
    "hatchback, Maria: BI 253.00, PD 153.00",
  ]
  expect sheet.premium == 1954.64
}

test "a fee is charged for the policy, or for each car or driver that it applies to" {
  expect listed(quoted(`"points": 1`, `"points": 3`).fees)
    == "Policy fee 20.00, Theft prevention fund (pickup) 0.88, Theft prevention fund (wagon) 0.88, "
      + "Theft prevention fund (hatchback) 0.88, State filing (Maria) 25.00"
  expect refusal("0.88", "0.875")
    .starts_with(`fee "Theft prevention fund (pickup)": the amount 0.875`)
}

test "a shortfall from the policy minimum is a fee, and other fees come on top" {
  short = quoted(`"minimum_premium": 250`, `"minimum_premium": 1932.01`)
  expect listed(short.fees[..2]) == "Minimum premium adjustment 0.01, Policy fee 20.00"
  expect short.premium == 1954.65
  expect quoted(`"minimum_premium": 250`, `"minimum_premium": 1932`).fees[0].name == "Policy fee"
}

test "a missing entry stops the quote, and is named" {
  expect refusal(`"deductible": 500`, `"deductible": 750`)
    == `car "wagon" (driver "Theo"), COLL, step "Deductible": table "deductibles" has no entry for choice.deductible = 750`
  expect refusal(`["spare", 0.80]`, `["extra", 0.80]`)
    == `car "pickup" (spare), BI, step "Age": table "ages" has no entry for driver.age = "spare"`
}

test "a coverage that the manual doesn't offer is refused, and not dropped" {
  expect refusal(`"COMP": {`, `"TOW": {`) == `car "pickup": the manual has no coverage "TOW"`
}

test "a start below zero is what stops the quote, even if a later step would too" {
  steps = `"steps": [` + "\n    " + `{"name": "Base rate", "start": {"table": "base rates"}}`
  slips = `"steps": [{"name": "Base", "start": -0.001}, {"name": "x", "add": {"fact": "car.lost"}}`
  expect quoted(steps, slips) fails Refusal { problem: :negative_start(figure), .. }
    and "{figure}" == "-0.001"
}

test "a coverage has to come to an amount that can be charged" {
  expect refusal(`{"to": 1}`, `{"to": 0.001}`)
    .ends_with("175.875 isn't a whole number of cents, so the manual has to round it")
  expect refusal(`"minimum": 35`, `"subtract": 30`).ends_with("COMP: the amount -6 is negative")
  expect refusal(`"minimum": 35`, `"minimum": 1e17`).ends_with("is too large")
  expect refusal(`"minimum": 35`, `"minimum": 9e16`) == "policy: the total is too large"
}
