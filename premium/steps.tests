import ./helpers { household_with, parsed }

const zones = `{"zones": {"keys": ["household.zone"], "rows": [["city", 1.5], ["farm", 0.9]]}}`

const steps = """
  [
    \{"name": "base", "coverages": ["BI"], "start": 100\},
    \{"name": "value", "coverages": ["COMP"], "start": \{"fact": "household.value"\}\},
    \{"name": "zone", "times": \{"table": "zones"\}\},
    \{"name": "owner", "when": \{"household.owner": true\}, "discount": 5\},
    \{"name": "dollars", "round": \{"to": 1, "mode": "down"\}\},
    \{"name": "expense", "coverages": ["BI"], "add": 12\},
    \{"name": "credit", "coverages": ["COMP"], "subtract": 40\},
    \{"name": "floor", "minimum": 25\}
  ]
  """

fn amounts(coverage: Str, facts: Str) -> Text {
  household = household_with(facts)
  subject = Subject { household, coverage }
  calculation = calculate(
    :price,
    parsed<List<Step>>(steps),
    parsed<Tables>(zones),
    subject,
    "here",
  ) catch refusal {
    return "{refusal}"
  }

  calculation.lines.map(line => "{line.name} {line.amount}").join(", ")
}

test "each coverage takes its own steps, in the manual's order" {
  expect amounts("BI", `{"zone": "city", "owner": true}`)
    == "base 100, zone 150.0, owner 142.500, dollars 142, expense 154, floor 154"
  expect amounts("COMP", `{"zone": "farm", "owner": false, "value": 30}`)
    == "value 30, zone 27.0, owner 27.0, dollars 27, credit -13, floor 25"
}

test "a problem says which step met it" {
  expect amounts("BI", `{"zone": "moon"}`)
    == `here, step "zone": table "zones" has no entry for household.zone = "moon"`
  expect amounts("BI", `{"zone": "city"}`) == `here, step "owner": household.owner isn't given`
  expect amounts("COMP", `{"value": "30"}`)
    .starts_with(`here, step "value": household.value = "30"`)
}

test "a step has exactly one instruction, and nothing misspelled" {
  step = each(
    `{"name": "x"}`,
    `{"name": "x", "times": 2, "add": 1}`,
    `{"name": "x", "times": 2, "round": {"to": 1}}`,
    `{"name": "x", "times": 2, "wehn": {}}`,
    `{"name": "x", "times": {"table": "t", "fact": "car.age"}}`,
  )
  expect json.decode_strict<Step>(step) fails json.Error { .. }
}

test "steps read back as they were written" {
  original = parsed<List<Step>>(steps)
  expect parsed<List<Step>>(json.encode(original)) == original
}
