const plain = """
  \{
    "name": "plain", "coverages": ["BI", "COLL"],
    "tables": \{"ages": \{"keys": ["driver.age"], "rows": [[40, 1]]\}\},
    "assignment": \{
      "driver_score": [\{"name": "age", "start": \{"table": "ages"\}\}],
      "car_score": [\{"name": "same", "start": 1\}],
      "direction": "highest_to_highest", "spare_car": \{\}
    \},
    "steps": [\{"name": "base", "start": 100\}, \{"name": "load", "coverages": ["BI"], "times": 2\}]
  \}
  """

// Returns what's wrong with the plain manual, once `text` is changed to `slip`.
fn mistake(text: Str, slip: Str) -> Text {
  _ = Manual.from_json(plain.replace(text, slip)) catch e {
    return match e {
      json.Error(error) => error.public_message()
      Mistake(found) => found.message
    }
  }

  "none"
}

test "a sound manual is accepted" { expect mistake("plain", "renamed") == "none" }

test "a name has to stand for something" {
  expect mistake(`"table": "ages"`, `"table": "age"`)
    == `driver_score, step "age": there's no table "age"`
  expect mistake(`["BI"]`, `["Bi"]`) == `steps, step "load": there's no coverage "Bi"`
  expect mistake(`"COLL"`, `"BI"`) == "coverages: one is listed twice"
  expect mistake("driver.age", "drivers.age").contains("must be a fact such as driver.age")
  fees = `"fees": [{"name": "tax", "per": "car", "amount": {"table": "taxes"}}], "steps"`
  expect mistake(`"steps"`, fees) == `fee "tax": there's no table "taxes"`
  expect mistake("times", "tiems").contains("steps[1]")
}

test "each calculation starts once, at its first step" {
  no_start = "the first step has to be a start that always applies"
  expect mistake(`"start": 100`, `"add": 100`) == `steps for "BI": ` + no_start
  expect mistake(`"start": 100`, `"start": 100, "coverages": ["BI"]`)
    == `steps for "COLL": ` + no_start
  expect mistake(`"start": 100`, `"start": 100, "when": {"car_count": 1}`)
    == `steps for "BI": ` + no_start
  expect mistake(`{"name": "same", "start": 1}`, "") == "car_score: " + no_start
  expect mistake("times", "start") == `steps for "BI": step "load" is a second start`
}

test "a score that isn't by coverage can't have steps for some coverages" {
  expect mistake(`"same",`, `"same", "coverages": ["BI"],`)
    == `car_score, step "same": these steps aren't by coverage`
}
