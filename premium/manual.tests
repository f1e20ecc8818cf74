import premium { edited }
import ./helpers { Example, first_example, second_example }

const plain = """
  \{
    "name": "plain", "coverages": ["BI", "COLL"],
    "allowed": \{"car.body": ["van", "coupe"], "driver.years": \{"from": 1\}\},
    "tables": \{"ages": \{"keys": ["driver.age"], "rows": [[40, 1]]\}\},
    "assignment": \{
      "driver_score": [\{"name": "age", "start": \{"table": "ages"\}\}],
      "car_score": [\{"name": "same", "start": 1\}],
      "direction": "highest_to_highest", "spare_car": \{"years": 0, "body": "spare"\}
    \},
    "steps": [\{"name": "base", "start": 100\}, \{"name": "load", "coverages": ["BI"], "times": 2\}]
  \}
  """

// Returns what's wrong with the plain manual, once `text` is changed to `slip`.
fn mistake(text: Str, slip: Str) -> Text {
  _ = Manual.from_json(edited(plain, text, slip)) catch e {
    return match e {
      json.Error(error) => error.public_message()
      Mistake(found) => found.message
    }
  }

  "none"
}

test "a sound manual is accepted" { expect mistake("plain", "renamed") == "none" }

test "a name has to stand for something" {
  expect mistake(`"table": "ages"`, `"table": "age"`)
    == `driver_score, step "age": there's no table "age"`
  expect mistake(`["BI"]`, `["Bi"]`) == `steps, step "load": there's no coverage "Bi"`
  expect mistake(`"COLL"`, `"BI"`) == "coverages: one is listed twice"
  expect mistake("driver.age", "drivers.age").contains("must be a fact such as driver.age")
  fees = `"fees": [{"name": "tax", "per": "car", "amount": {"table": "taxes"}}], "steps"`
  expect mistake(`"steps"`, fees) == `fee "tax": there's no table "taxes"`
  expect mistake("times", "tiems").contains("steps[1]")
}

test "each calculation starts once, at its first step" {
  no_start = "the first step has to be a start that always applies"
  expect mistake(`"start": 100`, `"add": 100`) == `steps for "BI": ` + no_start
  expect mistake(`"start": 100`, `"start": 100, "coverages": ["BI"]`)
    == `steps for "COLL": ` + no_start
  expect mistake(`"start": 100`, `"start": 100, "when": {"car_count": 1}`)
    == `steps for "BI": ` + no_start
  expect mistake(`{"name": "same", "start": 1}`, "") == "car_score: " + no_start
  expect mistake("times", "start") == `steps for "BI": step "load" is a second start`
}

test "a score that isn't by coverage can't have steps for some coverages" {
  expect mistake(`"same",`, `"same", "coverages": ["BI"],`)
    == `car_score, step "same": these steps aren't by coverage`
}

const level = `{"name": "level", "start": 1}`

fn tie_break_mistake(section: Str, steps: Str, is_per_coverage: Bool = false) -> Text {
  members = "\"{section}\": [{steps}], \"car_score_per_coverage\": {is_per_coverage}, "
  mistake(`"direction"`, members + `"direction"`)
}

test "a tie-break is checked as a score is" {
  section = each("driver_tie_break", "car_tie_break")
  expect tie_break_mistake(section, level) == "none"
  expect tie_break_mistake(section, "")
    == section + ": the first step has to be a start that always applies"
  expect tie_break_mistake(section, "{level}, {level}")
    == section + `: step "level" is a second start`
  expect tie_break_mistake(section, `{"name": "x", "start": {"table": "age"}}`)
    == section + `, step "x": there's no table "age"`
}

test "only a car's tie-break is by coverage, and only if its score is" {
  steps = level + `, {"name": "x", "coverages": ["BI"], "add": 1}`
  slip = `, step "x": these steps aren't by coverage`
  expect tie_break_mistake("car_tie_break", steps, true) == "none"
  expect tie_break_mistake("car_tie_break", steps, false) == "car_tie_break" + slip
  expect tie_break_mistake("driver_tie_break", steps, true) == "driver_tie_break" + slip
}

fn record_mistake(steps: Str, months: Str = "36") -> Text {
  mistake(`"steps"`, "\"record\": \{\"months\": {months}, \"points\": [{steps}]\}, \"steps\"")
}

test "a record's steps are checked as a driver's score is, and so is its table of months" {
  expect record_mistake(level) == "none"
  expect record_mistake("") == "record.points: the first step has to be a start that always applies"
  expect record_mistake("{level}, {level}") == `record.points: step "level" is a second start`
  expect record_mistake(level + `, {"name": "x", "coverages": ["BI"], "add": 1}`)
    == `record.points, step "x": these steps aren't by coverage`
  expect record_mistake(`{"name": "x", "start": {"table": "age"}}`)
    == `record.points, step "x": there's no table "age"`
  expect record_mistake(level, `{"table": "age"}`) == `record.months: there's no table "age"`
}

test "a misspelled table is found in any step of any section, and in any fee" {
  operator = each("times", "add", "subtract", "discount", "minimum")
  (section, last_step) = each(
    ("driver_score", `{"table": "ages"}}`),
    ("car_score", `"start": 1}`),
    ("steps", `"times": 2}`),
  )
  extra = ", \{\"name\": \"x\", \"{operator}\": \{\"table\": \"age\"\}\}"
  expect mistake(last_step, last_step + extra) == section + `, step "x": there's no table "age"`

  fees = `"fees": [{"name": "a", "per": "car", "amount": 1}, `
    + `{"name": "b", "per": "policy", "amount": {"table": "age"}}], "steps"`
  expect mistake(`"steps"`, fees) == `fee "b": there's no table "age"`
}

test "a misspelled coverage is found anywhere in a step's list" {
  expect mistake(`["BI"]`, `["BI", "Coll"]`) == `steps, step "load": there's no coverage "Coll"`
}

test "an empty list of coverages is found in a score or a tie-break too" {
  step = `, {"name": "x", "coverages": [], "add": 1}`
  slip = `, step "x": its list of coverages is empty`
  expect mistake(`"start": 1}]`, `"start": 1}` + step + `], "car_score_per_coverage": true`)
    == "car_score" + slip
  expect tie_break_mistake("car_tie_break", level + step, true) == "car_tie_break" + slip
  expect tie_break_mistake("driver_tie_break", level + step)
    == `driver_tie_break, step "x": these steps aren't by coverage`
}

// Each of these is optional, so skipping it would change premiums and say nothing.
test "a misspelled member is refused" {
  (before, member) = each(
    (`"steps"`, `"minimum_premum": 250, `),
    (`"direction"`, `"principal_first": {}, `),
    (`"rows"`, `"interpolated": {"to": 1}, `),
    (`"rows"`, `"interpolate": {"to": 1, "mod": "up"}, `),
    (`"steps"`, `"fees": [{"name": "a", "per": "car", "amount": 1, "wehn": {}}], `),
  )
  expect mistake(before, member + before).contains("isn't allowed here")
}

test "a manual has no minimum or fees unless it gives them" {
  contents = Manual.from_json(plain).contents
  expect contents.minimum_premium == 0 and contents.fees.is_empty()
}

test "a minimum premium isn't rounded as it's read" {
  expect mistake(`"steps"`, `"minimum_premium": 250.005, "steps"`).contains("minimum_premium")
}

// Returns what's wrong with the plain manual once it has this pattern for the fact, in each of the
// places where one that nothing matches would be passed over without a word.
fn mistakes_with(fact: Str, pattern: Str) -> List<Text> {
  condition = "\{\"car.new\": true, \"{fact}\": {pattern}\}"
  step = `, {"name": "x", "add": 1, "when": ` + condition + "}"
  fee = `{"name": "x", "per": "car", "amount": 1, "when": ` + condition + "}"
  rows = "\"keys\": [\"{fact}\", \"car.value\"], \"rows\": [[{pattern}, 0, 1]]"
  [
    mistake(`"times": 2}`, `"times": 2}` + step),
    mistake(`{"table": "ages"}}`, `{"table": "ages"}}` + step),
    mistake(`"start": 1}`, `"start": 1}` + step),
    tie_break_mistake("driver_tie_break", level + step),
    tie_break_mistake("car_tie_break", level + step),
    record_mistake(level + step),
    mistake(`"direction"`, `"principals_first": ` + condition + `, "direction"`),
    mistake(`"direction"`, `"stored": ` + condition + `, "direction"`),
    mistake(`"steps"`, `"fees": [` + fee + `], "steps"`),
    mistake(`]]}`, `]]}, "x": {"interpolate": {"to": 1}, ` + rows + "}"),
  ]
}

fn in_each_place(slip: Str) -> List<Text> {
  places = [
    `steps, step "x"`,
    `driver_score, step "x"`,
    `car_score, step "x"`,
    `driver_tie_break, step "x"`,
    `car_tie_break, step "x"`,
    `record.points, step "x"`,
    "principals_first",
    "stored",
    `fee "x"`,
    `table "x"`,
  ]

  places.map(place => "{place}: {slip}")
}

test "a misspelled coverage is found in a condition, or in a table that interpolates" {
  expect mistakes_with("coverage", each(`"Coll"`, `["BI", "Coll"]`))
    == in_each_place(`there's no coverage "Coll"`)
}

test "an open range doesn't stand for every coverage" {
  expect mistakes_with("coverage", `{}`) == in_each_place("a range can't match a coverage")
}

test "a range with nothing in it is found in the same places" {
  range = each(`{"from":6,"to":3}`, `{"from":3,"below":3.0}`, `{"from":3,"to":6,"below":2}`)
  expect mistakes_with("driver.points", range)
    == in_each_place("no number is in the range {range} for driver.points")
}

test "a pattern that something can match is accepted" {
  (fact, pattern) = each(
    ("coverage", `"COLL"`),
    ("coverage", `["BI", "COLL"]`),
    ("car.use", `"Coll"`),
    ("driver.points", `{"from": 3, "to": 3.0}`),
    ("driver.points", `{"from": 3, "below": 3.01}`),
    ("driver.points", `{"below": -1}`),
  )
  expect mistakes_with(fact, pattern).all(found => found == "none")
}

// A quote that needs such a row stops, and names the missing entry.
test "a table that doesn't interpolate may have rows that nothing matches" {
  rows = `["coverage", "driver.age"], "rows": [["UM", {"from": 6, "to": 3}, 1]]`
  expect mistake(`["driver.age"], "rows": [[40, 1]]`, rows) == "none"
}

test "a number in quotes is found among the numbers of a list, or of a table that interpolates" {
  slip = `driver.points has numbers, but "2" is in quotes`
  expect mistakes_with("driver.points", `[1, "2"]`) == in_each_place(slip)

  rows = each(`[[0, 1], ["2", 3], [4, 4]]`, `[["2", 3], [{"from": 4}, 4]]`)
  factors = `["driver.points"], "interpolate": {"to": 1}, "rows": ` + rows
  expect mistake(`["driver.age"], "rows": [[40, 1]]`, factors) == `table "ages": ` + slip
}

// The table here has a number for its other key, car.value.
test "codes may be in quotes, and a word may be among numbers" {
  expect mistakes_with("car.code", each(`["01", "02"]`, `[1, "spare"]`))
    .all(found => found == "none")
}

fn allowed_mistake(fact: Str, pattern: Str) -> Text {
  mistake(`"driver.years"`, "\"{fact}\": {pattern}, \"driver.years\"")
}

test "the patterns in allowed are checked as a condition's are" {
  expect allowed_mistake("car.doors", `{"from": 6, "to": 3}`)
    == `allowed: no number is in the range {"from":6,"to":3} for car.doors`
  expect allowed_mistake("car.doors", `[2, "4"]`)
    == `allowed: car.doors has numbers, but "4" is in quotes`
  expect allowed_mistake("car.doors", `{"form": 2}`).contains("must be a value, a list of values")
  expect allowed_mistake("cars.doors", "2").contains("must be a fact such as")
}

test "allowed can't name a fact that the library supplies" {
  (fact, pattern) = each(
    ("coverage", `"BI"`),
    ("spare_car", "false"),
    ("car_count", "1"),
    ("driver_count", "1"),
    ("months_ago", "1"),
    ("prior_incidents", "1"),
    ("car_points", "1"),
  )
  expect allowed_mistake(fact, pattern)
    == "allowed: {fact} is supplied by the library, and not by a household"
}

test "a value that isn't allowed is found in any condition, alone or in a list" {
  expect mistakes_with("car.body", each(`"Van"`, `["coupe", "Van"]`))
    == in_each_place(`the manual doesn't allow car.body = "Van"`)
  expect mistakes_with("driver.years", each("0.5", "[0, 1, 0.5]"))
    == in_each_place("the manual doesn't allow driver.years = 0.5")
}

test "a value that fits is accepted, and so are a range and the spare car's own value" {
  (fact, pattern) = each(
    ("car.body", `["coupe", "van"]`),
    ("driver.years", "1.0"),
    ("driver.years", `{"below": 1}`),
    ("driver.years", "0.00"),
    ("driver.years", "[0, 1]"),
  )
  expect mistakes_with(fact, pattern).all(found => found == "none")
}

test "the spare car's value is exempt only for that driver fact" {
  fact = each("car.body", "driver.years")
  expect mistakes_with(fact, `"spare"`)
    == in_each_place("the manual doesn't allow {fact} = \"spare\"")
}

fn table_mistake(keys: Str, rows: Str, interpolates: Bool) -> Text {
  rounding = if interpolates { `{"to": 1}` } else { "null" }
  factors = "[{keys}], \"rows\": [{rows}], \"interpolate\": {rounding}"
  mistake(`["driver.age"], "rows": [[40, 1]]`, factors)
}

test "a table's number is exempt only in the last key of one that interpolates" {
  years = each("-1", "[-1, 2]")
  slip = `table "ages": the manual doesn't allow driver.years = -1`
  (keys, rows) = (`"driver.age", "driver.years"`, "[40, 5, 1], [40, {years}, 1]")
  expect table_mistake(keys, rows, true) == "none"
  expect table_mistake(keys, rows, false) == slip
  expect table_mistake(`"driver.years", "driver.age"`, "[{years}, 40, 1]", true) == slip
}

test "an empty list is found in any condition, and in allowed" {
  slip = "the list of values for car.use is empty"
  expect mistakes_with("car.use", "[]")
    == in_each_place(slip).map(message => message.replace(`table "x"`, `table "x", row 1`))
  expect allowed_mistake("car.use", "[]") == "allowed: {slip}"
}

test "an empty list is found under any key of any table" {
  (row, fact) = each(("[[], 5, 1]", "driver.age"), ("[40, [], 1]", "car.value"))
  expect table_mistake(`"driver.age", "car.value"`, "[40, 1, 1], {row}", each(false, true))
    == `table "ages", row 2: ` + "the list of values for {fact} is empty"
}

test "a count, months or points of another kind is found in a condition or a table that interpolates" {
  fact = each("car_count", "driver_count", "car_points", "months_ago", "prior_incidents")
  (pattern, value) =
    each((`"3+"`, `"3+"`), (`"3"`, `"3"`), (`[2, "3+"]`, `"3+"`), ("[true, 2]", "true"))
  expect mistakes_with(fact, pattern) == in_each_place("{fact} is a number, so it can't be {value}")
}

test "so is anything but true or false for spare_car" {
  (pattern, value) = each(
    (`"true"`, `"true"`),
    ("1", "1"),
    (`[false, "yes"]`, `"yes"`),
    (`{"from": 1}`, `in the range {"from":1}`),
    ("\{\}", "in the range \{\}"),
  )
  expect mistakes_with("spare_car", pattern)
    == in_each_place("spare_car is true or false, so it can't be {value}")
}

test "a pattern of the right kind is accepted, even if no quote can match it" {
  (fact, pattern) = each(
    ("spare_car", "true"),
    ("spare_car", "[true, false]"),
    ("car_count", "0"),
    ("driver_count", "[1, 2.5]"),
    ("car_points", `{"below": 0}`),
  )
  expect mistakes_with(fact, pattern).all(found => found == "none")
}

test "a coverage that a step leaves out is found in a score or a tie-break too" {
  step = `, {"name": "x", "coverages": ["BI"], "when": {"coverage": ["BI", "COLL"]}, "add": 1}`
  slip =
    `, step "x": its condition names the coverage "COLL", which its list of coverages leaves out`
  expect mistake(`"start": 1}]`, `"start": 1}` + step + `], "car_score_per_coverage": true`)
    == "car_score" + slip
  expect tie_break_mistake("car_tie_break", level + step, true) == "car_tie_break" + slip
}

test "a range with no ends is found in any condition, but not in a table that interpolates" {
  fact = each("driver.points", "car_count")
  found = mistakes_with(fact, each(`{}`, `{"from": null, "to": null, "below": null}`))
  expected = in_each_place("the range for {fact} has no ends")
  expect found == expected.map(slip => if slip.starts_with("table") { Text("none") } else { slip })
}

test "one end is enough for a range" {
  range = each(`{"from": 1}`, `{"from": null, "to": 1}`, `{"to": null, "below": 1}`)
  expect mistakes_with("driver.points", range).all(found => found == "none")
  expect allowed_mistake("car.doors", range) == "none"
}

// The rest make a slip in one of the examples, where it would have changed a price.

test "a step that's for no coverage refuses the manual, and isn't dropped" {
  age = `"Age", "coverages": `
  expect first_example.edit_manual(age + `["BI", "PD", "COLL"]`, age + "[]").outcome()
    == `in the manual: steps, step "Age": its list of coverages is empty`
}

test "an empty list in a table refuses the manual, and no line is drawn past it" {
  expect first_example.edit_manual("[10000,", "[[],").outcome()
    == `in the manual: table "car values", row 2: the list of values for car.value is empty`
}

const maria_alone = """
  \{"effective_date": "2027-03-01", "facts": \{"territory": "01"\},
   "drivers": [\{"id": "Maria", "born": "1979-06-15", "facts": \{"good_student": false\},
     "incidents": [\{"date": "2025-08-10", "facts": \{"kind": "speeding"\}\}]\}],
   "cars": [\{"id": "hatchback", "facts": \{"value": 8000\}, "coverages": \{"PD": \{"limit": 50000\}\}\}]\}
  """

test "a minimum premium below zero refuses the manual" {
  minimum = `"minimum_premium": `
  alone = Example { ..second_example, household: maria_alone }
  expect alone.outcome() == "270.88"
  expect alone.edit_manual("{minimum}250", "{minimum}0").outcome() == "200.88"
  expect alone.edit_manual("{minimum}250", "{minimum}-250").outcome()
    == "in the manual: minimum_premium: -250.00 is below zero"
}

test "a word for the count of cars refuses the manual, and doesn't cost a discount" {
  count = `{"from": 2}`
  expect second_example.edit_manual(count, `[2, "3+"]`).outcome()
    == `in the manual: steps, step "Multi-car": car_count is a number, so it can't be "3+"`
  expect second_example.edit_manual(count, "[2, 3]").outcome() == "1954.64"
}

fn with_surcharges(members: Str) -> Example {
  opening = `"surcharges": {`
  second_example.edit_manual(
    opening,
    opening + `"keys": ["car_points"], ` + members + `}, "unused": {`,
  )
}

test "a word for a car's points refuses the manual only in a table that interpolates" {
  line = `"interpolate": {"to": 0.01}, "rows": [[0, 1.00], ["1 point", 1.15], [6, 1.30]]`
  rows = `"rows": [[0, 1.00], [1, 1.15], [2, 1.35], ["3+", 1.80]]`
  expect with_surcharges(line).outcome()
    == `in the manual: table "surcharges": car_points is a number, so it can't be "1 point"`
  expect with_surcharges(rows).outcome() == "1954.64"
}

fn with_good_student_for(coverages: Str) -> Example {
  condition = `"driver.good_student": true`
  second_example.edit_manual(condition, condition + `, "coverage": ` + coverages)
}

test "a step's condition can't name a coverage that the step isn't for" {
  expect with_good_student_for(each(`"COMP"`, `["BI", "COMP"]`)).outcome()
    == `in the manual: steps, step "Good student": `
      + `its condition names the coverage "COMP", which its list of coverages leaves out`
  expect with_good_student_for(`["BI", "PD"]`).outcome() == "2014.64"
}

test "a blank threshold refuses the manual, and doesn't charge everybody" {
  (threshold, blank) = (`{"from": 3}`, each(`{"from": null}`, `{}`))
  expect second_example.edit_manual(threshold, blank).outcome()
    == `in the manual: fee "State filing": the range for driver.points has no ends`
  expect second_example.with_allowed(`{"driver.age": ` + blank + "}").outcome()
    == "in the manual: allowed: the range for driver.age has no ends"
}

test "a null end beside a number is open, and a table's row with no ends fits every number" {
  (text, changed) = each(
    (`{"from": 3}`, `{"from": 3, "to": null}`),
    ("[[250, 1.15], [500, 1.00], [1000, 0.82]]", `[[{}, 1.00]]`),
  )
  expect second_example.edit_manual(text, changed).outcome() == "1954.64"
}

// Each slip that's added is named in place of all those that are already there.
test "a manual's sections are checked in a fixed order" {
  var example = second_example.edit_manual("[[250,", "[[[],")
  expect example.outcome()
    == `in the manual: table "deductibles", row 1: the list of values for choice.deductible is empty`

  example = example.edit_manual(`{"from": 3}`, `{}`)
  expect example.outcome()
    == `in the manual: fee "State filing": the range for driver.points has no ends`

  example = example.with_rules(`"stored": {"car.use": []}`)
  expect example.outcome() == "in the manual: stored: the list of values for car.use is empty"

  example = example.edit_manual(`{"table": "points"}`, `{"table": "point"}`)
  expect example.outcome() == `in the manual: driver_score, step "Points": there's no table "point"`

  example = example.edit_manual(`"Multi-car",`, `"Multi-car", "coverages": [],`)
  expect example.outcome()
    == `in the manual: steps, step "Multi-car": its list of coverages is empty`

  example = example.edit_manual(`{"table": "periods"}`, `{"table": "period"}`)
  expect example.outcome() == `in the manual: record.months: there's no table "period"`

  example = example.with_allowed(`{"driver.age": {}}`)
  expect example.outcome() == "in the manual: allowed: the range for driver.age has no ends"

  example = example.edit_manual(`"minimum_premium": 250`, `"minimum_premium": -250`)
  expect example.outcome() == "in the manual: minimum_premium: -250.00 is below zero"
}

test "a table's slips are named by their kind, and not by which row comes first" {
  place = `in the manual: table "car values"`
  var example = second_example.with_allowed(`{"car.value": {"from": 3000}}`)
  example = example.edit_manual("[10000,", `["10,000",`)
  expect example.outcome() == place + `: the manual doesn't allow car.value = "10,000"`

  example = example.edit_manual("[25000,", `["25000",`)
  expect example.outcome() == place + `: car.value has numbers, but "25000" is in quotes`

  example = example.edit_manual("[80000,", "[[],")
  expect example.outcome() == place + ", row 4: the list of values for car.value is empty"
}
