import premium { edited }
import ./helpers { num, parsed }
import ./manual { AssignmentRules }

// Ann is the riskiest driver. The van is worth more, but the coupe has two coverages.
const family = """
  \{
    "drivers": [
      \{"id": "bo", "facts": \{"risk": 1, "age": 19\}, "principal_car": "van"\},
      \{"id": "ann", "facts": \{"risk": 2.5, "age": 50\}, "principal_car": "van"\}
    ],
    "cars": [
      \{"id": "coupe", "facts": \{"value": 20\}, "coverages": \{"BI": \{\}, "COLL": \{\}\}\},
      \{"id": "junker", "facts": \{"value": 1\}, "coverages": \{"BI": \{\}\}\},
      \{"id": "van", "facts": \{"value": 30\}, "coverages": \{"BI": \{\}\}\}
    ]
  \}
  """

// Returns the driver of each car, under a manual that has these rules as well as its scores.
fn drivers_under(rules: Str, members: Str = family) -> Text {
  assignment = parsed<AssignmentRules>(
    `{"driver_score": [{"name": "risk", "start": {"fact": "driver.risk"}}], "spare_car": {},`
      + `"car_score": [{"name": "value", "start": {"fact": "car.value"}}], `
      + rules
      + "}"
  )
  manual = Contents { name: "test", coverages: ["BI", "COLL"], assignment, steps: [] }
  household = parsed<Household>(members)
  assigned = assign(manual, household) catch refusal { return "{refusal}" }
  assigned.pairing.driver_of
    .map(rated => if rated is some(at) { household.drivers[at].id } else { "spare" })
    .join(" ")
}

const down = `"direction": "highest_to_highest"`

test "the riskiest driver gets the car that the manual directs" {
  expect drivers_under(down) == "bo spare ann"
  expect drivers_under(`"direction": "highest_to_lowest"`) == "bo ann spare"
}

test "a car's score may be added up over its coverages" {
  expect drivers_under(down + `, "car_score_per_coverage": true`) == "ann spare bo"
}

test "a car's score for a coverage reads that coverage's choices" {
  assignment = parsed<AssignmentRules>("""
    \{"driver_score": [], "direction": "highest_to_highest", "spare_car": \{\},
     "car_score": [\{"name": "limit", "start": \{"fact": "choice.limit"\}\}],
     "car_score_per_coverage": true\}
    """)
  manual = Contents { name: "test", coverages: ["BI", "COLL", "PD"], assignment, steps: [] }
  members = edited(family, `{"BI": {}, "COLL": {}}`, `{"PD": {"limit": 5}, "BI": {"limit": 20}}`)
  household = parsed<Household>(members)
  score = score_car(manual, household, household.cars[0], assignment.car_score)
  expect score.parts.map(part => "{part.coverage else "all"} {part.calculation.amount()}")
    == ["BI 20", "PD 5"]
  expect score.total == num("25")
}

test "only the drivers that the manual picks get their principal cars first" {
  expect drivers_under(down + `, "principals_first": {"driver.age": {"below": 25}}`)
    == "ann spare bo"
  expect drivers_under(down + `, "principals_first": {}`) == "bo spare ann"
}

test "a tie goes to the id that sorts first, wherever it's listed" {
  expect drivers_under(down, edited(family, "2.5", "1.00")) == "bo spare ann"
  expect drivers_under(down, edited(family, "30", "20")) == "ann spare bo"
}

test "a problem says who was being ranked or assigned" {
  expect drivers_under(down, edited(family, `"value": 1}`, `"worth": 1}`))
    == `ranking car "junker", step "value": car.value isn't given`
  expect drivers_under(down + `, "principals_first": {"driver.new": true}`)
    == `assigning driver "bo": driver.new isn't given`
}

test "nobody is ranked above someone with a higher score" (tenths: List<i8>) {
  // Whole scores are written without a point, so that the numbers differ in their places.
  totals = tenths.map(n => num(if n % 10 == 0 { "{n / 10}" } else { "{n}e-1" }))
  ranking = rank(totals.map(total => Score { id: "same", parts: [], total }), [])
  expect ranking.order.map(at => tenths[at]) == tenths.sorted().reversed()
}
