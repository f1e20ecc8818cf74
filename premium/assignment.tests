import premium { Facts, edited }
import ./helpers { first_example, maria, parsed, section, theo }
import ./manual { AssignmentRules }

// Ann is the riskiest driver. The van is worth more, but the coupe has two coverages.
const family = """
  \{
    "drivers": [
      \{"id": "bo", "facts": \{"risk": 1, "age": 19\}, "principal_car": "van"\},
      \{"id": "ann", "facts": \{"risk": 2.5, "age": 50\}, "principal_car": "van"\}
    ],
    "cars": [
      \{"id": "coupe", "facts": \{"value": 20\}, "coverages": \{"BI": \{\}, "COLL": \{\}\}\},
      \{"id": "junker", "facts": \{"value": 1\}, "coverages": \{"BI": \{\}\}\},
      \{"id": "van", "facts": \{"value": 30\}, "coverages": \{"BI": \{\}\}\}
    ]
  \}
  """

// Returns the driver of each car, under a manual that has these rules as well as its scores.
fn drivers_under(rules: Str, members: Str = family) -> Text {
  assignment = parsed<AssignmentRules>(
    `{"driver_score": [{"name": "risk", "start": {"fact": "driver.risk"}}], "spare_car": {},`
      + `"car_score": [{"name": "value", "start": {"fact": "car.value"}}], `
      + rules
      + "}"
  )
  manual = Contents { name: "test", coverages: ["BI", "COLL"], assignment, steps: [] }
  household = parsed<Household>(members)
  assigned = assign(manual, household) catch refusal { return "{refusal}" }
  assigned.pairing.driver_of
    .map(rated => if rated is some(at) { household.drivers[at].id } else { "spare" })
    .join(" ")
}

const down = `"direction": "highest_to_highest"`

test "the riskiest driver gets the car that the manual directs" {
  expect drivers_under(down) == "bo spare ann"
  expect drivers_under(`"direction": "highest_to_lowest"`) == "bo ann spare"
}

test "a car's score may be added up over its coverages" {
  expect drivers_under(down + `, "car_score_per_coverage": true`) == "ann spare bo"
}

test "only the drivers that the manual picks get their principal cars first" {
  expect drivers_under(down + `, "principals_first": {"driver.age": {"below": 25}}`)
    == "ann spare bo"
  expect drivers_under(down + `, "principals_first": {}`) == "bo spare ann"
}

test "a tie goes to the id that sorts first, wherever it's listed" {
  expect drivers_under(down, edited(family, "2.5", "1.00")) == "bo spare ann"
  expect drivers_under(down, edited(family, "30", "20")) == "ann spare bo"
}

test "a problem says who was being ranked or assigned" {
  expect drivers_under(down, edited(family, `"value": 1}`, `"worth": 1}`))
    == `ranking car "junker", step "value": car.value isn't given`
  expect drivers_under(down + `, "principals_first": {"driver.new": true}`)
    == `assigning driver "bo": driver.new isn't given`
}

const principals_first = first_example.with_rules(`"principals_first": {}`)

test "naming a principal driver doesn't hide the riskiest one" {
  drivers: List<Driver> = [Driver { ..maria(), principal_car: "wagon" }, theo()]
  sheet = principals_first.with_drivers(drivers).keeping(["wagon"]).quoted()
  expect sheet.premium == 1567.88
  expect section(sheet, "Assignment") == ["wagon Theo by rank", "(no car) Maria not rated"]
}

test "only a driver who is rated has first call on a car" {
  others: List<Driver> = [Driver { ..maria(), principal_car: "hatchback" }, theo()]
  sam = Driver {
    id: "Sam",
    facts: parsed<Facts>(`{"age": 45, "points": 6, "good_student": false}`),
  }

  two_cars = principals_first.keeping(["wagon", "hatchback"])

  by_rank = two_cars.with_drivers(others + [sam]).quoted()
  expect by_rank.premium == 1997.76
  expect section(by_rank, "Assignment")
    == ["wagon Theo by rank", "hatchback Sam by rank", "(no car) Maria not rated"]

  called = two_cars.with_drivers(others + [Driver { ..sam, principal_car: "wagon" }]).quoted()
  expect called.premium == 1899.76
  expect section(called, "Assignment")
    == ["wagon Sam principal driver", "hatchback Theo by rank", "(no car) Maria not rated"]
}

test "principals_first is still read for a driver who isn't rated" {
  drivers: List<Driver> = [Driver { ..maria(), principal_car: "wagon" }, theo()]
  owners_first = first_example.with_rules(`"principals_first": {"driver.owner": true}`)
  example = owners_first.with_drivers(drivers).keeping(["wagon"])
  expect example.quoted() fails Refusal {
    place: `assigning driver "Maria"`,
    problem: :missing_fact(_),
  }
}
