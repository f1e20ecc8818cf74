import premium { AssignmentRules, Facts, Worksheet }
import ./helpers { first_example, maria, num, parsed, section, theo }

test "a car's score for a coverage reads that coverage's choices" {
  assignment = parsed<AssignmentRules>("""
    \{"driver_score": [], "direction": "highest_to_highest", "spare_car": \{\},
     "car_score": [\{"name": "limit", "start": \{"fact": "choice.limit"\}\}],
     "car_score_per_coverage": true\}
    """)
  manual = Contents { name: "test", coverages: ["BI", "COLL", "PD"], assignment, steps: [] }
  choices = parsed<Map<Text, Facts>>(`{"PD": {"limit": 5}, "BI": {"limit": 20}}`)
  coupe = Car { id: "coupe", coverages: choices }
  household = Household { drivers: [maria()], cars: [coupe] }
  score = score_car(manual, household, coupe, assignment.car_score)
  expect score.parts.map(part => "{part.coverage else "all"} {part.calculation.amount()}")
    == ["BI 20", "PD 5"]
  expect score.total == num("25")
}

test "nobody is ranked above someone with a higher score" (tenths: List<i8>) {
  // Whole scores are written without a point, so that the numbers differ in their places.
  totals = tenths.map(n => num(if n % 10 == 0 { "{n / 10}" } else { "{n}e-1" }))
  ranking = rank(totals.map(total => Score { id: "same", parts: [], total }), [])
  expect ranking.order.map(at => tenths[at]) == tenths.sorted().reversed()
}

fn wagon() -> Car { first_example.family().cars[1] }

// Returns the line that opens each driver's or car's part of a ranking.
fn ranks(sheet: Worksheet, title: Str) -> List<Text> {
  section(sheet, "{title}, riskiest first").filter(line => line[0].is_digit())
}

// She has Theo's score, but not his discount.
fn student(id: Str) -> Driver {
  Driver { id, facts: parsed<Facts>(`{"age": 18, "points": 0, "good_student": false}`) }
}

test "the ranking says where a name settled a tie" {
  sheet = first_example.with_drivers([maria(), student("Zoe"), theo()]).keeping(["wagon"]).quoted()
  expect sheet.cars[0].driver == "Theo" and sheet.premium == 1567.88
  expect ranks(sheet, "Drivers") == [
    "1. Theo score 2.45 tied, ranked by id",
    "2. Zoe score 2.45 tied, ranked by id",
    "3. Maria score 1.15",
  ]
}

const driver_tie_break = first_example.with_rules(
  `"driver_tie_break": [{"name": "Level", "start": 1}, `
    + `{"name": "Good student", "when": {"driver.good_student": true}, "discount": 10}]`
)

test "a tie-break settles which driver is rated, whatever her name" {
  id = each("Ann", "Zoe")
  sheet = driver_tie_break.with_drivers([theo(), student(id)]).keeping(["wagon"]).quoted()
  expect sheet.cars[0].driver == id and sheet.premium == 1739.88
  expect section(sheet, "Drivers, riskiest first") == [
    "1. {id} score 2.45",
    "Age start 2.45 2.45 ages, row 1: driver.age = 18",
    "Points x 1.00 2.45 points, row 1: driver.points = 0",
    "tie-break 1.00",
    "Level start 1 1.00",
    "Good student skip 1.00 doesn't apply: driver.good_student = false",
    "2. Theo score 2.45",
    "Age start 2.45 2.45 ages, row 1: driver.age = 17",
    "Points x 1.00 2.45 points, row 1: driver.points = 0",
    "tie-break 0.90",
    "Level start 1 1.00",
    "Good student less 10% 0.90",
  ]
}

const car_tie_break = first_example.with_rules(
  `"car_tie_break": [{"name": "Level", "start": 1}, `
    + `{"name": "Limit", "coverages": ["BI", "PD"], "times": {"table": "limits"}}]`
)

fn with_limit(id: Str, limit: Str) -> Car {
  Car { id, coverages: Map.of_pairs([("BI", parsed<Facts>("\{\"limit\": \"{limit}\"\}"))]) }
}

test "a tie-break settles which car is riskier, whatever its id" {
  (low, high) = each(("a", "b"), ("b", "a"))
  cars: List<Car> = [with_limit(low, "25/50"), with_limit(high, "100/300")]
  sheet = car_tie_break.with_cars(cars).quoted()
  expect sheet.cars[1].driver == "Theo" and sheet.premium == 816.76
  expect ranks(sheet, "Cars") == ["1. {high} score 212.00", "2. {low} score 212.00"]
  expect car_tie_breaks(sheet) == ["tie-break 1.48", "tie-break 1.00"]
}

fn car_tie_breaks(sheet: Worksheet) -> List<Text> {
  section(sheet, "Cars, riskiest first").filter(line => line.starts_with("tie-break"))
}

test "a car's tie-break is added up over its coverages, even if it isn't tied" {
  // That's 1.22 for BI, 1.06 for PD and 1 for COLL.
  sheet = car_tie_break.with_drivers([theo()]).keeping(["wagon"]).quoted()
  expect car_tie_breaks(sheet) == ["tie-break 3.28"]
}

test "an entry that a tie-break lacks stops the quote, tied or not" {
  other = if each(true, false) { with_limit("a", "25/50") } else { wagon() }
  cars: List<Car> = [other, with_limit("b", "250/500")]
  expect car_tie_break.with_cars(cars).quoted() fails Refusal { place, problem }
    and place == `ranking car "b", tie-break, BI, step "Limit"`
    and "{problem}" == `table "limits" has no entry for coverage = "BI", choice.limit = "250/500"`
}
