// Who is rated on which car under the example manual, and what the household then pays.
import premium { Car, Driver, Facts, Household, Manual, Worksheet, household_file, manual_file }
import ./helpers { parsed }

fn example() -> Household { parsed<Household>(household_file.utf8_lossy()) }
fn maria() -> Driver { example().drivers[0] }
fn theo() -> Driver { example().drivers[1] }
fn wagon() -> Car { example().cars[1] }
fn hatchback() -> Car { example().cars[2] }

// `rules` has more members for the example manual's assignment, each with a comma after it.
fn quoted(rules: Str, take drivers: List<Driver>, take cars: List<Car>) -> Worksheet {
  manual = Manual.from_json(manual_file.replace(`"direction"`, rules + `"direction"`))
  premium.quote(manual, Household { ..example(), drivers, cars })
}

// Returns the printed lines under a heading, without the padding between their columns.
fn section(sheet: Worksheet, title: Str) -> List<Text> {
  text = premium.worksheet_text(sheet)
  (_, some(rest)) = text.cut_text("\n{title}\n") else panic("the worksheet has that section")
  rest.cut_text("\n\n").0.lines().map(line => line.words().list().join(" "))
}

const principals_first = `"principals_first": {},`

test "naming a principal driver doesn't hide the riskiest one" {
  drivers: List<Driver> = [Driver { ..maria(), principal_car: "wagon" }, theo()]
  sheet = quoted(principals_first, drivers, [wagon()])
  expect sheet.premium == 1567.88
  expect section(sheet, "Assignment") == ["wagon Theo by rank", "(no car) Maria not rated"]
}

test "only a driver who is rated has first call on a car" {
  others: List<Driver> = [Driver { ..maria(), principal_car: "hatchback" }, theo()]
  sam = Driver {
    id: "Sam",
    facts: parsed<Facts>(`{"age": 45, "points": 6, "good_student": false}`),
  }

  cars: List<Car> = [wagon(), hatchback()]

  by_rank = quoted(principals_first, others + [sam], cars)
  expect by_rank.premium == 1997.76
  expect section(by_rank, "Assignment")
    == ["wagon Theo by rank", "hatchback Sam by rank", "(no car) Maria not rated"]

  called = quoted(principals_first, others + [Driver { ..sam, principal_car: "wagon" }], cars)
  expect called.premium == 1899.76
  expect section(called, "Assignment")
    == ["wagon Sam principal driver", "hatchback Theo by rank", "(no car) Maria not rated"]
}

test "principals_first is still read for a driver who isn't rated" {
  drivers: List<Driver> = [Driver { ..maria(), principal_car: "wagon" }, theo()]
  expect quoted(`"principals_first": {"driver.owner": true},`, drivers, [
    wagon(),
  ]) fails premium.Refusal { place: `assigning driver "Maria"`, problem: :missing_fact(_) }
}

// Returns the line that opens each driver's or car's part of a ranking.
fn ranks(sheet: Worksheet, title: Str) -> List<Text> {
  section(sheet, "{title}, riskiest first").filter(line => line[0].is_digit())
}

// She has Theo's score, but not his discount.
fn student(id: Str) -> Driver {
  Driver { id, facts: parsed<Facts>(`{"age": 18, "points": 0, "good_student": false}`) }
}

test "the ranking says where a name settled a tie" {
  sheet = quoted("", [maria(), student("Zoe"), theo()], [wagon()])
  expect sheet.cars[0].driver == "Theo" and sheet.premium == 1567.88
  expect ranks(sheet, "Drivers") == [
    "1. Theo score 2.45 tied, ranked by id",
    "2. Zoe score 2.45 tied, ranked by id",
    "3. Maria score 1.15",
  ]
}

const driver_tie_break = `"driver_tie_break": [{"name": "Level", "start": 1}, `
  + `{"name": "Good student", "when": {"driver.good_student": true}, "discount": 10}],`

test "a tie-break settles which driver is rated, whatever her name" {
  id = each("Ann", "Zoe")
  sheet = quoted(driver_tie_break, [theo(), student(id)], [wagon()])
  expect sheet.cars[0].driver == id and sheet.premium == 1739.88
  expect section(sheet, "Drivers, riskiest first") == [
    "1. {id} score 2.45",
    "Age start 2.45 2.45 ages, row 1: driver.age = 18",
    "Points x 1.00 2.45 points, row 1: driver.points = 0",
    "tie-break 1.00",
    "Level start 1 1.00",
    "Good student skip 1.00 doesn't apply: driver.good_student = false",
    "2. Theo score 2.45",
    "Age start 2.45 2.45 ages, row 1: driver.age = 17",
    "Points x 1.00 2.45 points, row 1: driver.points = 0",
    "tie-break 0.90",
    "Level start 1 1.00",
    "Good student less 10% 0.90",
  ]
}

const car_tie_break = `"car_tie_break": [{"name": "Level", "start": 1}, `
  + `{"name": "Limit", "coverages": ["BI", "PD"], "times": {"table": "limits"}}],`

fn with_limit(id: Str, limit: Str) -> Car {
  Car { id, coverages: Map.of_pairs([("BI", parsed<Facts>("\{\"limit\": \"{limit}\"\}"))]) }
}

test "a tie-break settles which car is riskier, whatever its id" {
  (low, high) = each(("a", "b"), ("b", "a"))
  cars: List<Car> = [with_limit(low, "25/50"), with_limit(high, "100/300")]
  sheet = quoted(car_tie_break, [maria(), theo()], cars)
  expect sheet.cars[1].driver == "Theo" and sheet.premium == 816.76
  expect ranks(sheet, "Cars") == ["1. {high} score 212.00", "2. {low} score 212.00"]
  expect car_tie_breaks(sheet) == ["tie-break 1.48", "tie-break 1.00"]
}

fn car_tie_breaks(sheet: Worksheet) -> List<Text> {
  section(sheet, "Cars, riskiest first").filter(line => line.starts_with("tie-break"))
}

test "a car's tie-break is added up over its coverages, even if it isn't tied" {
  // That's 1.22 for BI, 1.06 for PD and 1 for COLL.
  expect car_tie_breaks(quoted(car_tie_break, [theo()], [wagon()])) == ["tie-break 3.28"]
}

test "an entry that a tie-break lacks stops the quote, tied or not" {
  other = if each(true, false) { with_limit("a", "25/50") } else { wagon() }
  cars: List<Car> = [other, with_limit("b", "250/500")]
  expect quoted(car_tie_break, [maria(), theo()], cars) fails premium.Refusal { place, problem }
    and place == `ranking car "b", tie-break, BI, step "Limit"`
    and "{problem}" == `table "limits" has no entry for coverage = "BI", choice.limit = "250/500"`
}
