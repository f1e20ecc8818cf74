// Who is rated on which car under the example manual, and what the household then pays.
import premium { Car, Driver, Facts, Household, Manual, Worksheet, household_file, manual_file }
import ./helpers { parsed }

fn example() -> Household { parsed<Household>(household_file.utf8_lossy()) }
fn maria() -> Driver { example().drivers[0] }
fn theo() -> Driver { example().drivers[1] }
fn wagon() -> Car { example().cars[1] }
fn hatchback() -> Car { example().cars[2] }

// `rules` has more members for the example manual's assignment, each with a comma after it.
fn quoted(rules: Str, take drivers: List<Driver>, take cars: List<Car>) -> Worksheet {
  manual = Manual.from_json(manual_file.replace(`"direction"`, rules + `"direction"`))
  premium.quote(manual, Household { ..example(), drivers, cars })
}

// Returns the printed lines under a heading, without the padding between their columns.
fn section(sheet: Worksheet, title: Str) -> List<Text> {
  text = premium.worksheet_text(sheet)
  (_, some(rest)) = text.cut_text("\n{title}\n") else panic("the worksheet has that section")
  rest.cut_text("\n\n").0.lines().map(line => line.words().list().join(" "))
}

const principals_first = `"principals_first": {},`

test "naming a principal driver doesn't hide the riskiest one" {
  drivers: List<Driver> = [Driver { ..maria(), principal_car: "wagon" }, theo()]
  sheet = quoted(principals_first, drivers, [wagon()])
  expect sheet.premium == 1567.88
  expect section(sheet, "Assignment") == ["wagon Theo by rank", "(no car) Maria not rated"]
}

test "only a driver who is rated has first call on a car" {
  others: List<Driver> = [Driver { ..maria(), principal_car: "hatchback" }, theo()]
  sam = Driver {
    id: "Sam",
    facts: parsed<Facts>(`{"age": 45, "points": 6, "good_student": false}`),
  }

  cars: List<Car> = [wagon(), hatchback()]

  by_rank = quoted(principals_first, others + [sam], cars)
  expect by_rank.premium == 1997.76
  expect section(by_rank, "Assignment")
    == ["wagon Theo by rank", "hatchback Sam by rank", "(no car) Maria not rated"]

  called = quoted(principals_first, others + [Driver { ..sam, principal_car: "wagon" }], cars)
  expect called.premium == 1899.76
  expect section(called, "Assignment")
    == ["wagon Sam principal driver", "hatchback Theo by rank", "(no car) Maria not rated"]
}

test "principals_first is still read for a driver who isn't rated" {
  drivers: List<Driver> = [Driver { ..maria(), principal_car: "wagon" }, theo()]
  expect quoted(`"principals_first": {"driver.owner": true},`, drivers, [
    wagon(),
  ]) fails premium.Refusal { place: `assigning driver "Maria"`, problem: :missing_fact(_) }
}
