// Compares whole quotes with a slow, plain model that counts in Ints and shares no code with them.
import premium { Driver, Household, Manual, Worksheet }

// The ranges are small, so that ties and contested cars are common.
type Level = Int where 0 <= it <= 3
type Worth = Int where 0 <= it <= 30
type Dollars = Int where 0 <= it <= 900

data Person { level: Level, is_student: Bool, usual_car: Level? }
data Vehicle { worth: Worth, has_collision: Bool, trim: Level, is_laid_up: Bool }
type People = List<Person> where 1 <= it.size <= 4
type Vehicles = List<Vehicle> where 1 <= it.size <= 4

data Terms {
  base: Dollars,
  floor: Dollars,
  policy_minimum: Dollars,
  is_inverted: Bool,
  students_first: Bool,
  breaks_driver_ties: Bool,
  breaks_car_ties: Bool,
  stores_cars: Bool,
}

const manual_outline = """
  \{"name": "model", "coverages": ["BI", "COLL"], "minimum_premium": POLICY_MINIMUM,
   "tables": \{
     "levels": \{"keys": ["driver.level"], "rows": [[0, 0.95], [\{"from": 1, "to": 2\}, 1.25], [3, 2.05]]\},
     "worths": \{"keys": ["car.worth"], "interpolate": \{"to": 0.01\}, "rows": [[30, 2], [0, 0.5], [12, 1]]\}\},
   "assignment": \{
     "driver_score": [\{"name": "level", "start": \{"table": "levels"\}\}],
     "car_score": [\{"name": "worth", "start": \{"table": "worths"\}\}], "car_score_per_coverage": true,
     "driver_tie_break": DRIVER_TIES, "car_tie_break": CAR_TIES, "stored": STORED,
     "direction": "DIRECTION", "principals_first": PRINCIPALS, "spare_car": \{"level": 0\}\},
   "steps": [
     \{"name": "base", "start": BASE\},
     \{"name": "worth", "coverages": ["COLL"], "times": \{"table": "worths"\}\},
     \{"name": "level", "times": \{"table": "levels"\}\},
     \{"name": "cents", "round": \{"to": 0.01\}\},
     \{"name": "student", "when": \{"spare_car": false, "driver.student": true\}, "discount": 7\},
     \{"name": "fleet", "when": \{"car_count": \{"from": 2\}\}, "subtract": 12\},
     \{"name": "expense", "coverages": ["BI"], "add": 3.5\},
     \{"name": "floor", "minimum": FLOOR\},
     \{"name": "dimes", "round": \{"to": 0.1, "mode": "down"\}\}],
   "fees": [
     \{"name": "tag", "per": "car", "when": \{"driver_count": \{"from": 2\}\}, "amount": 1.25\},
     \{"name": "filing", "per": "driver", "when": \{"driver.level": 3\}, "amount": \{"table": "levels"\}\}]\}
  """

const driver_tie_break = `[{"name": "same", "start": 1}, `
  + `{"name": "student", "when": {"driver.student": true}, "discount": 7}]`

const car_tie_break = `[{"name": "trim", "start": {"fact": "car.trim"}}]`

fn manual_json(terms: Terms) -> Text {
  manual_outline
    .replace("POLICY_MINIMUM", "{terms.policy_minimum}")
    .replace(
      "DIRECTION",
      if terms.is_inverted { "highest_to_lowest" } else { "highest_to_highest" },
    )
    .replace("PRINCIPALS", if terms.students_first { `{"driver.student": true}` } else { "null" })
    .replace("DRIVER_TIES", if terms.breaks_driver_ties { driver_tie_break } else { "null" })
    .replace("CAR_TIES", if terms.breaks_car_ties { car_tie_break } else { "null" })
    .replace("STORED", if terms.stores_cars { `{"car.laid_up": true}` } else { "null" })
    .replace("BASE", "{terms.base}")
    .replace("FLOOR", "{terms.floor}")
}

fn household_json(people: People, vehicles: Vehicles, is_backward: Bool) -> Text {
  var drivers = List<Text>(), cars = List<Text>()
  for i, person in people {
    facts = "\{\"level\": {person.level}, \"student\": {person.is_student}\}"
    usual = if person.usual_car is some(n) { "\"c{n % vehicles.size}\"" } else { "null" }
    drivers.push("\{\"id\": \"d{i}\", \"facts\": {facts}, \"principal_car\": {usual}\}")
  }

  for i, vehicle in vehicles {
    chosen = if vehicle.has_collision { `{"COLL": {}, "BI": {}}` } else { `{"BI": {}}` }
    facts =
      "\{\"worth\": {vehicle.worth}, \"trim\": {vehicle.trim}, \"laid_up\": {vehicle.is_laid_up}\}"
    cars.push("\{\"id\": \"c{i}\", \"facts\": {facts}, \"coverages\": {chosen}\}")
  }

  if is_backward {
    drivers.reverse()
    cars.reverse()
  }

  "\{\"drivers\": [{drivers.join(", ")}], \"cars\": [{cars.join(", ")}]\}"
}

fn nearest(dividend: Int, divisor: Int) -> Int { (2 * dividend + divisor) / (2 * divisor) }

// Both factors are in hundredths.
fn level_factor(level: Level) -> Int { [95, 125, 125, 205][level] }

fn worth_factor(worth: Worth) -> Int {
  if worth <= 12 { 50 + nearest(50 * worth, 12) } else { 100 + nearest(100 * (worth - 12), 18) }
}

fn positions(count: Size) -> List<Int> { List.filled_by(count, i => i) }

// Returns the driver of each car that has one.
fn model_pairs(terms: Terms, people: People, vehicles: Vehicles) -> Map<Int, Int> {
  drivers = positions(people.size).sorted_by(i => {
    (-level_factor(people[i].level), terms.breaks_driver_ties and people[i].is_student, i)
  })

  var cars = positions(vehicles.size).sorted_by(i => {
    coverage_count = if vehicles[i].has_collision { 2 } else { 1 }
    tie_break = if terms.breaks_car_ties { vehicles[i].trim } else { 0 }
    (-worth_factor(vehicles[i].worth) * coverage_count, -tie_break * coverage_count, i)
  })

  if terms.is_inverted { cars.reverse() }

  stored = cars.filter(car => terms.stores_cars and vehicles[car].is_laid_up)
  in_use = cars.filter(car => not stored.has(car))

  var pairs = Map<Int, Int>()
  for driver in drivers.first_items(in_use.size) {
    if terms.students_first and people[driver].is_student and people[driver].usual_car is some(n) {
      car = n % vehicles.size
      if in_use.has(car) and not pairs.has(car) { pairs[car] = driver }
    }
  }

  for driver in drivers {
    if pairs.values().has(driver) { continue }
    if (in_use + stored).first_where(car => not pairs.has(car)) is some(free) {
      pairs[free] = driver
    }
  }

  pairs
}

// `worth` is none for BI.
fn model_cents(terms: Terms, person: Person?, worth: Worth?, car_count: Int) -> Int {
  factors = (worth.map(n => worth_factor(n)) else 100) * level_factor(person?.level else 0)
  cents = nearest(terms.base * factors, 100)
  var hundredths_of_cent = cents * if person?.is_student == true { 93 } else { 100 }
  if car_count >= 2 { hundredths_of_cent -= 120_000 }
  if worth is none { hundredths_of_cent += 35_000 }
  max(hundredths_of_cent, terms.floor * 10_000) / 1000 * 10
}

fn quoted(terms: Terms, people: People, vehicles: Vehicles, is_backward: Bool) -> Worksheet {
  household = Household.from_json(household_json(people, vehicles, is_backward))
  premium.quote(Manual.from_json(manual_json(terms)), household)
}

test "a quote agrees with the model, in whichever order the household is listed" (
  terms: Terms,
  people: People,
  vehicles: Vehicles,
  is_backward: Bool,
) {
  sheet = quoted(terms, people, vehicles, is_backward)
  pairs = model_pairs(terms, people, vehicles)
  var coverages = 0
  for i, vehicle in vehicles {
    person = pairs.get(i).map(driver => people[driver])
    var cents: List<Int> = [model_cents(terms, person, none, vehicles.size)]
    if vehicle.has_collision {
      cents.push(model_cents(terms, person, vehicle.worth, vehicles.size))
    }

    coverages += cents.sum()

    car = sheet.cars[if is_backward { vehicles.size - 1 - i } else { i }]
    expect car.driver == pairs.get(i).map(driver => "d{driver}")
    expect car.coverages.map(coverage => coverage.amount.units) == cents
  }

  tags = if people.size >= 2 { 125 * vehicles.size } else { 0 }
  filings = 205 * people.count(person => person.level == 3)
  expect sheet.premium.units == max(coverages, terms.policy_minimum * 100) + tags + filings
}

test "the cars in use have the drivers that they'd have if the stored cars were sold" (
  terms: Terms,
  people: People,
  vehicles: Vehicles,
) {
  manual = Manual.from_json(manual_json(Terms { ..terms, stores_cars: true }))
  household = Household.from_json(household_json(people, vehicles, false))
  kept = positions(vehicles.size).filter(i => not vehicles[i].is_laid_up)
  if kept.is_empty() { return }

  cars = kept.map(i => household.cars[i])
  drivers = household.drivers.map(driver => Driver {
    ..driver,
    principal_car: cars.first_where(car => driver.principal_car == car.id)?.id,
  })

  sheet = premium.quote(manual, household)
  sold = premium.quote(manual, Household { ..household, drivers, cars })
  expect kept.map(i => sheet.cars[i].driver) == sold.cars.map(car => car.driver)
}

type Amount = Decimal(8)

fn amount(text: Str) -> Amount {
  Amount.read(text) else panic("the worksheet has a number here")
}

// Does one printed step by hand. Returns none for a row that isn't a step.
fn by_hand(before: Amount, operation: Str, note: Str) -> Amount? {
  match operation.words().list() {
    ["start", figure] => amount(figure)
    ["x", figure] => before.mul(amount(figure), :down)
    ["+", figure] => before + amount(figure)
    ["-", figure] => before - amount(figure)
    ["less", percent] =>
      before.mul_div_decimal(100 - amount(percent.trim_suffix("%")), amount("100"), :down)
    ["at", "least", figure] => max(before, amount(figure))
    ["round"] if note == "to 0.01, half up" => before.round(2, :half_up)
    ["round"] if note == "to 0.1, down" => before.round(1, :down)
    ["skip"] => before
    else => none
  }
}

fn cells(line: Str) -> List<Text> {
  line.split_text("  ").map(cell => Text(cell.trim())).filter(cell => not cell.is_empty())
}

// The proofs end at the Worksheet. This reads only the text, as an underwriter would.
test "the printed worksheet checks out by hand" (terms: Terms, people: People, vehicles: Vehicles) {
  sheet = quoted(terms, people, vehicles, false)
  text = premium.worksheet_text(sheet)
  (working, some(summary)) = text.cut_text("\nSummary\n") else panic("there's a summary")
  (_, some(charges)) = working.cut_text("\nCar c0, ") else panic("there's a first car")

  var totals = List<Amount>()
  for line in charges.lines() {
    row = cells(line)
    if row.size < 3 { continue }
    if row[1].starts_with("start") { totals.push(0) }
    edit running = totals[totals.size - 1]
    expect by_hand(running, row[1], row.get(3) else "") == amount(row[2])
    running = amount(row[2])
  }

  expect summary.lines().map(line => amount(cells(line)[1])) == totals + [totals.sum()]
}

// Returns the printed line that gives each driver's or car's rank, by id.
fn rank_lines(sheet: Worksheet) -> Map<Text, List<Text>> {
  rows = premium.worksheet_text(sheet).lines().map(line => cells(line))
  ranked = rows.filter(row => row.get(1) == "score")
  Map.of(ranked, row => (Text(row[0].last_bytes(2)), row))
}

// The new ids sort the other way, so each rank that an id decided gets the opposite verdict.
fn renamed(id: Str) -> Text { "{id[..1]}{Char('z' - (id[1] - '0'))}" }

test "the worksheet marks just those whom a name ranked, and no other name changes a price" (
  terms: Terms,
  people: People,
  vehicles: Vehicles,
) {
  sheet = quoted(terms, people, vehicles, false)
  before = rank_lines(sheet)
  expect before.size == people.size + vehicles.size

  var members = household_json(people, vehicles, false)
  for id, _ in before { members = members.replace(id, renamed(id)) }
  other = premium.quote(Manual.from_json(manual_json(terms)), Household.from_json(members))
  after = rank_lines(other)

  for id, row in before {
    has_swapped = before.any((rival, rival_row) => {
      rival[0] == id[0] and (row < rival_row) != (after[renamed(id)] < after[renamed(rival)])
    })

    expect row.has("tied, ranked by id") == has_swapped
  }

  expect other.premium == sheet.premium or before.any((_, row) => row.has("tied, ranked by id"))
}
