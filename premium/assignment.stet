// Ranks a household's drivers and cars by risk, and pairs them as the manual directs.
import json
import ./calculation { Calculation }
import ./facts { Subject }
import ./household { Car, Driver, Household }
import ./manual { Contents }
import ./number { Number }
import ./pairing { Pairing, is_order, pair }
import ./patterns { first_unmet }
import ./problems { Refusal }
import ./steps { calculate }

// `coverage` is none unless a car is scored for each of its coverages.
pub data ScorePart { coverage: Text?, calculation: Calculation }
pub data Score { id: Text, parts: List<ScorePart>, total: Number }

// `scores` is in the household's order. `order` has their positions, with the riskiest first.
pub data Ranking { scores: List<Score>, order: List<Size> }

// `principal_cars` has the car that each driver had first call on, if any.
pub data Assignment {
  drivers: Ranking,
  cars: Ranking,
  principal_cars: List<Size?>,
  pairing: Pairing,
}

pub fn assign(manual: Contents, household: Household) -> Assignment fails Refusal {
  claim if succeeds {
    result.pairing.is_complete(household.drivers.size, household.cars.size)
  }

  drivers = rank(household.drivers.map(driver => score_driver(manual, household, driver)))
  cars = rank(household.cars.map(car => score_car(manual, household, car)))
  principal_cars = household.drivers.map(driver => principal_car(manual, household, driver))
  car_order = match manual.assignment.direction {
    :highest_to_highest => cars.order
    :highest_to_lowest => cars.order.reversed()
  }

  pairing = pair(drivers.order, car_order, principal_cars)
  Assignment { drivers, cars, principal_cars, pairing }
}

// A tie goes by id, so that the order of a household's lists can't change its premium.
fn rank(take scores: List<Score>) -> Ranking {
  claim result.scores == old scores
    and result.order.size == result.scores.size
    and is_order(result.order)

  var order = List<Size>.filled_by(scores.size, position => position)
  order.sort_with((a, b) => is_riskier(scores[a], scores[b]))
  Ranking { scores, order }
}

fn is_riskier(a: Score, b: Score) -> Bool {
  comparison = a.total.compare(b.total)
  comparison > 0 or (comparison == 0 and a.id < b.id)
}

fn score_driver(manual: Contents, household: Household, driver: Driver) -> Score fails Refusal {
  subject = Subject { household, driver: driver.facts }
  place = "ranking driver {json.quote(driver.id)}"
  calculation = calculate(manual.assignment.driver_score, manual.tables, subject, place)
  add_up(driver.id, [ScorePart { coverage: none, calculation }])
}

fn score_car(manual: Contents, household: Household, car: Car) -> Score fails Refusal {
  rules = manual.assignment
  subject = Subject { household, car: car.facts }
  place = "ranking car {json.quote(car.id)}"
  if not rules.car_score_per_coverage {
    calculation = calculate(rules.car_score, manual.tables, subject, place)
    return add_up(car.id, [ScorePart { coverage: none, calculation }])
  }

  var parts = List<ScorePart>()
  for coverage in manual.coverages {
    choices = car.coverages.get(coverage) else continue
    covered = Subject { ..subject, coverage, choices }
    calculation = calculate(rules.car_score, manual.tables, covered, "{place}, {coverage}")
    parts.push(ScorePart { coverage, calculation })
  }

  add_up(car.id, parts)
}

fn add_up(id: Str, take parts: List<ScorePart>) -> Score {
  var total = Number.whole(0)
  for part in parts { total = total.plus(part.calculation.amount()) }
  Score { id, parts, total }
}

// Returns the position of the driver's principal car, if the manual gives them first call on it.
fn principal_car(manual: Contents, household: Household, driver: Driver) -> Size? fails Refusal {
  condition = try manual.assignment.principals_first
  car_id = try driver.principal_car
  unmet = first_unmet(condition, Subject { household, driver: driver.facts }) catch problem {
    fail Refusal { place: "assigning driver {json.quote(driver.id)}", problem }
  }

  if unmet is not none { return none }
  household.cars.find_where(car => car.id == car_id)
    else panic("a principal car is in the household")
}
