// Ranks a household's drivers and cars by risk, and pairs them as the manual directs.
import json
import ./calculation { Calculation }
import ./facts { Subject }
import ./fractions { Fraction, are_same, fraction }
import ./household { Car, Driver, Household }
import ./manual { Contents }
import ./number { Number, in_common_units, is_equal, is_less }
import ./pairing { Pairing, is_order, pair }
import ./patterns { first_unmet, holds }
import ./problems { Refusal }
import ./steps { calculate, found_all, is_cause, is_worked }

// `coverage` is none unless a car is scored for each of its coverages.
pub data ScorePart { coverage: Text?, calculation: Calculation }
pub data Score { id: Text, parts: List<ScorePart>, total: Number }

// `scores` is in the household's order. `order` has their positions, with the riskiest first.
pub data Ranking { scores: List<Score>, order: List<Size> }

// `principal_cars` has the car, if any, that each driver has first call on if they're rated.
pub data Assignment {
  drivers: Ranking,
  cars: Ranking,
  principal_cars: List<Size?>,
  pairing: Pairing,
}

// The drivers and cars are scored and ranked, and are paired in the manual's direction.
pub spec fn Assignment.follows(self, manual: Contents, household: Household) -> Bool {
  car_order = if manual.assignment.direction is :highest_to_highest {
    @cars.order
  } else {
    @cars.order.reversed()
  }

  @drivers.scores.size == household.drivers.size
    and @cars.scores.size == household.cars.size
    and @principal_cars.size == household.drivers.size
    and (every i, driver in household.drivers {
      is_driver_score(@drivers.scores[i], driver, manual, household)
        and is_first_call(@principal_cars[i], driver, manual, household)
    })
    and (every i, car in household.cars { is_car_score(@cars.scores[i], car, manual, household) })
    and @drivers.is_riskiest_first()
    and @cars.is_riskiest_first()
    and @pairing.is_in_order(@drivers.order, car_order, @principal_cars)
}

// Each is listed once, and nobody comes after one that they outrank.
pub spec fn Ranking.is_riskiest_first(self) -> Bool {
  @order.size == @scores.size and is_order(@order) and every j in 0..@order.size {
    every i in 0..j { not outranks(@scores[@order[j]], @scores[@order[i]]) }
  }
}

pub spec fn outranks(a: Score, b: Score) -> Bool {
  is_less(b.total, a.total) or (is_equal(a.total, b.total) and a.id < b.id)
}

pub spec fn is_driver_score(
  score: Score,
  driver: Driver,
  manual: Contents,
  household: Household,
) -> Bool {
  subject = Subject { household, driver: driver.facts }
  score.is_total_for(driver.id)
    and score.parts is [only]
    and only.coverage is none
    and is_worked(only.calculation.lines, manual.assignment.driver_score, manual.tables, subject)
}

// A car has one part to its score, or else one for each of its coverages.
pub spec fn is_car_score(score: Score, car: Car, manual: Contents, household: Household) -> Bool {
  score.is_total_for(car.id)
    and (every part in score.parts { is_car_part(part, car, manual, household) })
    and if manual.assignment.car_score_per_coverage {
      chosen = manual.coverages.filter(name => car.coverages.has(name))
      score.parts.size == chosen.size
        and every i, part in score.parts { part.coverage == chosen[i] }
    } else {
      score.parts is [only] and only.coverage is none
    }
}

pub spec fn is_car_part(part: ScorePart, car: Car, manual: Contents, household: Household) -> Bool {
  subject = if part.coverage is some(coverage) {
    Subject { household, car: car.facts, coverage, choices: car.coverages.get(coverage) }
  } else {
    Subject { household, car: car.facts }
  }

  is_worked(part.calculation.lines, manual.assignment.car_score, manual.tables, subject)
}

pub spec fn Score.is_total_for(self, id: Str) -> Bool {
  @id == id and are_same(fraction(@total), sum_of(@parts))
}

// Adds up the parts' last lines.
pub spec fn sum_of(parts: [ScorePart]) -> Fraction {
  last = parts.last() else return Fraction { top: 0, bottom: 1 }
  lines = last.calculation.lines
  sum_of(parts[..parts.size - 1]).plus(fraction(lines[lines.size - 1].amount))
}

// A driver who is rated has first call on a car if it's their principal car, and they meet the
// manual's condition.
pub spec fn is_first_call(
  call: Size?,
  driver: Driver,
  manual: Contents,
  household: Household,
) -> Bool {
  if manual.assignment.principals_first is some(condition)
      and driver.principal_car is some(id)
      and holds(condition, Subject { household, driver: driver.facts }) {
    call is some(at) and at < household.cars.size and household.cars[at].id == id
  } else {
    call is none
  }
}

pub fn assign(manual: Contents, household: Household) -> Assignment fails Refusal {
  proved require manual.has_starts()
  claim if succeeds {
    result.pairing.is_complete(household.drivers.size, household.cars.size)
  }

  claim if succeeds { result.follows(manual, household) }
  claim if succeeds { result.pairing.skips_nobody(result.drivers.order) }
  claim if fails refusal { is_cause(refusal.problem, manual.tables) } else { found_all() }

  drivers = rank(household.drivers.map(driver => score_driver(manual, household, driver)))
  cars = rank(household.cars.map(car => score_car(manual, household, car)))
  principal_cars = household.drivers.map(driver => principal_car(manual, household, driver))
  car_order = match manual.assignment.direction {
    :highest_to_highest => cars.order
    :highest_to_lowest => cars.order.reversed()
  }

  pairing = pair(drivers.order, car_order, principal_cars)
  Assignment { drivers, cars, principal_cars, pairing }
}

// A tie goes by id, so that the order of a household's lists can't change its premium.
fn rank(take scores: List<Score>) -> Ranking {
  claim identical(result.scores, old scores) and result.is_riskiest_first()

  // Number.compare allocates, so it can't be proved to return, as a sort's comparison has to.
  totals = in_common_units(scores.map(score => score.total))
  var order = List<Size>.filled_by(scores.size, position => position)
  order.sort_with((a, b) => {
    comparison = totals[a].compare(totals[b])
    comparison > 0 or (comparison == 0 and scores[a].id < scores[b].id)
  })

  Ranking { scores, order }
}

fn score_driver(manual: Contents, household: Household, driver: Driver) -> Score fails Refusal {
  proved require manual.has_starts()
  claim if succeeds { is_driver_score(result, driver, manual, household) }
  claim if fails refusal { is_cause(refusal.problem, manual.tables) } else { found_all() }

  subject = Subject { household, driver: driver.facts }
  place = "ranking driver {json.quote(driver.id)}"
  calculation = calculate(manual.assignment.driver_score, manual.tables, subject, place)
  add_up(driver.id, [ScorePart { coverage: none, calculation }])
}

fn score_car(manual: Contents, household: Household, car: Car) -> Score fails Refusal {
  proved require manual.has_starts()
  claim if succeeds { is_car_score(result, car, manual, household) }
  claim if fails refusal { is_cause(refusal.problem, manual.tables) } else { found_all() }

  rules = manual.assignment
  subject = Subject { household, car: car.facts }
  place = "ranking car {json.quote(car.id)}"
  if not rules.car_score_per_coverage {
    calculation = calculate(rules.car_score, manual.tables, subject, place)
    return add_up(car.id, [ScorePart { coverage: none, calculation }])
  }

  var parts = List<ScorePart>()
  for at, coverage in manual.coverages {
    spec chosen = manual.coverages[..at].filter(name => car.coverages.has(name))

    invariant parts.size == chosen.size and every i, part in parts { part.coverage == chosen[i] }
    invariant found_all()

    choices = car.coverages.get(coverage) else continue
    covered = Subject { ..subject, coverage, choices }
    calculation = calculate(rules.car_score, manual.tables, covered, "{place}, {coverage}")
    parts.push(ScorePart { coverage, calculation })
  }

  add_up(car.id, parts)
}

fn add_up(id: Str, take parts: List<ScorePart>) -> Score {
  claim result.is_total_for(id) and identical(result.parts, old parts)

  var total = Number.whole(0)
  for at, part in parts {
    // The total so far is exact.
    invariant are_same(fraction(total), sum_of(parts[..at]))

    amount = part.calculation.amount()
    sum = total.plus(amount)
    proof fractions.same_sum(sum, total, amount, sum_of(parts[..at]), fraction(amount))
    total = sum
  }

  Score { id, parts, total }
}

// Returns the position of the driver's principal car, if they meet the condition for first call.
fn principal_car(manual: Contents, household: Household, driver: Driver) -> Size? fails Refusal {
  claim if succeeds { is_first_call(result, driver, manual, household) }
  claim if fails refusal { is_cause(refusal.problem, manual.tables) } else { found_all() }

  condition = try manual.assignment.principals_first
  car_id = try driver.principal_car
  unmet = first_unmet(condition, Subject { household, driver: driver.facts }) catch problem {
    fail Refusal { place: "assigning driver {json.quote(driver.id)}", problem }
  }

  if unmet is not none { return none }
  household.cars.find_where(car => car.id == car_id)
    else panic("a principal car is in the household")
}
