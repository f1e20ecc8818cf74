// Ranks a household's drivers and cars by risk, and pairs them as the manual directs.
import big { Integer }
import json
import ./calculation { Calculation }
import ./facts { Subject }
import ./fractions { Fraction, are_same, fraction }
import ./household { Car, Driver, Household }
import ./manual { Contents, Direction }
import ./number { Number, in_common_units, is_less }
import ./pairing { Pairing, is_among, is_order, pair, still_an_order }
import ./patterns { first_unmet, holds }
import ./problems { Refusal }
import ./steps { Step, calculate, found_all, is_cause, is_worked, starts_once }

// `coverage` is none unless a car is scored for each of its coverages.
pub data ScorePart { coverage: Text?, calculation: Calculation }
pub data Score { id: Text, parts: List<ScorePart>, total: Number }

pub data Ranking {
  scores: List<Score>,      // in the household's order
  tie_breaks: List<Score>,  // in the same order, or empty if the manual has no tie-break
  order: List<Size>,        // their positions, with the riskiest first
  is_tied: List<Bool>,      // for each item of `order`, whether it took an id to rank it
}

// `principal_cars` has the car, if any, that each driver has first call on if they're rated on a
// car in use.
pub data Assignment {
  drivers: Ranking,
  cars: Ranking,
  is_stored: List<Bool>,  // for each car, in the household's order
  in_use: List<Size>,     // the positions of the cars that aren't stored, with the riskiest first
  principal_cars: List<Size?>,
  pairing: Pairing,
}

// The drivers and cars are scored and ranked, and are paired in the manual's direction.
pub spec fn Assignment.follows(self, manual: Contents, household: Household) -> Bool {
  @drivers.ranks_drivers(manual, household)
    and @cars.ranks_cars(manual, household)
    and @is_stored.size == household.cars.size
    and (every i, car in household.cars { @is_stored[i] == meets_stored(car, manual, household) })
    and @principal_cars.size == household.drivers.size
    and (every i, driver in household.drivers {
      is_first_call(@principal_cars[i], driver, manual, household)
    })
    and @is_paired(manual.assignment.direction)
}

pub spec fn Assignment.is_paired(self, direction: Direction) -> Bool {
  car_order = if direction is :highest_to_highest { @cars.order } else { @cars.order.reversed() }

  in_use = car_order.filter(car => not @stores(car))
  stored = car_order.filter(car => @stores(car))
  @in_use == @cars.order.filter(car => not @stores(car))
    and @pairing.is_in_order(@drivers.order, in_use, stored, @principal_cars)
    and @pairing.left_over == @drivers.order[min(@drivers.order.size, car_order.size)..]
}

pub spec fn Assignment.stores(self, car: Int) -> Bool { @is_stored.get(car) == true }

// `in_use` has just the cars that aren't stored, and the riskiest drivers fill them.
pub spec fn Assignment.fills_cars_in_use(self) -> Bool {
  car_count = @pairing.driver_of.size
  (every car in @in_use { car < car_count })
    and (every car in 0..car_count { is_among(car, @in_use) != @stores(car) })
    and @pairing.fills_first(@drivers.order, @in_use)
}

// If a stored car has a driver, so has every car in use, and none of those ranks lower.
pub spec fn Assignment.serves_use_first(self) -> Bool {
  every stored, on_stored in @pairing.driver_of {
    every used, on_used in @pairing.driver_of {
      if @stores(stored) and not @stores(used) and on_stored is some(driver) {
        on_used is some(other) and not @drivers.outranks(driver, other)
      }
    }
  }
}

pub spec fn Ranking.ranks_drivers(self, manual: Contents, household: Household) -> Bool {
  @is_riskiest_first()
    and @marks_ties()
    and are_driver_scores(@scores, manual.assignment.driver_score, manual, household)
    and if manual.assignment.driver_tie_break is some(steps) {
      are_driver_scores(@tie_breaks, steps, manual, household)
    } else {
      @tie_breaks.size == 0
    }
}

pub spec fn Ranking.ranks_cars(self, manual: Contents, household: Household) -> Bool {
  @is_riskiest_first()
    and @marks_ties()
    and are_car_scores(@scores, manual.assignment.car_score, manual, household)
    and if manual.assignment.car_tie_break is some(steps) {
      are_car_scores(@tie_breaks, steps, manual, household)
    } else {
      @tie_breaks.size == 0
    }
}

// Each is listed once, and nobody comes after one that they outrank.
pub spec fn Ranking.is_riskiest_first(self) -> Bool {
  @order.size == @scores.size and is_order(@order) and every j in 0..@order.size {
    every i in 0..j { not @outranks(@order[j], @order[i]) }
  }
}

// The higher score is riskier, then the higher tie-break, and only then the id that sorts first.
pub spec fn Ranking.outranks(self, a: Size, b: Size) -> Bool {
  is_higher(@scores, a, b)
    or (not is_higher(@scores, b, a) and is_higher(@tie_breaks, a, b))
    or (@are_tied(a, b) and max(a, b) < @scores.size and @scores[a].id < @scores[b].id)
}

pub spec fn Ranking.are_tied(self, a: Size, b: Size) -> Bool {
  not (is_higher(@scores, a, b) or is_higher(@scores, b, a))
    and not (is_higher(@tie_breaks, a, b) or is_higher(@tie_breaks, b, a))
}

pub spec fn is_higher(scores: [Score], a: Size, b: Size) -> Bool {
  max(a, b) < scores.size and is_less(scores[b].total, scores[a].total)
}

// Those who are tied with another are marked, and nobody else is.
pub spec fn Ranking.marks_ties(self) -> Bool {
  @is_tied.size == @order.size and every i in 0..@order.size {
    @is_tied[i] == any j in 0..@order.size { j != i and @are_tied(@order[i], @order[j]) }
  }
}

pub spec fn are_driver_scores(
  scores: [Score],
  steps: [Step],
  manual: Contents,
  household: Household,
) -> Bool {
  scores.size == household.drivers.size and every i, driver in household.drivers {
    is_driver_score(scores[i], driver, steps, manual, household)
  }
}

pub spec fn are_car_scores(
  scores: [Score],
  steps: [Step],
  manual: Contents,
  household: Household,
) -> Bool {
  scores.size == household.cars.size
    and every i, car in household.cars { is_car_score(scores[i], car, steps, manual, household) }
}

pub spec fn is_driver_score(
  score: Score,
  driver: Driver,
  steps: [Step],
  manual: Contents,
  household: Household,
) -> Bool {
  subject = Subject { household, driver: driver.facts }
  score.is_total_for(driver.id)
    and score.parts is [only]
    and only.coverage is none
    and is_worked(only.calculation.lines, steps, manual.tables, subject)
}

// A car has one part to its score, or else one for each of its coverages.
pub spec fn is_car_score(
  score: Score,
  car: Car,
  steps: [Step],
  manual: Contents,
  household: Household,
) -> Bool {
  score.is_total_for(car.id)
    and (every part in score.parts { is_car_part(part, car, steps, manual, household) })
    and if manual.assignment.car_score_per_coverage {
      chosen = manual.coverages.filter(name => car.coverages.has(name))
      score.parts.size == chosen.size
        and every i, part in score.parts { part.coverage == chosen[i] }
    } else {
      score.parts is [only] and only.coverage is none
    }
}

pub spec fn is_car_part(
  part: ScorePart,
  car: Car,
  steps: [Step],
  manual: Contents,
  household: Household,
) -> Bool {
  subject = if part.coverage is some(coverage) {
    Subject { household, car: car.facts, coverage, choices: car.coverages.get(coverage) }
  } else {
    Subject { household, car: car.facts }
  }

  is_worked(part.calculation.lines, steps, manual.tables, subject)
}

pub spec fn Score.is_total_for(self, id: Str) -> Bool {
  @id == id and are_same(fraction(@total), sum_of(@parts))
}

// Adds up the parts' last lines.
pub spec fn sum_of(parts: [ScorePart]) -> Fraction {
  last = parts.last() else return Fraction { top: 0, bottom: 1 }
  lines = last.calculation.lines
  sum_of(parts[..parts.size - 1]).plus(fraction(lines[lines.size - 1].amount))
}

pub spec fn meets_stored(car: Car, manual: Contents, household: Household) -> Bool {
  manual.assignment.stored is some(condition)
    and holds(condition, Subject { household, car: car.facts })
}

// A driver who is rated on a car in use has first call on their principal car, if it isn't stored
// and they meet the manual's condition.
pub spec fn is_first_call(
  call: Size?,
  driver: Driver,
  manual: Contents,
  household: Household,
) -> Bool {
  if manual.assignment.principals_first is some(condition)
      and driver.principal_car is some(id)
      and holds(condition, Subject { household, driver: driver.facts })
      and not (any car in household.cars {
        car.id == id and meets_stored(car, manual, household)
      }) {
    call is some(at) and at < household.cars.size and household.cars[at].id == id
  } else {
    call is none
  }
}

pub fn assign(manual: Contents, household: Household) -> Assignment fails Refusal {
  proved require manual.has_starts()
  claim if succeeds {
    result.pairing.is_complete(household.drivers.size, household.cars.size)
  }

  claim if succeeds { result.follows(manual, household) }
  claim if succeeds { result.pairing.skips_nobody(result.drivers.order) }
  claim if succeeds { result.fills_cars_in_use() }
  claim if fails refusal { is_cause(refusal.problem, manual.tables) } else { found_all() }

  drivers = rank_drivers(manual, household)
  cars = rank_cars(manual, household)
  is_stored = household.cars.map(car => is_car_stored(manual, household, car))
  principal_cars =
    household.drivers.map(driver => principal_car(manual, household, driver, is_stored))
  pair_ranked(manual.assignment.direction, drivers, cars, is_stored, principal_cars)
}

fn pair_ranked(
  direction: Direction,
  take drivers: Ranking,
  take cars: Ranking,
  take is_stored: List<Bool>,
  take principal_cars: List<Size?>,
) -> Assignment {
  proved require is_order(drivers.order) and is_order(cars.order)
  proved require is_stored.size == cars.order.size
  proved require every call in principal_cars {
    if call is some(car) { is_stored.get(car) == false }
  }

  claim identical(result.drivers, old drivers) and identical(result.cars, old cars)
  claim result.is_stored == old is_stored and result.principal_cars == old principal_cars
  claim result.pairing.is_complete(result.drivers.order.size, result.cars.order.size)
  claim result.is_paired(direction)
  claim result.pairing.skips_nobody(result.drivers.order)
  claim result.fills_cars_in_use()

  car_order = match direction {
    :highest_to_highest => cars.order
    :highest_to_lowest => cars.order.reversed()
  }

  first = car_order.filter(car => not is_stored[car])
  last = car_order.filter(car => is_stored[car])
  in_use = cars.order.filter(car => not is_stored[car])
  proof {
    still_an_order(car_order, cars.order)
    permutation_partition(car_order, car => not is_stored[car], car => is_stored[car])
    still_an_order(first + last, car_order)
    permutation_filter(car_order, cars.order, car => not is_stored[car])
    keeps_those_in_use(car_order, is_stored)
    keeps_those_in_use(cars.order, is_stored)
  }

  pairing = pair(drivers.order, first, last, principal_cars)
  Assignment { drivers, cars, is_stored, in_use, principal_cars, pairing }
}

fn rank_drivers(manual: Contents, household: Household) -> Ranking fails Refusal {
  proved require manual.has_starts()
  claim if succeeds { result.ranks_drivers(manual, household) }
  claim if fails refusal { is_cause(refusal.problem, manual.tables) } else { found_all() }

  rules = manual.assignment
  drivers = household.drivers
  scores = drivers.map(driver => score_driver(manual, household, driver, rules.driver_score))
  steps = rules.driver_tie_break else return rank(scores, [])
  rank(scores, drivers.map(driver => score_driver(manual, household, driver, steps, ", tie-break")))
}

fn rank_cars(manual: Contents, household: Household) -> Ranking fails Refusal {
  proved require manual.has_starts()
  claim if succeeds { result.ranks_cars(manual, household) }
  claim if fails refusal { is_cause(refusal.problem, manual.tables) } else { found_all() }

  rules = manual.assignment
  cars = household.cars
  scores = cars.map(car => score_car(manual, household, car, rules.car_score))
  steps = rules.car_tie_break else return rank(scores, [])
  rank(scores, cars.map(car => score_car(manual, household, car, steps, ", tie-break")))
}

// What's still tied goes by id, so that the order of a household's lists can't change its premium.
fn rank(take scores: List<Score>, take tie_breaks: List<Score>) -> Ranking {
  require tie_breaks.is_empty() or tie_breaks.size == scores.size
  claim identical(result.scores, old scores) and identical(result.tie_breaks, old tie_breaks)
  claim result.is_riskiest_first()
  claim result.marks_ties()

  totals = Totals { scores: totals_of(scores), tie_breaks: totals_of(tie_breaks) }
  order = totals.riskiest_first(scores)
  Ranking { scores, tie_breaks, is_tied: totals.find_ties(order), order }
}

// Number.compare allocates, so it can't be proved to return, as a sort's comparison has to. These
// are whole numbers that compare as the totals do.
data Totals { scores: List<Integer>, tie_breaks: List<Integer> }
  where tie_breaks.is_empty() or tie_breaks.size == scores.size

fn totals_of(scores: [Score]) -> List<Integer> {
  claim result.size == scores.size
  claim every a in 0..scores.size {
    every b in 0..scores.size { is_higher(scores, a, b) == is_above(result, a, b) }
  }

  in_common_units(scores.map(score => score.total))
}

spec fn Totals.is_riskier(self, a: Size, b: Size) -> Bool {
  is_above(@scores, a, b) or (not is_above(@scores, b, a) and is_above(@tie_breaks, a, b))
}

spec fn is_above(totals: [Integer], a: Size, b: Size) -> Bool {
  max(a, b) < totals.size and totals[a].value() > totals[b].value()
}

// Returns 1 if the manual makes position `a` riskier than `b`, -1 if less risky, and 0 for a tie.
fn Totals.compare(self, a: Size, b: Size) -> Int {
  by_score = @scores[a].compare(@scores[b])
  if by_score != 0 or @tie_breaks.is_empty() { return by_score }
  @tie_breaks[a].compare(@tie_breaks[b])
}

fn Totals.riskiest_first(self, scores: [Score]) -> List<Size> {
  require scores.size == @scores.size
  claim result.size == scores.size and is_order(result)
  claim every j in 0..result.size {
    every i in 0..j {
      (earlier, later) = (result[i], result[j])
      @is_riskier(earlier, later)
        or not (@is_riskier(later, earlier) or scores[later].id < scores[earlier].id)
    }
  }

  var order = List<Size>.filled_by(scores.size, position => position)
  order.sort_with((a, b) => {
    comparison = @compare(a, b)
    comparison > 0 or (comparison == 0 and scores[a].id < scores[b].id)
  })

  order
}

// Those who are tied are next to each other in `order`.
fn Totals.find_ties(self, order: [Size]) -> List<Bool> {
  proved require every position in order { position < @scores.size }
  proved require every j in 0..order.size {
    every i in 0..j { not @is_riskier(order[j], order[i]) }
  }

  claim result.size == order.size and every i in 0..order.size {
    result[i] == any j in 0..order.size {
      j != i and not (@is_riskier(order[i], order[j]) or @is_riskier(order[j], order[i]))
    }
  }

  List<Bool>.filled_by(order.size, at => {
    (at > 0 and @compare(order[at], order[at - 1]) == 0)
      or (at + 1 < order.size and @compare(order[at], order[at + 1]) == 0)
  })
}

// `suffix` ends the place that a refusal gives, since a score and a tie-break may name steps alike.
fn score_driver(
  manual: Contents,
  household: Household,
  driver: Driver,
  steps: [Step],
  suffix: Str = "",
) -> Score fails Refusal {
  proved require starts_once(steps, none)
  claim if succeeds { is_driver_score(result, driver, steps, manual, household) }
  claim if fails refusal { is_cause(refusal.problem, manual.tables) } else { found_all() }

  subject = Subject { household, driver: driver.facts }
  place = "ranking driver {json.quote(driver.id)}{suffix}"
  calculation = calculate(steps, manual.tables, subject, place)
  add_up(driver.id, [ScorePart { coverage: none, calculation }])
}

fn score_car(
  manual: Contents,
  household: Household,
  car: Car,
  steps: [Step],
  suffix: Str = "",
) -> Score fails Refusal {
  proved require manual.starts_car_score(steps)
  claim if succeeds { is_car_score(result, car, steps, manual, household) }
  claim if fails refusal { is_cause(refusal.problem, manual.tables) } else { found_all() }

  subject = Subject { household, car: car.facts }
  place = "ranking car {json.quote(car.id)}{suffix}"
  if not manual.assignment.car_score_per_coverage {
    calculation = calculate(steps, manual.tables, subject, place)
    return add_up(car.id, [ScorePart { coverage: none, calculation }])
  }

  var parts = List<ScorePart>()
  for coverage in manual.coverages {
    choices = car.coverages.get(coverage) else continue
    covered = Subject { ..subject, coverage, choices }
    calculation = calculate(steps, manual.tables, covered, "{place}, {coverage}")
    parts.push(ScorePart { coverage, calculation })
  }

  add_up(car.id, parts)
}

fn add_up(id: Str, take parts: List<ScorePart>) -> Score {
  claim result.is_total_for(id) and identical(result.parts, old parts)

  var total = Number.whole(0)
  for at, part in parts {
    // The total so far is exact.
    invariant are_same(fraction(total), sum_of(parts[..at]))

    amount = part.calculation.amount()
    sum = total.plus(amount)
    proof fractions.same_sum(sum, total, amount, sum_of(parts[..at]), fraction(amount))
    total = sum
  }

  Score { id, parts, total }
}

fn is_car_stored(manual: Contents, household: Household, car: Car) -> Bool fails Refusal {
  claim if succeeds { result == meets_stored(car, manual, household) }
  claim if fails refusal { is_cause(refusal.problem, manual.tables) } else { found_all() }

  condition = manual.assignment.stored else return false
  unmet = first_unmet(condition, Subject { household, car: car.facts }) catch problem {
    fail Refusal { place: "deciding whether car {json.quote(car.id)} is stored", problem }
  }

  unmet is none
}

// Returns the position of the driver's principal car, if it's in use and they meet the condition
// for first call.
fn principal_car(manual: Contents, household: Household, driver: Driver, is_stored: [Bool]) -> Size?
    fails Refusal {
  proved require is_stored.size == household.cars.size
    and every i, car in household.cars { is_stored[i] == meets_stored(car, manual, household) }
  claim if succeeds { is_first_call(result, driver, manual, household) }
  claim if fails refusal { is_cause(refusal.problem, manual.tables) } else { found_all() }

  condition = try manual.assignment.principals_first
  car_id = try driver.principal_car
  unmet = first_unmet(condition, Subject { household, driver: driver.facts }) catch problem {
    fail Refusal { place: "assigning driver {json.quote(driver.id)}", problem }
  }

  if unmet is not none { return none }
  at = household.cars.find_where(car => car.id == car_id)
    else panic("a principal car is in the household")
  if is_stored[at] { none } else { at }
}

pub proof fn all_are_in_use(assignment: Assignment, manual: Contents, household: Household) {
  require assignment.follows(manual, household), manual.assignment.stored is none
  claim not assignment.is_stored.has(true) and assignment.in_use == assignment.cars.order

  filter_all(assignment.cars.order, car => not assignment.stores(car))
}

pub proof fn use_is_served_first(assignment: Assignment) {
  require assignment.fills_cars_in_use(), assignment.drivers.is_riskiest_first()
  require assignment.pairing.is_complete(assignment.drivers.order.size, assignment.is_stored.size)
  claim assignment.serves_use_first()

  ranking = assignment.drivers
  count = min(ranking.order.size, assignment.in_use.size)
  first_are_not_outranked(ranking, count)
}

proof fn first_are_not_outranked(ranking: Ranking, count: Int) {
  require ranking.is_riskiest_first(), 0 <= count <= ranking.order.size

  spec rest = ranking.order[count..]
  claim every later in rest {
    every other in 0..ranking.order.size { rest.has(other) or not ranking.outranks(later, other) }
  }
}

proof fn keeps_those_in_use(order: [Size], is_stored: [Bool]) {
  require is_order(order), is_stored.size == order.size

  spec in_use = order.filter(car => not is_stored[car])
  claim every car in 0..order.size { is_among(car, in_use) != is_stored[car] }
}
