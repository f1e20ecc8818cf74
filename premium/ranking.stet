// Scores a household's drivers and cars by the manual's steps, and ranks each by risk.
import big { Integer }
import ./calculation { Calculation, last_amount }
import ./facts { Subject }
import ./fractions { is_total }
import ./household { Car, Driver, Household }
import ./manual { Contents }
import ./number { Number, in_common_units, is_less, total_of }
import ./pairing { is_order }
import ./problems { Refusal, car_place, driver_place }
import ./steps { Step, calculate, found_all, is_cause, is_worked, starts_once }

// `coverage` is none unless a car is scored for each of its coverages.
pub data ScorePart { coverage: Text?, calculation: Calculation }
pub data Score { id: Text, parts: List<ScorePart>, total: Number }

pub data Ranking {
  scores: List<Score>,      // in the household's order
  tie_breaks: List<Score>,  // in the same order, or empty if the manual has no tie-break
  order: List<Size>,        // their positions, with the riskiest first
  is_tied: List<Bool>,      // for each item of `order`, whether it took an id to rank it
}

pub spec fn Ranking.ranks_drivers(self, manual: Contents, household: Household) -> Bool {
  @is_riskiest_first()
    and @marks_ties()
    and are_driver_scores(@scores, manual.assignment.driver_score, manual, household)
    and if manual.assignment.driver_tie_break is some(steps) {
      are_driver_scores(@tie_breaks, steps, manual, household)
    } else {
      @tie_breaks.size == 0
    }
}

pub spec fn Ranking.ranks_cars(self, manual: Contents, household: Household) -> Bool {
  @is_riskiest_first()
    and @marks_ties()
    and are_car_scores(@scores, manual.assignment.car_score, manual, household)
    and if manual.assignment.car_tie_break is some(steps) {
      are_car_scores(@tie_breaks, steps, manual, household)
    } else {
      @tie_breaks.size == 0
    }
}

// Each is listed once, and nobody comes after one that they outrank.
pub spec fn Ranking.is_riskiest_first(self) -> Bool {
  @order.size == @scores.size and is_order(@order) and every j in 0..@order.size {
    every i in 0..j { not @outranks(@order[j], @order[i]) }
  }
}

// The higher score is riskier, then the higher tie-break, and only then the id that sorts first.
pub spec fn Ranking.outranks(self, a: Size, b: Size) -> Bool {
  is_higher(@scores, a, b)
    or (not is_higher(@scores, b, a) and is_higher(@tie_breaks, a, b))
    or (@are_tied(a, b) and max(a, b) < @scores.size and @scores[a].id < @scores[b].id)
}

pub spec fn Ranking.are_tied(self, a: Size, b: Size) -> Bool {
  not (is_higher(@scores, a, b) or is_higher(@scores, b, a))
    and not (is_higher(@tie_breaks, a, b) or is_higher(@tie_breaks, b, a))
}

pub spec fn is_higher(scores: [Score], a: Size, b: Size) -> Bool {
  max(a, b) < scores.size and is_less(scores[b].total, scores[a].total)
}

// Those who are tied with another are marked, and nobody else is.
pub spec fn Ranking.marks_ties(self) -> Bool {
  @is_tied.size == @order.size and every i in 0..@order.size {
    @is_tied[i] == any j in 0..@order.size { j != i and @are_tied(@order[i], @order[j]) }
  }
}

pub spec fn are_driver_scores(
  scores: [Score],
  steps: [Step],
  manual: Contents,
  household: Household,
) -> Bool {
  scores.size == household.drivers.size and every i, driver in household.drivers {
    is_driver_score(scores[i], driver, steps, manual, household)
  }
}

pub spec fn are_car_scores(
  scores: [Score],
  steps: [Step],
  manual: Contents,
  household: Household,
) -> Bool {
  scores.size == household.cars.size
    and every i, car in household.cars { is_car_score(scores[i], car, steps, manual, household) }
}

pub spec fn is_driver_score(
  score: Score,
  driver: Driver,
  steps: [Step],
  manual: Contents,
  household: Household,
) -> Bool {
  subject = Subject { household, driver: driver.facts }
  score.is_total_for(driver.id)
    and score.parts is [only]
    and only.coverage is none
    and is_worked(only.calculation.lines, steps, manual.tables, subject)
}

// A car has one part to its score, or else one for each of its coverages.
pub spec fn is_car_score(
  score: Score,
  car: Car,
  steps: [Step],
  manual: Contents,
  household: Household,
) -> Bool {
  score.is_total_for(car.id)
    and (every part in score.parts { is_car_part(part, car, steps, manual, household) })
    and if manual.assignment.car_score_per_coverage {
      chosen = manual.coverages.filter(name => car.coverages.has(name))
      score.parts.size == chosen.size
        and every i, part in score.parts { part.coverage == chosen[i] }
    } else {
      score.parts is [only] and only.coverage is none
    }
}

pub spec fn is_car_part(
  part: ScorePart,
  car: Car,
  steps: [Step],
  manual: Contents,
  household: Household,
) -> Bool {
  subject = if part.coverage is some(coverage) {
    Subject { household, car: car.facts, coverage, choices: car.coverages.get(coverage) }
  } else {
    Subject { household, car: car.facts }
  }

  is_worked(part.calculation.lines, steps, manual.tables, subject)
}

pub spec fn Score.is_total_for(self, id: Str) -> Bool {
  @id == id and is_total(@total, @parts.map(part => last_amount(part.calculation)))
}

pub fn rank_drivers(manual: Contents, household: Household) -> Ranking fails Refusal {
  proved require manual.has_starts()
  claim if succeeds { result.ranks_drivers(manual, household) }
  claim if fails refusal { is_cause(refusal.problem, manual.tables) } else { found_all() }

  rules = manual.assignment
  drivers = household.drivers
  scores = drivers.map(driver => score_driver(manual, household, driver, rules.driver_score))
  steps = rules.driver_tie_break else return rank(scores, [])
  rank(scores, drivers.map(driver => score_driver(manual, household, driver, steps, ", tie-break")))
}

pub fn rank_cars(manual: Contents, household: Household) -> Ranking fails Refusal {
  proved require manual.has_starts()
  claim if succeeds { result.ranks_cars(manual, household) }
  claim if fails refusal { is_cause(refusal.problem, manual.tables) } else { found_all() }

  rules = manual.assignment
  cars = household.cars
  scores = cars.map(car => score_car(manual, household, car, rules.car_score))
  steps = rules.car_tie_break else return rank(scores, [])
  rank(scores, cars.map(car => score_car(manual, household, car, steps, ", tie-break")))
}

// What's still tied goes by id, so that the order of a household's lists can't change its premium.
fn rank(take scores: List<Score>, take tie_breaks: List<Score>) -> Ranking {
  require tie_breaks.is_empty() or tie_breaks.size == scores.size
  claim identical(result.scores, old scores) and identical(result.tie_breaks, old tie_breaks)
  claim result.is_riskiest_first()
  claim result.marks_ties()

  totals = Totals { scores: totals_of(scores), tie_breaks: totals_of(tie_breaks) }
  order = totals.riskiest_first(scores)
  Ranking { scores, tie_breaks, is_tied: totals.find_ties(order), order }
}

// Number.compare allocates, so it can't be proved to return, as a sort's comparison has to. These
// are whole numbers that compare as the totals do.
data Totals { scores: List<Integer>, tie_breaks: List<Integer> }
  where tie_breaks.is_empty() or tie_breaks.size == scores.size

fn totals_of(scores: [Score]) -> List<Integer> {
  claim result.size == scores.size
  claim every a in 0..scores.size {
    every b in 0..scores.size { is_higher(scores, a, b) == is_above(result, a, b) }
  }

  in_common_units(scores.map(score => score.total))
}

spec fn Totals.is_riskier(self, a: Size, b: Size) -> Bool {
  is_above(@scores, a, b) or (not is_above(@scores, b, a) and is_above(@tie_breaks, a, b))
}

spec fn is_above(totals: [Integer], a: Size, b: Size) -> Bool {
  max(a, b) < totals.size and totals[a].value() > totals[b].value()
}

// Returns 1 if the manual makes position `a` riskier than `b`, -1 if less risky, and 0 for a tie.
fn Totals.compare(self, a: Size, b: Size) -> Int {
  by_score = @scores[a].compare(@scores[b])
  if by_score != 0 or @tie_breaks.is_empty() { return by_score }
  @tie_breaks[a].compare(@tie_breaks[b])
}

fn Totals.riskiest_first(self, scores: [Score]) -> List<Size> {
  require scores.size == @scores.size
  claim result.size == scores.size and is_order(result)
  claim every j in 0..result.size {
    every i in 0..j {
      (earlier, later) = (result[i], result[j])
      @is_riskier(earlier, later)
        or not (@is_riskier(later, earlier) or scores[later].id < scores[earlier].id)
    }
  }

  var order = List<Size>.filled_by(scores.size, position => position)
  order.sort_with((a, b) => {
    comparison = @compare(a, b)
    comparison > 0 or (comparison == 0 and scores[a].id < scores[b].id)
  })

  order
}

// Those who are tied are next to each other in `order`.
fn Totals.find_ties(self, order: [Size]) -> List<Bool> {
  proved require every position in order { position < @scores.size }
  proved require every j in 0..order.size {
    every i in 0..j { not @is_riskier(order[j], order[i]) }
  }

  claim result.size == order.size and every i in 0..order.size {
    result[i] == any j in 0..order.size {
      j != i and not (@is_riskier(order[i], order[j]) or @is_riskier(order[j], order[i]))
    }
  }

  List<Bool>.filled_by(order.size, at => {
    (at > 0 and @compare(order[at], order[at - 1]) == 0)
      or (at + 1 < order.size and @compare(order[at], order[at + 1]) == 0)
  })
}

// `suffix` ends the place that a refusal gives, since a score and a tie-break may name steps alike.
fn score_driver(
  manual: Contents,
  household: Household,
  driver: Driver,
  steps: [Step],
  suffix: Str = "",
) -> Score fails Refusal {
  proved require starts_once(steps, none)
  claim if succeeds { is_driver_score(result, driver, steps, manual, household) }
  claim if fails refusal { is_cause(refusal.problem, manual.tables) } else { found_all() }

  subject = Subject { household, driver: driver.facts }
  place = "ranking {driver_place(driver)}{suffix}"
  calculation = calculate(:score, steps, manual.tables, subject, place)
  add_up(driver.id, [ScorePart { coverage: none, calculation }])
}

fn score_car(
  manual: Contents,
  household: Household,
  car: Car,
  steps: [Step],
  suffix: Str = "",
) -> Score fails Refusal {
  proved require manual.starts_car_score(steps)
  claim if succeeds { is_car_score(result, car, steps, manual, household) }
  claim if fails refusal { is_cause(refusal.problem, manual.tables) } else { found_all() }

  subject = Subject { household, car: car.facts }
  place = "ranking {car_place(car)}{suffix}"
  if not manual.assignment.car_score_per_coverage {
    calculation = calculate(:score, steps, manual.tables, subject, place)
    return add_up(car.id, [ScorePart { coverage: none, calculation }])
  }

  var parts = List<ScorePart>()
  for at, coverage in manual.coverages {
    spec chosen = manual.coverages[..at].filter(name => car.coverages.has(name))

    invariant every part in parts { is_car_part(part, car, steps, manual, household) }
    invariant parts.size == chosen.size and every i, part in parts { part.coverage == chosen[i] }

    choices = car.coverages.get(coverage) else continue
    covered = Subject { ..subject, coverage, choices }
    calculation = calculate(:score, steps, manual.tables, covered, "{place}, {coverage}")
    parts.push(ScorePart { coverage, calculation })
  }

  add_up(car.id, parts)
}

fn add_up(id: Str, take parts: List<ScorePart>) -> Score {
  claim result.is_total_for(id) and identical(result.parts, old parts)

  Score { id, total: total_of(parts.map(part => part.calculation.amount())), parts }
}

pub proof fn first_are_not_outranked(ranking: Ranking, count: Int) {
  require ranking.is_riskiest_first(), 0 <= count <= ranking.order.size

  spec rest = ranking.order[count..]
  claim every later in rest {
    every other in 0..ranking.order.size { rest.has(other) or not ranking.outranks(later, other) }
  }
}
