// Turns a manual and a household into a worksheet.
import ./allowed { allows_all, allows_worked_out, check_values }
import ./assignment { Assignment, all_are_in_use, assign, use_is_served_first }
import ./car_points { CarPoints, carried_drivers, carried_once, points_on, shares_of }
import ./facts { Subject }
import ./fees { are_charged, charge_fees, dues }
import ./household { Car, Household, has_no_repeats }
import ./manual { Contents, Manual }
import ./pairing { Pairing, nobody_has_two_cars }
import ./problems { Refusal, car_place, driver_place }
import ./records { DrivingRecord, with_records, work_record }
import ./steps { calculate, found_all, is_cause, is_worked }
import ./worksheet { Charge, RatedCar, Worksheet, cents, cents_for_cars, is_shortfall }

pub fn quote(rules: Manual, members: Household) -> Worksheet fails Refusal {
  // Every incident is on the worksheet once, and a driver's points are the sum of those counted.
  claim if succeeds {
    result.effective_date == members.effective_date
      and result.records.size == members.drivers.size
      and every i, driver in members.drivers {
        result.records[i].is_for(driver, rules.contents, members)
      }
  }

  // Each car has the points that the manual directs, and every point is on exactly one car.
  claim if succeeds {
    if rules.contents.record is none {
      every car in result.cars { car.points is none }
    } else {
      have_points(result.cars, result.assignment, result.records)
        and every driver in 0..members.drivers.size {
          result.cars.sum(car => shares_of(driver, car.points)) == 1
        }
    }
  }

  // Every car is on the worksheet, with the driver that the pairing gave it.
  claim if succeeds {
    result.assignment.pairing.is_complete(members.drivers.size, members.cars.size)
      and result.cars.size == members.cars.size
      and every i, car in members.cars {
        is_rated(
          result.cars[i],
          car,
          result.assignment.pairing.driver_of[i],
          rules.contents,
          with_records(members, result.records),
        )
      }
  }

  // That pairing is the one that the manual directs.
  claim if succeeds {
    result.assignment.follows(rules.contents, with_records(members, result.records))
  }

  // No driver goes unrated while a lower-ranked driver is rated.
  claim if succeeds {
    result.assignment.pairing.skips_nobody(result.assignment.drivers.order)
  }

  // A stored car never takes a driver, or any points, away from a car in use.
  claim if succeeds { result.assignment.serves_use_first() }
  claim if succeeds and result.assignment.is_stored.has(false) {
    every i, car in result.cars {
      if result.assignment.stores(i) and car.points is some(points) { points.shares.size == 0 }
    }
  }

  // Under a manual without `stored`, every car is in use, and only unrated drivers' points move.
  claim if succeeds and rules.contents.assignment.stored is none {
    not result.assignment.is_stored.has(true)
      and result.assignment.in_use == result.assignment.cars.order
      and carried_drivers(result.assignment) == result.assignment.pairing.left_over
  }

  // No coverage that was chosen is dropped for being unknown to the manual.
  claim if succeeds { offers_all(rules.contents, members) }

  // No household is priced from a coverage that starts below zero, wherever its figure came from.
  claim if succeeds {
    every car in result.cars { none_starts_below_zero(car.coverages) }
  }

  // No household is priced with a value that the manual doesn't allow.
  claim if succeeds { allows_all(rules.contents.allowed, members) }
  claim if succeeds {
    every record in result.records {
      allows_worked_out(rules.contents.allowed, "age", record.age)
        and allows_worked_out(rules.contents.allowed, "points", record.points)
    }
  }

  // Nobody is named on two cars, and nothing that was chosen is charged twice or goes uncharged.
  claim if succeeds {
    every j in 0..result.cars.size {
      every i in 0..j {
        result.cars[i].driver is none or result.cars[i].driver != result.cars[j].driver
      }
    }
  }

  claim if succeeds {
    every i, car in members.cars {
      every name, _ in car.coverages {
        result.cars[i].coverages.count(charge => charge.name == name) == 1
      }
    }
  }

  // The fees are the ones that are due, after any shortfall of the coverages from the minimum.
  claim if succeeds {
    has_fees(result, rules.contents, with_records(members, result.records))
  }

  // Nobody pays less than the manual's minimum.
  claim if succeeds { result.premium >= rules.contents.minimum_premium }

  // The manual's fees never count toward that minimum.
  claim if succeeds {
    count = dues(rules.contents.fees, with_records(members, result.records)).size
    count <= result.fees.size
      and result.premium.units - cents(result.fees[result.fees.size - count..])
        >= rules.contents.minimum_premium.units
  }

  // A table's entry or a fact that's missing stops the quote, and is what the refusal names.
  claim if fails refusal { is_cause(refusal.problem, rules.contents.tables) } else { found_all() }

  contents = rules.contents
  check_coverages(contents, members)
  check_values(rules.allowed, members)
  records = members.drivers.map(driver => work_record(rules, members, driver))
  household = with_records(members, records)
  assignment = assign(contents, household)
  var cars = List<RatedCar>()
  for at, car in members.cars {
    points = contents.record.map(_ => points_on(at, assignment, records))
    cars.push(rate_car(contents, household, car, assignment.pairing.driver_of[at], points))
  }

  proof {
    if contents.record is not none {
      prove every driver in 0..members.drivers.size {
        cars.sum(car => shares_of(driver, car.points)) == 1
      } by {
        carried_once(driver, cars.map(car => car.points), assignment, records)
      }
    }

    use_is_served_first(assignment)
    if contents.assignment.stored is none { all_are_in_use(assignment, contents, household) }
    named_once(cars, assignment.pairing, household)
    prove every i, car in members.cars {
      every name, _ in car.coverages { cars[i].coverages.count(charge => charge.name == name) == 1 }
    } by {
      charged_once(cars[i].coverages, car, contents.coverages)
    }
  }

  fees = charge_fees(contents, household)
  prove cents(fees) >= 0
  Worksheet.new(
    contents.name, members.effective_date, records, assignment, cars, contents.minimum_premium,
    fees,
  ) catch problem {
    fail Refusal { place: "policy", problem }
  }
}

// The car is listed with that driver, and is charged for just the coverages that were chosen.
// Each is worked out from that driver's facts, the car's, and its own choices.
pub spec fn is_rated(
  rated: RatedCar,
  car: Car,
  driver: Size?,
  manual: Contents,
  household: Household,
) -> Bool {
  rated.id == car.id
    and (if driver is some(at) {
      at < household.drivers.size and rated.driver == household.drivers[at].id
    } else {
      rated.driver is none
    })
    and rated.coverages.map(charge => charge.name)
      == manual.coverages.filter(name => car.coverages.has(name))
    and every charge in rated.coverages {
      is_priced(charge, car, driver, rated.points, manual, household)
    }
}

pub spec fn is_priced(
  charge: Charge,
  car: Car,
  driver: Size?,
  points: CarPoints?,
  manual: Contents,
  household: Household,
) -> Bool {
  choices = car.coverages.get(charge.name) else return false
  if driver is some(at) and at >= household.drivers.size { return false }
  driver_facts = if driver is some(at) {
    household.drivers[at].facts
  } else {
    manual.assignment.spare_car
  }

  is_worked(charge.calculation.lines, manual.steps, manual.tables, Subject {
    household,
    driver: driver_facts,
    car: car.facts,
    coverage: charge.name,
    choices,
    is_spare_car: driver is none,
    car_points: points?.total,
  })
}

pub spec fn none_starts_below_zero(charges: [Charge]) -> Bool {
  every charge in charges { charge.calculation.lines[0].amount.numerator() >= 0 }
}

pub spec fn have_points(
  cars: [RatedCar],
  assignment: Assignment,
  records: [DrivingRecord],
) -> Bool {
  every i, car in cars {
    car.points is some(points) and points.are_for(i, assignment, records)
  }
}

pub spec fn has_fees(sheet: Worksheet, manual: Contents, household: Household) -> Bool {
  due = dues(manual.fees, household)
  short = manual.minimum_premium.units - cents_for_cars(sheet.cars)
  if short <= 0 {
    return are_charged(due, sheet.fees, manual.tables, household)
  }

  sheet.fees.size > 0
    and is_shortfall(sheet.fees[0], short)
    and are_charged(due, sheet.fees[1..], manual.tables, household)
}

pub spec fn offers_all(manual: Contents, household: Household) -> Bool {
  every car in household.cars {
    every name, _ in car.coverages { manual.coverages.has(name) }
  }
}

// Otherwise the household would go without a coverage that it believes it has.
fn check_coverages(manual: Contents, household: Household) fails Refusal {
  claim succeeds == offers_all(manual, household)
  claim if fails refusal { refusal.problem is :unknown_coverage(_) }

  for car in household.cars {
    for name, _ in car.coverages {
      if not manual.coverages.has(name) {
        fail Refusal { place: car_place(car), problem: :unknown_coverage(name) }
      }
    }
  }
}

fn rate_car(
  manual: Contents,
  household: Household,
  car: Car,
  driver_at: Size?,
  points: CarPoints?,
) -> RatedCar fails Refusal {
  proved require manual.has_starts()
  claim if succeeds { is_rated(result, car, driver_at, manual, household) }
  claim if succeeds { identical(result.points, points) }
  claim if succeeds { none_starts_below_zero(result.coverages) }
  claim if fails refusal { is_cause(refusal.problem, manual.tables) } else { found_all() }

  driver = driver_at.map(at => household.drivers[at])
  driver_facts = driver?.facts else manual.assignment.spare_car
  subject = Subject {
    household,
    driver: driver_facts,
    car: car.facts,
    is_spare_car: driver is none,
    car_points: points?.total,
  }

  rated_as = if driver is some(rated) { driver_place(rated) } else { "spare" }

  var coverages = List<Charge>()
  for coverage in manual.coverages {
    invariant found_all()

    choices = car.coverages.get(coverage) else continue
    place = "{car_place(car)} ({rated_as}), {coverage}"
    covered = Subject { ..subject, coverage, choices }
    calculation = calculate(:price, manual.steps, manual.tables, covered, place)
    coverages.push(Charge.new(coverage, calculation) catch problem {
      fail Refusal { place, problem }
    })
  }

  RatedCar { id: car.id, driver: driver?.id, coverages, points }
}

proof fn named_once(cars: [RatedCar], pairing: Pairing, household: Household) {
  require pairing.is_complete(household.drivers.size, cars.size)
  require every i, car in cars {
    if pairing.driver_of[i] is some(at) {
      car.driver == household.drivers[at].id
    } else {
      car.driver is none
    }
  }

  claim every j in 0..cars.size {
    every i in 0..j { cars[i].driver is none or cars[i].driver != cars[j].driver }
  }

  nobody_has_two_cars(pairing, household.drivers.size, cars.size)
}

proof fn charged_once(charges: [Charge], car: Car, offered: [Text]) {
  require has_no_repeats(offered), every name, _ in car.coverages { offered.has(name) }
  require charges.map(charge => charge.name) == offered.filter(name => car.coverages.has(name))
  claim every name, _ in car.coverages { charges.count(charge => charge.name == name) == 1 }
}
