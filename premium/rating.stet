// Turns a manual and a household into a worksheet.
import ./allowed { check_values }
import ./assignment { all_are_in_use, assign, use_is_served_first }
import ./car_points { CarPoints, carried_once, points_on, shares_of }
import ./facts { Subject }
import ./fees { charge_fees }
import ./guarantees {
  assigns_drivers, carries_points, charges_coverages, charges_each_once, charges_fees,
  favors_cars_in_use, has_allowed_values, has_records, is_rated, names_nobody_twice,
  none_starts_below_zero, offers_all,
}
import ./household { Car, Household, has_no_repeats }
import ./manual { Contents, Manual }
import ./pairing { Pairing, nobody_has_two_cars }
import ./problems { Refusal, car_place, driver_place }
import ./records { with_records, work_record }
import ./steps { calculate, found_all, is_cause }
import ./worksheet { Charge, RatedCar, Worksheet, cents }

pub fn quote(rules: Manual, members: Household) -> Worksheet fails Refusal {
  // These follow the stages of a quote, and guarantees.stet spells each of them out.
  claim if succeeds { has_allowed_values(result, rules.contents, members) }
  claim if succeeds { has_records(result, rules.contents, members) }
  claim if succeeds {
    assigns_drivers(result, rules.contents, with_records(members, result.records))
  }

  claim if succeeds { favors_cars_in_use(result, rules.contents) }
  claim if succeeds { carries_points(result, rules.contents, members) }
  claim if succeeds {
    charges_coverages(result, rules.contents, with_records(members, result.records))
  }

  claim if succeeds {
    charges_fees(result, rules.contents, with_records(members, result.records))
  }

  // A table's entry or a fact that's missing stops the quote, and is what the refusal names.
  claim if fails refusal { is_cause(refusal.problem, rules.contents.tables) } else { found_all() }

  contents = rules.contents
  check_coverages(contents, members)
  check_values(rules.allowed, members)
  records = members.drivers.map(driver => work_record(rules, members, driver))
  household = with_records(members, records)
  assignment = assign(contents, household)
  var cars = List<RatedCar>()
  for at, car in members.cars {
    points = contents.record.map(_ => points_on(at, assignment, records))
    cars.push(rate_car(contents, household, car, assignment.pairing.driver_of[at], points))
  }

  proof {
    if contents.record is not none {
      prove every driver in 0..members.drivers.size {
        cars.sum(car => shares_of(driver, car.points)) == 1
      } by {
        carried_once(driver, cars.map(car => car.points), assignment, records)
      }
    }

    use_is_served_first(assignment)
    if contents.assignment.stored is none { all_are_in_use(assignment, contents, household) }
    named_once(cars, assignment.pairing, household)
    prove every i, car in members.cars { charges_each_once(cars[i].coverages, car) } by {
      charged_once(cars[i].coverages, car, contents.coverages)
    }
  }

  fees = charge_fees(contents, household)
  prove cents(fees) >= 0
  Worksheet.new(
    contents.name, members.effective_date, records, assignment, cars, contents.minimum_premium,
    fees,
  ) catch problem {
    fail Refusal { place: "policy", problem }
  }
}

// Otherwise the household would go without a coverage that it believes it has.
fn check_coverages(manual: Contents, household: Household) fails Refusal {
  claim succeeds == offers_all(manual, household)
  claim if fails refusal { refusal.problem is :unknown_coverage(_) }

  for car in household.cars {
    for name, _ in car.coverages {
      if not manual.coverages.has(name) {
        fail Refusal { place: car_place(car), problem: :unknown_coverage(name) }
      }
    }
  }
}

fn rate_car(
  manual: Contents,
  household: Household,
  car: Car,
  driver_at: Size?,
  points: CarPoints?,
) -> RatedCar fails Refusal {
  proved require manual.has_starts()
  claim if succeeds { is_rated(result, car, driver_at, manual, household) }
  claim if succeeds { identical(result.points, points) }
  claim if succeeds { none_starts_below_zero(result.coverages) }
  claim if fails refusal { is_cause(refusal.problem, manual.tables) } else { found_all() }

  driver = driver_at.map(at => household.drivers[at])
  driver_facts = driver?.facts else manual.assignment.spare_car
  subject = Subject {
    household,
    driver: driver_facts,
    car: car.facts,
    is_spare_car: driver is none,
    car_points: points?.total,
  }

  rated_as = if driver is some(rated) { driver_place(rated) } else { "spare" }

  var coverages = List<Charge>()
  for coverage in manual.coverages {
    invariant found_all()

    choices = car.coverages.get(coverage) else continue
    place = "{car_place(car)} ({rated_as}), {coverage}"
    covered = Subject { ..subject, coverage, choices }
    calculation = calculate(:price, manual.steps, manual.tables, covered, place)
    coverages.push(Charge.new(coverage, calculation) catch problem {
      fail Refusal { place, problem }
    })
  }

  RatedCar { id: car.id, driver: driver?.id, coverages, points }
}

proof fn named_once(cars: [RatedCar], pairing: Pairing, household: Household) {
  require pairing.is_complete(household.drivers.size, cars.size)
  require every i, car in cars {
    if pairing.driver_of[i] is some(at) {
      car.driver == household.drivers[at].id
    } else {
      car.driver is none
    }
  }

  claim names_nobody_twice(cars)

  nobody_has_two_cars(pairing, household.drivers.size, cars.size)
}

proof fn charged_once(charges: [Charge], car: Car, offered: [Text]) {
  require has_no_repeats(offered), every name, _ in car.coverages { offered.has(name) }
  require charges.map(charge => charge.name) == offered.filter(name => car.coverages.has(name))
  claim charges_each_once(charges, car)
}
