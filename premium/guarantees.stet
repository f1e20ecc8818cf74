// What `quote` claims of every worksheet, in the order of its stages. None of this is built into a
// program. `members` is the household as it was given, and `household` also has the ages and points
// that were worked out for its drivers.
import ./allowed { allows_all, allows_worked_out }
import ./car_points { CarPoints, carried_drivers, shares_of }
import ./facts { Subject }
import ./fees { are_charged, dues }
import ./household { Car, Household }
import ./manual { Contents }
import ./steps { is_worked }
import ./worksheet { Charge, RatedCar, Worksheet, cents, cents_for_cars, is_shortfall }

// No household is priced with a value that the manual doesn't allow.
pub spec fn has_allowed_values(sheet: Worksheet, manual: Contents, members: Household) -> Bool {
  allows_all(manual.allowed, members) and every record in sheet.records {
    allows_worked_out(manual.allowed, "age", record.age)
      and allows_worked_out(manual.allowed, "points", record.points)
  }
}

// Every incident is on the worksheet once, and a driver's points are the sum of those counted.
pub spec fn has_records(sheet: Worksheet, manual: Contents, members: Household) -> Bool {
  sheet.effective_date == members.effective_date
    and sheet.records.size == members.drivers.size
    and every i, driver in members.drivers { sheet.records[i].is_for(driver, manual, members) }
}

// The pairing is the one that the manual directs. Every car has one driver or is spare, no driver
// goes unrated while a lower-ranked driver is rated, and nobody is named on two cars.
pub spec fn assigns_drivers(sheet: Worksheet, manual: Contents, household: Household) -> Bool {
  assignment = sheet.assignment
  assignment.follows(manual, household)
    and assignment.pairing.is_complete(household.drivers.size, household.cars.size)
    and assignment.pairing.skips_nobody(assignment.drivers.order)
    and names_nobody_twice(sheet.cars)
}

pub spec fn names_nobody_twice(cars: [RatedCar]) -> Bool {
  every j in 0..cars.size {
    every i in 0..j { cars[i].driver is none or cars[i].driver != cars[j].driver }
  }
}

// A stored car never takes a driver, or any points, away from a car in use. Under a manual without
// `stored`, every car is in use, and only unrated drivers' points move.
pub spec fn favors_cars_in_use(sheet: Worksheet, manual: Contents) -> Bool {
  assignment = sheet.assignment
  assignment.serves_use_first()
    and (if assignment.is_stored.has(false) {
      every i, car in sheet.cars {
        if assignment.stores(i) and car.points is some(points) { points.shares.size == 0 }
      }
    })
    and if manual.assignment.stored is none {
      not assignment.is_stored.has(true)
        and assignment.in_use == assignment.cars.order
        and carried_drivers(assignment) == assignment.pairing.left_over
    }
}

// Each car has the points that the manual directs, and every point is on exactly one car.
pub spec fn carries_points(sheet: Worksheet, manual: Contents, members: Household) -> Bool {
  if manual.record is none {
    return every car in sheet.cars { car.points is none }
  }

  (every i, car in sheet.cars {
    car.points is some(points) and points.are_for(i, sheet.assignment, sheet.records)
  })
    and every driver in 0..members.drivers.size {
      sheet.cars.sum(car => shares_of(driver, car.points)) == 1
    }
}

// Every car is rated with the driver that the pairing gave it. No coverage that was chosen is
// dropped or charged twice, and none starts below zero, wherever its figure came from.
pub spec fn charges_coverages(sheet: Worksheet, manual: Contents, household: Household) -> Bool {
  driver_of = sheet.assignment.pairing.driver_of
  offers_all(manual, household)
    and sheet.cars.size == household.cars.size
    and driver_of.size == household.cars.size
    and every i, car in household.cars {
      is_rated(sheet.cars[i], car, driver_of[i], manual, household)
        and charges_each_once(sheet.cars[i].coverages, car)
        and none_starts_below_zero(sheet.cars[i].coverages)
    }
}

pub spec fn offers_all(manual: Contents, household: Household) -> Bool {
  every car in household.cars {
    every name, _ in car.coverages { manual.coverages.has(name) }
  }
}

// The car is listed with that driver, and is charged for just the coverages that were chosen.
// Each is worked out from that driver's facts, the car's, and its own choices.
pub spec fn is_rated(
  rated: RatedCar,
  car: Car,
  driver: Size?,
  manual: Contents,
  household: Household,
) -> Bool {
  rated.id == car.id
    and (if driver is some(at) {
      at < household.drivers.size and rated.driver == household.drivers[at].id
    } else {
      rated.driver is none
    })
    and rated.coverages.map(charge => charge.name)
      == manual.coverages.filter(name => car.coverages.has(name))
    and every charge in rated.coverages {
      is_priced(charge, car, driver, rated.points, manual, household)
    }
}

pub spec fn is_priced(
  charge: Charge,
  car: Car,
  driver: Size?,
  points: CarPoints?,
  manual: Contents,
  household: Household,
) -> Bool {
  choices = car.coverages.get(charge.name) else return false
  if driver is some(at) and at >= household.drivers.size { return false }
  driver_facts = if driver is some(at) {
    household.drivers[at].facts
  } else {
    manual.assignment.spare_car
  }

  is_worked(charge.calculation.lines, manual.steps, manual.tables, Subject {
    household,
    driver: driver_facts,
    car: car.facts,
    coverage: charge.name,
    choices,
    is_spare_car: driver is none,
    car_points: points?.total,
  })
}

pub spec fn charges_each_once(charges: [Charge], car: Car) -> Bool {
  every name, _ in car.coverages { charges.count(charge => charge.name == name) == 1 }
}

pub spec fn none_starts_below_zero(charges: [Charge]) -> Bool {
  every charge in charges { charge.calculation.lines[0].amount.numerator() >= 0 }
}

// Nobody pays less than the manual's minimum, and its fees never count toward that minimum.
pub spec fn charges_fees(sheet: Worksheet, manual: Contents, household: Household) -> Bool {
  count = dues(manual.fees, household).size
  has_fees(sheet, manual, household)
    and sheet.premium >= manual.minimum_premium
    and count <= sheet.fees.size
    and sheet.premium.units - cents(sheet.fees[sheet.fees.size - count..])
      >= manual.minimum_premium.units
}

// The fees are the ones that are due, after any shortfall of the coverages from the minimum.
pub spec fn has_fees(sheet: Worksheet, manual: Contents, household: Household) -> Bool {
  due = dues(manual.fees, household)
  short = manual.minimum_premium.units - cents_for_cars(sheet.cars)
  if short <= 0 {
    return are_charged(due, sheet.fees, manual.tables, household)
  }

  sheet.fees.size > 0
    and is_shortfall(sheet.fees[0], short)
    and are_charged(due, sheet.fees[1..], manual.tables, household)
}
