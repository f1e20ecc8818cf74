// Puts every driver's points on a car, even if the driver isn't rated, and keeps them off a stored
// car.
import ./assignment { Assignment }
import ./fractions { is_total }
import ./number { Number, total_of }
import ./pairing { is_order, nobody_has_two_cars }
import ./records { DrivingRecord }

// `driver` is a position in the household.
pub data Share { driver: Size, points: Number }

// The rated driver's share comes first, and then those of any other drivers, riskiest first.
pub data CarPoints { shares: List<Share>, total: Number }

// The highest-ranked car in use, or the highest ranked of all if they're all stored.
pub spec fn is_carrier(car: Int, assignment: Assignment) -> Bool {
  (assignment.in_use.first() else assignment.cars.order.first()) is some(highest) and highest == car
}

// The drivers beyond the cars in use, or those who aren't rated if the cars are all stored.
pub spec fn carried_drivers(assignment: Assignment) -> [Size] {
  if assignment.in_use.size == 0 { return assignment.pairing.left_over }
  drivers = assignment.drivers.order
  drivers[min(assignment.in_use.size, drivers.size)..]
}

pub spec fn gives_up_points(car: Int, assignment: Assignment) -> Bool {
  assignment.stores(car) and assignment.in_use.size > 0
}

// The car has its rated driver's points, unless it gives them up, and the carrier has the rest.
pub spec fn sharers(car: Int, assignment: Assignment) -> [Size] {
  driver = assignment.pairing.driver_of.get(car) else return []
  own: [Size] = if driver is some(rated) and not gives_up_points(car, assignment) {
    [rated]
  } else {
    []
  }

  if is_carrier(car, assignment) { own + carried_drivers(assignment) } else { own }
}

pub spec fn CarPoints.are_for(
  self,
  car: Int,
  assignment: Assignment,
  records: [DrivingRecord],
) -> Bool {
  0 <= car < assignment.pairing.driver_of.size
    and @shares.map(share => share.driver) == sharers(car, assignment)
    and (every share in @shares {
      records.get(share.driver) is some(record) and record.points == share.points
    })
    and is_total(@total, @shares.map(share => share.points))
}

pub spec fn shares_of(driver: Int, points: CarPoints?) -> Int {
  if points is some(carried) { carried.shares.count(share => share.driver == driver) } else { 0 }
}

// The records have to be from a manual that has a `record`.
pub fn points_on(car: Size, assignment: Assignment, records: [DrivingRecord]) -> CarPoints {
  proved require assignment.fills_cars_in_use()
  claim result.are_for(car, assignment, records)

  shares = drivers_on(car, assignment).map(driver => Share {
    driver,
    points: records[driver].points else panic("under a record, every driver has points"),
  })

  CarPoints { total: total_of(shares.map(share => share.points)), shares }
}

// Returns the drivers whose points the car has.
fn drivers_on(car: Size, assignment: Assignment) -> List<Size> {
  proved require assignment.fills_cars_in_use()
  claim result == sharers(car, assignment)

  var drivers = List<Size>()
  if assignment.pairing.driver_of[car] is some(rated) { drivers.push(rated) }

  (ranked, in_use) = (assignment.drivers.order[..], assignment.in_use[..])
  if in_use.is_empty() {
    // There's no car to move points to, and they mustn't be dropped.
    if assignment.cars.order[0] == car { drivers.extend(assignment.pairing.left_over) }
  } else if assignment.is_stored[car] {
    drivers.clear()
  } else if in_use[0] == car {
    drivers.extend(ranked[min(in_use.size, ranked.size)..])
  }

  drivers
}

// A driver's points are on exactly one car. `cars` has each car's points, in the household's order.
pub proof fn carried_once(
  driver: Int,
  cars: [CarPoints?],
  assignment: Assignment,
  records: [DrivingRecord],
) {
  require 0 <= driver < records.size, assignment.pairing.is_complete(records.size, cars.size)
  require assignment.cars.order.size > 0, assignment.cars.order[0] < cars.size
  require assignment.drivers.order.size == records.size, is_order(assignment.drivers.order)
  require assignment.fills_cars_in_use()
  require every i, car in cars {
    car is some(points) and points.are_for(i, assignment, records)
  }

  claim cars.sum(car => shares_of(driver, car)) == 1

  driver_of = assignment.pairing.driver_of
  carried = carried_drivers(assignment).count(other => other == driver)
  prove every i, car in cars { shares_of(driver, car) == share_count(driver, i, assignment) } by {
    if car is some(points) {
      shares_follow_pairing(driver, i, points, assignment, records)
    }
  }

  if carried > 0 {
    carrier = assignment.in_use.first() else assignment.cars.order[0]
    prove carried == 1
    prove every i in 0..cars.size { share_count(driver, i, assignment) == Int(i == carrier) }
    on_one_car(driver, cars, carrier)
  } else {
    prove assignment.pairing.left_over.count(other => other == driver) == 0
    nobody_has_two_cars(assignment.pairing, records.size, cars.size)
    found = driver_of.find_where(rated => rated is some(other) and other == driver)
    prove found is not none
    if found is some(own) {
      prove every i in 0..cars.size { share_count(driver, i, assignment) == Int(i == own) }
      on_one_car(driver, cars, own)
    }
  }
}

spec fn share_count(driver: Int, car: Int, assignment: Assignment) -> Int {
  is_own = assignment.pairing.driver_of.get(car) is some(some(rated)) and rated == driver
  carried = carried_drivers(assignment).count(other => other == driver)
  Int(is_own and not gives_up_points(car, assignment))
    + if is_carrier(car, assignment) { carried } else { 0 }
}

proof fn shares_follow_pairing(
  driver: Int,
  car: Int,
  points: CarPoints,
  assignment: Assignment,
  records: [DrivingRecord],
) {
  require points.are_for(car, assignment, records)
  claim shares_of(driver, points) == share_count(driver, car, assignment)

  prove shares_of(driver, points)
    == points.shares.map(share => share.driver).count(other => other == driver)
}

// `cars` may be just the first few.
proof fn on_one_car(driver: Int, cars: [CarPoints?], only: Int) {
  require every i, car in cars { shares_of(driver, car) == Int(i == only) }
  claim cars.sum(car => shares_of(driver, car)) == Int(0 <= only < cars.size)

  if cars.size > 0 { on_one_car(driver, cars[..cars.size - 1], only) }
}
