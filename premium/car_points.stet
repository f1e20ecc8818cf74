// Puts every driver's points on a car, even if the driver isn't rated, and keeps them off a stored
// car.
import ./assignment { Assignment }
import ./fractions { is_total }
import ./number { Number, total_of }
import ./records { DrivingRecord }

// `driver` is a position in the household.
pub data Share { driver: Size, points: Number }

// The rated driver's share comes first, and then those of any other drivers, riskiest first.
pub data CarPoints { shares: List<Share>, total: Number }

// The highest-ranked car in use, or the highest ranked of all if they're all stored.
pub spec fn is_carrier(car: Int, assignment: Assignment) -> Bool {
  (assignment.in_use.first() else assignment.cars.order.first()) is some(highest) and highest == car
}

// The drivers beyond the cars in use, or those who aren't rated if the cars are all stored.
pub spec fn carried_drivers(assignment: Assignment) -> [Size] {
  if assignment.in_use.size == 0 { return assignment.pairing.left_over }
  drivers = assignment.drivers.order
  drivers[min(assignment.in_use.size, drivers.size)..]
}

pub spec fn gives_up_points(car: Int, assignment: Assignment) -> Bool {
  assignment.stores(car) and assignment.in_use.size > 0
}

// The car has its rated driver's points, unless it gives them up, and the carrier has the rest.
pub spec fn sharers(car: Int, assignment: Assignment) -> [Size] {
  driver = assignment.pairing.driver_of.get(car) else return []
  own: [Size] = if driver is some(rated) and not gives_up_points(car, assignment) {
    [rated]
  } else {
    []
  }

  if is_carrier(car, assignment) { own + carried_drivers(assignment) } else { own }
}

pub spec fn CarPoints.are_for(
  self,
  car: Int,
  assignment: Assignment,
  records: [DrivingRecord],
) -> Bool {
  0 <= car < assignment.pairing.driver_of.size
    and @shares.map(share => share.driver) == sharers(car, assignment)
    and (every share in @shares {
      records.get(share.driver) is some(record) and record.points == share.points
    })
    and is_total(@total, @shares.map(share => share.points))
}

pub spec fn shares_of(driver: Int, points: CarPoints?) -> Int {
  if points is some(carried) { carried.shares.count(share => share.driver == driver) } else { 0 }
}

// The records have to be from a manual that has a `record`.
pub fn points_on(car: Size, assignment: Assignment, records: [DrivingRecord]) -> CarPoints {
  proved require assignment.fills_cars_in_use()
  claim result.are_for(car, assignment, records)

  shares = drivers_on(car, assignment).map(driver => Share {
    driver,
    points: records[driver].points else panic("under a record, every driver has points"),
  })

  CarPoints { total: total_of(shares.map(share => share.points)), shares }
}

// Returns the drivers whose points the car has.
fn drivers_on(car: Size, assignment: Assignment) -> List<Size> {
  proved require assignment.fills_cars_in_use()
  claim result == sharers(car, assignment)

  var drivers = List<Size>()
  if assignment.pairing.driver_of[car] is some(rated) { drivers.push(rated) }

  (ranked, in_use) = (assignment.drivers.order[..], assignment.in_use[..])
  if in_use.is_empty() {
    // There's no car to move points to, and they mustn't be dropped.
    if assignment.cars.order[0] == car { drivers.extend(assignment.pairing.left_over) }
  } else if assignment.is_stored[car] {
    drivers.clear()
  } else if in_use[0] == car {
    drivers.extend(ranked[min(in_use.size, ranked.size)..])
  }

  drivers
}
