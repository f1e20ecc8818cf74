// Puts every driver's points on a car, even if the driver isn't rated.
import ./assignment { Assignment }
import ./number { Number, total_of }
import ./records { DrivingRecord }

// `driver` is a position in the household.
pub data Share { driver: Size, points: Number }

// The rated driver's share comes first, and then those of any unrated drivers, riskiest first.
pub data CarPoints { shares: List<Share>, total: Number }

// The records have to be from a manual that has a `record`.
pub fn points_on(car: Size, assignment: Assignment, records: [DrivingRecord]) -> CarPoints {
  var drivers = List<Size>()
  if assignment.pairing.driver_of[car] is some(rated) { drivers.push(rated) }
  if assignment.cars.order[0] == car { drivers.extend(assignment.pairing.left_over) }
  shares = drivers.map(driver => Share {
    driver,
    points: records[driver].points else panic("under a record, every driver has points"),
  })

  CarPoints { total: total_of(shares.map(share => share.points)), shares }
}
