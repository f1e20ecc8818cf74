// Puts every driver's points on a car, even if the driver isn't rated.
import ./assignment { Assignment }
import ./fractions { is_total }
import ./number { Number, total_of }
import ./records { DrivingRecord }

// `driver` is a position in the household.
pub data Share { driver: Size, points: Number }

// The rated driver's share comes first, and then those of any unrated drivers, riskiest first.
pub data CarPoints { shares: List<Share>, total: Number }

// The car has its rated driver's points, and if it's the highest ranked, each unrated driver's.
pub spec fn CarPoints.are_for(
  self,
  car: Int,
  assignment: Assignment,
  records: [DrivingRecord],
) -> Bool {
  driver = assignment.pairing.driver_of.get(car) else return false
  own: [Size] = if driver is some(rated) { [rated] } else { [] }
  is_highest = assignment.cars.order.first() is some(highest) and highest == car
  @shares.map(share => share.driver)
      == (if is_highest { own + assignment.pairing.left_over } else { own })
    and (every share in @shares {
      records.get(share.driver) is some(record) and record.points == share.points
    })
    and is_total(@total, @shares.map(share => share.points))
}

pub spec fn shares_of(driver: Int, points: CarPoints?) -> Int {
  if points is some(carried) { carried.shares.count(share => share.driver == driver) } else { 0 }
}

// The records have to be from a manual that has a `record`.
pub fn points_on(car: Size, assignment: Assignment, records: [DrivingRecord]) -> CarPoints {
  claim result.are_for(car, assignment, records)

  var drivers = List<Size>()
  if assignment.pairing.driver_of[car] is some(rated) { drivers.push(rated) }
  if assignment.cars.order[0] == car { drivers.extend(assignment.pairing.left_over) }
  shares = drivers.map(driver => Share {
    driver,
    points: records[driver].points else panic("under a record, every driver has points"),
  })

  CarPoints { total: total_of(shares.map(share => share.points)), shares }
}
