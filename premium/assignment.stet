// Decides which cars are stored and who has first call on a car, and then pairs the ranked drivers
// and cars as the manual directs.
import ./facts { Subject }
import ./household { Car, Driver, Household }
import ./manual { Contents, Direction }
import ./pairing { Pairing, is_among, is_order, pair, still_an_order }
import ./patterns { first_unmet, holds }
import ./problems { Refusal, car_place, driver_place }
import ./ranking { Ranking, first_are_not_outranked, rank_cars, rank_drivers }
import ./steps { found_all, is_cause }

// `principal_cars` has the car, if any, that each driver has first call on if they're rated on a
// car in use. So it's none for a driver whose principal car is stored, or who doesn't meet
// `principals_first`.
pub data Assignment {
  drivers: Ranking,
  cars: Ranking,
  is_stored: List<Bool>,  // for each car, in the household's order
  in_use: List<Size>,     // the positions of the cars that aren't stored, with the riskiest first
  principal_cars: List<Size?>,
  pairing: Pairing,
}

// The drivers and cars are scored and ranked, and are paired in the manual's direction.
pub spec fn Assignment.follows(self, manual: Contents, household: Household) -> Bool {
  @drivers.ranks_drivers(manual, household)
    and @cars.ranks_cars(manual, household)
    and @is_stored.size == household.cars.size
    and (every i, car in household.cars { @is_stored[i] == meets_stored(car, manual, household) })
    and @principal_cars.size == household.drivers.size
    and (every i, driver in household.drivers {
      is_first_call(@principal_cars[i], driver, manual, household)
    })
    and @is_paired(manual.assignment.direction)
}

pub spec fn Assignment.is_paired(self, direction: Direction) -> Bool {
  stored = @cars.order.filter(car => @stores(car))
  @in_use == @cars.order.filter(car => not @stores(car))
    and @pairing.is_in_order(
      @drivers.order,
      directed(@in_use, direction),
      directed(stored, direction),
      @principal_cars,
    )
    and @pairing.left_over == @drivers.order[min(@drivers.order.size, @cars.order.size)..]
}

// `cars` are riskiest first, and the result is the order in which they get their drivers.
pub spec fn directed(cars: [Size], direction: Direction) -> [Size] {
  if direction is :highest_to_highest { cars } else { cars.reversed() }
}

pub spec fn Assignment.stores(self, car: Int) -> Bool { @is_stored.get(car) == true }

// `in_use` has just the cars that aren't stored, and the riskiest drivers fill them.
pub spec fn Assignment.fills_cars_in_use(self) -> Bool {
  car_count = @pairing.driver_of.size
  (every car in @in_use { car < car_count })
    and (every car in 0..car_count { is_among(car, @in_use) != @stores(car) })
    and @pairing.fills_first(@drivers.order, @in_use)
}

// If a stored car has a driver, so has every car in use, and none of those ranks lower.
pub spec fn Assignment.serves_use_first(self) -> Bool {
  every stored, on_stored in @pairing.driver_of {
    every used, on_used in @pairing.driver_of {
      if @stores(stored) and not @stores(used) and on_stored is some(driver) {
        on_used is some(other) and not @drivers.outranks(driver, other)
      }
    }
  }
}

pub spec fn meets_stored(car: Car, manual: Contents, household: Household) -> Bool {
  manual.assignment.stored is some(condition)
    and holds(condition, Subject { household, car: car.facts })
}

// A driver who is rated on a car in use has first call on their principal car, if it isn't stored
// and they meet the manual's condition.
pub spec fn is_first_call(
  call: Size?,
  driver: Driver,
  manual: Contents,
  household: Household,
) -> Bool {
  if manual.assignment.principals_first is some(condition)
      and driver.principal_car is some(id)
      and holds(condition, Subject { household, driver: driver.facts })
      and not (any car in household.cars {
        car.id == id and meets_stored(car, manual, household)
      }) {
    call is some(at) and at < household.cars.size and household.cars[at].id == id
  } else {
    call is none
  }
}

pub fn assign(manual: Contents, household: Household) -> Assignment fails Refusal {
  proved require manual.has_starts()
  claim if succeeds {
    result.pairing.is_complete(household.drivers.size, household.cars.size)
  }

  claim if succeeds { result.follows(manual, household) }
  claim if succeeds { result.pairing.skips_nobody(result.drivers.order) }
  claim if succeeds { result.fills_cars_in_use() }
  claim if fails refusal { is_cause(refusal.problem, manual.tables) } else { found_all() }

  drivers = rank_drivers(manual, household)
  cars = rank_cars(manual, household)
  is_stored = household.cars.map(car => is_car_stored(manual, household, car))
  first_calls = household.drivers.map(driver => first_call(manual, household, driver, is_stored))
  pair_ranked(manual.assignment.direction, drivers, cars, is_stored, first_calls)
}

fn pair_ranked(
  direction: Direction,
  take drivers: Ranking,
  take cars: Ranking,
  take is_stored: List<Bool>,
  take first_calls: List<Size?>,
) -> Assignment {
  proved require is_order(drivers.order) and is_order(cars.order)
  proved require is_stored.size == cars.order.size
  proved require every call in first_calls {
    if call is some(car) { is_stored.get(car) == false }
  }

  claim identical(result.drivers, old drivers) and identical(result.cars, old cars)
  claim result.is_stored == old is_stored and result.principal_cars == old first_calls
  claim result.pairing.is_complete(result.drivers.order.size, result.cars.order.size)
  claim result.is_paired(direction)
  claim result.pairing.skips_nobody(result.drivers.order)
  claim result.fills_cars_in_use()

  in_use = cars.order.filter(car => not is_stored[car])
  stored = cars.order.filter(car => is_stored[car])
  proof {
    permutation_partition(cars.order, car => not is_stored[car], car => is_stored[car])
    still_an_order(in_use + stored, cars.order)
    still_an_order(directed(in_use, direction) + directed(stored, direction), in_use + stored)
    keeps_those_in_use(cars.order, is_stored)
  }

  pairing = pair(
    drivers.order,
    in_direction(in_use, direction),
    in_direction(stored, direction),
    first_calls,
  )
  Assignment { drivers, cars, is_stored, in_use, principal_cars: first_calls, pairing }
}

fn in_direction(cars: [Size], direction: Direction) -> List<Size> {
  claim result == directed(cars, direction)

  match direction {
    :highest_to_highest => copy cars
    :highest_to_lowest => cars.reversed()
  }
}

fn is_car_stored(manual: Contents, household: Household, car: Car) -> Bool fails Refusal {
  claim if succeeds { result == meets_stored(car, manual, household) }
  claim if fails refusal { is_cause(refusal.problem, manual.tables) } else { found_all() }

  condition = manual.assignment.stored else return false
  unmet = first_unmet(condition, Subject { household, car: car.facts }) catch problem {
    fail Refusal { place: "deciding whether {car_place(car)} is stored", problem }
  }

  unmet is none
}

// Returns the position of the driver's principal car, if it's in use and they meet the condition
// for first call.
fn first_call(manual: Contents, household: Household, driver: Driver, is_stored: [Bool]) -> Size?
    fails Refusal {
  proved require is_stored.size == household.cars.size
    and every i, car in household.cars { is_stored[i] == meets_stored(car, manual, household) }
  claim if succeeds { is_first_call(result, driver, manual, household) }
  claim if fails refusal { is_cause(refusal.problem, manual.tables) } else { found_all() }

  condition = try manual.assignment.principals_first
  car_id = try driver.principal_car
  unmet = first_unmet(condition, Subject { household, driver: driver.facts }) catch problem {
    fail Refusal { place: "assigning {driver_place(driver)}", problem }
  }

  if unmet is not none { return none }
  at = household.cars.find_where(car => car.id == car_id)
    else panic("a principal car is in the household")
  if is_stored[at] { none } else { at }
}

pub proof fn all_are_in_use(assignment: Assignment, manual: Contents, household: Household) {
  require assignment.follows(manual, household), manual.assignment.stored is none
  claim not assignment.is_stored.has(true) and assignment.in_use == assignment.cars.order

  filter_all(assignment.cars.order, car => not assignment.stores(car))
}

pub proof fn use_is_served_first(assignment: Assignment) {
  require assignment.fills_cars_in_use(), assignment.drivers.is_riskiest_first()
  require assignment.pairing.is_complete(assignment.drivers.order.size, assignment.is_stored.size)
  claim assignment.serves_use_first()

  count = min(assignment.drivers.order.size, assignment.in_use.size)
  first_are_not_outranked(assignment.drivers, count)
}

proof fn keeps_those_in_use(order: [Size], is_stored: [Bool]) {
  require is_order(order), is_stored.size == order.size

  spec in_use = order.filter(car => not is_stored[car])
  claim every car in 0..order.size { is_among(car, in_use) != is_stored[car] }
}
