// Pairs drivers with cars, once both are ranked. Each is named by its position in the household.

// `driver_of` has an item for each car, which is none for a spare car.
pub data Pairing { driver_of: List<Size?>, left_over: List<Size> }

// Lists each of the positions 0 to `order.size - 1` once.
pub spec fn is_order(order: [Size]) -> Bool {
  (every item in order { item < order.size })
    and (every j in 0..order.size {
      every i in 0..j { order[i] != order[j] }
    })
    and every position in 0..order.size { order.count(item => item == position) == 1 }
}

// Every driver is on one car or is left over, and nobody is left over while a car is spare.
pub spec fn Pairing.is_complete(self, driver_count: Int, car_count: Int) -> Bool {
  @places_everyone(driver_count, car_count)
    and (@left_over.size == 0 or every rated in @driver_of { rated is not none })
}

pub spec fn Pairing.places_everyone(self, driver_count: Int, car_count: Int) -> Bool {
  @driver_of.size == car_count
    and (every rated in @driver_of {
      if rated is some(driver) { driver < driver_count }
    })
    and (every driver in @left_over { driver < driver_count })
    and (every driver in 0..driver_count { appearances(@driver_of, @left_over, driver) == 1 })
}

pub spec fn appearances(driver_of: [Size?], waiting: [Size], driver: Int) -> Int {
  driver_of.count(rated => rated is some(other) and other == driver)
    + waiting.count(other => other == driver)
}

spec fn taken_count(driver_of: [Size?]) -> Int { driver_of.count(rated => rated is not none) }

// If a driver is left over, so is every driver after them.
pub spec fn Pairing.skips_nobody(self, drivers: [Size]) -> Bool {
  every j in 0..drivers.size {
    every i in 0..j {
      if @left_over.has(drivers[i]) { @left_over.has(drivers[j]) }
    }
  }
}

// The first drivers fill the cars in use, and only those who remain are anywhere else.
pub spec fn Pairing.fills_first(self, drivers: [Size], in_use: [Size]) -> Bool {
  rest = drivers[min(drivers.size, in_use.size)..]
  (every car, rated in @driver_of {
    if rated is some(driver) {
      rest.has(driver) != is_among(car, in_use)
    } else {
      rest.size == 0 or not is_among(car, in_use)
    }
  }) and every driver in @left_over { rest.has(driver) }
}

pub spec fn is_among(car: Int, cars: [Size]) -> Bool {
  any other in cars { other == car }
}

// Only the first drivers have first call, as many as there are cars in use, and a car goes to the
// first of them who calls it. The other cars in use go in order to the other drivers in order.
// Whoever remains gets the next stored car, or else is left over.
pub spec fn Pairing.is_in_order(
  self,
  drivers: [Size],
  in_use: [Size],
  stored: [Size],
  first_calls: [Size?],
) -> Bool {
  callers = drivers[..min(drivers.size, in_use.size)]
  waiting = drivers.filter(driver => not keeps_car(driver, callers, first_calls))
  free = in_use.filter(car => first_caller(car, callers, first_calls) is none)
  rest = waiting[min(free.size, waiting.size)..]
  (every car, rated in @driver_of {
    if first_caller(car, callers, first_calls) is some(driver) { rated == driver }
  })
    and (every k, car in free { car < @driver_of.size and @driver_of[car] == waiting.get(k) })
    and (every k, car in stored { car < @driver_of.size and @driver_of[car] == rest.get(k) })
    and @left_over == rest[min(stored.size, rest.size)..]
}

pub spec fn first_caller(car: Int, drivers: [Size], first_calls: [Size?]) -> Size? {
  at = drivers.find_where(
    driver => called_car(driver, first_calls) is some(called) and called == car
  ) else return none
  drivers[at]
}

pub spec fn called_car(driver: Size, first_calls: [Size?]) -> Size? {
  if driver < first_calls.size { first_calls[driver] } else { none }
}

pub spec fn keeps_car(driver: Size, drivers: [Size], first_calls: [Size?]) -> Bool {
  called_car(driver, first_calls) is some(car) and first_caller(car, drivers, first_calls) == driver
}

// `drivers`, `in_use` and `stored` are each in the order in which they're paired. The cars in use
// are paired as if there were no others, and the stored cars get the drivers who remain.
pub fn pair(drivers: [Size], in_use: [Size], stored: [Size], first_calls: [Size?]) -> Pairing {
  proved require is_order(drivers) and is_order(in_use + stored)
  proved require every call in first_calls {
    if call is some(car) { in_use.has(car) }
  }

  require first_calls.size == drivers.size
  claim result.is_complete(drivers.size, in_use.size + stored.size)
  claim result.is_in_order(drivers, in_use, stored, first_calls)
  claim result.left_over == drivers[min(drivers.size, in_use.size + stored.size)..]
  claim result.skips_nobody(drivers)
  claim result.fills_first(drivers, in_use)

  proof parts_of_order(in_use, stored)
  partial = pair_among(drivers, in_use, in_use.size + stored.size, first_calls)
  rest = partial.left_over
  var driver_of = partial.driver_of
  spec seated = driver_of
  for at, car in stored {
    invariant every other in in_use { driver_of[other] == seated[other] }
    invariant every k, other in stored {
      driver_of[other] == if k < at { rest.get(k) } else { none }
    }

    invariant every other in 0..drivers.size {
      appearances(driver_of, rest[min(at, rest.size)..], other) == 1
    }

    driver_of[car] = rest.get(at)
  }

  Pairing { driver_of, left_over: rest[min(stored.size, rest.size)..] }
}

// `in_use` are some of a household's `car_count` cars, and the others get no driver. Only the first
// drivers get a car, as many as there are in use. Each of those who has an item in `first_calls`
// gets that car, unless an earlier driver already has it.
fn pair_among(drivers: [Size], in_use: [Size], car_count: Size, first_calls: [Size?]) -> Pairing {
  proved require is_order(drivers)
  proved require every j, car in in_use {
    car < car_count and every i in 0..j { in_use[i] != car }
  }

  proved require every call in first_calls {
    if call is some(car) { in_use.has(car) }
  }

  require first_calls.size == drivers.size
  claim result.places_everyone(drivers.size, car_count)
  claim result.is_in_order(drivers, in_use, [], first_calls)
  claim result.left_over == drivers[min(drivers.size, in_use.size)..]
  claim every car, rated in result.driver_of { rated is none or is_among(car, in_use) }
  claim result.left_over.size == 0 or every car in in_use { result.driver_of[car] is not none }
  claim result.fills_first(drivers, in_use)

  rated_count = min(drivers.size, in_use.size)
  spec callers = drivers[..rated_count]
  var driver_of = List<Size?>.filled(car_count, none), waiting = List<Size>()
  for at, driver in drivers {
    invariant every other in waiting { other < drivers.size }
    invariant every other in 0..drivers.size {
      appearances(driver_of, waiting, other) == drivers[..at].count(item => item == other)
    }

    invariant every car, rated in driver_of {
      rated == first_caller(car, drivers[..min(at, rated_count)], first_calls)
    }

    invariant waiting == drivers[..at].filter(other => not keeps_car(other, callers, first_calls))
    invariant taken_count(driver_of) + waiting.size == at
    invariant in_use.count(car => driver_of[car] is none) + taken_count(driver_of) == in_use.size
    invariant if at >= rated_count {
      waiting[rated_count - taken_count(driver_of)..] == drivers[rated_count..at]
    }

    if at < rated_count and first_calls[driver] is some(car) and driver_of[car] is none {
      proof one_less_free(in_use, driver_of, car, driver)
      driver_of[car] = driver
    } else {
      waiting.push(driver)
    }
  }

  spec seated = driver_of
  proof count_same(
    in_use,
    car => seated[car] is none,
    car => first_caller(car, callers, first_calls) is none,
  )
  var next = 0
  for at, car in in_use {
    invariant every rated in driver_of {
      if rated is some(other) { other < drivers.size }
    }

    invariant every other in 0..drivers.size { appearances(driver_of, waiting[next..], other) == 1 }
    invariant next == waiting.size or every done in in_use[..at] { driver_of[done] is not none }

    spec free = in_use[..at].filter(other => first_caller(other, callers, first_calls) is none)

    invariant next == min(free.size, waiting.size)
    invariant taken_count(driver_of) == taken_count(seated) + next

    invariant every k in at..in_use.size { driver_of[in_use[k]] == seated[in_use[k]] }
    invariant every k, other in free { other < car_count and driver_of[other] == waiting.get(k) }

    if driver_of[car] is none and next < waiting.size {
      driver_of[car] = waiting[next]
      next += 1
    }
  }

  proof rated_are_not_waiting(driver_of, waiting[next..], drivers.size)
  Pairing { driver_of, left_over: waiting[next..] }
}

proof fn rated_are_not_waiting(driver_of: [Size?], waiting: [Size], driver_count: Int) {
  require every driver in 0..driver_count { appearances(driver_of, waiting, driver) == 1 }
  claim every rated in driver_of {
    if rated is some(driver) and driver < driver_count { not waiting.has(driver) }
  } by {
    if rated is some(driver) and driver < driver_count {
      prove appearances(driver_of, waiting, driver) == 1
    }
  }
}

pub proof fn still_an_order(shuffled: [Size], order: [Size]) {
  require is_order(order), is_permutation(shuffled, order)
  claim shuffled.size == order.size and is_order(shuffled)
}

proof fn parts_of_order(a: [Size], b: [Size]) {
  require is_order(a + b)
  claim every j, car in a {
    car < a.size + b.size and every i in 0..j { a[i] != car }
  }

  claim every j, car in b {
    car < a.size + b.size and every i in 0..j { b[i] != car }
  }

  claim every car in 0..a.size + b.size { is_among(car, a) != is_among(car, b) }
}

proof fn one_less_free(cars: [Size], driver_of: [Size?], taken: Size, driver: Size) {
  require every j, car in cars {
    car < driver_of.size and every i in 0..j { cars[i] != car }
  }

  require cars.has(taken), driver_of[taken] is none

  spec after = driver_of.with_item_at(taken, driver)
  claim cars.count(car => after[car] is none) == cars.count(car => driver_of[car] is none) - 1
}

pub proof fn nobody_has_two_cars(pairing: Pairing, driver_count: Int, car_count: Int) {
  require pairing.is_complete(driver_count, car_count)
  claim every j in 0..car_count {
    every i in 0..j {
      pairing.driver_of[i] is none or pairing.driver_of[i] != pairing.driver_of[j]
    }
  } by {
    if pairing.driver_of[j] is some(driver) and pairing.driver_of[i] == driver {
      appears_twice(pairing.driver_of, pairing.left_over, driver, i, j)
    }
  }
}

proof fn appears_twice(driver_of: [Size?], waiting: [Size], driver: Size, i: Int, j: Int) {
  require 0 <= i < j < driver_of.size, driver_of[i] == driver, driver_of[j] == driver
  claim appearances(driver_of, waiting, driver) >= 2
}
