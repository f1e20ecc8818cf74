// Pairs drivers with cars, once both are ranked. Each is named by its position in the household.

// `driver_of` has an item for each car, which is none for a spare car.
pub data Pairing { driver_of: List<Size?>, left_over: List<Size> }

// Lists each of the positions 0 to `order.size - 1` once.
pub spec fn is_order(order: [Size]) -> Bool {
  (every item in order { item < order.size })
    and (every j in 0..order.size {
      every i in 0..j { order[i] != order[j] }
    })
    and every position in 0..order.size { order.count(item => item == position) == 1 }
}

// Every driver is on one car or is left over, and nobody is left over while a car is spare.
pub spec fn Pairing.is_complete(self, driver_count: Int, car_count: Int) -> Bool {
  @driver_of.size == car_count
    and (every rated in @driver_of {
      if rated is some(driver) { driver < driver_count }
    })
    and (every driver in @left_over { driver < driver_count })
    and (every driver in 0..driver_count { appearances(@driver_of, @left_over, driver) == 1 })
    and (@left_over.size == 0 or every rated in @driver_of { rated is not none })
}

spec fn appearances(driver_of: [Size?], waiting: [Size], driver: Int) -> Int {
  driver_of.count(rated => rated is some(other) and other == driver)
    + waiting.count(other => other == driver)
}

// `drivers` and `cars` are in the order in which they're paired. First, each driver who has an item
// in `principal_cars` gets that car, unless an earlier driver already has it.
pub fn pair(drivers: [Size], cars: [Size], principal_cars: [Size?]) -> Pairing {
  proved require is_order(drivers) and is_order(cars)
  require principal_cars.size == drivers.size
  claim result.is_complete(drivers.size, cars.size)

  // Without principal drivers, the first driver gets the first car, and so on down.
  spec has_no_principals = every car in principal_cars { car is none }
  claim if has_no_principals {
    every k in 0..min(drivers.size, cars.size) { result.driver_of[cars[k]] == drivers[k] }
  }

  var driver_of = List<Size?>.filled(cars.size, none), waiting = List<Size>()
  for at, driver in drivers {
    invariant driver_of.size == cars.size
    invariant every rated in driver_of {
      if rated is some(other) { other < drivers.size }
    }

    invariant every other in waiting { other < drivers.size }
    invariant every other in 0..drivers.size {
      appearances(driver_of, waiting, other) == drivers[..at].count(item => item == other)
    }

    invariant if has_no_principals {
      waiting == drivers[..at] and every rated in driver_of { rated is none }
    }

    if principal_cars[driver] is some(car) and driver_of[car] is none {
      driver_of[car] = driver
    } else {
      waiting.push(driver)
    }
  }

  var next = 0
  for at, car in cars {
    invariant driver_of.size == cars.size and 0 <= next <= waiting.size
    invariant every rated in driver_of {
      if rated is some(other) { other < drivers.size }
    }

    invariant every other in 0..drivers.size { appearances(driver_of, waiting[next..], other) == 1 }
    invariant next == waiting.size or every done in cars[..at] { driver_of[done] is not none }

    invariant if has_no_principals {
      next == min(at, waiting.size)
        and (every k in 0..next { driver_of[cars[k]] == drivers[k] })
        and every k in at..cars.size { driver_of[cars[k]] is none }
    }

    if driver_of[car] is none and next < waiting.size {
      driver_of[car] = waiting[next]
      next += 1
    }
  }

  Pairing { driver_of, left_over: waiting[next..] }
}
