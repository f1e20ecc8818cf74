test "the first driver gets the first car, and so on down" {
  expect pair([2, 0, 1], [1, 2, 0], [], [none, none, none])
    == Pairing { driver_of: [1, 2, 0], left_over: [] }
}

test "the last cars are spare" {
  expect pair([0], [2, 0, 1], [], [none]) == Pairing { driver_of: [none, none, 0], left_over: [] }
}

test "the last drivers are left over" {
  expect pair([1, 2, 0], [0], [], [none, none, none])
    == Pairing { driver_of: [1], left_over: [2, 0] }
}

test "a principal driver keeps their car, and the others fill in around them" {
  expect pair([0, 1, 2], [0, 1, 2], [], [none, none, 0])
    == Pairing { driver_of: [2, 0, 1], left_over: [] }
}

test "if two drivers name one car, the earlier gets it and the other waits their turn" {
  expect pair([1, 2, 0], [0, 1, 2], [], [2, 2, none])
    == Pairing { driver_of: [2, 0, 1], left_over: [] }
}

test "a driver beyond the number of cars has no first call" {
  expect pair([1, 2, 0], [0, 1], [], [1, none, 0]) == Pairing { driver_of: [2, 1], left_over: [0] }
}

test "stored cars get the drivers who remain, in order" {
  expect pair([1, 0], [2], [1, 0], [none, none])
    == Pairing { driver_of: [none, 0, 1], left_over: [] }
  expect pair([1, 2, 0], [1], [0], [none, none, none])
    == Pairing { driver_of: [2, 1], left_over: [0] }
  expect pair([1, 0], [], [0, 1], [none, none]) == Pairing { driver_of: [1, 0], left_over: [] }
}

test "a first call can't push a riskier driver onto a stored car" {
  expect pair([0, 1], [0], [1], [none, 0]) == Pairing { driver_of: [0, 1], left_over: [] }
}
