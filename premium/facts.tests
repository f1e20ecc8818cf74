import ./household { Car, Driver }
import ./helpers { household_with, parsed }

test "a fact's name reads back" (fact: Fact) { expect Fact.read("{fact}") == fact }

test "a name with no known owner isn't a fact" {
  expect Fact.read(each("age", "drivers.age", "coverage.limit", "driver")) is none
}

test "each fact comes from its own part of the subject" {
  household = household_with(`{"x": 1}`)
  (driver, car) = (parsed<Facts>(`{"x": 2}`), parsed<Facts>(`{"x": 3}`))
  choices = parsed<Facts>(`{"x": 4}`)
  subject = Subject { household, driver, car, coverage: "BI", choices, is_spare_car: false }
  facts = [Fact.household("x"), :driver("x"), :car("x"), :choice("x"), :coverage, :spare_car]
  expect cite(facts.map(fact => subject.read(fact)))
    == `household.x = 1, driver.x = 2, car.x = 3, choice.x = 4, coverage = "BI", spare_car = false`
}

test "an incident's facts come from their own parts too" {
  (household, incident) = (household_with(`{"x": 1}`), parsed<Facts>(`{"x": 2}`))
  subject = Subject { household, incident, months_ago: 3, prior_incidents: 4 }
  expect cite([Fact.incident("x"), :months_ago, :prior_incidents].map(fact => subject.read(fact)))
    == "incident.x = 2, months_ago = 3, prior_incidents = 4"
}

test "a fact that isn't given is named" {
  household = household_with(`{"x": 1}`)
  fact = each(
    Fact.household("y"),
    :driver("x"),
    :car("x"),
    :choice("x"),
    :coverage,
    :spare_car,
    :incident("x"),
    :months_ago,
    :prior_incidents,
  )
  expect Subject { household }.read(fact) fails :missing_fact(named) and named == fact
}

test "every driver and every car is counted" {
  (driver_count, car_count) = (each(1, 2, 3, 12), each(1, 2, 3, 12))
  plain = household_with("\{\}")
  household = Household {
    drivers: List.filled_by(driver_count, i => Driver { id: "d{i}" }),
    cars: List.filled_by(car_count, i => Car { ..plain.cars[0], id: "c{i}" }),
  }

  expect cite([Fact.driver_count, :car_count].map(fact => Subject { household }.read(fact)))
    == "driver_count = {driver_count}, car_count = {car_count}"
}
