// A household's drivers, cars and chosen coverages. The library gives no fact a meaning of its
// own: each manual names the ones that it needs.
import json { Json }
import ./number { Number }

pub type Value = text(Text) | number(Number) | flag(Bool)
pub Value is Json { tag = :untagged }

// Text is quoted, so that a reader can tell territory "1" from territory 1.
pub Value is Shown {
  fn text(self) -> Text {
    match self {
      :text(text) => json.quote(text)
      :number(number) => "{number}"
      :flag(flag) => "{flag}"
    }
  }
}

pub type Facts = Map<Text, Value>

// `principal_car` is the id of the car that they drive most.
pub data Driver { id: Text, facts: Facts = Map(), principal_car: Text? = none }

// `coverages` has the chosen coverages by name, each with its choices, such as a deductible.
// A car without any could take the riskiest driver off the bill.
pub data Car { id: Text, facts: Facts = Map(), coverages: Map<Text, Facts> }
  where not coverages.is_empty(), "needs at least one coverage"

pub data Household { facts: Facts = Map(), drivers: List<Driver>, cars: List<Car> }
  where not drivers.is_empty(), "needs at least one driver",
    not cars.is_empty(), "needs at least one car",
    are_distinct(drivers.map(driver => driver.id)), "has two drivers with the same id",
    are_distinct(cars.map(car => car.id)), "has two cars with the same id",
    has_principal_cars(drivers, cars), "has a principal_car that isn't one of its cars"

pub Household is Json

pub fn Household.from_json(source: [u8]) -> Household fails json.Error {
  json.decode_strict<Household>(source)
}

pub spec fn has_no_repeats(names: [Text]) -> Bool {
  every j in 0..names.size {
    every i in 0..j { names[i] != names[j] }
  }
}

pub fn are_distinct(names: [Text]) -> Bool {
  claim result == has_no_repeats(names)

  Set.of(names).size == names.size
}

fn has_principal_cars(drivers: [Driver], cars: [Car]) -> Bool {
  ids = Set.of(cars.map(car => car.id))
  drivers.all(driver => if driver.principal_car is some(id) { ids.has(id) } else { true })
}
