// A household's drivers, cars and chosen coverages. Each manual names the facts that it needs. The
// library knows of only two, a driver's age and points, which it can work out from dates.
import json { Json }
import time { Date }
import ./number { Number }

pub type Value = text(Text) | number(Number) | flag(Bool)
pub Value is Json { tag = :untagged }

// Text is quoted, so that a reader can tell territory "1" from territory 1.
pub Value is Shown {
  fn text(self) -> Text {
    match self {
      :text(text) => json.quote(text)
      :number(number) => "{number}"
      :flag(flag) => "{flag}"
    }
  }
}

pub type Facts = Map<Text, Value>

pub data Incident { date: Date, facts: Facts = Map() }

// `principal_car` is the id of the car that they drive most. An empty list of `incidents` is a
// clean record, and none is a record that wasn't given.
pub data Driver {
  id: Text,
  facts: Facts = Map(),
  principal_car: Text? = none,
  born: Date? = none,
  incidents: List<Incident>? = none,
}
  where born is none or not facts.has("age"), "gives both born and the fact age",
    incidents is none or not facts.has("points"), "gives both incidents and the fact points"

// `coverages` has the chosen coverages by name, each with its choices, such as a deductible.
// A car without any could take the riskiest driver off the bill.
pub data Car { id: Text, facts: Facts = Map(), coverages: Map<Text, Facts> }
  where not coverages.is_empty(), "needs at least one coverage"

pub data Household {
  facts: Facts = Map(),
  drivers: List<Driver>,
  cars: List<Car>,
  effective_date: Date? = none,
}
  where not drivers.is_empty(), "needs at least one driver",
    not cars.is_empty(), "needs at least one car",
    are_distinct(drivers.map(driver => driver.id)), "has two drivers with the same id",
    are_distinct(cars.map(car => car.id)), "has two cars with the same id",
    has_principal_cars(drivers, cars), "has a principal_car that isn't one of its cars",
    first_misdated(drivers, effective_date) is none,
    "needs an effective_date that no date is after",
    first_before_birth(drivers) is none, "has an incident from before its driver was born"

pub Household is Json

pub fn Household.from_json(source: [u8]) -> Household fails json.Error {
  json.decode_strict<Household>(source) catch error {
    if error.path.is_empty() and date_error(source) is some(located) { fail located }
    fail error
  }
}

// Returns the whole months to the effective date from one of this household's dates.
internal fn Household.months_since(self, date: Date) -> Int {
  date.months_until(@effective_date else panic("a household with a date has an effective date"))
}

data Dates is Json { drivers: List<Driver>, effective_date: Date? = none }

// A `where` can't say which date broke it, so this reads the dates again without those rules.
fn date_error(source: [u8]) -> json.Error? {
  dates = json.decode<Dates>(source) catch _ { return none }
  path = first_misdated(dates.drivers, dates.effective_date) else {
    incident = try first_before_birth(dates.drivers)
    return json.Error { path: incident, reason: "is before its driver was born" }
  }

  if dates.effective_date is none {
    json.Error { path, reason: "is given without an effective_date" }
  } else {
    json.Error { path, reason: "is after the effective_date" }
  }
}

// Returns the path of the first date from which time can't be counted.
fn first_misdated(drivers: [Driver], effective_date: Date?) -> Text? {
  for at, driver in drivers {
    if driver.born is some(born) and not is_on_or_before(born, effective_date) {
      return "drivers[{at}].born"
    }

    incidents = driver.incidents else continue
    if incidents.find_where(incident => not is_on_or_before(incident.date, effective_date))
        is some(i) {
      return "drivers[{at}].incidents[{i}].date"
    }
  }

  none
}

// Returns the path of the first incident's date that's before its driver was born.
fn first_before_birth(drivers: [Driver]) -> Text? {
  claim (result is none) == every driver in drivers {
    if driver.born is some(born) and driver.incidents is some(incidents) {
      every incident in incidents { born <= incident.date }
    }
  }

  for at, driver in drivers {
    born = driver.born else continue
    incidents = driver.incidents else continue
    if incidents.find_where(incident => incident.date < born) is some(i) {
      return "drivers[{at}].incidents[{i}].date"
    }
  }

  none
}

fn is_on_or_before(date: Date, effective_date: Date?) -> Bool {
  effective_date is some(last) and date <= last
}

pub spec fn has_no_repeats(names: [Text]) -> Bool {
  every j in 0..names.size {
    every i in 0..j { names[i] != names[j] }
  }
}

pub fn are_distinct(names: [Text]) -> Bool {
  claim result == has_no_repeats(names)

  Set.of(names).size == names.size
}

fn has_principal_cars(drivers: [Driver], cars: [Car]) -> Bool {
  ids = Set.of(cars.map(car => car.id))
  drivers.all(driver => if driver.principal_car is some(id) { ids.has(id) } else { true })
}
