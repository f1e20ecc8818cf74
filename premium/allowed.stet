// The values that a manual allows its facts to have.
import ./facts { Fact, Reading }
import ./household { Driver, Facts, Household, Incident, Value }
import ./number { Number }
import ./patterns { Pattern, fits }
import ./problems { Refusal, car_place, driver_place, incident_place }
import ./value_set { ValueSet }

// A fact that has no pattern here may have any value.
pub type Allowed = Map<Fact, Pattern>

// Every check against `allowed` goes through this, which is built once for a manual. A list may
// have every ZIP code, and be asked about each of them, so it's never searched.
pub type AllowedIndex { pub readonly patterns: Allowed, lists: Map<Fact, ValueSet> }
  claim every fact, listed in @lists {
    @patterns.get(fact) is some(pattern)
      and every value: Value { listed.holds(value) == fits(value, pattern) }
  }

pub AllowedIndex is Equal

pub fn AllowedIndex.new(patterns: Allowed) -> AllowedIndex {
  claim identical(result.patterns, patterns)

  var lists = Map<Fact, ValueSet>()
  for fact, pattern in patterns {
    if pattern is :one_of(values) { lists[fact] = ValueSet.of(values) }
  }

  AllowedIndex { patterns, lists }
}

pub fn AllowedIndex.restricts(self, fact: Fact) -> Bool { @patterns.has(fact) }

pub fn AllowedIndex.admits(self, fact: Fact, value: Value) -> Bool {
  claim result == if @patterns.get(fact) is some(pattern) { fits(value, pattern) } else { true }

  pattern = @patterns.get(fact) else return true
  if @lists.get(fact) is some(listed) { listed.has(value) } else { pattern.matches(value) }
}

// Wherever the household gives a value for one of the facts, it fits that fact's pattern.
pub spec fn allows_all(allowed: Allowed, household: Household) -> Bool {
  every fact, pattern in allowed {
    match fact {
      :household(name) => fits_if_given(household.facts, name, pattern)
      :driver(name) => every driver in household.drivers {
        fits_if_given(driver.facts, name, pattern)
      }
      :car(name) => every car in household.cars { fits_if_given(car.facts, name, pattern) }
      :choice(name) => every car in household.cars {
        every _, choices in car.coverages { fits_if_given(choices, name, pattern) }
      }
      :incident(name) => every driver in household.drivers { incidents_fit(driver, name, pattern) }

      // A household gives none of these.
      :coverage | :spare_car | :car_count | :driver_count | :months_ago | :prior_incidents
        | :car_points => true
    }
  }
}

pub spec fn incidents_fit(driver: Driver, name: Text, pattern: Pattern) -> Bool {
  incidents = driver.incidents else return true
  every incident in incidents { fits_if_given(incident.facts, name, pattern) }
}

pub spec fn fits_if_given(facts: Facts, name: Text, pattern: Pattern) -> Bool {
  if facts.get(name) is some(value) { fits(value, pattern) } else { true }
}

// Otherwise a mistyped value would just fail to meet a condition, and escape its charge.
pub fn check_values(allowed: AllowedIndex, household: Household) fails Refusal {
  claim succeeds == allows_all(allowed.patterns, household)
  claim if fails refusal { refusal.problem is :not_allowed(_) }

  if first_misfit(allowed, household.facts, name => :household(name)) is some(reading) {
    fail Refusal { place: "household", problem: :not_allowed(reading) }
  }

  for driver in household.drivers {
    if first_misfit(allowed, driver.facts, name => :driver(name)) is some(reading) {
      fail Refusal { place: driver_place(driver), problem: :not_allowed(reading) }
    }

    check_incidents(allowed, driver)
  }

  for car in household.cars {
    if first_misfit(allowed, car.facts, name => :car(name)) is some(reading) {
      fail Refusal { place: car_place(car), problem: :not_allowed(reading) }
    }

    for coverage, choices in car.coverages {
      if first_misfit(allowed, choices, name => :choice(name)) is some(reading) {
        fail Refusal { place: "{car_place(car)}, {coverage}", problem: :not_allowed(reading) }
      }
    }
  }
}

fn check_incidents(allowed: AllowedIndex, driver: Driver) fails Refusal {
  claim succeeds == every fact, pattern in allowed.patterns {
    if fact is :incident(name) { incidents_fit(driver, name, pattern) }
  }

  claim if fails refusal { refusal.problem is :not_allowed(_) }

  incidents = driver.incidents else return
  for incident in incidents {
    if first_misfit(allowed, incident.facts, name => :incident(name)) is some(reading) {
      fail Refusal { place: incident_place(driver, incident), problem: :not_allowed(reading) }
    }
  }
}

pub spec fn allows_worked_out(allowed: Allowed, name: Str, number: Number?) -> Bool {
  if number is some(value) and allowed.get(:driver(name)) is some(pattern) {
    fits(:number(value), pattern)
  } else {
    true
  }
}

// Checks a driver's age or points, if the library has worked them out.
pub fn check_worked_out(allowed: AllowedIndex, driver: Driver, name: Str, number: Number?)
    fails Refusal {
  claim succeeds == allows_worked_out(allowed.patterns, name, number)
  claim if fails refusal { refusal.problem is :not_allowed(_) }

  reading = Reading { fact: :driver(name), value: :number(number else return) }
  if not allowed.admits(reading.fact, reading.value) {
    fail Refusal { place: driver_place(driver), problem: :not_allowed(reading) }
  }
}

// `fact_for` says whose facts these are.
fn first_misfit(allowed: AllowedIndex, facts: Facts, fact_for: pure fn(Text) -> Fact) -> Reading? {
  claim (result is none) == every name, value in facts {
    if allowed.patterns.get(fact_for(name)) is some(pattern) { fits(value, pattern) }
  }

  for name, value in facts {
    fact = fact_for(name)
    if not allowed.admits(fact, value) { return Reading { fact, value } }
  }

  none
}
