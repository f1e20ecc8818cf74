// The values that a manual allows its facts to have.
import ./facts { Fact }
import ./household { Facts, Household }
import ./patterns { Pattern, fits }

// A fact that has no pattern here may have any value.
pub type Allowed = Map<Fact, Pattern>

// Wherever the household gives a value for one of the facts, it fits that fact's pattern.
pub spec fn allows_all(allowed: Allowed, household: Household) -> Bool {
  every fact, pattern in allowed {
    match fact {
      :household(name) => fits_if_given(household.facts, name, pattern)
      :driver(name) => every driver in household.drivers {
        fits_if_given(driver.facts, name, pattern)
      }
      :car(name) => every car in household.cars { fits_if_given(car.facts, name, pattern) }
      :choice(name) => every car in household.cars {
        every _, choices in car.coverages { fits_if_given(choices, name, pattern) }
      }
      :coverage | :spare_car | :car_count | :driver_count => true  // A household gives none.
    }
  }
}

pub spec fn fits_if_given(facts: Facts, name: Text, pattern: Pattern) -> Bool {
  if facts.get(name) is some(value) { fits(value, pattern) } else { true }
}
