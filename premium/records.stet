// Works out each driver's age from their dates, for the rest of a quote to use.
import json
import time { Date }
import ./allowed { allows_all, check_worked_out }
import ./household { Driver, Facts, Household }
import ./manual { Contents }
import ./number { Number }
import ./problems { Refusal }

// `age` is none unless the driver gives `born`.
pub data DrivingRecord { id: Text, born: Date?, age: Number? }

pub fn work_record(manual: Contents, household: Household, driver: Driver) -> DrivingRecord
    fails Refusal {
  age = driver.born.map(born => Number.whole(household.months_since(born) / 12))
  check_worked_out(manual.allowed, driver, "age", age)
  DrivingRecord { id: driver.id, born: driver.born, age }
}

// Returns the household as it would be if each driver had given what their record works out.
pub fn with_records(household: Household, records: [DrivingRecord]) -> Household {
  require records.size == household.drivers.size

  drivers = List<Driver>.filled_by(records.size, at => {
    driver = household.drivers[at]
    facts = with_number(driver.facts, "age", records[at].age)
    Driver { id: driver.id, facts, principal_car: driver.principal_car }
  })

  Household { ..household, drivers }
}

fn with_number(take facts: Facts, name: Str, number: Number?) -> Facts {
  var all = facts
  if number is some(value) { all[name] = :number(value) }
  all
}
