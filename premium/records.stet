// Works out each driver's age and points from their dates, for the rest of a quote to use.
import json
import time { Date }
import ./allowed { allows_all, check_worked_out }
import ./facts { Subject }
import ./household { Driver, Facts, Household }
import ./incidents { RatedIncident, counted_points, rate_incidents }
import ./manual { Contents }
import ./number { Number }
import ./problems { Refusal, driver_place }

pub data DrivingRecord {
  id: Text,
  born: Date?,
  age: Number?,                         // none unless they give `born`
  incidents: List<RatedIncident> = [],  // oldest first, and then as they were listed
  points: Number? = none,               // none unless the manual has a record
}

pub fn work_record(manual: Contents, household: Household, driver: Driver) -> DrivingRecord
    fails Refusal {
  age = driver.born.map(born => Number.whole(household.months_since(born) / 12))
  check_worked_out(manual.allowed, driver, "age", age)

  match (manual.record, driver.incidents) {
    (none, none) => DrivingRecord { id: driver.id, born: driver.born, age }
    (none, some(_)) => fail Refusal { place: driver_place(driver), problem: :unexpected_incidents }
    (some(_), none) => fail Refusal { place: driver_place(driver), problem: :missing_incidents }
    (some(rules), some(listed)) => {
      facts = with_number(driver.facts, "age", age)
      incidents =
        rate_incidents(rules, manual.tables, Subject { household, driver: facts }, driver, listed)
      points = counted_points(incidents)
      check_worked_out(manual.allowed, driver, "points", points)
      DrivingRecord { id: driver.id, born: driver.born, age, incidents, points }
    }
  }
}

// Returns the household as it would be if each driver had given what their record works out.
pub fn with_records(household: Household, records: [DrivingRecord]) -> Household {
  require records.size == household.drivers.size

  drivers = List<Driver>.filled_by(records.size, at => {
    driver = household.drivers[at]
    facts =
      with_number(with_number(driver.facts, "age", records[at].age), "points", records[at].points)
    Driver { id: driver.id, facts, principal_car: driver.principal_car }
  })

  Household { ..household, drivers }
}

fn with_number(take facts: Facts, name: Str, number: Number?) -> Facts {
  var all = facts
  if number is some(value) { all[name] = :number(value) }
  all
}
