// Works out each driver's age and points from their dates, for the rest of a quote to use.
import time { Date }
import ./allowed { allows_worked_out, check_worked_out }
import ./facts { Subject }
import ./fractions { is_total }
import ./household { Driver, Facts, Household, Value }
import ./incidents { RatedIncident, are_rated, counted_amounts, counted_points, rate_incidents }
import ./manual { Contents, Manual }
import ./number { Number }
import ./problems { Refusal, driver_place }
import ./steps { found_all, is_cause }

pub data DrivingRecord {
  id: Text,
  born: Date?,
  age: Number?,                         // none unless they give `born`
  incidents: List<RatedIncident> = [],  // oldest first, and then as they were listed
  points: Number? = none,               // none unless the manual has a record
}

pub spec fn DrivingRecord.is_for(
  self,
  driver: Driver,
  manual: Contents,
  household: Household,
) -> Bool {
  @id == driver.id and @has_age_of(driver, household) and @has_points_of(driver, manual, household)
}

pub spec fn DrivingRecord.has_age_of(self, driver: Driver, household: Household) -> Bool {
  born = driver.born else return @born is none and @age is none
  @born == born
    and household.effective_date is some(end)
    and @age == Number.whole(born.months_until(end) / 12)
}

// Every incident is there once, and the points are exactly the sum of those that are counted.
pub spec fn DrivingRecord.has_points_of(
  self,
  driver: Driver,
  manual: Contents,
  household: Household,
) -> Bool {
  rules =
    manual.record else return driver.incidents is none and @incidents.size == 0 and @points is none
  facts = with_number(driver.facts, "age", @age)
  driver.incidents is some(listed)
    and are_rated(@incidents, listed, rules, manual.tables, Subject { household, driver: facts })
    and @points is some(points)
    and is_total(points, counted_amounts(@incidents))
}

// `rated` is the driver, with the record's age and points among their facts.
pub spec fn DrivingRecord.is_given_by(self, rated: Driver, driver: Driver) -> Bool {
  rated.id == driver.id and rated.principal_car == driver.principal_car and every name: Text {
    rated.facts.get(name)
      == if name == "age" and @age is some(age) {
        Value.number(age)
      } else if name == "points" and @points is some(points) {
        Value.number(points)
      } else {
        driver.facts.get(name)
      }
  }
}

pub fn work_record(manual: Manual, household: Household, driver: Driver) -> DrivingRecord
    fails Refusal {
  claim if succeeds { result.is_for(driver, manual.contents, household) }
  claim if succeeds {
    allows_worked_out(manual.contents.allowed, "age", result.age)
      and allows_worked_out(manual.contents.allowed, "points", result.points)
  }

  claim if fails refusal { is_cause(refusal.problem, manual.contents.tables) } else { found_all() }

  age = driver.born.map(born => Number.whole(household.months_since(born) / 12))
  check_worked_out(manual.allowed, driver, "age", age)

  match (manual.contents.record, driver.incidents) {
    (none, none) => DrivingRecord { id: driver.id, born: driver.born, age }
    (none, some(_)) => fail Refusal { place: driver_place(driver), problem: :unexpected_incidents }
    (some(_), none) => fail Refusal { place: driver_place(driver), problem: :missing_incidents }
    (some(rules), some(listed)) => {
      facts = with_number(driver.facts, "age", age)
      subject = Subject { household, driver: facts }
      incidents = rate_incidents(rules, manual.contents.tables, subject, driver, listed)
      points = counted_points(incidents)
      check_worked_out(manual.allowed, driver, "points", points)
      DrivingRecord { id: driver.id, born: driver.born, age, incidents, points }
    }
  }
}

// Returns the household as it would be if each driver had given what their record works out.
pub fn with_records(household: Household, records: [DrivingRecord]) -> Household {
  require records.size == household.drivers.size
  claim identical(result.facts, household.facts) and identical(result.cars, household.cars)
  claim result.drivers.size == records.size
    and every i, record in records { record.is_given_by(result.drivers[i], household.drivers[i]) }

  drivers = List<Driver>.filled_by(records.size, at => {
    driver = household.drivers[at]
    facts =
      with_number(with_number(driver.facts, "age", records[at].age), "points", records[at].points)
    Driver { id: driver.id, facts, principal_car: driver.principal_car }
  })

  Household { ..household, drivers }
}

fn with_number(take facts: Facts, name: Str, number: Number?) -> Facts {
  var all = facts
  if number is some(value) { all[name] = :number(value) }
  all
}
