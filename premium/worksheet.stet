// A finished quote, with all of its working.
import time { Date }
import ./assignment { Assignment }
import ./calculation { Calculation, Figure }
import ./car_points { CarPoints }
import ./problems { Problem }
import ./records { DrivingRecord }
import ./rounding { Money, from_money, is_worth, to_money }

// A calculation, and the money that it comes to.
pub type Charge {
  pub readonly name: Text,
  pub readonly calculation: Calculation,
  pub readonly amount: Money,
}
  // What's charged is exactly what the last line says, and is never negative.
  claim is_worth(@calculation.lines[@calculation.lines.size - 1].amount, @amount) and @amount >= 0

internal fn Charge.new(name: Str, take calculation: Calculation) -> Charge fails Problem {
  claim if succeeds {
    result.name == name and identical(result.calculation, old calculation)
  }

  amount = to_money(calculation.amount()) catch reason {
    fail Problem.not_money(calculation.amount(), reason)
  }

  Charge { name, calculation, amount }
}

// `driver` is the id of the car's rated driver, or none if it has the spare-car rating.
// `points` is none unless the manual has a record.
pub data RatedCar { id: Text, driver: Text?, coverages: List<Charge>, points: CarPoints? = none }

pub type Worksheet {
  pub readonly manual_name: Text,
  pub readonly effective_date: Date?,
  pub readonly records: List<DrivingRecord>,  // one for each driver, in the household's order
  pub readonly assignment: Assignment,
  pub readonly cars: List<RatedCar>,  // in the household's order
  pub readonly fees: List<Charge>,
  pub readonly premium: Money,
}
  // The coverages and fees sum exactly to the premium.
  claim @premium.units == cents_for_cars(@cars) + cents(@fees)

pub spec fn cents(charges: [Charge]) -> Int { charges.sum(charge => charge.amount.units) }
pub spec fn cents_for_cars(cars: [RatedCar]) -> Int { cars.sum(car => cents(car.coverages)) }

pub spec fn is_shortfall(charge: Charge, cents_short: Int) -> Bool {
  charge.name == "Minimum premium adjustment" and charge.amount.units == cents_short
}

// If the coverages come to less than `minimum`, the shortfall is listed first among the fees.
internal fn Worksheet.new(
  manual_name: Str,
  effective_date: Date?,
  take records: List<DrivingRecord>,
  take assignment: Assignment,
  take cars: List<RatedCar>,
  minimum: Money,
  fees: [Charge],
) -> Worksheet fails Problem {
  claim if succeeds {
    result.effective_date == effective_date and identical(result.records, old records)
  }

  claim if succeeds {
    identical(result.assignment, old assignment) and identical(result.cars, old cars)
  }

  claim if succeeds {
    result.premium.units == max(cents_for_cars(old cars), minimum.units) + cents(fees)
  }

  claim if succeeds {
    short = minimum.units - cents_for_cars(old cars)
    if short > 0 {
      result.fees.size > 0
        and is_shortfall(result.fees[0], short)
        and identical(result.fees[1..], fees)
    } else {
      identical(result.fees, fees)
    }
  }

  claim if fails problem { problem is :not_money(_, _) | :total_too_large }

  var coverages: Money = 0
  for car in cars { coverages = add(coverages, total(car.coverages)) }
  all_fees = if coverages < minimum { [shortfall(coverages, minimum)] + fees } else { copy fees }
  Worksheet {
    manual_name,
    effective_date,
    records,
    assignment,
    cars,
    fees: all_fees,
    premium: add(coverages, total(all_fees)),
  }
}

fn shortfall(coverages: Money, minimum: Money) -> Charge fails Problem {
  claim if succeeds { is_shortfall(result, minimum.units - coverages.units) }

  var calculation =
    Calculation.start("Policy minimum", Figure { value: from_money(minimum), source: :stated })
  calculation.push("All coverages", :apply(:subtract, Figure {
    value: from_money(coverages),
    source: :stated,
  }))

  Charge.new("Minimum premium adjustment", calculation)
}

fn total(charges: [Charge]) -> Money fails Problem {
  claim if succeeds { result.units == cents(charges) }

  var sum: Money = 0
  for charge in charges { sum = add(sum, charge.amount) }
  sum
}

fn add(a: Money, b: Money) -> Money fails Problem { a.checked_add(b) else fail :total_too_large }
