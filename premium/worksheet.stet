// A finished quote, with all of its working.
import ./assignment { Assignment }
import ./calculation { Calculation }
import ./problems { Problem }
import ./rounding { Money, is_worth, to_money }

// A calculation, and the money that it comes to.
pub type Charge {
  pub readonly name: Text,
  pub readonly calculation: Calculation,
  pub readonly amount: Money,
}
  // What's charged is exactly what the last line says, and is never negative.
  claim is_worth(@calculation.lines[@calculation.lines.size - 1].amount, @amount) and @amount >= 0

pub fn Charge.new(name: Str, take calculation: Calculation) -> Charge fails Problem {
  claim if succeeds { result.name == name }

  amount = to_money(calculation.amount()) catch reason {
    fail Problem.not_money(calculation.amount(), reason)
  }

  Charge { name, calculation, amount }
}

// `driver` is the id of the car's rated driver, or none if it has the spare-car rating.
pub data RatedCar { id: Text, driver: Text?, coverages: List<Charge> }

pub type Worksheet {
  pub readonly manual_name: Text,
  pub readonly assignment: Assignment,
  pub readonly cars: List<RatedCar>,  // in the household's order
  pub readonly premium: Money,
}
  // The coverages sum exactly to the premium.
  claim @premium == @cars.sum(car => car.coverages.sum(coverage => coverage.amount))

pub fn Worksheet.new(
  manual_name: Str,
  take assignment: Assignment,
  take cars: List<RatedCar>,
) -> Worksheet fails Problem {
  var premium: Money = 0
  for car in cars { premium = add(premium, total(car.coverages)) }
  Worksheet { manual_name, assignment, cars, premium }
}

fn total(charges: [Charge]) -> Money fails Problem {
  claim if succeeds { result == charges.sum(charge => charge.amount) }

  var sum: Money = 0
  for charge in charges { sum = add(sum, charge.amount) }
  sum
}

fn add(a: Money, b: Money) -> Money fails Problem { a.checked_add(b) else fail :total_too_large }
