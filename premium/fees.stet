// The fees that a manual adds to a policy.
import json
import ./calculation { Calculation }
import ./facts { Subject }
import ./household { Household }
import ./manual { Contents, Fee }
import ./patterns { first_unmet }
import ./problems { Refusal }
import ./steps { Tables }
import ./worksheet { Charge }

// A fee per driver is for every driver, even one who isn't rated on a car.
pub fn charge_fees(manual: Contents, household: Household) -> List<Charge> fails Refusal {
  var charges = List<Charge>()
  for fee in manual.fees {
    match fee.per {
      :policy => charge(edit charges, fee, fee.name, manual.tables, Subject { household })
      :car => for car in household.cars {
        subject = Subject { household, car: car.facts }
        charge(edit charges, fee, "{fee.name} ({car.id})", manual.tables, subject)
      }
      :driver => for driver in household.drivers {
        subject = Subject { household, driver: driver.facts }
        charge(edit charges, fee, "{fee.name} ({driver.id})", manual.tables, subject)
      }
    }
  }

  charges
}

fn charge(edit charges: List<Charge>, fee: Fee, name: Str, tables: Tables, subject: Subject)
    fails Refusal {
  {
    if first_unmet(fee.when, subject) is none {
      charges.push(Charge.new(name, Calculation.start(name, fee.amount.figure(tables, subject))))
    }
  } catch problem {
    fail Refusal { place: "fee {json.quote(name)}", problem }
  }
}
