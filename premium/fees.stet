// The fees that a manual adds to a policy.
import json
import ./calculation { Calculation }
import ./facts { Subject }
import ./household { Household }
import ./manual { Contents, Fee }
import ./patterns { first_unmet, holds }
import ./problems { Refusal }
import ./steps { Tables, found_all, is_cause, is_figure_for }
import ./worksheet { Charge }

// A fee, and the position of the car or driver that it's for. That's 0 for the policy.
pub spec data Due { fee: Fee, at: Int }

// Each fee in turn, for the policy or for each car or driver that meets its condition.
pub spec fn dues(fees: [Fee], household: Household) -> [Due] {
  fees.flat_map(fee => {
    count = match fee.per {
      :policy => 1
      :car => household.cars.size
      :driver => household.drivers.size
    }

    dues_among(count, fee, household)
  })
}

pub spec fn dues_among(count: Int, fee: Fee, household: Household) -> [Due] {
  range_list(0, count)
    .map(at => Due { fee, at })
    .filter(due => holds(fee.when, due.subject(household)))
}

pub spec fn Due.subject(self, household: Household) -> Subject {
  match @fee.per {
    :policy => Subject { household }
    :car => Subject { household, car: household.cars.get(@at)?.facts }
    :driver => Subject { household, driver: household.drivers.get(@at)?.facts }
  }
}

// The charge says whom it's for, and is one line that has the fee's amount for them.
pub spec fn Due.is_charged_by(self, charge: Charge, tables: Tables, household: Household) -> Bool {
  is_named = match @fee.per {
    :policy => charge.name == @fee.name
    :car => household.cars.get(@at) is some(car) and charge.name == "{@fee.name} ({car.id})"
    :driver =>
      household.drivers.get(@at) is some(driver) and charge.name == "{@fee.name} ({driver.id})"
  }

  is_named and is_flat(charge, @fee, tables, @subject(household))
}

pub spec fn is_flat(charge: Charge, fee: Fee, tables: Tables, subject: Subject) -> Bool {
  charge.calculation.lines is [only]
    and only.name == charge.name
    and only.action is :apply(:start, figure)
    and is_figure_for(figure, fee.amount, tables, subject)
}

pub spec fn are_charged(
  due: [Due],
  charges: [Charge],
  tables: Tables,
  household: Household,
) -> Bool {
  charges.size == due.size
    and every i, charge in charges { due[i].is_charged_by(charge, tables, household) }
}

// A fee per driver is for every driver, even one who isn't rated on a car.
pub fn charge_fees(manual: Contents, household: Household) -> List<Charge> fails Refusal {
  claim if succeeds {
    are_charged(dues(manual.fees, household), result, manual.tables, household)
  }

  claim if fails refusal { is_cause(refusal.problem, manual.tables) } else { found_all() }

  var charges = List<Charge>()
  for done, fee in manual.fees {
    spec earlier = dues(manual.fees[..done], household)

    invariant found_all()
    invariant are_charged(earlier, charges, manual.tables, household)

    match fee.per {
      :policy => charge(edit charges, fee, fee.name, manual.tables, Subject { household })
      :car => for at, car in household.cars {
        invariant found_all()
        invariant are_charged(
          earlier + dues_among(at, fee, household),
          charges,
          manual.tables,
          household,
        )

        subject = Subject { household, car: car.facts }
        charge(edit charges, fee, "{fee.name} ({car.id})", manual.tables, subject)
      }
      :driver => for at, driver in household.drivers {
        invariant found_all()
        invariant are_charged(
          earlier + dues_among(at, fee, household),
          charges,
          manual.tables,
          household,
        )

        subject = Subject { household, driver: driver.facts }
        charge(edit charges, fee, "{fee.name} ({driver.id})", manual.tables, subject)
      }
    }
  }

  charges
}

fn charge(edit charges: List<Charge>, fee: Fee, name: Str, tables: Tables, subject: Subject)
    fails Refusal {
  claim if succeeds {
    if holds(fee.when, subject) {
      charges.size == old charges.size + 1
        and identical(charges[..old charges.size], old charges)
        and charges[old charges.size].name == name
        and is_flat(charges[old charges.size], fee, tables, subject)
    } else {
      identical(charges, old charges)
    }
  }

  claim if fails refusal { is_cause(refusal.problem, tables) } else { found_all() }

  {
    if first_unmet(fee.when, subject) is none {
      charges.push(Charge.new(name, Calculation.start(name, fee.amount.figure(tables, subject))))
    }
  } catch problem {
    fail Refusal { place: "fee {json.quote(name)}", problem }
  }
}
