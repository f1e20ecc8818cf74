// Works out which of a driver's incidents count, and for how many points.
import time { Date }
import ./calculation { Calculation, Figure, last_amount }
import ./facts { Subject }
import ./fractions { is_total }
import ./household { Driver, Incident }
import ./manual { RecordRules }
import ./number { Number, is_less, total_of }
import ./pairing { is_order }
import ./problems { Refusal, incident_place }
import ./steps { Tables, calculate, found_all, is_cause, is_figure_for, is_worked, starts_once }

pub type Outcome = counted | too_old | same_day

pub data RatedIncident {
  position: Size,  // in the driver's own list
  date: Date,
  months_ago: Int,
  months: Figure,
  prior_incidents: Int,
  calculation: Calculation?,  // none if it's too old
  outcome: Outcome,
}

pub spec fn are_rated(
  incidents: [RatedIncident],
  listed: [Incident],
  rules: RecordRules,
  tables: Tables,
  subject: Subject,
) -> Bool {
  is_oldest_first(incidents.map(rated => rated.position), listed)
    and (every rated in incidents {
      listed.get(rated.position) is some(incident)
        and rated.is_for(incident, rules, tables, subject)
    })
    and counts_best_of_each_date(incidents)
    and any dates: List<Date> {
      are_recent_dates(dates, incidents) and count_earlier(incidents, dates)
    }
}

// These are the dates that have an incident that isn't too old, each once and in order.
pub spec fn are_recent_dates(dates: [Date], incidents: [RatedIncident]) -> Bool {
  (every j in 0..dates.size {
    every i in 0..j { dates[i] < dates[j] }
  })
    and (every rated in incidents { rated.outcome is :too_old or dates.has(rated.date) })
    and every date in dates {
      any rated in incidents { rated.date == date and rated.outcome is not :too_old }
    }
}

// Each incident's `prior_incidents` is how many of the dates come before its own.
pub spec fn count_earlier(incidents: [RatedIncident], dates: [Date]) -> Bool {
  every rated in incidents {
    0 <= rated.prior_incidents <= dates.size
      and every k, date in dates { (date < rated.date) == (k < rated.prior_incidents) }
  }
}

// Each incident is there once, by date and then as it was listed.
pub spec fn is_oldest_first(order: [Size], listed: [Incident]) -> Bool {
  order.size == listed.size and is_order(order) and every j in 0..order.size {
    every i in 0..j {
      (earlier, later) = (listed[order[i]].date, listed[order[j]].date)
      earlier < later or (earlier == later and order[i] < order[j])
    }
  }
}

// It's too old just when its months are up. Otherwise its steps are worked from its own facts, and
// don't end below zero.
internal spec fn RatedIncident.is_for(
  self,
  incident: Incident,
  rules: RecordRules,
  tables: Tables,
  subject: Subject,
) -> Bool {
  dated = Subject { ..subject, incident: incident.facts, months_ago: @months_ago }
  @date == incident.date
    and subject.household.effective_date is some(end)
    and @months_ago == incident.date.months_until(end)
    and is_figure_for(@months, rules.months, tables, dated)
    and (@outcome is :too_old) == not is_less(Number.whole(@months_ago), @months.value)
    and (@outcome is :too_old) == (@calculation is none)
    and if @calculation is some(worked) {
      is_worked(worked.lines, rules.points, tables, Subject {
        ..dated,
        prior_incidents: @prior_incidents,
      }) and last_amount(worked).numerator() >= 0
    }
}

// Nothing displaces an incident that's counted, and one that's counted displaces each of the rest.
pub spec fn counts_best_of_each_date(incidents: [RatedIncident]) -> Bool {
  every i, rated in incidents {
    match rated.outcome {
      :counted => every j in 0..incidents.size { not displaces(incidents, j, i) }
      :same_day => any j in 0..incidents.size {
        incidents[j].outcome is :counted and displaces(incidents, j, i)
      }
      :too_old => true
    }
  }
}

// They share a date, neither is too old, and `a` has more points, or as many and comes first.
pub spec fn displaces(incidents: [RatedIncident], a: Int, b: Int) -> Bool {
  incidents.get(a) is some(winner)
    and incidents.get(b) is some(loser)
    and winner.date == loser.date
    and winner.calculation is some(high)
    and loser.calculation is some(low)
    and (is_less(last_amount(low), last_amount(high))
      or (a < b and not is_less(last_amount(high), last_amount(low))))
}

pub spec fn counted_amounts(incidents: [RatedIncident]) -> [Number] {
  incidents.filter_map(rated => {
    if rated.outcome is :counted and rated.calculation is some(worked) {
      last_amount(worked)
    } else {
      none
    }
  })
}

// Returns what its steps come to, whether or not it's counted, or none if it's too old.
pub fn RatedIncident.points(self) -> Number? { (try @calculation).amount() }

pub fn counted_points(incidents: [RatedIncident]) -> Number {
  claim is_total(result, counted_amounts(incidents))

  total_of(incidents.filter_map(rated => if rated.outcome is :counted {
    rated.points()
  } else {
    none
  }))
}

// Returns them oldest first, and then as listed. `subject` has the household and the driver's
// facts.
pub fn rate_incidents(
  rules: RecordRules,
  tables: Tables,
  subject: Subject,
  driver: Driver,
  listed: [Incident],
) -> List<RatedIncident> fails Refusal {
  proved require starts_once(rules.points, subject.coverage)
  claim if succeeds { are_rated(result, listed, rules, tables, subject) }
  claim if fails refusal { is_cause(refusal.problem, tables) } else { found_all() }

  order = oldest_first(listed)
  var incidents = List<RatedIncident>()
  var dates = List<Date>()  // those so far that have an incident that isn't too old
  for at, position in order {
    invariant found_all()
    invariant incidents.size == at
    invariant every i, rated in incidents {
      rated.position == order[i]
        and rated.outcome is not :same_day
        and rated.is_for(listed[order[i]], rules, tables, subject)
    }

    invariant are_recent_dates(dates, incidents)
    invariant count_earlier(incidents, dates)

    incident = listed[position]
    prove every rated in incidents { rated.date <= incident.date }
    prove every date in dates { date <= incident.date }
    is_new_date = dates.last() != incident.date
    prior_incidents = if is_new_date { dates.size } else { dates.size - 1 }
    place = incident_place(driver, incident)
    rated = rate_alone(rules, tables, subject, incident, position, prior_incidents, place)
    if is_new_date and rated.outcome is not :too_old { dates.push(incident.date) }
    incidents.push(rated)
  }

  mark_same_day(edit incidents)
  prove incidents.map(rated => rated.position) == order
  prove are_recent_dates(dates, incidents)
  prove count_earlier(incidents, dates)
  incidents
}

fn oldest_first(listed: [Incident]) -> List<Size> {
  claim is_oldest_first(result, listed)

  var order = List<Size>.filled_by(listed.size, position => position)
  order.sort_with(
    (a, b) => listed[a].date < listed[b].date or (listed[a].date == listed[b].date and a < b)
  )
  order
}

// Rates an incident as if it were the only one on its date.
fn rate_alone(
  rules: RecordRules,
  tables: Tables,
  subject: Subject,
  incident: Incident,
  position: Size,
  prior_incidents: Int,
  place: Str,
) -> RatedIncident fails Refusal {
  proved require starts_once(rules.points, subject.coverage)
  claim if succeeds { result.is_for(incident, rules, tables, subject) }
  claim if succeeds {
    result.position == position
      and result.prior_incidents == prior_incidents
      and result.outcome is not :same_day
  }

  claim if fails refusal { is_cause(refusal.problem, tables) } else { found_all() }

  date = incident.date
  months_ago = subject.household.months_since(date)
  dated = Subject { ..subject, incident: incident.facts, months_ago }
  months = rules.months.figure(tables, dated) catch problem {
    fail Refusal { place: "{place}, months", problem }
  }

  too_old = RatedIncident {
    position,
    date,
    months_ago,
    months,
    prior_incidents,
    calculation: none,
    outcome: :too_old,
  }

  if Number.whole(months_ago).compare(months.value) >= 0 { return too_old }

  calculation =
    calculate(:points, rules.points, tables, Subject { ..dated, prior_incidents }, place)
  if calculation.amount().is_negative() {
    fail Refusal { place, problem: :negative_points(calculation.amount()) }
  }

  RatedIncident { ..too_old, calculation, outcome: :counted }
}

// Leaves one incident counted on each date: the one with the most points, or the first of equals.
fn mark_same_day(edit incidents: List<RatedIncident>) {
  proved require every rated in incidents {
    rated.outcome is not :same_day and (rated.outcome is :too_old) == (rated.calculation is none)
  }

  claim counts_best_of_each_date(incidents)
  claim incidents.size == old incidents.size and every i, rated in incidents {
    identical(rated, RatedIncident { ..(old incidents)[i], outcome: rated.outcome })
      and (rated.outcome is :too_old) == (rated.calculation is none)
  }

  best_on = best_of_each_date(incidents)
  for at in 0..incidents.size {
    invariant every i, rated in old incidents {
      is_marked = i < at and rated.outcome is :counted and best_on.get(rated.date) != i
      identical(
        incidents[i],
        if is_marked { RatedIncident { ..rated, outcome: :same_day } } else { rated },
      )
    }

    edit rated = incidents[at]
    if rated.outcome is :counted and best_on.get(rated.date) != at { rated.outcome = :same_day }
  }
}

fn best_of_each_date(incidents: [RatedIncident]) -> Map<Date, Size> {
  claim are_best(result, incidents, incidents.size)

  var best_on = Map<Date, Size>()
  for at, rated in incidents {
    invariant are_best(best_on, incidents, at)

    points = rated.points() else continue
    if best_on.get(rated.date) is some(best)
        and incidents[best].points() is some(most)
        and points.compare(most) <= 0 {
      continue
    }

    best_on[rated.date] = at
  }

  best_on
}

// Among the first `count` incidents, each date has the position of one that displaces its others.
spec fn are_best(best_on: Map<Date, Size>, incidents: [RatedIncident], count: Int) -> Bool {
  (every date, best in best_on {
    best < count
      and incidents.get(best) is some(rated)
      and rated.date == date
      and rated.calculation is not none
  })
    and every i, rated in incidents {
      if i < count and rated.calculation is not none {
        best_on.get(rated.date) is some(best) and (best == i or displaces(incidents, best, i))
      }
    }
}
