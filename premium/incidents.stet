// Works out which of a driver's incidents count, and for how many points.
import time { Date }
import ./calculation { Calculation, Figure }
import ./facts { Subject }
import ./household { Driver, Incident }
import ./manual { RecordRules }
import ./number { Number, total_of }
import ./problems { Refusal, incident_place }
import ./steps { Tables, calculate }

pub type Outcome = counted | too_old | same_day

pub data RatedIncident {
  position: Size,  // in the driver's own list
  date: Date,
  months_ago: Int,
  months: Figure,
  prior_incidents: Int,
  calculation: Calculation?,  // none if it's too old
  outcome: Outcome,
}

// Returns what its steps come to, whether or not it's counted, or none if it's too old.
pub fn RatedIncident.points(self) -> Number? { (try @calculation).amount() }

pub fn counted_points(incidents: [RatedIncident]) -> Number {
  total_of(incidents.filter_map(rated => if rated.outcome is :counted {
    rated.points()
  } else {
    none
  }))
}

// Returns them oldest first, and then as listed. `subject` has the household and the driver's
// facts.
pub fn rate_incidents(
  rules: RecordRules,
  tables: Tables,
  subject: Subject,
  driver: Driver,
  listed: [Incident],
) -> List<RatedIncident> fails Refusal {
  var incidents = List<RatedIncident>()
  var dates = List<Date>()  // those so far that have an incident that isn't too old
  for position in oldest_first(listed) {
    incident = listed[position]
    is_new_date = dates.last() != incident.date
    prior_incidents = if is_new_date { dates.size } else { dates.size - 1 }
    place = incident_place(driver, incident)
    rated = rate_alone(rules, tables, subject, incident, position, prior_incidents, place)
    if is_new_date and rated.outcome is not :too_old { dates.push(incident.date) }
    incidents.push(rated)
  }

  mark_same_day(edit incidents)
  incidents
}

fn oldest_first(listed: [Incident]) -> List<Size> {
  var order = List<Size>.filled_by(listed.size, position => position)
  order.sort_with(
    (a, b) => listed[a].date < listed[b].date or (listed[a].date == listed[b].date and a < b)
  )
  order
}

// Rates an incident as if it were the only one on its date.
fn rate_alone(
  rules: RecordRules,
  tables: Tables,
  subject: Subject,
  incident: Incident,
  position: Size,
  prior_incidents: Int,
  place: Str,
) -> RatedIncident fails Refusal {
  date = incident.date
  months_ago = subject.household.months_since(date)
  dated = Subject { ..subject, incident: incident.facts, months_ago }
  months = rules.months.figure(tables, dated) catch problem {
    fail Refusal { place: "{place}, months", problem }
  }

  too_old = RatedIncident {
    position,
    date,
    months_ago,
    months,
    prior_incidents,
    calculation: none,
    outcome: :too_old,
  }

  if Number.whole(months_ago).compare(months.value) >= 0 { return too_old }

  calculation = calculate(rules.points, tables, Subject { ..dated, prior_incidents }, place)
  if calculation.amount().is_negative() {
    fail Refusal { place, problem: :negative_points(calculation.amount()) }
  }

  RatedIncident { ..too_old, calculation, outcome: :counted }
}

// Leaves one incident counted on each date: the one with the most points, or the first of equals.
fn mark_same_day(edit incidents: List<RatedIncident>) {
  var best_on = Map<Date, Size>()
  for at in 0..incidents.size {
    points = incidents[at].points() else continue
    date = incidents[at].date
    if best_on.get(date) is some(best) {
      most = incidents[best].points() else panic("the best of a date isn't too old")
      if points.compare(most) <= 0 {
        incidents[at].outcome = :same_day
        continue
      }

      incidents[best].outcome = :same_day
    }

    best_on[date] = at
  }
}
