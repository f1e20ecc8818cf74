// What can stop a quote.
import json
import ./facts { Fact, Reading, cite }
import ./household { Car, Driver, Incident }
import ./number { Number }
import ./rounding { NotMoney }

pub type Problem =
  | missing_fact(Fact)
  | wrong_kind(Reading)
  | not_allowed(Reading)
  | missing_entry(table_name: Text, keys: List<Reading>)
  | two_entries(table_name: Text, keys: List<Reading>, first_row: Size, second_row: Size)
  | repeated_point(
    table_name: Text,
    keys: List<Reading>,
    point: Number,
    first_row: Size,
    second_row: Size,
  )
  | negative_start(Number)
  | negative_factor(Number)
  | bad_discount(percent: Number)
  | unknown_coverage(Text)
  | missing_incidents
  | unexpected_incidents
  | negative_points(Number)
  | not_money(Number, NotMoney)
  | total_too_large

pub Problem is Shown {
  fn text(self) -> Text {
    match self {
      :missing_fact(fact) => "{fact} isn't given"
      :wrong_kind(reading) => "{reading} isn't the kind of value that the manual expects"
      :not_allowed(reading) => "the manual doesn't allow {reading}"
      :missing_entry(name, keys) => "table {json.quote(name)} has no entry for {cite(keys)}"
      :two_entries(name, keys, first, second) =>
        "rows {first + 1} and {second + 1} of table {json.quote(name)} both fit {cite(keys)}"
      :repeated_point(name, keys, point, first, second) =>
        "rows {first + 1} and {second + 1} of table {json.quote(name)} repeat the point {point}, "
          + "which is needed for {cite(keys)}"
      :negative_start(figure) => "the coverage starts at {figure}, which is below zero"
      :negative_factor(factor) => "the factor {factor} is negative"
      :bad_discount(percent) => "a discount has to be from 0% to 100%, not {percent}%"
      :unknown_coverage(name) => "the manual has no coverage {json.quote(name)}"
      :missing_incidents => "the manual has a record, so incidents has to be given, even if empty"
      :unexpected_incidents => "incidents is given, but the manual has no record to count it by"
      :negative_points(points) => "its points come to {points}, which is below zero"
      :not_money(amount, why) => "the amount {amount} {why.reason}"
      :total_too_large => "the total is too large"
    }
  }
}

// `place` says where the quote stopped, as in `car "van", BI, step "Territory"`.
pub data Refusal { place: Text, problem: Problem }

pub Refusal is Shown {
  fn text(self) -> Text { "{@place}: {@problem}" }
}

pub fn driver_place(driver: Driver) -> Text { "driver {json.quote(driver.id)}" }

pub fn car_place(car: Car) -> Text { "car {json.quote(car.id)}" }

pub fn incident_place(driver: Driver, incident: Incident) -> Text {
  "{driver_place(driver)}, incident on {incident.date}"
}
