// Writes a worksheet as text that an underwriter can check by hand.
import unicode
import ./calculation { Action, Calculation, Operator, Source }
import ./car_points { CarPoints }
import ./facts { cite }
import ./incidents { RatedIncident }
import ./number { Number }
import ./ranking { Ranking, Score }
import ./records { DrivingRecord }
import ./tables { Point }
import ./worksheet { Charge, Worksheet }

type Rows = List<List<Text>>

pub fn worksheet_text(sheet: Worksheet) -> Text {
  assignment = sheet.assignment
  var sections: List<Text> = [heading(sheet.manual_name)]
  if records_section(sheet) is some(section) { sections.push(section) }
  sections.push(ranking_section("Drivers, riskiest first", assignment.drivers))
  sections.push(ranking_section("Cars, riskiest first", assignment.cars))
  sections.push(assignment_section(sheet))

  for car in sheet.cars {
    rating = if car.driver is some(id) { "rated with {id}" } else { "rated as a spare car" }
    sections.push(charges_section("Car {car.id}, {rating}", car.coverages))
  }

  if not sheet.fees.is_empty() { sections.push(charges_section("Fees", sheet.fees)) }
  sections.push(summary_section(sheet))
  sections.join("\n")
}

fn records_section(sheet: Worksheet) -> Text? {
  var rows = sheet.records.flat_map(record => record_rows(record))
  if rows.is_empty() { return none }
  if sheet.effective_date is some(date) { rows.insert(0, ["  Effective date", "{date}"]) }
  working("Driving records", rows)
}

fn record_rows(record: DrivingRecord) -> Rows {
  var rows = Rows()
  if record.born is some(born) and record.age is some(age) {
    rows.push(["    born", "{born}", "", "age {age}"])
  }

  for incident in record.incidents { rows.append(incident_rows(incident)) }
  if record.points is some(points) { rows.push(["    total points", "", amount_text(points)]) }
  if not rows.is_empty() { rows.insert(0, ["  {record.id}"]) }
  rows
}

fn incident_rows(incident: RatedIncident) -> Rows {
  outcome = match incident.outcome {
    :counted => "counted"
    :too_old => "too old"
    :same_day => "same day"
  }

  // A step that applies doesn't cite its condition, so this is where a reader finds these facts.
  var note = "{incident.months_ago.with_noun("month", "months")} ago"
  if incident.calculation is not none { note += ", prior_incidents = {incident.prior_incidents}" }

  var rows: Rows = [
    ["    {incident.date}", outcome, "", note],
    ["      months", "{incident.months.value}", "", source_text(incident.months.source)],
  ]

  if incident.calculation is some(steps) { rows.append(calculation_rows("      ", steps)) }
  rows
}

fn ranking_section(title: Str, ranking: Ranking) -> Text {
  var rows = Rows()
  for rank, position in ranking.order {
    score = ranking.scores[position]
    note = if ranking.is_tied[rank] { "tied, ranked by id" } else { "" }
    rows.push(["  {rank + 1}. {score.id}", "score", amount_text(score.total), note])
    rows.append(score_rows("    ", score))
    if ranking.tie_breaks.get(position) is some(tie_break) {
      rows.push(["    tie-break", "", amount_text(tie_break.total)])
      rows.append(score_rows("      ", tie_break))
    }
  }

  working(title, rows)
}

fn score_rows(indent: Str, score: Score) -> Rows {
  score.parts.flat_map(part => {
    prefix = if part.coverage is some(name) { "{indent}{name}: " } else { Text(indent) }
    calculation_rows(prefix, part.calculation)
  })
}

fn assignment_section(sheet: Worksheet) -> Text {
  assignment = sheet.assignment
  var rows = Rows()
  for position in assignment.cars.order {
    car = "  {sheet.cars[position].id}"
    points = sheet.cars[position].points.map(carried => points_text(carried, sheet.records)) else ""
    is_stored = assignment.is_stored[position]
    if assignment.pairing.driver_of[position] is some(driver) {
      basis = if assignment.principal_cars[driver] == position {
        "principal driver"
      } else {
        "by rank"
      }

      mark = if is_stored { ", stored" } else { "" }
      rows.push([car, assignment.drivers.scores[driver].id, "{basis}{mark}", points])
    } else {
      rows.push([car, "(spare car)", if is_stored { "stored" } else { "" }, points])
    }
  }

  for driver in assignment.pairing.left_over {
    rows.push(["  (no car)", assignment.drivers.scores[driver].id, "not rated"])
  }

  heading("Assignment") + unicode.format_table(rows, [])
}

fn points_text(points: CarPoints, records: [DrivingRecord]) -> Text {
  total = "car_points = {points.total}"
  shares = points.shares.map(share => "{records[share.driver].id} {share.points}")
  if shares.is_empty() { total } else { "{total} ({shares.join(" + ")})" }
}

fn charges_section(title: Str, charges: [Charge]) -> Text {
  var rows = Rows()
  for charge in charges {
    // Most fees are one line that's named after the fee, and so they need no title.
    lines = charge.calculation.lines
    if lines.size == 1 and lines[0].name == charge.name {
      rows.append(calculation_rows("  ", charge.calculation))
    } else {
      rows.push(["  {charge.name}"])
      rows.append(calculation_rows("    ", charge.calculation))
    }
  }

  working(title, rows)
}

fn summary_section(sheet: Worksheet) -> Text {
  var rows = Rows()
  for car in sheet.cars {
    for coverage in car.coverages {
      rows.push(["  {car.id} {coverage.name}", "{coverage.amount}"])
    }
  }

  for fee in sheet.fees { rows.push(["  {fee.name}", "{fee.amount}"]) }
  rows.push(["Premium", "{sheet.premium}"])
  heading("Summary") + unicode.format_table(rows, [:left, :right])
}

// The columns are the step, what it did, the amount after it, and where its figure came from.
fn calculation_rows(prefix: Str, calculation: Calculation) -> Rows {
  calculation.lines.map(line => {
    (operation, note) = describe(line.action)
    cells: List<Text> = ["{prefix}{line.name}", operation, amount_text(line.amount), note]
    cells
  })
}

fn describe(action: Action) -> (Text, Text) {
  match action {
    :apply(operator, figure) => (operation_text(operator, figure.value), source_text(figure.source))
    :round(rounding) => ("round", "{rounding}")
    :skip(unmet) => ("skip", "doesn't apply: {unmet}")
  }
}

fn operation_text(operator: Operator, figure: Number) -> Text {
  match operator {
    :start => "start {figure}"
    :times => "x {figure}"
    :add => "+ {figure}"
    :subtract => "- {figure}"
    :discount => "less {figure}%"
    :minimum => "at least {figure}"
  }
}

fn source_text(source: Source) -> Text {
  match source {
    :stated => ""
    :fact(fact) => "{fact}"
    :entry(name, keys, :row(row)) => "{name}, row {row + 1}: {cite(keys)}"
    :entry(name, keys, :between(low, high, rounding)) => "{name}, between rows {point_text(low)} and {point_text(high)}, rounded {rounding}: {cite(keys)}"
  }
}

fn point_text(point: Point) -> Text { "{point.row + 1} ({point.at} -> {point.value})" }

// Has at least two places, and after those, every digit but the zeros at the end.
fn amount_text(amount: Number) -> Text {
  written = "{amount}"
  (whole, fraction) = written.cut('.')
  digits = fraction else ""
  kept = if digits.bytes.find_last_where(digit => digit != '0') is some(last) {
    last + 1
  } else {
    0
  }

  "{whole}.{digits[..kept].pad_end(2, '0')}"
}

// Lines up the amounts, which are in the third column, at their points.
fn working(title: Str, take rows: Rows) -> Text {
  width = rows.filter_map(row => row.get(2)?.find('.')).max() else 0
  var aligned = rows
  for edit row in aligned {
    if row.get(2)?.find('.') is some(point) { row[2] = " ".repeat(width - point) + row[2] }
  }

  heading(title) + unicode.format_table(aligned, [])
}

// A table replaces control characters, so that a name can't forge a line of the worksheet.
fn heading(title: Str) -> Text { unicode.format_table([[title]], []) }
