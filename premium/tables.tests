import premium { edited }
import ./helpers { parsed, second_example }
import ./household { Value }

const ages = """
  \{"keys": ["coverage", "driver.age"], "rows": [
    [["BI", "PD"], \{"from": 16, "to": 24\}, 1.80],
    [["BI", "PD"], \{"from": 25\}, 1.00],
    ["COLL", \{"to": 30\}, 1.50],
    ["COLL", \{"from": 30\}, 0.95],
    ["COLL", "spare", 0.80]
  ]\}
  """

// Looks up a JSON list of values, and returns the number or the problem.
fn found(source: Str, values: Str) -> Text {
  factors = parsed<Table>(source)
  given = parsed<List<Value>>(values)
  keys = List.filled_by(given.size, i => Reading { fact: factors.keys[i], value: given[i] })
  entry = factors.look_up("t", keys) catch problem { return "{problem}" }
  "{entry.value}"
}

test found {
  ages, `["BI", 24]`        => "1.80"
  ages, `["PD", 25]`        => "1.00"
  ages, `["COLL", "spare"]` => "0.80"
  ages, `["BI", 15]`        => `table "t" has no entry for coverage = "BI", driver.age = 15`
  ages, `["BI", 24.5]`      => `table "t" has no entry for coverage = "BI", driver.age = 24.5`
  ages, `["UM", 40]`        => `table "t" has no entry for coverage = "UM", driver.age = 40`
  ages, `["COLL", 30]`      => `rows 3 and 4 of table "t" both fit coverage = "COLL", driver.age = 30`
}

test "a row needs a cell for each key, and then a number" {
  row = each("[]", "[1]", "[1, 2, 3]", `[1, "2"]`, `[1, {"to": 2}]`)
  expect json.try_decode<Table>(`{"keys": ["car.age"], "rows": [` + row + "]}") is none
}

test "a table with no keys can't interpolate" {
  expect json.try_decode<Table>(`{"keys": [], "rows": [[1]]}`) is not none
  expect json.try_decode<Table>(`{"keys": [], "rows": [[1]], "interpolate": {"to": 1}}`) is none
}

// The rows are out of order, and the two coverages have different points.
const deductibles = """
  \{"keys": ["coverage", "choice.deductible"], "interpolate": \{"to": 0.001\}, "rows": [
    ["COLL", 1000, 0.80],
    ["COLL", 250, 1.15],
    ["COMP", 600, 0.50],
    ["COLL", 500, 1.00],
    ["COLL", \{"from": 2000\}, 0.65],
    ["COMP", 0, 1.50],
    ["COMP", 900, 0.40],
    ["COMP", 900.0, 0.45]
  ]\}
  """

fn interpolated(values: Str) -> Text { found(deductibles, values) }

test interpolated {
  `["COLL", 500]`  => "1.00"
  `["COLL", 750]`  => "0.900"
  `["COLL", 300]`  => "1.120"
  `["COMP", 200]`  => "1.167"
  `["COLL", 5000]` => "0.65"
}

test "nothing is interpolated beyond the points, from text or from a point that's given twice" {
  deductible = each("249", "1001", `"750"`)
  expect interpolated(`["COLL", ` + deductible + "]")
    == `table "t" has no entry for coverage = "COLL", choice.deductible = ` + deductible
  expect interpolated(`["COMP", 700]`).starts_with("rows 7 and 8 of table")
}

test "a key beyond the points is a missing entry, even if the last point is given twice" {
  expect interpolated(`["COMP", 901]`)
    == `table "t" has no entry for coverage = "COMP", choice.deductible = 901`
}

// Looks up a car's value in a table that has this cell in a row between its two points.
fn beside(cell: Str, value: Str) -> Text {
  rows = "[[2000, 0.40], [{cell}, 2.00], [25000, 1.20]]"
  answer =
    found(`{"keys": ["car.value"], "interpolate": {"to": 0.01}, "rows": ` + rows + "}", "[{value}]")
  if answer == `table "t" has no entry for car.value = ` + value { "missing" } else { answer }
}

test beside {
  `{"from": 10000, "to": 12000}`, "12000"    => "2.00"
  `{"from": 10000, "to": 12000}`, "12001"    => "missing"
  `{"from": 10000, "to": 12000}`, "9999"     => "missing"
  `{"from": 10000, "below": 12000}`, "12000" => "missing"
  `{"from": 24999}`, "13500"                 => "missing"
  "[10000, 30000]", "13500"                  => "missing"

  // These are outside the two points, or only touch one.
  `{"below": 2000}`, "13500"                 => "0.80"
  `{"to": 2000}`, "13500"                    => "0.80"
  `{"from": 25000}`, "13500"                 => "0.80"
  `[1000, 30000, "spare"]`, "13500"          => "0.80"
}

test "a row for other keys doesn't come between two points" {
  banded = edited(deductibles, `{"from": 2000}`, `{"from": 100, "to": 150}`)
  expect found(banded, `["COMP", 200]`) == "1.167"
}

// The line passes through -2.5, 1.25, 2.5, 3.5 and 3.75 at these keys.
fn rounded_by(mode: Str) -> Text {
  line = `{"keys": ["car.age"], "rows": [[-40, -10], [40, 10]], "interpolate": {"to": 1, "mode": "`
  [-10, 5, 10, 14, 15].map(key => found(line + mode + `"}}`, "[{key}]")).join(" ")
}

test rounded_by {
  "half_up"   => "-3 1 3 4 4"
  "half_down" => "-2 1 2 3 4"
  "half_even" => "-2 1 2 4 4"
  "up"        => "-3 2 3 4 4"
  "down"      => "-2 1 2 3 3"
  "ceiling"   => "-2 2 3 4 4"
  "floor"     => "-3 1 2 3 3"
}

type Position = Int where 0 <= it <= 12
type Factor = Decimal(2)

test "interpolation agrees with a plain search" (
  points: List<(Position, i16)>,
  sought: Position,
  mode: Round,
) {
  rows = points.map(((at, hundredths)) => "[{at}, {hundredths}e-2]").join(", ")
  rounding = "\{\"to\": 0.01, \"mode\": \"{mode}\"\}"
  answer = found(
    "\{\"keys\": [\"car.age\"], \"interpolate\": {rounding}, \"rows\": [{rows}]\}",
    "[{sought}]",
  )

  some((low, low_value)) = points.filter(point => point.0 <= sought).max_by(point => point.0) else {
    expect answer.contains("has no entry")
    return
  }

  some((high, high_value)) = points
      .filter(point => point.0 >= sought)
      .min_by(point => point.0) else {
    expect answer.contains("has no entry")
    return
  }

  if [low, high].first_where(end => points.count(point => point.0 == end) > 1) is some(repeated) {
    expect answer.contains(
      if repeated == sought { Text("both fit") } else { "repeat the point {repeated}," }
    )
    return
  }

  span = max(high - low, 1)
  scaled = Int(low_value) * span + (Int(high_value) - low_value) * (sought - low)
  expect Factor.read(answer) == Factor.units(scaled).div(span, mode)
}

test "a repeated point stops the quotes that need it, and its rows are only said to fit if they do" {
  repeated = second_example.edit_manual("[80000, 2.30]", "[80000, 2.30], [10000, 0.75]")
  rows = `ranking car "pickup", COMP, step "Car value": rows 2 and 5 of table "car values" `
  expect repeated.outcome() == rows + "repeat the point 10000, which is needed for car.value = 3500"
  expect repeated.edit_household("3500", "10000").outcome() == rows + "both fit car.value = 10000"
  expect repeated.edit_household("21000", "30000").keeping(["wagon", "hatchback"]).outcome()
    == "1852.76"
}
