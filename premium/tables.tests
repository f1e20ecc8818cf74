import ./helpers { parsed }
import ./household { Value }

const ages = """
  \{"keys": ["coverage", "driver.age"], "rows": [
    [["BI", "PD"], \{"from": 16, "to": 24\}, 1.80],
    [["BI", "PD"], \{"from": 25\}, 1.00],
    ["COLL", \{"to": 30\}, 1.50],
    ["COLL", \{"from": 30\}, 0.95],
    ["COLL", "spare", 0.80]
  ]\}
  """

// Looks up a JSON list of values, and returns the number or the problem.
fn found(source: Str, values: Str) -> Text {
  factors = parsed<Table>(source)
  given = parsed<List<Value>>(values)
  keys = List.filled_by(given.size, i => Reading { fact: factors.keys[i], value: given[i] })
  entry = factors.look_up("t", keys) catch problem { return "{problem}" }
  "{entry.value}"
}

test found {
  ages, `["BI", 24]`        => "1.80"
  ages, `["PD", 25]`        => "1.00"
  ages, `["COLL", "spare"]` => "0.80"
  ages, `["BI", 15]`        => `table "t" has no entry for coverage = "BI", driver.age = 15`
  ages, `["BI", 24.5]`      => `table "t" has no entry for coverage = "BI", driver.age = 24.5`
  ages, `["UM", 40]`        => `table "t" has no entry for coverage = "UM", driver.age = 40`
  ages, `["COLL", 30]`      => `rows 3 and 4 of table "t" both fit coverage = "COLL", driver.age = 30`
}

test "a row needs a cell for each key, and then a number" {
  row = each("[]", "[1]", "[1, 2, 3]", `[1, "2"]`, `[1, {"to": 2}]`)
  expect json.try_decode<Table>(`{"keys": ["car.age"], "rows": [` + row + "]}") is none
}
