fn one_car(territory: Str) -> Household {
  (age, points) = (Value.number(Number.whole(40)), Value.number(Number.whole(0)))
  driver = Driver {
    id: "Al",
    facts: Map.of_pairs([("age", age), ("points", points), ("good_student", Value.flag(false))]),
  }

  car = Car {
    id: "van",
    coverages: Map.of_pairs([("BI", Map.of_pairs([("limit", Value.text("25/50"))]))]),
  }

  Household {
    facts: Map.of_pairs([("territory", Value.text(territory))]),
    drivers: [driver],
    cars: [car],
  }
}

test "a caller can build a household, and read the quote as data" {
  sheet = quote(Manual.from_json(manual_file), one_car("02"))
  expect sheet.cars[0].driver == "Al" and sheet.cars[0].coverages[0].amount == 131.00
  expect sheet.fees.map(fee => "{fee.amount}") == ["119.00", "20.00", "0.88"]
  expect sheet.premium == 270.88
}

test "a caller can tell which entry is missing" {
  expect quote(Manual.from_json(manual_file), one_car("99")) fails Refusal {
    problem: :missing_entry("base rates", keys),
    ..,
  } and keys[1].value == :text("99")
}

test "a caller can tell a repeated point from two rows that fit" {
  rules = Manual.from_json(edited(manual_file, "[80000, 2.30]", "[80000, 2.30], [10000.0, 0.75]"))
  expect quote(rules, Household.from_json(household_file)) fails Refusal {
    problem: :repeated_point("car values", keys, point, 1, 4),
    ..,
  } and "{keys[0]}, {point}" == "car.value = 3500, 10000"

  expect quote(rules, Household.from_json(edited(household_file, "3500", "10000"))) fails Refusal {
    problem: :two_entries("car values", _, 1, 4),
    ..,
  }
}

// This has a number in each kind of place where a manual can.
const numeric_manual = """
  \{"name": "numeric", "coverages": ["BI"], "minimum_premium": 10,
   "tables": \{
     "points": \{"keys": ["driver.points"], "rows": [[[1, 2], 1.2], ["spare", 0.8]]\},
     "values": \{"keys": ["choice.limit", "car.value"], "interpolate": \{"to": 0.01\}, "rows": [
       [50, 0, 1], [50, 100, 3], [[25, 50], 200, 4], [50, 300, 9], [50, \{"from": 301\}, 10]]\}\},
   "assignment": \{
     "driver_score": [\{"name": "same", "start": 1\}],
     "car_score": [\{"name": "value", "start": \{"fact": "car.value"\}\}],
     "direction": "highest_to_highest",
     "principals_first": \{"driver.age": [17, 18, "unknown"]\},
     "spare_car": \{"points": "spare", "age": 40\}\},
   "steps": [
     \{"name": "base", "start": 100\},
     \{"name": "value", "times": \{"table": "values"\}\},
     \{"name": "points", "times": \{"table": "points"\}\},
     \{"name": "unrated", "when": \{"driver.age": [40, 41, "unknown"]\}, "discount": 5\},
     \{"name": "young", "when": \{"driver.age": \{"below": 25\}\}, "add": 30\},
     \{"name": "cents", "round": \{"to": 0.01\}\}],
   "fees": [
     \{"name": "city", "per": "policy", "when": \{"household.zone": [7, 8, "port"]\}, "amount": 9\},
     \{"name": "fleet", "per": "car", "when": \{"car_count": 2\}, "amount": 3\}]\}
  """

const numeric_household = """
  \{"facts": \{"zone": 7\},
   "drivers": [\{"id": "Al", "facts": \{"age": 17, "points": 2\}, "principal_car": "van"\}],
   "cars": [
     \{"id": "van", "facts": \{"value": 100\}, "coverages": \{"BI": \{"limit": 50\}\}\},
     \{"id": "bus", "facts": \{"value": 150\}, "coverages": \{"BI": \{"limit": 50\}\}\}]\}
  """

// Returns a copy of the file for each of its numbers, with that one in quotes.
fn with_each_number_quoted(file: Str) -> List<Text> {
  digits = ascii_set("0123456789.")
  var copies = List<Text>(), start = 0
  while file[start..].find_in(ascii_set("0123456789")) is some(distance) {
    start += distance
    end = file.skip(start, digits)
    copies.push("{file[..start]}\"{file[start..end]}\"{file[end..]}")
    start = end
  }

  copies
}

fn premium_under(rules: Str, members: Str) -> Money? {
  quote(Manual.from_json(rules), Household.from_json(members)).premium catch _ { return none }
}

test "quotes around any one number may stop a quote, but never change its price" {
  // The van is 100 x 3 x 1.2 + 30, the bus is 100 x 3.5 x 0.8 less 5%, and the fees are 15.
  price: Money = 671.00
  expect premium_under(numeric_manual, numeric_household) == price

  prices = with_each_number_quoted(numeric_manual)
      .filter_map(rules => premium_under(rules, numeric_household))
    + with_each_number_quoted(numeric_household)
      .filter_map(members => premium_under(numeric_manual, members))
  expect prices.filter(other => other != price) == []
}
