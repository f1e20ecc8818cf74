fn one_car(territory: Str) -> Household {
  (age, points) = (Value.number(Number.whole(40)), Value.number(Number.whole(0)))
  driver = Driver {
    id: "Al",
    facts: Map.of_pairs([("age", age), ("points", points), ("good_student", Value.flag(false))]),
  }

  car = Car {
    id: "van",
    coverages: Map.of_pairs([("BI", Map.of_pairs([("limit", Value.text("25/50"))]))]),
  }

  Household {
    facts: Map.of_pairs([("territory", Value.text(territory))]),
    drivers: [driver],
    cars: [car],
  }
}

test "a caller can build a household, and read the quote as data" {
  sheet = quote(Manual.from_json(manual_file), one_car("02"))
  expect sheet.cars[0].driver == "Al" and sheet.cars[0].coverages[0].amount == 131.00
  expect sheet.fees.map(fee => "{fee.amount}") == ["119.00", "20.00", "0.88"]
  expect sheet.premium == 270.88
}

test "a caller can tell which entry is missing" {
  expect quote(Manual.from_json(manual_file), one_car("99")) fails Refusal {
    problem: :missing_entry("base rates", keys),
    ..,
  } and keys[1].value == :text("99")
}
