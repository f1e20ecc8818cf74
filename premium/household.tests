import ./helpers { num }

const ann = `{"id": "ann"}`
const van = `{"id": "van", "coverages": {"BI": {}}}`

fn refusal(drivers: Str, cars: Str) -> Text {
  _ = Household.from_json(`{"drivers": [` + drivers + `], "cars": [` + cars + "]}") catch e {
    return e.public_message()
  }

  "accepted"
}

test "a fact keeps its kind and its digits" {
  household = Household.from_json(
    `{"facts": {"zip": "01002", "years": 2.50, "owner": true}, "drivers": [`
      + ann
      + `], "cars": [`
      + van
      + "]}"
  )
  expect household.facts.values() == [Value.text("01002"), :number(num("2.50")), :flag(true)]
}

test refusal {
  ann, van                                     => "accepted"
  `{"id": "ann", "principal_car": "van"}`, van => "accepted"
  "", van                                      => "needs at least one driver"
  ann, ""                                      => "needs at least one car"
  "{ann}, {ann}", van                          => "has two drivers with the same id"
  ann, "{van}, {van}"                          => "has two cars with the same id"
  `{"id": "ann", "principal_car": "vam"}`, van => "has a principal_car that isn't one of its cars"
  `{"id": "ann", "age": 17}`, van              => `"drivers[0].age": line 1: the name at column 28 isn't allowed here`
  ann, `{"id": "van", "coverages": {}}`        => `"cars[0]": needs at least one coverage`
  ann, `{"id": "van", "coverages": {"BI": {}, "BI": {}}}` => `"cars[0].coverages.BI": appears twice`
}

test "every driver's principal car is checked" {
  expect refusal(ann + `, {"id": "bo", "principal_car": "vam"}`, van)
    == "has a principal_car that isn't one of its cars"
}

test "a fact is one plain value, and is written as it was read" {
  written = each(`"a\"b"`, `"12"`, "12.0", "false")
  expect json.try_decode<Value>(written).map(value => json.encode(value)) == written
  expect json.try_decode<Value>(each("null", "[1]", `{"to": 1}`)) is none
}
