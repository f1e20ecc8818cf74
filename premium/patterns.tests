import ./helpers { household_with, parsed }

fn is_match(pattern: Str, value: Str) -> Bool {
  parsed<Pattern>(pattern).matches(parsed<Value>(value))
}

test is_match {
  "500", "500.00"                   => true
  "1", `"1"`                        => false
  `"BI"`, `"bi"`                    => false
  "true", "true"                    => true
  `["BI", "PD"]`, `"PD"`            => true
  `["BI", "PD"]`, `"COLL"`          => false
  `{"from": 16, "to": 20}`, "16"    => true
  `{"from": 16, "to": 20}`, "20"    => true
  `{"from": 16, "to": 20}`, "20.5"  => false
  `{"from": 16, "to": 20}`, "15.99" => false
  `{"below": 21}`, "20.99"          => true
  `{"below": 21}`, "21"             => false
  `{"from": 0}`, `"5"`              => false
}

test "a pattern reads back, and a misspelled one is refused" {
  pattern = parsed<Pattern>(each("1.0", `["a", 2]`, `{"from": 1, "below": 2}`))
  expect parsed<Pattern>(json.encode(pattern)) == pattern
  expect json.try_decode<Pattern>(each(`{"form": 1}`, "[[1]]", "null")) is none
}

fn judged(facts: Str) -> Text {
  condition = parsed<Condition>(`{"household.student": true, "household.grade": {"from": 3}}`)
  household = household_with(facts)
  unmet = first_unmet(condition, Subject { household }) catch problem { return "{problem}" }
  if unmet is some(reading) { "no: {reading}" } else { "yes" }
}

test judged {
  `{"student": true, "grade": 3.5}` => "yes"
  `{"student": true, "grade": 2.9}` => "no: household.grade = 2.9"
  `{"student": false}`              => "no: household.student = false"
  `{"student": true}`               => "household.grade isn't given"
  `{"student": "yes"}`              => `household.student = "yes" isn't the kind of value that the manual expects`
}

fn verdict(pattern: Str, value: Str) -> Str {
  condition = parsed<Condition>(`{"household.x": ` + pattern + "}")
  household = household_with(`{"x": ` + value + "}")
  unmet = first_unmet(condition, Subject { household }) catch problem {
    return if problem is :wrong_kind(_) { "refused" } else { "another problem" }
  }

  if unmet is none { "yes" } else { "no" }
}

// A list may mix kinds, and then a value only has to be of one of them.
test verdict {
  `"farm"`, `"farm"`         => "yes"
  `"farm"`, `"city"`         => "no"
  `"17"`, "17"               => "refused"
  `"true"`, "true"           => "refused"
  "17", "17.0"               => "yes"
  "17", `"17"`               => "refused"
  "1", "true"                => "refused"
  "true", "1"                => "refused"
  `{"below": 25}`, `"17"`    => "refused"
  `{"below": 25}`, "true"    => "refused"
  "[16, 17]", `"17"`         => "refused"
  `[16, "spare"]`, `"spare"` => "yes"
  `[16, "spare"]`, "17"      => "no"
  `[16, "spare"]`, `"16"`    => "refused"
  `["01", "spare"]`, `"16"`  => "no"
  `[16, "spare"]`, "false"   => "refused"
}
