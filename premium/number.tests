import ./helpers { num }

fn reprinted(text: Str) -> Text? { Number.read(text).map(number => "{number}") }

test reprinted {
  "0"           => "0"
  "1.50"        => "1.50"
  "-0.05"       => "-0.05"
  "-0.0"        => "0.0"
  "2.5e3"       => "2500"
  "1e-05"       => "0.00001"
  ""            => none
  "1,000"       => none
  "1e999999999" => none
  "1e-5001"     => none
}

test "a number may have 5,000 digits" {
  longest = each("9".repeat(5000), "0." + "9".repeat(4999))
  expect reprinted(longest) == longest
  expect reprinted("9".repeat(5001)) is none
}

test "sums and products lose nothing" {
  expect "{num("0.1").plus(num("0.2"))}" == "0.3"
  expect "{num("1").minus(num("1.005"))}" == "-0.005"
  expect "{num("123456789012.345").times(num("1.000000000001"))}" == "123456789012.468456789012345"
}

test "numbers are compared by value" {
  expect num("500").compare(num("500.00")) == 0
  expect num("9.99").compare(num("10")) == -1
  expect num("-1").compare(num("-1.5")) == 1
}

test "a number prints as a Decimal does, and reads back" (units: Int, places: decimal.Places) {
  number = Number { units: Integer.from_int(units), places }
  expect "{number}" == decimal.text(units, places)
  expect Number.read("{number}") == number
}

test "trimming drops every zero at the end of the places, and no other" {
  (number, zeros) = (each("0", "100", "-1.5", "0.001", "10.01"), each(1, 2, 7, 4000))
  point = if number.contains(".") { "" } else { "." }
  expect num("{number}{point}{"0".repeat(zeros)}").trimmed() == num(number)
}
