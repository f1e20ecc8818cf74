import ./helpers { num }

fn stated(value: Str) -> Figure { Figure { value: num(value), source: :stated } }

fn applied(start: Str, operator: Operator, figure: Str) -> Text {
  var calculation = Calculation.start("base", stated(start))
  calculation.push("step", :apply(operator, stated(figure))) catch problem { return "{problem}" }
  "{calculation.amount()}"
}

test applied {
  "200", :times, "1.255"          => "251.000"
  "200", :times, "0"              => "0"
  "200", :times, "1.000000000001" => "200.000000000200"
  "200", :times, "-1"             => "the factor -1 is negative"
  "1.10", :add, "-0.20"           => "0.90"
  "20", :subtract, "25"           => "-5"
  "200", :discount, "12.5"        => "175.000"
  "200", :discount, "0"           => "200.00"
  "200", :discount, "100"         => "0.00"
  "200", :discount, "100.1"       => "a discount has to be from 0% to 100%, not 100.1%"
  "200", :discount, "-5"          => "a discount has to be from 0% to 100%, not -5%"
  "49.99", :minimum, "50"         => "50"
  "50.01", :minimum, "50"         => "50.01"
}

test "each line has the amount so far, and only a rounding step rounds" {
  var calculation = Calculation.start("base", stated("101"))
  calculation.push("age", :apply(:times, stated("1.005")))
  calculation.push("student", :skip(Reading { fact: :driver("student"), value: :flag(false) }))
  calculation.push("cents", :round(Rounding { to: num("0.01") }))
  expect calculation.lines.map(line => "{line.name} {line.amount}")
    == ["base 101", "age 101.505", "student 101.505", "cents 101.51"]
}
