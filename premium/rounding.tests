import ./helpers { num }

fn rounded(exact: Str, to: Str, mode: Round) -> Text {
  "{Rounding { to: num(to), mode }.apply(num(exact))}"
}

test rounded {
  "2.345", "0.01", :half_up                  => "2.35"
  "2.345", "0.01", :half_even                => "2.34"
  "2.34499999999999999999", "0.01", :half_up => "2.34"
  "-2.5", "1", :half_up                      => "-3"
  "2.01", "1", :up                           => "3"
  "2.99", "1", :down                         => "2"
  "112.5", "5", :half_up                     => "115"
  "7", "0.01", :up                           => "7.00"
}

test "a quotient is rounded once" {
  thousandths = Rounding { to: num("0.001") }
  expect thousandths.divide(num("2"), num("3")) == num("0.667")
  expect thousandths.divide(num("0.00089"), num("2.0")) == num("0.000")
}

test "a manual can't round to 0 or less" {
  expect json.try_decode<Rounding>(`{"to": 0.05}`) == Rounding { to: num("0.05"), mode: :half_up }
  expect json.try_decode<Rounding>(each(`{"to": 0}`, `{"to": -1}`)) is none
}

test "only whole cents become money" {
  expect to_money(num("12.5000")) == 12.50
  expect to_money(num("12")) == 12.00
  expect to_money(num("12.501")) fails :fraction_of_cent
  expect to_money(num("-0.01")) fails :negative
  expect to_money(num("92233720368547758.07")) == Money.units(Int.max_value())
  expect to_money(num("92233720368547758.08")) fails :too_large
}
