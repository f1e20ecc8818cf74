// The ways in which a number may be rounded, and become money.
import big { Integer, is_rounded_quotient }
import json { Json }
import ./number { Number }

pub type Money = Decimal(2)

// Rounds to a multiple of `to`, such as 0.01, 1 or 5.
pub data Rounding { to: Number, mode: Round = :half_up }
  where to.units.sign() > 0, "can only round to a number above 0"

pub Rounding is Json

// `rounded` is a whole count of `rounding.to`, and that count is `exact / rounding.to`, rounded.
pub spec fn is_rounded(rounded: Number, exact: Number, rounding: Rounding) -> Bool {
  unit = rounding.to
  count = rounded.numerator() / unit.numerator()
  rounded.places == unit.places
    and rounded.numerator() == count * unit.numerator()
    and is_rounded_quotient(
      count,
      exact.numerator() * unit.denominator(),
      unit.numerator() * exact.denominator(),
      rounding.mode,
    )
}

pub fn Rounding.apply(self, exact: Number) -> Number {
  claim is_rounded(result, exact, self)

  @to.times_whole(exact.divided_by(@to, @mode))
}

// Returns `dividend / divisor`, which is rounded only once, however many digits it would have.
internal fn Rounding.divide(self, dividend: Number, divisor: Number) -> Number {
  require divisor.units.sign() > 0

  @to.times_whole(dividend.divided_by(divisor.times(@to), @mode))
}

pub Rounding is Shown {
  fn text(self) -> Text { "to {@to}, {"{@mode}".replace("_", " ")}" }
}

pub spec fn is_worth(amount: Number, money: Money) -> Bool {
  amount.numerator() * 100 == money.units * amount.denominator()
}

pub fn from_money(money: Money) -> Number {
  claim is_worth(result, money)

  Number { units: Integer.from_int(money.units), places: 2 }
}

pub table NotMoney | reason: Str {
  negative         | "is negative"
  fraction_of_cent | "isn't a whole number of cents, so the manual has to round it"
  too_large        | "is too large"
}

// Converts an amount that can be charged as it is.
pub fn to_money(amount: Number) -> Money fails NotMoney {
  claim if succeeds { is_worth(amount, result) and result >= 0 }

  if amount.is_negative() { fail :negative }
  cent = from_money(0.01)
  cents = amount.divided_by(cent, :down)
  if cent.times_whole(cents).compare(amount) != 0 { fail :fraction_of_cent }

  Money.units(cents.to_int() else fail :too_large)
}
