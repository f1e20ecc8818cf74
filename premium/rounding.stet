// The ways in which a number may be rounded, and become money.
import big { Integer, is_rounded_quotient }
import json { Json }
import ./fractions { Fraction, are_same, fraction }
import ./number { Number }

pub type Money = Decimal(2)

// Rounds to a multiple of `to`, such as 0.01, 1 or 5.
pub data Rounding { to: Number, mode: Round = :half_up }
  where to.units.sign() > 0, "can only round to a number above 0"

pub Rounding is Json

// `rounded` is a whole count of `rounding.to`, and that count is `exact / rounding.to`, rounded.
pub spec fn is_rounded(rounded: Number, exact: Fraction, rounding: Rounding) -> Bool {
  unit = rounding.to
  count = rounded.numerator() / unit.numerator()
  rounded.places == unit.places
    and rounded.numerator() == count * unit.numerator()
    and is_rounded_quotient(
      count,
      exact.top * unit.denominator(),
      unit.numerator() * exact.bottom,
      rounding.mode,
    )
}

pub fn Rounding.apply(self, exact: Number) -> Number {
  claim is_rounded(result, fraction(exact), self)

  @to.times_whole(exact.divided_by(@to, @mode))
}

// Returns `dividend / divisor`, which is rounded only once, however many digits it would have.
internal fn Rounding.divide(self, dividend: Number, divisor: Number) -> Number {
  require divisor.units.sign() > 0
  claim is_rounded(result, fraction(dividend).over(fraction(divisor)), self)

  unit = divisor.times(@to)
  count = dividend.divided_by(unit, @mode)
  proof {
    exact = fraction(dividend).over(fraction(divisor))
    same_rounded_quotient(
      count.value(),
      fraction(dividend).over(fraction(unit)),
      exact.over(fraction(@to)),
      @mode,
    )
  }

  @to.times_whole(count)
}

// How a fraction is written makes no difference to how it's rounded.
pub proof fn same_rounding(rounded: Number, a: Fraction, b: Fraction, rounding: Rounding) {
  require is_rounded(rounded, a, rounding), are_same(a, b)
  claim is_rounded(rounded, b, rounding)

  unit = fraction(rounding.to)
  same_rounded_quotient(rounded.numerator() / unit.top, a.over(unit), b.over(unit), rounding.mode)
}

proof fn same_rounded_quotient(count: Int, a: Fraction, b: Fraction, mode: Round) {
  require is_rounded_quotient(count, a.top, a.bottom, mode), are_same(a, b)
  claim is_rounded_quotient(count, b.top, b.bottom, mode)
}

pub Rounding is Shown {
  fn text(self) -> Text { "to {@to}, {"{@mode}".replace("_", " ")}" }
}

pub spec fn is_worth(amount: Number, money: Money) -> Bool {
  amount.numerator() * 100 == money.units * amount.denominator()
}

pub fn from_money(money: Money) -> Number {
  claim is_worth(result, money)

  Number { units: Integer.from_int(money.units), places: 2 }
}

pub table NotMoney | reason: Str {
  negative         | "is negative"
  fraction_of_cent | "isn't a whole number of cents, so the manual has to round it"
  too_large        | "is too large"
}

// Converts an amount that can be charged as it is.
pub fn to_money(amount: Number) -> Money fails NotMoney {
  claim if succeeds { is_worth(amount, result) and result >= 0 }

  if amount.is_negative() { fail :negative }
  cent = from_money(0.01)
  cents = amount.divided_by(cent, :down)
  if cent.times_whole(cents).compare(amount) != 0 { fail :fraction_of_cent }

  Money.units(cents.to_int() else fail :too_large)
}
