// Exact decimal numbers of any length. A chain of factors soon has more digits than a Decimal
// holds, and only the manual may say where to round.
import big { Integer, is_rounded_quotient, power }
import decimal
import json
import ./fractions { exact_total, fraction, is_total }

// The value is `units / 10^places`. So 1.5 and 1.50 aren't `==`, and each prints as it was
// written. Use `compare` to compare their values.
pub data Number { units: Integer, places: Size }

pub spec fn Number.numerator(self) -> Int { @units.value() }

pub spec fn Number.denominator(self) -> Int {
  claim result > 0

  power(10, @places)
}

// The claims treat numbers as fractions, and cross-multiply so that nothing is divided.
pub spec fn is_less(a: Number, b: Number) -> Bool {
  a.numerator() * b.denominator() < b.numerator() * a.denominator()
}

pub spec fn is_equal(a: Number, b: Number) -> Bool {
  a.numerator() * b.denominator() == b.numerator() * a.denominator()
}

// Cross-multiplying hides this from the prover.
pub proof fn order_is_transitive(a: Number, b: Number, c: Number) {
  about is_less(a, b), is_less(b, c)
  claim if is_less(a, b) and not is_less(c, b) { is_less(a, c) }
  claim if not is_less(b, a) and is_less(b, c) { is_less(a, c) }
}

pub spec fn is_sum(sum: Number, a: Number, b: Number) -> Bool {
  sum.numerator() * a.denominator() * b.denominator()
    == (a.numerator() * b.denominator() + b.numerator() * a.denominator()) * sum.denominator()
}

pub spec fn is_product(product: Number, a: Number, b: Number) -> Bool {
  product.numerator() * a.denominator() * b.denominator()
    == a.numerator() * b.numerator() * product.denominator()
}

pub fn Number.whole(n: Int) -> Number {
  claim result.numerator() == n and result.denominator() == 1

  Number { units: Integer.from_int(n), places: 0 }
}

pub fn Number.is_negative(self) -> Bool {
  claim result == (@numerator() < 0)

  @units.sign() < 0
}

// Returns -1, 0 or 1, as this number is less than, equal to or greater than `other`.
pub fn Number.compare(self, other: Number) -> Int {
  claim result == if is_less(self, other) { -1 } else if is_equal(self, other) { 0 } else { 1 }

  if @places == other.places { return @units.compare(other.units) }
  shifted(@units, other.places).compare(shifted(other.units, @places))
}

// None of its places could be dropped.
pub spec fn is_trimmed(number: Number) -> Bool {
  number.places == 0 or number.numerator() % 10 != 0
}

// Drops the zeros at the end of its places, so that equal numbers become `==`.
internal fn Number.trimmed(self) -> Number {
  claim is_equal(result, self) and is_trimmed(result)

  // There may be thousands of zeros, so it tries to drop all of the places, then half, and so on.
  var number = self, digits = @places
  while digits > 0 {
    invariant is_equal(number, self) and digits <= number.places
    invariant digits > 0 or is_trimmed(number)

    if number.without_zeros(digits) is some(shorter) {
      number = shorter
      digits = min(digits, number.places)
    } else {
      digits /= 2
    }
  }

  number
}

// Drops that many places, or returns none if they aren't all zeros.
fn Number.without_zeros(self, digits: Size) -> Number? {
  require digits <= @places
  claim (result is not none) == (@numerator() % power(10, digits) == 0)
  claim if result is some(shorter) {
    is_equal(shorter, self) and shorter.places == @places - digits
  }

  proof big.exponents_add(10, digits, @places - digits)
  division =
    @units.div_rem_floor(Integer.from_int(10).pow(digits)) else panic("the divisor is above 0")
  if not division.remainder.is_zero() { return none }
  Number { units: division.quotient, places: @places - digits }
}

pub proof fn trimmed_is_unique(a: Number, b: Number) {
  about is_trimmed(a), is_trimmed(b)
  claim if is_trimmed(a) and is_trimmed(b) and is_equal(a, b) { a == b }

  a.units.equals_by_value(b.units)
  if is_equal(a, b) and a.places < b.places { ends_in_zero(a, b) }
  if is_equal(a, b) and b.places < a.places { ends_in_zero(b, a) }
}

proof fn ends_in_zero(short: Number, long: Number) {
  require is_equal(short, long), short.places < long.places
  claim long.numerator() % 10 == 0

  extra = long.places - short.places
  big.exponents_add(10, short.places, extra)
  prove long.numerator() == short.numerator() * power(10, extra)
  prove long.numerator() == 10 * (short.numerator() * power(10, extra - 1))
}

pub proof fn equality_is_transitive(a: Number, b: Number, c: Number) {
  about is_equal(a, b), is_equal(b, c)
  claim if is_equal(a, b) and is_equal(b, c) { is_equal(a, c) }
}

pub fn Number.negated(self) -> Number {
  claim result.numerator() == -@numerator() and result.denominator() == @denominator()

  Number { units: @units.neg(), places: @places }
}

pub fn Number.plus(self, other: Number) -> Number {
  claim is_sum(result, self, other)

  places = max(@places, other.places)
  Number { units: @units_at(places).add(other.units_at(places)), places }
}

pub fn total_of(numbers: [Number]) -> Number {
  claim is_total(result, numbers)

  var total = Number.whole(0)
  for at, number in numbers {
    // The total so far is exact.
    invariant is_total(total, numbers[..at])

    sum = total.plus(number)
    proof fractions.same_sum(sum, total, number, exact_total(numbers[..at]), fraction(number))
    total = sum
  }

  total
}

pub fn Number.minus(self, other: Number) -> Number {
  claim is_sum(self, result, other)

  @plus(other.negated())
}

pub fn Number.times(self, other: Number) -> Number {
  claim is_product(result, self, other)

  proof big.exponents_add(10, @places, other.places)
  Number { units: @units.mul(other.units), places: @places + other.places }
}

internal fn Number.times_whole(self, count: Integer) -> Number {
  claim result.numerator() == count.value() * @numerator() and result.places == @places

  Number { units: count.mul(@units), places: @places }
}

// Returns the quotient, rounded to a whole number.
internal fn Number.divided_by(self, divisor: Number, mode: Round) -> Integer {
  require divisor.units.sign() > 0
  claim is_rounded_quotient(
    result.value(),
    @numerator() * divisor.denominator(),
    divisor.numerator() * @denominator(),
    mode,
  )

  shifted(@units, divisor.places).div_rounded(shifted(divisor.units, @places), mode)
    else panic("the divisor is above 0")
}

// Writes the numbers with the same places, so that their units compare as their values do.
pub fn in_common_units(numbers: [Number]) -> List<Integer> {
  claim result.size == numbers.size
  claim every i, a in numbers {
    every j, b in numbers { (result[i].value() < result[j].value()) == is_less(a, b) }
  }

  places = numbers.map(number => number.places).max() else 0
  numbers.map(number => number.units_at(places))
}

// Returns the units that this number would have if it were written with more places.
fn Number.units_at(self, places: Size) -> Integer {
  require places >= @places
  claim result.value() * @denominator() == @numerator() * power(10, places)

  proof big.exponents_add(10, @places, places - @places)
  shifted(@units, places - @places)
}

fn shifted(units: Integer, digits: Size) -> Integer {
  claim result.value() == units.value() * power(10, digits)

  units.mul(Integer.from_int(10).pow(digits))
}

pub Number is Shown {
  fn text(self) -> Text {
    digits = @units.magnitude.decimal().pad_start(@places + 1, '0')
    sign = if @is_negative() { "-" } else { "" }
    point = digits.size - @places
    if @places == 0 { "{sign}{digits}" } else { "{sign}{digits[..point]}.{digits[point..]}" }
  }
}

// The limit on digits is big's own. Without it, a text as short as 1e999999999 would fill memory.
pub fn Number.read(text: Str) -> Number? {
  written = try decimal.split(text)
  scale = written.scale()
  if scale.abs() > big.max_decimal_digits { return none }

  magnitude = try big.Nat.parse_decimal(written.digits() + "0".repeat(max(scale, 0)))
  units = Integer.from_sign_and_magnitude(written.is_negative, magnitude)
  Number { units, places: max(-scale, 0) }
}

// In JSON it's a number, and never a string.
pub Number is StandIn {
  rejection = "must have at most 5,000 digits"

  fn stand_in(self) -> json.Number {
    json.Number.of("{self}") else panic("a number prints as JSON")
  }

  fn from_stand_in(take written: json.Number) -> Number? { Number.read(written.source) }
}
