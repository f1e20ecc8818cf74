// Exact fractions, for claims about a quotient that may have no end to its digits. None of this is
// built into a program.
import ./number { Number, is_product, is_sum }

pub spec data Fraction { top: Int, bottom: Int }

pub spec fn fraction(number: Number) -> Fraction {
  Fraction { top: number.numerator(), bottom: number.denominator() }
}

pub spec fn Fraction.plus(self, other: Fraction) -> Fraction {
  Fraction { top: @top * other.bottom + other.top * @bottom, bottom: @bottom * other.bottom }
}

pub spec fn Fraction.minus(self, other: Fraction) -> Fraction {
  Fraction { top: @top * other.bottom - other.top * @bottom, bottom: @bottom * other.bottom }
}

pub spec fn Fraction.times(self, other: Fraction) -> Fraction {
  Fraction { top: @top * other.top, bottom: @bottom * other.bottom }
}

pub spec fn Fraction.over(self, other: Fraction) -> Fraction {
  Fraction { top: @top * other.bottom, bottom: @bottom * other.top }
}

// The two are the same number, and neither has a bottom of 0 or less.
pub spec fn are_same(a: Fraction, b: Fraction) -> Bool {
  a.bottom > 0 and b.bottom > 0 and a.top * b.bottom == b.top * a.bottom
}

pub spec fn exact_total(numbers: [Number]) -> Fraction {
  last = numbers.last() else return Fraction { top: 0, bottom: 1 }
  exact_total(numbers[..numbers.size - 1]).plus(fraction(last))
}

pub spec fn is_total(total: Number, numbers: [Number]) -> Bool {
  are_same(fraction(total), exact_total(numbers))
}

// These lemmas carry a fraction that equals a Number through that Number's arithmetic.

pub proof fn same_sum(sum: Number, a: Number, b: Number, x: Fraction, y: Fraction) {
  require is_sum(sum, a, b), are_same(fraction(a), x), are_same(fraction(b), y)
  claim are_same(fraction(sum), x.plus(y))

  // Scale each known equation by the other fraction's parts, and put the two together.
  (p, q) = (fraction(a), fraction(b))
  multiply_both_sides(p.top * x.bottom, x.top * p.bottom, q.bottom * y.bottom)
  multiply_both_sides(q.top * y.bottom, y.top * q.bottom, p.bottom * x.bottom)
  prove are_same(p.plus(q), x.plus(y))
  same_is_transitive(fraction(sum), p.plus(q), x.plus(y))
}

pub proof fn same_product(product: Number, a: Number, b: Number, x: Fraction, y: Fraction) {
  require is_product(product, a, b), are_same(fraction(a), x), are_same(fraction(b), y)
  claim are_same(fraction(product), x.times(y))

  // Scale each known equation by the other fraction's parts, and put the two together.
  (p, q) = (fraction(a), fraction(b))
  multiply_both_sides(p.top * x.bottom, x.top * p.bottom, q.top * y.bottom)
  multiply_both_sides(q.top * y.bottom, y.top * q.bottom, x.top * p.bottom)
  prove are_same(p.times(q), x.times(y))
  same_is_transitive(fraction(product), p.times(q), x.times(y))
}

pub proof fn same_difference(difference: Number, a: Number, b: Number) {
  require is_sum(a, difference, b)
  claim are_same(fraction(difference), fraction(a).minus(fraction(b)))
}

pub proof fn same_quotient(a: Fraction, b: Fraction, x: Fraction, y: Fraction) {
  require are_same(a, x), are_same(b, y), b.top > 0
  claim y.top > 0
  claim are_same(a.over(b), x.over(y))
}

proof fn same_is_transitive(a: Fraction, b: Fraction, c: Fraction) {
  require are_same(a, b), are_same(b, c)
  claim are_same(a, c)
}

proof fn same_if_scaled(scaled: Fraction, plain: Fraction, factor: Int) {
  require factor > 0, plain.bottom > 0
  require scaled.top == plain.top * factor, scaled.bottom == plain.bottom * factor
  claim are_same(scaled, plain) and are_same(plain, scaled)
}

// Weighting each of two points by the distance to the other gives the straight line through them.
pub proof fn weights_follow_line(
  x: Fraction,
  x0: Fraction,
  x1: Fraction,
  y0: Fraction,
  y1: Fraction,
) {
  require x.bottom > 0, x0.bottom > 0, x1.bottom > 0, y0.bottom > 0, y1.bottom > 0
  require x1.minus(x0).top > 0
  claim are_same(
    y0.times(x1.minus(x)).plus(y1.times(x.minus(x0))).over(x1.minus(x0)),
    y0.plus(y1.minus(y0).over(x1.minus(x0)).times(x.minus(x0))),
  )

  // Both sides are the same reduced fraction, with its top and bottom scaled alike.
  (run, along, rise) = (x1.minus(x0), x.minus(x0), y1.minus(y0))
  (weighted, line) = (y0.times(x1.minus(x)).plus(y1.times(along)), rise.over(run).times(along))
  prove weighted.over(run).bottom > 0
  prove y0.plus(line).bottom > 0
  top = y0.top * y1.bottom * x1.minus(x).top * x0.bottom
    + y1.top * y0.bottom * along.top * x1.bottom
  bottom = y0.bottom * y1.bottom * x.bottom * run.top
  reduced = Fraction { top, bottom }
  prove weighted.over(run).top == top * (x.bottom * x0.bottom * x1.bottom)
  prove weighted.over(run).bottom == bottom * (x.bottom * x0.bottom * x1.bottom)
  prove y0.plus(line).top == top * (y0.bottom * x0.bottom)
  prove y0.plus(line).bottom == bottom * (y0.bottom * x0.bottom)
  same_if_scaled(weighted.over(run), reduced, x.bottom * x0.bottom * x1.bottom)
  same_if_scaled(y0.plus(line), reduced, y0.bottom * x0.bottom)
  same_is_transitive(weighted.over(run), reduced, y0.plus(line))
}
