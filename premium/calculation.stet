// A running amount, with a line for each thing that was done to it.
import big { Integer }
import ./facts { Fact, Reading }
import ./fractions { fraction }
import ./number { Number, is_less, is_product, is_sum }
import ./problems { Problem }
import ./rounding { Rounding, is_rounded }
import ./tables { Origin }

// A number that a step used, and where an underwriter can find it.
pub data Figure { value: Number, source: Source }

pub type Source =
  | stated  // it needed no looking up
  | fact(Fact)
  | entry(table_name: Text, keys: List<Reading>, origin: Origin)

// A discount's figure is a percentage.
pub type Operator = start | times | add | subtract | discount | minimum

pub Operator is Shown, FromText {
  misfit = "must be name, coverages, when, round, start, times, add, subtract, discount or minimum"

  fn text(self) -> Text { @name }
  fn read(text: Str) -> Operator? { Operator.from_name(text) }
}

pub type Action = apply(Operator, Figure) | round(Rounding) | skip(unmet: Reading)

// `amount` is the running amount after the action.
pub data Line { name: Text, action: Action, amount: Number }

// Whether doing the action by hand to `before` gives exactly `after`.
pub spec fn follows(before: Number, action: Action, after: Number) -> Bool {
  match action {
    :apply(:start, _) => false  // It would throw away all that came before.
    :apply(:times, figure) => is_product(after, before, figure.value)
    :apply(:add, figure) => is_sum(after, before, figure.value)
    :apply(:subtract, figure) => is_sum(before, after, figure.value)
    :apply(:discount, figure) => is_discounted(after, before, figure.value)
    :apply(:minimum, figure) => after
      == if is_less(before, figure.value) { figure.value } else { before }
    :round(rounding) => is_rounded(after, fraction(before), rounding)
    :skip(_) => after == before
  }
}

// after = before * (100 - percent) / 100
pub spec fn is_discounted(after: Number, before: Number, percent: Number) -> Bool {
  after.numerator() * before.denominator() * 100 * percent.denominator()
    == before.numerator() * (100 * percent.denominator() - percent.numerator())
      * after.denominator()
}

// A factor can't be negative, and a discount has to be from 0% to 100%.
pub spec fn is_out_of_bounds(action: Action) -> Bool {
  match action {
    :apply(:times, figure) => figure.value.numerator() < 0
    :apply(:discount, figure) =>
      not (0 <= figure.value.numerator() <= 100 * figure.value.denominator())
    else => false
  }
}

pub type Calculation { pub readonly lines: List<Line> }
  // It opens with a start, and each step follows from the one before.
  claim @lines.size > 0
    and @lines[0].action is :apply(:start, first)
    and @lines[0].amount == first.value
  claim every i in 1..@lines.size {
    follows(@lines[i - 1].amount, @lines[i].action, @lines[i].amount)
  }

pub spec fn last_amount(worked: Calculation) -> Number {
  worked.lines[worked.lines.size - 1].amount
}

internal fn Calculation.start(name: Str, figure: Figure) -> Calculation {
  Calculation { lines: [Line { name, action: :apply(:start, figure), amount: figure.value }] }
}

pub fn Calculation.amount(self) -> read Number { @lines[@lines.size - 1].amount }

internal fn Calculation.push(edit self, name: Str, take action: Action) fails Problem {
  proved require action is not :apply(:start, _)

  amount = amount_after(@amount(), action)
  @lines.push(Line { name, action, amount })
}

fn amount_after(before: Number, action: Action) -> Number fails Problem {
  proved require action is not :apply(:start, _)
  claim if succeeds { follows(before, action, result) }
  claim fails == is_out_of_bounds(action)
  claim if fails problem { problem is :negative_factor(_) | :bad_discount(_) }

  match action {
    :apply(operator, figure) => operator.apply(before, figure.value)
    :round(rounding) => rounding.apply(before)
    :skip(_) => before
  }
}

// A negative factor is refused, as is a discount of over 100%, since two of them would cancel out
// and leave a premium that looks right.
fn Operator.apply(self, before: Number, figure: Number) -> Number fails Problem {
  match self {
    :start => figure
    :times if figure.is_negative() => fail :negative_factor(figure)
    :times => before.times(figure)
    :add => before.plus(figure)
    :subtract => before.minus(figure)
    :discount => discounted(before, figure)
    :minimum => if before.compare(figure) < 0 { figure } else { before }
  }
}

fn discounted(before: Number, percent: Number) -> Number fails Problem {
  claim if succeeds { is_discounted(result, before, percent) }
  claim succeeds == (0 <= percent.numerator() <= 100 * percent.denominator())
  claim if fails problem { problem is :bad_discount(_) }

  percent_left = Number.whole(100).minus(percent)
  if percent.is_negative() or percent_left.is_negative() { fail :bad_discount(percent) }
  before.times(percent_left).times(Number { units: Integer.from_int(1), places: 2 })
}
