// How a manual says which values a table's row or a step is for.
import json { Json }
import ./facts { Fact, Reading, Subject, is_kind_for }
import ./household { Value }
import ./number { Number, is_equal, is_less }
import ./problems { Problem }

// `from` and `to` are inside the range, and `below` isn't. An end that's left out is open.
pub data Range { from: Number? = none, to: Number? = none, below: Number? = none }
pub Range is Json

pub type Pattern = exactly(Value) | one_of(List<Value>) | within(Range)

pub Pattern is StandIn {
  rejection = `must be a value, a list of values, or a range with "from", "to" or "below"`

  fn stand_in(self) -> json.RawJson {
    match self {
      :exactly(value) => json.encode_raw(value)
      :one_of(values) => json.encode_raw(values)
      :within(range) => json.encode_raw(range)
    }
  }

  fn from_stand_in(take raw: json.RawJson) -> Pattern? {
    text = raw.text()
    if text.starts_with("[") { return :one_of(try json.try_decode<List<Value>>(text)) }
    if not text.starts_with("\{") { return :exactly(try json.try_decode<Value>(text)) }

    // It's strict because a misspelled end would leave the range open.
    :within(json.decode_strict<Range>(text) catch _ { return none })
  }
}

pub spec fn is_same_value(a: Value, b: Value) -> Bool {
  if a is :number(x) and b is :number(y) { is_equal(x, y) } else { a == b }
}

pub spec fn fits(value: Value, pattern: Pattern) -> Bool {
  match pattern {
    :exactly(wanted) => is_same_value(value, wanted)
    :one_of(wanted) => any each in wanted { is_same_value(value, each) }
    :within(range) => value is :number(x)
      and not (range.from is some(low) and is_less(x, low))
      and not (range.to is some(high) and is_less(high, x))
      and not (range.below is some(limit) and not is_less(x, limit))
  }
}

internal fn Pattern.matches(self, value: Value) -> Bool {
  claim result == fits(value, self)

  match self {
    :exactly(wanted) => are_equal(value, wanted)
    :one_of(wanted) => wanted.any(each => are_equal(value, each))
    :within(range) => value is :number(number) and range.has(number)
  }
}

pub fn are_equal(a: Value, b: Value) -> Bool {
  claim result == is_same_value(a, b)

  if a is :number(x) and b is :number(y) { x.compare(y) == 0 } else { a == b }
}

fn Range.has(self, number: Number) -> Bool {
  if @from is some(low) and number.compare(low) < 0 { return false }
  if @to is some(high) and number.compare(high) > 0 { return false }
  if @below is some(limit) and number.compare(limit) >= 0 { return false }
  true
}

// A quote can match each part of the pattern: it's of the fact's kind, it names only these
// coverages, and a range that has a start has that number in it.
pub spec fn can_match(pattern: Pattern, fact: Fact, coverages: [Text]) -> Bool {
  match pattern {
    :exactly(value) => can_be(value, fact, coverages)
    :one_of(values) => every value in values { can_be(value, fact, coverages) }
    :within(range) => fact is not :coverage | :spare_car
      and if range.from is some(start) { fits(:number(start), pattern) }
  }
}

pub spec fn can_be(value: Value, fact: Fact, coverages: [Text]) -> Bool {
  is_kind_for(value, fact)
    and (fact is not :coverage or (value is :text(name) and coverages.has(name)))
}

// An empty list has no part that's flawed, but nothing matches it.
pub spec fn is_empty_list(pattern: Pattern) -> Bool {
  pattern is :one_of(values) and values.size == 0
}

// If it's a range, it has an end, and so there are numbers that it leaves out.
pub spec fn is_bounded(pattern: Pattern) -> Bool {
  if pattern is :within(range) {
    range.from is not none or range.to is not none or range.below is not none
  }
}

// Says why no quote can match some part of the pattern, or returns none if there's no such part.
internal fn Pattern.flaw(self, fact: Fact, coverages: [Text]) -> Text? {
  claim (result is none) == can_match(self, fact, coverages)

  match self {
    :exactly(value) => value_flaw(value, fact, coverages)
    :one_of(values) => values.filter_map(value => value_flaw(value, fact, coverages)).first()
    :within(_) if fact is :coverage => "a range can't match a coverage"
    :within(range) if fact is :spare_car =>
      "{fact} is true or false, so it can't be in the range {json.encode(range)}"
    :within(range) if range.from is some(start) and not range.has(start) =>
      "no number is in the range {json.encode(range)} for {fact}"
    :within(_) => none
  }
}

fn value_flaw(value: Value, fact: Fact, coverages: [Text]) -> Text? {
  claim (result is none) == can_be(value, fact, coverages)

  match fact {
    :coverage if not (value is :text(name) and coverages.has(name)) => "there's no coverage {value}"
    :spare_car if value is not :flag(_) => "{fact} is true or false, so it can't be {value}"
    :car_count | :driver_count | :months_ago | :prior_incidents | :car_points
      if value is not :number(_) => "{fact} is a number, so it can't be {value}"
    else => none
  }
}

// The pattern lists a number that's above `low` and below `high`, or its range overlaps theirs.
pub spec fn lies_between(pattern: Pattern, low: Number, high: Number) -> Bool {
  match pattern {
    :exactly(value) => value is :number(x) and is_less(low, x) and is_less(x, high)
    :one_of(values) => any value in values {
      value is :number(x) and is_less(low, x) and is_less(x, high)
    }
    :within(range) => not (range.from is some(start) and not is_less(start, high))
      and not (range.to is some(end) and not is_less(low, end))
      and not (range.below is some(limit) and not is_less(low, limit))
  }
}

internal fn Pattern.is_between(self, low: Number, high: Number) -> Bool {
  claim result == lies_between(self, low, high)

  match self {
    :exactly(value) => is_inside(value, low, high)
    :one_of(values) => values.any(value => is_inside(value, low, high))
    :within(range) => range.overlaps(low, high)
  }
}

fn is_inside(value: Value, low: Number, high: Number) -> Bool {
  claim result == (value is :number(x) and is_less(low, x) and is_less(x, high))

  value is :number(number) and low.compare(number) < 0 and number.compare(high) < 0
}

fn Range.overlaps(self, low: Number, high: Number) -> Bool {
  if @from is some(start) and start.compare(high) >= 0 { return false }
  if @to is some(end) and end.compare(low) <= 0 { return false }
  if @below is some(limit) and limit.compare(low) <= 0 { return false }
  true
}

fn Pattern.expects_kind_of(self, value: Value) -> Bool {
  match self {
    :exactly(wanted) => are_same_kind(value, wanted)
    :one_of(wanted) => wanted.any(each => are_same_kind(value, each))
      and not (is_quoted_number(value) and @has_numbers())
    :within(_) => value is :number(_)
  }
}

fn are_same_kind(a: Value, b: Value) -> Bool {
  (a, b) is (:text(_), :text(_)) | (:number(_), :number(_)) | (:flag(_), :flag(_))
}

// Text may stand among one fact's numbers, as "spare" does among ages. But "17" there is a slip,
// and the 17 that it means would never match it.
pub fn quoted_among_numbers(patterns: [Pattern]) -> Value? {
  if not patterns.any(pattern => pattern.has_numbers()) { return none }
  patterns.flat_map(pattern => pattern.listed()).first_where(is_quoted_number)
}

fn is_quoted_number(value: Value) -> Bool { value is :text(text) and Number.read(text) is not none }

fn Pattern.has_numbers(self) -> Bool {
  self is :within(_) or @listed().any(value => value is :number(_))
}

// A range names no value.
pub spec fn named_values(pattern: Pattern) -> [Value] {
  match pattern {
    :exactly(value) => [value]
    :one_of(values) => values
    :within(_) => []
  }
}

internal fn Pattern.listed(self) -> List<Value> {
  claim result == named_values(self)

  match self {
    :exactly(value) => [value]
    :one_of(values) => values
    :within(_) => []
  }
}

// Holds when every fact matches its pattern, so an empty one always holds.
pub type Condition = Map<Fact, Pattern>

pub spec fn holds(condition: Condition, subject: Subject) -> Bool {
  every fact, pattern in condition { subject.given(fact) is some(value) and fits(value, pattern) }
}

// The reading is the subject's own, and the condition asks for something else.
pub spec fn rules_out(reading: Reading, condition: Condition, subject: Subject) -> Bool {
  subject.given(reading.fact) == reading.value
    and condition.get(reading.fact) is some(pattern)
    and not fits(reading.value, pattern)
}

// Returns the first fact that doesn't match, or none if the condition holds. The facts after that
// one needn't be given. A value of the wrong kind is refused, or else an age of "17" in quotes
// would slip past a surcharge for those under 25.
pub fn first_unmet(condition: Condition, subject: Subject) -> Reading? fails Problem {
  claim if succeeds { (result is none) == holds(condition, subject) }
  claim if succeeds and result is some(unmet) { rules_out(unmet, condition, subject) }
  claim every Subject.read failed met { fails problem and identical(met, problem) }
  claim if fails problem { problem is :missing_fact(_) | :wrong_kind(_) }

  for fact, pattern in condition {
    reading = subject.read(fact)
    if not pattern.expects_kind_of(reading.value) { fail :wrong_kind(reading) }
    if not pattern.matches(reading.value) { return reading }
  }

  none
}
