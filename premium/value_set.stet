// A set of values in which 500 and 500.00 are the same, as they are to a pattern.
import ./household { Value }
import ./number { is_trimmed }
import ./patterns { is_same_value }

pub type ValueSet { keys: Set<Value> }
  claim every key in @keys { is_key(key) }

pub ValueSet is Equal

pub spec fn ValueSet.holds(self, value: Value) -> Bool {
  any key in @keys { is_same_value(value, key) }
}

pub fn ValueSet.of(values: [Value]) -> ValueSet {
  claim every value: Value {
    result.holds(value) == any listed in values { is_same_value(value, listed) }
  }

  ValueSet { keys: Set.of(values.map(value => key_for(value))) }
}

pub fn ValueSet.has(self, value: Value) -> Bool {
  claim result == @holds(value)

  @keys.has(key_for(value))
}

spec fn is_key(value: Value) -> Bool {
  if value is :number(number) { is_trimmed(number) }
}

fn key_for(value: Value) -> Value {
  claim is_key(result)
  claim every other: Value { is_same_value(other, result) == is_same_value(other, value) }
  claim every other: Value {
    if is_key(other) { (other == result) == is_same_value(value, other) }
  }

  if value is :number(number) { :number(number.trimmed()) } else { value }
}
