import ./helpers { parsed }

fn is_among(values: Str, value: Str) -> Bool {
  ValueSet.of(parsed<List<Value>>(values)).has(parsed<Value>(value))
}

test is_among {
  "[500]", "500.00"    => true
  "[500.00]", "5e2"    => true
  "[500]", "50"        => false
  "[500]", "500.01"    => false
  "[500]", `"500"`     => false
  `["500"]`, `"500.0"` => false
  "[-1.50]", "-1.5"    => true
  "[-1.50]", "1.5"     => false
  "[0.000]", "-0"      => true
  "[1, true]", "true"  => true
  "[0, true]", "false" => false
}
