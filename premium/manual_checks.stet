// Looks for slips in a manual: section by section, and then in steps, conditions and tables.
part of manual

// A manual that's still being checked. The checks ask the index about values, and never the list.
type Draft { contents: Contents, allowed: AllowedIndex }
  claim identical(@allowed.patterns, @contents.allowed)

fn Contents.check_allowed(self) fails Mistake {
  claim if succeeds { @is_sound_condition(@allowed) }

  for fact, pattern in @allowed {
    if fact.is_supplied() {
      fail Mistake { message: "allowed: {fact} is supplied by the library, and not by a household" }
    }

    @check_condition_pattern("allowed", fact, pattern)
  }
}

fn Draft.check_record(self) fails Mistake {
  record = @contents.record else return
  @check_operand("record.months", record.months)
  @check_steps("record.points", record.points, :once)
}

fn Draft.check_assignment(self) fails Mistake {
  rules = @contents.assignment
  car_scope: Scope = if rules.car_score_per_coverage { :per_coverage } else { :once }
  @check_steps("driver_score", rules.driver_score, :once)
  @check_steps("car_score", rules.car_score, car_scope)
  if rules.driver_tie_break is some(steps) { @check_steps("driver_tie_break", steps, :once) }
  if rules.car_tie_break is some(steps) { @check_steps("car_tie_break", steps, car_scope) }
  if rules.principals_first is some(condition) { @check_condition("principals_first", condition) }
  if rules.stored is some(condition) { @check_condition("stored", condition) }
}

fn Draft.check_fees(self) fails Mistake {
  claim if succeeds {
    every fee in @contents.fees { @contents.is_sound_condition(fee.when) }
  }

  for fee in @contents.fees {
    place = "fee {json.quote(fee.name)}"
    @check_operand(place, fee.amount)
    @check_condition(place, fee.when)
  }
}

fn Draft.check_tables(self) fails Mistake {
  claim if succeeds {
    every _, factors in @contents.tables {
      has_no_empty_list(factors) and @contents.is_sound_table(factors)
    }
  }

  for name, factors in @contents.tables { @check_table("table {json.quote(name)}", factors) }
}

// Whether a list of steps is worked once, or once for each coverage.
type Scope = once | per_coverage

fn Draft.check_steps(self, section: Str, steps: [Step], scope: Scope) fails Mistake {
  claim if succeeds and scope is :once { starts_once(steps, none) }
  claim if succeeds and scope is :per_coverage { @contents.starts_each_coverage(steps) }
  claim if succeeds { @contents.are_sound_steps(steps) }

  for at, step in steps {
    invariant @contents.are_sound_steps(steps[..at])

    place = "{section}, step {json.quote(step.name)}"
    if step.instruction is :apply(_, operand) { @check_operand(place, operand) }
    @check_condition(place, step.when)

    // Otherwise a misspelled coverage would go without its step, and nothing would say so.
    names = step.coverages else continue
    if scope is :once {
      fail Mistake { message: "{place}: these steps aren't by coverage" }
    }

    if names.is_empty() {
      fail Mistake { message: "{place}: its list of coverages is empty" }
    }

    if names.first_where(name => not @contents.coverages.has(name)) is some(unknown) {
      fail Mistake { message: "{place}: there's no coverage {json.quote(unknown)}" }
    }

    check_own_coverages(place, step.when, names)
  }

  if scope is :once { return check_start(section, steps) }
  for coverage in @contents.coverages {
    check_start("{section} for {json.quote(coverage)}", steps.filter(step => step.is_for(coverage)))
  }
}

// A second start would throw away all that came before it.
fn check_start(place: Str, steps: [Step]) fails Mistake {
  claim succeeds == has_one_start(steps)

  if not (steps.first() is some(first) and is_start(first) and first.when.is_empty()) {
    fail Mistake { message: "{place}: the first step has to be a start that always applies" }
  }

  if steps[1..].first_where(is_start) is some(step) {
    fail Mistake { message: "{place}: step {json.quote(step.name)} is a second start" }
  }
}

fn is_start(step: Step) -> Bool { step.instruction is :apply(:start, _) }

// A step's condition is only read for the step's own coverages, so it could never hold for another.
fn check_own_coverages(place: Str, condition: Condition, names: [Text]) fails Mistake {
  claim if fails {
    condition.get(:coverage) is some(pattern) and not can_match(pattern, :coverage, names)
  }

  named = condition.get(:coverage)?.listed() else return
  if named.first_where(value => not (value is :text(name) and names.has(name))) is some(other) {
    fail Mistake {
      message: "{place}: its condition names the coverage {other}, "
        + "which its list of coverages leaves out",
    }
  }
}

fn Draft.check_operand(self, place: Str, operand: Operand) fails Mistake {
  if operand is :found(:in_table(name)) and not @contents.tables.has(name) {
    fail Mistake { message: "{place}: there's no table {json.quote(name)}" }
  }
}

fn Draft.check_condition(self, place: Str, condition: Condition) fails Mistake {
  claim if succeeds { @contents.is_sound_condition(condition) }

  for fact, pattern in condition {
    @contents.check_condition_pattern(place, fact, pattern)
    @check_condition_is_allowed(place, fact, pattern)
  }
}

// The patterns in `allowed` are checked by this too.
fn Contents.check_condition_pattern(self, place: Str, fact: Fact, pattern: Pattern) fails Mistake {
  claim if succeeds { @is_sound_pattern(pattern, fact) }

  if empty_list_flaw(pattern, fact) is some(flaw) { fail Mistake { message: "{place}: {flaw}" } }
  @check_can_match(place, fact, [pattern])
  check_range_has_end(place, fact, pattern)
}

// A threshold that's left blank would be met by every number.
fn check_range_has_end(place: Str, fact: Fact, pattern: Pattern) fails Mistake {
  claim succeeds == is_bounded(pattern)

  if pattern is :within(Range { from: none, to: none, below: none }) {
    fail Mistake { message: "{place}: the range for {fact} has no ends" }
  }
}

fn Draft.check_condition_is_allowed(self, place: Str, fact: Fact, pattern: Pattern) fails Mistake {
  claim succeeds == @contents.allows(pattern, fact)

  if not @allowed.restricts(fact) { return }
  for value in pattern.listed() { @check_value_is_allowed(place, fact, value) }
}

// A table's gaps and overlaps aren't looked for. Each stops only the quotes that meet it.
fn Draft.check_table(self, place: Str, factors: Table) fails Mistake {
  claim if succeeds {
    has_no_empty_list(factors) and @contents.is_sound_table(factors)
  }

  check_table_has_no_empty_list(place, factors)
  if factors.interpolate is not none { @contents.check_interpolating_table(place, factors) }
  for key in 0..factors.keys.size { @check_table_key_is_allowed(place, factors, key) }
}

fn check_table_has_no_empty_list(place: Str, factors: Table) fails Mistake {
  claim succeeds == has_no_empty_list(factors)

  for at, row in factors.rows {
    for i, pattern in row.patterns {
      if empty_list_flaw(pattern, factors.keys[i]) is some(flaw) {
        fail Mistake { message: "{place}, row {at + 1}: {flaw}" }
      }
    }
  }
}

// A line would be drawn past a row that nothing matches, as if it weren't there.
fn Contents.check_interpolating_table(self, place: Str, factors: Table) fails Mistake {
  claim if succeeds { @can_match_rows(factors) }

  for i, fact in factors.keys {
    @check_can_match(place, fact, factors.rows.map(row => row.patterns[i]))
  }
}

// `key` is a position among the table's keys.
fn Draft.check_table_key_is_allowed(self, place: Str, factors: Table, key: Size) fails Mistake {
  require key < factors.keys.size
  claim succeeds == @contents.allows_key(factors, key)

  fact = factors.keys[key]
  if not @allowed.restricts(fact) { return }
  is_interpolated = factors.interpolate is not none and key == factors.keys.size - 1
  for row in factors.rows {
    for value in row.patterns[key].listed() {
      if is_interpolated and value is :number(_) { continue }
      @check_value_is_allowed(place, fact, value)
    }
  }
}

// The rest of these checks serve both conditions and tables.

fn empty_list_flaw(pattern: Pattern, fact: Fact) -> Text? {
  claim (result is not none) == is_empty_list(pattern)

  if pattern is :one_of(values) and values.is_empty() {
    "the list of values for {fact} is empty"
  } else {
    none
  }
}

// `patterns` are all that one condition, or one table that interpolates, has for the fact.
fn Contents.check_can_match(self, place: Str, fact: Fact, patterns: [Pattern]) fails Mistake {
  claim if succeeds {
    every pattern in patterns { can_match(pattern, fact, @coverages) }
  }

  claim if fails {
    quoted_among_numbers(patterns) is not none
      or any pattern in patterns { not can_match(pattern, fact, @coverages) }
  }

  for pattern in patterns {
    if pattern.flaw(fact, @coverages) is some(flaw) { fail Mistake { message: "{place}: {flaw}" } }
  }

  if quoted_among_numbers(patterns) is some(quoted) {
    fail Mistake { message: "{place}: {fact} has numbers, but {quoted} is in quotes" }
  }
}

fn Draft.check_value_is_allowed(self, place: Str, fact: Fact, value: Value) fails Mistake {
  claim succeeds == @contents.may_name(value, fact)

  if not (@contents.is_spare_value(value, fact) or @allowed.admits(fact, value)) {
    fail Mistake { message: "{place}: the manual doesn't allow {fact} = {value}" }
  }
}

fn Contents.is_spare_value(self, value: Value, fact: Fact) -> Bool {
  fact is :driver(name) and @assignment.spare_car.get(name) is some(own) and are_equal(value, own)
}
