// An insurer's rating manual, which is checked for slips as it's read.
import json { Json }
import ./allowed { Allowed, AllowedIndex }
import ./facts { Fact }
import ./household { Facts, Value, are_distinct, has_no_repeats }
import ./patterns {
  Condition, Pattern, Range, are_equal, can_match, fits, is_bounded, is_empty_list, is_same_value,
  named_values, quoted_among_numbers,
}
import ./rounding { Money }
import ./steps { Operand, Step, Tables, has_one_start, starts_once }
import ./tables { Table }

// Which car the riskiest driver gets: the riskiest, or the least risky.
pub type Direction = highest_to_highest | highest_to_lowest

pub data AssignmentRules {
  // A higher score is a higher risk.
  driver_score: List<Step>,
  car_score: List<Step>,

  // Between equal scores, a higher tie-break is a higher risk.
  driver_tie_break: List<Step>? = none,
  car_tie_break: List<Step>? = none,

  // If true, a car is scored once for each coverage that it has, and the scores are added up. That
  // goes for its tie-break too.
  car_score_per_coverage: Bool = false,
  direction: Direction,

  // The drivers who meet this condition get their principal cars before the rest are paired.
  principals_first: Condition? = none,

  // The cars that meet this condition are stored, and the others are in use.
  stored: Condition? = none,

  // These stand in for a driver's facts on a car that has no driver.
  spare_car: Facts,
}

pub AssignmentRules is Json

// Both are worked for each incident.
pub data RecordRules {
  months: Operand,  // An incident that's this many months ago, or more, is too old.
  points: List<Step>,
}

pub type FeeBasis = policy | car | driver

pub data Fee { name: Text, per: FeeBasis, amount: Operand, when: Condition = Map() }

pub data Contents {
  name: Text,
  coverages: List<Text>,
  allowed: Allowed = Map(),
  tables: Tables = Map(),
  record: RecordRules? = none,
  assignment: AssignmentRules,
  steps: List<Step>,
  minimum_premium: Money = 0,  // for all of the coverages together, before fees
  fees: List<Fee> = [],
}

pub Contents is Json

// Every calculation that a quote can ask for starts once.
pub spec fn Contents.has_starts(self) -> Bool {
  @starts_each_coverage(@steps)
    and (if @record is some(rules) { starts_once(rules.points, none) })
    and starts_once(@assignment.driver_score, none)
    and @starts_car_score(@assignment.car_score)
    and (if @assignment.driver_tie_break is some(steps) { starts_once(steps, none) })
    and if @assignment.car_tie_break is some(steps) { @starts_car_score(steps) }
}

pub spec fn Contents.starts_each_coverage(self, steps: [Step]) -> Bool {
  every coverage in @coverages { starts_once(steps, coverage) }
}

pub spec fn Contents.starts_car_score(self, steps: [Step]) -> Bool {
  if @assignment.car_score_per_coverage {
    @starts_each_coverage(steps)
  } else {
    starts_once(steps, none)
  }
}

// Nothing is passed over in silence for a pattern that no quote can match, and no condition is
// met by every number for a range that was left blank.
pub spec fn Contents.has_sound_patterns(self) -> Bool {
  @is_sound_condition(@allowed)
    and @are_sound_steps(@steps)
    and (if @record is some(rules) { @are_sound_steps(rules.points) })
    and @are_sound_steps(@assignment.driver_score)
    and @are_sound_steps(@assignment.car_score)
    and (if @assignment.driver_tie_break is some(steps) { @are_sound_steps(steps) })
    and (if @assignment.car_tie_break is some(steps) { @are_sound_steps(steps) })
    and (if @assignment.principals_first is some(condition) { @is_sound_condition(condition) })
    and (if @assignment.stored is some(condition) { @is_sound_condition(condition) })
    and (every fee in @fees { @is_sound_condition(fee.when) })
    and every _, factors in @tables { @is_sound_table(factors) }
}

// In a table that doesn't interpolate, a row that nothing matches is harmless, since a quote that
// needs it stops.
pub spec fn Contents.is_sound_table(self, factors: Table) -> Bool {
  (factors.interpolate is none or @can_match_rows(factors)) and @allows_rows(factors)
}

// Even a table that doesn't interpolate has no empty list for a pattern.
pub spec fn has_no_empty_list(factors: Table) -> Bool {
  every row in factors.rows {
    every pattern in row.patterns { not is_empty_list(pattern) }
  }
}

// Each step's condition is sound, and any list of coverages has one that's offered, and all
// that the condition names.
pub spec fn Contents.are_sound_steps(self, steps: [Step]) -> Bool {
  every step in steps {
    @is_sound_condition(step.when)
      and if step.coverages is some(names) {
        (any name in names { @coverages.has(name) })
          and if step.when.get(:coverage) is some(pattern) { can_match(pattern, :coverage, names) }
      }
  }
}

pub spec fn Contents.is_sound_condition(self, condition: Condition) -> Bool {
  every fact, pattern in condition { @is_sound_pattern(pattern, fact) and @allows(pattern, fact) }
}

// Unlike a table's row, a condition can't have a range that every number meets.
pub spec fn Contents.is_sound_pattern(self, pattern: Pattern, fact: Fact) -> Bool {
  not is_empty_list(pattern) and can_match(pattern, fact, @coverages) and is_bounded(pattern)
}

pub spec fn Contents.can_match_rows(self, factors: Table) -> Bool {
  every row in factors.rows {
    every i, fact in factors.keys {
      row.patterns.get(i) is some(pattern) and can_match(pattern, fact, @coverages)
    }
  }
}

pub spec fn Contents.allows_rows(self, factors: Table) -> Bool {
  every key in 0..factors.keys.size { @allows_key(factors, key) }
}

// Any number may be interpolated on, since a line can run to a point that no household may give.
pub spec fn Contents.allows_key(self, factors: Table, key: Int) -> Bool {
  fact = factors.keys.get(key) else return false
  is_interpolated = factors.interpolate is not none and key == factors.keys.size - 1
  every row in factors.rows {
    row.patterns.get(key) is some(pattern) and every value in named_values(pattern) {
      @may_name(value, fact) or (is_interpolated and value is :number(_))
    }
  }
}

pub spec fn Contents.allows(self, pattern: Pattern, fact: Fact) -> Bool {
  every value in named_values(pattern) { @may_name(value, fact) }
}

// The value is allowed for the fact, or is the spare car's own.
pub spec fn Contents.may_name(self, value: Value, fact: Fact) -> Bool {
  pattern = @allowed.get(fact) else return true
  fits(value, pattern)
    or (fact is :driver(name)
      and @assignment.spare_car.get(name) is some(own)
      and is_same_value(value, own))
}

// Only `new` makes one, so its contents have been checked.
pub type Manual { pub readonly contents: Contents, internal readonly allowed: AllowedIndex }
  claim identical(@allowed.patterns, @contents.allowed)
  claim has_no_repeats(@contents.coverages) and @contents.has_starts()
  claim @contents.has_sound_patterns()
  claim every _, factors in @contents.tables { has_no_empty_list(factors) }
  claim @contents.minimum_premium >= 0

pub Manual is Equal

pub data Mistake { message: Text }

pub Mistake is Shown {
  fn text(self) -> Text { @message }
}

pub fn Manual.new(take contents: Contents) -> Manual fails Mistake {
  claim if succeeds { identical(result.contents, old contents) }

  // Only the first slip is named, so this order is part of what a user sees.
  if not are_distinct(contents.coverages) {
    fail Mistake { message: "coverages: one is listed twice" }
  }

  if contents.minimum_premium < 0 {
    fail Mistake { message: "minimum_premium: {contents.minimum_premium} is below zero" }
  }

  contents.check_allowed()
  draft = Draft { allowed: AllowedIndex.new(contents.allowed), contents }
  draft.check_record()
  draft.check_steps("steps", draft.contents.steps, :per_coverage)
  draft.check_assignment()
  draft.check_fees()
  draft.check_tables()
  Manual { contents: take draft.contents, allowed: take draft.allowed }
}

pub fn Manual.from_json(source: [u8]) -> Manual fails json.Error | Mistake {
  Manual.new(json.decode_strict<Contents>(source))
}

// A manual that's still being checked. The checks ask the index about values, and never the list.
type Draft { contents: Contents, allowed: AllowedIndex }
  claim identical(@allowed.patterns, @contents.allowed)

fn Contents.check_allowed(self) fails Mistake {
  claim if succeeds { @is_sound_condition(@allowed) }

  for fact, pattern in @allowed {
    if fact.is_supplied() {
      fail Mistake { message: "allowed: {fact} is supplied by the library, and not by a household" }
    }

    @check_condition_pattern("allowed", fact, pattern)
  }
}

fn Draft.check_record(self) fails Mistake {
  record = @contents.record else return
  @check_operand("record.months", record.months)
  @check_steps("record.points", record.points, :once)
}

fn Draft.check_assignment(self) fails Mistake {
  rules = @contents.assignment
  car_scope: Scope = if rules.car_score_per_coverage { :per_coverage } else { :once }
  @check_steps("driver_score", rules.driver_score, :once)
  @check_steps("car_score", rules.car_score, car_scope)
  if rules.driver_tie_break is some(steps) { @check_steps("driver_tie_break", steps, :once) }
  if rules.car_tie_break is some(steps) { @check_steps("car_tie_break", steps, car_scope) }
  if rules.principals_first is some(condition) { @check_condition("principals_first", condition) }
  if rules.stored is some(condition) { @check_condition("stored", condition) }
}

fn Draft.check_fees(self) fails Mistake {
  claim if succeeds {
    every fee in @contents.fees { @contents.is_sound_condition(fee.when) }
  }

  for fee in @contents.fees {
    place = "fee {json.quote(fee.name)}"
    @check_operand(place, fee.amount)
    @check_condition(place, fee.when)
  }
}

fn Draft.check_tables(self) fails Mistake {
  claim if succeeds {
    every _, factors in @contents.tables {
      has_no_empty_list(factors) and @contents.is_sound_table(factors)
    }
  }

  for name, factors in @contents.tables { @check_table("table {json.quote(name)}", factors) }
}

// Whether a list of steps is worked once, or once for each coverage.
type Scope = once | per_coverage

fn Draft.check_steps(self, section: Str, steps: [Step], scope: Scope) fails Mistake {
  claim if succeeds and scope is :once { starts_once(steps, none) }
  claim if succeeds and scope is :per_coverage { @contents.starts_each_coverage(steps) }
  claim if succeeds { @contents.are_sound_steps(steps) }

  for at, step in steps {
    invariant @contents.are_sound_steps(steps[..at])

    place = "{section}, step {json.quote(step.name)}"
    if step.instruction is :apply(_, operand) { @check_operand(place, operand) }
    @check_condition(place, step.when)

    // Otherwise a misspelled coverage would go without its step, and nothing would say so.
    names = step.coverages else continue
    if scope is :once {
      fail Mistake { message: "{place}: these steps aren't by coverage" }
    }

    if names.is_empty() {
      fail Mistake { message: "{place}: its list of coverages is empty" }
    }

    if names.first_where(name => not @contents.coverages.has(name)) is some(unknown) {
      fail Mistake { message: "{place}: there's no coverage {json.quote(unknown)}" }
    }

    check_own_coverages(place, step.when, names)
  }

  if scope is :once { return check_start(section, steps) }
  for coverage in @contents.coverages {
    check_start("{section} for {json.quote(coverage)}", steps.filter(step => step.is_for(coverage)))
  }
}

// A second start would throw away all that came before it.
fn check_start(place: Str, steps: [Step]) fails Mistake {
  claim succeeds == has_one_start(steps)

  if not (steps.first() is some(first) and is_start(first) and first.when.is_empty()) {
    fail Mistake { message: "{place}: the first step has to be a start that always applies" }
  }

  if steps[1..].first_where(is_start) is some(step) {
    fail Mistake { message: "{place}: step {json.quote(step.name)} is a second start" }
  }
}

fn is_start(step: Step) -> Bool { step.instruction is :apply(:start, _) }

// A step's condition is only read for the step's own coverages, so it could never hold for another.
fn check_own_coverages(place: Str, condition: Condition, names: [Text]) fails Mistake {
  claim if fails {
    condition.get(:coverage) is some(pattern) and not can_match(pattern, :coverage, names)
  }

  named = condition.get(:coverage)?.listed() else return
  if named.first_where(value => not (value is :text(name) and names.has(name))) is some(other) {
    fail Mistake {
      message: "{place}: its condition names the coverage {other}, "
        + "which its list of coverages leaves out",
    }
  }
}

fn Draft.check_operand(self, place: Str, operand: Operand) fails Mistake {
  if operand is :found(:in_table(name)) and not @contents.tables.has(name) {
    fail Mistake { message: "{place}: there's no table {json.quote(name)}" }
  }
}

fn Draft.check_condition(self, place: Str, condition: Condition) fails Mistake {
  claim if succeeds { @contents.is_sound_condition(condition) }

  for fact, pattern in condition {
    @contents.check_condition_pattern(place, fact, pattern)
    @check_condition_is_allowed(place, fact, pattern)
  }
}

// The patterns in `allowed` are checked by this too.
fn Contents.check_condition_pattern(self, place: Str, fact: Fact, pattern: Pattern) fails Mistake {
  claim if succeeds { @is_sound_pattern(pattern, fact) }

  if empty_list_flaw(pattern, fact) is some(flaw) { fail Mistake { message: "{place}: {flaw}" } }
  @check_can_match(place, fact, [pattern])
  check_range_has_end(place, fact, pattern)
}

// A threshold that's left blank would be met by every number.
fn check_range_has_end(place: Str, fact: Fact, pattern: Pattern) fails Mistake {
  claim succeeds == is_bounded(pattern)

  if pattern is :within(Range { from: none, to: none, below: none }) {
    fail Mistake { message: "{place}: the range for {fact} has no ends" }
  }
}

fn Draft.check_condition_is_allowed(self, place: Str, fact: Fact, pattern: Pattern) fails Mistake {
  claim succeeds == @contents.allows(pattern, fact)

  if not @allowed.restricts(fact) { return }
  for value in pattern.listed() { @check_value_is_allowed(place, fact, value) }
}

// A table's gaps and overlaps aren't looked for. Each stops only the quotes that meet it.
fn Draft.check_table(self, place: Str, factors: Table) fails Mistake {
  claim if succeeds {
    has_no_empty_list(factors) and @contents.is_sound_table(factors)
  }

  check_table_has_no_empty_list(place, factors)
  if factors.interpolate is not none { @contents.check_interpolating_table(place, factors) }
  for key in 0..factors.keys.size { @check_table_key_is_allowed(place, factors, key) }
}

fn check_table_has_no_empty_list(place: Str, factors: Table) fails Mistake {
  claim succeeds == has_no_empty_list(factors)

  for at, row in factors.rows {
    for i, pattern in row.patterns {
      if empty_list_flaw(pattern, factors.keys[i]) is some(flaw) {
        fail Mistake { message: "{place}, row {at + 1}: {flaw}" }
      }
    }
  }
}

// A line would be drawn past a row that nothing matches, as if it weren't there.
fn Contents.check_interpolating_table(self, place: Str, factors: Table) fails Mistake {
  claim if succeeds { @can_match_rows(factors) }

  for i, fact in factors.keys {
    @check_can_match(place, fact, factors.rows.map(row => row.patterns[i]))
  }
}

// `key` is a position among the table's keys.
fn Draft.check_table_key_is_allowed(self, place: Str, factors: Table, key: Size) fails Mistake {
  require key < factors.keys.size
  claim succeeds == @contents.allows_key(factors, key)

  fact = factors.keys[key]
  if not @allowed.restricts(fact) { return }
  is_interpolated = factors.interpolate is not none and key == factors.keys.size - 1
  for row in factors.rows {
    for value in row.patterns[key].listed() {
      if is_interpolated and value is :number(_) { continue }
      @check_value_is_allowed(place, fact, value)
    }
  }
}

// The rest of these checks serve both conditions and tables.

fn empty_list_flaw(pattern: Pattern, fact: Fact) -> Text? {
  claim (result is not none) == is_empty_list(pattern)

  if pattern is :one_of(values) and values.is_empty() {
    "the list of values for {fact} is empty"
  } else {
    none
  }
}

// `patterns` are all that one condition, or one table that interpolates, has for the fact.
fn Contents.check_can_match(self, place: Str, fact: Fact, patterns: [Pattern]) fails Mistake {
  claim if succeeds {
    every pattern in patterns { can_match(pattern, fact, @coverages) }
  }

  claim if fails {
    quoted_among_numbers(patterns) is not none
      or any pattern in patterns { not can_match(pattern, fact, @coverages) }
  }

  for pattern in patterns {
    if pattern.flaw(fact, @coverages) is some(flaw) { fail Mistake { message: "{place}: {flaw}" } }
  }

  if quoted_among_numbers(patterns) is some(quoted) {
    fail Mistake { message: "{place}: {fact} has numbers, but {quoted} is in quotes" }
  }
}

fn Draft.check_value_is_allowed(self, place: Str, fact: Fact, value: Value) fails Mistake {
  claim succeeds == @contents.may_name(value, fact)

  if not (@contents.is_spare_value(value, fact) or @allowed.admits(fact, value)) {
    fail Mistake { message: "{place}: the manual doesn't allow {fact} = {value}" }
  }
}

fn Contents.is_spare_value(self, value: Value, fact: Fact) -> Bool {
  fact is :driver(name) and @assignment.spare_car.get(name) is some(own) and are_equal(value, own)
}
