// An insurer's rating manual, and what's known of one that has been read. The checks that make it
// so are in manual_checks.stet.
import json { Json }
import ./allowed { Allowed, AllowedIndex }
import ./facts { Fact }
import ./household { Facts, Value, are_distinct, has_no_repeats }
import ./patterns {
  Condition, Pattern, Range, are_equal, can_match, fits, is_bounded, is_empty_list, is_same_value,
  named_values, quoted_among_numbers,
}
import ./rounding { Money }
import ./steps { Operand, Step, Tables, has_one_start, starts_once }
import ./tables { Table }

part manual_checks

// Which car the riskiest driver gets: the riskiest, or the least risky.
pub type Direction = highest_to_highest | highest_to_lowest

pub data AssignmentRules {
  // A higher score is a higher risk.
  driver_score: List<Step>,
  car_score: List<Step>,

  // Between equal scores, a higher tie-break is a higher risk.
  driver_tie_break: List<Step>? = none,
  car_tie_break: List<Step>? = none,

  // If true, a car is scored once for each coverage that it has, and the scores are added up. That
  // goes for its tie-break too.
  car_score_per_coverage: Bool = false,
  direction: Direction,

  // The drivers who meet this condition get their principal cars before the rest are paired.
  principals_first: Condition? = none,

  // The cars that meet this condition are stored, and the others are in use.
  stored: Condition? = none,

  // These stand in for a driver's facts on a car that has no driver.
  spare_car: Facts,
}

pub AssignmentRules is Json

// Both are worked for each incident.
pub data RecordRules {
  months: Operand,  // An incident that's this many months ago, or more, is too old.
  points: List<Step>,
}

pub type FeeBasis = policy | car | driver

pub data Fee { name: Text, per: FeeBasis, amount: Operand, when: Condition = Map() }

pub data Contents {
  name: Text,
  coverages: List<Text>,
  allowed: Allowed = Map(),
  tables: Tables = Map(),
  record: RecordRules? = none,
  assignment: AssignmentRules,
  steps: List<Step>,
  minimum_premium: Money = 0,  // for all of the coverages together, before fees
  fees: List<Fee> = [],
}

pub Contents is Json

// Every calculation that a quote can ask for starts once.
pub spec fn Contents.has_starts(self) -> Bool {
  @starts_each_coverage(@steps)
    and (if @record is some(rules) { starts_once(rules.points, none) })
    and starts_once(@assignment.driver_score, none)
    and @starts_car_score(@assignment.car_score)
    and (if @assignment.driver_tie_break is some(steps) { starts_once(steps, none) })
    and if @assignment.car_tie_break is some(steps) { @starts_car_score(steps) }
}

pub spec fn Contents.starts_each_coverage(self, steps: [Step]) -> Bool {
  every coverage in @coverages { starts_once(steps, coverage) }
}

pub spec fn Contents.starts_car_score(self, steps: [Step]) -> Bool {
  if @assignment.car_score_per_coverage {
    @starts_each_coverage(steps)
  } else {
    starts_once(steps, none)
  }
}

// No pattern has a slip that would change a price in silence, whether by matching nothing or by
// matching every number.
pub spec fn Contents.has_sound_patterns(self) -> Bool {
  @is_sound_condition(@allowed)
    and @are_sound_steps(@steps)
    and (if @record is some(rules) { @are_sound_steps(rules.points) })
    and @are_sound_steps(@assignment.driver_score)
    and @are_sound_steps(@assignment.car_score)
    and (if @assignment.driver_tie_break is some(steps) { @are_sound_steps(steps) })
    and (if @assignment.car_tie_break is some(steps) { @are_sound_steps(steps) })
    and (if @assignment.principals_first is some(condition) { @is_sound_condition(condition) })
    and (if @assignment.stored is some(condition) { @is_sound_condition(condition) })
    and (every fee in @fees { @is_sound_condition(fee.when) })
    and every _, factors in @tables { @is_sound_table(factors) }
}

// In a table that doesn't interpolate, a row that nothing matches is harmless, since a quote that
// needs it stops.
pub spec fn Contents.is_sound_table(self, factors: Table) -> Bool {
  (factors.interpolate is none or @can_match_rows(factors)) and @allows_rows(factors)
}

// Even a table that doesn't interpolate has no empty list for a pattern.
pub spec fn has_no_empty_list(factors: Table) -> Bool {
  every row in factors.rows {
    every pattern in row.patterns { not is_empty_list(pattern) }
  }
}

// Each step's condition is sound, and any list of coverages has one that's offered, and all
// that the condition names.
pub spec fn Contents.are_sound_steps(self, steps: [Step]) -> Bool {
  every step in steps {
    @is_sound_condition(step.when)
      and if step.coverages is some(names) {
        (any name in names { @coverages.has(name) })
          and if step.when.get(:coverage) is some(pattern) { can_match(pattern, :coverage, names) }
      }
  }
}

pub spec fn Contents.is_sound_condition(self, condition: Condition) -> Bool {
  every fact, pattern in condition { @is_sound_pattern(pattern, fact) and @allows(pattern, fact) }
}

// Unlike a table's row, a condition can't have a range that every number meets.
pub spec fn Contents.is_sound_pattern(self, pattern: Pattern, fact: Fact) -> Bool {
  not is_empty_list(pattern) and can_match(pattern, fact, @coverages) and is_bounded(pattern)
}

pub spec fn Contents.can_match_rows(self, factors: Table) -> Bool {
  every row in factors.rows {
    every i, fact in factors.keys {
      row.patterns.get(i) is some(pattern) and can_match(pattern, fact, @coverages)
    }
  }
}

pub spec fn Contents.allows_rows(self, factors: Table) -> Bool {
  every key in 0..factors.keys.size { @allows_key(factors, key) }
}

// Any number may be interpolated on, since a line can run to a point that no household may give.
pub spec fn Contents.allows_key(self, factors: Table, key: Int) -> Bool {
  fact = factors.keys.get(key) else return false
  is_interpolated = factors.interpolate is not none and key == factors.keys.size - 1
  every row in factors.rows {
    row.patterns.get(key) is some(pattern) and every value in named_values(pattern) {
      @may_name(value, fact) or (is_interpolated and value is :number(_))
    }
  }
}

pub spec fn Contents.allows(self, pattern: Pattern, fact: Fact) -> Bool {
  every value in named_values(pattern) { @may_name(value, fact) }
}

// The value is allowed for the fact, or is the spare car's own.
pub spec fn Contents.may_name(self, value: Value, fact: Fact) -> Bool {
  pattern = @allowed.get(fact) else return true
  fits(value, pattern)
    or (fact is :driver(name)
      and @assignment.spare_car.get(name) is some(own)
      and is_same_value(value, own))
}

// Only `new` makes one, so its contents have been checked.
pub type Manual { pub readonly contents: Contents, internal readonly allowed: AllowedIndex }
  claim identical(@allowed.patterns, @contents.allowed)
  claim has_no_repeats(@contents.coverages) and @contents.has_starts()
  claim @contents.has_sound_patterns()
  claim every _, factors in @contents.tables { has_no_empty_list(factors) }
  claim @contents.minimum_premium >= 0

pub Manual is Equal

pub data Mistake { message: Text }

pub Mistake is Shown {
  fn text(self) -> Text { @message }
}

pub fn Manual.new(take contents: Contents) -> Manual fails Mistake {
  claim if succeeds { identical(result.contents, old contents) }

  // Only the first slip is named, so this order is part of what a user sees.
  if not are_distinct(contents.coverages) {
    fail Mistake { message: "coverages: one is listed twice" }
  }

  if contents.minimum_premium < 0 {
    fail Mistake { message: "minimum_premium: {contents.minimum_premium} is below zero" }
  }

  contents.check_allowed()
  draft = Draft { allowed: AllowedIndex.new(contents.allowed), contents }
  draft.check_record()
  draft.check_steps("steps", draft.contents.steps, :per_coverage)
  draft.check_assignment()
  draft.check_fees()
  draft.check_tables()
  Manual { contents: take draft.contents, allowed: take draft.allowed }
}

pub fn Manual.from_json(source: [u8]) -> Manual fails json.Error | Mistake {
  Manual.new(json.decode_strict<Contents>(source))
}
