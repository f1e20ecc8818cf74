// A manual's ordered steps, and working through them.
import format
import json { Json }
import ./calculation { Action, Calculation, Figure, Line, Operator }
import ./facts { Fact, Reading, Subject }
import ./household { Value }
import ./number { Number }
import ./patterns { Condition, first_unmet, holds, rules_out }
import ./problems { Problem, Refusal }
import ./rounding { Rounding }
import ./tables { Table }

pub type Tables = Map<Text, Table>

// A manual writes 1.25, {"table": "ages"} or {"fact": "car.value"}.
pub type Operand = stated(Number) | found(Reference)
pub Operand is Json { tag = :untagged }

pub type Reference = in_table(Text) | fact(Fact)
pub Reference is Json { in_table as "table" }

pub type Instruction = apply(Operator, Operand) | round(Rounding)

// A step is for every coverage, unless it lists some.
pub data Step {
  name: Text,
  instruction: Instruction,
  coverages: List<Text>? = none,
  when: Condition = Map(),
}

// A manual writes the instruction as one member, as in {"name": "Age", "times": 1.2}.
pub data WrittenStep {
  name: Text,
  operations: format.Flat<Map<Operator, Operand>>,
  round: Rounding? = none,
  coverages: List<Text>? = none,
  when: Condition = Map(),
}

pub WrittenStep is Json

pub Step is StandIn {
  rejection = "needs exactly one of start, times, add, subtract, discount, minimum and round"

  fn stand_in(self) -> WrittenStep {
    var operations = Map<Operator, Operand>(), round: Rounding? = none
    match @instruction {
      :apply(operator, operand) => operations[operator] = operand
      :round(rounding) => round = rounding
    }

    WrittenStep {
      name: @name,
      operations: format.Flat(operations),
      round,
      coverages: @coverages,
      when: @when,
    }
  }

  fn from_stand_in(take written: WrittenStep) -> Step? {
    instruction: Instruction = match (written.operations.value.entry_list(), written.round) {
      ([only], none) => :apply(only.key, only.value)
      ([], some(rounding)) => :round(rounding)
      else => return none
    }

    Step { name: written.name, instruction, coverages: written.coverages, when: written.when }
  }
}

pub spec fn Step.covers(self, coverage: Str?) -> Bool {
  if @coverages is some(names) {
    any name in names { coverage == name }
  } else {
    true
  }
}

// Of the steps for this coverage, the first is a start that always applies, and no other is a
// start.
pub spec fn starts_once(steps: [Step], coverage: Str?) -> Bool {
  has_one_start(steps.filter(step => step.covers(coverage)))
}

pub spec fn has_one_start(steps: [Step]) -> Bool {
  steps.size > 0
    and steps[0].when.size == 0
    and every i, step in steps { (step.instruction is :apply(:start, _)) == (i == 0) }
}

// The figure is the number that the manual states, the subject's fact, or the entry for the
// subject's facts in the table that the manual names. Its source says which.
pub spec fn is_figure_for(
  figure: Figure,
  operand: Operand,
  tables: Tables,
  subject: Subject,
) -> Bool {
  match operand {
    :stated(value) => figure.value == value and figure.source is :stated
    :found(:fact(fact)) =>
      subject.given(fact) == Value.number(figure.value) and figure.source == :fact(fact)
    :found(:in_table(name)) => figure.source is :entry(cited, keys, origin)
      and cited == name
      and tables.get(name) is some(factors)
      and are_keys_for(keys, factors, subject)
      and factors.has_entry(keys, figure.value, origin)
  }
}

pub spec fn are_keys_for(keys: [Reading], factors: Table, subject: Subject) -> Bool {
  keys.size == factors.keys.size and every i, key in keys {
    key.fact == factors.keys[i] and subject.given(key.fact) == key.value
  }
}

// The action is the step's instruction if its condition holds, and otherwise says why it doesn't.
pub spec fn is_action_for(action: Action, step: Step, tables: Tables, subject: Subject) -> Bool {
  if not holds(step.when, subject) {
    return action is :skip(unmet) and rules_out(unmet, step.when, subject)
  }

  match step.instruction {
    :apply(operator, operand) => action is :apply(applied, figure)
      and applied == operator
      and is_figure_for(figure, operand, tables, subject)
    :round(rounding) => action == :round(rounding)
  }
}

// There's a line for each step that covers the subject, in order, and it does what that step says.
pub spec fn is_worked(lines: [Line], steps: [Step], tables: Tables, subject: Subject) -> Bool {
  own = steps.filter(step => step.covers(subject.coverage))
  lines.size == own.size and every i, line in lines {
    line.name == own[i].name and is_action_for(line.action, own[i], tables, subject)
  }
}

// Each lookup so far has found its entry, and each fact that was asked for was given.
pub spec fn found_all() -> Bool { Table.look_up never failed _ and Subject.read never failed _ }

// If a lookup has failed or a fact wasn't given, then this is the problem that it failed with.
pub spec fn is_cause(problem: Problem, tables: Tables) -> Bool {
  (every Table.look_up failed met { identical(met, problem) })
    and (every Subject.read failed met { identical(met, problem) })
    and is_true_of(problem, tables)
}

// If the problem blames a table, it names one of these and its keys, and what it says is so.
pub spec fn is_true_of(problem: Problem, tables: Tables) -> Bool {
  match problem {
    :missing_entry(name, keys) => tables.get(name) is some(factors)
      and keys.map(key => key.fact) == factors.keys
      and factors.lacks_entry(keys)
    :two_entries(name, keys, first, second) => tables.get(name) is some(factors)
      and keys.map(key => key.fact) == factors.keys
      and factors.has_rivals(keys, first, second)
    :repeated_point(name, keys, point, first, second) => tables.get(name) is some(factors)
      and keys.map(key => key.fact) == factors.keys
      and factors.repeats_point(keys, point, first, second)
    else => true
  }
}

internal fn Step.is_for(self, coverage: Str?) -> Bool {
  claim result == @covers(coverage)

  names = @coverages else return true
  coverage is some(name) and names.has(name)
}

// What a calculation is for. A price can't start below zero, since a later minimum would hide the
// slip.
pub table Purpose | may_start_below_zero: Bool {
  price           | false
  score           | true
  points          | true
}

// Works through the steps for the subject's coverage. They have to be from a checked manual.
// `place` says what's being rated, in case there's a problem.
pub fn calculate(
  purpose: Purpose,
  steps: [Step],
  tables: Tables,
  subject: Subject,
  place: Str,
) -> Calculation fails Refusal {
  proved require starts_once(steps, subject.coverage)

  // No step is left out, repeated, moved or changed.
  claim if succeeds { is_worked(result.lines, steps, tables, subject) }
  claim if succeeds and purpose is :price { result.lines[0].amount.numerator() >= 0 }
  claim if fails refusal { is_cause(refusal.problem, tables) } else { found_all() }

  own = steps.filter(step => step.is_for(subject.coverage))
  first = own.first() else panic("a checked manual has steps for each coverage")
  opening = first.action_for(tables, subject) catch problem { fail first.refusal(place, problem) }
  :apply(:start, figure) = opening else panic("a checked manual's first step is a start")
  if figure.value.is_negative() and not purpose.may_start_below_zero {
    fail first.refusal(place, :negative_start(figure.value))
  }

  var calculation = Calculation.start(first.name, figure)
  for at in 1..own.size {
    invariant calculation.lines.size == at

    step = own[at]
    calculation.push(step.name, step.action_for(tables, subject)) catch problem {
      fail step.refusal(place, problem)
    }
  }

  calculation
}

fn Step.refusal(self, place: Str, take problem: Problem) -> Refusal {
  Refusal { place: "{place}, step {json.quote(@name)}", problem }
}

fn Step.action_for(self, tables: Tables, subject: Subject) -> Action fails Problem {
  claim if succeeds { is_action_for(result, self, tables, subject) }
  claim if fails problem { is_cause(problem, tables) } else { found_all() }

  if first_unmet(@when, subject) is some(unmet) { return :skip(unmet) }
  match @instruction {
    :apply(operator, operand) => :apply(operator, operand.figure(tables, subject))
    :round(rounding) => :round(rounding)
  }
}

internal fn Operand.figure(self, tables: Tables, subject: Subject) -> Figure fails Problem {
  claim if succeeds { is_figure_for(result, self, tables, subject) }
  claim if fails problem { is_cause(problem, tables) } else { found_all() }

  match self {
    :stated(value) => Figure { value, source: :stated }
    :found(:fact(fact)) => {
      reading = subject.read(fact)
      :number(value) = reading.value else fail :wrong_kind(reading)
      Figure { value, source: :fact(fact) }
    }
    :found(:in_table(name)) => {
      factors = tables.get(name) else panic("a checked manual has each table that it names")
      keys = factors.keys.map(key => subject.read(key))
      entry = factors.look_up(name, keys)
      Figure { value: entry.value, source: :entry(name, keys, entry.origin) }
    }
  }
}
