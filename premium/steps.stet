// A manual's ordered steps, and working through them.
import format
import json { Json }
import ./calculation { Action, Calculation, Figure, Operator }
import ./facts { Fact, Subject }
import ./number { Number }
import ./patterns { Condition, first_unmet }
import ./problems { Problem, Refusal }
import ./rounding { Rounding }
import ./tables { Table }

pub type Tables = Map<Text, Table>

// A manual writes 1.25, {"table": "ages"} or {"fact": "car.value"}.
pub type Operand = stated(Number) | found(Reference)
pub Operand is Json { tag = :untagged }

pub type Reference = in_table(Text) | fact(Fact)
pub Reference is Json { in_table as "table" }

pub type Instruction = apply(Operator, Operand) | round(Rounding)

// A step is for every coverage, unless it lists some.
pub data Step {
  name: Text,
  instruction: Instruction,
  coverages: List<Text>? = none,
  when: Condition = Map(),
}

// A manual writes the instruction as one member, as in {"name": "Age", "times": 1.2}.
pub data WrittenStep {
  name: Text,
  operations: format.Flat<Map<Operator, Operand>>,
  round: Rounding? = none,
  coverages: List<Text>? = none,
  when: Condition = Map(),
}

pub WrittenStep is Json

pub Step is StandIn {
  rejection = "needs exactly one of start, times, add, subtract, discount, minimum and round"

  fn stand_in(self) -> WrittenStep {
    var operations = Map<Operator, Operand>(), round: Rounding? = none
    match @instruction {
      :apply(operator, operand) => operations[operator] = operand
      :round(rounding) => round = rounding
    }

    WrittenStep {
      name: @name,
      operations: format.Flat(operations),
      round,
      coverages: @coverages,
      when: @when,
    }
  }

  fn from_stand_in(take written: WrittenStep) -> Step? {
    instruction: Instruction = match (written.operations.value.entry_list(), written.round) {
      ([only], none) => :apply(only.key, only.value)
      ([], some(rounding)) => :round(rounding)
      else => return none
    }

    Step { name: written.name, instruction, coverages: written.coverages, when: written.when }
  }
}

internal fn Step.is_for(self, coverage: Str?) -> Bool {
  names = @coverages else return true
  coverage is some(name) and names.has(name)
}

// Works through the steps for the subject's coverage. They have to be from a checked manual.
// `place` says what's being rated, in case there's a problem.
pub fn calculate(steps: [Step], tables: Tables, subject: Subject, place: Str) -> Calculation
    fails Refusal {
  // No step is left out, repeated or moved.
  claim if succeeds {
    result.lines.map(line => line.name)
      == steps.filter(step => step.is_for(subject.coverage)).map(step => step.name)
  }

  own = steps.filter(step => step.is_for(subject.coverage))
  first = own.first() else panic("a checked manual has steps for each coverage")
  opening = first.action_for(tables, subject) catch problem { fail first.refusal(place, problem) }
  :apply(:start, figure) = opening else panic("a checked manual's first step is a start")

  var calculation = Calculation.start(first.name, figure)
  for at in 1..own.size {
    invariant calculation.lines.size == at
    invariant every i in 0..at { calculation.lines[i].name == own[i].name }

    step = own[at]
    calculation.push(step.name, step.action_for(tables, subject)) catch problem {
      fail step.refusal(place, problem)
    }
  }

  calculation
}

fn Step.refusal(self, place: Str, take problem: Problem) -> Refusal {
  Refusal { place: "{place}, step {json.quote(@name)}", problem }
}

fn Step.action_for(self, tables: Tables, subject: Subject) -> Action fails Problem {
  if first_unmet(@when, subject) is some(unmet) { return :skip(unmet) }
  match @instruction {
    :apply(operator, operand) => :apply(operator, operand.figure(tables, subject))
    :round(rounding) => :round(rounding)
  }
}

internal fn Operand.figure(self, tables: Tables, subject: Subject) -> Figure fails Problem {
  match self {
    :stated(value) => Figure { value, source: :stated }
    :found(:fact(fact)) => {
      reading = subject.read(fact)
      :number(value) = reading.value else fail :wrong_kind(reading)
      Figure { value, source: :fact(fact) }
    }
    :found(:in_table(name)) => {
      factors = tables.get(name) else panic("a checked manual has each table that it names")
      keys = factors.keys.map(key => subject.read(key))
      entry = factors.look_up(name, keys)
      Figure { value: entry.value, source: :entry(name, keys, entry.origin) }
    }
  }
}
