// Helpers that the library's tests share.
import json { Json }
import ./household { Facts, Household }
import ./number { Number }
import ./printing { worksheet_text }
import ./worksheet { Worksheet }

pub fn num(text: Str) -> Number { Number.read(text) else panic("a test's number is mistyped") }

pub fn parsed<T: Json + Owned>(text: Str) -> T {
  json.decode_strict<T>(text) catch e { panic("a test's JSON is mistyped: {e}") }
}

// A household of one driver and one car, with these facts of its own.
pub fn household_with(facts: Str) -> Household {
  plain = parsed<Household>(
    `{"drivers": [{"id": "ann"}], "cars": [{"id": "van", "coverages": {"BI": {}}}]}`
  )
  Household { ..plain, facts: parsed<Facts>(facts) }
}

// Returns the lines of the printed assignment, without their padding.
pub fn assignment_lines(sheet: Worksheet) -> List<Text> {
  text = worksheet_text(sheet)
  (_, some(rest)) = text.cut_text("\nAssignment\n") else panic("there's an assignment")
  rest.cut_text("\n\n").0.lines().map(line => line.words().list().join(" "))
}
