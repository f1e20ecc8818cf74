// Factor tables, and finding an entry in one.
import json { Json }
import ./facts { Fact, Reading }
import ./number { Number }
import ./patterns { Pattern, fits }
import ./problems { Problem }

// A manual writes a row as one list: a pattern for each of the table's keys, and then the number.
pub data Row { patterns: List<Pattern>, value: Number }

pub Row is StandIn {
  rejection = "must end with a number"

  fn stand_in(self) -> List<Pattern> { @patterns + [Pattern.exactly(:number(@value))] }

  fn from_stand_in(take cells: List<Pattern>) -> Row? {
    var patterns = cells
    some(:exactly(:number(value))) = patterns.pop() else return none
    Row { patterns, value }
  }
}

pub data Table { keys: List<Fact>, rows: List<Row> }
  where rows.all(row => row.patterns.size == keys.size),
    "each row needs a cell for each key, and then its number"

pub Table is Json

// Where a table's number came from. Rows are counted from 0.
pub type Origin = row(Size)

pub data Entry { value: Number, origin: Origin }

// The row has a pattern for each reading, and each of them fits.
pub spec fn row_fits(row: Row, keys: [Reading]) -> Bool {
  keys.size <= row.patterns.size
    and every i in 0..keys.size { fits(keys[i].value, row.patterns[i]) }
}

// `keys` has a reading for each of the table's keys, and `name` is for a problem to cite.
pub fn Table.look_up(self, name: Str, keys: [Reading]) -> Entry fails Problem {
  require keys.size == @keys.size

  // An entry is the number in the only row that fits.
  claim if succeeds {
    result.origin is :row(at)
      and at < @rows.size
      and result.value == @rows[at].value
      and every i, row in @rows { row_fits(row, keys) == (i == at) }
  }

  // If just one row fits, it's found.
  claim every at in 0..@rows.size {
    if every i, row in @rows { row_fits(row, keys) == (i == at) } { succeeds }
  }

  // If none does, the problem names the table and the keys.
  claim if every row in @rows { not row_fits(row, keys) } {
    fails :missing_entry(named, sought) and named == name and sought == keys
  }

  at = @only_row(name, keys) else fail :missing_entry(name, keys)
  Entry { value: @rows[at].value, origin: :row(at) }
}

// If two rows fit, the manual contradicts itself, and choosing either would be a guess.
fn Table.only_row(self, name: Str, keys: [Reading]) -> Size? fails Problem {
  require keys.size == @keys.size
  claim if succeeds {
    every i, row in @rows { row_fits(row, keys) == (result == i) }
  }

  claim if succeeds and result is some(at) { at < @rows.size }
  claim if fails {
    any j in 0..@rows.size {
      any i in 0..j { row_fits(@rows[i], keys) and row_fits(@rows[j], keys) }
    }
  }

  var found: Size? = none
  for at, row in @rows {
    invariant every i in 0..at { row_fits(@rows[i], keys) == (found == i) }
    invariant if found is some(first) { first < at }

    if not row.matches(keys) { continue }
    if found is some(first) { fail :two_entries(name, keys, first, at) }
    found = at
  }

  found
}

fn Row.matches(self, keys: [Reading]) -> Bool {
  require keys.size <= @patterns.size
  claim result == row_fits(self, keys)

  for i, key in keys {
    if not @patterns[i].matches(key.value) { return false }
  }

  true
}
