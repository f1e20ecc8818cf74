// Factor tables, and finding an entry in one.
import json { Json }
import ./facts { Fact, Reading }
import ./fractions { Fraction, fraction }
import ./number { Number, is_equal, is_less }
import ./patterns { Pattern, fits, lies_between }
import ./problems { Problem }
import ./rounding { Rounding, is_rounded, same_rounding }

// A manual writes a row as one list: a pattern for each of the table's keys, and then the number.
pub data Row { patterns: List<Pattern>, value: Number }

pub Row is StandIn {
  rejection = "must end with a number"

  fn stand_in(self) -> List<Pattern> { @patterns + [Pattern.exactly(:number(@value))] }

  fn from_stand_in(take cells: List<Pattern>) -> Row? {
    var patterns = cells
    some(:exactly(:number(value))) = patterns.pop() else return none
    Row { patterns, value }
  }
}

// With `interpolate`, a last key that no row fits may lie between two rows that each give a single
// number for it, with no other row between them. The result often has no end to its digits, so the
// manual says how to round it.
pub data Table { keys: List<Fact>, rows: List<Row>, interpolate: Rounding? = none }
  where rows.all(row => row.patterns.size == keys.size),
    "each row needs a cell for each key, and then its number",
    interpolate is none or not keys.is_empty(), "needs a key to interpolate on"

pub Table is Json

// A row whose last key is the single number `at`.
pub data Point { row: Size, at: Number, value: Number }

// Where a table's number came from. Rows are counted from 0.
pub type Origin = row(Size) | between(low: Point, high: Point, rounding: Rounding)

pub data Entry { value: Number, origin: Origin }

// The row has a pattern for each reading, and each of them fits.
pub spec fn row_fits(row: Row, keys: [Reading]) -> Bool {
  keys.size <= row.patterns.size
    and every i in 0..keys.size { fits(keys[i].value, row.patterns[i]) }
}

// The row's pattern for the last key, if the row fits all of the other keys.
pub spec fn last_pattern(row: Row, keys: [Reading]) -> Pattern? {
  if keys.size > 0 and row_fits(row, keys[..keys.size - 1]) { row.patterns.last() } else { none }
}

// The single number that such a row gives for the last key.
pub spec fn point_at(row: Row, keys: [Reading]) -> Number? {
  if last_pattern(row, keys) is some(:exactly(:number(at))) { at } else { none }
}

// The point is one of the table's rows.
pub spec fn Table.has_point(self, point: Point, keys: [Reading]) -> Bool {
  @rows.get(point.row) is some(row) and point_at(row, keys) == point.at and row.value == point.value
}

// The row is a point on that side of `sought`, and no point lies between them.
pub spec fn Table.is_nearest(self, row: Row, keys: [Reading], sought: Number, side: Side) -> Bool {
  point_at(row, keys) is some(at) and is_on(side, at, sought) and every other in @rows {
    not (point_at(other, keys) is some(near)
      and is_on(side, near, sought)
      and is_on(side, at, near))
  }
}

// The point is on that side of `sought`, and every other point on that side is further away.
pub spec fn Table.is_only_nearest(
  self,
  point: Point,
  keys: [Reading],
  sought: Number,
  side: Side,
) -> Bool {
  @has_point(point, keys) and is_on(side, point.at, sought) and every i, row in @rows {
    if i != point.row and point_at(row, keys) is some(at) and is_on(side, at, sought) {
      is_on(side, at, point.at)
    }
  }
}

pub spec fn Table.has_point_on(self, side: Side, keys: [Reading], sought: Number) -> Bool {
  any row in @rows { point_at(row, keys) is some(at) and is_on(side, at, sought) }
}

// There's a point on each side of `sought`, and no other row comes between the two.
pub spec fn Table.has_line_over(self, keys: [Reading], sought: Number) -> Bool {
  any first in @rows {
    point_at(first, keys) is some(low) and is_less(low, sought) and any second in @rows {
      point_at(second, keys) is some(high)
        and is_less(sought, high)
        and not @has_row_between(low, high, keys)
    }
  }
}

pub spec fn Table.has_row_between(self, low: Number, high: Number, keys: [Reading]) -> Bool {
  any row in @rows {
    last_pattern(row, keys) is some(pattern) and lies_between(pattern, low, high)
  }
}

pub spec fn is_on(side: Side, at: Number, sought: Number) -> Bool {
  if side is :below { is_less(at, sought) } else { is_less(sought, at) }
}

pub spec fn last_number(keys: [Reading]) -> Number? {
  if keys.last() is some(key) and key.value is :number(number) { number } else { none }
}

// No row for these other keys has a number of its own between the two.
pub spec fn Table.is_silent_between(self, low: Number, high: Number, keys: [Reading]) -> Bool {
  every row in @rows {
    if last_pattern(row, keys) is some(pattern) {
      every x: Number {
        not (is_less(low, x) and is_less(x, high) and fits(:number(x), pattern))
      }
    }
  }
}

// The height at `sought` of the straight line through the two points.
pub spec fn on_line(low: Point, high: Point, sought: Number) -> Fraction {
  rise = fraction(high.value).minus(fraction(low.value))
  run = fraction(high.at).minus(fraction(low.at))
  fraction(low.value).plus(rise.over(run).times(fraction(sought).minus(fraction(low.at))))
}

// An entry is the number in the only row that fits. If none does, it's on the line between the
// nearest point on each side, rounded as the table says. That line never crosses another row.
pub spec fn Table.has_entry(self, keys: [Reading], value: Number, origin: Origin) -> Bool {
  match origin {
    :row(at) => at < @rows.size
      and value == @rows[at].value
      and every i, row in @rows { row_fits(row, keys) == (i == at) }
    :between(low, high, rounding) => @interpolate == rounding
      and (every row in @rows { not row_fits(row, keys) })
      and last_number(keys) is some(sought)
      and @is_only_nearest(low, keys, sought, :below)
      and @is_only_nearest(high, keys, sought, :above)
      and @is_silent_between(low.at, high.at, keys)
      and is_rounded(value, on_line(low, high, sought), rounding)
  }
}

// No row fits, and the last key doesn't lie between neighboring points of a table that
// interpolates.
pub spec fn Table.lacks_entry(self, keys: [Reading]) -> Bool {
  (every row in @rows { not row_fits(row, keys) })
    and not (@interpolate is not none
      and last_number(keys) is some(sought)
      and @has_line_over(keys, sought))
}

// These are two different rows, and both fit.
pub spec fn Table.has_rivals(self, keys: [Reading], first: Size, second: Size) -> Bool {
  first != second
    and @rows.get(first) is some(a)
    and @rows.get(second) is some(b)
    and row_fits(a, keys)
    and row_fits(b, keys)
}

// No row fits, and these two different rows both give the point, which is the nearest on one side.
pub spec fn Table.repeats_point(
  self,
  keys: [Reading],
  point: Number,
  first: Size,
  second: Size,
) -> Bool {
  first != second
    and @interpolate is not none
    and (every row in @rows { not row_fits(row, keys) })
    and @rows.get(first) is some(a)
    and @rows.get(second) is some(b)
    and point_at(a, keys) == point
    and point_at(b, keys) is some(again)
    and is_equal(again, point)
    and last_number(keys) is some(sought)
    and ((@is_nearest(a, keys, sought, :below) and @is_nearest(b, keys, sought, :below))
      or (@is_nearest(a, keys, sought, :above) and @is_nearest(b, keys, sought, :above)))
}

// `keys` has a reading for each of the table's keys, and `name` is for a problem to cite.
internal fn Table.look_up(self, name: Str, keys: [Reading]) -> Entry fails Problem {
  require keys.size == @keys.size
  claim if succeeds { @has_entry(keys, result.value, result.origin) }

  // If just one row fits, it's found.
  claim every at in 0..@rows.size {
    if every i, row in @rows { row_fits(row, keys) == (i == at) } { succeeds }
  }

  // If the entry is missing, the problem names the table and the keys.
  claim if @lacks_entry(keys) {
    fails :missing_entry(named, sought) and named == name and sought == keys
  }

  // Nothing else stops a lookup, but for two rows that contradict each other.
  claim if fails problem {
    match problem {
      :missing_entry(_, _) => @lacks_entry(keys)
      :two_entries(named, sought, first, second) =>
        named == name and sought == keys and @has_rivals(keys, first, second)
      :repeated_point(named, sought, point, first, second) =>
        named == name and sought == keys and @repeats_point(keys, point, first, second)
      else => false
    }
  }

  if @only_row(name, keys) is some(at) { return Entry { value: @rows[at].value, origin: :row(at) } }

  rounding = @interpolate else fail :missing_entry(name, keys)
  :number(sought) = keys[keys.size - 1].value else fail :missing_entry(name, keys)

  // A table is never extended past its ends, so it's a missing entry if either side has no point.
  below = @nearest_point(keys, sought, :below) else fail :missing_entry(name, keys)
  above = @nearest_point(keys, sought, :above) else fail :missing_entry(name, keys)

  // A line that crossed a band or a list of values would contradict it.
  if @is_interrupted(below.point.at, above.point.at, keys) {
    proof no_line_over(self, keys, sought, below.point.at, above.point.at)
    fail :missing_entry(name, keys)
  }

  (low, high) = (below.only_point(name, keys), above.only_point(name, keys))
  Entry { value: interpolate(low, high, sought, rounding), origin: :between(low, high, rounding) }
}

// `order` is what `compare` returns for a number on that side of another.
pub table Side | order: Int {
  below        | -1
  above        | 1
}

// `tied_row` is another row that gives a number for the same key.
data Nearest { point: Point, tied_row: Size? }

fn Nearest.only_point(self, name: Str, keys: [Reading]) -> Point fails Problem {
  if @tied_row is some(other) {
    fail :repeated_point(name, keys, @point.at, @point.row, other)
  }

  @point
}

fn Table.nearest_point(self, keys: [Reading], sought: Number, side: Side) -> Nearest? {
  require keys.size == @keys.size, keys.size > 0
  claim (result is not none) == @has_point_on(side, keys, sought)
  claim if result is some(found) {
    if found.tied_row is some(tied) {
      tied != found.point.row
        and tied < @rows.size
        and @has_point(found.point, keys)
        and point_at(@rows[tied], keys) is some(again)
        and is_equal(again, found.point.at)
        and @is_nearest(@rows[found.point.row], keys, sought, side)
        and @is_nearest(@rows[tied], keys, sought, side)
    } else {
      @is_only_nearest(found.point, keys, sought, side)
    }
  }

  var nearest: Point? = none, tied_row: Size? = none
  for index, row in @rows {
    invariant if nearest is some(point) {
      point.row < index and @has_point(point, keys) and is_on(side, point.at, sought)
    }

    invariant every i in 0..index {
      if point_at(@rows[i], keys) is some(at) and is_on(side, at, sought) {
        nearest is some(point)
          and not is_on(side, point.at, at)
          and (is_on(side, at, point.at) or i == point.row or tied_row is not none)
      }
    }

    invariant if tied_row is some(tied) {
      nearest is some(point)
        and point.row < tied < index
        and point_at(@rows[tied], keys) is some(at)
        and is_on(side, at, sought)
        and is_equal(at, point.at)
    }

    some(:exactly(:number(at))) = row.patterns.last() else continue
    if at.compare(sought) != side.order or not row.matches(keys[..keys.size - 1]) { continue }

    if nearest is some(point) and at.compare(point.at) != -side.order {
      if at.compare(point.at) == 0 { tied_row = index }
    } else {
      nearest = Point { row: index, at, value: row.value }
      tied_row = none
    }
  }

  Nearest { point: try nearest, tied_row }
}

fn Table.is_interrupted(self, low: Number, high: Number, keys: [Reading]) -> Bool {
  require keys.size == @keys.size, keys.size > 0
  claim result == @has_row_between(low, high, keys)
  claim if not result { @is_silent_between(low, high, keys) }

  last = keys.size - 1
  @rows.any(row => row.matches(keys[..last]) and row.patterns[last].is_between(low, high))
}

// A row that's between the nearest two points is between any others too.
proof fn no_line_over(factors: Table, keys: [Reading], sought: Number, low: Number, high: Number) {
  require factors.has_row_between(low, high, keys)
  require every row in factors.rows {
    if point_at(row, keys) is some(at) {
      not (is_less(low, at) and is_less(at, sought))
        and not (is_less(sought, at) and is_less(at, high))
    }
  }

  claim not factors.has_line_over(keys, sought)
}

// Follows the straight line from `low` to `high`. Each is weighted by the distance to the other.
fn interpolate(low: Point, high: Point, sought: Number, rounding: Rounding) -> Number {
  proved require is_less(low.at, sought), is_less(sought, high.at)
  claim is_rounded(result, on_line(low, high, sought), rounding)

  (to_low, to_high, span) = (sought.minus(low.at), high.at.minus(sought), high.at.minus(low.at))
  (low_share, high_share) = (low.value.times(to_high), high.value.times(to_low))
  weighted = low_share.plus(high_share)
  value = rounding.divide(weighted, span)

  // Follows each line above in fractions, and then shows that the quotient is on the line.
  proof {
    (x, x0, x1) = (fraction(sought), fraction(low.at), fraction(high.at))
    (y0, y1) = (fraction(low.value), fraction(high.value))
    fractions.same_difference(to_low, sought, low.at)
    fractions.same_difference(to_high, high.at, sought)
    fractions.same_difference(span, high.at, low.at)
    fractions.same_product(low_share, low.value, to_high, y0, x1.minus(x))
    fractions.same_product(high_share, high.value, to_low, y1, x.minus(x0))
    fractions.same_sum(
      weighted,
      low_share,
      high_share,
      y0.times(x1.minus(x)),
      y1.times(x.minus(x0)),
    )
    sum = y0.times(x1.minus(x)).plus(y1.times(x.minus(x0)))
    fractions.same_quotient(fraction(weighted), fraction(span), sum, x1.minus(x0))
    same_rounding(value, fraction(weighted).over(fraction(span)), sum.over(x1.minus(x0)), rounding)
    fractions.weights_follow_line(x, x0, x1, y0, y1)
    same_rounding(value, sum.over(x1.minus(x0)), on_line(low, high, sought), rounding)
  }

  value
}

// If two rows fit, the manual contradicts itself, and choosing either would be a guess.
fn Table.only_row(self, name: Str, keys: [Reading]) -> Size? fails Problem {
  require keys.size == @keys.size
  claim if succeeds {
    every i, row in @rows { row_fits(row, keys) == (result == i) }
  }

  claim if succeeds and result is some(at) { at < @rows.size }
  claim if fails problem {
    problem is :two_entries(named, sought, i, j)
      and named == name
      and sought == keys
      and i < j < @rows.size
      and row_fits(@rows[i], keys)
      and row_fits(@rows[j], keys)
  }

  var found: Size? = none
  for at, row in @rows {
    invariant every i in 0..at { row_fits(@rows[i], keys) == (found == i) }
    invariant if found is some(first) { first < at }

    if not row.matches(keys) { continue }
    if found is some(first) { fail :two_entries(name, keys, first, at) }
    found = at
  }

  found
}

fn Row.matches(self, keys: [Reading]) -> Bool {
  require keys.size <= @patterns.size
  claim result == row_fits(self, keys)

  for i, key in keys {
    if not @patterns[i].matches(key.value) { return false }
  }

  true
}
