// How a column's cells wrote their lookups and sums. A link has no ranges and no wildcards, so the
// formula leaves these out, and ranges.stet and patterns.stet check that they didn't matter.
import ./address { Row }
import ./formula { Search }
import ./spelling { Spelling }
import ./syntax { Range }

// Each lookup or sum in a column's formula, in each spelling, and its copies in the records' order.
pub type Searches = Map<Search<Spelling>, List<SearchCopy>>

// `position` is where this search comes among its cell's, with one that's in another's key first.
pub data SearchCopy { record: Size, position: Size, reach: Reach }

pub fn copies_where(copies: [SearchCopy], test: fn(Reach) -> Bool) -> List<read SearchCopy> {
  var found = List<read SearchCopy>()
  for each in copies {
    if test(each.reach) { found.push(each) }
  }

  found
}

// What one cell's lookup or sum could find. Its ranges all start on the same row.
pub data Reach {
  tested: List<Span>,   // A range for each key or condition.
  results: Span?,       // The results or the amounts, if their range sets a limit of its own.
  has_wildcards: Bool,  // Only XLOOKUP has none.
}

// Returns the rows that every tested range has.
pub fn Reach.searched(self) -> Span {
  @tested.min_by(span => span.last else Int.max_value()) else panic("a search tests some range")
}

pub fn Reach.is_short(self) -> Bool {
  @tested.any(span => span.is_short) or @results?.is_short == true
}

// Returns one of these rows that some range leaves out, from the first range that does.
pub fn Reach.left_out(self, rows: [Row]) -> Row? {
  for span in @tested {
    if span.left_out(rows) is some(row) { return row }
  }

  (try @results).left_out(rows)
}

// The rows of a range. `last` is none if it runs to the bottom of the sheet, and `is_short` says
// that it leaves out some record of its table.
pub data Span { first: Row, last: Row?, is_short: Bool = false }

// `rows` are those of the table's records.
pub fn span_of(range: Range, rows: [Row]) -> Span {
  span = Span { first: range.first_row, last: range.last_row }
  Span { ..span, is_short: not span.covers(rows) }
}

pub fn Span.has(self, row: Row) -> Bool {
  @first <= row and (@last is not some(last) or row <= last)
}

fn Span.left_out(self, rows: [Row]) -> Row? { rows.first_where(row => not @has(row)) }

// `rows` are in order.
pub fn Span.covers(self, rows: [Row]) -> Bool {
  rows.is_empty() or (@has(rows[0]) and @has(rows[rows.size - 1]))
}
