// A link searches a whole table. This finds where that would take it outside a cell's own range.
import ./address { Row }
import ./formula { Search }
import ./recalculate { Values }
import ./syntax { Range }
import ./tables { Table }

// The rows of a range. `last` is none if it runs to the bottom of the sheet.
pub data Span { first: Row, last: Row? }

pub fn span_of(range: Range) -> Span { Span { first: range.first_row, last: range.last_row } }

pub fn Span.has(self, row: Row) -> Bool {
  @first <= row and (@last is not some(last) or row <= last)
}

// `rows` are in order.
pub fn Span.covers(self, rows: [Row]) -> Bool {
  rows.is_empty() or (@has(rows[0]) and @has(rows[rows.size - 1]))
}

// For each lookup or sum in a column's formula, the records whose copy of it searched only a part
// of the table, and which part.
pub type ShortRanges = Map<Search, List<(Size, Span)>>

// `record` would be linked to `row` of `sheet`, which its cell's range leaves out.
pub data Stray { record: Size, sheet: Text, row: Row }

pub fn find_stray(workbook: [Table], values: Values, short: ShortRanges) -> Stray? {
  for search, spans in short {
    target = workbook[search.target()]
    matched = values.outermost_matches(spans.map(((record, _)) => record), search)
    for at, (record, span) in spans {
      ends = matched[at] else continue
      for end in ends {
        row = target.rows[end]
        if not span.has(row) { return Stray { record, sheet: target.name, row } }
      }
    }
  }

  none
}
