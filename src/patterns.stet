// A link matches its key as it stands. This finds where a spreadsheet would read the key as a
// pattern, and so match other records.
import ./address { Row }
import ./arithmetic
import ./criteria { Condition }
import ./formula { Key, Search }
import ./recalculate { Values }
import ./searches { SearchCopy, Searches, Span, copies_where }
import ./spelling { search_of }
import ./tables { Table }
import ./value { Value }
import ./wildcards { Pattern }

// `record` searches for `key`, which doesn't mean to a spreadsheet what it would to a link.
pub data PatternKey { record: Size, key: Text }

// Returns the first one in the column. This changes no value, but may keep an index.
pub fn find_pattern(workbook: [Table], edit values: Values, searches: Searches) -> PatternKey? {
  faults = searches.filter_map((spelled, copies) => {
    with_wildcards = copies_where(copies, reach => reach.has_wildcards)
    found = try find_in_copies(workbook, edit values, search_of(spelled), with_wildcards)

    // A search that its cell makes twice comes where it's first made.
    first = copies[copies.partition_point(each => each.record < found.record)]
    (first.position, found)
  })

  faults.min_by(((position, found)) => (found.record, position)).map(((_, found)) => found)
}

// A ~ escapes a wildcard, and a sum takes a leading <, > or = for a comparison.
fn is_never_linked(key: Str, search: Search) -> Bool {
  key.has('~') or (search is :sum(_) and key.bytes is ['<' | '>' | '=', ..])
}

fn find_in_copies(
  workbook: [Table],
  edit values: Values,
  search: Search,
  copies: [read SearchCopy],
) -> PatternKey? {
  keys = search.keys()
  records = copies.map(each => each.record)
  wanted = keys.map(key => values.evaluate(records, key.wanted))
  with_patterns = List
    .filled_by(copies.size, at => at)
    .filter(
      at => wanted.any(
        column => column[at] is :text(key)
          and (wildcards.has_any(key) or is_never_linked(key, search))
      )
    )
  if with_patterns.is_empty() { return none }

  linked = values.outermost_matches(records, search)
  checker = Checker { search, keys, target: workbook[search.target()] }
  var checked = Set<(List<Value>, Span)>()
  for at in with_patterns {
    span = copies[at].reach.searched()
    own = wanted.map(column => column[at])
    if checked.add((copy own, span))
        and checker.key_at_fault(edit values, own, span, linked[at]) is some(key) {
      return PatternKey { record: records[at], key }
    }
  }

  none
}

// Compares the copies of one lookup or sum with their links.
type Checker { search: read Search, keys: [Key], target: read Table }

// `wanted` has one cell's keys, and `linked` has the first and last records that its link would
// use. A pattern always fits its own text, so the cell can only differ from the link by leaving out
// those beyond its range, or by matching one with another text.
fn Checker.key_at_fault(
  self,
  edit values: Values,
  wanted: [Value],
  span: Span,
  linked: [Size; 2]?,
) -> Text? {
  linked_rows = linked.map(ends => ends.map(end => @target.rows[end])) else List<Row>()
  tests = wanted.map(test_for)
  for at, each in wanted {
    :text(key) = each else continue
    if is_never_linked(key, @search) { return key }
    :fits(pattern) = tests[at] else continue
    if not span.covers(linked_rows) { return key }

    column = @keys[at].column
    others = values.others_that_fit(column, pattern)
    matches_another = if @search is :sum(rollup) {
      others.any(
        record => span.has(@target.rows[record])
          and @passes(values, tests, record)
          and values.passes_filters(rollup, record)
      )
    } else {
      // A lookup stops at its first match, even if that's the heading.
      var rows = others.map(record => @target.rows[record])
      heading = @target.columns[column.column].heading.value
      if @target.heading_row is some(row) and pattern.fits(heading) { rows.push(row) }
      rows.any(row => span.has(row) and linked_rows.all(own => row < own))
    }

    if matches_another { return key }
  }

  none
}

// What a spreadsheet's sum makes of one key.
type Test = fits(Pattern) | meets(Condition)

fn test_for(wanted: Value) -> Test {
  if wanted is :text(key) and wildcards.has_any(key) { return :fits(Pattern.new(key)) }
  :meets(Condition { comparison: :equal, operand: arithmetic.blank_as_zero(wanted) })
}

fn Checker.passes(self, values: Values, tests: [Test], record: Size) -> Bool {
  for at, key in @keys {
    held = values.of(key.column)[record]
    is_match = match tests[at] {
      :fits(pattern) => pattern.fits(held)
      :meets(condition) => condition.accepts(held)
    }

    if not is_match { return false }
  }

  true
}
