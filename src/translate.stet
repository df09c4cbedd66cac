// Restates one cell's formula as a spelling of the column formula that it's a copy of.
import unicode
import ./address { Address, Row }
import ./arithmetic
import ./criteria
import ./formula { Filter, Key, Rollup, Search }
import ./logic { Guard, Junction, Test }
import ./number_like_conditions { NumberLikeCondition, is_number_like }
import ./searches { Reach, Span, span_of }
import ./spelling { Addend, Spelling, plus, range_addends, sum_of }
import ./syntax { Expression, Range, Reference, Unsupported }
import ./tables { ColumnId, Table }
import ./value { Value }

// A way in which the column formula would answer a later edit differently from the cell's.
pub type Caveat = widened_range(table: Size) | copied_heading(ColumnId)

pub data Translation { spelling: Spelling, findings: Findings }

// What a cell's formula has that the column formula doesn't show.
pub data Findings {
  caveats: List<Caveat> = [],
  searches: List<(Search<Spelling>, Reach)> = [],  // In the order that they're calculated.
  number_like: List<NumberLikeCondition> = [],
}

// `table` and `row` are where the formula stands.
type Translator { workbook: [Table], table: Size, row: Row, findings: Findings = Findings {} }

// Fails with Unsupported if no column formula means the same.
pub fn translate(workbook: [Table], table: Size, row: Row, cell_formula: Str) -> Translation {
  var translator = Translator { workbook, table, row }
  spelling = translator.part(syntax.parse(cell_formula))
  Translation { spelling, findings: take translator.findings }
}

fn unsupported(why: Str) -> Unsupported { Unsupported { why } }

// `keeps_blank` says whether the value goes to something that can tell a blank from 0.
fn Translator.part(edit self, expression: Expression, keeps_blank: Bool = false) -> Spelling {
  match expression {
    :literal(constant) => :constant(constant)
    :cell(reference) => @cell(reference, keeps_blank)
    :range(_) => fail unsupported("uses a range as a value")
    :negate(operand) => :negate(@part(operand))
    :binary(:add, left, right) => plus(@added(left), @added(right))
    :binary(operator, left, right) => :binary(operator, @part(left), @part(right))
    :compare(comparison, left, right) =>
      :compare(comparison, @part(left, keeps_blank: true), @part(right, keeps_blank: true))
    :call(name, arguments) => @call(name, arguments, keeps_blank)
  }
}

fn Translator.call(edit self, name: Str, arguments: [Expression], keeps_blank: Bool) -> Spelling {
  if Guard.all.first_where(each => each.function == name) is some(guard) {
    [tried, fallback] = arguments else fail bad_arguments(name)
    return :guarded(guard, @part(tried, keeps_blank), @part(fallback, keeps_blank))
  }

  if Test.all.first_where(each => each.function == name) is some(test) {
    [operand] = arguments else fail bad_arguments(name)
    return :test(test, @part(operand, keeps_blank: true))
  }

  if Junction.all.first_where(each => each.function == name) is some(junction) {
    if arguments.is_empty() { fail bad_arguments(name) }
    return :junction(junction, arguments.map(argument => @part(argument, keeps_blank: true)))
  }

  match name {
    "IF" => {
      if arguments.size is not 2 | 3 { fail bad_arguments(name) }
      if_false = arguments.get(2) else Expression.literal(:boolean(false))
      :choice(@part(arguments[0]), @part(arguments[1], keeps_blank), @part(if_false, keeps_blank))
    }
    "ROUND" => {
      [number, places] = arguments else fail bad_arguments(name)
      :round(@part(number), @part(places))
    }
    "SUM" => sum_of(arguments.flat_map(argument => @sum_terms(argument)))
    "VLOOKUP" => @vlookup(arguments)
    "INDEX" => @index_match(arguments)
    "XLOOKUP" => @xlookup(arguments, keeps_blank)
    "SUMIF" => match arguments {
      [tested, condition] => @conditional_sum(name, tested, [tested, condition])
      [_, _, summed] => @conditional_sum(name, summed, arguments[..2])
      else => fail bad_arguments(name)
    }
    "SUMIFS" => {
      [summed, _, _, ..] = arguments else fail bad_arguments(name)
      @conditional_sum(name, summed, arguments[1..])
    }
    else => fail unsupported("uses the function {name}")
  }
}

fn bad_arguments(name: Str) -> Unsupported { unsupported("gives {name} unsupported arguments") }

// A column's formula can use its own record, or a row that's the same for every record.
fn Translator.can_reach(self, table: Size, row: Row, is_anchored: Bool) -> Bool {
  is_anchored or (table == @table and row == @row)
}

fn Translator.cell(edit self, reference: Reference, keeps_blank: Bool) -> Spelling {
  table = @table_named(reference.sheet)
  if not @can_reach(table, reference.row, reference.is_anchored) {
    fail unsupported("refers to {@name_cell(table, reference)}, which is in another record")
  }

  column = @column(table, reference.column)
  if not reference.is_anchored { return :field(column) }
  if @workbook[table].find_record(reference.row) is some(record) {
    return :anchored(record, column)
  }

  if reference.row != @workbook[table].heading_row {
    fail unsupported("refers to {@name_cell(table, reference)}, which is in an empty row")
  }

  // A heading becomes a field's name, which no link can lead to.
  @findings.caveats.push_unique(:copied_heading(column))
  copy_of_heading(@workbook[table].columns[column.column].heading.value, keeps_blank)
}

// Returns what stands for a heading's value in a formula.
fn copy_of_heading(held: Value, keeps_blank: Bool) -> Spelling {
  match held {
    // A blank cell gives 0. In the new tables, BLANK() would leave the column blank.
    :blank if not keeps_blank => :constant(arithmetic.zero())
    :number(number) if number.float() < 0.0 => :negate(:constant(arithmetic.negate(held)))
    :error(name) if value.infer(name) != held => fail unsupported("uses the unknown error {name}")
    else => if arithmetic.as_term(held) == held { :constant(held) } else { :heading(held) }
  }
}

fn Translator.name_cell(self, table: Size, reference: Reference) -> Text {
  "{@workbook[table].name}!{Address { row: reference.row, column: reference.column }}"
}

// Translates a term of + or SUM, which may be a cell whose column has no field.
fn Translator.added(edit self, term: Expression) -> Addend {
  if term is :cell(reference) {
    table = @table_named(reference.sheet)
    has_field = @workbook[table].find_column(reference.column) is not none
    if not has_field and @can_reach(table, reference.row, reference.is_anchored) { return none }
  }

  @part(term)
}

// A range in SUM has to lie along one row: an anchored one, or the formula's own as it moves down.
fn Translator.sum_terms(edit self, argument: Expression) -> List<Addend> {
  :range(range) = argument else return [@added(argument)]
  table = @table_named(range.sheet)
  (row, is_anchored) = (range.first_row, range.when_copied is :stays)
  if range.last_row != row or not @can_reach(table, row, is_anchored) {
    fail unsupported("adds up other rows")
  }

  if range.when_copied is :stretches { fail unsupported("adds up an anchored range") }

  var terms = List<Addend>()
  for at, column in @workbook[table].columns {
    if not range.first_column <= column.number <= range.last_column { continue }
    if is_anchored {
      cell = Reference { sheet: range.sheet, column: column.number, row, is_anchored }
      terms.push(@cell(cell, keeps_blank: false))
    } else {
      terms.push(Spelling.field(ColumnId { table, column: at }))
    }
  }

  range_addends(terms, width: range.last_column - range.first_column + 1)
}

fn Translator.vlookup(edit self, arguments: [Expression]) -> Spelling {
  if arguments.size == 3 { fail approximate() }
  [wanted, :range(range), position, mode] = arguments else fail bad_arguments("VLOOKUP")
  if not is_exact(mode) { fail approximate() }
  @lookup(wanted, Range { ..range, last_column: range.first_column }, nth_column(range, position))
}

fn Translator.index_match(edit self, arguments: [Expression]) -> Spelling {
  [:range(range), :call("MATCH", search), ..] = arguments else fail bad_arguments("INDEX")
  if arguments.size > 3 { fail bad_arguments("INDEX") }
  if search.size == 2 { fail approximate() }
  [wanted, :range(keys), mode] = search[..] else fail bad_arguments("MATCH")
  if not is_exact(mode) { fail approximate() }
  @lookup(
    wanted,
    keys,
    if arguments.get(2) is some(position) { nth_column(range, position) } else { range },
  )
}

fn Translator.xlookup(edit self, arguments: [Expression], keeps_blank: Bool) -> Spelling {
  [wanted, :range(keys), :range(results), ..] = arguments else fail bad_arguments("XLOOKUP")
  if arguments.size > 4 { fail bad_arguments("XLOOKUP") }
  lookup = @lookup(wanted, keys, results, has_wildcards: false)
  fallback = arguments.get(3) else return lookup
  :search(:lookup(key, column)) = lookup else panic("a lookup has a key")
  :lookup_or(key, column, @part(fallback, keeps_blank))
}

fn is_exact(mode: Expression) -> Bool {
  mode == :literal(:boolean(false)) or mode == :literal(value.of_float(0.0))
}

fn approximate() -> Unsupported { unsupported("has a lookup that isn't exact") }

fn nth_column(range: Range, position: Expression) -> Range {
  :literal(:number(number)) = position else fail unsupported("calculates which column to look up")
  width = range.last_column - range.first_column + 1
  nth = number.float().trunc().to_int(1, width) else fail unsupported("looks outside its range")
  column = range.first_column + nth - 1
  Range { ..range, first_column: column, last_column: column }
}

fn Translator.lookup(
  edit self,
  wanted: Expression,
  keys: Range,
  results: Range,
  has_wildcards: Bool = true,
) -> Spelling {
  @check_side_by_side(keys, results)
  sought = @part(wanted, keeps_blank: true)
  (key_column, key_span) = @whole_column(keys)
  (column, result_span) = @whole_column(results)
  key = Key { wanted: sought, column: key_column }
  reach = Reach { tested: [key_span], results: result_span, has_wildcards }
  @findings.searches.push((Search.lookup(key, column), reach))
  :search(:lookup(key, column))
}

// `tests` has a range and then its condition, any number of times. A condition that's written out
// is the same for every record, so it's a filter. Any other picks the records to link to.
fn Translator.conditional_sum(
  edit self,
  name: Str,
  summed: Expression,
  tests: [Expression],
) -> Spelling {
  :range(amounts) = summed else fail bad_arguments(name)
  (amount_column, amount_span) = @whole_column(amounts)
  var rollup = Rollup<Spelling> { column: amount_column }, spans = List<Span>()
  for pair in tests.chunks(2) {
    [:range(tested), condition] = pair else fail bad_arguments(name)
    @check_side_by_side(amounts, tested)
    (column, span) = @whole_column(tested)
    spans.push(span)
    if condition is :literal(literal) {
      rollup.filters.push(@filter(column, literal))
    } else {
      rollup.keys.push(Key { wanted: @part(condition), column })
    }
  }

  // A spreadsheet stretches SUMIF's amounts to the size of the range that it tests.
  results = if name == "SUMIFS" { some(amount_span) } else { none }
  reach = Reach { tested: spans, results, has_wildcards: true }
  @findings.searches.push((Search.sum(rollup), reach))
  :search(:sum(rollup))
}

fn Translator.filter(edit self, column: ColumnId, literal: Value) -> Filter {
  // An empty exported value is read as a blank, so only a formula can put "" in a column.
  may_meet_empty_text = @workbook[column.table].columns[column.column].has_formulas
  filter = Filter { column, condition: criteria.parse(literal, may_meet_empty_text) }
  if is_number_like(filter.condition) {
    @findings.number_like.push(NumberLikeCondition { filter, written: "{literal}" })
  }

  filter
}

// Two ranges describe the same records only if they start on the same row of the same sheet.
fn Translator.check_side_by_side(self, a: Range, b: Range) {
  if @table_named(a.sheet) != @table_named(b.sheet) or a.first_row != b.first_row {
    fail unsupported("has ranges that don't line up")
  }
}

// A link searches a whole table, even if the range stopped short. Trying the formula then shows
// whether that changes any value or any match.
fn Translator.whole_column(edit self, range: Range) -> (ColumnId, Span) {
  if range.first_column != range.last_column {
    fail unsupported("has a range that isn't one column")
  }

  if range.when_copied is :stretches {
    fail unsupported("has a range that changes size as it's copied")
  }

  table = @table_named(range.sheet)
  span = span_of(range, @workbook[table].rows)
  if span.is_short { @findings.caveats.push_unique(:widened_range(table)) }
  (@column(table, range.first_column), span)
}

fn Translator.table_named(self, sheet: Text?) -> Size {
  name = sheet else return @table
  @workbook.find_where(table => unicode.equals_no_case(table.name, name))
    else fail unsupported("refers to the sheet {name}, which isn't in the export")
}

fn Translator.column(self, table: Size, number: address.ColumnNumber) -> ColumnId {
  column = @workbook[table].find_column(number) else {
    letters = address.column_letters(number)
    fail unsupported("refers to column {letters} of {@workbook[table].name}, which is empty")
  }

  ColumnId { table, column }
}
