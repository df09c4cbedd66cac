// Lays out the new tables: a field for each column, and the extra ones that its formula needs.
part layout_formula_text, layout_rollups

import format
import unicode
import ./address { Row }
import ./convert { Conversion }
import ./database {
  Database, Definition, Field, FieldFilter, RollupField, FormulaField, LinkField, LookupField,
  Match, NewTable, field_of,
}
import ./export { Cell }
import ./formula { Formula, Key, Link, Rollup }
import ./matching { SumKey, SumMatches }
import ./names { Names }
import ./survey { Role }
import ./syntax { comparison_precedence }
import ./tables { Column, ColumnId, Table }
import ./value { Places, Value }

// Lookups share a link if they go between the same tables in the same way.
data LinkId { table: Size, target: Size, link: Link }

// A new table's fields are its id, then one for each of the sheet's columns, and then any extras.
type Builder {
  workbook: [Table],
  conversion: read Conversion,
  tables: List<NewTable>,
  field_names: List<Names>,  // One for each table.
  table_names: Names,
  file_names: Names,

  // The names of the fields made so far, by their table and their meaning, so that they're shared.
  links: Map<LinkId, Text> = Map(),
  sum_links: Map<SumLinkId, SumLink> = Map(),
  helpers: Map<(Size, Formula), Text> = Map(),
}
  // Whatever is added to the sheets' tables, their records stay as they were.
  claim has_every_record(@tables, @workbook)

// Each sheet has its table. Each row is one record there, in order, with its id and its own values.
pub spec fn has_every_record(built: [NewTable], workbook: [Table]) -> Bool {
  built.size >= workbook.size and every at, table in workbook { has_records_of(built[at], table) }
}

spec fn has_records_of(built: NewTable, table: Table) -> Bool {
  built.record_count == table.rows.size
    and built.fields.size > table.columns.size
    and are_ids_of(built.fields[0].cells, table.rows)
    and every at, column in table.columns { are_values_of(built.fields[at + 1].cells, column) }
}

spec fn are_ids_of(cells: [Text], rows: [Row]) -> Bool {
  cells.size == rows.size and every at, row in rows { cells[at].bytes == signed_decimal(row) }
}

spec fn are_values_of(cells: [Text], column: Column) -> Bool {
  cells.size == column.cells.size
    and every at, cell in column.cells { database.is_written_as(cell.value, cell.text, cells[at]) }
}

pub fn build(workbook: [Table], conversion: Conversion, places: Places) -> Database {
  claim has_every_record(result.tables, workbook)

  var builder = Builder.new(workbook, conversion)
  for id in tables.column_ids(workbook) {
    if conversion.decision(id).verdict is :formula(formula) { builder.define_column(id, formula) }
  }

  builder.pair_links()
  Database { places, tables: take builder.tables }
}

// Returns the field that a column of the workbook became.
pub fn field_for(tables: [NewTable], id: ColumnId) -> read Field {
  tables[id.table].fields[id.column + 1]
}

// Begins with a table for each sheet, in which every column is stored.
fn Builder.new(workbook: [Table], conversion: Conversion) -> Builder {
  claim identical(result.workbook, workbook)

  var stored = List<NewTable>(), field_names = List<Names>()
  var table_names = Names(), file_names = Names()
  for table in workbook {
    var names = Names()
    name = table_names.reserve(table.name)
    file = database.file_name(edit file_names, table.name)
    stored.push(stored_table(name, file, table, edit names))
    field_names.push(names)
  }

  Builder { workbook, conversion, tables: stored, field_names, table_names, file_names }
}

fn stored_table(name: Str, file: Str, table: Table, edit names: Names) -> NewTable {
  claim has_records_of(result, table)

  headings = table.columns.map(column => names.reserve(heading(column)))
  id = id_field(names.reserve("Row"), table.rows)
  fields = List.filled_by(table.columns.size, at => stored_field(headings[at], table.columns[at]))
  NewTable {
    name,
    file,
    record_count: table.rows.size,
    heading_row: table.heading_row,
    fields: [id] + fields,
  }
}

fn id_field(name: Str, ids: [Row]) -> Field {
  claim are_ids_of(result.cells, ids)

  Field { name, definition: format.Flat(Definition.id), cells: ids.map(id => "{id}") }
}

fn heading(column: Column) -> Text {
  text = unicode.trim(column.heading.text)
  if text.is_empty() { address.column_letters(column.number) } else { text }
}

fn stored_field(name: Str, column: Column) -> Field {
  claim are_values_of(result.cells, column)

  field = field_of(name, :stored, column.cells.map(cell => (cell.value, cell.text)))
  Field { ..field, column: address.column_letters(column.number) }
}

fn Builder.define_column(edit self, id: ColumnId, formula: Formula) {
  has_exceptions = @conversion.decision(id).roles.any(role => role is not :follows)
  definition = match formula {
    :lookup(link, column) if not has_exceptions => @lookup(id.table, link, column)
    :rollup(rollup) if not has_exceptions => @rollup(id.table, rollup)
    else => Definition.formula(FormulaField { formula: @render_with_exceptions(id, formula) })
  }

  @tables[id.table].fields[id.column + 1].definition = format.Flat(definition)
}

// A formula belongs to the whole column, so the column's exceptions move to fields of their own,
// which the formula looks at first.
fn Builder.render_with_exceptions(edit self, id: ColumnId, formula: Formula) -> Text {
  name = @name_of(id)
  cells = @workbook[id.table].columns[id.column].cells
  exceptions = exceptions_of(cells, @conversion.decision(id).roles)
  var text = @render(id.table, formula)

  if exceptions.any(exception => exception is some(cell) and cell.value is not :blank) {
    fixed = braced(@add_field(id.table, fixed_values_field("{name} (fixed)", exceptions)))
    text = "IF(ISBLANK({fixed}), {text}, {fixed})"
  }

  // An empty fixed value means "calculate it", so a cell that was left blank needs a checkbox.
  are_blank = blanks_of(exceptions)
  if are_blank.has(true) {
    checkbox = calculated_field("{name} (blank)", :stored, are_blank.map(b => Value.boolean(b)))
    text = "IF({braced(@add_field(id.table, checkbox))}, BLANK(), {text})"
  }

  text
}

// Returns, for each record, its cell unless that's a copy of the column's formula.
fn exceptions_of(cells: [Cell], roles: [Role]) -> List<Cell?> {
  require roles.size == cells.size
  claim result.size == cells.size

  // Every exception is kept, and no copy of the formula is frozen along with them.
  claim every at in 0..cells.size {
    if roles[at] is :follows { result[at] is none } else { result[at] == cells[at] }
  }

  List.filled_by(cells.size, at => if roles[at] is :follows { none } else { cells[at] })
}

fn blanks_of(exceptions: [Cell?]) -> List<Bool> {
  claim result.size == exceptions.size
    and every at in 0..exceptions.size { result[at] == (exceptions[at]?.value == Value.blank) }

  exceptions.map(exception => exception is some(cell) and cell.value is :blank)
}

fn fixed_values_field(name: Str, exceptions: [Cell?]) -> Field {
  // A number that was typed over the formula is stored in its own record, digit for digit.
  claim result.cells.size == exceptions.size and every at in 0..exceptions.size {
    if exceptions[at] is some(cell) and cell.value is :number(_) { result.cells[at] == cell.text }
  }

  // The field is empty for a copy of the formula, which is what has that record calculated.
  claim every at in 0..exceptions.size {
    if exceptions[at] is none { result.cells[at].is_empty() }
  }

  cells = exceptions.map(exception => exception else Cell {})
  field_of(name, :stored, cells.map(cell => (cell.value, cell.text)))
}

fn calculated_field(name: Str, take definition: Definition, values: [Value]) -> Field {
  field_of(name, definition, values.map(each => (each, "{each}")))
}

// Returns the field's name, which is changed if it's taken.
fn Builder.add_field(edit self, table: Size, take field: Field) -> Text {
  name = @field_names[table].reserve(field.name)
  @tables[table].fields.push(Field { ..field, name })
  name
}

fn Builder.name_of(self, id: ColumnId) -> Text { field_for(@tables, id).name }

fn Builder.records_of(self, table: Size) -> List<Size> { @conversion.values.records_of(table) }

fn Builder.lookup(edit self, table: Size, link: Link, column: ColumnId) -> Definition {
  :lookup(LookupField { link: @link_field(table, link, column.table), field: @name_of(column) })
}

fn Builder.link_field(edit self, table: Size, link: Link, target: Size) -> Text {
  id = LinkId { table, target, link }
  if @links.get(id) is some(name) { return name }

  var field = LinkField { table: @tables[target].name }
  match link {
    :first_match(key) => field.matches = [@describe_key(table, key)]
    :record(record) => field.record = @workbook[target].rows[record]
  }

  cells = @conversion.values.linked_records(@records_of(table), link).map(linked => {
    if linked is some(record) { "{@workbook[target].rows[record]}" } else { "" }
  })

  name = @add_link(table, field, cells)
  @links[id] = name
  name
}

fn Builder.add_link(edit self, table: Size, take link: LinkField, take cells: List<Text>) -> Text {
  @add_field(table, Field {
    name: link.table,
    definition: format.Flat(Definition.link(link)),
    cells,
  })
}

fn Builder.describe_key(edit self, table: Size, key: Key) -> Match {
  Match { value: @render(table, key.wanted), field: @name_of(key.column) }
}

// A formula can only name fields, so a lookup or a rollup inside one gets a field of its own.
fn Builder.helper_field(
  edit self,
  table: Size,
  part: Formula,
  wanted_name: Str,
  take definition: Definition,
) -> Text {
  // "" is written as it is in the sheet's own columns, where it has no part in what the field
  // holds.
  values = @conversion.values.evaluate(@records_of(table), part)
    .map(each => if each is :text("") { Value.blank } else { each })
  @add_helper(table, part, calculated_field(wanted_name, definition, values))
}

fn Builder.add_helper(edit self, table: Size, part: Formula, take field: Field) -> Text {
  if @helpers.get((table, copy part)) is some(name) { return name }

  name = @add_field(table, field)
  @helpers[(table, copy part)] = name
  name
}
