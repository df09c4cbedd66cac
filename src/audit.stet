// Checks the text that's about to be saved, by reading it back and comparing it with the workbook.
// It mustn't call the layout's code, or a slip there would be made here too.
part audit_links, audit_list

import csv
import ./address { Address, Row }
import ./convert { Conversion, Decision }
import ./database { Field, LinkField, NewTable }
import ./export { Cell }
import ./matching { SumKey, SumMatches }
import ./output { File }
import ./read_back { flaw }
import ./read_formulas { Schema }
import ./recalculate { Values }
import ./tables { Column, ColumnId, Table }
import ./value { Places, Value }

// Fails with a Flaw unless the files say just what the conversion does.
pub fn check(workbook: [Table], conversion: Conversion, places: Places, files: [File]) {
  // The conversion has been recalculated, so files that say the same reproduce the export too.
  proved require convert.is_faithful(workbook, conversion, places)

  schema = Schema.new(read_back.load(files))
  if schema.loaded.places != places { fail flaw("the schema has the wrong precision") }
  for at, table in workbook {
    check_records(table, schema.loaded.tables.get(at) else fail flaw("{table.name} has no table"))
  }

  for id in tables.column_ids(workbook) {
    check_formula(workbook[id.table], schema, id, conversion.decision(id))
  }

  for table in 0..workbook.size { check_links(schema, conversion.values, table) }
  check_list(workbook, conversion, read_back.text_of(files, output.fixed_cells_file))
}

fn name_cell(table: Table, column: Size, record: Size) -> Text {
  "{table.name}!{Address { row: table.rows[record], column: table.columns[column].number }}"
}

// A sheet's table has its ids, then a field for each column, and then any others.
fn check_records(table: Table, written: NewTable) {
  if written.name != table.name or written.heading_row != table.heading_row {
    fail flaw("{table.name} isn't described as it should be")
  }

  ids = written.fields[0]
  if ids.definition.value is not :id or ids.cells != table.rows.map(row => "{row}") {
    fail flaw("the records of {table.name} aren't its rows")
  }

  columns = table.columns.map(column => address.column_letters(column.number))
  if written.fields.filter_map(field => field.column) != columns
      or written.fields[1..=columns.size].any(field => field.column is none) {
    fail flaw("the fields of {table.name} aren't its columns")
  }

  for at, column in table.columns {
    for record, cell in column.cells {
      if not holds(written.fields[at + 1], record, cell) {
        fail flaw("{name_cell(table, at, record)} doesn't have its exported value")
      }
    }
  }
}

// Says whether a record has this cell's value, spelled as it was exported.
fn holds(field: Field, record: Size, cell: Cell) -> Bool {
  read_back.value_in(field, record) is some((held, text))
    and held == cell.value
    and text == cell.text
}

// Comparing formulas, and not only their values, catches a slip that wouldn't show until an edit.
fn check_formula(table: Table, schema: Schema, id: ColumnId, decision: Decision) {
  column = table.columns[id.column]
  found = schema.column_formula(id)
  is_same = if decision.verdict is :formula(formula) {
    found is some(written) and written.formula == formula
  } else {
    found is none
  }

  if not is_same {
    fail flaw("column {address.column_letters(column.number)} of {table.name} has another formula")
  }

  written = found else return
  blank = written.blank.map(name => schema.position(id.table, name))
  fixed = written.fixed.map(name => schema.position(id.table, name))
  for record, cell in column.cells {
    exception = exception_in(schema.loaded.tables[id.table], blank, fixed, record)
    is_right = match exception {
      none => decision.is_calculated(record)
      some((held, text)) =>
        not decision.is_calculated(record) and held == cell.value and text == cell.text
    }

    if not is_right {
      fail flaw("{name_cell(table, id.column, record)} has the wrong (fixed) or (blank) value")
    }
  }
}

// Returns what a record shows in place of its formula's result, given where its fields for that
// are.
fn exception_in(written: NewTable, blank: Size?, fixed: Size?, record: Size) -> (Value, Str)? {
  if blank is some(at) {
    (:boolean(is_checked), _) = stored_in(written.fields[at], record)
      else fail flaw("{written.fields[at].name} isn't a checkbox")
    if is_checked { return (Value.blank, "") }
  }

  (held, text) = stored_in(written.fields[try fixed], record)
  if held is :blank { none } else { (held, text) }
}

// Reads a field that the layout added to hold data.
fn stored_in(field: Field, record: Size) -> (Value, Str) {
  if field.definition.value is :stored and field.column is none {
    if read_back.value_in(field, record) is some(found) { return found }
  }

  fail flaw("{field.name} doesn't hold values of its own")
}
