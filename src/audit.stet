// Checks the text that's about to be saved, by reading it back and comparing it with the workbook.
// It mustn't call the layout's code, or a slip there would be made here too.
import ./address { Address }
import ./convert { Conversion }
import ./database { Field, NewTable }
import ./export { Cell }
import ./output { File }
import ./read_back { flaw }
import ./tables { Table }
import ./value { Places }

// Fails with a Flaw unless the files say just what the conversion does.
pub fn check(workbook: [Table], conversion: Conversion, places: Places, files: [File]) {
  // The conversion has been recalculated, so files that say the same reproduce the export too.
  proved require convert.is_faithful(workbook, conversion, places)

  loaded = read_back.load(files)
  if loaded.places != places { fail flaw("the schema has the wrong precision") }
  if Set.of(loaded.tables.map(table => table.name)).size != loaded.tables.size {
    fail flaw("two tables have the same name")
  }

  for at, table in workbook {
    check_records(table, loaded.tables.get(at) else fail flaw("{table.name} has no table"))
  }
}

// A sheet's table has its ids, then a field for each column, and then any others.
fn check_records(table: Table, written: NewTable) {
  if written.name != table.name or written.heading_row != table.heading_row {
    fail flaw("{table.name} isn't described as it should be")
  }

  ids = written.fields[0]
  if ids.definition.value is not :id or ids.cells != table.rows.map(row => "{row}") {
    fail flaw("the records of {table.name} aren't its rows")
  }

  columns = table.columns.map(column => address.column_letters(column.number))
  if written.fields.filter_map(field => field.column) != columns
      or written.fields[1..=columns.size].any(field => field.column is none) {
    fail flaw("the fields of {table.name} aren't its columns")
  }

  for at, column in table.columns {
    for record, cell in column.cells {
      if not holds(written.fields[at + 1], record, cell) {
        place = Address { row: table.rows[record], column: column.number }
        fail flaw("{table.name}!{place} doesn't have its exported value")
      }
    }
  }
}

// Says whether a record has this cell's value, spelled as it was exported.
fn holds(field: Field, record: Size, cell: Cell) -> Bool {
  read_back.value_in(field, record) is some((held, text))
    and held == cell.value
    and text == cell.text
}
