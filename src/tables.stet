// Turns a sheet into a table, with a record for each row.
import ./address { Address, ColumnNumber, Row }
import ./export { Cell, Sheet }

// `cells` has a cell for each record.
pub data Column { number: ColumnNumber, heading: Cell, cells: List<Cell>, has_formulas: Bool }

// `rows` has the source row of each record.
pub data Table { name: Text, heading_row: Row?, rows: List<Row>, columns: List<Column> }
  where every column in columns { column.cells.size == rows.size }

// Positions in a workbook's list of tables, and in that table's columns.
pub data ColumnId { table: Size, column: Size }

// Takes the first row for headings if it's mostly typed text. When in doubt the row stays a record.
pub fn guess_heading_row(sheet: Sheet) -> Row? {
  first =
    try sheet.cells.filter_map((at, cell) => if cell.is_empty() { none } else { at.row }).min()
  var filled = 0, labels = 0
  for at, cell in sheet.cells {
    if at.row != first or cell.is_empty() { continue }
    filled += 1
    if cell.value is :text(_) and not cell.has_formula() { labels += 1 }
  }

  if labels * 2 > filled { first } else { none }
}

pub fn tabulate(sheet: Sheet, heading_row: Row?) -> Table {
  // Each row but the headings is a record, and nothing else is.
  claim every at, _ in sheet.cells { result.rows.has(at.row) == (at.row != heading_row) }
  claim every row in result.rows { sheet.cells.keys().any(at => at.row == row) }

  // No row is a record twice, and the records are in the rows' order.
  claim every i in 1..result.rows.size { result.rows[i - 1] < result.rows[i] }

  // No column with anything in it is left out, and each record holds its own row's cells.
  claim every at, cell in sheet.cells {
    cell.is_empty() or result.columns.any(column => column.number == at.column)
  }

  claim every column in result.columns {
    column.cells == result.rows.map(
      row => sheet.cells.get(Address { row, column: column.number }) else Cell {}
    )
  }

  // A table is no wider than what's in it.
  claim every column in result.columns {
    any at, cell in sheet.cells { at.column >= column.number and not cell.is_empty() }
  }

  // The headings' row isn't lost either.
  claim result.name == sheet.name and result.heading_row == heading_row
  claim every column in result.columns {
    if heading_row is some(row) {
      column.heading == (sheet.cells.get(Address { row, column: column.number }) else Cell {})
    }
  }

  places = sheet.cells.keys()
  rows = ascending(places.map(at => at.row).filter(row => row != heading_row))
  width = last_used_column(sheet)
  numbers = ascending(places.map(at => at.column)).filter(number => number <= width)
  columns = numbers.map(number => {
    heading = if heading_row is some(row) { cell_at(sheet, row, number) } else { Cell {} }
    cells = rows.map(row => cell_at(sheet, row, number))
    has_formulas = cells.any(cell => cell.has_formula())
    Column { number, heading, cells, has_formulas }
  })

  Table { name: sheet.name, heading_row, rows, columns }
}

// Formatting can put empty cells in thousands of columns beyond this one. Returns 0 if none is
// used.
fn last_used_column(sheet: Sheet) -> Int {
  claim every at, cell in sheet.cells { cell.is_empty() or at.column <= result }
  claim result == 0 or any at, cell in sheet.cells { at.column == result and not cell.is_empty() }

  var last = 0
  for at, cell in sheet.cells {
    if not cell.is_empty() and at.column > last { last = at.column }
  }

  last
}

fn cell_at(sheet: Sheet, row: Row, column: ColumnNumber) -> Cell {
  sheet.cells.get(Address { row, column }) else Cell {}
}

// Sorts the numbers, and drops repeats.
fn ascending(take numbers: List<Row>) -> List<Row> {
  claim every i in 1..result.size { result[i - 1] < result[i] }
  claim every number in old numbers { result.has(number) }
  claim every number in result { (old numbers).has(number) }

  numbers.sort()
  numbers.dedup()
  numbers
}

// Returns the position of the column with this number, unless the export has nothing in it.
pub fn Table.find_column(self, number: Int) -> Size? {
  at = @columns.partition_point(column => column.number < number)
  if @columns.get(at)?.number == number { at } else { none }
}

pub fn column_ids(workbook: [Table]) -> List<ColumnId> {
  claim every id: ColumnId {
    result.has(id) == (id.table < workbook.size and id.column < workbook[id.table].columns.size)
  }

  var ids = List<ColumnId>()
  for table in 0..workbook.size {
    spec earlier = ids
    for column in 0..workbook[table].columns.size {
      invariant every id: ColumnId {
        ids.has(id) == (earlier.has(id) or (id.table == table and id.column < column))
      }

      ids.push(ColumnId { table, column })
    }
  }

  ids
}

pub fn Table.find_record(self, row: Row) -> Size? {
  at = @rows.partition_point(each => each < row)
  if @rows.get(at) == row { at } else { none }
}
