// Lists the cells that had to become fixed values.
import csv
import ./address { Address }
import ./convert { Conversion, Decision, Verdict }
import ./export { Cell }
import ./survey { Role }
import ./tables { Column, Table }

pub data FixedCell { sheet: Text, address: Address, cell: Cell, reason: Text }

// A cell is fixed if it loses its formula, or if it's an exception in a column that has one.
fn is_fixed(cell: Cell, decision: Decision, record: Size) -> Bool {
  (cell.has_formula() or decision.verdict is :formula(_)) and not decision.is_calculated(record)
}

// No formula disappears unlisted, and nor does a value that was typed over one.
spec fn has_to_be_listed(column: Column, decision: Decision, record: Int) -> Bool {
  if decision.verdict is :formula(_) {
    decision.roles.get(record) is some(role) and role is not :follows
  } else {
    column.cells.get(record) is some(cell) and not cell.formula.is_empty()
  }
}

// Returns the positions of a column's fixed cells.
pub fn fixed_records(column: Column, decision: Decision) -> List<Size> {
  require decision.roles.size == column.cells.size
  claim every record: Size {
    result.has(record) == has_to_be_listed(column, decision, record)
  }

  var records = List<Size>()
  for record, cell in column.cells {
    if is_fixed(cell, decision, record) { records.push(record) }
  }

  records
}

// Says whether a line of the list gives this cell's place, value and formula, and some reason.
spec fn FixedCell.is_for(self, table: Table, column: Column, row: Int, cell: Cell) -> Bool {
  @sheet == table.name
    and @address.column == column.number
    and @address.row == row
    and @cell == cell
    and not @reason.is_empty()
}

spec fn lists_all(lines: [FixedCell], table: Table, column: Column, decision: Decision) -> Bool {
  has_heading = if table.heading_row is some(row) and not column.heading.formula.is_empty() {
    any line in lines { line.is_for(table, column, row, column.heading) }
  } else {
    true
  }

  has_heading and every record, row in table.rows {
    if record < column.cells.size and has_to_be_listed(column, decision, record) {
      any line in lines { line.is_for(table, column, row, column.cells[record]) }
    }
  }
}

spec fn FixedCell.is_fixed_in(self, table: Table, column: Column, decision: Decision) -> Bool {
  is_heading = table.heading_row is some(row)
    and not column.heading.formula.is_empty()
    and @is_for(table, column, row, column.heading)
  is_heading or any record, row in table.rows {
    record < column.cells.size
      and has_to_be_listed(column, decision, record)
      and @is_for(table, column, row, column.cells[record])
  }
}

// Lists them sheet by sheet, and down each column.
pub fn list(workbook: [Table], conversion: Conversion) -> List<FixedCell> {
  require conversion.covers(workbook)

  // Every fixed cell in the workbook is listed, and nothing else is.
  claim every id in tables.column_ids(workbook) {
    table = workbook[id.table]
    lists_all(result, table, table.columns[id.column], conversion.decision(id))
  }

  claim every line in result {
    any id in tables.column_ids(workbook) {
      table = workbook[id.table]
      line.is_fixed_in(table, table.columns[id.column], conversion.decision(id))
    }
  }

  tables.column_ids(workbook).flat_map(id => {
    table = workbook[id.table]
    list_column(table, table.columns[id.column], conversion.decision(id))
  })
}

fn list_column(table: Table, column: Column, decision: Decision) -> List<FixedCell> {
  require column.cells.size == table.rows.size, decision.roles.size == table.rows.size
  claim lists_all(result, table, column, decision)
  claim every line in result { line.is_fixed_in(table, column, decision) }

  shared_reason = column_reason(table, column, decision.verdict)
  records = fixed_records(column, decision).map(record => FixedCell {
    sheet: table.name,
    address: Address { row: table.rows[record], column: column.number },
    cell: column.cells[record],
    reason: cell_reason(decision.roles[record], decision.verdict) else shared_reason,
  })

  if table.heading_row is not some(row) or not column.heading.has_formula() { return records }
  heading = FixedCell {
    sheet: table.name,
    address: Address { row, column: column.number },
    cell: column.heading,
    reason: "a heading can't be a formula",
  }

  [heading] + records
}

// Returns none if the cell is fixed only because its whole column is.
fn cell_reason(role: Role, verdict: Verdict) -> Text? {
  match role {
    :follows => none
    :other_formula if verdict is :no_prevailing_formula => none
    :other_formula => "the formula differs from the column's"
    :typed => "typed over the column's formula"
    :blank => "left blank in a column that has a formula"
    :unsupported(why) => "the formula {why}"
  }
}

pub fn column_reason(table: Table, column: Column, verdict: Verdict) -> Text {
  match verdict {
    :formula(_) => "the column has a formula"
    :no_prevailing_formula => "no supported formula is in more than half of the column"
    :circular => "the column's formula depends on the column itself"
    :refused(:has_pattern(found)) => {
      place = Address { row: table.rows[found.record], column: column.number }
      "{place} searches for \"{found.key}\", which a spreadsheet reads as a pattern"
    }
    :refused(:may_be_number(record, condition)) => {
      place = Address { row: table.rows[record], column: column.number }
      "{place} has the condition \"{condition}\", which a spreadsheet may read as a number"
    }
    :refused(:differs(mismatch)) => {
      place = Address { row: table.rows[mismatch.record], column: column.number }
      exported = column.cells[mismatch.record].text
      "recalculating {place} gives \"{mismatch.recalculated}\", but the export has \"{exported}\""
    }
    :refused(:strays(stray)) => {
      place = Address { row: table.rows[stray.record], column: column.number }
      "a link from {place} would lead to row {stray.row} of {stray.sheet}, outside its range"
    }
  }
}

// People will open this list in a spreadsheet, which mustn't run the formulas in it.
pub fn to_csv(fixed: [FixedCell]) -> Text {
  var writer = csv.Writer.for_people(',', line_ending: :lf)
  writer.write_row(["sheet", "cell", "value", "formula", "reason"])
  for each in fixed {
    writer.write_row([each.sheet, "{each.address}", each.cell.text, each.cell.formula, each.reason])
  }

  // Excel needs the byte-order mark to show accented letters.
  "\u{feff}{writer.take_text()}"
}
