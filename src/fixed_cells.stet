// Lists the cells that had to become fixed values.
import csv
import ./address { Address }
import ./convert { Conversion, Decision, Verdict }
import ./export { Cell }
import ./survey { Role }
import ./tables { Column, Table }

pub data FixedCell { sheet: Text, address: Address, cell: Cell, reason: Text }

// A cell is fixed if it loses its formula, or if it's an exception in a column that has one.
fn is_fixed(cell: Cell, decision: Decision, record: Size) -> Bool {
  (cell.has_formula() or decision.verdict is :formula(_)) and not decision.is_calculated(record)
}

// Returns the positions of a column's fixed cells.
pub fn fixed_records(column: Column, decision: Decision) -> List<Size> {
  // No formula disappears unlisted, and nor does a value that was typed over one.
  claim every record in 0..column.cells.size {
    result.has(record)
      == if decision.verdict is :formula(_) {
        decision.roles[record] is not :follows
      } else {
        not column.cells[record].formula.is_empty()
      }
  }

  require decision.roles.size == column.cells.size

  var records = List<Size>()
  for record, cell in column.cells {
    if is_fixed(cell, decision, record) { records.push(record) }
  }

  records
}

// Lists them sheet by sheet, and down each column.
pub fn list(workbook: [Table], conversion: Conversion) -> List<FixedCell> {
  var fixed = List<FixedCell>()
  for id in tables.column_ids(workbook) {
    table = workbook[id.table]
    column = table.columns[id.column]
    if table.heading_row is some(row) and column.heading.has_formula() {
      fixed.push(FixedCell {
        sheet: table.name,
        address: Address { row, column: column.number },
        cell: column.heading,
        reason: "a heading can't be a formula",
      })
    }

    decision = conversion.decision(id)
    shared_reason = column_reason(table, column, decision.verdict)
    for record in fixed_records(column, decision) {
      fixed.push(FixedCell {
        sheet: table.name,
        address: Address { row: table.rows[record], column: column.number },
        cell: column.cells[record],
        reason: cell_reason(decision.roles[record], decision.verdict) else shared_reason,
      })
    }
  }

  fixed
}

// Returns none if the cell is fixed only because its whole column is.
fn cell_reason(role: Role, verdict: Verdict) -> Text? {
  match role {
    :follows => none
    :other_formula if verdict is :no_prevailing_formula => none
    :other_formula => "the formula differs from the column's"
    :typed => "typed over the column's formula"
    :blank => "left blank in a column that has a formula"
    :unsupported(why) => "the formula {why}"
  }
}

pub fn column_reason(table: Table, column: Column, verdict: Verdict) -> Text {
  match verdict {
    :formula(_) => "the column has a formula"
    :no_prevailing_formula => "no supported formula is in more than half of the column"
    :circular => "the column's formula depends on the column itself"
    :differs(mismatch) => {
      place = Address { row: table.rows[mismatch.record], column: column.number }
      exported = column.cells[mismatch.record].text
      "recalculating {place} gives \"{mismatch.recalculated}\", but the export has \"{exported}\""
    }
  }
}

// People will open this list in a spreadsheet, which mustn't run the formulas in it.
pub fn to_csv(fixed: [FixedCell]) -> Text {
  var writer = csv.Writer.for_people(',', line_ending: :lf)
  writer.write_row(["sheet", "cell", "value", "formula", "reason"])
  for each in fixed {
    writer.write_row([each.sheet, "{each.address}", each.cell.text, each.cell.formula, each.reason])
  }

  writer.take_text()
}
