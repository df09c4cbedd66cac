// Checks that fixed-cells.csv has a line for each fixed cell, in order, and no others.
part of audit

fn check_list(workbook: [Table], conversion: Conversion, text: Str) {
  check_lines(workbook, conversion, text) catch csv.ParseError(e) {
    fail flaw("the list of fixed cells can't be read: {e}")
  }
}

fn check_lines(workbook: [Table], conversion: Conversion, text: Str) {
  var lines = csv.named_reader(text, ',')
  if lines.names != ["sheet", "cell", "value", "formula", "reason"] {
    fail flaw("the list of fixed cells has the wrong headings")
  }

  for id in tables.column_ids(workbook) {
    table = workbook[id.table]
    column = table.columns[id.column]
    if table.heading_row is some(row) and column.heading.has_formula() {
      check_next_line(edit lines, table, column, row, column.heading)
    }

    // By now the tables are known to calculate just the cells that the decision says they do.
    decision = conversion.decision(id)
    for record, cell in column.cells {
      is_listed = if decision.verdict is :formula(_) {
        not decision.is_calculated(record)
      } else {
        cell.has_formula()
      }

      if is_listed {
        check_next_line(edit lines, table, column, table.rows[record], cell)
      }
    }
  }

  if lines.next() {
    fail flaw("{lines.row[0]}!{lines.row[1]} is listed, but isn't fixed")
  }
}

fn check_next_line(edit lines: csv.Reader, table: Table, column: Column, row: Row, cell: Cell) {
  place = "{Address { row, column: column.number }}"
  is_right = lines.next()
    and lines.row[..4].map(csv.unescape_formula) == [table.name, place, cell.text, cell.formula]
    and not lines.row[4].is_blank()
  if not is_right {
    fail flaw("{table.name}!{place} isn't listed as it should be")
  }
}
