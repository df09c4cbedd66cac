// Small workbooks for tests, written as grids.
import csv
import ./address { Address }
import ./export
import ./tables { Table }

// Turns grids into an export. A line such as "# Orders" starts a sheet, and each line after it is a
// row, with | between the cells. A formula is followed by its value, as in "=A2*2 -> 14".
pub fn export_of(grids: Str) -> Text {
  var writer = csv.Writer.for_programs(',', line_ending: :lf), sheet = "", row = 0
  writer.write_row(["sheet", "cell", "value", "formula"])
  for line in grids.lines() {
    if line.strip_prefix("# ") is some(name) {
      sheet = name
      row = 0
      continue
    }

    row += 1
    for at, cell in line.split('|').list() {
      if cell.is_blank() { continue }
      place = "{Address { row, column: at + 1 }}"
      (first, second) = cell.cut_text("->")
      if second is some(value) {
        writer.write_row([sheet, place, value.trim(), first.trim()])
      } else {
        writer.write_row([sheet, place, first.trim(), ""])
      }
    }
  }

  writer.take_text()
}

pub fn workbook_of(grids: Str) -> List<Table> {
  sheets = export.read_sheets(export_of(grids)) catch e { panic("{e}") }
  sheets.map(sheet => tables.tabulate(sheet, tables.guess_heading_row(sheet)))
}
