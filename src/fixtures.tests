// Small workbooks for tests, written as grids, and what each step of the program makes of them.
import csv
import ./address { Address }
import ./convert { Conversion }
import ./database { NewTable }
import ./export
import ./fixed_cells { FixedCell }
import ./layout
import ./spelling { Spelling }
import ./tables { ColumnId, Table }
import ./translate { translate }
import ./value { Places }

// Turns grids into an export. A line such as "# Orders" starts a sheet, and each line after it is a
// row, with | between the cells. A formula is followed by its value, as in "=A2*2 -> 14".
pub fn export_of(grids: Str) -> Text {
  var writer = csv.Writer.for_programs(',', line_ending: :lf), sheet = "", row = 0
  writer.write_row(["sheet", "cell", "value", "formula"])
  for line in grids.lines() {
    if line.strip_prefix("# ") is some(name) {
      sheet = name
      row = 0
      continue
    }

    row += 1
    for at, cell in line.split('|').list() {
      if cell.is_blank() { continue }
      place = "{Address { row, column: at + 1 }}"
      (first, second) = cell.cut_text("->")
      if second is some(value) {
        writer.write_row([sheet, place, value.trim(), first.trim()])
      } else {
        writer.write_row([sheet, place, first.trim(), ""])
      }
    }
  }

  writer.take_text()
}

pub fn workbook_of(grids: Str) -> List<Table> {
  sheets = export.read_sheets(export_of(grids)) catch e { panic("{e}") }
  sheets.map(sheet => tables.tabulate(sheet, tables.guess_heading_row(sheet)))
}

// Translates a formula that stands in row 2 of the first sheet.
pub fn translated(workbook: [Table], cell_formula: Str) -> Spelling {
  translate(workbook, 0, 2, cell_formula).spelling catch e { panic("{e.why}") }
}

pub fn converted(grids: Str, places: Places = 2) -> (List<Table>, Conversion) {
  workbook = workbook_of(grids)
  conversion = convert.convert(workbook, places)
  (workbook, conversion)
}

pub fn tables_of(grids: Str) -> List<NewTable> {
  (workbook, conversion) = converted(grids)
  layout.build(workbook, conversion, 2).tables
}

pub fn fixed_cells_of(grids: Str) -> List<FixedCell> {
  (workbook, conversion) = converted(grids)
  fixed_cells.list(workbook, conversion)
}

// Returns a word for each column of the first sheet.
pub fn verdicts(grids: Str, places: Places = 2) -> Text {
  (_, conversion) = converted(grids, places)
  conversion.decisions[0]
    .map(decision => match decision.verdict {
      :formula(_) => "formula"
      :no_prevailing_formula => "stored"
      :circular => "circular"
      :refused(:has_pattern(found)) => "pattern({found.record}, {found.key})"
      :refused(:may_be_number(record, condition)) => "may_be_number({record}, {condition})"
      :refused(:differs(mismatch)) => "differs({mismatch.record}, {mismatch.recalculated})"
      :refused(:strays(stray)) => "strays({stray.record}, {stray.row})"
    })
    .join(" ")
}

// Returns why the first sheet's last column is fixed, or none if it becomes a formula.
pub fn why_fixed(grids: Str) -> Text? {
  (workbook, conversion) = converted(grids)
  id = ColumnId { table: 0, column: workbook[0].columns.size - 1 }
  verdict = conversion.decision(id).verdict
  if verdict is :formula(_) { return none }
  fixed_cells.column_reason(workbook[0], workbook[0].columns[id.column], verdict)
}
