// Reads the export, which is a CSV with a line for each cell.
import csv
import ./address { Address }
import ./letter_case { fold_case }
import ./value { Value }

pub data Cell {
  text: Text = "",  // The value just as it was exported, which is what gets written out again.
  value: Value = :blank,
  formula: Text = "",  // This is empty if the value was typed.
}

pub fn Cell.has_formula(self) -> Bool { not @formula.is_empty() }

pub fn Cell.is_empty(self) -> Bool { @value is :blank and not @has_formula() }

pub data Sheet { name: Text, cells: Map<Address, Cell> }

pub data BadExport { line: Int, problem: Text }

pub BadExport is Shown {
  fn text(self) -> Text { "line {@line}: {@problem}" }
}

const required_columns: List<Text> = ["sheet", "cell", "value", "formula"]

// Returns the sheets in the order that they first appear. Cells may come in any order.
pub fn read_sheets(text: Str) -> List<Sheet> {
  read_lines(text) catch csv.ParseError(e) {
    fail BadExport { line: e.line, problem: "{e.kind.message()}" }
  }
}

fn read_lines(text: Str) -> List<Sheet> {
  var reader = csv.named_reader(text, ',')
  reader.rename_columns(name => name.trim().lower_ascii())
  if required_columns.first_where(name => not reader.names.has(name)) is some(name) {
    fail BadExport { line: 1, problem: "there's no column named {name}" }
  }

  var sheets = Map<Text, Sheet>()
  while reader.next() {
    name = field(reader, "sheet")
    if name.is_empty() { fail problem_at(reader, "the sheet has no name") }
    place = address.parse(field(reader, "cell"))
      else fail problem_at(reader, "\"{field(reader, "cell")}\" isn't a cell, such as B2")

    edit sheet = sheets.get_or_insert_by(fold_case(name), () => Sheet { name, cells: Map() })
    if sheet.cells.has(place) { fail problem_at(reader, "{name}!{place} is listed twice") }
    sheet.cells[place] = read_cell(reader)
  }

  // Moving them out saves a copy of every cell.
  var list = List<Sheet>()
  for _, sheet in take sheets { list.push(sheet) }
  list
}

fn read_cell(reader: csv.Reader) -> Cell {
  text = field(reader, "value")
  kind = reader.get("type") else ""
  formula = field(reader, "formula").trim()
  Cell {
    text,
    value: typed_value(text, kind)
      else fail problem_at(reader, "\"{text}\" can't be read as type \"{kind}\""),
    formula: if only_repeats(formula, text.trim()) { "" } else { formula },
  }
}

// Some exporters repeat a typed value where its formula would be. They may spell it another way
// there, or give only the fifteen digits that a spreadsheet shows.
fn only_repeats(formula: Str, text: Str) -> Bool {
  if formula.starts_with("=") { return false }
  if formula == text { return true }
  if value.parse_boolean(formula) is some(boolean) { return value.parse_boolean(text) == boolean }
  formula.to_float() is some(a) and text.to_float() is some(b) and (a - b).abs() <= a.abs() * 1e-14
}

fn typed_value(text: Str, kind: Str) -> Value? {
  if text.is_empty() { return Value.blank }
  match kind {
    "" => value.infer(text)
    "text" => Value.text(text)
    "number" => value.of_float(try text.to_float())
    "boolean" => Value.boolean(try value.parse_boolean(text))
    "error" if text.starts_with("#") => Value.error(text)
    else => none
  }
}

fn field(reader: csv.Reader, name: Str) -> Str {
  reader.get(name) else panic("the header has each required column")
}

fn problem_at(reader: csv.Reader, problem: Str) -> BadExport {
  BadExport { line: reader.line, problem }
}
