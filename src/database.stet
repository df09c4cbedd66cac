// The new tables, and the files that they're written as.
import csv
import format
import json { Json }
import unicode
import ./address { Row }
import ./names { Names }
import ./value { Places, Value }

pub data Database { places: Places, tables: List<NewTable> }

pub data NewTable {
  name: Text,
  file: Text,
  record_count: Size,
  heading_row: Row? = none,
  groups: Text? = none,  // This is set if the table isn't a sheet, but groups another's records.
  fields: List<Field> = [],
}

pub data Field {
  name: Text,
  definition: format.Flat<Definition>,
  column: Text? = none,  // The letters of the sheet's column, unless the field is a new one.
  holds: Kind? = none,
  cells: List<Text> = [],  // One for each record.
}

pub type Definition =
  | id
  | stored
  | formula(FormulaField)
  | link(LinkField)
  | lookup(LookupField)
  | rollup(RollupField)

pub data FormulaField { formula: Text }

// A link's cells hold the ids of records in `table`. They were chosen by `matches`, unless
// they're all the one `record`.
pub data LinkField {
  table: Text,
  many: Bool = false,
  matches: List<Match>? = none,
  record: Row? = none,
  inverse: Text? = none,  // The link in `table` that joins the same records the other way.
}

// `value` is a formula in the link's own table, and `field` is in the linked one.
pub data Match { value: Text, field: Text }

pub data LookupField { link: Text, field: Text }

// The total of `field`, over the linked records that pass every filter.
pub data RollupField { link: Text, field: Text, filters: List<FieldFilter> }

// `value` is a constant, as a formula would have it.
pub data FieldFilter { field: Text, operator: Text, value: Text }

pub type Kind = number | text | boolean | mixed

Database is Json
NewTable is Json
Field is Json { skip cells }
Definition is Json { tag = :member("type") }

// Makes a field from each record's value, and the text that the value was exported as.
pub fn field_of(name: Str, take definition: Definition, values: [(Value, Text)]) -> Field {
  // Each record gets a cell, which has its own value as it was exported.
  claim result.cells.size == values.size
  claim every at in 0..values.size { is_written_as(values[at].0, values[at].1, result.cells[at]) }

  kind = common_kind(values)
  cells = values.map(((held, text)) => {
    is_marked = kind is :mixed and held is :text(_) and is_mistakable(text)
    if is_marked { "'{text}" } else { text }
  })

  Field { name, definition: format.Flat(definition), holds: kind, cells }
}

// Says whether a cell has a value's exported text. Only a text value may have a ' put before it.
pub spec fn is_written_as(held: Value, exported: Str, cell: Str) -> Bool {
  cell == exported or (held is :text(_) and cell.bytes == ['\''] + exported.bytes)
}

fn common_kind(values: [(Value, Text)]) -> Kind {
  var common: Kind? = none
  for (held, _) in values {
    kind: Kind = match held {
      :blank => continue
      :number(_) => :number
      :text("") => :mixed  // Only a mark can tell it from a blank.
      :text(_) => :text
      :boolean(_) => :boolean
      :error(_) => :mixed
    }

    if common is some(earlier) and earlier != kind { return :mixed }
    common = kind
  }

  common else :text
}

// Says whether text could be taken for another kind of value in a field that has several.
fn is_mistakable(text: Str) -> Bool {
  text.bytes is [] | ['\'' | '#', ..]
    or text.to_float() is not none
    or value.parse_boolean(text) is not none
}

// A sheet's name can be anything, so its file's name keeps only plain characters.
pub fn file_name(edit files: Names, table_name: Str) -> Text {
  var stem = ""
  for c in table_name.first_bytes(100).chars {
    stem.push_char(if unicode.is_letter(c) or c is '0'..='9' | ' ' | '-' { c } else { '_' })
  }

  "tables/{files.reserve(stem)}.csv"
}

pub fn Database.schema(self) -> Text { json.pretty(json.encode(self)) + "\n" }

pub fn NewTable.to_csv(self) -> Text {
  var writer = csv.Writer.for_programs(',', line_ending: :lf)
  writer.write_row(@fields.map(field => field.name))
  for record in 0..@record_count {
    for field in @fields { writer.write_cell(field.cells[record]) }
    writer.end_row()
  }

  writer.take_text()
}
