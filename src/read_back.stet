// Reads the new folder's files as README.md describes them, knowing nothing of how they were made.
import csv
import json
import ./database { Database, Field, NewTable }
import ./output { File }
import ./value { Value }

// Something that's wrong with the files. Only a bug in this program can cause one.
pub data Flaw { what: Text }

pub fn flaw(what: Str) -> Flaw { Flaw { what } }

pub fn text_of(files: [File], path: Str) -> Str {
  from files

  at = files.find_where(file => file.path == path) else fail flaw("{path} is missing")
  files[at].text
}

// Returns the schema, with each field's cells filled in from its table's CSV.
pub fn load(files: [File]) -> Database {
  var loaded = json.decode<Database>(text_of(files, output.schema_file)) catch e {
    fail flaw("the schema can't be read: {e}")
  }

  for edit table in loaded.tables {
    fill_cells(edit table, text_of(files, table.file)) catch csv.ParseError(e) {
      fail flaw("{table.file} can't be read: {e}")
    }
  }

  loaded
}

fn fill_cells(edit table: NewTable, text: Str) {
  var reader = csv.named_reader(text, ',')
  if reader.names != table.fields.map(field => field.name) {
    fail flaw("{table.file} doesn't have the schema's fields")
  }

  while reader.next() {
    for at, cell in reader.row { table.fields[at].cells.push(cell) }
  }

  if table.fields.first()?.cells.size != table.record_count {
    fail flaw("{table.file} doesn't have the schema's number of records")
  }
}

// Returns a record's value in a field, and its text without any mark. Returns none if the cell
// isn't of the kind that the field holds.
pub fn value_in(field: Field, record: Size) -> (Value, Str)? {
  text = field.cells[record][..]
  if text.is_empty() { return (Value.blank, text) }
  match try field.holds {
    :text => (Value.text(text), text)
    :number => (value.of_float(try text.to_float()), text)
    :boolean => (Value.boolean(try value.parse_boolean(text)), text)
    :mixed => if text.strip_prefix("'") is some(rest) {
      (Value.text(rest), rest)
    } else {
      (unmarked_value(text), text)
    }
  }
}

fn unmarked_value(text: Str) -> Value {
  if text.starts_with("#") { return :error(text) }
  if value.parse_boolean(text) is some(boolean) { return :boolean(boolean) }
  if text.to_float() is some(float) { value.of_float(float) } else { :text(text) }
}
