// The files in the new folder, just as they're saved.
import ./database { Database }
import ./fixed_cells { FixedCell }

pub data File { path: Text, text: Text }

pub const schema_file = "schema.json"
pub const fixed_cells_file = "fixed-cells.csv"

pub fn files_of(built: Database, fixed: [FixedCell]) -> List<File> {
  var files: List<File> = [
    File { path: schema_file, text: built.schema() },
    File { path: fixed_cells_file, text: fixed_cells.to_csv(fixed) },
  ]

  for table in built.tables { files.push(File { path: table.file, text: table.to_csv() }) }
  files
}
