// columnize EXPORT --out FOLDER --places N
//
// Reads a workbook's cells, and writes tables whose formulas belong to whole columns.
import cli
import file_trees
import io
import system
import unicode
import ./address { Row }
import ./audit
import ./convert { Conversion }
import ./export { Sheet }
import ./fixed_cells
import ./layout
import ./output { File, fixed_cells_file }
import ./report
import ./tables { Table }
import ./value { Places }

// Turns a workbook's copied cell formulas into column formulas, its lookups into links and its
// conditional sums into rollups. EXPORT is a CSV with the columns sheet, cell, value and formula.
data Options {
  export: cli.File,
  out: cli.File,         // the folder to create for the new tables
  places: Places,        // decimal places to which a formula has to reproduce the export
  headings: List<Text>,  // the row that has a sheet's headings, or SHEET=none
}

Options is cli.Cli {
  export as "EXPORT",
  out as "--out FOLDER",
  places as "--places N",
  headings as "--headings SHEET=ROW"
}

// The ways that a run can fail. Each one holds the message for the user.
type Failure = bad_export(Text) | bad_request(Text) | write_failed(Text)

// Nothing is saved until those very files have passed the audit, against the workbook that was read
// and at the precision that was asked for.
claim before save(_, files) {
  any read_workbook(options) returned workbook {
    audit.check(workbook, _, options.places, files) returned _
  }
}

// The only way that anything is written is as one whole, new folder.
claim never uses files except [files.read, save]

fn run(options: Options) {
  workbook = read_workbook(options)
  conversion = convert.convert(workbook, options.places)
  (files, summary) = write_out(workbook, conversion, options.places)
  audit.check(workbook, conversion, options.places, files) catch flaw {
    panic("nothing was written, as the new tables failed their check: {flaw.what}")
  }

  save(options.out.path(), files) catch e {
    fail Failure.write_failed("can't create the folder: {e.operator_message()}")
  }

  io.with_stdout(add => add(summary)) catch e {
    fail Failure.write_failed("the tables were written, but the summary was lost: {e}")
  }
}

// Returns the files, and the summary that's printed once they're saved.
fn write_out(workbook: [Table], conversion: Conversion, places: Places) -> (List<File>, Text) {
  built = layout.build(workbook, conversion, places)
  fixed = fixed_cells.list(workbook, conversion)
  summary = report.summary(workbook, conversion, built)
    + "{fixed.size.with_noun("fixed cell is", "fixed cells are")} listed in {fixed_cells_file}.\n"
  (output.files_of(built, fixed), summary)
}

fn read_workbook(options: Options) -> List<Table> {
  text = io.read_text(options.export.path()) catch e { fail Failure.bad_request("{e}") }
  sheets = export.read_sheets(text) catch e { fail Failure.bad_export("{e}") }
  if sheets.is_empty() { fail Failure.bad_export("the export has no cells") }

  var heading_rows = sheets.map(sheet => tables.guess_heading_row(sheet))
  for choice in options.headings {
    (sheet, row) = parse_headings(choice, sheets)
    heading_rows[sheet] = row
  }

  List.filled_by(sheets.size, at => tables.tabulate(sheets[at], heading_rows[at]))
}

// Reads SHEET=ROW as the sheet's position and its row of headings.
fn parse_headings(choice: Str, sheets: [Sheet]) -> (Size, Row?) {
  (name, some(number)) = choice.cut_last('=') else fail bad_headings(choice, "expected SHEET=ROW")
  at = sheets.find_where(sheet => unicode.equals_no_case(sheet.name, name))
    else fail bad_headings(choice, "there's no such sheet")
  if number == "none" { return (at, none) }

  row = address.parse_row(number) else fail bad_headings(choice, "expected a row's number, or none")
  if not sheets[at].cells.any((place, _) => place.row == row) {
    fail bad_headings(choice, "that row has no cells")
  }

  (at, row)
}

fn bad_headings(choice: Str, problem: Str) -> Failure {
  :bad_request("--headings {choice}: {problem}")
}

// The folder appears whole or not at all, and never replaces anything.
fn save(folder: Path, files: [File]) {
  claim never uses files except [file_trees.save_tree_with, file_trees.TreeWriter.add_file]
  claim file_trees.save_tree_with.calls.size <= 1

  options = system.TreeOptions { max_total_bytes: Size.largest(), mode: 0o666 }
  file_trees.save_tree_with(folder, options, tree => {
    for file in files { tree.add_file(file.path, fill: add => add(file.text)) }
  })
}

// Prints the message on standard error, with any control characters escaped, and returns the code.
fn report_error(exit_code: u8, message: Str) -> u8 {
  io.report(exit_code, "columnize: {system.unquoted_line(message)}")
}

fn main() -> u8 {
  options = cli.read<Options>("columnize") catch e { return cli.report(e) }
  run(options) catch failure {
    return match failure {
      :bad_export(message) => report_error(1, message)
      :bad_request(message) => report_error(2, message)
      :write_failed(message) => report_error(3, message)
    }
  }

  0
}
