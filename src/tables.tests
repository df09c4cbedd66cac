import server/scenarios { read_file, run_command, write_file }
import ./command_fixtures { command, with_export }
import ./fixtures { workbook_of }

test "records follow the rows' order, and not the export's" {
  sheets = export.read_sheets(
    "sheet,cell,value,formula\nS,C10,ten,\nS,A1,Name,\nS,A9,nine,\nS,A2,two,\nS,A4,,\n"
  )
  sheet = tabulate(sheets[0], guess_heading_row(sheets[0]))
  expect sheet.rows == [2, 4, 9, 10]
  expect sheet.columns.map(column => column.heading.text) == ["Name", ""]
  expect sheet.columns[0].cells.map(cell => cell.text) == ["two", "", "nine", ""]
  expect sheet.columns[1].cells.map(cell => cell.text) == ["", "", "", "ten"]
}

test "identical rows stay separate records" {
  expect workbook_of("# S\nName\nAnn\nAnn")[0].rows == [2, 3]
}

test "the first row is taken for headings only if it's mostly typed text" {
  expect workbook_of("# S\n\nName | Team | 2026\nAnn | Red | 5")[0].heading_row == 2
  expect workbook_of("# S\nTax | 0.2\nFee | 5")[0].rows == [1, 2]
  expect workbook_of("# S\n=B9 -> x")[0].heading_row is none
}

// A row that was shaded from end to end is exported as empty cells, all the way to column XFD.
test "empty cells to the right of a sheet don't become fields" {
  var text = "sheet,cell,value,formula\nS,A1,Name,\nS,C2,5,\n"
  for column in 2..=16_384 { text.add("S,{Address { row: 1, column }},,\n") }
  expect tabulate(export.read_sheets(text)[0], 1).columns.size == 3
}

test "a sheet of nothing but empty cells still has its records" with scenarios {
  with_export("", () => {
    write_file("cells.csv", "sheet,cell,value,formula\nS,A1,,\nS,B3,,\n")
    expect run_command(command).exit_code == 0
    expect read_file("new/tables/S.csv") == "Row\n1\n3\n"
  })
}
