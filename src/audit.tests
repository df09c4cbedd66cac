import ./fixed_cells
import ./fixtures { converted, verdicts, workbook_of }
import ./layout
import ./translate

fn files_for(workbook: [Table], conversion: Conversion) -> List<File> {
  output.files_of(layout.build(workbook, conversion, 2), fixed_cells.list(workbook, conversion))
}

const shop = """
  # Orders
  Item | Count | Price                             | Total        | Fee             | Item count
  pen  | 2     | =VLOOKUP(A2,Items!A:B,2,0) -> 3   | =B2*C2 -> 6  | =Fees!$B$2 -> 3 | =SUMIF(A:A,A2,B:B) -> 5
  ink  | 007   | =VLOOKUP(A3,Items!A:B,2,0) -> 3   | 21.00        | =Fees!$B$2 -> 3 | =SUMIF(A:A,A3,B:B) -> 0
  PEN  | 3     | =VLOOKUP(A4,Items!A:B,2,0) -> 3   | =B4*C4 -> 9  | =Fees!$B$2 -> 3 | =SUMIF(A:A,A4,B:B) -> 5
  pad  | 1     | =VLOOKUP(A5,Items!A:B,2,0) -> 3   |              | =Fees!$B$2 -> 3 | =SUMIF(A:A,A5,B:B) -> 1
  cap  | 1     | =VLOOKUP(A6,Items!A:B,2,0) -> 3   | =B6*C6 -> 3  | =Fees!$B$2 -> 3 | =SUMIF(A:A,A6,B:B) -> 1
  # Items
  Name | Price | Sold
  pen  | 3     | =SUMIFS(Orders!B:B,Orders!A:A,A2,Orders!B:B,">-1") -> 5
  ink  | 3     | =SUMIFS(Orders!B:B,Orders!A:A,A3,Orders!B:B,">-1") -> 0
  pad  | 3     | =SUMIFS(Orders!B:B,Orders!A:A,A4,Orders!B:B,">-1") -> 1
  cap  | 3     | =SUMIFS(Orders!B:B,Orders!A:A,A5,Orders!B:B,">-1") -> 1
  # Fees
  Name | Price | =1+1 -> 2
  post | 3     | =NOW() -> 9
  wrap | 3
  """

// Makes one slip in one of a workbook's files, and returns what the audit says about it.
fn verdict_on(path: Str, right: Str, wrong: Str, grids: Str = shop) -> Text {
  (workbook, conversion) = converted(grids)
  var files = files_for(workbook, conversion)
  edit file = files.first_where(each => each.path == path) else panic("there's no {path}")
  (before, some(after)) = file.text.cut_text(right) else panic("{right} isn't in {file.text}")
  file.text = "{before}{wrong}{after}"
  check(workbook, conversion, 2, files) catch e { return e.what }
  "passed"
}

const orders = "tables/Orders.csv"
const schema = "schema.json"

expect verdict_on(orders, "pen", "pen") == "passed"

test "a record that's lost, repeated, moved or changed is caught" {
  fees = "tables/Fees.csv"
  miscounted = "{fees} doesn't have the schema's number of records"
  expect verdict_on(fees, "3,wrap,3,\n", each("", "3,wrap,3,\n3,wrap,3,\n")) == miscounted
  expect verdict_on(fees, "2,post,3,9\n3,wrap,3,\n", "3,wrap,3,\n2,post,3,9\n")
    == "the records of Fees aren't its rows"
  expect verdict_on(fees, "post,3,", "post,3.0,") == "Fees!B2 doesn't have its exported value"
  expect verdict_on(orders, "'007", "007") == "Orders!B3 doesn't have its exported value"
}

test "a schema that misdescribes the tables is caught" {
  expect verdict_on(schema, `"places": 2`, `"places": 3`) == "the schema has the wrong precision"
  expect verdict_on(schema, `"name": "Orders"`, `"name": "Fees"`) == "the name Fees is used twice"
  expect verdict_on(schema, `"heading_row": 1`, `"heading_row": 2`)
    == "Orders isn't described as it should be"
  expect verdict_on(schema, `"column": "A"`, `"column": "B"`)
    == "the fields of Orders aren't its columns"
  expect verdict_on(schema, `"holds": "number"`, `"holds": "text"`)
    == "Orders!C2 doesn't have its exported value"
  expect verdict_on(schema, "tables/Fees.csv", "tables/Gone.csv") == "tables/Gone.csv is missing"
  expect verdict_on(orders, "Item,Count", "Count,Item")
    == "{orders} doesn't have the schema's fields"
}

test "a slip in a formula is caught, even if today's values would be the same" {
  (right, wrong, column) = each(
    (`{Count} * {Price}`, `{Count} + {Price}`, "D of Orders"),
    (`{Count} * {Price}`, `{Count} * {Fee}`, "D of Orders"),
    (`{Count} * {Price}`, `{Count} * 3`, "D of Orders"),
    (`"link": "Fees"`, `"link": "Items"`, "E of Orders"),
    (`"record": 2`, `"record": 3`, "E of Orders"),
    (`"value": "{Item}"`, `"value": "{Count}"`, "C of Orders"),
    (`"field": "Name"`, `"field": "Price"`, "C of Orders"),
    (`"field": "Count"`, `"field": "Total"`, "C of Items"),
    (`"operator": ">"`, `"operator": ">="`, "C of Items"),
    (`"value": "-1"`, `"value": "0"`, "C of Items"),
    (`"type": "lookup"`, `"type": "stored"`, "C of Orders"),
  )
  expect verdict_on(schema, right, wrong) == "column {column} has another formula"
}

test "a slip in a branch that no record takes is caught" {
  grids = "# S\nN | Capped\n1 | =IF(OR(A2<9,ISNA(A2)),A2,9) -> 1"
  (right, wrong) = each(
    (`IF(OR({N} < 9, ISNA({N})), {N}, 9)`, `{N}`),
    (", 9)", ", FALSE)"),
    ("<", "<="),
    ("OR", "AND"),
    ("ISNA", "ISERROR"),
  )
  expect verdict_on(schema, right, wrong, grids) == "column B of S has another formula"
}

test "a fallback that tests another link is caught" {
  grids = "# S\nN | Found\n1 | =XLOOKUP(A2,A:A,A:A,$A$2) -> 1"
  expect verdict_on(schema, `ISBLANK({S})`, `ISBLANK({S 2})`, grids)
    == "a formula uses a field that it shouldn't"
}

test "a formula that can't be followed is caught" {
  expect verdict_on(schema, `{Count} *`, `{Cost} *`) == "Orders has no field Cost"
  expect verdict_on(schema, `{Count} *`, `{Row} *`) == "a formula uses a field that it shouldn't"
  expect verdict_on(schema, `{Count} *`, `{Count} &`).starts_with("a formula can't be read after")
  expect verdict_on(schema, `{Total (fixed)}))`, `{Count}))`)
    == "a formula has an IF that isn't for its exceptions"
  expect verdict_on(schema, `"many": true`, `"many": false`)
    == "a rollup goes through a link to one of Orders"
}

test "an exception that's lost or altered is caught, and so is a copy that's frozen" {
  (path, right, wrong, place) = each(
    (orders, "21.00,FALSE", ",FALSE", "D3"),
    (orders, "21.00,FALSE", "21,FALSE", "D3"),
    (orders, "21.00,FALSE", "21.00,TRUE", "D3"),
    (orders, ",TRUE", ",FALSE", "D5"),
    (orders, ",,FALSE", ",6,FALSE", "D2"),
    (orders, ",,FALSE", ",,TRUE", "D2"),
    (
      schema,
      `IF(ISBLANK({Total (fixed)}), {Count} * {Price}, {Total (fixed)})`,
      `{Count} * {Price}`,
      "D3",
    ),
  )
  expect verdict_on(path, right, wrong) == "Orders!{place} has the wrong (fixed) or (blank) value"
}

test "a wrong id is caught, even if that record has the same value" {
  groups = "tables/Orders by Item.csv"
  (path, right, wrong, link) = each(
    (orders, "5,2,,FALSE,2,1", "5,3,,FALSE,2,1", "Items in Orders"),
    (orders, "5,2,,FALSE,2,1", "5,,,FALSE,2,1", "Items in Orders"),
    (orders, "5,2,,FALSE,2,1", "5,2,,FALSE,3,1", "Fees in Orders"),
    (orders, "TRUE,2,3", "TRUE,2,4", "Orders by Item in Orders"),
    ("tables/Items.csv", "2 4", "2", "Orders in Items"),
    ("tables/Items.csv", "2 4", "2 3 4", "Orders in Items"),
    ("tables/Items.csv", "0,3", "0,", "Orders in Items"),
    (groups, "2 4", "2 4 4", "Orders by Item in Orders"),
    (groups, "pad", "pod", "Orders by Item in Orders"),
    (groups, "3,pad", "4,pad", "Orders by Item in Orders"),
  )
  expect verdict_on(path, right, wrong) == "{link} links to the wrong records"
}

test "a fixed cell that's missing from the list, or is listed wrongly, is caught" {
  list = "fixed-cells.csv"
  typed = "Orders,D3,21.00,,typed over the column's formula\n"
  wrong = each("", "Orders,D3,21,,typed\n", "Orders,D2,21.00,,typed\n", "Orders,D3,21.00,,\n")
  expect verdict_on(list, typed, wrong) == "Orders!D3 isn't listed as it should be"
  expect verdict_on(list, typed, typed + typed) == "Orders!D5 isn't listed as it should be"
  expect verdict_on(list, "=1+1", "=1+2") == "Fees!C1 isn't listed as it should be"
  expect verdict_on(list, "=NOW()", "") == "Fees!C2 isn't listed as it should be"
  expect verdict_on(list, "function NOW\"\n", "function NOW\"\nFees,B2,3,,typed\n")
    == "Fees!B2 is listed, but isn't fixed"
}

// A false alarm would leave someone with no tables at all, so the rest try workbooks that are odd.
fn audit_of(workbook: [Table]) -> Text {
  conversion = convert.convert(workbook, 2)
  check(workbook, conversion, 2, files_for(workbook, conversion)) catch e { return e.what }
  "passed"
}

table Piece  | text: Str {
  quote      | "\""
  apostrophe | "'"
  open       | "\{"
  close      | "}"
  comma      | ","
  semicolon  | ";"
  line_feed  | "\n"
  carriage   | "\r"
  tab        | "\t"
  space      | " "
  equals     | "="
  minus      | "-"
  hash       | "#"
  digit      | "5"
  zero       | "0"
  letter     | "É"
  truth      | "true"
  error      | "#N/A"
  huge       | "1e30"
  tiny       | "1e-30"
  mark       | "\u{feff}"
  nul        | "\u{0}"
}

type Word = List<Piece> where it.size <= 3
type Typing = inferred | text | error

test "any names and values pass" (words: [Word; 6], extra: Text, typing: Typing) {
  [sheet, heading, key, other, typed, literal] =
    words.map(w => w.map(p => p.text).join(""))[..] else panic("there are six")
  kind = match typing {
    :text => "text"
    :error if key.starts_with("#") => "error"
    else => ""
  }

  var writer = csv.Writer.for_programs(',')
  name = "{sheet}S"
  quoted = "\"{literal.replace("\"", "\"\"")}\""
  writer.write_row(["sheet", "cell", "value", "formula", "type"])
  for column in ["A", "B", "C"] { writer.write_row([name, "{column}1", heading, "", ""]) }
  writer.write_row([name, "D1", extra, "", ""])
  for row in 2..=4 {
    writer.write_row([name, "A{row}", if row == 4 { other } else { key }, "", ""])
    writer.write_row([name, "B{row}", key, "", kind])
    for column, formula in [
      "=VLOOKUP(B{row},B:B,1,0)",
      "=SUMIF(B:B,B{row},A:A)",
      "=SUMIF(A:A,{quoted})",
      "=$A$1",
      "={quoted}",
      "=B{row}",
      "=IF($A$1<B{row},$A$1,{quoted})",
      "=SUMIF(B:B,IFNA({quoted},0),A:A)",
    ] {
      writer.write_row([name, "{Address { row, column: column + 3 }}", "", formula, ""])
    }
  }

  sheets = export.read_sheets(writer.take_text()) catch e { panic("{e}") }
  var workbook = [tables.tabulate(sheets[0], 1)]
  expect audit_of(workbook) == "passed"

  // With up-to-date values the columns become formulas, and then one cell of each is typed over.
  var table = copy workbook[0]
  for edit column in table.columns[2..] {
    translated = translate.translate(workbook, 0, 2, column.cells[0].formula) catch _ { continue }
    for record, held in recalculate.exported_values(workbook)
        .recalculate(0, translated.spelling.formula()) {
      column.cells[record].text = "{held}"
      column.cells[record].value = if "{held}".is_empty() { Value.blank } else { held }
    }

    column.cells[2] = Cell { text: typed, value: value.infer(typed) }
  }

  expect audit_of([table]) == "passed"
}

test "a group whose key is empty text passes" {
  expect audit_of(workbook_of("""
    # Costs
    Cost | Team                  | Team total
    1    | =IF(A2=1,"","a") ->   | =SUMIF(B:B,B2,A:A) -> 2
    1    | =IF(A3=1,"","a") ->   | =SUMIF(B:B,B3,A:A) -> 2
    5    | =IF(A4=1,"","a") -> a | =SUMIF(B:B,B4,A:A) -> 5
    """))
    == "passed"
}

test "the deepest formulas that a spreadsheet allows pass" {
  cell = each(
    "=1" + "^1".repeat(4095) + " -> 1",
    "=1" + "*1".repeat(4095) + " -> 1",
    "=" + "-".repeat(8190) + "1 -> 1",
    "=1" + "=1".repeat(4095) + " -> FALSE",
    "=" + "IF(0,0,".repeat(500) + "1" + ")".repeat(500) + " -> 1",
    "=" + "XLOOKUP(".repeat(100) + "A2" + ",A:A,A:A,0)".repeat(100) + " -> Ann",
    "=1" + "%".repeat(8190) + " -> 0",
  )
  grids = "# S\nName | Deep\nAnn | {cell}"
  expect verdicts(grids) == "stored formula"
  expect audit_of(workbook_of(grids)) == "passed"
}
