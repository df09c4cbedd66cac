import server/scenarios
import ./command_fixtures { summary_of }
import ./export
import ./fixtures { verdicts, workbook_of }

const shop = """
  # Orders
  Item | Count | Price | | Fee
  pen  | 2     | 3     | | 1
  ink  | 4     | 5     | | 1
  # Items
  Name | Price | Kind
  pen  | 3     | a
  ink  | 5     | b
  """

// Translates a formula that stands in this row of Orders.
fn in_row(row: Row, cell_formula: Str) -> Spelling {
  translate(workbook_of(shop), 0, row, cell_formula).spelling
}

fn refusal(cell_formula: Str) -> Text {
  _ = in_row(2, cell_formula) catch e { return e.why }
  "none"
}

fn orders(column: Size) -> Spelling { :field(ColumnId { table: 0, column }) }

test "copies of a formula are the same column formula, however they're spelled" {
  expect in_row(2, "=B2*C2") == :binary(:multiply, orders(1), orders(2))
  expect in_row(3, each("=B3*C3", "=$b3 * (orders!$C3)")) == in_row(2, "=B2*C2")
  expect in_row(3, "=B3*C3*1.2") != in_row(2, "=B2*C2*1.1")
}

test "a sum across the row skips columns that hold nothing" {
  expect in_row(2, "=SUM(C2:Z2,B2)") == :sum([orders(2), orders(3), orders(1)], true)
  expect in_row(2, "=ROUND(-B2,C2)").formula().inputs().map(id => id.column) == [1, 2]
}

test "a cell with no field is left out only where it's added" {
  expect in_row(2, each("=C2+D2+E2", "=D2+C2+(Z2+E2)", "=C2+E2+Items!$D$2")) == in_row(2, "=C2+E2")
  expect in_row(2, "=SUM(C2,D2,E2)") == in_row(2, "=SUM(C2:E2)")
  expect refusal(each("=C2-D2", "=C2*D2", "=C2+-D2", "=SUM(C2,IF(1,D2))"))
    == "refers to column D of Orders, which is empty"
  expect refusal("=C2+D3") == "refers to Orders!D3, which is in another record"
}

test "a range along an anchored row is its anchored cells, in order" {
  expect in_row(each(2, 3), "=SUM(C$2:E$2)") == in_row(2, "=SUM($C$2,$E$2)")
  expect in_row(2, "=SUM(Items!$A$1:$B$1)") == in_row(2, "=SUM(Items!$A$1,Items!$B$1)")
  expect refusal("=SUM(Items!$B$2:$C$3)") == "adds up other rows"
  expect refusal("=SUM($B$2:C2)") == "adds up an anchored range"
  expect refusal("=SUM($B$9:$C$9)") == "refers to Orders!B9, which is in an empty row"
}

test "a SUM along an anchored row is its anchored cells" with scenarios {
  grids = """
    # Rates
    Year | Tax | Duty
    2027 | 0.2 | 0.05
    # Orders
    Net | Due                               | Check
    100 | =A2*(Rates!$B$2+Rates!$C$2) -> 25 | =A2*SUM(Rates!$B$2:$C$2) -> 25
    40  | =A3*SUM(Rates!$B$2:$C$2) -> 10    | =A3*SUM(Rates!$B$2:$C$2) -> 10
    """
  expect summary_of(grids) == [
    "Rates: 1 record, headings from row 1",
    "Orders: 2 records, headings from row 1",
    `  Due = {Net} * ({Tax (from Rates)} + {Duty (from Rates)})`,
    `  Check = {Net} * SUM({Tax (from Rates)}, {Duty (from Rates)})`,
    "  Rates links to Rates, row 2",
    "  Tax (from Rates) looks up Tax through Rates",
    "  Duty (from Rates) looks up Duty through Rates",
    "0 fixed cells are listed in fixed-cells.csv.",
  ]
}

test "a ledger with one entry doesn't lose its running total" {
  expect verdicts("""
    # S
    Amount | Balance            | Share                   | Share of the first
    5      | =SUM($A$2:A2) -> 5 | =A2/SUM($A$2:$A$3) -> 1 | =A2/SUM($A$2:$A$2) -> 1
    """)
    == "stored stored stored formula"
}

test "a formula that reaches outside its record is refused" {
  expect refusal("=B3") == "refers to Orders!B3, which is in another record"
  expect refusal("=Items!B2") == "refers to Items!B2, which is in another record"
  expect refusal(each("=SUM(B2:B3)", "=SUM(B:B)", "=SUM(Items!B2:C2)")) == "adds up other rows"
  expect refusal("=B2:C2") == "uses a range as a value"
  expect refusal("=D2") == "refers to column D of Orders, which is empty"
  expect refusal("=Gone!A2") == "refers to the sheet Gone, which isn't in the export"
  expect refusal("=ifs(B2,1)") == "uses the function IFS"
  expect refusal("=ROUND(B2)") == "gives ROUND unsupported arguments"
}

test "an IF with two arguments gets FALSE as its third" {
  expect in_row(2, "=if(B2,C2)") == :choice(orders(1), orders(2), :constant(:boolean(false)))
}

test "a condition with too few or too many arguments is refused" {
  call = each("IF(B2)", "IF(B2,1,2,3)", "AND()", "OR()", "NOT(B2,C2)", "ISBLANK()", "IFNA(B2)")
  expect refusal("={call}") == "gives {call.cut('(').0} unsupported arguments"
}

test "a branch that's never taken has to convert too" {
  expect refusal("=IF(TRUE,1,NOW())") == "uses the function NOW"
}

test "each way to write an exact lookup gives the same link" {
  key = Key { wanted: orders(0), column: ColumnId { table: 1, column: 0 } }
  expect in_row(
    2,
    each(
      "=VLOOKUP(A2,Items!$A$2:$C$3,2,FALSE)",
      "=VLOOKUP(A2,Items!A:B,2,0)",
      "=INDEX(Items!B:B,MATCH(A2,Items!A:A,0))",
      "=INDEX(Items!A2:C3,MATCH(A2,Items!A2:A3,0),2)",
      "=_xlfn.XLOOKUP(A2,Items!A:A,Items!B:B)",
    ),
  ) == :search(:lookup(key, ColumnId { table: 1, column: 1 }))
}

test "a lookup that no link could do is refused" {
  expect refusal(
    each(
      "=VLOOKUP(A2,Items!A:B,2)",
      "=VLOOKUP(A2,Items!A:B,2,TRUE)",
      "=INDEX(Items!B:B,MATCH(A2,Items!A:A))",
      "=INDEX(Items!B:B,MATCH(A2,Items!A:A,1))",
    )
  ) == "has a lookup that isn't exact"
  expect refusal("=VLOOKUP(A2,Items!A:B,{each(0, 3)},0)") == "looks outside its range"
  expect refusal("=VLOOKUP(A2,Items!A:B,B2,0)") == "calculates which column to look up"
  expect refusal("=XLOOKUP(A2,Items!A:A,{each("B:B", "Items!B2:B9")})")
    == "has ranges that don't line up"
  expect refusal("=XLOOKUP(A2,Items!A:A,Items!B:C)") == "has a range that isn't one column"
  expect refusal("=XLOOKUP(A2,Items!A:A,Items!B:B,0,1)") == "gives XLOOKUP unsupported arguments"
  expect refusal("=VLOOKUP(A2,$A$1:B2,2,0)") == "has a range that changes size as it's copied"
}

test "an anchored cell is the same one for every record, even its own" {
  expect in_row(each(2, 3), "=C$2") == :anchored(0, ColumnId { table: 0, column: 2 })
  expect in_row(2, "=Items!$B$3") == :anchored(1, ColumnId { table: 1, column: 1 })
  expect in_row(2, "=$B$1") == :constant(:text("Count"))
  expect refusal("=$B$9") == "refers to Orders!B9, which is in an empty row"
}

test "SUMIF and SUMIFS give the same rollup" {
  expect in_row(2, "=SUMIF(Items!A:A,A2,Items!B:B)")
    == in_row(3, "=SUMIFS(Items!B2:B3,Items!A2:A3,A3)")
  expect in_row(2, `=SUMIFS(Items!B:B,Items!A:A,A2,Items!C:C,"a")`).formula().inputs().size == 4
}

test "a sum that no rollup could do is refused" {
  expect refusal("=SUMIF($A$2:A2,A2,$B$2:B2)") == "has a range that changes size as it's copied"
  expect refusal("=SUMIF(A2:A3,A2,B3:B4)") == "has ranges that don't line up"
  expect refusal("=SUMIFS(B:B,A:A,A2,C:C)") == "gives SUMIFS unsupported arguments"
  expect refusal("=SUMIF(A:A)") == "gives SUMIF unsupported arguments"
}

test "an error that no formula could spell isn't copied from a heading" {
  sheets = export.read_sheets("sheet,cell,value,formula,type\nS,A1,#1) + 2,,error\nS,A2,1,,\n")
  expect translate([tables.tabulate(sheets[0], 1)], 0, 2, "=$A$1") fails Unsupported {
    why: "uses the unknown error #1) + 2",
  }
}

// Returns a reference as it reads once its formula has been copied this many rows down.
fn moved(column: Str, end: (Int, Bool), rows_down: Int) -> Text {
  (row, is_anchored) = end
  if is_anchored { "{column}${row}" } else { "{column}{row + rows_down}" }
}

// A new record gets the column's formula, where a new row would have got a copy of the cell's.
test "a formula is accepted only if its copy in the next row is the same column formula" {
  top = (each(1..=3), each(true, false))
  bottom = (each(1..=3), each(true, false))
  shape = each("=TOP", "=SUM(TOP:END)", "=VLOOKUP(A_,TOP:END,2,0)", "=SUMIF(TOP:LOW,A_)")
  copies = [0, 1].map(
    down => shape
      .replace("TOP", moved("B", top, down))
      .replace("LOW", moved("B", bottom, down))
      .replace("END", moved("C", bottom, down))
      .replace("_", "{2 + down}")
  )

  first = in_row(2, copies[0]) catch _ { return }
  expect in_row(3, copies[1]) == first
}

// LibreOffice saves every FALSE this way.
test "a lookup that ends in FALSE() is exact" {
  expect in_row(2, "=VLOOKUP(A2,Items!A:B,2,FALSE())") == in_row(2, "=VLOOKUP(A2,Items!A:B,2,0)")
}
