import ./fixtures { workbook_of }

const grids = """
  # Orders
  Item | Count | Price | | Fee
  pen  | 2     | 3     | | 1
  ink  | 4     | 5     | | 1
  # Items
  Name | Price | Kind
  pen  | 3     | a
  ink  | 5     | b
  """

// Translates a formula that stands in this row of Orders.
fn in_row(row: Row, cell_formula: Str) -> Formula {
  translate(workbook_of(grids), 0, row, cell_formula)
}

fn refusal(cell_formula: Str) -> Text {
  _ = in_row(2, cell_formula) catch e { return e.why }
  "none"
}

fn orders(column: Size) -> Formula { :field(ColumnId { table: 0, column }) }

test "copies of a formula are the same column formula, however they're spelled" {
  expect in_row(2, "=B2*C2") == :binary(:multiply, orders(1), orders(2))
  expect in_row(3, each("=B3*C3", "=$b3 * (orders!$C3)")) == in_row(2, "=B2*C2")
  expect in_row(3, "=B3*C3*1.2") != in_row(2, "=B2*C2*1.1")
}

test "a sum across the row skips columns that hold nothing" {
  expect in_row(2, "=SUM(C2:Z2,B2)") == :sum([orders(2), orders(3), orders(1)])
  expect in_row(2, "=ROUND(-B2,C2)").inputs().map(id => id.column) == [1, 2]
}

test "a formula that reaches outside its record is refused" {
  expect refusal("=B3") == "refers to Orders!B3, which is in another record"
  expect refusal("=Items!B2") == "refers to Items!B2, which is in another record"
  expect refusal(each("=SUM(B2:B3)", "=SUM(B:B)", "=SUM(Items!B2:C2)")) == "adds up other rows"
  expect refusal("=B2:C2") == "uses a range as a value"
  expect refusal("=D2") == "refers to column D of Orders, which is empty"
  expect refusal("=Gone!A2") == "refers to the sheet Gone, which isn't in the export"
  expect refusal("=if(B2,1,2)") == "uses the function IF"
  expect refusal("=ROUND(B2)") == "gives ROUND unsupported arguments"
}
