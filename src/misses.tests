import ./fixtures { translated, workbook_of }

const grids = """
  # Orders
  Item  | Free
  pen   | 0
  pne   | 1
  quill | 0
        | 0
  #N/A  | 0
  0     | maybe
  FALSE | #REF!
  # Old
  Item  | Like
  quill | pen
  # Items
  Item | Like
  pen  | #N/A
  """

// Copies a formula down Orders from row 2. OLD and ITEMS stand for lookups of the item there.
fn missed(cell_formula: Str) -> Text {
  workbook = workbook_of(grids)
  written = cell_formula
    .replace("OLD", "VLOOKUP(A2,Old!A:B,2,0)")
    .replace("ITEMS", "VLOOKUP(A2,Items!A:B,2,0)")
  formula = translated(workbook, written)
  find(recalculate.exported_values(workbook), 0, formula, List.filled(7, Role.follows))
    .map(each => "{each.count} in {workbook[each.table].name} from row {each.first + 2}")
    .join(", ")
}

test "a record is counted once for each table, wherever its lookups stand" {
  formula = each(
    "=ITEMS",
    "=ITEMS+ITEMS",
    "=1/0+ROUND(1,-ITEMS)",
    "=IF(ISNA(ITEMS),0,ITEMS)",
    "=OR(TRUE,SUM(ITEMS)>1)",
    "=IFERROR(ITEMS,XLOOKUP(A2,Items!A:A,Items!A:A,0))",
    "=SUMIF(Old!A:A,ITEMS)",
  )
  expect missed(formula) == "4 in Items from row 3"
}

test "tables come in the order of the sheets" {
  expect missed("=ITEMS+OLD") == "4 in Old from row 2, 4 in Items from row 3"
}

test "sums, anchored cells and keys that name nothing aren't counted" {
  expect missed(each("=SUMIF(Old!A:A,A2)", "=Items!$B$2", `=VLOOKUP("",Old!A:B,2,0)`)) == ""
  expect missed("=VLOOKUP(OLD,Items!A:B,2,0)") == "4 in Old from row 2"
}

test "only the branch that's taken counts, and a bad condition takes neither" {
  expect missed("=IF(B2,ITEMS,0)") == "1 in Items from row 3"
  expect missed("=IF(B2,0,ITEMS)") == "1 in Items from row 4"
  expect missed("=IF(NOT(B2),ITEMS,ITEMS)") == "2 in Items from row 3"
  expect missed("=IF(B2,IF(B2,0,ITEMS),0)") == ""
}

test "a fallback counts only for the records that fall back" {
  expect missed("=IFERROR(-B2,ITEMS)") == "2 in Items from row 7"
  expect missed("=IFNA(-B2,ITEMS)") == ""

  // The pen is found, but what's found is #N/A.
  expect missed("=IFNA(ITEMS,OLD)") == "4 in Old from row 2, 4 in Items from row 3"
  expect missed("=XLOOKUP(A2,Items!A:A,Items!B:B,OLD)")
    == "3 in Old from row 3, 4 in Items from row 3"

  // A record with no key falls back too.
  expect missed("=XLOOKUP(A2,Items!A:A,Items!B:B,VLOOKUP(9,Old!A:B,2,0))")
    == "6 in Old from row 3, 4 in Items from row 3"
}
