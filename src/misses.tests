import server/scenarios
import ./command_fixtures { summary_of }
import ./fixtures { translated, workbook_of }

const orders = """
  # Orders
  Item  | Free
  pen   | 0
  pne   | 1
  quill | 0
        | 0
  #N/A  | 0
  0     | maybe
  FALSE | #REF!
  # Old
  Item  | Like
  quill | pen
  # Items
  Item | Like
  pen  | #N/A
  """

// Copies a formula down Orders from row 2. OLD and ITEMS stand for lookups of the item there.
fn missed(cell_formula: Str) -> Text {
  workbook = workbook_of(orders)
  written = cell_formula
    .replace("OLD", "VLOOKUP(A2,Old!A:B,2,0)")
    .replace("ITEMS", "VLOOKUP(A2,Items!A:B,2,0)")
  formula = translated(workbook, written).formula()
  find(recalculate.exported_values(workbook), 0, formula, List.filled(7, Role.follows))
    .map(each => "{each.count} in {workbook[each.table].name} from row {each.first + 2}")
    .join(", ")
}

test "a record is counted once for each table, wherever its lookups stand" {
  formula = each(
    "=ITEMS",
    "=ITEMS+ITEMS",
    "=1/0+ROUND(1,-ITEMS)",
    "=IF(ISNA(ITEMS),0,ITEMS)",
    "=OR(TRUE,SUM(ITEMS)>1)",
    "=IFERROR(ITEMS,XLOOKUP(A2,Items!A:A,Items!A:A,0))",
    "=SUMIF(Old!A:A,ITEMS)",
  )
  expect missed(formula) == "4 in Items from row 3"
}

test "tables come in the order of the sheets" {
  expect missed("=ITEMS+OLD") == "4 in Old from row 2, 4 in Items from row 3"
}

test "sums, anchored cells and keys that name nothing aren't counted" {
  expect missed(each("=SUMIF(Old!A:A,A2)", "=Items!$B$2", `=VLOOKUP("",Old!A:B,2,0)`)) == ""
  expect missed("=VLOOKUP(OLD,Items!A:B,2,0)") == "4 in Old from row 2"
}

test "only the branch that's taken counts, and a bad condition takes neither" {
  expect missed("=IF(B2,ITEMS,0)") == "1 in Items from row 3"
  expect missed("=IF(B2,0,ITEMS)") == "1 in Items from row 4"
  expect missed("=IF(NOT(B2),ITEMS,ITEMS)") == "2 in Items from row 3"
  expect missed("=IF(B2,IF(B2,0,ITEMS),0)") == ""
}

test "a fallback counts only for the records that fall back" {
  expect missed("=IFERROR(-B2,ITEMS)") == "2 in Items from row 7"
  expect missed("=IFNA(-B2,ITEMS)") == ""

  // The pen is found, but what's found is #N/A.
  expect missed("=IFNA(ITEMS,OLD)") == "4 in Old from row 2, 4 in Items from row 3"
  expect missed("=XLOOKUP(A2,Items!A:A,Items!B:B,OLD)")
    == "3 in Old from row 3, 4 in Items from row 3"

  // A record with no key falls back too.
  expect missed("=XLOOKUP(A2,Items!A:A,Items!B:B,VLOOKUP(9,Old!A:B,2,0))")
    == "6 in Old from row 3, 4 in Items from row 3"
}

test "a guarded lookup keeps its link, and its misspelled items are counted" with scenarios {
  grids = """
    # Orders
    Item | Count | Price                                            | Total
    Pen  | 2     | =IFERROR(VLOOKUP(A2,Items!$A:$B,2,FALSE),0) -> 3 | =B2*C2 -> 6
    Pne  | 1     | =IFERROR(VLOOKUP(A3,Items!$A:$B,2,FALSE),0) -> 0 | =B3*C3 -> 0
         | 4     | =IFERROR(VLOOKUP(A4,Items!$A:$B,2,FALSE),0) -> 0 | =B4*C4 -> 0
    Gift | 1     | 0                                                | =B5*C5 -> 0
    ink  | 2     | =IFERROR(VLOOKUP(A6,Items!$A:$B,2,FALSE),0) -> 5 | =B6*C6 -> 10
    Pne  | 3     | =IFERROR(VLOOKUP(A7,Items!$A:$B,2,FALSE),0) -> 0 | =B7*C7 -> 0
    # Items
    Item | Price
    Pen  | 3
    Ink  | 5
    """
  expect summary_of(grids) == [
    "Orders: 6 records, headings from row 1",
    `  Price = IF(ISBLANK({Price (fixed)}), IFERROR({Price (from Items)}, 0), {Price (fixed)})`,
    `  Total = {Count} * {Price}`,
    `  Items links to Items where Item is {Item}`,
    "  Price (from Items) looks up Price through Items",
    "  Price: 1 fixed cell",
    "  Price: 2 records with no match in Items, first C3",
    "Items: 2 records, headings from row 1",
    "1 fixed cell is listed in fixed-cells.csv.",
  ]
}

test "a record that's found with an error in it isn't a miss" with scenarios {
  grids = """
    # Orders
    Item | Listed                                            | Known                                               | Safe
    Pen  | =XLOOKUP(A2,Items!$A:$A,Items!$B:$B,0) -> 3       | =IFNA(VLOOKUP(A2,Items!$A:$B,2,FALSE),0) -> 3       | =IF(ISERROR(VLOOKUP(A2,Items!$A:$B,2,FALSE)),0,VLOOKUP(A2,Items!$A:$B,2,FALSE)) -> 3
    Ink  | =XLOOKUP(A3,Items!$A:$A,Items!$B:$B,0) -> #N/A    | =IFNA(VLOOKUP(A3,Items!$A:$B,2,FALSE),0) -> 0       | =IF(ISERROR(VLOOKUP(A3,Items!$A:$B,2,FALSE)),0,VLOOKUP(A3,Items!$A:$B,2,FALSE)) -> 0
    Tape | =XLOOKUP(A4,Items!$A:$A,Items!$B:$B,0) -> #DIV/0! | =IFNA(VLOOKUP(A4,Items!$A:$B,2,FALSE),0) -> #DIV/0! | =IF(ISERROR(VLOOKUP(A4,Items!$A:$B,2,FALSE)),0,VLOOKUP(A4,Items!$A:$B,2,FALSE)) -> 0
    Glue | =XLOOKUP(A5,Items!$A:$A,Items!$B:$B,0) -> 0       | =IFNA(VLOOKUP(A5,Items!$A:$B,2,FALSE),0) -> 0       | =IF(ISERROR(VLOOKUP(A5,Items!$A:$B,2,FALSE)),0,VLOOKUP(A5,Items!$A:$B,2,FALSE)) -> 0
    # Items
    Item | Price
    Pen  | 3
    Ink  | #N/A
    Tape | #DIV/0!
    """
  expect summary_of(grids) == [
    "Orders: 4 records, headings from row 1",
    `  Listed = IF(ISBLANK({Items}), 0, {Price (from Items)})`,
    `  Known = IFNA({Price (from Items)}, 0)`,
    `  Safe = IF(ISERROR({Price (from Items)}), 0, {Price (from Items)})`,
    `  Items links to Items where Item is {Item}`,
    "  Price (from Items) looks up Price through Items",
    "  Listed: 1 record with no match in Items, first B5",
    "  Known: 1 record with no match in Items, first C5",
    "  Safe: 1 record with no match in Items, first D5",
    "Items: 3 records, headings from row 1",
    "0 fixed cells are listed in fixed-cells.csv.",
  ]
}

test "misses are counted for each table, in the branches that are taken" with scenarios {
  grids = """
    # Orders
    Item  | Free | Price
    Pen   | no   | =IF(B2="yes",0,IFNA(VLOOKUP(A2,Items!$A:$B,2,FALSE),VLOOKUP(A2,Old!$A:$B,2,FALSE))) -> 3
    Gift  | yes  | =IF(B3="yes",0,IFNA(VLOOKUP(A3,Items!$A:$B,2,FALSE),VLOOKUP(A3,Old!$A:$B,2,FALSE))) -> 0
    Quill | no   | =IF(B4="yes",0,IFNA(VLOOKUP(A4,Items!$A:$B,2,FALSE),VLOOKUP(A4,Old!$A:$B,2,FALSE))) -> 9
    Pne   | no   | =IF(B5="yes",0,IFNA(VLOOKUP(A5,Items!$A:$B,2,FALSE),VLOOKUP(A5,Old!$A:$B,2,FALSE))) -> #N/A
    # Old
    Item  | Price
    Quill | 9
    # Items
    Item | Price
    Pen  | 3
    """
  expect summary_of(grids) == [
    "Orders: 4 records, headings from row 1",
    `  Price = IF({Free} = "yes", 0, IFNA({Price (from Items)}, {Price (from Old)}))`,
    `  Items links to Items where Item is {Item}`,
    "  Price (from Items) looks up Price through Items",
    `  Old links to Old where Item is {Item}`,
    "  Price (from Old) looks up Price through Old",
    "  Price: 1 record with no match in Old, first C5",
    "  Price: 2 records with no match in Items, first C4",
    "Old: 1 record, headings from row 1",
    "Items: 1 record, headings from row 1",
    "0 fixed cells are listed in fixed-cells.csv.",
  ]
}

test "misses are counted in every spelling" with scenarios {
  grids = """
    # Orders
    Item | Count | Net
    pen  | 3     | =IFERROR(B2*VLOOKUP(A2,Items!$A:$B,2,FALSE),0) -> 6
    pne  | 1     | =IFERROR(XLOOKUP(A3,Items!$A:$A,Items!$B:$B)*B3,0) -> 0
    ink  | 2     | =IFERROR(XLOOKUP(A4,Items!$A:$A,Items!$B:$B)*B4,0) -> 10
    inc  | 4     | =IFERROR(B5*VLOOKUP(A5,Items!$A:$B,2,FALSE),0) -> 0
    # Items
    Item | Price
    pen  | 2
    ink  | 5
    """
  expect summary_of(grids) == [
    "Orders: 4 records, headings from row 1",
    `  Net = IFERROR({Count} * {Price (from Items)}, 0)`,
    `  Items links to Items where Item is {Item}`,
    "  Price (from Items) looks up Price through Items",
    "  Net: 2 records with no match in Items, first C3",
    "Items: 2 records, headings from row 1",
    "0 fixed cells are listed in fixed-cells.csv.",
  ]
}
