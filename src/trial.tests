import server/scenarios
import ./command_fixtures { summary_of }
import ./fixtures { verdicts }

test "one value that isn't reproduced keeps a column from becoming a formula" {
  grids = """
    # S
    N | Quarter
    1 | =A2/4 -> 0.25
    2 | =A3/4 -> 0.5
    3 | =A4/4 -> 0.754
    """
  expect verdicts(grids, places: 2) == "stored formula"
  expect verdicts(grids, places: 3) == "stored differs(2, 0.75)"
}

test "of two reasons to keep a column's values, the likelier cause is given" with scenarios {
  grids = """
    # Orders
    Item  | Circle                                     | Pattern                                                                           | Date                                              | Short
    M6*20 | =VLOOKUP(A2,Items!$A:$B,2,FALSE)+0*B2 -> 3 | =VLOOKUP(A2,Items!$A:$B,2,FALSE)+SUMIF(Sales!$A:$A,"2027-01-31",Sales!$B:$B) -> 3 | =SUMIF(Sales!$A:$A,"2027-01-14",Sales!$B:$B) -> 7 | =XLOOKUP(A2,Items!$A$2:$A$3,Items!$B$2:$B$3,0) -> 3
    Nut   | =VLOOKUP(A3,Items!$A:$B,2,FALSE)+0*B3 -> 1 | =VLOOKUP(A3,Items!$A:$B,2,FALSE)+SUMIF(Sales!$A:$A,"2027-01-31",Sales!$B:$B) -> 1 | =SUMIF(Sales!$A:$A,"2027-01-14",Sales!$B:$B) -> 7 | =XLOOKUP(A3,Items!$A$2:$A$3,Items!$B$2:$B$3,0) -> 0
    # Items
    Item   | Price
    M6x120 | 3
    M6*20  | 3
    Nut    | 1
    # Sales
    Day   | Net
    46400 | 2
    46401 | 7
    """
  expect summary_of(grids) == [
    "Orders: 2 records, headings from row 1",
    "  Circle: 2 fixed cells, as the column's formula depends on the column itself",
    `  Pattern: 2 fixed cells, as C2 searches for "M6*20", which a spreadsheet reads as a pattern`,
    `  Date: 2 fixed cells, as D2 has the condition "2027-01-14", which a spreadsheet may read as a number`,
    `  Short: 2 fixed cells, as recalculating E3 gives "1", but the export has "0"`,
    "  Short: a range leaves out rows of Items, which a link would search",
    "Items: 3 records, headings from row 1",
    "Sales: 2 records, headings from row 1",
    "8 fixed cells are listed in fixed-cells.csv.",
  ]
}
