import server/scenarios
import ./command_fixtures { summary_of }

test "a column's remarks end with its records that find no match, even with no guard"
    with scenarios {
  expect summary_of("""
    # Orders
    Item | Price
    gift | =VLOOKUP(A2,Items!A$2:B$2,2,0)+0 -> #N/A
    pen  | =VLOOKUP(A3,Items!A$2:B$2,2,0) -> 3

    pne  | =VLOOKUP(A5,Items!A$2:B$2,2,0) -> #N/A
    # Items
    Item | Price
    pen  | 3
    ink  | 5
    """)
      .last_items(5)
    == [
      "  Price: a range leaves out rows of Items, which a link would search",
      "  Price: 1 fixed cell",
      "  Price: 1 record with no match in Items, first B5",
      "Items: 2 records, headings from row 1",
      "1 fixed cell is listed in fixed-cells.csv.",
    ]
}

test "a heading that's copied into a formula is pointed out" with scenarios {
  expect summary_of("# S\nNet | Tax | 0.2\n5 | =A2*$C$1 -> 1") == [
    "S: 1 record, headings from row 1",
    `  Tax = {Net} * 0.2`,
    `  Tax: the formula has a copy of the heading "0.2" from S`,
    "0 fixed cells are listed in fixed-cells.csv.",
  ]
}

test "a table of groups ends by saying that it needs upkeep" with scenarios {
  expect summary_of("""
    # Orders
    Team   | Cost | Team total
    Design | 4    | =SUMIF($A:$A,A2,$B:$B) -> 10
    Sales  | 5    | =SUMIF($A:$A,A3,$B:$B) -> 5
    Design | 6    | =SUMIF($A:$A,A4,$B:$B) -> 10
    """)
    == [
      "Orders: 3 records, headings from row 1",
      "  Team total looks up Sum of Cost (from Orders) through Orders by Team",
      `  Orders by Team links to Orders by Team where Team is {Team}`,
      "Orders by Team: 2 records, new, to group Orders",
      `  Orders links to Orders where Team is {Team}`,
      "  Sum of Cost (from Orders) totals Cost over Orders",
      "  Add a record here for each new key, or its total will be #N/A.",
      "0 fixed cells are listed in fixed-cells.csv.",
    ]
}

test "a table of groups with no key needs no upkeep" with scenarios {
  expect summary_of("""
    # Costs
    Cost | Share
    1    | =A2/SUMIF(A:A,">0") -> 0.25
    3    | =A3/SUMIF(A:A,">0") -> 0.75
    """)
      .last_items(4)
    == [
      "All Costs: 1 record, new, to group Costs",
      "  Costs links to Costs",
      "  Sum of Cost (from Costs) totals Cost over Costs where Cost > 0",
      "0 fixed cells are listed in fixed-cells.csv.",
    ]
}

test "a sheet's name can't send codes to the terminal" with scenarios {
  expect not summary_of("# a\u{1b}[2J\n1")[0].contains("\u{1b}")
}
