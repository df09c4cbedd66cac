import server/scenarios
import ./command_fixtures { summary_of }
import ./fixtures { tables_of }

fn formula_of(table: NewTable, name: Str) -> Text {
  field = table.fields.first_where(field => field.name == name) else return "no such field"
  if field.definition.value is :formula(defined) { defined.formula } else { "not a formula" }
}

test "a column's exceptions move to fields that its formula looks at first" {
  table = tables_of("""
    # S
    N | Double
    1 | =A2*2 -> 2
    2 | 4.00
    3 | =A4*2 -> 6
    4 |
    5 | =A6*2 -> 10
    """)[0]
  expect formula_of(table, "Double")
    == `IF({Double (blank)}, BLANK(), IF(ISBLANK({Double (fixed)}), {N} * 2, {Double (fixed)}))`
  expect table.to_csv().lines() == [
    "Row,N,Double,Double (fixed),Double (blank)",
    "2,1,2,,FALSE",
    "3,2,4.00,4.00,FALSE",
    "4,3,6,,FALSE",
    "5,4,,,TRUE",
    "6,5,10,,FALSE",
  ]
}

test "a workbook's own IF(ISBLANK(…)) isn't taken for a column's exceptions" with scenarios {
  grids = """
    # Costs
    Planned | Actual | Cost                         | Share
    10      |        | =IF(ISBLANK(B2),A2,B2) -> 10 | =IF(C2=0,0,C2/SUMIF($C:$C,">0")) -> 0.1
    20      | 30     | =IF(ISBLANK(B3),A3,B3) -> 30 | =IF(C3=0,0,C3/SUMIF($C:$C,">0")) -> 0.3
    50      |        | 60                           | =IF(C4=0,0,C4/SUMIF($C:$C,">0")) -> 0.6
    """
  expect summary_of(grids) == [
    "Costs: 3 records, headings from row 1",
    `  Cost = IF(ISBLANK({Cost (fixed)}), IF(ISBLANK({Actual}), {Planned}, {Actual}), {Cost (fixed)})`,
    `  Share = IF({Cost} = 0, 0, {Cost} / {Sum of Cost (from Costs)})`,
    "  All Costs links to All Costs",
    "  Sum of Cost (from Costs) looks up Sum of Cost (from Costs) through All Costs",
    "  Cost: 1 fixed cell",
    "All Costs: 1 record, new, to group Costs",
    "  Costs links to Costs",
    "  Sum of Cost (from Costs) totals Cost over Costs where Cost > 0",
    "1 fixed cell is listed in fixed-cells.csv.",
  ]
}

test "headings keep their names, and new fields make way" {
  table = tables_of("# S\nRow | X | x | | X (fixed)\n1 | =A2 -> 1 | | 1\n1 | =A3 -> 1\n1 | 5")[0]
  expect table.fields.map(field => field.name)
    == ["Row 2", "Row", "X", "x 2", "D", "X (fixed)", "X (fixed) 2"]
  expect formula_of(table, "X") == `IF(ISBLANK({X (fixed) 2}), {Row}, {X (fixed) 2})`
}

test "a heading that's copied into a formula is written as the value that it gave" {
  table = tables_of("""
    # S
    N | Blank      | Less          | Note |   | -5
    1 | =$E$1 -> 0 | =A2-$F$1 -> 6 |      | x
    """)[0]
  expect formula_of(table, "Blank") == "0"
  expect formula_of(table, "Less") == `{N} - -5`
}

test "a blank heading is written as BLANK() only where it can't become the result" {
  table = tables_of("""
    # S
    N | Either                       | Note |
    1 | =IF(ISBLANK($D$1),$D$1) -> 0 |      | x
    """)[0]
  expect formula_of(table, "Either") == "IF(ISBLANK(BLANK()), 0, FALSE)"
}

fn definition_of(table: NewTable, name: Str) -> Definition? {
  table.fields.first_where(field => field.name == name)?.definition.value
}

test "lookups with the same key share a link" {
  orders = tables_of("""
    # Orders
    Item | Kind                               | Cost
    INK  | =VLOOKUP(A2,Items!A:C,3,0) -> b    | =2*VLOOKUP(A2,Items!A:C,2,0) -> 10
    pen  | =VLOOKUP(A3,Items!A:C,3,0) -> a    | =2*VLOOKUP(A3,Items!A:C,2,0) -> 6
    pad  | =VLOOKUP(A4,Items!A:C,3,0) -> #N/A | =2*VLOOKUP(A4,Items!A:C,2,0) -> #N/A
    # Items
    Name | Price | Kind
    pen  | 3     | a

    ink  | 5     | b
    """)[0]
  expect definition_of(orders, "Items") == Definition.link(LinkField {
    table: "Items",
    matches: [Match { value: `{Item}`, field: "Name" }],
  })

  expect definition_of(orders, "Kind")
    == Definition.lookup(LookupField { link: "Items", field: "Kind" })
  expect formula_of(orders, "Cost") == `2 * {Price (from Items)}`
  expect orders.to_csv().lines() == [
    "Row,Item,Kind,Cost,Items,Price (from Items)",
    "2,INK,b,10,4,5",
    "3,pen,a,6,2,3",
    "4,pad,#N/A,#N/A,,#N/A",
  ]
}

test "a lookup that finds a blank leaves its extra field empty" {
  table = tables_of("# S\nN | Net | Found\n1 | | =IFNA(VLOOKUP(A2,A:B,2,0),9) -> 0")[0]
  expect table.to_csv() == "Row,N,Net,Found,S,Net (from S)\n2,1,,0,2,\n"
}

test "a lookup that finds a blank can be told from one that finds 0" with scenarios {
  grids = """
    # Orders
    Item   | Price                                 | Quote
    Pen    | =VLOOKUP(A2,Items!$A:$B,2,FALSE) -> 3 | =IF(VLOOKUP(A2,Items!$A:$B,2,FALSE)="","ask",VLOOKUP(A2,Items!$A:$B,2,FALSE)) -> 3
    Desk   | =VLOOKUP(A3,Items!$A:$B,2,FALSE) -> 0 | =IF(VLOOKUP(A3,Items!$A:$B,2,FALSE)="","ask",VLOOKUP(A3,Items!$A:$B,2,FALSE)) -> ask
    Sample | =VLOOKUP(A4,Items!$A:$B,2,FALSE) -> 0 | =IF(VLOOKUP(A4,Items!$A:$B,2,FALSE)="","ask",VLOOKUP(A4,Items!$A:$B,2,FALSE)) -> 0
    # Items
    Item   | Price
    Pen    | 3
    Desk   |
    Sample | 0
    """
  expect summary_of(grids) == [
    "Orders: 3 records, headings from row 1",
    "  Price looks up Price through Items",
    `  Quote = IF({Price (from Items)} = "", "ask", {Price (from Items)})`,
    `  Items links to Items where Item is {Item}`,
    "  Price (from Items) looks up Price through Items",
    "Items: 3 records, headings from row 1",
    "0 fixed cells are listed in fixed-cells.csv.",
  ]
}

test "a lookup that finds empty text leaves its extra field empty" {
  table = tables_of("""
    # S
    N | Net                 | Found
    1 | =IF(A2=1,"",5) ->   | =IFNA(VLOOKUP(A2,A:B,2,0),0) ->
    2 | =IF(A3=1,"",5) -> 5 | =IFNA(VLOOKUP(A3,A:B,2,0),0) -> 5
    """)[0]
  expect table.to_csv() == "Row,N,Net,Found,S,Net (from S)\n2,1,,,2,\n3,2,5,5,3,5\n"
  expect table.fields[5].holds == database.Kind.number
}

test "XLOOKUP's fallback is written as a test of the link" {
  table = tables_of("# S\nN | Net | Found\n1 | 5 | =2*XLOOKUP(A2,A:A,B:B,A2+1) -> 10")[0]
  expect formula_of(table, "Found") == `2 * IF(ISBLANK({S}), {N} + 1, {Net (from S)})`
}

test "a number typed over a lookup is kept" {
  table = tables_of("""
    # S
    N | Found
    1 | =VLOOKUP(A2,A:A,1,0) -> 1
    2 | =VLOOKUP(A3,A:A,1,0) -> 2
    3 | 3
    """)[0]
  expect formula_of(table, "Found") == `IF(ISBLANK({Found (fixed)}), {N (from S)}, {Found (fixed)})`
}

test "an anchored cell becomes a link to its record" {
  orders = tables_of("""
    # Orders
    Net | Tax
    10  | =A2*Rates!$B$2 -> 2
    20  | =A3*Rates!$B$2 -> 4
    # Rates
    Fee | 5
    Tax | 0.2
    """)[0]
  expect definition_of(orders, "Rates") == Definition.link(LinkField { table: "Rates", record: 2 })
  expect formula_of(orders, "Tax") == `{Net} * {B (from Rates)}`
  expect orders.to_csv() == "Row,Net,Tax,Rates,B (from Rates)\n2,10,2,2,0.2\n3,20,4,2,0.2\n"
}

test "anchored cells in the same place on different sheets get different links" {
  orders = tables_of("""
    # Orders
    Net | Tax                 | Fee
    10  | =A2*Rates!$B$2 -> 2 | =Fees!$B$2 -> 5
    # Rates
    Name | Amount
    Tax  | 0.2
    # Fees
    Name | Amount
    Post | 5
    """)[0]
  expect definition_of(orders, "Fee")
    == Definition.lookup(LookupField { link: "Fees", field: "Amount" })
  expect definition_of(orders, "Fees") == Definition.link(LinkField { table: "Fees", record: 2 })
}

test "conditional sums become rollups over a link to many records" {
  teams = tables_of("""
    # Teams
    Team | Spent                                | Small
    red  | =SUMIF(Costs!A:A,A2,Costs!B:B) -> 21 | =-SUMIFS(Costs!B:B,Costs!A:A,A2,Costs!B:B,"<5") -> -1
    blue | =SUMIF(Costs!A:A,A3,Costs!B:B) -> 0  | =-SUMIFS(Costs!B:B,Costs!A:A,A3,Costs!B:B,"<5") -> 0
    # Costs
    Team  | Cost
    red   | 1
    green | 2
    Red   | 20
    """)[0]
  filter = FieldFilter { field: "Cost", operator: "<", value: "5" }
  expect definition_of(teams, "Spent")
    == Definition.rollup(RollupField { link: "Costs", field: "Cost", filters: [] })
  expect definition_of(teams, "Sum of Cost (from Costs)")
    == Definition.rollup(RollupField { link: "Costs", field: "Cost", filters: [filter] })
  expect formula_of(teams, "Small") == `-{Sum of Cost (from Costs)}`
  expect teams.to_csv().lines()
    == ["Row,Team,Spent,Small,Costs,Sum of Cost (from Costs)", "2,red,21,-1,2 4,1", "3,blue,0,0,,0"]
}

test "records that sum the same ones are linked through a table of groups" {
  built = tables_of("""
    # Costs
    Team | Cost | Team total
    red  | 1    | =SUMIF(A:A,A2,B:B) -> 5
    blue | 2    | =SUMIF(A:A,A3,B:B) -> 2
    RED  | 4    | =SUMIF(A:A,A4,B:B) -> 5
    """)
  expect built.map(table => table.name) == ["Costs", "Costs by Team"]
  expect definition_of(built[0], "Team total")
    == Definition.lookup(LookupField { link: "Costs by Team", field: "Sum of Cost (from Costs)" })
  expect built[0].to_csv().lines()
    == ["Row,Team,Cost,Team total,Costs by Team", "2,red,1,5,1", "3,blue,2,2,2", "4,RED,4,5,1"]
  expect built[1].to_csv().lines()
    == ["Id,Team,Costs,Sum of Cost (from Costs)", "1,red,2 4,5", "2,blue,3,2"]
}

// Every cost is 0, so no value shows which records a sum used.
test "a sum's key of empty text finds blanks and not zeros, and has a group of its own" {
  built = tables_of("""
    # Costs
    Cost | Team                | Team total
    0    | =IF(A2=0,"","a") -> | =SUMIF(B:B,B2,A:A) -> 0
    0    | =IF(A3=0,"","a") -> | =SUMIF(B:B,B3,A:A) -> 0
    0    | =IF(A4=0,"","a") -> | =SUMIF(B:B,B4,A:A) -> 0
    0    |                     | =SUMIF(B:B,B5,A:A) -> 0
    0    | 0                   | =SUMIF(B:B,B6,A:A) -> 0
    """)
  expect built[1].to_csv().lines()
    == ["Id,Team,Costs,Sum of Cost (from Costs)", "1,',2 3 4 5,0", "2,0,6,0"]
}

test "a sum's written condition tells empty text from a blank" {
  (tested, total, written) = each(
    (`Costs!B:B,""`, 5, `= ""`),
    (`Costs!B:B,"="`, 4, "= BLANK()"),
    (`Costs!B:B,"<>"`, 3, "<> BLANK()"),
    (`Costs!C:C,""`, 6, "= BLANK()"),
  )
  totals = tables_of("""
    # Totals
    Total
    =SUMIF({tested},Costs!A:A) -> {total}
    # Costs
    Cost | Team                  | Typed
    1    | =IF(A2=1,"","a") ->   | a
    2    | =IF(A3=1,"","a") -> a
    4
    """)[0]
  expect definition_of(totals, "Total") is some(:rollup(rollup))
    and rollup.filters.map(filter => "{filter.operator} {filter.value}") == [written]
}

test "a sum with no key is one group" {
  built = tables_of("""
    # Costs
    Cost | Share
    1    | =A2/SUMIF(A:A,">0") -> 0.25
    3    | =A3/SUMIF(A:A,">0") -> 0.75
    # All Costs
    Taken
    """)
  expect built[2].name == "All Costs 2"
  expect built[2].to_csv() == "Id,Costs,Sum of Cost (from Costs)\n1,2 3,4\n"
}

fn inverse_of(table: NewTable, name: Str) -> Text? {
  :link(link) = try definition_of(table, name) else return none
  link.inverse
}

test "a lookup and a sum are two sides of a link only if they join the same records" {
  // A sum takes the text 07 for the number 7, and a lookup doesn't.
  (team, found, is_paired) = each(("7", "7", true), ("07", "#N/A", false))
  built = tables_of("""
    # Teams
    Team | Spent
    7    | =SUMIF(Costs!A:A,A2,Costs!B:B) -> 1
    # Costs
    Team   | Cost | Known
    {team} | 1    | =VLOOKUP(A2,Teams!A:A,1,0) -> {found}
    """)
  expect definition_of(built[0], "Costs") is some(:link(_))
  expect definition_of(built[1], "Teams") is some(:link(_))
  expect inverse_of(built[0], "Costs") == if is_paired { "Teams" } else { none }
  expect inverse_of(built[1], "Teams") == if is_paired { "Costs" } else { none }
}
