import server/scenarios
import ./command_fixtures { summary_of }
import ./fixtures { tables_of, verdicts }

test "a range that stops short is pointed out, whether or not it changes a value" with scenarios {
  most = "=SUMIF(Costs!A2:A3,A2,Costs!B2:B3)"
  part = "=SUMIF(Costs!A3:A4,A2,Costs!B3:B4)"
  all = "=SUMIF(Costs!A2:A4,A2,Costs!B2:B4)"
  expect summary_of("""
    # Teams
    Team | Most        | Some        | All
    red  | {most} -> 3 | {part} -> 2 | {all} -> 3
    # Costs
    Team  | Cost
    red   | 1
    red   | 2
    Total | 3
    """)
    == [
      "Teams: 1 record, headings from row 1",
      "  Most totals Cost over Costs",
      "  All totals Cost over Costs",
      `  Costs links to Costs where Team is {Team}`,
      "  Most: a range leaves out rows of Costs, which a link would search",
      `  Some: 1 fixed cell, as recalculating C2 gives "3", but the export has "2"`,
      "  Some: a range leaves out rows of Costs, which a link would search",
      "Costs: 3 records, headings from row 1",
      "1 fixed cell is listed in fixed-cells.csv.",
    ]
}

test "a lookup in this year's prices isn't linked to last year's, even if they're the same" {
  orders = tables_of("""
    # Orders
    Item | Price
    pen  | =VLOOKUP(A2,Items!$A$4:$B$4,2,FALSE) -> 3
    # Items
    Name | Price
    pen  | 3
    2027
    pen  | 3
    """)[0]
  expect orders.to_csv() == "Row,Item,Price\n2,pen,3\n"
}

test "a sum of this year's costs isn't linked to next year's, even if they're still blank" {
  teams = tables_of("""
    # Teams
    Team | Spent
    red  | =SUMIF(Costs!$A$2:$A$2,A2,Costs!$B$2:$B$2) -> 4
    # Costs
    Team | Cost
    red  | 4
    2027
    red
    """)[0]
  expect teams.to_csv() == "Row,Team,Spent\n2,red,4\n"
}

test "a short range is judged by the cells that follow the formula, each for itself" {
  // C3 has another formula, and D3 searches rows 3 and 4 for a name that's in row 2 as well.
  expect verdicts("""
    # S
    Name | N | Own                           | Below
    a    | 0 | =SUMIF(A2:A3,A2,B2:B3) -> 0   | =VLOOKUP(A2,A2:B3,2,0) -> 0
    a    | 0 | =SUMIF(A3:A4,A3,B3:B4)+0 -> 0 | =VLOOKUP(A3,A3:B4,2,0) -> 0
    b    | 0 | =SUMIF(A4:A5,A4,B4:B5) -> 0   | =VLOOKUP(A4,A4:B5,2,0) -> 0
    """)
    == "stored stored formula strays(1, 2)"
}

test "a short range counts in a branch that isn't taken" {
  search =
    each("VLOOKUP(A2,T!A3:B3,2,0)", "XLOOKUP(A2,T!A3:A3,T!B3:B3,0)", "SUMIF(T!A3:A3,A2,T!B3:B3)")
  formula = each("=IF(TRUE,0,{search})", "=IFERROR(0,{search})")
  expect verdicts("# S\nName | Found\na | {formula} -> 0\n# T\nName | N\na | 1\na | 1")
    == "stored strays(0, 2)"
}

test "a short range counts in any spelling" {
  expect verdicts("""
    # S
    N | Found
    1 | =VLOOKUP(A2+1,T!A:B,2,0) -> 5
    1 | =VLOOKUP(1+A3,T!A3:B3,2,0) -> 5
    # T
    N | Price
    2 | 5
    2 | 5
    """)
    == "stored strays(1, 2)"
}

// Both lookups stray in row 3, and only the second is short in row 2.
test "of two searches that stray, the one that was short in an earlier cell is named" {
  expect verdicts("""
    # S
    Name | Found
    b    | =VLOOKUP(A2,T!A:A,1,0)=VLOOKUP(A2,U!A$2:A$2,1,0) -> TRUE
    a    | =VLOOKUP(A3,T!A$3:A$3,1,0)=VLOOKUP(A3,U!A$2:A$2,1,0) -> TRUE
    # T
    Name
    a
    b
    # U
    Name
    b
    a
    """)
    == "stored strays(1, 3)"
}

test "a sum's tested range is checked before its amounts" {
  expect verdicts("""
    # S
    Name | Found
    a    | =SUMIFS(T!B$2:B$3,T!A$2:A$4,A2) -> 0
    # T
    Name | N
    b    | 0
    b    | 0
    a    | 0
    a    | 0
    """)
    == "stored strays(0, 5)"
}

test "a guard doesn't excuse a short range or a pattern" with scenarios {
  grids = """
    # Orders
    Item   | Price
    Nut    | =IFERROR(VLOOKUP(A2,Items!$A$2:$B$4,2,FALSE),0) -> 1
    Sample | =IFERROR(VLOOKUP(A3,Items!$A$2:$B$4,2,FALSE),0) -> 0
    # Quotes
    Item  | Free | Price
    Nut   | no   | =IF(B2="yes",0,VLOOKUP(A2,Items!$A:$B,2,FALSE)) -> 1
    M6*20 | yes  | =IF(B3="yes",0,VLOOKUP(A3,Items!$A:$B,2,FALSE)) -> 0
    # Items
    Item   | Price
    Nut    | 1
    M6x120 | 3
    M6*20  | 3
    Sample | 0
    """
  expect summary_of(grids) == [
    "Orders: 2 records, headings from row 1",
    "  Price: 2 fixed cells, as a link from B3 would lead to row 5 of Items, outside its range",
    "  Price: a range leaves out rows of Items, which a link would search",
    "Quotes: 2 records, headings from row 1",
    `  Price: 2 fixed cells, as C3 searches for "M6*20", which a spreadsheet reads as a pattern`,
    "Items: 4 records, headings from row 1",
    "4 fixed cells are listed in fixed-cells.csv.",
  ]
}

test "a link doesn't leave the range of INDEX" with scenarios {
  grids = """
    # Items
    Item | Price
    pen  | 1
    ink  | 2
    pad  | 9
    # Orders
    Item | Count | Price
    pen  | 1     | =IF(B2>0,INDEX(Items!$B$2:$B$3,MATCH(A2,Items!$A$2:$A$4,0)),0) -> 1
    pad  | 0     | =IF(B3>0,INDEX(Items!$B$2:$B$3,MATCH(A3,Items!$A$2:$A$4,0)),0) -> 0
    """
  expect summary_of(grids) == [
    "Items: 3 records, headings from row 1",
    "Orders: 2 records, headings from row 1",
    "  Price: 2 fixed cells, as a link from C3 would lead to row 4 of Items, outside its range",
    "  Price: a range leaves out rows of Items, which a link would search",
    "2 fixed cells are listed in fixed-cells.csv.",
  ]
}

// T has a record in each of the rows 2 to 4, and no value shows which was used.
test "no link leads beyond any of its search's ranges" {
  (keys, others, results) = (each(2..=5), each(2..=5), each(2..=5))
  (a, b, c) = ("T!$A$2:$A${keys}", "T!$B$2:$B${others}", "T!$C$2:$C${results}")
  for (search, last_row) in [
    ("VLOOKUP(A2,T!$A$2:$C${keys},3,0)", keys),
    ("INDEX({c},MATCH(A2,{a},0))", min(keys, results)),
    ("INDEX(T!$A$2:$C${results},MATCH(A2,{a},0),3)", min(keys, results)),
    ("XLOOKUP(A2,{a},{c})", min(keys, results)),
    ("XLOOKUP(A2,{a},{c},0)", min(keys, results)),
    ("SUMIFS({c},{a},A2,{b},0)", min(min(keys, others), results)),
    // A spreadsheet gives SUMIF's amounts the size of the range that it tests.
    ("SUMIF({a},A2,{c})", keys),
  ] {
    for row in 2..=4 {
      grids = "# S\nRow | Found\n{row} | =IF(TRUE,0,{search}) -> 0\n"
        + "# T\nRow | Kind | N\n2 | 0 | 0\n3 | 0 | 0\n4 | 0 | 0"
      expect verdicts(grids)
        == if row <= last_row { "stored formula" } else { "stored strays(0, {row})" }
    }
  }
}

type Team = red | blue | green
type Costs = List<(Team, Bool)> where 1 <= it.size <= 6  // The Bool says whether it's paid.
type CostRow = Int where 2 <= it <= 8
type Asking = lookup | sum | sum_of_paid

// Returns the rows from `first` to `last` that a lookup or a sum for this team matches.
fn matched_rows(costs: Costs, asking: Asking, team: Team, first: Int, last: Int) -> List<Int> {
  var rows = List<Int>()
  for at, (owner, is_paid) in costs {
    if first <= at + 2 <= last and owner == team and (is_paid or asking is not :sum_of_paid) {
      rows.push(at + 2)
      if asking is :lookup { break }
    }
  }

  rows
}

// Every cost is 0, so no value shows which records a formula used.
test "a link leads to the rows that each cell's own range matched" (
  costs: Costs,
  ends: (CostRow, CostRow),
) {
  asking = each(Asking.all)
  anchor = each("$", "")
  plus = each("", "0+")
  var grids = "# Teams\nTeam | Found\n", in_range = List<List<Int>>(), anywhere = List<List<Int>>()
  for at, team in [Team.red, :blue] {
    slide = if anchor.is_empty() { at } else { 0 }
    (first, last) = (min(ends.0, ends.1) + slide, max(ends.0, ends.1) + slide)
    [teams, paid, amounts] = ["A", "B", "C"].map(
      column => "Costs!{column}{anchor}{first}:{column}{anchor}{last}"
    )[..] else panic("there are three")
    formula = match asking {
      :lookup => "XLOOKUP(A{at + 2},{teams},{amounts})"
      :sum => "SUMIF({teams},A{at + 2},{amounts})"
      :sum_of_paid => "SUMIFS({amounts},{teams},A{at + 2},{paid},TRUE)"
    }

    rows = matched_rows(costs, asking, team, first, last)
    exported = if asking is :lookup and rows.is_empty() { "#N/A" } else { "0" }
    grids.add("{team.name} | ={plus}{formula} -> {exported}\n")
    in_range.push(rows)
    anywhere.push(matched_rows(costs, asking, team, 1, 99))
  }

  grids.add("# Costs\nTeam | Paid | Cost\n")
  for (team, is_paid) in costs { grids.add("{team.name} | {is_paid} | 0\n") }

  link = tables_of(grids)[0].fields.first_where(field => field.name == "Costs")
  expect (link is not none) == (anywhere == in_range)
  if link is some(field) {
    used = field.cells.map(
      ids => ids.words()
        .filter_map(id => id.to_int())
        .filter(row => asking is not :sum_of_paid or costs[row - 2].1)
    )
    expect used == in_range
  }
}
