// These tests run the real main on a simulated machine.
import server/scenarios {
  CommandResult, check_all_or_nothing, check_concurrent, read_file, run_command, start_command,
  write_file,
}
import ./command_fixtures { command, summary_lines, summary_of, with_export }
import ./fixtures { export_of }

const orders = """
  # Orders
  Item | Count | Price | Total         | Tax
  pen  | 2     | 1.50  | =B2*C2 -> 3   | =D2*0.2 -> 0.6
  ink  | 1     | 4.00  | 3.50          | =D3*0.2 -> 0.8
  pad  | 3     | 2.00  | =B4*C4 -> 6   | =D4*0.2 -> 1.2
  """

fn refused(exit_code: u8, message: Str) -> CommandResult {
  CommandResult { exit_code, stderr: "columnize: {message}\n" }
}

test "a workbook becomes tables, a schema and a list of fixed cells" with scenarios {
  with_export(orders, () => {
    result = run_command(command)
    expect result.exit_code == 0
    expect result.stdout.lines() == [
      "Orders: 3 records, headings from row 1",
      `  Total = IF(ISBLANK({Total (fixed)}), {Count} * {Price}, {Total (fixed)})`,
      "  Total: 1 fixed cell",
      `  Tax: 3 fixed cells, as recalculating E3 gives "0.7000000000000001", but the export has "0.8"`,
      "4 fixed cells are listed in fixed-cells.csv.",
    ]
    expect read_file("new/tables/Orders.csv") == """
      Row,Item,Count,Price,Total,Tax,Total (fixed)
      2,pen,2,1.50,3,0.6,
      3,ink,1,4.00,3.50,0.8,3.50
      4,pad,3,2.00,6,1.2,

      """
    expect (read_file("new/fixed-cells.csv") else "").contains("Orders,D3,3.50,,typed over")
    expect (read_file("new/schema.json") else "").contains(`"file": "tables/Orders.csv"`)
  })
}

test "rows above the headings are records too" with scenarios {
  with_export("# S\nBudget\nTeam | 2026\nRed | 5", () => {
    expect run_command("{command} --headings s=2").exit_code == 0
    expect read_file("new/tables/S.csv") == "Row,Team,2026\n1,Budget,\n3,Red,5\n"
    expect run_command("cells.csv --out all --places 2 --headings S=none").exit_code == 0
    expect read_file("all/tables/S.csv") == "Row,A,B\n1,Budget,\n2,Team,2026\n3,Red,5\n"
  })
}

test "a bad request or export writes nothing" with scenarios {
  with_export(orders, () => {
    expect run_command("cells.csv --out new").exit_code == 2
    expect run_command("cells.csv --out new --places 16").exit_code == 2
    expect run_command("x --out new --places 2") == refused(2, `"x": no such file or folder`)
    for (choice, problem) in [
      ("Orders", "expected SHEET=ROW"),
      ("Gone=1", "there's no such sheet"),
      ("Orders=0", "expected a row's number, or none"),
      ("Orders=9", "that row has no cells"),
    ] {
      expect run_command("{command} --headings {choice}")
        == refused(2, "--headings {choice}: {problem}")
    }

    write_file("cells.csv", "sheet,cell,value,formula\n")
    expect run_command(command) == refused(1, "the export has no cells")
    write_file("cells.csv", "sheet,cell,value,formula\nS,A1,1,\nS,A1,2,\n")
    expect run_command(command) == refused(1, "line 3: S!A1 is listed twice")
    expect read_file("new/schema.json") is none
  })
}

test "nothing that's already there is replaced" with scenarios {
  with_export(orders, () => {
    expect run_command(command).exit_code == 0
    write_file("new/schema.json", "edited")
    expect run_command(command) == refused(3, "can't create the folder: new: it already exists")
    expect run_command("cells.csv --out cells.csv --places 2").exit_code == 3
    expect read_file("new/schema.json") == "edited"
    expect read_file("cells.csv") == export_of(orders)
  })
}

test "whatever fails, the folder is whole or isn't there" with scenarios {
  with_export(orders, () => check_all_or_nothing(command))
}

test "two runs into one folder don't mix their files" with scenarios {
  with_export(orders, () => check_concurrent(command, "cells.csv --out new --places 0", busy: [
    "busy",
  ]))
}

test "a reader that goes away ends the tool with 141" with scenarios {
  with_export(orders, () => {
    process = start_command(command)
    process.close_output()
    expect process.wait_for_exit(1m) == 141
  })
}

// Python spells a typed 1 as 1.0 and TRUE as True, while the workbook's own text has 1 and TRUE.
test "typed values stay data when the export repeats them in another spelling" with scenarios {
  grids = """
    # S
    Item | Count    | Paid           | Fee         | 0.2
    pen  | 1 -> 1.0 | TRUE -> True   | =$E$1 -> 0.2
    ink  | 1 -> 1.0 | TRUE -> True   | =$E$1 -> 0.2
    pad  | 2 -> 2.0 | FALSE -> False | 0.2 -> 0.20
    """
  with_export(grids, () => {
    expect run_command(command).exit_code == 0
    expect (read_file("new/tables/S.csv") else "").lines() == [
      "Row,Item,Count,Paid,Fee,0.2,Fee (fixed)",
      "2,pen,1.0,True,0.2,,",
      "3,ink,1.0,True,0.2,,",
      "4,pad,2.0,False,0.20,,0.20",
    ]
  })
}

test "a sheet of nothing but empty cells still has its records" with scenarios {
  with_export(orders, () => {
    write_file("cells.csv", "sheet,cell,value,formula\nS,A1,,\nS,B3,,\n")
    expect run_command(command).exit_code == 0
    expect read_file("new/tables/S.csv") == "Row\n1\n3\n"
  })
}

test "the list of fixed cells begins with a byte-order mark, and no other file does"
    with scenarios {
  grids = """
    # Café
    Thé   | Prix | Total
    Vert  | 4    | =B2*2 -> 8
    Noir  | 5    | à voir
    Blanc | 6    | =B4*2 -> 12
    """
  with_export(grids, () => {
    expect summary_lines() == [
      "Café: 3 records, headings from row 1",
      `  Total = IF(ISBLANK({Total (fixed)}), {Prix} * 2, {Total (fixed)})`,
      "  Total: 1 fixed cell",
      "1 fixed cell is listed in fixed-cells.csv.",
    ]
    expect read_file("new/fixed-cells.csv")
      == "\u{feff}sheet,cell,value,formula,reason\nCafé,C3,à voir,,typed over the column's formula\n"
    expect (read_file("new/tables/Café.csv") else "").starts_with("Row,")
    expect (read_file("new/schema.json") else "").starts_with("\{")
  })
}

test "the list has the mark even if it's empty" with scenarios {
  with_export("# S\nName\nAnn", () => {
    expect run_command(command).exit_code == 0
    expect read_file("new/fixed-cells.csv") == "\u{feff}sheet,cell,value,formula,reason\n"
  })
}

test "comparisons and conditions convert" with scenarios {
  grids = """
    # Orders
    Kind   | Net    | Discount                                | Postage          | Flag
    Trade  | 100    | =IF(AND(A2="trade",B2>=100),10,0) -> 10 | =(B2<100)*5 -> 0 | =if(OR(B2+0.2=0.3,NOT(A2<>"T*")),"check") -> FALSE
    Trade  | 99.999 | =IF(AND(A3="trade",B3>=100),10,0) -> 0  | =(B3<100)*5 -> 5 | =if(OR(B3+0.2=0.3,NOT(A3<>"T*")),"check") -> FALSE
    Retail | 0.1    | =IF(AND(A4="trade",B4>=100),10,0) -> 0  | =(B4<100)*5 -> 5 | =if(OR(B4+0.2=0.3,NOT(A4<>"T*")),"check") -> check
    TRADE  | tbc    | =IF(AND(A5="trade",B5>=100),10,0) -> 10 | =(B5<100)*5 -> 0 | =if(OR(B5+0.2=0.3,NOT(A5<>"T*")),"check") -> #VALUE!
    t*     |        | =IF(AND(A6="trade",B6>=100),10,0) -> 0  | =(B6<100)*5 -> 5 | =if(OR(B6+0.2=0.3,NOT(A6<>"T*")),"check") -> check
    """
  expect summary_of(grids) == [
    "Orders: 5 records, headings from row 1",
    `  Discount = IF(AND({Kind} = "trade", {Net} >= 100), 10, 0)`,
    `  Postage = ({Net} < 100) * 5`,
    `  Flag = IF(OR({Net} + 0.2 = 0.3, NOT({Kind} <> "T*")), "check", FALSE)`,
    "0 fixed cells are listed in fixed-cells.csv.",
  ]
}

test "a workbook's own IF(ISBLANK(…)) isn't taken for a column's exceptions" with scenarios {
  grids = """
    # Costs
    Planned | Actual | Cost                         | Share
    10      |        | =IF(ISBLANK(B2),A2,B2) -> 10 | =IF(C2=0,0,C2/SUMIF($C:$C,">0")) -> 0.1
    20      | 30     | =IF(ISBLANK(B3),A3,B3) -> 30 | =IF(C3=0,0,C3/SUMIF($C:$C,">0")) -> 0.3
    50      |        | 60                           | =IF(C4=0,0,C4/SUMIF($C:$C,">0")) -> 0.6
    """
  expect summary_of(grids) == [
    "Costs: 3 records, headings from row 1",
    `  Cost = IF(ISBLANK({Cost (fixed)}), IF(ISBLANK({Actual}), {Planned}, {Actual}), {Cost (fixed)})`,
    `  Share = IF({Cost} = 0, 0, {Cost} / {Sum of Cost (from Costs)})`,
    "  All Costs links to All Costs",
    "  Sum of Cost (from Costs) looks up Sum of Cost (from Costs) through All Costs",
    "  Cost: 1 fixed cell",
    "All Costs: 1 record, new, to group Costs",
    "  Costs links to Costs",
    "  Sum of Cost (from Costs) totals Cost over Costs where Cost > 0",
    "1 fixed cell is listed in fixed-cells.csv.",
  ]
}

test "empty text is text in other columns too, and never reproduces a 0" with scenarios {
  grids = """
    # Orders
    Count | Price | Net                      | Double                        | Both             | Empty                 | Stale
    2     | 3     | =IF(A2="","",A2*B2) -> 6 | =IFERROR(C2*2,"none") -> 12   | =SUM(B2:C2) -> 9 | =ISBLANK(C2) -> FALSE | =IF(A2="","",A2*B2) -> 6
          | 4     | =IF(A3="","",A3*B3) ->   | =IFERROR(C3*2,"none") -> none | =SUM(B3:C3) -> 4 | =ISBLANK(C3) -> FALSE | =IF(A3="","",A3*B3) -> 0
    0     | 5     | =IF(A4="","",A4*B4) -> 0 | =IFERROR(C4*2,"none") -> 0    | =SUM(B4:C4) -> 5 | =ISBLANK(C4) -> FALSE | =IF(A4="","",A4*B4) -> 0
    """
  expect summary_of(grids) == [
    "Orders: 3 records, headings from row 1",
    `  Net = IF({Count} = "", "", {Count} * {Price})`,
    `  Double = IFERROR({Net} * 2, "none")`,
    `  Both = SUM({Price}, {Net})`,
    `  Empty = ISBLANK({Net})`,
    `  Stale: 3 fixed cells, as recalculating G3 gives "", but the export has "0"`,
    "3 fixed cells are listed in fixed-cells.csv.",
  ]
}

test "two spellings with half of the column each are written as the first" with scenarios {
  grids = """
    # Orders
    Count | Price | Net
    2     | 5     | =B2*A2 -> 10
    3     | 4     | =A3*B3 -> 12
    1     | 7     | =A4*B4 -> 7
    6     | 2     | =B5*A5 -> 12
    """
  expect summary_of(grids) == [
    "Orders: 4 records, headings from row 1",
    `  Net = {Price} * {Count}`,
    "0 fixed cells are listed in fixed-cells.csv.",
  ]
}

test "SUM and + are one formula, written in its commonest spelling" with scenarios {
  grids = """
    # Costs
    Team | Jan | Feb | Mar | Quarter
    a    | 1   | 2   | 3   | =B2+C2+D2 -> 6
    b    | 4   | 5   | 6   | =D3+(B3+C3) -> 15
    c    | 7   | 8   | 9   | =SUM(B4:D4) -> 24
    d    | 2   | 2   | 5   | =SUM(B5,C5,D5) -> 9
    e    | 10  | 20  | 30  | =SUM(C6:D6)+B6 -> 60
    """
  expect summary_of(grids) == [
    "Costs: 5 records, headings from row 1",
    `  Quarter = SUM({Jan}, {Feb}, {Mar})`,
    "0 fixed cells are listed in fixed-cells.csv.",
  ]
}

test "a respelling deep in a formula isn't fixed, but a typed value is" with scenarios {
  grids = """
    # Pay
    Hours | Extra | Rate | Due
    8     | 2     | 20   | =ROUND(C2*(B2+A2),2) -> 200
    7     | 0     | 10   | =ROUND((A3+B3)*C3,2) -> 70
    5     | 1     | 30   | 180
    6     | 3     | 10   | =ROUND((A5+B5)*C5,2) -> 90
    4     | 4     | 15   | =ROUND(C6*SUM(A6:B6),2) -> 120
    """
  expect summary_of(grids) == [
    "Pay: 5 records, headings from row 1",
    `  Due = IF(ISBLANK({Due (fixed)}), ROUND(({Hours} + {Extra}) * {Rate}, 2), {Due (fixed)})`,
    "  Due: 1 fixed cell",
    "1 fixed cell is listed in fixed-cells.csv.",
  ]
}

test "formulas that differ in other ways are fixed, though their values agree" with scenarios {
  grids = """
    # Stock
    Had | In | Out | Left            | Part            | Twice       | Both
    8   | 4  | 2   | =A2+B2-C2 -> 10 | =A2*B2/C2 -> 16 | =A2*2 -> 16 | =A2+B2 -> 12
    6   | 2  | 4   | =B3+A3-C3 -> 4  | =B3*A3/C3 -> 3  | =2*A3 -> 12 | =B3+A3 -> 8
    4   | 0  | 2   | =A4-C4+B4 -> 2  | =A4/C4*B4 -> 0  | =A4+A4 -> 8 | =A4+B4+B4 -> 4
    """
  expect summary_of(grids) == [
    "Stock: 3 records, headings from row 1",
    `  Left = IF(ISBLANK({Left (fixed)}), {Had} + {In} - {Out}, {Left (fixed)})`,
    `  Part = IF(ISBLANK({Part (fixed)}), {Had} * {In} / {Out}, {Part (fixed)})`,
    `  Twice = IF(ISBLANK({Twice (fixed)}), {Had} * 2, {Twice (fixed)})`,
    `  Both = IF(ISBLANK({Both (fixed)}), {Had} + {In}, {Both (fixed)})`,
    "  Left: 1 fixed cell",
    "  Part: 1 fixed cell",
    "  Twice: 1 fixed cell",
    "  Both: 1 fixed cell",
    "4 fixed cells are listed in fixed-cells.csv.",
  ]
}

test "spellings need more than half of the records between them" with scenarios {
  grids = """
    # Orders
    Count | Price | Net
    2     | 5     | =A2*B2 -> 10
    3     | 4     | =B3*A3 -> 12
    2     | 2     | =A4+B4 -> 4
    6     | 2     | 12
    """
  expect summary_of(grids) == [
    "Orders: 4 records, headings from row 1",
    "  Net: 3 fixed cells, as no supported formula is in more than half of the column",
    "3 fixed cells are listed in fixed-cells.csv.",
  ]
}

test "a SUM of comparisons links to the right record, and hides no miss" with scenarios {
  grids = """
    # Fees
    Visits | Fee
    0      | 0
    1      | 5
    2      | 9
    # Items
    Item | Price
    pen  | 5
    # Days
    Early | Late | Item | Fee                                              | Price
    0     | 0    | inc  | =VLOOKUP(SUM(A2>0,B2>0),Fees!$A:$B,2,FALSE) -> 0 | =IF(SUM(A2>0,B2>0),IFERROR(VLOOKUP(C2,Items!$A:$B,2,FALSE),0),0) -> 0
    7     | 0    | pen  | =VLOOKUP(SUM(A3>0,B3>0),Fees!$A:$B,2,FALSE) -> 5 | =IF(SUM(A3>0,B3>0),IFERROR(VLOOKUP(C3,Items!$A:$B,2,FALSE),0),0) -> 5
    1     | 1    | pne  | =VLOOKUP(SUM(A4>0,B4>0),Fees!$A:$B,2,FALSE) -> 9 | =IF(SUM(A4>0,B4>0),IFERROR(VLOOKUP(C4,Items!$A:$B,2,FALSE),0),0) -> 0
    """
  expect summary_of(grids) == [
    "Fees: 3 records, headings from row 1",
    "Items: 1 record, headings from row 1",
    "Days: 3 records, headings from row 1",
    "  Fee looks up Fee through Fees",
    `  Price = IF(SUM({Early} > 0, {Late} > 0), IFERROR({Price (from Items)}, 0), 0)`,
    `  Fees links to Fees where Visits is SUM({Early} > 0, {Late} > 0)`,
    `  Items links to Items where Item is {Item}`,
    "  Price (from Items) looks up Price through Items",
    "  Price: 1 record with no match in Items, first E4",
    "0 fixed cells are listed in fixed-cells.csv.",
  ]
}

test "SUM counts a TRUE that's written or calculated, but not one from a cell" with scenarios {
  grids = """
    # Scores
    One | Two | Mark | Passed               | Plus                   | Cells            | Chosen
    1   | 1   | TRUE | =SUM(A2>0,B2>0) -> 2 | =SUM(A2,TRUE,"5") -> 7 | =SUM(A2,C2) -> 1 | =SUM(A2,IF(B2>0,C2,0)) -> 1
    3   | 0   | 4    | =SUM(A3>0,B3>0) -> 1 | =SUM(A3,TRUE,"5") -> 9 | =SUM(A3,C3) -> 7 | =SUM(A3,IF(B3>0,C3,0)) -> 3
    0   | 2   | n/a  | =(A4>0)+(B4>0) -> 1  | =SUM(A4,TRUE,"5") -> 6 | =SUM(A4,C4) -> 0 | =SUM(A4,IF(B4>0,C4,0)) -> 0
    """
  expect summary_of(grids) == [
    "Scores: 3 records, headings from row 1",
    `  Passed = SUM({One} > 0, {Two} > 0)`,
    `  Plus = SUM({One}, TRUE, "5")`,
    `  Cells = SUM({One}, {Mark})`,
    `  Chosen = SUM({One}, IF({Two} > 0, {Mark}, 0))`,
    "0 fixed cells are listed in fixed-cells.csv.",
  ]
}

test "a heading that SUM skips is written so that it still does" with scenarios {
  grids = """
    # S
    N | TRUE | 05 | Sum                        | Plus             | Either
    1 |      |    | =SUM(A2,A$1,B$1,C$1) -> 1  | =A2+B$1+C$1 -> 7 | =SUM(A2,B$1) -> 1
    2 |      |    | =SUM(A3,A$1,B$1,C$1) -> 2  | =A3+B$1+C$1 -> 8 | =A3+B$1 -> 3
    """
  expect summary_of(grids).filter(line => not line.contains("a copy of the heading")) == [
    "S: 2 records, headings from row 1",
    `  Sum = SUM({N}, "N", 0, 0)`,
    `  Plus = {N} + TRUE + "05"`,
    `  Either = IF(ISBLANK({Either (fixed)}), SUM({N}, 0), {Either (fixed)})`,
    "  Either: 1 fixed cell",
    "1 fixed cell is listed in fixed-cells.csv.",
  ]
}

test "an added cell whose column has no field is left out" with scenarios {
  grids = """
    # Costs
    Team | Rent |  | Power | Total            | Check
    a    | 1    |  | 2     | =SUM(B2:D2) -> 3 | =B2+C2+D2 -> 3
    b    | 3    |  | 4     | =B3+C3+D3 -> 7   | =B3+C3+D3 -> 7
    """
  expect summary_of(grids) == [
    "Costs: 2 records, headings from row 1",
    `  Total = SUM({Rent}, {Power})`,
    `  Check = {Rent} + {Power}`,
    "0 fixed cells are listed in fixed-cells.csv.",
  ]
}

test "a SUM along an anchored row is its anchored cells" with scenarios {
  grids = """
    # Rates
    Year | Tax | Duty
    2027 | 0.2 | 0.05
    # Orders
    Net | Due                               | Check
    100 | =A2*(Rates!$B$2+Rates!$C$2) -> 25 | =A2*SUM(Rates!$B$2:$C$2) -> 25
    40  | =A3*SUM(Rates!$B$2:$C$2) -> 10    | =A3*SUM(Rates!$B$2:$C$2) -> 10
    """
  expect summary_of(grids) == [
    "Rates: 1 record, headings from row 1",
    "Orders: 2 records, headings from row 1",
    `  Due = {Net} * ({Tax (from Rates)} + {Duty (from Rates)})`,
    `  Check = {Net} * SUM({Tax (from Rates)}, {Duty (from Rates)})`,
    "  Rates links to Rates, row 2",
    "  Tax (from Rates) looks up Tax through Rates",
    "  Duty (from Rates) looks up Duty through Rates",
    "0 fixed cells are listed in fixed-cells.csv.",
  ]
}

test "a term that's left alone keeps a + 0 only if that changes it" with scenarios {
  grids = """
    # S
    N | | Code | Number      | Coded       | Twice            | Key
    1 | | 01   | =A2+B2 -> 1 | =B2+C2 -> 1 | =(B2+C2)*2 -> 2  | =XLOOKUP(A2+B2,D:D,C:C) -> 01
      | | 02   | =A3+B3 -> 0 | =B3+C3 -> 2 | =(B3+C3)*2 -> 4  | =XLOOKUP(A3+B3,D:D,C:C) -> 02
    """
  expect summary_of(grids) == [
    "S: 2 records, headings from row 1",
    `  Number = {N}`,
    `  Coded = {Code} + 0`,
    `  Twice = {Code} * 2`,
    "  Key looks up Code through S",
    `  S links to S where Number is {N} + 0`,
    "0 fixed cells are listed in fixed-cells.csv.",
  ]
}
