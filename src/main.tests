// These tests run the real main on a simulated machine.
import server/scenarios {
  CommandResult, check_all_or_nothing, check_concurrent, read_file, run_command, start_command,
  write_file,
}
import ./command_fixtures { command, summary_lines, summary_of, with_export }
import ./fixtures { export_of }

const orders = """
  # Orders
  Item | Count | Price | Total         | Tax
  pen  | 2     | 1.50  | =B2*C2 -> 3   | =D2*0.2 -> 0.6
  ink  | 1     | 4.00  | 3.50          | =D3*0.2 -> 0.8
  pad  | 3     | 2.00  | =B4*C4 -> 6   | =D4*0.2 -> 1.2
  """

fn refused(exit_code: u8, message: Str) -> CommandResult {
  CommandResult { exit_code, stderr: "columnize: {message}\n" }
}

test "a workbook becomes tables, a schema and a list of fixed cells" with scenarios {
  with_export(orders, () => {
    result = run_command(command)
    expect result.exit_code == 0
    expect result.stdout.lines() == [
      "Orders: 3 records, headings from row 1",
      `  Total = IF(ISBLANK({Total (fixed)}), {Count} * {Price}, {Total (fixed)})`,
      "  Total: 1 fixed cell",
      `  Tax: 3 fixed cells, as recalculating E3 gives "0.7000000000000001", but the export has "0.8"`,
      "4 fixed cells are listed in fixed-cells.csv.",
    ]
    expect read_file("new/tables/Orders.csv") == """
      Row,Item,Count,Price,Total,Tax,Total (fixed)
      2,pen,2,1.50,3,0.6,
      3,ink,1,4.00,3.50,0.8,3.50
      4,pad,3,2.00,6,1.2,

      """
    expect (read_file("new/fixed-cells.csv") else "").contains("Orders,D3,3.50,,typed over")
    expect (read_file("new/schema.json") else "").contains(`"file": "tables/Orders.csv"`)
  })
}

test "rows above the headings are records too" with scenarios {
  with_export("# S\nBudget\nTeam | 2026\nRed | 5", () => {
    expect run_command("{command} --headings s=2").exit_code == 0
    expect read_file("new/tables/S.csv") == "Row,Team,2026\n1,Budget,\n3,Red,5\n"
    expect run_command("cells.csv --out all --places 2 --headings S=none").exit_code == 0
    expect read_file("all/tables/S.csv") == "Row,A,B\n1,Budget,\n2,Team,2026\n3,Red,5\n"
  })
}

test "a bad request or export writes nothing" with scenarios {
  with_export(orders, () => {
    expect run_command("cells.csv --out new").exit_code == 2
    expect run_command("cells.csv --out new --places 16").exit_code == 2
    expect run_command("x --out new --places 2") == refused(2, `"x": no such file or folder`)
    for (choice, problem) in [
      ("Orders", "expected SHEET=ROW"),
      ("Gone=1", "there's no such sheet"),
      ("Orders=0", "expected a row's number, or none"),
      ("Orders=9", "that row has no cells"),
    ] {
      expect run_command("{command} --headings {choice}")
        == refused(2, "--headings {choice}: {problem}")
    }

    write_file("cells.csv", "sheet,cell,value,formula\n")
    expect run_command(command) == refused(1, "the export has no cells")
    write_file("cells.csv", "sheet,cell,value,formula\nS,A1,1,\nS,A1,2,\n")
    expect run_command(command) == refused(1, "line 3: S!A1 is listed twice")
    expect read_file("new/schema.json") is none
  })
}

test "nothing that's already there is replaced" with scenarios {
  with_export(orders, () => {
    expect run_command(command).exit_code == 0
    write_file("new/schema.json", "edited")
    expect run_command(command) == refused(3, "can't create the folder: new: it already exists")
    expect run_command("cells.csv --out cells.csv --places 2").exit_code == 3
    expect read_file("new/schema.json") == "edited"
    expect read_file("cells.csv") == export_of(orders)
  })
}

test "whatever fails, the folder is whole or isn't there" with scenarios {
  with_export(orders, () => check_all_or_nothing(command))
}

test "two runs into one folder don't mix their files" with scenarios {
  with_export(orders, () => check_concurrent(command, "cells.csv --out new --places 0", busy: [
    "busy",
  ]))
}

test "a reader that goes away ends the tool with 141" with scenarios {
  with_export(orders, () => {
    process = start_command(command)
    process.close_output()
    expect process.wait_for_exit(1m) == 141
  })
}

// Python spells a typed 1 as 1.0 and TRUE as True, while the workbook's own text has 1 and TRUE.
test "typed values stay data when the export repeats them in another spelling" with scenarios {
  grids = """
    # S
    Item | Count    | Paid           | Fee         | 0.2
    pen  | 1 -> 1.0 | TRUE -> True   | =$E$1 -> 0.2
    ink  | 1 -> 1.0 | TRUE -> True   | =$E$1 -> 0.2
    pad  | 2 -> 2.0 | FALSE -> False | 0.2 -> 0.20
    """
  with_export(grids, () => {
    expect run_command(command).exit_code == 0
    expect (read_file("new/tables/S.csv") else "").lines() == [
      "Row,Item,Count,Paid,Fee,0.2,Fee (fixed)",
      "2,pen,1.0,True,0.2,,",
      "3,ink,1.0,True,0.2,,",
      "4,pad,2.0,False,0.20,,0.20",
    ]
  })
}

test "a sheet of nothing but empty cells still has its records" with scenarios {
  with_export(orders, () => {
    write_file("cells.csv", "sheet,cell,value,formula\nS,A1,,\nS,B3,,\n")
    expect run_command(command).exit_code == 0
    expect read_file("new/tables/S.csv") == "Row\n1\n3\n"
  })
}

test "the list of fixed cells begins with a byte-order mark, and no other file does"
    with scenarios {
  grids = """
    # Café
    Thé   | Prix | Total
    Vert  | 4    | =B2*2 -> 8
    Noir  | 5    | à voir
    Blanc | 6    | =B4*2 -> 12
    """
  with_export(grids, () => {
    expect summary_lines() == [
      "Café: 3 records, headings from row 1",
      `  Total = IF(ISBLANK({Total (fixed)}), {Prix} * 2, {Total (fixed)})`,
      "  Total: 1 fixed cell",
      "1 fixed cell is listed in fixed-cells.csv.",
    ]
    expect read_file("new/fixed-cells.csv")
      == "\u{feff}sheet,cell,value,formula,reason\nCafé,C3,à voir,,typed over the column's formula\n"
    expect (read_file("new/tables/Café.csv") else "").starts_with("Row,")
    expect (read_file("new/schema.json") else "").starts_with("\{")
  })
}

test "the list has the mark even if it's empty" with scenarios {
  with_export("# S\nName\nAnn", () => {
    expect run_command(command).exit_code == 0
    expect read_file("new/fixed-cells.csv") == "\u{feff}sheet,cell,value,formula,reason\n"
  })
}

test "comparisons and conditions convert" with scenarios {
  grids = """
    # Orders
    Kind   | Net    | Discount                                | Postage          | Flag
    Trade  | 100    | =IF(AND(A2="trade",B2>=100),10,0) -> 10 | =(B2<100)*5 -> 0 | =if(OR(B2+0.2=0.3,NOT(A2<>"T*")),"check") -> FALSE
    Trade  | 99.999 | =IF(AND(A3="trade",B3>=100),10,0) -> 0  | =(B3<100)*5 -> 5 | =if(OR(B3+0.2=0.3,NOT(A3<>"T*")),"check") -> FALSE
    Retail | 0.1    | =IF(AND(A4="trade",B4>=100),10,0) -> 0  | =(B4<100)*5 -> 5 | =if(OR(B4+0.2=0.3,NOT(A4<>"T*")),"check") -> check
    TRADE  | tbc    | =IF(AND(A5="trade",B5>=100),10,0) -> 10 | =(B5<100)*5 -> 0 | =if(OR(B5+0.2=0.3,NOT(A5<>"T*")),"check") -> #VALUE!
    t*     |        | =IF(AND(A6="trade",B6>=100),10,0) -> 0  | =(B6<100)*5 -> 5 | =if(OR(B6+0.2=0.3,NOT(A6<>"T*")),"check") -> check
    """
  expect summary_of(grids) == [
    "Orders: 5 records, headings from row 1",
    `  Discount = IF(AND({Kind} = "trade", {Net} >= 100), 10, 0)`,
    `  Postage = ({Net} < 100) * 5`,
    `  Flag = IF(OR({Net} + 0.2 = 0.3, NOT({Kind} <> "T*")), "check", FALSE)`,
    "0 fixed cells are listed in fixed-cells.csv.",
  ]
}

test "a workbook's own IF(ISBLANK(…)) isn't taken for a column's exceptions" with scenarios {
  grids = """
    # Costs
    Planned | Actual | Cost                         | Share
    10      |        | =IF(ISBLANK(B2),A2,B2) -> 10 | =IF(C2=0,0,C2/SUMIF($C:$C,">0")) -> 0.1
    20      | 30     | =IF(ISBLANK(B3),A3,B3) -> 30 | =IF(C3=0,0,C3/SUMIF($C:$C,">0")) -> 0.3
    50      |        | 60                           | =IF(C4=0,0,C4/SUMIF($C:$C,">0")) -> 0.6
    """
  expect summary_of(grids) == [
    "Costs: 3 records, headings from row 1",
    `  Cost = IF(ISBLANK({Cost (fixed)}), IF(ISBLANK({Actual}), {Planned}, {Actual}), {Cost (fixed)})`,
    `  Share = IF({Cost} = 0, 0, {Cost} / {Sum of Cost (from Costs)})`,
    "  All Costs links to All Costs",
    "  Sum of Cost (from Costs) looks up Sum of Cost (from Costs) through All Costs",
    "  Cost: 1 fixed cell",
    "All Costs: 1 record, new, to group Costs",
    "  Costs links to Costs",
    "  Sum of Cost (from Costs) totals Cost over Costs where Cost > 0",
    "1 fixed cell is listed in fixed-cells.csv.",
  ]
}

test "empty text is text in other columns too, and never reproduces a 0" with scenarios {
  grids = """
    # Orders
    Count | Price | Net                      | Double                        | Both             | Empty                 | Stale
    2     | 3     | =IF(A2="","",A2*B2) -> 6 | =IFERROR(C2*2,"none") -> 12   | =SUM(B2:C2) -> 9 | =ISBLANK(C2) -> FALSE | =IF(A2="","",A2*B2) -> 6
          | 4     | =IF(A3="","",A3*B3) ->   | =IFERROR(C3*2,"none") -> none | =SUM(B3:C3) -> 4 | =ISBLANK(C3) -> FALSE | =IF(A3="","",A3*B3) -> 0
    0     | 5     | =IF(A4="","",A4*B4) -> 0 | =IFERROR(C4*2,"none") -> 0    | =SUM(B4:C4) -> 5 | =ISBLANK(C4) -> FALSE | =IF(A4="","",A4*B4) -> 0
    """
  expect summary_of(grids) == [
    "Orders: 3 records, headings from row 1",
    `  Net = IF({Count} = "", "", {Count} * {Price})`,
    `  Double = IFERROR({Net} * 2, "none")`,
    `  Both = SUM({Price}, {Net})`,
    `  Empty = ISBLANK({Net})`,
    `  Stale: 3 fixed cells, as recalculating G3 gives "", but the export has "0"`,
    "3 fixed cells are listed in fixed-cells.csv.",
  ]
}
