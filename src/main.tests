// These tests run the real main on a simulated machine.
import server/scenarios {
  CommandResult, check_all_or_nothing, check_concurrent, read_file, run_command, start_command,
  write_file,
}
import ./command_fixtures { command, summary_lines, with_export }
import ./fixtures { export_of }

const orders = """
  # Orders
  Item | Count | Price | Total         | Tax
  pen  | 2     | 1.50  | =B2*C2 -> 3   | =D2*0.2 -> 0.6
  ink  | 1     | 4.00  | 3.50          | =D3*0.2 -> 0.8
  pad  | 3     | 2.00  | =B4*C4 -> 6   | =D4*0.2 -> 1.2
  """

fn refused(exit_code: u8, message: Str) -> CommandResult {
  CommandResult { exit_code, stderr: "columnize: {message}\n" }
}

test "a workbook becomes tables, a schema and a list of fixed cells" with scenarios {
  with_export(orders, () => {
    result = run_command(command)
    expect result.exit_code == 0
    expect result.stdout.lines() == [
      "Orders: 3 records, headings from row 1",
      `  Total = IF(ISBLANK({Total (fixed)}), {Count} * {Price}, {Total (fixed)})`,
      "  Total: 1 fixed cell",
      `  Tax: 3 fixed cells, as recalculating E3 gives "0.7000000000000001", but the export has "0.8"`,
      "4 fixed cells are listed in fixed-cells.csv.",
    ]
    expect read_file("new/tables/Orders.csv") == """
      Row,Item,Count,Price,Total,Tax,Total (fixed)
      2,pen,2,1.50,3,0.6,
      3,ink,1,4.00,3.50,0.8,3.50
      4,pad,3,2.00,6,1.2,

      """
    expect (read_file("new/fixed-cells.csv") else "").contains("Orders,D3,3.50,,typed over")
    expect (read_file("new/schema.json") else "").contains(`"file": "tables/Orders.csv"`)
  })
}

test "rows above the headings are records too" with scenarios {
  with_export("# S\nBudget\nTeam | 2026\nRed | 5", () => {
    expect run_command("{command} --headings s=2").exit_code == 0
    expect read_file("new/tables/S.csv") == "Row,Team,2026\n1,Budget,\n3,Red,5\n"
    expect run_command("cells.csv --out all --places 2 --headings S=none").exit_code == 0
    expect read_file("all/tables/S.csv") == "Row,A,B\n1,Budget,\n2,Team,2026\n3,Red,5\n"
  })
}

test "each sheet can be given its own headings" with scenarios {
  grids = """
    # Orders
    Purchases
    Item      | Count | Price                                 | Net
    pen       | 2     | =VLOOKUP(A3,Items!$A:$C,3,FALSE) -> 3 | =B3*C3 -> 6
    ink       | 1     | =VLOOKUP(A4,Items!$A:$C,3,FALSE) -> 5 | =B4*C4 -> 5
    pen       | 4     | =VLOOKUP(A5,Items!$A:$C,3,FALSE) -> 3 | =B5*C5 -> 12
    Total     |       |                                       | =SUM(D3:D5) -> 23
    # Items
    pen | Office | 3
    ink | Office | 5
    """
  with_export(grids, () => {
    expect summary_lines("{command} --headings Orders=2 --headings Items=none") == [
      "Orders: 5 records, headings from row 2",
      `  Price = IF({Price (blank)}, BLANK(), {C (from Items)})`,
      `  Net = IF({Net (blank)}, BLANK(), IF(ISBLANK({Net (fixed)}), {Count} * {Price}, {Net (fixed)}))`,
      `  Items links to Items where A is {Item}`,
      "  C (from Items) looks up C through Items",
      "  Price: 2 fixed cells",
      "  Net: 2 fixed cells",
      "Items: 2 records, no headings",
      "4 fixed cells are listed in fixed-cells.csv.",
    ]
  })
}

test "a bad request or export writes nothing" with scenarios {
  with_export(orders, () => {
    expect run_command("cells.csv --out new").exit_code == 2
    expect run_command("cells.csv --out new --places 16").exit_code == 2
    expect run_command("x --out new --places 2") == refused(2, `"x": no such file or folder`)
    for (choice, problem) in [
      ("Orders", "expected SHEET=ROW"),
      ("Gone=1", "there's no such sheet"),
      ("Orders=0", "expected a row's number, or none"),
      ("Orders=9", "that row has no cells"),
    ] {
      expect run_command("{command} --headings {choice}")
        == refused(2, "--headings {choice}: {problem}")
    }

    write_file("cells.csv", "sheet,cell,value,formula\n")
    expect run_command(command) == refused(1, "the export has no cells")
    write_file("cells.csv", "sheet,cell,value,formula\nS,A1,1,\nS,A1,2,\n")
    expect run_command(command) == refused(1, "line 3: S!A1 is listed twice")
    expect read_file("new/schema.json") is none
  })
}

test "a cell that's listed twice is refused, and no folder is made" with scenarios {
  with_export("", () => {
    cells = "sheet,cell,value,formula\nOrders,A1,Count,\nOrders,A2,1,\n"
    write_file("cells.csv", cells + "ORDERS,a2,2,\n")
    expect run_command(command) == refused(1, "line 4: ORDERS!A2 is listed twice")

    // Even an empty folder would be in this run's way.
    write_file("cells.csv", cells)
    expect run_command(command).exit_code == 0
  })
}

test "nothing that's already there is replaced" with scenarios {
  with_export(orders, () => {
    expect run_command(command).exit_code == 0
    write_file("new/schema.json", "edited")
    expect run_command(command) == refused(3, "can't create the folder: new: it already exists")
    expect run_command("cells.csv --out cells.csv --places 2").exit_code == 3
    expect read_file("new/schema.json") == "edited"
    expect read_file("cells.csv") == export_of(orders)
  })
}

test "a folder of the user's is left as it was" with scenarios {
  with_export("# Orders\nCount | Double\n1 | =A2*2 -> 2", () => {
    write_file("new/mine.txt", "keep\n")
    expect run_command(command) == refused(3, "can't create the folder: new: it already exists")
    expect read_file("new/mine.txt") == "keep\n"
    expect ["schema.json", "fixed-cells.csv", "tables/Orders.csv"].all(
      name => read_file("new/{name}") is none
    )
  })
}

test "whatever fails, the folder is whole or isn't there" with scenarios {
  with_export(orders, () => check_all_or_nothing(command))
}

test "two runs into one folder don't mix their files" with scenarios {
  with_export(orders, () => check_concurrent(command, "cells.csv --out new --places 0", busy: [
    "busy",
  ]))
}

test "a reader that goes away ends the tool with 141" with scenarios {
  with_export(orders, () => {
    process = start_command(command)
    process.close_output()
    expect process.wait_for_exit(1m) == 141
  })
}
