import server/scenarios { read_file, run_command }
import ./command_fixtures { command, summary_lines, with_export }
import ./fixtures { fixed_cells_of }

fn listed(grids: Str) -> List<Text> {
  rows = csv.rows(to_csv(fixed_cells_of(grids)), ',') catch e { panic("{e}") }
  rows[1..].map(row => row.join(","))
}

test "a formula column's exceptions are listed, even a number that the formula would give" {
  expect listed("""
    # S
    N | Double
    1 | =A2*2 -> 2
    1 | 2.00
    1 | =A4*2 -> 2
    1 | =A5*-3 -> -3
    1 | =A6*2 -> 2
    1 |
    1 | =A8*2 -> 2
    1 | =A9*2 -> 2
      | =SUM(B2:B9) -> 9
    """)
    == [
      "S,B3,2.00,,typed over the column's formula",
      "S,B5,-3,'=A5*-3,the formula differs from the column's",
      "S,B7,,,left blank in a column that has a formula",
      "S,B10,9,'=SUM(B2:B9),the formula adds up other rows",
    ]
}

test "every formula in a column that stays fixed is listed" {
  reason = `recalculating B3 gives "4", but the export has "5"`
  expect listed("# S\nN | Double\n1 | =A2*2 -> 2\n2 | =A3*2 -> 5\n3 | 6")
    == ["S,B2,2,'=A2*2,{reason}", "S,B3,5,'=A3*2,{reason}"]
  expect listed("# S\nN\n1\n=1+1 -> 2")
    == ["S,A3,2,'=1+1,no supported formula is in more than half of the column"]
  expect listed("# S\nN\n=A2 -> 0")
    == ["S,A2,0,'=A2,the column's formula depends on the column itself"]
  expect listed("# S\nN | Found\n1 | =XLOOKUP(A2,T!A3:A3,T!A3:A3) -> 1\n# T\nN\n1\n1")[0]
    .ends_with("a link from B2 would lead to row 2 of T, outside its range")
}

test "a heading's formula is listed" {
  expect listed("# S\nName | Team | =2026+1 -> 2027")
    == ["S,C1,2027,'=2026+1,a heading can't be a formula"]
}

test "the list of fixed cells begins with a byte-order mark, and no other file does"
    with scenarios {
  grids = """
    # Café
    Thé   | Prix | Total
    Vert  | 4    | =B2*2 -> 8
    Noir  | 5    | à voir
    Blanc | 6    | =B4*2 -> 12
    """
  with_export(grids, () => {
    expect summary_lines() == [
      "Café: 3 records, headings from row 1",
      `  Total = IF(ISBLANK({Total (fixed)}), {Prix} * 2, {Total (fixed)})`,
      "  Total: 1 fixed cell",
      "1 fixed cell is listed in fixed-cells.csv.",
    ]
    expect read_file("new/fixed-cells.csv")
      == "\u{feff}sheet,cell,value,formula,reason\nCafé,C3,à voir,,typed over the column's formula\n"
    expect (read_file("new/tables/Café.csv") else "").starts_with("Row,")
    expect (read_file("new/schema.json") else "").starts_with("\{")
  })
}

test "the list has the mark even if it's empty" with scenarios {
  with_export("# S\nName\nAnn", () => {
    expect run_command(command).exit_code == 0
    expect read_file("new/fixed-cells.csv") == "\u{feff}sheet,cell,value,formula,reason\n"
  })
}
