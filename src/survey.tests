import server/scenarios
import ./command_fixtures { summary_of }
import ./export
import ./fixtures { translated, workbook_of }

fn second_column(workbook: [Table]) -> Survey {
  survey(workbook, ColumnId { table: 0, column: 1 }, count_voters(workbook[0]))
}

test "each cell is compared with the formula that most records have" {
  found = second_column(workbook_of("""
    # S
    N | Double
    1 | =A2*3 -> 3
    1 | =A3*2 -> 2
    1 | 2
    1 | =A5*2 -> 2
    1 |
    1 | =A7*2 -> 2
    1 | =NOW() -> 2
    1 | =A9*2 -> 2
    1 | =A10*2 -> 2
    """))
  expect found.prevailing?.spelling is some(:binary(:multiply, :field(_), :constant(two)))
    and "{two}" == "2"
  expect found.roles == [
    :other_formula,
    :follows,
    :typed,
    :follows,
    :blank,
    :follows,
    :unsupported("uses the function NOW"),
    :follows,
    :follows,
  ]
}

test "half of the records isn't enough" {
  last = each("=A3*3 -> 3", "2", "")
  found = second_column(workbook_of("# S\nN | Double\n1 | =A2*2 -> 2\n1 | {last}"))
  expect found.prevailing is none and found.roles[0] == :other_formula
}

test "rows with nothing in them don't vote" {
  sheets = export.read_sheets("sheet,cell,value,formula\nS,A1,1,\nS,B1,2,=A1*2\nS,A2,,\nS,A3,,\n")
  expect second_column([tables.tabulate(sheets[0], none)]).roles == [:follows, :blank, :blank]
}

test "spellings vote together, and the commonest is chosen, or the first on a tie" {
  texts: List<Text> = ["=A@*2", "=2*A@", "=(2*$A@)", "=A@+A@"]
  picks = [each(0..4), each(0..4), each(0..4), each(0..4)]
  var grid = "# S\nN | Double"
  for at, pick in picks {
    grid.add("\n1 | {texts[pick].replace("@", "{at + 2}")} -> 2")
  }

  workbook = workbook_of(grid)

  forward = picks.count(pick => pick == 0)
  backward = picks.count(pick => pick is 1 | 2)
  chosen = picks.find_where(pick => match pick {
    0 => forward + backward > 2 and forward >= backward
    1 | 2 => forward + backward > 2 and backward >= forward
    else => forward + backward < 2
  })

  expect second_column(workbook).prevailing?.spelling
    == chosen.map(at => translated(workbook, texts[picks[at]].replace("@", "2")))
}

test "two spellings with half of the column each are written as the first" with scenarios {
  grids = """
    # Orders
    Count | Price | Net
    2     | 5     | =B2*A2 -> 10
    3     | 4     | =A3*B3 -> 12
    1     | 7     | =A4*B4 -> 7
    6     | 2     | =B5*A5 -> 12
    """
  expect summary_of(grids) == [
    "Orders: 4 records, headings from row 1",
    `  Net = {Price} * {Count}`,
    "0 fixed cells are listed in fixed-cells.csv.",
  ]
}

test "SUM and + are one formula, written in its commonest spelling" with scenarios {
  grids = """
    # Costs
    Team | Jan | Feb | Mar | Quarter
    a    | 1   | 2   | 3   | =B2+C2+D2 -> 6
    b    | 4   | 5   | 6   | =D3+(B3+C3) -> 15
    c    | 7   | 8   | 9   | =SUM(B4:D4) -> 24
    d    | 2   | 2   | 5   | =SUM(B5,C5,D5) -> 9
    e    | 10  | 20  | 30  | =SUM(C6:D6)+B6 -> 60
    """
  expect summary_of(grids) == [
    "Costs: 5 records, headings from row 1",
    `  Quarter = SUM({Jan}, {Feb}, {Mar})`,
    "0 fixed cells are listed in fixed-cells.csv.",
  ]
}

test "a respelling deep in a formula isn't fixed, but a typed value is" with scenarios {
  grids = """
    # Pay
    Hours | Extra | Rate | Due
    8     | 2     | 20   | =ROUND(C2*(B2+A2),2) -> 200
    7     | 0     | 10   | =ROUND((A3+B3)*C3,2) -> 70
    5     | 1     | 30   | 180
    6     | 3     | 10   | =ROUND((A5+B5)*C5,2) -> 90
    4     | 4     | 15   | =ROUND(C6*SUM(A6:B6),2) -> 120
    """
  expect summary_of(grids) == [
    "Pay: 5 records, headings from row 1",
    `  Due = IF(ISBLANK({Due (fixed)}), ROUND(({Hours} + {Extra}) * {Rate}, 2), {Due (fixed)})`,
    "  Due: 1 fixed cell",
    "1 fixed cell is listed in fixed-cells.csv.",
  ]
}

test "spellings need more than half of the records between them" with scenarios {
  grids = """
    # Orders
    Count | Price | Net
    2     | 5     | =A2*B2 -> 10
    3     | 4     | =B3*A3 -> 12
    2     | 2     | =A4+B4 -> 4
    6     | 2     | 12
    """
  expect summary_of(grids) == [
    "Orders: 4 records, headings from row 1",
    "  Net: 3 fixed cells, as no supported formula is in more than half of the column",
    "3 fixed cells are listed in fixed-cells.csv.",
  ]
}
