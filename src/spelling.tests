import server/scenarios
import ./command_fixtures { summary_of }

test "a heading that SUM skips is written so that it still does" with scenarios {
  grids = """
    # S
    N | TRUE | 05 | Sum                        | Plus             | Either
    1 |      |    | =SUM(A2,A$1,B$1,C$1) -> 1  | =A2+B$1+C$1 -> 7 | =SUM(A2,B$1) -> 1
    2 |      |    | =SUM(A3,A$1,B$1,C$1) -> 2  | =A3+B$1+C$1 -> 8 | =A3+B$1 -> 3
    """
  expect summary_of(grids).filter(line => not line.contains("a copy of the heading")) == [
    "S: 2 records, headings from row 1",
    `  Sum = SUM({N}, "N", 0, 0)`,
    `  Plus = {N} + TRUE + "05"`,
    `  Either = IF(ISBLANK({Either (fixed)}), SUM({N}, 0), {Either (fixed)})`,
    "  Either: 1 fixed cell",
    "1 fixed cell is listed in fixed-cells.csv.",
  ]
}

test "spacers and headings are written as they calculate" with scenarios {
  grids = """
    # Stock
    Count | | Code | 05 | Alone       | Coded       | Skipped            | Added
    1     | | 01   |    | =A2+B2 -> 1 | =B2+C2 -> 1 | =SUM(A2,$D$1) -> 1 | =A2+$D$1 -> 6
    4     | | 02   |    | =A3+B3 -> 4 | =B3+C3 -> 2 | =SUM(A3,$D$1) -> 4 | =A3+$D$1 -> 9
    """
  expect summary_of(grids) == [
    "Stock: 2 records, headings from row 1",
    `  Alone = {Count}`,
    `  Coded = {Code} + 0`,
    `  Skipped = SUM({Count}, 0)`,
    `  Added = {Count} + "05"`,
    `  Skipped: the formula has a copy of the heading "05" from Stock`,
    `  Added: the formula has a copy of the heading "05" from Stock`,
    "0 fixed cells are listed in fixed-cells.csv.",
  ]
}
