import server/scenarios
import ./address
import ./command_fixtures { summary_of }
import ./fixtures { fixed_cells_of }

test "an added cell whose column has no field is left out" with scenarios {
  grids = """
    # Costs
    Team | Rent |  | Power | Total            | Check
    a    | 1    |  | 2     | =SUM(B2:D2) -> 3 | =B2+C2+D2 -> 3
    b    | 3    |  | 4     | =B3+C3+D3 -> 7   | =B3+C3+D3 -> 7
    """
  expect summary_of(grids) == [
    "Costs: 2 records, headings from row 1",
    `  Total = SUM({Rent}, {Power})`,
    `  Check = {Rent} + {Power}`,
    "0 fixed cells are listed in fixed-cells.csv.",
  ]
}

test "a term that's left alone keeps a + 0 only if that changes it" with scenarios {
  grids = """
    # S
    N | | Code | Number      | Coded       | Twice            | Key
    1 | | 01   | =A2+B2 -> 1 | =B2+C2 -> 1 | =(B2+C2)*2 -> 2  | =XLOOKUP(A2+B2,D:D,C:C) -> 01
      | | 02   | =A3+B3 -> 0 | =B3+C3 -> 2 | =(B3+C3)*2 -> 4  | =XLOOKUP(A3+B3,D:D,C:C) -> 02
    """
  expect summary_of(grids) == [
    "S: 2 records, headings from row 1",
    `  Number = {N}`,
    `  Coded = {Code} + 0`,
    `  Twice = {Code} * 2`,
    "  Key looks up Code through S",
    `  S links to S where Number is {N} + 0`,
    "0 fixed cells are listed in fixed-cells.csv.",
  ]
}

// B, D, E and G have no field.
const spaced = """
  # Rates
  A | | C | | | F | | H
  2 | | 3 | | | 5 | | 8
  """

type Grouping = range | plus | backward | listed | range_first | range_last

// Adds up the cells from `first` to `last`. In `cell`, a _ stands for the column.
fn spell(grouping: Grouping, cell: Str, first: Int, last: Int) -> Text {
  cells =
    List.filled_by(last - first + 1, at => cell.replace("_", address.column_letters(first + at)))
  match grouping {
    :plus => "({cells.join("+")})"
    :backward => "({cells.reversed().join("+")})"
    :listed => "SUM({cells.join(",")})"
    :range_first if cells.size > 2 =>
      "({spell(:range, cell, first, last - 1)}+{cells[cells.size - 1]})"
    :range_last if cells.size > 2 => "SUM({cells[0]},{spell(:range, cell, first + 1, last)})"
    else => "SUM({cells[0]}:{cells[cells.size - 1].trim_prefix("Rates!")})"
  }
}

type Place = own_row | anchored
type Setting = whole | factor | term | minuend | branch | key

test "a run of cells converts however it's added up, and whichever of them have fields" (
  above: Grouping,
  below: Grouping,
  place: Place,
  setting: Setting,
) {
  cell = if place is :own_row { "_@" } else { "Rates!$_$2" }
  for first in 1..7 {
    for last in first + 1..=7 {
      total = [2, 0, 3, 0, 0, 5, 0][first - 1..last].sum()
      around = match setting {
        :whole => "=# -> {total}"
        :factor => "=H@*# -> {8 * total}"
        :term => "=H@+# -> {8 + total}"
        :minuend => "=#-H@ -> {total - 8}"
        :branch => "=IF(H@,#) -> {total}"
        :key => "=XLOOKUP(#,F:F,H:H,0) -> {if total == 5 { 8 } else { 0 }}"
      }

      var grids = "# S\nA | | C | | | F | | H | Total\n"
      for at, grouping in [above, below] {
        formula = around.replace("#", spell(grouping, cell, first, last)).replace("@", "{at + 2}")
        grids.add("2 | | 3 | | | 5 | | 8 | {formula}\n")
      }

      expect fixed_cells_of(grids + spaced) == []
    }
  }
}
