import ./export
import ./fixtures { translated, workbook_of }

fn second_column(workbook: [Table]) -> Survey {
  survey(workbook, ColumnId { table: 0, column: 1 }, count_voters(workbook[0]))
}

test "each cell is compared with the formula that most records have" {
  found = second_column(workbook_of("""
    # S
    N | Double
    1 | =A2*3 -> 3
    1 | =A3*2 -> 2
    1 | 2
    1 | =A5*2 -> 2
    1 |
    1 | =A7*2 -> 2
    1 | =NOW() -> 2
    1 | =A9*2 -> 2
    1 | =A10*2 -> 2
    """))
  expect found.prevailing is some(:binary(:multiply, :field(_), :constant(two))) and "{two}" == "2"
  expect found.roles == [
    :other_formula,
    :follows,
    :typed,
    :follows,
    :blank,
    :follows,
    :unsupported("uses the function NOW"),
    :follows,
    :follows,
  ]
}

test "half of the records isn't enough" {
  last = each("=A3*3 -> 3", "2", "")
  found = second_column(workbook_of("# S\nN | Double\n1 | =A2*2 -> 2\n1 | {last}"))
  expect found.prevailing is none and found.roles[0] == :other_formula
}

test "rows with nothing in them don't vote" {
  sheets = export.read_sheets("sheet,cell,value,formula\nS,A1,1,\nS,B1,2,=A1*2\nS,A2,,\nS,A3,,\n")
  expect second_column([tables.tabulate(sheets[0], none)]).roles == [:follows, :blank, :blank]
}

test "spellings vote together, and the commonest is chosen, or the first on a tie" {
  texts: List<Text> = ["=A@*2", "=2*A@", "=(2*$A@)", "=A@+A@"]
  picks = [each(0..4), each(0..4), each(0..4), each(0..4)]
  var grid = "# S\nN | Double"
  for at, pick in picks {
    grid.add("\n1 | {texts[pick].replace("@", "{at + 2}")} -> 2")
  }

  workbook = workbook_of(grid)

  forward = picks.count(pick => pick == 0)
  backward = picks.count(pick => pick is 1 | 2)
  chosen = picks.find_where(pick => match pick {
    0 => forward + backward > 2 and forward >= backward
    1 | 2 => forward + backward > 2 and backward >= forward
    else => forward + backward < 2
  })

  expect second_column(workbook).prevailing
    == chosen.map(at => translated(workbook, texts[picks[at]].replace("@", "2")))
}
