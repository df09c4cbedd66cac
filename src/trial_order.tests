import ./fixtures { verdicts }

test "a formula is tried on recalculated inputs, even those to its right" {
  // Each formula fits the exported values beside it, but 100 thirds aren't 33.
  expect verdicts("# S\nHundred | Third | N\n=B2*100 -> 33 | =C2/3 -> 0.33 | 1")
    == "differs(0, 33.33333333333333) formula stored"
}

test "a circle is broken at one column" {
  expect verdicts("# S\nA | B | C | D\n=B2 -> 1 | =C2 -> 1 | =B2 -> 1 | =D2 -> 1")
    == "formula formula circular circular"
}

// The final check can't see a circle whose values happen to fit, as these zeros do.
test "a circle is found whichever part of a formula it runs through" {
  formula = each(
    "=-C2",
    "=A2+C2",
    "=ROUND(A2,C2)",
    "=SUM(A2,C2)",
    "=--(A2<C2)",
    "=IF(C2,0,0)",
    "=IF(FALSE,C2,0)",
    "=IF(TRUE,0,C2)",
    "=IFERROR(C2,0)",
    "=IFNA(0,C2)",
    "=--ISNA(C2)",
    "=--AND(0,C2)",
    "=$C$2",
    "=XLOOKUP(C2,A:A,A:A)",
    "=XLOOKUP(A2,C:C,A:A)",
    "=XLOOKUP(A2,A:A,C:C)",
    "=XLOOKUP(C2,A:A,A:A,0)",
    "=XLOOKUP(A2,C:C,A:A,0)",
    "=XLOOKUP(A2,A:A,C:C,0)",
    "=XLOOKUP(A2,A:A,A:A,C2)",
    "=SUMIF(A:A,C2,A:A)",
    "=SUMIF(C:C,A2,A:A)",
    "=SUMIF(A:A,A2,C:C)",
    "=SUMIF(C:C,0,A:A)",
  )
  expect verdicts("# S\nA | B | C\n0 | {formula} -> 0 | =B2 -> 0") == "stored formula circular"
}

type Position = Int where 0 <= it <= 4
type Uses = List<Position> where it.size <= 4

fn column_at(position: Position) -> ColumnId { ColumnId { table: 0, column: position } }

// The last of the five columns has no formula.
test "each formula has one turn, after its inputs unless it closes a circle" (uses_of: [Uses; 4]) {
  inputs = Map.of([0, 1, 2, 3], at => (column_at(at), uses_of[at].map(column_at)))
  order = turns(inputs)
  expect order.map(turn => turn.column.column).sorted() == [0, 1, 2, 3]
  for at, turn in order {
    is_ready = order[at..].all(later => not inputs[turn.column].has(later.column))
    expect turn.closes_circle == not is_ready

    var reached = Set.of(inputs[turn.column])
    for _ in 0..4 {
      for column in reached.keys() { reached.extend(inputs.get(column) else List<ColumnId>()) }
    }

    expect is_ready or reached.has(turn.column)
  }
}
