import server/scenarios
import ./command_fixtures { summary_of }
import ./fixtures { translated, workbook_of }

fn are_one(first: Str, second: Str) -> Bool {
  workbook = workbook_of("# S\nA | B | C | D\n1 | 2 | 3 | 4\n1 | 2 | 3 | 4")
  var shapes = Shapes()
  ids = [first, second].map(text => shapes.id_of(translated(workbook, text)))
  ids[0] == ids[1]
}

test "terms and factors may come in any order and grouping" {
  expect are_one(
    "B2+C2+D2",
    each("D2+(B2+C2)", "SUM(B2:D2)", "SUM(C2:D2)+B2", "SUM(D2,SUM(C2,B2))"),
  )
  expect are_one("B2*C2*D2", each("D2*(B2*C2)", "C2*D2*B2"))
  expect are_one("(B2+C2)*D2", "D2*(C2+B2)")
}

test "a difference or a quotient is one term" {
  (plus, minus) = each(("+", "-"), ("*", "/"))
  expect are_one("B2{plus}C2{minus}D2", "C2{plus}B2{minus}D2")
  expect are_one("B2{plus}(C2{minus}D2)", "C2{minus}D2{plus}B2")
  expect not are_one("B2{plus}C2{minus}D2", "B2{minus}D2{plus}C2")
  expect not are_one("B2{plus}C2{minus}D2", "B2{plus}(C2{minus}D2)")
}

test "a respelling counts in every part of a formula, and so does a difference" {
  around = each(
    "-(@)",
    "(@)%",
    "(@)-1",
    "1/(@)",
    "(@)^2",
    "ROUND(@,1)",
    "ROUND(1,@)",
    "SUM(@)",
    "@>1",
    "1=@",
    "IF(@,1,2)",
    "IF(1,@,2)",
    "IF(1,2,@)",
    "IFNA(@,1)",
    "IFERROR(1,@)",
    "NOT(@)",
    "AND(1,@)",
    "VLOOKUP(@,A:B,2,0)",
    "XLOOKUP(@,A:A,B:B,1)",
    "XLOOKUP(1,A:A,B:B,@)",
    "SUMIF(A:A,@,B:B)",
  )
  expect are_one(around.replace("@", "B2+C2"), around.replace("@", "SUM(C2,B2)"))
  expect not are_one(around.replace("@", "B2+C2"), around.replace("@", "B2+D2"))
}

test "nothing else is rearranged or overlooked" {
  (first, second) = each(
    ("B2*2", "B2+B2"),
    ("B2+C2", "B2*C2"),
    ("B2+C2", "B2+C2+C2"),
    ("B2+B2+C2", "B2+C2+C2"),
    ("B2+C2", "B2+C2+0"),
    ("B2+C2", "SUM(B2+C2)"),
    ("B2+C2", "SUM(B2)+C2"),
    ("B2+Z2", "B2"),
    ("B2+Z2", "B2+0"),
    ("B2*C2*D2", "SUM(B2,C2)*D2"),
    ("(B2+C2)*D2", "B2*D2+C2*D2"),
    ("B2-C2", "B2+-C2"),
    ("B2-C2", "C2-B2"),
    ("B2-C2", "B2/C2"),
    ("-B2*C2", "B2*-C2"),
    ("B2=C2", "C2=B2"),
    ("B2<C2", "B2<=C2"),
    ("AND(B2,C2)", "AND(C2,B2)"),
    ("AND(B2,C2)", "OR(B2,C2)"),
    ("IFNA(B2,0)", "IFERROR(B2,0)"),
    ("ISNA(B2)", "ISERROR(B2)"),
    ("B$2", "B$3"),
    ("XLOOKUP(A2,A:A,B:B)", "XLOOKUP(A2,A:A,C:C)"),
    ("XLOOKUP(A2,A:A,B:B)", "XLOOKUP(A2,C:C,B:B)"),
    ("XLOOKUP(A2,A:A,B:B,0)", "XLOOKUP(A2,A:A,C:C,0)"),
    ("SUMIF(A:A,A2,B:B)", "SUMIF(A:A,A2,C:C)"),
    ("SUMIF(A:A,1,B:B)", "SUMIF(A:A,2,B:B)"),
    ("SUMIFS(C:C,A:A,A2,B:B,B2)", "SUMIFS(C:C,B:B,B2,A:A,A2)"),
  )
  expect not are_one(first, second)
}

test "formulas that differ in other ways are fixed, though their values agree" with scenarios {
  grids = """
    # Stock
    Had | In | Out | Left            | Part            | Twice       | Both
    8   | 4  | 2   | =A2+B2-C2 -> 10 | =A2*B2/C2 -> 16 | =A2*2 -> 16 | =A2+B2 -> 12
    6   | 2  | 4   | =B3+A3-C3 -> 4  | =B3*A3/C3 -> 3  | =2*A3 -> 12 | =B3+A3 -> 8
    4   | 0  | 2   | =A4-C4+B4 -> 2  | =A4/C4*B4 -> 0  | =A4+A4 -> 8 | =A4+B4+B4 -> 4
    """
  expect summary_of(grids) == [
    "Stock: 3 records, headings from row 1",
    `  Left = IF(ISBLANK({Left (fixed)}), {Had} + {In} - {Out}, {Left (fixed)})`,
    `  Part = IF(ISBLANK({Part (fixed)}), {Had} * {In} / {Out}, {Part (fixed)})`,
    `  Twice = IF(ISBLANK({Twice (fixed)}), {Had} * 2, {Twice (fixed)})`,
    `  Both = IF(ISBLANK({Both (fixed)}), {Had} + {In}, {Both (fixed)})`,
    "  Left: 1 fixed cell",
    "  Part: 1 fixed cell",
    "  Twice: 1 fixed cell",
    "  Both: 1 fixed cell",
    "4 fixed cells are listed in fixed-cells.csv.",
  ]
}

// Returns every formula with this many fields, each of which is one of two.
fn all_formulas(fields: Int) -> List<Spelling> {
  if fields == 1 {
    return List.filled_by(2, column => Spelling.field(ColumnId { table: 0, column }))
  }

  var all = List<Spelling>()
  for split in 1..fields {
    for left in all_formulas(split) {
      for right in all_formulas(fields - split) {
        all.push(:sum([left, right], true))
        for operator in [Operator.add, :subtract, :multiply] {
          all.push(:binary(operator, left, right))
        }
      }
    }
  }

  all
}

// Returns what one swap, one regrouping or one exchange of SUM and + can make of a formula.
fn one_step_from(formula: Spelling) -> List<Spelling> {
  if formula is :sum(terms, _) { return [:binary(:add, terms[0], terms[1])] }
  :binary(operator, left, right) = formula else return []

  var found = one_step_from(left).map(other => Spelling.binary(operator, other, right))
    + one_step_from(right).map(other => Spelling.binary(operator, left, other))
  if operator is :add { found.push(:sum([left, right], true)) }
  if operator is :add | :multiply {
    found.push(:binary(operator, right, left))
    if left is :binary(inner, first, second) and inner == operator {
      found.push(:binary(operator, first, :binary(operator, second, right)))
    }
  }

  found
}

test "small formulas share an id exactly when such steps lead from one to the other" {
  var shapes = Shapes(), reached = Set<Spelling>(), used = Set<ShapeId>()
  for start in [1, 2, 3, 4].flat_map(fields => all_formulas(fields)) {
    if reached.has(start) { continue }
    id = shapes.id_of(start)
    expect used.add(id)

    var waiting: List<Spelling> = [start]
    while waiting.pop() is some(formula) {
      if not reached.add(formula) { continue }
      expect shapes.id_of(formula) == id
      waiting.append(one_step_from(formula))
    }
  }
}
