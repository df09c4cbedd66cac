import ./fixtures { tables_of }

fn rendered(cell_formula: Str) -> Text {
  formula_of(tables_of("# S\nN | a}b | F\n2 | 4 | {cell_formula}")[0], "F")
}

test "a formula is written with field names, and the parentheses that it needs" {
  expect rendered("=(A2+1)*3-(A2*2) -> 5") == `({N} + 1) * 3 - {N} * 2`
  expect rendered("=8/(A2*2)-(1-A2) -> 3") == `8 / ({N} * 2) - (1 - {N})`
  expect rendered("=-(A2*3)^2 -> 36") == `POWER(-({N} * 3), 2)`
  expect rendered("=ROUND(SUM(A2:B2)*5%,1) -> 0.3") == `ROUND(SUM({N}, {a}}b}) * (5 / 100), 1)`
  expect rendered(`="a""b" -> a"b`) == `"a""b"`
}

test "a comparison is written with spaces, and in parentheses inside arithmetic" {
  expect rendered("=(A2+1)>=(A2*2) -> FALSE") == `{N} + 1 >= {N} * 2`
  expect rendered("=(A2<100)*5+(A2=2) -> 6") == `({N} < 100) * 5 + ({N} = 2)`
  expect rendered("=--(A2<>1) -> 1") == `--({N} <> 1)`
  expect rendered("=(A2>1)=(A2<=1) -> FALSE") == `{N} > 1 = ({N} <= 1)`
}
