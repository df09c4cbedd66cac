import ./fixtures { verdicts, workbook_of }

test "a formula sees the values that stayed fixed" {
  expect verdicts("""
    # S
    N | Double      | Stale        | Total
    1 | =A2*2 -> 2  | =A2*3 -> 50  | =B2+C2 -> 52
    2 | 99          | =A3*3 -> 6   | =B3+C3 -> 105
    3 | =A4*2 -> 6  | =A4*3 -> 9   | =B4+C4 -> 15
    """)
    == "stored formula differs(0, 3) formula"
}

test "an empty value is text only while its formula converts" {
  expect verdicts("""
    # S
    N | Kept      | Stale    | Kept is blank         | Stale is blank
    1 | ="" ->    | ="" ->   | =ISBLANK(B2) -> FALSE | =ISBLANK(C2) -> TRUE
    2 | ="" ->    | ="" -> 0 | =ISBLANK(B3) -> FALSE | =ISBLANK(C3) -> FALSE
    3 | =T(A4) -> | ="" ->   | =ISBLANK(B4) -> TRUE  | =ISBLANK(C4) -> TRUE
    """)
    == "stored formula differs(1, ) formula formula"
}

// Changes a record's value in the second column.
fn Conversion.tamper(edit self, record: Size, number: F64) {
  id = ColumnId { table: 0, column: 1 }
  var column = copy @values.of(id)
  column[record] = value.of_float(number)
  @values.set(id, column)
}

test "the final check rejects tables that differ from the export" {
  workbook = workbook_of("# S\nN | Double\n1 | =A2*2 -> 2\n2 | 4\n3 | =A4*2 -> 6")
  var conversion = convert(workbook, 2)
  match each(0..5) {
    0 => conversion.decisions[0][1].roles[1] = :follows
    1 => conversion.tamper(1, 4.001)
    2 => conversion.tamper(0, 2.001)
    3 => conversion.decisions[0][1].verdict = :formula(:constant(value.of_float(2.0)))
    else => {
      conversion.decisions[0][1].verdict = :formula(:constant(value.of_float(2.0)))
      conversion.tamper(2, 2.0)
    }
  }

  expect not is_faithful(workbook, conversion, 2)
}
