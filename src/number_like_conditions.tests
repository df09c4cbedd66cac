import server/scenarios
import ./command_fixtures { summary_of }
import ./fixtures { why_fixed }

test "a condition that may be a date fixes its column, but a code that's in use doesn't"
    with scenarios {
  grids = """
    # Sales
    Customer | Day   | Net | Account
    Ann      | 46400 | 100 | 4000-10
    Bob      | 46401 | 50  | 4100
    Bob      | n/a   | 9   | 4000-10
    # Customers
    Name | Month end                                                         | Fees                                                             | Dated
    Ann  | =SUMIFS(Sales!$C:$C,Sales!$A:$A,A2,Sales!$B:$B,"2027-01-31") -> 0 | =SUMIFS(Sales!$C:$C,Sales!$A:$A,A2,Sales!$D:$D,"4000-10") -> 100 | =SUMIFS(Sales!$C:$C,Sales!$A:$A,A2,Sales!$B:$B,"<>n/a") -> 100
    Bob  | =SUMIFS(Sales!$C:$C,Sales!$A:$A,A3,Sales!$B:$B,"2027-01-31") -> 0 | =SUMIFS(Sales!$C:$C,Sales!$A:$A,A3,Sales!$D:$D,"4000-10") -> 9   | =SUMIFS(Sales!$C:$C,Sales!$A:$A,A3,Sales!$B:$B,"<>n/a") -> 50
    """
  expect summary_of(grids) == [
    "Sales: 3 records, headings from row 1",
    "Customers: 2 records, headings from row 1",
    `  Fees totals Net over Sales where Account = "4000-10"`,
    `  Dated totals Net over Sales where Day <> "n/a"`,
    `  Sales links to Sales where Customer is {Name}`,
    `  Month end: 2 fixed cells, as B2 has the condition "2027-01-31", which a spreadsheet may read as a number`,
    "2 fixed cells are listed in fixed-cells.csv.",
  ]
}

fn may_be_number(cell: Str, condition: Str) -> Text {
  "{cell} has the condition \"{condition}\", which a spreadsheet may read as a number"
}

type Held = number | same_text | other_text | blank

// Every amount is 0, so no value shows which records were summed.
test "no rollup takes for text what a spreadsheet may take for a number" (column: [Held; 3]) {
  for text in [
    "2027-01-31", "1 Jan", "$5", "1,5", "12:30", "(5)", "5 %", "5%%", "５", "q1", "paid",
  ] {
    for condition in [text, "={text}", "<>{text}"] {
      var grids = "# S\nName | Sum\na | =SUMIF(T!A:A,\"{condition}\",T!B:B) -> 0\n# T\nHeld | N"
      for held in column {
        grids.add(match held {
          :number => "\n46400 | 0"
          :same_text => "\n{text.upper_ascii()} | 0"
          :other_text => "\n{text}x | 0"
          :blank => "\n | 0"
        })
      }

      is_refused = text != "paid" and column.has(:number) and not column.has(:same_text)
      expect why_fixed(grids) == if is_refused { may_be_number("B2", condition) } else { none }
    }
  }
}

test "such a condition counts in any branch and whatever the values, from the formula's first copy" {
  sum = `SUMIFS(T!A:A,T!A:A,">0",T!A:A,"$5")`
  formula = each("={sum}", "=IF(TRUE,0,{sum})", "=IFERROR(VLOOKUP({sum},T!A:A,1,0),0)")
  expect why_fixed("# S\nN | Sum\n1 | 5\n2 | {formula} -> 5\n3 | {formula} -> 5\n# T\nN\n5")
    == may_be_number("B3", "$5")
}

test "an error's name isn't such a condition, and nor is one in a cell that's an exception" {
  expect why_fixed("""
    # S
    N | Sum
    1 | =SUMIF(A:A,"$5") -> 0
    2 | =SUMIF(A:A,"<>#DIV/0!") -> 6
    3 | =SUMIF(A:A,"<>#DIV/0!") -> 6
    """)
    is none
}
