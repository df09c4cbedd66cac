import unicode
import server/scenarios { read_file }
import ./command_fixtures { summary_lines, summary_of, with_export }
import ./fixtures { why_fixed }

fn reason(cell: Str, key: Str) -> Text {
  "{cell} searches for \"{key}\", which a spreadsheet reads as a pattern"
}

test "an order for M6*20 isn't linked to it if the workbook found M6x120" with scenarios {
  grids = """
    # Orders
    Item  | Price
    Nut   | =VLOOKUP(A2,Items!$A:$B,2,FALSE) -> 1
    M6*20 | =VLOOKUP(A3,Items!$A:$B,2,FALSE) -> 3
    # Items
    Item   | Price
    M6x120 | 3
    M6*20  | 3
    Nut    | 1
    """
  with_export(grids, () => {
    expect summary_lines() == [
      "Orders: 2 records, headings from row 1",
      `  Price: 2 fixed cells, as B3 searches for "M6*20", which a spreadsheet reads as a pattern`,
      "Items: 3 records, headings from row 1",
      "2 fixed cells are listed in fixed-cells.csv.",
    ]
    expect (read_file("new/fixed-cells.csv") else "").count(
      `B3 searches for ""M6*20"", which a spreadsheet reads as a pattern`
    ) == 2
  })
}

test "a sum for P* doesn't become a rollup over nothing" with scenarios {
  // With T?pe a value differs too, but the pattern is still the reason.
  last = each("Tape", "T?pe")
  grids = """
    # Orders
    Item  | Cost
    Ink   | 4
    Pens  | 0
    paper |
    Tape  | 2
    # Kinds
    Kind | Spent
    Ink  | =SUMIF(Orders!$A:$A,A2,Orders!$B:$B) -> 4
    P*   | =SUMIF(Orders!$A:$A,A3,Orders!$B:$B) -> 0
    {last} | =SUMIF(Orders!$A:$A,A4,Orders!$B:$B) -> 2
    """
  expect summary_of(grids) == [
    "Orders: 4 records, headings from row 1",
    "Kinds: 3 records, headings from row 1",
    `  Spent: 3 fixed cells, as B3 searches for "P*", which a spreadsheet reads as a pattern`,
    "3 fixed cells are listed in fixed-cells.csv.",
  ]
}

const bolts = """
  # Items
  Item   | Price | Like
  M6x120 | 3     | M6*20
  M6*20  | 3     | Nut
  Nut    | 3     | N~t
  Other  | 7
  other? | 3
  """

// Returns why a column is fixed that has these formulas, beside these keys, and 3 in every cell.
fn why_orders_are_fixed(orders: [(Str, Str)]) -> Text? {
  var grids = "# Orders\nItem | M6*20 | Price\n"
  for at, (key, formula) in orders {
    grids.add("{key} | | {formula.replace("@", "{at + 2}")} -> 3\n")
  }

  why_fixed(grids + bolts)
}

const by_vlookup = "=VLOOKUP(A@,Items!A:B,2,FALSE)"
const by_xlookup = "=XLOOKUP(A@,Items!$A:$A,Items!$B:$B)"

test "a name that merely has a wildcard in it still links" {
  expect why_fixed("""
    # Orders
    Item   | Price
    Other? | =INDEX(Items!$B:$B,MATCH(A2,Items!$A:$A,0)) -> 9
    M6*20  | =INDEX(Items!$B:$B,MATCH(A3,Items!$A:$A,0)) -> 3
    # Items
    Item   | Price
    Other  | 7
    M6*20  | 3
    M6x120 | 5
    other? | 9
    """)
    is none
}

test "XLOOKUP has no wildcards, even in a column of VLOOKUPs" {
  expect why_orders_are_fixed([("Nut", each(by_xlookup, by_vlookup)), ("M6*20", by_xlookup)])
    is none
  expect why_orders_are_fixed([("M6*20", by_xlookup), ("m6*20", by_vlookup)])
    == reason("C3", "m6*20")
}

test "a key may be written in a lookup, or come from an anchored cell, a heading or a lookup" {
  key = each(`"M6*20"`, "Items!$C$2", "$B$1", "XLOOKUP(A2,Items!A:A,Items!C:C)")
  expect why_orders_are_fixed([("M6x120", "=0+VLOOKUP({key},Items!A:B,2,0)")])
    == reason("C2", "M6*20")
}

test "a lookup inside another's key is named first, since it gives that key" {
  // The link would lead to a record whose key has a ~, but the workbook never saw that key.
  expect why_fixed("""
    # Orders
    Item | Price
    ab   | =VLOOKUP(XLOOKUP(A2,Items!A:A,Items!B:B),Items!A:B,2,0) -> ab
    a*   | =VLOOKUP(VLOOKUP(A3,Items!A:B,2,0),Items!A:B,2,0) -> ab
    # Items
    Item | Like
    ab   | ab
    a*   | a~b
    """)
    == reason("B3", "a*")
}

test "the first cell at fault is named, whichever of its lookups that is" {
  both = "=VLOOKUP(A@,Items!A:B,2,0)+0*VLOOKUP(XLOOKUP(A@,Items!A:A,Items!C:C),Items!A:B,2,0)"
  expect why_orders_are_fixed([("Nut", both), ("M6*20", both)]) == reason("C2", "N~t")
}

test "a cell's first key at fault is the first in its own spelling" {
  (own, escaped) = ("VLOOKUP(A@,Items!A:B,2,0)", `VLOOKUP(IF(A@="Nut",A@,"N~t"),Items!A:B,2,0)`)
  usual = "={own}*{escaped}"
  expect why_orders_are_fixed([("Nut", usual), ("M6*20", usual)]) == reason("C3", "M6*20")
  expect why_orders_are_fixed([("Nut", usual), ("M6*20", "={escaped}*{own}")])
    == reason("C3", "N~t")
}

test "a search that a cell has twice comes where it's first made, even by XLOOKUP" {
  (own, escaped) = ("VLOOKUP(A@,Items!A:B,2,0)", `VLOOKUP("N~t",Items!A:B,2,0)`)
  expect why_orders_are_fixed([("M6*20", "{by_xlookup}*{escaped}*{own}")]) == reason("C2", "M6*20")
}

test "cells with the same key are each judged by their own range" {
  below = "=VLOOKUP(A@,Items!$A$3:$B$6,2,FALSE)"
  expect why_orders_are_fixed([("M6*20", below)]) is none
  expect why_orders_are_fixed([("M6*20", below), ("M6*20", by_vlookup)]) == reason("C3", "M6*20")
}

test "a cell that isn't a copy of the column's formula doesn't fix the column" {
  expect why_orders_are_fixed([
    ("Nut", by_vlookup),
    ("Nut", by_vlookup),
    ("M6*20", "{by_vlookup}+0"),
  ]) is none
}

test "a sum's key that begins with a comparison fixes the column" {
  key = each(">5", "<5", "=5", "<>5")
  expect why_fixed("""
    # Sizes
    Size  | Spent
    2     | =SUMIF(Orders!$A:$A,A2,Orders!$B:$B) -> 4
    {key} | =SUMIF(Orders!$A:$A,A3,Orders!$B:$B) -> 0
    # Orders
    Size | Cost
    2    | 4
    3    | 1
    """)
    == reason("B3", key)
}

test "a sum's pattern matters only in records that pass its other conditions" {
  expect why_fixed("""
    # Teams
    Team   | P?ns
    Design | =SUMIFS(Orders!$C:$C,Orders!$A:$A,A2,Orders!$B:$B,B$1) -> 0
    Sales  | =SUMIFS(Orders!$C:$C,Orders!$A:$A,A3,Orders!$B:$B,B$1) -> 0
    # Orders
    Team   | Item | Cost
    Design | Ink  | 4
    Sales  | Pens | 0
    Ops    | Pins | 5
    """)
    == reason("B3", "P?ns")
}

test "of a sum's two patterns, the one that matches another text is named" {
  expect why_fixed("""
    # Totals
    Item  | Kind | Spent
    M6*20 | P*   | =SUMIFS(Orders!C:C,Orders!A:A,A2,Orders!B:B,B2) -> 0
    # Orders
    Item  | Kind | Cost
    M6*20 | Pins | 0
    """)
    == reason("C2", "P*")
}

// What follows is a slow spreadsheet, written from the rules and sharing no code with the program.
table Word   | written: Str | is_text: Bool {
  plain      | "éb"         | true
  capital    | "É"          | true
  star       | "é*"         | true
  upper_star | "É*"         | true
  ending     | "*b"         | true
  anything   | "*"          | true
  any_one    | "?"          | true
  backslash  | `\*`         | true
  code       | "07"         | true
  like_code  | "0?"         | true
  escaped    | "é~*"        | true
  above      | ">1"         | true
  number     | "8"          | false
  boolean    | "TRUE"       | false
  blank      | ""           | false
}

fn spells(pattern: [Char], text: [Char]) -> Bool {
  if pattern.is_empty() { return text.is_empty() }
  if pattern[0] == '*' and spells(pattern[1..], text) { return true }
  if text.is_empty() { return false }
  if pattern[0] == '*' { return spells(pattern, text[1..]) }
  (pattern[0] == '?' or pattern[0] == text[0]) and spells(pattern[1..], text[1..])
}

fn letters(text: Str) -> List<Char> { unicode.lower(text).char_list() }

fn Word.equals(self, held: Word) -> Bool {
  self is not :blank and letters(@written) == letters(held.written)
}

fn Word.is_wild(self) -> Bool { @written.has('*') or @written.has('?') }

fn Word.finds(self, held: Word) -> Bool {
  if not @is_wild() { return @equals(held) }
  held.is_text and spells(letters(@written), letters(held.written))
}

// The rows of Items that a range has. Its headings are in row 1.
type ItemRow = Int where 1 <= it <= 7
type Extent = whole_column | anchored(ItemRow, ItemRow) | sliding(ItemRow, ItemRow)

fn Extent.ends(self, rows_down: Int) -> (Int, Int) {
  match self {
    :whole_column => (1, 99)
    :anchored(a, b) => (min(a, b), max(a, b))
    :sliding(a, b) => (min(a, b) + rows_down, max(a, b) + rows_down)
  }
}

fn Extent.range(self, from: Str, to: Str, rows_down: Int) -> Text {
  (first, last) = @ends(rows_down)
  match self {
    :whole_column => "Items!{from}:{to}"
    :anchored(_, _) => "Items!{from}${first}:{to}${last}"
    :sliding(_, _) => "Items!{from}{first}:{to}{last}"
  }
}

// Returns the rows from `ends.0` to `ends.1` whose items pass the test.
fn rows_where<T>(items: [T], ends: (Int, Int), test: fn(T) -> Bool) -> List<Int> {
  var rows = List<Int>()
  for at, item in items {
    if ends.0 <= at + 2 <= ends.1 and test(item) { rows.push(at + 2) }
  }

  rows
}

const names_heading = "Job"  // Some patterns fit this, and a range may include it.

type Spelling = vlookup | index_match | xlookup
type Orders = List<(Word, Spelling)> where 1 <= it.size <= 3
type Names = List<Word> where 1 <= it.size <= 5

// Every price is 0, so no value shows which record a lookup used.
test "a lookup converts exactly when each link leads where its cell did" (
  orders: Orders,
  names: Names,
  extent: Extent,
) {
  var grids = "# Orders\nId | Item | Price\n", expected: Text? = none, is_same = true
  for at, (key, spelling) in orders {
    (keys, prices, ends) = (extent.range("A", "A", at), extent.range("B", "B", at), extent.ends(at))
    formula = match spelling {
      :vlookup => "VLOOKUP(B{at + 2},{extent.range("A", "B", at)},2,FALSE)"
      :index_match => "INDEX({prices},MATCH(B{at + 2},{keys},0))"
      :xlookup => "XLOOKUP(B{at + 2},{keys},{prices})"
    }

    is_wild = spelling is not :xlookup and key.is_wild()
    linked = rows_where(names, (1, 99), name => key.equals(name)).first()
    found = if is_wild and ends.0 == 1 and spells(letters(key.written), letters(names_heading)) {
      some(1)
    } else {
      rows_where(names, ends, name => if is_wild { key.finds(name) } else { key.equals(name) })
        .first()
    }

    exported = if found is none { "#N/A" } else if found == 1 { "Price" } else { "0" }
    grids.add("{at} | {key.written} | ={formula} -> {exported}\n")
    if found != linked { is_same = false }
    if (is_wild and found != linked) or (spelling is not :xlookup and key is :escaped) {
      expected = expected else reason("C{at + 2}", key.written)
    }
  }

  grids.add("# Items\n{names_heading} | Price\n")
  for name in names { grids.add("{name.written} | 0\n") }
  expect_outcome(why_fixed(grids), expected, is_same)
}

// `expected` is the reason if a pattern is to blame. `is_same` says whether each link is right.
fn expect_outcome(why: Text?, expected: Text?, is_same: Bool) {
  if expected is not none {
    expect why == expected
  } else {
    expect (why is none) == is_same
    expect not (why else "").contains("pattern")
  }
}

data Sale { name: Word, kind: Word, is_paid: Bool }
type Sales = List<Sale> where 1 <= it.size <= 5
type Wanted = List<(Word, Word)> where 1 <= it.size <= 2
type Asking = by_name | by_name_if_paid | by_name_and_kind

// Every cost is 0, so no value shows which records a sum used.
test "a sum converts exactly when each link has the records that its cell summed" (
  wanted: Wanted,
  sales: Sales,
  extent: Extent,
) {
  asking = each(Asking.all)
  var grids = "# Totals\nId | Name | Kind | Total\n", blamed = List<Text>(), is_same = true
  for at, (name, kind) in wanted {
    by_name = "{extent.range("A", "A", at)},B{at + 2}"
    costs = extent.range("D", "D", at)
    formula = match asking {
      :by_name => "SUMIF({by_name},{costs})"
      :by_name_if_paid => "SUMIFS({costs},{by_name},{extent.range("C", "C", at)},TRUE)"
      :by_name_and_kind => "SUMIFS({costs},{by_name},{extent.range("B", "B", at)},C{at + 2})"
    }

    grids.add("{at} | {name.written} | {kind.written} | ={formula} -> 0\n")
    linked =
      rows_where(sales, (1, 99), sale => passes(sale, asking, name, kind, (a, b) => a.equals(b)))
    summed = rows_where(
      sales,
      extent.ends(at),
      sale => passes(sale, asking, name, kind, (a, b) => a.finds(b)),
    )
    if summed != linked { is_same = false }
    keys: List<Word> = if asking is :by_name_and_kind { [name, kind] } else { [name] }
    if blamed.is_empty() {
      blamed = keys
        .filter(key => key is :escaped | :above or (key.is_wild() and summed != linked))
        .map(key => reason("D{at + 2}", key.written))
    }
  }

  grids.add("# Items\nName | Kind | Paid | Cost\n")
  for sale in sales {
    grids.add("{sale.name.written} | {sale.kind.written} | {sale.is_paid} | 0\n")
  }

  // If both of a cell's keys are patterns, the rules let the reason name either.
  why = why_fixed(grids)
  expect_outcome(why, blamed.first_where(each => each == why) else blamed.first(), is_same)
}

fn passes(
  sale: Sale,
  asking: Asking,
  name: Word,
  kind: Word,
  test: fn(Word, Word) -> Bool,
) -> Bool {
  test(name, sale.name) and match asking {
    :by_name => true
    :by_name_if_paid => sale.is_paid
    :by_name_and_kind => test(kind, sale.kind)
  }
}
