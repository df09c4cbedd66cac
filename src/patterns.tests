import unicode
import ./convert
import ./fixed_cells
import ./fixtures { workbook_of }
import ./tables { ColumnId }

// Returns why the first sheet's last column is fixed, or none if it becomes a formula.
fn why_fixed(grids: Str) -> Text? {
  workbook = workbook_of(grids)
  id = ColumnId { table: 0, column: workbook[0].columns.size - 1 }
  verdict = convert.convert(workbook, 2).decision(id).verdict
  if verdict is :formula(_) { return none }
  fixed_cells.column_reason(workbook[0], workbook[0].columns[id.column], verdict)
}

fn reason(cell: Str, key: Str) -> Text {
  "{cell} searches for \"{key}\", which a spreadsheet reads as a pattern"
}

// What follows is a slow spreadsheet, written from the rules and sharing no code with the program.
table Word   | written: Str | is_text: Bool {
  plain      | "éb"         | true
  capital    | "É"          | true
  star       | "é*"         | true
  upper_star | "É*"         | true
  ending     | "*b"         | true
  anything   | "*"          | true
  any_one    | "?"          | true
  backslash  | `\*`         | true
  code       | "07"         | true
  like_code  | "0?"         | true
  escaped    | "é~*"        | true
  above      | ">1"         | true
  number     | "8"          | false
  boolean    | "TRUE"       | false
  blank      | ""           | false
}

fn spells(pattern: [Char], text: [Char]) -> Bool {
  if pattern.is_empty() { return text.is_empty() }
  if pattern[0] == '*' and spells(pattern[1..], text) { return true }
  if text.is_empty() { return false }
  if pattern[0] == '*' { return spells(pattern, text[1..]) }
  (pattern[0] == '?' or pattern[0] == text[0]) and spells(pattern[1..], text[1..])
}

fn letters(text: Str) -> List<Char> { unicode.lower(text).char_list() }

fn Word.equals(self, held: Word) -> Bool {
  self is not :blank and letters(@written) == letters(held.written)
}

fn Word.is_wild(self) -> Bool { @written.has('*') or @written.has('?') }

fn Word.finds(self, held: Word) -> Bool {
  if not @is_wild() { return @equals(held) }
  held.is_text and spells(letters(@written), letters(held.written))
}

// The rows of Items that a range has. Its headings are in row 1.
type ItemRow = Int where 1 <= it <= 7
type Extent = whole_column | anchored(ItemRow, ItemRow) | sliding(ItemRow, ItemRow)

fn Extent.ends(self, rows_down: Int) -> (Int, Int) {
  match self {
    :whole_column => (1, 99)
    :anchored(a, b) => (min(a, b), max(a, b))
    :sliding(a, b) => (min(a, b) + rows_down, max(a, b) + rows_down)
  }
}

fn Extent.range(self, from: Str, to: Str, rows_down: Int) -> Text {
  (first, last) = @ends(rows_down)
  match self {
    :whole_column => "Items!{from}:{to}"
    :anchored(_, _) => "Items!{from}${first}:{to}${last}"
    :sliding(_, _) => "Items!{from}{first}:{to}{last}"
  }
}

// Returns the rows from `ends.0` to `ends.1` whose items pass the test.
fn rows_where<T>(items: [T], ends: (Int, Int), test: fn(T) -> Bool) -> List<Int> {
  var rows = List<Int>()
  for at, item in items {
    if ends.0 <= at + 2 <= ends.1 and test(item) { rows.push(at + 2) }
  }

  rows
}

const names_heading = "Job"  // Some patterns fit this, and a range may include it.

type Spelling = vlookup | index_match | xlookup
type Orders = List<(Word, Spelling)> where 1 <= it.size <= 3
type Names = List<Word> where 1 <= it.size <= 5

// Every price is 0, so no value shows which record a lookup used.
test "a lookup converts exactly when each link leads where its cell did" (
  orders: Orders,
  names: Names,
  extent: Extent,
) {
  var grids = "# Orders\nId | Item | Price\n", expected: Text? = none, is_same = true
  for at, (key, spelling) in orders {
    (keys, prices, ends) = (extent.range("A", "A", at), extent.range("B", "B", at), extent.ends(at))
    formula = match spelling {
      :vlookup => "VLOOKUP(B{at + 2},{extent.range("A", "B", at)},2,FALSE)"
      :index_match => "INDEX({prices},MATCH(B{at + 2},{keys},0))"
      :xlookup => "XLOOKUP(B{at + 2},{keys},{prices})"
    }

    is_wild = spelling is not :xlookup and key.is_wild()
    linked = rows_where(names, (1, 99), name => key.equals(name)).first()
    found = if is_wild and ends.0 == 1 and spells(letters(key.written), letters(names_heading)) {
      some(1)
    } else {
      rows_where(names, ends, name => if is_wild { key.finds(name) } else { key.equals(name) })
        .first()
    }

    exported = if found is none { "#N/A" } else if found == 1 { "Price" } else { "0" }
    grids.add("{at} | {key.written} | ={formula} -> {exported}\n")
    if found != linked { is_same = false }
    if (is_wild and found != linked) or (spelling is not :xlookup and key is :escaped) {
      expected = expected else reason("C{at + 2}", key.written)
    }
  }

  grids.add("# Items\n{names_heading} | Price\n")
  for name in names { grids.add("{name.written} | 0\n") }
  expect_outcome(why_fixed(grids), expected, is_same)
}

// `expected` is the reason if a pattern is to blame. `is_same` says whether each link is right.
fn expect_outcome(why: Text?, expected: Text?, is_same: Bool) {
  if expected is not none {
    expect why == expected
  } else {
    expect (why is none) == is_same
    expect not (why else "").contains("pattern")
  }
}

data Sale { name: Word, kind: Word, is_paid: Bool }
type Sales = List<Sale> where 1 <= it.size <= 5
type Wanted = List<(Word, Word)> where 1 <= it.size <= 2
type Asking = by_name | by_name_if_paid | by_name_and_kind

// Every cost is 0, so no value shows which records a sum used.
test "a sum converts exactly when each link has the records that its cell summed" (
  wanted: Wanted,
  sales: Sales,
  extent: Extent,
) {
  asking = each(Asking.all)
  var grids = "# Totals\nId | Name | Kind | Total\n", blamed = List<Text>(), is_same = true
  for at, (name, kind) in wanted {
    by_name = "{extent.range("A", "A", at)},B{at + 2}"
    costs = extent.range("D", "D", at)
    formula = match asking {
      :by_name => "SUMIF({by_name},{costs})"
      :by_name_if_paid => "SUMIFS({costs},{by_name},{extent.range("C", "C", at)},TRUE)"
      :by_name_and_kind => "SUMIFS({costs},{by_name},{extent.range("B", "B", at)},C{at + 2})"
    }

    grids.add("{at} | {name.written} | {kind.written} | ={formula} -> 0\n")
    linked =
      rows_where(sales, (1, 99), sale => passes(sale, asking, name, kind, (a, b) => a.equals(b)))
    summed = rows_where(
      sales,
      extent.ends(at),
      sale => passes(sale, asking, name, kind, (a, b) => a.finds(b)),
    )
    if summed != linked { is_same = false }
    keys: List<Word> = if asking is :by_name_and_kind { [name, kind] } else { [name] }
    if blamed.is_empty() {
      blamed = keys
        .filter(key => key is :escaped | :above or (key.is_wild() and summed != linked))
        .map(key => reason("D{at + 2}", key.written))
    }
  }

  grids.add("# Items\nName | Kind | Paid | Cost\n")
  for sale in sales {
    grids.add("{sale.name.written} | {sale.kind.written} | {sale.is_paid} | 0\n")
  }

  // If both of a cell's keys are patterns, the rules let the reason name either.
  why = why_fixed(grids)
  expect_outcome(why, blamed.first_where(each => each == why) else blamed.first(), is_same)
}

fn passes(
  sale: Sale,
  asking: Asking,
  name: Word,
  kind: Word,
  test: fn(Word, Word) -> Bool,
) -> Bool {
  test(name, sale.name) and match asking {
    :by_name => true
    :by_name_if_paid => sale.is_paid
    :by_name_and_kind => test(kind, sale.kind)
  }
}
