import server/scenarios
import ./command_fixtures { summary_of }
import ./fixtures { translated, workbook_of }
import ./translate { translate }

// Copies a formula down the first sheet from row 2, and returns its values.
fn copied_down(grids: Str, cell_formula: Str) -> Text {
  workbook = workbook_of(grids)
  spelling = translated(workbook, cell_formula)
  values = exported_values(workbook)
  results = values.recalculate(0, spelling.formula())
  expect values.recalculate(0, spelling.written(values, 0)) == results
  results.map(result => "{result}").join(" ")
}

const operands = """
  # S
  First | Second
  7     | 2
  7     |
  007   | TRUE
  x     | 1
  #N/A  | x
  """

test "arithmetic converts its operands, and passes errors on" {
  expect copied_down(operands, "=A2+B2") == "9 7 8 #VALUE! #N/A"
  expect copied_down(operands, "=A2-B2*2") == "3 7 5 #VALUE! #N/A"
  expect copied_down(operands, "=A2/B2") == "3.5 #DIV/0! 7 #VALUE! #N/A"
  expect copied_down(operands, "=-A2^B2") == "49 1 -7 #VALUE! #N/A"
  expect copied_down(operands, "=B2") == "2 0 TRUE 1 x"
}

test "a sum skips text and booleans, but not errors" {
  expect copied_down(operands, "=SUM(A2:B2)") == "9 7 0 1 #N/A"
}

const conditions = """
  # S
  Id | Held
  1  | -2
  2  | 0
  3  |
  4  | TRUE
  5  | 01
  6  | #N/A
  7  | #REF!
  """

test "a condition is a number, a boolean or a blank" {
  expect copied_down(conditions, "=IF(B2,1,2)") == "1 2 2 1 #VALUE! #N/A #REF!"
  expect copied_down(conditions, "=NOT(B2)") == "FALSE TRUE TRUE FALSE #VALUE! #N/A #REF!"
  expect calculated(`=IF("TRUE",1,2)`) == "#VALUE!"
}

test "an error in the branch that isn't taken does no harm" {
  expect calculated(each("=IF(1,5,1/0)", "=IF(0,1/0,5)")) == "5"
}

test "IFERROR catches every error, and IFNA only #N/A" {
  expect copied_down(conditions, "=IFERROR(B2,9)") == "-2 0 0 TRUE 01 9 9"
  expect copied_down(conditions, "=_xlfn.IFNA(B2,9)") == "-2 0 0 TRUE 01 9 #REF!"
  expect copied_down(conditions, "=IFNA(B2,1/0)") == "-2 0 0 TRUE 01 #DIV/0! #REF!"
}

test "XLOOKUP falls back only if no record matches" {
  expect copied_down(conditions, "=XLOOKUP(A2+1,A:A,B:B,-A2)") == "0 0 TRUE 01 #N/A #REF! -7"
  expect copied_down(conditions, "=XLOOKUP(1,A:A,A:A,1/0)") == "1 1 1 1 1 1 1"
}

test "the IS functions give no errors" {
  expect copied_down(conditions, "=ISBLANK(B2)") == "FALSE FALSE TRUE FALSE FALSE FALSE FALSE"
  expect copied_down(conditions, "=ISNA(B2)") == "FALSE FALSE FALSE FALSE FALSE TRUE FALSE"
  expect copied_down(conditions, "=ISERROR(B2)") == "FALSE FALSE FALSE FALSE FALSE TRUE TRUE"
}

test "AND and OR calculate every argument, and skip blanks and text" {
  expect copied_down(conditions, each("=AND(B2)", "=OR(B2,B2)"))
    == "TRUE FALSE #VALUE! TRUE #VALUE! #N/A #REF!"
  expect copied_down(conditions, "=AND(B2,1)") == "TRUE FALSE TRUE TRUE TRUE #N/A #REF!"
  expect copied_down(conditions, "=AND(0,B2)") == "FALSE FALSE FALSE FALSE FALSE #N/A #REF!"
  expect copied_down(conditions, "=OR(B2,0)") == "TRUE FALSE FALSE TRUE FALSE #N/A #REF!"
  expect copied_down(conditions, "=OR(1,B2)") == "TRUE TRUE TRUE TRUE TRUE #N/A #REF!"
  expect calculated("=OR(1,1/0,0^0)") == "#DIV/0!"
}

fn calculated(cell_formula: Str) -> Text { copied_down("# S\nName\nAnn", cell_formula) }

test "results that aren't numbers are errors" {
  expect calculated(each("=1e308*10", "=0^0", "=-8^0.5", "=ROUND(1.7e308,-308)")) == "#NUM!"
  expect calculated("=0^-1") == "#DIV/0!"
}

test "ROUND takes any number of places" {
  expect calculated("=ROUND(1.15*50%,2)") == "0.58"
  expect calculated("=ROUND(-1250,-2.9)") == "-1300"
  expect calculated("=ROUND(1.25,1e30)") == "1.25"
  expect calculated("=ROUND(1.25,-1e30)") == "0"
}

test "the longest formula that a spreadsheet allows is calculated" {
  expect calculated("=1" + "+1".repeat(4095)) == "4096"
  expect calculated("=" + "-".repeat(8190) + "1") == "1"
}

test "a lookup gives the first match's value, and can use another lookup" {
  grids = """
    # Staff
    Name | Boss | Room
    Ann  | BO   | 1
    Bo   | Cy   | 2
    Cy   | Dee  |
    bo   |      | 4
    """
  expect copied_down(grids, "=VLOOKUP(B2,A:C,3,0)") == "2 0 #N/A #N/A"
  expect copied_down(grids, "=VLOOKUP(VLOOKUP(B2,A:B,2,0),A:B,2,0)") == "Dee #N/A #N/A #N/A"
}

test "a blank that's looked up or anchored stays blank, until it's the whole result" {
  grids = """
    # S
    Name | Room | Zero |   | Note
    Ann  |      | 0    | x
    """
  found = each("B2", "$B$2", "$D$1", "VLOOKUP(A2,A:B,2,0)")
  blank = each("_", "IF(1,_)", "IF(0,1,_)", "IFNA(_,1)", "IFERROR(1/0,_)").replace("_", found)
  expect copied_down(grids, "={blank}") == "0"
  expect copied_down(grids, "={blank}+1") == "1"
  expect copied_down(grids, "=ISBLANK({blank})") == "TRUE"
  expect copied_down(grids, "=AND({blank}=\"\",FALSE={blank},{blank})") == "TRUE"
  expect copied_down(grids, "=XLOOKUP({blank},C:C,A:A)") == "#N/A"
}

test "a conditional sum adds the numbers in the records that match" {
  grids = """
    # Teams
    Team | Year
    red  | 1
    Blue | 1
    05   | 2
         | 1
    none | 1
    # Costs
    Team | Year | Cost
    Red  | 1    | 1
    RED  | 2    | 2
    red  | 1    | n/a
    blue | 2    | #REF!
    5    | 2    | 4
         | 1    | 8
    0    | 1    | 16
    """
  expect copied_down(grids, "=SUMIF(Costs!A:A,A2,Costs!C:C)") == "3 #REF! 4 16 0"
  expect copied_down(grids, "=SUMIFS(Costs!C:C,Costs!A:A,A2,Costs!B:B,B2)") == "1 0 4 16 0"
  expect copied_down(grids, `=SUMIFS(Costs!C:C,Costs!A:A,A2,Costs!B:B,"<2")`) == "1 0 0 16 0"
  expect copied_down(grids, `=SUMIF(Costs!C:C,">4")`) == "24 24 24 24 24"
}

test "some of the records get the values that they would among all" {
  workbook = workbook_of(operands)
  written = each("=A2+B2", "=XLOOKUP(A2,A:A,B:B,B2)", "=IF(B2,SUMIF(A:A,A2,B:B),$B$2)")
  formula = translated(workbook, written).formula()
  values = exported_values(workbook)
  all = values.evaluate(values.records_of(0), formula)
  expect values.evaluate([1, 3, 4], formula) == [all[1], all[3], all[4]]
}

// Where a term of SUM gets its value, and what it goes through on the way.
type Source = written | calculated | cell | anchored | heading | lookup
type Wrapper = if_true | if_false | tried | fallback | not_found | inner_sum
type Wrappers = List<Wrapper> where it.size <= 12

const samples: List<Text> = ["TRUE", "FALSE", "05", "x", "7", "#REF!"]

test "SUM adds what + would of a value that's written or calculated, and only a cell's numbers" (
  source: Source,
  wrappers: Wrappers,
) {
  for at, held in samples {
    var term: Text = match source {
      :written => ["TRUE", "FALSE", `"05"`, `"x"`, "7", "-B2"][at]
      :calculated => ["A2>0", "NOT(A2)", "OR(A2)*5", `IF(A2,"x")`, "A2+6", "B2*1"][at]
      :cell => "B2"
      :anchored => "T!$B$2"
      :heading => "T!$B$1"
      :lookup => "XLOOKUP(A2,A:A,B:B,TRUE)"
    }

    for wrapper in wrappers {
      term = match wrapper {
        :if_true => "IF(A2,{term},TRUE)"
        :if_false => "IF(A2=0,A2,{term})"
        :tried => "IFNA({term},TRUE)"
        :fallback => "IFERROR(1/0,{term})"
        :not_found => "XLOOKUP(0,A:A,B:B,{term})"
        :inner_sum => "SUM({term})"
      }
    }

    totals = if source is :written | :calculated {
      ["2", "1", "6", "1", "8", "#REF!"]
    } else {
      ["1", "1", "1", "1", "8", "#REF!"]
    }

    grids = "# S\nOne | Held\n1 | {held}\n# T\nA | {held} | C\n1 | {held}"
    expect copied_down(grids, "=SUM(A2,{term})") == totals[at]
  }
}

test "SUM counts a TRUE that's written or calculated, but not one from a cell" with scenarios {
  grids = """
    # Scores
    One | Two | Mark | Passed               | Plus                   | Cells            | Chosen
    1   | 1   | TRUE | =SUM(A2>0,B2>0) -> 2 | =SUM(A2,TRUE,"5") -> 7 | =SUM(A2,C2) -> 1 | =SUM(A2,IF(B2>0,C2,0)) -> 1
    3   | 0   | 4    | =SUM(A3>0,B3>0) -> 1 | =SUM(A3,TRUE,"5") -> 9 | =SUM(A3,C3) -> 7 | =SUM(A3,IF(B3>0,C3,0)) -> 3
    0   | 2   | n/a  | =(A4>0)+(B4>0) -> 1  | =SUM(A4,TRUE,"5") -> 6 | =SUM(A4,C4) -> 0 | =SUM(A4,IF(B4>0,C4,0)) -> 0
    """
  expect summary_of(grids) == [
    "Scores: 3 records, headings from row 1",
    `  Passed = SUM({One} > 0, {Two} > 0)`,
    `  Plus = SUM({One}, TRUE, "5")`,
    `  Cells = SUM({One}, {Mark})`,
    `  Chosen = SUM({One}, IF({Two} > 0, {Mark}, 0))`,
    "0 fixed cells are listed in fixed-cells.csv.",
  ]
}

test "a SUM of comparisons links to the right record, and hides no miss" with scenarios {
  grids = """
    # Fees
    Visits | Fee
    0      | 0
    1      | 5
    2      | 9
    # Items
    Item | Price
    pen  | 5
    # Days
    Early | Late | Item | Fee                                              | Price
    0     | 0    | inc  | =VLOOKUP(SUM(A2>0,B2>0),Fees!$A:$B,2,FALSE) -> 0 | =IF(SUM(A2>0,B2>0),IFERROR(VLOOKUP(C2,Items!$A:$B,2,FALSE),0),0) -> 0
    7     | 0    | pen  | =VLOOKUP(SUM(A3>0,B3>0),Fees!$A:$B,2,FALSE) -> 5 | =IF(SUM(A3>0,B3>0),IFERROR(VLOOKUP(C3,Items!$A:$B,2,FALSE),0),0) -> 5
    1     | 1    | pne  | =VLOOKUP(SUM(A4>0,B4>0),Fees!$A:$B,2,FALSE) -> 9 | =IF(SUM(A4>0,B4>0),IFERROR(VLOOKUP(C4,Items!$A:$B,2,FALSE),0),0) -> 0
    """
  expect summary_of(grids) == [
    "Fees: 3 records, headings from row 1",
    "Items: 1 record, headings from row 1",
    "Days: 3 records, headings from row 1",
    "  Fee looks up Fee through Fees",
    `  Price = IF(SUM({Early} > 0, {Late} > 0), IFERROR({Price (from Items)}, 0), 0)`,
    `  Fees links to Fees where Visits is SUM({Early} > 0, {Late} > 0)`,
    `  Items links to Items where Item is {Item}`,
    "  Price (from Items) looks up Price through Items",
    "  Price: 1 record with no match in Items, first E4",
    "0 fixed cells are listed in fixed-cells.csv.",
  ]
}

const searches: List<Text> = [
  "=VLOOKUP(B2,A:C,3,0)",
  "=XLOOKUP(A2,B:B,C:C)",
  "=SUMIF(A:A,B2,C:C)",
  "=SUMIFS(C:C,A:A,A2,B:B,B2)",
  "=SUMIFS(C:C,B:B,A2,A:A,B2)",
  "=SUMIF(A:A,1,C:C)",
  "=SUMIF(T!A:A,1)",
]

type Small = Int where 0 <= it <= 2
type Pick = Int where 0 <= it < searches.size
type Step = keep(Pick) | set(column: Small, numbers: [Small; 3])
type Steps = List<Step> where it.size <= 20

test "a kept index changes no answer, even after its columns have changed" (steps: Steps) {
  workbook = workbook_of("# S\nA | B | C\n0 | 1 | 1\n1 | 1 | 2\n1 | 0 | 4\n# T\nA\n1")
  formulas = searches.map(search => translated(workbook, search).formula())
  var indexed = exported_values(workbook)
  for step in steps {
    match step {
      :keep(pick) =>
        indexed.keep_index(translate(workbook, 0, 2, searches[pick]).findings.searches[0].0)
      :set(column, numbers) =>
        indexed.set(ColumnId { table: 0, column }, numbers.map(each => value.of_float(F64(each))))
    }

    plain = Values { tables: indexed.tables }
    expect formulas.all(formula => indexed.recalculate(0, formula) == plain.recalculate(0, formula))
  }
}

type TextStep = ask(column: Small) | set(column: Small, words: [Small; 2])
type TextSteps = List<TextStep> where it.size <= 20

test "a pattern is tried on the texts that its column has now" (steps: TextSteps) {
  var values = exported_values(workbook_of("# S\nA | B | C\nab | b | a*\nb | ab | ac"))
  for step in steps {
    match step {
      :ask(column) => {
        id = ColumnId { table: 0, column }
        expect values.others_that_fit(id, Pattern.new("a*")).sorted()
          == values.records_of(0).filter(record => values.of(id)[record] is :text("ab" | "ac"))
      }
      :set(column, words) => values.set(
        ColumnId { table: 0, column },
        words.map(word => Value.text(["ab", "b", "a*"][word])),
      )
    }
  }
}
