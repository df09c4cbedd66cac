import server/scenarios { read_file, run_command, write_file }
import ./command_fixtures { command, summary_lines, with_export }

const header = "sheet,cell,value,formula,type\n"

test "cells are gathered by sheet, whatever its case" {
  sheets = read_sheets(header + "Orders,B2,7.50,=A2*3,\nRates,A1,5,,text\nORDERS,a2,007,,number\n")
  expect sheets.map(sheet => sheet.name) == ["Orders", "Rates"]
  expect sheets[0].cells.values() == [
    Cell { text: "7.50", value: value.of_float(7.5), formula: "=A2*3" },
    Cell { text: "007", value: value.of_float(7.0) },
  ]
  expect sheets[1].cells.get(Address { row: 1, column: 1 })?.value == Value.text("5")
}

test "the type is optional, and other columns are ignored" {
  sheets = read_sheets("\u{feff}Formula,Value,Font,Cell,Sheet\r\n,x,bold,A1,S\r\n")
  expect sheets[0].cells.values() == [Cell { text: "x", value: :text("x") }]
}

test "a stated type tells the code 1.10 from the number 1.1" with scenarios {
  cells = """
    sheet,cell,value,formula,type
    Orders,A1,Code,,text
    Orders,B1,Price,,text
    Orders,C1,Third,,text
    Orders,D1,Eighth,,text
    Orders,A2,1.10,,text
    Orders,B2,5,"=IFNA(VLOOKUP(A2,Items!$A:$B,2,FALSE),0)",number
    Orders,C2,1.667,=B2/3,number
    Orders,D2,0.63,=B2/8,number
    Orders,A3,1.1,,number
    Orders,B3,0,"=IFNA(VLOOKUP(A3,Items!$A:$B,2,FALSE),0)",number
    Orders,C3,0,=B3/3,number
    Orders,D3,0,=B3/8,number
    Items,A1,Code,,text
    Items,B1,Price,,text
    Items,A2,1.1,,text
    Items,B2,4,,number
    Items,A3,1.10,,text
    Items,B3,5,,number
    """
  with_export("", () => {
    write_file("cells.csv", cells)
    expect summary_lines("cells.csv --out new --places 3") == [
      "Orders: 2 records, headings from row 1",
      `  Price = IFNA({Price (from Items)}, 0)`,
      `  Third = {Price} / 3`,
      `  Items links to Items where Code is {Code}`,
      "  Price (from Items) looks up Price through Items",
      "  Price: 1 record with no match in Items, first B3",
      `  Eighth: 2 fixed cells, as recalculating D2 gives "0.625", but the export has "0.63"`,
      "Items: 2 records, headings from row 1",
      "2 fixed cells are listed in fixed-cells.csv.",
    ]
  })
}

test "a value that's repeated as its own formula was typed" {
  sheets = read_sheets(header + "S,A1,5,5,\nS,A2,pen,pen,\nS,A3,5,=5,\nS,A4,5,A1,\n")
  expect sheets[0].cells.values().map(cell => cell.has_formula()) == [false, false, true, true]
}

fn has_formula(text: Str, formula: Str) -> Bool {
  read_sheets(header + "S,A1,{text},{formula},\n")[0].cells.values()[0].has_formula()
}

type Digits = Int where 0 < it.abs() < 100_000_000_000_000_000
type Exponent = Int where -30 <= it <= 30

// The last has only the fifteen digits that a spreadsheet shows.
fn spellings(digits: Digits, exponent: Exponent) -> List<Text> {
  float = F64.from_decimal(digits, exponent)
  hidden = max("{digits.abs()}".size - 15, 0)
  shown = digits.mul_div(1, 10.pow(hidden), :half_up) else panic("the quotient is smaller")
  ["{float}", float.without_exponent(), "{digits}.00E{exponent}", "{shown}e{exponent + hidden}"]
}

test "a repeated number was typed, however it's spelled" (digits: Digits, exponent: Exponent) {
  for text in spellings(digits, exponent) {
    for repeated in spellings(digits, exponent) {
      expect not has_formula(text, repeated)

      // These do more than repeat the value, so they have to be converted or listed.
      expect has_formula(text, "={repeated}") and has_formula(text, "{repeated}+0")
      expect has_formula("", repeated)
    }

    expect has_formula(text, "{F64.from_decimal(digits, exponent) * 1.000_000_000_001}")
  }
}

test "a repeated boolean was typed, however it's spelled" {
  text = each("TRUE", "True", "true")
  expect not has_formula(text, each("TRUE", "True"))
  expect has_formula(text, each("=TRUE", "FALSE"))
}

// Python spells a typed 1 as 1.0 and TRUE as True, while the workbook's own text has 1 and TRUE.
test "typed values stay data when the export repeats them in another spelling" with scenarios {
  grids = """
    # S
    Item | Count    | Paid           | Fee         | 0.2
    pen  | 1 -> 1.0 | TRUE -> True   | =$E$1 -> 0.2
    ink  | 1 -> 1.0 | TRUE -> True   | =$E$1 -> 0.2
    pad  | 2 -> 2.0 | FALSE -> False | 0.2 -> 0.20
    """
  with_export(grids, () => {
    expect run_command(command).exit_code == 0
    expect (read_file("new/tables/S.csv") else "").lines() == [
      "Row,Item,Count,Paid,Fee,0.2,Fee (fixed)",
      "2,pen,1.0,True,0.2,,",
      "3,ink,1.0,True,0.2,,",
      "4,pad,2.0,False,0.20,,0.20",
    ]
  })
}

fn problem(text: Str) -> Text {
  _ = read_sheets(text) catch e { return "{e}" }
  "none"
}

test "a damaged export is refused, with its line" {
  expect problem("") == "line 1: there's no column named sheet"
  expect problem("sheet,cell,value\n") == "line 1: there's no column named formula"
  expect problem(header + ",A1,1,,\n") == "line 2: the sheet has no name"
  expect problem(header + "S,A0,1,,\n") == `line 2: "A0" isn't a cell, such as B2`
  expect problem(header + "S,A1,1,,\ns,a1,2,,\n") == "line 3: s!A1 is listed twice"
  expect problem(header + "S,A1,x,,number\n") == `line 2: "x" can't be read as type "number"`
  expect problem(header + "S,A1,1,,date\n") == `line 2: "1" can't be read as type "date"`
  expect problem(header + "S,A1,1\n").starts_with("line 2: ")
}
