import server/scenarios
import ./command_fixtures { summary_of }

// Returns those of some sample values that meet the condition.
fn accepted(condition: Str) -> Text {
  parsed = parse(:text(condition)) catch e { return e.why }
  samples: List<Text> = ["", "4", "5", "05", "6", "Paid", "TRUE"]
  samples.filter(text => parsed.accepts(value.infer(text))).join(",")
}

test "a condition compares as a spreadsheet's does" {
  expect accepted(each("paid", "=PAID")) == "Paid"
  expect accepted(each("5", "=5.0")) == "5,05"
  expect accepted("<>5") == ",4,05,6,Paid,TRUE"
  expect accepted("<>paid") == ",4,5,05,6,TRUE"
  expect accepted("<>") == "4,5,05,6,Paid,TRUE"
  expect accepted("<5") == "4"
  expect accepted("<=5") == "4,5"
  expect accepted(">5") == "6"
  expect accepted(">=5") == "5,6"
  expect accepted("true") == "TRUE"
}

test "patterns and the order of text aren't supported" {
  expect accepted(each("P*", "?aid", "~x")) == "has a wildcard in a condition"
  expect accepted(each(">M", ">=2027-01-31", "<$5", ">%", ">5e%", ">5e-9223372036854775808%"))
    == "has a condition that puts text in order"
}

type Millionths = Int where -9_999_999_999 <= it <= 9_999_999_999

// Writes a whole number's digits with this many of them after the point.
fn with_point(digits: Int, places: Int) -> Text {
  sign = if digits < 0 { "-" } else { "" }
  "{sign}{digits.abs() / 10.pow(places)}.{(digits.abs() % 10.pow(places)).zero_pad(places)}"
}

test "a percentage means just what the same number does in plain digits" (number: Millionths) {
  plain = with_point(number, 6)
  for percentage in ["{with_point(number, 4)}%", "{number}e-4%", "{number}0E-5%"] {
    expect comparable(:text(percentage)) == value.infer(plain)
    for symbol in ["", "=", "<>", "<", "<=", ">", ">="] {
      expect parse(:text(symbol + percentage)) == parse(:text(symbol + plain))
    }
  }
}

test "a percentage in a sum's condition is the number that it names" with scenarios {
  grids = """
    # Sales
    Customer | Rate  | Net
    Ann      | 0.2   | 100
    Bob      | 0.2   | 50
    Ann      | 0.082 | 30
    Bob      | 0     | 7
    # Customers
    Name | Reduced                                                   | State                                                        | High                                                          | Taxed
    Ann  | =SUMIFS(Sales!$C:$C,Sales!$A:$A,A2,Sales!$B:$B,"5%") -> 0 | =SUMIFS(Sales!$C:$C,Sales!$A:$A,A2,Sales!$B:$B,"8.2%") -> 30 | =SUMIFS(Sales!$C:$C,Sales!$A:$A,A2,Sales!$B:$B,">10%") -> 100 | =SUMIFS(Sales!$C:$C,Sales!$A:$A,A2,Sales!$B:$B,"<>0%") -> 130
    Bob  | =SUMIFS(Sales!$C:$C,Sales!$A:$A,A3,Sales!$B:$B,"5%") -> 0 | =SUMIFS(Sales!$C:$C,Sales!$A:$A,A3,Sales!$B:$B,"8.2%") -> 0  | =SUMIFS(Sales!$C:$C,Sales!$A:$A,A3,Sales!$B:$B,">10%") -> 50  | =SUMIFS(Sales!$C:$C,Sales!$A:$A,A3,Sales!$B:$B,"<>0%") -> 50
    """
  expect summary_of(grids) == [
    "Sales: 4 records, headings from row 1",
    "Customers: 2 records, headings from row 1",
    "  Reduced totals Net over Sales where Rate = 0.05",
    "  State totals Net over Sales where Rate = 0.082",
    "  High totals Net over Sales where Rate > 0.1",
    "  Taxed totals Net over Sales where Rate <> 0",
    `  Sales links to Sales where Customer is {Name}`,
    "0 fixed cells are listed in fixed-cells.csv.",
  ]
}

test "a percentage is that number in a sum's key too, and in the column that it tests"
    with scenarios {
  grids = """
    # Sales
    Rate | Net
    0.05 | 30
    5%   | 12
    0.2  | 100
    # Rates
    Rate | Sold
    0.05 | =SUMIF(Sales!$A:$A,A2,Sales!$B:$B) -> 42
    20%  | =SUMIF(Sales!$A:$A,A3,Sales!$B:$B) -> 100
    """
  expect summary_of(grids) == [
    "Sales: 3 records, headings from row 1",
    "Rates: 2 records, headings from row 1",
    "  Sold totals Net over Sales",
    `  Sales links to Sales where Rate is {Rate}`,
    "0 fixed cells are listed in fixed-cells.csv.",
  ]
}

test "a date in a key is only text, and so is a percentage in SUM or +" with scenarios {
  grids = """
    # Sales
    Day   | Net
    46400 | 2
    46401 | 7
    # Days
    Day        | Sold                                    | Summed                | Added
    46401      | =SUMIF(Sales!$A:$A,A2,Sales!$B:$B) -> 7 | =SUM(B2,"5%") -> 7.05 | =B2+"5%" -> 7.05
    2027-03-31 | =SUMIF(Sales!$A:$A,A3,Sales!$B:$B) -> 0 | =SUM(B3,"5%") -> 0.05 | =B3+"5%" -> 0.05
    """
  expect summary_of(grids) == [
    "Sales: 2 records, headings from row 1",
    "Days: 2 records, headings from row 1",
    "  Sold totals Net over Sales",
    `  Sales links to Sales where Day is {Day}`,
    `  Summed: 2 fixed cells, as recalculating C2 gives "7", but the export has "7.05"`,
    `  Added: 2 fixed cells, as recalculating D2 gives "#VALUE!", but the export has "7.05"`,
    "4 fixed cells are listed in fixed-cells.csv.",
  ]
}
