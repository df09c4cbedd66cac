import server/scenarios
import ./command_fixtures { summary_of }

// Returns the symbols of the comparisons that are true of two values.
fn true_of(left: Value, right: Value) -> Text {
  Comparison.all
    .filter(comparison => compare(comparison, left, right) == :boolean(true))
    .map(comparison => comparison.symbol)
    .join(" ")
}

const when_before = "<> <= <"
const when_same = "<= >= ="
const when_after = "<> >= >"

test "values go in one order, whatever their kinds" {
  // The values in each group are equal.
  groups: List<Text> = [
    "-1e300",
    "-0.3 -0.30000000000000004",
    "0 -0",
    "1e-300",
    "0.3 0.30000000000000004",
    "0.999999999999999 0.9999999999999994",
    "1 0.9999999999999996 1.000000000000004",
    "1.00000000000001 1.000000000000005",
    "99.999",
    "100",
    "1.7976931348623157e308",
    "007",
    "_",
    "a A",
    "a* A*",
    "ab",
    "Z",
    "é É",
    "FALSE",
    "TRUE",
  ]
  for i, lefts in groups {
    for j, rights in groups {
      expected = if i < j { when_before } else if i == j { when_same } else { when_after }
      for left in lefts.words() {
        for right in rights.words() {
          expect true_of(value.infer(left), value.infer(right)) == expected
        }
      }
    }
  }
}

test "a blank suits the other side" {
  empty = each(Value.blank, arithmetic.zero(), Value.text(""), Value.boolean(false))
  expect true_of(:blank, empty) == when_same and true_of(empty, :blank) == when_same

  more = value.infer(each("1", "a", "TRUE"))
  expect true_of(:blank, more) == when_before and true_of(more, :blank) == when_after
  expect true_of(:blank, value.infer("-1")) == when_after
}

test "kinds are otherwise never equal" {
  expect true_of(arithmetic.zero(), each(Value.text(""), Value.text("0"), Value.boolean(false)))
    == when_before
  expect true_of(:text(each("", "FALSE")), :boolean(false)) == when_before
}

test "a comparison passes on its first error" {
  comparison = each(Comparison.all)
  expect compare(comparison, :error("#REF!"), :error("#N/A")) == :error("#REF!")
  expect compare(comparison, :blank, :error("#N/A")) == :error("#N/A")
}

test "comparisons and conditions convert" with scenarios {
  grids = """
    # Orders
    Kind   | Net    | Discount                                | Postage          | Flag
    Trade  | 100    | =IF(AND(A2="trade",B2>=100),10,0) -> 10 | =(B2<100)*5 -> 0 | =if(OR(B2+0.2=0.3,NOT(A2<>"T*")),"check") -> FALSE
    Trade  | 99.999 | =IF(AND(A3="trade",B3>=100),10,0) -> 0  | =(B3<100)*5 -> 5 | =if(OR(B3+0.2=0.3,NOT(A3<>"T*")),"check") -> FALSE
    Retail | 0.1    | =IF(AND(A4="trade",B4>=100),10,0) -> 0  | =(B4<100)*5 -> 5 | =if(OR(B4+0.2=0.3,NOT(A4<>"T*")),"check") -> check
    TRADE  | tbc    | =IF(AND(A5="trade",B5>=100),10,0) -> 10 | =(B5<100)*5 -> 0 | =if(OR(B5+0.2=0.3,NOT(A5<>"T*")),"check") -> #VALUE!
    t*     |        | =IF(AND(A6="trade",B6>=100),10,0) -> 0  | =(B6<100)*5 -> 5 | =if(OR(B6+0.2=0.3,NOT(A6<>"T*")),"check") -> check
    """
  expect summary_of(grids) == [
    "Orders: 5 records, headings from row 1",
    `  Discount = IF(AND({Kind} = "trade", {Net} >= 100), 10, 0)`,
    `  Postage = ({Net} < 100) * 5`,
    `  Flag = IF(OR({Net} + 0.2 = 0.3, NOT({Kind} <> "T*")), "check", FALSE)`,
    "0 fixed cells are listed in fixed-cells.csv.",
  ]
}

test "empty text is text in other columns too, and never reproduces a 0" with scenarios {
  grids = """
    # Orders
    Count | Price | Net                      | Double                        | Both             | Empty                 | Stale
    2     | 3     | =IF(A2="","",A2*B2) -> 6 | =IFERROR(C2*2,"none") -> 12   | =SUM(B2:C2) -> 9 | =ISBLANK(C2) -> FALSE | =IF(A2="","",A2*B2) -> 6
          | 4     | =IF(A3="","",A3*B3) ->   | =IFERROR(C3*2,"none") -> none | =SUM(B3:C3) -> 4 | =ISBLANK(C3) -> FALSE | =IF(A3="","",A3*B3) -> 0
    0     | 5     | =IF(A4="","",A4*B4) -> 0 | =IFERROR(C4*2,"none") -> 0    | =SUM(B4:C4) -> 5 | =ISBLANK(C4) -> FALSE | =IF(A4="","",A4*B4) -> 0
    """
  expect summary_of(grids) == [
    "Orders: 3 records, headings from row 1",
    `  Net = IF({Count} = "", "", {Count} * {Price})`,
    `  Double = IFERROR({Net} * 2, "none")`,
    `  Both = SUM({Price}, {Net})`,
    `  Empty = ISBLANK({Net})`,
    `  Stale: 3 fixed cells, as recalculating G3 gives "", but the export has "0"`,
    "3 fixed cells are listed in fixed-cells.csv.",
  ]
}
