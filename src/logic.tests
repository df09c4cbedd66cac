// Returns the symbols of the comparisons that are true of two values.
fn true_of(left: Value, right: Value) -> Text {
  Comparison.all
    .filter(comparison => compare(comparison, left, right) == :boolean(true))
    .map(comparison => comparison.symbol)
    .join(" ")
}

const when_before = "<> <= <"
const when_same = "<= >= ="
const when_after = "<> >= >"

test "values go in one order, whatever their kinds" {
  // The values in each group are equal.
  groups: List<Text> = [
    "-1e300",
    "-0.3 -0.30000000000000004",
    "0 -0",
    "1e-300",
    "0.3 0.30000000000000004",
    "0.999999999999999 0.9999999999999994",
    "1 0.9999999999999996 1.000000000000004",
    "1.00000000000001 1.000000000000005",
    "99.999",
    "100",
    "1.7976931348623157e308",
    "007",
    "_",
    "a A",
    "a* A*",
    "ab",
    "Z",
    "é É",
    "FALSE",
    "TRUE",
  ]
  for i, lefts in groups {
    for j, rights in groups {
      expected = if i < j { when_before } else if i == j { when_same } else { when_after }
      for left in lefts.words() {
        for right in rights.words() {
          expect true_of(value.infer(left), value.infer(right)) == expected
        }
      }
    }
  }
}

test "a blank suits the other side" {
  empty = each(Value.blank, arithmetic.zero(), Value.text(""), Value.boolean(false))
  expect true_of(:blank, empty) == when_same and true_of(empty, :blank) == when_same

  more = value.infer(each("1", "a", "TRUE"))
  expect true_of(:blank, more) == when_before and true_of(more, :blank) == when_after
  expect true_of(:blank, value.infer("-1")) == when_after
}

test "kinds are otherwise never equal" {
  expect true_of(arithmetic.zero(), each(Value.text(""), Value.text("0"), Value.boolean(false)))
    == when_before
  expect true_of(:text(each("", "FALSE")), :boolean(false)) == when_before
}

test "a comparison passes on its first error" {
  comparison = each(Comparison.all)
  expect compare(comparison, :error("#REF!"), :error("#N/A")) == :error("#REF!")
  expect compare(comparison, :blank, :error("#N/A")) == :error("#N/A")
}
