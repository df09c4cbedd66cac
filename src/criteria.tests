// Returns those of some sample values that meet the condition.
fn accepted(condition: Str) -> Text {
  parsed = parse(:text(condition)) catch e { return e.why }
  samples: List<Text> = ["", "4", "5", "05", "6", "Paid", "TRUE"]
  samples.filter(text => parsed.accepts(value.infer(text))).join(",")
}

test "a condition compares as a spreadsheet's does" {
  expect accepted(each("paid", "=PAID")) == "Paid"
  expect accepted(each("5", "=5.0")) == "5,05"
  expect accepted("<>5") == ",4,05,6,Paid,TRUE"
  expect accepted("<>paid") == ",4,5,05,6,TRUE"
  expect accepted("<>") == "4,5,05,6,Paid,TRUE"
  expect accepted("<5") == "4"
  expect accepted("<=5") == "4,5"
  expect accepted(">5") == "6"
  expect accepted(">=5") == "5,6"
  expect accepted("true") == "TRUE"
}

test "patterns and the order of text aren't supported" {
  expect accepted(each("P*", "?aid", "~x")) == "has a wildcard in a condition"
  expect accepted(">M") == "has a condition that puts text in order"
}
