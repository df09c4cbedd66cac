// The conditions in a conditional sum.
import ./letter_case { fold_case }
import ./syntax { Comparison, Unsupported }
import ./value { Value }

pub data Condition { comparison: Comparison, operand: Value }

// Reads a condition that's written out in the formula, such as "Paid", ">=10" or 5.
pub fn parse(literal: Value, may_meet_empty_text: Bool = false) -> Condition {
  // "" finds blanks and "", while "=" finds only blanks. Among typed values they mean the same.
  if literal is :text("") and may_meet_empty_text {
    return Condition { comparison: :equal, operand: literal }
  }

  :text(text) = literal else return Condition { comparison: :equal, operand: literal }
  if text.has('*') or text.has('?') or text.has('~') {
    fail Unsupported { why: "has a wildcard in a condition" }
  }

  written = Comparison.all.first_where(each => text.starts_with(each.symbol))
  comparison: Comparison = written else :equal
  rest = text.trim_prefix(comparison.symbol)
  operand = if number_in(rest) is some(float) { value.of_float(float) } else { value.infer(rest) }
  if comparison is not :equal | :not_equal and operand is not :number(_) {
    fail Unsupported { why: "has a condition that puts text in order" }
  }

  Condition { comparison, operand }
}

// Returns the number that a sum takes a text for, as in "5" or "5%".
fn number_in(text: Str) -> F64? {
  percent = text.strip_suffix("%") else return text.to_float()

  // Dividing by 100 would round twice, and 8.2 / 100 isn't 0.082.
  lower = percent.lower_ascii()
  (digits, exponent) = lower.cut('e')
  power = try (exponent else "0").to_int()
  "{digits}e{try power.checked_sub(2)}".to_float()
}

// A condition ignores case, and unlike a lookup it takes the text "5" for the number 5.
pub fn comparable(held: Value) -> Value {
  :text(text) = held else return held
  if number_in(text) is some(float) { value.of_float(float) } else { :text(fold_case(text)) }
}

pub fn Condition.accepts(self, held: Value) -> Bool {
  match @comparison {
    :equal if @operand is :text("") => held is :blank | :text("")
    :equal => comparable(held) == comparable(@operand)
    // Spreadsheets convert text to a number for = but not for <>.
    :not_equal if @operand is :number(_) => held != @operand
    :not_equal => comparable(held) != comparable(@operand)
    :at_most => @compare_numbers(held, (a, b) => a <= b)
    :at_least => @compare_numbers(held, (a, b) => a >= b)
    :less => @compare_numbers(held, (a, b) => a < b)
    :greater => @compare_numbers(held, (a, b) => a > b)
  }
}

fn Condition.compare_numbers(self, held: Value, test: fn(F64, F64) -> Bool) -> Bool {
  held is :number(a) and @operand is :number(b) and test(a.float(), b.float())
}
