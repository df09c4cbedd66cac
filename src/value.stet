// What a cell can hold, how it's read from an export, and when two values count as the same.
part value_precision

// A finite binary float, as a spreadsheet has. It's kept as bits so that it can be a Map's key.
pub type Number { bits: u64 }

pub type Value = blank | number(Number) | text(Text) | boolean(Bool) | error(Text)

// The stated precision, in decimal places. A spreadsheet keeps no more than 15 digits.
pub type Places = Int where 0 <= it <= 15

const significant_digits = 15

const error_names: List<Text> = [
  "#DIV/0!", "#N/A", "#NAME?", "#NULL!", "#NUM!", "#REF!", "#VALUE!", "#SPILL!", "#CALC!",
]

pub fn Number.float(self) -> F64 { F64.from_bits(@bits) }

// Returns #NUM! for a result that's too large or isn't a number.
pub fn of_float(float: F64) -> Value {
  if not float.is_finite() { return :error("#NUM!") }
  :number(Number { bits: if float == 0.0 { 0 } else { float.bits() } })
}

// Reads a value whose type the export doesn't give.
pub fn infer(text: Str) -> Value {
  claim (result is :blank) == text.is_empty()

  if text.is_empty() { return :blank }
  if parse_boolean(text) is some(boolean) { return :boolean(boolean) }
  if error_names.any(name => name == text) { return :error(text) }
  if text.to_float() is some(float) and not is_code(text, float) { return of_float(float) }
  :text(text)
}

pub fn parse_boolean(text: Str) -> Bool? {
  if text.equals_no_case_ascii("TRUE") { return true }
  if text.equals_no_case_ascii("FALSE") { return false }
  none
}

// Says whether these digits would be damaged by becoming a number, as a postal code, a phone number
// or a long account number would.
fn is_code(text: Str, float: F64) -> Bool {
  if text.starts_with("+") or text.bytes is ['0', '0'..='9', ..] { return true }
  text.size > significant_digits
    and text.bytes.all(byte => byte.is_digit())
    and float.without_exponent() != text
}

pub Value is Shown {
  fn text(self) -> Text {
    match self {
      :blank => ""
      :number(number) => "{number.float()}"
      :text(text) | :error(text) => text
      :boolean(boolean) => if boolean { "TRUE" } else { "FALSE" }
    }
  }
}
