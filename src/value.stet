// What a cell can hold, how it's read from an export, and when two values count as the same.

// A finite binary float, as a spreadsheet has. It's kept as bits so that it can be a Map's key.
pub type Number { bits: u64 }

pub type Value = blank | number(Number) | text(Text) | boolean(Bool) | error(Text)

// The stated precision, in decimal places. A spreadsheet keeps no more than 15 digits.
pub type Places = Int where 0 <= it <= 15

const significant_digits = 15

const error_names: List<Text> = [
  "#DIV/0!", "#N/A", "#NAME?", "#NULL!", "#NUM!", "#REF!", "#VALUE!", "#SPILL!", "#CALC!",
]

pub fn Number.float(self) -> F64 { F64.from_bits(@bits) }

// Returns #NUM! for a result that's too large or isn't a number.
pub fn of_float(float: F64) -> Value {
  if not float.is_finite() { return :error("#NUM!") }
  :number(Number { bits: if float == 0.0 { 0 } else { float.bits() } })
}

// Reads a value whose type the export doesn't give.
pub fn infer(text: Str) -> Value {
  claim (result is :blank) == text.is_empty()

  if text.is_empty() { return :blank }
  if parse_boolean(text) is some(boolean) { return :boolean(boolean) }
  if error_names.any(name => name == text) { return :error(text) }
  if text.to_float() is some(float) and not is_code(text, float) { return of_float(float) }
  :text(text)
}

pub fn parse_boolean(text: Str) -> Bool? {
  if text.equals_no_case_ascii("TRUE") { return true }
  if text.equals_no_case_ascii("FALSE") { return false }
  none
}

// Says whether these digits would be damaged by becoming a number, as a postal code, a phone number
// or a long account number would.
fn is_code(text: Str, float: F64) -> Bool {
  if text.starts_with("+") or text.bytes is ['0', '0'..='9', ..] { return true }
  text.size > significant_digits
    and text.bytes.all(byte => byte.is_digit())
    and float.without_exponent() != text
}

pub Value is Shown {
  fn text(self) -> Text {
    match self {
      :blank => ""
      :number(number) => "{number.float()}"
      :text(text) | :error(text) => text
      :boolean(boolean) => if boolean { "TRUE" } else { "FALSE" }
    }
  }
}

// Says whether a recalculated value reproduces an exported one. Numbers have to show the same with
// this many places, and anything else has to be exactly the same.
pub fn agrees(recalculated: Value, exported: Value, places: Places) -> Bool {
  claim if recalculated == exported { result }
  claim if recalculated is not :number(_) or exported is not :number(_) {
    result == (recalculated == exported)
  }

  if recalculated == exported { return true }
  recalculated is :number(a)
    and exported is :number(b)
    and rounded(a.float(), places) == rounded(b.float(), places)
}

// Rounds as a spreadsheet does: in decimal, with halves going away from zero. Negative places round
// to tens, hundreds and so on.
pub fn rounded(float: F64, places: Int) -> F64 {
  require -400 <= places <= 400

  (digits, exponent) = float.decimal_digits() else panic("a value's number is finite")
  var exact = Scaled { digits, exponent }

  // Digits past the fifteenth are binary noise, which would put 1.15 * 0.5 just below 0.575.
  noise = "{digits.abs()}".size - significant_digits
  if noise > 0 and exponent + noise < -places { exact = exact.rounded_at(exponent + noise) }

  shown = exact.rounded_at(-places)
  F64.from_decimal(shown.digits, shown.exponent)
}

// The number digits * 10^exponent, with at most 17 digits.
data Scaled { digits: Int, exponent: Int }

fn Scaled.rounded_at(self, exponent: Int) -> Scaled {
  dropped = exponent - @exponent
  if dropped <= 0 { return self }
  if dropped > 17 { return Scaled { digits: 0, exponent } }
  digits = @digits.mul_div(1, 10.pow(dropped), :half_up) else panic("the quotient is smaller")
  Scaled { digits, exponent }
}
