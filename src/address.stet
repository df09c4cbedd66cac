// Cell addresses in A1 notation.

pub type Row = Int where it >= 1
pub type ColumnNumber = Int where it >= 1  // Column A is 1.

pub data Address { row: Row, column: ColumnNumber }

pub const letters = ascii_set_where(c => c is 'A'..='Z' | 'a'..='z')

pub fn parse(text: Str) -> Address? {
  split = text.skip(0, letters)
  Address { row: try parse_row(text[split..]), column: try parse_column(text[..split]) }
}

pub fn parse_row(text: Str) -> Row? { Row.of(try text.parse_digits(10)) }

// Spreadsheets name a column by one to three letters. A longer word is a name.
pub fn parse_column(text: Str) -> ColumnNumber? {
  if text.size > 3 or not text.bytes.all(byte => letters.has(byte)) { return none }
  var number = 0
  for letter in text.bytes { number = number * 26 + Int(letter.lower_ascii() - 'a') + 1 }
  ColumnNumber.of(number)
}

pub fn column_letters(column: ColumnNumber) -> Text {
  var name = "", rest: Int = column
  while rest > 0 {
    name = "{Char('A' + u8((rest - 1) % 26))}{name}"
    rest = (rest - 1) / 26
  }

  name
}

pub Address is Shown {
  fn text(self) -> Text { "{column_letters(@column)}{@row}" }
}

expect parse("ab12") == Address { row: 12, column: 28 }
expect parse(each("", "A", "7", "A0", "A-1", "A1B", "ABCD1", "é1", "A99999999999999999999")) is none

type ThreeLetters = Int where 1 <= it <= 18_278

test "an address reads back" (row: Row, column: ThreeLetters) {
  expect parse("{Address { row, column }}") == Address { row, column }
}
