// Parses a cell's formula, as a spreadsheet in English writes it.
import scan { Scanner }
import ./address { ColumnNumber, Row }
import ./value { Value }

pub type Expression =
  | literal(Value)
  | cell(Reference)
  | range(Range)
  | negate(Expression)
  | binary(Operator, Expression, Expression)
  | compare(Comparison, Expression, Expression)
  | call(name: Text, arguments: List<Expression>)

// They all group from the left, even ^.
pub table Operator | symbol: Str | precedence: Int {
  add              | "+"         | 1
  subtract         | "-"         | 1
  multiply         | "*"         | 2
  divide           | "/"         | 2
  power            | "^"         | 3
}

// A symbol comes before any that it starts with.
pub table Comparison | symbol: Str {
  not_equal          | "<>"
  at_most            | "<="
  at_least           | ">="
  less               | "<"
  greater            | ">"
  equal              | "="
}

// Comparisons group from the left too, and bind more loosely than any arithmetic.
pub const comparison_precedence = 0

// A row is anchored by a $, and then stays the same when the formula is copied down.
pub data Reference { sheet: Text?, column: ColumnNumber, row: Row, is_anchored: Bool }

pub data Range {
  sheet: Text?,
  first_column: ColumnNumber,
  last_column: ColumnNumber,
  first_row: Row,
  last_row: Row?,  // This is none if the range runs to the bottom of the sheet.
  when_copied: Movement,
}

// What a range does as its formula is copied down. It stretches if only one end is anchored, as in
// a running total.
pub type Movement = stays | slides | stretches

// Says why a cell's formula can't be a column's. `why` follows the words "the formula".
pub data Unsupported { why: Text }

// This is Excel's own limit. It also bounds the depth of a long sum's tree.
const max_formula_chars = 8192

const digits = ascii_set("0123456789")

pub fn parse(formula: Str) -> Expression {
  if formula.char_count() > max_formula_chars {
    fail Unsupported { why: "is longer than a spreadsheet allows" }
  }

  var input = scan.new(formula.trim_prefix("="))
  expression = parse_operators(edit input) catch TooDeep(_) {
    fail Unsupported { why: "is nested too deeply" }
  }

  if input.skip_to_token() is not none { fail unexpected(input) }
  expression
}

fn unexpected(input: Scanner) -> Unsupported {
  next = input.peek() else return Unsupported { why: "ends too soon" }
  Unsupported { why: "has an unsupported {next}" }
}

fn parse_operators(edit input: Scanner, min_precedence: Int = comparison_precedence) -> Expression {
  max_depth 512

  var left = parse_operand(edit input)
  while eat_operator(edit input, min_precedence) is some(operator) {
    left = :binary(operator, left, parse_operators(edit input, operator.precedence + 1))
  }

  while min_precedence <= comparison_precedence and eat_comparison(edit input) is some(comparison) {
    left = :compare(comparison, left, parse_operators(edit input, comparison_precedence + 1))
  }

  left
}

pub fn eat_comparison(edit input: Scanner) -> Comparison? {
  for comparison in Comparison.all {
    if input.eat_token(comparison.symbol) { return comparison }
  }

  none
}

fn eat_operator(edit input: Scanner, min_precedence: Int) -> Operator? {
  for operator in Operator.all {
    if operator.precedence >= min_precedence and input.eat_token(operator.symbol) {
      return operator
    }
  }

  none
}

// Signs and percents bind tighter than any operator, so -2^2 is 4.
fn parse_operand(edit input: Scanner) -> Expression {
  var signs = 0
  loop {
    if input.eat_token("-") { signs += 1 } else if not input.eat_token("+") { break }
  }

  var operand = parse_primary(edit input)
  for _ in 0..signs { operand = :negate(operand) }
  while input.eat_token("%") {
    operand = :binary(:divide, operand, :literal(value.of_float(100.0)))
  }

  operand
}

fn parse_primary(edit input: Scanner) -> Expression {
  if input.eat_token("(") {
    inner = parse_operators(edit input)
    if not input.eat_token(")") { fail unexpected(input) }
    return inner
  }

  if input.eat("\"") { return :literal(:text(parse_quoted(edit input, "\""))) }
  if input.peek_byte() is some('0'..='9' | '.') { return :literal(parse_number(edit input)) }
  if input.eat("'") {
    sheet = parse_quoted(edit input, "'")
    if not input.eat("!") { fail unexpected(input) }
    return parse_reference(sheet, parse_word(edit input), edit input)
  }

  word = parse_word(edit input)
  if input.eat("(") {
    arguments = parse_arguments(edit input)

    // TRUE() and FALSE() are only other spellings of the values.
    if arguments.is_empty() and value.parse_boolean(word) is some(boolean) {
      return :literal(:boolean(boolean))
    }

    return :call(word.upper_ascii().trim_prefix("_XLFN."), arguments)
  }

  if input.eat("!") {
    return parse_reference(word, parse_word(edit input), edit input)
  }

  if value.parse_boolean(word) is some(boolean) { return :literal(:boolean(boolean)) }
  parse_reference(none, word, edit input)
}

fn parse_arguments(edit input: Scanner) -> List<Expression> {
  var arguments = List<Expression>()
  while not input.eat_token(")") {
    if not arguments.is_empty() and not input.eat(",") { fail unexpected(input) }
    arguments.push(parse_operators(edit input))
  }

  arguments
}

// Reads up to the closing quote. A doubled quote stands for itself.
fn parse_quoted(edit input: Scanner, quote: Str) -> Text {
  var text = ""
  loop {
    text.add(input.eat_until_text(quote))
    if not input.eat(quote) { fail unexpected(input) }
    if not input.eat(quote) { return text }
    text.add(quote)
  }
}

fn parse_number(edit input: Scanner) -> Value {
  start = input.offset()
  input.skip_while(digits)
  if input.eat(".") { input.skip_while(digits) }
  if input.eat("E") or input.eat("e") {
    _ = input.eat("+") or input.eat("-")
    input.skip_while(digits)
  }

  text = input.text_since(start)
  value.of_float(text.to_float() else fail Unsupported { why: "has the bad number {text}" })
}

fn parse_word(edit input: Scanner) -> Text {
  word = input.eat_chars_while(
    c => c is 'A'..='Z' | 'a'..='z' | '0'..='9' | '_' | '.' | '$' or Int(c) > 127
  )
  if word.is_empty() { fail unexpected(input) }
  word
}

// One end of a range, such as $B$2, or just B.
data Corner { column: ColumnNumber, row: Row?, is_anchored: Bool }

fn parse_corner(word: Str) -> Corner? {
  text = word.trim_prefix("$")
  split = text.skip(0, address.letters)
  column = try address.parse_column(text[..split])
  rest = text[split..]
  if rest.is_empty() { return Corner { column, row: none, is_anchored: true } }
  row = try address.parse_row(rest.trim_prefix("$"))
  Corner { column, row, is_anchored: rest.starts_with("$") }
}

fn parse_reference(take sheet: Text?, word: Str, edit input: Scanner) -> Expression {
  first = parse_corner(word) else fail named(word)
  if not input.eat(":") {
    row = first.row else fail named(word)
    return :cell(Reference { sheet, column: first.column, row, is_anchored: first.is_anchored })
  }

  last_word = parse_word(edit input)
  last = parse_corner(last_word) else fail named(last_word)
  first_row = first.row else 1
  if last.column < first.column or (last.row is some(row) and row < first_row) {
    fail Unsupported { why: "has the backward range {word}:{last_word}" }
  }

  :range(Range {
    sheet,
    first_column: first.column,
    last_column: last.column,
    first_row,
    last_row: last.row,
    when_copied: match (first.is_anchored, last.is_anchored) {
      (true, true) => :stays
      (false, false) => :slides
      else => :stretches
    },
  })
}

fn named(word: Str) -> Unsupported { Unsupported { why: "uses the name {word}" } }
