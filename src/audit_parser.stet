// The audit's own parser, for a formula as schema.json has it, with field names in braces.
import scan { Scanner }
import ./read_back { Flaw, flaw }
import ./syntax { Comparison, Operator }
import ./value { Value }

pub type Term =
  | constant(Value)
  | field(Text)
  | negate(Term)
  | binary(Operator, Term, Term)
  | compare(Comparison, Term, Term)
  | call(name: Text, arguments: List<Term>)

const capitals = ascii_set_where(c => c is 'A'..='Z')
const number_chars = ascii_set("0123456789.")
const error_chars = ascii_set_where(c => c is 'A'..='Z' | '0' | '#' | '/' | '!' | '?')

pub fn parse(text: Str) -> Term {
  var input = scan.new(text)
  term = parse_comparison(edit input)
  if input.skip_to_token() is not none { fail unreadable(input) }
  term
}

fn unreadable(input: Scanner) -> Flaw {
  flaw("a formula can't be read after {input.text_since(0)}")
}

fn parse_comparison(edit input: Scanner) -> Term {
  var left = parse_sum(edit input)
  while syntax.eat_comparison(edit input) is some(comparison) {
    left = :compare(comparison, left, parse_sum(edit input))
  }

  left
}

fn parse_sum(edit input: Scanner) -> Term {
  var sum = parse_product(edit input)
  while eat_either(edit input, :add, :subtract) is some(operator) {
    sum = :binary(operator, sum, parse_product(edit input))
  }

  sum
}

fn parse_product(edit input: Scanner) -> Term {
  var product = parse_operand(edit input)
  while eat_either(edit input, :multiply, :divide) is some(operator) {
    product = :binary(operator, product, parse_operand(edit input))
  }

  product
}

fn eat_either(edit input: Scanner, first: Operator, second: Operator) -> Operator? {
  if input.eat_token(first.symbol) { return first }
  if input.eat_token(second.symbol) { second } else { none }
}

fn parse_operand(edit input: Scanner) -> Term {
  if input.eat_token("-") { return :negate(parse_operand(edit input)) }
  if input.eat("\{") { return :field(parse_until(edit input, "}")) }
  if input.eat("\"") { return :constant(:text(parse_until(edit input, "\""))) }
  if input.eat("(") {
    inner = parse_comparison(edit input)
    if not input.eat_token(")") { fail unreadable(input) }
    return inner
  }

  match input.peek_byte() {
    some('0'..='9') => :constant(parse_number(edit input))
    some('#') => :constant(:error(input.eat_while(error_chars)))
    else => parse_word(edit input)
  }
}

// A doubled closing mark stands for itself.
fn parse_until(edit input: Scanner, close: Str) -> Text {
  var text = ""
  loop {
    text.add(input.eat_until_text(close))
    if not input.eat(close) { fail unreadable(input) }
    if not input.eat(close) { return text }
    text.add(close)
  }
}

fn parse_number(edit input: Scanner) -> Value {
  start = input.offset()
  input.skip_while(number_chars)
  if input.eat("e+") or input.eat("e-") or input.eat("e") { input.skip_while(number_chars) }
  value.of_float(input.text_since(start).to_float() else fail unreadable(input))
}

fn parse_word(edit input: Scanner) -> Term {
  word: Text = input.eat_while(capitals)
  if value.parse_boolean(word) is some(boolean) { return :constant(:boolean(boolean)) }
  if not input.eat("(") { fail unreadable(input) }

  var arguments = List<Term>()
  while not input.eat_token(")") {
    if not arguments.is_empty() and not input.eat(",") { fail unreadable(input) }
    arguments.push(parse_comparison(edit input))
  }

  :call(word, arguments)
}
