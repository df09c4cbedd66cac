// A spreadsheet's arithmetic. It uses binary floats, as the workbook did when it made the values.
import ./syntax { Operator }
import ./value { Value, of_float }

// An error value, which passes up through the arithmetic that meets it.
data CellError { name: Text }

fn to_float(operand: Value) -> F64 {
  match operand {
    :blank => 0.0
    :number(number) => number.float()
    :boolean(boolean) => if boolean { 1.0 } else { 0.0 }
    :text(text) => text.trim().to_float() else fail CellError { name: "#VALUE!" }
    :error(name) => fail CellError { name }
  }
}

pub fn negate(operand: Value) -> Value {
  of_float(-to_float(operand)) catch e { :error(e.name) }
}

pub fn apply(operator: Operator, left: Value, right: Value) -> Value {
  a = to_float(left) catch e { return :error(e.name) }
  b = to_float(right) catch e { return :error(e.name) }
  match operator {
    :add => of_float(a + b)
    :subtract => of_float(a - b)
    :multiply => of_float(a * b)
    :divide if b == 0.0 => :error("#DIV/0!")
    :divide => of_float(a / b)
    :power if a == 0.0 and b <= 0.0 => :error(if b == 0.0 { "#NUM!" } else { "#DIV/0!" })
    :power => of_float(a.pow(b))
  }
}

pub fn round(number: Value, places: Value) -> Value {
  float = to_float(number) catch e { return :error(e.name) }
  count = to_float(places) catch e { return :error(e.name) }

  // No float has a digit this far from the point, so further places would round the same way.
  of_float(value.rounded(float, count.trunc().to_int_clamped(-400, 400)))
}

// Adds one term of a sum. Unlike +, a sum skips whatever isn't a number or an error.
pub fn accumulate(total: Value, term: Value) -> Value {
  if term is :number(_) | :error(_) { apply(:add, total, term) } else { total }
}

// SUM counts TRUE as 1 and "5" as 5, so long as they don't come from a cell.
pub fn as_term(held: Value) -> Value {
  if held is :boolean(_) | :text(_) {
    of_float(to_float(held)) catch _ { held }
  } else {
    held
  }
}

pub fn zero() -> Value { of_float(0.0) }

// A formula that lands on a blank cell gives 0.
pub fn blank_as_zero(found: Value) -> Value {
  if found is :blank { zero() } else { found }
}
