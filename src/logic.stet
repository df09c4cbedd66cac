// A spreadsheet's comparisons, conditions and fallbacks.
import ./arithmetic
import ./letter_case { fold_case }
import ./syntax { Comparison }
import ./value { Value }

// The functions that test one value.
pub table Test | function: Str {
  is_false     | "NOT"
  is_blank     | "ISBLANK"
  is_na        | "ISNA"
  is_error     | "ISERROR"
}

// The functions that join any number of conditions.
pub table Junction | function: Str {
  all_of           | "AND"
  any_of           | "OR"
}

// The functions that fall back on their second argument.
pub table Guard | function: Str | test: Test {
  if_error      | "IFERROR"     | :is_error
  if_na         | "IFNA"        | :is_na
}

pub fn Guard.catches(self, tried: Value) -> Bool {
  match self {
    :if_error => tried is :error(_)
    :if_na => tried is :error("#N/A")
  }
}

// Returns TRUE, FALSE or an error.
pub fn as_condition(held: Value) -> Value {
  match held {
    :blank => :boolean(false)
    :number(_) => :boolean(held != arithmetic.zero())
    :text(_) => :error("#VALUE!")
    :boolean(_) | :error(_) => held
  }
}

pub fn choose(condition: Value, if_true: Value, if_false: Value) -> Value {
  match as_condition(condition) {
    :boolean(is_true) => if is_true { if_true } else { if_false }
    error => error
  }
}

pub fn Test.apply(self, held: Value) -> Value {
  match self {
    :is_false => choose(held, :boolean(false), :boolean(true))
    :is_blank => :boolean(held is :blank)
    :is_na => :boolean(held is :error("#N/A"))
    :is_error => :boolean(held is :error(_))
  }
}

// Takes in one more argument. `so_far` is blank until there's been one that isn't skipped.
pub fn Junction.accumulate(self, so_far: Value, term: Value) -> Value {
  if so_far is :error(_) or term is :blank | :text(_) { return so_far }

  next = as_condition(term)
  if so_far is :boolean(a) and next is :boolean(b) {
    return :boolean(if self is :all_of { a and b } else { a or b })
  }

  next
}

// Returns what AND or OR gives once it has taken in every argument.
pub fn conclude(joined: Value) -> Value {
  if joined is :blank { :error("#VALUE!") } else { joined }
}

type Order = before | same | after

pub fn compare(comparison: Comparison, left: Value, right: Value) -> Value {
  if left is :error(_) { return left }
  if right is :error(_) { return right }

  order = order_of(left, right)
  :boolean(match comparison {
    :equal => order is :same
    :not_equal => order is not :same
    :less => order is :before
    :at_least => order is not :before
    :greater => order is :after
    :at_most => order is not :after
  })
}

// Neither value is an error.
fn order_of(left: Value, right: Value) -> Order {
  match (left, right) {
    (:blank, :blank) => :same
    (:blank, _) => order_of(blank_to_suit(right), right)
    (_, :blank) => order_of(left, blank_to_suit(left))
    (:number(a), :number(b)) => plain_order(a.without_noise(), b.without_noise())
    (:text(a), :text(b)) => plain_order(fold_case(a), fold_case(b))
    (:boolean(a), :boolean(b)) => plain_order(a, b)
    // Numbers come before text, and text before FALSE and TRUE.
    (:number(_), _) | (_, :boolean(_)) => :before
    else => :after
  }
}

fn blank_to_suit(other: Value) -> Value {
  match other {
    :text(_) => :text("")
    :boolean(_) => :boolean(false)
    else => arithmetic.zero()
  }
}

fn plain_order<T: Ordered>(a: T, b: T) -> Order {
  if a < b { :before } else if b < a { :after } else { :same }
}
