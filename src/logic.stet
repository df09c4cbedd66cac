// A spreadsheet's comparisons, conditions and fallbacks.
import ./arithmetic
import ./export { fold_case }
import ./syntax { Comparison }
import ./value { Value }

type Order = before | same | after

pub fn compare(comparison: Comparison, left: Value, right: Value) -> Value {
  if left is :error(_) { return left }
  if right is :error(_) { return right }

  order = order_of(left, right)
  :boolean(match comparison {
    :equal => order is :same
    :not_equal => order is not :same
    :less => order is :before
    :at_least => order is not :before
    :greater => order is :after
    :at_most => order is not :after
  })
}

// Neither value is an error.
fn order_of(left: Value, right: Value) -> Order {
  match (left, right) {
    (:blank, :blank) => :same
    (:blank, _) => order_of(blank_to_suit(right), right)
    (_, :blank) => order_of(left, blank_to_suit(left))
    (:number(a), :number(b)) => plain_order(a.without_noise(), b.without_noise())
    (:text(a), :text(b)) => plain_order(fold_case(a), fold_case(b))
    (:boolean(a), :boolean(b)) => plain_order(a, b)
    // Numbers come before text, and text before FALSE and TRUE.
    (:number(_), _) | (_, :boolean(_)) => :before
    else => :after
  }
}

fn blank_to_suit(other: Value) -> Value {
  match other {
    :text(_) => :text("")
    :boolean(_) => :boolean(false)
    else => arithmetic.zero()
  }
}

fn plain_order<T: Ordered>(a: T, b: T) -> Order {
  if a < b { :before } else if b < a { :after } else { :same }
}
