// Turns a column's chosen spelling into the formula that's written, which has only fields and
// constants to stand for its cells.
import ./arithmetic
import ./formula { Formula, Key, Rollup }

// Where a part's value goes. A `term` goes straight into SUM.
type Use = term | other

pub fn written(spelling: Formula) -> Formula { write(spelling, :other) }

fn write(formula: Formula, use: Use) -> Formula {
  match formula {
    :constant(_) | :field(_) | :lookup(:record(_), _) => formula
    :heading(held) => :constant(if use is :term { arithmetic.zero() } else { held })
    :negate(operand) => :negate(write(operand, :other))
    :binary(operator, left, right) => :binary(operator, write(left, :other), write(right, :other))
    :round(number, places) => :round(write(number, :other), write(places, :other))
    :sum(terms) => :sum(terms.map(term => write(term, :term)))
    :compare(comparison, left, right) =>
      :compare(comparison, write(left, :other), write(right, :other))
    :choice(condition, if_true, if_false) =>
      :choice(write(condition, :other), write(if_true, use), write(if_false, use))
    :guarded(guard, tried, fallback) => :guarded(guard, write(tried, use), write(fallback, use))
    :test(test, operand) => :test(test, write(operand, :other))
    :junction(junction, terms) => :junction(junction, terms.map(term => write(term, :other)))
    :lookup(:first_match(key), column) => :lookup(:first_match(write_key(key)), column)
    :lookup_or(key, column, fallback) => :lookup_or(write_key(key), column, write(fallback, use))
    :rollup(rollup) => :rollup(Rollup { ..rollup, keys: rollup.keys.map(key => write_key(key)) })
  }
}

fn write_key(key: Key) -> Key {
  Key { wanted: write(key.wanted, :other), column: key.column }
}
