// Turns a column's chosen spelling into the formula that's written, which has only fields and
// constants to stand for its cells. The two have the same value in every record.
import ./arithmetic
import ./formula { Formula, Key, Rollup }
import ./recalculate { Values }

pub fn written(values: Values, table: Size, spelling: Formula) -> Formula {
  Writer { values, table }.part(spelling, :result)
}

type Writer { values: read Values, table: Size }

// Where a part's value goes. A `result` is one in which a blank is as good as 0, and so is a
// `term`, which goes straight into SUM.
type Use = result | term | other

fn Writer.part(self, formula: Formula, use: Use = :other) -> Formula {
  match formula {
    :constant(_) | :field(_) | :lookup(:record(_), _) => formula
    :heading(held) => :constant(if use is :term { arithmetic.zero() } else { held })
    :spacer => :constant(arithmetic.zero())
    :binary(:add, lone, :spacer) if @is_number_already(lone, use) => @part(lone, use)
    :negate(operand) => :negate(@operand(operand))
    :binary(operator, left, right) => :binary(operator, @operand(left), @operand(right))
    :round(number, places) => :round(@operand(number), @operand(places))
    :sum(terms) => :sum(terms.filter(term => term is not :spacer).map(term => @part(term, :term)))
    :compare(comparison, left, right) => :compare(comparison, @part(left), @part(right))
    :choice(condition, if_true, if_false) =>
      :choice(@part(condition), @part(if_true, use), @part(if_false, use))
    :guarded(guard, tried, fallback) => :guarded(guard, @part(tried, use), @part(fallback, use))
    :test(test, operand) => :test(test, @part(operand))
    :junction(junction, terms) => :junction(junction, terms.map(term => @part(term)))
    :lookup(:first_match(key), column) => :lookup(:first_match(@key(key)), column)
    :lookup_or(key, column, fallback) => :lookup_or(@key(key), column, @part(fallback, use))
    :rollup(rollup) => :rollup(Rollup { ..rollup, keys: rollup.keys.map(key => @key(key)) })
  }
}

// Adding a spacer to a lone term makes a number of it. Where that changes a value, it stays as + 0.
fn Writer.is_number_already(self, lone: Formula, use: Use) -> Bool {
  @values.evaluate(@values.records_of(@table), lone)
    .all(held => held is :number(_) | :error(_) or (held is :blank and use is not :other))
}

// Arithmetic makes a number of its operand anyway.
fn Writer.operand(self, formula: Formula) -> Formula {
  if formula is :binary(:add, lone, :spacer) {
    @part(lone, :result)
  } else {
    @part(formula, :result)
  }
}

fn Writer.key(self, key: Key) -> Key { Key { wanted: @part(key.wanted), column: key.column } }
