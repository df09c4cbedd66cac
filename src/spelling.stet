// A formula as a cell spells it, and the column formula that this becomes.
part spacers

import ./arithmetic
import ./formula { Formula, Key, Rollup, Search }
import ./logic { Guard, Junction, Test }
import ./recalculate { Values }
import ./syntax { Comparison, Operator }
import ./tables { ColumnId }
import ./value { Value }

// It names no cell by its address, so copies of a cell's formula come out equal.
pub type Spelling =
  | constant(Value)
  | heading(Value)   // One such as TRUE or "5", which SUM would count if it were a constant.
  | field(ColumnId)  // A field of the same record.
  | anchored(record: Size, column: ColumnId)
  | negate(Spelling)
  | binary(Operator, Spelling, Spelling)
  | plus_spacer(Addend)  // See spacers.stet.
  | round(number: Spelling, places: Spelling)
  | sum(terms: List<Spelling>, stands_for_plus: Bool)
  | compare(Comparison, Spelling, Spelling)
  | choice(condition: Spelling, if_true: Spelling, if_false: Spelling)
  | guarded(guard: Guard, tried: Spelling, fallback: Spelling)
  | test(Test, Spelling)
  | junction(Junction, List<Spelling>)
  | search(Search<Spelling>)
  | lookup_or(key: Key<Spelling>, column: ColumnId, fallback: Spelling)

// Returns a formula that has the cell's value, whatever the records hold.
pub fn Spelling.formula(self) -> Formula { Restater {}.part(self) }

// Does the same for a lookup or a sum.
pub fn search_of(spelled: Search<Spelling>) -> Search { Restater {}.search(spelled) }

// Returns the formula to write for a column of `table`. It has the cell's value in each of today's
// records, and has no + 0 that they can do without.
pub fn Spelling.written(self, values: Values, table: Size) -> Formula {
  Restater { today: Records { values, table } }.part(self, :result)
}

// With no records to go by, it leaves nothing out.
type Restater { today: Records? = none }
type Records { values: read Values, table: Size }

// Where a part's value goes. A `result` is one in which a blank is as good as 0, and so is a
// `term`, which goes straight into SUM.
type Use = result | term | other

fn Restater.part(self, spelling: Spelling, use: Use = :other) -> Formula {
  match spelling {
    :constant(constant) => :constant(constant)
    :heading(held) => :constant(if use is :term { arithmetic.zero() } else { held })
    :field(column) => :field(column)
    :anchored(record, column) => :lookup(:record(record), column)
    :negate(operand) => :negate(@operand(operand))
    :binary(operator, left, right) => :binary(operator, @operand(left), @operand(right))
    :plus_spacer(addend) => @plus_spacer(addend, use)
    :round(number, places) => :round(@operand(number), @operand(places))
    :sum(terms, _) => :sum(terms.map(term => @part(term, :term)))
    :compare(comparison, left, right) => :compare(comparison, @part(left), @part(right))
    :choice(condition, if_true, if_false) =>
      :choice(@part(condition), @part(if_true, use), @part(if_false, use))
    :guarded(guard, tried, fallback) => :guarded(guard, @part(tried, use), @part(fallback, use))
    :test(test, operand) => :test(test, @part(operand))
    :junction(junction, terms) => :junction(junction, terms.map(term => @part(term)))
    :search(search) => match take @search(search) {
      :lookup(key, column) => :lookup(:first_match(key), column)
      :sum(rollup) => :rollup(rollup)
    }
    :lookup_or(key, column, fallback) => :lookup_or(@key(key), column, @part(fallback, use))
  }
}

fn Restater.search(self, search: Search<Spelling>) -> Search {
  match search {
    :lookup(key, column) => :lookup(@key(key), column)
    :sum(rollup) => :sum(Rollup {
      column: rollup.column,
      keys: rollup.keys.map(key => @key(key)),
      filters: rollup.filters,
    })
  }
}

fn Restater.key(self, key: Key<Spelling>) -> Key {
  Key { wanted: @part(key.wanted), column: key.column }
}
