// A column's formula. It names no cell by its address, so copies of a cell formula come out equal.
import ./criteria { Condition }
import ./logic { Guard, Junction, Test }
import ./syntax { Comparison, Operator }
import ./tables { ColumnId }
import ./value { Value }

pub type Formula =
  | constant(Value)
  | field(ColumnId)  // A field of the same record.
  | negate(Formula)
  | binary(Operator, Formula, Formula)
  | round(number: Formula, places: Formula)
  | sum(List<Formula>)
  | compare(Comparison, Formula, Formula)
  | choice(condition: Formula, if_true: Formula, if_false: Formula)
  | guarded(guard: Guard, tried: Formula, fallback: Formula)
  | test(Test, Formula)
  | junction(Junction, List<Formula>)
  | lookup(link: Link, column: ColumnId)
  | lookup_or(key: Key, column: ColumnId, fallback: Formula)  // It falls back if nothing matches.
  | rollup(Rollup)
  // Only a spelling has these two. writing.stet takes them out of the formula that's written.
  | heading(Value)  // One such as TRUE or "5", which SUM would count if it were a constant.
  | spacer          // An added cell with no field, kept where + or SUM would lack a second term.

// How each record finds the one record that it's linked to.
pub type Link =
  | first_match(Key)
  | record(Size)  // They're all linked to this one, as they would be to a tax rate.

// Records match if this record's `wanted` equals the other's `column`.
pub data Key { wanted: Formula, column: ColumnId }

// The total of `column`, over the records that match every key and pass every filter.
pub data Rollup { column: ColumnId, keys: List<Key> = [], filters: List<Filter> = [] }

pub data Filter { column: ColumnId, condition: Condition }

// A lookup or a sum, which is a part of a formula that searches a table.
pub type Search = lookup(key: Key, column: ColumnId) | sum(Rollup)

pub fn Search.keys(self) -> List<Key> {
  match self {
    :lookup(key, _) => [key]
    :sum(rollup) => rollup.keys
  }
}

// Returns the table that's searched.
pub fn Search.target(self) -> Size {
  match self {
    :lookup(_, column) => column.table
    :sum(rollup) => rollup.column.table
  }
}

fn Key.inputs(self) -> List<ColumnId> { @wanted.inputs() + [@column] }

// Returns the columns that have to be calculated before this formula can be.
pub fn Formula.inputs(self) -> List<ColumnId> {
  match self {
    :constant(_) | :heading(_) | :spacer => []
    :field(column) => [column]
    :negate(operand) | :test(_, operand) => operand.inputs()
    :binary(_, left, right) | :round(left, right) | :compare(_, left, right) =>
      left.inputs() + right.inputs()
    :choice(condition, if_true, if_false) =>
      condition.inputs() + if_true.inputs() + if_false.inputs()
    :guarded(_, tried, fallback) => tried.inputs() + fallback.inputs()
    :sum(terms) | :junction(_, terms) => terms.flat_map(term => term.inputs())
    :lookup(:first_match(key), column) => key.inputs() + [column]
    :lookup(:record(_), column) => [column]
    :lookup_or(key, column, fallback) => key.inputs() + [column] + fallback.inputs()
    :rollup(rollup) => [rollup.column]
      + rollup.keys.flat_map(key => key.inputs())
      + rollup.filters.map(filter => filter.column)
  }
}
