// A column's formula as it's calculated and written, with fields and constants in place of cells.
import ./criteria { Condition }
import ./logic { Guard, Junction, Test }
import ./syntax { Comparison, Operator }
import ./tables { ColumnId }
import ./value { Value }

pub type Formula =
  | constant(Value)
  | field(ColumnId)  // A field of the same record.
  | negate(Formula)
  | binary(Operator, Formula, Formula)
  | round(number: Formula, places: Formula)
  | sum(List<Formula>)
  | compare(Comparison, Formula, Formula)
  | choice(condition: Formula, if_true: Formula, if_false: Formula)
  | guarded(guard: Guard, tried: Formula, fallback: Formula)
  | test(Test, Formula)
  | junction(Junction, List<Formula>)
  | lookup(link: Link, column: ColumnId)
  | lookup_or(key: Key, column: ColumnId, fallback: Formula)  // It falls back if nothing matches.
  | rollup(Rollup)

// How each record finds the one record that it's linked to.
pub type Link =
  | first_match(Key)
  | record(Size)  // They're all linked to this one, as they would be to a tax rate.

// Records match if this record's `wanted` equals the other's `column`. Here and below, `Part` is
// a Spelling until the formula is written.
pub data Key<Part = Formula> { wanted: Part, column: ColumnId }

// The total of `column`, over the records that match every key and pass every filter.
pub data Rollup<Part = Formula> {
  column: ColumnId,
  keys: List<Key<Part>> = [],
  filters: List<Filter> = [],
}

pub data Filter { column: ColumnId, condition: Condition }

// A lookup or a sum, which is a part of a formula that searches a table.
pub type Search<Part: Copy = Formula> = lookup(key: Key<Part>, column: ColumnId) | sum(Rollup<Part>)

pub fn Search.keys(self) -> List<Key<Part>> {
  match self {
    :lookup(key, _) => [key]
    :sum(rollup) => rollup.keys
  }
}

// Returns the table that's searched.
pub fn Search.target(self) -> Size {
  match self {
    :lookup(_, column) => column.table
    :sum(rollup) => rollup.column.table
  }
}

fn inputs_of(key: Key) -> List<ColumnId> { key.wanted.inputs() + [key.column] }

// Returns the columns that have to be calculated before this formula can be.
pub fn Formula.inputs(self) -> List<ColumnId> {
  match self {
    :constant(_) => []
    :field(column) => [column]
    :negate(operand) | :test(_, operand) => operand.inputs()
    :binary(_, left, right) | :round(left, right) | :compare(_, left, right) =>
      left.inputs() + right.inputs()
    :choice(condition, if_true, if_false) =>
      condition.inputs() + if_true.inputs() + if_false.inputs()
    :guarded(_, tried, fallback) => tried.inputs() + fallback.inputs()
    :sum(terms) | :junction(_, terms) => terms.flat_map(term => term.inputs())
    :lookup(:first_match(key), column) => inputs_of(key) + [column]
    :lookup(:record(_), column) => [column]
    :lookup_or(key, column, fallback) => inputs_of(key) + [column] + fallback.inputs()
    :rollup(rollup) => [rollup.column]
      + rollup.keys.flat_map(key => inputs_of(key))
      + rollup.filters.map(filter => filter.column)
  }
}
