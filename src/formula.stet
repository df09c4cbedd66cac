// A column's formula. It names no cell by its address, so copies of a cell formula come out equal.
import ./syntax { Operator }
import ./tables { ColumnId }
import ./value { Value }

pub type Formula =
  | constant(Value)
  | field(ColumnId)  // A field of the same record.
  | negate(Formula)
  | binary(Operator, Formula, Formula)
  | round(number: Formula, places: Formula)
  | sum(List<Formula>)

// Returns the columns that have to be calculated before this formula can be.
pub fn Formula.inputs(self) -> List<ColumnId> {
  match self {
    :constant(_) => []
    :field(column) => [column]
    :negate(operand) => operand.inputs()
    :binary(_, left, right) | :round(left, right) => left.inputs() + right.inputs()
    :sum(terms) => terms.flat_map(term => term.inputs())
  }
}
