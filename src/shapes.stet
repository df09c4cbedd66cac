// Tells which formulas are spellings of one, by giving them the same number.
import ./formula { Filter, Formula, Key }
import ./logic { Guard, Junction, Test }
import ./syntax { Comparison, Operator }
import ./tables { ColumnId }

// Two ids can be compared only if they come from the same Shapes.
pub type ShapeId = Size

// What all the spellings of a formula have in common. Its parts are ids, since those can be sorted.
type Shape =
  | leaf(Formula)
  | chain(Operator, List<ShapeId>)  // All that's added, or all that's multiplied, sorted.
  | negate(ShapeId)
  | binary(Operator, ShapeId, ShapeId)
  | round(ShapeId, ShapeId)
  | short_sum(List<ShapeId>)  // A SUM of fewer than two terms, which stands for no +.
  | compare(Comparison, ShapeId, ShapeId)
  | choice(ShapeId, ShapeId, ShapeId)
  | guarded(Guard, ShapeId, ShapeId)
  | test(Test, ShapeId)
  | junction(Junction, List<ShapeId>)
  | lookup(KeyShape, ColumnId)
  | lookup_or(KeyShape, ColumnId, ShapeId)
  | rollup(ColumnId, List<KeyShape>, List<Filter>)

data KeyShape { wanted: ShapeId, column: ColumnId }

pub type Shapes { ids: Map<Shape, ShapeId> }

pub fn Shapes.new() -> Shapes { Shapes { ids: Map() } }

pub fn Shapes.id_of(edit self, formula: Formula) -> ShapeId {
  shape: Shape = match formula {
    :constant(_) | :field(_) | :lookup(:record(_), _) => :leaf(formula)
    :negate(operand) => :negate(@id_of(operand))
    :binary(operator, _, _) if operator is :add | :multiply => @chain(operator, formula)
    :binary(operator, left, right) => :binary(operator, @id_of(left), @id_of(right))
    :round(number, places) => :round(@id_of(number), @id_of(places))
    :sum(terms) if stands_for_plus(terms) => @chain(:add, formula)
    :sum(terms) => :short_sum(terms.map(term => @id_of(term)))
    :compare(comparison, left, right) => :compare(comparison, @id_of(left), @id_of(right))
    :choice(condition, if_true, if_false) =>
      :choice(@id_of(condition), @id_of(if_true), @id_of(if_false))
    :guarded(guard, tried, fallback) => :guarded(guard, @id_of(tried), @id_of(fallback))
    :test(test, operand) => :test(test, @id_of(operand))
    :junction(junction, terms) => :junction(junction, terms.map(term => @id_of(term)))
    :lookup(:first_match(key), column) => :lookup(@key_shape(key), column)
    :lookup_or(key, column, fallback) => :lookup_or(@key_shape(key), column, @id_of(fallback))
    :rollup(rollup) =>
      :rollup(rollup.column, rollup.keys.map(key => @key_shape(key)), rollup.filters)
  }

  next = @ids.size
  @ids.get_or_insert(shape, next)
}

fn stands_for_plus(summed: [Formula]) -> Bool { summed.size >= 2 }

fn Shapes.key_shape(edit self, key: Key) -> KeyShape {
  KeyShape { wanted: @id_of(key.wanted), column: key.column }
}

fn Shapes.chain(edit self, operator: Operator, formula: Formula) -> Shape {
  var terms = List<ShapeId>()
  @gather(operator, formula, edit terms)
  terms.sort()
  :chain(operator, terms)
}

// Collects all that `operator` joins, however it's grouped.
fn Shapes.gather(edit self, operator: Operator, formula: Formula, edit terms: List<ShapeId>) {
  match formula {
    :binary(own, left, right) if own == operator => {
      @gather(operator, left, edit terms)
      @gather(operator, right, edit terms)
    }
    :sum(summed) if operator is :add and stands_for_plus(summed) => for term in summed {
      @gather(operator, term, edit terms)
    }
    else => terms.push(@id_of(formula))
  }
}
