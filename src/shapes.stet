// Tells which formulas are spellings of one, by giving them the same number.
import ./formula { Filter, Formula, Key, Search }
import ./logic { Guard, Junction, Test }
import ./syntax { Comparison, Operator }
import ./tables { ColumnId }

// Two ids can be compared only if they come from the same Shapes.
pub type ShapeId = Size

// What all the spellings of a formula have in common. Its parts are ids, since those can be sorted.
type Shape =
  | leaf(Formula)
  | chain(Operator, List<ShapeId>)  // All that's added, or all that's multiplied, sorted.
  | negate(ShapeId)
  | binary(Operator, ShapeId, ShapeId)
  | round(ShapeId, ShapeId)
  | short_sum(List<ShapeId>)  // A SUM of fewer than two terms, which stands for no +.
  | compare(Comparison, ShapeId, ShapeId)
  | choice(ShapeId, ShapeId, ShapeId)
  | guarded(Guard, ShapeId, ShapeId)
  | test(Test, ShapeId)
  | junction(Junction, List<ShapeId>)
  | lookup(KeyShape, ColumnId)
  | lookup_or(ShapeId, ShapeId)
  | rollup(ColumnId, List<KeyShape>, List<Filter>)

data KeyShape { wanted: ShapeId, column: ColumnId }

// A part of a formula, as it's spelled, that decides which records a cell finds or misses. A
// condition counts only if there's a search in what it chooses between.
pub type Fork = search(Search) | condition(Formula)

pub type Shapes {
  ids: Map<Shape, ShapeId>,
  last: (Formula, ShapeId)? = none,  // Most cells repeat the one above.
  forks: List<Fork> = [],            // Those that have been met in the last formula.
}

pub fn Shapes.new() -> Shapes { Shapes { ids: Map() } }

pub fn Shapes.id_of(edit self, formula: Formula) -> ShapeId {
  if @last is some((known, id)) and known == formula { return id }

  @forks.clear()
  id = @visit(formula)
  @last = (copy formula, id)
  id
}

// Spellings of one formula list their forks in the same order, so that they can be paired.
pub fn Shapes.forks_of(edit self, formula: Formula) -> List<Fork> {
  _ = @id_of(formula)
  @forks
}

fn Shapes.visit(edit self, formula: Formula) -> ShapeId {
  shape: Shape = match formula {
    :constant(_) | :spacer | :field(_) | :lookup(:record(_), _) => :leaf(formula)
    :heading(held) => :leaf(:constant(held))
    :negate(operand) => :negate(@visit(operand))
    :binary(operator, _, _) if operator is :add | :multiply => @chain(operator, formula)
    :binary(operator, left, right) => :binary(operator, @visit(left), @visit(right))
    :round(number, places) => :round(@visit(number), @visit(places))
    :sum(terms) if stands_for_plus(terms) => @chain(:add, formula)
    :sum(terms) => :short_sum(terms.map(term => @visit(term)))
    :compare(comparison, left, right) => :compare(comparison, @visit(left), @visit(right))
    :choice(condition, if_true, if_false) => {
      known = @forks.size
      (first, second) = (@visit(if_true), @visit(if_false))
      if @forks.size > known { @forks.push(:condition(condition)) }
      :choice(@visit(condition), first, second)
    }
    :guarded(guard, tried, fallback) => {
      known = @forks.size
      second = @visit(fallback)
      if @forks.size > known { @forks.push(:condition(:test(guard.test, tried))) }
      :guarded(guard, @visit(tried), second)
    }
    :test(test, operand) => :test(test, @visit(operand))
    :junction(junction, terms) => :junction(junction, terms.map(term => @visit(term)))
    :lookup(:first_match(key), column) => {
      @forks.push(:search(:lookup(key, column)))
      :lookup(@key_shape(key), column)
    }
    :lookup_or(key, column, fallback) =>
      :lookup_or(@visit(:lookup(:first_match(copy key), column)), @visit(fallback))
    :rollup(rollup) => {
      @forks.push(:search(:sum(rollup)))
      :rollup(rollup.column, rollup.keys.map(key => @key_shape(key)), rollup.filters)
    }
  }

  next = @ids.size
  @ids.get_or_insert(shape, next)
}

fn stands_for_plus(summed: [Formula]) -> Bool { summed.size >= 2 }

fn Shapes.key_shape(edit self, key: Key) -> KeyShape {
  KeyShape { wanted: @visit(key.wanted), column: key.column }
}

data Term { id: ShapeId, forks: List<Fork> }

fn Shapes.chain(edit self, operator: Operator, formula: Formula) -> Shape {
  var terms = List<Term>()
  @gather(operator, formula, edit terms)
  terms.sort_by(term => term.id)
  ids = terms.map(term => term.id)
  for term in take terms { @forks.append(take term.forks) }

  // Beside a spacer, a term is the same as a SUM of a range in which only it has a field.
  if ids.size < 2 { :short_sum(ids) } else { :chain(operator, ids) }
}

// Collects all that `operator` joins, however it's grouped.
fn Shapes.gather(edit self, operator: Operator, formula: Formula, edit terms: List<Term>) {
  match formula {
    :binary(own, left, right) if own == operator => {
      @gather(operator, left, edit terms)
      @gather(operator, right, edit terms)
    }
    :sum(summed) if operator is :add and stands_for_plus(summed) => for term in summed {
      @gather(operator, term, edit terms)
    }
    :spacer => {}
    else => {
      known = @forks.size
      id = @visit(formula)
      terms.push(Term { id, forks: @forks.split_off(known) })
    }
  }
}
