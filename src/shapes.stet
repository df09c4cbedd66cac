// Tells which formulas are spellings of one, by giving them the same number.
import ./formula { Filter, Key, Search }
import ./logic { Guard, Junction, Test }
import ./spelling { Spelling }
import ./syntax { Comparison, Operator }
import ./tables { ColumnId }

// Two ids can be compared only if they come from the same Shapes.
pub type ShapeId = Size

// What all the spellings of a formula have in common. Its parts are ids, since those can be sorted.
type Shape =
  | leaf(Spelling)
  | chain(Operator, List<ShapeId>)  // All that's added, or all that's multiplied, sorted.
  | negate(ShapeId)
  | binary(Operator, ShapeId, ShapeId)
  | round(ShapeId, ShapeId)
  | compare(Comparison, ShapeId, ShapeId)
  | choice(ShapeId, ShapeId, ShapeId)
  | guarded(Guard, ShapeId, ShapeId)
  | test(Test, ShapeId)
  | junction(Junction, List<ShapeId>)
  | lookup(KeyShape, ColumnId)
  | lookup_or(ShapeId, ShapeId)
  | rollup(ColumnId, List<KeyShape>, List<Filter>)

data KeyShape { wanted: ShapeId, column: ColumnId }

// A part of a formula, as it's spelled, that decides which records a cell finds or misses. A
// condition counts only if there's a search in what it chooses between.
pub type Fork = search(Search<Spelling>) | condition(Spelling)

pub type Shapes {
  ids: Map<Shape, ShapeId>,
  last: (Spelling, ShapeId)? = none,  // Most cells repeat the one above.
  forks: List<Fork> = [],             // Those that have been met in the last formula.
}

pub fn Shapes.new() -> Shapes { Shapes { ids: Map() } }

pub fn Shapes.id_of(edit self, spelling: Spelling) -> ShapeId {
  if @last is some((known, id)) and known == spelling { return id }

  @forks.clear()
  id = @visit(spelling)
  @last = (copy spelling, id)
  id
}

// Spellings of one formula list their forks in the same order, so that they can be paired.
pub fn Shapes.forks_of(edit self, spelling: Spelling) -> List<Fork> {
  _ = @id_of(spelling)
  @forks
}

fn Shapes.visit(edit self, spelling: Spelling) -> ShapeId {
  shape: Shape = match spelling {
    :constant(_) | :field(_) | :anchored(_, _) => :leaf(spelling)
    :heading(held) => :leaf(:constant(held))
    :negate(operand) => :negate(@visit(operand))
    :binary(operator, _, _) if operator is :add | :multiply => @chain(operator, spelling)
    :binary(operator, left, right) => :binary(operator, @visit(left), @visit(right))
    :round(number, places) => :round(@visit(number), @visit(places))
    :plus_spacer(_) | :sum(_, true) => @chain(:add, spelling)
    // This SUM has at most one term, which isn't taken apart, since the SUM stands for no +.
    :sum(terms, false) => :chain(:add, terms.map(term => @visit(term)))
    :compare(comparison, left, right) => :compare(comparison, @visit(left), @visit(right))
    :choice(condition, if_true, if_false) => {
      known = @forks.size
      (first, second) = (@visit(if_true), @visit(if_false))
      if @forks.size > known { @forks.push(:condition(condition)) }
      :choice(@visit(condition), first, second)
    }
    :guarded(guard, tried, fallback) => {
      known = @forks.size
      second = @visit(fallback)
      if @forks.size > known { @forks.push(:condition(:test(guard.test, tried))) }
      :guarded(guard, @visit(tried), second)
    }
    :test(test, operand) => :test(test, @visit(operand))
    :junction(junction, terms) => :junction(junction, terms.map(term => @visit(term)))
    :search(search) => {
      @forks.push(:search(search))
      match search {
        :lookup(key, column) => :lookup(@key_shape(key), column)
        :sum(rollup) =>
          :rollup(rollup.column, rollup.keys.map(key => @key_shape(key)), rollup.filters)
      }
    }
    :lookup_or(key, column, fallback) =>
      :lookup_or(@visit(:search(:lookup(copy key, column))), @visit(fallback))
  }

  next = @ids.size
  @ids.get_or_insert(shape, next)
}

fn Shapes.key_shape(edit self, key: Key<Spelling>) -> KeyShape {
  KeyShape { wanted: @visit(key.wanted), column: key.column }
}

data Term { id: ShapeId, forks: List<Fork> }

fn Shapes.chain(edit self, operator: Operator, spelling: Spelling) -> Shape {
  var terms = List<Term>()
  @gather(operator, spelling, edit terms)
  terms.sort_by(term => term.id)
  ids = terms.map(term => term.id)
  for term in take terms { @forks.append(take term.forks) }
  :chain(operator, ids)
}

// Collects all that `operator` joins, however it's grouped.
fn Shapes.gather(edit self, operator: Operator, spelling: Spelling, edit terms: List<Term>) {
  match spelling {
    :binary(own, left, right) if own == operator => {
      @gather(operator, left, edit terms)
      @gather(operator, right, edit terms)
    }
    :sum(summed, true) if operator is :add => for term in summed {
      @gather(operator, term, edit terms)
    }
    :plus_spacer(addend) if operator is :add => if addend is some(term) {
      @gather(operator, term, edit terms)
    }
    else => {
      known = @forks.size
      id = @visit(spelling)
      terms.push(Term { id, forks: @forks.split_off(known) })
    }
  }
}
