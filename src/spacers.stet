// A spacer is a cell whose column has no field, in a place where + or SUM adds it. It's left out,
// but it still counts as a term. So if C is a spacer, B2+C2+D2 is just B2+D2, while B2+C2 is one
// formula with SUM(B2:C2), and not with B2. The written formula has + 0 where that matters.
part of spelling

// A term of + or SUM, or none for a spacer.
pub type Addend = Spelling?

// Only a + that would lack a second term remembers that it had a spacer.
pub fn plus(take left: Addend, take right: Addend) -> Spelling {
  match take (without_spacer(left), without_spacer(right)) {
    (some(first), some(second)) => :binary(:add, first, second)
    (none, lone) | (lone, none) => match take lone {
      some(:binary(:add, first, second)) => :binary(:add, first, second)
      other => :plus_spacer(other)
    }
  }
}

fn without_spacer(take addend: Addend) -> Addend {
  if addend is some(:plus_spacer(lone)) { lone } else { addend }
}

// A SUM of two or more terms stands for +, however many of them are spacers.
pub fn sum_of(take addends: List<Addend>) -> Spelling {
  stands_for_plus = addends.size >= 2
  var terms = List<Spelling>()
  for addend in take addends {
    if take addend is some(term) { terms.push(term) }
  }

  :sum(terms, stands_for_plus)
}

// `fields` are the terms of a range that's `width` cells wide, and its other cells are spacers.
// No more than two are needed to stand for +. A range of one spacer is no term at all.
pub fn range_addends(take fields: List<Addend>, width: Int) -> List<Addend> {
  if width >= 2 { fields.grow_to(2, none) }
  fields
}

// Adding a spacer to a lone term makes a number of it. Where that changes a value, it stays as + 0.
fn Restater.plus_spacer(self, addend: Addend, use: Use) -> Formula {
  zero = Formula.constant(arithmetic.zero())
  lone = addend else return zero
  if @is_number_already(lone, use) { @part(lone, use) } else { :binary(:add, @operand(lone), zero) }
}

fn Restater.is_number_already(self, lone: Spelling, use: Use) -> Bool {
  today = @today else return false
  today.values.evaluate(today.values.records_of(today.table), lone.formula())
    .all(held => held is :number(_) | :error(_) or (held is :blank and use is not :other))
}

// Arithmetic makes a number of its operand anyway, so the written formula needs no + 0 there.
fn Restater.operand(self, spelling: Spelling) -> Formula {
  if @today is not none and spelling is :plus_spacer(some(lone)) {
    @part(lone, :result)
  } else {
    @part(spelling, :result)
  }
}
