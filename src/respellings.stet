// Spellings of one formula can still differ in a record, since SUM skips text that + refuses, and
// floats round by their order. This finds the cells that the written spelling can't stand in for.
import ./arithmetic
import ./export { Cell }
import ./logic
import ./misses
import ./recalculate { Values }
import ./shapes { Fork, Shapes }
import ./spelling { Spelling, search_of }
import ./value { Value }

// Each spelling of a column's formula but the written one, and the records that have it.
pub type Respellings = Map<Spelling, List<Size>>

// Returns the records whose exported value only their own spelling gives. `written` has what the
// written spelling gives. A value that neither gives is stale, and counts against the column.
pub fn with_own_value(
  values: Values,
  respellings: Respellings,
  cells: [Cell],
  written: [Value],
  gives: fn(Value, Value) -> Bool,
) -> List<Size> {
  var found = List<Size>()
  for spelling, records in respellings {
    differing = records.filter(record => not gives(written[record], cells[record].value))
    if differing.is_empty() { continue }

    own = values.evaluate(differing, spelling.formula()).map(arithmetic.blank_as_zero)
    for at, record in differing {
      if gives(own[at], cells[record].value) { found.push(record) }
    }
  }

  found
}

// Returns the records whose own spelling would find or miss other records than the written one.
// The values needn't show it, as when a fallback gives 0 either way.
pub fn with_own_links(values: Values, respellings: Respellings, written: Spelling) -> List<Size> {
  var shapes = Shapes(), respelled = Map<(Size, Fork), List<Size>>()
  written_forks = shapes.forks_of(written)
  for spelling, records in respellings {
    for at, fork in shapes.forks_of(spelling) {
      if fork != written_forks[at] { respelled.get_or_insert((at, copy fork), []).extend(records) }
    }
  }

  var found = List<Size>()
  for (position, fork), records in respelled {
    own = outcomes(values, records, fork)
    others = outcomes(values, records, written_forks[position])
    for at, record in records {
      if own[at] != others[at] { found.push(record) }
    }
  }

  found
}

// The first and the last record that a search uses tell its matches from those of any other key.
type Outcome = matches([Size; 2]) | misses | takes(Bool) | nothing

fn outcomes(values: Values, records: [Size], fork: Fork) -> List<Outcome> {
  match fork {
    :condition(condition) => values.evaluate(records, condition.formula()).map(held => {
      if logic.as_condition(held) is :boolean(branch) { Outcome.takes(branch) } else { :nothing }
    })
    :search(spelled) => {
      search = search_of(spelled)
      matched = values.outermost_matches(records, search)
      can_miss = if search is :lookup(key, _) {
        values.evaluate(records, key.wanted).map(misses.can_miss)
      } else {
        List.filled(records.size, false)
      }

      List.filled_by(records.size, at => match matched[at] {
        some(ends) => Outcome.matches(ends)
        none => if can_miss[at] { :misses } else { :nothing }
      })
    }
  }
}
