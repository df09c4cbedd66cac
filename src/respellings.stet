// Spellings of one formula can still differ in a record, since SUM skips text that + refuses, and
// floats round by their order. This finds the cells that the written spelling can't stand in for.
import ./arithmetic
import ./export { Cell }
import ./formula { Formula }
import ./recalculate { Values }
import ./value { Places, Value, agrees }

// Each spelling of a column's formula but the written one, and the records that have it.
pub type Respellings = Map<Formula, List<Size>>

// Returns the records whose exported value only their own spelling gives. `written` has what the
// written spelling gives. A value that neither gives is stale, and counts against the column.
pub fn with_own_value(
  values: Values,
  respellings: Respellings,
  cells: [Cell],
  written: [Value],
  places: Places,
) -> List<Size> {
  var found = List<Size>()
  for spelling, records in respellings {
    doubtful = records.filter(record => not agrees(written[record], cells[record].value, places))
    if doubtful.is_empty() { continue }

    own = values.evaluate(doubtful, spelling).map(arithmetic.blank_as_zero)
    for at, record in doubtful {
      if agrees(own[at], cells[record].value, places) { found.push(record) }
    }
  }

  found
}
