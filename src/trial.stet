// Tries a column's prevailing formula, and says why if the column can't have it.
import ./export { Cell }
import ./formula { Formula }
import ./patterns { PatternKey }
import ./ranges { Stray }
import ./recalculate { Values }
import ./respellings { with_own_links, with_own_value }
import ./survey { Prevailing, Role }
import ./tables { ColumnId, Table }
import ./value { Places, Value, agrees }

// If several apply, the user reads the first. A pattern or a condition that may be a number would
// be the cause of a value that differs, and a stray matters most when no value shows it.
pub type Refusal =
  | has_pattern(PatternKey)
  | may_be_number(record: Size, condition: Text)
  | differs(Mismatch)
  | strays(Stray)

// The first record in which the prevailing formula doesn't give the exported value.
pub data Mismatch { record: Size, recalculated: Value }

// `is_key` says that some lookup or sum searches this column, or searches for its values.
pub data Trial {
  workbook: [Table],
  id: ColumnId,
  prevailing: read Prevailing,
  is_key: Bool,
  places: Places,
}

// Returns the formula to write and the column's new values, or fails with a Refusal. A cell that
// the written spelling can't stand in for is marked as an exception in `roles`.
pub fn Trial.run(self, edit values: Values, edit roles: List<Role>) -> (Formula, List<Value>) {
  @check_patterns(edit values)
  @check_conditions(values)

  formula = @prevailing.spelling.written(values, @id.table)
  recalculated = values.recalculate(@id.table, formula)
  for record in @respelled_exceptions(values, recalculated) { roles[record] = :other_formula }

  settled = settle(@cells(), roles, recalculated, @places) catch mismatch {
    fail Refusal.differs(mismatch)
  }

  @check_ranges(values)
  (formula, settled)
}

fn Trial.cells(self) -> [Cell] { @workbook[@id.table].columns[@id.column].cells }

fn Trial.check_patterns(self, edit values: Values) {
  if patterns.find_pattern(@workbook, edit values, @prevailing.searches) is some(found) {
    fail Refusal.has_pattern(found)
  }
}

fn Trial.check_conditions(self, values: Values) {
  for (record, condition) in @prevailing.number_like {
    if condition.matters(values) { fail Refusal.may_be_number(record, condition.written) }
  }
}

// The wrong record may have the right value today, but it won't after an edit.
fn Trial.check_ranges(self, values: Values) {
  if ranges.find_stray(@workbook, values, @prevailing.searches) is some(stray) {
    fail Refusal.strays(stray)
  }
}

// Returns the records that keep their values, so that their spelling doesn't cost the column its
// formula.
fn Trial.respelled_exceptions(self, values: Values, recalculated: [Value]) -> List<Size> {
  others = @prevailing.respellings
  var records = with_own_links(values, others, @prevailing.spelling)
  records += with_own_value(values, others, @cells(), recalculated, (a, b) => agrees(a, b, @places))

  // A key is matched exactly, so even a difference that's too small to show could move a link.
  if @is_key {
    records += with_own_value(values, others, @cells(), recalculated, (a, b) => a == b)
  }

  records
}

// Returns a formula column's new values, or fails if the formula doesn't reproduce the export.
fn settle(cells: [Cell], roles: [Role], recalculated: [Value], places: Places) -> List<Value> {
  require roles.size == cells.size, recalculated.size == cells.size

  // A formula is refused exactly when one of its copies has some other value.
  claim succeeds == every at in 0..cells.size {
    if roles[at] is :follows { agrees(recalculated[at], cells[at].value, places) }
  }

  // No record changes its value, and a cell that isn't a copy of the formula keeps it exactly.
  claim if succeeds {
    result.size == cells.size and every at in 0..cells.size {
      agrees(result[at], cells[at].value, places)
        and result[at] == if roles[at] is :follows { recalculated[at] } else { cells[at].value }
    }
  }

  for record, cell in cells {
    if roles[record] is :follows and not agrees(recalculated[record], cell.value, places) {
      fail Mismatch { record, recalculated: recalculated[record] }
    }
  }

  List.filled_by(cells.size, at => if roles[at] is :follows {
    recalculated[at]
  } else {
    cells[at].value
  })
}
