// Decides which columns become formulas.
import ./export { Cell }
import ./formula { Formula }
import ./patterns { PatternKey }
import ./ranges { Stray }
import ./recalculate { Values }
import ./respellings { with_own_links, with_own_value }
import ./survey { Prevailing, Role, Survey }
import ./tables { ColumnId, Table }
import ./translate { Caveat }
import ./trial_order
import ./value { Places, Value, agrees }
import ./writing

pub type Verdict =
  | formula(Formula)
  | no_prevailing_formula
  | circular
  | has_pattern(PatternKey)
  | may_be_number(record: Size, condition: Text)
  | differs(Mismatch)
  | strays(Stray)

// The first record in which the prevailing formula doesn't give the exported value.
pub data Mismatch { record: Size, recalculated: Value }

// `roles` has a role for each record.
pub data Decision { verdict: Verdict, roles: List<Role>, caveats: List<Caveat> }

// `decisions` has a list for each table, with a decision for each column.
pub data Conversion { decisions: List<List<Decision>>, values: Values }

pub fn Conversion.decision(self, id: ColumnId) -> read Decision { @decisions[id.table][id.column] }

// Says whether there's a decision for each of the workbook's columns, and a role for each cell.
pub fn Conversion.covers(self, workbook: [Table]) -> Bool {
  @decisions.size == workbook.size and every at, table in workbook {
    @decisions[at].size == table.columns.size
      and @decisions[at].all(decision => decision.roles.size == table.rows.size)
  }
}

// Says whether the new tool calculates this record's value. Otherwise the value is stored.
pub fn Decision.is_calculated(self, record: Size) -> Bool {
  @verdict is :formula(_) and @roles[record] is :follows
}

pub fn convert(workbook: [Table], places: Places) -> Conversion {
  claim is_faithful(workbook, result, places)

  var (conversion, proposals) = propose(workbook)
  inputs = Map.of_pairs(proposals.map((id, proposal) => (id, proposal.spelling.inputs())))
  for turn in trial_order.turns(inputs) {
    id = turn.column
    if turn.closes_circle {
      conversion.decisions[id.table][id.column].verdict = :circular
    } else {
      conversion.try_formula(workbook, proposals, id, places)
    }
  }

  if not is_faithful(workbook, conversion, places) {
    panic("the new tables differ from the export")
  }

  conversion
}

// The formulas that are to be tried, in the order of their columns.
type Proposals = Map<ColumnId, Prevailing>

// Returns a conversion in which every column is still stored, and the prevailing formulas.
fn propose(workbook: [Table]) -> (Conversion, Proposals) {
  var proposals: Proposals = Map()
  decisions = List.filled_by(workbook.size, table => {
    voters = survey.count_voters(workbook[table])
    List.filled_by(workbook[table].columns.size, column => {
      id = ColumnId { table, column }
      Survey { roles, prevailing } = survey.survey(workbook, id, voters)
      caveats = prevailing?.caveats.keys() else List<Caveat>()
      if take prevailing is some(proposal) { proposals[id] = proposal }
      Decision { verdict: :no_prevailing_formula, roles, caveats }
    })
  })

  (Conversion { decisions, values: recalculate.exported_values(workbook) }, proposals)
}

fn Conversion.try_formula(
  edit self,
  workbook: [Table],
  proposals: Proposals,
  id: ColumnId,
  places: Places,
) {
  proposal = proposals[id]
  is_respelled_key = not proposal.respellings.is_empty() and is_key(proposals, id)
  edit decision = @decisions[id.table][id.column]
  for search, _ in proposal.searches { @values.keep_index(search) }

  // These come first, as either would be the cause of a value that differs or a link that strays.
  if patterns.find_pattern(workbook, edit @values, proposal.searches) is some(found) {
    decision.verdict = :has_pattern(found)
    return
  }

  if proposal.doubts.first_where(((_, doubt)) => doubt.matters(@values)) is some((record, doubt)) {
    decision.verdict = :may_be_number(record, doubt.written)
    return
  }

  cells = workbook[id.table].columns[id.column].cells
  formula = writing.written(@values, id.table, proposal.spelling)
  recalculated = @values.recalculate(id.table, formula)

  // These cells stay exceptions, so that their spelling doesn't cost the column its formula.
  others = proposal.respellings
  var exceptions = with_own_links(@values, others, proposal.spelling)
  exceptions += with_own_value(@values, others, cells, recalculated, (a, b) => agrees(a, b, places))

  // A key is matched exactly, so even a difference that's too small to show could move a link.
  if is_respelled_key {
    exceptions += with_own_value(@values, others, cells, recalculated, (a, b) => a == b)
  }

  for record in exceptions { decision.roles[record] = :other_formula }

  settled = settle(cells, decision.roles, recalculated, places) catch mismatch {
    decision.verdict = :differs(mismatch)
    return
  }

  // The wrong record may have the right value today, but it won't after an edit.
  if ranges.find_stray(workbook, @values, proposal.searches) is some(stray) {
    decision.verdict = :strays(stray)
    return
  }

  decision.verdict = :formula(formula)
  @values.set(id, settled)
}

// Says whether some column's lookup or sum searches this column, or searches for its values.
fn is_key(proposals: Proposals, id: ColumnId) -> Bool {
  proposals.any(
    (_, proposal) => proposal.searches.any(
      (search, _) => search.keys().any(key => key.column == id or key.wanted == :field(id))
    )
  )
}

// Returns a formula column's new values, or fails if the formula doesn't reproduce the export.
fn settle(cells: [Cell], roles: [Role], recalculated: [Value], places: Places) -> List<Value> {
  require roles.size == cells.size, recalculated.size == cells.size

  // A formula is refused exactly when one of its copies has some other value.
  claim succeeds == every at in 0..cells.size {
    if roles[at] is :follows { agrees(recalculated[at], cells[at].value, places) }
  }

  // No record changes its value, and a cell that isn't a copy of the formula keeps it exactly.
  claim if succeeds {
    result.size == cells.size and every at in 0..cells.size {
      agrees(result[at], cells[at].value, places)
        and result[at] == if roles[at] is :follows { recalculated[at] } else { cells[at].value }
    }
  }

  for record, cell in cells {
    if roles[record] is :follows and not agrees(recalculated[record], cell.value, places) {
      fail Mismatch { record, recalculated: recalculated[record] }
    }
  }

  List.filled_by(cells.size, at => if roles[at] is :follows {
    recalculated[at]
  } else {
    cells[at].value
  })
}

// Recalculates the finished tables, and says whether they all reproduce the export. This doesn't
// rely on the order in which the columns were tried.
pub fn is_faithful(workbook: [Table], conversion: Conversion, places: Places) -> Bool {
  tables.column_ids(workbook).all(id => is_column_faithful(workbook, conversion, id, places))
}

fn is_column_faithful(
  workbook: [Table],
  conversion: Conversion,
  id: ColumnId,
  places: Places,
) -> Bool {
  decision = conversion.decision(id)
  values = conversion.values.of(id)
  recalculated = if decision.verdict is :formula(formula) {
    conversion.values.recalculate(id.table, formula)
  } else {
    List<Value>()
  }

  for record, cell in workbook[id.table].columns[id.column].cells {
    is_kept = if decision.is_calculated(record) {
      cell.has_formula()
        and values[record] == recalculated[record]
        and agrees(values[record], cell.value, places)
    } else {
      values[record] == cell.value
    }

    if not is_kept { return false }
  }

  true
}
