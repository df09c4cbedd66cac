// Decides which columns become formulas.
import ./formula { Formula }
import ./recalculate { Values }
import ./survey { Prevailing, Role, Survey }
import ./tables { ColumnId, Table }
import ./translate { Caveat }
import ./trial { Refusal, Trial }
import ./trial_order
import ./value { Places, Value, agrees }

pub type Verdict = formula(Formula) | no_prevailing_formula | circular | refused(Refusal)

// `roles` has a role for each record.
pub data Decision { verdict: Verdict, roles: List<Role>, caveats: List<Caveat> }

// `decisions` has a list for each table, with a decision for each column.
pub data Conversion { decisions: List<List<Decision>>, values: Values }

pub fn Conversion.decision(self, id: ColumnId) -> read Decision { @decisions[id.table][id.column] }

// Says whether there's a decision for each of the workbook's columns, and a role for each cell.
pub fn Conversion.covers(self, workbook: [Table]) -> Bool {
  @decisions.size == workbook.size and every at, table in workbook {
    @decisions[at].size == table.columns.size
      and @decisions[at].all(decision => decision.roles.size == table.rows.size)
  }
}

// Says whether the new tool calculates this record's value. Otherwise the value is stored.
pub fn Decision.is_calculated(self, record: Size) -> Bool {
  @verdict is :formula(_) and @roles[record] is :follows
}

pub fn convert(workbook: [Table], places: Places) -> Conversion {
  claim is_faithful(workbook, result, places)

  var (conversion, proposals) = propose(workbook)
  keys = key_columns(proposals)
  inputs = Map.of_pairs(proposals.map((id, proposal) => (id, proposal.spelling.formula().inputs())))
  for turn in trial_order.turns(inputs) {
    id = turn.column
    if turn.closes_circle {
      conversion.decisions[id.table][id.column].verdict = :circular
    } else {
      conversion.decide(Trial {
        workbook,
        id,
        prevailing: proposals[id],
        is_key: keys.has(id),
        places,
      })
    }
  }

  if not is_faithful(workbook, conversion, places) {
    panic("the new tables differ from the export")
  }

  conversion
}

// The formulas that are to be tried, in the order of their columns.
type Proposals = Map<ColumnId, Prevailing>

// Returns a conversion in which every column is still stored, and the prevailing formulas.
fn propose(workbook: [Table]) -> (Conversion, Proposals) {
  var proposals: Proposals = Map()
  decisions = List.filled_by(workbook.size, table => {
    voters = survey.count_voters(workbook[table])
    List.filled_by(workbook[table].columns.size, column => {
      id = ColumnId { table, column }
      Survey { roles, prevailing } = survey.survey(workbook, id, voters)
      caveats = prevailing?.caveats.keys() else List<Caveat>()
      if take prevailing is some(proposal) { proposals[id] = proposal }
      Decision { verdict: :no_prevailing_formula, roles, caveats }
    })
  })

  (Conversion { decisions, values: recalculate.exported_values(workbook) }, proposals)
}

// Returns the columns that some lookup or sum searches, or whose values it searches for.
fn key_columns(proposals: Proposals) -> Set<ColumnId> {
  var columns = Set<ColumnId>()
  for _, proposal in proposals {
    for search, _ in proposal.searches {
      for key in search.keys() {
        columns.add(key.column)
        if key.wanted is :field(column) { columns.add(column) }
      }
    }
  }

  columns
}

// If the column passes its trial, the columns that use it go on to see its recalculated values.
fn Conversion.decide(edit self, trial: Trial) {
  for search, _ in trial.prevailing.searches { @values.keep_index(search) }

  edit decision = @decisions[trial.id.table][trial.id.column]
  (formula, values) = trial.run(edit @values, edit decision.roles) catch refusal {
    decision.verdict = :refused(refusal)
    return
  }

  decision.verdict = :formula(formula)
  @values.set(trial.id, values)
}

// Recalculates the finished tables, and says whether they all reproduce the export. This doesn't
// rely on the order in which the columns were tried.
pub fn is_faithful(workbook: [Table], conversion: Conversion, places: Places) -> Bool {
  tables.column_ids(workbook).all(id => is_column_faithful(workbook, conversion, id, places))
}

fn is_column_faithful(
  workbook: [Table],
  conversion: Conversion,
  id: ColumnId,
  places: Places,
) -> Bool {
  decision = conversion.decision(id)
  values = conversion.values.of(id)
  recalculated = if decision.verdict is :formula(formula) {
    conversion.values.recalculate(id.table, formula)
  } else {
    List<Value>()
  }

  for record, cell in workbook[id.table].columns[id.column].cells {
    is_kept = if decision.is_calculated(record) {
      cell.has_formula()
        and values[record] == recalculated[record]
        and agrees(values[record], cell.value, places)
    } else {
      values[record] == cell.value
    }

    if not is_kept { return false }
  }

  true
}
