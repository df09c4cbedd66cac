// Finds a column's prevailing formula, and how each cell stands to it.
import ./export { Cell }
import ./formula { Formula }
import ./patterns { WildcardSearches }
import ./ranges { ShortRanges }
import ./syntax { Unsupported }
import ./tables { ColumnId, Table }
import ./translate { Caveat, Translation, translate }

pub type Role =
  | follows  // The cell has the prevailing formula.
  | typed
  | blank
  | other_formula
  | unsupported(why: Text)

// `roles` has a role for each record.
pub data Survey {
  prevailing: Formula?,
  roles: List<Role>,
  caveats: List<Caveat>,
  short_ranges: ShortRanges,
  wildcard_searches: WildcardSearches,
}

type Reading = no_formula | translated(Translation) | unsupported(why: Text)

// `voters` is how many of the table's records aren't wholly empty.
pub fn survey(workbook: [Table], id: ColumnId, voters: Size) -> Survey {
  spec cells = workbook[id.table].columns[id.column].cells
  claim result.roles.size == cells.size

  // A typed value is never taken for a copy of the formula, whatever it equals.
  claim every at in 0..cells.size {
    (result.roles[at] is :typed) == (cells[at].formula.is_empty() and cells[at].value is not :blank)
      and if result.roles[at] is :follows { not cells[at].formula.is_empty() }
  }

  column = workbook[id.table].columns[id.column]
  readings =
    List.filled_by(column.cells.size, at => read_cell(workbook, id.table, at, column.cells[at]))
  prevailing = majority(readings, voters)
  roles = List.filled_by(readings.size, at => role(column.cells[at], readings[at], prevailing))
  Survey {
    prevailing,
    roles,
    caveats: caveats_of(readings, prevailing),
    short_ranges: short_ranges_of(readings, prevailing),
    wildcard_searches: wildcard_searches_of(readings, roles),
  }
}

fn read_cell(workbook: [Table], table: Size, record: Size, cell: Cell) -> Reading {
  claim (result is :no_formula) == not cell.has_formula()

  if not cell.has_formula() { return :no_formula }
  row = workbook[table].rows[record]
  translation = translate(workbook, table, row, cell.formula) catch Unsupported(e) {
    return :unsupported(e.why)
  }

  :translated(translation)
}

// Returns the formula that more than half of the voters have.
fn majority(readings: [Reading], voters: Size) -> Formula? {
  claim if result is some(formula) { copies_of(formula, readings) * 2 > voters }
  claim if result is none {
    every formula: Formula { copies_of(formula, readings) * 2 <= voters }
  }

  var counts = Map<Formula, Int>()
  for at, reading in readings {
    invariant every formula: Formula {
      (counts.get(formula) else 0) == copies_of(formula, readings[..at])
    }

    :translated(translation) = reading else continue
    counts.increment(translation.formula)
  }

  for formula, count in counts {
    if count * 2 > voters { return formula }
  }

  none
}

spec fn copies_of(formula: Formula, readings: [Reading]) -> Int {
  readings.count(reading => reading is :translated(translation) and translation.formula == formula)
}

fn role(cell: Cell, reading: Reading, prevailing: Formula?) -> Role {
  // Each copy of the prevailing formula is calculated, and no other formula is replaced by it.
  claim (result is :follows)
    == (reading is :translated(translation) and prevailing == translation.formula)

  match reading {
    :no_formula => if cell.value is :blank { :blank } else { :typed }
    :translated(translation) => if translation.formula == prevailing {
      :follows
    } else {
      :other_formula
    }
    :unsupported(why) => :unsupported(why)
  }
}

fn caveats_of(readings: [Reading], prevailing: Formula?) -> List<Caveat> {
  var caveats = Set<Caveat>()
  for reading in readings {
    if reading is :translated(translation)
        and not translation.caveats.is_empty()
        and translation.formula == prevailing {
      caveats.extend(translation.caveats)
    }
  }

  caveats.keys()
}

fn short_ranges_of(readings: [Reading], prevailing: Formula?) -> ShortRanges {
  var short: ShortRanges = Map()
  for record, reading in readings {
    :translated(translation) = reading else continue
    if translation.short_ranges.is_empty() or translation.formula != prevailing { continue }
    for (search, span) in translation.short_ranges {
      short.get_or_insert(search, []).push((record, span))
    }
  }

  short
}

fn wildcard_searches_of(readings: [Reading], roles: [Role]) -> WildcardSearches {
  var searches: WildcardSearches = Map()
  for record, reading in readings {
    :translated(translation) = reading else continue
    if roles[record] is not :follows { continue }
    for search in translation.searches {
      // An XLOOKUP keeps its place in the order, since another copy may be a VLOOKUP.
      edit copies = searches.get_or_insert(search.formula, [])
      if search.has_wildcards { copies.push((record, search.span)) }
    }
  }

  searches
}

pub fn count_voters(table: Table) -> Size {
  var voters = 0
  for record in 0..table.rows.size {
    if table.columns.any(column => not column.cells[record].is_empty()) { voters += 1 }
  }

  voters
}
