// Finds a column's prevailing formula, and how each cell stands to it.
import ./export { Cell }
import ./number_like_conditions { NumberLikeCondition }
import ./respellings { Respellings }
import ./searches { SearchCopy, Searches }
import ./shapes { ShapeId, Shapes }
import ./spelling { Spelling }
import ./syntax { Unsupported }
import ./tables { ColumnId, Table }
import ./translate { Caveat, Translation, translate }

pub type Role =
  | follows  // The cell has the prevailing formula, in some spelling.
  | typed
  | blank
  | other_formula
  | unsupported(why: Text)

// `roles` has a role for each record.
pub data Survey { roles: List<Role>, prevailing: Prevailing? }

// A column's prevailing formula, in its commonest spelling, and the findings of all its copies.
pub data Prevailing {
  spelling: Spelling,
  respellings: Respellings = Map(),
  caveats: Set<Caveat> = Set(),
  searches: Searches = Map(),
  number_like: List<(Size, NumberLikeCondition)> = [],  // Each with its first record.
}

type Reading = no_formula | translated(Translation, ShapeId) | unsupported(why: Text)

// `voters` is how many of the table's records aren't wholly empty.
pub fn survey(workbook: [Table], id: ColumnId, voters: Size) -> Survey {
  spec cells = workbook[id.table].columns[id.column].cells
  claim result.roles.size == cells.size

  // A typed value is never taken for a copy of the formula, whatever it equals.
  claim every at in 0..cells.size {
    (result.roles[at] is :typed) == (cells[at].formula.is_empty() and cells[at].value is not :blank)
      and if result.roles[at] is :follows { not cells[at].formula.is_empty() }
  }

  column = workbook[id.table].columns[id.column]
  readings = read_cells(workbook, id.table, column.cells)
  shape = majority(readings, voters)
  roles = List.filled_by(readings.size, at => role(column.cells[at], readings[at], shape))
  Survey { roles, prevailing: if shape is some(own) { gather(readings, own) } else { none } }
}

fn read_cells(workbook: [Table], table: Size, cells: [Cell]) -> List<Reading> {
  claim result.size == cells.size
    and every at, cell in cells { (result[at] is :no_formula) == not cell.has_formula() }

  var shapes = Shapes(), readings = List<Reading>()
  readings.reserve(cells.size)
  for record, cell in cells {
    readings.push(read_cell(workbook, table, record, cell, edit shapes))
  }

  readings
}

fn read_cell(
  workbook: [Table],
  table: Size,
  record: Size,
  cell: Cell,
  edit shapes: Shapes,
) -> Reading {
  claim (result is :no_formula) == not cell.has_formula()

  if not cell.has_formula() { return :no_formula }
  row = workbook[table].rows[record]
  translation = translate(workbook, table, row, cell.formula) catch Unsupported(e) {
    return :unsupported(e.why)
  }

  shape = shapes.id_of(translation.spelling)
  :translated(translation, shape)
}

// Returns the formula that more than half of the voters have, in one spelling or another.
fn majority(readings: [Reading], voters: Size) -> ShapeId? {
  claim if result is some(shape) { copies_of(shape, readings) * 2 > voters }
  claim if result is none {
    every shape: ShapeId { copies_of(shape, readings) * 2 <= voters }
  }

  var counts = Map<ShapeId, Int>()
  for at, reading in readings {
    invariant every shape: ShapeId {
      (counts.get(shape) else 0) == copies_of(shape, readings[..at])
    }

    :translated(_, shape) = reading else continue
    counts.increment(shape)
  }

  for shape, count in counts {
    if count * 2 > voters { return shape }
  }

  none
}

spec fn copies_of(shape: ShapeId, readings: [Reading]) -> Int {
  readings.count(reading => reading is :translated(_, own) and own == shape)
}

// Returns the spelling in which a formula is written for its column.
fn commonest_spelling(readings: [Reading], shape: ShapeId) -> Spelling {
  // No spelling is commoner.
  claim every other: Spelling {
    uses_of(other, shape, readings) <= uses_of(result, shape, readings)
  }

  // Some cell has exactly this spelling, and no cell above it has one that's as common.
  claim any first, reading in readings {
    reading.spells(result, shape) and every above in readings[..first] {
      if above is :translated(other, own) and own == shape {
        uses_of(other.spelling, shape, readings) < uses_of(result, shape, readings)
      }
    }
  }

  var counts = Map<Spelling, Int>(), most = 0
  for at, reading in readings {
    invariant every spelling: Spelling {
      (counts.get(spelling) else 0) == uses_of(spelling, shape, readings[..at])
        and (counts.get(spelling) else 0) <= most
    }

    :translated(translation, own) = reading else continue
    if own != shape { continue }
    edit count = counts.get_or_insert(translation.spelling, 0)
    count += 1
    most = max(most, count)
  }

  for reading in readings {
    :translated(translation, own) = reading else continue
    if own == shape and counts.get(translation.spelling) == most { return translation.spelling }
  }

  panic("a prevailing formula has a copy")
}

spec fn Reading.spells(self, spelling: Spelling, shape: ShapeId) -> Bool {
  self is :translated(translation, own) and own == shape and translation.spelling == spelling
}

spec fn uses_of(spelling: Spelling, shape: ShapeId, readings: [Reading]) -> Int {
  readings.count(reading => reading.spells(spelling, shape))
}

fn role(cell: Cell, reading: Reading, prevailing: ShapeId?) -> Role {
  // Each copy of the prevailing formula follows it, and no other formula is replaced by it.
  claim (result is :follows) == (reading is :translated(_, shape) and prevailing == shape)

  match reading {
    :no_formula => if cell.value is :blank { :blank } else { :typed }
    :translated(_, shape) => if shape == prevailing { :follows } else { :other_formula }
    :unsupported(why) => :unsupported(why)
  }
}

fn gather(take readings: List<Reading>, shape: ShapeId) -> Prevailing {
  var prevailing = Prevailing { spelling: commonest_spelling(readings, shape) }
  for record, reading in take readings {
    match take reading {
      :translated(translation, own) if own == shape => prevailing.add_copy(record, translation)
      else => {}
    }
  }

  prevailing
}

fn Prevailing.add_copy(edit self, record: Size, take translation: Translation) {
  Translation { spelling, findings } = take translation
  if spelling != @spelling { @respellings.get_or_insert(spelling, []).push(record) }
  @caveats.extend(findings.caveats)

  // Every copy of a formula has the same filters, so the first speaks for them all.
  if @number_like.is_empty() {
    @number_like = findings.number_like.map(each => (record, each))
  }

  for position, (search, reach) in take findings.searches {
    @searches.get_or_insert(search, []).push(SearchCopy { record, position, reach })
  }
}

pub fn count_voters(table: Table) -> Size {
  var voters = 0
  for record in 0..table.rows.size {
    if table.columns.any(column => not column.cells[record].is_empty()) { voters += 1 }
  }

  voters
}
