// Calculates a column formula for each record of a table.
import ./arithmetic
import ./formula { Formula, Key, Link, Rollup, Search }
import ./logic
import ./matching { FirstRecords, SumGroups, SumKey, SumMatches }
import ./tables { ColumnId, Table }
import ./value { Value }
import ./wildcards { Pattern, TextIndex }

// What each field of each record holds in the new tables.
pub type Values {
  pub readonly tables: List<TableValues>,

  // A table's indexes are kept, since a thousand columns may search it. They change no answer.
  lookup_indexes: Map<ColumnId, FirstRecords> = Map(),
  sum_indexes: Map<Tested, SumGroups> = Map(),
  text_indexes: Map<ColumnId, TextIndex> = Map(),
}

// The table that a sum searches, and the columns that its keys test there.
data Tested { table: Size, columns: List<ColumnId> }

fn tested_by<Part>(table: Size, keys: [Key<Part>]) -> Tested {
  Tested { table, columns: keys.map(key => key.column) }
}

pub data TableValues { record_count: Size, columns: List<List<Value>> }

pub fn exported_values(workbook: [Table]) -> Values {
  Values {
    tables: workbook.map(table => TableValues {
      record_count: table.rows.size,
      columns: table.columns.map(column => column.cells.map(cell => cell.value)),
    }),
  }
}

pub fn Values.of(self, id: ColumnId) -> [Value] { @tables[id.table].columns[id.column] }

// Replaces a column's values, and drops the indexes that were made from the old ones.
pub fn Values.set(edit self, id: ColumnId, take column: List<Value>) {
  @tables[id.table].columns[id.column] = column
  _ = @lookup_indexes.swap_remove(id)
  @sum_indexes.retain((tested, _) => not tested.columns.has(id))
  _ = @text_indexes.swap_remove(id)
}

// Keeps the index that a lookup or a sum needs. Without it, each use makes its own.
pub fn Values.keep_index<Part: Copy>(edit self, search: Search<Part>) {
  match search {
    :lookup(key, _) => if not @lookup_indexes.has(key.column) {
      @lookup_indexes[key.column] = matching.first_records(@of(key.column))
    }
    :sum(rollup) => {
      tested = tested_by(rollup.column.table, rollup.keys)
      groups = @groups_by(tested)
      @sum_indexes[tested] = groups
    }
  }
}

pub fn Values.records_of(self, table: Size) -> List<Size> {
  List.filled_by(@tables[table].record_count, record => Size(record))
}

// Returns what a column with this formula would show.
pub fn Values.recalculate(self, table: Size, formula: Formula) -> List<Value> {
  @evaluate(@records_of(table), formula).map(result => arithmetic.blank_as_zero(result))
}

// Returns the value of a formula, or a part of one, in each of these records of its table.
// `is_term` says that it goes straight into SUM, to which it matters where a value comes from.
pub fn Values.evaluate(
  self,
  records: [Size],
  formula: Formula,
  is_term: Bool = false,
) -> List<Value> {
  if is_term and formula is :constant(_) | :compare(_, _, _) | :test(_, _) | :junction(_, _) {
    return @evaluate(records, formula).map(arithmetic.as_term)
  }

  record_count = records.size
  match formula {
    :constant(constant) => List.filled(record_count, constant)
    :field(column) => records.map(record => @of(column)[record])
    :negate(operand) => @evaluate(records, operand).map(each => arithmetic.negate(each))
    :binary(operator, left, right) => pairwise(
      @evaluate(records, left),
      @evaluate(records, right),
      (a, b) => arithmetic.apply(operator, a, b),
    )
    :round(number, places) =>
      pairwise(@evaluate(records, number), @evaluate(records, places), arithmetic.round)
    :sum(terms) => {
      var totals = List.filled(record_count, arithmetic.zero())
      for term in terms {
        totals = pairwise(totals, @evaluate(records, term, is_term: true), arithmetic.accumulate)
      }

      totals
    }
    :compare(comparison, left, right) => pairwise(
      @evaluate(records, left),
      @evaluate(records, right),
      (a, b) => logic.compare(comparison, a, b),
    )
    // A column at a time, both branches are calculated. Each record keeps only the one that it
    // takes.
    :choice(condition, if_true, if_false) => {
      falses = @evaluate(records, if_false, is_term)
      trues = @evaluate(records, if_true, is_term)
      conditions = @evaluate(records, condition)
      List.filled_by(record_count, at => logic.choose(conditions[at], trues[at], falses[at]))
    }
    :guarded(guard, tried, fallback) => pairwise(
      @evaluate(records, tried, is_term),
      @evaluate(records, fallback, is_term),
      (a, b) => if guard.catches(a) { b } else { a },
    )
    :test(test, operand) => @evaluate(records, operand).map(each => test.apply(each))
    :junction(junction, terms) => {
      var joined = List.filled(record_count, Value.blank)
      for term in terms {
        joined = pairwise(joined, @evaluate(records, term), (a, b) => junction.accumulate(a, b))
      }

      joined.map(logic.conclude)
    }
    :lookup(link, column) => @linked_records(records, link).map(linked => {
      record = linked else return Value.error("#N/A")
      @of(column)[record]
    })
    :lookup_or(key, column, fallback) => {
      var results = @evaluate(records, fallback, is_term)
      for at, linked in @linked_records(records, :first_match(copy key)) {
        if linked is some(record) { results[at] = @of(column)[record] }
      }

      results
    }
    :rollup(rollup) => {
      matches = @summed_records(records, rollup.column.table, rollup.keys)
      var totals = Map<SumKey, Value>()
      matches.wanted.map(key => {
        group = matches.groups.get(key) else return arithmetic.zero()
        totals.get_or_insert_by(key, () => @total(rollup, group))
      })
    }
  }
}

fn Values.total(self, rollup: Rollup, records: [Size]) -> Value {
  var total = arithmetic.zero()
  for record in records {
    if @passes_filters(rollup, record) {
      total = arithmetic.accumulate(total, @of(rollup.column)[record])
    }
  }

  total
}

pub fn Values.passes_filters(self, rollup: Rollup, record: Size) -> Bool {
  rollup.filters.all(filter => filter.condition.accepts(@of(filter.column)[record]))
}

// Returns, for each of these records, the first and the last record that its search uses.
pub fn Values.outermost_matches(self, records: [Size], search: Search) -> List<[Size; 2]?> {
  match search {
    :lookup(key, _) => @first_matches(@evaluate(records, key.wanted), key.column)
      .map(linked => linked.map(one => [one, one]))
    :sum(rollup) => {
      matches = @summed_records(records, rollup.column.table, rollup.keys)
      var known = Map<SumKey, [Size; 2]?>()
      matches.wanted.map(key => {
        group = try matches.groups.get(key)
        known.get_or_insert_by(key, () => @outermost(rollup, group))
      })
    }
  }
}

fn Values.outermost(self, rollup: Rollup, records: [Size]) -> [Size; 2]? {
  used = records.filter(record => @passes_filters(rollup, record))
  if used.is_empty() { none } else { [used[0], used[used.size - 1]] }
}

// Returns the records that each of these records is linked to, before any filter.
pub fn Values.summed_records(self, records: [Size], target: Size, keys: [Key]) -> SumMatches {
  wanted = keys.map(key => @evaluate(records, key.wanted))
  SumMatches {
    wanted: matching.wanted_keys(
      List.filled_by(records.size, at => wanted.map(values => values[at]))
    ),
    groups: @groups_by(tested_by(target, keys)),
  }
}

fn Values.groups_by(self, tested: Tested) -> SumGroups {
  if @sum_indexes.get(tested) is some(groups) { return groups }

  keys = @records_of(tested.table).map(record => tested.columns.map(column => @of(column)[record]))
  matching.sum_groups(keys)
}

// Returns, for each wanted value, the first record that has it in this column.
pub fn Values.first_matches(self, wanted: [Value], column: ColumnId) -> List<Size?> {
  if @lookup_indexes.get(column) is some(index) { return matching.first_matches(wanted, index) }

  matching.first_matches(wanted, matching.first_records(@of(column)))
}

// Returns the records whose text in this column fits the pattern, but isn't the pattern itself. Few
// searches have a pattern, so this index isn't made until one does.
pub fn Values.others_that_fit(edit self, column: ColumnId, pattern: Pattern) -> List<Size> {
  if not @text_indexes.has(column) { @text_indexes[column] = TextIndex.new(@of(column)) }
  @text_indexes[column].others_that_fit(pattern)
}

// Returns the record that each of these records is linked to.
pub fn Values.linked_records(self, records: [Size], link: Link) -> List<Size?> {
  match link {
    :first_match(key) => @first_matches(@evaluate(records, key.wanted), key.column)
    :record(record) => List.filled(records.size, some(record))
  }
}

fn pairwise(left: [Value], right: [Value], combine: fn(Value, Value) -> Value) -> List<Value> {
  require left.size == right.size

  List.filled_by(left.size, at => combine(left[at], right[at]))
}
