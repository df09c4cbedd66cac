// Calculates a column formula for each record of a table.
import ./arithmetic
import ./formula { Formula, Key, Link, Rollup }
import ./logic
import ./matching { SumKey, SumMatches }
import ./tables { ColumnId, Table }
import ./value { Value }

// What each field of each record holds in the new tables.
pub data Values { tables: List<TableValues> }

pub data TableValues { record_count: Size, columns: List<List<Value>> }

pub fn exported_values(workbook: [Table]) -> Values {
  Values {
    tables: workbook.map(table => TableValues {
      record_count: table.rows.size,
      columns: table.columns.map(column => column.cells.map(cell => cell.value)),
    }),
  }
}

pub fn Values.of(self, id: ColumnId) -> [Value] { @tables[id.table].columns[id.column] }

// Returns what a column with this formula would show.
pub fn Values.recalculate(self, table: Size, formula: Formula) -> List<Value> {
  @evaluate(table, formula).map(result => arithmetic.blank_as_zero(result))
}

// Returns the value of a formula, or a part of one, in each record.
pub fn Values.evaluate(self, table: Size, formula: Formula) -> List<Value> {
  record_count = @tables[table].record_count
  match formula {
    :constant(constant) => List.filled(record_count, constant)
    :field(column) => copy @of(column)
    :negate(operand) => @evaluate(table, operand).map(each => arithmetic.negate(each))
    :binary(operator, left, right) => pairwise(
      @evaluate(table, left),
      @evaluate(table, right),
      (a, b) => arithmetic.apply(operator, a, b),
    )
    :round(number, places) =>
      pairwise(@evaluate(table, number), @evaluate(table, places), arithmetic.round)
    :sum(terms) => {
      var totals = List.filled(record_count, arithmetic.zero())
      for term in terms {
        totals = pairwise(totals, @evaluate(table, term), arithmetic.accumulate)
      }

      totals
    }
    :compare(comparison, left, right) => pairwise(
      @evaluate(table, left),
      @evaluate(table, right),
      (a, b) => logic.compare(comparison, a, b),
    )
    // A column at a time, both branches are calculated. Each record keeps only the one that it
    // takes.
    :choice(condition, if_true, if_false) => {
      falses = @evaluate(table, if_false)
      trues = @evaluate(table, if_true)
      conditions = @evaluate(table, condition)
      List.filled_by(record_count, at => logic.choose(conditions[at], trues[at], falses[at]))
    }
    :guarded(guard, tried, fallback) => pairwise(
      @evaluate(table, tried),
      @evaluate(table, fallback),
      (a, b) => if guard.catches(a) { b } else { a },
    )
    :test(test, operand) => @evaluate(table, operand).map(each => test.apply(each))
    :junction(junction, terms) => {
      var joined = List.filled(record_count, Value.blank)
      for term in terms {
        joined = pairwise(joined, @evaluate(table, term), (a, b) => junction.accumulate(a, b))
      }

      joined.map(logic.conclude)
    }
    :lookup(link, column) => @linked_records(table, link).map(linked => {
      record = linked else return Value.error("#N/A")
      @of(column)[record]
    })
    :lookup_or(key, column, fallback) => {
      var results = @evaluate(table, fallback)
      for at, linked in @linked_records(table, :first_match(key)) {
        if linked is some(record) { results[at] = @of(column)[record] }
      }

      results
    }
    :rollup(rollup) => {
      matches = @summed_records(table, rollup.column.table, rollup.keys)
      var totals = Map<SumKey, Value>()
      for key, records in matches.groups { totals[key] = @total(rollup, records) }
      matches.wanted.map(key => totals.get(key) else arithmetic.zero())
    }
  }
}

fn Values.total(self, rollup: Rollup, records: [Size]) -> Value {
  var total = arithmetic.zero()
  for record in records {
    if @passes_filters(rollup, record) {
      total = arithmetic.accumulate(total, @of(rollup.column)[record])
    }
  }

  total
}

pub fn Values.passes_filters(self, rollup: Rollup, record: Size) -> Bool {
  rollup.filters.all(filter => filter.condition.accepts(@of(filter.column)[record]))
}

// Returns the table that a lookup or a sum searches, and for each of this table's records, the
// first and the last record that it uses there.
pub fn Values.outermost_matches(self, table: Size, search: Formula) -> (Size, List<[Size; 2]?>) {
  match search {
    :lookup(link, column) =>
      (column.table, @linked_records(table, link).map(linked => linked.map(one => [one, one])))
    :rollup(rollup) => {
      matches = @summed_records(table, rollup.column.table, rollup.keys)
      var ends = Map<SumKey, [Size; 2]>()
      for key, records in matches.groups {
        used = records.filter(record => @passes_filters(rollup, record))
        if not used.is_empty() { ends[key] = [used[0], used[used.size - 1]] }
      }

      (rollup.column.table, matches.wanted.map(key => ends.get(key)))
    }
    else => panic("only lookups and sums have ranges to search")
  }
}

// Returns the records that each of this table's records is linked to, before any filter.
pub fn Values.summed_records(self, table: Size, target: Size, keys: [Key]) -> SumMatches {
  wanted = keys.map(key => @evaluate(table, key.wanted))
  matching.all_matches(
    List.filled_by(@tables[table].record_count, record => wanted.map(values => values[record])),
    List.filled_by(
      @tables[target].record_count,
      record => keys.map(key => @of(key.column)[record]),
    ),
  )
}

// Returns the record that each of this table's records is linked to.
pub fn Values.linked_records(self, table: Size, link: Link) -> List<Size?> {
  match link {
    :first_match(key) => matching.first_matches(@evaluate(table, key.wanted), @of(key.column))
    :record(record) => List.filled(@tables[table].record_count, some(record))
  }
}

fn pairwise(left: [Value], right: [Value], combine: fn(Value, Value) -> Value) -> List<Value> {
  require left.size == right.size

  List.filled_by(left.size, at => combine(left[at], right[at]))
}
