// Counts the records whose lookups find no match, since a fallback would hide them.
import ./formula { Formula, Key }
import ./logic
import ./recalculate { Values }
import ./survey { Role }
import ./value { Value }

// `count` of a column's records find no match in `table`, and `first` is the first of them.
pub data Misses { table: Size, count: Size, first: Size }

// Returns them for each table that has any, in the order of the sheets.
pub fn find(values: Values, table: Size, formula: Formula, roles: [Role]) -> List<Misses> {
  copies = List.filled_by(roles.size, at => Size(at)).filter(record => roles[record] is :follows)
  var finder = Finder { values, table, missed: List.filled(values.tables.size, Set<Size>()) }
  finder.follow(formula, copies)

  var found = List<Misses>()
  for target, records in finder.missed {
    first = records.keys().min() else continue
    found.push(Misses { table: target, count: records.size, first })
  }

  found
}

// `missed` has, for each table, the records of `table` that found no match there.
type Finder { values: read Values, table: Size, missed: List<Set<Size>> }

// `records` are those that come to this part of the formula.
fn Finder.follow(edit self, formula: Formula, records: [Size]) {
  match formula {
    :constant(_) | :field(_) | :lookup(:record(_), _) => {}
    :negate(operand) | :test(_, operand) => @follow(operand, records)
    :binary(_, left, right) | :round(left, right) | :compare(_, left, right) => {
      @follow(left, records)
      @follow(right, records)
    }
    :sum(terms) | :junction(_, terms) => for term in terms { @follow(term, records) }
    :choice(condition, if_true, if_false) => {
      @follow(condition, records)
      truths = @values.evaluate(@values.records_of(@table), condition).map(logic.as_condition)
      @follow(if_true, records.filter(record => truths[record] is :boolean(true)))
      @follow(if_false, records.filter(record => truths[record] is :boolean(false)))
    }
    :guarded(guard, tried, fallback) => {
      @follow(tried, records)
      results = @values.evaluate(@values.records_of(@table), tried)
      @follow(fallback, records.filter(record => guard.catches(results[record])))
    }
    :lookup(:first_match(key), _) => _ = @look_up(key, records)
    :lookup_or(key, _, fallback) => {
      unlinked = @look_up(key, records)
      @follow(fallback, unlinked)
    }
    // A sum isn't counted, but a lookup that gives its key is.
    :rollup(rollup) => for key in rollup.keys { @follow(key.wanted, records) }
  }
}

// Notes the records that miss. Returns all whose link is empty, even for want of a key.
fn Finder.look_up(edit self, key: Key, records: [Size]) -> List<Size> {
  @follow(key.wanted, records)
  wanted = @values.evaluate(@values.records_of(@table), key.wanted)
  linked = @values.first_matches(wanted, key.column)
  unlinked = records.filter(record => linked[record] is none)
  note_misses(edit @missed[key.column.table], unlinked, wanted)
  unlinked
}

fn note_misses(edit missed: Set<Size>, unlinked: [Size], wanted: [Value]) {
  // A record that asked for something is never hidden, and one that asked for nothing isn't blamed.
  claim every record in 0..wanted.size {
    missed.has(record)
      == ((old missed).has(record) or (unlinked.has(record) and names_something(wanted[record])))
  }

  missed.extend(unlinked.filter(record => can_miss(wanted[record])))
}

pub fn can_miss(key: Value) -> Bool { key is not :blank | :text("") | :error(_) }

spec fn names_something(key: Value) -> Bool {
  key is :number(_) | :boolean(_) or (key is :text(text) and text.size > 0)
}
