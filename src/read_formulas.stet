// Works out which column formula a field of the written tables amounts to, by following its names.
import ./arithmetic
import ./audit_parser { Term }
import ./criteria { Condition }
import ./database { Database, Definition, Field, FieldFilter, LinkField, Match, RollupField }
import ./formula { Filter, Formula, Key, Link, Rollup }
import ./logic { Guard, Junction, Test }
import ./read_back { flaw }
import ./syntax { Comparison }
import ./tables { ColumnId }

// The written tables, and the position of each name in them.
pub type Schema {
  pub readonly loaded: Database,
  tables: Map<Text, Size>,
  fields: List<Map<Text, Size>>,
}

pub fn Schema.new(take loaded: Database) -> Schema {
  tables = positions_of(loaded.tables.map(table => table.name))
  fields = loaded.tables.map(table => positions_of(table.fields.map(field => field.name)))
  Schema { loaded, tables, fields }
}

fn positions_of(names: [Text]) -> Map<Text, Size> {
  var positions = Map<Text, Size>()
  for at, name in names {
    if positions.has(name) { fail flaw("the name {name} is used twice") }
    positions[name] = at
  }

  positions
}

pub fn Schema.table_named(self, name: Str) -> Size {
  @tables.get(name) else fail flaw("there's no table {name}")
}

pub fn Schema.position(self, table: Size, name: Str) -> Size {
  @fields[table].get(name) else fail flaw("{@loaded.tables[table].name} has no field {name}")
}

pub fn Schema.field(self, table: Size, name: Str) -> read Field {
  from self

  @loaded.tables[table].fields[@position(table, name)]
}

fn Schema.column(self, table: Size, name: Str) -> ColumnId {
  if @field(table, name).column is none { fail flaw("{name} isn't one of a sheet's columns") }
  ColumnId { table, column: @position(table, name) - 1 }
}

// A column's formula, and the names of the fields that it looks at first.
pub data ColumnFormula { formula: Formula, blank: Text? = none, fixed: Text? = none }

// Returns none for a column that's stored.
pub fn Schema.column_formula(self, id: ColumnId) -> ColumnFormula? {
  match @loaded.tables[id.table].fields[id.column + 1].definition.value {
    :stored => none
    :formula(written) => @with_exceptions(id.table, audit_parser.parse(written.formula))
    other => ColumnFormula { formula: @through_link(id.table, other) }
  }
}

// The workbook's own IF may have the same shape as one for exceptions, so the field tells them
// apart.
fn Schema.with_exceptions(self, table: Size, term: Term) -> ColumnFormula {
  if term is :call("IF", arguments) {
    if arguments[..] is [:field(box), :call("BLANK", nothing), rest]
        and nothing.is_empty()
        and @is_for_exceptions(table, box) {
      inner = @with_exceptions(table, rest)
      if inner.blank is none { return ColumnFormula { ..inner, blank: box } }
    }

    if arguments[..] is [:call("ISBLANK", tested), rest, kept]
        and tested[..] is [:field(fixed)]
        and @is_for_exceptions(table, fixed) {
      if kept != tested[0] {
        fail flaw("a formula has an IF that isn't for its exceptions")
      }

      return ColumnFormula { formula: @formula(table, rest), fixed }
    }
  }

  ColumnFormula { formula: @formula(table, term) }
}

fn Schema.is_for_exceptions(self, table: Size, name: Str) -> Bool {
  field = @field(table, name)
  field.column is none and field.definition.value is :stored
}

fn Schema.formula(self, table: Size, term: Term) -> Formula {
  match term {
    :constant(constant) => :constant(constant)
    :field(name) if @field(table, name).column is not none => :field(@column(table, name))
    :field(name) => @through_link(table, @field(table, name).definition.value)
    :negate(operand) => :negate(@formula(table, operand))
    :binary(operator, left, right) =>
      :binary(operator, @formula(table, left), @formula(table, right))
    :compare(comparison, left, right) =>
      :compare(comparison, @formula(table, left), @formula(table, right))
    :call(name, arguments) => @call(table, name, arguments)
  }
}

fn Schema.call(self, table: Size, name: Str, arguments: [Term]) -> Formula {
  if Guard.all.first_where(each => each.function == name) is some(guard)
      and arguments is [tried, fallback] {
    return :guarded(guard, @formula(table, tried), @formula(table, fallback))
  }

  if Test.all.first_where(each => each.function == name) is some(test) and arguments is [operand] {
    return :test(test, @formula(table, operand))
  }

  if Junction.all.first_where(each => each.function == name) is some(junction) {
    return :junction(junction, arguments.map(each => @formula(table, each)))
  }

  match (name, arguments) {
    ("BLANK", []) => :constant(:blank)
    ("SUM", _) => :sum(arguments.map(each => @formula(table, each)))
    ("POWER", [base, power]) => :binary(:power, @formula(table, base), @formula(table, power))
    ("ROUND", [number, places]) => :round(@formula(table, number), @formula(table, places))
    ("IF", [:call("ISBLANK", tested), fallback, :field(found)])
      if tested[..] is [:field(link)] and @looks_up_through(table, found, link) =>
        @lookup_or(table, found, fallback)
    ("IF", [condition, if_true, if_false]) =>
      :choice(@formula(table, condition), @formula(table, if_true), @formula(table, if_false))
    else => fail flaw("a formula misuses {name}")
  }
}

fn Schema.looks_up_through(self, table: Size, name: Str, link: Str) -> Bool {
  @field(table, name).definition.value is :lookup(lookup) and lookup.link == link
}

fn Schema.lookup_or(self, table: Size, found: Str, fallback: Term) -> Formula {
  :lookup(:first_match(key), column) =
    @formula(table, :field(found)) else fail flaw("{found} can't have a fallback")
  :lookup_or(key, column, @formula(table, fallback))
}

fn Schema.through_link(self, table: Size, definition: Definition) -> Formula {
  match definition {
    :lookup(lookup) => {
      link = @link_named(table, lookup.link)
      target = @table_named(link.table)
      if @loaded.tables[target].groups is none {
        return :lookup(@to_one(table, link), @column(target, lookup.field))
      }

      :rollup(rollup) = @field(target, lookup.field).definition.value
        else fail flaw("{lookup.field} isn't a group's total")
      outward = @link_named(target, rollup.link)
      @rollup(rollup, outward, @keys_through_groups(table, link, outward))
    }
    :rollup(rollup) => {
      link = @link_named(table, rollup.link)
      @rollup(rollup, link, @keys(table, link))
    }
    :id | :stored | :formula(_) | :link(_) => fail flaw("a formula uses a field that it shouldn't")
  }
}

fn Schema.link_named(self, table: Size, name: Str) -> LinkField {
  :link(link) = @field(table, name).definition.value else fail flaw("{name} isn't a link")
  link
}

pub fn Schema.to_one(self, table: Size, link: LinkField) -> Link {
  if link.many {
    fail flaw("a lookup goes through a link to many {link.table}")
  }

  if link.record is some(row) and link.matches is none {
    id = "{row}"
    record = @loaded.tables[@table_named(link.table)].fields[0].cells.find(id)
    return :record(record else fail flaw("{link.table} has no record {id}"))
  }

  keys = @keys(table, link)
  [key] = keys[..] else fail flaw("a link to one of {link.table} doesn't have one key")
  :first_match(key)
}

fn matches_of(link: LinkField) -> List<Match> {
  if link.record is none and link.matches is some(matches) { return matches }
  fail flaw("a link to {link.table} doesn't say how it matches")
}

pub fn Schema.keys(self, table: Size, link: LinkField) -> List<Key> {
  target = @table_named(link.table)
  matches_of(link).map(each => @key(table, each.value, target, each.field))
}

fn Schema.key(self, table: Size, wanted: Str, target: Size, field: Str) -> Key {
  Key { wanted: @formula(table, audit_parser.parse(wanted)), column: @column(target, field) }
}

// A record finds its group by `inward`, and the group finds what it totals by `outward`.
pub fn Schema.keys_through_groups(
  self,
  table: Size,
  inward: LinkField,
  outward: LinkField,
) -> List<Key> {
  (first, second) = (matches_of(inward), matches_of(outward))
  if inward.many
      or first.map(each => Term.field(each.field))
        != second.map(each => audit_parser.parse(each.value)) {
    fail flaw("the links to and from {inward.table} don't use the same keys")
  }

  target = @table_named(outward.table)
  List.filled_by(first.size, at => @key(table, first[at].value, target, second[at].field))
}

fn Schema.rollup(self, written: RollupField, link: LinkField, take keys: List<Key>) -> Formula {
  if not link.many {
    fail flaw("a rollup goes through a link to one of {link.table}")
  }

  target = @table_named(link.table)
  filters = written.filters.map(filter => Filter {
    column: @column(target, filter.field),
    condition: condition_of(filter),
  })

  :rollup(Rollup { column: @column(target, written.field), keys, filters })
}

fn condition_of(filter: FieldFilter) -> Condition {
  comparison = Comparison.all.first_where(each => each.symbol == filter.operator)
    else fail flaw("a filter has the operator {filter.operator}")
  match audit_parser.parse(filter.value) {
    :constant(operand) => Condition { comparison, operand }
    :negate(:constant(size)) => Condition { comparison, operand: arithmetic.negate(size) }
    :call("BLANK", nothing) if nothing.is_empty() => Condition { comparison, operand: :blank }
    else => fail flaw("a filter's value isn't a constant")
  }
}
