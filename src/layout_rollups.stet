// Lays out the links and rollups that conditional sums become.
part of layout

// Sums share a link if they go between the same tables by the same keys.
data SumLinkId { table: Size, target: Size, keys: List<Key> }

// `name` is the link in the table that has the sum. It leads to the `groups`, if there are any.
data SumLink { name: Text, groups: Groups? = none }

// A new table with a record for each key. `link` leads from there to the records that are summed,
// and `examples` has, for each key, the first record that asked for it.
data Groups { table: Size, link: Text, examples: List<Size> }

fn Builder.rollup_name(self, rollup: Rollup) -> Text {
  "Sum of {@name_of(rollup.column)} (from {@tables[rollup.column.table].name})"
}

fn Builder.rollup(edit self, table: Size, rollup: Rollup) -> Definition {
  link = @sum_link(table, rollup)
  groups = link.groups else return @rollup_over(link.name, rollup)

  part = Formula.rollup(rollup)
  totals = @conversion.values.evaluate(@records_of(table), part)
  field = calculated_field(
    @rollup_name(rollup),
    @rollup_over(groups.link, rollup),
    groups.examples.map(record => totals[record]),
  )

  :lookup(LookupField { link: link.name, field: @add_helper(groups.table, part, field) })
}

fn Builder.rollup_over(self, link: Str, rollup: Rollup) -> Definition {
  filters = rollup.filters.map(filter => FieldFilter {
    field: @name_of(filter.column),
    operator: filter.condition.comparison.symbol,
    value: render_constant(filter.condition.operand),
  })

  :rollup(RollupField { link, field: @name_of(rollup.column), filters })
}

fn Builder.sum_link(edit self, table: Size, rollup: Rollup) -> SumLink {
  id = SumLinkId { table, target: rollup.column.table, keys: rollup.keys }
  if @sum_links.get(id) is some(link) { return link }

  found = @conversion.values.summed_records(@records_of(table), id.target, id.keys)
  matches = rollup.keys.map(key => @describe_key(table, key))
  link = if shares_records(found) {
    @link_through_groups(id, found, matches)
  } else {
    SumLink { name: @link_to_many(table, id.target, matches, found, found.wanted) }
  }

  @sum_links[id] = link
  link
}

// Says whether two records sum the same ones, as when each order shows its region's total.
fn shares_records(found: SumMatches) -> Bool {
  matched = found.wanted.filter(key => found.groups.has(key))
  Set.of(matched).size < matched.size
}

// `keys` has a key for each record of `table`.
fn Builder.link_to_many(
  edit self,
  table: Size,
  target: Size,
  matches: [Match],
  found: SumMatches,
  keys: [SumKey],
) -> Text {
  cells = keys.map(key => {
    records = found.groups.get(key) else return ""
    records.map(record => "{@workbook[target].rows[record]}").join(" ")
  })

  @add_link(
    table,
    LinkField { table: @tables[target].name, many: true, matches: copy matches },
    cells,
  )
}

// Linking each order to every other in its region would take a number of links that grows with the
// square of the table. So each region gets a record, which holds the links and the total.
fn Builder.link_through_groups(
  edit self,
  id: SumLinkId,
  found: SumMatches,
  matches: [Match],
) -> SumLink {
  var group_ids = Map<SumKey, Int>(), examples = List<Size>(), cells = List<Text>()
  for record, key in found.wanted {
    if not group_ids.has(key) { examples.push(record) }
    cells.push("{group_ids.get_or_insert(key, examples.size)}")
  }

  table = @add_groups_table(id.target, matches.map(each => each.field), examples.size)
  var inward = List<Match>(), outward = List<Match>()
  for at, key in id.keys {
    wanted = @conversion.values.recalculate(id.table, key.wanted)
    field = calculated_field(matches[at].field, :stored, examples.map(record => wanted[record]))
    name = @add_field(table, field)
    inward.push(Match { value: matches[at].value, field: name })
    outward.push(Match { value: braced(name), field: matches[at].field })
  }

  link = @link_to_many(table, id.target, outward, found, group_ids.keys())
  SumLink {
    name: @add_link(id.table, LinkField { table: @tables[table].name, matches: inward }, cells),
    groups: Groups { table, link, examples },
  }
}

// Returns the new table's position.
fn Builder.add_groups_table(
  edit self,
  target: Size,
  key_names: [Text],
  record_count: Size,
) -> Size {
  summed = copy @tables[target].name
  name = @table_names.reserve(
    if key_names.is_empty() { "All {summed}" } else { "{summed} by {key_names.join(" and ")}" }
  )

  var names = Names()
  id = id_field(names.reserve("Id"), List.filled_by(record_count, at => at + 1))
  @field_names.push(names)
  file = database.file_name(edit @file_names, name)
  @tables.push(NewTable { name, file, record_count, groups: summed, fields: [id] })
  @tables.size - 1
}

// If orders look up their customer and customers sum their orders, the two links are usually the
// sides of one relationship. A tool that knows this keeps the totals right as orders are added.
fn Builder.pair_links(edit self) {
  for id, down in copy @sum_links {
    [Key { wanted: :field(own), column: other }] = id.keys[..] else continue
    back = Link.first_match(Key { wanted: :field(other), column: own })
    up = copy (@links.get(LinkId { table: id.target, target: id.table, link: back }) else continue)
    if down.groups is not none { continue }

    // Lookups and sums match by slightly different rules, so the records have to be compared.
    var members = List.filled(@tables[id.table].record_count, List<Text>())
    for record, linked in @conversion.values.linked_records(@records_of(id.target), back) {
      if linked is some(owner) { members[owner].push("{@workbook[id.target].rows[record]}") }
    }

    down_at = @position_of(id.table, down.name)
    if members.map(ids => ids.join(" ")) == @tables[id.table].fields[down_at].cells {
      @set_inverse(id.table, down_at, up)
      @set_inverse(id.target, @position_of(id.target, up), down.name)
    }
  }
}

fn Builder.position_of(self, table: Size, name: Str) -> Size {
  @tables[table].fields.find_where(field => field.name == name) else panic("the field was added")
}

fn Builder.set_inverse(edit self, table: Size, position: Size, name: Str) {
  edit field = @tables[table].fields[position]
  :link(link) = field.definition.value else panic("only links are paired")
  field.definition = format.Flat(Definition.link(LinkField { ..link, inverse: name }))
}
