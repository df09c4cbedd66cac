// Lays out the links and rollups that conditional sums become.
part of layout

// Sums share a link if they go between the same tables by the same keys.
data SumLinkId { table: Size, target: Size, keys: List<Key> }

fn Builder.rollup_name(self, rollup: Rollup) -> Text {
  "Sum of {@name_of(rollup.column)} (from {@tables[rollup.column.table].name})"
}

fn Builder.rollup(edit self, table: Size, rollup: Rollup) -> Definition {
  filters = rollup.filters.map(filter => FieldFilter {
    field: @name_of(filter.column),
    operator: filter.condition.comparison.symbol,
    value: render_constant(filter.condition.operand),
  })

  :rollup(RollupField { link: @sum_link(table, rollup), field: @name_of(rollup.column), filters })
}

fn Builder.sum_link(edit self, table: Size, rollup: Rollup) -> Text {
  id = SumLinkId { table, target: rollup.column.table, keys: rollup.keys }
  if @sum_links.get(id) is some(name) { return name }

  found = @conversion.values.summed_records(table, rollup)
  cells = found.wanted.map(key => if found.groups.get(key) is some(records) {
    @ids(id.target, records)
  } else {
    ""
  })

  matches = rollup.keys.map(key => @describe_key(table, key))
  name = @add_link(table, LinkField { table: @tables[id.target].name, many: true, matches }, cells)
  @sum_links[id] = name
  name
}

fn Builder.ids(self, table: Size, records: [Size]) -> Text {
  records.map(record => "{@workbook[table].rows[record]}").join(" ")
}
