// Checks that each link's ids are those of the records that its `matches` or `record` picks.
part of audit

fn check_links(schema: Schema, values: Values, table: Size) {
  for field in schema.loaded.tables[table].fields {
    :link(link) = field.definition.value else continue
    if not has_right_ids(schema, values, table, link, field.cells) {
      fail flaw("{field.name} in {schema.loaded.tables[table].name} links to the wrong records")
    }
  }
}

fn has_right_ids(
  schema: Schema,
  values: Values,
  table: Size,
  link: LinkField,
  cells: [Text],
) -> Bool {
  target = schema.table_named(link.table)
  if schema.loaded.tables[target].groups is not none {
    return has_right_groups(schema, values, table, link, cells)
  }

  ids = schema.loaded.tables[target].fields[0].cells
  if link.many {
    found = values.summed_records(values.records_of(table), target, schema.keys(table, link))
    return every record, key in found.wanted { links_to_all(cells[record], found, key, ids) }
  }

  linked = values.linked_records(values.records_of(table), schema.to_one(table, link))
  every record, other in linked {
    cells[record] == if other is some(at) { ids[at] } else { "" }
  }
}

// Says whether a cell has the ids of just the records with this key.
fn links_to_all(cell: Str, found: SumMatches, key: SumKey, ids: [Text]) -> Bool {
  records = found.groups.get(key) else return cell.is_empty()
  cell.split(' ').list() == records.map(record => ids[record][..])
}

// Each record has to lead to the one group with its key, and each group to the records with that
// key.
fn has_right_groups(
  schema: Schema,
  values: Values,
  table: Size,
  inward: LinkField,
  cells: [Text],
) -> Bool {
  groups = schema.loaded.tables[schema.table_named(inward.table)]
  members = groups.fields.first_where(field => field.definition.value is :link(_)) else return false
  :link(outward) = members.definition.value else return false
  if groups.fields.count(field => field.definition.value is :link(_)) > 1 { return false }

  target = schema.table_named(outward.table)
  found = values.summed_records(
    values.records_of(table),
    target,
    schema.keys_through_groups(table, inward, outward),
  )
  group_ids = groups.fields[0].cells
  var id_by_key = Map<SumKey, Text>()
  for group, key in keys_of_groups(schema, inward) {
    if not links_to_all(
      members.cells[group],
      found,
      key,
      schema.loaded.tables[target].fields[0].cells,
    ) {
      return false
    }

    id_by_key[key] = group_ids[group]
  }

  id_by_key.size == groups.record_count
    and Set.of(group_ids).size == groups.record_count
    and every record, key in found.wanted { id_by_key.get(key) == cells[record] }
}

// Reads each group's key from the fields that the link to the groups matches.
fn keys_of_groups(schema: Schema, inward: LinkField) -> List<SumKey> {
  groups = schema.table_named(inward.table)
  matches = inward.matches else []
  stored = List.filled_by(
    schema.loaded.tables[groups].record_count,
    group => matches.map(each => stored_in(schema.field(groups, each.field), group).0),
  )

  matching.wanted_keys(stored)
}
