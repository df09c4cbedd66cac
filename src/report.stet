// Tells the user what became of each sheet and column.
import printf
import ./address { Address }
import ./convert { Conversion }
import ./database { Database, Definition, LinkField, NewTable }
import ./fixed_cells
import ./layout
import ./misses
import ./tables { ColumnId, Table }
import ./translate { Caveat }

pub fn summary(workbook: [Table], conversion: Conversion, built: Database) -> Text {
  var lines = List<Text>()
  for at, table in built.tables {
    lines.push(title(table))
    for field in table.fields {
      if describe(field.definition.value) is some(text) { lines.push("  {field.name} {text}") }
    }

    if table.groups is not none {
      // Its keys are all that it stores. With none, its one record serves for good.
      if table.fields.any(field => field.definition.value is :stored) {
        lines.push("  Add a record here for each new key, or its total will be #N/A.")
      }

      continue
    }

    for column in 0..workbook[at].columns.size {
      id = ColumnId { table: at, column }
      name = layout.field_for(built.tables, id).name
      for remark in remarks(workbook, conversion, id) { lines.push("  {name}: {remark}") }
    }
  }

  lines.map(line => "{printf.replace_control_chars(line)}\n").join("")
}

fn title(table: NewTable) -> Text {
  origin = if table.groups is some(summed) {
    "new, to group {summed}"
  } else if table.heading_row is some(row) {
    "headings from row {row}"
  } else {
    "no headings"
  }

  "{table.name}: {table.record_count.with_noun("record", "records")}, {origin}"
}

fn describe(definition: Definition) -> Text? {
  match definition {
    :id | :stored => none
    :formula(field) => "= {field.formula}"
    :link(link) => "links to {link.table}{describe_choice(link)}"
    :lookup(lookup) => "looks up {lookup.field} through {lookup.link}"
    :rollup(rollup) => {
      filters = rollup.filters.map(each => "{each.field} {each.operator} {each.value}")
      "totals {rollup.field} over {rollup.link}{where_clause(filters)}"
    }
  }
}

fn describe_choice(link: LinkField) -> Text {
  if link.record is some(row) { return ", row {row}" }
  matches = link.matches else return ""
  where_clause(matches.map(each => "{each.field} is {each.value}"))
}

fn where_clause(conditions: [Text]) -> Text {
  if conditions.is_empty() { "" } else { " where {conditions.join(" and ")}" }
}

fn remarks(workbook: [Table], conversion: Conversion, id: ColumnId) -> List<Text> {
  table = workbook[id.table]
  column = table.columns[id.column]
  decision = conversion.decision(id)
  count = fixed_cells.fixed_records(column, decision).size
  cells = count.with_noun("fixed cell", "fixed cells")
  match decision.verdict {
    :formula(formula) => {
      var lines = decision.caveats.map(caveat => describe_caveat(workbook, caveat))
      if count > 0 { lines.push(cells) }
      for found in misses.find(conversion.values, id.table, formula, decision.roles) {
        records = found.count.with_noun("record", "records")
        first = Address { row: table.rows[found.first], column: column.number }
        lines.push("{records} with no match in {workbook[found.table].name}, first {first}")
      }

      lines
    }
    :no_prevailing_formula | :circular | :refused(_) => {
      if count == 0 { return [] }
      var lines: List<Text> = [
        "{cells}, as {fixed_cells.column_reason(table, column, decision.verdict)}",
      ]

      // A range that stops short is a likely cause of a difference.
      for caveat in decision.caveats {
        if caveat is :widened_range(_) { lines.push(describe_caveat(workbook, caveat)) }
      }

      lines
    }
  }
}

fn describe_caveat(workbook: [Table], caveat: Caveat) -> Text {
  match caveat {
    :widened_range(table) =>
      "a range leaves out rows of {workbook[table].name}, which a link would search"
    :copied_heading(id) => {
      heading = workbook[id.table].columns[id.column].heading.text
      "the formula has a copy of the heading \"{heading}\" from {workbook[id.table].name}"
    }
  }
}
