// Writes a formula as text, with field names in braces.
part of layout

const tightest = 3

// Writes a formula with field names, in parentheses if it binds less tightly than `precedence`.
fn Builder.render(edit self, table: Size, formula: Formula, precedence: Int = 0) -> Text {
  match formula {
    :constant(constant) => render_constant(constant)
    :field(column) => braced(@name_of(column))
    :negate(operand) => "-{@render(table, operand, tightest)}"
    // Tools disagree on how ^ groups.
    :binary(:power, base, exponent) => "POWER({@render(table, base)}, {@render(table, exponent)})"
    :binary(operator, left, right) => {
      first = @render(table, left, operator.precedence)
      second = @render(table, right, operator.precedence + 1)
      text = "{first} {operator.symbol} {second}"
      if operator.precedence < precedence { "({text})" } else { text }
    }
    :compare(comparison, left, right) => {
      first = @render(table, left, comparison_precedence)
      second = @render(table, right, comparison_precedence + 1)
      text = "{first} {comparison.symbol} {second}"
      if comparison_precedence < precedence { "({text})" } else { text }
    }
    :round(number, places) => "ROUND({@render(table, number)}, {@render(table, places)})"
    :sum(terms) => @render_call(table, "SUM", terms)
    :choice(condition, if_true, if_false) =>
      "IF({@render(table, condition)}, {@render(table, if_true)}, {@render(table, if_false)})"
    :guarded(guard, tried, fallback) =>
      "{guard.function}({@render(table, tried)}, {@render(table, fallback)})"
    :test(test, operand) => "{test.function}({@render(table, operand)})"
    :junction(junction, terms) => @render_call(table, junction.function, terms)
    :lookup(link, column) => {
      name = "{@name_of(column)} (from {@tables[column.table].name})"
      braced(@helper_field(table, formula, name, @lookup(table, link, column)))
    }
    // IFNA would also catch an #N/A in the record that's found.
    :lookup_or(key, column, fallback) => {
      link = braced(@link_field(table, :first_match(key), column.table))
      found = Formula.lookup(:first_match(key), column)
      "IF(ISBLANK({link}), {@render(table, fallback)}, {@render(table, found)})"
    }
    :rollup(rollup) =>
      braced(@helper_field(table, formula, @rollup_name(rollup), @rollup(table, rollup)))
  }
}

fn Builder.render_call(edit self, table: Size, function: Str, arguments: [Formula]) -> Text {
  "{function}({arguments.map(argument => @render(table, argument)).join(", ")})"
}

fn render_constant(constant: Value) -> Text {
  match constant {
    :blank => "BLANK()"
    :text(text) => "\"{text.replace("\"", "\"\"")}\""
    :number(_) | :boolean(_) | :error(_) => "{constant}"
  }
}

fn braced(name: Str) -> Text { "\{{name.replace("}", "}}")}}" }
