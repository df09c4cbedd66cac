// Restates one cell's formula as the column formula that it's a copy of.
import unicode
import ./address { Address, Row }
import ./formula { Formula }
import ./syntax { Expression, Range, Reference, Unsupported }
import ./tables { ColumnId, Table }

// Where the formula stands.
type Translator { workbook: [Table], table: Size, row: Row }

// Fails with Unsupported if no column formula means the same.
pub fn translate(workbook: [Table], table: Size, row: Row, cell_formula: Str) -> Formula {
  Translator { workbook, table, row }.formula(syntax.parse(cell_formula))
}

fn unsupported(why: Str) -> Unsupported { Unsupported { why } }

fn Translator.formula(self, expression: Expression) -> Formula {
  match expression {
    :literal(constant) => :constant(constant)
    :cell(reference) => @cell(reference)
    :range(_) => fail unsupported("uses a range as a value")
    :negate(operand) => :negate(@formula(operand))
    :binary(operator, left, right) => :binary(operator, @formula(left), @formula(right))
    :call(name, arguments) => @call(name, arguments)
  }
}

fn Translator.call(self, name: Str, arguments: [Expression]) -> Formula {
  match name {
    "ROUND" => {
      [number, places] = arguments else fail bad_arguments(name)
      :round(@formula(number), @formula(places))
    }
    "SUM" => :sum(arguments.flat_map(argument => @sum_terms(argument)))
    else => fail unsupported("uses the function {name}")
  }
}

fn bad_arguments(name: Str) -> Unsupported { unsupported("gives {name} unsupported arguments") }

fn Translator.cell(self, reference: Reference) -> Formula {
  table = @table_named(reference.sheet)
  if table != @table or reference.row != @row or reference.is_anchored {
    place = Address { row: reference.row, column: reference.column }
    fail unsupported("refers to {@workbook[table].name}!{place}, which is in another record")
  }

  :field(@column(table, reference.column))
}

// A range in SUM has to lie across the formula's own row.
fn Translator.sum_terms(self, argument: Expression) -> List<Formula> {
  :range(range) = argument else return [@formula(argument)]
  if @table_named(range.sheet) != @table or range.first_row != @row or range.last_row != @row {
    fail unsupported("adds up other rows")
  }

  var terms = List<Formula>()
  for at, column in @workbook[@table].columns {
    if range.first_column <= column.number <= range.last_column {
      terms.push(:field(ColumnId { table: @table, column: at }))
    }
  }

  terms
}

fn Translator.table_named(self, sheet: Text?) -> Size {
  name = sheet else return @table
  @workbook.find_where(table => unicode.equals_no_case(table.name, name))
    else fail unsupported("refers to the sheet {name}, which isn't in the export")
}

fn Translator.column(self, table: Size, number: address.ColumnNumber) -> ColumnId {
  column = @workbook[table].find_column(number) else {
    letters = address.column_letters(number)
    fail unsupported("refers to column {letters} of {@workbook[table].name}, which is empty")
  }

  ColumnId { table, column }
}
