// A spreadsheet may read a condition such as "2027-01-31" or "$5" as a number, depending on its
// settings. This finds where a filter that took it for text could sum other records.
import unicode
import ./criteria { Condition }
import ./formula { Filter }
import ./recalculate { Values }

// A filter for text that has a digit, and the condition as its cell has it, with any operator.
pub data NumberLikeCondition { filter: Filter, written: Text }

pub fn is_number_like(condition: Condition) -> Bool {
  condition.operand is :text(text) and text.char_list().any(c => unicode.is_digit(c))
}

// A column with no numbers has none to miss, and one that has this very text shows what was meant.
pub fn NumberLikeCondition.matters(self, values: Values) -> Bool {
  tested = values.of(@filter.column)
  is_that_text = Condition { ..@filter.condition, comparison: :equal }
  tested.any(held => held is :number(_)) and not tested.any(held => is_that_text.accepts(held))
}
