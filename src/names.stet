// Gives out names that differ by more than their case.
import ./letter_case { fold_case }

// For each name that's taken, this holds the last number that was tried after it.
pub type Names { taken: Map<Text, Int> }

pub fn Names.new() -> Names { Names { taken: Map() } }

// Returns `wanted` if it's free, and otherwise adds a number to it.
pub fn Names.reserve(edit self, wanted: Str) -> Text {
  var name: Text = wanted
  while @taken.has(fold_case(name)) {
    edit number = @taken.get_or_insert(fold_case(wanted), 1)
    number += 1
    name = "{wanted} {number}"
  }

  @taken[fold_case(name)] = 1
  name
}

test "a name is never given twice" {
  var names = Names()
  expect ["Price", "Price 2", "PRICE", "Price 3"].map(name => names.reserve(name))
    == ["Price", "Price 2", "PRICE 3", "Price 3 2"]
}
