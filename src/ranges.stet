// A link searches a whole table. This finds where that would take it outside a cell's own range.
import ./address { Row }
import ./formula { Search }
import ./recalculate { Values }
import ./searches { SearchCopy, Searches, copies_where }
import ./spelling { search_of }
import ./tables { Table }

// `record` would be linked to `row` of `sheet`, which its cell's range leaves out.
pub data Stray { record: Size, sheet: Text, row: Row }

// If several searches stray, this names the one that's the first to have a short range.
pub fn find_stray(workbook: [Table], values: Values, searches: Searches) -> Stray? {
  var short = List<(Search, List<read SearchCopy>)>()
  for spelled, all in searches {
    copies = copies_where(all, reach => reach.is_short())
    if not copies.is_empty() { short.push((search_of(spelled), copies)) }
  }

  short.sort_by(((_, copies)) => (copies[0].record, copies[0].position))
  for (search, copies) in short {
    target = workbook[search.target()]
    matched = values.outermost_matches(copies.map(each => each.record), search)
    for at, each in copies {
      [first, last] = matched[at] else continue
      row = each.reach.left_out([target.rows[first], target.rows[last]]) else continue
      return Stray { record: each.record, sheet: target.name, row }
    }
  }

  none
}
