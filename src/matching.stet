// Finds the records that a link leads to.
import ./arithmetic
import ./criteria
import ./letter_case { fold_case }
import ./value { Value }

// An exact lookup ignores case, but tells the number 5 from the text "5". A blank or an error has
// no key, and matches nothing.
fn lookup_key(held: Value) -> Value? {
  match held {
    :blank | :error(_) => none
    :text(text) => Value.text(fold_case(text))
    :number(_) | :boolean(_) => held
  }
}

// The first record that has each of a column's keys.
pub type FirstRecords = Map<Value?, Size>

pub fn first_records(targets: [Value]) -> FirstRecords { index_positions(targets.map(lookup_key)) }

// Returns, for each wanted value, the first record that has it.
pub fn first_matches(wanted: [Value], index: FirstRecords) -> List<Size?> {
  first_positions(wanted.map(lookup_key), index)
}

// The index gives what a search from the top would.
claim every wanted: List<Value?>, targets: List<Value?> {
  matched = first_positions(wanted, index_positions(targets))
  matched.size == wanted.size and every at in 0..wanted.size {
    if matched[at] is some(found) {
      wanted[at] is not none
        and found < targets.size
        and targets[found] == wanted[at]
        and every earlier in 0..found { targets[earlier] != wanted[at] }
    } else {
      wanted[at] is none or not targets.has(wanted[at])
    }
  }
}

fn first_positions(wanted: [Value?], index: FirstRecords) -> List<Size?> {
  wanted.map(key => if key is none { none } else { index.get(key) })
}

fn index_positions(targets: [Value?]) -> FirstRecords {
  claim every record in 0..targets.size { result.has(targets[record]) }
  claim every key, found in result {
    found < targets.size
      and targets[found] == key
      and every earlier in 0..found { targets[earlier] != key }
  }

  var index = Map<Value?, Size>()
  for record, key in targets {
    invariant every known, found in index {
      found < record
        and targets[found] == known
        and every earlier in 0..found { targets[earlier] != known }
    }

    invariant every earlier in 0..record { index.has(targets[earlier]) }

    if not index.has(key) { index[key] = record }
  }

  index
}

// The values that a conditional sum matches on, one for each of its keys.
pub type SumKey = List<Value>

// The records to be summed, by key. All the sums that test the same columns share one.
pub type SumGroups = Frozen<Map<SumKey, List<Size>>>

// `wanted` has a key for each record that sums.
pub data SumMatches { wanted: List<SumKey>, groups: SumGroups }

// A condition that comes from a blank cell looks for 0, and not for other blanks. It's "" that
// finds those, along with other "".
pub fn wanted_keys(take wanted: List<SumKey>) -> List<SumKey> {
  for edit key in wanted {
    for edit part in key {
      part = if part is :blank { arithmetic.zero() } else { criteria.comparable(part) }
    }
  }

  wanted
}

pub fn sum_groups(take targets: List<SumKey>) -> SumGroups {
  for edit key in targets {
    for edit part in key {
      part = if part is :blank { Value.text("") } else { criteria.comparable(part) }
    }
  }

  Frozen.of(group_positions(targets))
}

fn group_positions(keys: [SumKey]) -> Map<SumKey, List<Size>> {
  // Each record is in its own key's group, once, and in no other.
  claim every record in 0..keys.size {
    result.get(keys[record]) is some(group) and group.has(record)
  }

  claim every key, group in result {
    every at in 0..group.size {
      group[at] < keys.size and keys[group[at]] == key and (at == 0 or group[at - 1] < group[at])
    }
  }

  var groups = Map<SumKey, List<Size>>()
  for record, key in keys {
    invariant every earlier in 0..record {
      groups.get(keys[earlier]) is some(group) and group.has(earlier)
    }

    invariant every known, group in groups {
      every at in 0..group.size {
        group[at] < record and keys[group[at]] == known and (at == 0 or group[at - 1] < group[at])
      }
    }

    groups.get_or_insert(key, []).push(record)
  }

  groups
}

test "a lookup finds the first equal value, whatever its case" {
  targets: List<Value> = [
    :blank,
    :text("5"),
    value.infer("5.0"),
    :text("Éa"),
    :text("éA"),
    :error("#N/A"),
  ]
  wanted: List<Value> = [
    :text("éa"),
    value.infer("5"),
    :text("5"),
    :text("éa "),
    :blank,
    :error("#N/A"),
  ]
  expect first_matches(wanted, first_records(targets)) == [3, 2, 1, none, none, none]
}
