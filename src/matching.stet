// Finds the records that a link leads to.
import ./export { fold_case }
import ./value { Value }

// An exact lookup ignores case, but tells the number 5 from the text "5". A blank or an error has
// no key, and matches nothing.
fn lookup_key(held: Value) -> Value? {
  match held {
    :blank | :error(_) => none
    :text(text) => Value.text(fold_case(text))
    :number(_) | :boolean(_) => held
  }
}

// Returns, for each wanted value, the first record that has it.
pub fn first_matches(wanted: [Value], targets: [Value]) -> List<Size?> {
  first_positions(wanted.map(lookup_key), targets.map(lookup_key))
}

fn first_positions(wanted: [Value?], targets: [Value?]) -> List<Size?> {
  // The index gives what a search from the top would.
  claim result.size == wanted.size and every at in 0..wanted.size {
    if result[at] is some(found) {
      wanted[at] is not none
        and found < targets.size
        and targets[found] == wanted[at]
        and every earlier in 0..found { targets[earlier] != wanted[at] }
    } else {
      wanted[at] is none or not targets.has(wanted[at])
    }
  }

  var index = Map<Value?, Size>()
  for record, key in targets {
    invariant every known, found in index {
      found < record
        and targets[found] == known
        and every earlier in 0..found { targets[earlier] != known }
    }

    invariant every earlier in 0..record { index.has(targets[earlier]) }

    if not index.has(key) { index[key] = record }
  }

  wanted.map(key => if key is none { none } else { index.get(key) })
}

test "a lookup finds the first equal value, whatever its case" {
  targets: List<Value> = [
    :blank,
    :text("5"),
    value.infer("5.0"),
    :text("Éa"),
    :text("éA"),
    :error("#N/A"),
  ]
  wanted: List<Value> = [
    :text("éa"),
    value.infer("5"),
    :text("5"),
    :text("éa "),
    :blank,
    :error("#N/A"),
  ]
  expect first_matches(wanted, targets) == [3, 2, 1, none, none, none]
}
