// Puts each column's formula after those that it depends on. So it's tried on the values that the
// new tool will give it, and differences that are too small to show one by one can't add up unseen.
import ./tables { ColumnId }

// A column that closes a circle keeps its exported values, which is what breaks the circle.
pub data Turn { column: ColumnId, closes_circle: Bool }

// A column is open while its inputs have their turns.
type State = waiting | open | done

// `inputs` has each column that has a formula, and the columns that this uses.
pub fn turns(inputs: Map<ColumnId, List<ColumnId>>) -> List<Turn> {
  var states = Map.of(inputs.keys(), column => (column, State.waiting))
  var stack = inputs.keys().reversed(), order = List<Turn>()
  while stack.pop() is some(column) {
    state = states.get(column) else continue
    if state is :done { continue }

    states[column] = :open
    closes_circle = inputs[column].any(input => states.get(input) == State.open)
    if state is :waiting and not closes_circle {
      stack.push(column)
      stack.append(inputs[column].reversed())
    } else {
      states[column] = :done
      order.push(Turn { column, closes_circle })
    }
  }

  order
}
