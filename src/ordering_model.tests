// Compares the best order with a model that times every order of the menu.
import ./menu { Menu }
import ./ordering { best_position }
import ./testing/samples { Growth, Limit, grown, limited }
import ./timing
import ./tree { Choice }

// Lists every order of these positions, in dictionary order.
fn orders_of(positions: [Size]) -> List<List<Size>> {
  if positions.is_empty() { return [[]] }
  positions.flat_map(first => {
    orders_of(positions.filter(each => each != first)).map(rest => [first] + rest)
  })
}

fn reordered(choices: [Choice], place: [Size], order: [Size]) -> List<Choice> {
  [position, ..] = place else return order.map(at => choices[at])
  var changed = copy choices
  inner = tree.menu_at(choices, [position])
  changed[position].target = :submenu(reordered(inner, place[1..], order))
  changed
}

// Of the orders that are best, the first is the one that swaps no tied choices.
fn model_best(menu: Menu, place: [Size]) -> (List<Size>, Menu) {
  positions = List.filled_by(tree.menu_at(menu.choices, place).size, at => Size(at))
  options = orders_of(positions).filter_map(order => {
    choices = reordered(menu.choices, place, order)
    (copy order, try Menu.of(menu.keypad, menu.greeting, choices))
  })

  options.min_by(option => timing.total(option.1)) else panic("it can stay as it is")
}

test "the best order is the one found by timing them all" (
  steps: List<Growth>,
  limits: List<Limit>,
) {
  menu = limited(grown(steps), limits)
  for row in timing.outline(menu) {
    above = row.place[..row.place.size - 1]
    position = row.place[above.size]
    (order, best) = model_best(menu, above)
    expect menu.in_best_order(above) == best and best.in_best_order(above) == best
    expect order[best_position(tree.menu_at(menu.choices, above), position)] == position
  }
}
