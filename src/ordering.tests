import ./menu { Menu }
import ./testing/samples { Growth, Limit, grown, held, limited, menu_of, reason, sketch, submenu }
import ./timing

fn best_order(choices: [Choice], place: [Size] = []) -> Text {
  sketch(menu_of(choices).in_best_order(place).choices)
}

test "a short prompt can go ahead of a busier one" {
  expect best_order([reason("busy", 100, 50), reason("short", 10, 20)]) == "short busy"
}

test "a submenu counts with all its calls and its own prompt, and only one menu changes" {
  inner = submenu("n", 90, [reason("c", 10, 1), reason("d", 10, 4)])
  choices: List<Choice> = [reason("a", 10, 5), submenu("m", 10, [inner, reason("b", 10, 1)])]
  expect best_order(choices) == "m(n(c d) b) a"
  expect best_order(choices, [1]) == "a m(b n(c d))"
  expect best_order(choices, [1, 0]) == "a m(n(d c) b)"
}

test "ties keep their order, even those with no calls" {
  expect best_order([
    reason("a", 90, 0),
    reason("b", 60, 3),
    reason("c", 10, 0),
    reason("d", 20, 1),
  ]) == "b d a c"
}

test "held choices stay last, and take their own best order" {
  idle = reason("idle", 10, 0)
  expect best_order([idle, reason("a", 10, 1), held(reason("b", 10, 5)), held(reason("c", 10, 9))])
    == "a idle *c *b"
}

test "a more options stays last only if it's held" {
  more = submenu("more options", 10, [reason("b", 10, 9)])
  expect best_order([reason("a", 10, 1), held(more)]) == "a *more options(b)"
  expect best_order([reason("a", 10, 1), more]) == "more options(b) a"
}

test "the least difference counts, among the largest counts and lengths" {
  // The second order is better by a tenth of a second, out of some 10^15.
  expect best_order([reason("a", 863_999, 999_646_842), reason("b", 864_000, 999_647_999)]) == "b a"
}

// The model times every order of the menu.

// Lists every order of these positions, in dictionary order.
fn orders_of(positions: [Size]) -> List<List<Size>> {
  if positions.is_empty() { return [[]] }
  positions.flat_map(first => {
    orders_of(positions.filter(each => each != first)).map(rest => [first] + rest)
  })
}

fn reordered(choices: [Choice], place: [Size], order: [Size]) -> List<Choice> {
  [position, ..] = place else return order.map(at => choices[at])
  var changed = copy choices
  inner = tree.menu_at(choices, [position])
  changed[position].target = :submenu(reordered(inner, place[1..], order))
  changed
}

// Of the orders that are best, the first is the one that swaps no tied choices.
fn model_best(menu: Menu, place: [Size]) -> (List<Size>, Menu) {
  positions = List.filled_by(tree.menu_at(menu.choices, place).size, at => Size(at))
  options = orders_of(positions).filter_map(order => {
    choices = reordered(menu.choices, place, order)
    (copy order, try Menu.of(menu.keypad, menu.greeting, choices))
  })

  options.min_by(option => timing.total(option.1)) else panic("it can stay as it is")
}

test "the best order is the one found by timing them all" (
  steps: List<Growth>,
  limits: List<Limit>,
) {
  menu = limited(grown(steps), limits)
  for row in timing.outline(menu) {
    above = row.place[..row.place.size - 1]
    position = row.place[above.size]
    (order, best) = model_best(menu, above)
    expect menu.in_best_order(above) == best and best.in_best_order(above) == best
    expect order[best_position(tree.menu_at(menu.choices, above), position)] == position
  }
}
