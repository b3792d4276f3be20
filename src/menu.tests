import ./advice
import ./testing/samples {
  Growth, Pick, carrier, four_free, grown, menu_of, picked_row, prompt_for, reason, sketch, submenu,
  with_starting_lists,
}
import ./timing

test "a menu has from one choice to as many as there are free digits" {
  size = each(0..=5)
  choices = List.filled_by(size, i => reason("r{i}", 10, 1))
  expect (Menu.of(four_free(), none, choices) is not none) == (1 <= size <= 4)
  expect (Menu.of(four_free(), none, [submenu("m", 10, choices)]) is not none) == (1 <= size <= 4)
}

fn after_move(menu: Menu, from: Place, to: Place) -> Text {
  sketch(menu.moved(Move { from, to }).choices)
}

fn full_menu() -> Menu {
  menu_of([
    reason("a", 10, 1),
    submenu("m", 10, [reason("b", 10, 1), reason("c", 10, 1)]),
    submenu("n", 10, [submenu("o", 10, [reason("d", 10, 1)])]),
    reason("e", 10, 1),
  ])
}

test "a choice moves within its menu, into another, or out, with all that's under it" {
  expect after_move(carrier(), [1], [0]) == "billing(refunds payments) sales outages"
  expect after_move(carrier(), [0], [0, 1]) == "billing(refunds sales payments) outages"
  expect after_move(carrier(), [1, 1], [3]) == "sales billing(refunds) outages payments"
}

test "a full menu can be reordered, but takes nothing more" {
  expect after_move(full_menu(), [3], [0]) == "e a m(b c) n(o(d))"
  expect after_move(full_menu(), [1, 0], [0]) fails tree.NoFreeDigit {}
  expect full_menu().dissolved([1]) fails tree.NoFreeDigit {}
}

test "submenus that a move leaves empty go, which frees a digit" {
  expect after_move(full_menu(), [2, 0, 0], [0]) == "d a m(b c) e"
  expect after_move(menu_of([submenu("m", 10, [reason("a", 10, 1)])]), [0, 0], [0]) == "a"
}

test "dissolving undoes nesting, but for the list" {
  nested = full_menu().nested([3], "p", prompt_for("p", 10))
  expect sketch(nested.choices) == "a m(b c) n(o(d)) p(e)"
  expect with_starting_lists(nested.dissolved([3])) == full_menu()
}

test "a reason's prompt and calls change in place" {
  revised = carrier().with_prompt([1, 0], prompt_for("refunds", 15)).with_calls([1, 0], 7)
  belongs_in = tree.choice_at(carrier().choices, [1, 0]).belongs_in
  expect tree.choice_at(revised.choices, [1, 0])
    == Choice { ..reason("refunds", 15, 7), belongs_in }
  expect sketch(revised.choices) == sketch(carrier().choices)
}

fn spoken_names(menu: Menu) -> List<Text> { timing.outline(menu).map(row => row.name) }

test "nesting and dissolving leave the other choices in order" (steps: List<Growth>, pick: Pick) {
  menu = grown(steps)
  row = picked_row(menu, pick)
  nested = menu.nested(row.place, "new", prompt_for("new", 10))
  expect spoken_names(nested).filter(name => name != "new") == spoken_names(menu)
  expect with_starting_lists(nested.dissolved(row.place)) == menu

  if row.is_reason { return }
  dissolved = menu.dissolved(row.place) catch _ { return }
  expect spoken_names(dissolved) == spoken_names(menu).filter(name => name != row.name)
}

// Lists the reasons that aren't at or under `place`, each with the menu that offers it.
fn reasons_outside(menu: Menu, place: Place) -> List<Text> {
  timing.outline(menu)
    .filter(row => row.is_reason and row.place.first_items(place.size) != place)
    .map(row => "{row.name} in {row.menu_title}")
}

test "a move leaves the other reasons in their menus, and in order" (
  steps: List<Growth>,
  pick: Pick,
) {
  menu = grown(steps)
  from = picked_row(menu, pick).place
  for option in advice.destinations(menu, from) {
    expect reasons_outside(menu.moved(option.move), option.move.to) == reasons_outside(menu, from)
  }
}
