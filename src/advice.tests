import ./testing/samples { carrier, held, menu_of, reason, sketch, submenu }

test "the busiest reason comes out of its submenu, to the front" {
  // Its 300 callers save 12 s each, and the other 130 hear 2.5 s more.
  expect suggestions(carrier())[0]
    == Suggestion { move: Move { from: [1, 1], to: [0] }, saving: 300 * 120 - 130 * 25 }
}

test "a short prompt can beat a busier one" {
  menu = menu_of([reason("busy", 100, 50), reason("short", 10, 20)])
  expect sketch(menu.moved(suggestions(menu)[0].move).choices) == "short busy"
}

test "nothing is suggested when no move saves time" {
  expect suggestions(menu_of([reason("a", 10, 5), reason("b", 10, 5)])).is_empty()
  expect suggestions(menu_of([reason("a", 10, 0), reason("b", 90, 0)])).is_empty()
  expect suggestions(menu_of([reason("a", 10, 5)])).is_empty()
}

test "the saving includes the prompt of a submenu that's left empty" {
  menu = menu_of([submenu("m", 30, [reason("a", 10, 7)]), reason("b", 10, 2)])

  // Nobody hears m any more, but b's callers now hear a.
  expect suggestions(menu)[0]
    == Suggestion { move: Move { from: [0, 0], to: [0] }, saving: 9 * 30 - 2 * 10 }
}

test "a choice can go to any menu with a free digit, but not into itself" {
  expect destinations(carrier(), [2]).map(each => each.move.to) == [[0], [1, 0]]
  expect destinations(carrier(), [1]).map(each => each.move.to) == [[0]]
}

test "no suggestion moves a held choice or a more options, or goes behind a held choice" {
  busy = reason("busy", 10, 100)
  idle = reason("idle", 10, 0)
  expect suggestions(menu_of([held(idle), held(busy)])).is_empty()
  expect suggestions(menu_of([idle, held(busy)])).is_empty()
  expect suggestions(menu_of([idle, submenu("More options", 10, [held(busy)])]))
    .all(each => each.move.from == [0])
}

test "no suggestion takes a choice to a menu that's off its list" {
  menu = menu_of([
    submenu("m", 10, [reason("a", 10, 50)]),
    reason("slow", 90, 1),
    held(reason("b", 10, 20)),
  ])
  best = destinations(menu, [1])[0]
  expect best.move.to == [0, 1] and best.saving > 0 and is_off_list(menu, best.move)
  expect not suggestions(menu).any(each => each.move.from == [1])
}

test "a held choice's best position in a menu is among the held ones" {
  menu = carrier().with_hold([2], true)
  expect destinations(menu, [2]).map(each => each.move.to) == [[2], [1, 2]]
}

test "a move is described by where the choice ends up" {
  expect describe(carrier(), Move { from: [0], to: [0, 1] }) == "sales to key 3 of billing"
  expect describe(carrier(), Move { from: [1, 1], to: [0] }) == "payments to key 1 of the main menu"
}

test "where a name is shared, a move also has the keys to dial before and after it" {
  inner = submenu("more", 10, [reason("b", 10, 1)])
  menu = menu_of([reason("a", 10, 1), submenu("more", 10, [reason("c", 10, 1), inner])])
  expect describe(menu, Move { from: [0], to: [0, 0] }) == "a to key 1 of more (1 → 1-1)"
  expect describe(menu, Move { from: [0], to: [0, 1, 0] }) == "a to key 1 of more (1 → 1-3-1)"
  expect describe(menu, Move { from: [1, 1], to: [0] })
    == "more to key 1 of the main menu (3-3 → 1)"
}

test "a choice can move up to a menu that has nothing else, which then stays" {
  inner = submenu("travel", 40, [reason("roaming", 10, 5)])
  nested = menu_of([submenu("support", 30, [inner]), submenu("other", 10, [reason("a", 10, 0)])])
  menu = nested
    .with_list([0, 0, 0], [:submenu("support"), :submenu("travel")])
    .with_list([0, 0], [:submenu("support")])
  best = suggestions(menu)[0]
  expect best.saving == 5 * 40 and describe(menu, best.move) == "roaming to key 1 of support"
  expect sketch(menu.moved(best.move).choices) == "support(roaming) other(a)"
}
