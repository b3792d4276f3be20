import ./testing/samples {
  Growth, Limit, Pick, carrier, grown, held, limited, menu_of, reason, sketch, submenu,
}

test "the busiest reason comes out of its submenu, to the front" {
  // Its 300 callers save 12 s each, and the other 130 hear 2.5 s more.
  expect suggestions(carrier())[0]
    == Suggestion { move: Move { from: [1, 1], to: [0] }, saving: 300 * 120 - 130 * 25 }
}

test "a short prompt can beat a busier one" {
  menu = menu_of([reason("busy", 100, 50), reason("short", 10, 20)])
  expect sketch(menu.moved(suggestions(menu)[0].move).choices) == "short busy"
}

test "nothing is suggested when no move saves time" {
  expect suggestions(menu_of([reason("a", 10, 5), reason("b", 10, 5)])).is_empty()
  expect suggestions(menu_of([reason("a", 10, 0), reason("b", 90, 0)])).is_empty()
  expect suggestions(menu_of([reason("a", 10, 5)])).is_empty()
}

test "the saving includes the prompt of a submenu that's left empty" {
  menu = menu_of([submenu("m", 30, [reason("a", 10, 7)]), reason("b", 10, 2)])

  // Nobody hears m any more, but b's callers now hear a.
  expect suggestions(menu)[0]
    == Suggestion { move: Move { from: [0, 0], to: [0] }, saving: 9 * 30 - 2 * 10 }
}

test "a choice can go to any menu with a free digit, but not into itself" {
  expect destinations(carrier(), [2]).map(each => each.move.to) == [[0], [1, 0]]
  expect destinations(carrier(), [1]).map(each => each.move.to) == [[0]]
}

test "no suggestion moves a held choice or a more options, or goes behind a held choice" {
  busy = reason("busy", 10, 100)
  idle = reason("idle", 10, 0)
  expect suggestions(menu_of([held(idle), held(busy)])).is_empty()
  expect suggestions(menu_of([idle, held(busy)])).is_empty()
  expect suggestions(menu_of([idle, submenu("More options", 10, [held(busy)])]))
    .all(each => each.move.from == [0])
}

test "no suggestion takes a choice to a menu that's off its list" {
  menu = menu_of([
    submenu("m", 10, [reason("a", 10, 50)]),
    reason("slow", 90, 1),
    held(reason("b", 10, 20)),
  ])
  best = destinations(menu, [1])[0]
  expect best.move.to == [0, 1] and best.saving > 0 and is_off_list(menu, best.move)
  expect not suggestions(menu).any(each => each.move.from == [1])
}

test "a held choice's best position in a menu is among the held ones" {
  menu = carrier().with_hold([2], true)
  expect destinations(menu, [2]).map(each => each.move.to) == [[2], [1, 2]]
}

test "a move is described by where the choice ends up" {
  expect describe(carrier(), Move { from: [0], to: [0, 1] }) == "sales to key 3 of billing"
  expect describe(carrier(), Move { from: [1, 1], to: [0] }) == "payments to key 1 of the main menu"
}

test "where a name is shared, a move also has the keys to dial before and after it" {
  inner = submenu("more", 10, [reason("b", 10, 1)])
  menu = menu_of([reason("a", 10, 1), submenu("more", 10, [reason("c", 10, 1), inner])])
  expect describe(menu, Move { from: [0], to: [0, 0] }) == "a to key 1 of more (1 → 1-1)"
  expect describe(menu, Move { from: [0], to: [0, 1, 0] }) == "a to key 1 of more (1 → 1-3-1)"
  expect describe(menu, Move { from: [1, 1], to: [0] })
    == "more to key 1 of the main menu (3-3 → 1)"
}

// The model lists every prompt that each caller hears, and tries every move.

fn calls_heard(choices: [Choice], before: [Int]) -> List<(Int, List<Int>)> {
  var callers = List<(Int, List<Int>)>()
  for position, choice in choices {
    heard = before + choices[..position + 1].map(each => Int(each.prompt.length))
    match choice.target {
      :reason(calls) => callers.push((calls, heard))
      :submenu(inner) => callers.append(calls_heard(inner, heard))
    }
  }

  callers
}

fn model_total(menu: Menu) -> i128 {
  var total: i128 = 0
  for (calls, heard) in calls_heard(menu.choices, [100]) { total += i128(calls) * heard.sum() }
  total
}

// Lists the place of every choice, and with `ends`, the place after each menu's last one.
fn places(choices: [Choice], ends: Bool) -> List<Place> {
  var found = List<Place>()
  for position, choice in choices {
    found.push([position])
    if choice.target is :submenu(inner) {
      for below in places(inner, ends) { found.push([position] + below) }
    }
  }

  if ends { found.push([choices.size]) }
  found
}

fn every_move(menu: Menu) -> List<Suggestion> {
  var found = List<Suggestion>()
  for from in places(menu.choices, false) {
    for to in places(tree.split_at(menu.choices, from).rest, true) {
      move = Move { from, to }
      moved = menu.moved(move) catch _ { continue }
      found.push(Suggestion { move, saving: model_total(menu) - model_total(moved) })
    }

    for level in reverse 2..from.size {
      if [level - 1, level].any(size => tree.menu_at(menu.choices, from[..size]).size > 1) { break }
      move = Move { from: copy from, to: from[..level], is_lift: true }
      lifted = menu.moved(move) catch _ { panic("a lift takes no digit") }
      found.push(Suggestion { move, saving: model_total(menu) - model_total(lifted) })
    }
  }

  found
}

// A menu refuses any move that wouldn't keep held choices last, so that's left out here.
fn model_allows(menu: Menu, move: Move) -> Bool {
  choice = tree.choice_at(menu.choices, move.from)
  not choice.is_held and choice.name != "More Options" and model_is_on_list(menu, move)
}

fn model_is_on_list(menu: Menu, move: Move) -> Bool {
  tree.Split { choice, rest } = menu.split_for(move)
  is_on_list(choice, rest, move.to[..move.to.size - 1])
}

fn is_on_list(choice: Choice, choices: [Choice], above: [Size]) -> Bool {
  for size in reverse 1..above.size + 1 {
    name = tree.choice_at(choices, above[..size]).name
    if name != "More Options" { return choice.belongs_in.has(:submenu(name)) }
  }

  choice.belongs_in.has(:main)
}

test "suggestions agree with trying every allowed move" (steps: List<Growth>, limits: List<Limit>) {
  menu = limited(grown(steps), limits)
  all = every_move(menu).filter(each => model_allows(menu, each.move))
  suggested = suggestions(menu)
  expect timing.total(menu) == model_total(menu)
  expect suggested.all(each => all.has(each) and each.saving > 0)
  expect all.all(each => each.saving <= (suggested.first()?.saving else 0))
  for other in all.filter(each => each.saving > 0) {
    expect suggested.any(each => each.move.from == other.move.from and each.saving >= other.saving)
  }
}

test "destinations agree with trying every move" (
  steps: List<Growth>,
  limits: List<Limit>,
  pick: Pick,
) {
  menu = limited(grown(steps), limits)
  sources = places(menu.choices, false)
  from = sources[pick % sources.size]
  all = every_move(menu).filter(each => each.move.from == from)
  listed = destinations(menu, from)
  expect listed.all(each => all.has(each))
  has_list = tree.choice_at(menu.choices, from).name != "More Options"
  expect listed.all(
    each => is_off_list(menu, each.move) == (has_list and not model_is_on_list(menu, each.move))
  )
  for other in all {
    above = other.move.to[..other.move.to.size - 1]
    expect listed.count(each => {
      each.move.to[..each.move.to.size - 1] == above
        and each.move.is_lift == other.move.is_lift
        and each.saving >= other.saving
    }) == 1
  }
}

// This model doesn't take the choice out first. `to` is a gap in the menu as it stands, so it tries
// even a menu that has nothing else in it.
fn rebuilt(choices: [Choice], above: Place, from: Place, to: Place, mover: Choice) -> List<Choice> {
  var after = List<Choice>()
  for at in 0..=choices.size {
    place = copy above + [at]
    if place == to { after.push(mover) }
    if at == choices.size or place == from { continue }
    var choice = choices[at]
    if edit choice.target is :submenu(inner) {
      inner = rebuilt(inner, place, from, to, mover)
      if inner.is_empty() { continue }
    }

    after.push(choice)
  }

  after
}

// Gives the best saving for the place of each menu that the choice can go to.
fn best_by_menu(menu: Menu, from: Place) -> Map<Place, i128> {
  mover = tree.choice_at(menu.choices, from)
  var best = Map<Place, i128>()
  for to in places(menu.choices, true) {
    above = copy to[..to.size - 1]
    is_inside = above.first_items(from.size) == from
    is_staying = above == from[..from.size - 1] and tree.menu_at(menu.choices, above).size == 1
    if is_inside or (is_staying and from.size > 1) { continue }
    choices = rebuilt(menu.choices, [], from, to, mover)
    after = Menu.of(menu.keypad, menu.greeting, choices) else continue
    saving = model_total(menu) - model_total(after)
    best[above] = max(saving, best.get(above) else saving)
  }

  best
}

test "every menu is tried, even one that has nothing but the choice under it" (
  steps: List<Growth>,
  limits: List<Limit>,
) {
  menu = limited(grown(steps.first_items(8)), limits)
  suggested = suggestions(menu)
  for from in places(menu.choices, false) {
    choice = tree.choice_at(menu.choices, from)
    best = best_by_menu(menu, from)
    listed = destinations(menu, from)
    expect listed.map(each => each.saving).sorted() == best.values().sorted()

    var on_list = List<i128>()
    for above, saving in best {
      if choice.name == "More Options" or is_on_list(choice, menu.choices, above) {
        on_list.push(saving)
      }
    }

    expect listed.filter(each => not is_off_list(menu, each.move)).map(each => each.saving).sorted()
      == on_list.sorted()
    can_move = not choice.is_held and choice.name != "More Options"
    expect suggested.first_where(each => each.move.from == from)?.saving
      == on_list.filter(saving => can_move and saving > 0).max()
  }
}

test "a choice can move up to a menu that has nothing else, which then stays" {
  inner = submenu("travel", 40, [reason("roaming", 10, 5)])
  nested = menu_of([submenu("support", 30, [inner]), submenu("other", 10, [reason("a", 10, 0)])])
  menu = nested
    .with_list([0, 0, 0], [:submenu("support"), :submenu("travel")])
    .with_list([0, 0], [:submenu("support")])
  best = suggestions(menu)[0]
  expect best.saving == 5 * 40 and describe(menu, best.move) == "roaming to key 1 of support"
  expect sketch(menu.moved(best.move).choices) == "support(roaming) other(a)"
}

// Gives each choice one of a few names, so that many share theirs.
fn renamed(choices: [Choice], names: [Str], salt: Int) -> List<Choice> {
  List.filled_by(choices.size, at => {
    choice = choices[at]
    name = names[(salt + at + choice.prompt.length) % names.size]
    if choice.target is :submenu(inner) {
      submenu(name, choice.prompt.length, renamed(inner, names, salt + 1))
    } else {
      Choice { ..choice, name }
    }
  })
}

test "no two moves have the same description" (steps: List<Growth>, salt: Pick) {
  names: List<Str> = ["more options", "billing", "the main menu", "sales", "travel"]
  menu = menu_of(renamed(grown(steps.first_items(10)).choices, names, salt))
  moves = every_move(menu)
  expect Set.of(moves.map(each => describe(menu, each.move))).size == moves.size
}
