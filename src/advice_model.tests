// Compares the search with a model that lists every prompt that each caller hears, and tries every
// move.
import ./advice { Suggestion, describe, destinations, is_off_list, suggestions }
import ./menu { Menu, Move }
import ./testing/samples { Growth, Limit, Pick, grown, limited, menu_of, submenu }
import ./timing
import ./tree { Choice, Place }

fn calls_heard(choices: [Choice], before: [Int]) -> List<(Int, List<Int>)> {
  var callers = List<(Int, List<Int>)>()
  for position, choice in choices {
    heard = before + choices[..position + 1].map(each => Int(each.prompt.length))
    match choice.target {
      :reason(calls) => callers.push((calls, heard))
      :submenu(inner) => callers.append(calls_heard(inner, heard))
    }
  }

  callers
}

fn model_total(menu: Menu) -> i128 {
  var total: i128 = 0
  for (calls, heard) in calls_heard(menu.choices, [100]) { total += i128(calls) * heard.sum() }
  total
}

// Lists the place of every choice, and with `ends`, the place after each menu's last one.
fn places(choices: [Choice], ends: Bool) -> List<Place> {
  var found = List<Place>()
  for position, choice in choices {
    found.push([position])
    if choice.target is :submenu(inner) {
      for below in places(inner, ends) { found.push([position] + below) }
    }
  }

  if ends { found.push([choices.size]) }
  found
}

fn every_move(menu: Menu) -> List<Suggestion> {
  var found = List<Suggestion>()
  for from in places(menu.choices, false) {
    for to in places(tree.split_at(menu.choices, from).rest, true) {
      move = Move { from, to }
      moved = menu.moved(move) catch _ { continue }
      found.push(Suggestion { move, saving: model_total(menu) - model_total(moved) })
    }

    for level in reverse 2..from.size {
      if [level - 1, level].any(size => tree.menu_at(menu.choices, from[..size]).size > 1) { break }
      move = Move { from: copy from, to: from[..level], is_lift: true }
      lifted = menu.moved(move) catch _ { panic("a lift takes no digit") }
      found.push(Suggestion { move, saving: model_total(menu) - model_total(lifted) })
    }
  }

  found
}

// A menu refuses any move that wouldn't keep held choices last, so that's left out here.
fn model_allows(menu: Menu, move: Move) -> Bool {
  choice = tree.choice_at(menu.choices, move.from)
  not choice.is_held and choice.name != "More Options" and model_is_on_list(menu, move)
}

fn model_is_on_list(menu: Menu, move: Move) -> Bool {
  tree.Split { choice, rest } = menu.split_for(move)
  is_on_list(choice, rest, move.to[..move.to.size - 1])
}

fn is_on_list(choice: Choice, choices: [Choice], above: [Size]) -> Bool {
  for size in reverse 1..above.size + 1 {
    name = tree.choice_at(choices, above[..size]).name
    if name != "More Options" { return choice.belongs_in.has(:submenu(name)) }
  }

  choice.belongs_in.has(:main)
}

test "suggestions agree with trying every allowed move" (steps: List<Growth>, limits: List<Limit>) {
  menu = limited(grown(steps), limits)
  all = every_move(menu).filter(each => model_allows(menu, each.move))
  suggested = suggestions(menu)
  expect timing.total(menu) == model_total(menu)
  expect suggested.all(each => all.has(each) and each.saving > 0)
  expect all.all(each => each.saving <= (suggested.first()?.saving else 0))
  for other in all.filter(each => each.saving > 0) {
    expect suggested.any(each => each.move.from == other.move.from and each.saving >= other.saving)
  }
}

test "destinations agree with trying every move" (
  steps: List<Growth>,
  limits: List<Limit>,
  pick: Pick,
) {
  menu = limited(grown(steps), limits)
  sources = places(menu.choices, false)
  from = sources[pick % sources.size]
  all = every_move(menu).filter(each => each.move.from == from)
  listed = destinations(menu, from)
  expect listed.all(each => all.has(each))
  has_list = tree.choice_at(menu.choices, from).name != "More Options"
  expect listed.all(
    each => is_off_list(menu, each.move) == (has_list and not model_is_on_list(menu, each.move))
  )
  for other in all {
    above = other.move.to[..other.move.to.size - 1]
    expect listed.count(each => {
      each.move.to[..each.move.to.size - 1] == above
        and each.move.is_lift == other.move.is_lift
        and each.saving >= other.saving
    }) == 1
  }
}

// This model doesn't take the choice out first. `to` is a gap in the menu as it stands, so it tries
// even a menu that has nothing else in it.
fn rebuilt(choices: [Choice], above: Place, from: Place, to: Place, mover: Choice) -> List<Choice> {
  var after = List<Choice>()
  for at in 0..=choices.size {
    place = copy above + [at]
    if place == to { after.push(mover) }
    if at == choices.size or place == from { continue }
    var choice = choices[at]
    if edit choice.target is :submenu(inner) {
      inner = rebuilt(inner, place, from, to, mover)
      if inner.is_empty() { continue }
    }

    after.push(choice)
  }

  after
}

// Gives the best saving for the place of each menu that the choice can go to.
fn best_by_menu(menu: Menu, from: Place) -> Map<Place, i128> {
  mover = tree.choice_at(menu.choices, from)
  var best = Map<Place, i128>()
  for to in places(menu.choices, true) {
    above = copy to[..to.size - 1]
    is_inside = above.first_items(from.size) == from
    is_staying = above == from[..from.size - 1] and tree.menu_at(menu.choices, above).size == 1
    if is_inside or (is_staying and from.size > 1) { continue }
    choices = rebuilt(menu.choices, [], from, to, mover)
    after = Menu.of(menu.keypad, menu.greeting, choices) else continue
    saving = model_total(menu) - model_total(after)
    best[above] = max(saving, best.get(above) else saving)
  }

  best
}

test "every menu is tried, even one that has nothing but the choice under it" (
  steps: List<Growth>,
  limits: List<Limit>,
) {
  menu = limited(grown(steps.first_items(8)), limits)
  suggested = suggestions(menu)
  for from in places(menu.choices, false) {
    choice = tree.choice_at(menu.choices, from)
    best = best_by_menu(menu, from)
    listed = destinations(menu, from)
    expect listed.map(each => each.saving).sorted() == best.values().sorted()

    var on_list = List<i128>()
    for above, saving in best {
      if choice.name == "More Options" or is_on_list(choice, menu.choices, above) {
        on_list.push(saving)
      }
    }

    expect listed.filter(each => not is_off_list(menu, each.move)).map(each => each.saving).sorted()
      == on_list.sorted()
    can_move = not choice.is_held and choice.name != "More Options"
    expect suggested.first_where(each => each.move.from == from)?.saving
      == on_list.filter(saving => can_move and saving > 0).max()
  }
}

// Gives each choice one of a few names, so that many share theirs.
fn renamed(choices: [Choice], names: [Str], salt: Int) -> List<Choice> {
  List.filled_by(choices.size, at => {
    choice = choices[at]
    name = names[(salt + at + choice.prompt.length) % names.size]
    if choice.target is :submenu(inner) {
      submenu(name, choice.prompt.length, renamed(inner, names, salt + 1))
    } else {
      Choice { ..choice, name }
    }
  })
}

test "no two moves have the same description" (steps: List<Growth>, salt: Pick) {
  names: List<Str> = ["more options", "billing", "the main menu", "sales", "travel"]
  menu = menu_of(renamed(grown(steps.first_items(10)).choices, names, salt))
  moves = every_move(menu)
  expect Set.of(moves.map(each => describe(menu, each.move))).size == moves.size
}
