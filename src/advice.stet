// Finds the moves that save listening time.
part proofs/advice

import ./holds
import ./keypad { keys_text }
import ./lifts
import ./lists { MenuName }
import ./menu { Menu, Move, keeps_standings }
import ./more_options { names_more_options }
import ./timing
import ./tree { Choice, Place }

// The saving is in tenths of a second, over all of a month's callers. It's negative for a move that
// makes them listen longer.
pub data Suggestion { move: Move, saving: i128 }

pub spec fn saved(before: Menu, after: Menu) -> Int {
  timing.all_listening(before) - timing.all_listening(after)
}

pub spec fn can_be_suggested(choice: Choice) -> Bool {
  not choice.is_held and not (choice.target is :submenu(_) and names_more_options(choice.name))
}

// Whether this move, which turns `before` into `after`, may be suggested.
pub spec fn is_allowed(before: Menu, move: Move, after: Menu) -> Bool {
  tree.lookup(before.choices, move.from) is some(choice)
    and can_be_suggested(choice)
    and choice.belongs_in.has(lists.menu_for(after.choices, move.to, :main))
    and holds.menu_in_order(after.choices)
}

// Each choice that's left after an allowed move has the list and the hold that it had.
pub proof fn allowed_move_alters_no_list(menu: Menu, move: Move) {
  claim if menu.moved(move) returns after and is_allowed(menu, move, after) {
    keeps_standings(after, menu)
  }
}

// Whether each of these moves would save what it says.
pub spec fn are_exact(options: [Suggestion], menu: Menu) -> Bool {
  every each in options {
    if menu.moved(each.move) returns after { each.saving == saved(menu, after) }
  }
}

// The search only chooses a move. Its saving always comes from making it and timing the result.
fn measure(menu: Menu, move: Move) -> Suggestion {
  claim result.move == move
  claim menu.moved(move) returns after and result.saving == saved(menu, after)

  moved = menu.moved(move) catch _ { panic("only a menu with a free digit is chosen") }
  Suggestion { move, saving: timing.total(menu) - timing.total(moved) }
}

// Lists the best allowed move for each choice that has one which saves time. The first saves most.
pub fn suggestions(menu: Menu) -> List<Suggestion> {
  claim every each in result {
    each.saving > 0
      and menu.moved(each.move) returns after
      and each.saving == saved(menu, after)
      and is_allowed(menu, each.move, after)
  }

  claim every move: Move {
    if menu.moved(move) returns after and is_allowed(menu, move, after) {
      saved(menu, after) <= (result.first()?.saving else 0)
    }
  }

  var found = List<Suggestion>()
  sources = tree.places(menu.choices)
  for at, from in sources {
    invariant every move: Move {
      if sources[..at].has(move.from)
          and menu.moved(move) returns after
          and is_allowed(menu, move, after) {
        saved(menu, after) <= 0 or any each in found { saved(menu, after) <= each.saving }
      }
    }

    if best_move_of(menu, from) is some(best) and best.saving > 0 { found.push(best) }
  }

  found.sorted_by(each => -each.saving)
}

// Returns none if the choice has no allowed move.
fn best_move_of(menu: Menu, from: Place) -> Suggestion? {
  claim if result is some(best) {
    menu.moved(best.move) returns after
      and best.saving == saved(menu, after)
      and is_allowed(menu, best.move, after)
  }

  claim every move: Move {
    if move.from == from and menu.moved(move) returns after and is_allowed(menu, move, after) {
      result is some(best) and saved(menu, after) <= best.saving
    }
  }

  split = tree.split_at(menu.choices, from)
  if split.choice.is_held or split.choice.is_more_options() { return none }
  insertion = best_insertion(menu, from, split)
  lift = best_lift(menu, from, split.choice) else return insertion
  if insertion is some(other) and other.saving >= lift.saving { other } else { lift }
}

// The higher a choice is lifted, the fewer prompts its callers hear.
fn best_lift(menu: Menu, from: Place, choice: Choice) -> Suggestion? {
  proved require tree.lookup(menu.choices, from) == some(choice) and can_be_suggested(choice)
  claim if result is some(best) {
    menu.moved(best.move) returns after
      and best.saving == saved(menu, after)
      and is_allowed(menu, best.move, after)
  }

  claim every move: Move {
    if move.from == from
        and move.is_lift
        and menu.moved(move) returns after
        and is_allowed(menu, move, after) {
      result is some(best) and saved(menu, after) <= best.saving
    }
  }

  for level in lifts.alone_from(menu.choices, from)..from.size + 1 {
    invariant every higher in 1..min(level, from.size + 1) {
      not (lifts.is_alone(menu.choices, from, higher)
        and choice.belongs_in.has(lists.menu_for(menu.choices, from[..higher], :main)))
    }

    to = from[..level]
    if choice.belongs_in.has(lists.name_at(menu.choices, to)) {
      best = measure(menu, Move { from: copy from, to, is_lift: true })

      // Without this step, the proof takes a long search.
      prove menu.moved(best.move) returns after and is_allowed(menu, best.move, after)
      prove every move: Move {
        if move.from == from
            and move.is_lift
            and menu.moved(move) returns after
            and is_allowed(menu, move, after) {
          saved(menu, after) <= best.saving
        }
      } by {
        if menu.moved(best.move) returns after { lift_saves(menu, best.move, choice, after) }
        if menu.moved(move) returns after { lift_saves(menu, move, choice, after) }
        lifts.higher_skips_more(menu.choices, from, level, move.to.size)
      }

      return best
    }
  }

  none
}

fn best_insertion(menu: Menu, from: Place, split: tree.Split) -> Suggestion? {
  proved require tree.split_at(menu.choices, from) == split and can_be_suggested(split.choice)
  claim if result is some(best) {
    menu.moved(best.move) returns after
      and best.saving == saved(menu, after)
      and is_allowed(menu, best.move, after)
  }

  claim every move: Move {
    if move.from == from
        and not move.is_lift
        and menu.moved(move) returns after
        and is_allowed(menu, move, after) {
      result is some(best) and saved(menu, after) <= best.saving
    }
  }

  mover = Mover {
    calls: split.choice.calls(),
    length: split.choice.prompt.length,
    belongs_in: copy split.choice.belongs_in,
  }

  found = search(split.rest, :main, mover, menu.keypad.free.size)
  prove every move: Move {
    if move.from == from
        and not move.is_lift
        and menu.moved(move) returns after
        and is_allowed(menu, move, after) {
      found.cheapest is not none
    }
  } by {
    if menu.moved(move) returns after { move_adds_cost(menu, move, split, mover, after) }
  }

  cheapest = try found.cheapest
  proof opening_is_on_list(split.rest, cheapest.place, :main, mover, menu.keypad.free.size)
  best = measure(menu, Move { from, to: cheapest.place })
  prove menu.moved(best.move) returns after and is_allowed(menu, best.move, after)
  prove every move: Move {
    if move.from == from
        and not move.is_lift
        and menu.moved(move) returns after
        and is_allowed(menu, move, after) {
      saved(menu, after) <= best.saving
    }
  } by {
    if menu.moved(best.move) returns after { move_adds_cost(menu, best.move, split, mover, after) }
    if menu.moved(move) returns after { move_adds_cost(menu, move, split, mover, after) }
  }

  best
}

// A place where a choice could go. The cost is the time that its callers would spend on earlier
// prompts, plus the time that callers for later choices would spend on its prompt.
data Opening { place: Place, cost: i128 }

// What the search needs to know of the choice that's being moved.
data Mover { calls: Int, length: Int, belongs_in: Frozen<List<MenuName>> }

data Search { calls: Int, cheapest: Opening? }

// Finds the cheapest allowed opening in the menu `name`, or under it. It works back from the end of
// the menu, so that it knows how many callers are still listening at each point.
fn search(choices: [Choice], name: MenuName, mover: Mover, room: Size) -> Search {
  claim result.calls == tree.calls_in_menu(choices)
  claim is_cheapest(result.cheapest, choices, 0, name, mover, room)

  is_open = choices.size < room and mover.belongs_in.has(name)
  var later_calls = 0
  var cheapest: Opening? = none
  if is_open and holds.can_go_at(choices, choices.size, is_held: false) {
    cheapest = Opening { place: [choices.size], cost: 0 }
  }

  for position, choice in reverse choices {
    invariant later_calls == tree.calls_in_menu(choices[position..])
    invariant is_cheapest(cheapest, choices, position, name, mover, room)

    match choice.target {
      :reason(own) => later_calls += own
      :submenu(inner) => {
        below = search(inner, lists.name_inside(choice.name, name), mover, room)
        later_calls += below.calls
        if below.cheapest is some(opening) and is_cheaper(opening.cost, cheapest) {
          cheapest = Opening { place: [position] + opening.place, cost: opening.cost }
        }
      }
    }

    // To reach any opening so far, the moved choice's callers have to hear this prompt.
    if edit cheapest is some(opening) { opening.cost += i128(mover.calls) * choice.prompt.length }

    cost_here = i128(later_calls) * mover.length
    if is_open
        and holds.can_go_at(choices, position, is_held: false)
        and is_cheaper(cost_here, cheapest) {
      cheapest = Opening { place: [position], cost: cost_here }
    }

    prove if cheapest is some(opening) {
      cost_of(choices, position, opening.place, name, mover, room) is some(cost)
        and cost == opening.cost
    } by {
      if cheapest is some(opening) {
        step_back(choices, position, opening.place, name, mover, room)
      }
    }

    prove every place: Place {
      if cost_of(choices, position, place, name, mover, room) is some(cost) {
        cheapest is some(opening) and opening.cost <= cost
      }
    } by {
      step_back(choices, position, place, name, mover, room)
    }
  }

  Search { calls: later_calls, cheapest }
}

fn is_cheaper(cost: i128, other: Opening?) -> Bool {
  if other is some(opening) { cost < opening.cost } else { true }
}

// Lists the best move of one choice into each menu that has a digit for it, best first. Each
// keeps held choices last.
pub fn destinations(menu: Menu, from: Place) -> List<Suggestion> {
  claim every each in result {
    menu.moved(each.move) returns after and each.saving == saved(menu, after)
  }

  tree.Split { choice, rest } = tree.split_at(menu.choices, from)
  var found = List<Suggestion>()
  for above in menu_places(rest, []) {
    invariant every each in found { is_exact(each, menu) }

    others = tree.menu_at(rest, above)
    if others.size >= menu.keypad.free.size { continue }
    var options = List<Suggestion>()
    for at in 0..others.size + 1 {
      invariant every each in options { is_exact(each, menu) }

      if holds.can_go_at(others, at, choice.is_held) {
        options.push(measure(menu, Move { from: copy from, to: copy above + [at] }))
      }
    }

    found.push(options.max_by(each => each.saving) else panic("it can go between the two groups"))
  }

  // The main menu is listed already, since it stays even when it's empty.
  for level in max(lifts.alone_from(menu.choices, from), 2)..from.size {
    invariant every each in found { is_exact(each, menu) }

    found.push(measure(menu, Move { from: copy from, to: copy from[..level], is_lift: true }))
  }

  found.sorted_by(each => -each.saving)
}

// Whether the move goes to a menu that isn't on its choice's list. A "more options" has no list.
pub fn is_off_list(menu: Menu, move: Move) -> Bool {
  tree.Split { choice, rest } = menu.split_for(move)
  not choice.is_more_options() and not choice.belongs_in.has(lists.name_at(rest, move.to))
}

// Lists the place of this menu, and of each one under it.
fn menu_places(choices: [Choice], above: Place) -> List<Place> {
  var places: List<Place> = [above]
  for position, choice in choices {
    if choice.target is :submenu(inner) {
      places.append(menu_places(inner, copy above + [position]))
    }
  }

  places
}

// Whether the text has the row's name, its key and its menu.
pub spec fn tells_where(text: Text, row: timing.Row) -> Bool {
  digit = row.digits.last() else return false
  if row.digits.size == 1 { return text == "{row.name} to key {digit} of the main menu" }
  text == "{row.name} to key {digit} of {row.menu_title}"
}

const main_menu = "the main menu"

// Says what a move does, as in "refunds to key 2 of billing". If either name is shared, it adds the
// keys that reach the choice before and after, as in "(4-3 → 5-2)".
pub fn describe(menu: Menu, move: Move) -> Text {
  claim result.starts_with(by_names(menu, move))

  tree.Split { choice, rest } = menu.split_for(move)
  text = by_names(menu, move)
  if not is_shared(menu, choice.name) and not is_shared(menu, title_above(rest, move.to)) {
    return text
  }

  // A lift has the same keys as a move into the next submenu, which may have the same name too.
  manner = if move.is_lift { ", staying inside it" } else { "" }
  "{text} ({keys_to(menu, move.from)} → {keys_to(menu, move.to)}{manner})"
}

fn by_names(menu: Menu, move: Move) -> Text {
  // That's what the outline shows for the choice, once the move is made.
  claim if menu.moved(move) returns after and timing.outline(after) returns rows {
    any row in rows { row.place == move.to and tells_where(result, row) }
  }

  tree.Split { choice, rest } = menu.split_for(move)
  "{choice.name} to key {menu.keypad.free[move.to[move.to.size - 1]]} of {title_above(rest, move.to)}"
}

fn title_above(choices: [Choice], place: Place) -> Text {
  above = place[..place.size - 1]
  if above.is_empty() { main_menu } else { tree.choice_at(choices, above).name }
}

fn is_shared(menu: Menu, name: Str) -> Bool {
  times_named(menu.choices, name) > if name == main_menu { 0 } else { 1 }
}

fn times_named(choices: [Choice], name: Str) -> Int {
  choices.count(choice => choice.name == name)
    + choices.sum(choice => if choice.target is :submenu(inner) {
      times_named(inner, name)
    } else {
      0
    })
}

fn keys_to(menu: Menu, place: Place) -> Text {
  keys_text(place.map(position => menu.keypad.free[position]))
}
