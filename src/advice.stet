// Finds the moves that save listening time.
import ./menu { Menu, Move }
import ./timing
import ./tree { Choice, Place }

// The saving is in tenths of a second, over all of a month's callers. It's negative for a move that
// makes them listen longer.
pub data Suggestion { move: Move, saving: i128 }

// The search only chooses a move. Its saving always comes from making it and timing the result.
fn measure(menu: Menu, move: Move) -> Suggestion {
  moved = menu.moved(move) catch _ { panic("only a menu with a free digit is chosen") }
  Suggestion { move, saving: timing.total(menu) - timing.total(moved) }
}

// Lists the best move for each choice that has one which saves time. The first saves most.
pub fn suggestions(menu: Menu) -> List<Suggestion> {
  var found = List<Suggestion>()
  for row in timing.outline(menu) {
    best = best_move_of(menu, row.place)
    if best.saving > 0 { found.push(best) }
  }

  found.sorted_by(each => -each.saving)
}

fn best_move_of(menu: Menu, from: Place) -> Suggestion {
  var rest = menu.choices
  choice = tree.take_out(edit rest, from)
  found = search(rest, choice.calls(), choice.prompt.length, menu.keypad.free.size)
  cheapest = found.cheapest else panic("taking the choice out freed a digit")
  measure(menu, Move { from, to: cheapest.place })
}

// A place where a choice could go. The cost is the time that its callers would spend on earlier
// prompts, plus the time that callers for later choices would spend on its prompt.
data Opening { place: Place, cost: i128 }

data Search { calls: Int, cheapest: Opening? }

// Finds the cheapest opening for a choice with these calls and this length. It works back from the
// end of the menu, so that it knows how many callers are still listening at each point.
fn search(choices: [Choice], calls: Int, length: Int, room: Size) -> Search {
  has_room = choices.size < room
  var later_calls = 0
  var cheapest: Opening? = if has_room { Opening { place: [choices.size], cost: 0 } } else { none }
  for position, choice in reverse choices {
    match choice.target {
      :reason(own) => later_calls += own
      :submenu(inner) => {
        below = search(inner, calls, length, room)
        later_calls += below.calls
        if below.cheapest is some(opening) and is_cheaper(opening.cost, cheapest) {
          cheapest = Opening { place: [position] + opening.place, cost: opening.cost }
        }
      }
    }

    // To reach any opening so far, the moved choice's callers have to hear this prompt.
    if edit cheapest is some(opening) { opening.cost += i128(calls) * choice.prompt.length }

    cost_here = i128(later_calls) * length
    if has_room and is_cheaper(cost_here, cheapest) {
      cheapest = Opening { place: [position], cost: cost_here }
    }
  }

  Search { calls: later_calls, cheapest }
}

fn is_cheaper(cost: i128, other: Opening?) -> Bool {
  if other is some(opening) { cost < opening.cost } else { true }
}

// Lists the best move of one choice into each menu that has a digit for it, best first.
pub fn destinations(menu: Menu, from: Place) -> List<Suggestion> {
  var rest = menu.choices
  _ = tree.take_out(edit rest, from)

  var found = List<Suggestion>()
  for above in menu_places(rest, []) {
    size = tree.menu_at(rest, above).size
    if size >= menu.keypad.free.size { continue }
    options =
      List.filled_by(size + 1, at => measure(menu, Move { from: copy from, to: copy above + [at] }))
    found.push(options.max_by(each => each.saving) else panic("a menu has an end"))
  }

  found.sorted_by(each => -each.saving)
}

// Lists the place of this menu, and of each one under it.
fn menu_places(choices: [Choice], above: Place) -> List<Place> {
  var places: List<Place> = [above]
  for position, choice in choices {
    if choice.target is :submenu(inner) {
      places.append(menu_places(inner, copy above + [position]))
    }
  }

  places
}

// Says what a move does, as in "refunds to key 2 of billing".
pub fn describe(menu: Menu, move: Move) -> Text {
  var rest = menu.choices
  choice = tree.take_out(edit rest, move.from)
  above = move.to[..move.to.size - 1]
  title = if above.is_empty() { "the main menu" } else { tree.choice_at(rest, above).name }
  "{choice.name} to key {menu.keypad.free[move.to[above.size]]} of {title}"
}
