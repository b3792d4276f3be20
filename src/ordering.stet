// The order of one menu in which its callers listen least.
part proofs/ordering

import ./holds
import ./lists { MenuName }
import ./timing
import ./tree { Choice, Label }

// Whether `after` is just `before`, but for the order of the menu at `place`.
pub spec fn is_reordered(before: [Choice], place: [Size], after: [Choice]) -> Bool {
  decreases place.size

  at = place.first() else return is_permutation(after, before)
  at < before.size
    and after.size == before.size
    and after[..at] == before[..at]
    and after[at + 1..] == before[at + 1..]
    and after[at] == Choice { ..before[at], target: after[at].target }
    and before[at].target is :submenu(inner)
    and after[at].target is :submenu(reordered)
    and is_reordered(inner, place[1..], reordered)
}

// Whether callers would listen at least as long with any other order of the menu at `place` that
// keeps held choices last.
pub spec fn is_best(choices: [Choice], place: [Size]) -> Bool {
  every other: List<Choice> {
    if is_reordered(choices, place, other) and holds.menu_in_order(other) {
      timing.listening(choices, 0) <= timing.listening(other, 0)
    }
  }
}

// A choice, with all the calls under it.
data Weighed { choice: Choice, calls: Int }

fn weigh(choices: [Choice]) -> List<Weighed> {
  claim result.map(each => each.choice) == choices
  claim every each in result { each.calls == tree.calls_for(each.choice) }

  choices.map(choice => Weighed { choice, calls: choice.calls() })
}

// Held choices come last. Otherwise, whichever of two neighbors is first has its prompt heard by
// the other's callers, and nobody else's wait depends on it.
fn goes_before(one: Weighed, other: Weighed) -> Bool {
  if one.choice.is_held != other.choice.is_held { return other.choice.is_held }
  i128(other.calls) * one.choice.prompt.length < i128(one.calls) * other.choice.prompt.length
}

fn in_best_order(choices: [Choice]) -> List<Choice> {
  claim is_permutation(result, choices) and is_sorted(result)

  var weighed = weigh(choices)
  proof is_valid_order(weighed)
  weighed.sort_with((one, other) => goes_before(one, other))
  weighed.map(each => each.choice)
}

// Puts the menu at `place` in its best order. The empty place stands for the main menu.
pub fn sort_menu(edit choices: List<Choice>, place: [Size]) {
  claim is_reordered(old choices, place, choices) and is_sorted_at(choices, place)

  [position, ..] = place else {
    choices = in_best_order(choices)
    return
  }

  :submenu(inner) = edit choices[position].target else panic("a place only passes through submenus")
  sort_menu(edit inner, place[1..])
}

// Returns where one of a menu's choices will be, once that menu is in its best order.
pub fn best_position(choices: [Choice], position: Size) -> Size {
  weighed = weigh(choices)
  weighed[..position].count(earlier => not goes_before(weighed[position], earlier))
    + weighed[position + 1..].count(later => goes_before(later, weighed[position]))
}
