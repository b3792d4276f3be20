// A choice may be alone in a submenu that's alone in its own menu. Taking it out would remove them
// both, so a move up to the outer one is a *lift*: the choice takes the place of the inner one.
part proofs/lifts

import ./holds
import ./lists { MenuName }
import ./timing
import ./tree { Choice, Label, Standing }

// Whether the menu at `level` on the way to `place` has one choice, and so has each one after it.
pub spec fn is_alone(choices: [Choice], place: [Size], level: Int) -> Bool {
  decreases place.size

  at = place.first() else return false
  choice = choices.get(at) else return false
  if level <= 1 and choices.size != 1 { return false }
  place.size == 1 or is_alone(tree.under(choice), place[1..], max(level - 1, 1))
}

// The length of the prompts that a lift to `level` saves each of the choice's callers.
pub spec fn skipped(choices: [Choice], place: [Size], level: Int) -> Int {
  decreases place.size

  if place.size <= 1 { return 0 }
  submenu = choices.get(place[0]) else return 0
  own = if level <= 1 { submenu.prompt.length } else { 0 }
  own + skipped(tree.under(submenu), place[1..], max(level - 1, 1))
}

// Returns the level of the highest menu that has nothing but the way to the choice at `place`. The
// main menu's is 1. If the choice's own menu has others, it's one more than that menu's.
pub fn alone_from(choices: [Choice], place: [Size]) -> Size {
  proved require tree.lookup(choices, place) is not none
  claim 1 <= result <= place.size + 1
  claim every level in 1..=place.size { is_alone(choices, place, level) == (level >= result) }

  if place.size == 1 {
    return if choices.size == 1 { 1 } else { 2 }
  }

  :submenu(inner) = choices[place[0]].target else panic("a place only passes through submenus")
  below = alone_from(inner, place[1..])
  if below == 1 and choices.size == 1 { 1 } else { below + 1 }
}

// Lifts the choice at `from` to `to`, where it becomes `arrival`, which may have other lists.
pub fn lift(edit choices: List<Choice>, from: [Size], to: [Size], take arrival: Choice) {
  proved require to.size > 0 and to.is_prefix_of(from) and is_alone(choices, from, to.size)
  proved require tree.lookup(choices, from) is some(taken) and lists.is_alike(taken, arrival)
  claim tree.lookup(choices, to) == some(arrival)
  claim tree.calls_in_menu(choices) == tree.calls_in_menu(old choices)
  claim every name: Text {
    tree.times_in_menu(choices, name) == tree.times_in_menu(old choices, name)
  }

  claim has_no_new_labels(old choices, choices)
  claim every room: Int {
    if tree.menu_fits(old choices, room) { tree.menu_fits(choices, room) }
  }

  claim if holds.menu_in_order(old choices) { holds.menu_in_order(choices) }
  claim every own: MenuName {
    lists.menu_for(choices, to, own) == lists.menu_for(old choices, to, own)
  }

  claim every own: MenuName {
    if lists.menu_listed(old choices, own)
        and lists.choice_listed(arrival, lists.menu_for(old choices, to, own)) {
      lists.menu_listed(choices, own)
    }
  }

  claim if to.size > 1 {
    tree.label_at(choices, to[..to.size - 1]) == tree.label_at(old choices, to[..to.size - 1])
  }

  claim if tree.lookup(old choices, from) == some(arrival) {
    every standing: Standing {
      tree.holders_in_menu(choices, standing) <= tree.holders_in_menu(old choices, standing)
    }
  }

  claim if tree.lookup(old choices, from) == some(arrival) {
    timing.listening(old choices, 0) - timing.listening(choices, 0)
      == tree.calls_for(arrival) * skipped(old choices, from, to.size)
  }

  if to.size == 1 {
    proof if tree.lookup(choices, from) is some(taken) {
      wrappers_add_only_prompts(choices, from, taken)
    }

    choices = [arrival]
    return
  }

  :submenu(inner) = edit choices[to[0]].target else panic("a place only passes through submenus")
  lift(edit inner, from[1..], to[1..], arrival)
  proof timing.only_submenu_changes(old choices, choices, to[0])
}
