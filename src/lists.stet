// Each choice has a list of the menus where it belongs. A "more options" counts as the menu that
// offers it, so it's on no list, and has none.
part proofs/lists

import unicode
import ./holds
import ./more_options { names_more_options }
import ./tree { Choice, Label }

// A submenu goes by its name key, so a list still covers one that's removed and made again.
pub type MenuName = main | submenu(Text)

// Whether each choice in the menu `own`, or under it, is in a menu on its list. A "more options"
// has to have no list instead.
pub spec fn menu_listed(choices: [Choice], own: MenuName) -> Bool {
  every choice in choices { choice_listed(choice, own) }
}

pub spec fn choice_listed(choice: Choice, own: MenuName) -> Bool {
  :submenu(inner) = choice.target else return choice.belongs_in.has(own)
  (if names_more_options(choice.name) {
    choice.belongs_in.is_empty()
  } else {
    choice.belongs_in.has(own)
  }) and every each in inner { choice_listed(each, counts_as(choice.name, own)) }
}

// The menu that a submenu counts as, if it's in `outer`.
pub spec fn counts_as(submenu: Text, outer: MenuName) -> MenuName {
  if names_more_options(submenu) { outer } else { :submenu(unicode.name_key(submenu)) }
}

// The menu that a choice at `place` counts as being in, if `choices` are in `outer`.
pub spec fn menu_for(choices: [Choice], place: [Size], outer: MenuName) -> MenuName {
  decreases place.size

  if place.size <= 1 { return outer }
  submenu = choices.get(place[0]) else return outer
  menu_for(tree.under(submenu), place[1..], counts_as(submenu.name, outer))
}

// Whether two choices are the same, with all that's under them, but for their lists.
pub spec fn is_alike(one: Choice, other: Choice) -> Bool {
  if tree.label_of(one) != tree.label_of(other) or one.is_held != other.is_held { return false }
  :submenu(inner) = one.target else return true
  inner.size == tree.under(other).size
    and every i in 0..inner.size { is_alike(inner[i], tree.under(other)[i]) }
}

pub spec fn are_alike(one: [Choice], other: [Choice]) -> Bool {
  one.size == other.size and every i in 0..one.size { is_alike(one[i], other[i]) }
}

// Returns the name that lists have for a submenu, or none for a "more options".
pub fn name_of(submenu: Str) -> MenuName? {
  if more_options.is_its_name(submenu) { none } else { :submenu(unicode.name_key(submenu)) }
}

// Returns the menu that a submenu's choices count as being in, if the submenu is in `outer`.
pub fn name_inside(submenu: Text, outer: MenuName) -> MenuName {
  claim result == counts_as(submenu, outer)

  name_of(submenu) else outer
}

// Returns the menu that a choice at `place` counts as being in, if `choices` are in `outer`.
pub fn name_at(choices: [Choice], place: [Size], outer: MenuName = :main) -> MenuName {
  claim result == menu_for(choices, place, outer)

  if place.size <= 1 { return outer }
  submenu = choices[place[0]]
  :submenu(inner) = submenu.target else panic("a place only passes through submenus")
  name_at(inner, place[1..], name_inside(submenu.name, outer))
}

// Returns the starting list for a choice at `place`: each menu from the main one down to its own.
pub fn menus_above(choices: [Choice], place: [Size]) -> List<MenuName> {
  claim result.last() == menu_for(choices, place, :main)

  var above: List<MenuName> = [:main]
  add_menus(edit above, choices, place)
  above
}

fn add_menus(edit above: List<MenuName>, choices: [Choice], place: [Size]) {
  claim if (old above).last() is some(outer) { above.last() == menu_for(choices, place, outer) }

  if place.size <= 1 { return }
  submenu = choices[place[0]]
  :submenu(inner) = submenu.target else panic("a place only passes through submenus")
  if name_of(submenu.name) is some(name) { above.push(name) }
  add_menus(edit above, inner, place[1..])
}

// Brings the lists of a choice, and of all that's under it, up to date with where it is. One with
// no list yet gets its starting list, and any other's own menu joins its list. `above` is as
// `menus_above` gives it.
pub fn complete(edit choice: Choice, above: [MenuName]) {
  claim is_alike(old choice, choice)
  claim if above.last() is some(name) {
    choice_listed(choice, name) and if choice_listed(old choice, name) { choice == old choice }
  }

  own = above[above.size - 1]
  if choice.is_more_options() {
    if not choice.belongs_in.is_empty() { choice.belongs_in = Frozen.of([]) }
  } else if choice.belongs_in.is_empty() {
    choice.belongs_in = Frozen.of(copy above)
  } else if not choice.belongs_in.has(own) {
    choice.belongs_in.edit_value(list => list.push(own))
  }

  :submenu(inner) = edit choice.target else return
  inside = name_of(choice.name) else return complete_all(edit inner, above)
  complete_all(edit inner, above + [inside])
}

pub fn complete_all(edit choices: List<Choice>, above: [MenuName]) {
  claim are_alike(old choices, choices)
  claim if above.last() is some(name) {
    menu_listed(choices, name) and if menu_listed(old choices, name) { choices == old choices }
  }

  for edit choice in choices { complete(edit choice, above) }
}
