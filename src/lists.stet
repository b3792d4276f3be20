// Each choice has a list of the menus where it belongs. A "more options" counts as the menu that
// offers it, so it's on no list, and has none.
import unicode
import ./tree { Choice }

// A submenu goes by its name key, so a list still covers one that's removed and made again.
pub type MenuName = main | submenu(Text)

// Returns the menu that a submenu's choices count as being in, if the submenu is in `outer`.
pub fn name_inside(submenu: Text, outer: MenuName) -> MenuName {
  if tree.is_overflow_name(submenu) { outer } else { :submenu(unicode.name_key(submenu)) }
}

// Returns the menu that a choice at `place` counts as being in, if `choices` are in `outer`.
pub fn name_at(choices: [Choice], place: [Size], outer: MenuName = :main) -> MenuName {
  if place.size <= 1 { return outer }
  submenu = choices[place[0]]
  :submenu(inner) = submenu.target else panic("a place only passes through submenus")
  name_at(inner, place[1..], name_inside(submenu.name, outer))
}

// Returns the starting list for a choice at `place`: each menu from the main one down to its own.
pub fn menus_above(choices: [Choice], place: [Size]) -> List<MenuName> {
  var above: List<MenuName> = [:main]
  add_menus(edit above, choices, place)
  above
}

fn add_menus(edit above: List<MenuName>, choices: [Choice], place: [Size]) {
  if place.size <= 1 { return }
  submenu = choices[place[0]]
  :submenu(inner) = submenu.target else panic("a place only passes through submenus")
  if not tree.is_overflow(submenu) { above.push(:submenu(unicode.name_key(submenu.name))) }
  add_menus(edit above, inner, place[1..])
}

// Brings the lists of a choice, and of all that's under it, up to date with where it is. One with
// no list yet gets its starting list, and any other's own menu joins its list. `above` is as
// `menus_above` gives it.
pub fn complete(edit choice: Choice, above: [MenuName]) {
  own = above[above.size - 1]
  is_overflow = tree.is_overflow(choice)
  if is_overflow {
    choice.belongs_in = Frozen.of([])
  } else if choice.belongs_in.is_empty() {
    choice.belongs_in = Frozen.of(copy above)
  } else if not choice.belongs_in.has(own) {
    choice.belongs_in.edit_value(list => list.push(own))
  }

  :submenu(inner) = edit choice.target else return
  if is_overflow { return complete_all(edit inner, above) }
  complete_all(edit inner, above + [:submenu(unicode.name_key(choice.name))])
}

pub fn complete_all(edit choices: List<Choice>, above: [MenuName]) {
  for edit choice in choices { complete(edit choice, above) }
}
