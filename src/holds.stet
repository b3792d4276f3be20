// A choice may be held last, so that it's spoken after all those in its menu that aren't held.
import ./lists { MenuName }
import ./tree { Choice, Label }

pub spec fn are_last(choices: [Choice]) -> Bool {
  every j in 0..choices.size {
    every i in 0..j {
      if choices[i].is_held { choices[j].is_held }
    }
  }
}

// Whether the held choices come last, in this menu and in all those under it.
pub spec fn menu_in_order(choices: [Choice]) -> Bool {
  are_last(choices) and every choice in choices { choice_in_order(choice) }
}

pub spec fn choice_in_order(choice: Choice) -> Bool {
  :submenu(inner) = choice.target else return true
  are_last(inner) and every each in inner { choice_in_order(each) }
}

pub fn in_order(choices: [Choice]) -> Bool {
  claim result == menu_in_order(choices)

  for position, choice in choices {
    if not can_go_at(choices, position, choice.is_held) { return false }
    if choice.target is :submenu(inner) and not in_order(inner) { return false }
  }

  true
}

// Whether a choice can be inserted at this position of a menu whose held choices are last.
pub fn can_go_at(choices: [Choice], position: Size, is_held: Bool) -> Bool {
  if is_held {
    position == choices.size or choices[position].is_held
  } else {
    position == 0 or not choices[position - 1].is_held
  }
}

// Returns the position between a menu's two groups, where any choice can go.
pub fn boundary(choices: [Choice]) -> Size {
  choices.find_where(choice => choice.is_held) else choices.size
}

// Puts each menu's held choices after its others. Each group keeps its order.
pub fn put_last(edit choices: List<Choice>) {
  claim menu_in_order(choices)
  claim every room: Int {
    if tree.menu_fits(old choices, room) { tree.menu_fits(choices, room) }
  }

  claim every own: MenuName {
    if lists.menu_listed(old choices, own) { lists.menu_listed(choices, own) }
  }

  claim every name: Text {
    tree.times_in_menu(choices, name) == tree.times_in_menu(old choices, name)
  }

  claim every label: Label {
    tree.copies_in_menu(choices, label) == tree.copies_in_menu(old choices, label)
  }

  for edit choice in choices {
    if edit choice.target is :submenu(inner) { put_last(edit inner) }
  }

  choices.sort_by(choice => choice.is_held)
}
