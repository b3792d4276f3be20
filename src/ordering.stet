// The order of one menu in which its callers listen least.
import ./tree { Choice }

// Held choices come last. Otherwise, whichever of two neighbors is first has its prompt heard by
// the other's callers, and nobody else's wait depends on it.
fn goes_before(one: Choice, other: Choice) -> Bool {
  if one.is_held != other.is_held { return other.is_held }
  i128(other.calls()) * one.prompt.length < i128(one.calls()) * other.prompt.length
}

// Puts the menu at `place` in its best order. The empty place stands for the main menu.
pub fn sort_menu(edit choices: List<Choice>, place: [Size]) {
  [position, ..] = place else return choices.sort_with((one, other) => goes_before(one, other))
  :submenu(inner) = edit choices[position].target else panic("a place only passes through submenus")
  sort_menu(edit inner, place[1..])
}

// Returns where one of a menu's choices will be, once that menu is in its best order.
pub fn best_position(choices: [Choice], position: Size) -> Size {
  choice = choices[position]
  choices[..position].count(earlier => not goes_before(choice, earlier))
    + choices[position + 1..].count(later => goes_before(later, choice))
}
