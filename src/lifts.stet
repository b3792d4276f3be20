// A choice may be alone in a submenu that's alone in its own menu. Taking it out would remove them
// both, so a move up to the outer one is a *lift*: the choice takes the place of the inner one.
import ./tree { Choice }

// Returns the level of the highest menu that has nothing but the way to the choice at `place`. The
// main menu's is 1. If the choice's own menu has others, it's one more than that menu's.
pub fn alone_from(choices: [Choice], place: [Size]) -> Size {
  if place.size == 1 {
    return if choices.size == 1 { 1 } else { 2 }
  }

  :submenu(inner) = choices[place[0]].target else panic("a place only passes through submenus")
  below = alone_from(inner, place[1..])
  if below == 1 and choices.size == 1 { 1 } else { below + 1 }
}

// Puts `arrival` at `to`, in place of all that was in that menu.
pub fn lift(edit choices: List<Choice>, to: [Size], take arrival: Choice) {
  if to.size == 1 {
    choices = [arrival]
    return
  }

  :submenu(inner) = edit choices[to[0]].target else panic("a place only passes through submenus")
  lift(edit inner, to[1..], arrival)
}
