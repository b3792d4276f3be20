// The choices of a menu, which nest.
import ./prompt { Prompt }

// How many people call in a month.
pub type Calls = Int where 0 <= it <= 1_000_000_000

pub data Choice { name: Text, prompt: Prompt, target: Target }

// Where pressing a choice's digit leads.
pub type Target = reason(Calls) | submenu(List<Choice>)

// Where a choice is: its position in the main menu, then in the submenu below that, and so on.
pub type Place = List<Size>

// Returns the calls for this choice, including those for everything under it.
pub fn Choice.calls(self) -> Int {
  match @target {
    :reason(calls) => calls
    :submenu(inner) => inner.sum(choice => choice.calls())
  }
}

// Returns true if this menu and all those under it have from 1 to `room` choices.
pub fn fits(choices: [Choice], room: Size) -> Bool {
  if choices.is_empty() or choices.size > room { return false }
  for choice in choices {
    if choice.target is :submenu(inner) and not fits(inner, room) { return false }
  }

  true
}

// Returns the choices of the submenu at `place`. The empty place stands for the main menu.
pub fn menu_at(choices: [Choice], place: [Size]) -> [Choice] {
  [position, ..] = place else return choices
  :submenu(inner) = choices[position].target else panic("a place only passes through submenus")
  menu_at(inner, place[1..])
}

pub fn choice_at(choices: [Choice], place: [Size]) -> Choice {
  menu_at(choices, place[..place.size - 1])[place[place.size - 1]]
}

// Removes a choice. A submenu that's left empty would be a dead end, so that goes too.
pub fn take_out(edit choices: List<Choice>, place: [Size]) -> Choice {
  position = place[0]
  if place.size == 1 { return choices.remove(position) }

  :submenu(inner) = edit choices[position].target else panic("a place only passes through submenus")
  taken = take_out(edit inner, place[1..])
  if inner.is_empty() { choices.remove(position) }
  taken
}

pub data NoFreeDigit {}

// Replaces `count` choices, starting at `place`, with the `added` ones.
pub fn splice(edit choices: List<Choice>, place: [Size], count: Size, added: [Choice], room: Size) {
  position = place[0]
  if place.size == 1 {
    if choices.size - count + added.size > room { fail NoFreeDigit {} }
    choices = choices[..position] + added + choices[position + count..]
    return
  }

  :submenu(inner) = edit choices[position].target else panic("a place only passes through submenus")
  splice(edit inner, place[1..], count, added, room)
}
