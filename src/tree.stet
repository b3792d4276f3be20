// The choices of a menu, which nest.
import ./prompt { Prompt }

// How many people call in a month.
pub type Calls = Int where 0 <= it <= 1_000_000_000

pub data Choice { name: Text, prompt: Prompt, target: Target }

// Where pressing a choice's digit leads.
pub type Target = reason(Calls) | submenu(List<Choice>)

// Where a choice is: its position in the main menu, then in the submenu below that, and so on.
pub type Place = List<Size>

// Returns the calls for this choice, including those for everything under it.
pub fn Choice.calls(self) -> Int {
  match @target {
    :reason(calls) => calls
    :submenu(inner) => inner.sum(choice => choice.calls())
  }
}

// Returns true if this menu and all those under it have from 1 to `room` choices.
pub fn fits(choices: [Choice], room: Size) -> Bool {
  if choices.is_empty() or choices.size > room { return false }
  for choice in choices {
    if choice.target is :submenu(inner) and not fits(inner, room) { return false }
  }

  true
}
