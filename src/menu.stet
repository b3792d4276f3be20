// A whole phone menu, and every way to change it. A change returns a new menu, so one that's
// refused leaves nothing half done.
import ./keypad { Keypad }
import ./prompt { Prompt }
import ./tree { Calls, Choice, Place }

pub type Menu {
  pub readonly keypad: Keypad,
  pub readonly greeting: Prompt?,
  pub readonly choices: List<Choice>,
}

// Returns none if any menu would be empty, or have more choices than there are free digits.
pub fn Menu.of(take keypad: Keypad, take greeting: Prompt?, take choices: List<Choice>) -> Menu? {
  if not tree.fits(choices, keypad.free.size) { return none }
  Menu { keypad, greeting, choices }
}

// Returns how long everyone listens before the first choice.
pub fn Menu.greeting_length(self) -> Int { @greeting?.length else 0 }

// `to` is the place that the choice has afterward.
pub data Move { from: Place, to: Place }

pub fn Menu.moved(self, move: Move) -> Menu {
  var choices = @choices
  choice = tree.take_out(edit choices, move.from)
  tree.splice(edit choices, move.to, 0, [choice], @keypad.free.size)
  Menu { ..self, choices }
}

// Puts a new submenu where a choice is, with that choice inside it.
pub fn Menu.nested(self, place: [Size], name: Str, prompt: Prompt) -> Menu {
  choice = tree.choice_at(@choices, place)
  @replaced(place, Choice { name, prompt, target: :submenu([choice]) })
}

// Puts a submenu's choices where the submenu is.
pub fn Menu.dissolved(self, place: [Size]) -> Menu {
  :submenu(inner) = tree.choice_at(@choices, place).target else panic("that isn't a submenu")
  var choices = @choices
  tree.splice(edit choices, place, 1, inner, @keypad.free.size)
  Menu { ..self, choices }
}

pub fn Menu.with_prompt(take self, place: [Size], prompt: Prompt) -> Menu {
  @replaced(place, Choice { ..tree.choice_at(@choices, place), prompt })
}

pub fn Menu.with_calls(take self, place: [Size], calls: Calls) -> Menu {
  choice = tree.choice_at(@choices, place)
  if choice.target is :submenu(_) { panic("a submenu has no calls of its own") }
  @replaced(place, Choice { ..choice, target: :reason(calls) })
}

// Adds a choice at the end of the menu at `place`, or under "more options" if that's full.
pub fn Menu.with_added(take self, place: [Size], take choice: Choice) -> Menu {
  tree.append(edit @choices, place, choice, @keypad.free.size)
  self
}

pub fn Menu.with_greeting(take self, greeting: Prompt) -> Menu { Menu { ..self, greeting } }

fn Menu.replaced(take self, place: [Size], take choice: Choice) -> Menu {
  tree.splice(edit @choices, place, 1, [choice], @keypad.free.size) catch _ {
    panic("swapping one choice for another takes no more digits")
  }

  self
}
