// A whole phone menu, and every way to change it. A change returns a new menu, so one that's
// refused leaves nothing half done.
import ./keypad { Keypad }
import ./prompt { Prompt }
import ./tree { Calls, Choice, Place }

pub type Menu {
  pub readonly keypad: Keypad,
  pub readonly greeting: Prompt?,
  pub readonly choices: List<Choice>,
}
  // No menu offers more choices than it has free digits, and none is empty.
  claim tree.menu_fits(@choices, @keypad.free.size)

// Whether the digits are reserved as they were, and the same reasons are offered.
pub spec fn is_rearranged(before: Menu, after: Menu) -> Bool {
  after.keypad == before.keypad and every name: Text {
    tree.times_in_menu(after.choices, name) == tree.times_in_menu(before.choices, name)
  }
}

// Returns none if any menu would be empty, or have more choices than there are free digits.
pub fn Menu.of(take keypad: Keypad, take greeting: Prompt?, take choices: List<Choice>) -> Menu? {
  claim (result is not none) == tree.menu_fits(choices, keypad.free.size)

  if not tree.fits(choices, keypad.free.size) { return none }
  Menu { keypad, greeting, choices }
}

// Returns how long everyone listens before the first choice.
pub fn Menu.greeting_length(self) -> Int { @greeting?.length else 0 }

// `to` is the place that the choice has afterward.
pub data Move { from: Place, to: Place }

pub fn Menu.moved(self, move: Move) -> Menu {
  // No time is saved by losing callers.
  claim if succeeds {
    tree.calls_in_menu(result.choices) == tree.calls_in_menu(@choices)
  }

  claim if fails {
    tree.is_full_at(tree.split_at(@choices, move.from).rest, move.to, @keypad.free.size)
  }

  claim if succeeds { is_rearranged(self, result) }

  tree.Split { choice, rest } = take tree.split_at(@choices, move.from)
  var choices = rest
  tree.put_in(edit choices, move.to, choice, @keypad.free.size)
  Menu { ..self, choices }
}

// Puts a new submenu where a choice is, with that choice inside it.
pub fn Menu.nested(self, place: [Size], name: Str, prompt: Prompt) -> Menu {
  claim is_rearranged(self, result)

  choice = tree.choice_at(@choices, place)
  @replaced(place, Choice { name, prompt, target: :submenu([choice]) })
}

// Puts a submenu's choices where the submenu is.
pub fn Menu.dissolved(self, place: [Size]) -> Menu {
  claim if succeeds { is_rearranged(self, result) }

  :submenu(inner) = tree.choice_at(@choices, place).target else panic("that isn't a submenu")
  var choices = @choices
  tree.replace_at(edit choices, place, inner, @keypad.free.size)
  Menu { ..self, choices }
}

pub fn Menu.with_prompt(take self, place: [Size], prompt: Prompt) -> Menu {
  claim is_rearranged(self, result)

  @replaced(place, Choice { ..tree.choice_at(@choices, place), prompt })
}

pub fn Menu.with_calls(take self, place: [Size], calls: Calls) -> Menu {
  claim is_rearranged(self, result)

  choice = tree.choice_at(@choices, place)
  if choice.target is :submenu(_) { panic("a submenu has no calls of its own") }
  @replaced(place, Choice { ..choice, target: :reason(calls) })
}

// Adds a choice at the end of the menu at `place`, or under "more options" if that's full.
pub fn Menu.with_added(take self, place: [Size], take choice: Choice) -> Menu {
  proved require tree.choice_fits(choice, @keypad.free.size)
  claim result.keypad == @keypad
  claim every name: Text {
    tree.times_in_menu(result.choices, name)
      == tree.times_in_menu(@choices, name) + tree.times_in(choice, name)
  }

  tree.append(edit @choices, place, choice, @keypad.free.size)
  self
}

pub fn Menu.with_greeting(take self, greeting: Prompt) -> Menu {
  claim is_rearranged(self, result)

  Menu { ..self, greeting }
}

fn Menu.replaced(take self, place: [Size], take choice: Choice) -> Menu {
  proved require tree.choice_fits(choice, @keypad.free.size)

  tree.replace_at(edit @choices, place, [choice], @keypad.free.size) catch _ {
    panic("swapping one choice for another takes no more digits")
  }

  self
}
