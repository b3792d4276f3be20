// A whole phone menu.
import ./keypad { Keypad }
import ./prompt { Prompt }
import ./tree { Choice }

pub type Menu {
  pub readonly keypad: Keypad,
  pub readonly greeting: Prompt?,
  pub readonly choices: List<Choice>,
}

// Returns none if any menu would be empty, or have more choices than there are free digits.
pub fn Menu.of(take keypad: Keypad, take greeting: Prompt?, take choices: List<Choice>) -> Menu? {
  if not tree.fits(choices, keypad.free.size) { return none }
  Menu { keypad, greeting, choices }
}

// Returns how long everyone listens before the first choice.
pub fn Menu.greeting_length(self) -> Int { @greeting?.length else 0 }
