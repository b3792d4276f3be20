// The choices of a menu, which nest.
import ./prompt { Prompt }

// How many people call in a month.
pub type Calls = Int where 0 <= it <= 1_000_000_000

pub const calls_rule = "calls must be a whole number from 0 to 1,000,000,000"

// Commas are allowed only between thousands, since 1,5 may mean one and a half.
pub fn parse_calls(text: Str) -> Calls? {
  written = text.trim()
  number = try written.replace(",", "").parse_digits(10)
  calls = try Calls.of(number)
  if written.has(',') and written != calls.with_commas() { return none }
  calls
}

expect parse_calls("0") == 0 and parse_calls("12,000") == 12_000
expect parse_calls(each("1,5", "-1", "2.5", "1000000001", "")) is none

pub data Choice { name: Text, prompt: Prompt, target: Target }

// Where pressing a choice's digit leads.
pub type Target = reason(Calls) | submenu(List<Choice>)

// Where a choice is: its position in the main menu, then in the submenu below that, and so on.
pub type Place = List<Size>

// Returns the calls for this choice, including those for everything under it.
pub fn Choice.calls(self) -> Int {
  match @target {
    :reason(calls) => calls
    :submenu(inner) => inner.sum(choice => choice.calls())
  }
}

// Returns true if this menu and all those under it have from 1 to `room` choices.
pub fn fits(choices: [Choice], room: Size) -> Bool {
  if choices.is_empty() or choices.size > room { return false }
  for choice in choices {
    if choice.target is :submenu(inner) and not fits(inner, room) { return false }
  }

  true
}

// Returns the choices of the submenu at `place`. The empty place stands for the main menu.
pub fn menu_at(choices: [Choice], place: [Size]) -> [Choice] {
  [position, ..] = place else return choices
  :submenu(inner) = choices[position].target else panic("a place only passes through submenus")
  menu_at(inner, place[1..])
}

pub fn choice_at(choices: [Choice], place: [Size]) -> Choice {
  menu_at(choices, place[..place.size - 1])[place[place.size - 1]]
}

// Removes a choice. A submenu that's left empty would be a dead end, so that goes too.
pub fn take_out(edit choices: List<Choice>, place: [Size]) -> Choice {
  position = place[0]
  if place.size == 1 { return choices.remove(position) }

  :submenu(inner) = edit choices[position].target else panic("a place only passes through submenus")
  taken = take_out(edit inner, place[1..])
  if inner.is_empty() { choices.remove(position) }
  taken
}

pub data NoFreeDigit {}

// Replaces `count` choices, starting at `place`, with the `added` ones.
pub fn splice(edit choices: List<Choice>, place: [Size], count: Size, added: [Choice], room: Size) {
  position = place[0]
  if place.size == 1 {
    if choices.size - count + added.size > room { fail NoFreeDigit {} }
    choices = choices[..position] + added + choices[position + count..]
    return
  }

  :submenu(inner) = edit choices[position].target else panic("a place only passes through submenus")
  splice(edit inner, place[1..], count, added, room)
}

const overflow_name = "more options"

// The length is a guess, for the manager to correct.
fn overflow_menu(choices: [Choice]) -> Choice {
  words = prompt.default_words(overflow_name)
  Choice { name: overflow_name, prompt: Prompt { words, length: 25 }, target: :submenu(choices) }
}

// Adds a choice at the end of the menu at `place`. If that's full, its last digit leads on to more
// options.
pub fn append(edit choices: List<Choice>, place: [Size], take choice: Choice, room: Size) {
  if place is [position, ..] {
    :submenu(inner) =
      edit choices[position].target else panic("a place only passes through submenus")
    return append(edit inner, place[1..], choice, room)
  }

  if choices.size < room { return choices.push(choice) }
  edit last = choices[choices.size - 1]
  if last.name == overflow_name and edit last.target is :submenu(inner) {
    return append(edit inner, [], choice, room)
  }

  last = overflow_menu([last, choice])
}
