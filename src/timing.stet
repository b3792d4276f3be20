// How long callers listen, in tenths of a second.
import ./keypad { Digit }
import ./menu { Menu }
import ./prompt { Prompt }
import ./tree { Choice, Place }

// Returns the time that all of a month's callers listen, added up.
pub fn total(menu: Menu) -> i128 { total_after(menu.choices, menu.greeting_length()) }

// `heard` is how long these callers have listened before the first of the choices.
fn total_after(choices: [Choice], heard: Int) -> i128 {
  var sum: i128 = 0, wait = heard
  for choice in choices {
    wait += choice.prompt.length
    sum += match choice.target {
      :reason(calls) => i128(calls) * wait
      :submenu(inner) => total_after(inner, wait)
    }
  }

  sum
}

// One choice, as its callers meet it.
pub data Row {
  place: Place,
  // The menu that offers it.
  menu_title: Text,
  name: Text,
  prompt: Prompt,
  is_reason: Bool,
  calls: Int,
  // What a caller presses, starting from the main menu.
  digits: List<Digit>,
  // From the start of the call to the end of this prompt.
  wait: Int,
}

pub fn Row.digit(self) -> Digit { @digits[@digits.size - 1] }
pub fn Row.spoken(self) -> Text { @prompt.spoken_with(@digit()) }

pub const main_title = "Main menu"

// How a caller gets to the start of a menu.
data Route { title: Text, place: Place, digits: List<Digit>, heard: Int }

// Lists every choice in the order that it's spoken, with a submenu's choices just below it.
pub fn outline(menu: Menu) -> List<Row> {
  var rows = List<Row>()
  start = Route { title: main_title, place: [], digits: [], heard: menu.greeting_length() }
  add_rows(edit rows, menu.choices, menu.keypad.free, start)
  rows
}

fn add_rows(edit rows: List<Row>, choices: [Choice], free: [Digit], route: Route) {
  var wait = route.heard
  for position, choice in choices {
    wait += choice.prompt.length
    place = route.place + [position]
    digits = route.digits + [free[position]]
    rows.push(Row {
      place,
      menu_title: route.title,
      name: choice.name,
      prompt: choice.prompt,
      is_reason: choice.target is :reason(_),
      calls: choice.calls(),
      digits,
      wait,
    })

    if choice.target is :submenu(inner) {
      add_rows(edit rows, inner, free, Route { title: choice.name, place, digits, heard: wait })
    }
  }
}

// Lists the reasons that anyone calls for, longest wait first. In a tie, more calls come first.
pub fn longest_waits(rows: [Row]) -> List<Row> {
  rows.filter(row => row.is_reason and row.calls > 0).sorted_by(row => (-row.wait, -row.calls))
}
