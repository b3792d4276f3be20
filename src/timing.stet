// How long callers listen, in tenths of a second.
import ./keypad { Digit }
import ./menu { Menu }
import ./prompt { Prompt }
import ./tree { Choice, Place }

// Returns the time that all of a month's callers listen, added up.
pub fn total(menu: Menu) -> i128 { total_after(menu.choices, menu.greeting_length()) }

// `heard` is how long these callers have listened before the first of the choices.
fn total_after(choices: [Choice], heard: Int) -> i128 {
  var sum: i128 = 0, wait = heard
  for choice in choices {
    wait += choice.prompt.length
    sum += match choice.target {
      :reason(calls) => i128(calls) * wait
      :submenu(inner) => total_after(inner, wait)
    }
  }

  sum
}

// One choice, as its callers meet it.
pub data Row {
  place: Place,
  name: Text,
  prompt: Prompt,
  is_reason: Bool,
  calls: Int,
  // What a caller presses, starting from the main menu.
  digits: List<Digit>,
  // From the start of the call to the end of this prompt.
  wait: Int,
}

// Lists every choice in the order that it's spoken, with a submenu's choices just below it.
pub fn outline(menu: Menu) -> List<Row> {
  var rows = List<Row>()
  add_rows(edit rows, menu.choices, menu.keypad.free, [], [], menu.greeting_length())
  rows
}

fn add_rows(
  edit rows: List<Row>,
  choices: [Choice],
  free: [Digit],
  above: [Size],
  pressed: [Digit],
  heard: Int,
) {
  var wait = heard
  for position, choice in choices {
    wait += choice.prompt.length
    place = above + [position]
    digits = pressed + [free[position]]
    rows.push(Row {
      place,
      name: choice.name,
      prompt: choice.prompt,
      is_reason: choice.target is :reason(_),
      calls: choice.calls(),
      digits,
      wait,
    })

    if choice.target is :submenu(inner) { add_rows(edit rows, inner, free, place, digits, wait) }
  }
}

// Lists the reasons that anyone calls for, longest wait first. In a tie, more calls come first.
pub fn longest_waits(rows: [Row]) -> List<Row> {
  rows.filter(row => row.is_reason and row.calls > 0).sorted_by(row => (-row.wait, -row.calls))
}
