// How long callers listen, in tenths of a second.
part proofs/timing

import ./keypad { Digit }
import ./lists { MenuName }
import ./menu { Menu }
import ./more_options
import ./prompt { Prompt }
import ./tree { Choice, Place }

// The time that everyone who calls for these choices listens, if they've already listened for
// `heard`. Each caller hears the prompts up to the end of their own.
pub spec fn listening(choices: [Choice], heard: Int) -> Int {
  if choices.is_empty() { return 0 }
  wait = heard + choices[0].prompt.length
  own = match choices[0].target {
    :reason(calls) => calls * wait
    :submenu(inner) => listening(inner, wait)
  }

  own + listening(choices[1..], wait)
}

pub spec fn all_listening(menu: Menu) -> Int {
  listening(menu.choices, menu.greeting?.length else 0)
}

// Returns the time that all of a month's callers listen, added up.
pub fn total(menu: Menu) -> i128 {
  claim result == all_listening(menu)

  total_after(menu.choices, menu.greeting_length())
}

// `heard` is how long these callers have listened before the first of the choices.
fn total_after(choices: [Choice], heard: Int) -> i128 {
  claim result == listening(choices, heard)

  var sum: i128 = 0, wait = heard
  for choice in choices {
    wait += choice.prompt.length
    sum += match choice.target {
      :reason(calls) => i128(calls) * wait
      :submenu(inner) => total_after(inner, wait)
    }
  }

  sum
}

// One choice, as its callers meet it.
pub data Row {
  place: Place,
  // The menu that offers it.
  menu_title: Text,
  name: Text,
  prompt: Prompt,
  is_reason: Bool,
  is_held: Bool,
  belongs_in: Frozen<List<MenuName>>,
  calls: Int,
  // What a caller presses, starting from the main menu.
  digits: List<Digit>,
  // From the start of the call to the end of this prompt.
  wait: Int,
}

pub fn Row.digit(self) -> Digit { @digits[@digits.size - 1] }

// Returns the place of the submenu that offers it, which is empty for the main menu.
pub fn Row.above(self) -> Place { @place[..@place.size - 1] }

pub fn Row.is_more_options(self) -> Bool { not @is_reason and more_options.is_its_name(@name) }
pub fn Row.spoken(self) -> Text { @prompt.spoken_with(@digit()) }

pub const main_title = "Main menu"

pub spec fn length_of(choices: [Choice]) -> Int { choices.sum(choice => choice.prompt.length) }

// Whether a caller who presses these digits gets to the row's choice, after the row's wait.
pub spec fn leads_to(
  choices: [Choice],
  free: [Digit],
  digits: [Digit],
  heard: Int,
  row: Row,
) -> Bool {
  decreases digits.size

  if digits.is_empty() { return false }
  position = free.find(digits[0]) else return false
  choice = choices.get(position) else return false
  wait = heard + length_of(choices[..position + 1])
  if digits.size == 1 {
    return choice.name == row.name
      and (choice.target is :reason(_)) == row.is_reason
      and wait == row.wait
  }

  :submenu(inner) = choice.target else return false
  leads_to(inner, free, digits[1..], wait, row)
}

// Whether the row says what's really at `place`: that choice, the title of its menu, and the digit
// for each step. `title` is that of the menu that has these choices.
pub spec fn is_row_for(
  choices: [Choice],
  title: Text,
  free: [Digit],
  place: [Size],
  digits: [Digit],
  row: Row,
) -> Bool {
  decreases place.size

  position = place.first() else return false
  choice = choices.get(position) else return false
  if digits.is_empty() or free.get(position) != some(digits[0]) { return false }
  if place.size == 1 {
    return digits.size == 1 and row.menu_title == title and describes(row, choice)
  }

  :submenu(inner) = choice.target else return false
  is_row_for(inner, choice.name, free, place[1..], digits[1..], row)
}

pub spec fn describes(row: Row, choice: Choice) -> Bool {
  row.name == choice.name
    and row.prompt == choice.prompt
    and row.is_reason == (choice.target is :reason(_))
    and row.calls == tree.calls_for(choice)
}

// What `is_row_for` says of the last step.
proof fn last_step(
  choices: [Choice],
  title: Text,
  free: [Digit],
  place: [Size],
  digits: [Digit],
  row: Row,
) {
  require is_row_for(choices, title, free, place, digits, row)

  about is_row_for(choices, title, free, place, digits, row)

  decreases place.size

  claim tree.lookup(choices, place) is some(choice) and describes(row, choice)
  claim digits.size == place.size > 0 and digits.last() == free.get(place[place.size - 1])
  claim if place.size == 1 {
    row.menu_title == title
  } else {
    tree.lookup(choices, place[..place.size - 1]) is some(above) and row.menu_title == above.name
  }

  if place.size > 1 and choices[place[0]].target is :submenu(inner) {
    last_step(inner, choices[place[0]].name, free, place[1..], digits[1..], row)
  }
}

// The choice that a caller gets by pressing these digits.
pub spec fn dialed(choices: [Choice], free: [Digit], digits: [Digit]) -> Choice? {
  decreases digits.size

  choice = try choices.get(try free.find(try digits.first()))
  if digits.size == 1 { return choice }
  :submenu(inner) = choice.target else return none
  dialed(inner, free, digits[1..])
}

pub spec fn times_listed(rows: [Row], name: Text) -> Int {
  rows.count(row => row.is_reason and row.name == name)
}

pub spec fn item_of(row: Row) -> tree.Item {
  calls = if row.is_reason { some(row.calls) } else { none }
  tree.Item {
    level: row.place.size,
    label: tree.Label { name: row.name, prompt: row.prompt, calls },
    is_held: row.is_held,
    belongs_in: row.belongs_in.value,
  }
}

// How a caller gets to the start of a menu.
data Route { title: Text, place: Place, digits: List<Digit>, heard: Int }

// Lists every choice in the order that it's spoken, with a submenu's choices just below it.
pub fn outline(menu: Menu) -> List<Row> {
  claim result.map(row => item_of(row)) == tree.items_of(menu.choices, 1)
  claim every name: Text {
    times_listed(result, name) == tree.times_in_menu(menu.choices, name)
  }

  claim every row in result {
    leads_to(menu.choices, menu.keypad.free, row.digits, menu.greeting?.length else 0, row)
  }

  claim every row in result {
    is_row_for(menu.choices, main_title, menu.keypad.free, row.place, row.digits, row)
  }

  // Every choice has a row, even a submenu.
  claim every place: Place {
    if tree.lookup(menu.choices, place) is not none {
      any row in result { row.place == place }
    }
  }

  // The rows are just what callers can dial.
  claim every row in result {
    dialed(menu.choices, menu.keypad.free, row.digits) is some(choice) and describes(row, choice)
  }

  claim every digits: List<Digit> {
    if dialed(menu.choices, menu.keypad.free, digits) is not none {
      any row in result { row.digits == digits }
    }
  }

  var rows = List<Row>()
  start = Route { title: main_title, place: [], digits: [], heard: menu.greeting_length() }
  add_rows(edit rows, menu.choices, menu.keypad.free, start)
  rows
}

spec fn is_below(row: Row, choices: [Choice], free: [Digit], route: Route) -> Bool {
  route.digits.is_prefix_of(row.digits)
    and leads_to(choices, free, row.digits[route.digits.size..], route.heard, row)
}

spec fn is_true_below(row: Row, choices: [Choice], free: [Digit], route: Route) -> Bool {
  route.place.is_prefix_of(row.place)
    and route.digits.is_prefix_of(row.digits)
    and is_row_for(
      choices,
      route.title,
      free,
      row.place[route.place.size..],
      row.digits[route.digits.size..],
      row,
    )
}

fn add_rows(edit rows: List<Row>, choices: [Choice], free: [Digit], route: Route) {
  proved require every i in 0..free.size {
    every j in 0..i { free[i] != free[j] }
  }

  claim (old rows).is_prefix_of(rows)
  claim rows.map(row => item_of(row))
    == (old rows).map(row => item_of(row)) + tree.items_of(choices, route.place.size + 1)
  claim every name: Text {
    times_listed(rows, name) == times_listed(old rows, name) + tree.times_in_menu(choices, name)
  }

  claim every i in (old rows).size..rows.size { is_below(rows[i], choices, free, route) }
  claim every i in (old rows).size..rows.size { is_true_below(rows[i], choices, free, route) }
  claim every i in (old rows).size..rows.size {
    route.digits.is_prefix_of(rows[i].digits)
      and dialed(choices, free, rows[i].digits[route.digits.size..]) is some(choice)
      and describes(rows[i], choice)
  }

  claim every digits: List<Digit> {
    if dialed(choices, free, digits) is not none {
      any row in rows { row.digits == route.digits + digits }
    }
  }

  claim every place: Place {
    if tree.lookup(choices, place) is not none {
      any row in rows { row.place == route.place + place }
    }
  }

  var wait = route.heard
  for position, choice in choices {
    invariant wait == route.heard + length_of(choices[..position])

    invariant rows.map(row => item_of(row))
        + tree.items_of(choices[position..], route.place.size + 1)
      == (old rows).map(row => item_of(row)) + tree.items_of(choices, route.place.size + 1)

    wait += choice.prompt.length
    place = route.place + [position]
    digits = route.digits + [free[position]]
    rows.push(Row {
      place,
      menu_title: route.title,
      name: choice.name,
      prompt: choice.prompt,
      is_reason: choice.target is :reason(_),
      is_held: choice.is_held,
      belongs_in: choice.belongs_in,
      calls: choice.calls(),
      digits,
      wait,
    })

    if choice.target is :submenu(inner) {
      add_rows(edit rows, inner, free, Route { title: choice.name, place, digits, heard: wait })
    }
  }
}

// Lists the reasons that anyone calls for, longest wait first. In a tie, more calls come first.
pub fn longest_waits(rows: [Row]) -> List<Row> {
  claim every row in result { rows.has(row) and row.is_reason and row.calls > 0 }
  claim every row in rows {
    if row.is_reason and row.calls > 0 { result.has(row) }
  }

  claim every i in 1..result.size { result[i - 1].wait >= result[i].wait }

  rows.filter(row => row.is_reason and row.calls > 0).sorted_by(row => (-row.wait, -row.calls))
}
