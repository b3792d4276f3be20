// Menus for the tests, and ways to read them back.
import ../advice
import ../checklist { Checklist }
import ../design { Design }
import ../keypad { Digit, Keypad, Reserved }
import ../menu { Menu }
import ../prompt { Length, Prompt }
import ../timing { Row }
import ../tree { Calls, Choice }

pub const example: Str = embed "../../example.csv"

pub const three_reasons = "name,calls,seconds\nsales,10,5\noutages,100,2\nfees,1,2\n"

pub fn prompt_for(name: Str, length: Length) -> Prompt { Prompt { words: "For {name}", length } }

pub fn reason(name: Str, length: Length, calls: Calls) -> Choice {
  Choice { name, prompt: prompt_for(name, length), target: :reason(calls) }
}

// A reason whose length and calls don't matter.
pub fn plain(name: Str) -> Choice { reason(name, 10, 1) }

pub fn held(choice: Choice) -> Choice { Choice { ..choice, is_held: true } }

pub fn submenu(name: Str, length: Length, choices: [Choice]) -> Choice {
  Choice { name, prompt: prompt_for(name, length), target: :submenu(choices) }
}

// The free digits are 1, 3, 4 and 5.
pub fn four_free() -> Keypad {
  digits: List<Digit> = [2, 6, 7, 8, 9, 0]
  Keypad.new(digits.map(digit => Reserved {
    digit,
    prompt: prompt_for("desk {digit}", 20),
  })) catch _ {
    panic("those digits differ")
  }
}

// The greeting takes 10 seconds.
pub fn menu_of(choices: [Choice]) -> Menu {
  Menu.of(four_free(), Prompt { words: "Welcome.", length: 100 }, choices)
    else panic("the choices don't fit")
}

pub fn carrier() -> Menu {
  menu_of([
    reason("sales", 50, 10),
    submenu("billing", 30, [reason("refunds", 40, 20), reason("payments", 25, 300)]),
    reason("outages", 20, 100),
  ])
}

pub fn recorded_carrier() -> Design {
  Design { menu: carrier() }.with_script_waiting().with_script_recorded()
}

// Writes a menu as in "a b(c d) *e", where e is held.
pub fn sketch(choices: [Choice]) -> Text {
  choices
    .map(choice => {
      name = if choice.is_held { "*{choice.name}" } else { copy choice.name }
      if choice.target is :submenu(inner) { "{name}({sketch(inner)})" } else { name }
    })
    .join(" ")
}

pub type Pick = Int where 0 <= it <= 30
pub type Short = Int where 1 <= it <= 9
pub type Few = Int where 0 <= it <= 20

// A step in growing a menu. Small numbers make ties common.
pub type Growth = add(Pick, Short, Few) | add_large(Pick, Length, Calls) | nest(Pick, Short)

// Builds a menu from generated steps. One that would overfill a menu is left out.
pub fn grown(steps: [Growth]) -> Menu {
  var menu = menu_of([reason("first", 5, 5)])
  for number, step in steps.first_items(20) {
    menu = match step {
      :add(pick, length, calls) => with_added(menu, pick, reason("r{number}", length, calls))
      :add_large(pick, length, calls) => with_added(menu, pick, reason("r{number}", length, calls))
      :nest(pick, length) => {
        menu.nested(picked(menu, pick), "m{number}", prompt_for("m{number}", length))
      }
    }
  }

  with_starting_lists(menu)
}

pub fn with_starting_lists(menu: Menu) -> Menu { menu_of(without_lists(menu.choices)) }

fn without_lists(choices: [Choice]) -> List<Choice> {
  choices.map(choice => Choice {
    ..choice,
    belongs_in: Frozen.of([]),
    target: if choice.target is :submenu(inner) {
      :submenu(without_lists(inner))
    } else {
      choice.target
    },
  })
}

pub fn row_named(menu: Menu, name: Str) -> Row {
  timing.outline(menu).first_where(row => row.name == name) else panic("there's no {name}")
}

pub fn picked_row(menu: Menu, pick: Pick) -> Row {
  rows = timing.outline(menu)
  rows[pick % rows.size]
}

fn picked(menu: Menu, pick: Pick) -> tree.Place { picked_row(menu, pick).place }

pub fn lines_to_record(design: Design) -> List<Text> { design.to_record().map(line => line.text) }

// Writes the list of the choice with this name in alphabetical order, as in "billing, main".
pub fn list_of(menu: Menu, name: Str) -> Text {
  row = row_named(menu, name)
  row.belongs_in.map(each => if each is :submenu(key) { key } else { "main" }).sorted().join(", ")
}

// What the manager may then do that limits the suggestions.
pub type Limit = hold(Pick) | more_options(Pick, Short) | move(Pick, Pick) | tick(Pick, Pick)

pub fn limited(take menu: Menu, limits: [Limit]) -> Menu {
  for limit in limits.first_items(12) {
    menu = match limit {
      :hold(pick) => menu.with_hold(picked(menu, pick), true)
      :more_options(pick, length) =>
        menu.nested(picked(menu, pick), "More Options", prompt_for("more options", length))
      :move(pick, to) => {
        options = advice.destinations(menu, picked(menu, pick))
        menu.moved(options[to % options.size].move) catch _ { panic("that move was offered") }
      }
      :tick(pick, offer) => toggled(menu, pick, offer)
    }
  }

  menu
}

fn toggled(menu: Menu, pick: Pick, offer: Pick) -> Menu {
  rows = timing.outline(menu)
  row = rows[pick % rows.size]
  if row.is_more_options() { return menu }
  var checklist = Checklist.new(menu, rows, row)
  checklist.selected = offer % checklist.offers.size
  checklist.toggle()
  menu.with_list(row.place, checklist.ticked)
}

fn with_added(menu: Menu, pick: Pick, choice: Choice) -> Menu {
  var choices = menu.choices
  tree.put_in(edit choices, picked(menu, pick), choice, 4) catch _ { return menu }
  menu_of(choices)
}
