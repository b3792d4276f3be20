// Makes a design from the rows of a CSV file, or brings one up to date with them.
part proofs/loading

import unicode
import ./design { Design }
import ./keypad { Keypad, Reserved }
import ./menu { Menu }
import ./prompt { Prompt }
import ./sheet { Entry, Mistake }
import ./timing
import ./tree { Choice, Label, Place }

// Whether the row is a reason with this name, prompt and number of calls.
pub spec fn is_reason_for(entry: Entry, label: Label) -> Bool {
  entry.kind is :reason(calls)
    and label.calls == some(calls)
    and label.name == entry.name
    and label.prompt.length == entry.length
    and if entry.words is some(words) {
      label.prompt.words == words
    } else {
      label.prompt.words == "For {entry.name}"
    }
}

// The first file describes the menu that callers hear today.
pub fn first_design(entries: [Entry]) -> Design fails Mistake {
  proved require sheet.has_parents_first(entries)

  // The menu has each of the file's reasons once, with its prompt and its calls, and no others.
  claim if succeeds {
    every label: Label {
      if label.calls is not none {
        tree.copies_in_menu(result.menu.choices, label)
          == entries.count(entry => is_reason_for(entry, label))
      }
    }
  }

  // It reserves just the digits that the file does, with the file's prompts.
  claim if succeeds {
    every each in result.menu.keypad.reserved {
      any entry in entries {
        entry.kind == :reserved(each.digit) and entry.prompt() == each.prompt
      }
    }
  }

  claim if succeeds {
    every entry in entries {
      if entry.kind is :reserved(digit) {
        any each in result.menu.keypad.reserved {
          each.digit == digit and each.prompt == entry.prompt()
        }
      }
    }
  }

  reserved = entries.filter_map(entry => {
    :reserved(digit) = entry.kind else return none
    Reserved { digit, prompt: entry.prompt() }
  })

  keys = Keypad.new(reserved) catch e { fail Mistake { line: none, message: "{e}" } }
  greeting = entries.first_where(entry => entry.kind is :greeting).map(entry => entry.prompt())
  menu = Menu.of(keys, greeting, choices_under(entries, none, keys.free.size))
    else panic("a sheet has a reason")
  prove every label: Label {
    found_under(entries, none, entries.size, label, entries.size)
      == entries.count(entry => is_reason_for(entry, label))
  } by {
    all_are_under_main(entries, label, entries.size)
  }

  Design { menu, recorded: todays_recordings(entries, keys) }
}

fn choices_under(entries: [Entry], parent: Size?, room: Size) -> List<Choice> {
  proved require room >= 2 and sheet.has_parents_first(entries)
  claim result.is_empty() or tree.menu_fits(result, room)
  claim every label: Label {
    if label.calls is not none {
      tree.copies_in_menu(result, label)
        == found_under(entries, parent, entries.size, label, entries.size)
    }
  }

  var choices = List<Choice>()
  for position, entry in entries {
    invariant every label: Label {
      if label.calls is not none {
        tree.copies_in_menu(choices, label)
          == found_under(entries, parent, position, label, entries.size)
      }
    }

    prove every label: Label {
      found_under(entries, parent, position + 1, label, entries.size)
        == found_under(entries, parent, position, label, entries.size)
          + brought_by(entries, parent, position, label, entries.size)
    } by {
      one_more_branch(entries, parent, position, label, entries.size)
    }

    if entry.parent != parent { continue }
    target: tree.Target = match entry.kind {
      :reason(calls) => :reason(calls)
      :submenu => {
        inner = choices_under(entries, position, room)
        if inner.is_empty() { panic("a sheet has no empty menu") }
        :submenu(inner)
      }
      :greeting | :reserved(_) => continue
    }

    tree.append(edit choices, [], choice_for(entry, target), room)
  }

  choices
}

fn choice_for(entry: Entry, take target: tree.Target) -> Choice {
  Choice { name: entry.name, prompt: entry.prompt(), target }
}

fn todays_recordings(entries: [Entry], keys: Keypad) -> Set<Text> {
  var lines = Set<Text>(), menus = Map<Size?, List<Entry>>()
  for entry in entries.filter(each => each.is_recorded) {
    match entry.kind {
      :greeting => lines.add(entry.prompt().words)
      :reserved(digit) => lines.add(entry.prompt().spoken_with(digit))
      :reason(_) | :submenu => menus.get_or_insert(entry.parent, []).push(entry)
    }
  }

  for _, offered in menus {
    // If there are too many, this isn't a menu that anyone hears, so its order implies no digits.
    is_possible = offered.size <= keys.free.size
    for position, entry in offered {
      implied = if is_possible { some(keys.free[position]) } else { none }
      if (entry.digit else implied) is some(digit) { lines.add(entry.prompt().spoken_with(digit)) }
    }
  }

  lines
}

// `unlisted` counts the reasons that the file left out, which stay as they were.
pub data Update { design: Design, added: Size, unlisted: Size }

pub spec fn loses_nothing(before: Menu, after: Menu) -> Bool {
  after.keypad == before.keypad and every name: Text {
    tree.times_in_menu(after.choices, name) >= tree.times_in_menu(before.choices, name)
  }
}

// A later file changes counts and prompts, and adds reasons. It doesn't rearrange anything.
pub fn update(design: Design, entries: [Entry]) -> Update fails Mistake {
  claim if succeeds { loses_nothing(design.menu, result.design.menu) }

  var menu = design.menu, listed = Map<Text, Entry>()
  for entry in entries {
    match entry.kind {
      :greeting => menu = menu.with_greeting(entry.prompt())
      :reserved(digit) => check_unchanged(menu.keypad, entry, digit)
      :reason(_) | :submenu => listed[unicode.name_key(entry.name)] = entry
    }
  }

  var known = Set<Text>(), unlisted: Size = 0
  for row in timing.outline(design.menu) {
    key = unicode.name_key(row.name)
    if row.is_reason { known.add(key) }
    if listed.get(key) is some(entry) and (entry.kind is :reason(_)) == row.is_reason {
      menu = revised(menu, row, entry)
    } else if row.is_reason {
      unlisted += 1
    }
  }

  var added: Size = 0
  for entry in entries {
    if entry.kind is :reason(calls) and not known.has(unicode.name_key(entry.name)) {
      menu = placed(menu, choice_for(entry, :reason(calls)), entry.parent, entries)
      added += 1
    }
  }

  Update { design: Design { ..design, menu }, added, unlisted }
}

fn check_unchanged(keys: Keypad, entry: Entry, digit: keypad.Digit) {
  if keys.reserved.any(each => each.digit == digit and each.prompt.words == entry.prompt().words) {
    return
  }

  message = "digit {digit} isn't reserved for that, and reserved digits never change"
  fail Mistake { line: entry.line, message }
}

fn revised(take menu: Menu, row: timing.Row, entry: Entry) -> Menu {
  prompt = Prompt { words: entry.words else row.prompt.words, length: entry.length }
  reworded = menu.with_prompt(row.place, prompt)
  if entry.kind is :reason(calls) { reworded.with_calls(row.place, calls) } else { reworded }
}

// Adds a choice to the submenu that the file puts it in, and makes that if the design has none.
fn placed(take menu: Menu, take choice: Choice, parent: Size?, entries: [Entry]) -> Menu {
  proved require tree.choice_fits(choice, menu.keypad.free.size)
  claim loses_nothing(menu, result)

  entry = entries[parent else return menu.with_added([], choice)]
  if find_submenu(menu.choices, unicode.name_key(entry.name)) is some(place) {
    return menu.with_added(place, choice)
  }

  placed(menu, choice_for(entry, :submenu([choice])), entry.parent, entries)
}

fn find_submenu(choices: [Choice], key: Str) -> Place? {
  for position, choice in choices {
    :submenu(inner) = choice.target else continue
    if unicode.name_key(choice.name) == key { return [position] }
    if find_submenu(inner, key) is some(below) { return [position] + below }
  }

  none
}
