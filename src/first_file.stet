// Makes a design from the first file of reasons, which describes the menu that callers hear today.
part proofs/first_file

import ./design { Design }
import ./keypad { Keypad, Reserved }
import ./memory { Memory, remembers }
import ./menu { Menu }
import ./more_options
import ./sheet { Entry, EntryIndex, Mistake, is_reason_for }
import ./todays_recordings
import ./tree { Choice, Label }

pub fn new_design(entries: [Entry]) -> Design fails Mistake {
  proved require sheet.has_parents_first(entries)

  // The menu has each of the file's reasons once, with its prompt and its calls, and no others.
  claim if succeeds {
    every label: Label {
      if label.calls is not none {
        tree.copies_in_menu(result.menu.choices, label)
          == entries.count(entry => is_reason_for(entry, label))
      }
    }
  }

  // It reserves just the digits that the file does, with the file's prompts.
  claim if succeeds {
    every each in result.menu.keypad.reserved {
      any entry in entries {
        entry.kind == :reserved(each.digit) and entry.prompt() == each.prompt
      }
    }
  }

  claim if succeeds {
    every entry in entries {
      if entry.kind is :reserved(digit) {
        any each in result.menu.keypad.reserved {
          each.digit == digit and each.prompt == entry.prompt()
        }
      }
    }
  }

  // Loading it again would change no prompt.
  claim if succeeds and sheet.has_unique_names(entries) { remembers(result.memory, entries) }

  reserved = entries.filter_map(entry => {
    :reserved(digit) = entry.kind else return none
    Reserved { digit, prompt: entry.prompt() }
  })

  keys = Keypad.new(reserved) catch e { fail Mistake { line: none, message: "{e}" } }
  greeting = entries.first_where(entry => entry.kind is :greeting).map(entry => entry.prompt())
  menu = Menu.of(keys, greeting, choices_under(entries, none, keys.free.size))
    else panic("a sheet has a reason")
  prove every label: Label {
    found_under(entries, none, entries.size, label, entries.size)
      == entries.count(entry => is_reason_for(entry, label))
  } by {
    all_are_under_main(entries, label, entries.size)
  }

  var memory = Memory {}
  for at, entry in entries {
    invariant if sheet.has_unique_names(entries) { remembers(memory, entries[..at]) }

    if entry.is_choice() { memory.remember(entry, is_new: true) }
  }

  Design { menu, recorded: todays_recordings.guess(entries, keys), memory }
}

fn choices_under(entries: [Entry], parent: EntryIndex?, room: Size) -> List<Choice> {
  proved require room >= 2 and sheet.has_parents_first(entries)
  claim result.is_empty() or tree.menu_fits(result, room)
  claim every label: Label {
    if label.calls is not none {
      tree.copies_in_menu(result, label)
        == found_under(entries, parent, entries.size, label, entries.size)
    }
  }

  var offered = List<Choice>()
  for index, entry in entries {
    invariant every label: Label {
      if label.calls is not none {
        tree.copies_in_menu(offered, label)
          == found_under(entries, parent, index, label, entries.size)
      }
    }

    prove every label: Label {
      found_under(entries, parent, index + 1, label, entries.size)
        == found_under(entries, parent, index, label, entries.size)
          + brought_by(entries, parent, index, label, entries.size)
    } by {
      one_more_branch(entries, parent, index, label, entries.size)
    }

    if entry.parent != parent { continue }
    target: tree.Target = match entry.kind {
      :reason(calls) => :reason(calls)
      :submenu => {
        inner = choices_under(entries, index, room)
        if inner.is_empty() { panic("a sheet has no empty menu") }
        :submenu(inner)
      }
      :greeting | :reserved(_) => continue
    }

    offered.push(entry.choice(target))
  }

  more_options.fitted(offered, room)
}
