// Brings a design up to date with a later file of reasons.
import unicode
import ./additions { Additions }
import ./design { Design }
import ./keypad { Keypad }
import ./memory { Memory, has_my_prompt, remembers, repeats }
import ./menu { Menu, keeps_standings, loses_nothing }
import ./prompt { Prompt }
import ./revision { Override, has_reason, label_after, revise_all }
import ./sheet { Entry, Mistake }
import ./timing { Row }
import ./tree { Label, Place }

// What loading a later file would do.
pub data Update {
  design: Design,
  // The names of the new reasons.
  added: List<Text>,
  // The reasons that the file leaves out, which stay as they were.
  unlisted: List<Row>,
  // How many of the manager's prompts stay because their entries repeat.
  kept: Size,
  overrides: List<Override>,
}

// A reason that's respelled or split looks like this, and its callers would count twice.
pub fn Update.may_count_twice(self) -> Bool { not @added.is_empty() and not @unlisted.is_empty() }

pub fn Update.needs_consent(self) -> Bool { not @overrides.is_empty() or @may_count_twice() }

// Whether the label has the entry's calls. Unless the entry repeats, it also has its length, and
// any words that it gives.
pub spec fn is_up_to_date(label: Label, entry: Entry, memory: Memory) -> Bool {
  has_prompt = label.prompt.length == entry.length
    and (entry.words is none or entry.words == some(label.prompt.words))
  entry.kind is :reason(calls)
    and label.calls == some(Int(calls))
    and (has_prompt or repeats(entry, memory))
}

pub spec fn keeps_greeting(before: Menu, after: Menu, entries: [Entry]) -> Bool {
  had = before.greeting else return true
  has = after.greeting else return false
  has.words == had.words
    or any entry in entries { entry.kind is :greeting and entry.words == some(has.words) }
}

pub spec fn lists_reason(entries: [Entry], name: Text) -> Bool {
  any entry in entries {
    entry.kind is :reason(_) and unicode.name_key(entry.name) == unicode.name_key(name)
  }
}

// Whether the menu has this reason or submenu, whatever its calls, and with this prompt.
pub spec fn offers(menu: Menu, label: Label, prompt: Prompt) -> Bool {
  any other: Label {
    tree.copies_in_menu(menu.choices, other) > 0
      and other.name == label.name
      and (other.calls is none) == (label.calls is none)
      and other.prompt == prompt
  }
}

// Whether each of the manager's prompts is still in `after`, and the file doesn't both add a reason
// and leave one out.
pub spec fn spoils_nothing(design: Design, entries: [Entry], after: Menu) -> Bool {
  keeps_mine = every place: Place {
    if tree.label_at(design.menu.choices, place) is some(label)
        and has_my_prompt(label, design.memory) {
      offers(after, label, label.prompt)
    }
  }

  adds_none = every entry in entries {
    if entry.kind is :reason(_) { has_reason(design.menu, unicode.name_key(entry.name)) }
  }

  lists_all = every place: Place {
    if tree.label_at(design.menu.choices, place) is some(label) and label.calls is not none {
      lists_reason(entries, label.name)
    }
  }

  keeps_mine and (adds_none or lists_all)
}

// A later file changes counts and prompts, and adds choices. The design's own stay in their menus,
// unless one overfills, which may push its last ones under a "more options".
pub fn update(design: Design, entries: [Entry]) -> Update fails Mistake {
  proved require sheet.has_unique_names(entries) and sheet.has_parents_first(entries)
  claim if succeeds { loses_nothing(design.menu, result.design.menu) }
  claim if succeeds {
    identical(result.design, Design {
      ..design,
      menu: result.design.menu,
      memory: result.design.memory,
    })
  }

  // Each of the file's reasons is in the menu, with its new count.
  claim if succeeds {
    every entry in entries {
      if entry.kind is :reason(_) {
        any label: Label {
          tree.copies_in_menu(result.design.menu.choices, label) > 0
            and unicode.name_key(label.name) == unicode.name_key(entry.name)
            and is_up_to_date(label, entry, design.memory)
        }
      }
    }
  }

  // One that it leaves out keeps its prompt and its count, and is listed with that count.
  claim if succeeds {
    every place: Place {
      if tree.label_at(design.menu.choices, place) is some(label)
          and label.calls is some(calls)
          and not lists_reason(entries, label.name) {
        tree.copies_in_menu(result.design.menu.choices, label) > 0
          and any row in result.unlisted { row.name == label.name and row.calls == calls }
      }
    }
  }

  // One that's new is listed too.
  claim if succeeds {
    every entry in entries {
      if entry.kind is :reason(_) {
        has_reason(design.menu, unicode.name_key(entry.name)) or result.added.has(entry.name)
      }
    }
  }

  // An entry that repeats leaves its reason's or its submenu's prompt alone.
  claim if succeeds {
    every place: Place {
      every entry in entries {
        if tree.label_at(design.menu.choices, place) is some(label)
            and entry.is_choice()
            and unicode.name_key(entry.name) == unicode.name_key(label.name)
            and repeats(entry, design.memory) {
          offers(result.design.menu, label, label.prompt)
        }
      }
    }
  }

  // Each of the manager's prompts stays, or is listed with what takes its place.
  claim if succeeds {
    every place: Place {
      if tree.label_at(design.menu.choices, place) is some(label)
          and has_my_prompt(label, design.memory) {
        offers(result.design.menu, label, label.prompt) or any each in result.overrides {
          each.row.place == place
            and each.row.prompt == label.prompt
            and offers(result.design.menu, label, each.replacement)
        }
      }
    }
  }

  claim if succeeds and not result.needs_consent() {
    spoils_nothing(design, entries, result.design.menu)
  }

  // Loading it again would change no prompt.
  claim if succeeds { remembers(result.design.memory, entries) }

  // It alters no list or hold that's already there.
  claim if succeeds { keeps_standings(design.menu, result.design.menu) }

  // The greeting keeps its words, unless the file gives others.
  claim if succeeds { keeps_greeting(design.menu, result.design.menu, entries) }

  var menu = design.menu, listed = Map<Text, Entry>()
  for index, entry in entries {
    invariant menu.choices == design.menu.choices and menu.keypad == design.menu.keypad
    invariant keeps_greeting(design.menu, menu, entries)
    invariant every key, each in listed { entries.has(each) and key == unicode.name_key(each.name) }
    invariant every i in 0..index {
      if entries[i].is_choice() {
        listed.get(unicode.name_key(entries[i].name)) == some(entries[i])
      }
    }

    match entry.kind {
      :greeting => menu = menu.with_greeting(next_greeting(design.menu, entry))
      :reserved(digit) => check_unchanged(menu.keypad, entry, digit)
      :reason(_) | :submenu => listed[unicode.name_key(entry.name)] = entry
    }
  }

  revision = revise_all(menu, listed, design.memory)
  menu = copy revision.menu
  prove every place: Place {
    if tree.label_at(design.menu.choices, place) is some(label) {
      tree.copies_in_menu(menu.choices, label_after(label, listed, design.memory)) > 0
    }
  } by {
    if tree.label_at(design.menu.choices, place) is some(label) {
      tree.is_counted(menu.choices, place, label_after(label, listed, design.memory))
    }
  }

  additions = Additions.new(menu, entries, revision.known)
  menu = additions.placed_in(menu)
  memory = memory_after(design, menu, entries)
  Update {
    design: Design { ..design, menu, memory },
    added: additions.reason_names(),
    unlisted: revision.unlisted,
    kept: revision.kept,
    overrides: revision.overrides,
  }
}

// Remembers the entries of a later file, which has turned the design's menu into `after`.
fn memory_after(design: Design, after: Menu, entries: [Entry]) -> Memory {
  proved require sheet.has_unique_names(entries)
  claim remembers(result, entries)

  made = choices_in(after).difference(choices_in(design.menu))
  var memory = design.memory
  for index, entry in entries {
    invariant remembers(memory, entries[..index])

    is_new = made.has((entry.is_reason(), unicode.name_key(entry.name)))
    if entry.is_choice() { memory.remember(entry, is_new) }
  }

  memory
}

// Each item says whether a choice is a reason, and has its name key.
fn choices_in(menu: Menu) -> Set<(Bool, Text)> {
  Set.of(timing.outline(menu).map(row => (row.is_reason, unicode.name_key(row.name))))
}

// The entry's name may be the greeting itself or only a label, so it can't replace other words.
fn next_greeting(menu: Menu, entry: Entry) -> Prompt {
  greeting = entry.prompt()
  if entry.words is none and menu.greeting is some(had) and had.words != greeting.words {
    message = "give the greeting's words, since this row's name isn't what callers hear now"
    fail Mistake { line: entry.line, message }
  }

  greeting
}

fn check_unchanged(keys: Keypad, entry: Entry, digit: keypad.Digit) {
  if keys.reserved.any(each => each.digit == digit and each.prompt.words == entry.prompt().words) {
    return
  }

  message = "digit {digit} isn't reserved for that, and reserved digits never change"
  fail Mistake { line: entry.line, message }
}
