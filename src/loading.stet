// Brings a design up to date with a later file of reasons.
part proofs/loading

import unicode
import ./additions { Additions }
import ./design { Design }
import ./keypad { Keypad }
import ./memory { Memory, has_my_prompt, remembers, repeats }
import ./menu { Menu, is_rearranged, is_relabeled, keeps_standings, loses_nothing }
import ./prompt { Prompt }
import ./sheet { Entry, Mistake }
import ./timing { Row }
import ./tree { Label, Place }

// A prompt of the manager's, and what the file would make of it.
pub data Override { row: Row, replacement: Prompt }

// What loading a later file would do.
pub data Update {
  design: Design,
  // The names of the new reasons.
  added: List<Text>,
  // The reasons that the file leaves out, which stay as they were.
  unlisted: List<Row>,
  // How many of the manager's prompts stay because their rows repeat.
  kept: Size,
  overrides: List<Override>,
}

// A reason that's respelled or split looks like this, and its callers would count twice.
pub fn Update.may_count_twice(self) -> Bool { not @added.is_empty() and not @unlisted.is_empty() }

pub fn Update.needs_consent(self) -> Bool { not @overrides.is_empty() or @may_count_twice() }

// Whether the label has the row's calls. Unless the row repeats, it also has its length, and any
// words that it gives.
pub spec fn is_up_to_date(label: Label, entry: Entry, memory: Memory) -> Bool {
  has_prompt = label.prompt.length == entry.length
    and (entry.words is none or entry.words == some(label.prompt.words))
  entry.kind is :reason(calls)
    and label.calls == some(Int(calls))
    and (has_prompt or repeats(entry, memory))
}

pub spec fn keeps_greeting(before: Menu, after: Menu, entries: [Entry]) -> Bool {
  had = before.greeting else return true
  has = after.greeting else return false
  has.words == had.words
    or any entry in entries { entry.kind is :greeting and entry.words == some(has.words) }
}

// Whether the menu has a reason with this name key.
pub spec fn has_reason(menu: Menu, key: Text) -> Bool {
  any place: Place {
    tree.label_at(menu.choices, place) is some(label)
      and label.calls is not none
      and unicode.name_key(label.name) == key
  }
}

pub spec fn lists_reason(entries: [Entry], name: Text) -> Bool {
  any entry in entries {
    entry.kind is :reason(_) and unicode.name_key(entry.name) == unicode.name_key(name)
  }
}

// Whether the menu has this reason or submenu, whatever its calls, and with this prompt.
pub spec fn offers(menu: Menu, label: Label, prompt: Prompt) -> Bool {
  any other: Label {
    tree.copies_in_menu(menu.choices, other) > 0
      and other.name == label.name
      and (other.calls is none) == (label.calls is none)
      and other.prompt == prompt
  }
}

// Whether each of the manager's prompts is still in `after`, and the file doesn't both add a reason
// and leave one out.
pub spec fn spoils_nothing(design: Design, entries: [Entry], after: Menu) -> Bool {
  keeps_mine = every place: Place {
    if tree.label_at(design.menu.choices, place) is some(label)
        and has_my_prompt(label, design.memory) {
      offers(after, label, label.prompt)
    }
  }

  adds_none = every entry in entries {
    if entry.kind is :reason(_) { has_reason(design.menu, unicode.name_key(entry.name)) }
  }

  lists_all = every place: Place {
    if tree.label_at(design.menu.choices, place) is some(label) and label.calls is not none {
      lists_reason(entries, label.name)
    }
  }

  keeps_mine and (adds_none or lists_all)
}

// A later file changes counts and prompts, and adds reasons. It doesn't rearrange anything.
pub fn update(design: Design, entries: [Entry]) -> Update fails Mistake {
  proved require sheet.has_unique_names(entries) and sheet.has_parents_first(entries)
  claim if succeeds { loses_nothing(design.menu, result.design.menu) }
  claim if succeeds {
    identical(result.design, Design {
      ..design,
      menu: result.design.menu,
      memory: result.design.memory,
    })
  }

  // Each of the file's reasons is in the menu, with its new count.
  claim if succeeds {
    every entry in entries {
      if entry.kind is :reason(_) {
        any label: Label {
          tree.copies_in_menu(result.design.menu.choices, label) > 0
            and unicode.name_key(label.name) == unicode.name_key(entry.name)
            and is_up_to_date(label, entry, design.memory)
        }
      }
    }
  }

  // One that it leaves out keeps its prompt and its count, and is listed with that count.
  claim if succeeds {
    every place: Place {
      if tree.label_at(design.menu.choices, place) is some(label)
          and label.calls is some(calls)
          and not lists_reason(entries, label.name) {
        tree.copies_in_menu(result.design.menu.choices, label) > 0
          and any row in result.unlisted { row.name == label.name and row.calls == calls }
      }
    }
  }

  // One that's new is listed too.
  claim if succeeds {
    every entry in entries {
      if entry.kind is :reason(_) {
        has_reason(design.menu, unicode.name_key(entry.name)) or result.added.has(entry.name)
      }
    }
  }

  // A row that repeats leaves its reason's or its submenu's prompt alone.
  claim if succeeds {
    every place: Place {
      every entry in entries {
        if tree.label_at(design.menu.choices, place) is some(label)
            and entry.is_choice()
            and unicode.name_key(entry.name) == unicode.name_key(label.name)
            and repeats(entry, design.memory) {
          offers(result.design.menu, label, label.prompt)
        }
      }
    }
  }

  // Each of the manager's prompts stays, or is listed with what takes its place.
  claim if succeeds {
    every place: Place {
      if tree.label_at(design.menu.choices, place) is some(label)
          and has_my_prompt(label, design.memory) {
        offers(result.design.menu, label, label.prompt) or any each in result.overrides {
          each.row.place == place
            and each.row.prompt == label.prompt
            and offers(result.design.menu, label, each.replacement)
        }
      }
    }
  }

  claim if succeeds and not result.needs_consent() {
    spoils_nothing(design, entries, result.design.menu)
  }

  // Loading it again would change no prompt.
  claim if succeeds { remembers(result.design.memory, entries) }

  // It alters no list or hold that's already there.
  claim if succeeds { keeps_standings(design.menu, result.design.menu) }

  // The greeting keeps its words, unless the file gives others.
  claim if succeeds { keeps_greeting(design.menu, result.design.menu, entries) }

  var menu = design.menu, listed = Map<Text, Entry>()
  for at, entry in entries {
    invariant menu.choices == design.menu.choices and menu.keypad == design.menu.keypad
    invariant keeps_greeting(design.menu, menu, entries)
    invariant every key, each in listed { entries.has(each) and key == unicode.name_key(each.name) }
    invariant every i in 0..at {
      if entries[i].is_choice() {
        listed.get(unicode.name_key(entries[i].name)) == some(entries[i])
      }
    }

    match entry.kind {
      :greeting => menu = menu.with_greeting(next_greeting(design.menu, entry))
      :reserved(digit) => check_unchanged(menu.keypad, entry, digit)
      :reason(_) | :submenu => listed[unicode.name_key(entry.name)] = entry
    }
  }

  revision = revise_all(menu, listed, design.memory)
  menu = copy revision.menu
  prove every place: Place {
    if tree.label_at(design.menu.choices, place) is some(label) {
      tree.copies_in_menu(menu.choices, label_after(label, listed, design.memory)) > 0
    }
  } by {
    if tree.label_at(design.menu.choices, place) is some(label) {
      tree.is_counted(menu.choices, place, label_after(label, listed, design.memory))
    }
  }

  additions = Additions.new(menu, entries, revision.known)
  menu = additions.placed_in(menu)
  memory = memory_after(design, menu, entries)
  Update {
    design: Design { ..design, menu, memory },
    added: additions.reason_names(),
    unlisted: revision.unlisted,
    kept: revision.kept,
    overrides: revision.overrides,
  }
}

// Remembers the rows of a later file, which has turned the design's menu into `after`.
fn memory_after(design: Design, after: Menu, entries: [Entry]) -> Memory {
  proved require sheet.has_unique_names(entries)
  claim remembers(result, entries)

  made = choices_in(after).difference(choices_in(design.menu))
  var memory = design.memory
  for at, entry in entries {
    invariant remembers(memory, entries[..at])

    is_new = made.has((entry.is_reason(), unicode.name_key(entry.name)))
    if entry.is_choice() { memory.remember(entry, is_new) }
  }

  memory
}

// Each item says whether a choice is a reason, and has its name key.
fn choices_in(menu: Menu) -> Set<(Bool, Text)> {
  Set.of(timing.outline(menu).map(row => (row.is_reason, unicode.name_key(row.name))))
}

// `known` has the name key of each reason in the menu.
data Revision {
  menu: Menu,
  known: Set<Text>,
  unlisted: List<Row>,
  kept: Size,
  overrides: List<Override>,
}

// Revises each choice that has a row in `listed`, which goes by name key.
fn revise_all(before: Menu, listed: Map<Text, Entry>, memory: Memory) -> Revision {
  proved require every key, each in listed { key == unicode.name_key(each.name) }
  claim is_rearranged(before, result.menu) and result.menu.greeting == before.greeting
  claim keeps_standings(before, result.menu)
  claim every place: Place {
    if tree.label_at(before.choices, place) is some(label) {
      tree.label_at(result.menu.choices, place) == some(label_after(label, listed, memory))
    }
  }

  claim every key in result.known { has_reason(before, key) }
  claim every place: Place {
    if tree.label_at(before.choices, place) is some(label) {
      is_noted(result, place, label, listed, memory)
    }
  }

  var menu = before, known = Set<Text>(), kept: Size = 0
  var unlisted = List<Row>(), overrides = List<Override>()
  rows = timing.outline(before)
  for at, row in rows {
    invariant is_rearranged(before, menu) and menu.greeting == before.greeting
    invariant keeps_standings(before, menu)
    invariant every place: Place {
      if tree.label_at(before.choices, place) is some(label) {
        tree.label_at(menu.choices, place) == some(label)
          or tree.label_at(menu.choices, place) == some(label_after(label, listed, memory))
      }
    }

    invariant every done in rows[..at] {
      tree.label_at(menu.choices, done.place)
        == some(label_after(timing.item_of(done).label, listed, memory))
    }

    invariant every key in known { has_reason(before, key) }
    invariant every done in rows[..at] {
      is_noted(
        Revision { menu: before, known, unlisted, kept: 0, overrides },
        done.place,
        timing.item_of(done).label,
        listed,
        memory,
      )
    }

    prove tree.label_at(before.choices, row.place) == some(timing.item_of(row).label)

    key = unicode.name_key(row.name)
    if row.is_reason { known.add(key) }
    if listed.get(key) is some(entry) and entry.is_reason() == row.is_reason {
      is_repeated = memory.is_repeated(entry)
      prompt = if is_repeated {
        row.prompt
      } else {
        Prompt { words: entry.words else row.prompt.words, length: entry.length }
      }

      menu = revised(menu, row.place, prompt, entry.kind)
      if memory.is_mine(row.name, row.is_reason, row.prompt) {
        if is_repeated { kept += 1 }
        if prompt != row.prompt { overrides.push(Override { row, replacement: prompt }) }
      }
    } else if row.is_reason {
      unlisted.push(row)
    }
  }

  Revision { menu, known, unlisted, kept, overrides }
}

// A row's name may be the greeting itself or only a label for it, so it can't replace other words.
fn next_greeting(menu: Menu, entry: Entry) -> Prompt {
  greeting = entry.prompt()
  if entry.words is none and menu.greeting is some(had) and had.words != greeting.words {
    message = "give the greeting's words, since this row's name isn't what callers hear now"
    fail Mistake { line: entry.line, message }
  }

  greeting
}

fn check_unchanged(keys: Keypad, entry: Entry, digit: keypad.Digit) {
  if keys.reserved.any(each => each.digit == digit and each.prompt.words == entry.prompt().words) {
    return
  }

  message = "digit {digit} isn't reserved for that, and reserved digits never change"
  fail Mistake { line: entry.line, message }
}

fn revised(take menu: Menu, place: Place, prompt: Prompt, kind: sheet.Kind) -> Menu {
  claim is_rearranged(menu, result) and keeps_standings(menu, result)
  claim tree.label_at(menu.choices, place) is some(label)
    and is_relabeled(menu, result, place, Label {
      name: label.name,
      prompt,
      calls: if kind is :reason(calls) { some(Int(calls)) } else { label.calls },
    })

  reworded = menu.with_prompt(place, prompt)
  if kind is :reason(calls) { reworded.with_calls(place, calls) } else { reworded }
}
