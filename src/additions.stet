// The choices that a later file adds to a design, and the menus that they go into.
part proofs/additions

import unicode
import ./holds
import ./menu { Menu, keeps_labels, keeps_standings, loses_nothing }
import ./more_options
import ./sheet { Entry, EntryIndex, is_reason_for }
import ./tree { Choice, Label, Place }

// `entries` is the whole file, and `added` says which of them are new to the design.
pub type Additions { pub readonly entries: [Entry], pub readonly added: List<EntryIndex> }
  claim sheet.has_parents_first(@entries)
  claim every index in @added { index < @entries.size }

// Finds each reason whose name key isn't `known`, and then any submenus that the menu lacks for it.
pub fn Additions.new(menu: Menu, entries: [Entry], known: Set<Text>) -> Additions {
  from entries

  proved require sheet.has_parents_first(entries)
  claim result.entries == entries
  claim every index, entry in entries {
    if entry.kind is :reason(_) and not known.has(unicode.name_key(entry.name)) {
      result.added.has(index)
    }
  }

  var added = List<EntryIndex>()
  for index, entry in entries {
    if not entry.is_reason() or known.has(unicode.name_key(entry.name)) { continue }
    added.push(index)
    var above = entry.parent
    while above is some(parent)
        and not added.has(parent)
        and find_menu(menu, entries, parent) is none {
      added.push(parent)
      above = entries[parent].parent
    }
  }

  Additions { entries, added }
}

pub fn Additions.reason_names(self) -> List<Text> {
  @added.filter(index => @entries[index].is_reason()).map(index => @entries[index].name)
}

// Puts each new choice in the menu that the file gives it.
pub fn Additions.placed_in(self, take menu: Menu) -> Menu {
  claim loses_nothing(menu, result) and result.greeting == menu.greeting
  claim keeps_labels(menu, result) and keeps_standings(menu, result)
  claim every index in @added { has_entry(result.choices, @entries[index]) }

  spec before = menu
  batches = @batches()
  for done, batch in batches {
    invariant loses_nothing(before, menu) and menu.greeting == before.greeting
    invariant keeps_labels(before, menu) and keeps_standings(before, menu)
    invariant every each in batches[..done] { has_batch(menu.choices, self, each) }

    place =
      find_menu(menu, @entries, @entries[batch[0]].parent) else panic("a load removes no menu")
    choices = batch.map(top => @branch(top, menu.keypad.free.size))
    prove has_batch(choices, self, batch)
    menu = menu.with_added(place, choices)
  }

  prove every index in @added { has_entry(menu.choices, @entries[index]) } by {
    some_entry_joins(self, index, index)
  }

  menu
}

// Lists the new entries that join menus which the design has. They join one at a time, in order,
// but a "more options" comes first, with all that's beside it, or those would make another.
fn Additions.batches(self) -> List<List<EntryIndex>> {
  claim every index in @added {
    if joins_old_menu(self, index) {
      any batch in result { batch.has(index) }
    }
  }

  // The others are in new submenus, and come with those.
  joining = @added.filter(index => not @added.any(other => @entries[index].parent == other))
  own = joining.first_where(index => @entries[index].is_more_options())
    else return joining.map(index => [index])
  together = joining.filter(index => @entries[index].parent == @entries[own].parent)
  [together] + joining.filter(index => not together.has(index)).map(index => [index])
}

// Makes the choice for the entry `top`, with all the new choices that are under it.
fn Additions.branch(self, top: EntryIndex, room: Size) -> Choice {
  proved require room >= 2
  claim tree.choice_fits(result, room) and holds.choice_in_order(result)
  claim every index, entry in @entries {
    if comes_with(self, top, index) { has_entry([result], entry) }
  }

  if @entries[top].kind is :reason(calls) {
    choice = @entries[top].choice(:reason(calls))
    prove is_reason_for(@entries[top], tree.label_of(choice))
    return choice
  }

  below = @added.filter(index => @entries[index].parent == top)
  inner = below.map(index => @branch(index, room))
  prove has_batch(inner, self, below)
  if inner.is_empty() { panic("a submenu is made only for a new reason") }
  @entries[top].choice(:submenu(more_options.fitted(inner, room)))
}

// Finds the design's menu for this entry of the file. No entry stands for the main menu.
fn find_menu(menu: Menu, entries: [Entry], index: EntryIndex?) -> Place? {
  entry = entries[index else return some([])]
  if not entry.is_more_options() {
    return find_submenu(menu.choices, unicode.name_key(entry.name))
  }

  // Any menu may have one of those, so its name doesn't tell which it is.
  above = try find_menu(menu, entries, entry.parent)
  above + [try tree.menu_at(menu.choices, above).find_where(choice => choice.is_more_options())]
}

fn find_submenu(choices: [Choice], key: Str) -> Place? {
  for position, choice in choices {
    :submenu(inner) = choice.target else continue
    if unicode.name_key(choice.name) == key { return [position] }
    if find_submenu(inner, key) is some(below) { return [position] + below }
  }

  none
}
