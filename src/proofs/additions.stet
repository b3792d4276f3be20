// Why every new reason in a later file reaches the menu, however its submenus nest.
part of additions

// Whether the menu has the entry's reason, if it's for one.
pub spec fn has_entry(choices: [Choice], entry: Entry) -> Bool {
  entry.kind is not :reason(_) or any label: Label {
    is_reason_for(entry, label) and tree.copies_in_menu(choices, label) > 0
  }
}

// Whether the entry `index` is `top`, or is under it by way of new entries alone.
spec fn comes_with(additions: Additions, top: Int, index: Int) -> Bool {
  decreases max(additions.entries.size - top, 0)

  index == top or any inner in additions.added {
    top < inner < additions.entries.size
      and additions.entries[inner].parent is some(parent)
      and parent == top
      and comes_with(additions, inner, index)
  }
}

// Whether the menu has each reason that comes with an entry in `batch`.
spec fn has_batch(choices: [Choice], additions: Additions, batch: [EntryIndex]) -> Bool {
  every top in batch {
    every index, entry in additions.entries {
      if comes_with(additions, top, index) { has_entry(choices, entry) }
    }
  }
}

spec fn joins_old_menu(additions: Additions, index: EntryIndex) -> Bool {
  not (additions.entries.get(index)?.parent is some(parent) and additions.added.has(parent))
}

// Going up from any new entry leads to one that joins a menu of the design's.
proof fn some_entry_joins(additions: Additions, top: EntryIndex, index: EntryIndex) {
  require additions.added.has(top), comes_with(additions, top, index)
  decreases top
  claim any joining in additions.added {
    joins_old_menu(additions, joining) and comes_with(additions, joining, index)
  }

  if additions.entries[top].parent is some(parent) and additions.added.has(parent) {
    some_entry_joins(additions, parent, index)
  }
}
