// Why every reason in a later file reaches the menu, however its submenus nest.
part of loading

spec fn keeps_labels(before: Menu, after: Menu) -> Bool {
  every label: Label {
    tree.copies_in_menu(after.choices, label) >= tree.copies_in_menu(before.choices, label)
  }
}

// Whether the menu has the row's reason, if it's for one.
spec fn has_row(choices: [Choice], entry: Entry) -> Bool {
  entry.kind is not :reason(_) or any label: Label {
    is_reason_for(entry, label) and tree.copies_in_menu(choices, label) > 0
  }
}

// Whether the row `at` is `top`, or is under it by way of the new `rows` alone.
spec fn comes_with(entries: [Entry], rows: [Size], top: Int, at: Int) -> Bool {
  decreases max(entries.size - top, 0)

  at == top or any inner in rows {
    top < inner < entries.size
      and entries[inner].parent is some(parent)
      and parent == top
      and comes_with(entries, rows, inner, at)
  }
}

// Whether the menu has each reason that comes with a row in `batch`.
spec fn has_rows(choices: [Choice], entries: [Entry], rows: [Size], batch: [Size]) -> Bool {
  every top in batch {
    every at, entry in entries {
      if comes_with(entries, rows, top, at) { has_row(choices, entry) }
    }
  }
}

spec fn joins_old_menu(entries: [Entry], rows: [Size], at: Size) -> Bool {
  not (entries.get(at)?.parent is some(parent) and rows.has(parent))
}

// Going up from any new row leads to one that joins a menu of the design's.
proof fn some_row_joins(entries: [Entry], rows: [Size], top: Size, at: Size) {
  require sheet.has_parents_first(entries), top < entries.size, rows.has(top)
  require comes_with(entries, rows, top, at)
  decreases top
  claim any row in rows {
    joins_old_menu(entries, rows, row) and comes_with(entries, rows, row, at)
  }

  if entries[top].parent is some(parent) and rows.has(parent) {
    some_row_joins(entries, rows, parent, at)
  }
}

// What a choice's row in `listed` makes of it.
spec fn label_after(label: Label, listed: Map<Text, Entry>, memory: Memory) -> Label {
  entry = listed.get(unicode.name_key(label.name)) else return label
  if (entry.kind is :reason(_)) != (label.calls is not none) { return label }
  given = Prompt { words: entry.words else label.prompt.words, length: entry.length }
  Label {
    name: label.name,
    prompt: if repeats(entry, memory) { label.prompt } else { given },
    calls: if entry.kind is :reason(calls) { some(Int(calls)) } else { none },
  }
}

// Whether the choice at `place` is in each of the revision's lists that it belongs in.
spec fn is_noted(
  revision: Revision,
  place: Place,
  label: Label,
  listed: Map<Text, Entry>,
  memory: Memory,
) -> Bool {
  key = unicode.name_key(label.name)
  replacement = label_after(label, listed, memory).prompt
  (if has_my_prompt(label, memory) and replacement != label.prompt {
    any each in revision.overrides {
      each.row.place == place
        and each.row.prompt == label.prompt
        and each.replacement == replacement
    }
  })
    and (if label.calls is some(calls) and listed.get(key)?.kind is not some(:reason(_)) {
      any row in revision.unlisted { row.name == label.name and row.calls == calls }
    })
}
