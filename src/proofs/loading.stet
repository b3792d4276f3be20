// Why every reason in a file reaches the menu, however its submenus nest.
part of loading

// The row in the menu `parent` that leads to the row `at`, or is that row.
spec fn branch_to(entries: [Entry], parent: Size?, at: Int) -> Int? {
  decreases max(at, 0)
  claim if result is some(branch) { 0 <= branch <= at }

  entry = try entries.get(at)
  if entry.parent == parent { return at }
  above = try entry.parent
  if above < at { branch_to(entries, parent, above) } else { none }
}

// How many of the first `rows` rows are this reason, and are reached from the menu `parent` by a
// row before `end`.
spec fn found_under(entries: [Entry], parent: Size?, end: Int, label: Label, rows: Int) -> Int {
  decreases max(rows, 0)
  claim if end <= 0 { result == 0 }

  entry = entries.get(rows - 1) else return 0
  is_found = is_reason_for(entry, label)
    and branch_to(entries, parent, rows - 1) is some(branch)
    and branch < end
  found_under(entries, parent, end, label, rows - 1) + if is_found { 1 } else { 0 }
}

// How many of those the row `at` adds to the menu `parent`.
spec fn brought_by(entries: [Entry], parent: Size?, at: Size, label: Label, rows: Int) -> Int {
  entry = entries.get(at) else return 0
  if entry.parent != parent { return 0 }
  if entry.kind is :submenu { return found_under(entries, at, entries.size, label, rows) }
  if at < rows and is_reason_for(entry, label) { 1 } else { 0 }
}

proof fn branch_leads_on(entries: [Entry], parent: Size?, branch: Size, at: Int) {
  require sheet.has_parents_first(entries), branch < entries.size, 0 <= at < entries.size
  decreases at
  claim (branch_to(entries, parent, at) is some(found) and found == branch)
    == (entries[branch].parent == parent
      and (at == branch or branch_to(entries, branch, at) is not none))
  claim if branch_to(entries, branch, at) is not none {
    branch < at and entries[branch].kind is :submenu
  }

  claim if parent is some(menu) and branch_to(entries, parent, at) is not none { menu < at }

  if entries[at].parent is some(above) { branch_leads_on(entries, parent, branch, above) }
}

proof fn one_more_branch(entries: [Entry], parent: Size?, at: Size, label: Label, rows: Int) {
  require sheet.has_parents_first(entries), at < entries.size, 0 <= rows <= entries.size
  decreases rows
  claim found_under(entries, parent, at + 1, label, rows)
    == found_under(entries, parent, at, label, rows) + brought_by(entries, parent, at, label, rows)

  if rows > 0 {
    branch_leads_on(entries, parent, at, rows - 1)
    one_more_branch(entries, parent, at, label, rows - 1)
  }
}

proof fn main_leads_to(entries: [Entry], at: Int) {
  require sheet.has_parents_first(entries), 0 <= at < entries.size
  decreases at
  claim branch_to(entries, none, at) is not none

  if entries[at].parent is some(above) { main_leads_to(entries, above) }
}

proof fn all_are_under_main(entries: [Entry], label: Label, rows: Int) {
  require sheet.has_parents_first(entries), 0 <= rows <= entries.size
  decreases rows
  claim found_under(entries, none, entries.size, label, rows)
    == entries[..rows].count(entry => is_reason_for(entry, label))

  if rows > 0 {
    main_leads_to(entries, rows - 1)
    all_are_under_main(entries, label, rows - 1)
  }
}

spec fn keeps_labels(before: Menu, after: Menu) -> Bool {
  every label: Label {
    tree.copies_in_menu(after.choices, label) >= tree.copies_in_menu(before.choices, label)
  }
}

// Whether the menu has the row's reason, if it's for one.
spec fn has_row(choices: [Choice], entry: Entry) -> Bool {
  entry.kind is not :reason(_) or any label: Label {
    is_reason_for(entry, label) and tree.copies_in_menu(choices, label) > 0
  }
}

// Whether the row `at` is `top`, or is under it by way of the new `rows` alone.
spec fn comes_with(entries: [Entry], rows: [Size], top: Int, at: Int) -> Bool {
  decreases max(entries.size - top, 0)

  at == top or any inner in rows {
    top < inner < entries.size
      and entries[inner].parent is some(parent)
      and parent == top
      and comes_with(entries, rows, inner, at)
  }
}

// Whether the menu has each reason that comes with a row in `batch`.
spec fn has_rows(choices: [Choice], entries: [Entry], rows: [Size], batch: [Size]) -> Bool {
  every top in batch {
    every at, entry in entries {
      if comes_with(entries, rows, top, at) { has_row(choices, entry) }
    }
  }
}

spec fn joins_old_menu(entries: [Entry], rows: [Size], at: Size) -> Bool {
  not (entries.get(at)?.parent is some(parent) and rows.has(parent))
}

// Going up from any new row leads to one that joins a menu of the design's.
proof fn some_row_joins(entries: [Entry], rows: [Size], top: Size, at: Size) {
  require sheet.has_parents_first(entries), top < entries.size, rows.has(top)
  require comes_with(entries, rows, top, at)
  decreases top
  claim any row in rows {
    joins_old_menu(entries, rows, row) and comes_with(entries, rows, row, at)
  }

  if entries[top].parent is some(parent) and rows.has(parent) {
    some_row_joins(entries, rows, parent, at)
  }
}

// What a choice's row in `listed` makes of it.
spec fn label_after(label: Label, listed: Map<Text, Entry>, memory: Memory) -> Label {
  entry = listed.get(unicode.name_key(label.name)) else return label
  if (entry.kind is :reason(_)) != (label.calls is not none) { return label }
  given = Prompt { words: entry.words else label.prompt.words, length: entry.length }
  Label {
    name: label.name,
    prompt: if repeats(entry, memory) { label.prompt } else { given },
    calls: if entry.kind is :reason(calls) { some(Int(calls)) } else { none },
  }
}

// Whether the choice at `place` is in each of the revision's lists that it belongs in.
spec fn is_noted(
  revision: Revision,
  place: Place,
  label: Label,
  listed: Map<Text, Entry>,
  memory: Memory,
) -> Bool {
  key = unicode.name_key(label.name)
  replacement = label_after(label, listed, memory).prompt
  (if is_mine(label, memory) and replacement != label.prompt {
    any each in revision.overrides {
      each.row.place == place
        and each.row.prompt == label.prompt
        and each.replacement == replacement
    }
  })
    and (if label.calls is some(calls) and listed.get(key)?.kind is not some(:reason(_)) {
      any row in revision.unlisted { row.name == label.name and row.calls == calls }
    })
}
