// Why every reason in the first file reaches the menu, however its submenus nest.
part of first_file

// The entry in the menu `parent` that leads to the entry `at`, or is that entry.
spec fn branch_to(entries: [Entry], parent: EntryIndex?, at: Int) -> Int? {
  decreases max(at, 0)
  claim if result is some(branch) { 0 <= branch <= at }

  entry = try entries.get(at)
  if entry.parent == parent { return at }
  above = try entry.parent
  if above < at { branch_to(entries, parent, above) } else { none }
}

// How many of the first `count` entries are this reason, and are reached from the menu `parent` by
// an entry before `end`.
spec fn found_under(
  entries: [Entry],
  parent: EntryIndex?,
  end: Int,
  label: Label,
  count: Int,
) -> Int {
  decreases max(count, 0)
  claim if end <= 0 { result == 0 }

  entry = entries.get(count - 1) else return 0
  is_found = is_reason_for(entry, label)
    and branch_to(entries, parent, count - 1) is some(branch)
    and branch < end
  found_under(entries, parent, end, label, count - 1) + if is_found { 1 } else { 0 }
}

// How many of those the entry `at` adds to the menu `parent`.
spec fn brought_by(
  entries: [Entry],
  parent: EntryIndex?,
  at: EntryIndex,
  label: Label,
  count: Int,
) -> Int {
  entry = entries.get(at) else return 0
  if entry.parent != parent { return 0 }
  if entry.kind is :submenu { return found_under(entries, at, entries.size, label, count) }
  if at < count and is_reason_for(entry, label) { 1 } else { 0 }
}

proof fn branch_leads_on(entries: [Entry], parent: EntryIndex?, branch: EntryIndex, at: Int) {
  require sheet.has_parents_first(entries), branch < entries.size, 0 <= at < entries.size
  decreases at
  claim (branch_to(entries, parent, at) is some(found) and found == branch)
    == (entries[branch].parent == parent
      and (at == branch or branch_to(entries, branch, at) is not none))
  claim if branch_to(entries, branch, at) is not none {
    branch < at and entries[branch].kind is :submenu
  }

  claim if parent is some(menu) and branch_to(entries, parent, at) is not none { menu < at }

  if entries[at].parent is some(above) { branch_leads_on(entries, parent, branch, above) }
}

proof fn one_more_branch(
  entries: [Entry],
  parent: EntryIndex?,
  at: EntryIndex,
  label: Label,
  count: Int,
) {
  require sheet.has_parents_first(entries), at < entries.size, 0 <= count <= entries.size
  decreases count
  claim found_under(entries, parent, at + 1, label, count)
    == found_under(entries, parent, at, label, count)
      + brought_by(entries, parent, at, label, count)

  if count > 0 {
    branch_leads_on(entries, parent, at, count - 1)
    one_more_branch(entries, parent, at, label, count - 1)
  }
}

proof fn main_leads_to(entries: [Entry], at: Int) {
  require sheet.has_parents_first(entries), 0 <= at < entries.size
  decreases at
  claim branch_to(entries, none, at) is not none

  if entries[at].parent is some(above) { main_leads_to(entries, above) }
}

proof fn all_are_under_main(entries: [Entry], label: Label, count: Int) {
  require sheet.has_parents_first(entries), 0 <= count <= entries.size
  decreases count
  claim found_under(entries, none, entries.size, label, count)
    == entries[..count].count(entry => is_reason_for(entry, label))

  if count > 0 {
    main_leads_to(entries, count - 1)
    all_are_under_main(entries, label, count - 1)
  }
}
