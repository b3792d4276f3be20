// Why a flat outline reads back as the menu that it was written from.
part of saved

// Whether these choices are saved from `at` on, and their menu ends there.
spec fn has_menu_at(saved: [SavedChoice], at: Int, choices: [Choice], level: Int) -> Bool {
  items = tree.items_of(choices, level)
  end = at + items.size
  0 <= at
    and end <= saved.size
    and (every i in 0..items.size { item_of(saved[at + i]) == items[i] })
    and (end == saved.size or saved[end].level < level)
}

proof fn items_grow(choices: [Choice], last: Choice, level: Int) {
  claim tree.items_of(choices + [last], level)
    == tree.items_of(choices, level) + tree.items_of([last], level)

  if not choices.is_empty() { items_grow(choices[1..], last, level) }
}

proof fn first_choice_is_next(saved: [SavedChoice], at: Int, choices: [Choice], level: Int) {
  require has_menu_at(saved, at, choices, level), not choices.is_empty()

  about has_menu_at(saved, at, choices, level)

  spec inner = tree.under(choices[0])
  claim at < saved.size and item_of(saved[at]) == tree.item_for(choices[0], level)
  claim has_menu_at(saved, at + 1, inner, level + 1)
  claim has_menu_at(saved, at + 1 + tree.items_of(inner, level + 1).size, choices[1..], level)
  claim tree.items_of(choices, level).size
    == 1 + tree.items_of(inner, level + 1).size + tree.items_of(choices[1..], level).size
}
