// Why a lift loses nothing, and saves its callers just the prompts that it removes.
part of lifts

// Whether each reason is as it was, and no submenu has appeared.
spec fn has_no_new_labels(before: [Choice], after: [Choice]) -> Bool {
  every label: Label {
    had = tree.copies_in_menu(before, label)
    has = tree.copies_in_menu(after, label)
    if label.calls is none { has <= had } else { has == had }
  }
}

proof fn wrappers_add_only_prompts(choices: [Choice], place: [Size], choice: Choice) {
  require is_alone(choices, place, 1), tree.lookup(choices, place) == some(choice)
  decreases place.size
  claim tree.calls_in_menu(choices) == tree.calls_for(choice)
  claim every name: Text {
    tree.times_in_menu(choices, name) == tree.times_in(choice, name)
  }

  claim has_no_new_labels(choices, [choice])
  claim every room: Int {
    if tree.menu_fits(choices, room) { tree.choice_fits(choice, room) }
  }

  claim if holds.menu_in_order(choices) { holds.choice_in_order(choice) }
  claim every standing: Standing {
    tree.holders_in(choice, standing) <= tree.holders_in_menu(choices, standing)
  }

  claim timing.listening(choices, 0)
    == timing.listening([choice], 0) + tree.calls_for(choice) * skipped(choices, place, 1)

  if place.size > 1 {
    wrappers_add_only_prompts(tree.under(choices[0]), place[1..], choice)
    timing.delay_costs_each_caller(tree.under(choices[0]), 0, choices[0].prompt.length)
  }
}

pub proof fn higher_skips_more(choices: [Choice], place: [Size], high: Int, low: Int) {
  require 1 <= high <= low
  decreases place.size
  claim skipped(choices, place, high) >= skipped(choices, place, low)

  if place.size > 1 and choices.get(place[0]) is some(submenu) {
    higher_skips_more(tree.under(submenu), place[1..], max(high - 1, 1), max(low - 1, 1))
  }
}
