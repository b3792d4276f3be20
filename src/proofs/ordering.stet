// Why sorting a menu gives the order in which its callers listen least.
part of ordering

spec fn is_ahead(one: Choice, other: Choice) -> Bool {
  if one.is_held != other.is_held { return other.is_held }
  tree.calls_for(other) * one.prompt.length < tree.calls_for(one) * other.prompt.length
}

spec fn is_sorted(choices: [Choice]) -> Bool {
  every j in 0..choices.size {
    every i in 0..j { not is_ahead(choices[j], choices[i]) }
  }
}

pub spec fn is_sorted_at(choices: [Choice], place: [Size]) -> Bool {
  decreases place.size

  at = place.first() else return is_sorted(choices)
  choices.get(at)?.target is some(:submenu(inner)) and is_sorted_at(inner, place[1..])
}

proof fn is_valid_order(weighed: [Weighed]) {
  require every each in weighed { each.calls == tree.calls_for(each.choice) }
  claim is_strict_weak_order(weighed, (one, other) => goes_before(one, other))
}

pub proof fn sorting_keeps_rules(before: [Choice], place: [Size], after: [Choice]) {
  require is_reordered(before, place, after)
  decreases place.size
  claim is_reordered(before, place, before) and is_reordered(after, place, after)
  claim tree.calls_in_menu(after) == tree.calls_in_menu(before)
  claim every name: Text {
    tree.times_in_menu(after, name) == tree.times_in_menu(before, name)
  }

  claim every label: Label {
    tree.copies_in_menu(after, label) == tree.copies_in_menu(before, label)
  }

  claim every room: Int {
    if tree.menu_fits(before, room) { tree.menu_fits(after, room) }
  }

  claim every own: MenuName {
    if lists.menu_listed(before, own) { lists.menu_listed(after, own) }
  }

  claim if holds.menu_in_order(before) and is_sorted_at(after, place) { holds.menu_in_order(after) }

  if place.first() is some(at) {
    sorting_keeps_rules(tree.under(before[at]), place[1..], tree.under(after[at]))
  }
}

// If none of these choices is ahead of `choice`, then neither are they as a block.
proof fn block_is_no_better(choice: Choice, block: [Choice]) {
  require every each in block {
    each.is_held == choice.is_held and not is_ahead(each, choice)
  }

  claim tree.calls_in_menu(block) * choice.prompt.length
    <= tree.calls_for(choice) * timing.length_of(block)

  if not block.is_empty() { block_is_no_better(choice, block[1..]) }
}

proof fn moving_to_front_saves(block: [Choice], choice: Choice, rest: [Choice], heard: Int) {
  claim timing.listening(block + [choice] + rest, heard)
      - timing.listening([choice] + (block + rest), heard)
    == tree.calls_for(choice) * timing.length_of(block)
      - tree.calls_in_menu(block) * choice.prompt.length

  timing.listening_splits(block + [choice], rest, heard)
  timing.listening_splits(block, [choice], heard)
  timing.listening_splits(block, rest, heard + choice.prompt.length)
  timing.delay_costs_each_caller(block, heard, choice.prompt.length)
  timing.delay_costs_each_caller([choice], heard, timing.length_of(block))
}

// Any order becomes the sorted one by bringing each choice to the front in turn, at no cost.
proof fn sorted_is_best(sorted: [Choice], other: [Choice], heard: Int) {
  require is_sorted(sorted), is_permutation(other, sorted), holds.are_last(other)
  decreases sorted.size
  claim timing.listening(sorted, heard) <= timing.listening(other, heard)

  if sorted.first() is some(first) {
    if other.find(first) is some(at) {
      spec block = other[..at]
      spec rest = other[at + 1..]
      block_is_no_better(first, block)
      moving_to_front_saves(block, first, rest, heard)
      sorted_is_best(sorted[1..], block + rest, heard + first.prompt.length)
    }
  }
}

proof fn sorted_is_best_at(before: [Choice], place: [Size], sorted: [Choice], other: [Choice]) {
  require is_reordered(before, place, sorted), is_sorted_at(sorted, place)
  require is_reordered(before, place, other), holds.menu_in_order(other)
  decreases place.size
  claim timing.listening(sorted, 0) <= timing.listening(other, 0)

  if place.first() is some(at) {
    sorted_is_best_at(
      tree.under(before[at]),
      place[1..],
      tree.under(sorted[at]),
      tree.under(other[at]),
    )
    sorting_keeps_rules(tree.under(before[at]), place[1..], tree.under(sorted[at]))
    sorting_keeps_rules(tree.under(before[at]), place[1..], tree.under(other[at]))
    timing.only_submenu_changes(other, sorted, at)
  } else {
    sorted_is_best(sorted, other, 0)
  }
}

pub proof fn sorting_saves_most(before: [Choice], place: [Size], after: [Choice], heard: Int) {
  require is_reordered(before, place, after), is_sorted_at(after, place)
  require holds.menu_in_order(before)
  claim is_best(after, place)

  spec saving = timing.listening(before, heard) - timing.listening(after, heard)
  claim saving >= 0 and (saving == 0) == is_best(before, place)

  sorting_keeps_rules(before, place, after)
  timing.delay_costs_each_caller(before, 0, heard)
  timing.delay_costs_each_caller(after, 0, heard)
  sorted_is_best_at(before, place, after, before)

  // So if sorting saves nothing, no other order would have.
  prove every other: List<Choice> {
    if is_reordered(before, place, other) and holds.menu_in_order(other) {
      timing.listening(after, 0) <= timing.listening(other, 0)
    }
  } by {
    // Both are orders of the menu as it was.
    sorted_is_best_at(before, place, after, other)
  }

  // Nor can the sorted menu be bettered by reordering it again.
  prove every other: List<Choice> {
    if is_reordered(after, place, other) and holds.menu_in_order(other) {
      timing.listening(after, 0) <= timing.listening(other, 0)
    }
  } by {
    // The sorted menu is one of its own orders.
    sorted_is_best_at(after, place, after, other)
  }
}
