// A whole phone menu, and every way to change it. A change returns a new menu, so one that's
// refused leaves nothing half done.
import ./holds
import ./keypad { Keypad }
import ./lifts
import ./lists { MenuName }
import ./more_options
import ./ordering
import ./prompt { Prompt }
import ./timing
import ./tree { Calls, Choice, Label, Place, Standing }

pub type Menu {
  pub readonly keypad: Keypad,
  pub readonly greeting: Prompt?,
  pub readonly choices: List<Choice>,
}
  // No menu offers more choices than it has free digits, and none is empty.
  claim tree.menu_fits(@choices, @keypad.free.size)
  // A menu's held choices are spoken after its others.
  claim holds.menu_in_order(@choices)
  // Every choice but a "more options" is in a menu on its list.
  claim lists.menu_listed(@choices, :main)

// Whether the digits are reserved as they were, and the same reasons are offered.
pub spec fn is_rearranged(before: Menu, after: Menu) -> Bool {
  after.keypad == before.keypad and every name: Text {
    tree.times_in_menu(after.choices, name) == tree.times_in_menu(before.choices, name)
  }
}

// Whether each reason also has the prompt and the calls that it had.
pub spec fn has_same_reasons(before: Menu, after: Menu) -> Bool {
  every label: Label {
    label.calls is none
      or tree.copies_in_menu(after.choices, label) == tree.copies_in_menu(before.choices, label)
  }
}

// Whether the digits are reserved as they were, and at least the same reasons are offered.
pub spec fn loses_nothing(before: Menu, after: Menu) -> Bool {
  after.keypad == before.keypad and every name: Text {
    tree.times_in_menu(after.choices, name) >= tree.times_in_menu(before.choices, name)
  }
}

// Whether each choice in `before` is also in `after`, with the prompt and the calls that it had.
pub spec fn keeps_labels(before: Menu, after: Menu) -> Bool {
  every label: Label {
    tree.copies_in_menu(after.choices, label) >= tree.copies_in_menu(before.choices, label)
  }
}

// Whether each choice in `before` is also in `after`, with the list and the hold that it had.
pub spec fn keeps_standings(before: Menu, after: Menu) -> Bool {
  every standing: Standing {
    tree.holders_in_menu(after.choices, standing) >= tree.holders_in_menu(before.choices, standing)
  }
}

// Whether `more` has just the greeting and the choices of `fewer`, and one more with this label.
pub spec fn has_one_more(fewer: Menu, more: Menu, extra: Label) -> Bool {
  more.greeting == fewer.greeting and every label: Label {
    tree.copies_in_menu(more.choices, label)
      == tree.copies_in_menu(fewer.choices, label) + if label == extra { 1 } else { 0 }
  }
}

// Whether the choice at `place` now has this label, and all else is as it was, and where it was.
pub spec fn is_relabeled(before: Menu, after: Menu, place: [Size], label: Label) -> Bool {
  after.greeting == before.greeting and every other: Place {
    tree.label_at(after.choices, other)
      == if other == place { some(label) } else { tree.label_at(before.choices, other) }
  }
}

// Returns none if any menu would be empty, have more choices than there are free digits, or have a
// held choice ahead of one that isn't. Choices that have no list get their starting ones.
pub fn Menu.of(take keypad: Keypad, take greeting: Prompt?, take choices: List<Choice>) -> Menu? {
  claim (result is not none)
    == (tree.menu_fits(choices, keypad.free.size) and holds.menu_in_order(choices))
  claim if result is some(menu) {
    menu.keypad == keypad and menu.greeting == greeting and lists.are_alike(choices, menu.choices)
  }

  claim if result is some(menu) and lists.menu_listed(choices, :main) { menu.choices == choices }

  if not tree.fits(choices, keypad.free.size) or not holds.in_order(choices) { return none }
  lists.complete_all(edit choices, [:main])
  Menu { keypad, greeting, choices }
}

// Returns how long everyone listens before the first choice.
pub fn Menu.greeting_length(self) -> Int { @greeting?.length else 0 }

// `to` is the place that the choice has afterward. For a lift, it's the place of a submenu that's
// above the choice now.
pub data Move { from: Place, to: Place, is_lift: Bool = false }

// Returns the moved choice, and the choices that `move.to` leads through.
pub fn Menu.split_for(self, move: Move) -> tree.Split {
  if not move.is_lift { return tree.split_at(@choices, move.from) }
  choice = tree.choice_at(@choices, move.from)
  if move.to != move.from[..move.to.size] or move.to.size < lifts.alone_from(@choices, move.from) {
    panic("a lift only replaces submenus that have nothing else")
  }

  tree.Split { choice, rest: @choices }
}

pub fn Menu.moved(self, move: Move) -> Menu {
  // No time is saved by losing callers.
  claim if succeeds {
    tree.calls_in_menu(result.choices) == tree.calls_in_menu(@choices)
  }

  claim if fails {
    split = tree.split_at(@choices, move.from)
    tree.is_full_at(split.rest, move.to, @keypad.free.size)
      or tree.breaks_hold_at(split.rest, move.to, split.choice.is_held)
  }

  claim if succeeds { is_rearranged(self, result) }

  // The choice arrives whole, with its hold. Its lists change only if its new menu isn't on its
  // own.
  claim if succeeds {
    tree.lookup(@choices, move.from) is some(taken)
      and tree.lookup(result.choices, move.to) is some(arrived)
      and lists.is_alike(taken, arrived)
      and if taken.belongs_in.has(lists.menu_for(result.choices, move.to, :main)) {
        arrived == taken
      }
  }

  // Each reason keeps its prompt and its calls. A submenu may go, but none appears or changes.
  claim if succeeds {
    result.greeting == @greeting and every label: Label {
      had = tree.copies_in_menu(@choices, label)
      has = tree.copies_in_menu(result.choices, label)
      if label.calls is none { has <= had } else { has == had }
    }
  }

  // A move to a menu on the choice's list alters no list or hold, though a submenu may go.
  claim if succeeds
      and tree.lookup(@choices, move.from) is some(taken)
      and taken.belongs_in.has(lists.menu_for(result.choices, move.to, :main)) {
    keeps_standings(result, self)
  }

  // It arrives in the menu that `move.to` led to beforehand.
  claim if succeeds and move.is_lift {
    lists.menu_for(result.choices, move.to, :main) == lists.menu_for(@choices, move.to, :main)
  }

  claim if succeeds and move.to.size > 1 {
    above = move.to[..move.to.size - 1]
    tree.label_at(result.choices, above) == tree.label_at(@split_for(move).rest, above)
  }

  tree.Split { choice, rest } = take @split_for(move)
  var choices = rest, arrival = choice
  proof lists.alike_itself(arrival)

  // The search times a move for every choice, and none of those needs this walk.
  if not arrival.belongs_in.has(lists.name_at(choices, move.to)) {
    lists.complete(edit arrival, lists.menus_above(choices, move.to))
  }

  if move.is_lift {
    lifts.lift(edit choices, move.from, move.to, arrival)
  } else {
    tree.put_in(edit choices, move.to, arrival, @keypad.free.size)
  }

  Menu { ..self, choices }
}

// Puts a new submenu where a choice is, with that choice inside it. The submenu takes its hold.
pub fn Menu.nested(self, place: [Size], name: Str, prompt: Prompt) -> Menu {
  claim is_rearranged(self, result)
  claim has_one_more(self, result, Label { name, prompt, calls: none })
  claim tree.lookup(@choices, place) is some(inside)
    and tree.lookup(result.choices, place) is some(made)
    and made.name == name
    and made.is_held == inside.is_held
    and lists.are_alike([Choice { ..inside, is_held: false }], tree.under(made))

  choice = tree.choice_at(@choices, place)
  target: tree.Target = :submenu([Choice { ..choice, is_held: false }])
  var made = Choice { name, prompt, target, is_held: choice.is_held }
  lists.complete(edit made, lists.menus_above(@choices, place))
  @replaced(place, made)
}

// Puts a submenu's choices where the submenu is, so far as holds allow.
pub fn Menu.dissolved(self, place: [Size]) -> Menu {
  claim if succeeds { is_rearranged(self, result) }
  claim if succeeds {
    tree.label_at(@choices, place) is some(gone)
      and gone.calls is none
      and has_one_more(result, self, gone)
  }

  :submenu(inner) = tree.choice_at(@choices, place).target else panic("that isn't a submenu")
  var choices = @choices, freed = copy inner
  lists.complete_all(edit freed, lists.menus_above(choices, place))
  tree.replace_at(edit choices, place, freed, @keypad.free.size)
  holds.put_last(edit choices)
  Menu { ..self, choices }
}

// Puts the menu at `place` in the order in which callers listen least, so far as holds allow.
pub fn Menu.in_best_order(self, place: [Size]) -> Menu {
  claim is_rearranged(self, result) and has_same_reasons(self, result)
  claim result.greeting == @greeting and ordering.is_reordered(@choices, place, result.choices)
  claim ordering.is_best(result.choices, place)

  // It never adds time, and it saves some unless the order was among the best already.
  spec saving = timing.all_listening(self) - timing.all_listening(result)
  claim saving >= 0 and (saving == 0) == ordering.is_best(@choices, place)

  var choices = @choices
  ordering.sort_menu(edit choices, place)
  proof ordering.sorting_keeps_rules(@choices, place, choices)
  proof ordering.sorting_saves_most(@choices, place, choices, @greeting_length())
  Menu { ..self, choices }
}

// Holds a choice last in its menu, or releases it. Either may move it.
pub fn Menu.with_hold(self, place: [Size], is_held: Bool) -> Menu {
  claim is_rearranged(self, result) and has_same_reasons(self, result)

  var choices = @choices
  choice = Choice { ..tree.choice_at(@choices, place), is_held }
  tree.replace_at(edit choices, place, [choice], @keypad.free.size) catch _ {
    panic("a hold takes no digit")
  }

  holds.put_last(edit choices)
  Menu { ..self, choices }
}

pub fn Menu.with_list(take self, place: [Size], belongs_in: [MenuName]) -> Menu {
  claim is_rearranged(self, result) and has_same_reasons(self, result)

  choice = tree.choice_at(@choices, place)
  if choice.is_more_options() { panic("a more options has no list") }
  if not belongs_in.has(lists.name_at(@choices, place)) { panic("a list has its choice's menu") }
  @replaced(place, Choice { ..choice, belongs_in: Frozen.of(copy belongs_in) })
}

pub fn Menu.with_prompt(take self, place: [Size], prompt: Prompt) -> Menu {
  claim is_rearranged(self, result) and keeps_standings(self, result)
  claim tree.label_at(@choices, place) is some(label)
    and is_relabeled(self, result, place, Label { ..label, prompt })

  @replaced(place, Choice { ..tree.choice_at(@choices, place), prompt })
}

pub fn Menu.with_calls(take self, place: [Size], calls: Calls) -> Menu {
  claim is_rearranged(self, result) and keeps_standings(self, result)
  claim tree.label_at(@choices, place) is some(label)
    and label.calls is not none
    and is_relabeled(self, result, place, Label { ..label, calls })

  choice = tree.choice_at(@choices, place)
  if choice.target is :submenu(_) { panic("a submenu has no calls of its own") }
  @replaced(place, Choice { ..choice, target: :reason(calls) })
}

// Adds choices to the menu at `place`, ahead of its held ones. What doesn't fit goes under "more
// options".
pub fn Menu.with_added(take self, place: [Size], take added: List<Choice>) -> Menu {
  proved require every choice in added {
    tree.choice_fits(choice, @keypad.free.size) and holds.choice_in_order(choice)
  }

  claim result.keypad == @keypad and result.greeting == @greeting
  claim keeps_standings(self, result)
  claim every name: Text {
    tree.times_in_menu(result.choices, name)
      == tree.times_in_menu(@choices, name) + tree.times_in_menu(added, name)
  }

  claim every label: Label {
    if label.calls is not none {
      tree.copies_in_menu(result.choices, label)
        == tree.copies_in_menu(@choices, label) + tree.copies_in_menu(added, label)
    }
  }

  claim every label: Label {
    tree.copies_in_menu(result.choices, label) >= tree.copies_in_menu(@choices, label)
  }

  lists.complete_all(edit added, lists.menus_above(@choices, place + [0]))
  more_options.add_all(edit @choices, place, added, @keypad.free.size)
  self
}

pub fn Menu.with_greeting(take self, greeting: Prompt) -> Menu {
  claim is_rearranged(self, result)
  claim result.choices == @choices and result.greeting == greeting

  Menu { ..self, greeting }
}

fn Menu.replaced(take self, place: [Size], take choice: Choice) -> Menu {
  proved require tree.choice_fits(choice, @keypad.free.size) and holds.choice_in_order(choice)
  proved require tree.lookup(@choices, place)?.is_held == some(choice.is_held)
  proved require lists.choice_listed(choice, lists.menu_for(@choices, place, :main))

  tree.replace_at(edit @choices, place, [choice], @keypad.free.size) catch _ {
    panic("swapping one choice for another takes no more digits")
  }

  self
}
