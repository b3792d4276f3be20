// A menu's choices that don't fit its digits go under its "more options". That's any submenu with
// this name, in any case, whether the program, a file or the manager made it.
import unicode
import ./holds
import ./lists { MenuName }
import ./prompt { Prompt }
import ./tree { Choice, Label, Standing }

const usual_name = "more options"

// The claims' own test of the name, which shares nothing with the code's.
pub spec fn names_more_options(name: Text) -> Bool {
  name == "more options" or unicode.name_key(name) == "more options"
}

// The usual spelling is tried first, which is quicker, and doesn't need a proof to know its key.
pub fn is_its_name(name: Str) -> Bool { name == usual_name or unicode.name_key(name) == usual_name }

// Whether `after` has the choices of `before` and those added, each with its prompt, calls, list
// and hold. It may also have new submenus, but no other reasons.
pub spec fn has_gained(before: [Choice], added: [Choice], after: [Choice]) -> Bool {
  (every name: Text {
    tree.times_in_menu(after, name)
      == tree.times_in_menu(before, name) + tree.times_in_menu(added, name)
  })
    and (every label: Label {
      given = tree.copies_in_menu(before, label) + tree.copies_in_menu(added, label)
      has = tree.copies_in_menu(after, label)
      if label.calls is none { has >= given } else { has == given }
    })
    and every standing: Standing {
      tree.holders_in_menu(after, standing)
        >= tree.holders_in_menu(before, standing) + tree.holders_in_menu(added, standing)
    }
}

// Adds choices to the menu at `place`, just ahead of its held ones. What doesn't fit goes under its
// "more options", which may be one of those added.
pub fn add_all(edit choices: List<Choice>, place: [Size], added: [Choice], room: Size) {
  proved require room >= 2 and every choice in added { tree.choice_fits(choice, room) }
  proved require choices.is_empty() or tree.menu_fits(choices, room)
  claim if (old choices).is_empty() and added.is_empty() {
    choices.is_empty()
  } else {
    tree.menu_fits(choices, room)
  }

  claim has_gained(old choices, added, choices)
  claim if holds.menu_in_order(old choices)
      and every choice in added { holds.choice_in_order(choice) } {
    holds.menu_in_order(choices)
  }

  claim every own: MenuName {
    if lists.menu_listed(old choices, own)
        and lists.menu_listed(added, lists.menu_for(old choices, place + [0], own)) {
      lists.menu_listed(choices, own)
    }
  }

  if place is [position, ..] {
    :submenu(inner) =
      edit choices[position].target else panic("a place only passes through submenus")
    return add_all(edit inner, place[1..], added, room)
  }

  if not added.any(choice => choice.is_more_options()) {
    return append_all(edit choices, added, room)
  }

  // A new "more options" needs a digit even if the menu is full, so old choices may have to give
  // way. The menu becomes what it would be if they had all been offered together.
  unheld = holds.boundary(choices)
  choices = fitted(choices[..unheld] + added + choices[unheld..], room)
}

// Makes a menu of these choices, however many they are. The first ones get its digits, and the rest
// go under its "more options".
pub fn fitted(take offered: List<Choice>, room: Size) -> List<Choice> {
  proved require room >= 2 and every choice in offered { tree.choice_fits(choice, room) }
  claim if offered.is_empty() { result.is_empty() } else { tree.menu_fits(result, room) }
  claim has_gained([], offered, result)
  claim if every choice in offered { holds.choice_in_order(choice) } { holds.menu_in_order(result) }
  claim every own: MenuName {
    if lists.menu_listed(offered, own) { lists.menu_listed(result, own) }
  }

  // If a "more options" is offered too late for a digit, it takes the last one.
  if offered.find_where(choice => choice.is_more_options()) is some(position) and position >= room {
    late = offered.remove(position)
    offered.insert(room - 1, late)
  }

  var choices = List<Choice>()
  append_all(edit choices, offered, room)
  choices
}

fn append_all(edit choices: List<Choice>, added: [Choice], room: Size) {
  proved require room >= 2 and every choice in added { tree.choice_fits(choice, room) }
  proved require choices.is_empty() or tree.menu_fits(choices, room)

  for done, choice in added {
    invariant has_gained(old choices, added[..done], choices)

    append(edit choices, choice, room)
  }
}

// Adds a choice to a menu, as late as holds allow. If that's full, the choice goes under its "more
// options", which takes the last digit if there's none yet.
fn append(edit choices: List<Choice>, take choice: Choice, room: Size) {
  proved require room >= 2 and tree.choice_fits(choice, room)
  proved require choices.is_empty() or tree.menu_fits(choices, room)
  claim tree.menu_fits(choices, room) and has_gained(old choices, [choice], choices)
  claim if holds.menu_in_order(old choices) and holds.choice_in_order(choice) {
    holds.menu_in_order(choices)
  }

  claim every own: MenuName {
    if lists.menu_listed(old choices, own) and lists.choice_listed(choice, own) {
      lists.menu_listed(choices, own)
    }
  }

  if choices.size < room {
    position = if choice.is_held { choices.size } else { holds.boundary(choices) }
    return choices.insert(position, choice)
  }

  if choices.find_last_where(each => each.is_more_options()) is some(position) {
    :submenu(inner) = edit choices[position].target else panic("a more options is a submenu")
    return append(edit inner, choice, room)
  }

  edit last = choices[choices.size - 1]
  last = new_more_options(
    if last.is_held and not choice.is_held { [choice, last] } else { [last, choice] }
  )
}

// The length is a guess, for the manager to correct.
fn new_more_options(choices: [Choice]) -> Choice {
  words = prompt.default_words(usual_name)
  Choice {
    name: usual_name,
    prompt: Prompt { words, length: 25 },
    target: :submenu(choices),
    is_held: true,
  }
}
