// The choices of a menu, which nest.
import ./holds
import ./lists { MenuName }
import ./more_options
import ./prompt { Prompt }

// How many people call in a month.
pub type Calls = Int where 0 <= it <= 1_000_000_000

pub const calls_rule = "calls must be a whole number from 0 to 1,000,000,000"

// Commas are allowed only between thousands, since 1,5 may mean one and a half.
pub fn parse_calls(text: Str) -> Calls? {
  written = text.trim()
  number = try written.replace(",", "").parse_digits(10)
  calls = try Calls.of(number)
  if written.has(',') and written != calls.with_commas() { return none }
  calls
}

expect parse_calls("0") == 0 and parse_calls("12,000") == 12_000
expect parse_calls(each("1,5", "-1", "2.5", "1000000001", "")) is none

pub data Choice {
  name: Text,
  prompt: Prompt,
  target: Target,
  is_held: Bool = false,
  // It's empty until the choice is in a Menu. The search copies every choice many times, so it's
  // shared.
  belongs_in: Frozen<List<MenuName>> = Frozen.of([]),
}

// Where pressing a choice's digit leads.
pub type Target = reason(Calls) | submenu(List<Choice>)

// Where a choice is: its position in the main menu, then in the submenu below that, and so on.
pub type Place = List<Size>

// Whether this menu and all those under it have from 1 to `room` choices.
pub spec fn menu_fits(choices: [Choice], room: Int) -> Bool {
  1 <= choices.size <= room and every choice in choices { choice_fits(choice, room) }
}

pub spec fn choice_fits(choice: Choice, room: Int) -> Bool {
  :submenu(inner) = choice.target else return true
  1 <= inner.size <= room and every each in inner { choice_fits(each, room) }
}

// How many of the reasons in this menu, or under it, have this name.
pub spec fn times_in_menu(choices: [Choice], name: Text) -> Int {
  choices.sum(choice => times_in(choice, name))
}

pub spec fn times_in(choice: Choice, name: Text) -> Int {
  claim result >= 0

  match choice.target {
    :reason(_) => if choice.name == name { 1 } else { 0 }
    :submenu(inner) => inner.sum(each => times_in(each, name))
  }
}

// What a choice is, apart from its hold, its list and what's under it. Only a reason has calls.
pub data Label { name: Text, prompt: Prompt, calls: Int? }

pub spec fn label_of(choice: Choice) -> Label {
  calls = if choice.target is :reason(own) { some(Int(own)) } else { none }
  Label { name: choice.name, prompt: choice.prompt, calls }
}

// How many of the choices in this menu, or under it, have this label.
pub spec fn copies_in_menu(choices: [Choice], label: Label) -> Int {
  choices.sum(choice => copies_in(choice, label))
}

pub spec fn copies_in(choice: Choice, label: Label) -> Int {
  claim result >= 0

  own = if label_of(choice) == label { 1 } else { 0 }
  :submenu(inner) = choice.target else return own
  own + inner.sum(each => copies_in(each, label))
}

// A choice's hold and list, with enough to tell which choice it is.
pub data Standing { name: Text, is_reason: Bool, is_held: Bool, belongs_in: List<MenuName> }

pub spec fn standing_of(choice: Choice) -> Standing {
  Standing {
    name: choice.name,
    is_reason: choice.target is :reason(_),
    is_held: choice.is_held,
    belongs_in: choice.belongs_in.value,
  }
}

// How many of the choices in this menu, or under it, have this standing.
pub spec fn holders_in_menu(choices: [Choice], standing: Standing) -> Int {
  choices.sum(choice => holders_in(choice, standing))
}

pub spec fn holders_in(choice: Choice, standing: Standing) -> Int {
  claim result >= 0

  own = if standing_of(choice) == standing { 1 } else { 0 }
  :submenu(inner) = choice.target else return own
  own + inner.sum(each => holders_in(each, standing))
}

// A choice in an outline. The main menu's are at level 1.
pub spec data Item { level: Int, label: Label, is_held: Bool, belongs_in: List<MenuName> }

// The choices in the order that they're spoken, with a submenu's just below it.
pub spec fn items_of(choices: [Choice], level: Int) -> [Item] {
  if choices.is_empty() { return [] }
  below: [Item] = if choices[0].target is :submenu(inner) { items_of(inner, level + 1) } else { [] }
  [item_for(choices[0], level)] + below + items_of(choices[1..], level)
}

pub spec fn item_for(choice: Choice, level: Int) -> Item {
  Item {
    level,
    label: label_of(choice),
    is_held: choice.is_held,
    belongs_in: choice.belongs_in.value,
  }
}

pub spec fn calls_in_menu(choices: [Choice]) -> Int { choices.sum(choice => calls_for(choice)) }

pub spec fn calls_for(choice: Choice) -> Int {
  claim result >= 0

  match choice.target {
    :reason(calls) => calls
    :submenu(inner) => inner.sum(each => calls_for(each))
  }
}

// Returns the calls for this choice, including those for everything under it.
pub fn Choice.calls(self) -> Int {
  claim result == calls_for(self)

  match @target {
    :reason(calls) => calls
    :submenu(inner) => inner.sum(choice => choice.calls())
  }
}

pub fn Choice.is_more_options(self) -> Bool {
  @target is :submenu(_) and more_options.is_its_name(@name)
}

pub fn fits(choices: [Choice], room: Size) -> Bool {
  claim result == menu_fits(choices, room)

  if choices.is_empty() or choices.size > room { return false }
  for choice in choices {
    if choice.target is :submenu(inner) and not fits(inner, room) { return false }
  }

  true
}

// Returns the choices of the submenu at `place`. The empty place stands for the main menu.
pub fn menu_at(choices: [Choice], place: [Size]) -> [Choice] {
  [position, ..] = place else return choices
  :submenu(inner) = choices[position].target else panic("a place only passes through submenus")
  menu_at(inner, place[1..])
}

pub spec fn lookup(choices: [Choice], place: [Size]) -> Choice? {
  choice = try choices.get(try place.first())
  if place.size == 1 { return choice }
  :submenu(inner) = choice.target else return none
  lookup(inner, place[1..])
}

pub spec fn label_at(choices: [Choice], place: [Size]) -> Label? {
  label_of(try lookup(choices, place))
}

pub proof fn is_counted(choices: [Choice], place: [Size], label: Label) {
  require label_at(choices, place) == some(label)
  decreases place.size
  claim copies_in_menu(choices, label) > 0

  if place.size > 1 { is_counted(under(choices[place[0]]), place[1..], label) }
}

pub spec fn under(choice: Choice) -> [Choice] {
  if choice.target is :submenu(inner) { inner } else { [] }
}

// Lists the place of every choice, in the order that they're spoken.
pub fn places(choices: [Choice]) -> List<Place> {
  claim every place: Place {
    if lookup(choices, place) is not none { result.has(place) }
  }

  var found = List<Place>()
  for position, choice in choices {
    found.push([position])
    if choice.target is :submenu(inner) {
      found.append(places(inner).map(below => [position] + below))
    }
  }

  found
}

pub fn choice_at(choices: [Choice], place: [Size]) -> Choice {
  claim lookup(choices, place) == some(result)
  claim every room: Size {
    if menu_fits(choices, room) { choice_fits(result, room) }
  }

  claim if holds.menu_in_order(choices) { holds.choice_in_order(result) }
  claim every own: MenuName {
    if lists.menu_listed(choices, own) {
      lists.choice_listed(result, lists.menu_for(choices, place, own))
    }
  }

  choice = choices[place[0]]
  if place.size == 1 { return choice }
  :submenu(inner) = choice.target else panic("a place only passes through submenus")
  choice_at(inner, place[1..])
}

pub data Split { choice: Choice, rest: List<Choice> }

// Separates a choice from the rest. A submenu that's left empty would be a dead end, so that goes
// too.
pub fn split_at(choices: [Choice], place: [Size]) -> Split {
  var rest = copy choices
  choice = take_out(edit rest, place)
  Split { choice, rest }
}

fn take_out(edit choices: List<Choice>, place: [Size]) -> Choice {
  claim lookup(old choices, place) == some(result)
  claim every label: Label {
    copies_in_menu(choices, label) + copies_in(result, label) <= copies_in_menu(old choices, label)
  }

  claim every label: Label {
    if label.calls is not none {
      copies_in_menu(choices, label) + copies_in(result, label)
        == copies_in_menu(old choices, label)
    }
  }

  claim calls_in_menu(choices) + calls_for(result) == calls_in_menu(old choices)
  claim every room: Size {
    if menu_fits(old choices, room) {
      choice_fits(result, room) and (choices.is_empty() or menu_fits(choices, room))
    }
  }

  claim every name: Text {
    times_in_menu(choices, name) + times_in(result, name) == times_in_menu(old choices, name)
  }

  claim if holds.menu_in_order(old choices) {
    holds.menu_in_order(choices) and holds.choice_in_order(result)
  }

  claim every own: MenuName {
    if lists.menu_listed(old choices, own) {
      lists.menu_listed(choices, own)
        and lists.choice_listed(result, lists.menu_for(old choices, place, own))
    }
  }

  claim every standing: Standing {
    had = holders_in_menu(old choices, standing)
    has = holders_in_menu(choices, standing) + holders_in(result, standing)
    if standing.is_reason { has == had } else { has <= had }
  }

  position = place[0]
  if place.size == 1 { return choices.remove(position) }

  :submenu(inner) = edit choices[position].target else panic("a place only passes through submenus")
  taken = take_out(edit inner, place[1..])
  if inner.is_empty() { choices.remove(position) }
  taken
}

pub data NoFreeDigit {}

// A held choice would be spoken before one that isn't.
pub data HeldTooEarly {}

// Whether `after` is `before` with the choice at `place`, in a menu that had a digit for it.
pub spec fn is_inserted(
  before: [Choice],
  place: [Size],
  choice: Choice,
  room: Int,
  after: [Choice],
) -> Bool {
  decreases place.size

  at = place.first() else return false
  if place.size == 1 {
    return at <= before.size < room and after == before[..at] + [choice] + before[at..]
  }

  at < before.size
    and after.size == before.size
    and after[..at] == before[..at]
    and after[at + 1..] == before[at + 1..]
    and after[at].name == before[at].name
    and after[at].prompt == before[at].prompt
    and before[at].target is :submenu(inner)
    and after[at].target is :submenu(grown)
    and is_inserted(inner, place[1..], choice, room, grown)
}

// Whether the menu that `place` is in has no digit left.
pub spec fn is_full_at(choices: [Choice], place: [Size], room: Int) -> Bool {
  if place.size <= 1 { return choices.size >= room }
  choices.get(place[0])?.target is some(:submenu(inner)) and is_full_at(inner, place[1..], room)
}

// Whether this choice at `place` would put a held one ahead of one that isn't.
pub spec fn breaks_hold_at(choices: [Choice], place: [Size], is_held: Bool) -> Bool {
  at = place.first() else return false
  if place.size > 1 {
    return choices.get(at)?.target is some(:submenu(inner))
      and breaks_hold_at(inner, place[1..], is_held)
  }

  any i in 0..choices.size {
    choices[i].is_held != is_held and if is_held { i >= at } else { i < at }
  }
}

// Inserts a choice, so that it's at `place`.
pub fn put_in(edit choices: List<Choice>, place: [Size], take choice: Choice, room: Size) {
  proved require (choices.is_empty() or menu_fits(choices, room)) and choice_fits(choice, room)
  claim if fails {
    is_full_at(old choices, place, room) or breaks_hold_at(old choices, place, choice.is_held)
  }

  claim if succeeds {
    calls_in_menu(choices) == calls_in_menu(old choices) + calls_for(choice)
  }

  claim if succeeds {
    menu_fits(choices, room) and is_inserted(old choices, place, choice, room, choices)
  }

  claim if succeeds {
    every name: Text {
      times_in_menu(choices, name) == times_in_menu(old choices, name) + times_in(choice, name)
    }
  }

  claim if succeeds { lookup(choices, place) == some(choice) }
  claim if succeeds and place.size > 1 {
    label_at(choices, place[..place.size - 1]) == label_at(old choices, place[..place.size - 1])
  }

  claim if succeeds {
    every label: Label {
      copies_in_menu(choices, label)
        == copies_in_menu(old choices, label) + copies_in(choice, label)
    }
  }

  claim if succeeds and holds.menu_in_order(old choices) and holds.choice_in_order(choice) {
    holds.menu_in_order(choices)
  }

  claim every own: MenuName {
    if succeeds
        and lists.menu_listed(old choices, own)
        and lists.choice_listed(choice, lists.menu_for(old choices, place, own)) {
      lists.menu_listed(choices, own)
    }
  }

  claim every own: MenuName {
    if succeeds {
      lists.menu_for(choices, place, own) == lists.menu_for(old choices, place, own)
    }
  }

  claim if succeeds {
    every standing: Standing {
      holders_in_menu(choices, standing)
        == holders_in_menu(old choices, standing) + holders_in(choice, standing)
    }
  }

  position = place[0]
  if place.size == 1 {
    if choices.size >= room { fail NoFreeDigit {} }
    if not holds.can_go_at(choices, position, choice.is_held) { fail HeldTooEarly {} }
    return choices.insert(position, choice)
  }

  :submenu(inner) = edit choices[position].target else panic("a place only passes through submenus")
  put_in(edit inner, place[1..], choice, room)
}

// Replaces the choice at `place` with one or more others.
pub fn replace_at(edit choices: List<Choice>, place: [Size], added: [Choice], room: Size) {
  proved require menu_fits(choices, room) and menu_fits(added, room)
  claim if succeeds { menu_fits(choices, room) }
  claim if succeeds and lookup(old choices, place) is some(gone) {
    every name: Text {
      times_in_menu(choices, name) + times_in(gone, name)
        == times_in_menu(old choices, name) + times_in_menu(added, name)
    }
  }

  claim if succeeds and lookup(old choices, place) is some(gone) {
    every label: Label {
      copies_in_menu(choices, label) + copies_in(gone, label)
        == copies_in_menu(old choices, label) + copies_in_menu(added, label)
    }
  }

  claim if succeeds and lookup(old choices, place) is some(gone) {
    every standing: Standing {
      holders_in_menu(choices, standing) + holders_in(gone, standing)
        == holders_in_menu(old choices, standing) + holders_in_menu(added, standing)
    }
  }

  claim if succeeds { lookup(choices, place) == added.first() }

  claim if succeeds
      and holds.menu_in_order(old choices)
      and added.size == 1
      and holds.choice_in_order(added[0])
      and lookup(old choices, place)?.is_held == some(added[0].is_held) {
    holds.menu_in_order(choices)
  }

  claim every own: MenuName {
    if succeeds
        and lists.menu_listed(old choices, own)
        and lists.menu_listed(added, lists.menu_for(old choices, place, own)) {
      lists.menu_listed(choices, own)
    }
  }

  // Changing only a choice's label moves nothing.
  claim if succeeds
      and added.size == 1
      and lookup(old choices, place) is some(gone)
      and under(gone) == under(added[0]) {
    every other: Place {
      other == place or label_at(choices, other) == label_at(old choices, other)
    }
  }

  position = place[0]
  if place.size == 1 {
    if choices.size - 1 + added.size > room { fail NoFreeDigit {} }
    choices = choices[..position] + added + choices[position + 1..]
    return
  }

  :submenu(inner) = edit choices[position].target else panic("a place only passes through submenus")
  replace_at(edit inner, place[1..], added, room)
}
