// Why the search finds the move that saves most.
part of advice

// The cost of the opening at `place`, counted from the choice at `start`. It's none if there's no
// such opening from there on.
spec fn cost_of(
  choices: [Choice],
  start: Int,
  place: [Size],
  name: MenuName,
  mover: Mover,
  room: Int,
) -> Int? {
  decreases place.size

  at = try place.first()
  if not (0 <= start <= at <= choices.size) { return none }
  if place.size == 1 {
    if not is_open_at(choices, at, name, mover, room) { return none }
    return mover.calls * timing.length_of(choices[start..at])
      + tree.calls_in_menu(choices[at..]) * mover.length
  }

  submenu = try choices.get(at)
  :submenu(inner) = submenu.target else return none
  mover.calls * timing.length_of(choices[start..at + 1])
    + (try cost_of(inner, 0, place[1..], lists.counts_as(submenu.name, name), mover, room))
}

spec fn is_open_at(choices: [Choice], at: Int, name: MenuName, mover: Mover, room: Int) -> Bool {
  choices.size < room and mover.belongs_in.has(name) and choices.get(at - 1)?.is_held != some(true)
}

spec fn stands_for(mover: Mover, choice: Choice) -> Bool {
  mover.calls == tree.calls_for(choice)
    and mover.length == choice.prompt.length
    and mover.belongs_in == choice.belongs_in
}

spec fn is_cheapest(
  found: Opening?,
  choices: [Choice],
  start: Int,
  name: MenuName,
  mover: Mover,
  room: Int,
) -> Bool {
  (if found is some(opening) {
    cost_of(choices, start, opening.place, name, mover, room) is some(cost) and cost == opening.cost
  } else {
    true
  })
    and every place: Place {
      if cost_of(choices, start, place, name, mover, room) is some(cost) {
        found is some(opening) and opening.cost <= cost
      }
    }
}

spec fn is_exact(option: Suggestion, menu: Menu) -> Bool {
  menu.moved(option.move) returns after and option.saving == saved(menu, after)
}

proof fn opening_is_on_list(
  choices: [Choice],
  place: [Size],
  name: MenuName,
  mover: Mover,
  room: Int,
) {
  require cost_of(choices, 0, place, name, mover, room) is not none
  decreases place.size
  claim mover.belongs_in.has(lists.menu_for(choices, place, name))

  if place.size > 1 and choices[place[0]].target is :submenu(inner) {
    opening_is_on_list(
      inner,
      place[1..],
      lists.counts_as(choices[place[0]].name, name),
      mover,
      room,
    )
  }
}

// Inserting a choice adds the opening's cost, and an amount that's the same for every opening.
proof fn insertion_adds_cost(
  before: [Choice],
  place: [Size],
  choice: Choice,
  name: MenuName,
  mover: Mover,
  room: Int,
  after: [Choice],
  heard: Int,
) {
  require tree.is_inserted(before, place, choice, room, after), stands_for(mover, choice)
  require not choice.is_held and holds.menu_in_order(after)
  require choice.belongs_in.has(lists.menu_for(after, place, name))
  decreases place.size
  claim cost_of(before, 0, place, name, mover, room) is some(cost)
    and timing.listening(after, heard)
      == timing.listening(before, heard) + timing.listening([choice], heard) + cost

  at = place[0]
  earlier = timing.length_of(before[..at])
  if place.size == 1 {
    timing.listening_splits(before[..at], before[at..], heard)
    timing.listening_splits(before[..at], [choice] + before[at..], heard)
    timing.listening_splits([choice], before[at..], heard + earlier)
    timing.delay_costs_each_caller(before[at..], heard + earlier, choice.prompt.length)
    timing.delay_costs_each_caller([choice], heard, earlier)
  } else if before[at].target is :submenu(inner) and after[at].target is :submenu(grown) {
    through = earlier + before[at].prompt.length
    timing.listening_splits(before[..at], before[at..], heard)
    timing.listening_splits(before[..at], after[at..], heard)
    insertion_adds_cost(
      inner,
      place[1..],
      choice,
      lists.counts_as(before[at].name, name),
      mover,
      room,
      grown,
      heard + through,
    )
    timing.delay_costs_each_caller([choice], heard, through)
  }
}

// How the costs change when the search takes in one more choice.
proof fn step_back(
  choices: [Choice],
  at: Int,
  place: [Size],
  name: MenuName,
  mover: Mover,
  room: Int,
) {
  require 0 <= at < choices.size

  spec cost = cost_of(choices, at, place, name, mover, room)
  spec passing = mover.calls * choices[at].prompt.length
  claim if place.is_empty() or place[0] < at { cost is none }
  claim if place.size > 0 and place[0] > at {
    is_more_by(cost, cost_of(choices, at + 1, place, name, mover, room), passing)
  }

  claim if place.size == 1 and place[0] == at {
    if is_open_at(choices, at, name, mover, room) {
      cost is some(n) and n == tree.calls_in_menu(choices[at..]) * mover.length
    } else {
      cost is none
    }
  }

  claim if place.size > 1 and place[0] == at {
    if choices[at].target is :submenu(inner) {
      is_more_by(
        cost,
        cost_of(inner, 0, place[1..], lists.counts_as(choices[at].name, name), mover, room),
        passing,
      )
    } else {
      cost is none
    }
  }
}

spec fn is_more_by(cost: Int?, other: Int?, extra: Int) -> Bool {
  if other is some(less) { cost is some(more) and more == less + extra } else { cost is none }
}

// The results of a choice's allowed moves take the same time, but for their openings' costs.
proof fn move_adds_cost(menu: Menu, move: Move, split: tree.Split, mover: Mover, after: Menu) {
  require tree.split_at(menu.choices, move.from) == split
  require menu.moved(move) returns moved and moved == after, not move.is_lift
  require is_allowed(menu, move, after), stands_for(mover, split.choice)

  spec heard = menu.greeting?.length else 0
  claim cost_of(split.rest, 0, move.to, :main, mover, menu.keypad.free.size) is some(cost)
    and timing.all_listening(after)
      == timing.listening(split.rest, heard) + timing.listening([split.choice], heard) + cost

  insertion_adds_cost(
    split.rest, move.to, split.choice, :main, mover, menu.keypad.free.size, after.choices, heard,
  )
}

proof fn lift_saves(menu: Menu, move: Move, choice: Choice, after: Menu) {
  require tree.lookup(menu.choices, move.from) == some(choice)
  require menu.moved(move) returns moved and moved == after, move.is_lift
  require is_allowed(menu, move, after)
  claim move.to.size > 0
    and move.to.is_prefix_of(move.from)
    and lifts.is_alone(menu.choices, move.from, move.to.size)
  claim choice.belongs_in.has(lists.menu_for(menu.choices, move.to, :main))
  claim saved(menu, after)
    == tree.calls_for(choice) * lifts.skipped(menu.choices, move.from, move.to.size)

  timing.delay_costs_each_caller(menu.choices, 0, menu.greeting?.length else 0)
  timing.delay_costs_each_caller(after.choices, 0, menu.greeting?.length else 0)
}
