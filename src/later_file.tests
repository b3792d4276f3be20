import ./advice
import ./menu { Move }
import ./testing/samples {
  Few, Growth, Limit, Pick, Short, grown, limited, lines_to_record, list_of, reason, sketch,
}
import ./testing/sheets {
  design_from, entries_in, reasons, seven_reserved, sheet_for, today, update_from,
}
import ./tree { Choice }

test "reasons that don't fit go under more options, and need recording" {
  design = design_from(seven_reserved() + reasons(6))
  expect sketch(design.menu.choices) == "r0 r1 *more options(r2 r3 *more options(r4 r5))"
  expect lines_to_record(design).size == 7
}

test "however many reasons there are, all are kept, in order" {
  count = each(1..30)
  rows = timing.outline(design_from(seven_reserved() + reasons(count)).menu)
  expect rows.filter(row => row.is_reason).map(row => row.name)
    == List.filled_by(count, i => "r{i}")
}

test "next month's counts go to the reasons wherever they've been moved" {
  first = design_from(today)
  moved = Design { ..first, menu: first.menu.moved(Move { from: [1, 1], to: [0] }) }
  next = update_from(moved, today.replace("payments,300,2.5", "Payments,500,3"))
  expect sketch(next.design.menu.choices) == "payments sales billing(refunds) outages"
  belongs_in = moved.menu.choices[0].belongs_in
  expect next.design.menu.choices[0] == Choice { ..reason("payments", 30, 500), belongs_in }
  expect next.added.is_empty() and next.unlisted.is_empty()
}

test "a later file keeps the reasons and the words that it leaves out" {
  next = update_from(design_from(today), ",outages,7,2,,,,\n")
  expect sketch(next.design.menu.choices) == "sales billing(refunds payments) outages"
  expect next.unlisted.map(row => row.name) == ["sales", "refunds", "payments"]
  expect lines_to_record(next.design).is_empty()
}

test "a later file with no words for the greeting doesn't put the row's name in their place" {
  design = design_from("greeting,Greeting,,8,,,,Thank you for calling.\n,sales,10,5,,,,\n")
  expect update_from(design, "greeting,Greeting,,8,,,,\n,sales,20,5,,,,\n") fails Mistake {
    line: 2,
    ..,
  }
}

test "new reasons go at the end of their menus, and need recording" {
  next = update_from(
    design_from(today),
    today + ",fees,1,2,billing,,,\nmenu,travel,,2,,,,\n,sims,1,2,travel,,,\n,rates,1,2,travel,,,\n",
  )
  expect sketch(next.design.menu.choices)
    == "sales billing(refunds payments fees) outages travel(sims rates)"
  expect next.added == ["fees", "sims", "rates"] and lines_to_record(next.design).size == 4
}

test "a full menu's new reason joins its more options, wherever that's been moved" {
  first = design_from(seven_reserved() + reasons(4))
  moved = Design {
    ..first,
    menu: first.menu.with_hold([2], false).moved(Move { from: [2], to: [0] }),
  }

  expect sketch(update_from(moved, reasons(5)).design.menu.choices)
    == "more options(r2 r3 r4) r0 r1"
}

test "a later file's choices go ahead of the held ones, even in a new more options" {
  first = design_from(seven_reserved() + reasons(2))
  design = Design { ..first, menu: first.menu.with_hold([0], true) }
  (count, expected) = each(
    (3, "r1 r2 *r0"),
    (4, "r1 r2 *more options(r3 *r0)"),
    (5, "r1 r2 *more options(r3 r4 *r0)"),
    (6, "r1 r2 *more options(r3 r4 *more options(r5 *r0))"),
  )
  expect sketch(update_from(design, reasons(count)).design.menu.choices) == expected
}

test "a later file's choices get their starting lists, and the others keep theirs" {
  first = design_from(today)
  design = Design { ..first, menu: first.menu.moved(Move { from: [0], to: [0, 0] }).dissolved([0]) }
  rows = "menu,Billing,,3,,,,\nmenu,cards,,2,Billing,,,\n,visa,1,2,cards,,,\n,sales,1,5,,,,\n"
  menu = update_from(design, rows).design.menu
  expect ["Billing", "cards", "visa", "sales", "outages"].map(name => list_of(menu, name))
    == ["main", "billing, main", "billing, cards, main", "billing, main", "main"]
}

test "a more options that has its own row keeps the file's order, and isn't held" {
  design = design_from("menu,More Options,,2,,,,\n,extra,1,2,More Options,,,\n" + reasons(1))
  expect sketch(design.menu.choices) == "More Options(extra) r0"
}

// Sketches the choices in a menu of three digits that has no "more options" of its own.
fn chained(names: [Text]) -> Text {
  if names.size <= 3 { return names.join(" ") }
  "{names[0]} {names[1]} *more options({chained(names[2..])})"
}

type Room = Int where 0 <= it <= 3

// The menu has `had` choices before the file, or none if it's the first. Each of the file's reasons
// is either inside the "more options" or beside it.
test "a file's more options stays in its menu, and takes the last of the others" (
  had: Room,
  held: Room,
  before: Few,
  are_inside: List<Bool>,
  is_in_submenu: Bool,
) {
  (top, menu) = if is_in_submenu { ("menu,m,,2,,,,\n", "m") } else { ("", "") }
  unheld = max(had - held, 0)
  var others = List.filled_by(unheld, i => "r{i}"), inside = List<Text>(), rows = ""
  for number, is_inside in List.filled(before % 5, false) + [true] + are_inside {
    if is_inside and inside.is_empty() { rows.add("menu,MORE options,,2,{menu},,,\n") }
    rows.add(",n{number},1,2,{if is_inside { "MORE options" } else { menu }},,,\n")
    if is_inside { inside.push("n{number}") } else { others.push("n{number}") }
  }

  rows = seven_reserved() + top + rows
  design = if had == 0 {
    design_from(rows)
  } else {
    var first = design_from(
      seven_reserved() + top + List.filled_by(had, i => ",r{i},1,2,{menu},,,\n").join("")
    )
    for at in reverse unheld..had {
      first.menu = first.menu.with_hold(if is_in_submenu { [0, at] } else { [at] }, true)
    }

    others.append(List.filled_by(had - unheld, i => "*r{unheld + i}"))
    update_from(first, rows).design
  }

  var expected = copy others.first_items(2)
  own = "MORE options({chained(inside + others[expected.size..])})"
  expected.insert(min(unheld + before % 5, 2), own)
  expect sketch(tree.menu_at(design.menu.choices, if is_in_submenu { [0] } else { [] }))
    == expected.join(" ")
}

test "a later file can't change what a digit is reserved for, or reserve another" {
  row = each("reserved,Spanish,,2,,0,,\n", "reserved,an agent,,2,,9,,\n")
  expect update_from(design_from(today), row + ",sales,1,2,,,,\n") fails Mistake { line: 2, .. }
}

test "loading the same file again doesn't undo a move" (steps: List<Growth>) {
  rows = sheet_for(grown(steps))
  first = design_from(rows)
  best = advice.suggestions(first.menu).first() else return
  moved = Design { ..first, menu: first.menu.moved(best.move) }
  expect update_from(moved, rows)
    == Update { design: moved, added: [], unlisted: [], kept: 0, overrides: [] }
}

test "a later file's greeting row changes its length, and any words that it gives" {
  (row, words) = each(("Hello.,,6,,,,", "Hello."), ("Greeting,,6,,,,Welcome.", "Welcome."))
  next = update_from(design_from(today), "greeting,{row}\n,sales,10,5,,,,\n")
  expect next.design.menu.greeting == Prompt { words, length: 60 }
}

fn repeats_a_prompt(choices: [Choice]) -> Bool {
  Set.of(choices.map(choice => unicode.lower(choice.prompt.words))).size < choices.size
    or choices.any(choice => choice.target is :submenu(inner) and repeats_a_prompt(inner))
}

// A month's work: a choice is put first in its menu, and then a file adds reasons.
data Month { pick: Pick, added: Short }

test "no run of later files makes a menu say the same thing twice" (months: List<Month>) {
  own = each("", "menu,More Options,,2,,,,\n,extra,1,2,More Options,,,\n")
  var design = design_from(seven_reserved() + own + reasons(1)), count = 1
  for month in months.first_items(5) {
    rows = timing.outline(design.menu)
    from = rows[month.pick % rows.size].place
    if from[from.size - 1] > 0 {
      // Only a "more options" is held, and it's last, so releasing it moves nothing.
      design.menu =
        design.menu.with_hold(from, false).moved(Move { from, to: from[..from.size - 1] + [0] })
    }

    count += month.added
    design = update_from(design, reasons(count)).design
    expect not repeats_a_prompt(design.menu.choices)
  }
}

// There are few names for menus, so later files often name those that the design has.
const menu_names: List<Text> = ["m", "n", "o", "More Options"]

// A row of a file. `menu` picks the main menu or one that an earlier row has named.
data Drawn { is_menu: Bool, name: Pick, menu: Pick }

// Each submenu gets a reason at the end, which is new only the first time.
fn rows_drawn(drawn: [Drawn]) -> Text {
  var rows = seven_reserved() + ",first,1,2,,,,\n", menus: List<Text> = [""], named = Set<Text>()
  for each in drawn {
    name = if each.is_menu { copy menu_names[each.name % 4] } else { "r{each.name}" }
    if named.has(name) { continue }
    named.add(name)
    start = if each.is_menu { "menu,{name}," } else { ",{name},1" }
    rows.add("{start},2,{menus[each.menu % menus.size]},,,\n")
    if each.is_menu { menus.push(name) }
  }

  rows + menus[1..].map(name => ",in {name},1,2,{name},,,\n").join("")
}

fn name_at(menu: Menu, place: [Size]) -> Text {
  tree.choice_at(menu.choices, place).name.lower_ascii()
}

// Whether the menu at `place` is the one that the file's row stands for, or the main one if none.
fn is_given(menu: Menu, place: [Size], entries: [Entry], row: Size?) -> Bool {
  entry = entries[row else return place.is_empty()]
  if place.is_empty() or name_at(menu, place) != entry.name.lower_ascii() { return false }
  entry.name != "More Options" or is_given(menu, place[..place.size - 1], entries, entry.parent)
}

// Whether it's that menu, or is only reached from it by the "more options" of full menus.
fn is_given_or_more_options(menu: Menu, place: [Size], entries: [Entry], row: Size?) -> Bool {
  if is_given(menu, place, entries, row) { return true }
  if place.is_empty() or name_at(menu, place) != "more options" { return false }
  above = place[..place.size - 1]
  tree.menu_at(menu.choices, above).size == 3
    and is_given_or_more_options(menu, above, entries, row)
}

fn check_new_choices(before: [timing.Row], after: Menu, entries: [Entry]) {
  for entry in entries {
    if not entry.is_choice() or entry.name == "More Options" { continue }
    found = timing.outline(after).filter(row => row.name == entry.name)
    expect found.size == 1 or (found.is_empty() and not entry.is_reason())
    if found is [row] and not before.any(each => each.name == entry.name) {
      expect is_given_or_more_options(after, row.above(), entries, entry.parent)
    }
  }
}

test "each new choice is in the menu that its file gives it, or that menu's own more options" (
  first: List<Drawn>,
  months: List<(List<Limit>, Pick, List<Drawn>)>,
) {
  var design = design_from(rows_drawn(first))
  check_new_choices([], design.menu, entries_in(rows_drawn(first)))
  for (changes, dissolved, drawn) in months.first_items(4) {
    design.menu = limited(design.menu, changes)
    if timing.outline(design.menu).get(dissolved) is some(row) and not row.is_reason {
      design.menu = design.menu.dissolved(row.place) catch _ { design.menu }
    }

    before = timing.outline(design.menu)
    entries = entries_in(rows_drawn(drawn))
    design = update(design, entries).design
    check_new_choices(before, design.menu, entries)
  }
}
