import server/scenarios
import ./design { Design }
import ./menu { Move }
import ./testing/driver {
  best_saves, load, names_in, press, quit, saved_design, saved_list, saved_row, saved_sketch, shows,
  shows_total, start, with_empty_disk, with_example,
}
import ./testing/samples { Few, Pick, Short, example, lines_to_record, sketch }
import ./testing/sheets { design_from, reasons, seven_reserved, update_from }
import ./timing

test "reasons that don't fit go under more options, and need recording" {
  design = design_from(seven_reserved() + reasons(6))
  expect sketch(design.menu.choices) == "r0 r1 *more options(r2 r3 *more options(r4 r5))"
  expect lines_to_record(design).size == 7
}

test "however many reasons there are, all are kept, in order" {
  count = each(1..30)
  rows = timing.outline(design_from(seven_reserved() + reasons(count)).menu)
  expect rows.filter(row => row.is_reason).map(row => row.name)
    == List.filled_by(count, i => "r{i}")
}

test "a full menu's new reason joins its more options, wherever that's been moved" {
  first = design_from(seven_reserved() + reasons(4))
  moved = Design {
    ..first,
    menu: first.menu.with_hold([2], false).moved(Move { from: [2], to: [0] }),
  }

  expect sketch(update_from(moved, reasons(5)).design.menu.choices)
    == "more options(r2 r3 r4) r0 r1"
}

test "a later file's choices go ahead of the held ones, even in a new more options" {
  first = design_from(seven_reserved() + reasons(2))
  design = Design { ..first, menu: first.menu.with_hold([0], true) }
  (count, expected) = each(
    (3, "r1 r2 *r0"),
    (4, "r1 r2 *more options(r3 *r0)"),
    (5, "r1 r2 *more options(r3 r4 *r0)"),
    (6, "r1 r2 *more options(r3 r4 *more options(r5 *r0))"),
  )
  expect sketch(update_from(design, reasons(count)).design.menu.choices) == expected
}

test "a more options that has its own row keeps the file's order, and isn't held" {
  design = design_from("menu,More Options,,2,,,,\n,extra,1,2,More Options,,,\n" + reasons(1))
  expect sketch(design.menu.choices) == "More Options(extra) r0"
}

// Sketches the choices in a menu of three digits that has no "more options" of its own.
fn chained(names: [Text]) -> Text {
  if names.size <= 3 { return names.join(" ") }
  "{names[0]} {names[1]} *more options({chained(names[2..])})"
}

type Room = Int where 0 <= it <= 3

// The menu has `had` choices before the file, or none if it's the first. Each of the file's reasons
// is either inside the "more options" or beside it.
test "a file's more options stays in its menu, and takes the last of the others" (
  had: Room,
  held: Room,
  before: Few,
  are_inside: List<Bool>,
  is_in_submenu: Bool,
) {
  (top, menu) = if is_in_submenu { ("menu,m,,2,,,,\n", "m") } else { ("", "") }
  unheld = max(had - held, 0)
  var others = List.filled_by(unheld, i => "r{i}"), inside = List<Text>(), rows = ""
  for number, is_inside in List.filled(before % 5, false) + [true] + are_inside {
    if is_inside and inside.is_empty() { rows.add("menu,MORE options,,2,{menu},,,\n") }
    rows.add(",n{number},1,2,{if is_inside { "MORE options" } else { menu }},,,\n")
    if is_inside { inside.push("n{number}") } else { others.push("n{number}") }
  }

  rows = seven_reserved() + top + rows
  design = if had == 0 {
    design_from(rows)
  } else {
    var first = design_from(
      seven_reserved() + top + List.filled_by(had, i => ",r{i},1,2,{menu},,,\n").join("")
    )
    for at in reverse unheld..had {
      first.menu = first.menu.with_hold(if is_in_submenu { [0, at] } else { [at] }, true)
    }

    others.append(List.filled_by(had - unheld, i => "*r{unheld + i}"))
    update_from(first, rows).design
  }

  var expected = copy others.first_items(2)
  own = "MORE options({chained(inside + others[expected.size..])})"
  expected.insert(min(unheld + before % 5, 2), own)
  expect sketch(tree.menu_at(design.menu.choices, if is_in_submenu { [0] } else { [] }))
    == expected.join(" ")
}

fn repeats_a_prompt(choices: [Choice]) -> Bool {
  Set.of(choices.map(choice => unicode.lower(choice.prompt.words))).size < choices.size
    or choices.any(choice => choice.target is :submenu(inner) and repeats_a_prompt(inner))
}

// A month's work: a choice is put first in its menu, and then a file adds reasons.
data Month { pick: Pick, added: Short }

test "no run of later files makes a menu say the same thing twice" (months: List<Month>) {
  own = each("", "menu,More Options,,2,,,,\n,extra,1,2,More Options,,,\n")
  var design = design_from(seven_reserved() + own + reasons(1)), count = 1
  for month in months.first_items(5) {
    rows = timing.outline(design.menu)
    from = rows[month.pick % rows.size].place
    if from[from.size - 1] > 0 {
      // Only a "more options" is held, and it's last, so releasing it moves nothing.
      design.menu =
        design.menu.with_hold(from, false).moved(Move { from, to: from[..from.size - 1] + [0] })
    }

    count += month.added
    design = update_from(design, reasons(count)).design
    expect not repeats_a_prompt(design.menu.choices)
  }
}

// The rest run whole copies of the program.

test "with no menus, suggestions use more options but leave it last" with scenarios {
  with_empty_disk(() => {
    app = load("name,calls,seconds\n" + List.filled_by(12, i => "r{i + 1},{i + 1}00,2\n").join(""))
    expect shows_total(app, "138,250.0") and shows(app, "0 more options held")
    expect best_saves(app, "12,950.0")
    press(app, "b")
    expect names_in("more options") == ["r10", "r11", "r12", "r1"] and best_saves(app, "14,000.0")
    press(app, "b")
    expect saved_row("r12").digits == [1] and shows_total(app, "111,300.0")
  })
}

test "a later file's reasons go ahead of a held one, which goes into more options" with scenarios {
  with_example(() => {
    first = start("menu.json")
    press(first, "l")
    quit(first)

    app = load(example + "reason,esim,1000,2,,,\nreason,ports,500,2,,,\n")
    expect shows_total(app, "1,624,125.0")
    expect saved_sketch().ends_with(" esim *more options(ports *new customers)")
    expect saved_row("esim").digits == [7] and saved_row("new customers").digits == [8, 2]
    expect saved_list("ports") == "main"
  })
}

fn numbered(count: Size, row: fn(Int) -> Text) -> Text {
  List.filled_by(count, i => row(i + 1)).join("")
}

fn full_menu() -> Text {
  "kind,name,calls,seconds,menu,digit,words\nreserved,repeat,,3,,9,\nreserved,an agent,,2.5,,0,\n"
    + numbered(8, number => "reason,r{number},100,3,,,\n")
}

const own_more_options = """
  menu,more options,,4,,,For anything else
  reason,careers,50,3,more options,,
  reason,store hours,1000,3,more options,,

  """

const with_own_more_options = "r1 r2 r3 r4 r5 r6 r7 more options(careers store hours r8)"

test "an overfull menu's own more options is its only one" with scenarios {
  with_empty_disk(() => {
    app = load(full_menu() + own_more_options)
    expect saved_sketch() == with_own_more_options and shows_total(app, "44,200.0")

    lines = lines_to_record(saved_design())
    expect lines.size == 9 and lines.has("For anything else, press 8.")
    expect not lines.any(line => line.contains("For more options"))
  })
}

test "so is the one that a later file adds to a full menu" with scenarios {
  with_empty_disk(() => {
    first = load(full_menu())
    expect shows_total(first, "10,800.0")
    quit(first)

    later = load(full_menu() + own_more_options)
    expect not shows(later, "Load this file?")
    expect saved_sketch() == with_own_more_options and shows_total(later, "44,200.0")
  })
}

const header = "kind,name,calls,seconds,menu,words\n"

test "a later file's more options is the one in the menu that its row names" with scenarios {
  with_empty_disk(() => {
    sheet = header
      + "menu,billing,,3,,\n"
      + numbered(11, number => "reason,bill {number},100,3,billing,\n")
      + "menu,more options,,4,,For anything else\nreason,careers,50,3,more options,\n"
    first = load(sheet)
    expect shows_total(first, "24,100.0")
    quit(first)

    later = load(sheet + "reason,store hours,1000,3,more options,\n")
    expect saved_row("store hours").digits == [2, 2] and saved_row("store hours").wait == 130
    expect saved_list("store hours") == "main" and shows_total(later, "37,100.0")
    expect saved_sketch()
      .ends_with("*more options(bill 10 bill 11)) more options(careers store hours)")
  })
}

test "if that menu has none, it gets one" with scenarios {
  with_empty_disk(() => {
    sheet = header
      + "menu,billing,,3,,\nreason,refunds,100,3,billing,\n"
      + numbered(10, number => "reason,r{number},100,3,,\n")
    first = load(sheet)
    expect shows_total(first, "20,600.0")
    quit(first)

    later =
      load(sheet + "menu,more options,,2.5,billing,\nreason,paper bills,1000,3,more options,\n")
    expect saved_sketch()
      == "billing(refunds more options(paper bills)) r1 r2 r3 r4 r5 r6 r7 r8 *more options(r9 r10)"
    expect saved_row("paper bills").digits == [1, 2, 1] and saved_row("paper bills").wait == 115
    expect shows_total(later, "32,100.0")
  })
}
