import server/scenarios
import ./design { Design }
import ./later_file { update }
import ./menu { Move }
import ./testing/driver { load, names_in, saved_design, shows, shows_total, with_example }
import ./testing/samples { Limit, Pick, example, limited, lines_to_record, list_of, sketch }
import ./testing/sheets { design_from, entries_in, seven_reserved, today, update_from }
import ./timing

test "new reasons go at the end of their menus, and need recording" {
  next = update_from(
    design_from(today),
    today + ",fees,1,2,billing,,,\nmenu,travel,,2,,,,\n,sims,1,2,travel,,,\n,rates,1,2,travel,,,\n",
  )
  expect sketch(next.design.menu.choices)
    == "sales billing(refunds payments fees) outages travel(sims rates)"
  expect next.added == ["fees", "sims", "rates"] and lines_to_record(next.design).size == 4
}

test "a later file's choices get their starting lists, and the others keep theirs" {
  first = design_from(today)
  design = Design { ..first, menu: first.menu.moved(Move { from: [0], to: [0, 0] }).dissolved([0]) }

  rows = "menu,Billing,,3,,,,\nmenu,cards,,2,Billing,,,\n,visa,1,2,cards,,,\n,sales,1,5,,,,\n"
  menu = update_from(design, rows).design.menu
  expect ["Billing", "cards", "visa", "sales", "outages"].map(name => list_of(menu, name))
    == ["main", "billing, main", "billing, cards, main", "billing, main", "main"]
}

test "a renamed submenu is a new one, which gets only the new choices" with scenarios {
  with_example(() => {
    app = load(example.replace(",travel,", ",abroad,") + "reason,esim,1000,2,abroad,,\n")
    expect not shows(app, "Load this file?") and shows_total(app, "1,898,575.0")
    expect names_in("technical support") == ["voicemail", "travel", "no signal", "abroad"]
    expect names_in("travel") == ["roaming passes", "no signal abroad"]
    expect names_in("abroad") == ["esim"]
    expect lines_to_record(saved_design())
      == ["If you're traveling abroad, press 4.", "For esim, press 1."]
  })
}

// There are few names for menus, so later files often name those that the design has.
const menu_names: List<Text> = ["m", "n", "o", "More Options"]

// A row of a file. `menu` picks the main menu or one that an earlier row has named.
data Drawn { is_menu: Bool, name: Pick, menu: Pick }

// Each submenu gets a reason at the end, which is new only the first time.
fn rows_drawn(drawn: [Drawn]) -> Text {
  var rows = seven_reserved() + ",first,1,2,,,,\n", menus: List<Text> = [""], named = Set<Text>()
  for each in drawn {
    name = if each.is_menu { copy menu_names[each.name % 4] } else { "r{each.name}" }
    if named.has(name) { continue }
    named.add(name)
    start = if each.is_menu { "menu,{name}," } else { ",{name},1" }
    rows.add("{start},2,{menus[each.menu % menus.size]},,,\n")
    if each.is_menu { menus.push(name) }
  }

  rows + menus[1..].map(name => ",in {name},1,2,{name},,,\n").join("")
}

fn name_at(menu: Menu, place: [Size]) -> Text {
  tree.choice_at(menu.choices, place).name.lower_ascii()
}

// Whether the menu at `place` is the one that the entry stands for, or the main one if none.
fn is_given(menu: Menu, place: [Size], entries: [Entry], index: EntryIndex?) -> Bool {
  entry = entries[index else return place.is_empty()]
  if place.is_empty() or name_at(menu, place) != entry.name.lower_ascii() { return false }
  entry.name != "More Options" or is_given(menu, place[..place.size - 1], entries, entry.parent)
}

// Whether it's that menu, or is only reached from it by the "more options" of full menus.
fn is_given_or_more_options(
  menu: Menu,
  place: [Size],
  entries: [Entry],
  index: EntryIndex?,
) -> Bool {
  if is_given(menu, place, entries, index) { return true }
  if place.is_empty() or name_at(menu, place) != "more options" { return false }
  above = place[..place.size - 1]
  tree.menu_at(menu.choices, above).size == 3
    and is_given_or_more_options(menu, above, entries, index)
}

fn check_new_choices(before: [timing.Row], after: Menu, entries: [Entry]) {
  for entry in entries {
    if not entry.is_choice() or entry.name == "More Options" { continue }
    found = timing.outline(after).filter(row => row.name == entry.name)
    expect found.size == 1 or (found.is_empty() and not entry.is_reason())
    if found is [row] and not before.any(each => each.name == entry.name) {
      expect is_given_or_more_options(after, row.above(), entries, entry.parent)
    }
  }
}

test "each new choice is in the menu that its file gives it, or that menu's own more options" (
  first: List<Drawn>,
  months: List<(List<Limit>, Pick, List<Drawn>)>,
) {
  var design = design_from(rows_drawn(first))
  check_new_choices([], design.menu, entries_in(rows_drawn(first)))
  for (changes, dissolved, drawn) in months.first_items(4) {
    design.menu = limited(design.menu, changes)
    if timing.outline(design.menu).get(dissolved) is some(row) and not row.is_reason {
      design.menu = design.menu.dissolved(row.place) catch _ { design.menu }
    }

    before = timing.outline(design.menu)
    entries = entries_in(rows_drawn(drawn))
    design = update(design, entries).design
    check_new_choices(before, design.menu, entries)
  }
}
