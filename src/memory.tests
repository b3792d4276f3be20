import ./design { Design }
import ./testing/sheets { design_from, today, update_from }

test "the design remembers the words and the length that files last gave" {
  first = design_from(today)
  expect first.memory.get("Billing", is_reason: false) == Given { words: "For billing", length: 30 }
  expect first.memory.get("billing", is_reason: true) is none

  // The words that I typed aren't taken for the file's.
  edited = Design {
    ..first,
    menu: first.menu.with_prompt([2], Prompt { words: "Mine", length: 5 }),
  }

  memory = update_from(edited, ",outages,1,7,,,,\n,sales,1,6,,,,To buy\n").design.memory
  expect memory.get("outages", is_reason: true)
    == Given { words: "To report an outage", length: 70 }
  expect memory.get("sales", is_reason: true) == Given { words: "To buy", length: 60 }
  expect memory.submenus == first.memory.submenus
}

test "a submenu that a later file makes again is remembered as it's made" {
  first = design_from("menu,billing,,3,,,,For bills\n,refunds,20,4,billing,,,\n")
  dissolved = Design { ..first, menu: first.menu.dissolved([0]) }
  next = update_from(dissolved, "menu,billing,,3,,,,\n,fees,1,2,billing,,,\n").design
  expect next.menu.choices[1].prompt == Prompt { words: "For billing", length: 30 }
  expect next.memory.get("billing", is_reason: false) == Given { words: "For billing", length: 30 }
}
