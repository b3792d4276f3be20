import server/scenarios
import ./advice
import ./testing/driver { load, names_in, saved_design, shows, shows_total, with_example }
import ./testing/samples { Growth, grown }
import ./testing/sheets { design_from, sheet_for, today, update_from }

test "a later file with no words for the greeting doesn't put the row's name in their place" {
  design = design_from("greeting,Greeting,,8,,,,Thank you for calling.\n,sales,10,5,,,,\n")
  rows = "greeting,Greeting,,8,,,,\n,sales,20,5,,,,\n"
  expect update_from(design, rows) fails Mistake { line: 2, .. }
}

test "a later file can't change what a digit is reserved for, or reserve another" {
  row = each("reserved,Spanish,,2,,0,,\n", "reserved,an agent,,2,,9,,\n")
  expect update_from(design_from(today), row + ",sales,1,2,,,,\n") fails Mistake { line: 2, .. }
}

test "loading the same file again doesn't undo a move" (steps: List<Growth>) {
  rows = sheet_for(grown(steps))
  first = design_from(rows)
  best = advice.suggestions(first.menu).first() else return
  moved = Design { ..first, menu: first.menu.moved(best.move) }
  expect update_from(moved, rows)
    == Update { design: moved, added: [], unlisted: [], kept: 0, overrides: [] }
}

test "a later file's greeting row changes its length, and any words that it gives" {
  (row, words) = each(("Hello.,,6,,,,", "Hello."), ("Greeting,,6,,,,Welcome.", "Welcome."))
  next = update_from(design_from(today), "greeting,{row}\n,sales,10,5,,,,\n")
  expect next.design.menu.greeting == Prompt { words, length: 60 }
}

test "a later file moves no choice, takes back no recording and keeps a reserved prompt's length"
    with scenarios {
  with_example(() => {
    app = load("""
      kind,name,calls,seconds,menu,digit,recorded,words
      reserved,an agent,,9,,0,,To speak to an agent
      reason,refunds,1000,2.5,,,no,
      """)
    expect not shows(app, "Load this file?") and names_in("billing").has("refunds")
    expect shows_total(app, "1,853,575.0") and shows(app, "· 0 lines to record")

    agent = saved_design().menu.keypad.reserved.first_where(each => each.digit == 0)
    expect agent?.prompt == Prompt { words: "To speak to an agent", length: 25 }
  })
}
