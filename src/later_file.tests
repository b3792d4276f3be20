import ./advice
import ./menu { Move }
import ./testing/samples { Growth, grown, lines_to_record, reason, sketch }
import ./testing/sheets { design_from, sheet_for, today, update_from }
import ./tree { Choice }

test "next month's counts go to the reasons wherever they've been moved" {
  first = design_from(today)
  moved = Design { ..first, menu: first.menu.moved(Move { from: [1, 1], to: [0] }) }
  next = update_from(moved, today.replace("payments,300,2.5", "Payments,500,3"))
  expect sketch(next.design.menu.choices) == "payments sales billing(refunds) outages"
  belongs_in = moved.menu.choices[0].belongs_in
  expect next.design.menu.choices[0] == Choice { ..reason("payments", 30, 500), belongs_in }
  expect next.added.is_empty() and next.unlisted.is_empty()
}

test "a later file keeps the reasons and the words that it leaves out" {
  next = update_from(design_from(today), ",outages,7,2,,,,\n")
  expect sketch(next.design.menu.choices) == "sales billing(refunds payments) outages"
  expect next.unlisted.map(row => row.name) == ["sales", "refunds", "payments"]
  expect lines_to_record(next.design).is_empty()
}

test "a later file with no words for the greeting doesn't put the row's name in their place" {
  design = design_from("greeting,Greeting,,8,,,,Thank you for calling.\n,sales,10,5,,,,\n")
  expect update_from(design, "greeting,Greeting,,8,,,,\n,sales,20,5,,,,\n") fails Mistake {
    line: 2,
    ..,
  }
}

test "a later file can't change what a digit is reserved for, or reserve another" {
  row = each("reserved,Spanish,,2,,0,,\n", "reserved,an agent,,2,,9,,\n")
  expect update_from(design_from(today), row + ",sales,1,2,,,,\n") fails Mistake { line: 2, .. }
}

test "loading the same file again doesn't undo a move" (steps: List<Growth>) {
  rows = sheet_for(grown(steps))
  first = design_from(rows)
  best = advice.suggestions(first.menu).first() else return
  moved = Design { ..first, menu: first.menu.moved(best.move) }
  expect update_from(moved, rows)
    == Update { design: moved, added: [], unlisted: [], kept: 0, overrides: [] }
}

test "a later file's greeting row changes its length, and any words that it gives" {
  (row, words) = each(("Hello.,,6,,,,", "Hello."), ("Greeting,,6,,,,Welcome.", "Welcome."))
  next = update_from(design_from(today), "greeting,{row}\n,sales,10,5,,,,\n")
  expect next.design.menu.greeting == Prompt { words, length: 60 }
}
