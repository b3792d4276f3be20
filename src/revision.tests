import server/scenarios
import ./design { Design }
import ./menu { Move }
import ./testing/driver {
  change_design, load, make_my_edit, saved_design, shows, shows_total, with_example,
}
import ./testing/keys { clear_field, edit_keys }
import ./testing/samples { example, lines_to_record, reason, sketch }
import ./testing/sheets { design_from, today, update_from }
import ./tree { Choice }

test "next month's counts go to the reasons wherever they've been moved" {
  first = design_from(today)
  moved = Design { ..first, menu: first.menu.moved(Move { from: [1, 1], to: [0] }) }
  next = update_from(moved, today.replace("payments,300,2.5", "Payments,500,3"))
  expect sketch(next.design.menu.choices) == "payments sales billing(refunds) outages"
  belongs_in = moved.menu.choices[0].belongs_in
  expect next.design.menu.choices[0] == Choice { ..reason("payments", 30, 500), belongs_in }
  expect next.added.is_empty() and next.unlisted.is_empty()
}

test "a later file keeps the reasons and the words that it leaves out" {
  next = update_from(design_from(today), ",outages,7,2,,,,\n")
  expect sketch(next.design.menu.choices) == "sales billing(refunds payments) outages"
  expect next.unlisted.map(row => row.name) == ["sales", "refunds", "payments"]
  expect lines_to_record(next.design).is_empty()
}

// The rest run whole copies of the program.

test "my prompt stays when the same sheet is loaded again" with scenarios {
  with_example(() => {
    make_my_edit()
    app = load(example)
    expect shows_total(app, "1,585,575.0")
    expect shows(app, "Your prompts kept because their rows repeat: 1.")
    expect lines_to_record(saved_design()) == ["To join us, press 1."]
  })
}

test "a row with no words that repeats its length changes only the calls" with scenarios {
  with_example(() => {
    make_my_edit()
    expect shows_total(load("name,calls,seconds\nnew customers,3100,7.5\n"), "1,596,575.0")
    expect lines_to_record(saved_design()) == ["To join us, press 1."]
  })
}

test "the calls that I typed are replaced, even by a row that repeats" with scenarios {
  with_example(() => {
    change_design("e\t\t{clear_field}7\r")
    expect shows_total(load(example), "1,849,575.0")
  })
}

test "my prompt for a submenu stays too" with scenarios {
  with_example(() => {
    change_design(edit_keys(3, "For bills", "2"))
    expect shows_total(load(example), "1,786,725.0")
  })
}

test "a prompt that isn't mine takes a new length with no question" with scenarios {
  with_example(() => {
    expect shows_total(load("name,calls,seconds\nupgrades,3400,4\n"), "1,803,675.0")
    expect lines_to_record(saved_design()).is_empty()
  })
}
