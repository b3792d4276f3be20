import server/scenarios { read_file, write_file }
import ./design { Design }
import ./first_file
import ./menu
import ./sheet
import ./testing/driver {
  change_design, load, make_my_edit, press, press_on, quit, saved_design, saved_sketch, shows,
  shows_total, start, with_example,
}
import ./testing/keys { clear_field }
import ./testing/samples { Short, example, lines_to_record }

// Returns the list's rows on a screen of 80 by 24, without their borders and spaces.
fn visible_rows(edit session: ui.Session, update: Update) -> List<Text> {
  frame = session.render((edit provider) => with ui.View = edit provider { _ = ask(update) })
  frame.text()
    .lines()
    .filter(line => line.starts_with("│"))
    .map(line => line.replace("│", "").replace("┃", "").replace(" ", ""))
}

// Presses Down until the list stops, and returns all that it showed, however that was wrapped.
fn read_through(update: Update) -> Text {
  var session = ui.Session.new((80, 24))
  var shown = visible_rows(edit session, update), text = shown.join("")
  loop {
    session.send_keys("\x1b[B")
    next = visible_rows(edit session, update)
    if next == shown { return text }
    text.add(next[next.size - 1])
    shown = next
  }
}

// Returns a text that no two rows of the screen share. At its largest it's taller than the screen.
fn long_text(start: Str, size: Short, gap: Str) -> Text {
  List.filled_by(size * size * 4, number => "{start}.{number}").join(gap)
}

// Loads the second list of rows into a design of the first that remembers nothing.
fn update_for(before: [Text], after: [Text]) -> Update {
  header = "name,calls,seconds,words\n"
  menu = first_file.new_design(sheet.parse(header + before.join("\n"))).menu
  later_file.update(Design { menu }, sheet.parse(header + after.join("\n")))
}

test "all of my prompts and the file's can be read, however long" {
  (count, size) = each((1, 1), (40, 1), (2, 9))
  gap = each(" ", "")
  mine = List.filled_by(count, i => long_text("my{i}", size, gap))
  theirs = List.filled_by(count, i => long_text("new{i}", size, gap))
  text = read_through(
    update_for(
      List.filled_by(count, i => "r{i},1,2,{mine[i]}"),
      List.filled_by(count, i => "r{i},1,3.5,{theirs[i]}"),
    )
  )

  for i in 0..count {
    expect text.contains("r{i}(")
    expect text.contains(
      "Yours: 2.0 s, \"{mine[i]}\" File's: 3.5 s, \"{theirs[i]}\"".replace(" ", "")
    )
  }
}

test "the keys say which more options a row would change" {
  reasons = List.filled_by(20, i => "r{i},1,2\n").join("")
  design = first_file.new_design(sheet.parse("name,calls,seconds\n" + reasons))
  later =
    sheet.parse("kind,name,calls,seconds,menu\nmenu,more options,,4,\n,r19,1,2,more options\n")
  text = read_through(later_file.update(design, later))
  expect text.contains("moreoptions(0)Yours") and text.contains("moreoptions(0-0)Yours")
}

test "every reason that's added or left out can be read, below my prompts" {
  (count, size) = each((1, 1), (40, 1), (2, 9))
  before = List.filled_by(count, i => long_text("old{i}", size, " "))
  after = List.filled_by(count, i => long_text("new{i}", size, " "))
  text = read_through(
    update_for(
      before.map(name => "{name},1000000000,2,") + ["kept,1,2,"],
      after.map(name => "{name},1,2,") + ["kept,1,3,"],
    )
  )

  added = count.with_noun("reason", "reasons")
  expected = `File's: 3.0 s, "For kept"`
    + "It would add {added}: {after.join("")}"
    + "It leaves out {added}, whose calls would still be counted:"
    + before.map(name => "{name}: 1,000,000,000 calls").join("")
  expect text.ends_with(expected.replace(" ", ""))
}

test "a file that only adds reasons, or only leaves some out, is asked only about prompts" {
  after: List<Text> = each(["a,1,3,"], ["a,1,3,", "b,1,2,", "c,1,2,"])
  expect read_through(update_for(["a,1,2,", "b,1,2,"], after))
    == `It would change 1 prompt of yours: a (1) Yours: 2.0 s, "For a" File's: 3.0 s, "For a"`.replace(
      " ",
      "",
    )
}

// The rest run whole copies of the program.

// The program saved this before it remembered prompts, from example.csv and then my edit.
const design_without_memory: Str = embed "../test/design_without_memory.json"

const reworded = "name,calls,seconds,words\nnew customers,2100,6,To become a customer\n"

test "it asks before a file changes my prompt, until I agree" with scenarios {
  with_example(() => {
    make_my_edit()
    declined = load(reworded)
    expect shows(declined, `Yours: 2.0 s, "To join us"`)
    expect shows(declined, `File's: 6.0 s, "To become a customer"`)
    press(declined, "n")
    expect shows_total(declined, "1,585,575.0")
    quit(declined)

    accepted = load(reworded)
    expect shows(accepted, "Load this file?")
    press(accepted, "y")
    expect shows_total(accepted, "1,777,575.0")
    expect lines_to_record(saved_design()) == ["To become a customer, press 1."]
    quit(accepted)

    make_my_edit()
    expect shows_total(load(reworded), "1,585,575.0")
  })
}

test "an older design's prompts are all mine, and it asks about those that differ" with scenarios {
  with_example(() => {
    write_file("menu.json", design_without_memory)
    app = load(example)
    expect shows(app, "It would change 1 prompt of yours:")
    expect shows(app, "new customers (1)")
    press(app, "n")
    expect shows_total(app, "1,585,575.0")
    quit(app)
    expect read_file("menu.json") == design_without_memory
  })
}

test "no other key answers, and what I do after declining is saved without the file"
    with scenarios {
  with_example(() => {
    make_my_edit()
    expected = saved_design()
    app = load(reworded)
    press(app, "\r b]Yq")
    press(app, "n]q")
    expect app.exit_code() == 0
    expect saved_design()
      == Design { ..expected, menu: expected.menu.moved(menu.Move { from: [0], to: [1] }) }
  })
}

test "a yes doesn't overwrite what another copy saved during the question" with scenarios {
  with_example(() => {
    make_my_edit()
    asking = load(reworded)
    change_design("b")
    expected = read_file("menu.json")
    asking.type_text("yq")
    expect asking.wait_for_exit(10s) == 1 and read_file("menu.json") == expected
  })
}

test "it asks before a respelled reason is counted twice" with scenarios {
  with_example(() => {
    respelled = example.replace("paying a bill", "pay a bill")
    stopped = load(respelled)
    expect shows(stopped, "It would add 1 reason:")
    expect shows(stopped, "│ pay a bill")
    expect shows(stopped, "│ paying a bill: 15,800 calls")
    stopped.type_text("\x03")
    expect stopped.wait_for_exit(5s) == 130

    opened = start("menu.json")
    expect shows(opened, "48,000 callers listen for 1,849,575.0 s")
    quit(opened)

    accepted = load(respelled)
    press(accepted, "y")
    expect shows(accepted, "63,800 callers listen for 2,560,575.0 s")
  })
}

test "a reason that's split into a submenu of its name counts twice, until I set it to 0"
    with scenarios {
  with_example(() => {
    app = load(
      example.replace("reason,lost phones,4800,", "menu,lost phones,,")
        + "reason,stolen,3000,2,lost phones,,\nreason,mislaid,1800,2,lost phones,,\n"
    )
    for text in ["It would add 2 reasons:", "│ stolen", "│ mislaid", "│ lost phones: 4,800 calls"] {
      expect shows(app, text)
    }

    press(app, "y")
    expect saved_sketch().ends_with(" lost phones lost phones(stolen mislaid)")
    expect shows(app, "52,800 callers listen for 2,076,375.0 s")

    press_on(app, "lost phones", "e\t\t{clear_field}0\r")
    expect shows(app, "48,000 callers listen for 1,881,975.0 s")
  })
}
