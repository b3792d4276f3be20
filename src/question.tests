import ./design { Design }
import ./first_file
import ./sheet
import ./testing/samples { Short }

// Returns the list's rows on a screen of 80 by 24, without their borders and spaces.
fn visible_rows(edit session: ui.Session, update: Update) -> List<Text> {
  frame = session.render((edit provider) => with ui.View = edit provider { _ = ask(update) })
  frame.text()
    .lines()
    .filter(line => line.starts_with("│"))
    .map(line => line.replace("│", "").replace("┃", "").replace(" ", ""))
}

// Presses Down until the list stops, and returns all that it showed, however that was wrapped.
fn read_through(update: Update) -> Text {
  var session = ui.Session.new((80, 24))
  var shown = visible_rows(edit session, update), text = shown.join("")
  loop {
    session.send_keys("\x1b[B")
    next = visible_rows(edit session, update)
    if next == shown { return text }
    text.add(next[next.size - 1])
    shown = next
  }
}

// Returns a text that no two rows of the screen share. At its largest it's taller than the screen.
fn long_text(start: Str, size: Short, gap: Str) -> Text {
  List.filled_by(size * size * 4, number => "{start}.{number}").join(gap)
}

// Loads the second list of rows into a design of the first that remembers nothing.
fn update_for(before: [Text], after: [Text]) -> Update {
  header = "name,calls,seconds,words\n"
  menu = first_file.new_design(sheet.parse(header + before.join("\n"))).menu
  later_file.update(Design { menu }, sheet.parse(header + after.join("\n")))
}

test "all of my prompts and the file's can be read, however long" {
  (count, size) = each((1, 1), (40, 1), (2, 9))
  gap = each(" ", "")
  mine = List.filled_by(count, i => long_text("my{i}", size, gap))
  theirs = List.filled_by(count, i => long_text("new{i}", size, gap))
  text = read_through(
    update_for(
      List.filled_by(count, i => "r{i},1,2,{mine[i]}"),
      List.filled_by(count, i => "r{i},1,3.5,{theirs[i]}"),
    )
  )

  for i in 0..count {
    expect text.contains("r{i}(")
    expect text.contains(
      "Yours: 2.0 s, \"{mine[i]}\" File's: 3.5 s, \"{theirs[i]}\"".replace(" ", "")
    )
  }
}

test "the keys say which more options a row would change" {
  reasons = List.filled_by(20, i => "r{i},1,2\n").join("")
  design = first_file.new_design(sheet.parse("name,calls,seconds\n" + reasons))
  later =
    sheet.parse("kind,name,calls,seconds,menu\nmenu,more options,,4,\n,r19,1,2,more options\n")
  text = read_through(later_file.update(design, later))
  expect text.contains("moreoptions(0)Yours") and text.contains("moreoptions(0-0)Yours")
}

test "every reason that's added or left out can be read, below my prompts" {
  (count, size) = each((1, 1), (40, 1), (2, 9))
  before = List.filled_by(count, i => long_text("old{i}", size, " "))
  after = List.filled_by(count, i => long_text("new{i}", size, " "))
  text = read_through(
    update_for(
      before.map(name => "{name},1000000000,2,") + ["kept,1,2,"],
      after.map(name => "{name},1,2,") + ["kept,1,3,"],
    )
  )

  added = count.with_noun("reason", "reasons")
  expected = `File's: 3.0 s, "For kept"`
    + "It would add {added}: {after.join("")}"
    + "It leaves out {added}, whose calls would still be counted:"
    + before.map(name => "{name}: 1,000,000,000 calls").join("")
  expect text.ends_with(expected.replace(" ", ""))
}

test "a file that only adds reasons, or only leaves some out, is asked only about prompts" {
  after: List<Text> = each(["a,1,3,"], ["a,1,3,", "b,1,2,", "c,1,2,"])
  expect read_through(update_for(["a,1,2,", "b,1,2,"], after))
    == `It would change 1 prompt of yours: a (1) Yours: 2.0 s, "For a" File's: 3.0 s, "For a"`.replace(
      " ",
      "",
    )
}
