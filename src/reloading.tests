// These tests load later files into whole copies of the program, and read its screen.
import server/scenarios { HostProcess, read_file, write_file }
import ./design { Design }
import ./menu
import ./prompt { Length, Prompt }
import ./saved
import ./testing/driver {
  change_design, load, names_in, press, press_on, quit, saved_design, saved_rows, saved_sketch,
  shows, shows_total, start, with_empty_disk, with_example,
}
import ./testing/keys { clear_field, down }
import ./testing/samples { Few, Pick, example, lines_to_record }
import ./timing { Row }

// The program saved this before it remembered prompts, from example.csv and then my edit.
const design_without_memory: Str = embed "../test/design_without_memory.json"

fn edit_keys(row: Size, words: Str, seconds: Str) -> Text {
  "{down.repeat(row)}e{clear_field}{words}\t{clear_field}{seconds}\r"
}

fn make_my_edit() { change_design(edit_keys(0, "To join us", "2")) }

test "my prompt stays when the same sheet is loaded again" with scenarios {
  with_example(() => {
    make_my_edit()
    app = load(example)
    expect shows_total(app, "1,585,575.0")
    expect shows(app, "Your prompts kept because their rows repeat: 1.")
    expect lines_to_record(saved_design()) == ["To join us, press 1."]
  })
}

test "a row with no words that repeats its length changes only the calls" with scenarios {
  with_example(() => {
    make_my_edit()
    expect shows_total(load("name,calls,seconds\nnew customers,3100,7.5\n"), "1,596,575.0")
    expect lines_to_record(saved_design()) == ["To join us, press 1."]
  })
}

test "the calls that I typed are replaced, even by a row that repeats" with scenarios {
  with_example(() => {
    change_design("e\t\t{clear_field}7\r")
    expect shows_total(load(example), "1,849,575.0")
  })
}

test "my prompt for a submenu stays too" with scenarios {
  with_example(() => {
    change_design(edit_keys(3, "For bills", "2"))
    expect shows_total(load(example), "1,786,725.0")
  })
}

test "a prompt that isn't mine takes a new length with no question" with scenarios {
  with_example(() => {
    expect shows_total(load("name,calls,seconds\nupgrades,3400,4\n"), "1,803,675.0")
    expect lines_to_record(saved_design()).is_empty()
  })
}

const reworded = "name,calls,seconds,words\nnew customers,2100,6,To become a customer\n"

test "it asks before a file changes my prompt, until I agree" with scenarios {
  with_example(() => {
    make_my_edit()
    declined = load(reworded)
    expect shows(declined, `Yours: 2.0 s, "To join us"`)
    expect shows(declined, `File's: 6.0 s, "To become a customer"`)
    press(declined, "n")
    expect shows_total(declined, "1,585,575.0")
    quit(declined)

    accepted = load(reworded)
    expect shows(accepted, "Load this file?")
    press(accepted, "y")
    expect shows_total(accepted, "1,777,575.0")
    expect lines_to_record(saved_design()) == ["To become a customer, press 1."]
    quit(accepted)

    make_my_edit()
    expect shows_total(load(reworded), "1,585,575.0")
  })
}

test "an older design's prompts are all mine, and it asks about those that differ" with scenarios {
  with_example(() => {
    write_file("menu.json", design_without_memory)
    app = load(example)
    expect shows(app, "It would change 1 prompt of yours:")
    expect shows(app, "new customers (1)")
    press(app, "n")
    expect shows_total(app, "1,585,575.0")
    quit(app)
    expect read_file("menu.json") == design_without_memory
  })
}

test "no other key answers, and what I do after declining is saved without the file"
    with scenarios {
  with_example(() => {
    make_my_edit()
    expected = saved_design()
    app = load(reworded)
    press(app, "\r b]Yq")
    press(app, "n]q")
    expect app.exit_code() == 0
    expect saved_design()
      == Design { ..expected, menu: expected.menu.moved(menu.Move { from: [0], to: [1] }) }
  })
}

test "a yes doesn't overwrite what another copy saved during the question" with scenarios {
  with_example(() => {
    make_my_edit()
    asking = load(reworded)
    change_design("b")
    expected = read_file("menu.json")
    asking.type_text("yq")
    expect asking.wait_for_exit(10s) == 1 and read_file("menu.json") == expected
  })
}

test "it asks before a respelled reason is counted twice" with scenarios {
  with_example(() => {
    respelled = example.replace("paying a bill", "pay a bill")
    stopped = load(respelled)
    expect shows(stopped, "It would add 1 reason:")
    expect shows(stopped, "│ pay a bill")
    expect shows(stopped, "│ paying a bill: 15,800 calls")
    stopped.type_text("\x03")
    expect stopped.wait_for_exit(5s) == 130

    opened = start("menu.json")
    expect shows(opened, "48,000 callers listen for 1,849,575.0 s")
    quit(opened)

    accepted = load(respelled)
    press(accepted, "y")
    expect shows(accepted, "63,800 callers listen for 2,560,575.0 s")
  })
}

test "a later file moves no choice, takes back no recording and keeps a reserved prompt's length"
    with scenarios {
  with_example(() => {
    app = load("""
      kind,name,calls,seconds,menu,digit,recorded,words
      reserved,an agent,,9,,0,,To speak to an agent
      reason,refunds,1000,2.5,,,no,
      """)
    expect not shows(app, "Load this file?") and names_in("billing").has("refunds")
    expect shows_total(app, "1,853,575.0") and shows(app, "· 0 lines to record")

    agent = saved_design().menu.keypad.reserved.first_where(each => each.digit == 0)
    expect agent?.prompt == Prompt { words: "To speak to an agent", length: 25 }
  })
}

test "a reason that's split into a submenu of its name counts twice, until I set it to 0"
    with scenarios {
  with_example(() => {
    app = load(
      example.replace("reason,lost phones,4800,", "menu,lost phones,,")
        + "reason,stolen,3000,2,lost phones,,\nreason,mislaid,1800,2,lost phones,,\n"
    )
    for text in ["It would add 2 reasons:", "│ stolen", "│ mislaid", "│ lost phones: 4,800 calls"] {
      expect shows(app, text)
    }

    press(app, "y")
    expect saved_sketch().ends_with(" lost phones lost phones(stolen mislaid)")
    expect shows(app, "52,800 callers listen for 2,076,375.0 s")

    press_on(app, "lost phones", "e\t\t{clear_field}0\r")
    expect shows(app, "48,000 callers listen for 1,881,975.0 s")
  })
}

test "a later file can't have a heading twice, even a note's, unless it's empty" with scenarios {
  with_example(() => {
    before = read_file("menu.json")
    refused = load("name,calls,seconds,Notes,notes\nrefunds,1,2.5,a,b\n")
    expect refused.exit_code() == 1 and read_file("menu.json") == before
    expect shows(refused, "line 1: two columns have the same name")
    expect shows_total(load("name,calls,seconds,,\nrefunds,1000,2.5,a,b\n"), "1,853,575.0")
  })
}

// The rest of this file tries runs of edits and files against a plain model of the rules.

// There are few names, words and lengths, so that rows often repeat.
const names: List<Text> = ["a", "b", "m", "n", "A", "M"]

type Wording = blank | usual | other

// What a form or a row of a file says about a choice.
data Line { pick: Pick, wording: Wording, is_long: Bool, calls: Few }

fn Line.name(self) -> Text { names[@pick % names.size] }

fn Line.length(self) -> Length {
  if @is_long { 20 } else { 10 }
}

fn Line.words(self) -> Text? {
  match @wording {
    :blank => none
    :usual => "For {@name()}"
    :other => "To ask"
  }
}

// If it has a menu, all of its reasons are in that.
data File { menu: Line?, first: Line, others: List<Line> }

// Whether it's a reason, and its name in lower case.
type Id = (Bool, Text)

fn id_of(row: Row) -> Id { (row.is_reason, row.name.lower_ascii()) }

fn File.rows(self) -> Map<Id, Line> {
  var rows = Map<Id, Line>()
  if @menu is some(menu) and not menu.name().equals_no_case_ascii(@first.name()) {
    rows[(false, menu.name().lower_ascii())] = menu
  }

  for line in [@first] + @others {
    name = line.name().lower_ascii()
    if not rows.has((false, name)) { rows[(true, name)] = line }
  }

  rows
}

fn File.text(self) -> Text {
  var text = "kind,name,calls,seconds,menu,words\n", menu = ""
  for (is_reason, _), line in @rows() {
    start = if is_reason { ",{line.name()},{line.calls}" } else { "menu,{line.name()}," }
    text.add("{start},{line.length() / 10},{menu},{line.words() else ""}\n")
    if not is_reason { menu = line.name() }
  }

  text
}

// The words and the lengths that files last gave.
data Model { words: Map<Id, Text> = Map(), lengths: Map<Id, Length> = Map() }

fn Model.is_mine(self, row: Row) -> Bool {
  @lengths.get(id_of(row)) != some(row.prompt.length)
    or row.prompt.words != (@words.get(id_of(row)) else "For {row.name}")
}

fn Model.repeats(self, id: Id, line: Line) -> Bool {
  @lengths.get(id) == some(line.length())
    and (line.words() is none or line.words() == @words.get(id))
}

fn Model.prompt_after(self, row: Row, file: File) -> Prompt {
  line = file.rows().get(id_of(row)) else return row.prompt
  if @repeats(id_of(row), line) { return row.prompt }
  Prompt { words: line.words() else row.prompt.words, length: line.length() }
}

fn Model.remember(edit self, file: File, before: [Row]) {
  after = saved_rows()
  for id, line in file.rows() {
    @lengths[id] = line.length()
    is_new = after.any(row => id_of(row) == id) and not before.any(row => id_of(row) == id)
    if is_new { @words[id] = "For {line.name()}" }
    if line.words() is some(words) { @words[id] = words }
  }
}

type Reply = yes | no | escape | interrupt | terminate | kill

// Ends the program without loading the file that it's asking about.
fn decline(app: HostProcess, reply: Reply) {
  match reply {
    :no | :escape => {
      press(app, if reply is :no { "n" } else { "\x1b" })
      quit(app)
    }
    :interrupt => app.type_text("\x03")
    :terminate => app.signal(:term)
    else => app.signal(:kill)
  }

  expect app.wait_for_exit(10s) is not none
}

fn check_load(edit model: Model, file: File, reply: Reply) {
  before = saved_rows()
  listed = file.rows()
  adds = listed.any((id, _) => id.0 and not before.any(row => id_of(row) == id))
  leaves_out = before.any(row => row.is_reason and not listed.has(id_of(row)))
  mine = before.filter(row => model.is_mine(row))
  asks = (adds and leaves_out) or mine.any(row => model.prompt_after(row, file) != row.prompt)
  saved_before = read_file("menu.json")
  app = load(file.text())
  expect shows(app, "Load this file?") == asks
  if asks and reply is not :yes {
    decline(app, reply)
    expect read_file("menu.json") == saved_before
    return
  }

  if asks { press(app, "y") }
  kept = mine.count(row => listed.get(id_of(row)) is some(line) and model.repeats(id_of(row), line))
  expect shows(app, "rows repeat: {kept}.")
  quit(app)

  after = Map.of(saved_rows(), row => (id_of(row), row))
  for row in before {
    expect after.get(id_of(row))?.prompt == model.prompt_after(row, file)
  }

  for id, line in listed {
    if id.0 { expect after.get(id)?.calls == line.calls }
  }

  model.remember(file, before)
}

// `age` makes the design one that was saved before anything was remembered.
type Step =
  | revise(Line)
  | nest(Pick, Line)
  | dissolve(Pick)
  | record
  | age
  | load(File, Reply)
  | load_again(Reply)

test "a later file asks and changes just what the model says" (first: File, steps: List<Step>)
    with scenarios {
  with_empty_disk(() => {
    var model = Model {}, latest = first
    quit(load(first.text()))
    model.remember(first, [])
    for step in steps.first_items(8) {
      design = saved_design()
      count = saved_rows().size
      match step {
        :revise(line) =>
          change_design(edit_keys(line.pick % count, line.words() else "", "{line.length() / 10}"))
        :nest(pick, line) => {
          form = "{line.name()}\t{line.words() else ""}\t{line.length() / 10}"
          change_design("{down.repeat(pick % count)}n{form}\r\x1b")
        }
        :dissolve(pick) => change_design("{down.repeat(pick % count)}x")
        :record => change_design("vwvry\x1b")
        :age => {
          write_file("menu.json", saved.encode(Design { menu: design.menu }))
          model = Model {}
        }
        :load(file, reply) => {
          latest = file
          check_load(edit model, file, reply)
        }
        :load_again(reply) => check_load(edit model, latest, reply)
      }
    }

    // Whatever the steps did to the design's memory shows in one more load.
    check_load(edit model, first, :yes)
  })
}
