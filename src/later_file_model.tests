// Tries runs of edits and later files, in whole copies of the program, against a plain model of the
// rules.
import server/scenarios { HostProcess, read_file, write_file }
import ./design { Design }
import ./prompt { Length, Prompt }
import ./saved
import ./testing/driver {
  change_design, load, press, quit, saved_design, saved_rows, shows, with_empty_disk,
}
import ./testing/keys { down, edit_keys, escape }
import ./testing/samples { Few, Pick }
import ./timing { Row }

// There are few names, words and lengths, so that rows often repeat.
const names: List<Text> = ["a", "b", "m", "n", "A", "M"]

type Wording = blank | usual | other

// What a form or a row of a file says about a choice.
data Line { pick: Pick, wording: Wording, is_long: Bool, calls: Few }

fn Line.name(self) -> Text { names[@pick % names.size] }

fn Line.length(self) -> Length {
  if @is_long { 20 } else { 10 }
}

fn Line.words(self) -> Text? {
  match @wording {
    :blank => none
    :usual => "For {@name()}"
    :other => "To ask"
  }
}

// If it has a menu, all of its reasons are in that.
data File { menu: Line?, first: Line, others: List<Line> }

// Whether it's a reason, and its name in lower case.
type Id = (Bool, Text)

fn id_of(row: Row) -> Id { (row.is_reason, row.name.lower_ascii()) }

fn File.rows(self) -> Map<Id, Line> {
  var rows = Map<Id, Line>()
  if @menu is some(menu) and not menu.name().equals_no_case_ascii(@first.name()) {
    rows[(false, menu.name().lower_ascii())] = menu
  }

  for line in [@first] + @others {
    name = line.name().lower_ascii()
    if not rows.has((false, name)) { rows[(true, name)] = line }
  }

  rows
}

fn File.text(self) -> Text {
  var text = "kind,name,calls,seconds,menu,words\n", menu = ""
  for (is_reason, _), line in @rows() {
    start = if is_reason { ",{line.name()},{line.calls}" } else { "menu,{line.name()}," }
    text.add("{start},{line.length() / 10},{menu},{line.words() else ""}\n")
    if not is_reason { menu = line.name() }
  }

  text
}

// The words and the lengths that files last gave.
data Model { words: Map<Id, Text> = Map(), lengths: Map<Id, Length> = Map() }

fn Model.is_mine(self, row: Row) -> Bool {
  @lengths.get(id_of(row)) != some(row.prompt.length)
    or row.prompt.words != (@words.get(id_of(row)) else "For {row.name}")
}

fn Model.repeats(self, id: Id, line: Line) -> Bool {
  @lengths.get(id) == some(line.length())
    and (line.words() is none or line.words() == @words.get(id))
}

fn Model.prompt_after(self, row: Row, file: File) -> Prompt {
  line = file.rows().get(id_of(row)) else return row.prompt
  if @repeats(id_of(row), line) { return row.prompt }
  Prompt { words: line.words() else row.prompt.words, length: line.length() }
}

fn Model.remember(edit self, file: File, before: [Row]) {
  after = saved_rows()
  for id, line in file.rows() {
    @lengths[id] = line.length()
    is_new = after.any(row => id_of(row) == id) and not before.any(row => id_of(row) == id)
    if is_new { @words[id] = "For {line.name()}" }
    if line.words() is some(words) { @words[id] = words }
  }
}

type Reply = yes | no | escape | interrupt | terminate | kill

// Ends the program without loading the file that it's asking about.
fn decline(app: HostProcess, reply: Reply) {
  match reply {
    :no | :escape => {
      press(app, if reply is :no { "n" } else { escape })
      quit(app)
    }
    :interrupt => app.type_text("\x03")
    :terminate => app.signal(:term)
    else => app.signal(:kill)
  }

  expect app.wait_for_exit(10s) is not none
}

fn check_load(edit model: Model, file: File, reply: Reply) {
  before = saved_rows()
  listed = file.rows()
  adds = listed.any((id, _) => id.0 and not before.any(row => id_of(row) == id))
  leaves_out = before.any(row => row.is_reason and not listed.has(id_of(row)))
  mine = before.filter(row => model.is_mine(row))
  asks = (adds and leaves_out) or mine.any(row => model.prompt_after(row, file) != row.prompt)
  saved_before = read_file("menu.json")
  app = load(file.text())
  expect shows(app, "Load this file?") == asks
  if asks and reply is not :yes {
    decline(app, reply)
    expect read_file("menu.json") == saved_before
    return
  }

  if asks { press(app, "y") }
  kept = mine.count(row => listed.get(id_of(row)) is some(line) and model.repeats(id_of(row), line))
  expect shows(app, "rows repeat: {kept}.")
  quit(app)

  after = Map.of(saved_rows(), row => (id_of(row), row))
  for row in before {
    expect after.get(id_of(row))?.prompt == model.prompt_after(row, file)
  }

  for id, line in listed {
    if id.0 { expect after.get(id)?.calls == line.calls }
  }

  model.remember(file, before)
}

// `age` makes the design one that was saved before anything was remembered.
type Step =
  | revise(Line)
  | nest(Pick, Line)
  | dissolve(Pick)
  | record
  | age
  | load(File, Reply)
  | load_again(Reply)

test "a later file asks and changes just what the model says" (first: File, steps: List<Step>)
    with scenarios {
  with_empty_disk(() => {
    var model = Model {}, latest = first
    quit(load(first.text()))
    model.remember(first, [])
    for step in steps.first_items(8) {
      design = saved_design()
      count = saved_rows().size
      match step {
        :revise(line) =>
          change_design(edit_keys(line.pick % count, line.words() else "", "{line.length() / 10}"))
        :nest(pick, line) => {
          form = "{line.name()}\t{line.words() else ""}\t{line.length() / 10}"
          change_design("{down.repeat(pick % count)}n{form}\r{escape}")
        }
        :dissolve(pick) => change_design("{down.repeat(pick % count)}x")
        :record => change_design("vwvry{escape}")
        :age => {
          write_file("menu.json", saved.encode(Design { menu: design.menu }))
          model = Model {}
        }
        :load(file, reply) => {
          latest = file
          check_load(edit model, file, reply)
        }
        :load_again(reply) => check_load(edit model, latest, reply)
      }
    }

    // Whatever the steps did to the design's memory shows in one more load.
    check_load(edit model, first, :yes)
  })
}
