// These tests load later files into whole copies of the program, and read its screen.
import extra/tui
import server/scenarios { HostProcess, read_file, start_command, wait, write_file }
import ./design { Design }
import ./main as program
import ./prompt
import ./saved

const example: Str = embed "../example.csv"

const down = "\x1b[B"
const clear_field = "\x15"

// Each run of spaces is given as one.
fn screen(app: HostProcess) -> Text {
  var pane = tui.Pane.new(80, 24, 0)
  _ = pane.push(app.terminal_output().bytes)
  pane.frame(0).text().lines().map(line => prompt.tidied(line)).join("\n")
}

fn start(command: Str) -> HostProcess {
  app = start_command(command, has_terminal: true)
  wait(1s)
  app
}

fn load(sheet: Str) -> HostProcess {
  write_file("reasons.csv", sheet)
  start("menu.json --load reasons.csv")
}

fn press(app: HostProcess, keys: Str) {
  app.type_text(keys)
  wait(1s)
}

fn quit(app: HostProcess) {
  app.type_text("q")
  expect app.wait_for_exit(5s) == 0
}

fn change_design(keys: Str) {
  app = start("menu.json")
  press(app, keys)
  quit(app)
}

fn edit_keys(row: Size, words: Str, seconds: Str) -> Text {
  "{down.repeat(row)}e{clear_field}{words}\t{clear_field}{seconds}\r"
}

fn make_my_edit() { change_design(edit_keys(0, "To join us", "2")) }

fn design_on_disk() -> Design { saved.decode(read_file("menu.json") else panic("it's gone")) }
fn lines_to_record() -> List<Text> { design_on_disk().to_record().map(line => line.text) }

fn shows_total(app: HostProcess, total: Str) -> Bool {
  screen(app).contains("listen for {total} s a month")
}

// Runs the scene on a new design that's loaded from example.csv.
fn with_example<E>(scene: fn() fails E) {
  scenarios.run(program.main, autostart: false, () => {
    quit(load(example))
    scene()
  })
}

test "my prompt stays when the same sheet is loaded again" with scenarios {
  with_example(() => {
    make_my_edit()
    app = load(example)
    expect shows_total(app, "1,585,575.0")
    expect screen(app).contains("Your prompts kept because their rows repeat: 1.")
    expect lines_to_record() == ["To join us, press 1."]
  })
}

test "a row with no words that repeats its length changes only the calls" with scenarios {
  with_example(() => {
    make_my_edit()
    expect shows_total(load("name,calls,seconds\nnew customers,3100,7.5\n"), "1,596,575.0")
    expect lines_to_record() == ["To join us, press 1."]
  })
}

test "my prompt for a submenu stays too" with scenarios {
  with_example(() => {
    change_design(edit_keys(3, "For bills", "2"))
    expect shows_total(load(example), "1,786,725.0")
  })
}

test "a prompt that isn't mine takes a new length with no question" with scenarios {
  with_example(() => {
    expect shows_total(load("name,calls,seconds\nupgrades,3400,4\n"), "1,803,675.0")
    expect lines_to_record().is_empty()
  })
}
