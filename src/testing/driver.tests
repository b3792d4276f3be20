// Helpers for the tests that run whole copies of the program, and read its screen.
import io
import extra/tui
import server/scenarios { HostProcess, read_file, start_command, wait, write_file }
import ../design { Design }
import ../main as program
import ../prompt
import ../saved
import ../timing

pub const example: Str = embed "../../example.csv"

pub const down = "\x1b[B"
pub const home = "\x1b[H"

// Each run of spaces is given as one.
pub fn screen(app: HostProcess) -> Text {
  var pane = tui.Pane.new(80, 24, 0)
  _ = pane.push(app.terminal_output().bytes)
  pane.frame(0).text().lines().map(line => prompt.tidied(line)).join("\n")
}

pub fn start(command: Str) -> HostProcess {
  app = start_command(command, has_terminal: true)
  wait(1s)
  app
}

pub fn load(sheet: Str) -> HostProcess {
  write_file("reasons.csv", sheet)
  start("menu.json --load reasons.csv")
}

pub fn press(app: HostProcess, keys: Str) {
  app.type_text(keys)
  wait(1s)
}

pub fn quit(app: HostProcess) {
  app.type_text("q")
  expect app.wait_for_exit(5s) == 0
}

pub fn change_design(keys: Str) {
  app = start("menu.json")
  press(app, keys)
  quit(app)
}

pub fn design_on_disk() -> Design { saved.decode(read_file("menu.json") else panic("it's gone")) }

pub fn names_in(title: Str) -> List<Text> {
  timing.outline(design_on_disk().menu).filter(row => row.menu_title == title).map(row => row.name)
}

// Selects the choice with this name, and then presses the keys.
pub fn press_on(app: HostProcess, name: Str, keys: Str) {
  rows = timing.outline(design_on_disk().menu)
  at = rows.find_where(row => row.name == name) else panic("there's no {name}")
  press(app, "{home}{down.repeat(at)}{keys}")
}

pub fn shows(app: HostProcess, text: Str) -> Bool { screen(app).contains(text) }

pub fn shows_total(app: HostProcess, total: Str) -> Bool {
  screen(app).contains("listen for {total} s a month")
}

// Runs the scene on a new design that's loaded from example.csv.
pub fn with_example<E>(scene: fn() fails E) {
  scenarios.run(program.main, autostart: false, () => {
    quit(load(example))
    scene()
  })
}

// Does what another program might do to the machine's files.
pub fn change_files(change: fn() fails io.Error) {
  scenarios.main_host().run_function(() => change() catch e { panic("{e}") })
}
