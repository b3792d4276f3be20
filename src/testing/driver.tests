// Helpers for the tests that run whole copies of the program, and read its screen.
import io
import extra/tui
import server/scenarios { HostProcess, read_file, start_command, wait, write_file }
import ../design { Design }
import ../main as program
import ../prompt
import ../saved
import ../timing { Row }
import ./keys { down, edit_keys, home }
import ./samples { example, list_of, row_named, sketch }

// Each run of spaces is given as one.
pub fn screen(app: HostProcess) -> Text {
  var pane = tui.Pane.new(80, 24, 0)
  _ = pane.push(app.terminal_output().bytes)
  pane.frame(0).text().lines().map(line => prompt.tidied(line)).join("\n")
}

pub fn start(command: Str) -> HostProcess {
  app = start_command(command, has_terminal: true)
  wait(1s)
  app
}

pub fn load(sheet: Str) -> HostProcess {
  write_file("reasons.csv", sheet)
  start("menu.json --load reasons.csv")
}

pub fn press(app: HostProcess, keys: Str) {
  app.type_text(keys)
  wait(1s)
}

pub fn quit(app: HostProcess) {
  app.type_text("q")
  expect app.wait_for_exit(5s) == 0
}

pub fn change_design(keys: Str) {
  app = start("menu.json")
  press(app, keys)
  quit(app)
}

// Makes the first choice's prompt mine.
pub fn make_my_edit() { change_design(edit_keys(0, "To join us", "2")) }

pub fn saved_design() -> Design { saved.decode(read_file("menu.json") else panic("it's gone")) }

pub fn saved_rows() -> List<Row> { timing.outline(saved_design().menu) }
pub fn saved_row(name: Str) -> Row { row_named(saved_design().menu, name) }
pub fn saved_sketch() -> Text { sketch(saved_design().menu.choices) }
pub fn saved_list(name: Str) -> Text { list_of(saved_design().menu, name) }

pub fn names_in(title: Str) -> List<Text> {
  saved_rows().filter(row => row.menu_title == title).map(row => row.name)
}

// Selects the choice with this name, and then presses the keys.
pub fn press_on(app: HostProcess, name: Str, keys: Str) {
  at = saved_rows().find_where(row => row.name == name) else panic("there's no {name}")
  press(app, "{home}{down.repeat(at)}{keys}")
}

pub fn shows(app: HostProcess, text: Str) -> Bool { screen(app).contains(text) }

pub fn shows_total(app: HostProcess, total: Str) -> Bool {
  screen(app).contains("listen for {total} s a month")
}

// Does what another program might do to the machine's files.
pub fn change_files(change: fn() fails io.Error) {
  scenarios.main_host().run_function(() => change() catch e { panic("{e}") })
}

pub fn best_saves(app: HostProcess, saving: Str) -> Bool { shows(app, "Saves {saving} s a month") }

// Runs the scene on a simulated machine that has no files yet.
pub fn with_empty_disk<E>(scene: fn() fails E) {
  scenarios.run(program.main, autostart: false, () => scene())
}

// Runs the scene on a new design that's loaded from this file of reasons.
pub fn with_design<E>(sheet: Str, scene: fn() fails E) {
  with_empty_disk(() => {
    quit(load(sheet))
    scene()
  })
}

pub fn with_example<E>(scene: fn() fails E) { with_design(example, scene) }
