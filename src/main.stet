// phonemenu DESIGN [--load CSV] [--script FILE]
//
// Designs a phone menu on the terminal. Each change is saved in DESIGN as it's made.
import cli
import io
import screen_io { ScreenIo }
import system
import terminal
import extra/term_ui as ui
import ./app { App }
import ./design { Design }
import ./design_file { DesignFile }
import ./first_file
import ./later_file { Update }
import ./question
import ./saved
import ./sheet
import ./view

// Nothing else writes a file, so nothing can get round the checks that those two make.
claim never uses files except [files.read, DesignFile.save, save_script]

// A later file gets into the design only through those two, which ask first if they have to.
claim never uses State.loaded except [with_sheet, State.ask_about]

// Nothing else changes which script is waiting, but for marking it as recorded.
claim never uses App.note_script_written except [write_script]

// Only a y agrees to replace a script that's waiting.
claim before save_script(_, _, _, has_consent) inside view.show {
  not has_consent or ui.is_pressed(:char('y'), _, _) returned true
}

// Designs a spoken phone menu, which is kept in the file DESIGN.
data Options {
  design: cli.File,
  load: cli.File?,    // read reasons, monthly calls and prompt lengths from this file
  script: cli.File?,  // write the voice artist's script here, and not to script.txt
}

Options is cli.Cli {
  design as "DESIGN", load as "--load CSV", script as "--script FILE"
}

// How long the program has to finish after a signal such as SIGTERM.
const time_to_stop = 5s

type Failure { message: Text }

const save_delay = 250ms

// `saved_revision` is the app's revision that the file holds.
type Store { file: DesignFile, saved_revision: Int? }

// `pending` is a later file that the manager is being asked about. None of it is in the app yet.
type State { app: App, store: Store, pending: Frozen<Update>? = none }

fn open_state(take file: DesignFile, existing: Design?, csv_path: Path?) -> State {
  path = csv_path else return State.as_saved(file, existing
    else fail Failure { message: "there's no such design; start one with --load CSV" })

  text = io.read_text(path) catch e { fail Failure { message: "can't read the reasons: {e}" } }
  with_sheet(file, existing, text) catch e { fail Failure { message: "{path.display()}: {e}" } }
}

fn with_sheet(take file: DesignFile, existing: Design?, text: Str) -> State {
  // Before any question is answered, the design is as it was saved, or the file has done no harm.
  claim if succeeds and existing is some(design) and sheet.parse(text) returns entries {
    if result.pending is none {
      later_file.spoils_nothing(design, entries, result.app.report.design.menu)
    } else {
      identical(result.app.report.design, design) and not result.has_unsaved_changes()
    }
  }

  entries = sheet.parse(text)
  design = existing else return State.unsaved(file, App.new(first_file.new_design(entries)))
  update = later_file.update(design, entries)
  if not update.needs_consent() { return State.loaded(file, update) }
  State { ..State.as_saved(file, design), pending: Frozen.of(update) }
}

fn State.as_saved(take file: DesignFile, design: Design) -> State {
  app = App.new(design)
  State { store: Store { file, saved_revision: app.revision }, app }
}

fn State.unsaved(take file: DesignFile, take app: App) -> State {
  State { app, store: Store { file, saved_revision: none } }
}

fn State.loaded(take file: DesignFile, update: Update) -> State {
  var app = App.new(update.design)
  app.notice = "Loaded. New reasons: {update.added.size}. "
    + "Not in the file, so unchanged: {update.unlisted.size}.\n"
    + "Your prompts kept because their rows repeat: {update.kept}."
  State.unsaved(file, app)
}

fn State.ask_about(edit self, update: Update) {
  // Any answer but yes leaves the design as it was, and gives nothing more to save.
  claim question.ask(_) returned some(:load)
    or (identical(@app.report.design, old @app.report.design)
      and @has_unsaved_changes() == (old self).has_unsaved_changes())

  answer = question.ask(update) else return
  match answer {
    :load => self = State.loaded(@store.file, update)
    :decline => {
      @pending = none
      @app.notice = "Nothing was loaded."
    }
  }
}

fn State.has_unsaved_changes(self) -> Bool { @store.saved_revision != some(@app.revision) }

fn Store.save(edit self, app: App, path: Path) {
  @file.save(path, app.report.design)
  @saved_revision = app.revision
}

// After a failure the work goes on, and `autosave` tries again.
fn Store.save_or_warn(edit self, edit app: App, path: Path) {
  app.save_problem = none
  @save(app, path) catch e { app.save_problem = e.message }
}

fn autosave(edit state: State, path: Path) {
  if state.has_unsaved_changes() and ui.every("save", save_delay) {
    state.store.save_or_warn(edit state.app, path)
  }
}

fn Options.script_path(self) -> Path { @script?.path() else "script.txt" }

// A new design may not be on the disk yet, and only `is_within` compares names that lead nowhere.
fn would_replace(path: Path, input: Path) -> Bool {
  claim if succeeds and not result {
    io.is_same_file(path, input) returned false and io.is_within(path, input) returned false
  }

  io.is_same_file(path, input) or io.is_within(path, input)
}

// Whether there's a file at `path` that's neither empty nor a script.
fn holds_other_data(path: Path) -> Bool {
  // A pipe or a terminal keeps nothing, and reading one would wait.
  if io.stat(path)?.kind is none | some(:pipe | :char_device) { return false }

  // This has room for the title, with a byte order mark and a line end that an editor has added.
  var start: [u8; 32] = [0; 32]
  size = io.open(path).read_at(0, edit start)
  size > 0
    and start[..size].utf8_lossy().trim_prefix("\u{feff}").lines().first()
      != some(design.script_title)
}

type Outcome = written | needs_consent

fn save_script(
  edit file: DesignFile,
  design: Design,
  options: Options,
  has_consent: Bool,
) -> Outcome {
  claim never uses files except [files.read, io.save, DesignFile.save]
  claim before io.save(target, text, _) {
    text == design.script()
      and holds_other_data(target) returned false
      and would_replace(target, options.design.path()) returned false
  }

  // Whatever fails or stops next, the saved design can't have a script waiting that's gone.
  claim before io.save(_, _, _) {
    last DesignFile.save(_, _, kept) returned _
      and (kept.waiting_lines.is_empty()
        or every text: Text { kept.waiting_lines.has(text) == design.lacks(text) })
  }

  // Without consent, a script that's waiting is neither replaced by another nor forgotten.
  claim before io.save(_, _, _) { has_consent or not design.has_other_script_waiting() }
  claim before DesignFile.save(_, _, kept) {
    has_consent or kept.waiting_lines == design.waiting_lines
  }

  claim if succeeds { (result is :written) == (io.save returned _) }

  path = options.script_path()
  if would_replace(path, options.design.path()) {
    fail Failure { message: "that would overwrite the design:\n{path.display()}" }
  }

  // This covers the reasons too, wherever they are by now.
  if holds_other_data(path) {
    fail Failure { message: "that would overwrite a file that isn't a script:\n{path.display()}" }
  }

  // Every refusal comes before the question, so the design is saved even if that's still to ask.
  is_replacing = design.has_other_script_waiting()
  kept = if is_replacing and has_consent { Design { ..design, waiting_lines: [] } } else { design }
  file.save(options.design.path(), kept) catch e {
    fail Failure { message: "the design has to be saved first, but {e.message}" }
  }

  if is_replacing and not has_consent { return :needs_consent }
  io.save(path, design.script())
  :written
}

fn write_script(edit app: App, edit store: Store, options: Options, has_consent: Bool) {
  // What `r` marks changes only with a script that's written.
  claim save_script returned :written
    or app.report.design.waiting_lines == old app.report.design.waiting_lines

  // However this ends, the file may have no script waiting, so the design has to be saved again.
  store.saved_revision = none
  outcome = save_script(edit store.file, app.report.design, options, has_consent) catch e {
    app.close_dialog()
    app.notice = match e {
      Failure(failure) => "Can't write the script: {failure.message}"
      io.Error(error) => "Can't write the script: {error}"
    }

    return
  }

  if outcome is :needs_consent { return app.open(:confirm_replace) }
  app.note_script_written(options.script_path().display())

  // The script may be sent off at once, and `w` asks only about one that's saved as waiting.
  store.save_or_warn(edit app, options.design.path())
}

fn run(options: Options) -> ui.Ending fails Failure {
  path = options.design.path()
  (file, existing) = design_file.open(path) catch e { fail Failure { message: e.message } }
  var state = open_state(file, existing, options.load?.path())

  (ending, received) = terminal.full_screen(time_to_stop, screen => with ScreenIo = screen.io() {
    ui.run(edit state, (edit draft, edit provider) => with ui.View = edit provider {
      pending = copy draft.pending
      if pending is some(update) { return draft.ask_about(update) }
      view.show(edit draft.app, (current, has_consent) => {
        write_script(edit current, edit draft.store, options, has_consent)
      })

      autosave(edit draft, path)
    })
  }) catch e {
    fail Failure { message: "can't use the terminal: {e}" }
  }

  // If a signal stopped the program, it exits by that signal once main has returned.
  if received is some(signal) { Signals.exit_with_signal(signal) }

  if state.has_unsaved_changes() {
    state.store.save(state.app, path) catch e {
      Console.print(saved.encode(state.app.report.design))
      fail Failure { message: "can't save the design, so it's printed above: {e.message}" }
    }
  }

  ending
}

fn main() -> u8 {
  options = cli.read<Options>("phonemenu") catch e { return cli.report(e) }
  ending = run(options) catch e {
    return io.report(1, "phonemenu: {system.unquoted_line(e.message)}")
  }

  match ending {
    :quit => 0
    :interrupted => 130  // as a shell reports Ctrl-C
  }
}
