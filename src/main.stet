// phonemenu DESIGN [--load CSV] [--script FILE]
//
// Designs a phone menu on the terminal. Each change is saved in DESIGN as it's made.
import cli
import io
import screen_io { ScreenIo }
import system
import terminal
import extra/term_ui as ui
import ./app { App }
import ./design { Design }
import ./design_file { DesignFile }
import ./first_file
import ./later_file { Update }
import ./options { Options }
import ./question
import ./saved
import ./script_file
import ./sheet
import ./store { Store }
import ./view

// Nothing else writes a file, so nothing can get round the checks that those two make.
claim never uses files except [files.read, DesignFile.save, script_file.write_if_allowed]

// A later file gets into the design only through those two, which ask first if they have to.
claim never uses State.loaded except [with_sheet, State.ask_about]

// Nothing else changes which script is waiting, but for marking it as recorded.
claim never uses App.note_script_written except [script_file.handle_request]

// Only a y agrees to replace a script that's waiting.
claim before script_file.write_if_allowed(_, _, _, consent) inside view.show {
  consent is :not_asked or ui.is_pressed(:char('y'), _, _) returned true
}

// How long the program has to finish after a signal such as SIGTERM.
const time_to_stop = 5s

type Failure { message: Text }

const save_delay = 250ms

// `pending` is a later file that the manager is being asked about. None of it is in the app yet.
type State { app: App, store: Store, pending: Frozen<Update>? = none }

fn open_state(take file: DesignFile, existing: Design?, csv_path: Path?) -> State {
  path = csv_path else return State.as_saved(file, existing
    else fail Failure { message: "there's no such design; start one with --load CSV" })

  text = io.read_text(path) catch e { fail Failure { message: "can't read the reasons: {e}" } }
  with_sheet(file, existing, text) catch e { fail Failure { message: "{path.display()}: {e}" } }
}

fn with_sheet(take file: DesignFile, existing: Design?, text: Str) -> State {
  // Before any question is answered, the design is as it was saved, or the file has done no harm.
  claim if succeeds and existing is some(design) and sheet.parse(text) returns entries {
    if result.pending is none {
      later_file.spoils_nothing(design, entries, result.app.report.design.menu)
    } else {
      identical(result.app.report.design, design) and not result.has_unsaved_changes()
    }
  }

  entries = sheet.parse(text)
  design = existing else return State.unsaved(file, App.new(first_file.new_design(entries)))
  update = later_file.update(design, entries)
  if not update.needs_consent() { return State.loaded(file, update) }
  State { ..State.as_saved(file, design), pending: Frozen.of(update) }
}

fn State.as_saved(take file: DesignFile, design: Design) -> State {
  app = App.new(design)
  State { store: Store { file, saved_revision: app.revision }, app }
}

fn State.unsaved(take file: DesignFile, take app: App) -> State {
  State { app, store: Store { file, saved_revision: none } }
}

fn State.loaded(take file: DesignFile, update: Update) -> State {
  var app = App.new(update.design)
  app.notice = "Loaded. New reasons: {update.added.size}. "
    + "Not in the file, so unchanged: {update.unlisted.size}.\n"
    + "Your prompts kept because their rows repeat: {update.kept}."
  State.unsaved(file, app)
}

fn State.ask_about(edit self, update: Update) {
  // Any answer but yes leaves the design as it was, and gives nothing more to save.
  claim question.ask(_) returned some(:load)
    or (identical(@app.report.design, old @app.report.design)
      and @has_unsaved_changes() == (old self).has_unsaved_changes())

  answer = question.ask(update) else return
  match answer {
    :load => self = State.loaded(@store.file, update)
    :decline => {
      @pending = none
      @app.notice = "Nothing was loaded."
    }
  }
}

fn State.has_unsaved_changes(self) -> Bool { @store.saved_revision != some(@app.revision) }

fn autosave(edit state: State, path: Path) {
  if state.has_unsaved_changes() and ui.every("save", save_delay) {
    state.store.save_or_warn(edit state.app, path)
  }
}

fn run(options: Options) -> ui.Ending fails Failure {
  path = options.design.path()
  (file, existing) = design_file.open(path) catch e { fail Failure { message: e.message } }
  var state = open_state(file, existing, options.load?.path())

  (ending, received) = terminal.full_screen(time_to_stop, screen => with ScreenIo = screen.io() {
    ui.run(edit state, (edit draft, edit provider) => with ui.View = edit provider {
      pending = copy draft.pending
      if pending is some(update) { return draft.ask_about(update) }
      view.show(edit draft.app, (current, consent) => {
        script_file.handle_request(edit current, edit draft.store, options, consent)
      })

      autosave(edit draft, path)
    })
  }) catch e {
    fail Failure { message: "can't use the terminal: {e}" }
  }

  // If a signal stopped the program, it exits by that signal once main has returned.
  if received is some(signal) { Signals.exit_with_signal(signal) }

  if state.has_unsaved_changes() {
    state.store.save(state.app, path) catch e {
      Console.print(saved.encode(state.app.report.design))
      fail Failure { message: "can't save the design, so it's printed above: {e.message}" }
    }
  }

  ending
}

fn main() -> u8 {
  options = cli.read<Options>("phonemenu") catch e { return cli.report(e) }
  ending = run(options) catch e {
    return io.report(1, "phonemenu: {system.unquoted_line(e.message)}")
  }

  match ending {
    :quit => 0
    :interrupted => 130  // as a shell reports Ctrl-C
  }
}
