// phonemenu DESIGN [--load CSV]
//
// Shows a phone menu on the terminal, with how long its callers listen.
import cli
import io
import screen_io { ScreenIo }
import system
import terminal
import extra/term_ui as ui
import ./app { App }
import ./design { Design }
import ./loading
import ./saved
import ./sheet
import ./view

// Designs a spoken phone menu, which is kept in the file DESIGN.
data Options {
  design: cli.File,
  load: cli.File?,  // read reasons, monthly calls and prompt lengths from this file
}

Options is cli.Cli { design as "DESIGN", load as "--load CSV" }

// How long the program has to finish after a signal such as SIGTERM.
const time_to_stop = 5s

type Failure { message: Text }

fn read_design(path: Path) -> Design? {
  bytes = io.read(path) catch e {
    if e.reason is :missing { return none }
    fail Failure { message: "can't read the design: {e}" }
  }

  saved.decode(bytes) catch e {
    fail Failure { message: "{path.display()} isn't a design: {e.reason}" }
  }
}

fn open_app(existing: Design?, csv_path: Path?) -> App {
  path = csv_path else return App.new(existing
    else fail Failure { message: "there's no such design; start one with --load CSV" })

  text = io.read_text(path) catch e { fail Failure { message: "can't read the reasons: {e}" } }
  app_with_sheet(existing, text) catch e { fail Failure { message: "{path.display()}: {e}" } }
}

fn app_with_sheet(existing: Design?, text: Str) -> App {
  entries = sheet.parse(text)
  update = loading.update(existing else return App.new(loading.first_design(entries)), entries)
  notice = "Loaded. New reasons: {update.added}. Not in the file, so unchanged: {update.unlisted}."
  App { ..App.new(update.design), notice }
}

fn run(options: Options) -> ui.Ending {
  var app = open_app(read_design(options.design.path()), options.load?.path())
  (ending, received) = terminal.full_screen(time_to_stop, screen => with ScreenIo = screen.io() {
    ui.run(edit app, (edit draft, edit provider) => with ui.View = edit provider {
      view.show(edit draft)
    })
  }) catch e {
    fail Failure { message: "can't use the terminal: {e}" }
  }

  // If a signal stopped the program, it exits by that signal once main has returned.
  if received is some(signal) { Signals.exit_with_signal(signal) }
  ending
}

fn main() -> u8 {
  options = cli.read<Options>("phonemenu") catch e { return cli.report(e) }
  ending = run(options) catch e {
    return io.report(1, "phonemenu: {system.unquoted_line(e.message)}")
  }

  match ending {
    :quit => 0
    :interrupted => 130  // as a shell reports Ctrl-C
  }
}
