// Writes the voice artist's script: what's checked first, when the manager is asked, and the order
// in which the script and the design are saved.
import io
import ./app { App }
import ./design { Design }
import ./design_file { DesignFile }
import ./options { Options }
import ./store { Store }

// Whether the manager has agreed to replace a script that's waiting.
pub type Consent = not_asked | given

type Refusal { message: Text }

// Does all that `w` does. It ends with a script that's written, a question or a refusal.
pub fn handle_request(edit app: App, edit store: Store, options: Options, consent: Consent) {
  // What `r` marks changes only with a script that's written.
  claim write_if_allowed returned :written
    or app.report.design.waiting_lines == old app.report.design.waiting_lines

  // However this ends, the file may have no script waiting, so the design has to be saved again.
  store.saved_revision = none
  outcome = write_if_allowed(edit store.file, app.report.design, options, consent) catch e {
    app.close_dialog()
    app.notice = match e {
      Refusal(refusal) => "Can't write the script: {refusal.message}"
      io.Error(error) => "Can't write the script: {error}"
    }

    return
  }

  if outcome is :needs_consent { return app.open(:confirm_replace) }
  app.note_script_written(options.script_path().display())

  // The script may be sent off at once, and `w` asks only about one that's saved as waiting.
  store.save_or_warn(edit app, options.design.path())
}

type Outcome = written | needs_consent

// This is public only so that main's claims can name it.
pub fn write_if_allowed(
  edit file: DesignFile,
  design: Design,
  options: Options,
  consent: Consent,
) -> Outcome {
  claim never uses files except [files.read, io.save, DesignFile.save]
  claim before io.save(target, text, _) {
    text == design.script()
      and holds_other_data(target) returned false
      and would_replace(target, options.design.path()) returned false
  }

  // Whatever fails or stops next, the saved design can't have a script waiting that's gone.
  claim before io.save(_, _, _) {
    last DesignFile.save(_, _, kept) returned _
      and (kept.waiting_lines.is_empty()
        or every text: Text { kept.waiting_lines.has(text) == design.lacks(text) })
  }

  // Without consent, a script that's waiting is neither replaced by another nor forgotten.
  claim before io.save(_, _, _) { consent is :given or not design.has_other_script_waiting() }
  claim before DesignFile.save(_, _, kept) {
    consent is :given or kept.waiting_lines == design.waiting_lines
  }

  claim if succeeds { (result is :written) == (io.save returned _) }

  path = options.script_path()
  if would_replace(path, options.design.path()) {
    fail Refusal { message: "that would overwrite the design:\n{path.display()}" }
  }

  // This covers the reasons too, wherever they are by now.
  if holds_other_data(path) {
    fail Refusal { message: "that would overwrite a file that isn't a script:\n{path.display()}" }
  }

  // Every refusal comes before the question, so the design is saved even if that's still to ask.
  is_replacing = design.has_other_script_waiting()
  kept = if is_replacing and consent is :given {
    Design { ..design, waiting_lines: [] }
  } else {
    design
  }

  file.save(options.design.path(), kept) catch e {
    fail Refusal { message: "the design has to be saved first, but {e.message}" }
  }

  if is_replacing and consent is :not_asked { return :needs_consent }
  io.save(path, design.script())
  :written
}

// A new design may not be on the disk yet, and only `is_within` compares names that lead nowhere.
fn would_replace(path: Path, input: Path) -> Bool {
  claim if succeeds and not result {
    io.is_same_file(path, input) returned false and io.is_within(path, input) returned false
  }

  io.is_same_file(path, input) or io.is_within(path, input)
}

// Whether there's a file at `path` that's neither empty nor a script.
fn holds_other_data(path: Path) -> Bool {
  // A pipe or a terminal keeps nothing, and reading one would wait.
  if io.stat(path)?.kind is none | some(:pipe | :char_device) { return false }

  // This has room for the title, with a byte order mark and a line end that an editor has added.
  var start: [u8; 32] = [0; 32]
  size = io.open(path).read_at(0, edit start)
  size > 0
    and start[..size].utf8_lossy().trim_prefix("\u{feff}").lines().first()
      != some(design.script_title)
}
