// The screen that asks before a later file is loaded, if that might spoil the design.
import extra/term_ui as ui
import extra/tui { Style }
import ./keypad { keys_text }
import ./later_file { Update }
import ./prompt { Prompt, seconds }
import ./revision { Override }

pub type Answer = load | decline

// Returns none until the manager answers.
pub fn ask(update: Update) -> Answer? {
  claim if result == some(:load) { ui.is_pressed(:char('y'), _, _) returned true }

  lines = lines_for(update)
  ui.panel("Load this file?", height: :fill, () => ui.scroll_list("changes", lines.size, at => {
    ui.text(lines[at].text, style: Style { bold: lines[at].is_heading })
  }))

  ui.label(" Loading can't be undone. ↑ ↓ scroll the list.", style: Style { color: :yellow })
  ui.key_help()
  if ui.is_pressed(:char('y'), help: "load the whole file") { return :load }
  if ui.is_pressed(:char('n'), help: "load none of it") or ui.is_pressed(:escape) {
    return :decline
  }

  none
}

data Line { text: Text, is_heading: Bool = false }

fn lines_for(update: Update) -> List<Line> {
  var lines = List<Line>()
  if not update.overrides.is_empty() {
    heading = "It would change {update.overrides.size.with_noun("prompt", "prompts")} of yours:"
    add_list(edit lines, heading, update.overrides.map(each => describe(each)))
  }

  if update.may_count_twice() {
    added = update.added.size.with_noun("reason", "reasons")
    add_list(edit lines, "It would add {added}:", update.added.map(name => "  {name}"))

    unlisted = update.unlisted.size.with_noun("reason", "reasons")
    calls = update.unlisted.map(row => "  {row.name}: {row.calls.with_noun("call", "calls")}")
    add_list(edit lines, "It leaves out {unlisted}, whose calls would still be counted:", calls)
  }

  lines
}

fn add_list(edit lines: List<Line>, heading: Str, items: [Text]) {
  if not lines.is_empty() { lines.push(Line { text: " " }) }
  lines.push(Line { text: heading, is_heading: true })
  for text in items { lines.push(Line { text }) }
}

// The keys tell apart two choices with one name.
fn describe(override: Override) -> Text {
  row = override.row
  "  {row.name} ({keys_text(row.digits)})\n"
    + "    Yours:  {quoted(row.prompt)}\n"
    + "    File's: {quoted(override.replacement)}"
}

fn quoted(prompt: Prompt) -> Text { "{seconds(prompt.length)} s, \"{prompt.words}\"" }
