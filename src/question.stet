// The screen that asks before a later file is loaded, if that might spoil the design.
import extra/term_ui as ui
import extra/tui { Style }
import ./loading { Override, Update }
import ./prompt { Prompt, seconds }

pub type Answer = load | decline

// Returns none until the manager answers.
pub fn ask(update: Update) -> Answer? {
  ui.panel("Load this file?", height: :fill, () => {
    ui.scroll_list("changes", update.overrides.size + 1, at => if at == 0 {
      count = update.overrides.size.with_noun("prompt", "prompts")
      ui.text("It would change {count} of yours:", style: Style { bold: true })
    } else {
      ui.text(describe(update.overrides[at - 1]))
    })
  })

  ui.label(" Loading can't be undone. ↑ ↓ scroll the list.", style: Style { color: :yellow })
  ui.key_help()
  if ui.is_pressed(:char('y'), help: "load the whole file") { return :load }
  if ui.is_pressed(:char('n'), help: "load none of it") or ui.is_pressed(:escape) {
    return :decline
  }

  none
}

// The keys tell apart two choices with one name.
fn describe(override: Override) -> Text {
  row = override.row
  keys = row.digits.map(digit => "{digit}").join("-")
  "{row.name} ({keys})\n  Yours:  {quoted(row.prompt)}\n  File's: {quoted(override.replacement)}"
}

fn quoted(prompt: Prompt) -> Text { "\"{prompt.words}\", {seconds(prompt.length)} s" }
