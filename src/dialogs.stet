// The dialogs that open over the menu. Escape closes any of them.
import extra/term_ui as ui
import extra/tui { Run, Style }
import ./advice { Suggestion }
import ./app { App, Picker }
import ./checklist { Checklist }
import ./form { Form }
import ./menu { Menu, Move }
import ./prompt { seconds }
import ./script_file { Consent }

pub fn show(edit app: App, write_script: fn(edit App, Consent)) {
  dialog = app.dialog else return
  match dialog {
    :moves(picker) => moves_dialog(edit app, picker)
    :form(form) => form_dialog(edit app, form)
    :checklist(checklist) => checklist_dialog(edit app, checklist)
    :script => script_dialog(edit app, write_script)
    :confirm_replace => replace_dialog(edit app, write_script)
    :confirm_recorded => recorded_dialog(edit app)
    :help => help_dialog(edit app)
  }
}

fn frame(edit app: App, name: Str, title: Str, body: fn(edit App)) {
  ui.dialog(name, title, width: :fixed(76), () => {
    body(edit app)
    if ui.is_pressed(:escape, help: "close") { app.close_dialog() }
    ui.separator()
    ui.key_help()
  })
}

// The last column fits its widest saving, since one that was cut short would be misread. The
// options are sorted, so that's the first or the last.
fn move_columns(options: [Suggestion]) -> List<ui.TableColumn> {
  widest =
    max(seconds(options.first()?.saving else 0).size, seconds(options.last()?.saving else 0).size)
  [
    ui.TableColumn { title: "Move" },
    ui.TableColumn { title: "Seconds saved", width: :fixed(max(widest, 18)), align: :right },
  ]
}

fn moves_dialog(edit app: App, picker: Picker) {
  options = picker.options.value
  frame(edit app, "moves", picker.title, state => {
    selected = ui.table_list(
      "moves",
      move_columns(options),
      options.size,
      picker.selected,
      height: :at_most(13),
      (at, column) => {
        option = options[at]
        if column == 0 { return move_cell(state.menu(), option.move) }
        ui.label(seconds(option.saving), align: :right)
      },
    )

    state.pick(selected)
    if ui.is_pressed(:enter, help: "make this move") { state.make_picked_move() }
  })
}

fn move_cell(menu: Menu, move: Move) {
  mark = if advice.is_off_list(menu, move) { " · off list" } else { "" }
  ui.styled_text([
    Run { text: advice.describe(menu, move) },
    Run { text: mark, style: Style { color: :yellow } },
  ])
}

fn form_dialog(edit app: App, form: Form) {
  is_new = form.purpose is :new_submenu
  name = app.selected_row().name
  title = if is_new { "Put {name} in a new submenu" } else { "Change {name}" }
  frame(edit app, "form", title, state => {
    var typed = form, is_done = false
    if is_new and field("Name", edit typed.name, "") { is_done = true }
    if field("Words", edit typed.words, prompt.default_words(typed.name)) { is_done = true }
    if field("Seconds", edit typed.seconds, "including the \"press 1\"") { is_done = true }
    if form.purpose is :revise_reason and field("Calls", edit typed.calls, "") { is_done = true }

    if typed.problem.is_empty() {
      ui.label("Tab goes to the next field, and Enter finishes.", style: Style { dim: true })
    } else {
      ui.label(typed.problem, style: Style { color: :red })
    }

    if is_done { state.submit(typed) } else { state.open(:form(typed)) }
  })
}

// Returns true at Enter.
fn field(title: Str, edit value: Text, placeholder: Str) -> Bool {
  var is_entered = false
  ui.row(() => {
    ui.label(title, width: :fixed(9))
    is_entered = ui.text_input(title, edit value, placeholder)
  })

  is_entered
}

fn checklist_dialog(edit app: App, checklist: Checklist) {
  offers = checklist.offers.value
  frame(edit app, "checklist", "Menus where {app.selected_row().name} belongs", state => {
    var changed = checklist
    changed.selected = ui.list(
      "menus",
      offers.size,
      checklist.selected,
      height: :at_most(13),
      at => {
        offer = offers[at]
        ui.row(gap: 1, () => {
          ui.label(if checklist.ticked.has(offer.name) { "[x]" } else { "[ ]" }, width: :fixed(3))
          ui.text(offer.title, style: Style { bold: offer.name is :main }, width: :fill)
        })
      },
    )

    ui.label(checklist.problem, style: Style { color: :red })
    if ui.is_pressed(:char(' '), help: "tick or untick") { changed.toggle() }
    if ui.is_pressed(:enter, help: "keep the changes") {
      state.keep_list(changed)
    } else {
      state.open(:checklist(changed))
    }
  })
}

fn script_dialog(edit app: App, write_script: fn(edit App, Consent)) {
  report = copy app.report
  lines = report.to_record
  frame(edit app, "script", "Script for the voice artist", state => {
    if lines.is_empty() {
      ui.label("Nothing needs recording.")
    } else {
      ui.scroll_list("lines", lines.size, height: :at_most(12), at => ui.text(lines[at].text))
    }

    if ui.is_pressed(:char('w'), help: "write the script") { write_script(edit state, :not_asked) }
    if not report.design.waiting_lines.is_empty()
        and ui.is_pressed(:char('r'), help: "the last script is recorded") {
      state.open(:confirm_recorded)
    }
  })
}

fn replace_dialog(edit app: App, write_script: fn(edit App, Consent)) {
  count = app.report.design.waiting_lines.size.with_noun("line", "lines")
  frame(edit app, "replace", "Replace the last script?", state => {
    ui.text("The last script has {count} not yet marked as recorded, and this one differs.")
    ui.text("If you write it, r would then cover only the new script.")
    if ui.is_pressed(:char('y'), help: "write it") { write_script(edit state, :given) }
    if ui.is_pressed(:char('n'), help: "keep the last one") { state.close_dialog() }
  })
}

fn recorded_dialog(edit app: App) {
  count = app.report.design.waiting_lines.size.with_noun("line", "lines")
  frame(edit app, "confirm", "Mark as recorded?", state => {
    ui.text(
      "The last script that you wrote has {count}. Once marked as recorded, a line is left "
        + "out of later scripts. This can't be undone."
    )
    if ui.is_pressed(:char('y'), help: "mark as recorded") { state.mark_recorded() }
  })
}

const key_guide: List<(Text, Text)> = [
  ("↑ ↓", "select a choice"),
  ("b", "make the allowed move that saves most"),
  ("s", "list the best allowed move for each choice"),
  ("[ ]", "have this choice spoken earlier or later"),
  ("o", "put the menu that this choice is in into its best order"),
  ("m", "move this choice to another menu"),
  ("n", "nest this choice in a new submenu"),
  ("x", "dissolve this submenu into the menu above it"),
  ("p", "tick the menus where this choice belongs"),
  ("l", "hold this choice last in its menu, or release it"),
  ("e", "change this choice's words, length or calls"),
  ("u r", "undo or redo a change to the menu, a list or a hold"),
  ("v", "see the voice artist's script, write it, or mark it as recorded"),
  ("q", "quit (changes are saved as you go)"),
]

fn help_dialog(edit app: App) {
  frame(
    edit app,
    "help",
    "Keys",
    _ => for (keys, meaning) in key_guide {
      ui.row(() => {
        ui.label(keys, style: Style { bold: true }, width: :fixed(5))
        ui.label(meaning)
      })
    },
  )
}
