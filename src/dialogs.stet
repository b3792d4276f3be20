// The dialogs that open over the menu. Escape closes any of them.
import extra/term_ui as ui
import ./advice
import ./app { App, Picker }
import ./prompt { seconds }

pub fn show(edit app: App) {
  dialog = app.dialog else return
  match dialog {
    :moves(picker) => moves_dialog(edit app, picker)
  }
}

fn frame(edit app: App, name: Str, title: Str, body: fn(edit App)) {
  ui.dialog(name, title, width: :fixed(76), () => {
    body(edit app)
    if ui.is_pressed(:escape, help: "close") { app.dialog = none }
    ui.separator()
    ui.key_help()
  })
}

const move_columns = [
  ui.TableColumn { title: "Move" },
  ui.TableColumn { title: "Seconds saved", width: :fixed(18), align: :right },
]

fn moves_dialog(edit app: App, picker: Picker) {
  options = picker.options.value
  frame(edit app, "moves", picker.title, state => {
    height: ui.Length = :fixed(min(options.size, 12) + 1)
    selected = ui.table_list(
      "moves",
      move_columns,
      options.size,
      picker.selected,
      height: height,
      (at, column) => {
        option = options[at]
        if column == 0 { return ui.label(advice.describe(state.menu(), option.move)) }
        ui.label(seconds(option.saving), align: :right)
      },
    )

    state.dialog = :moves(Picker { ..picker, selected })
    if ui.is_pressed(:enter, help: "make this move") { state.make_move(options[selected].move) }
  })
}
