// What the screen shows, and what each key does.
import extra/term_ui as ui
import extra/tui { Run, Style }
import ./advice
import ./app { App, nothing_to_suggest }
import ./dialogs
import ./keypad { keys_text }
import ./prompt { seconds }
import ./report { Report }
import ./script_file { Consent }
import ./timing { Row }

const faint = Style { dim: true }
const strong = Style { bold: true }

// From this width, the panels go beside the menu and not below it.
const wide_screen = 110

// The best move's panel grows to show long names, but leaves room for the menu.
const tallest_advice = 12

// This runs again after every key or timer, so change the state only inside a handler.
pub fn show(edit app: App, write_script: fn(edit App, Consent)) {
  headline(app)
  progress_line(app)
  ui.with_size((columns, _) => if columns >= wide_screen {
    ui.row(height: :fill, () => {
      menu_panel(edit app)
      ui.column(width: :fixed(42), () => {
        ui.row(height: :at_most(tallest_advice), () => advice_panel(app.report))
        waits_panel(app.report)
      })
    })
  } else {
    menu_panel(edit app)
    ui.row(height: :at_most(tallest_advice), () => {
      // The longest waits keep four rows when there's little advice.
      ui.column(width: :fixed(0), height: :fixed(6), () => {})
      waits_panel(app.report)
      advice_panel(app.report)
    })
  })

  if app.save_problem is some(problem) {
    ui.label(" Not saved: {problem}", style: Style { color: :red, bold: true })
  }

  for line in app.notice.split('\n') { ui.label(" {line}", style: Style { color: :yellow }) }
  if app.dialog is none { ui.key_help() } else { ui.label("") }
  shortcuts(edit app)
  dialogs.show(edit app, write_script)
}

fn shortcuts(edit app: App) {
  if ui.is_pressed(:char('b'), help: "best") { app.make_best_move() }
  if ui.is_pressed(:char('s')) { app.offer_suggestions() }
  if ui.is_pressed(:char('m'), help: "move") { app.offer_destinations() }
  if ui.is_pressed(:char('['), help: "up") { app.shift(:earlier) }
  if ui.is_pressed(:char(']'), help: "down") { app.shift(:later) }
  if ui.is_pressed(:char('o')) { app.put_in_best_order() }
  if ui.is_pressed(:char('n'), help: "nest") { app.start_nesting() }
  if ui.is_pressed(:char('e')) { app.start_revising() }
  if ui.is_pressed(:char('x')) { app.dissolve() }
  if ui.is_pressed(:char('p')) { app.start_listing() }
  if ui.is_pressed(:char('l')) { app.hold_or_release() }
  if ui.is_pressed(:char('v'), help: "script") { app.open(:script) }
  if ui.is_pressed(:char('u'), help: "undo") { app.undo() }
  if ui.is_pressed(:char('r')) { app.redo() }
  if ui.is_pressed(:char('?'), help: "help") { app.open(:help) }
  if ui.is_pressed(:char('q'), help: "quit") { ui.quit() }
}

fn headline(app: App) {
  report = app.report
  average = if report.calls == 0 { "" } else { ", about {seconds(per_call(report))} s each" }
  ui.styled_text(
    [
      Run { text: " {report.calls.with_noun("caller listens", "callers listen")} for " },
      Run { text: "{seconds(report.total)} s", style: strong },
      Run { text: " a month{average}" },
    ],
    wraps: false,
  )
}

fn progress_line(app: App) {
  saving = app.opening_total - app.report.total
  change = if saving == 0 {
    Run { text: "the same", style: faint }
  } else if saving > 0 {
    Run { text: "{seconds(saving)} s less", style: Style { color: :green, bold: true } }
  } else {
    Run { text: "{seconds(-saving)} s more", style: Style { color: :red, bold: true } }
  }

  to_record = Run { text: " · {app.report.to_record.size.with_noun("line", "lines")} to record" }
  ui.styled_text([Run { text: " Since opening: " }, change, to_record], wraps: false)
}

fn per_call(report: Report) -> i128 {
  report.total.div_round(report.calls, :half_up) else panic("there are calls")
}

const menu_columns = [
  ui.TableColumn { title: "Key and choice" },
  ui.TableColumn { title: "Calls", width: :fixed(13), align: :right },
  ui.TableColumn { title: "Prompt", width: :fixed(8), align: :right },
  ui.TableColumn { title: "Wait", width: :fixed(9), align: :right },
  ui.TableColumn { title: "", width: :fixed(12) },
]

fn menu_panel(edit app: App) {
  report = app.report
  menu = report.design.menu
  title = "Menu, after a greeting of {seconds(menu.greeting_length())} s"
  ui.panel(title, width: :fill, height: :fill, () => {
    app.selected = ui.table_list(
      "menu",
      menu_columns,
      report.rows.size,
      app.selected,
      (at, column) => { menu_cell(report, report.rows[at], column) },
    )

    reserved = menu.keypad.reserved.map(each => "{each.digit} {each.prompt.words}")
    if not reserved.is_empty() { ui.text("Reserved: {reserved.join(" · ")}", style: faint) }
  })
}

fn menu_cell(report: Report, row: Row, column: Size) {
  match column {
    0 => ui.row(gap: 1, () => {
      ui.styled_text(
        [
          Run {
            text: "{indent(row.place.size)}{row.digit()} ",
            style: Style { color: :cyan, bold: true },
          },
          Run { text: row.name, style: Style { bold: not row.is_reason } },
        ],
        wraps: false,
        width: :fill,
      )
      if row.is_held {
        ui.label("held", style: Style { color: :magenta }, width: :fixed(4))
      }
    })
    1 => ui.label(row.calls.with_commas(), style: Style { dim: not row.is_reason }, align: :right)
    2 => ui.label(seconds(row.prompt.length), align: :right)
    3 => ui.label(seconds(row.wait), style: Style { dim: not row.is_reason }, align: :right)
    else => if row.is_reason and row.calls > 0 { wait_bar(row.wait, report.longest_waits[0].wait) }
  }
}

const most_indented = 7

// Past a few levels, a number takes the place of more spaces, so that names stay on the screen.
fn indent(level: Size) -> Text {
  if level <= most_indented { return "  ".repeat(level - 1) }
  "level {level}: ".pad_start(2 * most_indented)
}

fn wait_bar(wait: Int, longest: Int) {
  color: tui.Color = if wait * 4 > longest * 3 {
    :red
  } else if wait * 2 > longest {
    :yellow
  } else {
    :green
  }

  ui.label("━".repeat((wait * 12).ceil_div(longest)), style: Style { color })
}

fn waits_panel(report: Report) {
  ui.panel("Longest waits", width: :fill, height: :fill, () => ui.with_size((_, height) => {
    for row in report.longest_waits.first_items(height) {
      ui.row(gap: 1, () => {
        ui.label("{seconds(row.wait)} s", style: strong)
        ui.label(row.name, width: :fill)
        ui.label(keys_text(row.digits), style: faint, width: :at_most(9))
      })
    }
  }))
}

fn advice_panel(report: Report) {
  ui.panel("Best move", width: :fill, () => {
    best = report.suggestions.first() else return ui.text(nothing_to_suggest)
    ui.label("Saves {seconds(best.saving)} s a month", style: Style { color: :green, bold: true })
    ui.text("Move {advice.describe(report.design.menu, best.move)}.")
    ui.label("b makes it, s lists others", style: faint)
  })
}
