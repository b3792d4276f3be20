// The state of the interface, and what the manager can do to it. It knows nothing of the screen or
// of files.
import ./advice { Suggestion }
import ./checklist { Checklist }
import ./design { Design }
import ./form { Form }
import ./holds
import ./menu { Menu, Move, has_same_reasons, is_rearranged }
import ./ordering
import ./prompt
import ./report { Report }
import ./timing { Row }
import ./tree { Place }

// A menu to go back or forward to, and the row that was selected in it.
pub data Version { menu: Frozen<Menu>, selected: Size }

// A list of moves, of which the manager may make one.
pub data Picker { title: Text, options: Frozen<List<Suggestion>>, selected: Size = 0 }

pub type Dialog =
  | moves(Picker)
  | form(Form)
  | checklist(Checklist)
  | script
  | confirm_replace
  | confirm_recorded
  | help

pub type App {
  // The state is copied for every key, so the large parts are shared.
  pub readonly report: Frozen<Report>,
  // A row of the report.
  pub selected: Size = 0,
  pub readonly dialog: Dialog? = none,
  // What the last key did, or why it did nothing.
  pub notice: Text = "",
  // Why the latest save failed.
  pub save_problem: Text? = none,
  // The total listening time when the design was opened.
  pub readonly opening_total: i128,
  // This goes up whenever the design changes.
  pub readonly revision: Int = 0,
  past: List<Version> = [],
  future: List<Version> = [],
}
  // A list of moves is never left open over another menu than it was made for.
  claim if @dialog is some(:moves(picker)) { advice.are_exact(picker.options, @report.design.menu) }
  // No key loses a reason or changes a reserved digit, and nor does undo or redo.
  claim every method { is_rearranged(old @report.design.menu, @report.design.menu) }
  claim every version in @past { is_rearranged(@report.design.menu, version.menu.value) }
  claim every version in @future { is_rearranged(@report.design.menu, version.menu.value) }
  // Only a form changes a reason's prompt or calls, though that can be undone and redone.
  claim every pub method except [submit, undo, redo] {
    has_same_reasons(old @report.design.menu, @report.design.menu)
  }
  // Nothing else marks a line as recorded, or forgets a recording.
  claim every pub method except [mark_recorded] {
    identical(@report.design.recorded, old @report.design.recorded)
  }
  // No change to the menu, and no undo, alters which lines the artist was sent.
  claim every pub method except [note_script_written, mark_recorded] {
    @report.design.waiting_lines == old @report.design.waiting_lines
  }
  // No key makes a prompt of mine look like a file's, or forgets what a file gave.
  claim every pub method { @report.design.memory == old @report.design.memory }
  // A change can't go unnoticed by the code that saves it.
  claim every method {
    @revision > old @revision
      or (@revision == old @revision and identical(@report.design, old @report.design))
  }

// Whether the suggested move was made, and the total on the screen fell by its saving.
pub spec fn is_made(suggestion: Suggestion, before: Report, after: Report) -> Bool {
  before.design.menu.moved(suggestion.move) returns moved
    and after.design.menu == moved
    and before.total - after.total == suggestion.saving
}

pub fn App.new(take design: Design) -> App {
  claim identical(result.report.design, design)

  report = Report.new(design)
  App { opening_total: report.total, report: Frozen.of(report) }
}

pub fn App.selected_row(self) -> read Row { @report.rows[@selected] }

pub fn App.menu(self) -> read Menu { @report.design.menu }

// A list of moves has to be made for the menu, so it has its own methods.
pub fn App.open(edit self, take dialog: Dialog) {
  proved require dialog is not :moves(_)

  @dialog = dialog
}

pub fn App.close_dialog(edit self) { @dialog = none }

// Any dialog was about the old design, so it closes.
fn App.set_design(edit self, take design: Design) {
  proved require is_rearranged(@report.design.menu, design.menu)

  @dialog = none
  @report = Frozen.of(Report.new(design))
  @revision += 1
}

fn App.version(self) -> Version { Version { menu: Frozen.of(@menu()), selected: @selected } }

// Every change to the menu comes through here. It selects the choice at `place` in the new menu.
fn App.set_menu(edit self, take menu: Menu, place: Place) {
  proved require is_rearranged(@report.design.menu, menu)
  claim @report.design.menu == menu

  @past.push(@version())
  @future.clear()
  @set_design(Design { ..@report.design, menu })
  @selected = @report.rows.find_where(row => row.place == place) else panic("a choice is there")
}

fn App.change_menu(edit self, take menu: Menu, place: Place, action: Str) {
  proved require is_rearranged(@report.design.menu, menu)
  claim @report.design.menu == menu

  before = @report.total
  @set_menu(menu, place)
  @notice = "{action}, which {effect(before - @report.total)}."
}

pub fn effect(saving: i128) -> Text {
  if saving == 0 { return "saves no time" }
  "{if saving > 0 { "saves" } else { "adds" }} {prompt.seconds(saving.abs())} s a month"
}

fn App.make_move(edit self, move: Move) {
  claim (old @report).design.menu.moved(move) returns moved and @report.design.menu == moved

  name = tree.choice_at(@menu().choices, move.from).name
  moved = @menu().moved(move) catch _ { panic("only a menu with a free digit is offered") }
  @change_menu(moved, move.to, "Moved {name}")
}

pub const nothing_to_suggest = "No allowed move saves any time."

pub fn App.make_best_move(edit self) {
  claim if (old @report).suggestions.first() is some(best) {
    is_made(best, old @report, @report)
  } else {
    identical(@report, old @report)
  }

  // No other allowed move would have left a lower total.
  claim every move: Move {
    if (old @report).design.menu.moved(move) returns other
        and advice.is_allowed((old @report).design.menu, move, other) {
      @report.total <= timing.all_listening(other)
    }
  }

  if @report.suggestions.first() is some(best) {
    @make_move(copy best.move)
  } else {
    @notice = nothing_to_suggest
  }
}

pub fn App.offer_suggestions(edit self) {
  if @report.suggestions.is_empty() {
    @notice = nothing_to_suggest
  } else {
    @dialog =
      :moves(Picker { title: "Moves that save time", options: Frozen.of(@report.suggestions) })
  }
}

pub fn App.offer_destinations(edit self) {
  row = @selected_row()
  options = Frozen.of(advice.destinations(@menu(), row.place))
  @dialog = :moves(Picker { title: "Move {row.name} to its best place in a menu", options })
}

pub fn App.pick(edit self, selected: Size) {
  claim if old @dialog is some(:moves(picker)) {
    @dialog == some(:moves(Picker { ..picker, selected }))
  }

  if edit @dialog is some(:moves(picker)) { picker.selected = selected }
}

pub fn App.make_picked_move(edit self) {
  claim old @dialog is some(:moves(picker))
    and picker.options.get(picker.selected) is some(picked)
    and is_made(picked, old @report, @report)

  some(:moves(picker)) = @dialog else panic("a list of moves is open")
  @make_move(copy picker.options[picker.selected].move)
}

pub type Direction = earlier | later

// Swaps the selected choice with its neighbor.
pub fn App.shift(edit self, direction: Direction) {
  row = @selected_row()
  above = row.above()
  position = row.place[above.size] + if direction is :earlier { -1 } else { 1 }
  offered = tree.menu_at(@menu().choices, above)
  if position < 0 or position >= offered.size {
    @notice = "That's already {if position < 0 { "first" } else { "last" }} in its menu."
    return
  }

  neighbor = offered[position]
  if neighbor.is_held != row.is_held {
    @notice = "Not moved, since {if row.is_held { row.name } else { neighbor.name }} is held last."
    return
  }

  @make_move(Move { from: row.place, to: above + [position] })
}

// Reorders the menu that offers the selected choice. The messages end with that menu's name, so
// that a long one can't push the rest off the screen.
pub fn App.put_in_best_order(edit self) {
  spec offering = (old @report).rows[old @selected].above()
  spec before = (old @report).total

  // It never adds time, and the message has just what the total falls by.
  claim @report.total <= before
  claim if @report.total < before {
    @notice.starts_with(
      "The new order saves {prompt.seconds(before - @report.total)} s a month in "
    )
  }

  // Nothing else in the design changes.
  claim ordering.is_reordered(
    (old @report).design.menu.choices,
    offering,
    @report.design.menu.choices,
  )
  claim @report.design.menu.greeting == (old @report).design.menu.greeting

  // It leaves the selection in a menu that can't be bettered, and in such a menu it changes only
  // the message. So a second press changes nothing.
  claim @report.rows[@selected].above() == offering
    and ordering.is_best(@report.design.menu.choices, offering)
  claim if ordering.is_best((old @report).design.menu.choices, offering) {
    identical(self, App { ..old self, notice: @notice })
  }

  row = @selected_row()
  above = row.above()
  title = if above.is_empty() { "the main menu" } else { copy row.menu_title }
  menu = @menu().in_best_order(above)
  saving = @report.total - timing.total(menu)
  if saving == 0 {
    @notice = "The order can't be bettered in {title}."
    return
  }

  position = ordering.best_position(tree.menu_at(@menu().choices, above), row.place[above.size])
  @set_menu(menu, above + [position])
  @notice = "The new order {effect(saving)} in {title}."
}

// Either way, the choice ends up between its menu's two groups.
pub fn App.hold_or_release(edit self) {
  row = @selected_row()
  above = row.above()
  boundary = holds.boundary(tree.menu_at(@menu().choices, above))
  (position, action) = if row.is_held { (boundary, "Released") } else { (boundary - 1, "Held") }
  menu = @menu().with_hold(row.place, not row.is_held)
  @change_menu(menu, above + [position], "{action} {row.name}")
}

pub fn App.dissolve(edit self) {
  row = @selected_row()
  if row.is_reason {
    @notice = "Only a submenu can be dissolved."
    return
  }

  dissolved = @menu().dissolved(row.place) catch _ {
    @notice = "There aren't enough free digits for its choices in {row.menu_title}."
    return
  }

  @change_menu(dissolved, row.place, "Dissolved {row.name}")
}

pub fn App.start_listing(edit self) {
  row = @selected_row()
  if row.is_more_options() {
    @notice = "A \"more options\" has no list. It counts as the menu that offers it."
  } else {
    @dialog = :checklist(Checklist.new(@menu(), @report.rows, row))
  }
}

pub fn App.keep_list(edit self, checklist: Checklist) {
  row = @selected_row()
  if Set.of(checklist.ticked) == Set.of(row.belongs_in.value) { return @close_dialog() }
  menu = @menu().with_list(row.place, checklist.ticked)
  @change_menu(menu, copy row.place, "Changed the list of {row.name}")
}

pub fn App.start_nesting(edit self) { @dialog = :form(Form { purpose: :new_submenu }) }
pub fn App.start_revising(edit self) { @dialog = :form(Form.revising(@selected_row())) }

// A form that's refused stays open, to be corrected.
pub fn App.submit(edit self, form: Form) {
  // A new submenu changes no reason, and revising changes only the selected choice.
  claim if form.purpose is :new_submenu {
    has_same_reasons((old @report).design.menu, @report.design.menu)
  } else {
    every place: Place {
      place == (old @report).rows[old @selected].place
        or tree.label_at(@report.design.menu.choices, place)
          == tree.label_at((old @report).design.menu.choices, place)
    }
  }

  row = @selected_row()
  menu = filled_in(@menu(), row.place, form) catch e {
    @dialog = :form(Form { ..form, problem: e.message })
    return
  }

  action = if form.purpose is :new_submenu { "Nested" } else { "Changed" }
  @change_menu(menu, copy row.place, "{action} {row.name}")
}

fn filled_in(menu: Menu, place: Place, form: Form) -> Menu {
  match form.purpose {
    :new_submenu => menu.nested(place, form.read_new_name(timing.outline(menu)), form.read_prompt())
    :revise_submenu => menu.with_prompt(place, form.read_prompt())
    :revise_reason =>
      menu.with_prompt(place, form.read_prompt()).with_calls(place, form.read_calls())
  }
}

pub fn App.note_script_written(edit self, file_name: Str) {
  claim every text: Text {
    @report.design.waiting_lines.has(text) == (old @report).design.lacks(text)
  }

  @set_design(@report.design.with_script_waiting())
  @notice = "Wrote {@report.to_record.size.with_noun("line", "lines")} to {file_name}."
}

pub fn App.mark_recorded(edit self) {
  claim every text: Text {
    @report.design.recorded.has(text)
      == ((old @report).design.recorded.has(text) or (old @report).design.waiting_lines.has(text))
  }

  @notice = "Marked {@report.design.waiting_lines.size.with_noun("line", "lines")} as recorded."
  @set_design(@report.design.with_script_recorded())
}

pub fn App.undo(edit self) {
  @notice = if @past.is_empty() { "There's nothing to undo." } else { "Undone." }
  earlier = @past.pop() else return
  @future.push(@version())
  @restore(earlier)
}

pub fn App.redo(edit self) {
  @notice = if @future.is_empty() { "There's nothing to redo." } else { "Redone." }
  later = @future.pop() else return
  @past.push(@version())
  @restore(later)
}

// Recordings exist whatever is undone, so only the menu goes back.
fn App.restore(edit self, version: Version) {
  proved require is_rearranged(@report.design.menu, version.menu.value)

  @set_design(Design { ..@report.design, menu: version.menu.value })
  @selected = version.selected
}
