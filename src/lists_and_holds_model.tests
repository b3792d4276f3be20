// Tries runs of changes and later files, and works out from the rules what each should do to every
// list and hold.
import ./app { App }
import ./checklist { Checklist }
import ./design { Design }
import ./form { Form }
import ./later_file
import ./lists { MenuName }
import ./saved
import ./sheet
import ./testing/samples { Growth, Pick, grown }
import ./timing { Row }

// There are few names, so that submenus are often made again.
const submenu_names: List<Text> = ["m", "M", "n", "more options", "More Options"]

type Step =
  | best
  | suggested(Pick)
  | move(Pick)
  | shift(app.Direction)
  | order
  | nest(Pick)
  | dissolve
  | hold
  | tick(Pick)
  | load(Pick)

fn has_list(row: Row) -> Bool { row.is_reason or row.name.lower_ascii() != "more options" }

// Lists the menus from the main one down to the row's own.
fn menus_of(row: Row, rows: [Row]) -> List<MenuName> {
  var menus: List<MenuName> = [:main]
  for other in rows {
    is_above = other.place.size < row.place.size and other.place == row.place[..other.place.size]
    if is_above and has_list(other) { menus.push(:submenu(other.name.lower_ascii())) }
  }

  menus
}

// Returns the menu that was ticked or unticked, if any.
fn take_step(edit state: App, step: Step, number: Size) -> MenuName? {
  match step {
    :best => state.make_best_move()
    :suggested(pick) => {
      state.offer_suggestions()
      make_picked(edit state, pick)
    }
    :move(pick) => {
      state.offer_destinations()
      make_picked(edit state, pick)
    }
    :shift(direction) => state.shift(direction)
    :order => state.put_in_best_order()
    :nest(pick) => {
      name = submenu_names[pick % submenu_names.size]
      state.submit(Form { purpose: :new_submenu, name, seconds: "1" })
    }
    :dissolve => state.dissolve()
    :hold => state.hold_or_release()
    :tick(pick) => return tick(edit state, pick)
    :load(pick) => {
      name = submenu_names[pick % submenu_names.size]
      rows = "menu,{name},,1,\n,in{number},5,1,{name}\n,top{number},9,1,\n"
      entries = sheet.parse("kind,name,calls,seconds,menu\n{rows}")
      state = App.new(later_file.update(state.report.design, entries).design)
    }
  }

  none
}

fn make_picked(edit state: App, pick: Pick) {
  some(:moves(picker)) = copy state.dialog else return
  state.pick(pick % picker.options.size)
  state.make_picked_move()
}

fn tick(edit state: App, pick: Pick) -> MenuName? {
  state.start_listing()
  some(:checklist(opened)) = copy state.dialog else return none
  var checklist = Checklist { ..opened, selected: pick % opened.offers.size }
  checklist.toggle()
  state.keep_list(checklist)
  checklist.offers[checklist.selected].name
}

fn check_step(before: [Row], selected: Row, step: Step, ticked: MenuName?, state: App) {
  after = state.report.rows
  for row in after {
    if not has_list(row) {
      expect row.belongs_in.is_empty()
      continue
    }

    list = Set.of(row.belongs_in.value)
    menus = menus_of(row, after)
    had = before.first_where(other => other.name == row.name) else {
      expect list == Set.of(menus) and row.is_held == (step is :nest(_) and selected.is_held)
      continue
    }

    is_selected = had.place == selected.place
    var expected = Set.of(had.belongs_in.value)
    own = menus[menus.size - 1]
    if step is :move(_) | :nest(_) | :dissolve { expected.add(own) }
    if is_selected and ticked is some(name) and name != own {
      if expected.has(name) { _ = expected.swap_remove(name) } else { expected.add(name) }
    }

    expect list == expected and list.has(own)

    is_nested = step is :nest(_) and after.size > before.size
    flips = is_selected and (step is :hold or (is_nested and had.is_held))
    expect row.is_held == (had.is_held != flips)
  }

  for at, row in after {
    above = row.place[..row.place.size - 1]
    later = after[at..].filter(other => other.place[..other.place.size - 1] == above)
    expect not row.is_held or later.all(other => other.is_held)
  }
}

test "each change does to lists and holds just what the rules say" (
  growth: List<Growth>,
  steps: List<(Pick, Step)>,
) {
  var state = App.new(Design { menu: grown(growth.first_items(8)) })
  for number, (pick, step) in steps.first_items(25) {
    state.close_dialog()
    state.selected = pick % state.report.rows.size
    before = copy state
    ticked = take_step(edit state, step, number)
    check_step(before.report.rows, before.selected_row(), step, ticked, state)
    if step is :hold {
      expect state.selected_row().name == before.selected_row().name
    }

    expect saved.decode(saved.encode(state.report.design)) == state.report.design

    if step is not :load(_) and state.revision != before.revision {
      var undone = copy state
      undone.undo()
      expect undone.menu() == before.menu()
    }
  }
}
