// The menus that the manager ticks, to say where a choice belongs.
import ./lists { MenuName }
import ./menu { Menu }
import ./timing { Row }

pub data Offer { name: MenuName, title: Text }

pub data Checklist {
  offers: Frozen<List<Offer>>,
  // The menu that the choice is in.
  own: MenuName,
  // This may also have menus that aren't offered, such as one that's been removed.
  ticked: List<MenuName>,
  selected: Size = 0,
  // Why the last Space did nothing.
  problem: Text = "",
}

// `rows` is the menu's outline, and `row` is the choice's.
pub fn Checklist.new(menu: Menu, rows: [Row], row: Row) -> Checklist {
  var offers: List<Offer> = [Offer { name: :main, title: timing.main_title }]
  for each in rows {
    is_inside = each.place.first_items(row.place.size) == row.place
    if each.is_reason or is_inside { continue }
    name = lists.name_of(each.name) else continue

    // A design that was edited by hand may have two submenus with one name.
    if not offers.any(offer => offer.name == name) { offers.push(Offer { name, title: each.name }) }
  }

  own = lists.name_at(menu.choices, row.place)
  Checklist { offers: Frozen.of(offers), own, ticked: row.belongs_in.value }
}

// Ticks the selected menu, or unticks it.
pub fn Checklist.toggle(edit self) {
  name = @offers[@selected].name
  @problem = ""
  if name == @own {
    @problem = "You can't untick the menu that it's in."
  } else if @ticked.has(name) {
    @ticked.retain(each => each != name)
  } else {
    @ticked.push(name)
  }
}
