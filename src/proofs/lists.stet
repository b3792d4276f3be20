// Why a change to lists leaves all else about a menu as it was.
part of lists

pub proof fn alike_choices(one: Choice, other: Choice) {
  require is_alike(one, other)

  about is_alike(one, other)

  claim tree.calls_for(one) == tree.calls_for(other)
  claim every name: Text { tree.times_in(one, name) == tree.times_in(other, name) }
  claim every label: Label { tree.copies_in(one, label) == tree.copies_in(other, label) }
  claim every room: Int { tree.choice_fits(one, room) == tree.choice_fits(other, room) }
  claim holds.choice_in_order(one) == holds.choice_in_order(other)

  if one.target is :submenu(inner) {
    prove every i in 0..inner.size { counts_the_same(inner[i], tree.under(other)[i]) } by {
      alike_choices(inner[i], tree.under(other)[i])
    }
  }
}

spec fn counts_the_same(one: Choice, other: Choice) -> Bool {
  tree.calls_for(one) == tree.calls_for(other)
    and (every name: Text { tree.times_in(one, name) == tree.times_in(other, name) })
    and (every label: Label { tree.copies_in(one, label) == tree.copies_in(other, label) })
    and (every room: Int { tree.choice_fits(one, room) == tree.choice_fits(other, room) })
    and holds.choice_in_order(one) == holds.choice_in_order(other)
}

pub proof fn alike_menus(one: [Choice], other: [Choice]) {
  require are_alike(one, other)

  about are_alike(one, other)

  claim every name: Text {
    tree.times_in_menu(one, name) == tree.times_in_menu(other, name)
  }

  claim every label: Label {
    tree.copies_in_menu(one, label) == tree.copies_in_menu(other, label)
  }

  claim every room: Int { tree.menu_fits(one, room) == tree.menu_fits(other, room) }
  claim holds.menu_in_order(one) == holds.menu_in_order(other)
}

pub proof fn alike_outlines(one: [Choice], other: [Choice], level: Int) {
  require are_alike(one, other)
  claim tree.items_of(one, level).map(item => (item.level, item.label, item.is_held))
    == tree.items_of(other, level).map(item => (item.level, item.label, item.is_held))

  if not one.is_empty() {
    if one[0].target is :submenu(inner) { alike_outlines(inner, tree.under(other[0]), level + 1) }
    alike_outlines(one[1..], other[1..], level)
  }
}

pub proof fn alike_itself(choice: Choice) {
  claim is_alike(choice, choice)

  if choice.target is :submenu(inner) {
    prove every each in inner { is_alike(each, each) } by { alike_itself(each) }
  }
}
