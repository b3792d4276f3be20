import ./testing/samples { carrier, menu_of, reason, submenu }

test "digits follow the spoken order, and skip the reserved ones" {
  expect outline(carrier()).map(row => "{row.name} {row.digits}")
    == ["sales [1]", "billing [3]", "refunds [3, 1]", "payments [3, 3]", "outages [4]"]
}

test "a caller hears the greeting, and each menu as far as their own prompt" {
  expect outline(carrier()).map(row => row.wait) == [150, 180, 220, 245, 200]
  expect total(carrier()) == 10 * 150 + 20 * 220 + 300 * 245 + 100 * 200
}

test "a submenu has the calls of all that's under it" {
  expect outline(carrier()).map(row => row.calls) == [10, 320, 20, 300, 100]
}

test "the longest waits leave out submenus, and reasons that nobody calls for" {
  menu = menu_of([
    submenu("m", 10, [reason("few", 20, 1)]),
    reason("many", 20, 9),
    reason("unused", 10, 0),
  ])
  expect longest_waits(outline(menu)).map(row => row.name) == ["many", "few"]
}
