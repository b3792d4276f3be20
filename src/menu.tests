import ./samples { four_free, reason, submenu }

test "a menu has from one choice to as many as there are free digits" {
  size = each(0..=5)
  choices = List.filled_by(size, i => reason("r{i}", 10, 1))
  expect (Menu.of(four_free(), none, choices) is not none) == (1 <= size <= 4)
  expect (Menu.of(four_free(), none, [submenu("m", 10, choices)]) is not none) == (1 <= size <= 4)
}
