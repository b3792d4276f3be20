import ./menu { Menu, Move }
import ./testing/samples { four_free, held, menu_of, plain, prompt_for, sketch, submenu }

fn two_held() -> Menu {
  menu_of([plain("a"), plain("b"), held(plain("c")), held(plain("d"))])
}

test "no menu has a held choice ahead of one that isn't" {
  choices: List<Choice> = [held(plain("a")), plain("b")]
  expect Menu.of(four_free(), none, choices) is none
  expect Menu.of(four_free(), none, [submenu("m", 10, choices)]) is none
}

test "holding or releasing moves a choice no further than it has to" {
  expect sketch(two_held().with_hold([0], true).choices) == "b *a *c *d"
  expect sketch(two_held().with_hold([3], false).choices) == "a b d *c"
  expect sketch(two_held().with_hold([2], false).choices) == "a b c *d"
}

test "a move stays within its choice's group" {
  expect sketch(two_held().moved(Move { from: [0], to: [1] }).choices) == "b a *c *d"
  expect sketch(two_held().moved(Move { from: [3], to: [2] }).choices) == "a b *d *c"
  expect two_held().moved(Move { from: [1], to: [2] }) fails tree.HeldTooEarly {}
  expect two_held().moved(Move { from: [2], to: [1] }) fails tree.HeldTooEarly {}
}

test "a hold follows its choice to another menu, and goes with a submenu that's emptied" {
  menu = menu_of([plain("a"), held(submenu("m", 10, [plain("b")])), held(plain("c"))])
  expect sketch(menu.moved(Move { from: [2], to: [1, 1] }).choices) == "a *m(b *c)"
  expect sketch(menu.moved(Move { from: [1, 0], to: [0] }).choices) == "b a *c"
}

test "nesting passes a hold to the new submenu" {
  expect sketch(two_held().nested([2], "m", prompt_for("m", 10)).choices) == "a b *m(c) *d"
}

test "a dissolved submenu's choices join their own groups, in order" {
  inner = submenu("m", 10, [plain("x"), held(plain("y"))])
  expect sketch(menu_of([inner, plain("a"), held(plain("b"))]).dissolved([0]).choices)
    == "x a *y *b"
  expect sketch(menu_of([plain("a"), held(plain("b")), held(inner)]).dissolved([2]).choices)
    == "a x *b *y"
}
