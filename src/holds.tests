import server/scenarios
import ./menu { Menu, Move }
import ./testing/driver {
  best_saves, names_in, press, press_on, saved_row, saved_sketch, shows, shows_total, start,
  with_example,
}
import ./testing/keys { end_key, escape }
import ./testing/samples { four_free, held, menu_of, plain, prompt_for, sketch, submenu }

fn two_held() -> Menu {
  menu_of([plain("a"), plain("b"), held(plain("c")), held(plain("d"))])
}

test "no menu has a held choice ahead of one that isn't" {
  choices: List<Choice> = [held(plain("a")), plain("b")]
  expect Menu.of(four_free(), none, choices) is none
  expect Menu.of(four_free(), none, [submenu("m", 10, choices)]) is none
}

test "holding or releasing moves a choice no further than it has to" {
  expect sketch(two_held().with_hold([0], true).choices) == "b *a *c *d"
  expect sketch(two_held().with_hold([3], false).choices) == "a b d *c"
  expect sketch(two_held().with_hold([2], false).choices) == "a b c *d"
}

test "a move stays within its choice's group" {
  expect sketch(two_held().moved(Move { from: [0], to: [1] }).choices) == "b a *c *d"
  expect sketch(two_held().moved(Move { from: [3], to: [2] }).choices) == "a b *d *c"
  expect two_held().moved(Move { from: [1], to: [2] }) fails tree.HeldTooEarly {}
  expect two_held().moved(Move { from: [2], to: [1] }) fails tree.HeldTooEarly {}
}

test "a hold follows its choice to another menu, and goes with a submenu that's emptied" {
  menu = menu_of([plain("a"), held(submenu("m", 10, [plain("b")])), held(plain("c"))])
  expect sketch(menu.moved(Move { from: [2], to: [1, 1] }).choices) == "a *m(b *c)"
  expect sketch(menu.moved(Move { from: [1, 0], to: [0] }).choices) == "b a *c"
}

test "nesting passes a hold to the new submenu" {
  expect sketch(two_held().nested([2], "m", prompt_for("m", 10)).choices) == "a b *m(c) *d"
}

test "a dissolved submenu's choices join their own groups, in order" {
  inner = submenu("m", 10, [plain("x"), held(plain("y"))])
  expect sketch(menu_of([inner, plain("a"), held(plain("b"))]).dissolved([0]).choices)
    == "x a *y *b"
  expect sketch(menu_of([plain("a"), held(plain("b")), held(inner)]).dissolved([2]).choices)
    == "a x *b *y"
}

// The rest run whole copies of the program.

test "a held choice stays last, until nesting passes its hold on" with scenarios {
  with_example(() => {
    app = start("menu.json")
    press(app, "l")
    expect shows(app, "7 new customers held") and shows_total(app, "1,555,725.0")
    expect best_saves(app, "290,800.0")
    press(app, "s")
    expect shows(app, "Moves that save time") and not shows(app, "new customers to key")
    press(app, end_key)
    expect not shows(app, "new customers to key")
    press(app, escape)

    for (name, key) in [("new customers", "["), ("lost phones", "]")] {
      press(app, "r")  // This only replaces the message.
      press_on(app, name, key)
      expect shows(app, "new customers is held last") and shows_total(app, "1,555,725.0")
    }

    press_on(app, "new customers", "nsales\t\t2\r")
    expect saved_sketch().ends_with(" *sales(new customers)") and shows_total(app, "1,559,925.0")
    press(app, "s{end_key}")
    expect shows(app, "new customers to key 7 of the main menu 4,200.0")
  })
}

test "a hold outlasts its submenu, and releasing the first held choice moves nothing"
    with scenarios {
  with_example(() => {
    app = start("menu.json")
    press_on(app, "roaming passes", "l")
    expect saved_row("roaming passes").digits == [5, 2, 2] and shows_total(app, "1,853,200.0")

    press_on(app, "travel", "x")
    order: List<Text> = ["voicemail", "no signal abroad", "no signal", "roaming passes"]
    expect names_in("technical support") == order and saved_row("roaming passes").is_held
    expect shows_total(app, "1,850,750.0")

    before = saved_sketch()
    press_on(app, "roaming passes", "l")
    expect saved_sketch() == before.replace("*", "")
  })
}
