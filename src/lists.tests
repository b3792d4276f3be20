import ./menu { Menu, Move }
import ./testing/samples { list_of, menu_of, plain, prompt_for, submenu }

fn sample() -> Menu {
  menu_of([
    plain("a"),
    submenu("M", 10, [submenu("n", 10, [plain("b")]), plain("c")]),
    submenu("More Options", 10, [
      plain("d"),
      submenu("more options", 10, [submenu("o", 10, [plain("e")])]),
    ]),
  ])
}

fn lists_of(menu: Menu, names: [Str]) -> List<Text> { names.map(name => list_of(menu, name)) }

test "a list starts as the choice's own menu and those above it" {
  expect lists_of(sample(), ["a", "M", "n", "b"]) == ["main", "main", "m, main", "m, main, n"]
}

test "a more options is on no list and has none, unless it's a reason" {
  expect lists_of(sample(), ["More Options", "more options", "d", "o", "e"])
    == ["", "", "main", "main", "main, o"]
  expect list_of(menu_of([plain("more options")]), "more options") == "main"
}

test "the menu that a choice is moved to joins its list, and no other does" {
  expect list_of(sample().moved(Move { from: [0], to: [0, 0, 0] }), "a") == "main, n"
  expect list_of(sample().moved(Move { from: [0], to: [1, 1, 0] }), "a") == "main"
  expect lists_of(sample().moved(Move { from: [1], to: [1, 1, 0, 0] }), ["M", "c"])
    == ["main, o", "m, main"]
}

test "the choices inside a more options change menus with it" {
  names: List<Str> = ["More Options", "d", "o", "e"]
  expect lists_of(sample().moved(Move { from: [2], to: [1, 0] }), names)
    == ["", "m, main", "m, main", "main, o"]
  expect lists_of(sample().nested([2], "p", prompt_for("p", 10)), names)
    == ["", "main, p", "main, p", "main, o"]
}

test "a new submenu gets its starting list, and joins that of the choice inside it" {
  expect lists_of(sample().nested([1, 0], "p", prompt_for("p", 10)), ["p", "n", "b"])
    == ["m, main", "m, main, p", "m, main, n"]
}

test "the menu above a dissolved submenu joins its choices' lists" {
  moved = sample().moved(Move { from: [2], to: [1, 0, 0] })
  expect lists_of(moved.dissolved([1, 0]), ["d", "o", "e"])
    == ["m, main, n", "m, main, n", "main, o"]
}
