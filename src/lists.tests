import server/scenarios { read_file, write_file }
import ./menu { Menu, Move }
import ./testing/driver {
  best_saves, names_in, press, press_on, quit, saved_list, saved_row, saved_sketch, screen, shows,
  shows_total, start, with_empty_disk, with_example,
}
import ./testing/keys { down, escape, home }
import ./testing/samples { list_of, menu_of, plain, prompt_for, submenu }

fn sample() -> Menu {
  menu_of([
    plain("a"),
    submenu("M", 10, [submenu("n", 10, [plain("b")]), plain("c")]),
    submenu("More Options", 10, [
      plain("d"),
      submenu("more options", 10, [submenu("o", 10, [plain("e")])]),
    ]),
  ])
}

fn lists_of(menu: Menu, names: [Str]) -> List<Text> { names.map(name => list_of(menu, name)) }

test "a list starts as the choice's own menu and those above it" {
  expect lists_of(sample(), ["a", "M", "n", "b"]) == ["main", "main", "m, main", "m, main, n"]
}

test "a more options is on no list and has none, unless it's a reason" {
  expect lists_of(sample(), ["More Options", "more options", "d", "o", "e"])
    == ["", "", "main", "main", "main, o"]
  expect list_of(menu_of([plain("more options")]), "more options") == "main"
}

test "the menu that a choice is moved to joins its list, and no other does" {
  expect list_of(sample().moved(Move { from: [0], to: [0, 0, 0] }), "a") == "main, n"
  expect list_of(sample().moved(Move { from: [0], to: [1, 1, 0] }), "a") == "main"
  expect lists_of(sample().moved(Move { from: [1], to: [1, 1, 0, 0] }), ["M", "c"])
    == ["main, o", "m, main"]
}

test "the choices inside a more options change menus with it" {
  names: List<Str> = ["More Options", "d", "o", "e"]
  expect lists_of(sample().moved(Move { from: [2], to: [1, 0] }), names)
    == ["", "m, main", "m, main", "main, o"]
  expect lists_of(sample().nested([2], "p", prompt_for("p", 10)), names)
    == ["", "main, p", "main, p", "main, o"]
}

test "a new submenu gets its starting list, and joins that of the choice inside it" {
  expect lists_of(sample().nested([1, 0], "p", prompt_for("p", 10)), ["p", "n", "b"])
    == ["m, main", "m, main, p", "m, main, n"]
}

test "the menu above a dissolved submenu joins its choices' lists" {
  moved = sample().moved(Move { from: [2], to: [1, 0, 0] })
  expect lists_of(moved.dissolved([1, 0]), ["d", "o", "e"])
    == ["m, main, n", "m, main, n", "main, o"]
}

// The rest run whole copies of the program.

test "ten best moves keep billing and technical support, until I tick another menu" with scenarios {
  with_example(() => {
    app = start("menu.json")
    totals = [
      "1,440,275.0", "1,246,625.0", "1,130,200.0", "1,058,200.0", "996,275.0",
      "961,450.0", "946,450.0", "939,150.0", "937,350.0", "935,650.0",
    ]
    for total in totals {
      press(app, "b")
      expect shows_total(app, total)
    }

    expect shows(app, "No allowed move saves any time.")
    expect names_in("billing") == ["bill questions", "refunds", "paper bills"]
    expect names_in("technical support")
      == ["no signal", "roaming passes", "voicemail", "no signal abroad"]

    press_on(app, "upgrades", "p{down} ")
    expect shows(app, "[x] technical support")
    press(app, "\r")
    expect shows_total(app, "935,650.0") and best_saves(app, "20,350.0")
    expect shows(app, "Move upgrades to key 2 of technical")
  })
}

test "unticking a menu changes the best move, and is undone, redone and saved" with scenarios {
  with_example(() => {
    app = start("menu.json")
    press_on(app, "paying a bill", "p{down} ")
    for line in ["[x] Main menu", "[x] billing", "[ ] technical support", "[ ] travel"] {
      expect shows(app, line)
    }

    press(app, "{home} ")
    expect shows(app, "[ ] Main menu")
    press(app, escape)
    expect best_saves(app, "409,300.0")

    press(app, "p \r")
    expect best_saves(app, "377,125.0") and shows(app, "Move billing to key 1 of the main")
    expect shows(app, "· 0 lines to record")
    press(app, "u")
    expect best_saves(app, "409,300.0")
    press(app, "r")
    quit(app)
    expect best_saves(start("menu.json"), "377,125.0")
  })
}

test "m marks the menus that are off the list, and the one that I pick joins it" with scenarios {
  with_example(() => {
    app = start("menu.json")
    press_on(app, "store hours", "m")
    for title in ["billing", "technical support", "travel"] {
      expect shows(app, "of {title} · off list")
    }

    expect shows(app, "of the main menu") and not shows(app, "of the main menu · off")
    lines =
      screen(app).lines().filter(line => line.contains("store hours to key")).map(line => copy line)
    billing = lines.find_where(line => line.contains("billing")) else panic("it's offered")
    press(app, "{down.repeat(billing)}\r")
    expect saved_row("store hours").digits == [4, 5] and shows_total(app, "1,839,525.0")
    expect saved_list("store hours") == "billing, main"
    press(app, "u")
    expect saved_list("store hours") == "main"
  })
}

// The program saved this from example.csv, before there were lists or holds.
const design_without_lists: Str = embed "../test/design_without_lists.json"

test "an older design opens with starting lists and no holds" with scenarios {
  with_empty_disk(() => {
    write_file("menu.json", design_without_lists)
    app = start("menu.json")
    press_on(app, "roaming passes", "p")
    for line in ["[x] Main menu", "[ ] billing", "[x] technical support", "[x] travel"] {
      expect shows(app, line)
    }

    expect not saved_sketch().contains("*") and read_file("menu.json") == design_without_lists
    press(app, "\rbbb")
    expect shows_total(app, "1,130,200.0")
  })
}
