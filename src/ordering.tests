import server/scenarios { HostProcess, read_file }
import ./testing/driver {
  load, names_in, press, press_on, quit, saved_design, shows, shows_total, start, with_empty_disk,
  with_example,
}
import ./testing/keys { down }
import ./testing/samples { held, menu_of, reason, sketch, submenu }

fn best_order(choices: [Choice], place: [Size] = []) -> Text {
  sketch(menu_of(choices).in_best_order(place).choices)
}

test "a short prompt can go ahead of a busier one" {
  expect best_order([reason("busy", 100, 50), reason("short", 10, 20)]) == "short busy"
}

test "a submenu counts with all its calls and its own prompt, and only one menu changes" {
  inner = submenu("n", 90, [reason("c", 10, 1), reason("d", 10, 4)])
  choices: List<Choice> = [reason("a", 10, 5), submenu("m", 10, [inner, reason("b", 10, 1)])]
  expect best_order(choices) == "m(n(c d) b) a"
  expect best_order(choices, [1]) == "a m(b n(c d))"
  expect best_order(choices, [1, 0]) == "a m(n(d c) b)"
}

test "ties keep their order, even those with no calls" {
  expect best_order([
    reason("a", 90, 0),
    reason("b", 60, 3),
    reason("c", 10, 0),
    reason("d", 20, 1),
  ]) == "b d a c"
}

test "held choices stay last, and take their own best order" {
  idle = reason("idle", 10, 0)
  expect best_order([idle, reason("a", 10, 1), held(reason("b", 10, 5)), held(reason("c", 10, 9))])
    == "a idle *c *b"
}

test "a more options stays last only if it's held" {
  more = submenu("more options", 10, [reason("b", 10, 9)])
  expect best_order([reason("a", 10, 1), held(more)]) == "a *more options(b)"
  expect best_order([reason("a", 10, 1), more]) == "more options(b) a"
}

test "the least difference counts, among the largest counts and lengths" {
  // The second order is better by a tenth of a second, out of some 10^15.
  expect best_order([reason("a", 863_999, 999_646_842), reason("b", 864_000, 999_647_999)]) == "b a"
}

// The rest run whole copies of the program.

fn order_of(title: Str) -> Text { names_in(title).join(", ") }
fn saves(app: HostProcess, saving: Str) -> Bool { shows(app, "order saves {saving} s a month") }
fn has_to_record(app: HostProcess, lines: Int) -> Bool { shows(app, "· {lines} lines to record") }

test "o orders the main menu, whether a reason or a submenu is selected" with scenarios {
  (name, key) = each(("new customers", 5), ("billing", 1))
  with_example(() => {
    app = start("menu.json")
    press_on(app, name, "o")
    expect order_of("Main menu")
      == "billing, technical support, lost phones, upgrades, new customers, store hours, "
        + "business accounts"
    expect shows(app, "saves 643,050.0 s a month in the main menu.")
    expect shows_total(app, "1,206,525.0") and has_to_record(app, 6)
    expect shows(app, "{key} {name}") and names_in("billing")[0] == "paper bills"

    press(app, "e")
    expect shows(app, "Change {name}")
  })
}

test "o orders a submenu, and the script has just the digits that changed" with scenarios {
  with_example(() => {
    app = start("menu.json")
    main_menu = order_of("Main menu")
    press_on(app, "refunds", "o")
    expect order_of("billing") == "paying a bill, bill questions, refunds, paper bills"
    expect order_of("Main menu") == main_menu
    expect shows(app, "saves 187,750.0 s a month in billing.")

    press(app, "vw")
    script = read_file("script.txt") else panic("it was written")
    expect script.lines().filter(line => line.contains("press")).map(line => line.trim())
      == ["To pay a bill, press 1.", "To ask for a paper copy of a bill, press 4."]
  })
}

test "three menus in their best order are the same when the design is opened again" with scenarios {
  with_example(() => {
    app = start("menu.json")
    for name in ["new customers", "refunds", "voicemail"] { press_on(app, name, "o") }
    expect saves(app, "65,250.0")
      and order_of("technical support") == "no signal, travel, voicemail"
    expect shows_total(app, "953,525.0") and has_to_record(app, 10)

    design = saved_design()
    quit(app)
    reopened = start("menu.json")
    expect shows_total(reopened, "953,525.0") and has_to_record(reopened, 10)
    expect saved_design() == design
  })
}

test "a second o leaves nothing more to undo" with scenarios {
  with_example(() => {
    app = start("menu.json")
    press_on(app, "new customers", "oo")
    expect shows(app, "The order can't be bettered in the main menu.")
    press(app, "u")
    expect shows_total(app, "1,849,575.0") and has_to_record(app, 0)
  })
}

test "what could be redone still can, after an o that changes nothing" with scenarios {
  with_example(() => {
    app = start("menu.json")
    press_on(app, "new customers", "ou")
    press_on(app, "roaming passes", "o")
    expect shows(app, "The order can't be bettered in travel.")
    press(app, "r")
    expect shows_total(app, "1,206,525.0")
  })
}

test "choices that tie, or have no calls, keep their order" with scenarios {
  with_empty_disk(() => {
    app = load("name,calls,seconds\na,0,1\nb,300,6\nc,0,5\nd,200,2\ne,100,2\nf,50,1\n")
    expect shows_total(app, "7,350.0")
    press(app, "o")
    expect order_of("Main menu") == "d, b, e, f, a, c" and saves(app, "3,000.0")
  })
}

test "o changes nothing if every order ties, or the choice is alone" with scenarios {
  with_empty_disk(() => {
    app = load("name,calls,seconds\na,100,2\nb,300,6\nc,50,1\n")
    loaded = read_file("menu.json")
    press(app, "o")
    expect shows(app, "can't be bettered in the main menu.") and shows_total(app, "3,050.0")
    expect read_file("menu.json") == loaded

    press(app, "nshop\t\t1\r")
    nested = read_file("menu.json")
    press(app, "{down}o")
    expect shows(app, "can't be bettered in shop.") and read_file("menu.json") == nested
  })
}
