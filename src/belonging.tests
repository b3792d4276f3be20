// These tests tick, hold and take suggestions in whole copies of the program.
import server/scenarios { read_file, write_file }
import ./testing/driver {
  best_saves, names_in, press, press_on, quit, saved_list, saved_row, saved_sketch, screen, shows,
  shows_total, start, with_empty_disk, with_example,
}
import ./testing/keys { down, end_key, escape, home }

// The program saved this from example.csv, before there were lists or holds.
const design_without_lists: Str = embed "../test/design_without_lists.json"

test "ten best moves keep billing and technical support, until I tick another menu" with scenarios {
  with_example(() => {
    app = start("menu.json")
    totals = [
      "1,440,275.0", "1,246,625.0", "1,130,200.0", "1,058,200.0", "996,275.0",
      "961,450.0", "946,450.0", "939,150.0", "937,350.0", "935,650.0",
    ]
    for total in totals {
      press(app, "b")
      expect shows_total(app, total)
    }

    expect shows(app, "No allowed move saves any time.")
    expect names_in("billing") == ["bill questions", "refunds", "paper bills"]
    expect names_in("technical support")
      == ["no signal", "roaming passes", "voicemail", "no signal abroad"]

    press_on(app, "upgrades", "p{down} ")
    expect shows(app, "[x] technical support")
    press(app, "\r")
    expect shows_total(app, "935,650.0") and best_saves(app, "20,350.0")
    expect shows(app, "Move upgrades to key 2 of technical")
  })
}

test "unticking a menu changes the best move, and is undone, redone and saved" with scenarios {
  with_example(() => {
    app = start("menu.json")
    press_on(app, "paying a bill", "p{down} ")
    for line in ["[x] Main menu", "[x] billing", "[ ] technical support", "[ ] travel"] {
      expect shows(app, line)
    }

    press(app, "{home} ")
    expect shows(app, "[ ] Main menu")
    press(app, escape)
    expect best_saves(app, "409,300.0")

    press(app, "p \r")
    expect best_saves(app, "377,125.0") and shows(app, "Move billing to key 1 of the main")
    expect shows(app, "· 0 lines to record")
    press(app, "u")
    expect best_saves(app, "409,300.0")
    press(app, "r")
    quit(app)
    expect best_saves(start("menu.json"), "377,125.0")
  })
}

test "m marks the menus that are off the list, and the one that I pick joins it" with scenarios {
  with_example(() => {
    app = start("menu.json")
    press_on(app, "store hours", "m")
    for title in ["billing", "technical support", "travel"] {
      expect shows(app, "of {title} · off list")
    }

    expect shows(app, "of the main menu") and not shows(app, "of the main menu · off")
    lines =
      screen(app).lines().filter(line => line.contains("store hours to key")).map(line => copy line)
    billing = lines.find_where(line => line.contains("billing")) else panic("it's offered")
    press(app, "{down.repeat(billing)}\r")
    expect saved_row("store hours").digits == [4, 5] and shows_total(app, "1,839,525.0")
    expect saved_list("store hours") == "billing, main"
    press(app, "u")
    expect saved_list("store hours") == "main"
  })
}

test "a held choice stays last, until nesting passes its hold on" with scenarios {
  with_example(() => {
    app = start("menu.json")
    press(app, "l")
    expect shows(app, "7 new customers held") and shows_total(app, "1,555,725.0")
    expect best_saves(app, "290,800.0")
    press(app, "s")
    expect shows(app, "Moves that save time") and not shows(app, "new customers to key")
    press(app, end_key)
    expect not shows(app, "new customers to key")
    press(app, escape)

    for (name, key) in [("new customers", "["), ("lost phones", "]")] {
      press(app, "r")  // This only replaces the message.
      press_on(app, name, key)
      expect shows(app, "new customers is held last") and shows_total(app, "1,555,725.0")
    }

    press_on(app, "new customers", "nsales\t\t2\r")
    expect saved_sketch().ends_with(" *sales(new customers)") and shows_total(app, "1,559,925.0")
    press(app, "s{end_key}")
    expect shows(app, "new customers to key 7 of the main menu 4,200.0")
  })
}

test "a hold outlasts its submenu, and releasing the first held choice moves nothing"
    with scenarios {
  with_example(() => {
    app = start("menu.json")
    press_on(app, "roaming passes", "l")
    expect saved_row("roaming passes").digits == [5, 2, 2] and shows_total(app, "1,853,200.0")

    press_on(app, "travel", "x")
    order: List<Text> = ["voicemail", "no signal abroad", "no signal", "roaming passes"]
    expect names_in("technical support") == order and saved_row("roaming passes").is_held
    expect shows_total(app, "1,850,750.0")

    held = saved_sketch()
    press_on(app, "roaming passes", "l")
    expect saved_sketch() == held.replace("*", "")
  })
}

test "an older design opens with starting lists and no holds" with scenarios {
  with_empty_disk(() => {
    write_file("menu.json", design_without_lists)
    app = start("menu.json")
    press_on(app, "roaming passes", "p")
    for line in ["[x] Main menu", "[ ] billing", "[x] technical support", "[x] travel"] {
      expect shows(app, line)
    }

    expect not saved_sketch().contains("*") and read_file("menu.json") == design_without_lists
    press(app, "\rbbb")
    expect shows_total(app, "1,130,200.0")
  })
}
