// These tests save designs in whole copies of the program, on a simulated machine.
import server/scenarios { read_file, wait }
import ./testing/driver {
  change_files, press, quit, saved_sketch, shows_total, start, with_design, with_example,
}
import ./testing/samples { three_reasons }

test "if two copies change a design at once, one saves and the other fails" with scenarios {
  with_design(three_reasons, () => {
    one = start("menu.json")
    other = start("menu.json")
    one.type_text("]q")
    other.type_text("]]q")
    codes = (one.wait_for_exit(10s), other.wait_for_exit(10s))
    expect codes == (0, 1) or codes == (1, 0)
    expect saved_sketch() == if codes.0 == 0 { "outages sales fees" } else { "outages fees sales" }
  })
}

test "a crash, a power cut or a bad disk leaves the old design or the new one" with scenarios {
  with_design(three_reasons, () => {
    var is_saved = false
    simulate(() => {
      editor = start("menu.json")
      press(editor, "]")
      editor.type_text("q")
      is_saved = editor.wait_for_exit(1m) == 0
    })

    expect saved_sketch() == "outages sales fees"
      or (not is_saved and saved_sketch() == "sales outages fees")
  })
}

test "each change is saved as it's made, and so is undoing one" with scenarios {
  with_design(three_reasons, () => {
    editor = start("menu.json")
    for (keys, expected) in [
      ("]", "outages sales fees"),
      ("u", "sales outages fees"),
      ("r", "outages sales fees"),
    ] {
      press(editor, keys)
      expect saved_sketch() == expected
    }

    quit(editor)
  })
}

test "a save that failed is tried again, with no further key" with scenarios {
  with_design(three_reasons, () => {
    editor = start("menu.json")
    scenarios.main_host().edit_disk(disk => disk.free_bytes = 0)
    press(editor, "]")
    expect saved_sketch() == "sales outages fees"

    scenarios.main_host().edit_disk(disk => disk.free_bytes = 1_000_000)
    wait(1s)
    expect saved_sketch() == "outages sales fees"
    quit(editor)
  })
}

test "another copy's change is kept, even if it goes back to an earlier design" with scenarios {
  with_design(three_reasons, () => {
    one = start("menu.json")
    press(one, "]")

    other = start("menu.json")
    other.type_text("]q")
    expect other.wait_for_exit(5s) == 0 and saved_sketch() == "sales outages fees"

    one.type_text("]q")
    expect one.wait_for_exit(10s) == 1 and saved_sketch() == "sales outages fees"
  })
}

test "a copy that changed nothing doesn't put its older design back" with scenarios {
  with_design(three_reasons, () => {
    idle = start("menu.json")
    editor = start("menu.json")
    editor.type_text("]q")
    expect editor.wait_for_exit(5s) == 0

    quit(idle)
    expect saved_sketch() == "outages sales fees"
  })
}

test "a design whose file is deleted is made again only by a change" with scenarios {
  has_changed = each(false, true)
  with_example(() => {
    app = start("menu.json")
    change_files(() => io.remove("menu.json"))
    if has_changed { press(app, "b") }
    quit(app)
    expect (read_file("menu.json") is not none) == has_changed
    if has_changed { expect shows_total(start("menu.json"), "1,440,275.0") }
  })
}
