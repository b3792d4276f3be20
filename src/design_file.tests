// These tests run whole copies of the program on a simulated machine.
import sim
import server/scenarios { read_file, start_command, wait, write_file }
import ./main as program
import ./testing/driver { change_files, press, quit, shows_total, start, with_example }
import ./testing/samples { sketch }

fn menu_on_disk() -> Text {
  sketch(saved.decode(read_file("menu.json") else panic("it's gone")).menu.choices)
}

fn create_design() {
  write_file("reasons.csv", "name,calls,seconds\nsales,10,5\noutages,100,2\nfees,1,2\n")
  first = start_command("menu.json --load reasons.csv", has_terminal: true)
  wait(1s)
  first.type_text("q")
  expect first.wait_for_exit(5s) == 0
}

test "if two copies change a design at once, one saves and the other fails" with scenarios {
  scenarios.run(program.main, autostart: false, () => {
    create_design()
    one = start_command("menu.json", has_terminal: true)
    other = start_command("menu.json", has_terminal: true)
    wait(1s)
    one.type_text("]q")
    other.type_text("]]q")
    codes = (one.wait_for_exit(10s), other.wait_for_exit(10s))
    expect codes == (0, 1) or codes == (1, 0)
    expect menu_on_disk() == if codes.0 == 0 { "outages sales fees" } else { "outages fees sales" }
  })
}

test "a crash, a power cut or a bad disk leaves the old design or the new one" with scenarios {
  scenarios.run(program.main, autostart: false, () => {
    create_design()
    var is_saved = false
    simulate(() => {
      editor = start_command("menu.json", has_terminal: true)
      wait(1s)
      editor.type_text("]")
      wait(1s)
      editor.type_text("q")
      is_saved = editor.wait_for_exit(1m) == 0
    })

    expect menu_on_disk() == "outages sales fees"
      or (not is_saved and menu_on_disk() == "sales outages fees")
  })
}

test "each change is saved as it's made, and so is undoing one" with scenarios {
  scenarios.run(program.main, autostart: false, () => {
    create_design()
    editor = start_command("menu.json", has_terminal: true)
    wait(1s)
    for (keys, expected) in [
      ("]", "outages sales fees"),
      ("u", "sales outages fees"),
      ("r", "outages sales fees"),
    ] {
      editor.type_text(keys)
      wait(1s)
      expect menu_on_disk() == expected
    }

    editor.type_text("q")
    expect editor.wait_for_exit(5s) == 0
  })
}

test "a save that failed is tried again, with no further key" with scenarios {
  scenarios.run(program.main, autostart: false, () => {
    create_design()
    editor = start_command("menu.json", has_terminal: true)
    wait(1s)
    scenarios.main_host().edit_disk(disk => disk.free_bytes = 0)
    editor.type_text("]")
    wait(1s)
    expect menu_on_disk() == "sales outages fees"

    scenarios.main_host().edit_disk(disk => disk.free_bytes = 1_000_000)
    wait(1s)
    expect menu_on_disk() == "outages sales fees"
    editor.type_text("q")
    expect editor.wait_for_exit(5s) == 0
  })
}

test "another copy's change is kept, even if it goes back to an earlier design" with scenarios {
  scenarios.run(program.main, autostart: false, () => {
    create_design()
    one = start_command("menu.json", has_terminal: true)
    wait(1s)
    one.type_text("]")
    wait(1s)

    other = start_command("menu.json", has_terminal: true)
    wait(1s)
    other.type_text("]q")
    expect other.wait_for_exit(5s) == 0 and menu_on_disk() == "sales outages fees"

    one.type_text("]q")
    expect one.wait_for_exit(10s) == 1 and menu_on_disk() == "sales outages fees"
  })
}

test "a copy that changed nothing doesn't put its older design back" with scenarios {
  scenarios.run(program.main, autostart: false, () => {
    create_design()
    idle = start_command("menu.json", has_terminal: true)
    editor = start_command("menu.json", has_terminal: true)
    wait(1s)
    editor.type_text("]q")
    expect editor.wait_for_exit(5s) == 0

    idle.type_text("q")
    expect idle.wait_for_exit(5s) == 0 and menu_on_disk() == "outages sales fees"
  })
}

test "a design whose file is deleted is made again only by a change" with scenarios {
  has_changed = each(false, true)
  with_example(() => {
    app = start("menu.json")
    change_files(() => io.remove("menu.json"))
    if has_changed { press(app, "b") }
    quit(app)
    expect (read_file("menu.json") is not none) == has_changed
    if has_changed { expect shows_total(start("menu.json"), "1,440,275.0") }
  })
}

// Whether the lines that `r` would mark as recorded are in the script.
fn script_has_waiting_lines() -> Bool {
  script = read_file("script.txt") else ""
  saved.decode(read_file("menu.json") else panic("it's gone")).waiting_lines
    .all(line => script.contains(line))
}

test "a copy that can't save doesn't replace the script that's waiting" with scenarios {
  scenarios.run(program.main, autostart: false, () => {
    create_design()
    one = start_command("menu.json", has_terminal: true)
    other = start_command("menu.json", has_terminal: true)
    wait(1s)
    one.type_text("]]vwq")
    expect one.wait_for_exit(5s) == 0

    other.type_text("]vw")
    wait(1s)
    other.type_text("q")
    expect other.wait_for_exit(10s) == 1 and script_has_waiting_lines()
  })
}

test "a script that can't be written leaves the last one waiting" with scenarios {
  scenarios.run(program.main, autostart: false, () => {
    create_design()
    for (command, keys) in [
      ("menu.json", "vwq"),
      ("menu.json --script missing/script.txt", "vwyq"),
    ] {
      editor = start_command(command, has_terminal: true)
      wait(1s)
      editor.type_text("]")
      wait(1s)
      editor.type_text(keys)
      expect editor.wait_for_exit(5s) == 0
      expect saved.decode(read_file("menu.json") else panic("it's gone")).waiting_lines
        == ["For outages, press 1.", "For sales, press 2."]
    }
  })
}
