// These tests write scripts in whole copies of the program, and read its screen and its files.
import server/scenarios { read_file, write_file }
import ./running { change_design, design_on_disk, example, press, quit, shows, start, with_example }

test "the script doesn't replace my reasons if I type --script for --load" with scenarios {
  with_example(() => {
    change_design("b")
    write_file("example.csv", example)
    app = start("menu.json --script example.csv")
    press(app, "vw")
    expect read_file("example.csv") == example and design_on_disk().ordered.is_empty()
    expect shows(app, "Can't write the script") and shows(app, "example.csv")
  })
}

test "the script replaces an empty file, or another design's script" with scenarios {
  with_example(() => {
    change_design("b")
    write_file("old.txt", each("", "RECORDING SCRIPT\nNothing needs recording.\n"))
    app = start("menu.json --script old.txt")
    press(app, "vw")
    expect shows(app, "Wrote 8 lines to old.txt.")
    expect read_file("old.txt") == design_on_disk().script()
  })
}
