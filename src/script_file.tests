// These tests write scripts in whole copies of the program, and read its screen and its files.
import file_details
import io
import server/scenarios { HostProcess, read_file, read_file_bytes, start_command, wait, write_file }
import ./testing/driver {
  change_design, change_files, load, press, press_on, quit, saved_design, saved_sketch, shows,
  shows_total, start, with_design, with_empty_disk, with_example,
}
import ./testing/keys { clear_field, escape, home }
import ./testing/samples { example, three_reasons }

const question = "Replace the last script?"

fn file_has(path: Str, text: Str) -> Bool { read_file(path) is some(all) and all.contains(text) }

fn lines_in(script: Str) -> Set<Text> {
  Set.of(script.lines().filter_map(line => copy try line.strip_prefix("   ")))
}

test "the script is written, and can be marked as recorded on another day" with scenarios {
  with_empty_disk(() => {
    app = load(three_reasons)
    app.type_text("bvwq")
    expect app.wait_for_exit(5s) == 0 and file_has("script.txt", "For outages, press 1.")

    later = start("menu.json --script second.txt")
    later.type_text("vryvwq")
    expect later.wait_for_exit(5s) == 0 and file_has("second.txt", "Nothing needs recording.")
  })
}

// Which files the script may replace.

test "the script never overwrites the design or the reasons" with scenarios {
  with_empty_disk(() => {
    write_file("reasons.csv", three_reasons)
    app = start("menu.json --load reasons.csv --script {each("menu.json", "reasons.csv")}")
    press(app, "vw")
    expect shows(app, "overwrite")
    quit(app)
    expect saved_sketch() == "sales outages fees" and read_file("reasons.csv") == three_reasons
  })
}

test "the script doesn't take the place of a design that isn't saved yet" with scenarios {
  command = "menu.json --load reasons.csv --script {each("menu.json", "./menu.json")}"
  with_empty_disk(() => {
    write_file("reasons.csv", three_reasons)

    // `start` would wait until the design is saved.
    app = start_command(command, has_terminal: true)
    wait(10ms)
    expect read_file("menu.json") is none
    press(app, "vw")
    expect shows(app, "overwrite")
    quit(app)
    expect saved_sketch() == "sales outages fees"
  })
}

test "the script doesn't replace my reasons if I type --script for --load" with scenarios {
  with_example(() => {
    change_design("b")
    write_file("example.csv", example)
    app = start("menu.json --script example.csv")
    press(app, "vw")
    expect read_file("example.csv") == example and saved_design().waiting_lines.is_empty()
    expect shows(app, "Can't write the script") and shows(app, "example.csv")
  })
}

test "the script replaces an empty file, or another design's script" with scenarios {
  with_example(() => {
    change_design("b")
    write_file("old.txt", each("", "RECORDING SCRIPT\nNothing needs recording.\n"))
    app = start("menu.json --script old.txt")
    press(app, "vw")
    expect shows(app, "Wrote 8 lines to old.txt.")
    expect read_file("old.txt") == saved_design().script()
  })
}

// Files that are made of these often begin almost as a script does.
type Piece =
  | title
  | lower_title
  | part_of_title
  | lf
  | cr
  | space
  | byte_order_mark
  | byte(u8)
  | sheet

fn Piece.bytes(self) -> List<u8> {
  match self {
    :title => concat(["RECORDING SCRIPT"])
    :lower_title => concat(["Recording script"])
    :part_of_title => concat(["RECORDING SCRIP"])
    :lf => ['\n']
    :cr => ['\r']
    :space => [' ']
    :byte_order_mark => [0xef, 0xbb, 0xbf]
    :byte(byte) => [byte]
    :sheet => concat([example])
  }
}

// An editor may have added a byte order mark, or changed the line ends.
fn is_empty_or_script(contents: [u8]) -> Bool {
  contents.is_empty() or ["", "\u{feff}"].any(mark => {
    contents == "{mark}RECORDING SCRIPT".bytes
      or ["\n", "\r\n"].any(end => contents.starts_with("{mark}RECORDING SCRIPT{end}"))
  })
}

test "w replaces a file just if it's empty or a script, and otherwise changes nothing" (
  has_mark: Bool,
  has_title: Bool,
  rest: List<Piece>,
) with scenarios {
  var pieces = rest
  if has_title { pieces.insert(0, :title) }
  if has_mark { pieces.insert(0, :byte_order_mark) }
  contents = pieces.flat_map(piece => piece.bytes())
  with_example(() => {
    change_design("bvw")
    before = saved_design()
    app = start("menu.json --script target")
    write_file("target", contents)
    press(app, "vw")
    is_replaced = is_empty_or_script(contents)
    expect read_file_bytes("target")
      == if is_replaced { concat([before.script()]) } else { contents }
    expect shows(app, "Can't write the script") != is_replaced and shows(app, "target")
    expect saved_design() == before
  })
}

test "the script is written after the loaded file's folder is renamed or deleted" with scenarios {
  is_renamed = each(true, false)
  with_empty_disk(() => {
    write_file("january/reasons.csv", example)
    app = start("menu.json --load january/reasons.csv")
    press(app, "b")
    change_files(() => if is_renamed {
      io.rename("january", "done")
    } else {
      io.remove_tree("january")
    })

    press(app, "vw")
    expect shows(app, "Wrote 8 lines to script.txt.")
    expect read_file("script.txt") == saved_design().script()
  })
}

// What may become of the loaded file, or of a folder above it.
type Fate = deleted | renamed | replaced_by_empty_file | moved_and_linked | linked_to_nothing

fn meet_fate(path: Path, fate: Fate) {
  if fate is :renamed | :moved_and_linked {
    io.rename(path, "/here/done")
  } else {
    io.remove_tree(path)
  }

  match fate {
    :deleted | :renamed => {}
    :replaced_by_empty_file => io.save(path, "")
    :moved_and_linked | :linked_to_nothing => file_details.make_symlink("/here/done", path)
  }
}

test "nothing that becomes of the loaded file stops the script" with scenarios {
  fate = each(Fate.all)
  paths: List<Path> = ["months", "months/january", "months/january/reasons.csv"]
  path = paths[each(0..3)]
  with_empty_disk(() => {
    write_file("months/january/reasons.csv", example)
    app = start("menu.json --load months/january/reasons.csv")
    change_files(() => meet_fate(path, fate))
    press(app, "bvw")
    expect read_file("script.txt") == saved_design().script()
  })
}

test "the script doesn't replace the loaded reasons under a new name either" with scenarios {
  with_empty_disk(() => {
    write_file("january/reasons.csv", example)
    app = start("menu.json --load january/reasons.csv")
    change_files(() => {
      io.rename("january/reasons.csv", "script.txt")
      io.remove("january")
    })

    press(app, "bvw")
    expect shows(app, "overwrite") and read_file("script.txt") == example
  })
}

// When it asks first.

test "w asks before it replaces a script that the artist still has" with scenarios {
  with_example(() => {
    app = start("menu.json")
    for keys in ["bvw", "vw"] {
      press(app, keys)
      expect shows(app, "Wrote 8 lines") and not shows(app, question)
    }

    press(app, "bvw")
    expect shows(app, question) and shows(app, "r would then cover only the new script")
    press(app, "n")
    expect file_has("script.txt", "For technical support, press 6.")

    press(app, "vry")
    expect shows(app, "· 5 lines to record")
    press(app, "vw")
    expect shows(app, "Wrote 5 lines")
    expect file_has(
      "script.txt",
      "1. Main menu (aim for 3.0 s)\n   For technical support, press 2.",
    )
  })
}

test "it asks after reopening too, and wherever the script goes" with scenarios {
  with_example(() => {
    change_design("bvwb")
    app = start("menu.json --script other.txt")
    press(app, "vw")
    expect shows(app, question)
    press(app, escape)
    expect read_file("other.txt") is none

    press(app, "vwy")
    expect file_has("other.txt", "8 lines to record.")
    expect file_has("other.txt", "For technical support, press 2.")
    press(app, "vry")
    expect shows(app, "· 0 lines to record")
  })
}

test "it doesn't ask if only a length has changed" with scenarios {
  with_example(() => {
    app = start("menu.json")
    press(app, "bvw")
    press_on(app, "paying a bill", "e\t{clear_field}3\r")
    expect shows_total(app, "1,464,275.0")

    press(app, "vw")
    expect shows(app, "Wrote 8 lines") and not shows(app, question)
    expect file_has("script.txt", "1. Main menu (aim for 3.0 s)\n   To pay a bill, press 1.")
  })
}

test "a refusal comes before the question" with scenarios {
  with_example(() => {
    change_design("bvwb")
    before = saved_design()
    app = start("menu.json --script {each("reasons.csv", "menu.json")}")
    press(app, "vw")
    expect shows(app, "Can't write the script") and not shows(app, question)
    expect read_file("reasons.csv") == example and saved_design() == before
  })
}

test "a file that appears during the question isn't replaced" with scenarios {
  with_example(() => {
    change_design("bvwb")
    before = saved_design()
    app = start("menu.json")
    press(app, "vw")
    write_file("script.txt", example)
    press(app, "y")
    expect read_file("script.txt") == example and saved_design() == before
  })
}

// `other_key` is one that answers nothing, and is followed by Escape.
type Reply = yes | no | escape | other_key | kill

type Step = best | swap | undo | write(Reply) | record | reopen(is_elsewhere: Bool)

test "a waiting script gives way to a different one only if I answer y" (steps: List<Step>)
    with scenarios {
  with_example(() => {
    change_design("bvw")
    var app = start("menu.json"), path = "script.txt", waiting = lines_in(read_file(path) else "")
    for step in steps.first_items(10) {
      match step {
        :best => press(app, "b")
        :swap => press(app, "{home}]")
        :undo => press(app, "u")
        :record => {
          recorded = saved_design().recorded.union(waiting)
          press(app, "vry{escape}")
          expect saved_design().recorded == recorded
          waiting = Set()
        }
        :reopen(is_elsewhere) => {
          quit(app)
          path = if is_elsewhere { "other.txt" } else { "script.txt" }
          app = start("menu.json --script {path}")
        }
        :write(reply) => {
          (had, script) = (read_file(path), saved_design().script())
          asks = not waiting.is_empty() and lines_in(script) != waiting
          press(app, "vw")
          expect shows(app, question) == asks
          if asks { app = answer(app, reply, path) }
          is_written = not asks or reply is :yes
          expect read_file(path) == if is_written { some(script) } else { had }
          if is_written { waiting = lines_in(script) }
        }
      }

      expect Set.of(saved_design().waiting_lines) == waiting
    }
  })
}

// Returns the copy of the program that's running afterward.
fn answer(app: HostProcess, reply: Reply, path: Str) -> HostProcess {
  match reply {
    :yes => press(app, "y")
    :no => press(app, "n")
    :escape => press(app, escape)
    :other_key => press(app, "w\r r{escape}")
    :kill => {
      app.signal(:kill)
      expect app.wait_for_exit(5s) is not none
      return start("menu.json --script {path}")
    }
  }

  app
}

// What's waiting after a failure, a crash or a race.

test "of two copies that write different scripts at once, one is refused" with scenarios {
  with_example(() => {
    (one, other) = (start("menu.json"), start("menu.json"))
    one.type_text("bvw")
    press(other, "]vw")
    expect shows(one, "Wrote") != shows(other, "Wrote")
    expect Set.of(saved_design().waiting_lines) == lines_in(read_file("script.txt") else "")
  })
}

// Whether the lines that `r` would mark as recorded are in the script.
fn script_has_waiting_lines() -> Bool {
  script = read_file("script.txt") else ""
  saved_design().waiting_lines.all(line => script.contains(line))
}

test "a copy that can't save doesn't replace the script that's waiting" with scenarios {
  with_design(three_reasons, () => {
    one = start("menu.json")
    other = start("menu.json")
    one.type_text("]]vwq")
    expect one.wait_for_exit(5s) == 0

    press(other, "]vw")
    other.type_text("q")
    expect other.wait_for_exit(10s) == 1 and script_has_waiting_lines()
  })
}

test "a script that can't be written leaves the last one waiting" with scenarios {
  with_design(three_reasons, () => {
    for (command, keys) in [
      ("menu.json", "vwq"),
      ("menu.json --script missing/script.txt", "vwyq"),
    ] {
      editor = start(command)
      press(editor, "]")
      editor.type_text(keys)
      expect editor.wait_for_exit(5s) == 0
      expect saved_design().waiting_lines == ["For outages, press 1.", "For sales, press 2."]
    }
  })
}

test "no crash or bad disk makes the design forget a script that's written again" with scenarios {
  with_example(() => {
    change_design("bvw")
    before = saved_design()
    simulate(() => {
      app = start("menu.json")
      press(app, "vw")
      app.type_text("q")
      _ = app.wait_for_exit(1m)
    })

    expect saved_design() == before and read_file("script.txt") == before.script()
  })
}

test "a script is waiting as soon as the screen says that it's written" with scenarios {
  with_example(() => {
    change_design("b")
    app = start("menu.json")
    app.type_text("vw")
    while not shows(app, "Wrote") { wait(1ms) }
    app.signal(:kill)
    expect app.wait_for_exit(5s) is not none and saved_design().waiting_lines.size == 8
  })
}
