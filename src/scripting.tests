// These tests write scripts in whole copies of the program, and read its screen and its files.
import io
import server/scenarios { read_file, read_file_bytes, write_file }
import ./main as program
import ./running { change_design, design_on_disk, example, press, quit, shows, start, with_example }

test "the script doesn't replace my reasons if I type --script for --load" with scenarios {
  with_example(() => {
    change_design("b")
    write_file("example.csv", example)
    app = start("menu.json --script example.csv")
    press(app, "vw")
    expect read_file("example.csv") == example and design_on_disk().ordered.is_empty()
    expect shows(app, "Can't write the script") and shows(app, "example.csv")
  })
}

test "the script replaces an empty file, or another design's script" with scenarios {
  with_example(() => {
    change_design("b")
    write_file("old.txt", each("", "RECORDING SCRIPT\nNothing needs recording.\n"))
    app = start("menu.json --script old.txt")
    press(app, "vw")
    expect shows(app, "Wrote 8 lines to old.txt.")
    expect read_file("old.txt") == design_on_disk().script()
  })
}

// Files that are made of these often begin almost as a script does.
type Piece =
  | title
  | lower_title
  | part_of_title
  | lf
  | cr
  | space
  | byte_order_mark
  | byte(u8)
  | sheet

fn Piece.bytes(self) -> List<u8> {
  match self {
    :title => concat(["RECORDING SCRIPT"])
    :lower_title => concat(["Recording script"])
    :part_of_title => concat(["RECORDING SCRIP"])
    :lf => ['\n']
    :cr => ['\r']
    :space => [' ']
    :byte_order_mark => [0xef, 0xbb, 0xbf]
    :byte(byte) => [byte]
    :sheet => concat([example])
  }
}

// An editor may have added a byte order mark, or changed the line ends.
fn is_empty_or_script(contents: [u8]) -> Bool {
  contents.is_empty() or ["", "\u{feff}"].any(mark => {
    contents == "{mark}RECORDING SCRIPT".bytes
      or ["\n", "\r\n"].any(end => contents.starts_with("{mark}RECORDING SCRIPT{end}"))
  })
}

test "w replaces a file just if it's empty or a script, and otherwise changes nothing" (
  has_mark: Bool,
  has_title: Bool,
  rest: List<Piece>,
) with scenarios {
  var pieces = rest
  if has_title { pieces.insert(0, :title) }
  if has_mark { pieces.insert(0, :byte_order_mark) }
  contents = pieces.flat_map(piece => piece.bytes())
  with_example(() => {
    change_design("bvw")
    before = design_on_disk()
    app = start("menu.json --script target")
    write_file("target", contents)
    press(app, "vw")
    is_replaced = is_empty_or_script(contents)
    expect read_file_bytes("target")
      == if is_replaced { concat([before.script()]) } else { contents }
    expect shows(app, "Can't write the script") != is_replaced and shows(app, "target")
    expect design_on_disk() == before
  })
}

// Does what another program might do to the machine's files.
fn change_files(change: fn() fails io.Error) {
  scenarios.main_host().run_function(() => change() catch e { panic("{e}") })
}

test "the script is written after the loaded file's folder is renamed or deleted" with scenarios {
  is_renamed = each(true, false)
  scenarios.run(program.main, autostart: false, () => {
    write_file("january/reasons.csv", example)
    app = start("menu.json --load january/reasons.csv")
    press(app, "b")
    change_files(() => if is_renamed {
      io.rename("january", "done")
    } else {
      io.remove_tree("january")
    })

    press(app, "vw")
    expect shows(app, "Wrote 8 lines to script.txt.")
    expect read_file("script.txt") == design_on_disk().script()
  })
}
