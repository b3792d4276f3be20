// These tests run the real main on a fake terminal. Time is simulated, so waiting takes no time.
import sockets { FakeSignals }
import system { FakeDisk, FakeEnv, FakeLog, FakeStdin, FakeStdout }
import unix { FakeTerminal }
import ./testing/samples { lines_to_record, sketch }

const reasons = "name,calls,seconds\nsales,10,5\noutages,100,2\n"

fn disk_with_reasons() -> FakeDisk {
  var disk = FakeDisk.new()
  disk.files["reasons.csv"] = copy reasons.bytes
  disk
}

with Env = FakeEnv { vars: Map(), arguments: ["menu.json", "--load", "reasons.csv"] },
  Fs, Disk, FileInfo, FileControl = disk_with_reasons(),
  Log = FakeLog.new(),
  Signals = FakeSignals.new(),
  Stdin = FakeStdin { input: [], stays_open: true },
  Stdout, Console = FakeStdout.new(),
  Terminal = FakeTerminal.new()

fn has_logged(text: Str) -> Bool { Log.lines.any(line => line.contains(text)) }

fn saved_menu() -> Text { sketch(saved.decode(io.read("menu.json")).menu.choices) }

test "q quits, and the terminal is put back" {
  // If the q were lost, the program would rightly keep running.
  run_as_written()
  Stdin.after(1s, "q")
  expect main() == 0 and Terminal.mode is :normal
  expect Stdout.out.contains("750.0 s")
}

test "Ctrl-C isn't a success, but the last change is saved" {
  run_as_written()
  Stdin.after(1s, "]\x03")
  expect main() == 130 and saved_menu() == "outages sales"
}

test "after SIGTERM, the terminal is put back and the last change is saved" {
  run_as_written()  // If the signal were lost, the program would rightly keep running.
  Stdin.after(990ms, "]")
  Signals.after(1s, :term)
  _ = main()
  expect Terminal.mode is :normal and Signals.exit_signal == :term
  expect saved_menu() == "outages sales"
}

test "it says so if there's no terminal" {
  Terminal.attached = false
  expect main() == 1 and has_logged("can't use the terminal")
}

test "a mistake in the reasons is reported with its line" {
  run_as_written()
  Fs.files["reasons.csv"] = concat([reasons, "fees,many,2\n"])
  expect main() == 1 and has_logged("reasons.csv: line 4: calls must be")
}

test "a misspelled heading is refused, and no design is saved" {
  run_as_written()
  Fs.files["reasons.csv"] =
    concat(["name,calls,seconds,recored\nsales,100,3,yes\nrefunds,50,2,no\n"])
  Stdin.after(1s, "q")
  expect main() == 1 and has_logged("recored") and not Fs.files.has("menu.json")
  expect has_logged("name, calls, seconds, kind, menu, words, digit, recorded")
}

test "a later file with a misspelled heading leaves the design as it was" {
  run_as_written()
  Stdin.after(1s, "q")
  expect main() == 0

  before = copy Fs.files["menu.json"]
  Fs.files["reasons.csv"] = concat(["name,calls,seconds,wrods\nsales,99,5,To buy\n"])
  Stdin.after(1s, "q")
  expect main() == 1 and has_logged("wrods") and Fs.files["menu.json"] == before
}

test "a column of notes, or one with no heading, is ignored" {
  run_as_written()
  Fs.files["reasons.csv"] = concat([
    "name,calls,seconds,recorded,Notes for May,\n",
    "sales,100,3,yes,busy,\nrefunds,50,2,no,,\n",
  ])
  Stdin.after(1s, "q")
  expect main() == 0 and Stdout.out.contains("550.0 s")
  expect lines_to_record(saved.decode(io.read("menu.json"))) == ["For refunds, press 2."]
}

test "a new design needs reasons" {
  run_as_written()
  Env.arguments = ["menu.json"]
  expect main() == 1 and has_logged("start one with --load")
}

test "a file that isn't a design is left alone" {
  run_as_written()
  Fs.files["menu.json"] = copy "shopping list".bytes
  expect main() == 1 and has_logged("menu.json isn't a design")
  expect Fs.files["menu.json"] == "shopping list"
}

test "a design is opened again, and a later file is loaded into it" {
  run_as_written()
  Stdin.after(1s, "]q")
  expect main() == 0

  Fs.files["reasons.csv"] = concat([reasons, "fees,1,2\n"])
  Stdin.after(1s, "q")
  expect main() == 0 and saved_menu() == "outages sales fees"

  Env.arguments = ["menu.json"]
  Stdin.after(1s, "]q")
  expect main() == 0 and saved_menu() == "sales outages fees"
}

test "a design that can't be saved is printed at the end" {
  run_as_written()
  Fs.free_bytes = 0
  Stdin.after(2s, "q")
  expect main() == 1 and has_logged("can't save the design")
  expect Stdout.out.contains("Not saved") and Stdout.out.contains(`"name": "outages"`)
}
