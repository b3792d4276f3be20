// These tests run the real main on a fake terminal. Time is simulated, so waiting takes no time.
import sockets { FakeSignals }
import system { FakeDisk, FakeEnv, FakeLog, FakeStdin, FakeStdout }
import unix { FakeTerminal }

const reasons = "name,calls,seconds\nsales,10,5\noutages,100,2\n"

fn disk_with_reasons() -> FakeDisk {
  var disk = FakeDisk.new()
  disk.files["reasons.csv"] = copy reasons.bytes
  disk
}

with Env = FakeEnv { vars: Map(), arguments: ["menu.json", "--load", "reasons.csv"] },
  Fs, Disk, FileInfo, FileControl = disk_with_reasons(),
  Log = FakeLog.new(),
  Signals = FakeSignals.new(),
  Stdin = FakeStdin { input: [], stays_open: true },
  Stdout, Console = FakeStdout.new(),
  Terminal = FakeTerminal.new()

fn has_logged(text: Str) -> Bool { Log.lines.any(line => line.contains(text)) }

test "q quits, and the terminal is put back" {
  // If the q were lost, the program would rightly keep running.
  run_as_written()
  Stdin.after(1s, "q")
  expect main() == 0 and Terminal.mode is :normal
  expect Stdout.out.contains("750.0 s")
}

test "Ctrl-C isn't a success" {
  run_as_written()
  Stdin.after(1s, "\x03")
  expect main() == 130
}

test "the terminal is put back after SIGTERM" {
  run_as_written()  // If the signal were lost, the program would rightly keep running.
  Signals.after(1s, :term)
  _ = main()
  expect Terminal.mode is :normal and Signals.exit_signal == :term
}

test "it says so if there's no terminal" {
  Terminal.attached = false
  expect main() == 1 and has_logged("can't use the terminal")
}

test "a mistake in the reasons is reported with its line" {
  run_as_written()
  Fs.files["reasons.csv"] = concat([reasons, "fees,many,2\n"])
  expect main() == 1 and has_logged("reasons.csv: line 4: calls must be")
}

test "a new design needs reasons" {
  run_as_written()
  Env.arguments = ["menu.json"]
  expect main() == 1 and has_logged("start one with --load")
}

test "a file that isn't a design is left alone" {
  run_as_written()
  Fs.files["menu.json"] = copy "shopping list".bytes
  expect main() == 1 and has_logged("menu.json isn't a design")
  expect Fs.files["menu.json"] == "shopping list"
}
