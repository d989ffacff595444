// These tests run the real main on a fake terminal. Time is simulated, so waiting takes no time.
import sockets { FakeSignals }
import system { FakeDisk, FakeEnv, FakeLog, FakeStdin, FakeStdout }
import unix { FakeTerminal }

with Env = FakeEnv.new(),
  Fs, Disk = FakeDisk.new(),
  Log = FakeLog.new(),
  Signals = FakeSignals.new(),
  Stdin = FakeStdin { input: [], stays_open: true },
  Stdout, Console = FakeStdout.new(),
  Terminal = FakeTerminal.new()

test "Ctrl-Q quits, and the terminal is put back" {
  // If the key were lost, the program would rightly keep running.
  run_as_written()
  Stdin.after(1s, "re")
  Stdin.after(2s, "\x11")
  expect main() == 0 and Terminal.mode is :normal
  expect Stdout.out.contains("Solution")
}

test "Ctrl-C isn't a success" {
  run_as_written()
  Stdin.after(1s, "\x03")
  expect main() == 130
}

test "the terminal is put back after SIGTERM" {
  run_as_written()  // If the signal were lost, the program would rightly keep running.
  Signals.after(1s, :term)
  _ = main()
  expect Terminal.mode is :normal and Signals.exit_signal == :term
}

test "it says so if there's no terminal" {
  Terminal.attached = false
  expect main() == 1 and Log.lines.any(line => line.contains("can't use the terminal"))
}

test "the writer's lists take the place of the starter lists" {
  run_as_written()
  Fs.files["a.txt"] = copy "uno due 3".bytes
  Fs.files["b.txt"] = copy "tre".bytes
  Fs.files["c.txt"] = copy "re".bytes
  Env.arguments = ["-w", "a.txt", "--words", "b.txt", "--pictures", "c.txt"]
  Stdin.after(1s, "\x11")
  expect main() == 0
  expect Stdout.out.contains("4 words and 1 picture. Left out: 1 entry")
}

test "a list that's missing or isn't UTF-8 is reported" {
  Fs.files["latin1.txt"] = [0x63, 0xe8, 0x0a]
  name = each("missing.txt", "latin1.txt")
  Env.arguments = ["--words", name]
  expect main() == 1 and Log.lines.any(line => line.contains("word list") and line.contains(name))
}

test "every entry of the starter lists can be used" {
  expect WordLists.new([starter_words], [starter_pictures]).skipped == 0
}
