// These tests run the real main on a fake terminal. Time is simulated, so waiting takes no time.
import sockets { FakeSignals }
import system { FakeDisk, FakeEnv, FakeLog, FakeStdin, FakeStdout }
import unix { FakeTerminal, SignalKind }

with Env = FakeEnv { vars: Map(), arguments: ["p.json"] },
  Fs, Disk = FakeDisk.new(),
  Log = FakeLog.new(),
  Signals = FakeSignals.new(),
  Stdin = FakeStdin { input: [], stays_open: true },
  Stdout, Console = FakeStdout.new(),
  Terminal = FakeTerminal.new()

const save = "\x13"
const pin = "\x10"
const undo = "\x1a"
const quit = "\x11"

fn saved_file() -> Text { Fs.files["p.json"].utf8_lossy() }

fn last_message() -> Text { Log.lines.last() else "" }

// Runs the program on these keys, which have to end it. No input is lost in these tests, since the
// program would rightly keep running.
fn run_with(keys: Str) -> u8 {
  run_as_written()
  Stdin.after(1s, keys)
  main()
}

test "Ctrl-Q quits, and the terminal is put back" {
  expect run_with(quit) == 0 and Terminal.mode is :normal
  expect Stdout.out.contains("Solution") and not Fs.files.has("p.json")
}

test "a puzzle is saved with its notes and word lengths, and can be carried on" {
  expect run_with("Rosario romano\r\t\tA rose{save}{quit}") == 0
  expect saved_file().contains(`"pictures": "rosa RI oro mano"`)
  expect saved_file().contains(`"word_lengths": "(7 6)"`)
  expect run_with(" d'oro{save}!{quit}y") == 0
  expect saved_file().contains(`"solution": "Rosario romano d'oro!"`)
  expect saved_file().contains(`"word_lengths": "(7 6 1'3)"`)
  expect saved_file().contains(`"notes": "A rose"`)
}

test "the writer can quit without saving" {
  expect run_with("re{save}mo{quit}n") == 0 and saved_file().contains(`"solution": "re"`)
}

test "after a hangup or SIGTERM, the work is saved and the terminal is put back" {
  signal: SignalKind = each(:hup, :term)
  Signals.after(2s, signal)
  _ = run_with("re")
  expect Terminal.mode is :normal and Signals.exit_signal == signal
  expect saved_file().contains(`"solution": "re"`)
}

test "a puzzle that can't be saved is printed at the end" {
  Fs.free_bytes = 0
  expect run_with("re{quit}y{quit}n") == 1
  expect Stdout.out.contains(`"solution": "re"`)
  expect last_message().contains("No rescue file could be written") and Fs.files.is_empty()
}

test "the last message names the rescue file, which has the puzzle as it was left" {
  Fs.files["p.json.rescue"] = []
  Fs.failing_syncs = 1
  expect run_with("re{save}mo{pin}\t\tAn oar{quit}n") == 1
  expect last_message().contains("printed above") and last_message().contains("p.json.rescue2")

  rescued = Fs.files["p.json.rescue2"]
  puzzle = puzzle_file.decode(rescued)
  expect puzzle.solution().text() == "remo" and puzzle.solution().pins.size == 1
  expect puzzle.notes == "An oar" and Stdout.out.ends_with(rescued)
}

test "after a failed save the puzzle counts as unsaved, even if it's as it was opened" {
  Fs.files["p.json"] = copy `{"pictures":"re","solution":"re","added_limit":4}`.bytes
  Fs.free_bytes = 0
  expect run_with("{each(save, "a{save}{undo}")}{quit}n") == 1
  expect Stdout.out.contains(`"solution": "re"`)
}

test "work that can't be saved after a hangup is printed" {
  Fs.free_bytes = 0
  Signals.after(2s, :hup)
  _ = run_with("re")
  expect Stdout.out.contains(`"solution": "re"`)
    and Log.lines.any(line => line.contains("not saved"))
}

test "a file that isn't a puzzle is left alone" {
  Fs.files["p.json"] = copy "shopping list".bytes
  expect run_with("re{save}{quit}") == 1 and saved_file() == "shopping list"
  expect Log.lines.any(line => line.contains("can't open the puzzle"))
}

test "it says so if there's no terminal" {
  Terminal.attached = false
  expect main() == 1 and Log.lines.any(line => line.contains("can't use the terminal"))
}

test "the writer's lists take the place of the starter lists" {
  run_as_written()
  Fs.files["a.txt"] = copy "uno due 3".bytes
  Fs.files["b.txt"] = copy "tre".bytes
  Fs.files["c.txt"] = copy "re".bytes
  Env.arguments = ["p.json", "-w", "a.txt", "--words", "b.txt", "--pictures", "c.txt"]
  Stdin.after(1s, "\x11")
  expect main() == 0
  expect Stdout.out.contains("4 words and 1 picture. Left out: 1 entry")
}

test "a list that's missing or isn't UTF-8 is reported" {
  Fs.files["latin1.txt"] = [0x63, 0xe8, 0x0a]
  name = each("missing.txt", "latin1.txt")
  Env.arguments = ["p.json", "--words", name]
  expect main() == 1 and Log.lines.any(line => line.contains("word list") and line.contains(name))
}

test "every entry of the starter lists can be used" {
  expect WordLists.new([starter_words], [starter_pictures]).skipped == 0
}

test "--print writes the puzzle as text, and needs no terminal" {
  Terminal.attached = false
  Env.arguments = ["p.json", "--print"]
  expect main() == 1

  file = `{"pictures":"L amo re","solution":"L'amore","notes":"A hook.\nA king.","added_limit":4}`
  Fs.files["p.json"] = copy file.bytes
  expect main() == 0
  expect Stdout.out
    == "Rebus (1'5)\nPictures: L amo re\nSolution: L'amore\nDrawing notes:\n  A hook.\n  A king.\n"
}

test "opening, saving and --print add no capital" {
  file = `{"pictures":"CA sedia MO re","solution":"case di amore","added_limit":4}`
  Fs.files["p.json"] = copy file.bytes
  expect run_with("\t{save}{quit}") == 0 and saved_file().contains(`"solution": "case di amore"`)

  Env.arguments = ["p.json", "--print"]
  expect main() == 0
  expect Stdout.out.ends_with("Rebus (4 2 5)\nPictures: CA sedia MO re\nSolution: case di amore\n")
}
