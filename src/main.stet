// rebus PUZZLE [--words FILE]... [--pictures FILE]...
// rebus PUZZLE --print
//
// An editor for rebuses, which keeps two phrases on one string of letters.
import cli
import file_changes
import io
import screen_io { ScreenIo }
import system
import terminal
import extra/term_ui as ui
import ./cancelable_screen { CancelableScreen }
import ./card { card }
import ./editor { Editor }
import ./lexicon { WordLists }
import ./puzzle { Puzzle }
import ./puzzle_file
import ./rescue
import ./storage { Storage }
import ./view

// **No overwriting.** Apart from reading, the program reaches files only to save or rescue.
claim never uses files except [
  io.exists,
  io.read,
  io.read_text,
  file_changes.snapshot,
  Storage.save,
  rescue.write,
]

// Edits the rebus in the file PUZZLE, which may be new. If either kind of list isn't given, a small
// Italian one is used.
data Options {
  puzzle: cli.File,
  words: List<cli.File>,     // a list of words for the solution
  pictures: List<cli.File>,  // a list of things that can be drawn
  print: Bool,               // print the puzzle, and don't open the editor
}

Options is cli.Cli {
  puzzle as "PUZZLE", words as "-w --words FILE", pictures as "-p --pictures FILE"
}

const starter_words: Str = embed "../lists/words.txt"
const starter_pictures: Str = embed "../lists/pictures.txt"

// How long the program has to finish after a signal such as SIGTERM.
const time_to_stop = 5s

type Failure { message: LogLine }

type State { editor: Editor, storage: Storage }

// What to tell the writer about a puzzle that couldn't be saved.
type Unsaved { refusal: io.Error?, outcome: LogLine }

fn read_lists(files: [cli.File], starter: Str) -> List<Text> {
  if files.is_empty() { return [starter] }
  files.map(file => io.read_text(file.path())) catch e {
    fail Failure { message: "can't read a word list: {e}" }
  }
}

// Takes over the terminal, runs the view until it ends, and then puts the terminal back. What can't
// be saved is put in a rescue file, and printed.
fn run_on_screen(edit state: State) -> ui.Ending {
  // Output to a terminal that has gone may block or end the program, so the rescue comes first.
  claim before Console.print(_) { rescue.write called }

  var unsaved: Unsaved? = none
  (ending, received) = terminal.full_screen(time_to_stop, screen => with ScreenIo = screen.io() {
    how = with ScreenIo = CancelableScreen {} {
      ui.run(edit state, (edit draft, edit provider) => {
        view.run_pass(edit draft.editor, edit provider, puzzle => draft.storage.save(puzzle))
      })
    }

    // Putting the terminal back is output too, so this can't wait until then.
    unsaved = as_cleanup(() => keep_unsaved_work(edit state, how))
    how
  }) catch e {
    if unsaved is some(details) { fail print_unsaved(state.editor.puzzle(), details) }
    fail Failure { message: "can't use the terminal: {e}" }
  }

  // If a signal stopped the program, it exits by that signal once main has returned.
  if received is some(signal) { Signals.exit_with_signal(signal) }
  if unsaved is some(details) { fail print_unsaved(state.editor.puzzle(), details) }
  ending
}

// Saves the puzzle if the writer had no chance to, and rescues it if the last save has failed.
fn keep_unsaved_work(edit state: State, ending: ui.Ending) -> Unsaved? {
  claim if state.editor.has_unsaved_changes() and state.storage.has_failed() {
    rescue.write(puzzle: state.editor.puzzle()) called
  }

  if not state.editor.has_unsaved_changes() { return none }
  puzzle = state.editor.puzzle()
  var refusal: io.Error? = none
  if ending is :interrupted {
    _ = state.storage.save(puzzle) catch e { refusal = e }
  }

  if not state.storage.has_failed() { return none }
  Unsaved { refusal, outcome: try_rescue(state.storage.path, puzzle) }
}

fn print_unsaved(puzzle: Puzzle, unsaved: Unsaved) -> Failure {
  if unsaved.refusal is some(e) { Log.line("rebus: not saved: {e}") }
  Console.print(puzzle_file.encode(puzzle).trim_end())
  Failure { message: "the puzzle couldn't be saved, so it's printed above. {unsaved.outcome}" }
}

// Returns what to tell the writer.
fn try_rescue(original: Path, puzzle: Puzzle) -> LogLine {
  path = rescue.write(original, puzzle) catch e {
    return "No rescue file could be written either: {e}"
  }

  "It's also in {path}"
}

fn print_puzzle(path: Path) {
  puzzle = puzzle_file.decode(io.read(path)) catch e {
    fail Failure { message: "can't open the puzzle: {e}" }
  }

  io.write_stdout(card(puzzle)) catch e { fail Failure { message: "output was lost: {e}" } }
}

fn run(options: Options) -> u8 {
  if options.print {
    print_puzzle(options.puzzle.path())
    return 0
  }

  reminder = rescue.reminder(options.puzzle.path())
  (storage, puzzle) = Storage.open(options.puzzle.path()) catch e {
    if reminder is some(text) { Log.line("rebus: {system.unquoted_line(text)}") }
    fail Failure { message: "can't open the puzzle: {e}" }
  }

  lists = WordLists.new(
    read_lists(options.words, starter_words),
    read_lists(options.pictures, starter_pictures),
  )

  var state = State { editor: Editor.new(puzzle, lists), storage }
  if reminder is some(text) { state.editor.notice.add("\n{text}") }
  match run_on_screen(edit state) {
    :quit => 0
    :interrupted => 1
  }
}

fn main() -> u8 {
  options = cli.read<Options>("rebus") catch e { return cli.report(e) }
  run(options) catch failure { io.report(1, "rebus: {failure.message}") }
}
