// rebus PUZZLE [--words FILE]... [--pictures FILE]...
// rebus PUZZLE --print
//
// An editor for rebuses, which keeps two phrases on one string of letters.
import cli
import file_changes
import io
import system
import ./card { card }
import ./editor { Editor }
import ./lexicon { WordLists }
import ./puzzle_file
import ./rescue
import ./session
import ./storage { Storage }

// **No overwriting.** Apart from reading, the program reaches files only to save or rescue.
claim never uses files except [
  io.exists,
  io.read,
  io.read_text,
  file_changes.snapshot,
  Storage.save,
  rescue.write,
]

// Edits the rebus in the file PUZZLE, which may be new. If either kind of list isn't given, a small
// Italian one is used.
data Options {
  puzzle: cli.File,
  words: List<cli.File>,     // a list of words for the solution
  pictures: List<cli.File>,  // a list of things that can be drawn
  print: Bool,               // print the puzzle, and don't open the editor
}

Options is cli.Cli {
  puzzle as "PUZZLE", words as "-w --words FILE", pictures as "-p --pictures FILE"
}

const starter_words: Str = embed "../lists/words.txt"
const starter_pictures: Str = embed "../lists/pictures.txt"

type Failure { message: LogLine }

fn read_lists(files: [cli.File], starter: Str) -> List<Text> {
  if files.is_empty() { return [starter] }
  files.map(file => io.read_text(file.path())) catch e {
    fail Failure { message: "can't read a word list: {e}" }
  }
}

fn print_puzzle(path: Path) {
  puzzle = puzzle_file.decode(io.read(path)) catch e {
    fail Failure { message: "can't open the puzzle: {e}" }
  }

  io.write_stdout(card(puzzle)) catch e { fail Failure { message: "output was lost: {e}" } }
}

fn run(options: Options) -> u8 {
  if options.print {
    print_puzzle(options.puzzle.path())
    return 0
  }

  reminder = rescue.reminder(options.puzzle.path())
  (storage, puzzle) = Storage.open(options.puzzle.path()) catch e {
    if reminder is some(text) { Log.line("rebus: {system.unquoted_line(text)}") }
    fail Failure { message: "can't open the puzzle: {e}" }
  }

  lists = WordLists.new(
    read_lists(options.words, starter_words),
    read_lists(options.pictures, starter_pictures),
  )

  var editor = Editor.new(puzzle, lists)
  if reminder is some(text) { editor.notice.add("\n{text}") }
  session.run(editor, storage)
}

fn main() -> u8 {
  options = cli.read<Options>("rebus") catch e { return cli.report(e) }
  run(options) catch failure { io.report(1, "rebus: {failure.message}") }
}
