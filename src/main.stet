// rebus [--words FILE]... [--pictures FILE]...
//
// An editor for rebuses, which keeps two phrases on one string of letters.
import cli
import io
import screen_io { ScreenIo }
import terminal
import extra/term_ui as ui
import ./editor { Editor }
import ./lexicon { WordLists }
import ./puzzle { Puzzle }
import ./view

// Edits a rebus. If either kind of list isn't given, a small Italian one is used.
data Options {
  words: List<cli.File>,     // a list of words for the solution
  pictures: List<cli.File>,  // a list of things that can be drawn
}

Options is cli.Cli { words as "-w --words FILE", pictures as "-p --pictures FILE" }

const starter_words: Str = embed "../lists/words.txt"
const starter_pictures: Str = embed "../lists/pictures.txt"

// How long the program has to finish after a signal such as SIGTERM.
const time_to_stop = 5s

type Failure { message: LogLine }

fn read_lists(files: [cli.File], starter: Str) -> List<Text> {
  if files.is_empty() { return [starter] }
  files.map(file => io.read_text(file.path())) catch e {
    fail Failure { message: "can't read a word list: {e}" }
  }
}

// Takes over the terminal, runs the view until it ends, and then puts the terminal back.
fn run_on_screen(edit editor: Editor) -> ui.Ending {
  (ending, received) = terminal.full_screen(time_to_stop, screen => with ScreenIo = screen.io() {
    ui.run(edit editor, (edit draft, edit provider) => with ui.View = edit provider {
      view.show(edit draft)
    })
  }) catch e {
    fail Failure { message: "can't use the terminal: {e}" }
  }

  // If a signal stopped the program, it exits by that signal once main has returned.
  if received is some(signal) { Signals.exit_with_signal(signal) }
  ending
}

fn run(options: Options) -> u8 {
  lists = WordLists.new(
    read_lists(options.words, starter_words),
    read_lists(options.pictures, starter_pictures),
  )

  var editor = Editor.new(Puzzle.new(), lists)
  match run_on_screen(edit editor) {
    :quit => 0
    :interrupted => 130  // as a shell reports Ctrl-C
  }
}

fn main() -> u8 {
  options = cli.read<Options>("rebus") catch e { return cli.report(e) }
  run(options) catch failure { io.report(1, "rebus: {failure.message}") }
}
