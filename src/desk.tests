// Runs the view with no terminal, for the tests that press keys.
import extra/term_ui as ui
import extra/tui { Frame }
import ./editor { Editor }
import ./lexicon { WordLists }
import ./puzzle { Puzzle }
import ./session { run_pass }

pub const up = "\x1b[A"
pub const down = "\x1b[B"
pub const left = "\x1b[D"
pub const right = "\x1b[C"
pub const home = "\x1b[H"
pub const end = "\x1b[F"
pub const page_up = "\x1b[5~"
pub const page_down = "\x1b[6~"
pub const shift_tab = "\x1b[Z"
pub const delete = "\x1b[3~"
pub const backspace = "\x7f"
pub const undo = "\x1a"
pub const redo = "\x12"
pub const pin = "\x10"
pub const switch_list = "\x0e"

pub data Desk { editor: Editor, session: ui.Session }

pub fn Desk.new(
  puzzle: Puzzle = Puzzle.new(),
  lists: WordLists = short_lists(),
  columns: Int = 80,
  rows: Int = 24,
) -> Desk {
  Desk { editor: Editor.new(puzzle, lists), session: ui.Session.new((columns, rows)) }
}

fn short_lists() -> WordLists {
  WordLists.new(["rosario romano di l' amore"], ["rosa rio oro mano re mare amo"])
}

pub fn Desk.press(edit self, keys: Str) -> Frame {
  @session.send_keys(keys)
  @session.render((edit provider) => run_pass(edit @editor, edit provider, _ => {}))
}

pub fn screen_after(keys: Str) -> Text {
  var desk = Desk.new()
  desk.press(keys).text()
}

// Returns the picture reading and the solution.
pub fn readings_after(keys: Str) -> (Text, Text) {
  var desk = Desk.new()
  _ = desk.press(keys)
  (desk.editor.puzzle().picture().text(), desk.editor.puzzle().solution().text())
}

// Returns the solution, a slash and the picture reading.
pub fn Desk.readings(self) -> Text {
  "{@editor.puzzle().solution().text()} / {@editor.puzzle().picture().text()}"
}

pub fn selected_row(frame: Frame) -> Text { ui.highlighted_text(frame).words().list().join(" ") }
