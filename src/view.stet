// What the screen shows, and what each key does.
import extra/term_ui as ui
import extra/tui { Frame, Run, Style }
import ./alphabet
import ./editor { Editor }
import ./puzzle { Side }
import ./reading { Place, Reading }

const label_width = 10

// How many columns are kept in view to the right of the cursor.
const scroll_margin = 8

pub fn show(edit editor: Editor) {
  ui.intercept_keys(_ => {
    editor.notice.clear()
    false
  })

  ui.panel("Rebus {editor.puzzle.solution.printed_lengths()}", padding: (1, 0), () => {
    reading_line(edit editor, :solution, "Solution")
    reading_line(edit editor, :picture, "Pictures")
    if ui.is_pressed(:char('p'), mods: :ctrl, help: "pin") { editor.toggle_pin() }
  })

  ui.spacer()
  ui.label(editor.notice, style: Style { color: :yellow })
  if ui.is_pressed(:char('q'), mods: :ctrl, help: "quit") { ui.quit() }
  ui.key_help()
}

fn reading_line(edit editor: Editor, side: Side, label: Str) {
  ui.control(side.name, is_focused => {
    if is_focused { editor.switch_to(side) }
    ui.on_event(event => handle_typing(edit editor, event))
    ui.row(() => {
      style = if is_focused { ui.theme().focus } else { ui.theme().muted }
      ui.label(label, style: style, width: :fixed(label_width))
      ui.canvas(height: :fixed(1), (edit frame) => draw_line(edit frame, editor, side, is_focused))
    })
  })
}

// Returns false for an event that isn't part of typing a line.
fn handle_typing(edit editor: Editor, event: tui.Event) -> Bool {
  match event {
    :key(:char(char), :plain) => editor.type_text("{char}")
    :paste(text) => editor.type_text(text.trim_chars(line_ends))
    :key(:backspace, :plain) | :key(:char('h'), :ctrl) => editor.erase_left()
    :key(:delete, :plain) => editor.erase_right()
    :key(:left, :plain) => editor.move_left()
    :key(:right, :plain) => editor.move_right()
    :key(:home, :plain) | :key(:char('a'), :ctrl) => editor.move_to_start()
    :key(:end, :plain) | :key(:char('e'), :ctrl) => editor.move_to_end()
    else => return false
  }

  true
}

const line_ends = ascii_set("\r\n")

// Both lines scroll to keep the cursor's letter in view.
fn draw_line(edit frame: Frame, editor: Editor, side: Side, is_focused: Bool) {
  reading = editor.puzzle.reading(side)
  place = if side == editor.side { editor.cursor } else { Place { gap: editor.cursor.gap } }
  column = column_of(reading, place)
  scroll = max(0, column + 1 + min(scroll_margin, frame.columns / 2) - frame.columns)
  frame.put_row(-scroll, 0, styled_runs(reading))
  if is_focused { frame.cursor = (column - scroll, 0) }
}

fn styled_runs(reading: Reading) -> List<Run> {
  var runs: List<Run> = [Run { text: alphabet.text_of(reading.gaps[0]) }]
  for word in reading.words() {
    style = Style { bold: reading.pins.has(word), underline: reading.pins.has(word) }
    runs.push(Run { text: reading.spelling(word), style })
    runs.push(Run { text: alphabet.text_of(reading.gaps[word.end]) })
  }

  runs
}

fn column_of(reading: Reading, place: Place) -> Int {
  earlier_marks = reading.gaps[..place.gap].sum(gap => width_of(gap))
  place.gap + earlier_marks + width_of(reading.gaps[place.gap][..place.offset])
}

fn width_of(chars: [Char]) -> Int { tui.display_width(alphabet.text_of(chars)) }
