// What the screen shows, and what each key does.
import extra/term_ui as ui
import extra/tui { Style }
import ./drawing
import ./editor { Editor }
import ./puzzle { Puzzle, Side }
import ./reading { Place, Reading }
import ./review { Score }

const label_width = 10

const warning_style = Style { color: :red, bold: true }

// What a key has asked for that needs a file.
pub type Request = nothing | save | save_and_quit

// Draws the screen and answers the keys. This runs on a helper thread, so it can only ask for a
// save.
pub fn show(edit editor: Editor) -> Request {
  var request = Request.nothing
  ui.intercept_keys(_ => {
    editor.notice.clear()
    false
  })

  // The suggestions take their keys while the focus is on either reading.
  ui.component("puzzle", () => {
    readings_panel(edit editor)
    suggestions_panel(edit editor)
  })

  notes_panel(edit editor)
  ui.text(editor.notice, style: Style { color: :yellow })
  if ui.is_pressed(:char('z'), mods: :ctrl, help: "undo") { editor.undo() }
  if ui.is_pressed(:char('r'), mods: :ctrl, help: "redo") { editor.redo() }
  if ui.is_pressed(:char('s'), mods: :ctrl, help: "save") { request = :save }
  if ui.is_pressed(:char('q'), mods: :ctrl, help: "quit")
      or ui.is_pressed(:char('c'), mods: :ctrl) {
    if editor.has_unsaved_changes() { editor.is_confirming_quit = true } else { ui.quit() }
  }

  ui.key_help()
  if editor.is_confirming_quit { quit_dialog(edit editor, edit request) }
  request
}

fn quit_dialog(edit editor: Editor, edit request: Request) {
  ui.dialog("quit", "Save before you quit?", () => {
    if ui.is_pressed(:char('y'), help: "save") {
      editor.is_confirming_quit = false
      request = :save_and_quit
    }

    if ui.is_pressed(:char('n'), help: "don't save") { ui.quit() }

    // If the dialog didn't take Ctrl-C, that would end the program with no answer given.
    if ui.is_pressed(:escape, help: "go back") or ui.is_pressed(:char('c'), mods: :ctrl) {
      editor.is_confirming_quit = false
    }

    ui.key_help()
  })
}

fn readings_panel(edit editor: Editor) {
  status = if editor.has_unsaved_changes() { " · unsaved" } else { "" }
  ui.panel("Rebus {editor.puzzle().solution().printed_lengths()}{status}", padding: (1, 0), () => {
    reading_line(edit editor, :solution)
    reading_line(edit editor, :picture)

    solution = editor.review(editor.puzzle().solution(), :solution)
    picture = editor.review(editor.puzzle().picture(), :picture)
    ui.canvas(height: :fixed(3), (edit frame) => {
      drawing.draw_strip(edit frame, editor.puzzle(), solution, picture, editor.cursor.gap)
    })

    totals(solution.score, picture.score, editor.puzzle().added_limit)

    if ui.is_pressed(:char('p'), mods: :ctrl, help: "pin") { editor.toggle_pin() }
    if ui.is_pressed(:page_up) { editor.change_added_limit(1) }
    if ui.is_pressed(:page_down) { editor.change_added_limit(-1) }
  })
}

fn reading_line(edit editor: Editor, side: Side) {
  ui.control(side.name, is_focused => {
    if is_focused { editor.switch_to(side) }
    ui.on_event(event => handle_typing(edit editor, event))
    ui.row(() => {
      style = if is_focused { ui.theme().focus } else { ui.theme().muted }
      ui.label(side.label, style: style, width: :fixed(label_width))
      ui.canvas(height: :fixed(1), (edit frame) => {
        place = if side == editor.side() { editor.cursor } else { Place { gap: editor.cursor.gap } }
        reading = editor.puzzle().reading(side)
        column = drawing.draw_line(edit frame, reading, editor.review(reading, side), place)
        if is_focused { frame.cursor = (column, 0) }
      })
    })
  })
}

fn totals(solution: Score, picture: Score, added_limit: Size) {
  stranded = solution.stranded + picture.stranded
  is_over = picture.added > added_limit
  ui.row(gap: 3, () => {
    total("Stranded: {stranded}", stranded > 0, drawing.style_of(:stranded))
    total(
      "Shared breaks: {picture.shared_breaks}",
      picture.shared_breaks > 0,
      drawing.shared_break_style,
    )
    total(
      "Added: {picture.added}, {if is_over { "over the " } else { "" }}limit {added_limit}",
      is_over,
      warning_style,
    )
    ui.label("(PgUp/PgDn)", style: ui.theme().muted)
  })
}

fn total(text: Str, stands_out: Bool, style: Style) {
  ui.label(text, style: if stands_out { style } else { Style {} })
}

fn suggestions_panel(edit editor: Editor) {
  board = copy editor.board
  (side, listing) = match board.suggestions {
    :divisions(_) => (board.target, "divisions")
    :continuations(_) => (board.target.other(), "continuations")
  }

  title = "Suggestions for the {side.title} (↑↓): {listing} · Ctrl-N switches"
  ui.panel(title, height: :fill, padding: (1, 0), () => {
    if ui.is_pressed(:char('n'), mods: :ctrl) { editor.switch_listing() }
    match board.suggestions {
      :divisions(divisions) => division_list(edit editor, divisions)
      :continuations(puzzles) => continuation_list(edit editor, puzzles)
    }

    if board.puzzle.solution().size() == 0 { ui.text(welcome, style: ui.theme().muted) }
    if board.count() > 0 and ui.is_pressed(:enter, help: "use") { editor.adopt_selected() }
  })
}

const welcome = """
  Type a solution, such as: Rosario romano
  Or press Tab and type a picture reading, with its added letters in capitals: CA sedia MO re
  """

const shared_column = ui.TableColumn { title: "Shared", width: :fixed(6), align: :right }
const added_column = ui.TableColumn { title: "Added", width: :fixed(5), align: :right }

const division_columns = [
  ui.TableColumn { title: "", width: :fixed(1) },
  ui.TableColumn { title: "Reading" },
  ui.TableColumn { title: "Stranded", width: :fixed(8), align: :right },
  shared_column,
  added_column,
]

fn division_list(edit editor: Editor, divisions: [Reading]) {
  if editor.puzzle().solution().size() == 0 { return }
  if divisions.is_empty() {
    return ui.text("You've pinned more added letters than the limit allows.", style: warning_style)
  }

  editor.selected = ui.table_list(
    "divisions",
    division_columns[..if editor.board.target is :picture { 5 } else { 4 }],
    divisions.size,
    editor.selected,
    takes_focus: false,
    (row, column) => division_cell(editor, divisions[row], column),
  )
}

fn division_cell(editor: Editor, suggestion: Reading, column: Size) {
  target = editor.board.target
  review = editor.review(suggestion, target)
  match column {
    0 => ui.label(if suggestion == editor.puzzle().reading(target) { "✓" } else { "" })
    1 => ui.styled_text(drawing.styled_runs(suggestion, review, brackets_stranded: true))
    2 => ui.label("{review.score.stranded}", align: :right)
    3 => ui.label("{review.score.shared_breaks}", align: :right)
    else => ui.label("{review.score.added}", align: :right)
  }
}

fn continuation_list(edit editor: Editor, puzzles: [Puzzle]) {
  if puzzles.is_empty() { return ui.text("There are no continuations.") }
  columns = [
    ui.TableColumn { title: editor.side().label },
    ui.TableColumn { title: editor.side().other().label },
    shared_column,
    added_column,
  ]

  editor.selected = ui.table_list(
    "continuations",
    columns,
    puzzles.size,
    editor.selected,
    takes_focus: false,
    (row, column) => continuation_cell(editor, puzzles[row], column),
  )
}

fn continuation_cell(editor: Editor, puzzle: Puzzle, column: Size) {
  match column {
    0 => reading_end(editor, puzzle, editor.side())
    1 => reading_end(editor, puzzle, editor.side().other())
    2 => ui.label("{editor.review_in(puzzle, :picture).score.shared_breaks}", align: :right)
    else => ui.label("{editor.review_in(puzzle, :picture).score.added}", align: :right)
  }
}

fn reading_end(editor: Editor, puzzle: Puzzle, side: Side) {
  ui.canvas(height: :fixed(1), (edit frame) => {
    drawing.draw_end(edit frame, puzzle.reading(side), editor.review_in(puzzle, side))
  })
}

fn notes_panel(edit editor: Editor) {
  ui.panel("Drawing notes", padding: (1, 0), () => {
    var notes = copy editor.puzzle().notes
    _ = ui.text_input(
      "notes",
      edit notes,
      placeholder: "What should the picture show?",
      max_rows: 4,
      submits_on_enter: false,
    )
    editor.set_notes(notes)
  })
}

// Returns false for an event that isn't part of typing a line.
fn handle_typing(edit editor: Editor, event: tui.Event) -> Bool {
  match event {
    :key(:char(char), :plain) => editor.type_text("{char}")
    :paste(text) => editor.type_text(text.trim_chars(line_ends))
    :key(:backspace, :plain) | :key(:char('h'), :ctrl) => editor.erase_left()
    :key(:delete, :plain) => editor.erase_right()
    :key(:left, :plain) => editor.move_left()
    :key(:right, :plain) => editor.move_right()
    :key(:home, :plain) | :key(:char('a'), :ctrl) => editor.move_to_start()
    :key(:end, :plain) | :key(:char('e'), :ctrl) => editor.move_to_end()
    else => return false
  }

  true
}

const line_ends = ascii_set("\r\n")
