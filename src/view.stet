// What the screen shows, and what each key does.
import extra/term_ui as ui
import extra/tui { Style }
import ./drawing
import ./editor { Editor }
import ./puzzle { Side }
import ./reading { Place }
import ./review { Score }

const label_width = 10

const warning_style = Style { color: :red, bold: true }

pub fn show(edit editor: Editor) {
  ui.intercept_keys(_ => {
    editor.notice.clear()
    false
  })

  readings_panel(edit editor)
  ui.spacer()
  ui.label(editor.notice, style: Style { color: :yellow })
  if ui.is_pressed(:char('q'), mods: :ctrl, help: "quit") { ui.quit() }
  ui.key_help()
}

fn readings_panel(edit editor: Editor) {
  ui.panel("Rebus {editor.puzzle.solution.printed_lengths()}", padding: (1, 0), () => {
    reading_line(edit editor, :solution, "Solution")
    reading_line(edit editor, :picture, "Pictures")

    solution = editor.review(:solution)
    picture = editor.review(:picture)
    ui.canvas(height: :fixed(3), (edit frame) => {
      drawing.draw_strip(edit frame, editor.puzzle, solution, picture, editor.cursor.gap)
    })

    totals(solution.score, picture.score, editor.puzzle.added_limit)

    if ui.is_pressed(:char('p'), mods: :ctrl, help: "pin") { editor.toggle_pin() }
    if ui.is_pressed(:page_up) { editor.change_added_limit(1) }
    if ui.is_pressed(:page_down) { editor.change_added_limit(-1) }
  })
}

fn reading_line(edit editor: Editor, side: Side, label: Str) {
  ui.control(side.name, is_focused => {
    if is_focused { editor.switch_to(side) }
    ui.on_event(event => handle_typing(edit editor, event))
    ui.row(() => {
      style = if is_focused { ui.theme().focus } else { ui.theme().muted }
      ui.label(label, style: style, width: :fixed(label_width))
      ui.canvas(height: :fixed(1), (edit frame) => {
        place = if side == editor.side { editor.cursor } else { Place { gap: editor.cursor.gap } }
        column =
          drawing.draw_line(edit frame, editor.puzzle.reading(side), editor.review(side), place)
        if is_focused { frame.cursor = (column, 0) }
      })
    })
  })
}

fn totals(solution: Score, picture: Score, added_limit: Size) {
  stranded = solution.stranded + picture.stranded
  is_over = picture.added > added_limit
  ui.row(gap: 3, () => {
    total("Stranded: {stranded}", stranded > 0, drawing.style_of(:stranded))
    total(
      "Shared breaks: {picture.shared_breaks}",
      picture.shared_breaks > 0,
      drawing.shared_break_style,
    )
    total(
      "Added: {picture.added}, {if is_over { "over the " } else { "" }}limit {added_limit}",
      is_over,
      warning_style,
    )
    ui.label("(PgUp/PgDn)", style: ui.theme().muted)
  })
}

fn total(text: Str, stands_out: Bool, style: Style) {
  ui.label(text, style: if stands_out { style } else { Style {} })
}

// Returns false for an event that isn't part of typing a line.
fn handle_typing(edit editor: Editor, event: tui.Event) -> Bool {
  match event {
    :key(:char(char), :plain) => editor.type_text("{char}")
    :paste(text) => editor.type_text(text.trim_chars(line_ends))
    :key(:backspace, :plain) | :key(:char('h'), :ctrl) => editor.erase_left()
    :key(:delete, :plain) => editor.erase_right()
    :key(:left, :plain) => editor.move_left()
    :key(:right, :plain) => editor.move_right()
    :key(:home, :plain) | :key(:char('a'), :ctrl) => editor.move_to_start()
    :key(:end, :plain) | :key(:char('e'), :ctrl) => editor.move_to_end()
    else => return false
  }

  true
}

const line_ends = ascii_set("\r\n")
