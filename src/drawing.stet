// Drawing a reading as a line of text, and both readings as brackets on one string of letters.
import extra/tui { Frame, Run, Style }
import ./alphabet { is_capital, plain, text_of }
import ./puzzle { Puzzle }
import ./reading { Place, Reading }
import ./review { Review, Standing }

// How many columns are kept in view to the right of the cursor.
const scroll_margin = 8

pub const shared_break_style = Style { color: :yellow, bold: true }

pub table style_of(standing: Standing) -> Style {
  :listed   => Style {}
  :pinned   => Style { bold: true, underline: true }
  :added    => Style { color: :cyan }
  :stranded => Style { color: :red }
}

// These tell the words apart even where there's no color.
table stroke_of(standing: Standing) -> Str {
  :listed   => "─"
  :pinned   => "═"
  :added    => "+"
  :stranded => "?"
}

pub fn styled_runs(reading: Reading, review: Review, brackets_stranded: Bool = false) -> List<Run> {
  var runs: List<Run> = [Run { text: text_of(reading.gaps[0]) }]
  for part in review.parts {
    word = reading.spelling(part.span)
    text = if brackets_stranded and part.standing is :stranded { "[{word}]" } else { word }
    runs.push(Run { text, style: style_of(part.standing) })
    runs.push(Run { text: text_of(reading.gaps[part.span.end]) })
  }

  runs
}

// Draws the reading with this place in view, and returns the column where the place is.
pub fn draw_line(edit frame: Frame, reading: Reading, review: Review, place: Place) -> Int {
  column = column_of(reading, place)
  scroll = scroll_to(column, frame.columns)
  frame.put_row(-scroll, 0, styled_runs(reading, review))
  column - scroll
}

// Draws as much of the end of the reading as fits, after an ellipsis if that isn't all of it.
pub fn draw_end(edit frame: Frame, reading: Reading, review: Review) {
  runs = styled_runs(reading, review)
  hidden = max(tui.display_width(reading.text()) - frame.columns, 0)
  frame.put_row(-hidden, 0, runs)
  if hidden > 0 { frame.put(0, 0, "…", Style {}) }
}

fn scroll_to(column: Int, columns: Size) -> Int {
  max(0, column + 1 + min(scroll_margin, columns / 2) - columns)
}

fn column_of(reading: Reading, place: Place) -> Int {
  earlier_marks = reading.gaps[..place.gap].sum(gap => width_of(gap))
  place.gap + earlier_marks + width_of(reading.gaps[place.gap][..place.offset])
}

fn width_of(chars: [Char]) -> Int { tui.display_width(text_of(chars)) }

// Draws three rows, with the gap `in_view` on the screen. A bar marks each shared break.
//
//     ┌─────────────┬───────────┐    the solution
//      r o s a R I o r o m a n o
//     └───────┴+++┴─────┴───────┘    the picture reading
pub fn draw_strip(
  edit frame: Frame,
  puzzle: Puzzle,
  solution: Review,
  picture: Review,
  in_view: Size,
) {
  left = -scroll_to(2 * in_view, frame.columns)
  frame.put_row(left, 0, brackets(solution, "┌", "┬", "┐"))
  frame.put_row(left, 2, brackets(picture, "└", "┴", "┘"))
  for at, letter in puzzle.picture().letters {
    if puzzle.picture().has_break(at) and puzzle.solution().has_break(at) {
      frame.put(left + 2 * at, 1, "│", shared_break_style)
    }

    bare = Char(plain(letter))
    shown = if is_capital(letter) { bare.upper_ascii() } else { bare }
    frame.put(left + 2 * at + 1, 1, "{shown}", Style { bold: true })
  }
}

fn brackets(review: Review, first: Str, between: Str, last: Str) -> List<Run> {
  var runs = List<Run>()
  for index, part in review.parts {
    if index == 0 { runs.push(Run { text: first }) }
    stroke = stroke_of(part.standing).repeat(2 * (part.span.end - part.span.start) - 1)
    runs.push(Run { text: stroke, style: Style { color: style_of(part.standing).color } })
    runs.push(Run { text: if index + 1 == review.parts.size { last } else { between } })
  }

  runs
}
