// What the slow models' inputs are generated as, and how those become puzzles and word lists.
import ./fixtures { puzzle_of }
import ./lexicon { WordLists }
import ./model_text { bare, forms, text_of }
import ./puzzle { Puzzle, Side }

pub data Glyph { letter: u8, has_accent: Bool, is_capital: Bool }

pub fn Glyph.char(self) -> Char {
  // An h is rare, so that long words still match.
  row = forms[if @letter % 7 == 6 { 2 } else { @letter % 2 }]
  row.char_list()[(if @has_accent { 1 } else { 0 }) + (if @is_capital { 2 } else { 0 })]
}

pub table Gap | marks: Str {
  empty       | ""
  space       | " "
  apostrophe  | "'"
  curly       | "’"
  closing     | "' "
  opening     | " '"
  curly_close | "’ "
  comma       | ", "
  quote       | " «"
  single      | " ‘"
  hyphen      | "-"
}

// How one reading writes a letter, and what follows it.
pub data Writing { has_accent: Bool, is_capital: Bool, ends_word: Bool, gap: Gap, pins: u8 }

pub data Cell { letter: u8, picture: Writing, solution: Writing }

pub data Entry { glyphs: Glyphs, has_apostrophe: Bool, is_picture: Bool }

pub type Cells = List<Cell> where 1 <= it.size <= 9
pub type Glyphs = List<Glyph> where 1 <= it.size <= 4
pub type Limit = Int where 0 <= it <= 10

fn phrase_from(cells: Cells, first_gap: Gap, side: Side) -> Text {
  var text = Text(first_gap.marks)
  for cell in cells {
    Writing { has_accent, is_capital, ends_word, gap, .. } = if side is :picture {
      cell.picture
    } else {
      cell.solution
    }

    text.push_char(Glyph { letter: cell.letter, has_accent, is_capital }.char())
    if ends_word {
      text.add(if gap is :empty { " " } else { gap.marks })
    }
  }

  text
}

pub fn puzzle_from(cells: Cells, first_gap: Gap, limit: Limit) -> Puzzle {
  picture = phrase_from(cells, first_gap, :picture)
  solution = phrase_from(cells, first_gap, :solution)
  var puzzle = puzzle_of(picture, solution, limit)
  for side in Side.all {
    for word in copy puzzle.reading(side).words() {
      cell = cells[word.start]
      pins = if side is :picture { cell.picture.pins } else { cell.solution.pins }
      if pins % 4 == 1 { puzzle.toggle_pin(side, word) }
    }
  }

  puzzle
}

pub fn Entry.spelling(self) -> Text { text_of(@glyphs.map(glyph => glyph.char())) }

fn Entry.line(self) -> Text {
  @spelling() + if @has_apostrophe { "'" } else { "" }
}

pub fn Entry.is_elided(self) -> Bool { @has_apostrophe and not bare(@spelling()).ends_with("a") }

pub fn lists_from(entries: [Entry]) -> WordLists {
  WordLists.new(
    entries.filter(entry => not entry.is_picture).map(entry => entry.line()),
    entries.filter(entry => entry.is_picture).map(entry => entry.line()),
  )
}
