// The state of the editor, and what the writer can do to it. It knows nothing about the screen.
import ./alphabet
import ./lexicon { WordLists }
import ./puzzle { Puzzle, Side }
import ./reading { Place, Reading }
import ./review { Review }

pub type Editor {
  // Frozen, because the editor is copied at each key and the lists may be large.
  pub readonly lists: Frozen<WordLists>,
  pub readonly puzzle: Puzzle,
  // The reading that's being typed in, and where.
  pub readonly side: Side = :solution,
  pub readonly cursor: Place,
  // A message about the last thing that the writer did.
  pub notice: Text = "",
}

pub fn Editor.new(take puzzle: Puzzle, take lists: WordLists) -> Editor {
  cursor = puzzle.solution.end_of_gap(puzzle.solution.size())
  words = lists.words.size().with_noun("word", "words")
  pictures = lists.pictures.size().with_noun("picture", "pictures")
  var notice = "Your lists have {words} and {pictures}."
  if lists.skipped > 0 {
    notice.add(" Left out: {lists.skipped.with_noun("entry", "entries")} not in A to Z.")
  }

  Editor { lists: Frozen.of(lists), puzzle, cursor, notice }
}

fn Editor.reading(self) -> read Reading { @puzzle.reading(@side) }

pub fn Editor.review(self, side: Side) -> Review {
  Review.of(@puzzle.reading(side), side, @puzzle.reading(side.other()), @lists.value)
}

// The cursor stays beside the same letter.
pub fn Editor.switch_to(edit self, side: Side) {
  if side == @side { return }
  @side = side
  @cursor = @reading().end_of_gap(@cursor.gap)
}

pub fn Editor.move_left(edit self) { @cursor = @reading().place_before(@cursor) else return }

pub fn Editor.move_right(edit self) { @cursor = @reading().place_after(@cursor) else return }

pub fn Editor.move_to_start(edit self) { @cursor = Place { gap: 0 } }

pub fn Editor.move_to_end(edit self) { @cursor = @reading().end_of_gap(@reading().size()) }

// Types all of the text, or none of it if it has a character that can't be in a rebus.
pub fn Editor.type_text(edit self, text: Str) {
  symbols = alphabet.symbols_of(text) catch e {
    @notice = "{e}."
    return
  }

  before = @puzzle
  for symbol in symbols { @cursor = @puzzle.insert(@side, @cursor, symbol) }
  @finish_typing(before)
}

pub fn Editor.erase_left(edit self) {
  @cursor = @reading().place_before(@cursor) else return
  @erase_right()
}

pub fn Editor.erase_right(edit self) {
  if @reading().place_after(@cursor) is none { return }
  before = @puzzle
  @puzzle.erase(@side, @cursor)
  if @puzzle == before {
    @notice = "That space stays, to keep a pinned word or added letters apart."
  }

  @finish_typing(before)
}

fn Editor.finish_typing(edit self, before: Puzzle) {
  for side in Side.all {
    if @puzzle.reading(side).pins.size < before.reading(side).pins.size {
      @notice = "You changed a pinned word of the {side.title}, so it's unpinned."
    }
  }
}

// Pins or unpins the word at the cursor.
pub fn Editor.toggle_pin(edit self) {
  word = @reading().word_at(@cursor) else return
  @puzzle.toggle_pin(@side, word)
}

// The limit doesn't go below none at all.
pub fn Editor.change_added_limit(edit self, by: Int) {
  @puzzle.added_limit = Size.of(@puzzle.added_limit + by) else return
}
