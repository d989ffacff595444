// The state of the editor, and what the writer can do to it. It knows nothing about the screen.
import ./alphabet
import ./board { Board }
import ./lexicon { WordLists }
import ./puzzle { Puzzle, Side }
import ./reading { Place, Reading }
import ./review { Review }
import ./trie { Trie }

// A puzzle as it was, and where the cursor stood.
data Version { puzzle: Puzzle, side: Side, cursor: Place }

type History = Frozen<List<Frozen<Version>>>

// Which suggestions are listed. Only continuations need the lists as tries, so those aren't built
// until she asks for them.
type Listing = divisions | continuations(words: Frozen<Trie>, pictures: Frozen<Trie>)

// The whole editor is copied several times at each key, so its large parts are Frozen.
pub type Editor {
  lists: Frozen<WordLists>,
  listing: Listing = :divisions,
  // Its target is the reading that isn't being typed in.
  pub readonly board: Frozen<Board>,
  pub readonly cursor: Place,
  past: History = Frozen.of([]),
  undone: History = Frozen.of([]),
  // The puzzle as it is in its file, or none if that isn't known.
  saved: Frozen<Puzzle>?,
  pub is_confirming_quit: Bool = false,
  // Which suggestion is selected.
  pub selected: Size = 0,
  // A message about the last thing that the writer did.
  pub notice: Text = "",
}

pub fn Editor.new(take puzzle: Puzzle, take lists: WordLists) -> Editor {
  cursor = puzzle.solution().end()
  words = lists.words.size().with_noun("word", "words")
  pictures = lists.pictures.size().with_noun("picture", "pictures")
  var notice = "Your lists have {words} and {pictures}."
  if lists.skipped > 0 {
    notice.add(" Left out: {lists.skipped.with_noun("entry", "entries")} not in A to Z.")
  }

  first_board = Frozen.of(Board.with_divisions(puzzle, :picture, lists))
  Editor { lists: Frozen.of(lists), board: first_board, cursor, saved: Frozen.of(puzzle), notice }
}

pub fn Editor.puzzle(self) -> read Puzzle { @board.puzzle }

// The reading that's being typed in.
pub fn Editor.side(self) -> Side { @board.target.other() }

fn Editor.reading(self) -> read Reading { @puzzle().reading(@side()) }

pub fn Editor.has_unsaved_changes(self) -> Bool {
  not (@saved is some(saved) and saved.value.is_written_as(@puzzle()))
}

pub fn Editor.mark_saved(edit self) { @saved = Frozen.of(@puzzle()) }

// The save may have replaced the file before it failed, so undoing doesn't get back to what's
// there.
pub fn Editor.mark_save_failed(edit self) { @saved = none }

// Judges a reading as if it were this side of the puzzle.
pub fn Editor.review(self, reading: Reading, side: Side) -> Review {
  Review.of(reading, side, @puzzle().reading(side.other()), @lists.value)
}

// Judges one side of a puzzle that a continuation would give.
pub fn Editor.review_in(self, puzzle: Puzzle, side: Side) -> Review {
  Review.of(puzzle.reading(side), side, puzzle.reading(side.other()), @lists.value)
}

fn Editor.show(edit self, take puzzle: Puzzle, side: Side) {
  target = side.other()
  @board = Frozen.of(match @listing {
    :divisions => Board.with_divisions(puzzle, target, @lists.value)
    :continuations(words, pictures) => {
      target_words = if target is :picture { pictures } else { words }
      Board.with_continuations(puzzle, target, @lists.value, target_words.value)
    }
  })

  @selected = 0
}

// Switches the suggestions between divisions and continuations.
pub fn Editor.switch_listing(edit self) {
  @listing = match @listing {
    :divisions =>
      :continuations(Frozen.of(Trie.of(@lists.words)), Frozen.of(Trie.of(@lists.pictures)))
    :continuations(_, _) => :divisions
  }

  @show(@puzzle(), @side())
}

// Every change that the writer makes to the puzzle ends here.
fn Editor.change_to(edit self, take puzzle: Puzzle) {
  if puzzle.is_written_as(@puzzle()) { return }
  push(edit @past, @version())
  @undone = Frozen.of([])
  @show(puzzle, @side())
}

fn Editor.version(self) -> Frozen<Version> {
  Frozen.of(Version { puzzle: @puzzle(), side: @side(), cursor: @cursor })
}

fn push(edit history: History, take version: Frozen<Version>) {
  history.edit_value(versions => versions.push(version))
}

fn pop(edit history: History) -> Frozen<Version>? { history.edit_value(versions => versions.pop()) }

pub fn Editor.undo(edit self) {
  version = pop(edit @past) else return
  push(edit @undone, @version())
  @restore(version.value)
}

pub fn Editor.redo(edit self) {
  version = pop(edit @undone) else return
  push(edit @past, @version())
  @restore(version.value)
}

// The cursor doesn't leave the reading that it's in.
fn Editor.restore(edit self, version: Version) {
  @show(version.puzzle, @side())
  @cursor = if version.side == @side() {
    version.cursor
  } else {
    @reading().end_of_gap(version.cursor.gap)
  }
}

// The cursor stays beside the same letter.
pub fn Editor.switch_to(edit self, side: Side) {
  if side == @side() { return }
  @show(@puzzle(), side)
  @cursor = @reading().end_of_gap(@cursor.gap)
}

pub fn Editor.move_left(edit self) { @cursor = @reading().place_before(@cursor) else return }

pub fn Editor.move_right(edit self) { @cursor = @reading().place_after(@cursor) else return }

pub fn Editor.move_to_start(edit self) { @cursor = Place { gap: 0 } }

pub fn Editor.move_to_end(edit self) { @cursor = @reading().end() }

// Types all of the text, or none of it if it has a character that can't be in a rebus.
pub fn Editor.type_text(edit self, text: Str) {
  symbols = alphabet.symbols_of(text) catch e {
    @notice = "{e}."
    return
  }

  var puzzle = copy @puzzle(), place = @cursor
  for symbol in symbols { place = puzzle.insert(@side(), place, symbol) }
  @finish_typing(puzzle, place)
}

pub fn Editor.erase_left(edit self) {
  if @reading().place_before(@cursor) is some(place) { @erase(place) }
}

pub fn Editor.erase_right(edit self) {
  if @reading().place_after(@cursor) is not none { @erase(@cursor) }
}

fn Editor.erase(edit self, place: Place) {
  var puzzle = copy @puzzle()
  puzzle.erase(@side(), place)
  if puzzle == @puzzle() {
    @notice = "That space stays, to keep a pinned word or added letters apart."
  }

  @finish_typing(puzzle, place)
}

fn Editor.finish_typing(edit self, take puzzle: Puzzle, cursor: Place) {
  for side in Side.all {
    if puzzle.reading(side).pins.size < @puzzle().reading(side).pins.size {
      @notice = "You changed a pinned word of the {side.title}, so it's unpinned."
    }
  }

  @change_to(puzzle)
  @cursor = cursor
}

// Pins or unpins the word at the cursor.
pub fn Editor.toggle_pin(edit self) {
  word = @reading().word_at(@cursor) else return
  var puzzle = copy @puzzle()
  puzzle.toggle_pin(@side(), word)
  @change_to(puzzle)
}

// The limit doesn't go below none at all.
pub fn Editor.change_added_limit(edit self, by: Int) {
  var puzzle = copy @puzzle()
  puzzle.added_limit = Size.of(puzzle.added_limit + by) else return
  @change_to(puzzle)
}

pub fn Editor.set_notes(edit self, notes: Str) {
  if notes == @puzzle().notes { return }
  var puzzle = copy @puzzle()
  puzzle.notes = notes
  @change_to(puzzle)
}

// Uses the selected suggestion. A division stays selected, and a continuation puts the cursor at
// the end.
pub fn Editor.adopt_selected(edit self) {
  if @board.count() == 0 { return }
  @change_to(@board.adopted(@selected))
  match @board.suggestions {
    :divisions(divisions) => @selected = divisions.find(@puzzle().reading(@board.target)) else 0
    :continuations(_) => @move_to_end()
  }
}
