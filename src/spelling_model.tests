// Makes generated edits in both readings, remembers how the writer spelled each word, and checks
// where every accent, capital and apostrophe in the suggestions comes from. It's written from
// README.md and NOTES.md, and calls none of the program's code for spelling.
import ./fixtures { both_readings }
import ./generators { Cells, Entry, Gap, Glyph, Limit, lists_from, puzzle_from }
import ./lexicon { WordLists }
import ./model_text { bare, closing_quote, lower, text_of, upper }
import ./puzzle { Puzzle, Side }
import ./reading { Place, Reading, Span }
import ./suggest { suggestions }

type Change =
  | type_letter(Glyph)
  | type_and_erase(Glyph)
  | type_space
  | type_apostrophe
  | type_comma
  | erase
  | pin
  | use_division

// `steps` counts characters from the start of the reading, and goes round at its end.
data Edit { side: Side, steps: u8, change: Change }

type Edits = List<Edit> where it.size <= 8

// For each word of each reading, its letters as they were last spelled. They're empty for a word
// that never has been.
type Model { puzzle: Puzzle, spelled: Map<(Side, Span), Text> = Map() }

fn Model.new(puzzle: Puzzle) -> Model {
  var model = Model { puzzle }
  for side in Side.all {
    for word in puzzle.reading(side).words() { model.take_as_spelled(side, word) }
  }

  model
}

fn Model.take_as_spelled(edit self, side: Side, word: Span) {
  @spelled[(side, word)] = @puzzle.reading(side).spelling(word)
}

// A letter that was erased and typed again from the other reading has lost its accent and capital.
fn Model.is_hers(self, side: Side, word: Span) -> Bool {
  spelled = @spelled.get((side, word)) else return false
  (was, now) = (spelled.char_list(), @puzzle.reading(side).spelling(word).char_list())
  was.size == now.size
    and List
      .filled_by(now.size, at => at)
      .all(at => now[at] == was[at] or "{now[at]}" == bare("{was[at]}"))
}

// Follows one character that was typed or erased at this place.
fn Model.follow(edit self, take puzzle: Puzzle, side: Side, place: Place, is_apostrophe: Bool) {
  before = replace(edit self, Model { puzzle })

  // Each letter is labeled with its old position, and a new one with -1.
  var labels = List.filled_by(before.puzzle.solution().size(), at => at)
  if @puzzle.solution().size() > labels.size { labels.insert(place.gap, -1) }
  if @puzzle.solution().size() < labels.size { _ = labels.remove(place.gap) }

  for each_side in Side.all {
    for word in copy @puzzle.reading(each_side).words() {
      own = labels[word.start..word.end]
      origin = before.puzzle.reading(each_side).words().first_where(earlier => {
        remaining = labels.filter(label => earlier.start <= label < earlier.end)
        not remaining.is_empty() and remaining == own.filter(label => label >= 0)
      })

      is_untouched = origin is some(earlier)
        and own == List.filled_by(earlier.end - earlier.start, at => earlier.start + at)
        and not (is_apostrophe and place == Place { gap: word.end })
      @spelled[(each_side, word)] = if origin is some(earlier) {
        before.spelled[(each_side, earlier)]
      } else {
        ""
      }

      if (each_side == side and not is_untouched) or @is_hers(each_side, word) {
        @take_as_spelled(each_side, word)
      }
    }
  }
}

fn Model.type_char(edit self, side: Side, place: Place, char: Char) {
  var puzzle = copy @puzzle
  _ = puzzle.insert(side, place, if char is ' ' | '\'' | ',' { :mark(char) } else { :letter(char) })
  is_apostrophe = char == '\'' and closing_quote(puzzle.reading(side)) != place
  @follow(puzzle, side, place, is_apostrophe)
}

fn Model.erase(edit self, side: Side, place: Place) {
  if place == @puzzle.reading(side).end() { return }
  is_apostrophe = @puzzle.reading(side).gaps[place.gap].get(place.offset) is some('\'' | '’')
    and closing_quote(@puzzle.reading(side)) != place
  var puzzle = copy @puzzle
  puzzle.erase(side, place)
  @follow(puzzle, side, place, is_apostrophe)
}

fn Model.apply(edit self, step: Edit, lists: WordLists) {
  Edit { side, steps, change } = step
  reading = copy @puzzle.reading(side)
  var place = Place { gap: 0 }
  for _ in 0..steps { place = reading.place_after(place) else Place { gap: 0 } }
  match change {
    :type_letter(glyph) => @type_char(side, place, glyph.char())
    :type_and_erase(glyph) => {
      @type_char(side, place, glyph.char())
      @erase(side, @puzzle.reading(side).end_of_gap(place.gap))
    }
    :type_space => @type_char(side, place, ' ')
    :type_apostrophe => @type_char(side, place, '\'')
    :type_comma => @type_char(side, place, ',')
    :erase => @erase(side, place)
    :pin => @puzzle.toggle_pin(side, reading.word_at(place) else return)
    :use_division => {
      division = suggestions(@puzzle, side, lists, 1).first() else return
      @puzzle = @puzzle.with_reading(side, division)
      @spelled.retain((key, _) => key.0 != side or division.pins.has(key.1))
      for word in division.words() {
        if not division.pins.has(word) { @take_as_spelled(side, word) }
      }
    }
  }
}

fn has_apostrophe(reading: Reading, word: Span) -> Bool {
  reading.gaps[word.end].first() is some('\'' | '’')
}

// The marks after a word, without spaces or its own apostrophes.
fn other_marks(reading: Reading, word: Span) -> Text {
  text_of(reading.gaps[word.end]).trim_prefix("’").replace("'", "").replace(" ", "")
}

// Each letter's accent, or each one's capital.
fn features(word: Str, of_case: Bool) -> List<Bool> {
  word.char_list().map(char => {
    letter = "{char}"
    if of_case { letter == upper(letter) } else { lower(letter) != bare(letter) }
  })
}

fn Model.check_word(self, side: Side, suggestion: Reading, word: Span, entries: [Entry]) {
  current = @puzzle.reading(side)
  written = suggestion.spelling(word)
  listed = entries.filter(
    entry => (side is :solution or entry.is_picture) and bare(entry.spelling()) == bare(written)
  )

  if @spelled.has((side, word)) {
    expect other_marks(suggestion, word) == other_marks(current, word)
  }

  // The pictures' capitals and the solution's first have rules of their own.
  for of_case in [false, true] {
    skipped = if not of_case {
      0
    } else if side is :picture {
      continue
    } else if word.start == 0 {
      1
    } else {
      0
    }

    now = features(written, of_case)
    from_lists = listed.map(entry => features(entry.spelling(), of_case))
    if @is_hers(side, word) {
      for at, had in features(current.spelling(word), of_case) {
        expect at < skipped or now[at] == had or (now[at] and from_lists.any(one => one[at]))
      }
    } else {
      is_unlisted = listed.all(entry => entry.is_elided()) and not now[skipped..].has(true)
      expect is_unlisted or from_lists.any(one => one[skipped..] == now[skipped..])
    }
  }

  // A closing quote stays, and stands in for any apostrophe.
  if closing_quote(current) is some(quote)
      and quote.gap == word.end
      and current.gaps[word.end][..quote.offset].all(mark => mark is '\'' | '’') {
    expect quote.offset > 0 or has_apostrophe(suggestion, word)
    return
  }

  is_from_lists = listed.any(entry => entry.has_apostrophe == has_apostrophe(suggestion, word))
  if @is_hers(side, word) {
    expect is_from_lists or has_apostrophe(suggestion, word) == has_apostrophe(current, word)
  } else {
    is_unlisted = listed.all(entry => entry.is_elided()) and not has_apostrophe(suggestion, word)
    expect is_from_lists or is_unlisted
  }
}

// Makes the edit, and checks the suggestions for both readings.
fn Model.check_edit(edit self, step: Edit, entries: [Entry], lists: WordLists) {
  @apply(step, lists)
  for side in Side.all {
    for suggestion in suggestions(@puzzle, side, lists, 20) {
      for word in suggestion.words() {
        if not suggestion.pins.has(word) { @check_word(side, suggestion, word, entries) }
      }
    }
  }
}

test "a suggested word is spelled as the lists have it, or as the writer spelled that same word" (
  cells: Cells,
  first_gap: Gap,
  limit: Limit,
  edits: Edits,
  entries: List<Entry>,
) {
  // With no lists, a reading that's one word is suggested whole, however it has changed.
  for listed in [entries, []] {
    lists = lists_from(listed)
    var model = Model.new(puzzle_from(cells, first_gap, limit))
    for step in edits { model.check_edit(step, listed, lists) }
  }
}

const plain_a = Glyph { letter: 0, has_accent: false, is_capital: false }

// Random edits seldom come back to the same word.
test "a word is spelled rightly after any three edits around it" {
  set_time_limit(120s)
  puzzle = both_readings(each("ÀḂ' à", "àa, Ḃ"))
  entries = [[0], [1], [0, 0], [0, 1], [0, 1, 0], [0, 0, 1]].map(letters => Entry {
    glyphs: letters.map(letter => Glyph { ..plain_a, letter: u8(letter) }),
    has_apostrophe: false,
    is_picture: true,
  })

  var steps = List<Edit>()
  for side in Side.all {
    for at in 0..=3 {
      for change in [Change.type_letter(plain_a), :erase, :type_apostrophe] {
        steps.push(Edit { side, steps: u8(at), change })
      }
    }
  }

  lists = lists_from(entries)
  var model = Model.new(puzzle)
  for _ in 0..2 { model.check_edit(each(steps), entries, lists) }
  for third in steps {
    var later = copy model
    later.check_edit(third, entries, lists)
  }
}
