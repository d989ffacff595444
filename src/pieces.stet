// The pieces that a division can be made of, at each position in a reading's letters.
import ./alphabet { Letter, has_accent, in_case_of, initial, is_apostrophe, is_capital, plain }
import ./drifts { Drifts }
import ./lexicon { Lexicon, Word }
import ./punctuation as gaps { after_new_word }
import ./reading { Ending, Punctuation, Reading, Span }

pub type Kind =
  | pinned
  // one of the writer's own words that's listed, and keeps the marks that follow it
  | kept(Word)
  | listed(Word)
  | leftover  // letters between words, which will be either added or stranded

// It starts at the position that it's listed under.
pub data Piece { end: Size, kind: Kind }

// Whether a piece that starts here has the reading's letters, and leaves its pinned words alone.
pub spec fn fits(piece: Piece, start: Int, reading: Reading) -> Bool {
  if not (0 <= start < piece.end <= reading.letters.size) { return false }
  match piece.kind {
    :pinned => true
    :leftover => reading.is_unpinned(start, piece.end)
    :kept(word) | :listed(word) => reading.is_unpinned(start, piece.end)
      and word.letters.map(letter => plain(letter)) == reading.plain_letters()[start..piece.end]
  }
}

// Whether a piece that starts here is the kind that it says it is.
pub spec fn is_of_its_kind(piece: Piece, start: Int, reading: Reading, lexicon: Lexicon) -> Bool {
  match piece.kind {
    :pinned => any pin in reading.pins { pin.start == start and pin.end == piece.end }
    :kept(_) | :listed(_) => lexicon.knows(reading.plain_letters(), start, piece.end)
    :leftover => not lexicon.knows(reading.plain_letters(), start, piece.end)
  }
}

// Whether a division that has got this far is finished, or has a piece to take next. Two leftovers
// can't come in a row.
pub spec fn can_go_on(pieces: [List<Piece>], at: Int, follows_leftover: Bool) -> Bool {
  at == pieces.size
    or (pieces.get(at) is some(listed)
      and any piece in listed { not (follows_leftover and piece.kind is :leftover) })
}

// Whether a division can start, and can go on after any piece.
pub spec fn has_no_dead_end(pieces: [List<Piece>]) -> Bool {
  can_go_on(pieces, 0, false) and every listed in pieces {
    every piece in listed { can_go_on(pieces, piece.end, piece.kind is :leftover) }
  }
}

// Returns the pieces that start at each letter.
pub fn pieces_of(reading: Reading, drifts: Drifts, lexicon: Lexicon) -> List<List<Piece>> {
  claim result.size == reading.letters.size
  claim has_no_dead_end(result)
  claim every start, pieces in result {
    every piece in pieces {
      fits(piece, start, reading) and is_of_its_kind(piece, start, reading, lexicon)
    }
  }

  letters = reading.plain_letters()
  punctuation = Punctuation.of(reading)
  words = List.filled_by(
    letters.size,
    start => words_at(start, reading, drifts, punctuation, letters, lexicon),
  )
  pieces = List.filled_by(letters.size, start => words[start] + leftovers_at(start, reading, words))

  // A word can follow anything.
  prove every at, listed in words {
    if listed.size > 0 { pieces[at][0] == listed[0] and can_go_on(pieces, at, true) }
  }

  // Outside the pins, a leftover starts wherever no word does.
  prove every at in 0..letters.size {
    if reading.is_outside_pins(at) { pieces[at].size > 0 and can_go_on(pieces, at, false) }
  }

  pieces
}

// Returns the pinned word that starts here, or else the listed ones from shortest to longest.
fn words_at(
  start: Size,
  reading: Reading,
  drifts: Drifts,
  punctuation: Punctuation,
  letters: [u8],
  lexicon: Lexicon,
) -> List<Piece> {
  proved require letters == reading.plain_letters()
  claim every piece in result {
    fits(piece, start, reading) and is_of_its_kind(piece, start, reading, lexicon)
  }

  claim every piece in result {
    piece.kind is not :leftover and reading.is_outside_pins(piece.end)
  }

  claim every pin in reading.pins { pin.start != start or result.size > 0 }
  claim every end in start + 1..=letters.size {
    if reading.is_unpinned(start, end) and lexicon.knows(letters, start, end) {
      result.size > 0 and result[0].end <= end
    }
  }

  if reading.pins.first_where(pin => pin.start == start) is some(pin) {
    return [Piece { end: pin.end, kind: :pinned }]
  }

  var pieces = List<Piece>()
  for end in start + 1..=min(reading.next_pinned(start), start + lexicon.longest) {
    pieces.append(spellings_of(Span { start, end }, reading, drifts, punctuation, letters, lexicon))
  }

  pieces
}

// Returns a piece for each way that these letters are offered as a listed word: with a final
// apostrophe, without one, or both. The writer's own way comes first.
fn spellings_of(
  span: Span,
  reading: Reading,
  drifts: Drifts,
  punctuation: Punctuation,
  letters: [u8],
  lexicon: Lexicon,
) -> List<Piece> {
  Span { start, end } = span
  first = lexicon.find(letters, span) else return []
  other = lexicon.find_other(letters, span, first.ending)
  if not drifts.is_own_word(reading, span) {
    var pieces: List<Piece> = [Piece { end, kind: :listed(first) }]

    // Before a closing quote, the two ways can look alike.
    if other is some(word)
        and after_new_word(punctuation, span, word.ending)
          != after_new_word(punctuation, span, first.ending) {
      pieces.push(Piece { end, kind: :listed(word) })
    }

    return pieces
  }

  // The writer's own word keeps her spelling, unless that lacks an accent or a capital.
  var own = copy reading.letters[start..end]
  if not own.any(letter => has_accent(letter)) and not lexicon.has_unaccented(letters[start..end]) {
    own = List.filled_by(own.size, at => in_case_of(first.letters[at], own[at]))
  }

  if not lexicon.has_capitals_within(own) {
    for at, listed in first.letters {
      if is_capital(listed) { own[at] = initial(own[at]) }
    }
  }

  kept = Word { letters: own, ending: lexicon.required_ending(letters, span) }
  var pieces: List<Piece> = [Piece { end, kind: :kept(kept) }]

  // If it's listed both ways, it can trade a lone space for an apostrophe, or the reverse.
  if other is some(second)
      and reading.has_break(end)
      and reading.gaps[end] is [mark]
      and (mark == ' ' or is_apostrophe(mark)) {
    with_apostrophe = if first.ending is :whole { second.ending } else { first.ending }
    ending: Ending = if mark == ' ' { with_apostrophe } else { :whole }
    pieces.push(Piece { end, kind: :listed(Word { letters: own, ending }) })
  }

  pieces
}

// Leftover letters run up to a word or to the end. They never hide a whole listed word, since the
// division that uses it says the same thing better.
fn leftovers_at(start: Size, reading: Reading, words: [List<Piece>]) -> List<Piece> {
  proved require start < words.size and words.size == reading.letters.size
  proved require every at, listed in words {
    every word in listed { word.end > at }
  }

  proved require every pin in reading.pins { words[pin.start].size > 0 }
  claim every piece in result { fits(piece, start, reading) and piece.kind is :leftover }
  claim every piece in result { piece.end == words.size or words[piece.end].size > 0 }
  claim if reading.is_outside_pins(start) and words[start].size == 0 { result.size > 0 }
  claim every piece in result { words[start].size == 0 or piece.end < words[start][0].end }

  var pieces = List<Piece>(), first_word_end = Int.max_value()
  for end in start + 1..=reading.next_pinned(start) {
    invariant end <= first_word_end
    invariant if words[start].size == 0 and pieces.size == 0 {
      first_word_end == Int.max_value() and end <= words.size and words[end - 1].size == 0
    }

    invariant end == start + 1 or words[start].size == 0 or first_word_end <= words[start][0].end

    if words[end - 1].first() is some(word) { first_word_end = min(first_word_end, word.end) }
    if end == first_word_end { break }
    if end == words.size or words[end].size > 0 { pieces.push(Piece { end, kind: :leftover }) }
  }

  pieces
}
