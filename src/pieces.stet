// The pieces that a division can be made of, at each position in a reading's letters.
import ./alphabet { Mark }
import ./lexicon { Lexicon }
import ./reading { Reading, Span }
import ./spelling { Speller, Spelling }

pub type Kind =
  | pinned(marks_after: List<Mark>)
  | listed(Spelling)
  | leftover  // letters between words, which will be either added or stranded

// It starts at the position that it's listed under.
pub data Piece { end: Size, kind: Kind }

// Whether a piece that starts here has the reading's letters, and leaves its pinned words and the
// marks that open the next word alone.
pub spec fn fits(piece: Piece, start: Int, reading: Reading) -> Bool {
  if not (0 <= start < piece.end <= reading.letters.size) { return false }
  match piece.kind {
    :pinned(marks) => reading.counts_as_gap(piece.end, marks)
    :leftover => reading.is_unpinned(start, piece.end)
    :listed(spelling) =>
      reading.is_unpinned(start, piece.end) and spelling.fits(start, piece.end, reading)
  }
}

// Whether a piece that starts here is the kind that it says it is.
pub spec fn is_of_its_kind(piece: Piece, start: Int, reading: Reading, lexicon: Lexicon) -> Bool {
  match piece.kind {
    :pinned(_) => any pin in reading.pins { pin.start == start and pin.end == piece.end }
    :listed(_) => lexicon.knows(reading.plain_letters(), start, piece.end)
    :leftover => not lexicon.knows(reading.plain_letters(), start, piece.end)
  }
}

// Whether a division that has got this far is finished, or has a piece to take next. Two leftovers
// can't come in a row.
pub spec fn can_go_on(pieces: [List<Piece>], at: Int, follows_leftover: Bool) -> Bool {
  at == pieces.size
    or (pieces.get(at) is some(listed)
      and any piece in listed { not (follows_leftover and piece.kind is :leftover) })
}

// Whether a division can start, and can go on after any piece.
pub spec fn has_no_dead_end(pieces: [List<Piece>]) -> Bool {
  can_go_on(pieces, 0, false) and every listed in pieces {
    every piece in listed { can_go_on(pieces, piece.end, piece.kind is :leftover) }
  }
}

// Returns the pieces that start at each letter.
pub fn pieces_of(speller: Speller) -> List<List<Piece>> {
  claim result.size == speller.reading.letters.size
  claim has_no_dead_end(result)
  claim every start, pieces in result {
    every piece in pieces {
      fits(piece, start, speller.reading)
        and is_of_its_kind(piece, start, speller.reading, speller.lexicon)
    }
  }

  reading = speller.reading
  var pieces = List.filled_by(reading.size(), start => words_at(start, speller))
  spec words = pieces
  leftovers = List.filled_by(pieces.size, start => leftovers_at(start, reading, pieces))
  for start in 0..pieces.size {
    invariant pieces.size == words.size
    invariant every at, listed in pieces {
      listed == if at < start { words[at] + leftovers[at] } else { words[at] }
    }

    pieces[start].extend(leftovers[start])
  }

  // A word can follow anything.
  prove every at, listed in words {
    if listed.size > 0 { pieces[at][0] == listed[0] and can_go_on(pieces, at, true) }
  }

  // Outside the pins, a leftover starts wherever no word does.
  prove every at in 0..words.size {
    if reading.is_outside_pins(at) { pieces[at].size > 0 and can_go_on(pieces, at, false) }
  }

  pieces
}

// Returns the pinned word that starts here, or else the listed ones from shortest to longest.
fn words_at(start: Size, speller: Speller) -> List<Piece> {
  claim every piece in result {
    fits(piece, start, speller.reading)
      and is_of_its_kind(piece, start, speller.reading, speller.lexicon)
  }

  claim every piece in result {
    piece.kind is not :leftover and speller.reading.is_outside_pins(piece.end)
  }

  claim every pin in speller.reading.pins { pin.start != start or result.size > 0 }
  claim every end in start + 1..=speller.reading.letters.size {
    if speller.reading.is_unpinned(start, end)
        and speller.lexicon.knows(speller.reading.plain_letters(), start, end) {
      result.size > 0 and result[0].end <= end
    }
  }

  reading = speller.reading
  if reading.pins.first_where(pin => pin.start == start) is some(pin) {
    return [Piece { end: pin.end, kind: :pinned(speller.after_pinned_word(pin)) }]
  }

  var pieces = List<Piece>()
  for end in start + 1..=min(reading.next_pinned(start), start + speller.lexicon.longest) {
    invariant every earlier in start + 1..end {
      if speller.lexicon.knows(reading.plain_letters(), start, earlier) {
        pieces.size > 0 and pieces[0].end <= earlier
      }
    }

    invariant every piece in pieces { piece.end < end }

    span = Span { start, end }
    if not speller.is_listed(span) { continue }
    for spelling in take speller.listed_spellings(span) {
      pieces.push(Piece { end, kind: :listed(spelling) })
    }
  }

  pieces
}

// Leftover letters run up to a word or to the end. They never hide a whole listed word, since the
// division that uses it says the same thing better.
fn leftovers_at(start: Size, reading: Reading, words: [List<Piece>]) -> List<Piece> {
  proved require start < words.size and words.size == reading.letters.size
  proved require every at, listed in words {
    every word in listed { word.end > at }
  }

  proved require every pin in reading.pins { words[pin.start].size > 0 }
  claim every piece in result { fits(piece, start, reading) and piece.kind is :leftover }
  claim every piece in result { piece.end == words.size or words[piece.end].size > 0 }
  claim if reading.is_outside_pins(start) and words[start].size == 0 { result.size > 0 }
  claim every piece in result { words[start].size == 0 or piece.end < words[start][0].end }

  var pieces = List<Piece>(), first_word_end = Int.max_value()
  for end in start + 1..=reading.next_pinned(start) {
    invariant end <= first_word_end
    invariant if words[start].size == 0 and pieces.size == 0 {
      first_word_end == Int.max_value() and end <= words.size and words[end - 1].size == 0
    }

    invariant end == start + 1 or words[start].size == 0 or first_word_end <= words[start][0].end

    if words[end - 1].first() is some(word) { first_word_end = min(first_word_end, word.end) }
    if end == first_word_end { break }
    if end == words.size or words[end].size > 0 { pieces.push(Piece { end, kind: :leftover }) }
  }

  pieces
}
