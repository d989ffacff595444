// Suggests new divisions for one reading of a puzzle.
//
// The routes only choose among the pieces. The rules are kept here, whichever route is followed.
import ./alphabet { Letter, Mark, is_apostrophe, plain }
import ./lexicon { Ending, WordLists }
import ./pieces { Piece, fits }
import ./puzzle { Puzzle, Side }
import ./ranking { capitals }
import ./reading { Reading, Span, is_word, keeps_opening }
import ./routes { Route }

// What every suggestion for this side of the puzzle has to be.
pub spec fn obeys_rules(suggestion: Reading, puzzle: Puzzle, side: Side) -> Bool {
  suggestion.plain_letters() == puzzle.reading(side).plain_letters()
    and suggestion.keeps_pins_of(puzzle.reading(side))
    and (side is :solution or capitals(suggestion.letters) <= puzzle.added_limit)
}

// Returns up to `count` readings, best first. There are none if the puzzle is empty, or if the
// added letters that are pinned are already over the limit.
pub fn suggestions(puzzle: Puzzle, side: Side, lists: WordLists, count: Size) -> List<Reading> {
  // **Pins and the limit.** No suggestion disturbs a pinned word or adds too many letters.
  claim every suggestion in result { obeys_rules(suggestion, puzzle, side) }

  var base = copy puzzle.reading(side), spare = 0
  if side is :picture {
    base.lower_unpinned()

    // The search takes time for each spare letter, and can't add more than there are.
    spare = min(puzzle.added_limit - side.added_count(base.letters), base.size())
  }

  if spare < 0 or base.size() == 0 { return [] }
  all_pieces = pieces.pieces_of(base, lists.lexicon(side))
  best = routes.best_routes(all_pieces, puzzle.reading(side.other()), spare, count)
  best.map(route => follow(route, all_pieces, base, side, spare))
}

fn follow(
  route: Route,
  all_pieces: [List<Piece>],
  base: Reading,
  side: Side,
  room: Size,
) -> Reading {
  proved require every start, listed in all_pieces {
    every piece in listed { fits(piece, start, base) }
  }

  claim result.plain_letters() == base.plain_letters() and result.keeps_pins_of(base)
  claim side is :solution or capitals(result.letters) <= capitals(base.letters) + room

  var divided = copy base, start = 0, spare = room
  for choice in route {
    invariant divided.plain_letters() == base.plain_letters() and divided.keeps_pins_of(base)
    invariant spare >= 0
    invariant side is :solution
      or capitals(divided.letters) + spare <= capitals(base.letters) + room

    piece = all_pieces[start][choice]
    if piece.kind is not :pinned {
      is_added = routes.is_added(piece, start, spare)
      word = spell(piece, start, base, side, is_added)
      if is_added { spare -= word.size }
      divided.write_word(start, word, gap_after(piece, start, base))
    }

    start = piece.end
  }

  divided
}

// A word that the writer already has keeps her spelling.
fn spell(piece: Piece, start: Size, base: Reading, side: Side, is_added: Bool) -> List<Letter> {
  proved require fits(piece, start, base)
  claim result.map(letter => plain(letter)) == base.plain_letters()[start..piece.end]
  claim side is :solution or is_added or capitals(result) == 0

  current = base.letters[start..piece.end]
  word = if is_word(base.gaps, Span { start, end: piece.end }) {
    copy current
  } else if piece.kind is :listed(listed) {
    copy listed.letters
  } else {
    current.map(letter => alphabet.bare_small(letter))
  }

  if is_added { return word.map(letter => alphabet.capital(letter)) }
  if side is :picture { word.map(letter => alphabet.small(letter)) } else { word }
}

// Punctuation stays wherever there's still a break, except that an apostrophe belongs to its word.
fn gap_after(piece: Piece, start: Size, base: Reading) -> List<Mark> {
  proved require fits(piece, start, base)
  claim result.size > 0 or piece.end == base.letters.size
  claim keeps_opening(result, base.gaps[piece.end])

  current = base.gaps[piece.end]
  if is_word(base.gaps, Span { start, end: piece.end }) { return current }

  // The marks from here on open the next word, as in 'na, and stay with it.
  opening = min((current.find_last(' ') else 0) + 1, current.size)
  var gap = current[..opening].filter(mark => not is_apostrophe(mark))
  if gap.is_empty() and piece.end < base.size() { gap.push(' ') }
  ending: Ending = if piece.kind is :listed(word) { word.ending } else { :whole }
  match ending {
    :whole => {}
    :elided => gap = ['\'']
    :truncated => gap.insert(0, '\'')
  }

  gap + current[opening..]
}
