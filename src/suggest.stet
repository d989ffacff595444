// Suggests new divisions for one reading of a puzzle.
//
// The routes only choose among the pieces. The rules are kept here, whichever route is followed.
import ./alphabet { Letter, Mark, is_capital, plain }
import ./drifts { Drifts }
import ./lexicon { Lexicon, WordLists }
import ./pieces { Piece, fits, is_of_its_kind }
import ./punctuation as gaps
import ./puzzle { Puzzle, Side }
import ./ranking { Tally, capitals, tally_of, tally_up_to }
import ./reading { Punctuation, Reading, Span, is_word, keeps_opening }
import ./routes { Route, progress }

part proofs/suggest

// What every suggestion for this side of the puzzle has to be.
pub spec fn obeys_rules(suggestion: Reading, puzzle: Puzzle, side: Side) -> Bool {
  suggestion.plain_letters() == puzzle.reading(side).plain_letters()
    and suggestion.keeps_pins_of(puzzle.reading(side))
    and (side is :solution or capitals(suggestion.letters) <= puzzle.added_limit)
    and (side is :picture or suggestion.begins_as_sentence())
}

// Whether no suggestion for this side of the puzzle comes after a worse one.
pub spec fn are_ranked(list: [Reading], puzzle: Puzzle, side: Side, lists: WordLists) -> Bool {
  other = puzzle.reading(side.other())
  lexicon = lists.lexicon(side)
  every i in 1..list.size {
    tally_of(list[i - 1], side, other, lexicon)
      .is_no_worse_than(tally_of(list[i], side, other, lexicon))
  }
}

// There's nothing to suggest if the puzzle is empty, or if the added letters that are pinned are
// already over the limit.
pub spec fn can_suggest(puzzle: Puzzle, side: Side) -> Bool {
  puzzle.solution.letters.size > 0
    and (side is :solution or puzzle.picture.pinned_capitals() <= puzzle.added_limit)
}

// Returns up to `count` readings, best first.
pub fn suggestions(puzzle: Puzzle, side: Side, lists: WordLists, count: Size) -> List<Reading> {
  proved require count > 0

  // **Always an offer.** The rules below can't be kept by suggesting nothing.
  claim (result.size > 0) == can_suggest(puzzle, side) and result.size <= count

  // **Pins, the limit and the capital.** No suggestion disturbs a pinned word or adds too many
  // letters, and a solution begins as a sentence does.
  claim every suggestion in result { obeys_rules(suggestion, puzzle, side) }

  // **Ranking.** Fewest stranded letters come first, then fewest shared breaks.
  claim are_ranked(result, puzzle, side, lists)

  var base = copy puzzle.reading(side), spare = 0
  if side is :picture {
    base.lower_unpinned()

    // The search takes time for each spare letter, and can't add more than there are.
    spare = min(puzzle.added_limit - side.added_count(base.letters), base.size())
  }

  if spare < 0 or base.size() == 0 { return [] }
  other = puzzle.reading(side.other())
  lexicon = lists.lexicon(side)
  close_up_pinned_elisions(edit base, lexicon)
  drifts = puzzle.drifts(side)
  all_pieces = pieces.pieces_of(base, drifts, lexicon)
  best = routes.best_routes(all_pieces, other, spare, count)
  scored_against: ProofOnly<Reading> = proof_only(other)
  scored_by: ProofOnly<Lexicon> = proof_only(lexicon)
  best.map(route => follow(route, all_pieces, base, drifts, side, spare, scored_against, scored_by))
}

// A pinned word isn't given an apostrophe. But if it's an elision already, it runs into the next.
fn close_up_pinned_elisions(edit reading: Reading, lexicon: Lexicon) {
  claim reading.letters == old reading.letters and reading.pins == old reading.pins
  claim every at in 0..reading.gaps.size { reading.keeps_gap_of(old reading, at) }

  letters = reading.plain_letters()
  punctuation = Punctuation.of(reading)
  elisions = reading.pins.filter(pin => {
    lexicon.required_ending(letters, pin) is :elided and not punctuation.is_quote_after(pin.end)
  })

  for pin in elisions { reading.close_up(pin.end) }
}

// Writes out the reading that a route stands for.
fn follow(
  route: Route,
  all_pieces: [List<Piece>],
  base: Reading,
  drifts: Drifts,
  side: Side,
  room: Size,
  other: ProofOnly<Reading>,
  lexicon: ProofOnly<Lexicon>,
) -> Reading {
  proved require every start, listed in all_pieces {
    every piece in listed {
      fits(piece, start, base) and is_of_its_kind(piece, start, base, lexicon)
    }
  }

  proved require all_pieces.size == base.letters.size
  proved require progress(route, all_pieces, other, room).state.at == all_pieces.size
  proved require side is :picture or room == 0
  proved require side is :solution or every at, letter in base.letters {
    if base.is_unpinned(at, at + 1) { not is_capital(letter) }
  }

  claim result.plain_letters() == base.plain_letters() and result.keeps_pins_of(base)
  claim side is :solution or capitals(result.letters) <= capitals(base.letters) + room
  claim side is :picture or result.begins_as_sentence()
  claim tally_of(result, side, other, lexicon)
    == progress(route, all_pieces, other, room).tally
      .plus(Tally { added: if side is :picture { capitals(base.letters) } else { 0 } })

  punctuation = Punctuation.of(base)
  var divided = copy base, start = 0, spare = room
  for taken, choice in route {
    invariant divided.plain_letters() == base.plain_letters() and divided.keeps_pins_of(base)
    invariant 0 <= start <= base.letters.size and 0 <= spare <= room
    invariant side is :solution
      or capitals(divided.letters) + spare == capitals(base.letters) + room
    invariant start == 0 or start == base.letters.size or divided.gaps[start].size > 0
    invariant divided.letters[start..] == base.letters[start..]
    invariant progress(route[..taken], all_pieces, other, room).state.at == start
    invariant progress(route[..taken], all_pieces, other, room).state.spare == spare
    invariant progress(route[..taken], all_pieces, other, room).tally
      == Tally { ..tally_up_to(start, divided, side, other, lexicon), added: room - spare }

    piece = all_pieces[start][choice]
    if piece.kind is not :pinned {
      is_added = routes.is_added(piece, start, spare)
      is_own = drifts.is_own_word(base, Span { start, end: piece.end })
      word = spell(piece, start, base, side, is_own, is_added)
      if is_added { spare -= word.size }
      spec before = divided
      divided.write_word(start, word, gap_after(piece, start, base, is_own, punctuation))
      proof if side is :picture { capitals_of_new_word(before.letters, start, word) }
      proof earlier_words_tally_alike(start, before, divided, side, other, lexicon)
    }

    // The piece is now one whole word.
    prove (divided.gaps[..piece.end].find_last_where(gap => gap.size > 0) else 0) == start

    start = piece.end
  }

  if side is :solution {
    spec before = divided
    divided.capitalize()

    // The capital has no part in the ranking.
    proof earlier_words_tally_alike(start, before, divided, side, other, lexicon)
  }

  divided
}

// Leftover letters that are one of the writer's own words keep her spelling.
fn spell(
  piece: Piece,
  start: Size,
  base: Reading,
  side: Side,
  is_own: Bool,
  is_added: Bool,
) -> List<Letter> {
  proved require fits(piece, start, base)
  claim result.map(letter => plain(letter)) == base.plain_letters()[start..piece.end]
  claim side is :solution or every letter in result { is_capital(letter) == is_added }
  claim side is :solution or capitals(result) == if is_added { result.size } else { 0 }

  current = base.letters[start..piece.end]
  word = match piece.kind {
    :kept(listed) | :listed(listed) => copy listed.letters
    _ if is_own => copy current
    else => current.map(letter => alphabet.bare_small(letter))
  }

  if is_added { return word.map(letter => alphabet.capital(letter)) }
  if side is :picture { word.map(letter => alphabet.small(letter)) } else { word }
}

fn gap_after(
  piece: Piece,
  start: Size,
  base: Reading,
  is_own: Bool,
  punctuation: Punctuation,
) -> List<Mark> {
  proved require fits(piece, start, base) and punctuation.reading == base
  proved require not is_own or is_word(base.gaps, Span { start, end: piece.end })
  claim piece.end == base.letters.size
    or (result.size > 0 and keeps_opening(result, base.gaps[piece.end]))

  span = Span { start, end: piece.end }
  match piece.kind {
    :listed(word) => gaps.after_new_word(punctuation, span, word.ending)
    _ if not is_own => gaps.after_new_word(punctuation, span, :whole)
    :kept(word) => gaps.after_own_word(punctuation, piece.end, word.ending)
    else => base.gaps[piece.end]
  }
}
