// Suggests new divisions for one reading of a puzzle.
//
// The routes only choose among the pieces. The rules are kept here, whichever route is followed.
import ./alphabet { Letter, is_capital }
import ./lexicon { Lexicon, WordLists }
import ./pieces { Piece, fits, is_of_its_kind }
import ./puzzle { Puzzle, Side }
import ./ranking { Tally, capitals, tally_of, tally_up_to }
import ./reading { Reading, Span }
import ./routes { Route, progress }
import ./spelling { Speller }

part proofs/suggest

// What every suggestion for this side of the puzzle has to be.
pub spec fn obeys_rules(suggestion: Reading, puzzle: Puzzle, side: Side) -> Bool {
  suggestion.plain_letters() == puzzle.reading(side).plain_letters()
    and suggestion.keeps_pins_of(puzzle.reading(side))
    and (side is :solution or capitals(suggestion.letters) <= puzzle.added_limit)
    and (side is :picture or suggestion.begins_as_sentence())
}

// Whether no suggestion for this side of the puzzle comes after a worse one.
pub spec fn are_ranked(list: [Reading], puzzle: Puzzle, side: Side, lists: WordLists) -> Bool {
  other = puzzle.reading(side.other())
  lexicon = lists.lexicon(side)
  every i in 1..list.size {
    tally_of(list[i - 1], side, other, lexicon)
      .is_no_worse_than(tally_of(list[i], side, other, lexicon))
  }
}

// There's nothing to suggest if the puzzle is empty, or if the added letters that are pinned are
// already over the limit.
pub spec fn can_suggest(puzzle: Puzzle, side: Side) -> Bool {
  puzzle.solution().letters.size > 0
    and (side is :solution or puzzle.picture().pinned_capitals() <= puzzle.added_limit)
}

// Returns up to `count` readings, best first.
pub fn suggestions(puzzle: Puzzle, side: Side, lists: WordLists, count: Size) -> List<Reading> {
  proved require count > 0

  // **Always an offer.** The rules below can't be kept by suggesting nothing.
  claim (result.size > 0) == can_suggest(puzzle, side) and result.size <= count

  // **Pins, the limit and the capital.** No suggestion disturbs a pinned word or adds too many
  // letters, and a solution begins as a sentence does.
  claim every suggestion in result { obeys_rules(suggestion, puzzle, side) }

  // **Ranking.** Fewest stranded letters come first, then fewest shared breaks.
  claim are_ranked(result, puzzle, side, lists)

  var base = copy puzzle.reading(side), spare = 0
  if side is :picture {
    base.lower_unpinned()

    // The search takes time for each spare letter, and can't add more than there are.
    spare = min(puzzle.added_limit - side.added_count(base.letters), base.size())
  }

  if spare < 0 or base.size() == 0 { return [] }
  other = puzzle.reading(side.other())
  speller = Speller.new(base, puzzle.drifts(side), lists.lexicon(side))
  all_pieces = pieces.pieces_of(speller)
  best = routes.best_routes(all_pieces, other, spare, count)
  scored_against: ProofOnly<Reading> = proof_only(other)
  best.map(route => follow(route, all_pieces, speller, side, spare, scored_against))
}

// Writes out the reading that a route stands for.
fn follow(
  route: Route,
  all_pieces: [List<Piece>],
  speller: Speller,
  side: Side,
  room: Size,
  other: ProofOnly<Reading>,
) -> Reading {
  spec base = speller.reading
  spec lexicon = speller.lexicon
  proved require every start, listed in all_pieces {
    every piece in listed {
      fits(piece, start, base) and is_of_its_kind(piece, start, base, lexicon)
    }
  }

  proved require all_pieces.size == base.letters.size
  proved require progress(route, all_pieces, other, room).state.at == all_pieces.size
  proved require side is :picture or room == 0
  proved require side is :solution or every at, letter in base.letters {
    if base.is_unpinned(at, at + 1) { not is_capital(letter) }
  }

  claim result.plain_letters() == base.plain_letters() and result.keeps_pins_of(base)
  claim side is :solution or capitals(result.letters) <= capitals(base.letters) + room
  claim side is :picture or result.begins_as_sentence()
  claim tally_of(result, side, other, lexicon)
    == progress(route, all_pieces, other, room).tally
      .plus(Tally { added: if side is :picture { capitals(base.letters) } else { 0 } })

  var divided = copy speller.reading, start = 0, spare = room
  for taken, choice in route {
    invariant divided.plain_letters() == base.plain_letters() and divided.keeps_pins_of(base)
    invariant 0 <= start <= base.letters.size and 0 <= spare <= room
    invariant side is :solution
      or capitals(divided.letters) + spare == capitals(base.letters) + room
    invariant start == 0 or start == base.letters.size or divided.gaps[start].size > 0
    invariant divided.letters[start..] == base.letters[start..]
    invariant progress(route[..taken], all_pieces, other, room).state.at == start
    invariant progress(route[..taken], all_pieces, other, room).state.spare == spare
    invariant progress(route[..taken], all_pieces, other, room).tally
      == Tally { ..tally_up_to(start, divided, side, other, lexicon), added: room - spare }

    piece = all_pieces[start][choice]
    spec before = divided
    if piece.kind is :pinned(marks) {
      divided.write_gap(piece.end, marks)
    } else {
      // Leftovers can be long and many, so they're only spelled if a route takes them.
      spelling = if piece.kind is :listed(listed) {
        listed
      } else {
        speller.leftover_spelling(Span { start, end: piece.end })
      }

      is_added = routes.is_added(piece, start, spare)
      word = spelling.letters_for(side, is_added)
      if is_added { spare -= word.size }
      divided.write_word(start, word, spelling.marks)
      proof if side is :picture { capitals_of_new_word(before.letters, start, word) }
    }

    proof earlier_words_tally_alike(start, before, divided, side, other, lexicon)

    // The piece is now one whole word.
    prove (divided.gaps[..piece.end].find_last_where(gap => gap.size > 0) else 0) == start

    start = piece.end
  }

  if side is :solution {
    spec before = divided
    divided.capitalize()

    // The capital has no part in the ranking.
    proof earlier_words_tally_alike(start, before, divided, side, other, lexicon)
  }

  divided
}
