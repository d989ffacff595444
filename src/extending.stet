// Putting one more word at the end of a reading, and dividing the other reading to match.
import ./alphabet { Symbol, is_capital, plain }
import ./lexicon { Word, WordLists }
import ./puzzle { Puzzle, Side }
import ./ranking { capitals, tally_of }
import ./reading { Reading }
import ./review { Review }
import ./suggest

// How the next word meets the end of a reading.
pub data Joint {
  // The plain letters of a last word that's only begun. They're empty if the next word is new.
  begun: List<u8> = [],
  needs_space: Bool = false,
  // Straight after an elided word, the next has to begin with a vowel or an h.
  is_elision: Bool = false,
  takes_added_letters: Bool = false,
}

// Returns none if the reading has no letters.
pub fn Joint.of(reading: Reading, side: Side) -> Joint? {
  last = try reading.words().last()
  marks = reading.gaps[last.end]
  is_added = side is :picture and is_capital(reading.letters[last.start])
  if marks.is_empty() and not is_added and not reading.pins.has(last) {
    return Joint { begun: reading.letters[last.start..].map(letter => plain(letter)) }
  }

  is_elided = reading.ending_at(last.end) is :elided
  is_elision = is_elided and marks.size == 1
  Joint {
    needs_space: not is_elision and not marks.has(' '),
    is_elision,
    takes_added_letters: side is :picture and not is_elided and not is_added,
  }
}

// Returns what the writer would type to go on with these plain added letters and this word.
pub fn Joint.symbols_for(self, added: [u8], word: Word, side: Side) -> List<Symbol> {
  var symbols = List<Symbol>()
  if @needs_space { symbols.push(:mark(' ')) }
  for letter in added { symbols.push(:letter(alphabet.capital(Char(letter)))) }
  if not added.is_empty() { symbols.push(:mark(' ')) }
  for letter in word.letters[@begun.size..] {
    symbols.push(:letter(if side is :picture { alphabet.small(letter) } else { letter }))
  }

  if word.ending is :truncated { symbols.push(:mark('\'')) }
  symbols
}

// What every continuation of this side of the puzzle has to be.
pub spec fn continues(longer: Puzzle, puzzle: Puzzle, side: Side) -> Bool {
  longer.goes_on_from(puzzle, side)
    and capitals(longer.picture().letters) <= puzzle.added_limit
    and (side is :solution or longer.solution().begins_as_sentence())
}

pub spec fn strands_nothing(puzzle: Puzzle, side: Side, lists: WordLists) -> Bool {
  tally_of(puzzle.reading(side), side, puzzle.reading(side.other()), lists.lexicon(side)).stranded
    == 0
}

// Types the symbols at the end of this side, and gives the other side its first division. Returns
// none if there's no division, if it strands a letter, or if there are too many added letters.
pub fn extended(puzzle: Puzzle, side: Side, symbols: [Symbol], lists: WordLists) -> Puzzle? {
  claim if result is some(longer) { continues(longer, puzzle, side) }
  claim if result is some(longer) { strands_nothing(longer, side.other(), lists) }

  var typed = copy puzzle, place = puzzle.reading(side).end()
  for symbol in symbols {
    invariant place == typed.reading(side).end() and typed.goes_on_from(puzzle, side)

    place = typed.insert(side, place, symbol)
  }

  own = typed.reading(side)
  if side.added_count(own.letters) > typed.added_limit { return none }

  division = try suggest.suggestions(typed, side.other(), lists, 1).first()
  if Review.of(division, side.other(), own, lists).score.stranded != 0 { return none }
  typed.with_reading(side.other(), division)
}
