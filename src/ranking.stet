// What it means for one reading to rank above another. This is only for claims, and is worked out
// from the reading itself, however that was found.
import ./alphabet { Letter, is_capital }
import ./lexicon { Lexicon }
import ./puzzle { Side }
import ./reading { Reading }

pub spec data Tally { stranded: Int = 0, shared_breaks: Int = 0, added: Int = 0, words: Int = 0 }

pub spec fn Tally.plus(self, other: Tally) -> Tally {
  Tally {
    stranded: @stranded + other.stranded,
    shared_breaks: @shared_breaks + other.shared_breaks,
    added: @added + other.added,
    words: @words + other.words,
  }
}

// Fewest stranded letters come first, then fewest shared breaks, added letters and words.
pub spec fn Tally.is_no_worse_than(self, other: Tally) -> Bool {
  if @stranded != other.stranded { return @stranded < other.stranded }
  if @shared_breaks != other.shared_breaks { return @shared_breaks < other.shared_breaks }
  if @added != other.added { return @added < other.added }
  @words <= other.words
}

pub spec fn capitals(letters: [Letter]) -> Int { letters.count(letter => is_capital(letter)) }

// For a reading on this side of a puzzle whose other reading is `other`.
pub spec fn tally_of(reading: Reading, side: Side, other: Reading, lexicon: Lexicon) -> Tally {
  added = if side is :picture { capitals(reading.letters) } else { 0 }
  Tally { ..tally_up_to(reading.letters.size, reading, side, other, lexicon), added }
}

// Adds up the words before `end`, and leaves the added letters out.
pub spec fn tally_up_to(
  end: Int,
  reading: Reading,
  side: Side,
  other: Reading,
  lexicon: Lexicon,
) -> Tally {
  decreases max(end, 0)

  if not 0 < end <= reading.letters.size { return Tally {} }
  start = reading.gaps[..end].find_last_where(gap => gap.size > 0) else 0
  last_word = Tally {
    stranded: if is_stranded(start, end, reading, side, lexicon) { end - start } else { 0 },
    shared_breaks: if end < other.letters.size and other.gaps[end].size > 0 { 1 } else { 0 },
    words: 1,
  }

  tally_up_to(start, reading, side, other, lexicon).plus(last_word)
}

// Whether this word is neither pinned, nor added letters, nor in the lists.
pub spec fn is_stranded(
  start: Int,
  end: Int,
  reading: Reading,
  side: Side,
  lexicon: Lexicon,
) -> Bool {
  0 <= start < end <= reading.letters.size
    and not (any pin in reading.pins { pin.start == start and pin.end == end })
    and not (side is :picture and is_capital(reading.letters[start]))
    and not lexicon.knows(reading.plain_letters(), start, end)
}
