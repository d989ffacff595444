// How a word of a suggestion is written: its accents and capitals, and the marks that follow it.
//
// There are three kinds of word. A pinned one stays as it is. One of the writer's own keeps her
// spelling, and gains only what the lists insist on. Any other is new, and is spelled as the lists
// have it. The capital that begins a solution is added afterward, by Reading.capitalize.
import ./alphabet {
  Letter, Mark, has_accent, in_case_of, initial, is_apostrophe, is_capital, plain,
}
import ./drifts { Drifts }
import ./lexicon { Lexicon, Word }
import ./puzzle { Side }
import ./ranking { capitals }
import ./reading {
  Ending, Punctuation, Reading, Span, is_word, keeps_opening, starts_with_apostrophe,
}

// A word, and the whole of the gap after it.
pub data Spelling { letters: List<Letter>, marks: List<Mark> }

// Whether it has these of the reading's letters, stays apart from the next word, and keeps the
// marks that open that.
pub spec fn Spelling.fits(self, start: Int, end: Int, reading: Reading) -> Bool {
  0 <= start < end <= reading.letters.size
    and @letters.map(letter => plain(letter)) == reading.plain_letters()[start..end]
    and (end == reading.letters.size
      or (@marks.size > 0 and keeps_opening(@marks, reading.gaps[end])))
}

// In the picture reading, added letters are capitals and all others are small.
pub fn Spelling.letters_for(self, side: Side, is_added: Bool) -> List<Letter> {
  claim result.map(letter => plain(letter)) == @letters.map(letter => plain(letter))
  claim side is :solution or every letter in result { is_capital(letter) == is_added }
  claim side is :solution or capitals(result) == if is_added { result.size } else { 0 }

  if is_added { return @letters.map(letter => alphabet.capital(letter)) }
  if side is :picture { @letters.map(letter => alphabet.small(letter)) } else { @letters }
}

// Spells the words that one reading's letters can be divided into.
pub type Speller {
  pub readonly reading: read Reading,
  pub readonly lexicon: read Lexicon,
  drifts: read Drifts,
  letters: List<u8>,
  punctuation: Punctuation,
}
  claim @letters == @reading.plain_letters() and @punctuation.reading == @reading

pub fn Speller.new(reading: Reading, drifts: Drifts, lexicon: Lexicon) -> Speller {
  letters = reading.plain_letters()
  Speller { reading, lexicon, drifts, letters, punctuation: Punctuation.of(reading) }
}

fn Speller.is_own(self, word: Span) -> Bool { @drifts.is_own_word(@reading, word) }

pub fn Speller.is_listed(self, word: Span) -> Bool {
  claim result == @lexicon.knows(@reading.plain_letters(), word.start, word.end)

  @lexicon.find(@letters, word) is not none
}

// Returns each way that these unpinned letters are offered as a listed word. There's only a second
// if they're listed both with and without a final apostrophe.
pub fn Speller.listed_spellings(self, word: Span) -> List<Spelling> {
  require word.start < word.end <= @reading.letters.size
  claim (result.size > 0) == @lexicon.knows(@reading.plain_letters(), word.start, word.end)
  claim every spelling in result { spelling.fits(word.start, word.end, @reading) }

  listed = @lexicon.find(@letters, word) else return []
  if @is_own(word) { @own_spellings(word, listed) } else { @new_spellings(word, listed) }
}

// Letters that make no listed word stay as they are if they're her own word, and otherwise are
// bare.
pub fn Speller.leftover_spelling(self, word: Span) -> Spelling {
  require word.start < word.end <= @reading.letters.size
  claim result.fits(word.start, word.end, @reading)

  letters = @reading.letters[word.start..word.end]
  if @is_own(word) { return Spelling { letters, marks: @reading.gaps[word.end] } }
  bare = letters.map(letter => alphabet.bare_small(letter))
  Spelling { letters: bare, marks: @after_new_word(word, :whole) }
}

// A pinned word isn't given an apostrophe. But if it's an elision already, it runs into the next.
pub fn Speller.after_pinned_word(self, pin: Span) -> List<Mark> {
  require pin.start < pin.end <= @reading.letters.size
  claim @reading.counts_as_gap(pin.end, result)

  closed_up(@reading.gaps[pin.end], @required_ending(pin))
}

// Her own way comes first, and keeps all of its marks. `listed` is the first listed spelling that
// can stand there.
fn Speller.own_spellings(self, word: Span, listed: Word) -> List<Spelling> {
  letters = @own_letters(word, listed)
  required = @required_ending(word)
  marks = closed_up(with_apostrophe(@reading.gaps[word.end], required), required)
  hers = Spelling { letters, marks }

  ending = @traded_ending(word, listed) else return [hers]
  [hers, Spelling { letters, marks: @after_new_word(word, ending) }]
}

// She's given the listed accents if she has none, and the listed capitals beside her own, but only
// if no listed spelling does without them.
fn Speller.own_letters(self, word: Span, listed: Word) -> List<Letter> {
  var own = copy @reading.letters[word.start..word.end]
  if not own.any(letter => has_accent(letter))
      and not @lexicon.has_unaccented(@letters[word.start..word.end]) {
    own = List.filled_by(own.size, at => in_case_of(listed.letters[at], own[at]))
  }

  if not @lexicon.has_capitals_within(own) {
    for at, letter in listed.letters {
      if is_capital(letter) { own[at] = initial(own[at]) }
    }
  }

  own
}

// Returns the ending that the lists insist on for a word that stays, or :whole if there's none.
// Before a closing quote there isn't, since that takes no apostrophe and isn't an elision's.
fn Speller.required_ending(self, word: Span) -> Ending {
  if @punctuation.is_quote_after(word.end) { return :whole }
  @lexicon.required_ending(@letters, word)
}

// If her word is listed both ways, it can trade a lone space before the next word for an
// apostrophe, or the reverse. Returns the ending that it then has.
fn Speller.traded_ending(self, word: Span, listed: Word) -> Ending? {
  if not @reading.has_break(word.end) { return none }
  [mark] = @reading.gaps[word.end] else return none
  other = try @lexicon.find_other(@letters, word, listed.ending)
  if is_apostrophe(mark) { return :whole }
  if mark != ' ' { return none }
  if listed.ending is :whole { other.ending } else { listed.ending }
}

// The way that's listed first comes first.
fn Speller.new_spellings(self, word: Span, listed: Word) -> List<Spelling> {
  first = Spelling { letters: listed.letters, marks: @after_new_word(word, listed.ending) }
  other = @lexicon.find_other(@letters, word, listed.ending) else return [first]
  second = Spelling { letters: other.letters, marks: @after_new_word(word, other.ending) }

  // Before a closing quote, the two ways can end alike.
  if second.marks == first.marks { [first] } else { [first, second] }
}

// Punctuation stays wherever there's still a break, except that an apostrophe belongs to its word.
// The marks that open the next word always stay with that.
fn Speller.after_new_word(self, word: Span, ending: Ending) -> List<Mark> {
  require word.start < word.end <= @reading.letters.size
  claim result.size > 0 or word.end == @reading.letters.size
  claim word.end == @reading.letters.size or keeps_opening(result, @reading.gaps[word.end])

  opening = @reading.opening_at(word.end)
  var left = @punctuation.without_apostrophes(word)

  // An elided word runs into the next, unless it's still where the writer punctuated it.
  if ending is :elided and (left.all(mark => mark == ' ') or not is_word(@reading.gaps, word)) {
    return if @punctuation.is_quote_before(word.end) { copy opening } else { ['\''] + opening }
  }

  // Two words are always apart.
  if left.is_empty() and word.end < @reading.size() { left.push(' ') }
  var marks = with_apostrophe(left, ending)
  marks.extend(opening)
  marks
}

// Puts an apostrophe first if the ending has one. A closing quote that's there stands in for it.
fn with_apostrophe(take marks: List<Mark>, ending: Ending) -> List<Mark> {
  if ending is not :whole and not starts_with_apostrophe(marks) { marks.insert(0, '\'') }
  marks
}

// An elided word that stays loses the space after its apostrophe, if there's no other mark.
fn closed_up(take marks: List<Mark>, ending: Ending) -> List<Mark> {
  if ending is :elided and marks is [_, ' '] and starts_with_apostrophe(marks) { marks.truncate(1) }
  marks
}
