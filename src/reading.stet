// One way to write a string of letters: with its own spaces, punctuation, accents and capitals.
import ./alphabet { Letter, Mark, is_apostrophe, is_capital, is_letter, plain }

part dividing, lengths, pins, typing

// The letters from `start` up to but not including `end`.
pub data Span { start: Size, end: Size }

// `gaps[i]` has the marks that stand before letter i, and the last gap has those that end the
// phrase. So a position means the same letter in both readings of a puzzle.
pub type Reading {
  pub readonly letters: List<Letter>,
  pub readonly gaps: List<List<Mark>>,
  pub readonly pins: List<Span> = [],
}
  claim @gaps.size == @letters.size + 1
  claim every pin in @pins { is_word(@gaps, pin) }

pub fn Reading.new() -> Reading { Reading { letters: [], gaps: [[]] } }

pub fn Reading.parse(text: Str) -> Reading {
  var letters = List<Letter>(), gaps: List<List<Mark>> = [[]]
  for symbol in alphabet.symbols_of(text) {
    match symbol {
      :mark(mark) => gaps[letters.size].push(mark)
      :letter(letter) => {
        letters.push(letter)
        gaps.push([])
      }
    }
  }

  Reading { letters, gaps }
}

pub fn Reading.size(self) -> Size { @letters.size }

pub fn Reading.plain_letters(self) -> List<u8> { @letters.map(letter => plain(letter)) }

// The phrase as it's written.
pub fn Reading.chars(self) -> List<Char> {
  claim result.filter(char => is_letter(char)) == @letters
  claim result == written(@letters, @gaps, @letters.size)

  var chars = List<Char>()
  chars.extend(@gaps[0])
  for at, letter in @letters {
    invariant chars.filter(char => is_letter(char)) == @letters[..at]

    chars.push(letter)
    chars.extend(@gaps[at + 1])
  }

  chars
}

// The first `count` letters, with the marks around them.
spec fn written(letters: [Letter], gaps: [List<Mark>], count: Int) -> [Char] {
  require 0 <= count <= letters.size < gaps.size

  if count == 0 { return gaps[0] }
  written(letters, gaps, count - 1) + [letters[count - 1]] + gaps[count]
}

pub fn Reading.text(self) -> Text { alphabet.text_of(@chars()) }

pub fn Reading.spelling(self, word: Span) -> Text {
  alphabet.text_of(@letters[word.start..word.end])
}

// Whether one word ends and another starts at this position.
pub fn Reading.has_break(self, at: Int) -> Bool { 0 < at < @letters.size and @gaps[at].size > 0 }

// Whether the word that ends at this position has an apostrophe straight after it, or a closing
// quote that looks like one.
pub fn Reading.has_final_apostrophe(self, at: Size) -> Bool {
  @gaps[at].first() is some(mark) and is_apostrophe(mark)
}

// In a gap between two words, the marks from here on open the second, as in 'na or «re.
pub fn opening_start(gap: [Mark]) -> Size { min((gap.find_last(' ') else 0) + 1, gap.size) }

// Finds the one ’ or ' that's taken for a closing quote and not an apostrophe: the last that has no
// letter straight after it, if its word or an earlier one opens with a single quote.
pub fn Reading.closing_quote(self) -> Place? {
  for at, gap in reverse @gaps {
    marks = if at < @letters.size and gap.size > 0 { gap[..gap.size - 1] } else { gap[..] }
    offset = marks.find_last_where(mark => is_apostrophe(mark)) else continue
    for start in 0..at {
      if @opening_at(start).any(mark => mark is '‘' | '\'') { return Place { gap: at, offset } }
    }

    return none
  }

  none
}

// The marks that open the word that starts here.
fn Reading.opening_at(self, start: Size) -> [Mark] {
  gap = @gaps[start]
  if start == 0 and not gap.has(' ') { gap } else { gap[opening_start(gap)..] }
}
