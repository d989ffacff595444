// One way to write a string of letters: with its own spaces, punctuation, accents and capitals.
import ./alphabet { Letter, Mark, is_apostrophe, is_capital, is_letter, is_vowel, plain }

part dividing, lengths, marks, pins, typing

// The letters from `start` up to but not including `end`.
pub data Span { start: Size, end: Size }

// `gaps[i]` has the marks that stand before letter i, and the last gap has those that end the
// phrase. So a position means the same letter in both readings of a puzzle.
pub type Reading {
  pub readonly letters: List<Letter>,
  pub readonly gaps: List<List<Mark>>,
  pub readonly pins: List<Span> = [],
}
  claim @gaps.size == @letters.size + 1
  claim every pin in @pins { is_word(@gaps, pin) }

pub fn Reading.new() -> Reading { Reading { letters: [], gaps: [[]] } }

pub fn Reading.parse(text: Str) -> Reading {
  var letters = List<Letter>(), gaps: List<List<Mark>> = [[]]
  for symbol in alphabet.symbols_of(text) {
    match symbol {
      :mark(mark) => gaps[letters.size].push(mark)
      :letter(letter) => {
        letters.push(letter)
        gaps.push([])
      }
    }
  }

  Reading { letters, gaps }
}

pub fn Reading.size(self) -> Size { @letters.size }

pub fn Reading.plain_letters(self) -> List<u8> { @letters.map(letter => plain(letter)) }

// The phrase as it's written.
pub fn Reading.chars(self) -> List<Char> {
  claim result.filter(char => is_letter(char)) == @letters
  claim result == written(@letters, @gaps, @letters.size)

  var chars = List<Char>()
  chars.extend(@gaps[0])
  for at, letter in @letters {
    invariant chars.filter(char => is_letter(char)) == @letters[..at]

    chars.push(letter)
    chars.extend(@gaps[at + 1])
  }

  chars
}

// The first `count` letters, with the marks around them.
spec fn written(letters: [Letter], gaps: [List<Mark>], count: Int) -> [Char] {
  require 0 <= count <= letters.size < gaps.size

  if count == 0 { return gaps[0] }
  written(letters, gaps, count - 1) + [letters[count - 1]] + gaps[count]
}

pub fn Reading.text(self) -> Text { alphabet.text_of(@chars()) }

pub fn Reading.spelling(self, word: Span) -> Text {
  alphabet.text_of(@letters[word.start..word.end])
}

// Whether one word ends and another starts at this position.
pub fn Reading.has_break(self, at: Int) -> Bool { 0 < at < @letters.size and @gaps[at].size > 0 }
