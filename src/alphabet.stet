// The characters that a phrase is made of: letters, and the marks that stand between its words.
import unicode

// One of A to Z, in either case, with or without an accent.
pub type Letter = Char where is_letter(it)

// A space or a punctuation mark.
pub type Mark = Char where not is_letter(it)

pub type Symbol = letter(Letter) | mark(Mark)

// A character that has no place in a rebus, such as a digit.
pub data Unsupported { char: Char }

Unsupported is Shown {
  fn text(self) -> LogLine { "{@char} isn't punctuation or one of the letters A to Z" }
}

// Unicode's accented Latin letters all come before this code point.
const end_of_latin = 0x1f00

// For each code point, the ASCII letter that's left when its accents are taken off, or 0.
const unaccented: List<u8> = List.filled_by(end_of_latin, code => strip_accents(code))

fn strip_accents(code: Int) -> u8 {
  var parts = List<Int>()
  unicode.push_nfd_codes(edit parts, Char.of(u32(code)) else panic("Latin has no surrogates"))
  if u8.of(parts[0]) is some(base) and base.is_letter() { base } else { 0 }
}

// Returns the character without its accents. That's an ASCII letter only if it was a letter.
fn base(char: Char) -> u8 {
  code = Int(char)
  if code < 0x80 { u8(code) } else if code < unaccented.size { unaccented[code] } else { 0 }
}

pub fn is_letter(char: Char) -> Bool { base(char).is_letter() }

pub fn is_capital(char: Char) -> Bool { base(char) is 'A'..='Z' }

pub fn has_accent(letter: Letter) -> Bool { Char(base(letter)) != letter }

pub fn is_apostrophe(char: Char) -> Bool { char is '\'' | '’' }

// What the two readings have to agree on: the letter in lower case, with no accent.
pub fn plain(char: Char) -> u8 { base(char).lower_ascii() }

// For a plain letter.
pub fn is_vowel(letter: u8) -> Bool { letter is 'a' | 'e' | 'i' | 'o' | 'u' }

pub fn bare_small(letter: Letter) -> Letter {
  claim plain(result) == plain(letter)

  Char(plain(letter))
}

fn bare_capital(letter: Letter) -> Letter {
  claim plain(result) == plain(letter) and is_capital(result)

  Char(plain(letter)).upper_ascii()
}

// Keeps the accent, if Unicode has a small letter with it.
pub fn small(letter: Letter) -> Letter {
  claim plain(result) == plain(letter) and not is_capital(result)

  lower = unicode.lower_char(letter)
  if base(lower) == plain(letter) { lower } else { bare_small(letter) }
}

// Keeps the accent, if Unicode has a capital with it.
pub fn capital(letter: Letter) -> Letter {
  claim plain(result) == plain(letter) and is_capital(result)

  upper = unicode.upper_char(letter)
  if plain(upper) == plain(letter) and is_capital(upper) { upper } else { bare_capital(letter) }
}

// The letter as it begins a sentence. One such as ǰ stays small, since no capital has its accent.
pub fn initial(letter: Letter) -> Letter {
  claim plain(result) == plain(letter) and is_initial(result)
  claim result == letter or (is_capital(result) and small(result) == letter)

  upper = capital(letter)
  if small(upper) == letter { upper } else { letter }
}

// Whether this is a capital, or would lose its accent as one.
pub spec fn is_initial(letter: Letter) -> Bool {
  is_capital(letter) or small(capital(letter)) != letter
}

pub fn in_case_of(letter: Letter, model: Letter) -> Letter {
  if is_capital(model) { capital(letter) } else { small(letter) }
}

// Returns none for a character that's neither a letter, a space nor punctuation.
pub fn symbol_of(char: Char) -> Symbol? {
  if is_letter(char) { return :letter(char) }
  if char.is_space() or unicode.category(char) is :space_separator { return :mark(' ') }
  if unicode.is_punctuation_or_symbol(char) { :mark(char) } else { none }
}

// An accent that follows its letter as a character of its own is joined to that letter.
pub fn symbols_of(text: Str) -> List<Symbol> {
  var symbols = List<Symbol>()
  composed = unicode.nfc(text)
  for char in composed.chars { symbols.push(symbol_of(char) else fail Unsupported { char }) }
  symbols
}

pub fn text_of(chars: [Char]) -> Text {
  var text = ""
  for char in chars { text.push_char(char) }
  text
}
