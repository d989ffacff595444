test "case and accents don't tell letters apart" {
  for char in "eEèéÈÉêëẽ".chars { expect is_letter(char) and plain(char) == 'e' }
  expect "àìòùçñŠ".char_list().map(char => plain(char)) == "aioucns"
}

test "an accent can follow its letter" { expect symbols_of("e\u{300}") == [Symbol.letter('è')] }

test "every kind of space is a plain one" {
  expect symbol_of(each(' ', '\t', '\n', '\u{a0}')) == Symbol.mark(' ')
}

test "punctuation is kept as it is" {
  char = each('\'', '’', ',', '!', '«', '-', '…')
  expect symbol_of(char) == Symbol.mark(char)
}

test "digits, other alphabets and control characters are refused" {
  expect symbol_of(each('7', 'ß', 'ø', 'я', '字', '\x1b', '\u{300}')) is none
  expect symbols_of("re 7") fails Unsupported { char: '7' }
}

// The proofs take the table of letters on trust, so this one is written out by hand.
const accented: List<(Char, Text, Text)> = [
  ('a', "aàáâãäåāăą", "AÀÁÂÃÄÅĀĂĄ"),
  ('c', "cçćĉċč", "CÇĆĈĊČ"),
  ('e', "eèéêëēĕėęě", "EÈÉÊËĒĔĖĘĚ"),
  ('i', "iìíîïĩīĭį", "IÌÍÎÏĨĪĬĮ"),
  ('n', "nñńņň", "NÑŃŅŇ"),
  ('o', "oòóôõöōŏő", "OÒÓÔÕÖŌŎŐ"),
  ('u', "uùúûüũūŭůűų", "UÙÚÛÜŨŪŬŮŰŲ"),
  ('y', "yýÿŷỳỹ", "YÝŸŶỲỸ"),
  ('z', "zźżž", "ZŹŻŽ"),
]

test "an accented letter has its plain letter, its small letter and its capital" {
  for (bare, smalls, capitals) in accented {
    for index, lower in smalls.char_list() {
      upper = capitals.char_list()[index]
      expect Char(plain(lower)) == bare and Char(plain(upper)) == bare
      expect is_capital(upper) and not is_capital(lower)
      expect has_accent(lower) == (index > 0) and has_accent(upper) == (index > 0)
      expect small(upper) == lower and capital(lower) == upper
    }
  }
}

test "a letter with no accented form in the other case loses its accent" {
  expect capital('ǰ') == 'J' and small('İ') == 'i'
}

test "a letter that begins a sentence is a capital, unless it would lose its accent" {
  var still_small = ""
  for code in 0..0x2200 {
    char = Char.of(u32(code)) else panic("surrogates come later")
    if not is_letter(char) { continue }
    first = initial(char)
    expect unicode.nfd("{first}").lower_ascii() == unicode.nfd("{char}").lower_ascii()
    if not is_capital(first) { still_small.push_char(first) }
  }

  expect still_small == "ǰẖẗẘẙ"
}

// A file holds the readings as text, so a character that changed on the way back would be lost.
test "every letter, in both cases, is read back as it was written" {
  for code in 0..0x2200 {
    char = Char.of(u32(code)) else panic("surrogates come later")
    if not is_letter(char) { continue }
    for letter in [char, small(char), capital(char)] {
      expect symbols_of("{letter}") == [Symbol.letter(letter)]
    }
  }
}
