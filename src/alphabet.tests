test "case and accents don't tell letters apart" {
  for char in "eEèéÈÉêëẽ".chars { expect is_letter(char) and plain(char) == 'e' }
  expect "àìòùçñŠ".char_list().map(char => plain(char)) == "aioucns"
}

test "an accent can follow its letter" { expect symbols_of("e\u{300}") == [Symbol.letter('è')] }

test "every kind of space is a plain one" {
  expect symbol_of(each(' ', '\t', '\n', '\u{a0}')) == Symbol.mark(' ')
}

test "punctuation is kept as it is" {
  char = each('\'', '’', ',', '!', '«', '-', '…')
  expect symbol_of(char) == Symbol.mark(char)
}

test "digits, other alphabets and control characters are refused" {
  expect symbol_of(each('7', 'ß', 'ø', 'я', '字', '\x1b', '\u{300}')) is none
  expect symbols_of("re 7") fails Unsupported { char: '7' }
}
