// The slow models' own idea of letters and quotes, which shares nothing with the program's.
import ./reading { Place, Reading }

// A vowel, a consonant and an h, each as small, accented, capital and accented capital. With so few
// letters, words overlap all the time.
pub const forms: List<Text> = ["aàAÀ", "bḃBḂ", "hĥHĤ"]

// Returns the text with each letter in another form, chosen by the position of the one that it has.
fn in_form(text: Str, choices: [Int; 4]) -> Text {
  var changed = ""
  for char in text.chars {
    row = forms.map(row => row.char_list()).first_where(row => row.has(char)) else panic("a letter")
    changed.push_char(row[choices[row.find(char) else panic("it's there")]])
  }

  changed
}

pub fn bare(text: Str) -> Text { in_form(text, [0, 0, 0, 0]) }

pub fn lower(text: Str) -> Text { in_form(text, [0, 1, 0, 1]) }

pub fn upper(text: Str) -> Text { in_form(text, [2, 3, 2, 3]) }

pub fn text_of(chars: [Char]) -> Text { chars.map(char => "{char}").join("") }

// The last apostrophe with no letter straight after it, if it comes after a word that opens with a
// single quote.
pub fn closing_quote(reading: Reading) -> Place? {
  var found: Place? = none, is_open = false
  for gap, marks in reading.gaps {
    var opens = false
    for offset, mark in marks {
      has_letter_next = offset + 1 == marks.size and gap < reading.letters.size
      if mark is '\'' | '’' and not has_letter_next {
        found = if is_open { Place { gap, offset } } else { none }
      }

      if mark == ' ' { opens = false }
      if mark is '\'' | '‘' and (gap == 0 or offset > 0) { opens = true }
    }

    if opens { is_open = true }
  }

  found
}
