// The marks that follow a word in a suggestion.
import ./alphabet { Mark }
import ./reading { Ending, Punctuation, Span, is_word, keeps_opening, starts_with_apostrophe }

// For a word that's spelled afresh. Punctuation stays wherever there's still a break, except that
// an apostrophe belongs to its word. The marks that open the next word always stay with that.
pub fn after_new_word(punctuation: Punctuation, word: Span, ending: Ending) -> List<Mark> {
  require word.start < word.end <= punctuation.reading.letters.size
  claim result.size > 0 or word.end == punctuation.reading.letters.size
  claim word.end == punctuation.reading.letters.size
    or keeps_opening(result, punctuation.reading.gaps[word.end])

  reading = punctuation.reading
  opening = reading.opening_at(word.end)
  var left = punctuation.without_apostrophes(word)

  // An elided word runs into the next, unless it's still where the writer punctuated it.
  if ending is :elided and (left.all(mark => mark == ' ') or not is_word(reading.gaps, word)) {
    return if punctuation.is_quote_before(word.end) { copy opening } else { ['\''] + opening }
  }

  // Two words are always apart.
  if left.is_empty() and word.end < reading.size() { left.push(' ') }
  with_apostrophe(left, ending) + opening
}

// For one of the writer's own words, which keeps all of its marks. `required` is the ending that
// the lists insist on.
pub fn after_own_word(punctuation: Punctuation, end: Size, required: Ending) -> List<Mark> {
  require end <= punctuation.reading.letters.size
  claim result.size > 0 or punctuation.reading.gaps[end].size == 0
  claim keeps_opening(result, punctuation.reading.gaps[end])

  var gap = with_apostrophe(punctuation.reading.gaps[end], required)
  if required is :elided and gap is [_, ' '] and not punctuation.is_quote_after(end) {
    gap.truncate(1)
  }

  gap
}

// Puts an apostrophe first if the ending has one. A closing quote that's there stands in for it.
fn with_apostrophe(take marks: List<Mark>, ending: Ending) -> List<Mark> {
  if ending is not :whole and not starts_with_apostrophe(marks) { marks.insert(0, '\'') }
  marks
}
