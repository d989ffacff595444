// The marks that follow a word in a suggestion. `quote` is the reading's closing single quote,
// which is kept like any other punctuation, and is never given an apostrophe beside it.
import ./alphabet { Mark, is_apostrophe }
import ./reading { Ending, Place, Reading, Span, is_word, keeps_opening }

// For a word that's spelled afresh. Punctuation stays wherever there's still a break, except that
// an apostrophe belongs to its word. If the word hasn't moved, that's all that it loses.
pub fn after_new_word(reading: Reading, word: Span, ending: Ending, quote: Place?) -> List<Mark> {
  require word.start < word.end <= reading.letters.size
  claim result.size > 0 or word.end == reading.letters.size
  claim word.end == reading.letters.size or keeps_opening(result, reading.gaps[word.end])

  current = reading.gaps[word.end]
  is_last = word.end == reading.size()
  has_moved = not is_word(reading.gaps, word)

  // The marks from here on open the next word, and stay with it.
  opening = current.size - reading.opening_at(word.end).size
  var gap = List<Mark>()
  for offset, mark in current[..opening] {
    could_be_final = gap.is_empty() or (has_moved and current.has(' '))
    is_quote = quote == Place { gap: word.end, offset }
    if is_quote or not (could_be_final and is_apostrophe(mark)) { gap.push(mark) }
  }

  if ending is :elided and (has_moved or gap.all(mark => mark == ' ')) {
    gap.clear()
  } else if gap.is_empty() and not is_last {
    gap.push(' ')
  }

  is_quote_next = if gap.first() is some(mark) {
    is_apostrophe(mark)
  } else {
    opening < current.size and quote == Place { gap: word.end, offset: opening }
  }

  if ending is not :whole and not is_quote_next { gap.insert(0, '\'') }
  gap + current[opening..]
}

// For one of the writer's own words, which keeps all of its marks. `required` is the ending that
// the lists insist on.
pub fn after_own_word(reading: Reading, end: Size, required: Ending, quote: Place?) -> List<Mark> {
  require end <= reading.letters.size
  claim result.size > 0 or reading.gaps[end].size == 0
  claim keeps_opening(result, reading.gaps[end])

  var gap = copy reading.gaps[end]
  if required is not :whole and not reading.has_final_apostrophe(end) { gap.insert(0, '\'') }
  if required is :elided and gap is [_, ' '] and quote != Place { gap: end } { gap.truncate(1) }
  gap
}
