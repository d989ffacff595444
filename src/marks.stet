// Which word a mark belongs to.
//
// Between two words, the marks before the first space close the first word, and those after the
// last space open the second. A mark between two spaces is no word's. With no space, the first mark
// closes and the rest open.
part of reading

pub type Ending =
  | whole
  | elided     // such as l' and dell', which run into a vowel or an h
  | truncated  // such as po', which can stand anywhere

// The marks that close the word that ends here, where another word follows it.
fn Reading.closing_at(self, end: Size) -> [Mark] {
  gap = @gaps[end]
  gap.first_items(gap.find(' ') else 1)
}

// The marks that open the word that starts here, as in 'na or «re. At the end of the phrase,
// they're those of a word that the writer has begun after a space.
pub fn Reading.opening_at(self, start: Size) -> [Mark] {
  gap = @gaps[start]
  if gap.find_last(' ') is some(space) { return gap[space + 1..] }
  if start == 0 { return gap }
  if start == @letters.size or gap.is_empty() { [] } else { gap[1..] }
}

// Whether these marks begin with an apostrophe, or a closing quote that looks like one.
pub fn starts_with_apostrophe(marks: [Mark]) -> Bool {
  marks.first() is some(mark) and is_apostrophe(mark)
}

// Whether the word that ends here has an apostrophe straight after it, or a closing quote that
// looks like one.
pub fn Reading.has_final_apostrophe(self, end: Size) -> Bool { starts_with_apostrophe(@gaps[end]) }

// Whether the word that starts here has an apostrophe of its own straight before it, as 'na does.
fn Reading.has_opening_apostrophe(self, start: Size) -> Bool {
  @opening_at(start).last() is some(mark) and is_apostrophe(mark)
}

// How the word that ends here is written, whether or not it's listed that way.
pub fn Reading.ending_at(self, end: Size) -> Ending {
  if not @has_final_apostrophe(end) { return :whole }
  if is_vowel(plain(@letters[end - 1])) { :truncated } else { :elided }
}

// Returns what's left of the gaps on both sides of this word of one letter, once it has been erased
// in the other reading. It takes its own apostrophes, and its share of one gap, so that stray
// spaces don't pile up where nobody is typing.
fn Reading.marks_left_by(self, at: Size, was_spelled: Bool) -> List<Mark> {
  (before, after) = (@gaps[at][..], @gaps[at + 1][..])

  // The only word takes every mark.
  if @letters.size == 1 { return [] }

  // The last word takes the gap before it, apart from what closes the word before.
  if at + 1 == @letters.size { return @closing_at(at) + trim_apostrophes_at_start(after) }

  // A word that was only ever typed in the other reading came between the word before and that
  // word's marks. It takes just the space that kept the two words apart.
  if not was_spelled and at > 0 and before.last() == ' ' and not @has_final_apostrophe(at + 1) {
    return before[..before.size - 1] + after
  }

  // Any other word takes the gap after it, apart from what opens the next word.
  opening = @opening_at(at)
  before[..before.size - opening.size] + trim_apostrophes_at_end(opening) + @opening_at(at + 1)
}

fn trim_apostrophes_at_start(marks: [Mark]) -> [Mark] {
  marks[marks.find_where(mark => not is_apostrophe(mark)) else marks.size..]
}

fn trim_apostrophes_at_end(marks: [Mark]) -> [Mark] {
  last = marks.find_last_where(mark => not is_apostrophe(mark)) else return []
  marks[..last + 1]
}

// A reading's marks, with its apostrophes told apart from its closing single quote, which is like
// any other punctuation. Making one looks at the whole reading.
pub type Punctuation { pub readonly reading: read Reading, closing_quote: Place? }
  claim if @closing_quote is some(quote) {
    quote.gap < @reading.gaps.size and quote.offset < @reading.gaps[quote.gap].size
  }

pub fn Punctuation.of(reading: Reading) -> Punctuation {
  Punctuation { reading, closing_quote: reading.closing_quote() }
}

// Finds the one ’ or ' that's taken for a closing quote and not an apostrophe: the last that has no
// letter straight after it, if its word or an earlier one opens with a single quote.
fn Reading.closing_quote(self) -> Place? {
  for at, gap in reverse @gaps {
    marks = if at < @letters.size and gap.size > 0 { gap[..gap.size - 1] } else { gap[..] }
    offset = marks.find_last_where(mark => is_apostrophe(mark)) else continue
    for start in 0..at {
      if @opening_at(start).any(mark => mark is '‘' | '\'') { return Place { gap: at, offset } }
    }

    return none
  }

  none
}

fn Punctuation.is_quote(self, gap: Size, offset: Size) -> Bool {
  @closing_quote == Place { gap, offset }
}

// Whether the closing quote is straight after the word that ends here.
pub fn Punctuation.is_quote_after(self, end: Size) -> Bool { @is_quote(end, 0) }

// Whether the closing quote is the first of the marks that open the word that starts here.
pub fn Punctuation.is_quote_before(self, start: Size) -> Bool {
  @is_quote(start, @reading.gaps[start].size - @reading.opening_at(start).size)
}

// Returns the marks after these letters, up to those that open the next word, without the
// apostrophes of the word that's there now. Those are the ones straight after its letters, or if
// these letters are another word, all that come before a space.
pub fn Punctuation.without_apostrophes(self, span: Span) -> List<Mark> {
  require span.start < span.end <= @reading.letters.size
  claim span.end == @reading.letters.size or result.size <= 1 or result.last() == ' '

  gap = @reading.gaps[span.end]
  takes_all = gap.has(' ') and not is_word(@reading.gaps, span)
  var left = List<Mark>()
  for offset, mark in gap[..gap.size - @reading.opening_at(span.end).size] {
    is_taken = is_apostrophe(mark) and (takes_all or left.is_empty())
    if not is_taken or @is_quote(span.end, offset) { left.push(mark) }
  }

  left
}

// Whether the mark that follows this place is the final apostrophe of the word before it, and not a
// closing quote that looks like one.
pub fn Reading.is_own_apostrophe(self, place: Place) -> Bool {
  place.offset == 0
    and @has_final_apostrophe(place.gap)
    and not Punctuation.of(self).is_quote_after(place.gap)
}
