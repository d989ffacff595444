// Pinned words. A pin follows its word as the phrase is edited, until the word itself is changed.
part of reading

// Whether a word starts or ends at this position.
pub fn is_edge(gaps: [List<Mark>], at: Size) -> Bool {
  at < gaps.size and (at == 0 or at + 1 == gaps.size or gaps[at].size > 0)
}

// Whether the span is one whole word.
pub fn is_word(gaps: [List<Mark>], span: Span) -> Bool {
  span.start < span.end
    and is_edge(gaps, span.start)
    and is_edge(gaps, span.end)
    and gaps[span.start + 1..span.end].all(gap => gap.is_empty())
}

// Returns the word that a cursor here is in or touches. From the middle of a gap, that's the next.
pub fn Reading.word_at(self, place: Place) -> Span? {
  words = @words()
  words.first_where(word => word.end > place.gap or (word.end == place.gap and place.offset == 0))
    else words.last()
}

// Returns the word that this letter is in.
pub fn Reading.word_of(self, at: Size) -> Span {
  require at < @letters.size

  var start = at, end = at + 1
  while not is_edge(@gaps, start) { start -= 1 }
  while not is_edge(@gaps, end) { end += 1 }
  Span { start, end }
}

pub fn Reading.toggle_pin(edit self, word: Span) {
  require is_word(@gaps, word)
  claim @letters == old @letters

  if @pins.has(word) { @pins.retain(pin => pin != word) } else { @pins.push(word) }
}

pub spec fn Reading.is_unpinned(self, start: Int, end: Int) -> Bool {
  every pin in @pins { pin.end <= start or end <= pin.start }
}

// Whether a break here would split no pinned word.
pub spec fn Reading.is_outside_pins(self, at: Int) -> Bool {
  every pin in @pins { at <= pin.start or pin.end <= at }
}

pub spec fn Reading.pinned_capitals(self) -> Int {
  range_list(0, @letters.size).count(
    at => @letters.get(at) is some(letter) and is_capital(letter) and not @is_unpinned(at, at + 1)
  )
}

// Returns the position of the first pinned letter from `start` on, or the size if there's none.
pub fn Reading.next_pinned(self, start: Size) -> Size {
  claim result <= @letters.size
  claim result <= start or @is_unpinned(start, result)
  claim result == @letters.size
    or any pin in @pins { start < pin.end and result == max(pin.start, start) }

  var next = @letters.size
  for pin in @pins {
    if pin.end > start { next = min(next, max(pin.start, start)) }
  }

  next
}

// Whether this gap starts with the apostrophe of a pinned word such as l' or po'.
fn Reading.has_pinned_closing(self, at: Size) -> Bool {
  @pins.any(pin => pin.end == at) and @has_final_apostrophe(at)
}

// Whether this gap ends with the apostrophe of a pinned word such as 'na.
fn Reading.has_pinned_opening(self, at: Size) -> Bool {
  @pins.any(pin => pin.start == at) and @has_opening_apostrophe(at)
}

// Returns where a pin goes when a letter is inserted, or none if the letter is inside it.
pub fn after_insertion(pin: Span, at: Size) -> Span? {
  if at <= pin.start { return Span { start: pin.start + 1, end: pin.end + 1 } }
  if at >= pin.end { pin } else { none }
}

// Returns where a pin goes when a letter is removed, or none if the letter was one of its own.
pub fn after_removal(pin: Span, at: Size) -> Span? {
  if at < pin.start { return Span { start: pin.start - 1, end: pin.end - 1 } }
  if at >= pin.end { pin } else { none }
}

// After an edit, keeps each pinned word apart from its neighbors, and unpins any that was split.
fn hold_pins(edit gaps: List<List<Mark>>, edit pins: List<Span>) {
  claim gaps.size == old gaps.size
  claim every pin in pins { is_word(gaps, pin) }

  // After an edit that's past every pin, the most that's needed is a space.
  claim every at in 0..gaps.size {
    if are_words_up_to(at, old gaps, old pins) {
      pins == old pins and only_gap_grows(at, gaps, old gaps)
    }
  }

  for pin in pins {
    invariant every at in 0..gaps.size {
      if are_words_up_to(at, old gaps, pins) { only_gap_grows(at, gaps, old gaps) }
    }

    if not is_edge(gaps, pin.start) { gaps[pin.start].push(' ') }
    if not is_edge(gaps, pin.end) { gaps[pin.end].push(' ') }
  }

  pins.retain(pin => is_word(gaps, pin))
}

// Whether these would all be whole words if the phrase ended at this position.
spec fn are_words_up_to(at: Int, gaps: [List<Mark>], pins: [Span]) -> Bool {
  0 <= at < gaps.size and every pin in pins {
    pin.start < pin.end <= at
      and (pin.start == 0 or gaps[pin.start].size > 0)
      and (pin.end == at or gaps[pin.end].size > 0)
      and every inside in pin.start + 1..pin.end { gaps[inside].size == 0 }
  }
}

// Whether the gaps are as they were, except that this one may have more marks at its end.
spec fn only_gap_grows(at: Int, gaps: [List<Mark>], before: [List<Mark>]) -> Bool {
  gaps.size == before.size and every index, gap in gaps {
    gap == before[index] or (index == at and gap.starts_with(before[index]))
  }
}
