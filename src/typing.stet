// Changing a reading one character at a time.
part of reading

// Where a cursor stands: in a gap, after `offset` of its marks.
pub data Place { gap: Size, offset: Size = 0 }

pub fn Reading.has_place(self, place: Place) -> Bool {
  place.gap < @gaps.size and place.offset <= @gaps[place.gap].size
}

pub fn Reading.end_of_gap(self, gap: Size) -> Place { Place { gap, offset: @gaps[gap].size } }

pub fn Reading.end(self) -> Place { @end_of_gap(@letters.size) }

// Returns the place one character to the left, or none at the start.
pub fn Reading.place_before(self, place: Place) -> Place? {
  if place.offset > 0 { return Place { ..place, offset: place.offset - 1 } }
  if place.gap > 0 { @end_of_gap(place.gap - 1) } else { none }
}

// Returns the place one character to the right, or none at the end.
pub fn Reading.place_after(self, place: Place) -> Place? {
  if place != @end_of_gap(place.gap) { return Place { ..place, offset: place.offset + 1 } }
  if place.gap < @letters.size { Place { gap: place.gap + 1 } } else { none }
}

// The same words are pinned, and they're spelled the same.
pub spec fn Reading.has_pinned_words_of(self, before: Reading) -> Bool {
  @pins == before.pins and every pin in @pins {
    every at in pin.start..pin.end { @letters[at] == before.letters[at] }
  }
}

// Every letter, mark and pin is where it was, and whatever is new comes after them all.
pub spec fn Reading.only_adds_to(self, before: Reading) -> Bool {
  size = before.letters.size
  @pins == before.pins
    and @letters.size >= size
    and (every at in 0..size {
      @letters[at] == before.letters[at] and @gaps[at] == before.gaps[at]
    })
    and @gaps[size].starts_with(before.gaps[size])
}

pub fn Reading.insert_letter(edit self, place: Place, letter: Letter) {
  require @has_place(place)
  claim @letters == (old @letters)[..place.gap] + [letter] + (old @letters)[place.gap..]
  claim if place.gap == old @letters.size { @has_pinned_words_of(old self) }
  claim if place == (old self).end() { @only_adds_to(old self) and @gaps[place.gap + 1].size == 0 }

  marks_after = @gaps[place.gap].split_off(place.offset)
  @gaps.insert(place.gap + 1, marks_after)
  @letters.insert(place.gap, letter)
  @pins = @pins.filter_map(pin => after_insertion(pin, place.gap))
  prove if place.gap == old @letters.size { are_words_up_to(place.gap, @gaps, @pins) }
  hold_pins(edit @gaps, edit @pins)
}

pub fn Reading.remove_letter(edit self, at: Size) {
  require at < @letters.size
  claim @letters == (old @letters).without(at)

  @replace_with_gap(at, @gaps[at] + @gaps[at + 1])
}

// Puts one gap in place of a letter and the two gaps around it.
fn Reading.replace_with_gap(edit self, at: Size, take gap: List<Mark>) {
  @letters.remove(at)
  @gaps.remove(at + 1)
  @gaps[at] = gap
  @pins = @pins.filter_map(pin => after_removal(pin, at))
  hold_pins(edit @gaps, edit @pins)
}

pub fn Reading.insert_mark(edit self, place: Place, mark: Mark) {
  require @has_place(place)
  claim @letters == old @letters
  claim if every pin in old @pins { pin.end <= place.gap } { @pins == old @pins }
  claim if every pin in old @pins { pin.end <= place.gap }
      and place == (old self).end_of_gap(place.gap) {
    @gaps[place.gap].size > place.offset and only_gap_grows(place.gap, @gaps, old @gaps)
  }

  claim if place == (old self).end() { @gaps[place.gap].size == place.offset + 1 }

  @gaps[place.gap].insert(place.offset, mark)
  hold_pins(edit @gaps, edit @pins)
}

// Removes the mark that follows this place.
pub fn Reading.remove_mark(edit self, place: Place) {
  claim @letters == old @letters

  @gaps[place.gap].remove(place.offset)
  hold_pins(edit @gaps, edit @pins)
}

// Takes in a letter that was typed in the other reading. It joins the word before it, if there is
// one that isn't pinned.
pub fn Reading.follow_insertion(edit self, at: Size, letter: Letter) {
  require at <= @letters.size
  claim @letters == (old @letters)[..at] + [letter] + (old @letters)[at..]
  claim if at == old @letters.size { @has_pinned_words_of(old self) }

  place = @make_room(at)
  @insert_letter(place, letter)
}

// Returns where in this gap a letter from the other reading goes. That's never between a pinned
// word and its apostrophe, and a space keeps the letter from making an elision with it.
fn Reading.make_room(edit self, at: Size) -> Place {
  claim @letters == old @letters and result.gap == at
  claim if at == @letters.size { @pins == old @pins }

  if at == 0 {
    if not @has_pinned_opening(at) { return @end_of_gap(at) }
    place = Place { gap: at, offset: @gaps[at].size - 1 }
    @insert_mark(place, ' ')
    return place
  }

  if not @has_pinned_closing(at) { return Place { gap: at } }
  is_elision = @gaps[at].size == 1 and at < @letters.size
  if is_elision { return Place { gap: at, offset: 1 } }

  // Between two apostrophes, the letter needs a space on each side.
  place = Place { gap: at, offset: 1 }
  if @gaps[at].size == 2 and @has_pinned_opening(at) { @insert_mark(place, ' ') }
  @insert_mark(place, ' ')
  Place { gap: at, offset: 2 }
}

// Drops a letter that was erased in the other reading. If it was a whole word, some marks go with
// it. `was_spelled` is false if that word was only ever typed in the other reading.
pub fn Reading.follow_removal(edit self, at: Size, was_spelled: Bool) {
  require at < @letters.size
  claim @letters == (old @letters).without(at)

  // **Only its own marks.** Those that close the word before and open the word after are kept.
  claim at == 0 or @gaps[at].starts_with(closing_marks((old @gaps)[at]))
  claim at == @letters.size or @gaps[at].ends_with(opening_marks((old @gaps)[at + 1]))

  if is_word(@gaps, Span { start: at, end: at + 1 }) {
    @replace_with_gap(at, @marks_left_by(at, was_spelled))
  } else {
    @remove_letter(at)
  }
}

// The marks between two words that close the first: those before any space, or with no space, one.
spec fn closing_marks(gap: [Mark]) -> [Mark] { gap[..gap.find(' ') else min(gap.size, 1)] }

// Those that open the second: the marks after the last space, or with no space, all but one.
spec fn opening_marks(gap: [Mark]) -> [Mark] {
  gap[min((gap.find_last(' ') else 0) + 1, gap.size)..]
}

// Puts a space wherever a capital meets a small letter.
pub fn Reading.separate_capitals(edit self) {
  claim @letters == old @letters

  for at in 1..@letters.size { @separate_capitals_at(at) }
}

// Puts a space in this gap if a capital meets a small letter there.
pub fn Reading.separate_capitals_at(edit self, at: Size) {
  claim @letters == old @letters
  claim if every pin in old @pins { pin.end <= at } {
    @pins == old @pins and only_gap_grows(at, @gaps, old @gaps)
  }

  claim if at >= @letters.size { self == old self }

  if not 0 < at < @letters.size or @has_break(at) { return }
  if is_capital(@letters[at - 1]) != is_capital(@letters[at]) {
    @insert_mark(Place { gap: at }, ' ')
  }
}
