// One side of a puzzle: a reading and its drifts, which every edit changes together.
//
// An edit is either typed in this phrase, or followed here because it was typed in the other. Each
// ends by settling the drifts, which needs the reading to be finished, spaces and all.
import ./alphabet { Letter, Mark }
import ./drifts { Drifts }
import ./puzzle { Side }
import ./reading { Place, Reading, Span, is_edge }

pub type Phrase {
  side: Side,
  pub readonly reading: Reading,
  // These aren't saved, so in a puzzle that's opened every spelling is the writer's.
  pub readonly drifts: Drifts = Drifts.new(),
}

pub fn Phrase.new(side: Side, take reading: Reading) -> Phrase {
  if side is :picture { reading.separate_capitals() }
  Phrase { side, reading }
}

// For a suggested reading, whose unpinned words are all spelled for the letters that they have.
pub fn Phrase.with_reading(self, take reading: Reading) -> Phrase {
  Phrase { side: @side, drifts: @drifts.pinned_in(reading), reading }
}

pub fn Phrase.toggle_pin(edit self, word: Span) {
  // allow(slow-guard): it looks at one word, once for a key.
  @reading.toggle_pin(word)
}

// The drifts look at the mark to see whose it is, so they're told while it's in the reading.
pub fn Phrase.type_mark(edit self, place: Place, mark: Mark) {
  @reading.insert_mark(place, mark)
  @drifts.note_mark(@reading, place)
  @drifts.settle(@reading)
}

pub fn Phrase.erase_mark(edit self, place: Place) {
  @drifts.note_mark(@reading, place)
  @reading.remove_mark(place)
  @separate_added_letters(place.gap)
  @drifts.settle(@reading)
}

pub fn Phrase.type_letter(edit self, place: Place, letter: Letter) {
  @drifts.note_typed_letter(place.gap)
  @reading.insert_letter(place, letter)
  @separate_added_letters(place.gap)
  @separate_added_letters(place.gap + 1)
  @drifts.settle(@reading)
}

pub fn Phrase.erase_letter(edit self, at: Size) {
  @drifts.note_erased_letter(at)
  @reading.remove_letter(at)
  @separate_added_letters(at)
  @drifts.settle(@reading)
}

// Takes in a letter that was typed in the other phrase, small and without its accent.
pub fn Phrase.follow_insertion(edit self, at: Size, letter: Letter) {
  // The letter may split added letters in two. Afterward, those would look like two words that it
  // had only come between, and that hadn't drifted.
  was_inside_word = not is_edge(@reading.gaps, at)
  @reading.follow_insertion(at, alphabet.bare_small(letter))
  @separate_added_letters(at)
  @separate_added_letters(at + 1)

  // Only now that the spaces are in can the drifts see which word the letter has joined.
  @drifts.follow_insertion(@reading, at, was_inside_word)
  @drifts.settle(@reading)
}

// Drops a letter that was erased in the other phrase.
pub fn Phrase.follow_removal(edit self, at: Size) {
  // A word that was never spelled here takes fewer marks with it. The drifts forget a word along
  // with its last letter, so they're asked first.
  was_spelled = @drifts.was_spelled(at)

  // They also go before the reading, to remember the word's spelling while it has this letter.
  @drifts.follow_removal(@reading, at)
  @reading.follow_removal(at, was_spelled)
  @separate_added_letters(at)
  @drifts.settle(@reading)
}

// Added letters are always a word of their own. A paste makes an edit for each symbol, so an edit
// looks only at the gaps that it has touched.
fn Phrase.separate_added_letters(edit self, gap: Size) {
  if @side is :picture { @reading.separate_capitals_at(gap) }
}
