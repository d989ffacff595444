// The words of a reading that have drifted: edits in the other reading have changed their letters
// since they were spelled. Their accents, capitals and final apostrophe were meant for other words.
import ./alphabet { Letter, bare_small }
import ./reading { Place, Reading, Span, after_insertion, after_removal, is_edge, is_word }

// `spelled` has the letters that the word had. It's empty if the word was never spelled at all.
data Drift { word: Span, spelled: List<Letter> }

pub type Drifts { all: List<Drift> = [] }

pub fn Drifts.new() -> Drifts { Drifts {} }

// Whether this span is a word of the reading that's still as it was spelled.
pub fn Drifts.is_own_word(self, reading: Reading, span: Span) -> Bool {
  is_word(reading.gaps, span) and not @all.any(drift => drift.word == span)
}

// Whether this letter's word has ever been spelled in this reading.
pub fn Drifts.was_spelled(self, at: Size) -> Bool {
  not @all.any(drift => has_letter(drift.word, at) and drift.spelled.is_empty())
}

// After a letter from the other reading has been put here. `was_inside_word` says whether that was
// in the middle of a word.
pub fn Drifts.follow_insertion(edit self, reading: Reading, at: Size, was_inside_word: Bool) {
  joins_before = not is_edge(reading.gaps, at)
  joins_after = not is_edge(reading.gaps, at + 1)
  for edit drift in @all {
    if drift.word.end > at or (drift.word.end == at and joins_before) { drift.word.end += 1 }
    if drift.word.start > at or (drift.word.start == at and not joins_after) {
      drift.word.start += 1
    }
  }

  if was_inside_word and not joins_before {
    // A small letter splits added letters in two, and stands between them.
    @all.retain(drift => not has_letter(drift.word, at))
    for near in at - 1..=at + 1 {
      @all.push(Drift { word: reading.word_of(near), spelled: [] })
    }
  } else if not @has_drifted(at) {
    word = reading.word_of(at)
    spelled = reading.letters[word.start..at] + reading.letters[at + 1..word.end]
    @all.push(Drift { word, spelled })
  }
}

// Before this letter is dropped for having been erased in the other reading.
pub fn Drifts.follow_removal(edit self, reading: Reading, at: Size) {
  if not @has_drifted(at) {
    word = reading.word_of(at)
    @all.push(Drift { word, spelled: copy reading.letters[word.start..word.end] })
  }

  for edit drift in @all {
    if drift.word.start > at { drift.word.start -= 1 }
    if drift.word.end > at { drift.word.end -= 1 }
  }

  @all.retain(drift => drift.word.start < drift.word.end)
}

fn Drifts.has_drifted(self, at: Size) -> Bool { @all.any(drift => has_letter(drift.word, at)) }

fn has_letter(word: Span, at: Size) -> Bool { word.start <= at < word.end }

// A word that the writer edits in this reading is hers again. These three are for such edits.
pub fn Drifts.note_typed_letter(edit self, at: Size) { @move(word => after_insertion(word, at)) }

pub fn Drifts.note_erased_letter(edit self, at: Size) { @move(word => after_removal(word, at)) }

// The mark that follows this place has just been typed, or is about to be erased.
pub fn Drifts.note_mark(edit self, reading: Reading, place: Place) {
  @all.retain(drift => {
    is_split = drift.word.start < place.gap < drift.word.end
    is_its_apostrophe = place.gap == drift.word.end and reading.is_own_apostrophe(place)
    not is_split and not is_its_apostrophe
  })
}

// Drops each word that has no new place. A paste comes here for each letter, so this copies
// nothing.
fn Drifts.move(edit self, new_place: fn(Span) -> Span?) {
  earlier = replace(edit @all, [])
  for drift in take earlier {
    @all.push(Drift { word: new_place(drift.word) else continue, spelled: take drift.spelled })
  }
}

// After any edit, drops the words that the writer has joined something to, and those that have
// their old letters back.
pub fn Drifts.settle(edit self, reading: Reading) {
  @all.retain(drift => {
    Span { start, end } = drift.word
    is_edge(reading.gaps, start)
      and is_edge(reading.gaps, end)
      and not is_restored(reading.letters[start..end], drift.spelled)
  })
}

// A letter that's typed again in the other reading comes back bare. But an accent that's on another
// letter, as when "papà" has become "pàpa", isn't the writer's.
fn is_restored(letters: [Letter], spelled: [Letter]) -> Bool {
  if letters.size != spelled.size { return false }
  for at, letter in letters {
    if letter != spelled[at] and letter != bare_small(spelled[at]) { return false }
  }

  true
}

// Those that are left once a suggestion has spelled every word that isn't pinned.
pub fn Drifts.pinned_in(self, reading: Reading) -> Drifts {
  Drifts { all: @all.filter(drift => reading.pins.has(drift.word)) }
}
