// Two readings of one string of letters. Every change to either goes through this module.
import ./alphabet { Letter, Symbol, is_capital }
import ./drifts { Drifts }
import ./reading { Place, Reading, Span, is_edge }

pub table Side | title: Str        | label: Str {
  picture      | "picture reading" | "Pictures"
  solution     | "solution"        | "Solution"
}

pub fn Side.other(self) -> Side {
  if self is :picture { :solution } else { :picture }
}

// In the picture reading, small letters name the pictured things and capitals are added letters.
pub fn Side.added_count(self, letters: [Letter]) -> Int {
  if self is :picture { letters.count(letter => is_capital(letter)) } else { 0 }
}

pub type Puzzle {
  pub readonly picture: Reading,
  pub readonly solution: Reading,
  // The most added letters that a suggestion may have.
  pub added_limit: Size = 4,
  // What the illustrator should draw.
  pub notes: Text = "",
  // These aren't saved, so in a puzzle that's opened every spelling is the writer's.
  picture_drifts: Drifts = Drifts.new(),
  solution_drifts: Drifts = Drifts.new(),
}
  // **Same letters.** The readings agree letter for letter, apart from accents and case.
  claim @picture.plain_letters() == @solution.plain_letters()

pub fn Puzzle.new() -> Puzzle { Puzzle { picture: Reading.new(), solution: Reading.new() } }

// Returns none if the readings don't have the same letters.
pub fn Puzzle.of(take picture: Reading, take solution: Reading, added_limit: Size) -> Puzzle? {
  if picture.plain_letters() != solution.plain_letters() { return none }
  picture.separate_capitals()
  Puzzle { picture, solution, added_limit }
}

pub fn Puzzle.reading(self, side: Side) -> read Reading {
  if side is :picture { @picture } else { @solution }
}

pub fn Puzzle.drifts(self, side: Side) -> read Drifts {
  if side is :picture { @picture_drifts } else { @solution_drifts }
}

// Whether the two would be shown and saved alike.
pub fn Puzzle.is_written_as(self, other: Puzzle) -> Bool {
  @picture == other.picture
    and @solution == other.solution
    and @added_limit == other.added_limit
    and @notes == other.notes
}

// For a suggested reading, whose unpinned words are all spelled for the letters that they have.
pub fn Puzzle.with_reading(self, side: Side, take reading: Reading) -> Puzzle {
  proved require reading.plain_letters() == @reading(side).plain_letters()

  match side {
    :picture => Puzzle {
      ..self,
      picture_drifts: @picture_drifts.pinned_in(reading),
      picture: reading,
    }
    :solution => Puzzle {
      ..self,
      solution_drifts: @solution_drifts.pinned_in(reading),
      solution: reading,
    }
  }
}

// This side has only been added to, the other keeps its pinned words, and nothing else has changed.
pub spec fn Puzzle.goes_on_from(self, before: Puzzle, side: Side) -> Bool {
  @reading(side).only_adds_to(before.reading(side))
    and @reading(side.other()).has_pinned_words_of(before.reading(side.other()))
    and @added_limit == before.added_limit
    and @notes == before.notes
}

// Types a symbol into one reading, and returns the place after it. A letter goes into the other
// reading too.
pub fn Puzzle.insert(edit self, side: Side, place: Place, symbol: Symbol) -> Place {
  claim if place == (old self).reading(side).end() {
    result == @reading(side).end() and @goes_on_from(old self, side)
  }

  was_inside = not is_edge(@reading(side.other()).gaps, place.gap)
  after = match side {
    :picture => insert_in(edit @picture, edit @solution, place, symbol)
    :solution => insert_in(edit @solution, edit @picture, place, symbol)
  }

  // A paste comes here for each symbol, so this looks only at the gaps beside the new one.
  for gap in place.gap..after.gap + 1 {
    invariant if place == (old self).reading(side).end() {
      after == @reading(side).end() and @goes_on_from(old self, side)
    }

    @picture.separate_capitals_at(gap)
  }

  edit own = if side is :picture { @picture_drifts } else { @solution_drifts }
  if symbol is :letter(_) {
    own.note_typed_letter(place.gap)
    edit other = if side is :picture { @solution_drifts } else { @picture_drifts }
    other.follow_insertion(
      if side is :picture { @solution } else { @picture },
      place.gap,
      was_inside,
    )
  } else {
    own.note_mark(if side is :picture { @picture } else { @solution }, place)
  }

  @settle_drifts()
  after
}

fn insert_in(edit own: Reading, edit other: Reading, place: Place, symbol: Symbol) -> Place {
  proved require own.plain_letters() == other.plain_letters()
  claim own.plain_letters() == other.plain_letters()
  claim if place == (old own).end() {
    result == own.end() and own.only_adds_to(old own) and other.has_pinned_words_of(old other)
  }

  match symbol {
    :mark(mark) => {
      own.insert_mark(place, mark)
      Place { ..place, offset: place.offset + 1 }
    }
    :letter(letter) => {
      own.insert_letter(place, letter)
      other.follow_insertion(place.gap, alphabet.bare_small(letter))
      Place { gap: place.gap + 1 }
    }
  }
}

// Erases the character that follows this place, which mustn't be the end. A letter leaves the other
// reading too.
pub fn Puzzle.erase(edit self, side: Side, place: Place) {
  match side {
    :picture =>
      erase_in(edit @picture, edit @picture_drifts, edit @solution, edit @solution_drifts, place)
    :solution =>
      erase_in(edit @solution, edit @solution_drifts, edit @picture, edit @picture_drifts, place)
  }

  @picture.separate_capitals()
  @settle_drifts()
}

fn erase_in(
  edit own: Reading,
  edit own_drifts: Drifts,
  edit other: Reading,
  edit other_drifts: Drifts,
  place: Place,
) {
  proved require own.plain_letters() == other.plain_letters()
  claim own.plain_letters() == other.plain_letters()

  if place != own.end_of_gap(place.gap) {
    own_drifts.note_mark(own, place)
    return own.remove_mark(place)
  }

  own_drifts.note_erased_letter(place.gap)
  own.remove_letter(place.gap)
  was_spelled = other_drifts.was_spelled(place.gap)
  other_drifts.follow_removal(other, place.gap)
  other.follow_removal(place.gap, was_spelled)
}

fn Puzzle.settle_drifts(edit self) {
  @picture_drifts.settle(@picture)
  @solution_drifts.settle(@solution)
}

pub fn Puzzle.toggle_pin(edit self, side: Side, word: Span) {
  match side {
    // allow(slow-guard): it looks at one word, once for a key.
    :picture => @picture.toggle_pin(word)
    // allow(slow-guard): as above.
    :solution => @solution.toggle_pin(word)
  }
}
