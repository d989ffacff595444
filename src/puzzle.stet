// Two readings of one string of letters. Every change to either goes through this module.
import ./alphabet { Letter, Symbol, is_capital }
import ./drifts { Drifts }
import ./phrase { Phrase }
import ./reading { Place, Reading, Span }

pub table Side | title: Str        | label: Str {
  picture      | "picture reading" | "Pictures"
  solution     | "solution"        | "Solution"
}

pub fn Side.other(self) -> Side {
  if self is :picture { :solution } else { :picture }
}

// In the picture reading, small letters name the pictured things and capitals are added letters.
pub fn Side.added_count(self, letters: [Letter]) -> Int {
  if self is :picture { letters.count(letter => is_capital(letter)) } else { 0 }
}

pub type Puzzle {
  picture_phrase: Phrase,
  solution_phrase: Phrase,
  // The most added letters that a suggestion may have.
  pub added_limit: Size = 4,
  // What the illustrator should draw.
  pub notes: Text = "",
}
  // **Same letters.** The readings agree letter for letter, apart from accents and case.
  claim @picture_phrase.reading.plain_letters() == @solution_phrase.reading.plain_letters()

pub fn Puzzle.new() -> Puzzle {
  Puzzle {
    picture_phrase: Phrase.new(:picture, Reading.new()),
    solution_phrase: Phrase.new(:solution, Reading.new()),
  }
}

// Returns none if the readings don't have the same letters.
pub fn Puzzle.of(take picture: Reading, take solution: Reading, added_limit: Size) -> Puzzle? {
  if picture.plain_letters() != solution.plain_letters() { return none }
  Puzzle {
    picture_phrase: Phrase.new(:picture, picture),
    solution_phrase: Phrase.new(:solution, solution),
    added_limit,
  }
}

fn Puzzle.phrase(self, side: Side) -> read Phrase {
  if side is :picture { @picture_phrase } else { @solution_phrase }
}

pub fn Puzzle.reading(self, side: Side) -> read Reading { @phrase(side).reading }

pub fn Puzzle.picture(self) -> read Reading { @picture_phrase.reading }

pub fn Puzzle.solution(self) -> read Reading { @solution_phrase.reading }

pub fn Puzzle.drifts(self, side: Side) -> read Drifts { @phrase(side).drifts }

// Whether the two would be shown and saved alike.
pub fn Puzzle.is_written_as(self, other: Puzzle) -> Bool {
  @picture() == other.picture()
    and @solution() == other.solution()
    and @added_limit == other.added_limit
    and @notes == other.notes
}

// Returns the puzzle with a suggested reading on this side.
pub fn Puzzle.with_reading(self, side: Side, take reading: Reading) -> Puzzle {
  proved require reading.plain_letters() == @reading(side).plain_letters()

  match side {
    :picture => Puzzle { ..self, picture_phrase: @picture_phrase.with_reading(reading) }
    :solution => Puzzle { ..self, solution_phrase: @solution_phrase.with_reading(reading) }
  }
}

// This side has only been added to, the other keeps its pinned words, and nothing else has changed.
pub spec fn Puzzle.goes_on_from(self, before: Puzzle, side: Side) -> Bool {
  @reading(side).only_adds_to(before.reading(side))
    and @reading(side.other()).has_pinned_words_of(before.reading(side.other()))
    and @added_limit == before.added_limit
    and @notes == before.notes
}

// Types a symbol into one reading, and returns the place after it. A letter goes into the other
// reading too.
pub fn Puzzle.insert(edit self, side: Side, place: Place, symbol: Symbol) -> Place {
  claim if place == (old self).reading(side).end() {
    result == @reading(side).end() and @goes_on_from(old self, side)
  }

  match side {
    :picture => insert_in(edit @picture_phrase, edit @solution_phrase, place, symbol)
    :solution => insert_in(edit @solution_phrase, edit @picture_phrase, place, symbol)
  }
}

fn insert_in(edit own: Phrase, edit other: Phrase, place: Place, symbol: Symbol) -> Place {
  proved require own.reading.plain_letters() == other.reading.plain_letters()
  claim own.reading.plain_letters() == other.reading.plain_letters()
  claim if place == (old own).reading.end() {
    result == own.reading.end()
      and own.reading.only_adds_to(old own.reading)
      and other.reading.has_pinned_words_of(old other.reading)
  }

  match symbol {
    :mark(mark) => {
      own.type_mark(place, mark)
      Place { ..place, offset: place.offset + 1 }
    }
    :letter(letter) => {
      own.type_letter(place, letter)
      other.follow_insertion(place.gap, letter)
      Place { gap: place.gap + 1 }
    }
  }
}

// Erases the character that follows this place, which mustn't be the end. A letter leaves the other
// reading too.
pub fn Puzzle.erase(edit self, side: Side, place: Place) {
  match side {
    :picture => erase_in(edit @picture_phrase, edit @solution_phrase, place)
    :solution => erase_in(edit @solution_phrase, edit @picture_phrase, place)
  }
}

fn erase_in(edit own: Phrase, edit other: Phrase, place: Place) {
  proved require own.reading.plain_letters() == other.reading.plain_letters()
  claim own.reading.plain_letters() == other.reading.plain_letters()

  if place != own.reading.end_of_gap(place.gap) { return own.erase_mark(place) }
  own.erase_letter(place.gap)
  other.follow_removal(place.gap)
}

pub fn Puzzle.toggle_pin(edit self, side: Side, word: Span) {
  match side {
    :picture => @picture_phrase.toggle_pin(word)
    :solution => @solution_phrase.toggle_pin(word)
  }
}
