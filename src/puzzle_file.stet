// The file that a puzzle is saved in. It's JSON that a person can read, and may have edited.
import json { Json }
import ./puzzle { Puzzle, Side }
import ./reading { Reading }

data Saved {
  pictures: Text,
  solution: Text,
  // This is for whoever reads the file. The editor always counts them from the solution.
  word_lengths: Text = "",
  notes: Text = "",
  added_limit: Size,
  // A pinned word is saved as its place in its reading, from 1.
  pinned_pictures: List<Int> = [],
  pinned_solution: List<Int> = [],
}

Saved is Json { is_saved = true }

pub type Invalid = different_letters | no_word_to_pin(Side, Int)

Invalid is Shown {
  fn text(self) -> LogLine {
    match self {
      :different_letters => "its two readings don't have the same letters"
      :no_word_to_pin(side, number) => "its {side.title} has no word {number} to pin"
    }
  }
}

pub fn encode(puzzle: Puzzle) -> Text {
  saved = Saved {
    pictures: puzzle.picture().text(),
    solution: puzzle.solution().text(),
    word_lengths: puzzle.solution().printed_lengths(),
    notes: puzzle.notes,
    added_limit: puzzle.added_limit,
    pinned_pictures: pin_numbers(puzzle.picture()),
    pinned_solution: pin_numbers(puzzle.solution()),
  }

  json.pretty(json.encode(saved)) + "\n"
}

fn pin_numbers(reading: Reading) -> List<Int> {
  words = reading.words()
  reading.pins.map(pin => 1 + (words.find(pin) else panic("every pin is a word")))
}

// An unknown field is refused, because the next save would drop it.
pub fn decode(bytes: [u8]) -> Puzzle {
  saved = json.decode_saved<Saved>(bytes)
  picture = Reading.parse(saved.pictures)
  solution = Reading.parse(saved.solution)
  var puzzle = Puzzle.of(picture, solution, saved.added_limit) else fail Invalid.different_letters
  puzzle.notes = saved.notes
  pin_words(edit puzzle, :picture, saved.pinned_pictures)
  pin_words(edit puzzle, :solution, saved.pinned_solution)
  puzzle
}

fn pin_words(edit puzzle: Puzzle, side: Side, numbers: [Int]) {
  words = puzzle.reading(side).words()
  for number in numbers {
    if not 1 <= number <= words.size { fail Invalid.no_word_to_pin(side, number) }
    word = words[number - 1]
    if not puzzle.reading(side).pins.has(word) { puzzle.toggle_pin(side, word) }
  }
}
