// The puzzles and word lists that tests start from.
import ./lexicon { WordLists }
import ./puzzle { Puzzle }
import ./reading { Reading }

pub fn puzzle_of(pictures: Str, solution: Str, added_limit: Size = 4) -> Puzzle {
  Puzzle.of(Reading.parse(pictures), Reading.parse(solution), added_limit)
    else panic("their letters differ")
}

// A puzzle that has this phrase as both of its readings.
pub fn both_readings(phrase: Str, added_limit: Size = 4) -> Puzzle {
  puzzle_of(phrase, phrase, added_limit)
}

const starter_words: Str = embed "../lists/words.txt"
const starter_pictures: Str = embed "../lists/pictures.txt"

pub fn starter_lists() -> WordLists { WordLists.new([starter_words], [starter_pictures]) }
