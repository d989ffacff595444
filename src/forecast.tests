// Compares the forecast with what the search for divisions really finds.
import random
import ./fixtures { both_readings, puzzle_of }
import ./lexicon { WordLists }
import ./puzzle { Puzzle, Side }
import ./review { Review }
import ./suggest { suggestions }

// The first `typed` letters make the front. The other reading has no break after the next one.
fn check_forecast(puzzle: Puzzle, side: Side, list: Str, typed: Size) {
  lists = WordLists.new([], [list])
  words = Trie.of(lists.lexicon(side))
  (reading, other) = (puzzle.reading(side), puzzle.reading(side.other()))
  letters = reading.plain_letters()

  var beginning = copy reading
  while beginning.size() > typed { beginning.remove_letter(typed) }
  var front =
    Front.of(beginning, other, words, if side is :picture { puzzle.added_limit } else { 0 })
  front.add(letters[typed], other.has_break(typed))

  first = Review.of(suggestions(puzzle, side, lists, 1)[0], side, other, lists).score
  expect front.score_with(Tail.of(letters[typed..], words))
    == if first.stranded == 0 { some(first) } else { none }
}

// Returns the text with a space after each letter whose bit is set.
fn spaced(letters: Str, bits: Int) -> Text {
  var text = ""
  for at, letter in letters.char_list() {
    text.add(if (bits >> at) % 2 == 1 { "{letter} " } else { "{letter}" })
  }

  text
}

// Returns `size` letters, which are a or b by the bits of a number.
fn letters_of(bits: Int, size: Int) -> Text {
  List.filled_by(size, at => if (bits >> at) % 2 == 0 { "a" } else { "b" }).join("")
}

data Entry { bits: u8, size: u8, has_apostrophe: Bool }

type Limit = Int where 0 <= it <= 8

test "the forecast is the score of the first division, if that strands nothing" (
  entries: List<Entry>,
  limit: Limit,
  seed: u64,
) {
  list = entries.first_items(8)
    .map(entry => {
      letters_of(entry.bits, entry.size % 4 + 1) + if entry.has_apostrophe { "'" } else { "" }
    })
    .join(" ")

  var rng = random.new(seed)
  for _ in 0..20 {
    typed = rng.below(10)
    letters = letters_of(rng.below(1 << 16), typed + 1 + rng.below(6))
    (picture, solution) = (rng.below(1 << typed), rng.below(1 << typed))
    var puzzle = puzzle_of(spaced(letters, picture), spaced(letters, solution), limit)
    for side in Side.all {
      for word in copy puzzle.reading(side).words() {
        if word.end <= typed and rng.below(5) == 0 { puzzle.toggle_pin(side, word) }
      }

      check_forecast(puzzle, side, list, typed)
    }
  }
}

fn check_pictures(solution: Str, list: Str, limit: Size, typed: Size) {
  check_forecast(both_readings(solution, limit), :picture, list, typed)
}

test "a division that shares a break is remembered, in case the last word needs its spare letters" {
  check_pictures("ab cd xy", "ab cd bc", each(0..=6), 4)
}

test "added letters can't hide a word to avoid a shared break, on either side of the join" {
  check_pictures("x ab y", each("x", "ab", "y", "by", "xab", "b'"), 4, 3)
  check_pictures("x lo", each("l'", "lo", "x'"), 4, 1)
}
