// Compares the continuations with a slow model, which types every word that could come next and
// looks at the divisions that are then offered. It's written from README.md and NOTES.md, and calls
// none of the program's code for continuations.
import ./alphabet
import ./continuations { continuations }
import ./fixtures { puzzle_of }
import ./generators { Cells, Entry, Gap, Glyph, Limit, lists_from, puzzle_from }
import ./lexicon { WordLists }
import ./model_text { bare, lower, text_of, upper }
import ./puzzle { Puzzle, Side }
import ./review { Review }
import ./suggest { suggestions }
import ./trie { Trie }

// No generated word has any other letter, so other added letters would be stranded.
const added_choices: List<Text> = [
  "A", "B", "H", "AA", "AB", "AH", "BA", "BB", "BH", "HA", "HB", "HH",
]

fn allows_elision(word: Str) -> Bool { not bare(word).starts_with("b") }

// The entries that can end a phrase, without those that only respell an earlier one.
fn last_entries(entries: [Entry], side: Side) -> List<Entry> {
  var usable = entries.filter(entry => entry.is_picture)
  if side is :solution {
    usable = entries.filter(entry => not entry.is_picture) + usable
  }

  var kept = List<Entry>()
  for entry in usable {
    is_repeat = kept.any(earlier => {
      bare(earlier.spelling()) == bare(entry.spelling())
        and earlier.has_apostrophe == entry.has_apostrophe
    })

    if not entry.is_elided() and not is_repeat { kept.push(entry) }
  }

  kept
}

fn hides_picture(added: Str, word: Str, entries: [Entry]) -> Bool {
  letters = bare(added + word)
  entries.any(
    entry => entry.is_picture and [0, 1].any(start => {
      picture = bare(entry.spelling())
      end = start + picture.size
      end <= added.size
        and letters[start..end] == picture
        and (not entry.is_elided() or allows_elision(letters[end..]))
    })
  )
}

// Returns each text that could be typed at the end of this side.
fn additions(puzzle: Puzzle, side: Side, entries: [Entry]) -> List<Text> {
  reading = puzzle.reading(side)
  size = reading.letters.size
  start = reading.gaps[..size].find_last_where(gap => gap.size > 0) else 0
  (last, marks) = (text_of(reading.letters[start..]), text_of(reading.gaps[size]))
  is_added = side is :picture and upper(last) == last
  is_begun = marks == "" and not is_added and not reading.pins.any(pin => pin.end == size)
  is_elided = not bare(last).ends_with("a") and (marks.starts_with("'") or marks.starts_with("’"))

  var found = List<Text>()
  for entry in last_entries(entries, side) {
    word = if side is :picture { lower(entry.spelling()) } else { entry.spelling() }
    ending = if entry.has_apostrophe { "'" } else { "" }
    if is_begun {
      if bare(word).starts_with(bare(last)) and bare(word) != bare(last) {
        found.push(text_of(word.char_list()[size - start..]) + ending)
      }
    } else if is_elided and marks.char_count() == 1 {
      if allows_elision(word) { found.push(word + ending) }
    } else {
      space = if marks.has(' ') { "" } else { " " }
      found.push("{space}{word}{ending}")
      if side is :solution or is_elided or is_added { continue }
      for added in added_choices {
        if not hides_picture(added, word, entries) { found.push("{space}{added} {word}{ending}") }
      }
    }
  }

  found
}

// Shared breaks, added letters, words in the solution, minus the letters, and the letters.
type Order = (Int, Int, Int, Int, Text)

fn order_of(puzzle: Puzzle) -> Order {
  (picture, solution) = (puzzle.picture(), puzzle.solution())
  size = solution.letters.size
  breaks = List.filled_by(size - 1, at => at + 1).filter(at => solution.gaps[at].size > 0)
  (
    breaks.count(at => picture.gaps[at].size > 0),
    picture.letters.count(letter => upper("{letter}") == "{letter}"),
    breaks.size + 1,
    -size,
    bare(text_of(solution.letters)),
  )
}

fn outcome(puzzle: Puzzle, side: Side, addition: Str, lists: WordLists) -> Puzzle? {
  var typed = copy puzzle, place = puzzle.reading(side).end_of_gap(puzzle.solution().size())
  for symbol in alphabet.symbols_of(addition) catch _ { panic("they're letters and marks") } {
    place = typed.insert(side, place, symbol)
  }

  division = try suggestions(typed, side.other(), lists, 1).first()
  review = Review.of(division, side.other(), typed.reading(side), lists)
  if review.parts.any(part => part.standing is :stranded) { return none }
  longer = typed.with_reading(side.other(), division)
  if order_of(longer).1 <= puzzle.added_limit { longer } else { none }
}

fn check_against_model(puzzle: Puzzle, entries: [Entry]) {
  lists = lists_from(entries)
  for side in Side.all {
    allowed =
      additions(puzzle, side, entries).filter_map(text => outcome(puzzle, side, text, lists))
    for count in [3, 300] {
      found = continuations(puzzle, side, lists, Trie.of(lists.lexicon(side.other())), count)
      for one in found {
        expect allowed.has(one) and found.count(other => other == one) == 1
        expect one.reading(side).text().starts_with(puzzle.reading(side).text())
        expect one.picture().pins == puzzle.picture().pins
          and one.solution().pins == puzzle.solution().pins

        (was, now) = ("{puzzle.solution().letters[0]}", "{one.solution().letters[0]}")
        is_hers = side is :solution or puzzle.solution().pins.any(pin => pin.start == 0)
        expect now == if is_hers { was } else { upper(now) }
      }

      expect found.map(one => order_of(one))
        == allowed.map(one => order_of(one)).sorted().first_items(count)
    }
  }
}

// A phrase seldom divides into generated words alone, so each is also tried with some short ones.
fn short_entries(bits: Int) -> List<Entry> {
  words: List<List<u8>> = [[0], [1], [6], [0, 1], [1, 0], [1, 1], [1, 0, 0]]
  chosen = List.filled_by(words.size, at => at).filter(at => (bits >> at) % 2 == 1)
  chosen.map(at => Entry {
    glyphs: words[at].map(letter => Glyph { letter, has_accent: false, is_capital: false }),
    has_apostrophe: false,
    is_picture: words[at].size > 1,
  })
}

test "the continuations are the best of all that could be typed, in order" (
  cells: Cells,
  first_gap: Gap,
  limit: Limit,
  entries: List<Entry>,
  short_words: u8,
) {
  set_time_limit(120s)
  puzzle = puzzle_from(cells, first_gap, limit)
  for bits in [0, Int(short_words), 127] {
    check_against_model(puzzle, entries + short_entries(bits))
  }
}

test "a word goes on rightly after any gap, in either reading, whether or not the last is pinned" {
  set_time_limit(120s)
  last = each("ba", "ab", "B", "b")
  var puzzle = puzzle_of(last + each(Gap.all).marks, last + each(Gap.all).marks, 3)
  for side in Side.all {
    if each(false, true) { puzzle.toggle_pin(side, puzzle.reading(side).words()[0]) }
  }

  // With an apostrophe, ba is truncated, and b and ab are elided.
  with_apostrophes = short_entries(0b11010)
    .map(entry => { Entry { ..entry, has_apostrophe: true, is_picture: true } })

  check_against_model(puzzle, with_apostrophes + short_entries(127))
}
