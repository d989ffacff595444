import ./fixtures { puzzle_of, starter_lists }

// Each is written as the reading that goes on, a slash, and the other reading.
fn listed(puzzle: Puzzle, side: Side, lists: WordLists) -> List<Text> {
  continuations(puzzle, side, lists, Trie.of(lists.lexicon(side.other())), 50).map(longer => {
    "{longer.reading(side).text()} / {longer.reading(side.other()).text()}"
  })
}

fn after_amore(puzzle: Puzzle) -> List<Text> {
  lists = WordLists.new(["amore mite momento morte"], ["amo re remi remo tè mento"])
  listed(puzzle, :solution, lists)
}

const with_no_shared_break: List<Text> = [
  "Amore momento / amo remo mento",
  "Amore mite / amo remi tè",
]

const with_added_letter: List<Text> = ["Amore morte / amo remo R tè"]

const with_shared_break: List<Text> = [
  "Amore amore / amo re amo re",
  "Amore mento / amo re mento",
  "Amore remi / amo re remi",
  "Amore remo / amo re remo",
  "Amore amo / amo re amo",
  "Amore re / amo re re",
  "Amore tè / amo re tè",
]

test "a solution goes on with the words that the pictures can spell" {
  expect after_amore(puzzle_of("amo re", "Amore ", 0)) == with_no_shared_break + with_shared_break
  expect after_amore(puzzle_of("amo re", "Amore ", 1))
    == with_no_shared_break + with_added_letter + with_shared_break
}

test "a word that's only begun is finished, unless it's pinned" {
  expect after_amore(puzzle_of("amo remo", "Amore mo", 1))
    == ["Amore momento / amo remo mento", "Amore morte / amo remo R tè"]

  var puzzle = puzzle_of("amo re", "Amore", 1)
  expect after_amore(puzzle).is_empty()
  puzzle.toggle_pin(:solution, Span { start: 0, end: 5 })
  expect after_amore(puzzle) == with_no_shared_break + with_added_letter + with_shared_break
}

test "a pinned word of the other reading stays whole" {
  var puzzle = puzzle_of("amo re", "Amore ", 0)
  puzzle.toggle_pin(:picture, Span { start: 3, end: 5 })
  expect after_amore(puzzle) == with_shared_break
}

test "pinned added letters count toward the limit" {
  var puzzle = puzzle_of("A more", "Amore ", 2)
  puzzle.toggle_pin(:picture, Span { start: 0, end: 1 })
  expect after_amore(puzzle).is_empty()
  puzzle.added_limit = 3
  expect after_amore(puzzle)[0] == "Amore momento / A MO remo mento"
  puzzle.added_limit = 0
  expect after_amore(puzzle).is_empty()
}

fn after_pictures(pictures: Str, solution: Str, limit: Size, extra: Str = "") -> List<Text> {
  lists = WordLists.new(["case di amore amano"], ["sedia re mano", extra])
  listed(puzzle_of(pictures, solution, limit), :picture, lists)
}

test "a picture may have added letters before it, if they fit the limit and hide no picture" {
  (mano, re) = ("CA sedia mano / Case di amano", "CA sedia MO re / Case di amore")
  expect after_pictures("CA sedia ", "case dia", 4) == [mano, re]
  expect after_pictures("CA sedia ", "case dia", 3) == [mano]
  expect after_pictures("CA sedia ", "case dia", 4, "mo") == [mano]
  expect after_pictures("CA sedia ", "case dia", 1).is_empty()
  expect after_pictures("CA sedia MO", "case diamo", 4) == [re]
}

test "an elided word runs into a vowel" {
  lists = WordLists.new(["l' all' una ira amare ago"], ["luna lira lago lama re"])
  expect listed(puzzle_of("l", "L'", 4), :solution, lists)
    == ["L'amare / lama re", "L'ago / lago", "L'ira / lira", "L'una / luna"]
}

test "the missing letters have their accents" {
  lists = WordLists.new(["città"], ["tà"])
  expect listed(puzzle_of("cit", "Cit", 3), :solution, lists) == ["Città / CIT tà"]
  expect listed(puzzle_of("cit", "Cit", 2), :solution, lists).is_empty()
}

test "a truncated word can come last, beside its whole spelling, and an elided one can't" {
  lists = WordLists.new(["l' po' Po pò"], ["re"])
  expect listed(puzzle_of("re", "re ", 2), :solution, lists)
    == ["re re / re re", "re po' / re PO", "re Po / re PO"]
}

test "an empty puzzle has no continuations" {
  lists = WordLists.new([], ["re"])
  expect listed(puzzle_of("", each("", "« "), 4), each(Side.all), lists).is_empty()
}

test "the starter lists go on from rosa RI oro" {
  found = listed(puzzle_of("rosa RI oro ", "rosarioro", 4), :picture, starter_lists())
  expect found.size == 50
  expect found[..2] == ["rosa RI oro mani / Rosario romani", "rosa RI oro mano / Rosario romano"]
}
