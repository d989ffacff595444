// Returns the listed spelling of the first `count` letters.
fn spelling(lexicon: Lexicon, letters: Str, count: Size) -> Text? {
  lexicon.find(letters, Span { start: 0, end: count }).map(word => alphabet.text_of(word.letters))
}

test "a word is found by its plain letters, and keeps its first spelling" {
  lists = WordLists.new(["Città\r\nperò", "pero"], [])
  expect spelling(lists.words, "cittadino", 5) == "Città"
  expect spelling(lists.words, "pero", 4) == "però"
  expect spelling(lists.words, "pero", 3) is none
}

test "a list can have comments, phrases and entries that can't be used" {
  lists = WordLists.new(["\u{feff}re # uno\n\npesce spada, italo-greco\n007 straße"], [])
  expect lists.words.spellings.keys()
    == ["re", "pesce", "spada", "italo", "greco"].map(word => copy word.bytes)
  expect lists.skipped == 2 and lists.words.longest == 5
}

test "pictures are words too, but words aren't pictures" {
  lists = WordLists.new(["amore"], ["Roma"])
  expect spelling(lists.words, "roma", 4) == "Roma"
    and spelling(lists.pictures, "roma", 4) == "Roma"
  expect spelling(lists.pictures, "amore", 5) is none
}

test "an elided word needs a vowel or an h after it, and a truncated one doesn't" {
  lists = WordLists.new(["l’ po'"], [])
  expect spelling(lists.words, each("lamo", "lho"), 1) == "l"
  expect spelling(lists.words, each("lre", "l"), 1) is none
  expect spelling(lists.words, each("podi", "po"), 2) == "po"
}

test "a phrase can end with the first whole and the first truncated spelling, but no elided one" {
  lexicon = WordLists.new(["Po' po pò po' l' un' un"], []).words
  (letters, expected) = each(("po", "Po truncated, po whole"), ("un", "un whole"), ("l", ""))
  found = lexicon.last_words(letters).map(word => "{alphabet.text_of(word.letters)} {word.ending}")
  expect found.join(", ") == expected
}
