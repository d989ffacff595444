import ./fixtures { puzzle_of }
import ./reading { Span }

// Returns the reading after going on with the one word in this list.
fn written(reading: Reading, side: Side, added: Str, list: Str) -> Text {
  lexicon = WordLists.new([list], []).words
  word = lexicon.last_words(lexicon.plain_words()[0])[0]
  joint = Joint.of(reading, side) else panic("it has letters")
  reading.text() + alphabet.text_of(joint.symbols_for(added, word, side).map(symbol => {
    match symbol {
      :letter(letter) => Char(letter)
      :mark(mark) => Char(mark)
    }
  }))
}

test "a begun word is finished, and a new one gets a space if it needs one" {
  (typed, list, expected) = each(
    ("la CÌt", "città", "la CÌttà"),
    ("un p", "po'", "un po'"),
    ("a ", "Roma", "a Roma"),
    ("a,", "Roma", "a, Roma"),
    ("a «", "Roma", "a «Roma"),
    ("po'", "alto", "po' alto"),
    ("L’", "oro", "L’oro"),
    ("l' ", "oro", "l' oro"),
    ("l'«", "oro", "l'« oro"),
  )

  expect written(Reading.parse(typed), :solution, "", list) == expected
}

test "a pinned word and added letters are finished already" {
  var pinned = Reading.parse("re")
  pinned.toggle_pin(Span { start: 0, end: 2 })
  expect written(pinned, each(Side.all), "", "remo") == "re remo"
  expect written(Reading.parse("RE"), :picture, "", "remo") == "RE remo"
}

test "a picture is in small letters, apart from its added letters" {
  expect written(Reading.parse("re "), :picture, "di", "Caffè") == "re DI caffè"
}

test "added letters can't follow an elided word or other added letters" {
  takes = ["re ", "po'", "re", "l'", "l' ", "RE", "RE "].filter(typed => {
    Joint.of(Reading.parse(typed), :picture) is some(joint) and joint.takes_added_letters
  })

  expect takes == ["re ", "po'"]
  expect Joint.of(Reading.parse("re "), :solution) == Joint {}
}

fn after(puzzle: Puzzle, side: Side, typed: Str) -> Text? {
  lists = WordLists.new(["amore morte"], ["amo re remo tè"])
  longer = try extended(puzzle, side, alphabet.symbols_of(typed), lists)
  "{longer.picture().text()} / {longer.solution().text()}"
}

test "the other reading gets its first division, unless that strands a letter" {
  expect after(puzzle_of("amo re", "Amore ", 1), :solution, "morte")
    == "amo remo R tè / Amore morte"
  expect after(puzzle_of("amo re", "Amore ", 0), :solution, "morte") is none
}

test "the pictures can't go over the limit, though they may have unlisted words" {
  expect after(puzzle_of("mo ", "mo", 1), :picture, "R tè") == "mo R tè / Morte"
  expect after(puzzle_of("mo ", "mo", 0), :picture, "R tè") is none
}
