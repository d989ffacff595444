fn Puzzle.type_text(edit self, side: Side, from: Place, text: Str) {
  var place = from
  for symbol in alphabet.symbols_of(text) { place = @insert(side, place, symbol) }
}

fn typed(side: Side, text: Str) -> Puzzle {
  var puzzle = Puzzle.new()
  puzzle.type_text(side, Place { gap: 0 }, text)
  puzzle
}

fn Puzzle.texts(self) -> (Text, Text) { (@picture().text(), @solution().text()) }

test "the other reading gets the letters, and not the accents, capitals or punctuation" {
  expect typed(:solution, "L'età, sì!").texts() == ("letasi", "L'età, sì!")
  expect typed(:picture, "rosa RI caffè").texts() == ("rosa RI caffè", "rosaricaffe")
}

test "added letters are always a word of their own" {
  expect typed(:picture, "CAsediaMOre").picture().text() == "CA sedia MO re"

  var puzzle = typed(:picture, "RI")
  puzzle.type_text(:solution, Place { gap: 1 }, "e")
  expect puzzle.texts() == ("R e I", "rei")
}

test "a letter typed in the middle joins the word before it in the other reading" {
  var puzzle = typed(:solution, "«re mo»")
  puzzle.type_text(:picture, Place { gap: 2 }, "te")
  puzzle.type_text(:picture, Place { gap: 0 }, "a")
  expect puzzle.texts() == ("aretemo", "«arete mo»")
}

test "erasing a space changes one reading, and erasing a letter changes both" {
  var puzzle = typed(:solution, "re mo")
  puzzle.erase(:solution, Place { gap: 2 })
  expect puzzle.texts() == ("remo", "remo")
  puzzle.erase(:picture, Place { gap: 0 })
  expect puzzle.texts() == ("emo", "emo")
}

test "a word that's erased from the other reading leaves no stray space" {
  (text, at, left) =
    each(("a re", 0, "re"), ("re a me", 2, "re me"), ("re a!", 2, "re!"), ("«a»", 0, ""))
  var puzzle = typed(:solution, text)
  puzzle.erase(:picture, Place { gap: at })
  expect puzzle.solution().text() == left
}

fn Puzzle.pinned(self, side: Side) -> List<Text> {
  @reading(side).pins.map(pin => @reading(side).spelling(pin))
}

// The solution is "re di mare", with "di" pinned.
fn with_a_pin() -> Puzzle {
  var puzzle = typed(:solution, "re di mare")
  puzzle.toggle_pin(:solution, Span { start: 2, end: 4 })
  puzzle
}

test "a pin follows its word" {
  var puzzle = with_a_pin()
  puzzle.type_text(each(Side.all), Place { gap: 0 }, "to")
  puzzle.erase(:picture, Place { gap: 3 })
  puzzle.erase(:picture, Place { gap: 5 })
  expect puzzle.solution().text() == "tor di are" and puzzle.pinned(:solution) == ["di"]
}

test "letters typed beside a pinned word don't join it" {
  var puzzle = with_a_pin()
  puzzle.type_text(each(Side.all), Place { gap: 4 }, "un")
  puzzle.type_text(:solution, Place { gap: 2, offset: 1 }, "io")
  puzzle.erase(:solution, Place { gap: 6 })
  expect puzzle.solution().text() == "re io di un mare" and puzzle.pinned(:solution) == ["di"]
}

test "changing a pinned word unpins it" {
  var puzzle = with_a_pin()
  match each(0..3) {
    0 => puzzle.type_text(each(Side.all), Place { gap: 3 }, "a")
    1 => puzzle.type_text(:solution, Place { gap: 3 }, "'")
    else => puzzle.erase(each(Side.all), Place { gap: 3 })
  }

  expect puzzle.solution().pins.is_empty()
}

test "a space in the other reading leaves a pin alone" {
  var puzzle = with_a_pin()
  puzzle.type_text(:picture, Place { gap: 3 }, " ")
  expect puzzle.pinned(:solution) == ["di"]
}

fn with_word_pinned(solution: Str, word: Size) -> Puzzle {
  var puzzle = typed(:solution, solution)
  puzzle.toggle_pin(:solution, puzzle.solution().words()[word])
  puzzle
}

test "a letter from the other reading doesn't come between a pinned word and its apostrophe" {
  (solution, word, at, expected) = each(
    ("l'amo", 0, 1, "l'reamo"),
    ("po' di", 0, 2, "po' re di"),
    ("un po’", 1, 4, "un po’ re"),
    ("«'na", 0, 0, "«re 'na"),
    ("è 'na", 1, 1, "ère 'na"),
  )

  var puzzle = with_word_pinned(solution, word)
  puzzle.type_text(:picture, Place { gap: at }, "re")
  expect puzzle.solution().text() == expected
}

test "two pinned words both keep their apostrophes" {
  var puzzle = with_word_pinned(each("po''na", "po' 'na"), 0)
  puzzle.toggle_pin(:solution, Span { start: 2, end: 4 })
  puzzle.type_text(:picture, Place { gap: 2 }, "re")
  expect puzzle.solution().text() == "po' re 'na"
}

test "a word that's erased from the other reading doesn't take a pinned word's apostrophe" {
  (solution, word, at, expected) =
    each(("l'a", 0, 1, "l'"), ("è 'na", 1, 0, "'na"), ("d'oro", 1, 0, "oro"))

  var puzzle = with_word_pinned(solution, word)
  puzzle.erase(:picture, Place { gap: at })
  expect puzzle.solution().text() == expected
}

test "a word that's erased from the other reading doesn't leave its apostrophe on a neighbor" {
  (solution, word, at, expected) = each(
    ("un po'", 0, 2, "un"),
    ("un po’!", 0, 2, "un!"),
    ("di 'na rosa", 2, 2, "di rosa"),
    ("«'na rosa»", 1, 0, "«rosa»"),
  )

  var puzzle = if each(true, false) {
    with_word_pinned(solution, word)
  } else {
    typed(:solution, solution)
  }

  for _ in 0..2 { puzzle.erase(:picture, Place { gap: at }) }
  expect puzzle.solution().text() == expected
}

// A word list is an easy thing to paste by mistake. If each letter looked at all of the others,
// this would run out of time.
test "a very long paste doesn't freeze the editor" {
  expect typed(:solution, "rosa ".repeat(50_000)).picture().size() == 200_000
}
