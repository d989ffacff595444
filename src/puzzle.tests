fn Puzzle.type_text(edit self, side: Side, from: Place, text: Str) {
  var place = from
  for symbol in alphabet.symbols_of(text) { place = @insert(side, place, symbol) }
}

fn typed(side: Side, text: Str) -> Puzzle {
  var puzzle = Puzzle.new()
  puzzle.type_text(side, Place { gap: 0 }, text)
  puzzle
}

fn Puzzle.texts(self) -> (Text, Text) { (@picture.text(), @solution.text()) }

test "the other reading gets the letters, and not the accents, capitals or punctuation" {
  expect typed(:solution, "L'età, sì!").texts() == ("letasi", "L'età, sì!")
  expect typed(:picture, "rosa RI caffè").texts() == ("rosa RI caffè", "rosaricaffe")
}

test "added letters are always a word of their own" {
  expect typed(:picture, "CAsediaMOre").picture.text() == "CA sedia MO re"

  var puzzle = typed(:picture, "RI")
  puzzle.type_text(:solution, Place { gap: 1 }, "e")
  expect puzzle.texts() == ("R e I", "rei")
}

test "a letter typed in the middle joins the word before it in the other reading" {
  var puzzle = typed(:solution, "«re mo»")
  puzzle.type_text(:picture, Place { gap: 2 }, "te")
  puzzle.type_text(:picture, Place { gap: 0 }, "a")
  expect puzzle.texts() == ("aretemo", "«arete mo»")
}

test "erasing a space changes one reading, and erasing a letter changes both" {
  var puzzle = typed(:solution, "re mo")
  puzzle.erase(:solution, Place { gap: 2 })
  expect puzzle.texts() == ("remo", "remo")
  puzzle.erase(:picture, Place { gap: 0 })
  expect puzzle.texts() == ("emo", "emo")
}

test "a word that's erased from the other reading leaves no stray space" {
  (text, at, left) =
    each(("a re", 0, "re"), ("re a me", 2, "re me"), ("re a!", 2, "re!"), ("«a»", 0, ""))
  var puzzle = typed(:solution, text)
  puzzle.erase(:picture, Place { gap: at })
  expect puzzle.solution.text() == left
}
