import ./drifts { Drifts }
import ./lexicon { WordLists }

// Lists every piece by its letters, with leftovers in brackets and pinned words after a star.
fn pieces_in(reading: Reading, words: Str) -> Text {
  var found = List<Text>()
  lists = WordLists.new([words], [])
  for start, pieces in pieces_of(Speller.new(reading, Drifts.new(), lists.words)) {
    for piece in pieces {
      letters = reading.spelling(Span { start, end: piece.end })
      found.push(match piece.kind {
        :pinned(_) => "*{letters}"
        :listed(_) => letters
        :leftover => "[{letters}]"
      })
    }
  }

  found.join(" ")
}

test "leftovers stop at a word or the end, and never hide a word" {
  expect pieces_in(Reading.parse("xre my"), "re rem em") == "[x] [xr] re rem [r] em [my] [y]"
}

test "only the pinned word covers its letters" {
  var reading = Reading.parse("are mo re")
  reading.toggle_pin(Span { start: 3, end: 5 })
  expect pieces_in(reading, "re remo more o") == "[a] re [e] *mo re [e]"
}
