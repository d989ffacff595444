import ./drifts { Drifts }
import ./lexicon { WordLists }
import ./reading { Span }
import ./spelling { Speller }

// Returns the best divisions of the letters of `other`.
fn divisions(other: Str, words: Str, spare: Size, count: Size = 9) -> List<Text> {
  reading = Reading.parse(other)
  lists = WordLists.new([words], [])
  all_pieces = pieces.pieces_of(Speller.new(reading, Drifts.new(), lists.words))
  best_routes(all_pieces, reading, spare, count).map(route => {
    var parts = List<Text>(), start = 0
    for choice in route {
      end = all_pieces[start][choice].end
      parts.push(reading.spelling(Span { start, end }))
      start = end
    }

    parts.join(" ")
  })
}

test "routes that break elsewhere come first, even if they have more words" {
  expect divisions("re more", "re more r emo", 0, count: 2) == ["r emo re", "re more"]
}

test "routes that strand letters come last, even if they share no break" {
  expect divisions("re more", "re more emo", 0) == ["re more", "r emo re", "re mo re"]
}

test "leftovers that the limit has room for aren't stranded" {
  expect divisions("re more", "re more emo", 1)[0] == "r emo re"
}

test "letters that hold no word are one leftover" { expect divisions("x yz", "re", 0) == ["xyz"] }

test "the best few of countless routes are found at once" {
  found = divisions("a".repeat(300), "a aa aaa", 4, 50)
  expect found.size == 50 and Set.of(found).size == 50
  expect found[0] == "aaa ".repeat(100).trim()
}
