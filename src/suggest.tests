import ./review { Review, Score }

const words = "rosario romano case di amore l' un po' città Roma alta"
const pictures = "rosa oro mano sedia re amo Caffè"

fn puzzle_of(picture: Str, solution: Str, added_limit: Size = 4) -> Puzzle {
  Puzzle.of(Reading.parse(picture), Reading.parse(solution), added_limit) else panic("they differ")
}

fn suggested(puzzle: Puzzle, side: Side) -> List<Text> {
  suggestions(puzzle, side, WordLists.new([words], [pictures]), 50).map(found => found.text())
}

test "a solution suggests pictures and added letters" {
  expect suggested(puzzle_of("rosarioromano", "Rosario romano"), :picture)[0] == "rosa RI oro mano"
  expect suggested(puzzle_of("casediamore", "Case di amore"), :picture)[0] == "CA sedia MO re"
  expect suggested(puzzle_of("caffes", "caffes"), :picture)[0] == "caffè S"
}

test "a picture reading suggests solutions, spelled as the lists have them" {
  expect suggested(puzzle_of("CA sedia MO re", "casediamore"), :solution)[0] == "case di amore"
  expect suggested(puzzle_of("L amo re", "lamore"), :solution)[0] == "l'amore"
  expect suggested(puzzle_of("unpodiromacitta", "unpodiromacitta"), :solution)[0]
    == "un po' di Roma città"
}

test "letters that are over the limit are left stranded" {
  puzzle = puzzle_of("CA sedia MO re", "casediamore", added_limit: 3)
  expect suggested(puzzle, :picture)[0] == "CA sedia mo re"
}

test "the writer's spelling and punctuation stay where they still fit" {
  puzzle = puzzle_of("rosariocasediamore", "«ROSARIO, case d'iamore!»")
  expect suggested(puzzle, :solution)[0] == "«ROSARIO, case di amore!»"
}

test "a pinned word stays, even if it's in no list" {
  var puzzle = puzzle_of("rosa rió romano", "Rosario romano")
  puzzle.toggle_pin(:picture, Span { start: 4, end: 7 })
  expect suggested(puzzle, :picture) == ["rosa rió RO mano"]
}

test "a pinned word keeps its apostrophe when its neighbors are divided again" {
  (phrase, word, expected) = each(
    ("l'a more", 0, "l'amore"),
    ("u n po' d i", 2, "un po' di"),
    ("ro sa 'na ca se", 2, "rosa 'na case"),
    ("ro sa,'na", 2, "rosa,'na"),
    ("unpo ’na", 1, "un po' ’na"),
  )

  var puzzle = puzzle_of(phrase, phrase)
  puzzle.toggle_pin(:solution, puzzle.solution.words()[word])
  expect suggested(puzzle, :solution)[0] == expected
}

test "a word that stays keeps the marks that open it, though the word before it moves" {
  (phrase, expected) = each(("ro sa 'un", "rosa 'un"), ("dil «amore»", "di l'«amore»"))
  expect suggested(puzzle_of(phrase, phrase), :solution)[0] == expected
}

test "added letters that stay keep their accents" {
  expect suggested(puzzle_of("È rosa", "erosa"), :picture)[0] == "È rosa"
  expect suggested(puzzle_of("èrosa", "erosa"), :picture)[0] == "E rosa"
}

test "pinned added letters count toward the limit, wherever they are" {
  var puzzle = puzzle_of("casedia MO re", "casediamore", added_limit: 3)
  puzzle.toggle_pin(:picture, Span { start: 7, end: 9 })
  expect suggested(puzzle, :picture) == ["ca sedia MO re"]
  puzzle.added_limit = 1
  expect suggested(puzzle, :picture).is_empty() and not suggested(puzzle, :solution).is_empty()
}

test "an empty puzzle has no suggestions" {
  expect suggested(Puzzle.new(), each(Side.all)).is_empty()
}

// The rest compares the search with a slow model, which tries every way to place the spaces. With
// only two letters, words overlap all the time.
data Cell { is_b: Bool, breaks_picture: Bool, breaks_solution: Bool, is_capital: Bool, pins: u8 }

type Cells = List<Cell> where 1 <= it.size <= 9
type Spelling = List<Bool> where 1 <= it.size <= 4
type Limit = Int where 0 <= it <= 10

fn puzzle_from(cells: Cells, side: Side, limit: Limit) -> Puzzle {
  var picture = "", solution = ""
  for cell in cells {
    letter = if cell.is_b { "b" } else { "a" }
    picture.add(if cell.is_capital { letter.upper_ascii() } else { Text(letter) })
    solution.add(letter)
    if cell.breaks_picture { picture.add(" ") }
    if cell.breaks_solution { solution.add(" ") }
  }

  var puzzle = puzzle_of(picture.trim(), solution.trim(), limit)
  for word in copy puzzle.reading(side).words() {
    if cells[word.start].pins % 4 == 1 { puzzle.toggle_pin(side, word) }
  }

  puzzle
}

// Returns the text and the score of the division that has these word ends, if it's allowed.
fn model_division(ends: [Int], puzzle: Puzzle, side: Side, listed: [Text]) -> (Score, Text)? {
  current = puzzle.reading(side)
  letters = current.text().replace(" ", "")
  spans = List.filled_by(ends.size, i => Span {
    start: if i == 0 { 0 } else { ends[i - 1] },
    end: ends[i],
  })

  if not current.pins.all(pin => spans.has(pin)) { return none }

  var score = Score { words: spans.size }, parts = List<Text>(), follows_leftover = false
  if side is :picture {
    score.added =
      current.pins.sum(pin => letters[pin.start..pin.end].bytes.count(byte => byte < 'a'))
    if score.added > puzzle.added_limit { return none }
  }

  for span in spans {
    var part = Text(letters[span.start..span.end])
    is_pinned = current.pins.has(span)
    if not is_pinned { part = part.lower_ascii() }
    is_leftover = not is_pinned and not listed.has(part)
    if is_leftover {
      if follows_leftover or listed.any(word => part.contains(word)) { return none }
      if side is :picture and score.added + part.size <= puzzle.added_limit {
        score.added += part.size
        part = part.upper_ascii()
      } else {
        score.stranded += part.size
      }
    }

    if span.start > 0 and puzzle.reading(side.other()).gaps[span.start].size > 0 {
      score.shared_breaks += 1
    }

    follows_leftover = is_leftover
    parts.push(part)
  }

  (score, parts.join(" "))
}

test "the suggestions are the best of all divisions, in order" (
  cells: Cells,
  side: Side,
  limit: Limit,
  spellings: List<Spelling>,
) {
  puzzle = puzzle_from(cells, side, limit)
  listed = spellings.map(word => word.map(is_b => if is_b { "b" } else { "a" }).join(""))
  var allowed = List<(Score, Text)>()
  for spaces in 0..(1 << (cells.size - 1)) {
    var ends = List<Int>()
    for end in 1..cells.size {
      if (spaces >> (end - 1)) % 2 == 1 { ends.push(end) }
    }

    if model_division(ends + [cells.size], puzzle, side, listed) is some(found) {
      allowed.push(found)
    }
  }

  count = each(3, 300)
  lists = WordLists.new([], listed)
  found = suggestions(puzzle, side, lists, count).map(suggestion => {
    (Review.of(suggestion, side, puzzle.reading(side.other()), lists).score, suggestion.text())
  })

  expect found.all(
    one => allowed.count(other => other == one) == 1 and found.count(other => other == one) == 1
  )
  expect found.map(one => one.0) == allowed.map(one => one.0).sorted().first_items(count)
}
