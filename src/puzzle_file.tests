import ./alphabet
import ./reading { Place }

const example = """
  \{
    "pictures": "L amo re",
    "solution": "L'amore",
    "word_lengths": "(1'5)",
    "notes": "L on a fishhook.\\nA king holds it.",
    "added_limit": 2,
    "pinned_pictures": [
      3
    ],
    "pinned_solution": []
  }

  """

test "a file holds the readings, the word lengths, the notes, the limit and the pins" {
  puzzle = decode(example)
  expect puzzle.picture().pins.map(pin => puzzle.picture().spelling(pin)) == ["re"]
  expect puzzle.added_limit == 2 and puzzle.notes.lines().size == 2
  expect encode(puzzle) == example
}

test "word lengths that were edited by hand are counted again" {
  expect encode(decode(example.replace("(1'5)", "(9)"))) == example
}

test "a file that was saved with an apostrophe too many in its lengths still opens" {
  puzzle = decode("""
    \{"pictures": "unpodipace", "solution": "Un po' di pace", "word_lengths": "(2 2'2 4)",
    "added_limit": 4}
    """)

  expect encode(puzzle).contains(`"word_lengths": "(2 2 2 4)"`)
}

test "a file that breaks the rules is refused" {
  expect decode(example.replace("L amo re", "L ami re")) fails Invalid.different_letters
  expect decode(example.replace("L amo re", "L amo re 2")) fails alphabet.Unsupported { char: '2' }
  expect decode(
    example.replace("3", each("0", "4", "-9223372036854775808"))
  ) fails Invalid.no_word_to_pin(:picture, _)
  expect decode(example.replace(": 2", ": -1")) fails json.Error { .. }
  expect decode(example.replace("notes", "note")) fails json.Error { .. }
}

type Edit = type_in(Side, Char) | type_letter(Side, Bool) | pin_last(Side)

test "a puzzle opens as it was saved" (edits: List<Edit>, notes: Text, added_limit: Size) {
  var puzzle = Puzzle.new()
  puzzle.notes = notes
  puzzle.added_limit = added_limit
  for change in edits {
    match change {
      :type_in(side, char) => type_at_end(edit puzzle, side, "{char}")
      :type_letter(side, is_capital) =>
        type_at_end(edit puzzle, side, if is_capital { "È" } else { "a" })
      :pin_last(side) => puzzle.toggle_pin(side, puzzle.reading(side).words().last() else continue)
    }
  }

  expect decode(encode(puzzle)).is_written_as(puzzle)
}

fn type_at_end(edit puzzle: Puzzle, side: Side, text: Str) {
  symbols = alphabet.symbols_of(text) catch alphabet.Unsupported(_) { return }
  for symbol in symbols {
    end: Place = puzzle.reading(side).end_of_gap(puzzle.reading(side).size())
    _ = puzzle.insert(side, end, symbol)
  }
}
