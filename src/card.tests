fn card_with(notes: Str) -> Text {
  var puzzle = Puzzle.new()
  puzzle.notes = notes
  card(puzzle)
}

test "a tab in the drawing notes is printed as a tab" {
  expect card_with("rosa\ta sinistra").ends_with("Drawing notes:\n  rosa\ta sinistra\n")
}

test "the notes are printed as they were written, apart from what could control a terminal" (
  chars: List<Char>,
) {
  var notes = "rosa", expected = "  rosa"
  for char in chars + [Char(u8(each(0..128)))] {
    // Before a line feed, this would be part of the line's ending.
    notes.add(if char == '\r' { "\r." } else { "{char}" })
    expected.add(match char {
      '\n' => "\n  "
      '\t' => "\t"
      '\r' => "\u{fffd}."
      else => if char.is_unsafe_to_print() { "\u{fffd}" } else { "{char}" }
    })
  }

  expect card_with(notes + "oro").ends_with("Drawing notes:\n{expected}oro\n")
}
