fn card_with(notes: Str) -> Text {
  var puzzle = Puzzle.new()
  puzzle.notes = notes
  card(puzzle)
}

test "a tab in the drawing notes is printed as a tab" {
  expect card_with("rosa\ta sinistra").ends_with("Drawing notes:\n  rosa\ta sinistra\n")
}
