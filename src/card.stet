// A puzzle as plain text, for an illustrator or a magazine.
import printf
import ./puzzle { Puzzle }

pub fn card(puzzle: Puzzle) -> Text {
  var text = "Rebus {puzzle.solution().printed_lengths()}\n"
  text.add("Pictures: {puzzle.picture().text()}\n")
  text.add("Solution: {puzzle.solution().text()}\n")
  if not puzzle.notes.is_blank() {
    text.add("Drawing notes:\n")
    for line in puzzle.notes.lines() { text.add("  {printable(line)}\n") }
  }

  text
}

// A tab can do no harm in a terminal, so it's the one control character that's kept.
fn printable(line: Str) -> Text {
  line.split('\t').map(piece => printf.replace_control_chars(piece)).join("\t")
}
