// The list of continuations, and the keys that show, choose and use one.
import ./desk { Desk, down, home, page_down, pin, redo, selected_row, shift_tab, switch_list, undo }
import ./fixtures { puzzle_of }
import ./lexicon { WordLists }
import ./reading { Place, Span }

fn amore_desk(pictures: Str, solution: Str, added_limit: Size) -> Desk {
  lists = WordLists.new(["amore mite momento morte"], ["amo re remi remo tè mento"])
  Desk.new(puzzle_of(pictures, solution, added_limit), lists)
}

test "Ctrl-N switches lists in either reading, and the screen says which it's showing" {
  var desk = amore_desk("amo re", "Amore ", 0)
  expect desk.press("").text().contains("picture reading (↑↓): divisions · Ctrl-N switches")
  expect desk.press(switch_list).text().contains("solution (↑↓): continuations · Ctrl-N switches")
  expect desk.press("\t").text().contains("picture reading (↑↓): continuations · Ctrl-N switches")
  expect desk.press(switch_list).text().contains("solution (↑↓): divisions · Ctrl-N switches")
  expect desk.press("\t{switch_list}").text().contains("divisions")
}

test "a continuation's row has both readings, the shared breaks and the added letters" {
  var desk = amore_desk("amo re", "Amore ", 1)
  expect selected_row(desk.press("{switch_list}{down}{down}")) == "Amore morte amo remo R tè 0 1"
  expect selected_row(desk.press(down)) == "Amore amore amo re amo re 1 0"
  expect selected_row(desk.press("\t ")) == "amo re mento Amore mento 1 0"
}

test "a continuation changes nothing until it's used, and is undone in one step" {
  var desk = amore_desk("amo re", "Amore ", 0)
  expect not desk.press("{home}{switch_list}{down}").text().contains("unsaved")

  expect desk.press("\r").text().contains("Rebus (5 4) · unsaved")
  expect desk.readings() == "Amore mite / amo remi tè" and desk.editor.cursor == Place { gap: 9 }
  expect not desk.press(undo).text().contains("unsaved")
  expect desk.readings() == "Amore  / amo re" and desk.editor.cursor == Place { gap: 0 }
  expect desk.press(redo).text().contains("continuations")
  expect desk.readings() == "Amore mite / amo remi tè"
  expect selected_row(desk.press(switch_list)) == "✓ amo remi tè 0 0 0"
}

test "the screen says when there are no continuations, and Enter then does nothing" {
  var desk = each(amore_desk("amo re", "Amore", 1), amore_desk("", "", 1))
  expect desk.press("{switch_list}\r").text().contains("There are no continuations.")
  expect not desk.editor.has_unsaved_changes()
}

test "pinned words are still pinned after a continuation" {
  var own = amore_desk("amo re", "Amore", 1)
  _ = own.press("{switch_list}{pin}\r")
  expect own.readings() == "Amore momento / amo remo mento"
  expect own.editor.puzzle().solution().pins == [Span { start: 0, end: 5 }]

  var other = amore_desk("amo re", "Amore ", 0)
  _ = other.press("\t{pin}{shift_tab}{switch_list}\r")
  expect other.readings() == "Amore amore / amo re amo re"
  expect other.editor.puzzle().picture().pins == [Span { start: 3, end: 5 }]
}

test "a continuation after an elided word keeps the elision in the word lengths" {
  lists = WordLists.new(["l' all' una ira amare ago"], ["luna lira lago lama re"])
  var desk = Desk.new(puzzle_of("l", "L'"), lists)
  expect desk.press("{switch_list}\r").text().contains("Rebus (1'5)")
}

test "the continuations follow the limit" {
  var desk = Desk.new(puzzle_of("cit", "Cit", 3), WordLists.new(["città"], ["tà"]))
  expect selected_row(desk.press(switch_list)) == "Città CIT tà 0 3"
  expect desk.press(page_down).text().contains("There are no continuations.")
}

test "a continuation that doesn't fit its row loses its beginning" {
  var desk = amore_desk("amore".repeat(20), "amore ".repeat(20), 0)
  expect selected_row(desk.press(switch_list))
    == "…ore amore amore amore momento …e amo re amo re amo remo mento 19 0"
}

test "Enter gives just the solution that the row showed, whichever row of whichever list" {
  var desk = amore_desk("amo re ", each("amore ", "«àmo re» ", "aMO re "), 2)
  _ = desk.press(each("", "{home}{pin}") + each("\t", "\t{switch_list}", switch_list))
  expect desk.editor.board.count() > 0
  for _ in 0..each(0..desk.editor.board.count()) { _ = desk.press(down) }

  row = selected_row(desk.press("")).replace("[", "").replace("]", "")
  _ = desk.press("\r")
  expect " {row}".contains(" {desk.editor.puzzle().solution().text().trim()} ")
}
